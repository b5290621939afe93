// Why no loading that keeps the rules is faster than the top rate.

part of loading

pub proof fn under_top_rate(loading: Loading, tones: [Tone], profile: Profile) {
  about keeps_rules(loading, tones, profile)

  claim if line.is_in_range(tones, profile) and keeps_rules(loading, tones, profile) {
    loading.bits_per_second <= top_rate(tones, profile)
  }

  if line.is_in_range(tones, profile) and keeps_rules(loading, tones, profile) {
    most_bits = profile.allowed_bits.max() else 0
    under_top_bits(loading.bits, tones, most_bits, tones.size)
  }
}

// The same for the bits on the first `count` tones.
proof fn under_top_bits(bits: [Bits], tones: [Tone], most_bits: Int, count: Size) {
  decreases count
  require count <= tones.size, bits.size == tones.size
  require every i, tone in tones {
    bits[i] <= if tone.is_forbidden { 0 } else { most_bits }
  }

  claim bits[..count].sum() <= tones[..count].count(tone => not tone.is_forbidden) * most_bits

  if count > 0 { under_top_bits(bits, tones, most_bits, count - 1) }
}
