// Why no loading that keeps the rules is faster than the top rate.

part of loading

pub proof fn under_top_rate(loading: Loading, tones: [Tone], profile: Profile) {
  about keeps_rules(loading, tones, profile)

  claim if line.is_in_range(tones, profile) and keeps_rules(loading, tones, profile) {
    loading.bits_per_second <= top_rate(tones, profile)
  }

  if line.is_in_range(tones, profile) and keeps_rules(loading, tones, profile) {
    most_bits = profile.allowed_bits.max() else 0
    under_top_bits(loading.bits, tones, most_bits, tones.size)
  }
}

// The same for the bits on the first `count` tones.
proof fn under_top_bits(bits: [Bits], tones: [Tone], most_bits: Int, count: Size) {
  decreases count
  require count <= tones.size, bits.size == tones.size
  require every i, tone in tones {
    bits[i] <= if is_for_data(tone) { most_bits } else { 0 }
  }

  claim bits[..count].sum() <= tones[..count].count(is_for_data) * most_bits

  if count > 0 { under_top_bits(bits, tones, most_bits, count - 1) }
}

// The rules don't depend on the loss or the noise, so a mended line's loading keeps the line's own.
pub proof fn keeps_rules_unmended(
  loading: Loading,
  mended: [Tone],
  tones: [Tone],
  profile: Profile,
) {
  about keeps_rules(loading, mended, profile), keeps_rules(loading, tones, profile)

  claim if differ_only_in_readings(mended, tones) and keeps_rules(loading, mended, profile) {
    keeps_rules(loading, tones, profile)
  }
}

pub spec fn differ_only_in_readings(mended: [Tone], tones: [Tone]) -> Bool {
  opaque

  mended.size == tones.size and every i, tone in tones {
    identical(mended[i].limit_dbm_per_hz, tone.limit_dbm_per_hz)
      and mended[i].is_forbidden == tone.is_forbidden
      and mended[i].is_pilot == tone.is_pilot
  }
}

// Everything else in the loading follows from its bits.
spec fn has_totals(loading: Loading, channels: [Channel], tones: [Tone], profile: Profile) -> Bool {
  has_needed_powers(loading, channels, tones, profile)
    and loading.total_bits == loading.bits.sum()
    and loading.total_femtowatts == loading.femtowatts.sum()
    and loading.bits_per_second == loading.bits.sum() * profile.symbols_per_second
}

proof fn adds_up(loading: Loading, channels: [Channel], tones: [Tone], profile: Profile) {
  require has_needed_powers(loading, channels, tones, profile)

  claim loading.femtowatts.sum()
    == allocation.total_power(channels, loading.bits) + power.stated_pilots(tones, profile)
}

proof fn trimmed_keeps_rules(trimmed: Loading, full: Loading, tones: [Tone], profile: Profile) {
  spec channels = power.channels(tones, profile)

  require keeps_rules(full, tones, profile), has_totals(trimmed, channels, tones, profile)
  require allocation.is_within_limits(
    channels, profile.allowed_bits, full.total_femtowatts, trimmed.bits,
  )
  require trimmed.total_femtowatts <= full.total_femtowatts

  claim keeps_rules(trimmed, tones, profile)
}
