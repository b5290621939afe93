// Loads a line with bits, and reports the power and the rate that follow from them.

part proofs/loading

import ./allocation { Bits, Channel, Femtowatts }
import ./line { Profile, Tone }
import ./power

// The two lists have an item for each tone. A milliwatt is 10^12 femtowatts.
pub data Loading {
  bits: List<Bits>,
  femtowatts: List<Femtowatts>,
  total_bits: Int,
  total_femtowatts: Int,
  bits_per_second: Int,
}

// The input must have passed line.find_problem.
pub fn load(tones: [Tone], profile: Profile) -> Loading {
  claim keeps_rules(result, tones, profile) and wastes_nothing(result, tones, profile)

  channels = power.channels(tones, profile)
  budget = power.left_for_bits(tones, profile) else panic("the pilots were checked")
  bits = allocation.allocate(channels, profile.allowed_bits, budget)
  loaded = of_bits(bits, channels, tones, profile)
  proof adds_up(loaded, channels, tones, profile)
  loaded
}

// Cuts the line's full loading down to what a rate needs. The full loading must reach that rate.
pub fn trim(full: Loading, tones: [Tone], profile: Profile, rate: Int) -> Loading {
  proved require keeps_rules(full, tones, profile) and wastes_nothing(full, tones, profile)
  proved require profile.symbols_per_second >= 1 and 1 <= rate <= full.bits_per_second

  claim keeps_rules(result, tones, profile) and carries_cheaply(result, tones, profile, rate)
  claim result.total_femtowatts <= full.total_femtowatts

  channels = power.channels(tones, profile)
  needed = rate.ceil_div(profile.symbols_per_second)
  proof adds_up(full, channels, tones, profile)
  bits = allocation.trim(channels, profile.allowed_bits, full.bits, needed)
  trimmed = of_bits(bits, channels, tones, profile)
  proof adds_up(trimmed, channels, tones, profile)
  proof trimmed_keeps_rules(trimmed, full, tones, profile)
  trimmed
}

fn of_bits(take bits: List<Bits>, channels: [Channel], tones: [Tone], profile: Profile) -> Loading {
  proved require bits.size == channels.size == tones.size

  claim has_totals(result, channels, tones, profile) and result.bits == old bits

  femtowatts = List.filled_by(
    bits.size,
    i => Femtowatts(channels[i].power(bits[i]) + power.pilot(tones[i], profile)),
  )
  total_bits = bits.sum()
  Loading {
    bits,
    femtowatts,
    total_bits,
    total_femtowatts: femtowatts.sum(),
    bits_per_second: total_bits * profile.symbols_per_second,
  }
}

// These are rules 1 to 4 in NOTES.md, and each pilot is sent at its limit.
pub spec fn keeps_rules(loading: Loading, tones: [Tone], profile: Profile) -> Bool {
  loading.bits.size == tones.size
    and loading.femtowatts.size == tones.size
    and every bits in loading.bits { bits == 0 or profile.allowed_bits.has(bits) }
    and loading.total_bits == loading.bits.sum()
    and loading.bits_per_second == loading.bits.sum() * profile.symbols_per_second
    and every i, tone in tones {
      if tone.is_forbidden { loading.bits[i] == 0 and loading.femtowatts[i] == 0 }
    }
    and every i, tone in tones {
      if tone.is_pilot and not tone.is_forbidden {
        loading.bits[i] == 0 and loading.femtowatts[i] == power.stated_tone_limit(tone, profile)
      }
    }
    and every i, tone in tones {
      loading.femtowatts[i] <= power.stated_tone_limit(tone, profile)
    }
    and loading.total_femtowatts == loading.femtowatts.sum()
    and loading.total_femtowatts <= power.stated_total_limit(profile)
}

// Each tone has just the power that it needs, and rule 5 in NOTES.md holds.
pub spec fn wastes_nothing(loading: Loading, tones: [Tone], profile: Profile) -> Bool {
  channels = power.channels(tones, profile)
  allowed = profile.allowed_bits
  budget = power.stated_left_for_bits(tones, profile)

  power.are_stated(channels, tones, profile)
    and has_needed_powers(loading, channels, tones, profile)
    and allocation.is_within_limits(channels, allowed, budget, loading.bits)
    and allocation.is_full(channels, allowed, budget, loading.bits)
    and (if allocation.skips_no_count(allowed) {
      allocation.is_best(channels, allowed, budget, loading.bits)
    })
}

// The loading reaches the rate, each tone has just the power that it needs, and none could be
// lowered. If no count is skipped, one bit fewer wouldn't do, and nor would any less power.
pub spec fn carries_cheaply(loading: Loading, tones: [Tone], profile: Profile, rate: Int) -> Bool {
  channels = power.channels(tones, profile)
  (allowed, symbols) = (profile.allowed_bits, profile.symbols_per_second)
  spent = loading.total_femtowatts - power.stated_pilots(tones, profile)

  power.are_stated(channels, tones, profile)
    and loading.bits_per_second >= rate
    and allocation.is_within_limits(channels, allowed, spent, loading.bits)
    and has_needed_powers(loading, channels, tones, profile)
    and every count in loading.bits {
      every fewer in 0..count {
        if fewer == 0 or allowed.has(fewer) {
          (loading.total_bits - count + fewer) * symbols < rate
        }
      }
    }
    and (if allocation.skips_no_count(allowed) {
      (loading.total_bits - 1) * symbols < rate and every other: List<Bits> {
        if allocation.is_within_limits(channels, allowed, spent - 1, other) {
          other.sum() * symbols < rate
        }
      }
    })
}

// A tone has the power that its bits need, or that it's sent at as a pilot.
spec fn has_needed_powers(
  loading: Loading,
  channels: [Channel],
  tones: [Tone],
  profile: Profile,
) -> Bool {
  loading.bits.size == loading.femtowatts.size == channels.size == tones.size
    and every i, channel in channels {
      loading.femtowatts[i]
        == allocation.needed_power(channel, loading.bits[i]) + power.stated_pilot(tones[i], profile)
    }
}

// The most that the service could ever give, with every data tone as full as the profile allows.
pub spec fn top_rate(tones: [Tone], profile: Profile) -> Int {
  most_bits = profile.allowed_bits.max() else 0
  tones.count(is_for_data) * most_bits * profile.symbols_per_second
}

spec fn is_for_data(tone: Tone) -> Bool { not tone.is_forbidden and not tone.is_pilot }
