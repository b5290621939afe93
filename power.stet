// Turns decibels into whole femtowatts. Limits round down and needs round up, so that rounding
// never favors a loading.

import ./allocation { Channel, Femtowatts, max_femtowatts }
import ./line { Profile, Tone }

const femtowatts_per_milliwatt = 1e12

// Floats are moved this share toward the safe side, which is far more than their rounding errors.
const float_allowance = 1e-12

pub fn channels(tones: [Tone], profile: Profile) -> List<Channel> {
  claim are_stated(result, tones, profile)

  tones.map(tone => channel(tone, profile))
}

// Returns what a tone needs and may be given for bits. A forbidden one or a pilot may have none.
fn channel(tone: Tone, profile: Profile) -> Channel {
  claim result == stated_channel(tone, profile)

  unusable = Channel { first_bit: 1, limit: 0 }
  if tone.is_forbidden or tone.is_pilot { return unusable }
  Channel {
    first_bit: first_bit(tone, profile) else return unusable,
    limit: tone_limit(tone, profile),
  }
}

// Returns the power that a tone is sent at as a pilot, which is 0 if it isn't one.
pub fn pilot(tone: Tone, profile: Profile) -> Femtowatts {
  claim result == stated_pilot(tone, profile)

  if tone.is_pilot and not tone.is_forbidden { tone_limit(tone, profile) } else { 0 }
}

// Returns what the pilots leave of the total limit, or none if they're over it.
pub fn left_for_bits(tones: [Tone], profile: Profile) -> Femtowatts? {
  claim (result is not none) == (stated_left_for_bits(tones, profile) >= 0)
  claim if result is some(left) { left == stated_left_for_bits(tones, profile) }

  var left = total_limit(profile)
  for at, tone in tones {
    invariant left == stated_left_for_bits(tones[..at], profile)

    left = try Femtowatts.of(left - pilot(tone, profile))
  }

  left
}

fn tone_limit(tone: Tone, profile: Profile) -> Femtowatts {
  limit(femtowatts(tone.limit_dbm_per_hz) * profile.tone_spacing_hz)
}

fn total_limit(profile: Profile) -> Femtowatts {
  claim result == stated_total_limit(profile)

  limit(femtowatts(profile.total_limit_dbm))
}

// The first bit has to arrive above the noise by the gap and the margin. Returns none if that takes
// more power than any line may have.
fn first_bit(tone: Tone, profile: Profile) -> Femtowatts? {
  dbm_per_hz = tone.noise_dbm_per_hz + tone.loss_db + profile.gap_db + profile.margin_db
  needed = femtowatts(dbm_per_hz) * profile.tone_spacing_hz * (1.0 + float_allowance)
  try needed.ceil().to_int(1, max_femtowatts)
}

// A tone's limit may be above max_femtowatts, but the total limit is always below that. So capping
// it changes no loading, and a pilot that's capped is still over the total limit.
fn limit(exact: F64) -> Femtowatts {
  (exact * (1.0 - float_allowance)).floor().to_int_clamped(0, max_femtowatts)
}

fn femtowatts(dbm: F64) -> F64 { F64(10).pow(dbm / 10.0) * femtowatts_per_milliwatt }

// The rest states the needs and the limits for claims. It shares no function or constant with the
// code above, so that a slip there can't change the claims too. power.tests checks it in decibels.
pub spec fn are_stated(found: [Channel], tones: [Tone], profile: Profile) -> Bool {
  found.size == tones.size and every i, tone in tones { found[i] == stated_channel(tone, profile) }
}

// A tone is only ruled out if it's forbidden or a pilot, or its first bit needs over ten watts.
spec fn stated_channel(tone: Tone, profile: Profile) -> Channel {
  dbm_per_hz = tone.noise_dbm_per_hz + tone.loss_db + profile.gap_db + profile.margin_db
  needed = stated_femtowatts(dbm_per_hz) * profile.tone_spacing_hz
  if not tone.is_forbidden and not tone.is_pilot and rounded_up(needed) is some(first) {
    Channel { first_bit: first, limit: stated_tone_limit(tone, profile) }
  } else {
    Channel { first_bit: 1, limit: 0 }
  }
}

pub spec fn stated_pilot(tone: Tone, profile: Profile) -> Int {
  opaque

  claim 0 <= result <= 10_000_000_000_000_000

  if tone.is_forbidden or not tone.is_pilot { 0 } else { stated_tone_limit(tone, profile) }
}

pub spec fn stated_pilots(tones: [Tone], profile: Profile) -> Int {
  tones.sum(tone => stated_pilot(tone, profile))
}

pub spec fn stated_left_for_bits(tones: [Tone], profile: Profile) -> Int {
  stated_total_limit(profile) - stated_pilots(tones, profile)
}

pub spec fn stated_tone_limit(tone: Tone, profile: Profile) -> Int {
  rounded_down(stated_femtowatts(tone.limit_dbm_per_hz) * profile.tone_spacing_hz)
}

pub spec fn stated_total_limit(profile: Profile) -> Int {
  rounded_down(stated_femtowatts(profile.total_limit_dbm))
}

spec fn stated_femtowatts(dbm: F64) -> F64 { F64(10).pow(dbm / 10.0) * 1e12 }

spec fn rounded_up(exact: F64) -> Int? {
  (exact * (1.0 + 1e-12)).ceil().to_int(1, 10_000_000_000_000_000)
}

spec fn rounded_down(exact: F64) -> Int {
  (exact * (1.0 - 1e-12)).floor().to_int_clamped(0, 10_000_000_000_000_000)
}
