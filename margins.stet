// Finds how far the profile's margin could rise, in tenths of a dB, with a rate still reached.

import ./line { Profile, Tone }
import ./loading

// This many tenths take any margin out of its range.
const past_range = 10_001

// Returns a shortfall as a number below 0, or none if even the lowest margin doesn't make it up.
pub fn spare(tones: [Tone], profile: Profile, rate: Int) -> Int? {
  if reaches(tones, profile, rate, 0) { return bisect(tones, profile, rate, 0, past_range) }
  lowest = lowest_tenths(profile)
  if reaches(tones, profile, rate, lowest) { bisect(tones, profile, rate, lowest, 0) } else { none }
}

// The line reaches the rate at `from` tenths, and not at `to`. Returns a figure between them at
// which it does, but not at a tenth more. If counts of bits are skipped, a higher margin can give a
// faster loading, so there may be several.
fn bisect(tones: [Tone], profile: Profile, rate: Int, from: Int, to: Int) -> Int {
  var low = from, high = to
  while low + 1 < high {
    middle = low + (high - low) / 2
    if reaches(tones, profile, rate, middle) { low = middle } else { high = middle }
  }

  low
}

fn reaches(tones: [Tone], profile: Profile, rate: Int, tenths: Int) -> Bool {
  margin_db = raised_margin(profile, tenths)
  line.is_level(margin_db)
    and loading.load(tones, Profile { ..profile, margin_db }).bits_per_second >= rate
}

// Counts down, since a division could round to a margin that's just out of range.
fn lowest_tenths(profile: Profile) -> Int {
  var tenths = 0
  while line.is_level(raised_margin(profile, tenths - 1)) { tenths -= 1 }
  tenths
}

fn raised_margin(profile: Profile, tenths: Int) -> F64 { profile.margin_db + F64(tenths) / 10.0 }
