// Finds how far the profile's margin could rise, in tenths of a dB, with a rate still reached.

import ./line { Profile, Tone }
import ./loading

// This many tenths take any margin out of its range.
const past_range = 10_001

// Returns the figure for the fastest of some lines. A shortfall is below 0, and there's none if
// even the lowest margin doesn't make it up. `at_least` is a figure that one of the lines is known
// to have.
pub fn spare(lines: [List<Tone>], profile: Profile, rate: Int, at_least: Int? = none) -> Int? {
  if line_reaching(lines, profile, rate, 0) is not none {
    return climb(lines, profile, rate, max(at_least else 0, 0), past_range)
  }

  if at_least is some(known) { return climb(lines, profile, rate, known, 0) }
  lowest = lowest_tenths(profile)
  if line_reaching(lines, profile, rate, lowest) is none { return none }
  climb(lines, profile, rate, lowest, 0)
}

// Some line reaches the rate at `from` tenths, and none does at `to`. This follows one line as far
// as it goes before it tries the rest, which saves loading them all at each margin.
fn climb(lines: [List<Tone>], profile: Profile, rate: Int, from: Int, to: Int) -> Int {
  var tenths = from
  while line_reaching(lines, profile, rate, tenths + 1) is some(at) {
    tenths = bisect(lines[at], profile, rate, tenths + 1, to)
  }

  tenths
}

// The last line is tried first, since it's the most mended and nearly always the fastest.
fn line_reaching(lines: [List<Tone>], profile: Profile, rate: Int, tenths: Int) -> Size? {
  lines.find_last_where(tones => reaches(tones, profile, rate, tenths))
}

// The line reaches the rate at `from` tenths, and not at `to`. Returns a figure between them at
// which it does, but not at a tenth more. If counts of bits are skipped, a higher margin can give a
// faster loading, so there may be several.
fn bisect(tones: [Tone], profile: Profile, rate: Int, from: Int, to: Int) -> Int {
  var low = from, high = to
  while low + 1 < high {
    middle = low + (high - low) / 2
    if reaches(tones, profile, rate, middle) { low = middle } else { high = middle }
  }

  low
}

fn reaches(tones: [Tone], profile: Profile, rate: Int, tenths: Int) -> Bool {
  margin_db = raised_margin(profile, tenths)
  line.is_level(margin_db)
    and loading.load(tones, Profile { ..profile, margin_db }).bits_per_second >= rate
}

// Counts down, since a division could round to a margin that's just out of range.
fn lowest_tenths(profile: Profile) -> Int {
  var tenths = 0
  while line.is_level(raised_margin(profile, tenths - 1)) { tenths -= 1 }
  tenths
}

fn raised_margin(profile: Profile, tenths: Int) -> F64 { profile.margin_db + F64(tenths) / 10.0 }
