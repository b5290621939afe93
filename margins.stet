// Finds how far the profile's margin could rise, in tenths of a dB, with a rate still reached.

import ./line { Profile, Tone }
import ./loading

// This many tenths take any margin out of its range.
const past_range = 10_001

// Returns the figure for the fastest of some lines. A shortfall is below 0, and there's none if
// even the lowest margin doesn't make it up. `at_least` is a figure that one of the lines is known
// to have.
pub fn spare(lines: [List<Tone>], profile: Profile, rate: Int, at_least: Int? = none) -> Int? {
  proved require -500.0 <= profile.margin_db <= 500.0
  proved require if at_least is some(known) { is_known(known, lines, profile, rate) }

  claim is_figure(result, lines, profile, rate)
  claim if at_least is some(known) { result is some(tenths) and tenths >= known }
  claim if at_least is not none and is_figure(at_least, lines, profile, rate) { result == at_least }

  if line_reaching(lines, profile, rate, 0) is not none {
    return climb(lines, profile, rate, max(at_least else 0, 0), past_range)
  }

  if at_least is some(known) { return climb(lines, profile, rate, known, 0) }
  lowest = lowest_tenths(profile)
  if line_reaching(lines, profile, rate, lowest) is none { return none }
  climb(lines, profile, rate, lowest, 0)
}

// Some line reaches the rate at `from` tenths, and none does at `to`. This follows one line as far
// as it goes before it tries the rest, which saves loading them all at each margin.
fn climb(lines: [List<Tone>], profile: Profile, rate: Int, from: Int, to: Int) -> Int {
  proved require from < to,
    any_reaches(lines, profile, rate, from),
    not any_reaches(lines, profile, rate, to)

  claim from <= result < to and any_reaches(lines, profile, rate, result)
  claim not any_reaches(lines, profile, rate, result + 1)
  claim if not any_reaches(lines, profile, rate, from + 1) { result == from }

  var tenths = from
  while line_reaching(lines, profile, rate, tenths + 1) is some(at) {
    tenths = bisect(lines[at], profile, rate, tenths + 1, to)
  }

  tenths
}

// The last line is tried first, since it's the most mended and nearly always the fastest.
fn line_reaching(lines: [List<Tone>], profile: Profile, rate: Int, tenths: Int) -> Size? {
  claim (result is not none) == any_reaches(lines, profile, rate, tenths)
  claim if result is some(at) {
    at < lines.size and reaches_at(lines[at], profile, rate, tenths)
  }

  lines.find_last_where(tones => reaches(tones, profile, rate, tenths))
}

// The line reaches the rate at `from` tenths, and not at `to`. Returns a figure between them at
// which it does, but not at a tenth more. If counts of bits are skipped, a higher margin can give a
// faster loading, so there may be several.
fn bisect(tones: [Tone], profile: Profile, rate: Int, from: Int, to: Int) -> Int {
  proved require from < to, reaches_at(tones, profile, rate, from)

  claim from <= result < to and reaches_at(tones, profile, rate, result)

  var low = from, high = to
  while low + 1 < high {
    invariant from <= low < high <= to and reaches_at(tones, profile, rate, low)

    middle = low + (high - low) / 2
    if reaches(tones, profile, rate, middle) { low = middle } else { high = middle }
  }

  low
}

fn reaches(tones: [Tone], profile: Profile, rate: Int, tenths: Int) -> Bool {
  claim result == reaches_at(tones, profile, rate, tenths)

  margin_db = raised_margin(profile, tenths)
  line.is_level(margin_db)
    and loading.load(tones, Profile { ..profile, margin_db }).bits_per_second >= rate
}

// Counts down, since a division could round to a margin that's just out of range.
fn lowest_tenths(profile: Profile) -> Int {
  claim result <= 0 and not is_allowed(profile, result - 1)
  claim every tenths in result..0 { is_allowed(profile, tenths) }

  var tenths = 0
  while line.is_level(raised_margin(profile, tenths - 1)) { tenths -= 1 }
  tenths
}

// Adding 0 would turn a margin of -0 into 0, and the claims need the very same profile.
fn raised_margin(profile: Profile, tenths: Int) -> F64 {
  if tenths == 0 { profile.margin_db } else { profile.margin_db + F64(tenths) / 10.0 }
}

// The rate is reached at the figure and not at a tenth more, and the figure is 0 or more just when
// it's reached as things are. There's none just when it's missed both then and at the lowest
// margin.
pub spec fn is_figure(figure: Int?, lines: [List<Tone>], profile: Profile, rate: Int) -> Bool {
  is_reached = any_reaches(lines, profile, rate, 0)
  if figure is some(tenths) {
    is_known(tenths, lines, profile, rate)
      and not any_reaches(lines, profile, rate, tenths + 1)
      and (tenths >= 0) == is_reached
  } else {
    not is_reached and not any_reaches(lines, profile, rate, lowest_tenths(profile))
  }
}

// Some line reaches the rate at this figure, and also at 0 or, for a shortfall, at the lowest
// margin.
pub spec fn is_known(tenths: Int, lines: [List<Tone>], profile: Profile, rate: Int) -> Bool {
  -past_range < tenths < past_range
    and any_reaches(lines, profile, rate, tenths)
    and any_reaches(lines, profile, rate, if tenths >= 0 { 0 } else { lowest_tenths(profile) })
}

pub spec fn any_reaches(lines: [List<Tone>], profile: Profile, rate: Int, tenths: Int) -> Bool {
  any tones in lines { reaches_at(tones, profile, rate, tenths) }
}

// The rest is written out again, so that a slip in the code can't change its claims too.
spec fn reaches_at(tones: [Tone], profile: Profile, rate: Int, tenths: Int) -> Bool {
  raised = Profile { ..profile, margin_db: stated_margin(profile, tenths) }
  is_allowed(profile, tenths) and loading.load(tones, raised).bits_per_second >= rate
}

spec fn is_allowed(profile: Profile, tenths: Int) -> Bool {
  -500.0 <= stated_margin(profile, tenths) <= 500.0
}

spec fn stated_margin(profile: Profile, tenths: Int) -> F64 {
  if tenths == 0 { profile.margin_db } else { profile.margin_db + F64(tenths) / 10.0 }
}
