import ./loading
import ./samples {
  Stretch, adsl, downstream, edges, gfast, gfast_line, jagged, linecheck_db, long_line, short_line,
  silence, textbook_cable, tone_at, vdsl, with_background, with_crosstalk, with_jitter, with_noise,
  with_notch, with_textbook_branch,
}

fn found_in(tones: [Tone]) -> List<Interference> { survey(tones, vdsl()).found }

expect found_in(textbook_cable(500.0)[..each(0, 33, 34, 35)]).is_empty()

test "a radio station is found with its skirts, and removed" {
  tones = with_noise(with_noise(textbook_cable(500.0), 200, 208, 5.0), 204, 204, 20.0)
  surveyed = survey(tones, vdsl())
  expect surveyed.found
    == [Interference { low_hz: 862_500, high_hz: 897_000, peak_hz: 879_750, rise_db: 25.0 }]

  expect surveyed.quiet_tones == textbook_cable(500.0)
}

test "a peak has to be 10 dB high" {
  weak = with_noise(textbook_cable(500.0), 200, 208, 9.5)
  expect found_in(weak).is_empty()
  expect survey(weak, vdsl()).quiet_tones == weak
  expect found_in(with_noise(textbook_cable(500.0), 200, 208, 10.0)).size == 1
}

test "wide noise is the background" {
  expect found_in(with_noise(textbook_cable(500.0), 1000, 1127, 20.0)).size == 1
  expect found_in(with_noise(textbook_cable(500.0), 1000, 1128, 20.0)).is_empty()
}

test "noise that slopes, steps or jitters isn't interference" {
  var tones = with_noise(with_jitter(textbook_cable(500.0), 1.5, 1), 1206, 1971, 25.0)
  for i in 33..233 { tones[i].noise_dbm_per_hz += F64(233 - i) / 5.0 }
  expect found_in(tones).is_empty()
  expect found_in(downstream(tones)).is_empty()
}

test "noise on forbidden tones costs nothing, and isn't reported" {
  expect found_in(downstream(with_noise(textbook_cable(500.0), 1000, 1010, 30.0))).is_empty()
}

test "noise on each side of a forbidden band is two findings" {
  found = found_in(downstream(with_noise(textbook_cable(500.0), 860, 1210, 30.0)))
  expect found.map(each => (each.low_hz, each.high_hz))
    == [(3_708_750, 3_747_563), (5_200_875, 5_218_125)]
}

test "a notch that only the signal has isn't interference, even among crosstalk" {
  silent = with_background(textbook_cable(500.0), _ => silence)
  crosstalk = with_crosstalk(silent, mhz => -105.0 + 20.0 * mhz.log10())
  expect found_in(with_notch(crosstalk, each(100, 1000), each(8, 20, 60), 20.0)) == []
}

type Width = Int where 1 <= it <= 128
type Height = Int where 10 <= it <= 50
type Slope = Int where -25 <= it <= 25
type Offset = Int where 0 <= it <= 4000

// A band, and the quiet tones between it and the one before, beyond the eight that there must be.
type Drawn { gap: u8, width: Width, height: Height }

fn has_noise_of(tones: [Tone], expected: [Tone], tolerance_db: F64) -> Bool {
  List
    .filled_by(tones.size, i => tones[i].noise_dbm_per_hz - expected[i].noise_dbm_per_hz)
    .all(db => db.abs() <= tolerance_db)
}

// Lays bands along a line from one end, for as long as they fit, and returns where they went.
fn lay(edit tones: List<Tone>, drawn: [Drawn], is_from_top: Bool) -> List<(Int, Int)> {
  var laid = List<(Int, Int)>(), used = 0
  for band in drawn {
    used += 8 + Int(band.gap) + band.width
    if 33 + used + 8 > tones.size { break }
    first = if is_from_top { tones.size - used } else { 33 + used - band.width }
    tones = with_noise(tones, first, first + band.width - 1, F64(band.height))
    laid.push((first, first + band.width - 1))
  }

  laid.sorted()
}

test "bands with eight quiet tones on each side are found whole, wherever they lie" (
  drawn: List<Drawn>,
  is_from_top: Bool,
  slope: Slope,
) {
  var quiet = long_line()
  for i in 0..quiet.size { quiet[i].noise_dbm_per_hz += F64(slope * i) / 100.0 }
  var tones = copy quiet
  laid = lay(edit tones, drawn, is_from_top)
  surveyed = survey(tones, adsl())
  expect edges(surveyed.found, adsl()) == laid
  expect has_noise_of(surveyed.quiet_tones, quiet, 1e-6)
}

test "rough readings don't cut a band short" (drawn: List<Drawn>, is_from_top: Bool, seed: u64) {
  quiet = with_jitter(long_line(), 0.2, seed, 8, 2.0)
  var tones = copy quiet
  laid =
    lay(edit tones, drawn.map(band => Drawn { ..band, height: max(band.height, 13) }), is_from_top)
  surveyed = survey(tones, adsl())
  expect edges(surveyed.found, adsl()) == laid

  // No error is over 1.2 dB, so no two differ by more than this.
  expect has_noise_of(surveyed.quiet_tones, quiet, 2.4)
}

test "a band with sloping sides is reported to its skirts, and removed with its tails" (
  band: Drawn,
  is_from_top: Bool,
) {
  first = if is_from_top { 504 - Int(band.gap) - band.width } else { 41 + Int(band.gap) }
  reach = band.width / 2 + 1
  var tones = long_line(), skirted = List<Int>()
  for i in first..first + band.width {
    rise_db = F64(band.height * (reach - (i - first - band.width / 2).abs())) / F64(reach)
    tones[i].noise_dbm_per_hz += rise_db
    if rise_db >= 3.0 { skirted.push(i) }
  }

  surveyed = survey(tones, adsl())
  expect edges(surveyed.found, adsl()) == [(skirted[0], skirted[skirted.size - 1])]
  expect has_noise_of(surveyed.quiet_tones, long_line(), 1e-6)
}

test "rough readings don't hide a band with sloping sides, or leave much of it behind" {
  (height_db, reach) = (each(15.0, 25.0), each(30, 60))
  for seed in 0..30 {
    quiet = with_jitter(long_line(), 0.2, u64(seed), 8, 2.0)
    var tones = copy quiet
    for i in 250 - reach..250 + reach {
      tones[i].noise_dbm_per_hz += height_db * F64(reach - (i - 250).abs()) / F64(reach)
    }

    surveyed = survey(tones, adsl())
    expect surveyed.found.size == 1

    // No two errors differ by over 2.4 dB. They can hide a faint tail, as they do with seed 18, but
    // nothing that reaches the skirt.
    for i, tone in surveyed.quiet_tones {
      expect quiet[i].noise_dbm_per_hz - 2.4 <= tone.noise_dbm_per_hz < -130.0 + 3.0
    }
  }
}

test "a step or a forbidden band beyond its quiet tones doesn't affect a band" (
  band: Drawn,
  step: Slope,
  is_gap: Bool,
) {
  var quiet = if is_gap { downstream(textbook_cable(500.0)) } else { textbook_cable(500.0) }
  quiet = with_noise(quiet, 1206, 1971, F64(step))
  for first in [862 - band.width, 1198 - band.width, 1214, 1964 - band.width, 1980, 2791] {
    if quiet[first].is_forbidden { continue }
    last = first + band.width - 1
    surveyed = survey(with_noise(quiet, first, last, F64(band.height)), vdsl())
    expect edges(surveyed.found, vdsl()) == [(first, last)]
    expect has_noise_of(surveyed.quiet_tones, quiet, 1e-6)
  }
}

test "a step beside a band with sloping sides isn't taken for more of its slope" {
  quiet = with_noise(long_line(), 108, 511, 27.0)
  var tones = with_noise(quiet, 182, 216, 26.0)
  for i in 117..165 {
    tones[i].noise_dbm_per_hz += 18.0 * F64(25 - (i - 141).abs()) / 25.0
  }

  surveyed = survey(tones, adsl())
  expect edges(surveyed.found, adsl()) == [(121, 161), (182, 216)]
  expect has_noise_of(surveyed.quiet_tones, quiet, 1e-6)
}

test "a band isn't measured from the far side of the next one" {
  quiet = with_noise(long_line(), 214, 511, 4.0)
  surveyed = survey(with_noise(with_noise(quiet, 132, 172, 27.0), 190, 213, 21.0), adsl())
  expect edges(surveyed.found, adsl()) == [(132, 172), (190, 213)]
  expect has_noise_of(surveyed.quiet_tones[..190], quiet, 1e-6)
}

test "a band on top of wide noise is found whole, and the wide noise is left" (
  band: Drawn,
  below: Height,
) {
  // The wide noise has eight tones on one side of the band, and at least eight on the other.
  last = 100 + max(band.width + 15, 128) + Int(band.gap) % 100
  quiet = with_noise(long_line(), 100, last, F64(below))
  first = each(108, last - 7 - band.width)
  surveyed = survey(with_noise(quiet, first, first + band.width - 1, F64(band.height)), adsl())
  expect edges(surveyed.found, adsl()) == [(first, first + band.width - 1)]
  expect has_noise_of(surveyed.quiet_tones, quiet, 1e-6)
}

test "a band is found whole among crosstalk, and its notches" (band: Drawn, offset: Offset) {
  quiet = with_crosstalk(short_line(silence), mhz => -105.0 + 20.0 * mhz.log10())
  first = 41 + offset % (822 - band.width)
  last = first + band.width - 1
  surveyed = survey(with_noise(quiet, first, last, F64(band.height + 1)), vdsl())
  expect edges(surveyed.found, vdsl()) == [(first, last)]
  expect has_noise_of(surveyed.quiet_tones, quiet, 0.1)
}

// An ADSL line whose noise is its own, plus crosstalk that has a branch's notches.
fn mixed_line(meters: F64, branch_meters: F64, own_db: F64, crosstalk_db: F64) -> List<Tone> {
  tones = with_textbook_branch(copy textbook_cable(meters)[..512], branch_meters)
  with_crosstalk(with_background(tones, _ => own_db), mhz => crosstalk_db + 20.0 * mhz.log10())
}

test "a radio station in a notch that the noise only partly has is no wider than it is" {
  quiet = mixed_line(2100.0, 196.0, -138.0, -98.0)
  expect edges(found_in(with_noise(quiet, 94, 101, 17.0)), vdsl()) == [(94, 101)]
}

type Mix { cable: u8, branch: u8, own: u8, crosstalk: u8 }

fn Mix.line(self) -> List<Tone> {
  mixed_line(
    300.0 + 8.0 * F64(@cable),
    F64(@branch),
    -145.0 + F64(@own) / 12.0,
    -120.0 + F64(@crosstalk) / 10.0,
  )
}

// The quiet line is simulated, so this doesn't depend on how the background is guessed.
test "a band is found whole and nothing else is removed, whatever share of the noise is crosstalk" (
  mix: Mix,
  band: Drawn,
) {
  quiet = mix.line()
  first = 41 + Int(band.gap)
  last = first + band.width - 1
  surveyed = survey(with_noise(quiet, first, last, F64(band.height + 2)), adsl())
  expect edges(surveyed.found, adsl()) == [(first, last)]

  // That's half a bit on a tone.
  expect has_noise_of(surveyed.quiet_tones, quiet, 1.5)
}

// Equal bands all along a line, with at least eight quiet tones between each two.
type Comb { width: u8, gap: u8, height: u8 }

// Returns true if just the comb's bands are found on G.fast, and the estimate is the quiet line's.
fn Comb.is_found_on(self, quiet: [Tone]) -> Bool {
  width = 1 + Int(@width % 16)
  var tones = copy quiet, laid = List<(Int, Int)>()
  for first in 51..quiet.size - width - 8 by width + 8 + Int(@gap % 8) {
    tones = with_noise(tones, first, first + width - 1, 13.0 + F64(@height % 20))
    laid.push((first, first + width - 1))
  }

  surveyed = survey(tones, gfast())
  truth = F64(loading.load(quiet, gfast()).bits_per_second)
  edges(surveyed.found, gfast()) == laid
    and F64(loading.load(surveyed.quiet_tones, gfast()).bits_per_second)
      .is_near(truth, truth / 100.0)
}

// The notches of these branches are from 39 to 190 tones apart.
fn Mix.gfast_line(self) -> List<Tone> {
  tones = gfast_line(mhz => linecheck_db(50.0 + F64(@cable) / 2.0, 10.0 + F64(@branch % 40), mhz))
  level_db = -135.0 + F64(@crosstalk % 16)
  with_crosstalk(copy tones[..640], mhz => level_db + 20.0 * mhz.log10(), gfast())
}

test "a comb is found band by band on any crosstalk, and only its own gain is promised" (
  comb: Comb,
  mix: Mix,
) {
  expect comb.is_found_on(mix.gfast_line())
}

// Calling everything interference would pass the tests above.
test "noise that slopes or steps up toward an end, or is too wide, is the background" (
  band: Drawn,
  is_from_top: Bool,
  is_slope: Bool,
) {
  var toward_end = long_line()
  for i in 0..band.width {
    at = if is_from_top { 511 - i } else { 33 + i }
    part = if is_slope { F64(band.width - i) / F64(band.width) } else { 1.0 }
    toward_end[at].noise_dbm_per_hz += part * F64(band.height)
  }

  first = 33 + Int(band.gap) % 200
  too_wide = with_noise(long_line(), first, first + 127 + band.width, F64(band.height))
  for tones in [toward_end, too_wide] {
    expect survey(tones, adsl()) == Survey { found: [], quiet_tones: tones }
  }
}

test "a few forbidden tones don't split a band" {
  var tones = with_noise(long_line(), 50, 120, 30.0)
  for i in 80..90 { tones[i].is_forbidden = true }
  expect edges(survey(tones, adsl()).found, adsl()) == [(50, 120)]
}

test "a forbidden tone only splits a band that spans more than 128 tones" {
  (last, expected) = each((177, [(50, 177)][..]), (178, [(50, 99), (101, 178)][..]))
  var tones = with_noise(long_line(), 50, last, 30.0)
  tones[100].is_forbidden = true
  expect edges(survey(tones, adsl()).found, adsl()) == expected
}

test "bad readings at an end don't turn a step into a band" {
  expect survey(with_noise(long_line(), each(34, 36), 100, 30.0), adsl()).found == []
}

test "a radio station's skirts are found on a steep slope" {
  var quiet = long_line()
  for i in 0..quiet.size { quiet[i].noise_dbm_per_hz -= F64(i) / 4.0 }
  surveyed = survey(with_noise(with_noise(quiet, 50, 150, 6.0), 100, 100, 20.0), adsl())
  expect edges(surveyed.found, adsl()) == [(50, 150)]
  expect has_noise_of(surveyed.quiet_tones, quiet, 1e-6)
}

test "the top of a wide hump is the background, and a band on it is still found" {
  var hump = long_line()
  for i in 100..400 { hump[i].noise_dbm_per_hz += F64(150 - (i - 250).abs()) / 5.0 }
  expect survey(hump, adsl()).found == []
  expect edges(survey(with_noise(hump, 230, 234, 20.0), adsl()).found, adsl()) == [(230, 234)]
}

test "errors that happen to bend as the loss does don't tilt a band's background" {
  quiet = with_jitter(long_line(), 0.2, 5694803310833008343, 8, 2.0)
  expect has_noise_of(survey(with_noise(quiet, 205, 308, 13.0), adsl()).quiet_tones, quiet, 2.4)
}

test "noise that happens to slope as crosstalk would isn't taken for it" {
  var quiet = long_line()
  for i in 0..quiet.size { quiet[i].noise_dbm_per_hz -= F64(4 * i) / 100.0 }
  tones = with_noise(with_noise(with_noise(quiet, 324, 370, 11.0), 379, 410, 10.0), 457, 488, 10.0)
  expect has_noise_of(survey(tones, adsl()).quiet_tones, quiet, 1e-6)
}

test "a band isn't hidden by a louder one, when the noise between them is a little raised" {
  tones =
    with_noise(with_noise(with_noise(long_line(), 266, 270, 41.0), 272, 287, 1.5), 280, 283, 13.0)
  expect edges(survey(tones, adsl()).found, adsl()) == [(266, 270), (280, 283)]
}

fn usable_between(tones: [Tone], a: Int, b: Int) -> Int {
  tones[min(a, b)..max(a, b)].count(tone => not tone.is_forbidden)
}

// Whatever is removed for the estimate is promised to the customer, so a finding has to explain it.
test "no noise is removed but what a finding explains, on a line of any shape" (
  stretches: List<Stretch>,
) {
  tones = jagged(stretches)
  profile = Profile { ..vdsl(), tone_spacing_hz: 4000.0 }
  surveyed = survey(tones, profile)

  var previous_hz = -1
  for band in surveyed.found {
    expect previous_hz < band.low_hz <= band.peak_hz <= band.high_hz < band.low_hz + 128 * 4000
    previous_hz = band.high_hz

    peak = tone_at(band.peak_hz, profile)
    expect band.rise_db >= 10.0 - 1e-6
    expect (tones[peak].noise_dbm_per_hz - surveyed.quiet_tones[peak].noise_dbm_per_hz).is_near(
      band.rise_db,
      1e-6,
    )
  }

  for i, tone in tones {
    removed_db = tone.noise_dbm_per_hz - surveyed.quiet_tones[i].noise_dbm_per_hz
    if removed_db == 0.0 { continue }

    // A band's tails may reach eight tones past each side of its 128.
    expect not tone.is_forbidden
      and surveyed.found.any(
        band => removed_db <= band.rise_db + 1e-6
          and usable_between(tones, i, tone_at(band.peak_hz, profile)) < 144
      )
  }
}
