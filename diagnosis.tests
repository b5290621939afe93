import ./samples {
  adsl, downstream, line_with_both_faults, long_line, megahertz, short_line, silence,
  textbook_branch_db, textbook_cable, vdsl, with_background, with_crosstalk, with_jitter,
  with_noise, with_notch, with_pilots, with_textbook_branch, within_range,
}

fn rate(tones: [Tone]) -> Int { loading.load(tones, vdsl()).bits_per_second }

// Returns the share of the true gain that an estimate promises.
fn share(estimated: Int, now: Int, truth: Int) -> F64 { F64(estimated - now) / F64(truth - now) }

test "a sound line can go no faster" {
  tones = downstream(with_jitter(textbook_cable(600.0), 0.5, 1))
  found = diagnose(tones, vdsl())
  expect found.loading == loading.load(tones, vdsl())
  expect found.notches.is_empty() and found.branch is none and found.interference.is_empty()
  expect found.rate_without_both == rate(tones)
}

test "notches that don't agree promise nothing" {
  tones = with_notch(with_notch(textbook_cable(600.0), 200, 40, 10.0), 600, 40, 10.0)
  found = diagnose(tones, vdsl())
  expect found.notches.size == 2
  expect found.rate_without_branch == rate(tones)
}

test "notches that agree are filled in, and a stray between them is kept" {
  stray = with_notch(textbook_cable(600.0), 720, 30, 10.0)
  var tones = copy stray
  for middle in [200, 600, 1000, 1400] { tones = with_notch(tones, middle, 60, 15.0) }
  estimated = diagnose(tones, vdsl()).rate_without_branch
  expect 0.95 <= share(estimated, rate(tones), rate(stray)) <= 1.0
}

// A branch also costs a little between its notches, and the estimate doesn't count on that.
test "removing a real branch gains at least what was promised" {
  sound = with_jitter(textbook_cable(each(300.0, 900.0)), 0.3, 1)
  tones = with_textbook_branch(sound, each(20.0, 50.0, 100.0))
  expect 0.2 <= share(diagnose(tones, vdsl()).rate_without_branch, rate(tones), rate(sound)) <= 1.0
}

test "a bad reading on the last tone doesn't add to what's promised" {
  sound = downstream(textbook_cable(600.0))
  var tones = with_textbook_branch(sound, 50.0)
  tones[4095].loss_db -= 20.0
  expect diagnose(tones, vdsl()).rate_without_branch <= rate(sound)
}

test "a bad reading beside a forbidden band doesn't add to what's promised" {
  var tones = downstream(with_textbook_branch(textbook_cable(600.0), 20.0))
  expected = diagnose(tones, vdsl())
  tones[2783].loss_db -= 20.0
  found = diagnose(tones, vdsl())
  expect found.notches.size == expected.notches.size
  expect F64(found.rate_without_branch) <= 1.005 * F64(expected.rate_without_branch)
}

test "a short branch is found on G.fast's wide tones" {
  meters = each(5.0, 20.0, 50.0)
  profile = Profile { ..vdsl(), tone_spacing_hz: 51_750.0, total_limit_dbm: 4.0 }
  tones = List.filled_by(2048, i => Tone {
    loss_db: 0.5 * F64(i).sqrt() + textbook_branch_db(meters, megahertz(i, profile)),
    noise_dbm_per_hz: -140.0,
    limit_dbm_per_hz: -70.0,
    is_forbidden: i < 43,
  })

  found = diagnose(with_jitter(tones, 0.3, 1), profile)
  expect found.branch is some(suggested) and suggested.length_meters.is_near(meters, 0.05 * meters)
  expect found.rate_without_branch > found.loading.bits_per_second
}

test "next to nothing is promised if the noise has the same notches" {
  var tones = with_textbook_branch(textbook_cable(600.0), 50.0)
  for i in 0..tones.size {
    tones[i].noise_dbm_per_hz -= textbook_branch_db(50.0, megahertz(i, vdsl()))
  }

  found = diagnose(tones, vdsl())
  expect found.branch is not none
  expect F64(found.rate_without_branch) <= 1.005 * F64(rate(tones))
}

fn crosstalk_only() -> List<Tone> {
  with_crosstalk(short_line(silence), mhz => -105.0 + 20.0 * mhz.log10())
}

test "a branch is suggested but nothing is promised, if all the noise is crosstalk" {
  found = diagnose(crosstalk_only(), vdsl())
  expect found.loading.bits_per_second == 65_484_000
  expect found.branch is some(suggested) and suggested.length_meters.is_near(25.0, 1.0)
  expect F64(found.rate_without_branch) <= 1.005 * 65_484_000.0
}

test "rough readings of crosstalk don't add up to a gain" {
  found = diagnose(with_jitter(crosstalk_only(), 0.2, u64(each(0..20)), 8, 2.0), vdsl())
  expect found.branch is not none
  expect F64(found.rate_without_branch) <= 1.01 * F64(found.loading.bits_per_second)
}

test "only the true gain is promised, if some of the noise is crosstalk" {
  found = diagnose(with_crosstalk(short_line(-130.0), mhz => -115.0 + 20.0 * mhz.log10()), vdsl())
  expect found.loading.bits_per_second == 100_464_000
  expect 100_464_000 < found.rate_without_branch
  expect F64(found.rate_without_branch) <= 1.005 * 101_884_000.0
}

test "the notches are filled in, if none of the noise is crosstalk" {
  found = diagnose(short_line(-125.0), vdsl())
  expect found.loading.bits_per_second == 124_556_000
  expect 134_000_000 <= found.rate_without_branch <= 138_256_000
}

test "the hump between two of the crosstalk's notches isn't interference" {
  tones = with_crosstalk(
    short_line(silence, 200.0),
    mhz => -85.0 - 6.0 * mhz.sqrt() - 0.3 * (mhz - 8.0).powi(2),
  )

  found = diagnose(tones, vdsl())
  expect found.interference == []
  expect found.rate_without_both == rate(tones)
}

test "interference that hides the noise's notch doesn't make it a gain" {
  found = diagnose(with_noise(crosstalk_only(), 410, 520, 30.0), vdsl())
  expect found.branch is not none and found.interference.size == 1
  expect F64(found.rate_without_branch) <= 1.005 * F64(found.loading.bits_per_second)
  expect F64(found.rate_without_both) <= 1.005 * 65_484_000.0
}

// Returns a line on which all the noise is crosstalk, with a branch unless its length is 0.
fn crosstalk_line(meters: F64, db_per_decade: F64) -> List<Tone> {
  sound = with_background(downstream(textbook_cable(400.0)), _ => silence)
  with_crosstalk(with_textbook_branch(sound, meters), mhz => -105.0 + db_per_decade * mhz.log10())
}

// The first notch is near tone 220. The background that's guessed under a band has no notch.
test "interference anywhere on the noise's notch doesn't make it a gain" {
  db_per_decade = each(-20.0, 0.0)
  (jitter, allowance) = each((0.0, 1.005), (0.2, 1.01))
  for first in 101..=221 by 20 {
    branched = with_jitter(crosstalk_line(50.0, db_per_decade), jitter, u64(first), 8, 2.0)
    mended = with_jitter(crosstalk_line(0.0, db_per_decade), jitter, u64(first), 8, 2.0)
    found = diagnose(with_noise(branched, first, first + 127, 20.0), vdsl())
    expect found.branch is not none and not found.interference.is_empty()
    expect F64(found.rate_without_branch)
      <= allowance * F64(rate(with_noise(mended, first, first + 127, 20.0)))
    expect F64(found.rate_without_both) <= allowance * F64(rate(mended))
  }
}

// A small false promise on every line would fit within the allowance for any one of them.
test "rough readings of crosstalk seldom promise anything at all" {
  tones = crosstalk_line(each(25.0, 50.0, 100.0), 20.0)
  var promises = 0
  for seed in 0..20 {
    found = diagnose(with_jitter(tones, 0.2, u64(seed), 8, 2.0), vdsl())
    expect found.branch is not none
    if found.rate_without_branch > found.loading.bits_per_second { promises += 1 }
  }

  expect promises <= 4
}

type Percent = Int where 0 <= it <= 100

fn between(low: F64, high: F64, percent: Percent) -> F64 {
  low + (high - low) * F64(percent) / 100.0
}

// A smooth trend of any sort, which may rise, fall, or bow either way.
type Trend { per_decade: Percent, per_mhz: Percent, bow: Percent }

fn Trend.db(self, mhz: F64) -> F64 {
  between(-20.0, 40.0, @per_decade) * (mhz / 5.0).log10()
    + between(-1.0, 1.0, @per_mhz) * (mhz - 5.0)
    + between(-0.2, 0.2, @bow) * (mhz - 9.0).powi(2)
}

type Site { cable: Percent, branch: Percent, trend: Trend, is_rough: Bool, seed: u64 }

// Returns the line with its branch and without it, measured with the same errors.
fn Site.lines(self, noisy: fn(List<Tone>) -> List<Tone>) -> (List<Tone>, List<Tone>) {
  sound = downstream(textbook_cable(between(100.0, 700.0, @cable)))
  branched = with_textbook_branch(sound, between(35.0, 150.0, @branch))
  jitter = if @is_rough { 0.2 } else { 0.0 }
  (
    with_jitter(noisy(branched), jitter, @seed, 8, 2.0),
    with_jitter(noisy(sound), jitter, @seed, 8, 2.0),
  )
}

// The mended line is simulated, so this doesn't depend on how the estimate is made.
test "no more is promised than the mended line carries, whatever its noise" (
  site: Site,
  own_noise: Percent?,
) {
  own = if own_noise is some(level) { between(-145.0, -120.0, level) } else { silence }
  (branched, mended) = site.lines(
    tones => with_crosstalk(with_background(tones, _ => own), mhz => -100.0 + site.trend.db(mhz))
  )

  found = diagnose(branched, vdsl())
  allowance = if site.is_rough { 1.01 } else { 1.005 }
  expect F64(found.rate_without_branch) <= allowance * F64(rate(mended))
}

test "crosstalk isn't interference, however close its notches are" (site: Site) {
  line = short_line(silence, between(100.0, 300.0, site.branch))
  tones = with_crosstalk(line, mhz => -100.0 + site.trend.db(mhz))
  jitter = if site.is_rough { 0.2 } else { 0.0 }
  found = diagnose(with_jitter(tones, jitter, site.seed, 8, 2.0), vdsl())
  expect found.interference == []
  expect F64(found.rate_without_both) <= 1.01 * F64(found.loading.bits_per_second)
}

// Returns the rate with each of a branch's notches level with its sides, whatever the noise does.
fn rate_if_filled(tones: [Tone], suggested: Branch) -> Int {
  ripple = notches.ripple(tones, vdsl())
  var filled = copy tones
  for notch in suggested.notches {
    low_hz = max(notch.low_hz, notch.frequency_hz - suggested.spacing_hz / 2)
    high_hz = min(notch.high_hz, notch.frequency_hz + suggested.spacing_hz / 2)
    for point in ripple.above_chord(ripple.between(low_hz, high_hz)) {
      filled[point.tone].loss_db =
        min(filled[point.tone].loss_db, tones[point.tone].loss_db - point.db)
    }
  }

  rate(filled)
}

// Promising nothing would pass the test above.
test "notches that the noise doesn't have are filled in, whatever its trend" (site: Site) {
  (branched, mended) =
    site.lines(tones => with_background(tones, mhz => -120.0 + site.trend.db(mhz) / 2.0))

  found = diagnose(branched, vdsl())
  expect found.rate_without_branch <= rate(mended)
  if found.branch is some(suggested) {
    expect found.rate_without_branch <= rate_if_filled(branched, suggested)
  }

  // Rough readings may fail to settle any one line, so the next test adds them up.
  if not site.is_rough and found.branch is some(suggested) {
    now = found.loading.bits_per_second
    expect F64(found.rate_without_branch - now)
      >= 0.95 * F64(rate_if_filled(branched, suggested) - now)
  }
}

test "rough readings of noise without notches keep most of the gain" {
  meters = each(35.0, 50.0, 80.0, 150.0)
  exact = downstream(with_textbook_branch(textbook_cable(500.0), meters))
  var promised = 0, if_filled = 0
  for seed in 0..5 {
    tones = with_jitter(exact, 0.2, u64(seed), 8, 2.0)
    found = diagnose(tones, vdsl())
    suggested = found.branch else panic("expected a branch")
    promised += found.rate_without_branch - found.loading.bits_per_second
    if_filled += rate_if_filled(tones, suggested) - found.loading.bits_per_second
  }

  expect F64(promised) >= 0.8 * F64(if_filled)
}

test "removing interference gives the quiet line's rate" {
  tones = with_noise(with_noise(textbook_cable(600.0), 200, 210, 30.0), 1500, 1580, 15.0)
  found = diagnose(tones, vdsl())
  expect found.interference.size == 2
  expect rate(tones) < found.rate_without_interference == rate(textbook_cable(600.0))
}

test "interference near an end is reported whole, and wholly removed" {
  (first, last, low_hz, high_hz, now) = each(
    (50, 120, 215_625, 517_500, 14_652_000),
    (440, 500, 1_897_500, 2_156_250, 16_776_000),
    (50, 177, 215_625, 763_313, 12_428_000),
  )

  found = diagnose(with_noise(long_line(), first, last, 30.0), adsl())
  expect found.loading.bits_per_second == now
  expect found.interference.map(band => (band.low_hz, band.high_hz, band.rise_db))
    == [(low_hz, high_hz, 30.0)]
  expect found.rate_without_interference == 17_356_000
}

test "noise near an end that's a tone too wide is the background" {
  found = diagnose(with_noise(long_line(), 50, 178, 30.0), adsl())
  expect found.interference == []
  expect (found.loading.bits_per_second, found.rate_without_interference)
    == (12_392_000, 12_392_000)
}

test "noise that slopes up toward an end is the background" {
  var tones = long_line()
  for i in 0..133 { tones[i].noise_dbm_per_hz += F64(133 - i) / 4.0 }
  found = diagnose(tones, adsl())
  expect found.interference == []
  expect (found.loading.bits_per_second, found.rate_without_interference)
    == (15_948_000, 15_948_000)
}

test "a line with both faults gains most when both are removed" {
  branched = with_textbook_branch(textbook_cable(600.0), 50.0)
  found = diagnose(with_noise(branched, 440, 500, 30.0), vdsl())
  expect found.rate_without_interference == rate(branched)
  expect found.loading.bits_per_second < found.rate_without_branch < found.rate_without_both
  expect found.rate_without_both == diagnose(branched, vdsl()).rate_without_branch
}

test "each estimate is of its own line, whichever limit holds it back" {
  (total_limit_dbm, limit_dbm_per_hz, most_bits) =
    each((-10.0, -40.0, 15), (20.0, -75.0, 15), (20.0, -58.0, 8))

  profile = Profile {
    ..vdsl(),
    symbols_per_second: 4312,
    allowed_bits: List.filled_by(most_bits - 1, n => n + 2),
    total_limit_dbm,
  }

  sound = downstream(textbook_cable(300.0)).map(tone => Tone { ..tone, limit_dbm_per_hz })
  var notched = copy sound
  for middle in [200, 600, 1400, 1800] { notched = with_notch(notched, middle, 60, 35.0) }

  found = diagnose(with_noise(notched, 400, 440, 40.0), profile)
  expect found.rate_without_interference == loading.load(notched, profile).bits_per_second

  for (estimated, mended) in [
    (found.rate_without_branch, with_noise(sound, 400, 440, 40.0)),
    (found.rate_without_both, sound),
  ] {
    truth = loading.load(mended, profile).bits_per_second
    expect share(estimated, found.loading.bits_per_second, truth) >= 0.95

    // Deep notches bend the cable's fitted slope by 0.1 dB. This is the README's allowance.
    expect F64(estimated) <= 1.005 * F64(truth)
  }
}

type Level = Int where -500 <= it <= 500
type SpikeWidth = Int where 1 <= it <= 3

// Up to three readings of the loss in a row, which may be wrong by any amount.
type Spike { band: u8, offset: u16, width: SpikeWidth, loss_db: Level }

fn gain(found: Diagnosis) -> Int { found.rate_without_branch - found.loading.bits_per_second }

test "a spike of bad readings changes no finding and no promise, wherever it is" (spike: Spike) {
  meters = [0.0, 20.0, 50.0][spike.offset % 3]
  clean = downstream(with_textbook_branch(textbook_cable(600.0), meters))
  expected = diagnose(clean, vdsl())

  // It's tried near each end of one of the three bands, and anywhere at all.
  (start, end) = [(33, 870), (1206, 1972), (2783, 4096)][spike.band % 3]
  (near, anywhere) = (Int(spike.offset % 4), Int(spike.offset) % 4093)
  for first in [start + near, end - spike.width - near, anywhere] {
    var tones = copy clean
    for i in first..first + spike.width { tones[i].loss_db = F64(spike.loss_db) }
    found = diagnose(tones, vdsl())
    expect found.notches.size == expected.notches.size
    expect found.branch?.notches.size == expected.branch?.notches.size
    expect found.interference == []
    expect F64((gain(found) - gain(expected)).abs()) <= 0.005 * F64(expected.rate_without_branch)
  }
}

test "a forbidden tone's numbers change nothing" {
  tones = downstream(with_noise(with_textbook_branch(textbook_cable(600.0), 50.0), 440, 500, 30.0))
  junk = each(F64.nan(), 1e300, -40.0)
  unknown = Tone {
    loss_db: junk,
    noise_dbm_per_hz: junk,
    limit_dbm_per_hz: junk,
    is_forbidden: true,
  }

  scrambled = tones.map(tone => if tone.is_forbidden { unknown } else { tone })
  expect diagnose(scrambled, vdsl()) == diagnose(tones, vdsl())
}

// On the longer lines, the loss is over 96 dB in the notches before it is between them.
test "a loss that wasn't measured adds nothing to what's promised" (site: Site, is_shared: Bool) {
  sound = textbook_cable(between(2000.0, 5000.0, site.cable))[..870]
  branched = with_textbook_branch(copy sound, between(100.0, 240.0, site.branch))
  crosstalk_db = if is_shared { -85.0 } else { silence }
  found = diagnose(within_range(with_crosstalk(branched, _ => crosstalk_db)), vdsl())
  expect F64(found.rate_without_branch)
    <= 1.005 * F64(rate(with_crosstalk(copy sound, _ => crosstalk_db)))
}

test "a tone whose loss wasn't measured is still loaded, and searched for interference" {
  quiet = with_background(within_range(textbook_cable(6000.0)), _ => -190.0)
  tones = with_noise(quiet, 1000, 1010, 30.0)
  found = diagnose(tones, vdsl())
  expect tones[1000].loss_db == 96.0 and found.loading.bits[999] > 0
  expect found.interference.map(band => (band.low_hz, band.high_hz)) == [(4_312_500, 4_355_625)]
}

fn has_same_findings(a: Diagnosis, b: Diagnosis) -> Bool {
  a.notches == b.notches and a.branch == b.branch and a.interference == b.interference
}

test "no estimate counts bits on a pilot, and the same faults are found" {
  tones = line_with_both_faults()
  unmarked = diagnose(tones, vdsl())
  expect unmarked.branch is not none
  expect unmarked.interference.map(band => (band.low_hz, band.high_hz)) == [(1_293_750, 1_811_250)]

  rows: List<(List<Int>, (Int, Int, Int, Int))> = [
    ([], (119_780_000, 129_720_000, 124_556_000, 134_560_000)),
    ([64], (119_720_000, 129_660_000, 124_496_000, 134_500_000)),
    ([300], (119_764_000, 129_700_000, 124_500_000, 134_500_000)),
  ]

  for (pilots, rates) in rows {
    found = diagnose(with_pilots(tones, pilots), vdsl())
    expect has_same_findings(found, unmarked)
    expect rates
      == (
        found.loading.bits_per_second,
        found.rate_without_branch,
        found.rate_without_interference,
        found.rate_without_both,
      )
  }
}

test "faults are found on a line of nothing but pilots, but nothing is promised" {
  tones = line_with_both_faults()
  found = diagnose(tones.map(tone => Tone { ..tone, is_pilot: true }), vdsl())
  expect has_same_findings(found, diagnose(tones, vdsl()))
  expect found.rate_without_both == 0
}

type Spacing = Int where 1 <= it <= 1_000_000

test "any valid line gets an answer" (runs: List<(Level, Level, u8, Bool)>, spacing: Spacing) {
  tones = runs.flat_map(((loss, noise, length, is_forbidden)) => List.filled(length % 16, Tone {
    loss_db: F64(loss),
    noise_dbm_per_hz: F64(noise),
    limit_dbm_per_hz: -50.0,
    is_forbidden,
  }))

  found = diagnose(tones, Profile { ..vdsl(), tone_spacing_hz: F64(spacing) })
  expect found.loading.bits.size == tones.size
}

// Each mended line is loaded too, and its pilots have to fit as the caller's did.
test "any line whose pilots just fit gets an answer" (runs: List<(Level, Level, u8, Bool, Bool)>) {
  tones = runs.flat_map(
    ((loss, noise, length, is_forbidden, is_pilot)) => List.filled(length % 16, Tone {
      loss_db: F64(loss),
      noise_dbm_per_hz: F64(noise),
      limit_dbm_per_hz: -58.0,
      is_forbidden,
      is_pilot,
    })
  )

  femtowatts = 6_834_851_892 * tones.count(tone => tone.is_pilot and not tone.is_forbidden)
  total_limit_dbm = 10.0 * (F64(femtowatts) * (1.0 + 1e-11) + 0.5).log10() - 120.0
  found = diagnose(tones, Profile { ..vdsl(), total_limit_dbm })
  for i, tone in tones {
    if not tone.is_pilot { continue }
    expect found.loading.bits[i] == 0
    expect found.loading.femtowatts[i] == if tone.is_forbidden { 0 } else { 6_834_851_892 }
  }
}
