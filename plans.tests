import ./samples {
  adsl, gfast, gfast_line, line_with_both_faults, long_line, three_tones, unfading_db, vdsl,
  with_noise, with_notch, with_pilots,
}

fn noisy_line() -> List<Tone> { with_noise(long_line(), 50, 120, 30.0) }

fn verdicts(answers: [Answer]) -> List<Verdict> { answers.map(answer => answer.verdict) }

fn spares(answers: [Answer]) -> List<Int?> { answers.map(answer => answer.spare_tenths) }

fn repaired_spares(answers: [Answer]) -> List<Int?> {
  answers.map(answer => answer.spare_tenths_after_repairs)
}

fn loaded(answer: Answer) -> Loading { answer.loading else panic("the plan has no loading") }

fn microwatts(answer: Answer) -> Int {
  (loaded(answer).total_femtowatts + 500_000_000) / 1_000_000_000
}

test "plans that a sound line carries now" {
  answers = check(three_tones(), vdsl(), [24_001, 1, 24_000, 52_000]).answers
  expect verdicts(answers) == [:now, :now, :now, :now]
  expect spares(answers) == [112, 292, 142, 21] and repaired_spares(answers) == spares(answers)

  loadings = answers.map(loaded)
  expect loadings.map(each => each.bits) == [[0, 6, 1], [0, 1, 0], [0, 5, 1], [0, 9, 4]]
  expect loadings.map(each => each.bits_per_second) == [28_000, 4000, 24_000, 52_000]
  expect loadings.map(each => each.total_femtowatts)
    == [768_643_231, 8_123_237, 508_699_647, 8_004_163_607]
  expect loadings[3] == loading.load(three_tones(), vdsl())
}

test "plans that are out of a sound line's reach" {
  answers = check(three_tones(), vdsl(), [52_001, 120_000, 120_001]).answers
  expect verdicts(answers) == [:out_of_reach, :out_of_reach, :out_of_reach]
  expect spares(answers) == [-7, -310, none] and repaired_spares(answers) == spares(answers)
  expect answers.all(answer => answer.loading is none)
}

test "of two equal tones, the lower gets a plan's odd bit" {
  var tones = three_tones()
  tones[2].loss_db = 30.0
  answer = check(tones, vdsl(), [12_000]).answers[0]
  expect answer.verdict == :now and answer.spare_tenths == 244 and loaded(answer).bits == [0, 2, 1]
}

test "if a tone can't carry one bit, a plan only gets extra bits that it can't do without" {
  profile = Profile { ..vdsl(), allowed_bits: List.filled_by(14, n => n + 2) }
  answers = check(three_tones(), profile, [4000, 28_000]).answers
  expect verdicts(answers) == [:now, :now] and spares(answers) == [244, 94]
  expect repaired_spares(answers) == spares(answers)
  expect loaded(answers[0]).bits == [0, 2, 0] and loaded(answers[0]).bits_per_second == 8000
  expect loaded(answers[1]).total_bits == 7
}

// Three bits on the first tone would take 56,862,659 femtowatts.
test "if a tone can't carry one bit, a plan's loading may not take the least power" {
  var tones = three_tones()
  tones[2].loss_db = 34.0
  profile = Profile { ..vdsl(), allowed_bits: List.filled_by(14, n => n + 2) }
  answer = check(tones, profile, [12_000]).answers[0]
  expect answer.verdict == :now and answer.spare_tenths == 207
  expect loaded(answer).bits == [0, 2, 2] and loaded(answer).bits_per_second == 16_000
  expect loaded(answer).total_femtowatts == 85_583_658
}

test "plans on a G.fast line with a branch" {
  tones = gfast_line(mhz => unfading_db(34.0, mhz))
  rates = [250_000_000, 300_000_000, 320_000_000]
  PlanCheck { diagnosis: found, answers } = check(tones, gfast(), rates)
  expect found.rate_without_branch == 316_704_000
  expect verdicts(answers) == [:now, :without_branch, :out_of_reach]
  expect spares(answers) == [11, -17, -28] and repaired_spares(answers) == [36, 8, -2]
  expect loaded(answers[0]).total_bits == 5209
}

test "plans on a line with interference" {
  rates = [8_000_000, 14_652_000, 16_000_000, 17_356_000, 17_356_001]
  PlanCheck { diagnosis: found, answers } = check(noisy_line(), adsl(), rates)
  expect found.loading.bits_per_second == 14_652_000
  expect found.rate_without_interference == 17_356_000
  expect verdicts(answers)
    == [:now, :now, :without_interference, :without_interference, :out_of_reach]

  expect spares(answers) == [120, 0, -23, -45, -45]
  expect repaired_spares(answers) == [180, 47, 23, 0, -1]
  expect loaded(answers[0]).total_bits == 2000 and microwatts(answers[0]) == 6844
  expect loaded(answers[1]) == found.loading
  expect answers[2..].all(answer => answer.loading is none)
}

test "plans on a line with a branch and interference" {
  rates = [100_000_000, 122_000_000, 128_000_000, 133_000_000, 140_000_000]
  PlanCheck { diagnosis: found, answers } = check(line_with_both_faults(), vdsl(), rates)
  expect found.loading.bits_per_second == 119_780_000
  expect (found.rate_without_branch, found.rate_without_interference, found.rate_without_both)
    == (129_720_000, 124_556_000, 134_560_000)

  expect verdicts(answers) == [:now, :either, :without_branch, :without_both, :out_of_reach]
  expect spares(answers) == [54, -5, -24, -36, -57]
  expect repaired_spares(answers) == [91, 34, 15, 4, -19]
  expect loaded(answers[0]).total_bits == 25_000 and microwatts(answers[0]) == 4102
  expect answers[1..].all(answer => answer.loading is none)
}

test "a verdict holds up to exactly its rate, and no further" {
  (rate, up_to, beyond) = each(
    (119_780_000, Verdict.now, Verdict.either),
    (124_556_000, Verdict.either, Verdict.without_branch),
    (129_720_000, Verdict.without_branch, Verdict.without_both),
    (134_560_000, Verdict.without_both, Verdict.out_of_reach),
  )

  answers = check(line_with_both_faults(), vdsl(), [rate, rate + 1, rate]).answers
  expect verdicts(answers) == [up_to, beyond, up_to]
}

test "a line with two pilots and no other tone reaches no plan" {
  PlanCheck { diagnosis: found, answers } = check(with_pilots(three_tones(), [1, 2]), vdsl(), [1])
  expect found.loading.bits_per_second == 0
  expect found.loading.femtowatts == [0, 6_834_851_892, 6_834_851_892]
  expect verdicts(answers) == [:out_of_reach]
  expect spares(answers) == [none] and repaired_spares(answers) == [none]
}

test "plans on a sound line with a pilot" {
  tones = with_pilots(three_tones(), [2])
  answers = check(tones, vdsl(), [24_000, 36_000, 36_001, 60_001]).answers
  expect verdicts(answers) == [:now, :now, :out_of_reach, :out_of_reach]
  expect spares(answers) == [112, 21, -9, none] and repaired_spares(answers) == spares(answers)
  expect loaded(answers[0]).bits == [0, 6, 0]
  expect loaded(answers[0]).total_femtowatts == 7_346_615_823
  expect loaded(answers[1]) == loading.load(tones, vdsl())
  expect answers[2..].all(answer => answer.loading is none)
}

test "the slowest plan's loading still has the pilot" {
  answer = check(with_pilots(three_tones(), [2]), vdsl(), [1]).answers[0]
  expect loaded(answer).femtowatts == [0, 8_123_237, 6_834_851_892]
}

test "plans on a line with a branch, interference and a pilot" {
  tones = with_pilots(line_with_both_faults(), [64])
  answers = check(tones, vdsl(), [100_000_000, 119_780_000]).answers
  expect verdicts(answers) == [:now, :either]
  expect spares(answers) == [54, -1] and repaired_spares(answers) == [90, 38]
  expect loaded(answers[0]).total_bits == 25_000 and microwatts(answers[0]) == 4122
  expect loaded(answers[0]).femtowatts[64] == 6_834_851_892
}

type Count = Int where 1 <= it <= 15
type Level = Int where 0 <= it <= 60
type Percent = Int where 0 <= it <= 130

// A short line on which each fault may be found.
fn small_line(has_branch: Bool, has_interference: Bool) -> List<Tone> {
  var tones = long_line()[..300].map(tone => Tone { ..tone, loss_db: tone.loss_db / 2.0 + 30.0 })
  for i in 0..33 { tones[i].is_forbidden = false }
  if has_branch {
    for middle in [50, 150, 250] { tones = with_notch(tones, middle, 15, 15.0) }
  }

  if has_interference { with_noise(tones, 90, 110, 30.0) } else { tones }
}

test "the small line has just the faults that it's given" {
  (has_branch, has_interference) = (each(false, true), each(false, true))
  found = diagnosis.diagnose(small_line(has_branch, has_interference), adsl())
  expect (found.rate_without_branch > found.loading.bits_per_second) == has_branch
  expect (found.rate_without_interference > found.loading.bits_per_second) == has_interference
}

// Checks a figure as a caller could, by asking for the rate at other margins.
fn expect_true_figure(figure: Int?, profile: Profile, rate: Int, rate_with: fn(Profile) -> Int) {
  tenths = figure else {
    expect rate_with(profile) < rate and rate_with(Profile { ..profile, margin_db: -500.0 }) < rate
    return
  }

  expect (tenths >= 0) == (rate_with(profile) >= rate)
  expect rate_with(Profile { ..profile, margin_db: 6.0 + F64(tenths) / 10.0 }) >= rate
  expect rate_with(Profile { ..profile, margin_db: 6.0 + F64(tenths + 1) / 10.0 }) < rate
}

test "each answer agrees with loading and diagnosing the line afresh" (
  has_branch: Bool,
  has_interference: Bool,
  counts: List<Count>,
  total: Level,
  percent: Percent,
) {
  set_time_limit(120s)
  tones = small_line(has_branch, has_interference)
  profile = Profile {
    ..adsl(),
    allowed_bits: if counts.is_empty() { adsl().allowed_bits } else { counts.map(n => Int(n)) },
    total_limit_dbm: F64(total) - 40.0,
  }

  found = diagnosis.diagnose(tones, profile)
  rate = found.rate_without_both * (130 - percent) / 100 + 1
  checked = check(tones, profile, [rate])
  answer = checked.answers[0]
  expect checked.diagnosis == found

  (first, repaired) = (answer.spare_tenths, answer.spare_tenths_after_repairs)
  expect_true_figure(first, profile, rate, other => loading.load(tones, other).bits_per_second)
  expect_true_figure(
    repaired,
    profile,
    rate,
    other => diagnosis.diagnose(tones, other).rate_without_both,
  )
  if first is some(tenths) { expect repaired is some(more) and more >= tenths }
  if not has_branch and not has_interference { expect repaired == first }

  expect (answer.loading is not none) == (found.loading.bits_per_second >= rate)
  if answer.loading is some(trimmed) {
    expect trimmed.bits_per_second >= rate
    for i, power in trimmed.femtowatts { expect power <= found.loading.femtowatts[i] }
  }
}

type Position = Int where 0 <= it < 300

// The pilots take from none to nearly all of a total limit that's tight enough to bind.
test "pilots anywhere change no finding, carry no bits and stay within the total limit" (
  has_branch: Bool,
  has_interference: Bool,
  positions: List<Position>,
  left_db: Level,
  percent: Percent,
) {
  set_time_limit(120s)
  unmarked = small_line(has_branch, has_interference)
  tones = with_pilots(unmarked, positions.map(at => Int(at)))
  pilots = tones.count(tone => tone.is_pilot)

  // Each pilot takes 0.43125 mW, less the rounding.
  total_milliwatts = 0.43125 * F64(pilots) + F64(10).pow(F64(left_db) / 10.0 - 4.0)
  profile = Profile { ..adsl(), total_limit_dbm: 10.0 * total_milliwatts.log10() }
  rate = loading.load(tones, profile).bits_per_second * percent / 100 + 1
  PlanCheck { diagnosis: found, answers } = check(tones, profile, [rate])

  plain = diagnosis.diagnose(unmarked, profile)
  expect found.notches == plain.notches and found.branch == plain.branch
  expect found.interference == plain.interference

  for each in [found.loading, answers[0].loading else found.loading] {
    expect F64(each.total_femtowatts) <= 1e12 * total_milliwatts
    for at in positions {
      expect each.bits[at] == 0 and each.femtowatts[at] == 431_249_999_999
    }
  }

  expect_true_figure(
    answers[0].spare_tenths_after_repairs,
    profile,
    rate,
    other => diagnosis.diagnose(tones, other).rate_without_both,
  )
}
