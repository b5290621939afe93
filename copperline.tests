import ./samples { adsl, long_line, three_tones, vdsl, with_pilots }

// With this profile, the first bit of a `tone(db)` needs `db` dB more than a microwatt.
fn round_profile(total_limit_dbm: F64) -> Profile {
  Profile { ..vdsl(), tone_spacing_hz: 1000.0, gap_db: 4.0, margin_db: 6.0, total_limit_dbm }
}

fn tone(db: F64, limit_dbm_per_hz: F64 = 0.0) -> Tone {
  Tone { loss_db: 50.0 + db, noise_dbm_per_hz: -120.0, limit_dbm_per_hz }
}

test "a loading that was worked out by hand" {
  // Of 100 microwatts, the tones take 1 + 2 + 4 + 8 + 16 + 32, and 10 + 20.
  loaded = load([tone(0.0), tone(10.0), tone(20.0)], round_profile(-10.0))
  expect loaded.bits == [6, 2, 0]
  expect loaded.femtowatts.map(power => power / 1_000_000_000) == [63, 30, 0]
  expect loaded.total_bits == 8
  expect loaded.bits_per_second == 32_000
}

test "a tone's limit is for each hertz of its width" {
  // -50 dBm/Hz is 10 microwatts, which pays for 1 + 2 + 4.
  expect load([tone(0.0, -50.0)], round_profile(20.0)).bits == [3]
}

test "a limit that's a hair too low isn't rounded up" {
  expect load([tone(0.0, -60.000_000_001)], round_profile(20.0)).bits == [0]
  expect load([tone(0.0, -59.999_999)], round_profile(20.0)).bits == [1]
  expect load([tone(0.0)], round_profile(-30.000_000_001)).bits == [0]
  expect load([tone(0.0)], round_profile(-29.999_999)).bits == [1]
}

test "a forbidden tone carries nothing, whatever its numbers are" {
  forbidden = Tone { ..tone(each(0.0, F64.nan(), -F64.infinity())), is_forbidden: true }
  loaded = load([forbidden, tone(0.0)], round_profile(-10.0))
  expect loaded.bits == [0, 6]
  expect loaded.femtowatts[0] == 0
}

test "a pilot carries no bits, and is sent at its limit" {
  tones = with_pilots(three_tones(), [2])
  loaded = load(tones, vdsl())
  expect loaded.bits == [0, 9, 0] and loaded.bits_per_second == 36_000
  expect loaded.femtowatts == [0, 4_150_974_107, 6_834_851_892]
  expect loaded.total_femtowatts == 10_985_825_999

  found = diagnose(tones, vdsl())
  expect found.loading == loaded
  expect (found.rate_without_branch, found.rate_without_interference, found.rate_without_both)
    == (36_000, 36_000, 36_000)
}

// With a loss of 500 dB, a first bit would need over ten watts.
test "a pilot is sent at its own limit, whatever its loss" {
  var tones = with_pilots(three_tones(), [2])
  tones[2] = Tone { ..tones[2], loss_db: each(90.0, 500.0, -500.0), limit_dbm_per_hz: -63.0 }
  loaded = load(tones, vdsl())
  expect loaded.bits == [0, 9, 0]
  expect loaded.femtowatts[2] == 2_161_369_945 and loaded.total_femtowatts == 6_312_344_052
}

test "a forbidden tone isn't sent, even as a pilot" {
  var tones = with_pilots(three_tones(), [0])
  tones[0].limit_dbm_per_hz = each(-58.0, 500.0, F64.nan())
  expect load(tones, vdsl()) == load(three_tones(), vdsl())
}

test "the other tones share what the pilots leave of the total limit" {
  // Of 100 microwatts, the pilot takes 10, and the others 1 + 2 + 4 + 8 + 16, and 10 + 20.
  tones = with_pilots([tone(0.0), tone(10.0), tone(20.0, -50.0)], [2])
  expect load(tones, round_profile(-10.0)).bits == [5, 2, 0]
}

test "the pilots may take all of the total limit, but not a femtowatt more" {
  tones = with_pilots(three_tones(), [2])
  profile = Profile { ..vdsl(), total_limit_dbm: 10.0 * F64(6_834_851_892.5).log10() - 120.0 }
  expect load(tones, profile).femtowatts == [0, 0, 6_834_851_892]

  lower = Profile { ..vdsl(), total_limit_dbm: 10.0 * F64(6_834_851_891.5).log10() - 120.0 }
  expect load(tones, lower) fails :pilots_over_limit
  expect diagnose(tones, lower) fails :pilots_over_limit
  expect check_plans(tones, lower, [1]) fails :pilots_over_limit
  expect load(with_pilots(tones, [1]), profile) fails :pilots_over_limit
}

test "pilots of over ten watts are refused under the highest limit, however many there are" {
  tones = List.filled(each(1, 8192), Tone { ..tone(0.0, each(10.1, 500.0)), is_pilot: true })
  expect load(tones, round_profile(40.0)) fails :pilots_over_limit
}

test "pilots over the limit are refused after a bad profile or tone, and before bad plans" {
  var tones = with_pilots([tone(0.0), tone(0.0)], [0])
  expect check_plans(tones, vdsl(), [0]) fails :pilots_over_limit
  expect load(tones, Profile { ..vdsl(), margin_db: 501.0 }) fails :bad_margin
  tones[1].loss_db = 501.0
  expect load(tones, vdsl()) fails :bad_tone(1)
}

test "a pilot's readings are checked" {
  var tones = with_pilots(three_tones(), [2])
  tones[2].loss_db = 501.0
  expect load(tones, vdsl()) fails :bad_tone(2)
  expect diagnose(tones, vdsl()) fails :bad_tone(2)
  expect check_plans(tones, vdsl(), [1]) fails :bad_tone(2)
}

expect load([], vdsl()).bits_per_second == 0

test "the ends of every range can be loaded" {
  best = Tone { loss_db: -500.0, noise_dbm_per_hz: -500.0, limit_dbm_per_hz: 500.0 }
  worst = Tone { loss_db: 500.0, noise_dbm_per_hz: 500.0, limit_dbm_per_hz: 500.0 }
  profile = Profile {
    ..vdsl(),
    tone_spacing_hz: each(1.0, 1e6),
    gap_db: each(-500.0, 500.0),
    margin_db: -500.0,
    total_limit_dbm: 40.0,
  }

  expect load([best], profile).bits == [15]
  expect load([worst], Profile { ..profile, gap_db: 500.0, margin_db: 500.0 }).bits == [0]
  expect load([best], Profile { ..profile, total_limit_dbm: -500.0 }).bits == [0]
}

test "a tone with a bad number is refused by its position" {
  bad = each(F64.nan(), F64.infinity(), -500.1, 500.1)
  good = tone(0.0)
  expect load([good, Tone { ..good, loss_db: bad }], vdsl()) fails :bad_tone(1)
  expect load([good, Tone { ..good, noise_dbm_per_hz: bad }], vdsl()) fails :bad_tone(1)
  expect load([Tone { ..good, limit_dbm_per_hz: bad }, good], vdsl()) fails :bad_tone(0)
}

test "a bad profile is refused" {
  expect load([], Profile { ..vdsl(), tone_spacing_hz: 0.0 }) fails :bad_tone_spacing
  expect load([], Profile { ..vdsl(), tone_spacing_hz: 2e6 }) fails :bad_tone_spacing
  expect load([], Profile { ..vdsl(), symbols_per_second: 0 }) fails :bad_symbol_rate
  expect load([], Profile { ..vdsl(), symbols_per_second: 1_000_001 }) fails :bad_symbol_rate
  expect load([], Profile { ..vdsl(), allowed_bits: [] }) fails :bad_allowed_bits
  expect load([], Profile { ..vdsl(), allowed_bits: [2, 16] }) fails :bad_allowed_bits
  expect load([], Profile { ..vdsl(), allowed_bits: [-1] }) fails :bad_allowed_bits
  expect load([], Profile { ..vdsl(), gap_db: F64.nan() }) fails :bad_gap
  expect load([], Profile { ..vdsl(), margin_db: F64.nan() }) fails :bad_margin
  expect load([], Profile { ..vdsl(), total_limit_dbm: 40.1 }) fails :bad_total_limit
}

test "a profile is accepted at each end of a range, and refused just beyond it" {
  for (end, beyond) in [(1.0, 0.999), (1e6, 1_000_000.1)] {
    expect load([], Profile { ..vdsl(), tone_spacing_hz: end }) succeeds
    expect load([], Profile { ..vdsl(), tone_spacing_hz: beyond }) fails :bad_tone_spacing
  }

  for (end, beyond) in [(-500.0, -500.1), (500.0, 500.1)] {
    expect load([], Profile { ..vdsl(), gap_db: end, margin_db: end }) succeeds
    expect load([], Profile { ..vdsl(), gap_db: beyond }) fails :bad_gap
    expect load([], Profile { ..vdsl(), margin_db: beyond }) fails :bad_margin
  }

  expect load([], Profile { ..vdsl(), symbols_per_second: each(1, 1_000_000) }) succeeds
  expect load([], Profile { ..vdsl(), allowed_bits: [0, 15] }) succeeds
  expect load([], Profile { ..vdsl(), total_limit_dbm: -500.1 }) fails :bad_total_limit
}

test describe {
  :bad_tone(7)       => "tone 7 needs a loss, noise and limit from -500 to 500 dB"
  :bad_tone_spacing  => "the tone spacing must be from 1 to 1000000 Hz"
  :bad_symbol_rate   => "the symbols per second must be from 1 to 1000000"
  :bad_allowed_bits  => "the allowed bits must be one or more numbers from 0 to 15"
  :bad_gap           => "the gap must be from -500 to 500 dB"
  :bad_margin        => "the margin must be from -500 to 500 dB"
  :bad_total_limit   => "the total power limit must be from -500 to 40 dBm"
  :too_many_plans    => "there must be no more than 32 plans"
  :bad_plan(1)       => "plan 1 needs a rate from 1 to 1000000000000 bit/s"
  :pilots_over_limit => "the pilots together must be within the total power limit"
}

type Tenths = Int where 0 <= it <= 1000

// This works in decibels throughout, and the library works in femtowatts.
test "each tone's power carries its bits, and is within the limits in decibels" (
  readings: List<(Tenths, Tenths, Tenths)>,
  total: Tenths,
) {
  profile = Profile { ..vdsl(), total_limit_dbm: F64(total) / 10.0 - 60.0 }
  tones = readings.map(((loss, noise, limit)) => Tone {
    loss_db: F64(loss) / 10.0,
    noise_dbm_per_hz: F64(noise) / 10.0 - 170.0,
    limit_dbm_per_hz: F64(limit) / 10.0 - 100.0,
  })

  loaded = load(tones, profile)
  expect 10.0 * F64(loaded.total_femtowatts).log10() - 120.0 <= profile.total_limit_dbm
  for i, each in tones {
    if loaded.bits[i] == 0 { continue }
    sent = 10.0 * (F64(loaded.femtowatts[i]) / 4312.5).log10() - 120.0
    expect sent <= each.limit_dbm_per_hz
    expect sent - each.loss_db - each.noise_dbm_per_hz
      >= 12.75 + 10.0 * F64(2.pow(loaded.bits[i]) - 1).log10()
  }
}

// Lists what every bit costs in milliwatts, and buys the cheapest until the power runs out.
fn plain_bit_count(tones: [Tone], profile: Profile) -> Int {
  var costs = List<F64>()
  var left = F64(10).pow(profile.total_limit_dbm / 10.0)
  for each in tones.filter(each => not each.is_forbidden) {
    if each.is_pilot {
      left -= F64(10).pow(each.limit_dbm_per_hz / 10.0) * profile.tone_spacing_hz
      continue
    }

    first_db = each.loss_db + each.noise_dbm_per_hz + profile.gap_db + profile.margin_db
    for bits in 1..=15 {
      if first_db + 10.0 * F64(2.pow(bits) - 1).log10() > each.limit_dbm_per_hz { break }
      costs.push(F64(2.pow(bits - 1)) * F64(10).pow(first_db / 10.0) * profile.tone_spacing_hz)
    }
  }

  for bought, cost in costs.sorted_by(cost => cost) {
    left -= cost
    if left < 0.0 { return bought }
  }

  costs.size
}

test "a long line is as fast as a plain count of its bits says" {
  (times, noise_dbm_per_hz) = (each(1.0, 2.0, 3.0, 5.5), each(-130.0, -150.0))
  tones = long_line().map(each => Tone { ..each, loss_db: times * each.loss_db, noise_dbm_per_hz })
  profile = Profile { ..adsl(), total_limit_dbm: each(0.0, 20.4, 40.0) }
  expect load(tones, profile).total_bits == plain_bit_count(tones, profile)

  // Each of these takes 0.43 mW, except the one that's forbidden.
  marked = with_pilots(tones, [10, 64, 511])
  expect load(marked, profile).total_bits == plain_bit_count(marked, profile)
}

test "a diagnosis checks its input too" {
  expect diagnose([tone(F64.nan())], vdsl()) fails :bad_tone(0)
  expect diagnose([], Profile { ..vdsl(), allowed_bits: [] }) fails :bad_allowed_bits
  expect diagnose([], vdsl()).rate_without_both == 0
}

test "from no plans to 32 are answered, with the line's diagnosis" {
  count = each(0, 32)
  checked = check_plans(three_tones(), vdsl(), List.filled(count, 1_000_000_000_000))
  expect checked.diagnosis == diagnose(three_tones(), vdsl())
  expect checked.answers.size == count
}

test "too many plans are refused, and then the first bad rate" {
  expect check_plans(three_tones(), vdsl(), List.filled(33, each(1, 0))) fails :too_many_plans
  expect check_plans(three_tones(), vdsl(), [24_000, 0, -5]) fails :bad_plan(1)
  expect check_plans(three_tones(), vdsl(), [1_000_000_000_001]) fails :bad_plan(0)
}

test "a bad line or profile is refused before bad plans" {
  rates: List<Int> = each(List.filled(33, 1), [24_000, 0, -5], [1_000_000_000_001])
  var tones = three_tones()
  expect check_plans(tones, Profile { ..vdsl(), margin_db: 501.0 }, rates) fails :bad_margin
  tones[1].loss_db = 501.0
  expect check_plans(tones, vdsl(), rates) fails :bad_tone(1)
}
