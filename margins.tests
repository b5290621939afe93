import ./samples { three_tones, vdsl }

fn spare_of(tones: [Tone], profile: Profile, rate: Int) -> Int? {
  spare([copy tones], profile, rate)
}

test "a figure stops at the highest margin that's allowed" {
  perfect = Tone { loss_db: -500.0, noise_dbm_per_hz: -500.0, limit_dbm_per_hz: 0.0 }
  for (margin_db, tenths) in [(6.0, 4940), (6.05, 4939), (500.0, 0), (-500.0, 10_000)] {
    expect spare_of([perfect], Profile { ..vdsl(), margin_db }, 60_000) == tenths
  }
}

test "the lowest margin that's allowed is tried, and none below it" {
  // With this loss, one bit needs a margin of -499.98 dB or less.
  tone = Tone { loss_db: 493.23, noise_dbm_per_hz: -58.0, limit_dbm_per_hz: -58.0 }
  expect spare_of([tone], vdsl(), 1) == -5060
  expect spare_of([tone], Profile { ..vdsl(), margin_db: 500.0 }, 1) == -10_000
  expect spare_of([tone], Profile { ..vdsl(), margin_db: -500.0 }, 1) == 0
  expect spare_of([tone], Profile { ..vdsl(), margin_db: 6.05 }, 1) is none
  expect spare_of([Tone { ..tone, loss_db: 493.3 }], vdsl(), 1) is none
}

expect spare_of([], vdsl(), 1) is none

test "a figure is counted from the profile's own margin" {
  expect spare_of(three_tones(), Profile { ..vdsl(), margin_db: 8.1 }, 52_000) == 0
  expect spare_of(three_tones(), Profile { ..vdsl(), margin_db: 8.2 }, 52_000) == -1
}

test "a rate that's reached now has a figure, even if the lowest margin misses it" {
  // There are 15 femtowatts, and the first tone's four bits take them all. At a low margin the
  // second tone's first bit is bought before those, and then only two bits fit.
  strong = Tone { loss_db: 0.0, noise_dbm_per_hz: -180.0, limit_dbm_per_hz: 0.0 }
  tones = [strong, Tone { ..strong, loss_db: 50.0 }]
  profile = Profile { ..vdsl(), allowed_bits: [1, 4], total_limit_dbm: -108.1 }
  expect loading.load(tones, Profile { ..profile, margin_db: -500.0 }).bits == [1, 1]
  expect spare_of(tones, profile, 16_000) == 109
}

test "the figure for several lines is that of the fastest, wherever it's listed" {
  lines = List.filled_by(3, n => three_tones()
    .map(tone => Tone { ..tone, loss_db: tone.loss_db - F64(n) }))
  (a, b, c) = each((0, 1, 2), (2, 1, 0), (1, 2, 0))
  listed = [lines[a], lines[b], lines[c]]
  expect spare(listed, vdsl(), 52_000, each(none, 21)) == 41
  expect spare(listed, vdsl(), 52_001, each(none, -7)) == 13
  expect spare(listed, vdsl(), 120_000, each(none, -310)) == -290
}

type Loss = Int where 0 <= it <= 20
type Count = Int where 1 <= it <= 6

// With few tones, skipped counts and a tight limit, a higher margin often gives a faster loading,
// and the lines overtake each other.
test "a figure is reached, and a tenth more isn't, however the rates rise and fall" (
  losses: List<(Loss, Loss, Loss)>,
  counts: (Count, Count, Count),
  bits: Count,
) {
  tone = Tone { loss_db: 0.0, noise_dbm_per_hz: -130.0, limit_dbm_per_hz: 0.0 }
  lines =
    losses.first_items(4).map(((a, b, c)) => [a, b, c].map(db => Tone { ..tone, loss_db: F64(db) }))
  profile = Profile {
    ..vdsl(),
    allowed_bits: [counts.0, counts.1, counts.2],
    total_limit_dbm: -60.0,
  }

  rate = 8000 * bits

  figure = spare(lines, profile, rate)
  expect (figure is not none) == is_reached(lines, profile, rate, -5060)
  if figure is some(tenths) {
    expect is_reached(lines, profile, rate, tenths)
      and not is_reached(lines, profile, rate, tenths + 1)
    expect (tenths >= 0) == is_reached(lines, profile, rate, 0)
  }
}

fn is_reached(lines: [List<Tone>], profile: Profile, rate: Int, tenths: Int) -> Bool {
  raised = Profile { ..profile, margin_db: 6.0 + F64(tenths) / 10.0 }
  lines.any(tones => loading.load(tones, raised).bits_per_second >= rate)
}
