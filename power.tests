import ./samples { vdsl }

type Level = Int where -500 <= it <= 500
type Spacing = Int where 1 <= it <= 1_000_000

fn dbm(power: Int) -> F64 { 10.0 * F64(power).log10() - 120.0 }

// These work in decibels throughout. They allow for the floats' own rounding, and nothing else.
fn is_least_above(power: Int, exact_dbm: F64) -> Bool {
  dbm(power) >= exact_dbm and dbm(power - 1) < exact_dbm + 1e-10
}

fn is_most_below(power: Int, exact_dbm: F64) -> Bool {
  dbm(power) <= exact_dbm and dbm(power + 1) > exact_dbm - 1e-10
}

fn has_right_channel(tone: Tone, profile: Profile) -> Bool {
  width_db = 10.0 * profile.tone_spacing_hz.log10()
  needed_dbm = width_db + profile.margin_db + profile.gap_db + tone.loss_db + tone.noise_dbm_per_hz
  found = channel(tone, profile)
  if needed_dbm >= 40.0 { return found.limit == 0 }

  // A need of exactly ten watts rounds up past the most there is, and floats may put it just under.
  if needed_dbm > 40.0 - 1e-10 and found.limit == 0 { return true }

  is_least_above(found.first_bit, needed_dbm)
    and is_most_below(found.limit, min(width_db + tone.limit_dbm_per_hz, 40.0))
}

test "a tone gets its exact need and limit, at every loss and noise" {
  for loss in -500..=500 by 5 {
    for noise in -500..=500 by 5 {
      tone = Tone { loss_db: F64(loss), noise_dbm_per_hz: F64(noise), limit_dbm_per_hz: -58.0 }
      expect has_right_channel(tone, vdsl())
    }
  }
}

test "a tone gets its exact need and limit, under any profile" (
  loss: Level,
  noise: Level,
  limit_level: Level,
  gap: Level,
  margin: Level,
  spacing: Spacing,
) {
  // Most sums of whole decibels would be under a femtowatt or over ten watts.
  scale = each(1.0, 0.1)
  tone = Tone {
    loss_db: scale * F64(loss),
    noise_dbm_per_hz: scale * F64(noise),
    limit_dbm_per_hz: scale * F64(limit_level),
  }

  expect has_right_channel(tone, Profile {
    ..vdsl(),
    tone_spacing_hz: F64(spacing),
    gap_db: scale * F64(gap),
    margin_db: scale * F64(margin),
  })
}

test "a pilot gets its exact limit, whatever its loss, its noise and the margin" (
  loss: Level,
  noise: Level,
  limit_level: Level,
  margin: Level,
  spacing: Spacing,
) {
  limit_dbm_per_hz = each(1.0, 0.1) * F64(limit_level)
  tone = Tone { loss_db: F64(loss), noise_dbm_per_hz: F64(noise), limit_dbm_per_hz, is_pilot: true }
  profile = Profile { ..vdsl(), tone_spacing_hz: F64(spacing), margin_db: F64(margin) }
  exact_dbm = min(10.0 * F64(spacing).log10() + limit_dbm_per_hz, 40.0)
  expect is_most_below(pilot(tone, profile), exact_dbm) and channel(tone, profile).limit == 0
}

test "a bit that needs exactly ten watts isn't loaded, and one that needs a hair less may be" {
  profile = Profile { ..vdsl(), tone_spacing_hz: 1e6, gap_db: 0.1 * -209.0, margin_db: 0.1 * 3.0 }
  tone = Tone { loss_db: 0.1 * 3.0, noise_dbm_per_hz: 0.1 * 3.0, limit_dbm_per_hz: 0.0 }
  expect has_right_channel(tone, profile) and channel(tone, profile).limit == 0
  expect channel(Tone { ..tone, loss_db: tone.loss_db - 1e-9 }, profile).limit == max_femtowatts
}

test "every total limit is rounded down to the nearest femtowatt" {
  for tenths in -5000..=400 {
    total_limit_dbm = F64(tenths) / 10.0
    expect is_most_below(total_limit(Profile { ..vdsl(), total_limit_dbm }), total_limit_dbm)
  }
}
