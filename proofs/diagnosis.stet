// What has no say in the findings. Faults are found from curves of the readings, and two lines that
// give the same curves have the same faults.

part of diagnosis

// This is rule 13 in NOTES.md.
pub proof fn pilots_change_no_finding(a: [Tone], b: [Tone], profile: Profile) {
  require differ_only_in_pilots(a, b), line.is_in_range(a, profile), line.is_in_range(b, profile)

  claim if diagnose(a, profile) returns x {
    if diagnose(b, profile) returns y {
      identical(x.notches, y.notches)
        and identical(x.branch, y.branch)
        and identical(x.interference, y.interference)
    }
  }

  same_ripple(a, b, profile)
  same_interference(a, b, profile)
}

// This is rule 14 in NOTES.md. A tone that wasn't measured may be forbidden, or have any other loss
// that wasn't.
pub proof fn only_measured_losses_make_notches(a: [Tone], b: [Tone], profile: Profile) {
  require have_same_measured_losses(a, b)
  require line.is_in_range(a, profile), line.is_in_range(b, profile)

  claim if diagnose(a, profile) returns x {
    if diagnose(b, profile) returns y {
      identical(x.notches, y.notches) and identical(x.branch, y.branch)
    }
  }

  same_ripple(a, b, profile)
}

spec fn have_same_measured_losses(a: [Tone], b: [Tone]) -> Bool {
  a.size == b.size and every i, tone in a {
    if is_measured(tone) or is_measured(b[i]) {
      is_measured(tone) and is_measured(b[i]) and identical(tone.loss_db, b[i].loss_db)
    }
  }
}

spec fn is_measured(tone: Tone) -> Bool { not tone.is_forbidden and tone.loss_db < 96.0 }

spec fn differ_only_in_pilots(a: [Tone], b: [Tone]) -> Bool {
  a.size == b.size
    and every i, tone in a { identical(b[i], Tone { ..tone, is_pilot: b[i].is_pilot }) }
}

proof fn same_points(a: [Tone], b: [Tone], spacing_hz: F64) {
  decreases a.size
  require differ_only_in_pilots(a, b)

  claim identical(
    curve.points_of(a, spacing_hz, tone => tone.loss_db),
    curve.points_of(b, spacing_hz, tone => tone.loss_db),
  )
  claim identical(
    curve.points_of(a, spacing_hz, tone => tone.noise_dbm_per_hz),
    curve.points_of(b, spacing_hz, tone => tone.noise_dbm_per_hz),
  )

  if a.size > 0 { same_points(a[..a.size - 1], b[..b.size - 1], spacing_hz) }
}

proof fn same_curves(a: [Tone], b: [Tone], profile: Profile) {
  require differ_only_in_pilots(a, b), 1.0 <= profile.tone_spacing_hz <= 1e6

  claim if curve.loss(a, profile) returns x {
    if curve.loss(b, profile) returns y { identical(x, y) }
  }

  claim if curve.noise(a, profile) returns x {
    if curve.noise(b, profile) returns y { identical(x, y) }
  }

  same_points(a, b, profile.tone_spacing_hz)
}

proof fn same_measured_points(a: [Tone], b: [Tone], spacing_hz: F64) {
  decreases a.size
  require have_same_measured_losses(a, b)

  claim identical(
    curve.points_of(a, spacing_hz, tone => tone.measured_loss_db()),
    curve.points_of(b, spacing_hz, tone => tone.measured_loss_db()),
  )

  if a.size > 0 {
    same_measured_points(a[..a.size - 1], b[..b.size - 1], spacing_hz)
  }
}

proof fn same_ripple(a: [Tone], b: [Tone], profile: Profile) {
  require have_same_measured_losses(a, b), 1.0 <= profile.tone_spacing_hz <= 1e6

  claim if notches.ripple(a, profile) returns x {
    if notches.ripple(b, profile) returns y { identical(x, y) }
  }

  same_measured_points(a, b, profile.tone_spacing_hz)
}

proof fn same_interference(a: [Tone], b: [Tone], profile: Profile) {
  require differ_only_in_pilots(a, b), 1.0 <= profile.tone_spacing_hz <= 1e6

  claim if interference.survey(a, profile) returns x {
    if interference.survey(b, profile) returns y { identical(x.found, y.found) }
  }

  same_curves(a, b, profile)
}
