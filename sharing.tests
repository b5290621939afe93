import ./curve
import ./line { Tone }
import ./samples { textbook_cable, vdsl, with_background, with_crosstalk, with_notch }

// Returns the share at the line's only notch, if the noise is known on every `step`th tone.
fn share_of(tones: [Tone], step: Int = 1) -> F64 {
  ripple = notches.ripple(tones, vdsl())
  [notch] = notches.find(ripple) else panic("expected one")
  var noise = curve.of(tones, 4312.5, tone => tone.noise_dbm_per_hz)
  noise.points.retain(point => point.tone % step == 0)
  share_at(notch, 2_000_000, ripple, noise)
}

fn notched() -> List<Tone> { with_notch(textbook_cable(0.0), 2000, 100, 10.0) }

test "the share of the noise that's crosstalk is measured" {
  share = each(0.1, 0.5, 0.8, 0.95)
  own = with_background(notched(), _ => -130.0 + 10.0 * (1.0 - share).log10())
  expect share_of(with_crosstalk(own, _ => -130.0 + 10.0 * share.log10())).is_near(share, 0.015)
}

test "flat noise shares nothing, unless there are too few readings to tell" {
  expect share_of(notched()) == 0.0
  expect share_of(notched(), step: each(100, 5000)) == 1.0
}
