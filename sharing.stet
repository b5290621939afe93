// Measures how far the noise has the same notch as the signal. Crosstalk that comes down the line
// does, and it would come back with the signal if the branch were removed.

import math { pi }
import ./curve { Curve, Span, mean }
import ./notches { Notch }
import ./reading_errors

// The means over some neighboring tones.
type Sample { hz: F64, loss_db: F64, noise_db: F64 }

// Enough to show a notch's shape, and to average out rough readings.
const samples_per_notch = 48

// The shares that are tried are this many even steps apart.
const share_steps = 100

// A share is ruled out if it leaves a bump of this many standard errors.
const clear_errors = 3.0

// A branch costs a line next to nothing if its share is above this, so any doubt goes against it.
const nearly_all = 0.9

// Returns how far the noise falls where a notch adds `loss_db`, if `share` of its power comes down
// the line.
pub fn dip_db(share: F64, loss_db: F64) -> F64 {
  -10.0 * (1.0 - share + share * F64(10).pow(-loss_db / 10.0)).log10()
}

// Returns the share of the noise's power, beside a notch, that comes down the line. Putting back
// the dip of the right share leaves a smooth trend, and of too large a one leaves a bump. `noise`
// may leave out some of the ripple's tones.
pub fn share_at(notch: Notch, spacing_hz: Int, ripple: Curve, noise: Curve) -> F64 {
  samples = samples_around(notch, spacing_hz, ripple, noise)
  trends = smooth_trends(samples)
  spare_samples = samples.size - trends.size - 1
  if spare_samples < 1 { return 1.0 }

  // The measured loss won't do as the bump's shape, since its errors would match themselves.
  shape = samples.map(sample => ideal_notch(notch, spacing_hz, sample.hz))
  bump = unit(without(trends, shape)) else return 1.0
  side_db = samples.map(sample => sample.loss_db).min() else panic("there are samples")
  trials = List.filled_by(share_steps + 1, step => {
    share = F64(step) / F64(share_steps)
    restored = samples.map(sample => sample.noise_db + dip_db(share, sample.loss_db - side_db))
    (share, without(trends, restored))
  })

  (best, rest) = trials.min_by(((_, left)) => dot(left, bump).abs()) else panic("there are trials")
  errors = without([bump], rest)
  standard_error = (dot(errors, errors) / F64(spare_samples)).sqrt()
  (largest, _) = trials.last_where(((_, left)) => dot(left, bump) <= clear_errors * standard_error)
    else return best

  if largest > nearly_all { max(best, largest) } else { best }
}

// Covers one spacing, or more if samples would otherwise be so close that they shared their errors.
fn samples_around(notch: Notch, spacing_hz: Int, ripple: Curve, noise: Curve) -> List<Sample> {
  spacing_tones = F64(spacing_hz) / ripple.tone_spacing_hz
  sample_tones = max(reading_errors.group_tones, whole(spacing_tones).ceil_div(samples_per_notch))
  reach_hz = whole(F64(sample_tones * samples_per_notch / 2) * ripple.tone_spacing_hz)
  Span { start, end } = noise.between(notch.frequency_hz - reach_hz, notch.frequency_hz + reach_hz)

  noise.points[start..end].chunks_by(point => point.tone / sample_tones).map(points => Sample {
    hz: mean(points, point => F64(point.hz)),
    loss_db: mean(points, point => ripple.points[ripple.between(point.hz, point.hz).start].db),
    noise_db: mean(points, point => point.db),
  })
}

// This is 1 at the notch and at every spacing from it, and a half at its width.
fn ideal_notch(notch: Notch, spacing_hz: Int, hz: F64) -> F64 {
  offset = (pi * (hz - F64(notch.frequency_hz)) / F64(spacing_hz)).sin()
  half_width = (pi * F64(min(notch.width_hz, spacing_hz)) / F64(2 * spacing_hz)).sin()
  1.0 / (1.0 + (offset / half_width).powi(2))
}

// A smooth trend is a cubic plus a logarithm, which is how crosstalk rises. Returns unit vectors at
// right angles to each other, from which any such trend can be made.
fn smooth_trends(samples: [Sample]) -> List<List<F64>> {
  var terms = List.filled_by(4, power => samples.map(each => (each.hz - samples[0].hz).powi(power)))
  terms.push(samples.map(each => (1.0 + each.hz).ln()))

  var trends = List<List<F64>>()
  for term in terms {
    if unit(without(trends, term)) is some(trend) { trends.push(trend) }
  }

  trends
}

// Returns what's left after a least-squares fit of unit vectors that are at right angles.
fn without(units: [List<F64>], take values: List<F64>) -> List<F64> {
  for direction in units {
    amount = dot(direction, values)
    for i in 0..values.size { values[i] -= amount * direction[i] }
  }

  values
}

fn unit(values: [F64]) -> List<F64>? {
  length = dot(values, values).sqrt()
  if length > 0.0 { values.map(value => value / length) } else { none }
}

fn dot(a: [F64], b: [F64]) -> F64 {
  var total = 0.0
  for i in 0..a.size { total += a[i] * b[i] }
  total
}

fn whole(number: F64) -> Int {
  number.round().to_int() else panic("the spacing was checked")
}
