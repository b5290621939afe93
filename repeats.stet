// Tells close notches from errors in the readings. Both make a curve rough, but notches repeat.

import ./curve { Point }

// Tones that are any closer may share one reading, and so its error.
const min_period_tones = 8

// Notches that are further apart are too smooth to be taken for errors.
const max_period_tones = 128

// About this many points are enough to choose a period.
const search_points = 400

// A curve's level on each tone that was measured, and its periods, with the one at which it repeats
// best first. They're whole numbers of tones, so that may be a multiple of the notches' own.
pub type Pattern { levels: List<F64?>, periods: List<Int> }

pub fn Pattern.of(points: [Point]) -> Pattern {
  var levels = List<F64?>.filled((points.last()?.tone else 0) + 1, none)
  for point in points { levels[point.tone] = point.db }

  // An odd stride visits every place in a group of tones.
  stride = 2 * (points.size / (2 * search_points)) + 1
  sampled = points.chunks(stride).map(chunk => chunk[0])

  var ranked = List<(F64, Int)>()
  for period in min_period_tones..=max_period_tones {
    ranked.push((curve.average(misses(levels, [period], sampled) else continue), period))
  }

  Pattern { levels, periods: ranked.sorted_by(((db, _)) => db).map(((_, period)) => period) }
}

// These two say how far some of the curve's points are from repeating. That's without limit if most
// of them have nothing to be compared with.
pub fn Pattern.median_miss_db(self, points: [Point]) -> F64 {
  curve.median(misses(@levels, @periods, points) else return F64.infinity())
}

pub fn Pattern.mean_miss_db(self, points: [Point]) -> F64 {
  curve.average(misses(@levels, @periods, points) else return F64.infinity())
}

// Each point is judged by the first period that doesn't lead into a gap.
fn misses(levels: [F64?], periods: [Int], points: [Point]) -> List<F64>? {
  var found = List<F64>()
  for point in points {
    for period in periods {
      found.push((point.db - (expected_db(levels, period, point.tone) else continue)).abs())
      break
    }
  }

  if 2 * found.size > points.size { found } else { none }
}

// Returns the level on the line through two of a tone's repeats, which allows for notches that
// fade. Near an end or a gap, they're both on one side.
fn expected_db(levels: [F64?], period: Int, tone: Int) -> F64? {
  (below, above) = (level(levels, tone - period), level(levels, tone + period))
  if below is some(low) and above is some(high) { return (low + high) / 2.0 }

  far = try level(levels, if above is none { tone - 2 * period } else { tone + 2 * period })
  2.0 * (try (below else above)) - far
}

fn level(levels: [F64?], tone: Int) -> F64? { try levels.get(tone) }
