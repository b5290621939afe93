// Measures the errors in a curve that may have close notches. Both make it rough, but notches
// repeat. The curve may be the loss, or the noise, which gets the same notches from crosstalk.

import ./curve { Point }
import ./reading_errors { group_tones, max_spike_tones }

// Tones that are any closer may share one reading, and so its error.
const min_period_tones = group_tones

// Notches that are further apart are too smooth to be taken for errors.
const max_period_tones = 128

// About this many points are enough to choose a period.
const search_points = 400

// A tone is compared with two that are at most this many periods away.
const max_periods_away = 8

// A curve's level on each tone that can be trusted, and the period at which it repeats best. That's
// a whole number of tones, so it may be a multiple of the notches' own.
pub type Pattern { levels: List<F64?>, period: Int }

pub fn Pattern.of(points: [Point]) -> Pattern {
  var levels = List<F64?>.filled((points.last()?.tone else 0) + 1, none)
  for at, point in points {
    // Taking out spikes mixes the two sides of a gap, so the points beside one may not repeat.
    near = points[max(at - max_spike_tones, 0)..].first_items(2 * max_spike_tones + 1)
    if near[near.size - 1].tone - near[0].tone < near.size + max_spike_tones {
      levels[point.tone] = point.db
    }
  }

  // An odd stride visits every place in a group of tones.
  stride = 2 * (points.size / (2 * search_points)) + 1
  sampled = points.chunks(stride).map(chunk => chunk[0])

  var best = min_period_tones, least_db = F64.infinity()
  for period in min_period_tones..=max_period_tones {
    miss_db = curve.mean(misses(levels, period, sampled) else continue, db => db)
    if miss_db < least_db { (best, least_db) = (period, miss_db) }
  }

  Pattern { levels, period: best }
}

// These two say how far some of the curve's points are from repeating. That's without limit if most
// of them have nothing to be compared with.
pub fn Pattern.median_miss_db(self, points: [Point]) -> F64 {
  curve.median(misses(@levels, @period, points) else return F64.infinity())
}

pub fn Pattern.mean_miss_db(self, points: [Point]) -> F64 {
  found = misses(@levels, @period, points) else return F64.infinity()
  curve.mean(found, db => db)
}

fn misses(levels: [F64?], period: Int, points: [Point]) -> List<F64>? {
  found = points.filter_map(point => {
    db = try level(levels, point.tone)
    (db - (try expected_db(levels, period, point.tone))).abs()
  })

  if 2 * found.size > points.size { found } else { none }
}

// Returns the level on the line through a tone's two nearest repeats, which allows for notches that
// fade. Near an end or a gap, they may both be on one side.
fn expected_db(levels: [F64?], period: Int, tone: Int) -> F64? {
  var nearest: (Int, F64)? = none
  for distance in 1..=max_periods_away {
    for away in [distance, -distance] {
      db = level(levels, tone + away * period) else continue
      if nearest is some((near, near_db)) {
        return near_db - F64(near) * (db - near_db) / F64(away - near)
      }

      nearest = (away, db)
    }
  }

  none
}

fn level(levels: [F64?], tone: Int) -> F64? { try levels.get(tone) }
