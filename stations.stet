// Finds the sharp peaks that radio stations make in the noise. A strong station's skirts spread as
// far as background noise does, so it's known by its peak and not by its width.

import ./bands
import ./curve { Curve, Point, Span }
import ./reading_errors

// The position of a peak, and the span from the foot of its skirt on one side to that on the other.
pub data Station { peak: Int, skirts: Span }

// A peak falls this far within `fall_tones` usable tones on both sides. The allowance is for
// rounding.
const min_fall_db = 20.0 - 1e-9
const fall_tones = 8

// The top of a station that's between two tones is above both. That shows as a difference between
// the peak's neighbors, and is about this share of it.
const unseen_share = 0.4
const max_unseen_db = 3.0

// A wider gap beside a peak is the edge of a band, and not the station's own tones.
const max_forbidden_tones = 16

// The noise hasn't really turned if it moves by less than this.
const turn_db = 3.0

// A skirt goes on for as long as it falls this much each time that its distance doubles.
const min_skirt_fall_db = 1.5
const skirt_reaches = [16, 32, 64]

// Returns the stations, with the loudest first. Each tone of a level top is one. The two curves
// have the same tones.
pub fn find(noise: Curve, loss: Curve) -> List<Station> {
  claim every at in 0..noise.points.size {
    if is_sharp(noise.points, at) {
      any station in result { station.peak == at }
    }
  }

  var peaks = List<Int>()
  for at in 1..noise.points.size - 1 {
    invariant every earlier in 0..at {
      if is_sharp(noise.points, earlier) { peaks.has(earlier) }
    }

    if is_peak(noise.points, loss.points, at) { peaks.push(at) }
  }

  peaks.sorted_by(at => -noise.points[at].db).map(peak => Station {
    peak,
    skirts: Span { start: foot(noise.points, peak, -1), end: foot(noise.points, peak, 1) + 1 },
  })
}

pub fn Station.has_wide_skirts(self) -> Bool {
  max(@peak - @skirts.start, @skirts.end - 1 - @peak) > fall_tones
}

fn is_peak(points: [Point], losses: [Point], at: Int) -> Bool {
  claim if is_sharp(points, at) { result }

  (below_db, top_db, above_db) = (points[at - 1].db, points[at].db, points[at + 1].db)
  if below_db > top_db or above_db > top_db { return false }

  (left, right) = (bottom(points, at, -1), bottom(points, at, 1))
  prove if is_sharp(points, at) { top_db - points[left].db >= 20.0 }
  prove if is_sharp(points, at) { top_db - points[right].db >= 20.0 }
  fall_db = min(top_db - points[left].db, top_db - points[right].db)
  if fall_db >= min_fall_db { return true }

  // The rest are stations that are weak or partly unseen. A hump that the noise shares with the
  // signal could pass for one.
  if [left, right].any(low => top_db + losses[at].db - points[low].db - losses[low].db < turn_db) {
    return false
  }

  unseen_db = min(unseen_share * (below_db - above_db).abs(), max_unseen_db)
  fall_db + unseen_db >= min_fall_db
    or is_weak_station(points, losses, at)
    or (fall_db >= bands.min_peak_db and is_partly_hidden(points, at))
}

// Returns the lowest position that a peak falls to, going by `step`. That takes more tones if the
// steepest part is on forbidden ones, or if another peak is in the way.
fn bottom(points: [Point], peak: Int, step: Int) -> Int {
  require step is -1 | 1

  claim every at in 0..points.size {
    if 1 <= step * (at - peak) <= 8 { not points[at].db < points[result].db }
  }

  forbidden = points[peak + 1].tone - points[peak - 1].tone - 2
  var extra = if 0 < forbidden <= max_forbidden_tones { forbidden } else { 0 }
  for distance in 2..=fall_tones {
    at = peak + step * distance
    if 0 <= at < points.size and points[at].db >= points[at - step].db + turn_db {
      extra = max(extra, distance)
    }
  }

  lowest(points, peak, step, fall_tones + extra)
}

// A weak station falls less, but only because it's soon down to the background. It has to stand out
// from most of each side, so that neither errors nor a hump of crosstalk can make up its height.
fn is_weak_station(points: [Point], losses: [Point], peak: Int) -> Bool {
  if not fall_tones <= peak < points.size - fall_tones { return false }

  stands_out = [peak - fall_tones, peak + 1].all(start => {
    falls = List.filled_by(fall_tones, i => {
      points[peak].db - points[start + i].db - max(losses[start + i].db - losses[peak].db, 0.0)
    })

    curve.median(falls) >= bands.min_peak_db
  })

  stands_out and (levels_off(points, peak, -1) or levels_off(points, peak, 1))
}

fn levels_off(points: [Point], peak: Int, step: Int) -> Bool {
  further = lowest(points, peak, step, 2 * fall_tones)
  points[bottom(points, peak, step)].db - points[further].db < turn_db
}

// A forbidden tone may hide the top of a peak, and an end the rest of its fall.
fn is_partly_hidden(points: [Point], peak: Int) -> Bool {
  not fall_tones <= peak < points.size - fall_tones
    or points[peak + fall_tones].tone - points[peak - fall_tones].tone > 2 * fall_tones
}

fn foot(points: [Point], peak: Int, step: Int) -> Int {
  var found = bottom(points, peak, step)
  for reach in skirt_reaches {
    next = lowest(points, peak, step, reach)
    if points[next].db > points[found].db - min_skirt_fall_db or is_bad_dip(points, next) { break }
    found = next
  }

  found
}

fn is_bad_dip(points: [Point], at: Int) -> Bool {
  reach = reading_errors.max_spike_tones
  near = points[max(at - reach, 0)..min(at + reach + 1, points.size)]
  points[at].db < curve.median(near.map(point => point.db)) - turn_db
}

// Returns the lowest of the `count` positions beyond a peak, and the nearest if several are as low.
fn lowest(points: [Point], peak: Int, step: Int, count: Int) -> Int {
  require step is -1 | 1

  claim every at in 0..points.size {
    if 1 <= step * (at - peak) <= count { not points[at].db < points[result].db }
  }

  var found = peak + step
  for distance in 2..count + 1 {
    invariant every at in 0..points.size {
      if 1 <= step * (at - peak) < distance { not points[at].db < points[found].db }
    }

    next = peak + step * distance
    if 0 <= next < points.size and points[next].db < points[found].db { found = next }
  }

  found
}

// No usable tone beside this one is louder, and it falls by 20 dB within eight on both sides.
pub spec fn is_sharp(points: [Point], at: Int) -> Bool {
  0 < at < points.size - 1
    and every point in points { -500.0 <= point.db <= 500.0 }
    and points[at - 1].db <= points[at].db
    and points[at + 1].db <= points[at].db
    and any low in max(at - 8, 0)..at { points[at].db - points[low].db >= 20.0 }
    and any high in at + 1..min(at + 9, points.size) { points[at].db - points[high].db >= 20.0 }
}
