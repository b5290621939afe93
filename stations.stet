// Finds the sharp peaks that radio stations make in the noise. A strong station's skirts spread as
// far as background noise does, so it's known by its peak and not by its width.
//
// A station's peak falls by 20 dB within eight usable tones on both sides. So that a station
// doesn't vanish as it grows, five other kinds count too. NOTES.md lists them, and each has a
// function here. Two are given more tones to fall in, by `fall_reach`, and three may fall less, in
// `is_station`.

import ./bands
import ./curve { Curve, Point, Span }
import ./reading_errors

// The position of a peak, and the span from the foot of its skirt on one side to that on the other.
pub data Station { peak: Int, skirts: Span }

// The position of a tone that's as loud as both of its neighbors, and of the lowest that it falls
// to on each side. `fall_db` is the lesser of the two falls.
type Peak { at: Int, left: Int, right: Int, fall_db: F64 }

// A peak falls this far within `fall_tones` usable tones on both sides. The allowance is for
// rounding.
const min_fall_db = 20.0 - 1e-9
const fall_tones = 8

// The top of a station that's between two tones is above both. That shows as a difference between
// the peak's neighbors, and is about this share of it.
const unseen_share = 0.4
const max_unseen_db = 3.0

// A wider gap beside a peak is the edge of a band, and not the station's own tones.
const max_forbidden_tones = 16

// Noise that climbs this far from one tone to the next has met a second peak.
const second_peak_climb_db = 3.0

// A peak is a hump that the noise shares with the signal, unless it falls this much more than the
// signal does.
const min_own_fall_db = 3.0

// Noise has leveled off if it falls by less than this over twice the distance.
const max_level_fall_db = 3.0

// A reading that's this far below those around it is a bad one, and not the foot of a skirt.
const bad_dip_db = 3.0

// A skirt goes on for as long as it falls this much each time that its distance doubles.
const min_skirt_fall_db = 1.5
const skirt_reaches = [16, 32, 64]

// Returns the stations, with the loudest first. Each tone of a level top is one. The two curves
// have the same tones.
pub fn find(noise: Curve, loss: Curve) -> List<Station> {
  claim every at in 0..noise.points.size {
    if is_sharp(noise.points, at) {
      any station in result { station.peak == at }
    }
  }

  var peaks = List<Int>()
  for at in 1..noise.points.size - 1 {
    invariant every earlier in 0..at {
      if is_sharp(noise.points, earlier) { peaks.has(earlier) }
    }

    if is_station(noise.points, loss.points, at) { peaks.push(at) }
  }

  peaks.sorted_by(at => -noise.points[at].db).map(peak => Station {
    peak,
    skirts: Span { start: foot(noise.points, peak, -1), end: foot(noise.points, peak, 1) + 1 },
  })
}

pub fn Station.has_wide_skirts(self) -> Bool {
  max(@peak - @skirts.start, @skirts.end - 1 - @peak) > fall_tones
}

fn is_station(points: [Point], losses: [Point], at: Int) -> Bool {
  claim if is_sharp(points, at) { result }

  peak = peak_at(points, at) else return false
  if peak.fall_db >= min_fall_db { return true }

  // A hump of crosstalk could pass for any of the kinds that fall less.
  if peak.is_shared_hump(points, losses) { return false }

  peak.is_between_two_tones(points)
    or peak.is_weak_station(points, losses)
    or peak.is_partly_hidden(points)
}

fn peak_at(points: [Point], at: Int) -> Peak? {
  claim if is_sharp(points, at) { result is some(peak) and peak.fall_db >= 20.0 }

  top_db = points[at].db
  if points[at - 1].db > top_db or points[at + 1].db > top_db { return none }

  (left, right) = (bottom(points, at, -1), bottom(points, at, 1))
  prove if is_sharp(points, at) { top_db - points[left].db >= 20.0 }
  prove if is_sharp(points, at) { top_db - points[right].db >= 20.0 }
  Peak { at, left, right, fall_db: min(top_db - points[left].db, top_db - points[right].db) }
}

// Returns the lowest position that a peak falls to, going by `step`.
fn bottom(points: [Point], peak: Int, step: Int) -> Int {
  require step is -1 | 1

  claim every at in 0..points.size {
    if 1 <= step * (at - peak) <= 8 { not points[at].db < points[result].db }
  }

  lowest(points, peak, step, fall_reach(points, peak, step))
}

// Returns how many usable tones a peak has to fall in.
fn fall_reach(points: [Point], peak: Int, step: Int) -> Int {
  fall_tones + max(own_forbidden_tones(points, peak), tones_to_second_peak(points, peak, step))
}

// The steepest part of a station's fall may be on forbidden tones.
fn own_forbidden_tones(points: [Point], peak: Int) -> Int {
  forbidden = points[peak + 1].tone - points[peak - 1].tone - 2
  if 0 < forbidden <= max_forbidden_tones { forbidden } else { 0 }
}

// Another peak may be in the way, and the fall is then counted from that. Returns 0 if there's
// none.
fn tones_to_second_peak(points: [Point], peak: Int, step: Int) -> Int {
  for distance in reverse 2..fall_tones + 1 {
    at = peak + step * distance
    if 0 <= at < points.size and points[at].db >= points[at - step].db + second_peak_climb_db {
      return distance
    }
  }

  0
}

fn Peak.is_shared_hump(self, points: [Point], losses: [Point]) -> Bool {
  [@left, @right].any(
    low => points[@at].db + losses[@at].db - points[low].db - losses[low].db < min_own_fall_db
  )
}

// It would fall far enough if its top could be seen.
fn Peak.is_between_two_tones(self, points: [Point]) -> Bool {
  unseen_db = min(unseen_share * (points[@at - 1].db - points[@at + 1].db).abs(), max_unseen_db)
  @fall_db + unseen_db >= min_fall_db
}

// A weak station falls less, but only because it's soon down to the background. It has to stand out
// from most of each side, so that neither errors nor a hump of crosstalk can make up its height.
fn Peak.is_weak_station(self, points: [Point], losses: [Point]) -> Bool {
  if @is_near_an_end(points) { return false }

  stands_out = [@at - fall_tones, @at + 1].all(start => {
    falls = List.filled_by(fall_tones, i => {
      points[@at].db - points[start + i].db - max(losses[start + i].db - losses[@at].db, 0.0)
    })

    curve.median(falls) >= bands.min_peak_db
  })

  stands_out and @levels_off(points)
}

// One side is enough, since the other may have a step.
fn Peak.levels_off(self, points: [Point]) -> Bool {
  [(@left, -1), (@right, 1)].any(((low, step)) => {
    further = lowest(points, @at, step, 2 * fall_tones)
    points[low].db - points[further].db < max_level_fall_db
  })
}

// A forbidden tone may hide the top of a peak, and an end the rest of its fall.
fn Peak.is_partly_hidden(self, points: [Point]) -> Bool {
  @fall_db >= bands.min_peak_db
    and (@is_near_an_end(points)
      or points[@at + fall_tones].tone - points[@at - fall_tones].tone > 2 * fall_tones)
}

fn Peak.is_near_an_end(self, points: [Point]) -> Bool {
  not fall_tones <= @at < points.size - fall_tones
}

fn foot(points: [Point], peak: Int, step: Int) -> Int {
  var found = bottom(points, peak, step)
  for reach in skirt_reaches {
    next = lowest(points, peak, step, reach)
    if points[next].db > points[found].db - min_skirt_fall_db or is_bad_dip(points, next) { break }
    found = next
  }

  found
}

fn is_bad_dip(points: [Point], at: Int) -> Bool {
  reach = reading_errors.max_spike_tones
  near = points[max(at - reach, 0)..min(at + reach + 1, points.size)]
  points[at].db < curve.median(near.map(point => point.db)) - bad_dip_db
}

// Returns the lowest of the `count` positions beyond a peak, and the nearest if several are as low.
fn lowest(points: [Point], peak: Int, step: Int, count: Int) -> Int {
  require step is -1 | 1

  claim every at in 0..points.size {
    if 1 <= step * (at - peak) <= count { not points[at].db < points[result].db }
  }

  var found = peak + step
  for distance in 2..count + 1 {
    invariant every at in 0..points.size {
      if 1 <= step * (at - peak) < distance { not points[at].db < points[found].db }
    }

    next = peak + step * distance
    if 0 <= next < points.size and points[next].db < points[found].db { found = next }
  }

  found
}

// No usable tone beside this one is louder, and it falls by 20 dB within eight on both sides.
pub spec fn is_sharp(points: [Point], at: Int) -> Bool {
  0 < at < points.size - 1
    and every point in points { -500.0 <= point.db <= 500.0 }
    and points[at - 1].db <= points[at].db
    and points[at + 1].db <= points[at].db
    and any low in max(at - 8, 0)..at { points[at].db - points[low].db >= 20.0 }
    and any high in at + 1..min(at + 9, points.size) { points[at].db - points[high].db >= 20.0 }
}
