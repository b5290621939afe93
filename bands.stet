// Finds narrow bands that stand out from the noise. Each is measured from the background on its own
// two sides, so an end of the line, a step or another band beyond them makes no difference.

import ./curve { Curve, Point, Span }
import ./reading_errors

pub data Band {
  // From one side to the other, including tails that may be faint.
  span: Span,
  // How far each tone in the span is above the background.
  rises_db: List<F64>,
  // The parts that are above the skirt and reach the peak. Each is reported by itself.
  runs: List<Span>,
}

// No finding is wider than this. A wider station is cut to this width, and any other wider noise is
// the background, such as crosstalk from the neighbors' lines.
pub const max_width_tones = 128

// This many quiet tones on one side of a band show the background there.
const side_tones = 8

// A band peaks at least this far above the background, and lasts until it falls to the skirt. The
// allowance is for rounding.
pub const min_peak_db = 10.0 - 1e-9
pub const skirt_db = 3.0 - 1e-9

// A slope can hide some of a band's height, so anything that stands out this far is looked into.
const suspect_db = 5.0

// A jump of this much from one tone to the next is a cliff.
const cliff_db = 5.0

// The floor follows the lowest errors. Few others are this many times the roughness above it.
const errors_in_roughness = 4.0

// The heights are over the floor that's left when all that's narrow enough is cut away.
type Noise { points: List<Point>, smooth: List<Point>, heights: List<F64> }

// A straight background between the two sides of a band.
type Bridge { left: Level, right: Level }
type Level { tone: F64, db: F64 }

// Returns the bands in order of frequency.
pub fn find(readings: Curve) -> List<Band> {
  // A dip that's too narrow to be a side mustn't lower the floor.
  smooth = readings.smoothed(side_tones - 1)
  floor = smooth.floor(max_width_tones + 1)
  errors_db = min(errors_in_roughness * reading_errors.roughness_db(smooth.points), skirt_db)
  heights = List.filled_by(floor.size, at => readings.points[at].db - floor[at] - errors_db)
  noise = Noise { points: readings.points, smooth: smooth.points, heights }

  var found = List<Band>()
  noise.search(Span { start: 0, end: heights.size }, 0.0, edit found)
  found
}

// Adds the bands that stand out from a height. What isn't a band, such as the top of a wide hump,
// may still have one on it.
fn Noise.search(self, within: Span, height_db: F64, edit found: List<Band>) {
  loud_db = height_db + suspect_db
  var start = within.start
  for run in @heights[within.start..within.end].chunks_by(db => db > height_db) {
    free = found.last()?.span.end else 0
    suspect = Span { start: max(start, free), end: start + run.size }
    start = suspect.end
    if suspect.end <= free or run.all(db => db < loud_db) { continue }

    if @band_around(@out_to_cliffs(suspect, free), free, loud_db) is some(band) {
      found.push(band)
    } else {
      @search(suspect, loud_db, edit found)
    }
  }
}

// On a slope, the floor only shows the part of a band that's above its higher side. Cliffs show on
// any slope, so this returns the widest span in which they come down as far as they go up.
fn Noise.out_to_cliffs(self, suspect: Span, free: Int) -> Span {
  var widest: Span? = none
  for start in @cliffs_beyond(suspect.start, -1) {
    for end in @cliffs_beyond(suspect.end, 1) {
      span = Span { start, end }
      if start < free or not (widest?.size() else 0) < span.size() <= max_width_tones { continue }
      var net_db = 0.0
      for at in start..=end { net_db += @cliff_at(at) }
      if net_db.abs() < cliff_db { widest = span }
    }
  }

  widest else suspect
}

// Returns an edge, and then each cliff that goes down from it by `step`, until one goes up.
fn Noise.cliffs_beyond(self, edge: Int, step: Int) -> List<Int> {
  var edges: List<Int> = [edge]
  for distance in 1..max_width_tones {
    at = edge + step * distance
    rise_db = F64(step) * @cliff_at(at)
    if rise_db > 0.0 { break }
    if rise_db < 0.0 { edges.push(at) }
  }

  edges
}

// Returns the jump to a position from the one before, or 0 if there's no cliff there.
fn Noise.cliff_at(self, at: Int) -> F64 {
  if not 0 < at < @points.size { return 0.0 }
  jump_db = @points[at].db - @points[at - 1].db
  if jump_db.abs() >= cliff_db { jump_db } else { 0.0 }
}

// Widens a suspect until the noise has come down to the background on both sides.
fn Noise.band_around(self, suspect: Span, free: Int, loud_db: F64) -> Band? {
  var span = suspect
  while span.size() <= max_width_tones + 2 * side_tones {
    left = try @side(span.start - 1, -1, loud_db)
    bridge = Bridge { left, right: try @side(span.end, 1, loud_db) }
    rises_db = @points[span.start..span.end].map(point => bridge.rise_db(point))
    first = try rises_db.find_where(db => db >= skirt_db)
    last = try rises_db.find_last_where(db => db >= skirt_db)

    if span.start > free and @is_still_falling(bridge, span.start - 1, -1, first + 1) {
      span.start -= 1
    } else if @is_still_falling(bridge, span.end, 1, span.size() - last) {
      span.end += 1
    } else {
      runs = @runs_in(span, rises_db)
      widest = try runs.map(run => run.size()).max()
      return if widest <= max_width_tones { Band { span, rises_db, runs } } else { none }
    }
  }

  none
}

// Returns each run of a band's tones that are above the skirt and reach the peak.
fn Noise.runs_in(self, span: Span, rises_db: [F64]) -> List<Span> {
  var runs = List<Span>(), start = span.start
  for chunk in rises_db.chunks_by(db => db >= skirt_db) {
    end = start + chunk.size
    if chunk[0] >= skirt_db { runs.append(@split_if_too_wide(Span { start, end })) }
    start = end
  }

  runs.filter(
    run => rises_db[run.start - span.start..run.end - span.start].any(db => db >= min_peak_db)
  )
}

// Forbidden tones only break a run that would otherwise be too wide.
fn Noise.split_if_too_wide(self, run: Span) -> List<Span> {
  if @points[run.end - 1].tone - @points[run.start].tone < max_width_tones { return [run] }

  var parts = List<Span>(), start = run.start
  for end in run.start + 1..=run.end {
    if end == run.end or @points[end].tone > @points[end - 1].tone + 1 {
      parts.push(Span { start, end })
      start = end
    }
  }

  parts
}

// Returns the median of the nearest quiet tones, going outward by `step`. Returns none so near an
// end that they could all be bad readings.
fn Noise.side(self, from: Int, step: Int, loud_db: F64) -> Level? {
  var quiet = List<Point>(), at = from
  while 0 <= at < @points.size and quiet.size < side_tones {
    if @heights[at] < loud_db { quiet.push(@points[at]) }
    at += step
  }

  if quiet.size <= reading_errors.max_spike_tones { return none }
  quiet.sort_by(point => point.db)
  (a, b) = (quiet[(quiet.size - 1) / 2], quiet[quiet.size / 2])
  Level { tone: F64(a.tone + b.tone) / 2.0, db: (a.db + b.db) / 2.0 }
}

// A band took `climb` tones to reach the skirt. It isn't over if the noise beyond it goes on
// falling half as steeply. Clean readings show that within its side, and rough ones over a longer
// stretch.
fn Noise.is_still_falling(self, bridge: Bridge, from: Int, step: Int, climb: Int) -> Bool {
  fall_db = skirt_db / 2.0
  to_middle = side_tones / 2
  if bridge.rise_db(@points[from]) > fall_db * F64(to_middle) / F64(to_middle + climb) {
    return true
  }

  for distance in 1..climb + min(climb, side_tones) {
    at = from + step * distance
    if not 0 <= at < @points.size or @cliff_at(max(at, at - step)) != 0.0 { break }
    if bridge.rise_db(@smooth[at]) < -fall_db { return true }
  }

  false
}

fn Bridge.rise_db(self, point: Point) -> F64 {
  slope = (@right.db - @left.db) / (@right.tone - @left.tone)
  point.db - @left.db - slope * (F64(point.tone) - @left.tone)
}
