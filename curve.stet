// One measurement, such as the loss, across the usable tones of a line.

part proofs/curve

import sorted
import ./line { Profile, Tone }

// The points are in order of frequency. Tones that are forbidden or have no reading leave gaps.
pub data Curve { points: List<Point>, tone_spacing_hz: F64 }
pub data Point { tone: Size, hz: Int, db: F64 }

// A range of a curve's points, by the position of the first and of the one after the last.
pub data Span { start: Int, end: Int }

pub fn Span.size(self) -> Int { @end - @start }

pub fn loss(tones: [Tone], profile: Profile) -> Curve {
  of(tones, profile.tone_spacing_hz, tone => tone.loss_db)
}

pub fn measured_loss(tones: [Tone], profile: Profile) -> Curve {
  of(tones, profile.tone_spacing_hz, tone => tone.measured_loss_db())
}

pub fn noise(tones: [Tone], profile: Profile) -> Curve {
  of(tones, profile.tone_spacing_hz, tone => tone.noise_dbm_per_hz)
}

pub fn of(tones: [Tone], tone_spacing_hz: F64, reading: fn(Tone) -> F64?) -> Curve {
  claim identical(result.tone_spacing_hz, tone_spacing_hz)
  claim if 1.0 <= tone_spacing_hz <= 1e6 { result.is_in_order() }
  claim identical(result.points, points_of(tones, tone_spacing_hz, reading))

  var points = List<Point>()
  for index, tone in tones {
    invariant identical(points, points_of(tones[..index], tone_spacing_hz, reading))

    proof comes_last(points, index, tone_spacing_hz)
    if tone.is_forbidden { continue }
    db = reading(tone) else continue
    hz = (F64(index) * tone_spacing_hz).round().to_int() else panic("the spacing was checked")
    points.push(Point { tone: index, hz, db })
  }

  Curve { points, tone_spacing_hz }
}

// Returns the span of the points from one frequency to another, including both.
pub fn Curve.between(self, low_hz: Int, high_hz: Int) -> Span {
  claim 0 <= result.start <= result.end <= @points.size
  claim if @is_in_order() {
    every at in result.start..result.end { low_hz <= @points[at].hz <= high_hz }
  }

  start = @points.partition_point(point => point.hz < low_hz)
  Span { start, end: start + @points[start..].partition_point(point => point.hz <= high_hz) }
}

// Returns true if at least three quarters of a range was measured.
pub fn Curve.covers(self, low_hz: Int, high_hz: Int) -> Bool {
  F64(@between(low_hz, high_hz).size()) * @tone_spacing_hz >= 0.75 * F64(high_hz - low_hz)
}

// Returns the points in a span, measured from the straight line between its first and its last.
pub fn Curve.above_chord(self, span: Span) -> List<Point> {
  claim every i, point in result {
    at = span.start + i
    0 <= at < min(span.end, @points.size)
      and point.tone == @points[at].tone
      and point.hz == @points[at].hz
  }

  if span.size() < 2 { return [] }
  (first, last) = (@points[span.start], @points[span.end - 1])
  slope = (last.db - first.db) / F64(last.tone - first.tone)

  @points[span.start..span.end].map(point => Point {
    ..point,
    db: point.db - first.db - slope * F64(point.tone - first.tone),
  })
}

// Replaces each point by the median of itself and `radius` points on each side. That removes any
// spike that's up to `radius` wide, and keeps slopes and steps. Near an end, the window shrinks on
// both sides, or a slope there would be flattened.
pub fn Curve.smoothed(self, radius: Size) -> Curve {
  claim result.has_tones_of(self)

  var points = List<Point>(), window = List<F64>(), start = 0, end = 0
  for at, point in @points {
    reach = min(radius, min(at, @points.size - 1 - at))
    for entering in @points[end..at + reach + 1] {
      window.insert(window.partition_point(db => db < entering.db), entering.db)
    }

    for leaving in @points[start..at - reach] {
      _ = window.remove(window.partition_point(db => db < leaving.db))
    }

    (start, end) = (at - reach, at + reach + 1)
    points.push(Point { ..point, db: window[reach] })
  }

  Curve { points, tone_spacing_hz: @tone_spacing_hz }
}

// Removes every spike that's up to `width` wide. A median can't do that at an end or beside a gap,
// so the last points there are held between level and twice the slope that leads to them.
pub fn Curve.without_spikes(self, width: Size) -> Curve {
  claim result.has_tones_of(self)

  reach = @spike_reach(width)
  var levels = @smoothed(reach).points.map(point => point.db)
  for stretch in @stretches(3 * reach + 1) {
    for (edge, outward) in [(stretch.start + reach, -1), (stretch.end - 1 - reach, 1)] {
      level_db = levels[edge]
      slope = (level_db - levels[edge - outward * reach]) / F64(max(reach, 1))
      for distance in 1..=reach {
        (at, sloped_db) = (edge + outward * distance, level_db + 2.0 * slope * F64(distance))
        levels[at] = @points[at].db.clamp(min(level_db, sloped_db), max(level_db, sloped_db))
      }
    }
  }

  points = List.filled_by(@points.size, at => Point { ..@points[at], db: levels[at] })
  Curve { points, tone_spacing_hz: @tone_spacing_hz }
}

// A tiny curve has no room for the two whole windows that give a slope.
fn Curve.spike_reach(self, width: Size) -> Size { min(width, max(@points.size - 1, 0) / 3) }

// Splits the positions wherever the tones jump by over `min_size`, unless that would leave fewer
// points than that on one side.
fn Curve.stretches(self, min_size: Int) -> List<Span> {
  var found = List<Span>(), start = 0
  for end in 1..=@points.size {
    if end == @points.size
        or (min(end - start, @points.size - end) >= min_size
          and @points[end].tone - @points[end - 1].tone > min_size) {
      found.push(Span { start, end })
      start = end
    }
  }

  found
}

// Returns the level at each point once every peak that's narrower than `width` is cut away. Slopes
// and steps are kept, even at an end, where the curve is taken to go on at any height.
pub fn Curve.floor(self, width: Size) -> List<F64> {
  levels = @points.map(point => point.db)
  lowest = List.filled_by(
    levels.size + width - 1,
    last => levels[max(0, last + 1 - width)..min(last + 1, levels.size)].min() else F64.infinity(),
  )

  List.filled_by(levels.size, at => lowest[at..at + width].max() else panic("the width is over 0"))
}

// Subtracts the closest curve of the form a + b√f, which is how a sound cable's loss grows. Spikes
// of up to `spike_width` have no say in that, or one wild reading would bend the whole line.
pub fn Curve.without_cable_slope(self, spike_width: Size) -> Curve {
  claim result.has_tones_of(self)

  if @points.is_empty() { return self }

  // The median can't vouch for the last points at each end.
  reach = @spike_reach(spike_width)
  smooth = @smoothed(reach).points
  trusted = smooth[reach..smooth.size - reach]
  mean_root = mean(trusted, point => point.root_hz())
  mean_db = mean(trusted, point => point.db)
  spread = total(trusted, point => (point.root_hz() - mean_root).powi(2))
  rise = total(trusted, point => (point.root_hz() - mean_root) * (point.db - mean_db))
  slope = if spread > 0.0 { rise / spread } else { 0.0 }

  points = @points.map(point => Point {
    ..point,
    db: point.db - mean_db - slope * (point.root_hz() - mean_root),
  })

  Curve { points, tone_spacing_hz: @tone_spacing_hz }
}

fn Point.root_hz(self) -> F64 { F64(@hz).sqrt() }

// Returns how far a point is above the middle of the two that are `reach` away.
pub fn bend_db(points: [Point], at: Int, reach: Int) -> F64 {
  points[at].db - (points[at - reach].db + points[at + reach].db) / 2.0
}

// The mean and the median are 0 if there's nothing to measure.
pub fn mean<T>(items: [T], term: fn(T) -> F64) -> F64 {
  total(items, term) / F64(max(items.size, 1))
}

pub fn median(take sizes: List<F64>) -> F64 {
  if sizes.is_empty() { return 0.0 }
  middle = sizes.size / 2
  sorted.select_nth(edit sizes, middle, (a, b) => a < b)
  sizes[middle]
}

fn total<T>(items: [T], term: fn(T) -> F64) -> F64 {
  var sum = 0.0
  for item in items { sum += term(item) }
  sum
}

// Each point is at its tone's frequency, and none is below an earlier one.
pub spec fn Curve.is_in_order(self) -> Bool {
  are_rising(@points) and every point in @points { hz_of(point.tone, @tone_spacing_hz) == point.hz }
}

spec fn are_rising(points: [Point]) -> Bool {
  every j in 0..points.size {
    every i in 0..j { points[i].hz <= points[j].hz }
  }
}

pub spec fn hz_of(tone: Int, tone_spacing_hz: F64) -> Int? {
  if not 0 <= tone <= 1 << 56 { return none }
  (F64(tone) * tone_spacing_hz).round().to_int()
}

// The two curves differ only in their levels.
pub spec fn Curve.has_tones_of(self, other: Curve) -> Bool {
  identical(@tone_spacing_hz, other.tone_spacing_hz)
    and @points.size == other.points.size
    and every i, point in @points {
      point.tone == other.points[i].tone and point.hz == other.points[i].hz
    }
}
