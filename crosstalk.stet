// The neighbors' crosstalk rises with frequency and comes down the line with the signal, so it has
// the signal's notches. The hump between two of them could pass for interference.

import ./curve { Curve, Point, Span }
import ./reading_errors

// Each block of this many tones is judged by itself and by half a block on each side.
const block_tones = 128

// Slopes and bends are measured over this many tones to each side. The longer ones stand out from
// errors, and the shorter ones fit between the edges of interference.
const reaches = [16, 32, 48]

// This is less than interference rises, since it may be in one of the crosstalk's notches.
const min_real_rise_db = 3.0

// The line's own noise fills in the crosstalk's notches. These are the levels of it that are tried,
// over the crosstalk's mean.
const own_noise_levels_db = List.filled_by(19, step => 2.0 * F64(step) - 24.0)

// A bend that's further off than this is at the edge of interference, and counts for no more.
const max_misfit_db = 1.0

// A step is at the edge of interference if it's this far from any that crosstalk could make, and
// this many times as large as the noise's typical bend from tone to tone.
const min_edge_db = 0.5
const min_edge_in_bends = 8.0

// Returns the noise, less the shape of its crosstalk wherever it clearly has that shape.
pub fn leveled(noise: Curve, loss: Curve) -> Curve {
  pure = loss.without_spikes(reading_errors.max_spike_tones).points
    .map(point => Point { ..point, db: 20.0 * F64(max(point.hz, 1)).log10() - point.db })

  margin = block_tones / 2 + reaches[reaches.size - 1]
  var rest = copy noise, explained_db = 0.0
  for block in 0..pure.size by block_tones {
    (start, end) = (max(block - margin, 0), min(block + block_tones + margin, pure.size))
    shape = shape_in(noise.points[start..end], pure[start..end], block - start)
    for at in block..min(block + block_tones, pure.size) {
      if shape is some(found) and at > 0 { explained_db += step_db(found, at - start) }
      rest.points[at].db -= explained_db
    }
  }

  rest
}

// Returns the shape that the noise clearly has around a block, if any. Among many bands, nearly
// every bend and slope may span an edge, so the noise is also judged with its edges closed up. That
// comes second, since each edge leaves its errors behind.
fn shape_in(noise: [Point], pure: [Point], block: Int) -> List<Point>? {
  if shape_between([], noise, pure, block) is some(shape) { return shape }
  edges = edges_in(noise, pure)
  if edges.is_empty() { none } else { shape_between(edges, noise, pure, block) }
}

fn shape_between(edges: [Int], noise: [Point], pure: [Point], block: Int) -> List<Point>? {
  joined = closed_up(noise, edges)
  shape = closest_mix(joined, pure, edges)
  if has_shape(joined, closed_up(shape, edges), block) { shape } else { none }
}

// Returns each position that's reached by a step of interference. Crosstalk's own steps are between
// none at all and those of pure crosstalk.
fn edges_in(noise: [Point], pure: [Point]) -> List<Int> {
  bends = List.filled_by(max(noise.size - 2, 0), at => curve.bend_db(noise, at + 1, 1).abs())
  edge_db = max(min_edge_db, min_edge_in_bends * curve.median(bends))

  var edges = List<Int>()
  for at in 1..noise.size {
    pure_db = step_db(pure, at)
    if not min(pure_db, 0.0) - edge_db < step_db(noise, at) < max(pure_db, 0.0) + edge_db {
      edges.push(at)
    }
  }

  edges
}

// Replaces the step at each edge by the mean of the others. A level step would put the same bend in
// any two curves that slope alike.
fn closed_up(points: [Point], edges: [Int]) -> List<Point> {
  var others_db = points[points.size - 1].db - points[0].db
  for at in edges { others_db -= step_db(points, at) }
  mean_db = others_db / F64(max(points.size - 1 - edges.size, 1))

  var joined = copy points, closed_db = 0.0
  for i, edge in edges {
    closed_db += step_db(points, edge) - mean_db
    for at in edge..(edges.get(i + 1) else points.size) { joined[at].db -= closed_db }
  }

  joined
}

fn step_db(points: [Point], at: Int) -> F64 { points[at].db - points[at - 1].db }

// Returns the shape of crosstalk, with as much steady noise as makes it bend most like the real
// noise. Taking away a deeper notch than the noise has would leave a hump, which a band could join.
fn closest_mix(noise: [Point], pure: [Point], edges: [Int]) -> List<Point> {
  mean_db = curve.mean(pure, point => point.db)
  powers = pure.map(point => F64(10).pow((point.db - mean_db) / 10.0))

  var closest = copy pure, least_db = misfit_db(noise, closed_up(pure, edges))
  for own_db in own_noise_levels_db {
    own = F64(10).pow(own_db / 10.0)
    mix = List.filled_by(pure.size, at => Point {
      ..pure[at],
      db: 10.0 * (powers[at] + own).log10(),
    })

    off_db = misfit_db(noise, closed_up(mix, edges))
    if off_db < least_db { (closest, least_db) = (mix, off_db) }
  }

  closest
}

fn misfit_db(noise: [Point], shape: [Point]) -> F64 {
  var total_db = 0.0
  for reach in reaches {
    for at in reach..noise.size - reach {
      off_db = curve.bend_db(noise, at, reach) - curve.bend_db(shape, at, reach)
      total_db += min(off_db.abs(), max_misfit_db)
    }
  }

  total_db
}

// Returns true if some tones that stand out from the leveled noise do so in the real noise too.
// They don't where the signal has a notch that the crosstalk lacks.
pub fn is_really_raised(noise: Curve, raised: Span) -> Bool {
  with_sides = Span { start: max(raised.start - 1, 0), end: min(raised.end + 1, noise.points.size) }
  noise.above_chord(with_sides).any(point => point.db >= min_real_rise_db)
}

// Returns true if taking the shape away clearly makes the noise straighter and flatter. Errors
// alone give both sides some votes. Any noise may happen to slope as the shape does, so bends count
// more.
fn has_shape(noise: [Point], shape: [Point], block: Int) -> Bool {
  var bends = 0, slopes = 0, votes = 0
  for reach in reaches {
    start = max(block - block_tones / 2, reach)
    end = min(block + block_tones + block_tones / 2, noise.size - reach)
    for at in start..end {
      bends += 2 * vote(curve.bend_db(noise, at, reach), curve.bend_db(shape, at, reach))
      slopes += vote(climb_db(noise, at, reach), climb_db(shape, at, reach))
      votes += 3
    }
  }

  bends > 0 and 10 * (bends + slopes) > votes
}

// Returns 1 if taking the shape away halves a change in the noise, and -1 if it doubles it. The
// edges of interference are far larger than the shape's changes, so they have no say.
fn vote(noise_db: F64, shape_db: F64) -> Int {
  (before, after) = (noise_db.abs(), (noise_db - shape_db).abs())
  if 2.0 * after < before { 1 } else if 2.0 * before < after { -1 } else { 0 }
}

fn climb_db(points: [Point], at: Int, reach: Int) -> F64 {
  points[at + reach].db - points[at - reach].db
}
