// A station's leak into the tones around it never ends, so there's no background beside it to be
// measured. Instead, the shape of a leak on a straight background is fitted to its skirts.

import ./bands
import ./curve { Curve, Point }
import ./reading_errors
import ./repeats { Pattern }
import ./stations { Station }

// The leak is as loud as the background at 2^`edge_octaves` tones from the middle, and falls as the
// `exponent`th power of the distance. Where the background slopes, the leak may tilt against it.
type Leak { edge_octaves: F64, exponent: F64, tilt_db_per_tone: F64 }

// The mean noise over some tones, at a distance from the middle that's below 0 on the lower side.
type Sample { offset: F64, octaves: F64, db: F64 }

// The first of these that fits is used. A background that bends is straighter over a shorter one.
const reaches_tones = [128, 64, 32]

// Nearer than this, the shape is the station's own.
const nearest_tones = 4.0

const samples_per_octave = 4.0
const min_samples = 12

// A tone leaks as the square of the distance, and a modem's filters can make that steeper.
const min_exponent = 2.0
const max_exponent = 4.0

// A leak that ends sooner can't be told from a band whose tails end.
const min_edge_tones_per_exponent = 3.0

// A fit may miss by this much more than the readings' errors, and by no more than the limit. It
// also has to leave no more than a small share of what the background alone would.
const spare_misfit_db = 0.15
const max_misfit_db = 0.6
const max_misfit_share = 0.2

const search_rounds = 24

// A skirt ends where the noise climbs this far within `climb_tones`.
const climb_db = 5.0
const climb_tones = 8

// Returns how far the stations' leaks raise each usable tone, up to the height of a skirt. What's
// above that is left as a band whose tails end.
pub fn rises(noise: Curve, found: [Station]) -> List<F64> {
  claim if found.is_empty() {
    every db in result { db == 0.0 }
  }

  var rises_db = List.filled(noise.points.size, 0.0)
  leaky = found.filter(station => station.has_wide_skirts())
  if leaky.is_empty() { return rises_db }

  smooth = noise.smoothed(reading_errors.max_spike_tones).points

  // Crosstalk's close notches would count in the plain roughness, and let a poor fit pass. They
  // repeat, so only what doesn't is taken for errors.
  errors_db = Pattern.of(noise.points).median_miss_db(noise.points)
  tolerance_db = min(errors_db + spare_misfit_db, max_misfit_db)

  for station in leaky {
    middle = middle_of(noise.points, station.peak)
    for reach in reaches_tones {
      first = last_in_reach(smooth, station.peak, -1, reach)
      last = last_in_reach(smooth, station.peak, 1, reach)
      leak = fit(samples_of(smooth[first..last + 1], middle), tolerance_db) else continue
      for at in first..=last {
        rise_db = leak.rise_db(Sample.new(F64(smooth[at].tone) - middle, 0.0))
        rises_db[at] = max(rises_db[at], min(rise_db, bands.skirt_db))
      }

      break
    }
  }

  rises_db
}

// A station may be between two tones, or on a forbidden one. It's nearer to the louder of two tones
// on its sides, by the ratio of their voltages.
fn middle_of(points: [Point], peak: Int) -> F64 {
  (low, high) = (points[max(peak - 2, 0)], points[min(peak + 2, points.size - 1)])
  F64(low.tone) + F64(high.tone - low.tone) / (1.0 + F64(10).pow((low.db - high.db) / 20.0))
}

// Goes out from a peak by `step`. If other interference is in the way, it stops in the valley.
fn last_in_reach(points: [Point], peak: Int, step: Int, reach: Int) -> Int {
  var at = peak, valley = peak
  while points.get(at + step) is some(next) and (next.tone - points[peak].tone).abs() <= reach {
    at += step
    if (at - peak).abs() > climb_tones and next.db > points[at - step * climb_tones].db + climb_db {
      return valley
    }

    if next.db <= points[valley].db { valley = at }
  }

  at
}

// Each octave of distance has as many samples as any other, and so as much say.
fn samples_of(points: [Point], middle: F64) -> List<Sample> {
  points
    .map(point => Sample.new(F64(point.tone) - middle, point.db))
    .filter(each => each.offset.abs() >= nearest_tones)
    .chunks_by(each => (each.offset > 0.0, (samples_per_octave * each.octaves).floor()))
    .map(
      chunk => Sample.new(
        curve.mean(chunk, each => each.offset),
        curve.mean(chunk, each => each.db),
      )
    )
}

// A tone is half a tone wide on each side, so the station is never nearer than that.
fn Sample.new(offset: F64, db: F64) -> Sample {
  Sample { offset, octaves: offset.hypot(0.5).log2(), db }
}

// Moves to the best neighboring leak, and takes smaller steps when none is better.
fn fit(samples: [Sample], tolerance_db: F64) -> Leak? {
  if samples.size < min_samples { return none }

  var best = Leak { edge_octaves: 5.0, exponent: min_exponent, tilt_db_per_tone: 0.0 }, step = 0.5
  for _ in 0..search_rounds {
    next = best.neighbors(step).min_by(leak => misfit_db(samples, each => leak.rise_db(each)))
      else panic("a leak is its own neighbor")

    if next == best { step /= 2.0 }
    best = next
  }

  allowed_db = min(tolerance_db, max_misfit_share * misfit_db(samples, _ => 0.0))
  if best.edge_octaves.exp2() < min_edge_tones_per_exponent * best.exponent { return none }
  if misfit_db(samples, each => best.rise_db(each)) < allowed_db { best } else { none }
}

// The leak itself comes first, so that it wins a tie.
fn Leak.neighbors(self, step: F64) -> List<Leak> {
  moves = [0.0, -step, step]
  var found = List<Leak>()
  for wider in moves {
    for steeper in moves {
      if not min_exponent <= @exponent + steeper <= max_exponent { continue }
      for tilt in moves {
        found.push(Leak {
          edge_octaves: @edge_octaves + wider,
          exponent: @exponent + steeper,
          tilt_db_per_tone: @tilt_db_per_tone + tilt / 10.0,
        })
      }
    }
  }

  found
}

fn Leak.rise_db(self, at: Sample) -> F64 {
  db_per_doubling = 10.0 * F64(2).log10()
  doublings =
    @exponent * (@edge_octaves - at.octaves) + @tilt_db_per_tone * at.offset / db_per_doubling
  db_per_doubling * (1.0 + doublings.exp2()).log2()
}

// Returns the root mean square of how far the samples, less a rise, are from a straight line.
fn misfit_db(samples: [Sample], rise_db: fn(Sample) -> F64) -> F64 {
  rest = samples.map(each => each.db - rise_db(each))
  (mean_offset, mean_db) = (curve.mean(samples, each => each.offset), curve.mean(rest, db => db))

  var spread = 0.0, climb = 0.0, squares = 0.0
  for i, each in samples {
    (offset, db) = (each.offset - mean_offset, rest[i] - mean_db)
    spread += offset * offset
    climb += offset * db
    squares += db * db
  }

  ((squares - climb * climb / spread).abs() / F64(samples.size)).sqrt()
}
