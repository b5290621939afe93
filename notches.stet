// Finds the frequencies at which a line loses much more signal than it does on either side.

import ./curve { Curve, Point }
import ./line { Profile, Tone }
import ./reading_errors { max_spike_tones }
import ./repeats { Pattern }

pub data Notch {
  // The middle of the notch.
  frequency_hz: Int,
  // Its width at half its depth.
  width_hz: Int,
  // The loss here, over that of the worse of its two sides.
  depth_db: F64,
  // Where the loss is least on each side.
  low_hz: Int,
  high_hz: Int,
}

// Half of the signal's power, which costs a tone about one bit.
const min_depth_db = 3.0

// Random errors seldom swing by this many times their roughness, even over thousands of tones.
const min_depth_in_roughness = 10.0

// Close notches are as rough as errors, but they repeat. So it's also enough for a notch to be this
// many times as deep as the ripple misses its pattern by, over the whole line and in each patch.
const min_depth_in_median_misses = 12.0
const min_depth_in_mean_misses = 8.0

// Part of a line may be far rougher than the rest, so each patch of tones is judged too. A notch
// has to be some times as deep as a patch's fine wiggles, or else as its coarse ones.
const min_depth_in_coarse_wiggles = 7.5

// On wide tones, such as G.fast's, errors are as far apart as a branch's notches can be. So a short
// run of them could agree on a spacing, and so could ones that glide and have few fine wiggles.
table ToneWidth | patch_tones: Int | min_depth_in_fine_wiggles: F64 {
  narrow        | 128              | 40.0
  wide          | 96               | 160.0
}

const max_narrow_spacing_hz = 10_000.0

// Returns the measured loss that neither the cable's length nor a bad reading explains.
pub fn ripple(tones: [Tone], profile: Profile) -> Curve {
  claim identical(result.tone_spacing_hz, profile.tone_spacing_hz)
  claim if line.is_in_range(tones, profile) { result.is_in_order() }

  curve.measured_loss(tones, profile)
    .without_cable_slope(max_spike_tones)
    .without_spikes(max_spike_tones)
}

// Returns the notches in order of frequency.
pub fn find(ripple: Curve) -> List<Notch> {
  pattern = Pattern.of(ripple.points)
  swing_db = min(
    min_depth_in_roughness * reading_errors.roughness_db(ripple.points),
    min_depth_in_median_misses * pattern.median_miss_db(ripple.points),
  )

  turns = turning_points(ripple.points, max(min_depth_db, swing_db))
  var found = List<Notch>()
  for i in 1..turns.size - 1 by 2 {
    notch = measure(ripple, turns[i - 1], turns[i], turns[i + 1]) else continue
    if notch.depth_db >= local_swing_db(ripple, pattern, turns[i]) { found.push(notch) }
  }

  found
}

// Returns how far errors could swing in the roughest patch at a position.
fn local_swing_db(ripple: Curve, pattern: Pattern, at: Int) -> F64 {
  width: ToneWidth = if ripple.tone_spacing_hz > max_narrow_spacing_hz { :wide } else { :narrow }
  patch_tones = width.patch_tones

  var worst_db = 0.0
  for before in 0..=patch_tones by patch_tones / 4 {
    start = max(min(at - before, ripple.points.size - patch_tones), 0)
    patch = ripple.points[start..].first_items(patch_tones)
    worst_db = max(worst_db, patch_swing_db(patch, width, pattern))
  }

  worst_db
}

// Errors show in all three measures, and real notches only in some, so the least of them counts.
fn patch_swing_db(patch: [Point], width: ToneWidth, pattern: Pattern) -> F64 {
  fine_db = width.min_depth_in_fine_wiggles * reading_errors.fine_wiggle_db(patch)
  coarse_db = min_depth_in_coarse_wiggles * reading_errors.coarse_wiggle_db(patch)
  wiggles_db = min(fine_db, coarse_db)
  irregular_db = min_depth_in_mean_misses * pattern.mean_miss_db(patch)
  min(wiggles_db, irregular_db)
}

// Returns the positions of the troughs and the peaks in turn, beginning and ending with a trough.
fn turning_points(points: [Point], min_swing_db: F64) -> List<Size> {
  var turns = List<Size>(), extreme: Size = 0, is_rising = false
  for at, point in points {
    rise = point.db - points[extreme].db
    progress = if is_rising { rise } else { -rise }
    if progress > 0.0 {
      extreme = at
    } else if progress <= -min_swing_db {
      turns.push(extreme)
      (extreme, is_rising) = (at, not is_rising)
    }
  }

  if not is_rising and not points.is_empty() { turns.push(extreme) }
  turns
}

// The middle is taken from the steep sides, since noise can move a flat peak a long way. Returns
// none if too much of the notch is in a gap. Filters at the edges of a band look like that.
fn measure(ripple: Curve, left: Size, peak: Size, right: Size) -> Notch? {
  points = ripple.points[left..right + 1]
  depth_db = ripple.points[peak].db - max(ripple.points[left].db, ripple.points[right].db)
  half_db = ripple.points[peak].db - depth_db / 2.0
  below = points[..peak - left].last_where(point => point.db <= half_db) else panic("left is lower")
  above =
    points[peak - left..].first_where(point => point.db <= half_db) else panic("right is lower")
  if not ripple.covers(below.hz, above.hz) { return none }

  Notch {
    frequency_hz: (below.hz + above.hz) / 2,
    width_hz: above.hz - below.hz,
    depth_db,
    low_hz: ripple.points[left].hz,
    high_hz: ripple.points[right].hz,
  }
}
