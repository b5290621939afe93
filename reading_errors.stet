// What's known about errors in a modem's readings, of the loss and of the noise alike.
//
// A few readings in a row may be wildly wrong, which makes a spike. The rest may each be a little
// off, which makes a curve rough. Close notches do that too, and repeats.stet tells the two apart.

import ./curve { Point }

// A spike that's this narrow is a bad reading.
pub const max_spike_tones = 3

// Modems give one reading for up to this many tones, which then share its error.
pub const group_tones = 8

const fine_reach = 2

// Returns how far a typical point is from the line between its neighboring groups.
pub fn roughness_db(points: [Point]) -> F64 {
  var bends = List<F64>()
  for at in group_tones..points.size - group_tones {
    bends.push(curve.bend_db(points, at, group_tones).abs())
  }

  curve.median(bends)
}

// Errors make both fine and coarse wiggles. Close notches only make coarse ones, and the steps
// between groups on a notch's side only fine ones.
pub fn fine_wiggle_db(points: [Point]) -> F64 { curve.median(wiggles(points, fine_reach)) }

// A patch of tones has so few groups that the median of these would sometimes be far too low.
pub fn coarse_wiggle_db(points: [Point]) -> F64 {
  curve.mean(wiggles(points, group_tones), db => db)
}

// Returns how much of each point's bend is left over from a smooth curve, which bends four times as
// far over twice the reach.
fn wiggles(points: [Point], reach: Int) -> List<F64> {
  var found = List<F64>()
  for at in 2 * reach..points.size - 2 * reach {
    found.push(
      (curve.bend_db(points, at, reach) - curve.bend_db(points, at, 2 * reach) / 4.0).abs()
    )
  }

  found
}
