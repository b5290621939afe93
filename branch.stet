// Recognizes a spare wiring branch, or bridged tap, from its notches. The echo from its open end
// cancels the signal at 1/2, 3/2, 5/2… of a spacing that depends only on the branch's length.

part proofs/branch

import ./curve { Curve }
import ./notches { Notch }

pub data Branch {
  spacing_hz: Int,
  // This is rough, since the signal's speed varies with the cable and the frequency.
  length_meters: F64,
  // The notches that agree on the spacing, in order of frequency.
  notches: List<Notch>,
}

const min_agreeing = 3

// A branch of about 670 m. A longer one loses its echo in its own cable.
const min_spacing_hz = 150_000

// Each spacing that's tried is larger than the last by one part in this many.
const search_fineness = 512

const signal_meters_per_second = 2e8

// How well a spacing explains the notches.
type Fit {
  spacing_hz: Int,
  agreeing: List<Notch> = [],
  // The notches that agree, less the strays among them and those that should be there but aren't.
  // Without those penalties, any jumble of notches would have three that fit some spacing.
  score: Int = 0,
  // The sum of the squares of their distances from their places, in spacings.
  error: F64 = 0.0,
}

// Returns the branch that best explains the notches, if any does. They must be in order of
// frequency. `measured` shows where a notch could have been seen.
pub fn find(notches: [Notch], measured: Curve) -> Branch? {
  claim if result is some(branch) { is_agreed(branch, notches) }
  claim if has_clear_branch(notches) { result is not none }

  highest = try notches.last()
  var best: Fit? = none, spacing_hz = min_spacing_hz

  // The third notch is at 5/2 of the spacing, so a wider one can't have three.
  while spacing_hz <= highest.frequency_hz / 2 {
    // The score is never more than the number that agree, so a fit that's kept has enough of them.
    invariant if best is some(so_far) { so_far.score >= min_agreeing and is_sound(so_far, notches) }

    // Until a fit is kept, the spacing of any clear branch is still ahead.
    invariant best is not none or every clear_hz: Int {
      if begin_with_three(notches, clear_hz) { clear_hz >= spacing_hz }
    }

    proof tried_closely_enough(notches, spacing_hz)
    candidate = fit(spacing_hz, notches, measured)
    if candidate.score >= min_agreeing and (best?.rank() else (0, 0.0)) < candidate.rank() {
      best = candidate
    }

    spacing_hz += spacing_hz / search_fineness
  }

  chosen = try best
  Branch {
    spacing_hz: chosen.spacing_hz,
    length_meters: signal_meters_per_second / (2.0 * F64(chosen.spacing_hz)),
    notches: chosen.agreeing,
  }
}

fn Fit.rank(self) -> (Int, F64) { (@score, -@error) }

// Walks up through the places where this spacing puts its notches, and returns the best run from
// the first. A branch's notches fade as the frequency rises, so the run may end anywhere.
fn fit(spacing_hz: Int, notches: [Notch], measured: Curve) -> Fit {
  require spacing_hz > 0

  claim is_sound(result, notches)
  claim if first_three_agree(notches, spacing_hz) { result.score >= 3 }

  var best = Fit { spacing_hz }, run = Fit { spacing_hz }, next_place = 0
  for at, notch in notches {
    invariant is_sound(best, notches) and is_sound(run, notches) and run.spacing_hz == spacing_hz
    invariant if run.agreeing.last() is some(last) {
      10 * last.frequency_hz <= 10 * next_place * spacing_hz - 4 * spacing_hz
    }

    invariant if first_three_agree(notches, spacing_hz) {
      best.score >= min(at, 3) and (at >= 3 or (run.score == at and next_place == at))
    }

    place = notch.frequency_hz / spacing_hz
    if place < next_place or not agrees(notch, spacing_hz) {
      run.score -= 1
      continue
    }

    for skipped in next_place..place {
      middle = middle_hz(skipped, spacing_hz)
      if measured.covers(middle - spacing_hz / 4, middle + spacing_hz / 4) { run.score -= 1 }
      if run.score <= -min_agreeing { return best }
    }

    next_place = place + 1
    run.agreeing.push(notch)
    run.score += 1
    run.error += (F64(notch.frequency_hz - middle_hz(place, spacing_hz)) / F64(spacing_hz)).powi(2)
    if run.score > best.score { best = run }
  }

  best
}

fn middle_hz(place: Int, spacing_hz: Int) -> Int { place * spacing_hz + spacing_hz / 2 }

// A notch has to be within a tenth of the spacing of its place. An echo can't make one that's very
// narrow for its spacing, but the odd harmonics of an interferer can.
fn agrees(notch: Notch, spacing_hz: Int) -> Bool {
  offset = 2 * (notch.frequency_hz % spacing_hz) - spacing_hz
  5 * offset.abs() <= spacing_hz and 30 * notch.width_hz >= spacing_hz
}

// At least three of the notches that were found agree. Each is within a tenth of the spacing of an
// odd multiple of half of it, and none is counted twice.
pub spec fn is_agreed(branch: Branch, found: [Notch]) -> Bool {
  branch.spacing_hz > 0
    and branch.notches.size >= 3
    and all_agree(branch.notches, branch.spacing_hz, found)
}

// Suggesting nothing would keep the rule above. So this is a pattern that's never missed: the
// lowest three notches, in order, are where a branch of up to about 670 m puts them.
pub spec fn has_clear_branch(found: [Notch]) -> Bool {
  any spacing_hz: Int { begin_with_three(found, spacing_hz) }
}

// Each is within a twentieth of the spacing of its place, and at least a thirtieth of it wide.
spec fn begin_with_three(found: [Notch], spacing_hz: Int) -> Bool {
  spacing_hz >= 150_000
    and found.size >= 3
    and found[2].frequency_hz <= found[found.size - 1].frequency_hz
    and every place in 0..3 {
      (20 * found[place].frequency_hz - (20 * place + 10) * spacing_hz).abs() <= spacing_hz
        and 30 * found[place].width_hz >= spacing_hz
    }
}

spec fn all_agree(agreeing: [Notch], spacing_hz: Int, found: [Notch]) -> Bool {
  spacing_hz > 0
    and every notch in agreeing {
      any other in found { identical(notch, other) }
    }
    and every notch in agreeing {
      4 * spacing_hz <= 10 * (notch.frequency_hz % spacing_hz) <= 6 * spacing_hz
    }
    and every i in 1..agreeing.size {
      10 * (agreeing[i].frequency_hz - agreeing[i - 1].frequency_hz) >= 8 * spacing_hz
    }
}

spec fn is_sound(fit: Fit, found: [Notch]) -> Bool {
  fit.score <= fit.agreeing.size and all_agree(fit.agreeing, fit.spacing_hz, found)
}
