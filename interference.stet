// Finds narrow bands of strong noise, such as a radio station or a bad power supply makes.

import ./bands
import ./crosstalk
import ./curve { Curve, Point }
import ./line { Profile, Tone }

pub data Interference {
  // The first, the last and the worst of the tones that it disturbs.
  low_hz: Int,
  high_hz: Int,
  peak_hz: Int,
  // The noise on the worst tone, over the background.
  rise_db: F64,
}

// What was found, in order of frequency, and the line as it would be without that.
pub data Survey { found: List<Interference>, quiet_tones: List<Tone> }

pub fn survey(tones: [Tone], profile: Profile) -> Survey {
  claim is_only_quieter(result.quiet_tones, tones)
  claim if result.found.is_empty() { identical(result.quiet_tones, tones) }
  claim is_found_in_curves(result.found, tones, profile)

  (found, rises) = find(curve.noise(tones, profile), curve.loss(tones, profile))

  var quiet_tones = copy tones
  for point in rises {
    quiet_tones[point.tone].noise_dbm_per_hz -= max(point.db, 0.0)
  }

  Survey { found, quiet_tones }
}

// Returns what was found, and how far it raises the noise on each tone that it touches.
fn find(noise: Curve, loss: Curve) -> (List<Interference>, List<Point>) {
  claim if result.0.is_empty() { result.1.is_empty() }

  var found = List<Interference>(), rises = List<Point>()
  for band in bands.find(crosstalk.leveled(noise, loss)) {
    runs = band.runs()
    if not runs.any(run => crosstalk.is_really_raised(noise, run)) { continue }

    rises.extend(band.rises)
    for run in runs {
      peak = run.max_by(point => point.db) else panic("a run has a point")
      high_hz = run[run.size - 1].hz
      found.push(Interference { low_hz: run[0].hz, high_hz, peak_hz: peak.hz, rise_db: peak.db })
    }
  }

  (found, rises)
}

// What's found depends on nothing but the two curves.
spec fn is_found_in_curves(found: [Interference], tones: [Tone], profile: Profile) -> Bool {
  curve.noise(tones, profile) returns _
    and curve.loss(tones, profile) returns _
    and find(curve.noise(tones, profile), curve.loss(tones, profile)) returns _
    and identical(found, find(curve.noise(tones, profile), curve.loss(tones, profile)).0)
}

// The two lines differ only in their noise, which is nowhere louder on the first.
pub spec fn is_only_quieter(quiet: [Tone], tones: [Tone]) -> Bool {
  quiet.size == tones.size and every i, tone in tones {
    identical(quiet[i], Tone { ..tone, noise_dbm_per_hz: quiet[i].noise_dbm_per_hz })
      and not quiet[i].noise_dbm_per_hz > tone.noise_dbm_per_hz
  }
}
