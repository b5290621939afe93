// Finds narrow bands of strong noise, such as a radio station or a bad power supply makes.

import ./crosstalk
import ./curve { Point }
import ./line { Profile, Tone }

pub data Interference {
  // The first, the last and the worst of the tones that it disturbs.
  low_hz: Int,
  high_hz: Int,
  peak_hz: Int,
  // The noise on the worst tone, over the background.
  rise_db: F64,
}

// What was found, in order of frequency, and the line as it would be without that.
pub data Survey { found: List<Interference>, quiet_tones: List<Tone> }

// Noise that's wider than this is the background, such as crosstalk from the neighbors' lines.
const max_width_tones = 128

// Interference peaks at least this far above the background, and lasts until it falls to the skirt.
const min_peak_db = 10.0
const skirt_db = 3.0

pub fn survey(tones: [Tone], profile: Profile) -> Survey {
  real = curve.of(tones, profile.tone_spacing_hz, tone => tone.noise_dbm_per_hz)
  noise = crosstalk.leveled(real, curve.of(tones, profile.tone_spacing_hz, tone => tone.loss_db))
  background = noise.smoothed(max_width_tones)
  rises = List.filled_by(noise.points.size, at => Point {
    ..noise.points[at],
    db: noise.points[at].db - background.points[at].db,
  })

  var found = List<Interference>(), quiet_tones = copy tones
  for run in raised_runs(rises) {
    peak = run.max_by(point => point.db) else panic("a run has a point")
    if peak.db < min_peak_db or not crosstalk.is_really_raised(real, run) { continue }

    high_hz = run[run.size - 1].hz
    found.push(Interference { low_hz: run[0].hz, high_hz, peak_hz: peak.hz, rise_db: peak.db })
    for point in run { quiet_tones[point.tone].noise_dbm_per_hz -= point.db }
  }

  Survey { found, quiet_tones }
}

// Returns each run of neighboring tones that are above the skirt.
fn raised_runs(rises: [Point]) -> List<List<Point>> {
  var runs = List<List<Point>>(), previous: Size? = none
  for point in rises {
    if point.db < skirt_db { continue }
    if previous != point.tone - 1 { runs.push([]) }
    runs[runs.size - 1].push(point)
    previous = point.tone
  }

  runs
}
