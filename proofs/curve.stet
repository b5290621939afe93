// Why a curve's points are in order of frequency, although each frequency is rounded.

part of curve

proof fn comes_last(points: [Point], tone: Size, tone_spacing_hz: F64) {
  require every point in points {
    point.tone < tone and hz_of(point.tone, tone_spacing_hz) == point.hz
  }

  claim if 1.0 <= tone_spacing_hz <= 1e6 and hz_of(tone, tone_spacing_hz) is some(hz) {
    every point in points { point.hz <= hz }
  }

  if 1.0 <= tone_spacing_hz <= 1e6 and hz_of(tone, tone_spacing_hz) is some(hz) {
    prove every point in points { point.hz <= hz } by {
      rounds_in_order(point.tone, tone, tone_spacing_hz)
    }
  }
}

proof fn rounds_in_order(low: Size, high: Size, tone_spacing_hz: F64) {
  require low < high, 1.0 <= tone_spacing_hz <= 1e6

  claim if hz_of(low, tone_spacing_hz) is some(a) and hz_of(high, tone_spacing_hz) is some(b) {
    a <= b
  }

  prove F64(low) <= F64(high)
  prove F64(low) * tone_spacing_hz <= F64(high) * tone_spacing_hz
  prove (F64(low) * tone_spacing_hz).round() <= (F64(high) * tone_spacing_hz).round()
}

// Of each tone, a curve only has the reading and whether it's forbidden.
pub spec fn points_of(tones: [Tone], tone_spacing_hz: F64, reading: fn(Tone) -> F64?) -> [Point] {
  last = tones.last() else return []
  tone = tones.size - 1
  before = points_of(tones[..tone], tone_spacing_hz, reading)
  if not last.is_forbidden
      and reading(last) is some(db)
      and hz_of(tone, tone_spacing_hz) is some(hz) {
    before + [Point { tone, hz, db }]
  } else {
    before
  }
}
