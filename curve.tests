// The tones are 100 Hz apart, and those without a reading are forbidden.
fn curve_of(readings: [F64?]) -> Curve {
  tones = readings.map(db => Tone {
    loss_db: db else F64.nan(),
    noise_dbm_per_hz: 0.0,
    limit_dbm_per_hz: 0.0,
    is_forbidden: db is none,
  })

  of(tones, 100.0, tone => tone.loss_db)
}

test "forbidden tones leave gaps" {
  curve = curve_of([none, 1.0, 2.0, none, none, 3.0])
  expect curve.points.map(point => point.hz) == [100, 200, 500]
  expect curve.between(200, 500) == Span { start: 1, end: 3 }
  expect curve.covers(100, 300)
  expect not curve.covers(100, 600)
}

test "smoothing takes the median of a sorted window" (readings: List<u8>, size: u8) {
  radius = Int(size % 5)
  smooth = curve_of(readings.map(db => F64(db))).smoothed(radius)
  expect smooth.points.size == readings.size
  for at, point in smooth.points {
    var reach = radius
    while at - reach < 0 or at + reach >= readings.size { reach -= 1 }
    expect point.db == F64(readings[at - reach..at + reach + 1].sorted()[reach])
  }
}

test "a spike is removed wherever it is, and a slope is kept to its ends" {
  (first, width, db) = (each(0..10), each(1..=3), each(-40.0, 40.0))
  spiked = curve_of(List.filled_by(10, i => if first <= i < first + width { db } else { 0.0 }))
  expect spiked.without_spikes(3).points.all(point => point.db == 0.0)

  slope = curve_of(List.filled_by(first + 5 * width - 5, i => db * F64(i)))
  expect slope.without_spikes(3) == slope
}

test "a sound cable's loss is all slope" (count: u8) {
  cable = curve_of(List.filled_by(count, i => 3.0 + 2.0 * F64(i).sqrt()))
  expect cable.without_cable_slope(3).points.all(point => point.db.abs() < 1e-9)
}

test "the floor is the highest level that a whole window is above" (readings: List<u8>, size: u8) {
  width = 1 + Int(size % 5)
  floor = curve_of(readings.map(db => F64(db))).floor(width)
  expect floor.size == readings.size
  for at, db in floor {
    // The run of points around this one that are at least so high.
    for (level, is_wide) in [(db, true), (db + 1.0, false)] {
      var start = at, end = at
      while start > 0 and F64(readings[start - 1]) >= level { start -= 1 }
      while end < readings.size and F64(readings[end]) >= level { end += 1 }
      expect is_wide == (end > at and (end - start >= width or start == 0 or end == readings.size))
    }
  }
}

test "a range is covered if three quarters of it were measured" {
  curve = curve_of([1.0, none, 1.0, 1.0, none])
  expect curve.covers(0, 400)
  expect not curve.covers(0, 401)
}

test "points are measured from the line between the first and the last in their range" {
  curve = curve_of([9.0, 1.0, 7.0, none, 2.0, 5.0, 9.0])
  expect curve.above_chord(curve.between(50, 550)).map(point => (point.tone, point.db))
    == [(1, 0.0), (2, 5.0), (4, -2.0), (5, 0.0)]

  expect curve.above_chord(curve.between(each(150, 250), 350)).is_empty()
}
