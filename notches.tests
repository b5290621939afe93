import ./samples {
  Stretch, downstream, gfast, gfast_line, jagged, megahertz, textbook_cable, tone_at, unfading_db,
  vdsl, with_forbidden, with_jitter, with_notch, with_rough_part, with_textbook_branch,
}

fn notches_of(tones: [Tone]) -> List<Notch> { find(ripple(tones, vdsl())) }

expect notches_of(textbook_cable(500.0)[..each(0, 33, 34, 35)]).is_empty()

test "a sound cable has no notches, even if it's measured roughly" {
  tones = with_jitter(textbook_cable(each(0.0, 300.0, 3000.0)), each(0.5, 1.0, 3.0), 1, each(1, 8))
  expect notches_of(tones).is_empty()
  expect notches_of(downstream(tones)).is_empty()
}

test "a notch is measured" {
  tones = with_notch(textbook_cable(300.0), 1000, 100, 10.0)
  [notch] = notches_of(tones) else panic("expected one")
  expect (notch.frequency_hz - 4_312_500).abs() <= 4313
  expect (notch.width_hz - 431_250).abs() <= 4 * 4313
  expect notch.depth_db.is_near(10.0, 0.5)
}

test "a notch has to be 3 dB deep" {
  expect notches_of(with_notch(textbook_cable(300.0), 1000, 100, 2.8)).is_empty()
  expect notches_of(with_notch(textbook_cable(300.0), 1000, 100, 3.3)).size == 1
}

test "a notch is found on a slope that's steeper than its sides" {
  [notch] = notches_of(with_notch(textbook_cable(2000.0), 200, 60, 4.0)) else panic("expected one")

  // A little of this cable's loss grows as f and not as √f, and that tilts the notch.
  expect 197 <= tone_at(notch.frequency_hz, vdsl()) <= 203
}

test "a few bad readings aren't a notch" {
  var tones = textbook_cable(300.0)
  for i in 1000..1003 { tones[i].loss_db += 40.0 }
  expect notches_of(tones).is_empty()
}

test "a few bad readings beside an end aren't a notch" {
  var tones = textbook_cable(300.0)
  first = each(34, 4092)
  for i in first..first + 3 { tones[i].loss_db += 40.0 }
  expect notches_of(tones).is_empty()
}

test "four high readings in a row are a notch" {
  var tones = textbook_cable(300.0)
  for i in 1000..1004 { tones[i].loss_db += 40.0 }
  expect notches_of(tones).size == 1
}

test "a notch is only reported if at most a quarter of it is forbidden" {
  // It's 100 tones wide at half its depth.
  (forbidden, count) = each((22, 1), (30, 0))
  var tones = with_notch(textbook_cable(300.0), 1000, 100, 10.0)
  for i in 960..960 + forbidden { tones[i].is_forbidden = true }
  expect notches_of(tones).size == count
}

test "a few forbidden tones don't hide a notch" {
  var tones = with_notch(textbook_cable(300.0), 1000, 100, 10.0)
  for i in 995..1005 { tones[i].is_forbidden = true }
  expect notches_of(tones).map(notch => tone_at(notch.frequency_hz, vdsl())) == [1000]
}

test "filters on both sides of a forbidden band aren't a notch" {
  tones = with_notch(with_notch(textbook_cable(300.0), 869, 30, 20.0), 1206, 30, 20.0)
  expect notches_of(downstream(tones)).is_empty()
}

test "a branch of 20 m leaves notches near 2.5, 7.5, 12.5 and 17.5 MHz" {
  found = notches_of(with_jitter(with_textbook_branch(textbook_cable(300.0), 20.0), 0.3, 1))
  expect found.size == 4
  for i, notch in found {
    expect (notch.frequency_hz - (2 * i + 1) * 2_500_000).abs() < 400_000
  }
}

// The proof that notches agree on a branch takes it on trust that they're real.
test "every notch that's reported is there, and is reported once" (stretches: List<Stretch>) {
  measured = ripple(jagged(stretches), vdsl())
  var previous_hz = 0
  for notch in find(measured) {
    expect previous_hz <= notch.low_hz < notch.frequency_hz < notch.high_hz
    expect 0 < notch.width_hz <= notch.high_hz - notch.low_hz
    previous_hz = notch.high_hz

    inside = measured.points.filter(point => notch.low_hz <= point.hz <= notch.high_hz)
    peak_db = inside.map(point => point.db).max() else panic("a notch has tones")
    expect notch.depth_db == peak_db - max(inside[0].db, inside[inside.size - 1].db)
    expect notch.depth_db >= 3.0
  }
}

// From 20 to 200 tones.
type PeriodTenths = Int where 200 <= it <= 2000

// Returns true if each notch that's wholly on usable tones is found in its place.
fn are_all_found(period: PeriodTenths, tone_spacing_hz: F64, gap: (Int, Int)?) -> Bool {
  profile = Profile { ..vdsl(), tone_spacing_hz }
  period_hz = F64(period) / 10.0 * tone_spacing_hz
  meters = 1e8 / period_hz
  var tones = List.filled_by(1024, i => Tone {
    loss_db: unfading_db(meters, megahertz(i, profile)),
    noise_dbm_per_hz: -140.0,
    limit_dbm_per_hz: -76.0,
    is_forbidden: i < 43,
  })

  if gap is some((first, last)) { tones = with_forbidden(tones, first, last) }

  found_hz = find(ripple(tones, profile)).map(notch => F64(notch.frequency_hz))
  for place in 0..10_230 / period {
    (first, last) = (place * period / 10, (place + 1) * period / 10)
    if tones[first..last + 1].any(tone => tone.is_forbidden) { continue }
    place_hz = (F64(place) + 0.5) * period_hz
    if not found_hz.any(hz => hz.is_near(place_hz, 1.5 * tone_spacing_hz)) { return false }
  }

  true
}

test "deep and regular notches in exact readings are all reported, on tones of any width" (
  period: PeriodTenths,
  width: u8,
  gap: (u8, u8)?,
) {
  forbidden = gap.map(((first, count)) => (3 * Int(first), 3 * Int(first) + Int(count % 100)))
  expect are_all_found(period, [4312.5, 8625.0, 51_750.0, 103_500.0][width % 4], forbidden)
}

test "notches are reported on both sides of a gap that leaves few tones below it" {
  (period, gap) = each((222, (126, 217)), (200, (75, 164)), (223, (84, 168)), (271, (102, 191)))
  expect are_all_found(period, 51_750.0, gap)
}

type Tenths = Int where 0 <= it <= 50

// At least 128 tones in a row with errors, which groups of 1, 2, 4 or 8 tones share.
type RoughPart { offset: u16, extra_tones: u16, errors: Tenths, grouping: u8, seed: u64 }

fn RoughPart.laid_on(self, tones: [Tone], from: Int) -> List<Tone> {
  first = from + Int(@offset) % (tones.size - 128 - from)
  last = min(first + 127 + Int(@extra_tones) % 2000, tones.size - 1)
  with_rough_part(copy tones, first, last, F64(@errors) / 10.0, @seed, 1 << (@grouping % 4))
}

// Any one error may happen to be large, but it takes three notches to suggest a fault.
test "errors make hardly any notches, whichever part of the line has them" (rough: RoughPart) {
  expect notches_of(rough.laid_on(textbook_cable(500.0), 33)).size < 3
}

test "errors make hardly any notches on tones of any width" (rough: RoughPart, width: u8) {
  profile = Profile { ..gfast(), tone_spacing_hz: [8625.0, 17_250.0, 51_750.0][width % 3] }
  sound = gfast_line(mhz => 6.0 * mhz.sqrt())
  expect find(ripple(rough.laid_on(sound, 40), profile)).size < 3
}

test "errors that happen to be smooth on most of a patch's groups aren't notches" {
  tones = with_rough_part(textbook_cable(500.0), 33, 160, 1.1, 6989043689229091056, 4)
  expect notches_of(tones).size < 3
}

// Reporting nothing would pass the test above.
test "errors in one part of the line don't hide a deep notch in another" (rough: RoughPart) {
  tones = with_notch(textbook_cable(500.0), 200, 60, 10.0)
  found = notches_of(rough.laid_on(tones, 3000))
  expect found.any(notch => 197 <= tone_at(notch.frequency_hz, vdsl()) <= 203)
}
