import ./interference { Interference }
import ./line { Tone }
import ./loading
import ./samples {
  Stretch, adsl, edges, gfast, gfast_line, jagged, long_line, station_db, unfading_db,
  with_background, with_broad_station, with_crosstalk, with_forbidden, with_noise, with_station,
  with_textbook_branch,
}

type Offset = Int where 0 <= it <= 4000
type Height = Int where 24 <= it <= 70
type Slope = Int where -10 <= it <= 10

fn found_in(tones: [Tone]) -> List<Interference> { interference.survey(tones, adsl()).found }

fn is_reported(found: [Interference], tone: Int, allowance: Int = 0) -> Bool {
  edges(found, adsl()).any(((first, last)) => first - allowance <= tone <= last + allowance)
}

fn rate(tones: [Tone]) -> F64 { F64(loading.load(tones, adsl()).bits_per_second) }

// A real station's power adds to the noise, so it doesn't slope with the background as
// `with_station`'s does.
fn with_steady_station(take tones: List<Tone>, middle: F64, height_db: F64) -> List<Tone> {
  dbm_per_hz = tones[middle.to_int_clamped(0, tones.size - 1)].noise_dbm_per_hz + height_db
  for i, tone in copy tones {
    tones[i].noise_dbm_per_hz += station_db(dbm_per_hz - tone.noise_dbm_per_hz, F64(i) - middle)
  }

  tones
}

test "every peak that falls by 20 dB within eight usable tones is reported, on any line" (
  stretches: List<Stretch>,
  stations: List<(Offset, Height)>,
) {
  var tones = jagged(stretches)
  for (offset, height) in stations.first_items(4) {
    tones = with_station(tones, F64(offset % tones.size), F64(height))
  }

  found = found_in(tones)
  expect edges(found, adsl()).all(((first, last)) => last - first < 128)

  var usable = List<(Int, F64)>()
  for i, tone in tones {
    if not tone.is_forbidden { usable.push((i, tone.noise_dbm_per_hz)) }
  }

  for at, (tone, top_db) in usable {
    sides = [usable[..at].last_items(8), usable[at + 1..].first_items(8)]
    if sides.all(
      side => side.all(((_, db)) => db <= top_db) and side.any(((_, db)) => db <= top_db - 20.0)
    ) {
      expect is_reported(found, tone)
    }
  }
}

// A station anywhere on an ADSL line, which may have crosstalk, and forbidden tones at the station.
type Site { offset: Offset, crosstalk: u8?, branch: u8, forbidden: u8 }

fn Site.middle(self) -> F64 { 33.0 + F64(@offset) * 478.0 / 4000.0 }

fn Site.quiet_line(self) -> List<Tone> {
  var tones = with_textbook_branch(long_line(), F64(@branch))
  if @crosstalk is some(level) {
    tones = with_crosstalk(tones, mhz => -110.0 + F64(level % 30) + 20.0 * mhz.log10())
  }

  first = @middle().to_int_clamped(0, 508) - 3 + Int(@forbidden / 4 % 5)
  with_forbidden(tones, first, first + Int(@forbidden % 4) - 1)
}

test "a station never goes unreported for being stronger, or promises more than it costs" (
  site: Site,
) {
  quiet = site.quiet_line()
  var was_reported = false
  for height_db in [12.0, 16.0, 20.0, 24.0, 30.0, 36.0, 42.0, 50.0, 90.0] {
    surveyed =
      interference.survey(with_steady_station(copy quiet, site.middle(), height_db), adsl())
    is_now = is_reported(surveyed.found, site.middle().to_int_clamped(0, 511), 4)
    expect is_now or not was_reported
    was_reported = is_now

    // A background that bends can put the estimate a little over, as README.md says.
    expect rate(surveyed.quiet_tones) <= 1.02 * rate(quiet)
  }
}

test "two strong stations are both reported, however close they are" {
  (apart, height_db) = (each(1..=12), each(45.0, 70.0))
  one = with_station(long_line(), 200.0, height_db)
  found = found_in(
    with_steady_station(one, F64(200 + apart), height_db - station_db(height_db, F64(apart)))
  )
  expect is_reported(found, 200) and is_reported(found, 200 + apart)
}

test "a station between two tones is reported to its edges" {
  quiet = with_background(long_line(), mhz => -130.0 + 6.0 * (mhz - 1.0))
  expect edges(found_in(with_station(quiet, 60.424, 29.0)), adsl()) == [(47, 74)]
}

test "a strong station between two tones is reported on a steep background" {
  db_per_mhz = each(-40.0, 40.0)
  quiet = with_background(long_line(), mhz => -130.0 + db_per_mhz * (mhz - 1.0))
  expect is_reported(found_in(with_station(quiet, 211.5, 60.0)), 211)
}

test "a strong station is reported when its own tones are forbidden" {
  reach = each(0..=7)
  tones =
    with_forbidden(with_station(long_line(), 211.0, each(45.0, 70.0)), 211 - reach, 211 + reach)
  expect is_reported(found_in(tones), 210 - reach)
}

test "a weak station beside a step never goes unreported for being stronger" {
  step_db = each(-12.0, -4.0, -2.0, 2.0, 4.0, 12.0)
  for distance in 9..24 {
    quiet = with_noise(long_line(), 226 + distance, 511, step_db)
    for height_db in 11..=24 {
      expect is_reported(found_in(with_steady_station(copy quiet, 226.0, F64(height_db))), 226)
    }
  }
}

test "the humps of crosstalk beside forbidden tones aren't stations" {
  meters = each(83.0, 89.0, 110.0)
  var tones = gfast_line(mhz => unfading_db(meters, mhz))
  tones = with_crosstalk(tones, mhz => -110.0 + 20.0 * mhz.log10(), gfast())
  for first in 97..2040 by 97 { tones = with_forbidden(tones, first, first + 6) }
  expect interference.survey(tones, gfast()).found == []
}

test "wide noise that falls by less than 20 dB in eight tones is still the background" {
  expect found_in(with_broad_station(long_line(), 250.0, 60.0)) == []
}

test "a bad reading on a station's skirts isn't taken for the background" {
  tones = with_station(long_line(), 211.0, 60.0)
  var dipped = copy tones
  first = each(230, 251, 274)
  for i in first..first + 3 { dipped[i].noise_dbm_per_hz -= 40.0 }
  expected = interference.survey(tones, adsl()).quiet_tones[211].noise_dbm_per_hz
  expect interference.survey(dipped, adsl()).quiet_tones[211].noise_dbm_per_hz >= expected - 0.5
}

test "a station's edges are 2 to 4 dB above the background, unless it's 128 tones wide" (
  offset: Offset,
  height: Height,
  slope: Slope,
  is_steady: Bool,
) {
  quiet = with_background(long_line(), mhz => -130.0 + F64(slope) * (mhz - 1.0) * 2.0)
  middle = 60.0 + F64(offset) * 0.106
  tones = if is_steady {
    with_steady_station(copy quiet, middle, F64(height))
  } else {
    with_station(copy quiet, middle, F64(height))
  }

  surveyed = interference.survey(tones, adsl())
  expect surveyed.found.size == 1
  (first, last) = edges(surveyed.found, adsl())[0]
  for (edge, beyond) in [(first, first - 1), (last, last + 1)] {
    expect tones[edge].noise_dbm_per_hz - quiet[edge].noise_dbm_per_hz >= 2.0
    if last - first == 127 or beyond is 32 | 512 { continue }
    expect tones[beyond].noise_dbm_per_hz - quiet[beyond].noise_dbm_per_hz <= 4.0
  }

  // What's beyond 128 tones may stay as the background, and hides how much is under the rest.
  near = List.filled_by(512, i => if (F64(i) - middle).abs() < 64.0 { quiet[i] } else { tones[i] })
  estimate = rate(surveyed.quiet_tones)
  expect estimate <= 1.005 * rate(quiet)
  if last - first < 127 and 100.0 <= middle <= 440.0 {
    expect estimate - rate(tones) >= 0.75 * (rate(near) - rate(tones))
  }
}
