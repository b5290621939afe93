// Finds narrow bands of strong noise, such as a radio station or a bad power supply makes.

import ./bands { Band }
import ./crosstalk
import ./curve { Curve, Point, Span }
import ./leakage
import ./line { Profile, Tone }
import ./stations { Station }

pub data Interference {
  // The first, the last and the worst of the tones that it disturbs.
  low_hz: Int,
  high_hz: Int,
  peak_hz: Int,
  // The noise on the worst tone, over the background.
  rise_db: F64,
}

// What was found, in order of frequency, and the line as it would be without that.
pub data Survey { found: List<Interference>, quiet_tones: List<Tone> }

pub fn survey(tones: [Tone], profile: Profile) -> Survey {
  claim is_only_quieter(result.quiet_tones, tones)
  claim if result.found.is_empty() { identical(result.quiet_tones, tones) }
  claim has_every_sharp_peak(result.found, curve.noise(tones, profile))
  claim is_found_in_curves(result.found, tones, profile)

  (found, rises) = find(curve.noise(tones, profile), curve.loss(tones, profile))

  var quiet_tones = copy tones
  for point in rises {
    quiet_tones[point.tone].noise_dbm_per_hz -= max(point.db, 0.0)
  }

  Survey { found, quiet_tones }
}

// Returns what was found, and how far it raises the noise on each usable tone.
fn find(noise: Curve, loss: Curve) -> (List<Interference>, List<Point>) {
  claim if result.0.is_empty() { result.1.is_empty() }
  claim has_every_sharp_peak(result.0, noise)

  // Bands are measured from the background beside them, so the stations' leaks come off first.
  peaks = stations.find(noise, loss)
  leaks_db = leakage.rises(noise, peaks)
  var rest = copy noise
  for at, db in leaks_db { rest.points[at].db -= db }

  var marks = Marks.new(noise)
  for band in bands.find(crosstalk.leveled(rest, loss)) {
    if band.runs.any(run => crosstalk.is_really_raised(noise, run)) { marks.add_band(band) }
  }

  for i, station in peaks {
    invariant every earlier in peaks[..i] { marks.covers(earlier.peak) }

    marks.add_station(station, noise)
  }

  marks.add_leaks(leaks_db, noise)

  found = marks.spans.sorted_by(span => span.start).map(span => {
    peak =
      marks.rises[span.start..span.end].max_by(point => point.db) else panic("a span has a point")
    Interference {
      low_hz: noise.points[span.start].hz,
      high_hz: noise.points[span.end - 1].hz,
      peak_hz: peak.hz,
      rise_db: peak.db,
    }
  })

  if found.is_empty() { ([], []) } else { (found, marks.rises) }
}

// The findings so far, which don't overlap. The other two lists have an item for each usable tone.
type Marks { spans: List<Span>, is_in_span: List<Bool>, rises: List<Point> }
  claim every at, is_in in @is_in_span {
    if is_in { is_in_any(@spans, at) }
  }

spec fn is_in_any(spans: [Span], at: Int) -> Bool {
  any span in spans { span.start <= at < span.end }
}

spec fn Marks.covers(self, at: Int) -> Bool { 0 <= at < @is_in_span.size and @is_in_span[at] }

fn Marks.new(noise: Curve) -> Marks {
  rises = noise.points.map(point => Point { ..point, db: 0.0 })
  Marks { spans: [], is_in_span: List.filled(rises.size, false), rises }
}

fn Marks.add_band(edit self, band: Band) {
  for i, db in band.rises_db { @rises[band.span.start + i].db = max(db, 0.0) }
  for run in band.runs { @add_span(run) }
}

// A station that no band covers is measured from the feet of its skirts.
fn Marks.add_station(edit self, station: Station, noise: Curve) {
  claim @covers(station.peak)
  claim every at in 0..old @is_in_span.size {
    if (old self).covers(at) { @covers(at) }
  }

  if @is_in_span[station.peak] { return }

  skirts = noise.above_chord(station.skirts)
  top = Span { start: station.peak, end: station.peak + 1 }
  span = @widened(top, noise, at => skirts[at - station.skirts.start].db)
  for at in span.start..span.end {
    @rises[at].db = max(@rises[at].db, skirts[at - station.skirts.start].db)
  }

  @add_span(span)
}

// Each finding then goes on as far as the two together are above the skirt.
fn Marks.add_leaks(edit self, leaks_db: [F64], noise: Curve) {
  claim every at in 0..old @is_in_span.size {
    if (old self).covers(at) { @covers(at) }
  }

  for at, db in leaks_db { @rises[at].db += db }
  for i in 0..@spans.size {
    wider = @widened(@spans[i], noise, at => @rises[at].db)
    @spans[i] = wider
    for at in wider.start..wider.end { @is_in_span[at] = true }
  }
}

fn Marks.add_span(edit self, span: Span) {
  claim every at in span.start..span.end { @covers(at) }
  claim every at in 0..old @is_in_span.size {
    if (old self).covers(at) { @covers(at) }
  }

  @spans.push(span)
  for at in span.start..span.end { @is_in_span[at] = true }
}

// Adds the louder of the two tones beside a span, for as long as one of them is free, is above the
// skirt and keeps it narrow enough.
fn Marks.widened(self, span: Span, noise: Curve, rise_db: fn(Int) -> F64) -> Span {
  claim result.start <= span.start and span.end <= result.end

  points = noise.points
  var wider = span
  loop {
    (first, last) = (wider.start, wider.end - 1)
    next = [first - 1, last + 1]
        .filter(
          at => 0 <= at < points.size
            and not @is_in_span[at]
            and rise_db(at) >= bands.skirt_db
            and points[max(at, last)].tone - points[min(at, first)].tone < bands.max_width_tones
        )
        .max_by(at => points[at].db)
      else return wider

    wider = Span { start: min(next, first), end: max(next, last) + 1 }
  }
}

// This is the part of rule 18 in NOTES.md that doesn't depend on a station's shape.
pub spec fn has_every_sharp_peak(found: [Interference], noise: Curve) -> Bool {
  if noise.is_in_order() {
    every at, point in noise.points {
      if stations.is_sharp(noise.points, at) {
        any band in found { band.low_hz <= point.hz <= band.high_hz }
      }
    }
  }
}

// What's found depends on nothing but the two curves.
spec fn is_found_in_curves(found: [Interference], tones: [Tone], profile: Profile) -> Bool {
  curve.noise(tones, profile) returns _
    and curve.loss(tones, profile) returns _
    and find(curve.noise(tones, profile), curve.loss(tones, profile)) returns _
    and identical(found, find(curve.noise(tones, profile), curve.loss(tones, profile)).0)
}

// The two lines differ only in their noise, which is nowhere louder on the first.
pub spec fn is_only_quieter(quiet: [Tone], tones: [Tone]) -> Bool {
  quiet.size == tones.size and every i, tone in tones {
    identical(quiet[i], Tone { ..tone, noise_dbm_per_hz: quiet[i].noise_dbm_per_hz })
      and not quiet[i].noise_dbm_per_hz > tone.noise_dbm_per_hz
  }
}
