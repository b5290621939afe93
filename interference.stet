// Finds narrow bands of strong noise, such as a radio station or a bad power supply makes.
//
// A band is measured from the background on its two sides, so whatever would hide that background
// is taken off first. Five files share the work, in this order:
// 1. stations.stet finds the sharp peaks of radio stations.
// 2. leakage.stet fits their leaks, whose faint tails are taken off the noise.
// 3. crosstalk.stet levels what's left, so that a hump between two notches isn't taken for a band.
// 4. bands.stet finds the bands in that.
// 5. This file marks the bands, then any station that they missed, and widens each by the leaks.

import ./bands { Band }
import ./crosstalk
import ./curve { Curve, Span }
import ./leakage
import ./line { Profile, Tone }
import ./stations { Station }

pub data Interference {
  // The first, the last and the worst of the tones that it disturbs.
  low_hz: Int,
  high_hz: Int,
  peak_hz: Int,
  // The noise on the worst tone, over the background.
  rise_db: F64,
}

// What was found, in order of frequency, and the line as it would be without that.
pub data Survey { found: List<Interference>, quiet_tones: List<Tone> }

pub fn survey(tones: [Tone], profile: Profile) -> Survey {
  claim is_only_quieter(result.quiet_tones, tones)
  claim if result.found.is_empty() { identical(result.quiet_tones, tones) }
  claim has_every_sharp_peak(result.found, curve.noise(tones, profile))
  claim is_found_in_curves(result.found, tones, profile)

  noise = curve.noise(tones, profile)
  marks = mark(noise, curve.loss(tones, profile))

  var quiet_tones = copy tones
  for at, db in marks.rises_db {
    if db > 0.0 { quiet_tones[noise.points[at].tone].noise_dbm_per_hz -= db }
  }

  Survey { found: marks.findings(), quiet_tones }
}

fn mark(noise: Curve, loss: Curve) -> Marks {
  claim identical(result.noise, noise)
  claim every at in 0..noise.points.size {
    if stations.is_sharp(noise.points, at) { result.covers(at) }
  }

  peaks = stations.find(noise, loss)
  leaks_db = leakage.rises(noise, peaks)

  var marks = Marks.new(noise)
  for band in bands_under_leaks(noise, loss, leaks_db) { marks.add_band(band) }
  for i, station in peaks {
    invariant every earlier in peaks[..i] { marks.covers(earlier.peak) }

    marks.add_station(station)
  }

  marks.add_leaks(leaks_db)
  marks
}

fn bands_under_leaks(noise: Curve, loss: Curve, leaks_db: [F64]) -> List<Band> {
  var rest = copy noise
  for at, db in leaks_db { rest.points[at].db -= db }

  bands.find(crosstalk.leveled(rest, loss))
    .filter(band => band.runs.any(run => crosstalk.is_really_raised(noise, run)))
}

// The findings so far. They don't overlap, and are numbered from 0 in the order that they're added.
type Marks {
  noise: read Curve,
  count: Size,
  // For each point of the noise, the finding that covers it and how far it's above the background.
  // A finding's faint tails have a rise, though they aren't covered.
  finding_at: List<Size?>,
  rises_db: List<F64>,
}
  // No noise is taken off unless something is reported.
  claim @count > 0 or every db in @rises_db { not db > 0.0 }
  claim every finding in @finding_at {
    if finding is some(number) { number < @count }
  }
  claim every method {
    every at in 0..old @finding_at.size {
      if (old self).covers(at) { @covers(at) }
    }
  }

spec fn Marks.covers(self, at: Int) -> Bool {
  0 <= at < @finding_at.size and @finding_at[at] is not none
}

fn Marks.new(noise: Curve) -> Marks {
  size = noise.points.size
  Marks { noise, count: 0, finding_at: List.filled(size, none), rises_db: List.filled(size, 0.0) }
}

fn Marks.add_band(edit self, band: Band) {
  proved require not band.runs.is_empty()

  for run in band.runs { @add_finding(run) }
  for i, db in band.rises_db { @rises_db[band.span.start + i] = max(db, 0.0) }
}

// A station that no band covers is measured from the feet of its skirts.
fn Marks.add_station(edit self, station: Station) {
  claim @covers(station.peak)

  if @finding_at[station.peak] is not none { return }

  (skirts, first) = (@noise.above_chord(station.skirts), station.skirts.start)
  span = @widened(Span { start: station.peak, end: station.peak + 1 }, at => skirts[at - first].db)
  @add_finding(span)
  for at in span.start..span.end { @rises_db[at] = max(@rises_db[at], skirts[at - first].db) }
}

// Each finding then goes on as far as its rise and the leaks together are above the skirt. If two
// could take the same tone, the one that was added first does.
fn Marks.add_leaks(edit self, leaks_db: [F64]) {
  proved require @count > 0 or every db in leaks_db { db == 0.0 }

  for at, db in leaks_db { @rises_db[at] += db }
  for number, span in @spans() { @cover(@widened(span, at => @rises_db[at]), number) }
}

fn Marks.add_finding(edit self, span: Span) {
  @count += 1
  @cover(span, @count - 1)
}

fn Marks.cover(edit self, span: Span, number: Size) {
  proved require number < @count

  for at in span.start..span.end { @finding_at[at] = number }
}

// Adds the louder of the two tones beside a span, for as long as one of them is free, is above the
// skirt and keeps it narrow enough.
fn Marks.widened(self, span: Span, rise_db: fn(Int) -> F64) -> Span {
  claim result.start <= span.start and span.end <= result.end

  points = @noise.points
  var wider = span
  loop {
    (first, last) = (wider.start, wider.end - 1)
    next = [first - 1, last + 1]
        .filter(
          at => 0 <= at < points.size
            and @finding_at[at] is none
            and rise_db(at) >= bands.skirt_db
            and points[max(at, last)].tone - points[min(at, first)].tone < bands.max_width_tones
        )
        .max_by(at => points[at].db)
      else return wider

    wider = Span { start: min(next, first), end: max(next, last) + 1 }
  }
}

// Returns the span that each finding covers, in the order of their numbers.
fn Marks.spans(self) -> List<Span> {
  claim result.size == @count
  claim every at in 0..@finding_at.size {
    if @covers(at) {
      any span in result { span.start <= at < span.end }
    }
  }

  var spans = List.filled(@count, Span { start: @finding_at.size, end: 0 })
  for at, finding in @finding_at {
    number = finding else continue
    spans[number] = Span { start: min(spans[number].start, at), end: at + 1 }
  }

  spans
}

// Returns the findings in order of frequency.
fn Marks.findings(self) -> List<Interference> {
  points = @noise.points
  @spans().sorted_by(span => span.start).map(span => {
    offset = @rises_db[span.start..span.end].find_max_by(db => db) else panic("a span has a point")
    Interference {
      low_hz: points[span.start].hz,
      high_hz: points[span.end - 1].hz,
      peak_hz: points[span.start + offset].hz,
      rise_db: @rises_db[span.start + offset],
    }
  })
}

// This is the part of rule 16 in NOTES.md that doesn't depend on a station's shape.
pub spec fn has_every_sharp_peak(found: [Interference], noise: Curve) -> Bool {
  if noise.is_in_order() {
    every at, point in noise.points {
      if stations.is_sharp(noise.points, at) {
        any band in found { band.low_hz <= point.hz <= band.high_hz }
      }
    }
  }
}

// What's found depends on nothing but the two curves.
spec fn is_found_in_curves(found: [Interference], tones: [Tone], profile: Profile) -> Bool {
  curve.noise(tones, profile) returns _
    and curve.loss(tones, profile) returns _
    and mark(curve.noise(tones, profile), curve.loss(tones, profile)) returns _
    and mark(curve.noise(tones, profile), curve.loss(tones, profile)).findings() returns _
    and identical(found, mark(curve.noise(tones, profile), curve.loss(tones, profile)).findings())
}

// The two lines differ only in their noise, which is nowhere louder on the first.
pub spec fn is_only_quieter(quiet: [Tone], tones: [Tone]) -> Bool {
  quiet.size == tones.size and every i, tone in tones {
    identical(quiet[i], Tone { ..tone, noise_dbm_per_hz: quiet[i].noise_dbm_per_hz })
      and not quiet[i].noise_dbm_per_hz > tone.noise_dbm_per_hz
  }
}
