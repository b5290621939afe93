// Lines for the tests to share.

import math { pi }
import random
import ./interference { Interference }
import ./line { Profile, Tone }

// The three services, and their tones.

pub fn vdsl() -> Profile {
  Profile {
    tone_spacing_hz: 4312.5,
    symbols_per_second: 4000,
    allowed_bits: List.filled_by(15, n => n + 1),
    gap_db: 6.75,
    margin_db: 6.0,
    total_limit_dbm: 14.5,
  }
}

pub fn adsl() -> Profile { Profile { ..vdsl(), total_limit_dbm: 20.4 } }

pub fn gfast() -> Profile {
  Profile {
    ..vdsl(),
    tone_spacing_hz: 51_750.0,
    symbols_per_second: 48_000,
    allowed_bits: List.filled_by(12, n => n + 1),
    total_limit_dbm: 4.0,
  }
}

pub fn megahertz(tone: Int, profile: Profile) -> F64 { F64(tone) * profile.tone_spacing_hz / 1e6 }

// Returns the tone that's nearest to a frequency.
pub fn tone_at(hz: Int, profile: Profile) -> Int {
  (F64(hz) / profile.tone_spacing_hz).round().to_int() else panic("the spacing is over 0")
}

// Returns the first and the last tone of each finding.
pub fn edges(found: [Interference], profile: Profile) -> List<(Int, Int)> {
  found.map(band => (tone_at(band.low_hz, profile), tone_at(band.high_hz, profile)))
}

// These three make a line whose loss depends on the frequency in MHz. The lowest tones, such as the
// telephone's, are forbidden.
pub fn vdsl_line(loss_db: fn(F64) -> F64) -> List<Tone> {
  profile = vdsl()
  List.filled_by(4096, i => Tone {
    loss_db: loss_db(megahertz(i, profile)),
    noise_dbm_per_hz: -130.0,
    limit_dbm_per_hz: -58.0,
    is_forbidden: i < 33,
  })
}

pub fn adsl_line(loss_db: fn(F64) -> F64) -> List<Tone> {
  profile = adsl()
  List.filled_by(512, i => Tone {
    loss_db: loss_db(megahertz(i, profile)),
    noise_dbm_per_hz: -130.0,
    limit_dbm_per_hz: -40.0,
    is_forbidden: i < 33,
  })
}

pub fn gfast_line(loss_db: fn(F64) -> F64) -> List<Tone> {
  profile = gfast()
  List.filled_by(2048, i => Tone {
    loss_db: loss_db(megahertz(i, profile)),
    noise_dbm_per_hz: -140.0,
    limit_dbm_per_hz: -76.0,
    is_forbidden: i < 43,
  })
}

// Leaves only the three bands in which VDSL2 sends toward the customer.
pub fn downstream(take tones: List<Tone>) -> List<Tone> {
  for i in 0..tones.size {
    tones[i].is_forbidden = i is not 33..=869 | 1206..=1971 | 2783..=4095
  }

  tones
}

// There are two models of a cable and its branch. The textbook's loss partly grows as f, which the
// library's fit of a cable doesn't allow for. Linecheck's only grows as √f, and is the one that the
// owner's cases use. The same lengths give different rates in the two.

// The loss of 0.4 mm telephone cable.
fn textbook_cable_db(meters: F64, mhz: F64) -> F64 {
  meters / 1000.0 * (19.0 * mhz.sqrt() + 0.5 * mhz)
}

pub fn textbook_branch_db(meters: F64, mhz: F64) -> F64 {
  echo_db(meters, textbook_cable_db(2.0 * meters, mhz) / 8.686, mhz)
}

// A sound line on all of VDSL2's tones.
pub fn textbook_cable(meters: F64) -> List<Tone> {
  vdsl_line(mhz => textbook_cable_db(meters, mhz))
}

// This is for VDSL2's or ADSL's tones.
pub fn with_textbook_branch(take tones: List<Tone>, meters: F64) -> List<Tone> {
  profile = vdsl()
  for i in 0..tones.size {
    tones[i].loss_db += textbook_branch_db(meters, megahertz(i, profile))
  }

  tones
}

// The whole loss of a cable, which has a branch unless that length is 0.
pub fn linecheck_db(meters: F64, branch_meters: F64, mhz: F64) -> F64 {
  nepers = 2.2e-3 * mhz.sqrt()
  20.0 / F64(10).ln() * nepers * meters + echo_db(branch_meters, 2.0 * nepers * branch_meters, mhz)
}

// The loss that a branch with an open end adds in either model, from the equations of a
// transmission line. The cable weakens the echo by `nepers`, and delays it more at low frequencies.
fn echo_db(meters: F64, nepers: F64, mhz: F64) -> F64 {
  echo = (-nepers).exp()
  in_phase = echo * (4.0 * pi * mhz * meters / 200.0 + nepers).cos()
  10.0 * ((9.0 + 6.0 * in_phase + echo * echo) / (4.0 + 8.0 * in_phase + 4.0 * echo * echo)).log10()
}

// Lines whose loss is a plain formula, or no formula at all.

// The line in README.md, which carries 52,000 bit/s.
pub fn three_tones() -> List<Tone> {
  tone = Tone { loss_db: 30.0, noise_dbm_per_hz: -130.0, limit_dbm_per_hz: -58.0 }
  [Tone { ..tone, is_forbidden: true }, tone, Tone { ..tone, loss_db: 45.0 }]
}

// A long ADSL line, whose lowest tones carry most of its speed.
pub fn long_line() -> List<Tone> { adsl_line(mhz => 45.0 * mhz.sqrt()) }

// The loss of a short line with a branch whose echo doesn't fade.
pub fn unfading_db(branch_meters: F64, mhz: F64) -> F64 {
  c = (pi * mhz * branch_meters / 50.0).cos()
  6.0 * mhz.sqrt() + 10.0 * ((9.49 + 4.2 * c) / (5.96 + 5.6 * c)).log10()
}

// That line, on VDSL2.
pub fn short_line(noise_dbm_per_hz: F64, branch_meters: F64 = 25.0) -> List<Tone> {
  downstream(vdsl_line(mhz => unfading_db(branch_meters, mhz)))
    .map(tone => Tone { ..tone, noise_dbm_per_hz })
}

pub fn line_with_both_faults() -> List<Tone> { with_noise(short_line(-125.0), 300, 420, 30.0) }

type Level = Int where 0 <= it <= 40
type Length = Int where 1 <= it <= 80

// Tones on which the loss and the noise jump or climb to new levels.
pub data Stretch { loss: Level, noise: Level, length: Length, is_ramp: Bool, forbidden: Length? }

// A line that no cable would give, with steps, ramps and gaps in any order.
pub fn jagged(stretches: [Stretch]) -> List<Tone> {
  var last = Tone { loss_db: 20.0, noise_dbm_per_hz: -140.0, limit_dbm_per_hz: -58.0 }
  var tones = List.filled(20, last)
  for stretch in stretches {
    for left in reverse 1..stretch.length + 1 {
      steps = if stretch.is_ramp { F64(left) } else { 1.0 }
      last.loss_db += (20.0 + F64(stretch.loss) - last.loss_db) / steps
      last.noise_dbm_per_hz += (F64(stretch.noise) - 140.0 - last.noise_dbm_per_hz) / steps
      tones.push(last)
    }

    tones.grow_by((stretch.forbidden else 0) / 8, Tone { ..last, is_forbidden: true })
  }

  tones
}

// Changes to the loss, and to the use of tones.

// Adds a triangle of loss, whose base reaches `reach` tones to each side.
pub fn with_notch(take tones: List<Tone>, middle: Int, reach: Int, db: F64) -> List<Tone> {
  for i in middle - reach..middle + reach {
    tones[i].loss_db += db * (1.0 - F64((i - middle).abs()) / F64(reach))
  }

  tones
}

pub fn with_forbidden(take tones: List<Tone>, first: Int, last: Int) -> List<Tone> {
  for i in first..=last { tones[i].is_forbidden = true }
  tones
}

pub fn with_pilots(take tones: List<Tone>, pilots: [Int]) -> List<Tone> {
  for i in pilots { tones[i].is_pilot = true }
  tones
}

// Changes to the noise.

// A noise that's too faint to matter.
pub const silence = -400.0

// Sets the noise on VDSL2's or ADSL's tones to a level that depends on the frequency in MHz.
pub fn with_background(take tones: List<Tone>, dbm_per_hz: fn(F64) -> F64) -> List<Tone> {
  profile = vdsl()
  for i in 1..tones.size {
    tones[i].noise_dbm_per_hz = dbm_per_hz(megahertz(i, profile))
  }

  tones
}

// Adds the power of crosstalk, which starts at `dbm_per_hz` and comes down the line as the signal
// does.
pub fn with_crosstalk(
  take tones: List<Tone>,
  dbm_per_hz: fn(F64) -> F64,
  profile: Profile = vdsl(),
) -> List<Tone> {
  for i in 1..tones.size {
    crosstalk = F64(10).pow((dbm_per_hz(megahertz(i, profile)) - tones[i].loss_db) / 10.0)
    own = F64(10).pow(tones[i].noise_dbm_per_hz / 10.0)
    tones[i].noise_dbm_per_hz = 10.0 * (own + crosstalk).log10()
  }

  tones
}

// Raises the noise on the tones from `first` to `last`.
pub fn with_noise(take tones: List<Tone>, first: Int, last: Int, db: F64) -> List<Tone> {
  for i in first..=last { tones[i].noise_dbm_per_hz += db }
  tones
}

// Returns how far a radio station raises the noise, some number of tones away from it.
pub fn station_db(height_db: F64, offset: F64) -> F64 {
  10.0 * (1.0 + F64(10).pow(height_db / 10.0) / (1.0 + 4.0 * offset * offset)).log10()
}

pub fn with_station(take tones: List<Tone>, middle: F64, height_db: F64) -> List<Tone> {
  for i in 0..tones.size {
    tones[i].noise_dbm_per_hz += station_db(height_db, F64(i) - middle)
  }

  tones
}

// This one is twice as wide, so its peak falls by less than 20 dB in eight tones.
pub fn with_broad_station(take tones: List<Tone>, middle: F64, height_db: F64) -> List<Tone> {
  for i in 0..tones.size {
    tones[i].noise_dbm_per_hz += station_db(height_db, (F64(i) - middle) / 2.0)
  }

  tones
}

// Errors in the readings.

// A modem gives any loss over 96 dB as 96.
pub fn within_range(tones: [Tone], top_db: F64 = 96.0) -> List<Tone> {
  tones.map(tone => Tone { ..tone, loss_db: min(tone.loss_db, top_db) })
}

// Adds errors with a standard deviation of `db`. A modem may give one reading for a group of tones.
// The noise's errors are `noise_times` as large as the loss's.
pub fn with_jitter(
  take tones: List<Tone>,
  db: F64,
  seed: u64,
  group: Int = 1,
  noise_times: F64 = 1.0,
) -> List<Tone> {
  var rng = random.new(seed)
  with_group_errors(tones, 0, tones.size - 1, group, () => Errors {
    loss_db: db * bell(edit rng),
    noise_db: noise_times * (db * bell(edit rng)),
  })
}

// Adds errors only to the tones from `first` to `last`, as where the signal is weak or the noise
// loud.
pub fn with_rough_part(
  take tones: List<Tone>,
  first: Int,
  last: Int,
  db: F64,
  seed: u64,
  group: Int,
) -> List<Tone> {
  rough = with_jitter(tones, db, seed, group)
  for i in first..=last { tones[i] = rough[i] }
  tones
}

// Adds errors to the loss alone. These are normal, so unlike the jitter's they have no bound.
pub fn with_normal_errors(
  take tones: List<Tone>,
  first: Int,
  last: Int,
  db: F64,
  edit rng: random.Rng,
  group: Int,
) -> List<Tone> {
  with_group_errors(tones, first, last, group, () => Errors { loss_db: db * rng.normal() })
}

type Errors { loss_db: F64 = 0.0, noise_db: F64 = 0.0 }

// Draws errors once for each group of tones from `first` to `last`.
fn with_group_errors(
  take tones: List<Tone>,
  first: Int,
  last: Int,
  group: Int,
  draw: fn() -> Errors,
) -> List<Tone> {
  var errors = Errors {}
  for i in first..=last {
    if (i - first) % group == 0 { errors = draw() }
    tones[i].loss_db += errors.loss_db
    tones[i].noise_dbm_per_hz += errors.noise_db
  }

  tones
}

// This is from -3 to 3, with a standard deviation of 1.
fn bell(edit rng: random.Rng) -> F64 { 2.0 * (rng.float() + rng.float() + rng.float()) - 3.0 }
