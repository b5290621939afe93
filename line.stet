// What the caller says about a line, and the check that it makes sense.

import ./allocation { max_bits }
import ./power

// One narrow band of frequencies. A line's tones are listed in order from 0 Hz, with none left out.
pub data Tone {
  // The signal that's lost between the two ends. From 96 dB up it's too weak to measure, and has no
  // say in the notches or the branch.
  loss_db: F64,
  // The noise at the receiver.
  noise_dbm_per_hz: F64,
  // The most power that may be sent on this tone.
  limit_dbm_per_hz: F64,
  // Set this if the tone mustn't be used, or wasn't measured. Its numbers are then ignored.
  is_forbidden: Bool = false,
  // Set this if the tone is sent steadily at its limit, and carries no data. It has no effect on a
  // tone that's forbidden.
  is_pilot: Bool = false,
}

// The rules of the service that runs on the line.
pub data Profile {
  tone_spacing_hz: F64,
  symbols_per_second: Int,
  // The numbers of bits that a tone may carry, in any order. It may always carry none.
  allowed_bits: List<Int>,
  // How much more signal the modem needs than a perfect one would, after its coding gain.
  gap_db: F64,
  // How far the noise may rise before the line makes errors.
  margin_db: F64,
  // The most power that may be sent on all the tones together.
  total_limit_dbm: F64,
}

pub type Problem =
  | bad_tone(Size)
  | bad_tone_spacing
  | bad_symbol_rate
  | bad_allowed_bits
  | bad_gap
  | bad_margin
  | bad_total_limit
  | too_many_plans
  | bad_plan(Size)
  | pilots_over_limit

// No instrument reads this far from 0, so such a number is a mistake or a code for "unknown".
const max_db = 500.0

// The modems give any greater loss as this.
const top_loss_db = 96.0

// This is allocation.max_femtowatts.
const max_total_dbm = 40.0

// G.fast, the widest DSL, has tones that are 51.75 kHz apart and sends 48,000 symbols a second.
const max_tone_spacing_hz = 1_000_000.0
const max_symbols_per_second = 1_000_000

const max_plans = 32
const max_plan_rate = 1_000_000_000_000

pub Problem is Shown {
  fn text(self) -> Text {
    match self {
      :bad_tone(index) => "tone {index} needs a loss, noise and limit from -{max_db} to {max_db} dB"
      :bad_tone_spacing => "the tone spacing must be from 1 to {max_tone_spacing_hz} Hz"
      :bad_symbol_rate => "the symbols per second must be from 1 to {max_symbols_per_second}"
      :bad_allowed_bits => "the allowed bits must be one or more numbers from 0 to {max_bits}"
      :bad_gap => "the gap must be from -{max_db} to {max_db} dB"
      :bad_margin => "the margin must be from -{max_db} to {max_db} dB"
      :bad_total_limit => "the total power limit must be from -{max_db} to {max_total_dbm} dBm"
      :too_many_plans => "there must be no more than {max_plans} plans"
      :bad_plan(index) => "plan {index} needs a rate from 1 to {max_plan_rate} bit/s"
      :pilots_over_limit => "the pilots together must be within the total power limit"
    }
  }
}

// Returns the first thing that's wrong with the input, if anything is. A NaN is in no range.
pub fn find_problem(tones: [Tone], profile: Profile) -> Problem? {
  claim (result is none) == is_in_range(tones, profile)
  claim if result is some(problem) { has_problem(tones, profile, problem) }

  if not 1.0 <= profile.tone_spacing_hz <= max_tone_spacing_hz { return :bad_tone_spacing }
  if not 1 <= profile.symbols_per_second <= max_symbols_per_second { return :bad_symbol_rate }
  if profile.allowed_bits.is_empty()
      or profile.allowed_bits.any(bits => not 0 <= bits <= max_bits) {
    return :bad_allowed_bits
  }

  if not is_level(profile.gap_db) { return :bad_gap }
  if not is_level(profile.margin_db) { return :bad_margin }
  if not -max_db <= profile.total_limit_dbm <= max_total_dbm { return :bad_total_limit }
  if tones.find_where(tone => not tone.is_valid()) is some(at) { return :bad_tone(at) }
  if power.left_for_bits(tones, profile) is none { return :pilots_over_limit }
  none
}

// The same for a list of plans, each of which is a rate in bits per second.
pub fn find_plan_problem(rates: [Int]) -> Problem? {
  claim (result is none) == are_plans_in_range(rates)
  claim if result is some(problem) { has_plan_problem(rates, problem) }

  if rates.size > max_plans { return :too_many_plans }
  :bad_plan(try rates.find_where(rate => not 1 <= rate <= max_plan_rate))
}

pub fn Tone.is_loss_measured(self) -> Bool { @loss_db < top_loss_db }

pub fn Tone.measured_loss_db(self) -> F64? {
  if @is_loss_measured() { @loss_db } else { none }
}

fn Tone.is_valid(self) -> Bool {
  @is_forbidden
    or (is_level(@loss_db) and is_level(@noise_dbm_per_hz) and is_level(@limit_dbm_per_hz))
}

pub fn is_level(db: F64) -> Bool { -max_db <= db <= max_db }

// The input is within the ranges that README.md gives.
pub spec fn is_in_range(tones: [Tone], profile: Profile) -> Bool {
  not has_problem(tones, profile, :bad_tone_spacing)
    and not has_problem(tones, profile, :bad_symbol_rate)
    and not has_problem(tones, profile, :bad_allowed_bits)
    and not has_problem(tones, profile, :bad_gap)
    and not has_problem(tones, profile, :bad_margin)
    and not has_problem(tones, profile, :bad_total_limit)
    and every tone in tones { has_good_readings(tone) }
    and power.stated_left_for_bits(tones, profile) >= 0
}

// The ranges are written out again here, so that a slip in the check can't change its claims too.
pub spec fn has_problem(tones: [Tone], profile: Profile, problem: Problem) -> Bool {
  match problem {
    :bad_tone(at) => at < tones.size
      and not has_good_readings(tones[at])
      and every earlier in tones[..at] { has_good_readings(earlier) }
    :bad_tone_spacing => not 1.0 <= profile.tone_spacing_hz <= 1e6
    :bad_symbol_rate => not 1 <= profile.symbols_per_second <= 1_000_000
    :bad_allowed_bits => profile.allowed_bits.size == 0
      or any bits in profile.allowed_bits { not 0 <= bits <= 15 }
    :bad_gap => not -500.0 <= profile.gap_db <= 500.0
    :bad_margin => not -500.0 <= profile.margin_db <= 500.0
    :bad_total_limit => not -500.0 <= profile.total_limit_dbm <= 40.0
    :pilots_over_limit => power.stated_pilots(tones, profile) > power.stated_total_limit(profile)
      and every tone in tones { has_good_readings(tone) }
    :too_many_plans | :bad_plan(_) => false
  }
}

pub spec fn are_plans_in_range(rates: [Int]) -> Bool {
  rates.size <= 32 and every rate in rates { 1 <= rate <= 1_000_000_000_000 }
}

pub spec fn has_plan_problem(rates: [Int], problem: Problem) -> Bool {
  match problem {
    :too_many_plans => rates.size > 32
    :bad_plan(at) => at < rates.size <= 32
      and not 1 <= rates[at] <= 1_000_000_000_000
      and are_plans_in_range(rates[..at])
    else => false
  }
}

spec fn has_good_readings(tone: Tone) -> Bool {
  tone.is_forbidden
    or (-500.0 <= tone.loss_db <= 500.0
      and -500.0 <= tone.noise_dbm_per_hz <= 500.0
      and -500.0 <= tone.limit_dbm_per_hz <= 500.0)
}
