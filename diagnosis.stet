// Finds what's slowing a line, and estimates its rate without that.

part proofs/diagnosis

import ./branch { Branch }
import ./curve { Curve }
import ./interference { Interference, Survey }
import ./line { Profile, Tone }
import ./loading { Loading }
import ./notches { Notch }
import ./reading_errors
import ./sharing

pub data Diagnosis {
  // The line as it is.
  loading: Loading,
  // Every notch, whether or not a branch explains it.
  notches: List<Notch>,
  branch: Branch?,
  interference: List<Interference>,
  // Estimates in bits per second, under the same limits.
  rate_without_branch: Int,
  rate_without_interference: Int,
  rate_without_both: Int,
}

// The line as it would be after each repair. There's none unless all that it removes was found.
pub data Mended {
  without_branch: List<Tone>? = none,
  without_interference: List<Tone>? = none,
  without_both: List<Tone>? = none,
}

// A diagnosis, and the lines behind its estimates. They're the same lines at any margin.
pub data Examination { diagnosis: Diagnosis, mended: Mended }

// What was found on a line. The ripple is the curve in which the notches were found.
type Faults { ripple: Curve, notches: List<Notch>, branch: Branch?, survey: Survey }

pub fn diagnose(tones: [Tone], profile: Profile) -> Diagnosis {
  proved require line.is_in_range(tones, profile)

  claim keeps_rules(result, tones, profile)
  claim has_mended_rates(result, tones, profile)
  claim has_findings(result, tones, profile)
  claim result.rate_without_both <= loading.top_rate(tones, profile)

  examine(tones, profile).diagnosis
}

pub fn examine(tones: [Tone], profile: Profile) -> Examination {
  proved require line.is_in_range(tones, profile)

  claim keeps_rules(result.diagnosis, tones, profile)
  claim has_mended_rates(result.diagnosis, tones, profile)
  claim has_findings(result.diagnosis, tones, profile)
  claim has_mended_lines(result, tones, profile)
  claim has_rates_of_lines(result.diagnosis, stated_list(tones, result.mended), tones, profile)

  loaded = loading.load(tones, profile)
  faults = find_faults(tones, profile)
  mended = mend(tones, faults)
  prove loading.differ_only_in_readings(faults.survey.quiet_tones, tones)
  prove if mended.without_both is some(both) { loading.differ_only_in_readings(both, tones) }

  now = loaded.bits_per_second
  rate_without_branch = estimate(mended.without_branch, profile, now)
  rate_without_interference = estimate(mended.without_interference, profile, now)
  after_one_repair = max(rate_without_branch, rate_without_interference)

  diagnosis = Diagnosis {
    loading: loaded,
    notches: faults.notches,
    branch: faults.branch,
    interference: faults.survey.found,
    rate_without_branch,
    rate_without_interference,
    rate_without_both: estimate(mended.without_both, profile, after_one_repair),
  }

  Examination { diagnosis, mended }
}

// Lists the caller's line and each mended one, with the most mended last.
pub fn all_lines(tones: [Tone], take mended: Mended) -> List<List<Tone>> {
  claim identical(result, stated_list(tones, old mended))

  Mended { without_branch, without_interference, without_both } = take mended
  var lines: List<List<Tone>> = [copy tones]
  if take without_interference is some(each) { lines.push(each) }
  if take without_branch is some(each) { lines.push(each) }
  if take without_both is some(each) { lines.push(each) }
  lines
}

fn find_faults(tones: [Tone], profile: Profile) -> Faults {
  ripple = notches.ripple(tones, profile)
  all_notches = notches.find(ripple)
  suggested = branch.find(all_notches, ripple)
  Faults {
    ripple,
    notches: all_notches,
    branch: suggested,
    survey: interference.survey(tones, profile),
  }
}

fn mend(tones: [Tone], faults: Faults) -> Mended {
  quiet = faults.survey.quiet_tones
  has_interference = not faults.survey.found.is_empty()
  without_interference = if has_interference { some(copy quiet) } else { none }
  suggested = faults.branch else return Mended { without_interference }

  gains = gains_without(suggested, faults.ripple, tones, quiet)
  Mended {
    without_branch: with_less_loss(tones, gains),
    without_interference,
    without_both: if has_interference { with_less_loss(quiet, gains) } else { none },
  }
}

// Returns the rate after a repair, if there's one to make. A mended line can still carry the
// loading that it had before. That matters where some counts of bits aren't allowed, since the
// loader may then end a bit or so short of the best.
fn estimate(mended: List<Tone>?, profile: Profile, rate_before: Int) -> Int {
  tones = mended else return rate_before
  max(loading.load(tones, profile).bits_per_second, rate_before)
}

// Returns the decibels that each tone would gain if the branch's notches were level with their
// sides. Crosstalk that comes down the line has the same notches as the signal, and would come back
// with it, so its dip is taken off the gain.
fn gains_without(
  suggested: Branch,
  ripple: Curve,
  tones: [Tone],
  quiet_tones: [Tone],
) -> List<F64> {
  claim result.size == tones.size
  claim if ripple.is_in_order() { fill_only_notches(result, suggested, ripple.tone_spacing_hz) }

  noise = noise_to_compare(ripple, tones, quiet_tones)
  var gains = List.filled(tones.size, 0.0)
  for notch in suggested.notches {
    low_hz = max(notch.low_hz, notch.frequency_hz - suggested.spacing_hz / 2)
    high_hz = min(notch.high_hz, notch.frequency_hz + suggested.spacing_hz / 2)
    share = sharing.share_at(notch, suggested.spacing_hz, ripple, noise)
    for extra_loss in ripple.above_chord(ripple.between(low_hz, high_hz)) {
      invariant if ripple.is_in_order() {
        fill_only_notches(gains, suggested, ripple.tone_spacing_hz)
      }

      gain = extra_loss.db - sharing.dip_db(share, extra_loss.db)
      gains[extra_loss.tone] = max(gains[extra_loss.tone], gain)
    }
  }

  gains
}

// Returns the noise on the tones where it can show whether it has the ripple's notches. Those are
// the ripple's own, less any under interference, where the noise is a guess.
fn noise_to_compare(ripple: Curve, tones: [Tone], quiet_tones: [Tone]) -> Curve {
  var noise = curve.of(quiet_tones, ripple.tone_spacing_hz, noise_if_loss_is_measured)
    .without_spikes(reading_errors.max_spike_tones)

  noise.points.retain(point => quiet_tones[point.tone] == tones[point.tone])
  noise
}

fn noise_if_loss_is_measured(tone: Tone) -> F64? {
  if tone.is_loss_measured() { tone.noise_dbm_per_hz } else { none }
}

fn with_less_loss(tones: [Tone], gains: [F64]) -> List<Tone> {
  claim loading.differ_only_in_readings(result, tones)
  claim result.size == tones.size and every i, tone in tones {
    identical(result[i], Tone { ..tone, loss_db: tone.loss_db - gains[i] })
  }

  List.filled_by(tones.size, i => Tone { ..tones[i], loss_db: tones[i].loss_db - gains[i] })
}

// The loading keeps its own rules, and the rest are rules 6 and 7 in NOTES.md.
pub spec fn keeps_rules(diagnosis: Diagnosis, tones: [Tone], profile: Profile) -> Bool {
  now = diagnosis.loading.bits_per_second

  loading.keeps_rules(diagnosis.loading, tones, profile)
    and loading.wastes_nothing(diagnosis.loading, tones, profile)
    and (if diagnosis.branch is some(suggested) { branch.is_agreed(suggested, diagnosis.notches) })
    and (if branch.has_clear_branch(diagnosis.notches) { diagnosis.branch is not none })
    and now <= diagnosis.rate_without_branch <= diagnosis.rate_without_both
    and now <= diagnosis.rate_without_interference <= diagnosis.rate_without_both
    and (if diagnosis.branch is none {
      diagnosis.rate_without_branch == now
        and diagnosis.rate_without_both == diagnosis.rate_without_interference
    })
    and (if diagnosis.interference.is_empty() {
      diagnosis.rate_without_interference == now
        and diagnosis.rate_without_both == diagnosis.rate_without_branch
    })
}

// The findings are those of the line's own readings.
spec fn has_findings(diagnosis: Diagnosis, tones: [Tone], profile: Profile) -> Bool {
  ripple = notches.ripple(tones, profile)

  notches.ripple(tones, profile) returns _
    and interference.survey(tones, profile) returns _
    and identical(diagnosis.notches, notches.find(ripple))
    and identical(diagnosis.branch, branch.find(diagnosis.notches, ripple))
    and identical(diagnosis.interference, interference.survey(tones, profile).found)
}

// What each repair does to the caller's line. Without the interference only the noise differs, and
// without the branch only the loss in its notches. Removing what wasn't found changes nothing.
spec data Repairs {
  gains: [F64],
  without_branch: [Tone],
  without_interference: [Tone],
  without_both: [Tone],
}

spec fn stated_repairs(diagnosis: Diagnosis, tones: [Tone], profile: Profile) -> Repairs {
  quiet = interference.survey(tones, profile).quiet_tones
  if diagnosis.branch is some(suggested) {
    gains = gains_without(suggested, notches.ripple(tones, profile), tones, quiet)
    Repairs {
      gains,
      without_branch: with_less_loss(tones, gains),
      without_interference: quiet,
      without_both: with_less_loss(quiet, gains),
    }
  } else {
    Repairs { gains: [], without_branch: tones, without_interference: quiet, without_both: quiet }
  }
}

// Each estimate is the rate of its own repaired line.
pub spec fn has_mended_rates(diagnosis: Diagnosis, tones: [Tone], profile: Profile) -> Bool {
  Diagnosis { rate_without_branch, rate_without_interference, rate_without_both, .. } = diagnosis
  now = diagnosis.loading.bits_per_second
  after_one_repair = max(rate_without_branch, rate_without_interference)
  repairs = stated_repairs(diagnosis, tones, profile)

  identical(diagnosis.interference, interference.survey(tones, profile).found)
    and interference.is_only_quieter(repairs.without_interference, tones)
    and is_estimate(rate_without_interference, repairs.without_interference, now, tones, profile)
    and (if diagnosis.branch is some(suggested) {
      fill_only_notches(repairs.gains, suggested, profile.tone_spacing_hz)
        and is_estimate(rate_without_branch, repairs.without_branch, now, tones, profile)
        and is_estimate(rate_without_both, repairs.without_both, after_one_repair, tones, profile)
    })
}

// The mended lines are those same lines, and each is given just when all that it removes was found.
pub spec fn has_mended_lines(examined: Examination, tones: [Tone], profile: Profile) -> Bool {
  Examination { diagnosis, mended } = examined
  has_branch = diagnosis.branch is not none
  has_interference = not diagnosis.interference.is_empty()
  repairs = stated_repairs(diagnosis, tones, profile)

  is_given_if(has_branch, mended.without_branch, repairs.without_branch)
    and is_given_if(has_interference, mended.without_interference, repairs.without_interference)
    and is_given_if(has_branch and has_interference, mended.without_both, repairs.without_both)
}

spec fn is_given_if(is_found: Bool, given: List<Tone>?, stated: [Tone]) -> Bool {
  if given is some(tones) { is_found and identical(tones, stated) } else { not is_found }
}

pub spec fn stated_list(tones: [Tone], mended: Mended) -> [List<Tone>] {
  [copy tones]
    + listed(mended.without_interference)
    + listed(mended.without_branch)
    + listed(mended.without_both)
}

spec fn listed(given: List<Tone>?) -> [List<Tone>] {
  if given is some(tones) { [tones] } else { [] }
}

// The present rate is that of the first line, and the estimate without both is that of the fastest.
pub spec fn has_rates_of_lines(
  diagnosis: Diagnosis,
  lines: [List<Tone>],
  tones: [Tone],
  profile: Profile,
) -> Bool {
  fastest = diagnosis.rate_without_both

  lines.size >= 1
    and identical(lines[0], tones)
    and (if diagnosis.branch is none and diagnosis.interference.is_empty() { lines.size == 1 })
    and loading.load(lines[0], profile).bits_per_second == diagnosis.loading.bits_per_second
    and every each in lines { loading.load(each, profile).bits_per_second <= fastest }
    and any each in lines { loading.load(each, profile).bits_per_second == fastest }
}

// The mended line is loaded within the limits of the caller's own tones. The estimate is the rate
// of that loading, unless the line was faster with less mended.
spec fn is_estimate(
  rate: Int,
  mended: [Tone],
  before: Int,
  tones: [Tone],
  profile: Profile,
) -> Bool {
  loaded = loading.load(mended, profile)
  loading.keeps_rules(loaded, tones, profile)
    and loading.wastes_nothing(loaded, mended, profile)
    and rate == max(loaded.bits_per_second, before)
}

// No tone loses anything, and one only gains if it's in a notch that agrees on the branch.
spec fn fill_only_notches(gains: [F64], suggested: Branch, tone_spacing_hz: F64) -> Bool {
  every tone, gain in gains {
    not gain < 0.0
      and (gain == 0.0
        or any notch in suggested.notches { is_in_notch(tone, notch, suggested, tone_spacing_hz) })
  }
}

spec fn is_in_notch(tone: Int, notch: Notch, suggested: Branch, tone_spacing_hz: F64) -> Bool {
  curve.hz_of(tone, tone_spacing_hz) is some(hz)
    and notch.low_hz <= hz <= notch.high_hz
    and (hz - notch.frequency_hz).abs() <= suggested.spacing_hz / 2
}
