// Finds what's slowing a line, and estimates its rate without that.

part proofs/diagnosis

import ./branch { Branch }
import ./curve { Curve }
import ./interference { Interference }
import ./line { Profile, Tone }
import ./loading { Loading }
import ./notches { Notch }
import ./reading_errors
import ./sharing

pub data Diagnosis {
  // The line as it is.
  loading: Loading,
  // Every notch, whether or not a branch explains it.
  notches: List<Notch>,
  branch: Branch?,
  interference: List<Interference>,
  // Estimates in bits per second, under the same limits.
  rate_without_branch: Int,
  rate_without_interference: Int,
  rate_without_both: Int,
}

// `lines` has the caller's line and each mended one, with the most mended last. The estimate
// without both is the rate of the fastest, and they're the same lines at any margin.
pub data Examination { diagnosis: Diagnosis, lines: List<List<Tone>> }

pub fn diagnose(tones: [Tone], profile: Profile) -> Diagnosis {
  proved require line.is_in_range(tones, profile)

  claim keeps_rules(result, tones, profile)
  claim has_mended_rates(result, tones, profile)
  claim has_findings(result, tones, profile)
  claim result.rate_without_both <= loading.top_rate(tones, profile)

  examine(tones, profile).diagnosis
}

pub fn examine(tones: [Tone], profile: Profile) -> Examination {
  proved require line.is_in_range(tones, profile)

  claim keeps_rules(result.diagnosis, tones, profile)
  claim has_mended_rates(result.diagnosis, tones, profile)
  claim has_findings(result.diagnosis, tones, profile)
  claim has_mended_lines(result, tones, profile)
  claim has_rates_of_lines(result, tones, profile)

  loaded = loading.load(tones, profile)
  ripple = notches.ripple(tones, profile)
  all_notches = notches.find(ripple)
  spare = branch.find(all_notches, ripple)
  survey = interference.survey(tones, profile)

  prove loading.differ_only_in_readings(survey.quiet_tones, tones)
  now = loaded.bits_per_second
  var lines: List<List<Tone>> = [copy tones], quiet = now
  if not survey.found.is_empty() {
    quiet = estimate(survey.quiet_tones, profile, now, edit lines)
  }

  var without_branch = now, without_both = quiet
  if spare is some(found) {
    gains = gains_without(found, ripple, tones, survey.quiet_tones)
    without_branch = estimate(with_less_loss(tones, gains), profile, now, edit lines)
    without_both = if survey.found.is_empty() {
      without_branch
    } else {
      both = with_less_loss(survey.quiet_tones, gains)
      prove loading.differ_only_in_readings(both, tones)
      estimate(both, profile, max(without_branch, quiet), edit lines)
    }
  }

  diagnosis = Diagnosis {
    loading: loaded,
    notches: all_notches,
    branch: spare,
    interference: survey.found,
    rate_without_branch: without_branch,
    rate_without_interference: quiet,
    rate_without_both: without_both,
  }

  Examination { diagnosis, lines }
}

// A mended line can still carry the loading that it had before. That matters where some counts of
// bits aren't allowed, since the loader may then end a bit or so short of the best. The mended
// line is added to `lines`.
fn estimate(
  take mended: List<Tone>,
  profile: Profile,
  rate_before: Int,
  edit lines: List<List<Tone>>,
) -> Int {
  rate = loading.load(mended, profile).bits_per_second
  lines.push(mended)
  max(rate, rate_before)
}

// Returns the decibels that each tone would gain if the branch's notches were level with their
// sides. Crosstalk that comes down the line has the same notches as the signal, and would come back
// with it, so its dip is taken off the gain.
fn gains_without(spare: Branch, ripple: Curve, tones: [Tone], quiet_tones: [Tone]) -> List<F64> {
  claim result.size == tones.size
  claim if ripple.is_in_order() { fill_only_notches(result, spare, ripple.tone_spacing_hz) }

  // The noise is compared with the ripple, so it has the same gaps.
  var noise = curve
    .of(
      quiet_tones,
      ripple.tone_spacing_hz,
      tone => tone.measured_loss_db().map(_ => tone.noise_dbm_per_hz),
    )
    .without_spikes(reading_errors.max_spike_tones)

  // What's under interference is a guess, and can't show whether the noise has a notch.
  noise.points.retain(point => quiet_tones[point.tone] == tones[point.tone])

  var gains = List.filled(tones.size, 0.0)
  for notch in spare.notches {
    low_hz = max(notch.low_hz, notch.frequency_hz - spare.spacing_hz / 2)
    high_hz = min(notch.high_hz, notch.frequency_hz + spare.spacing_hz / 2)
    share = sharing.share_at(notch, spare.spacing_hz, ripple, noise)
    for extra_loss in ripple.above_chord(ripple.between(low_hz, high_hz)) {
      invariant if ripple.is_in_order() { fill_only_notches(gains, spare, ripple.tone_spacing_hz) }

      gain = extra_loss.db - sharing.dip_db(share, extra_loss.db)
      gains[extra_loss.tone] = max(gains[extra_loss.tone], gain)
    }
  }

  gains
}

fn with_less_loss(tones: [Tone], gains: [F64]) -> List<Tone> {
  claim loading.differ_only_in_readings(result, tones)
  claim result.size == tones.size and every i, tone in tones {
    identical(result[i], Tone { ..tone, loss_db: tone.loss_db - gains[i] })
  }

  List.filled_by(tones.size, i => Tone { ..tones[i], loss_db: tones[i].loss_db - gains[i] })
}

// The loading keeps its own rules, and the rest are the sixth and seventh in NOTES.md.
pub spec fn keeps_rules(diagnosis: Diagnosis, tones: [Tone], profile: Profile) -> Bool {
  now = diagnosis.loading.bits_per_second

  loading.keeps_rules(diagnosis.loading, tones, profile)
    and loading.wastes_nothing(diagnosis.loading, tones, profile)
    and (if diagnosis.branch is some(spare) { branch.is_agreed(spare, diagnosis.notches) })
    and (if branch.has_clear_branch(diagnosis.notches) { diagnosis.branch is not none })
    and now <= diagnosis.rate_without_branch <= diagnosis.rate_without_both
    and now <= diagnosis.rate_without_interference <= diagnosis.rate_without_both
    and (if diagnosis.branch is none {
      diagnosis.rate_without_branch == now
        and diagnosis.rate_without_both == diagnosis.rate_without_interference
    })
    and (if diagnosis.interference.is_empty() {
      diagnosis.rate_without_interference == now
        and diagnosis.rate_without_both == diagnosis.rate_without_branch
    })
}

// The findings are those of the line's own readings.
spec fn has_findings(diagnosis: Diagnosis, tones: [Tone], profile: Profile) -> Bool {
  ripple = notches.ripple(tones, profile)

  notches.ripple(tones, profile) returns _
    and interference.survey(tones, profile) returns _
    and identical(diagnosis.notches, notches.find(ripple))
    and identical(diagnosis.branch, branch.find(diagnosis.notches, ripple))
    and identical(diagnosis.interference, interference.survey(tones, profile).found)
}

// Says which line each estimate is the rate of. Without the interference only the noise differs
// from the caller's, and without the branch only the loss in its notches.
pub spec fn has_mended_rates(diagnosis: Diagnosis, tones: [Tone], profile: Profile) -> Bool {
  now = diagnosis.loading.bits_per_second
  (level_rate, quiet_rate) = (diagnosis.rate_without_branch, diagnosis.rate_without_interference)
  survey = interference.survey(tones, profile)
  quiet = survey.quiet_tones

  identical(diagnosis.interference, survey.found)
    and interference.is_only_quieter(quiet, tones)
    and is_estimate(quiet_rate, quiet, now, tones, profile)
    and (if diagnosis.branch is some(spare) {
      gains = gains_without(spare, notches.ripple(tones, profile), tones, quiet)
      (level, both) = (with_less_loss(tones, gains), with_less_loss(quiet, gains))

      fill_only_notches(gains, spare, profile.tone_spacing_hz)
        and is_estimate(level_rate, level, now, tones, profile)
        and is_estimate(
          diagnosis.rate_without_both,
          both,
          max(level_rate, quiet_rate),
          tones,
          profile,
        )
    })
}

// The lines are the caller's, and then those of has_mended_rates for what was found.
pub spec fn has_mended_lines(examined: Examination, tones: [Tone], profile: Profile) -> Bool {
  Examination { diagnosis, lines } = examined
  quiet = interference.survey(tones, profile).quiet_tones
  count = if diagnosis.interference.is_empty() { 1 } else { 2 }

  lines.size == (if diagnosis.branch is none { count } else { 2 * count })
    and identical(lines[0], tones)
    and (if count == 2 { identical(lines[1], quiet) })
    and (if diagnosis.branch is some(spare) {
      gains = gains_without(spare, notches.ripple(tones, profile), tones, quiet)
      identical(lines[count], with_less_loss(tones, gains))
        and (if count == 2 { identical(lines[3], with_less_loss(quiet, gains)) })
    })
}

// The present rate is that of the first line, and the estimate without both is that of the fastest.
pub spec fn has_rates_of_lines(examined: Examination, tones: [Tone], profile: Profile) -> Bool {
  Examination { diagnosis, lines } = examined
  fastest = diagnosis.rate_without_both

  lines.size >= 1
    and identical(lines[0], tones)
    and (if diagnosis.branch is none and diagnosis.interference.is_empty() { lines.size == 1 })
    and loading.load(lines[0], profile).bits_per_second == diagnosis.loading.bits_per_second
    and every each in lines { loading.load(each, profile).bits_per_second <= fastest }
    and any each in lines { loading.load(each, profile).bits_per_second == fastest }
}

// The mended line is loaded within the limits of the caller's own tones. The estimate is the rate
// of that loading, unless the line was faster with less mended.
spec fn is_estimate(
  rate: Int,
  mended: [Tone],
  before: Int,
  tones: [Tone],
  profile: Profile,
) -> Bool {
  loaded = loading.load(mended, profile)
  loading.keeps_rules(loaded, tones, profile)
    and loading.wastes_nothing(loaded, mended, profile)
    and rate == max(loaded.bits_per_second, before)
}

// No tone loses anything, and one only gains if it's in a notch that agrees on the branch.
spec fn fill_only_notches(gains: [F64], spare: Branch, tone_spacing_hz: F64) -> Bool {
  every tone, gain in gains {
    not gain < 0.0
      and (gain == 0.0
        or any notch in spare.notches { is_in_notch(tone, notch, spare, tone_spacing_hz) })
  }
}

spec fn is_in_notch(tone: Int, notch: Notch, spare: Branch, tone_spacing_hz: F64) -> Bool {
  curve.hz_of(tone, tone_spacing_hz) is some(hz)
    and notch.low_hz <= hz <= notch.high_hz
    and (hz - notch.frequency_hz).abs() <= spare.spacing_hz / 2
}
