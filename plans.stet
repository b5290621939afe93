// Says which plans a line can carry, now or after repairs.

import ./diagnosis { Diagnosis, Examination }
import ./line { Profile, Tone }
import ./loading { Loading }
import ./margins

// What it takes for a line to reach a plan.
pub type Verdict =
  | now
  | either
  | without_branch
  | without_interference
  | without_both
  | out_of_reach

pub data Answer {
  verdict: Verdict,
  // How far the margin could rise with the plan still reached, in tenths of a dB. A shortfall is
  // below 0, and there's no figure if even the lowest margin doesn't make it up.
  spare_tenths: Int?,
  // The same for the estimate without both.
  spare_tenths_after_repairs: Int?,
  // Carries the plan, and is only given if the verdict is `now`. It takes the least power unless
  // the profile skips counts of bits, when it may have extra bits and take more.
  loading: Loading?,
}

// There's an answer for each plan, in the order given.
pub data PlanCheck { diagnosis: Diagnosis, answers: List<Answer> }

pub fn check(tones: [Tone], profile: Profile, rates: [Int]) -> PlanCheck {
  proved require line.is_in_range(tones, profile), line.are_plans_in_range(rates)

  claim keeps_rules(result, tones, profile, rates)

  Examination { diagnosis: found, mended } = diagnosis.examine(tones, profile)
  lines = diagnosis.all_lines(tones, mended)
  answers = rates.map(rate => answer_for(rate, found, lines, tones, profile))
  PlanCheck { diagnosis: found, answers }
}

// The lines are the caller's, and then each mended one.
fn answer_for(
  rate: Int,
  found: Diagnosis,
  lines: [List<Tone>],
  tones: [Tone],
  profile: Profile,
) -> Answer {
  proved require line.is_in_range(tones, profile), rate >= 1
  proved require diagnosis.keeps_rules(found, tones, profile)
  proved require diagnosis.has_rates_of_lines(found, lines, tones, profile)

  claim is_right(result, rate, found, lines, tones, profile)

  verdict = verdict_for(rate, found)
  spare_tenths = margins.spare(lines[..1], profile, rate)
  Answer {
    verdict,
    spare_tenths,
    spare_tenths_after_repairs: margins.spare(lines, profile, rate, at_least: spare_tenths),
    loading: if verdict is :now { loading.trim(found.loading, tones, profile, rate) } else { none },
  }
}

fn verdict_for(rate: Int, found: Diagnosis) -> Verdict {
  first_verdict(
    found.loading.bits_per_second >= rate,
    found.rate_without_branch >= rate,
    found.rate_without_interference >= rate,
    found.rate_without_both >= rate,
  )
}

// Each column says whether that rate reaches the plan.
table first_verdict(now: Bool, no_branch: Bool, no_interference: Bool, neither: Bool) -> Verdict {
  true | _    | _    | _    => :now
  _    | true | true | _    => :either
  _    | true | _    | _    => :without_branch
  _    | _    | true | _    => :without_interference
  _    | _    | _    | true => :without_both
  _    | _    | _    | _    => :out_of_reach
}

// The diagnosis is the line's own, and each answer keeps rules 11 and 12 in NOTES.md.
pub spec fn keeps_rules(checked: PlanCheck, tones: [Tone], profile: Profile, rates: [Int]) -> Bool {
  require line.is_in_range(tones, profile)

  examined = diagnosis.examine(tones, profile)
  lines = diagnosis.stated_list(tones, examined.mended)

  identical(checked.diagnosis, examined.diagnosis)
    and identical(checked.diagnosis, diagnosis.diagnose(tones, profile))
    and diagnosis.has_mended_lines(examined, tones, profile)
    and checked.answers.size == rates.size
    and every i, answer in checked.answers {
      is_right(answer, rates[i], examined.diagnosis, lines, tones, profile)
    }
}

// It's opaque so that the proof about the list doesn't look inside each answer.
spec fn is_right(
  answer: Answer,
  rate: Int,
  found: Diagnosis,
  lines: [List<Tone>],
  tones: [Tone],
  profile: Profile,
) -> Bool {
  opaque

  has_right_verdict(answer, rate, found)
    and has_right_loading(answer, rate, found, tones, profile)
    and has_right_margins(answer, rate, found, lines, tones, profile)
}

// Each verdict is given for just the rates in its own range.
spec fn has_right_verdict(answer: Answer, rate: Int, found: Diagnosis) -> Bool {
  now = found.loading.bits_per_second
  (no_branch, no_interference) = (found.rate_without_branch, found.rate_without_interference)
  after_one_repair = max(now, max(no_branch, no_interference))

  match answer.verdict {
    :now => rate <= now
    :either => now < rate <= min(no_branch, no_interference)
    :without_branch => max(now, no_interference) < rate <= no_branch
    :without_interference => max(now, no_branch) < rate <= no_interference
    :without_both => after_one_repair < rate <= found.rate_without_both
    :out_of_reach => after_one_repair < rate and found.rate_without_both < rate
  }
}

spec fn has_right_loading(
  answer: Answer,
  rate: Int,
  found: Diagnosis,
  tones: [Tone],
  profile: Profile,
) -> Bool {
  (answer.loading is not none) == (answer.verdict is :now)
    and (if answer.loading is some(trimmed) {
      loading.keeps_rules(trimmed, tones, profile)
        and loading.carries_cheaply(trimmed, tones, profile, rate)
        and trimmed.total_femtowatts <= found.loading.total_femtowatts
    })
}

spec fn has_right_margins(
  answer: Answer,
  rate: Int,
  found: Diagnosis,
  lines: [List<Tone>],
  tones: [Tone],
  profile: Profile,
) -> Bool {
  (first, repaired) = (answer.spare_tenths, answer.spare_tenths_after_repairs)

  lines.size >= 1
    and identical(lines[0], tones)
    and margins.is_figure(first, lines[..1], profile, rate)
    and margins.is_figure(repaired, lines, profile, rate)
    and (first is some(tenths) and tenths >= 0) == (answer.verdict is :now)
    and (repaired is some(tenths) and tenths >= 0) == (answer.verdict is not :out_of_reach)
    and (if first is some(tenths) { repaired is some(more) and more >= tenths })
    and (if found.branch is none and found.interference.is_empty() { repaired == first })
}
