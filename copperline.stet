// Works out what a broadband line can carry. These are the functions that Go calls.

import ./diagnosis { Diagnosis }
import ./line { Problem, Profile, Tone }
import ./loading { Loading }
import ./plans { PlanCheck }

// Puts bits on the tones where they cost the least power, until no more fit within the limits.
export fn load(tones: [Tone], profile: Profile) -> Loading fails Problem {
  claim succeeds == line.is_in_range(tones, profile)
  claim if fails Problem(problem) { line.has_problem(tones, profile, problem) }
  claim if succeeds { loading.keeps_rules(result, tones, profile) }
  claim if succeeds { loading.wastes_nothing(result, tones, profile) }

  if line.find_problem(tones, profile) is some(problem) { fail problem }
  loading.load(tones, profile)
}

// Loads a line, looks for a spare branch and for interference, and estimates its rate without them.
export fn diagnose(tones: [Tone], profile: Profile) -> Diagnosis fails Problem {
  claim succeeds == line.is_in_range(tones, profile)
  claim if fails Problem(problem) { line.has_problem(tones, profile, problem) }
  claim if succeeds { diagnosis.keeps_rules(result, tones, profile) }
  claim if succeeds { diagnosis.has_mended_rates(result, tones, profile) }
  claim if succeeds { identical(result, diagnosis.diagnose(tones, profile)) }
  claim if succeeds { result.rate_without_both <= loading.top_rate(tones, profile) }

  if line.find_problem(tones, profile) is some(problem) { fail problem }
  diagnosis.diagnose(tones, profile)
}

// Diagnoses a line, and says whether it can carry each plan. A plan is a rate in bits per second.
export fn check_plans(tones: [Tone], profile: Profile, rates: [Int]) -> PlanCheck fails Problem {
  claim succeeds == (line.is_in_range(tones, profile) and line.are_plans_in_range(rates))
  claim if fails Problem(problem) {
    line.has_problem(tones, profile, problem)
      or (line.is_in_range(tones, profile) and line.has_plan_problem(rates, problem))
  }

  claim if succeeds { plans.keeps_rules(result, tones, profile, rates) }

  if line.find_problem(tones, profile) is some(problem) { fail problem }
  if line.find_plan_problem(rates) is some(problem) { fail problem }
  plans.check(tones, profile, rates)
}

// Says in English what's wrong with the input.
export fn describe(problem: Problem) -> Text { "{problem}" }
