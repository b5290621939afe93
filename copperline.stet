// Works out what a broadband line can carry. These are the functions that Go calls.

import ./diagnosis { Diagnosis }
import ./line { Problem, Profile, Tone }
import ./loading { Loading }

// Puts bits on the tones where they cost the least power, until no more fit within the limits.
export fn load(tones: [Tone], profile: Profile) -> Loading fails Problem {
  claim succeeds == line.is_in_range(tones, profile)
  claim if fails Problem(problem) { line.has_problem(tones, profile, problem) }
  claim if succeeds { loading.keeps_rules(result, tones, profile) }
  claim if succeeds { loading.wastes_nothing(result, tones, profile) }

  if line.find_problem(tones, profile) is some(problem) { fail problem }
  loading.load(tones, profile)
}

// Loads a line, looks for a spare branch and for interference, and estimates its rate without them.
export fn diagnose(tones: [Tone], profile: Profile) -> Diagnosis fails Problem {
  claim succeeds == line.is_in_range(tones, profile)
  claim if fails Problem(problem) { line.has_problem(tones, profile, problem) }
  claim if succeeds { diagnosis.keeps_rules(result, tones, profile) }
  claim if succeeds { diagnosis.has_mended_rates(result, tones, profile) }
  claim if succeeds { result.rate_without_both <= loading.top_rate(tones, profile) }

  if line.find_problem(tones, profile) is some(problem) { fail problem }
  diagnosis.diagnose(tones, profile)
}

// Says in English what's wrong with the input.
export fn describe(problem: Problem) -> Text { "{problem}" }
