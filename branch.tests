import random
import ./line { Profile, Tone }
import ./samples {
  downstream, gfast, gfast_line, linecheck_db, textbook_cable, unfading_db, vdsl, with_jitter,
  with_normal_errors, with_notch, with_rough_part, with_textbook_branch,
}

fn branch_of(tones: [Tone], profile: Profile = vdsl()) -> Branch? {
  ripple = notches.ripple(tones, profile)
  find(notches.find(ripple), ripple)
}

fn notched(middles: [Int], reach: Int = 40) -> List<Tone> {
  var tones = textbook_cable(300.0)
  for middle in middles { tones = with_notch(tones, middle, reach, 10.0) }
  tones
}

fn agreeing(middles: [Int]) -> Int { branch_of(notched(middles))?.notches.size else 0 }

test "it takes three notches" {
  expect agreeing([]) == 0
  expect agreeing([200]) == 0
  expect agreeing([200, 600]) == 0
  expect agreeing([200, 600, 1000]) == 3
}

test "the spacing gives the length" {
  branch = branch_of(notched([200, 600, 1000, 1400])) else panic("expected a branch")
  expect F64(branch.spacing_hz).is_near(400.0 * 4312.5, 4000.0)
  expect branch.length_meters.is_near(58.0, 0.2)
}

test "notches that are uneven, or begin in the wrong place, aren't a branch" {
  expect agreeing([200, 700, 1000]) == 0
  expect agreeing([400, 800, 1200, 1600]) == 0
}

test "a stray among the notches is left out, and has to be made up for by another" {
  expect agreeing([200, 600, 1000, 3333]) == 3
  expect agreeing([200, 430, 600, 1000]) == 0
  expect agreeing([200, 430, 600, 1000, 1400]) == 4
}

test "notches at random places seldom agree" {
  var rng = random.new(1), mistakes = 0
  for _ in 0..100 {
    if agreeing(List.filled_by(8, _ => 100 + rng.below(3900))) > 0 { mistakes += 1 }
  }

  expect mistakes <= 6
}

test "a notch that's missing has to be made up for by another" {
  expect agreeing([200, 600, 1400]) == 0
  expect agreeing([200, 600, 1400, 1800]) == 4
}

test "a notch in a forbidden band isn't missing" {
  branch = branch_of(downstream(notched([200, 600, 1400]))) else panic("expected a branch")
  expect branch.length_meters.is_near(58.0, 0.2)
}

test "the narrow marks of an interferer's odd harmonics aren't a branch" {
  expect branch_of(notched([400, 1200, 2000, 2800], reach: 12)) is none
}

fn notch_at(frequency_hz: Int, width_hz: Int) -> Notch {
  Notch { frequency_hz, width_hz, depth_db: 10.0, low_hz: 0, high_hz: 2 * frequency_hz }
}

test "a notch agrees if it's within a tenth of the spacing, and a thirtieth of it wide" {
  expect agrees(notch_at(each(4_200_000, 4_800_000), 100_000), 3_000_000)
  expect not agrees(notch_at(each(4_199_999, 4_800_001), 100_000), 3_000_000)
  expect not agrees(notch_at(4_500_000, 99_999), 3_000_000)
}

test "a spacing of 150 kHz is the least that's tried" {
  measured = notches.ripple(textbook_cable(300.0), vdsl())
  for (spacing_hz, is_found) in [(150_000, true), (140_000, false)] {
    three = List.filled_by(3, place => notch_at(place * spacing_hz + spacing_hz / 2, 30_000))
    expect (find(three, measured) is not none) == is_found
  }
}

test "two missing notches in a row can be made up for, but three can't" {
  expect agreeing([1000, 1400, 1800, 2200, 2600]) == 5
  expect agreeing([1400, 1800, 2200, 2600, 3000, 3400, 3800]) == 0
}

test "a branch's length is found, from the whole spectrum" {
  meters = each(20.0, 27.0, 35.0, 50.0, 75.0, 100.0, 150.0)
  tones = with_jitter(with_textbook_branch(textbook_cable(each(100.0, 1000.0)), meters), 0.3, 7)
  branch = branch_of(tones) else panic("expected a branch")
  expect branch.length_meters.is_near(meters, 0.15 * meters)
}

test "a branch's length is found, from the downstream bands" {
  meters = each(40.0, 50.0, 75.0, 100.0, 150.0)
  tones = with_jitter(with_textbook_branch(textbook_cable(500.0), meters), 0.3, 7, each(1, 8))
  branch = branch_of(downstream(tones)) else panic("expected a branch")
  expect branch.length_meters.is_near(meters, 0.15 * meters)
}

// This is the range that README.md gives.
test "branches of every length from 20 to 240 m are found, from the downstream bands" {
  sound = with_jitter(textbook_cable(500.0), each(0.0, 0.2), 7, 8)
  for whole_meters in 20..=240 {
    meters = F64(whole_meters)
    branch = branch_of(downstream(with_textbook_branch(sound, meters)))

    // These have all but two of their notches in the upstream bands.
    if whole_meters is 28 | 29 {
      expect branch is none
    } else {
      expect branch is some(found) and found.length_meters.is_near(meters, 0.1 * meters)
    }
  }
}

expect branch_of(downstream(with_textbook_branch(textbook_cable(500.0), each(250.0, 260.0))))
  is not none

test "branches of every length from 5 to 90 m are found on G.fast, whether or not they fade" {
  for whole_meters in 5..=90 {
    meters = F64(whole_meters)
    unfading = branch_of(gfast_line(mhz => unfading_db(meters, mhz)), gfast())
    expect unfading is some(found) and found.length_meters.is_near(meters, 0.05 * meters)

    fading = branch_of(gfast_line(mhz => linecheck_db(200.0, meters, mhz)), gfast())
    expect fading is some(found) and found.length_meters.is_near(meters, 0.05 * meters)
  }
}

// Whoever is told of a fault may pay an engineer to look for it.
test "a sound line isn't called faulty, however roughly it's measured" {
  jitter = each(0.5, 1.0, 2.0, 5.0)
  group = each(1, 8)
  for seed in 0..10 {
    tones = with_jitter(textbook_cable(500.0), jitter, u64(seed), group)
    expect branch_of(tones) is none
    expect branch_of(downstream(tones)) is none
  }
}

test "a sound line isn't called faulty if only its lowest band is measured roughly" {
  for seed in 0..20 {
    tones = with_rough_part(textbook_cable(500.0), 33, 869, 1.5, u64(seed), 8)
    expect branch_of(downstream(tones)) is none
  }
}

test "at most 3 in 100 sound G.fast lines get a branch from errors on their lowest tones" {
  (db, group) = (each(1.0, 2.0), each(1, 4, 8))
  sound = gfast_line(mhz => linecheck_db(100.0, 0.0, mhz))
  var rng = random.new(1), mistakes = 0
  for _ in 0..100 {
    tones = with_normal_errors(sound, 40, 599, db, edit rng, group)
    if branch_of(tones, gfast()) is not none { mistakes += 1 }
  }

  expect mistakes <= 3
}

// A backend may draw straight lines between the readings of its groups.
test "a sound G.fast line is seldom called faulty for errors that glide from group to group" {
  (last, db) = each((250, 2.0), (599, 1.0), (599, 2.0), (1100, 1.5))
  sound = gfast_line(mhz => linecheck_db(100.0, 0.0, mhz))
  var rng = random.new(1), mistakes = 0
  for _ in 0..100 {
    errors = List.filled_by(last / 8 + 2, _ => db * rng.normal())
    var tones = copy sound
    for i in 40..=last {
      tones[i].loss_db += errors[i / 8] + (errors[i / 8 + 1] - errors[i / 8]) * F64(i % 8) / 8.0
    }

    if branch_of(tones, gfast()) is not none { mistakes += 1 }
  }

  expect mistakes <= 3
}

test "a sound G.fast line is seldom called faulty for errors on only 60 tones" {
  sound = gfast_line(mhz => linecheck_db(100.0, 0.0, mhz))
  var rng = random.new(1), mistakes = 0
  for _ in 0..500 {
    tones = with_normal_errors(sound, 40, 99, 2.0, edit rng, 4)
    if branch_of(tones, gfast()) is not none { mistakes += 1 }
  }

  expect mistakes <= 15
}

// Suggesting nothing would pass the tests above.
test "errors on G.fast's highest tones don't hide a branch" {
  meters = each(10.0, 34.0, 90.0)
  tones = with_rough_part(gfast_line(mhz => unfading_db(meters, mhz)), 1500, 2047, 2.0, 1, 4)
  expect branch_of(tones, gfast()) is some(found)
    and found.length_meters.is_near(meters, 0.05 * meters)
}

test "a branch is found among close or steep notches that are read in groups" {
  meters = each(20.0, 100.0, 200.0, 270.0)
  exact = with_textbook_branch(textbook_cable(500.0), meters)
  tones = List.filled_by(exact.size, i => Tone { ..exact[i], loss_db: exact[i - i % 8].loss_db })
  expect branch_of(tones) is some(found) and found.length_meters.is_near(meters, 0.1 * meters)
}
