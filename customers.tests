// Whole answers from the exported calls, as a customer would be told them, for lines whose faults
// are hard to find. Some of the owner's lines are here. The rest are beside the code that they
// test, in branch.tests, copperline.tests, diagnosis.tests, plans.tests and the Go tests.

import ./copperline
import ./diagnosis { Diagnosis }
import ./line { Profile, Tone }
import ./plans { Verdict }
import ./samples {
  adsl, adsl_line, downstream, edges, gfast, gfast_line, linecheck_db, tone_at, unfading_db, vdsl,
  vdsl_line, with_broad_station, with_crosstalk, with_forbidden, with_noise, with_station,
  within_range,
}

fn answer(tones: [Tone], profile: Profile, plan: Int) -> (Diagnosis, Verdict) {
  checked = copperline.check_plans(tones, profile, [plan])
  (checked.diagnosis, checked.answers[0].verdict)
}

fn has_branch(found: Diagnosis, shortest: F64, longest: F64) -> Bool {
  found.branch is some(suggested) and shortest <= suggested.length_meters <= longest
}

test "a branch of 34 m is reported on G.fast" {
  (found, verdict) = answer(gfast_line(mhz => unfading_db(34.0, mhz)), gfast(), 300_000_000)
  expect found.loading.bits_per_second == 268_992_000
  expect 33 <= found.notches.size <= 35
  expect has_branch(found, 0.95 * 34.0, 1.05 * 34.0)
  expect 310_000_000 <= found.rate_without_branch <= 332_208_000
  expect verdict == :without_branch
}

test "a branch of 58 m is reported on G.fast, though its notches fade" {
  found = copperline.diagnose(gfast_line(mhz => linecheck_db(200.0, 58.0, mhz)), gfast())
  expect found.loading.bits_per_second == 624_720_000
  expect has_branch(found, 55.0, 62.0)
  expect 624_720_000 < found.rate_without_branch <= 728_496_000
}

test "a branch of 45 m is reported from G.fast's lowest 30 MHz" {
  tones = with_forbidden(gfast_line(mhz => linecheck_db(200.0, 45.0, mhz)), 580, 2047)
  found = copperline.diagnose(tones, gfast())
  expect found.loading.bits_per_second == 264_672_000
  expect has_branch(found, 43.0, 48.0)
  expect 264_672_000 < found.rate_without_branch <= 289_104_000
}

test "a loss that stops at 96 dB doesn't hide a branch" {
  tones = within_range(downstream(vdsl_line(mhz => linecheck_db(2200.0, 130.0, mhz))))
  (found, verdict) = answer(tones, vdsl(), 8_500_000)
  expect found.loading.bits_per_second == 7_540_000
  expect found.notches.size == 5 and has_branch(found, 135.0, 137.0)
  expect 8_700_000 <= found.rate_without_branch <= 9_452_000
  expect verdict == :without_branch

  forbidden = copperline.diagnose(with_forbidden(tones, 1206, 4095), vdsl())
  expect found.notches == forbidden.notches and found.branch == forbidden.branch
}

test "a loss that's just under 96 dB is a measurement" {
  exact = downstream(vdsl_line(mhz => linecheck_db(2200.0, 130.0, mhz)))
  expect copperline.load(exact, vdsl()).bits_per_second == 7_540_000

  under = copperline.diagnose(within_range(exact, top_db: 95.9), vdsl())
  expect under.loading.bits_per_second == 7_540_000
  expect under.notches.size == 2 and under.branch is none

  at_top = copperline.diagnose(within_range(exact), vdsl())
  expect at_top.notches.size == 5 and at_top.branch is not none
  expect at_top.rate_without_branch == 8_800_000
}

test "a loss that stops at 96 dB makes no notch on a sound line" {
  tones = within_range(downstream(vdsl_line(mhz => linecheck_db(3400.0, 0.0, mhz))))
  found = copperline.diagnose(tones, vdsl())
  expect found.notches == []
  expect found.loading.bits_per_second == 3_016_000
  expect (found.rate_without_branch, found.rate_without_interference, found.rate_without_both)
    == (3_016_000, 3_016_000, 3_016_000)
}

test "a hundred narrow bands are reported, and not the humps of the crosstalk under them" {
  var tones = gfast_line(mhz => linecheck_db(180.0, 20.0, mhz))
  tones = with_crosstalk(tones, mhz => -135.0 + 20.0 * mhz.log10(), gfast())
  laid = List.filled_by(100, n => (51 + 20 * n, 58 + 20 * n))
  for (first, last) in laid { tones = with_noise(tones, first, last, 13.0) }

  (found, verdict) = answer(tones, gfast(), 430_000_000)
  expect found.loading.bits_per_second == 270_288_000
  expect found.interference.size == 100
  expect edges(found.interference, gfast()) == laid
  expect F64(found.rate_without_interference).is_near(389_280_000.0, 3_892_800.0)
  expect verdict == :out_of_reach
}

fn adsl_cable() -> List<Tone> { adsl_line(mhz => linecheck_db(2500.0, 0.0, mhz)) }

test "a strong radio station is reported to its edges, and a stronger one is reported too" {
  (height_db, now, firsts, lasts, least) = each(
    (40.0, 14_092_000, (146, 171), (251, 276), 15_250_000),
    (42.0, 13_724_000, (129, 160), (262, 293), 15_150_000),
    (50.0, 11_548_000, (33, 211), (211, 511), 12_500_000),
  )

  tones = with_station(adsl_cable(), 211.0, height_db)
  (found, verdict) = answer(tones, adsl(), 15_000_000)
  expect found.loading.bits_per_second == now
  expect found.interference.size == 1

  (first, last) = edges(found.interference, adsl())[0]
  expect firsts.0 <= first <= firsts.1 and lasts.0 <= last <= lasts.1 and last - first < 128
  expect found.interference[0].peak_hz == 909_938
  expect least <= found.rate_without_interference <= 15_668_000
  if height_db == 42.0 { expect verdict == :without_interference }
}

// Returns the present rate, the edges of each finding, and the estimate without them.
fn interference_answer(found: Diagnosis) -> (Int, List<(Int, Int)>, Int) {
  (
    found.loading.bits_per_second,
    edges(found.interference, adsl()),
    found.rate_without_interference,
  )
}

test "two stations that are far apart are two findings" {
  tones = with_station(with_station(adsl_cable(), 150.0, 36.0), 330.0, 30.0)
  expect interference_answer(copperline.diagnose(tones, adsl()))
    == (14_172_000, [(119, 180), (315, 345)], 15_608_000)
}

test "two stations whose skirts meet are one finding, with the louder one's peak" {
  tones = with_station(with_station(adsl_cable(), 200.0, 36.0), 240.0, 30.0)
  found = copperline.diagnose(tones, adsl())
  expect interference_answer(found) == (14_128_000, [(175, 255)], 15_296_000)
  expect tone_at(found.interference[0].peak_hz, adsl()) == 200
}

test "a station and a band are listed in order of frequency" {
  tones = with_noise(with_station(adsl_cable(), 211.0, 36.0), 300, 319, 20.0)
  expect interference_answer(copperline.diagnose(tones, adsl()))
    == (14_236_000, [(180, 242), (300, 319)], 15_636_000)
}

test "a very strong station is reported on its loudest 128 tones" {
  found = copperline.diagnose(with_station(adsl_cable(), 211.0, 50.0), adsl())
  expect interference_answer(found) == (11_548_000, [(147, 274)], 13_648_000)
  expect tone_at(found.interference[0].peak_hz, adsl()) == 211
  expect found.interference[0].rise_db.to_fixed(1) == "44.5"
}

test "a very strong station is reported with 15 of its own tones forbidden, but not with 17" {
  tones = with_station(adsl_cable(), 211.0, 50.0)
  found = copperline.diagnose(with_forbidden(tones, 204, 218), adsl())
  expect interference_answer(found) == (11_544_000, [(147, 274)], 12_776_000)
  expect tone_at(found.interference[0].peak_hz, adsl()) == 203

  expect interference_answer(copperline.diagnose(with_forbidden(tones, 203, 219), adsl()))
    == (11_540_000, [], 11_540_000)
}

test "a broad station is reported until it's wider than 128 tones" {
  weak = copperline.diagnose(with_broad_station(adsl_cable(), 211.0, 30.0), adsl())
  expect interference_answer(weak) == (14_640_000, [(185, 240)], 15_468_000)

  strong = copperline.diagnose(with_broad_station(adsl_cable(), 211.0, 40.0), adsl())
  expect interference_answer(strong) == (12_788_000, [], 12_788_000)
  expect strong.notches == [] and strong.branch is none
  expect (strong.rate_without_branch, strong.rate_without_both) == (12_788_000, 12_788_000)
}
