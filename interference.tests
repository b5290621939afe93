import ./samples {
  cable, downstream, silence, vdsl, with_background, with_crosstalk, with_jitter, with_noise,
  with_notch,
}

fn found_in(tones: [Tone]) -> List<Interference> { survey(tones, vdsl()).found }

expect found_in(cable(500.0)[..each(0, 33, 34, 35)]).is_empty()

test "a radio station is found with its skirts, and removed" {
  tones = with_noise(with_noise(cable(500.0), 200, 208, 5.0), 204, 204, 20.0)
  surveyed = survey(tones, vdsl())
  expect surveyed.found
    == [Interference { low_hz: 862_500, high_hz: 897_000, peak_hz: 879_750, rise_db: 25.0 }]

  expect surveyed.quiet_tones == cable(500.0)
}

test "a peak has to be 10 dB high" {
  weak = with_noise(cable(500.0), 200, 208, 9.5)
  expect found_in(weak).is_empty()
  expect survey(weak, vdsl()).quiet_tones == weak
  expect found_in(with_noise(cable(500.0), 200, 208, 10.0)).size == 1
}

test "wide noise is the background" {
  expect found_in(with_noise(cable(500.0), 1000, 1127, 20.0)).size == 1
  expect found_in(with_noise(cable(500.0), 1000, 1128, 20.0)).is_empty()
}

test "noise that slopes, steps or jitters isn't interference" {
  var tones = with_noise(with_jitter(cable(500.0), 1.5, 1), 1206, 1971, 25.0)
  for i in 33..233 { tones[i].noise_dbm_per_hz += F64(233 - i) / 5.0 }
  expect found_in(tones).is_empty()
  expect found_in(downstream(tones)).is_empty()
}

test "noise on forbidden tones costs nothing, and isn't reported" {
  expect found_in(downstream(with_noise(cable(500.0), 1000, 1010, 30.0))).is_empty()
}

test "noise on each side of a forbidden band is two findings" {
  found = found_in(downstream(with_noise(cable(500.0), 860, 1210, 30.0)))
  expect found.map(each => (each.low_hz, each.high_hz))
    == [(3_708_750, 3_747_563), (5_200_875, 5_218_125)]
}

test "a notch that only the signal has isn't interference, even among crosstalk" {
  crosstalk =
    with_crosstalk(with_background(cable(500.0), _ => silence), mhz => -105.0 + 20.0 * mhz.log10())
  expect found_in(with_notch(crosstalk, each(100, 1000), each(8, 20, 60), 20.0)) == []
}
