// Why a clear branch is never missed. Some spacing that's tried is just below the true one, and
// its first three places have the same notches.

part of branch

spec fn first_three_agree(found: [Notch], spacing_hz: Int) -> Bool {
  spacing_hz > 0
    and found.size >= 3
    and every place in 0..3 { is_at(found[place], place, spacing_hz) }
}

spec fn is_at(notch: Notch, place: Int, spacing_hz: Int) -> Bool {
  spacing_hz > 0
    and notch.frequency_hz / spacing_hz == place
    and 4 * spacing_hz <= 10 * (notch.frequency_hz % spacing_hz) <= 6 * spacing_hz
    and 30 * notch.width_hz >= spacing_hz
}

proof fn tried_closely_enough(found: [Notch], tried_hz: Int) {
  claim every true_hz: Int {
    if begin_with_three(found, true_hz)
        and tried_hz <= true_hz < tried_hz + tried_hz / search_fineness {
      first_three_agree(found, tried_hz)
    }
  }
}
