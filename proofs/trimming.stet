// Why giving up the dearest bit leaves the cheapest loading of its size. A cheaper one would have
// some tone with fewer bits than ours had. One more bit there costs no more than the one that we
// gave up, and that would make a loading that was cheaper than ours was before.

part of allocation

spec fn allowed_below(allowed: [Int], bits: Int) -> Int {
  decreases bits
  claim result >= 0 and (result == 0 or (result < bits and allowed.has(result)))
  claim every count in result + 1..bits { not allowed.has(count) }

  if bits <= 1 {
    0
  } else if allowed.has(bits - 1) {
    bits - 1
  } else {
    allowed_below(allowed, bits - 1)
  }
}

// Each step from `from` on has been given up, or would take more bits than are extra.
spec fn are_settled(steps: [Step], from: Int, allowed: [Int], bits: [Bits], extra: Int) -> Bool {
  every at in max(from, 0)..steps.size {
    step = steps[at]
    step.tone < bits.size
      and not step.bits <= bits[step.tone] <= allowed_below(allowed, step.bits) + extra
  }
}

proof fn ends_low(channels: [Channel], allowed: [Int], steps: [Step], bits: [Bits], needed: Int) {
  require bits.size == channels.size, are_complete(steps, channels, allowed, channels.size)
  require every tone, channel in channels { can_carry(channel, allowed, bits[tone]) }
  require 0 <= needed <= bits.sum(), are_settled(steps, 0, allowed, bits, bits.sum() - needed)

  claim is_as_low_as_can_be(allowed, bits, needed)
  claim if skips_no_count(allowed) { bits.sum() == needed }
}

// Finds a tone on which `theirs` has fewer bits, among the first `count`.
spec fn lower_tone(ours: [Bits], theirs: [Bits], count: Int) -> Int {
  decreases count
  require 0 <= count <= ours.size, ours.size == theirs.size

  claim if theirs[..count].sum() < ours[..count].sum() {
    0 <= result < count and theirs[result] < ours[result]
  }

  if count == 0 or theirs[count - 1] < ours[count - 1] {
    count - 1
  } else {
    lower_tone(ours, theirs, count - 1)
  }
}

// A loading with one bit fewer than a cheapest one saves at most the cost of that one's dearest
// bit.
proof fn saves_one_bit(
  channels: [Channel],
  allowed: [Int],
  ours: [Bits],
  theirs: List<Bits>,
  dearest: Int,
) {
  require skips_no_count(allowed), is_cheapest(channels, allowed, ours)
  require is_within_limits(channels, allowed, total_power(channels, ours), ours)
  require is_within_limits(channels, allowed, total_power(channels, theirs), theirs)
  require paid_at_most(dearest, channels, ours), theirs.sum() == ours.sum() - 1

  claim total_power(channels, theirs) + dearest >= total_power(channels, ours)

  tone = lower_tone(ours, theirs, ours.size)

  // That tone has room for one more bit.
  prove 0 <= tone < ours.size and theirs[tone] < ours[tone]
  more = theirs[tone] + 1
  can_carry_fewer(channels[tone], allowed, ours[tone], more)
  growth(channels[tone], more, ours[tone])
  power_after_change(channels, theirs, tone, more)
}

proof fn stays_cheapest(
  channels: [Channel],
  allowed: [Int],
  steps: [Step],
  at: Size,
  bits: [Bits],
  extra: Int,
) {
  require at < steps.size, steps.sorted((a, b) => a.price < b.price)
  require are_possible(steps, channels, allowed),
    are_complete(steps, channels, allowed, channels.size)
  require is_within_limits(channels, allowed, total_power(channels, bits), bits)
  require are_settled(steps, at + 1, allowed, bits, extra)

  spec step = steps[at]
  spec below = allowed_below(allowed, step.bits)

  require step.bits <= bits[step.tone] <= below + extra

  claim if skips_no_count(allowed) and is_cheapest(channels, allowed, bits) {
    is_cheapest(channels, allowed, bits.with_item_at(step.tone, below))
  }

  if skips_no_count(allowed) and is_cheapest(channels, allowed, bits) {
    dearest = bit_cost(channels[step.tone], step.bits)

    // A dearer bit's step would come later in the list, and so would have been given up already.
    prove paid_at_most(dearest, channels, bits)
    growth(channels[step.tone], step.bits, bits[step.tone])
    growth(channels[step.tone], 0, step.bits)
    power_after_change(channels, bits, step.tone, below)
    prove every other: List<Bits> {
      if is_within_limits(channels, allowed, total_power(channels, bits), other)
          and other.sum() == bits.sum() - 1 {
        total_power(channels, other) + dearest >= total_power(channels, bits)
      }
    } by {
      saves_one_bit(channels, allowed, bits, other, dearest)
    }
  }
}
