// Why buying the cheapest bits first gives the best loading. There's a cutoff such that every bit
// that was bought cost no more than that, every other bit costs no less, and less than that is left
// over. So any other loading pays at least the cutoff for each bit that it adds, and saves at most
// the cutoff for each one that it drops.

part of allocation

// The cost of the last of `count` bits.
spec fn bit_cost(channel: Channel, count: Int) -> Int {
  needed_power(channel, count) - needed_power(channel, count - 1)
}

spec fn are_possible(steps: [Step], channels: [Channel], allowed: [Int]) -> Bool {
  every step in steps {
    step.tone < channels.size
      and step.bits >= 1
      and can_carry(channels[step.tone], allowed, step.bits)
      and (if skips_no_count(allowed) {
        step.price == price_scale * bit_cost(channels[step.tone], step.bits)
      })
  }
}

spec fn has_step(steps: [Step], tone: Int, count: Int) -> Bool {
  any step in steps { step.tone == tone and step.bits == count }
}

// The steps include all those of the first `done` tones.
spec fn are_complete(steps: [Step], channels: [Channel], allowed: [Int], done: Int) -> Bool {
  every tone in 0..min(done, channels.size) {
    every count in 1..max_bits + 1 {
      if can_carry(channels[tone], allowed, count) { has_step(steps, tone, count) }
    }
  }
}

// The tone has that many bits already, or they cost more than is left.
spec fn is_out_of_reach(
  channels: [Channel],
  bits: [Bits],
  left: Int,
  tone: Int,
  count: Int,
) -> Bool {
  0 <= tone < min(channels.size, bits.size)
    and (count <= bits[tone]
      or needed_power(channels[tone], count) - needed_power(channels[tone], bits[tone]) > left)
}

spec fn bought_below(cutoff: Int, steps: [Step], done: Int, bits: [Bits]) -> Bool {
  every at in 0..min(done, steps.size) {
    if steps[at].price < price_scale * cutoff {
      steps[at].tone < bits.size and bits[steps[at].tone] >= steps[at].bits
    }
  }
}

spec fn paid_at_most(cutoff: Int, channels: [Channel], bits: [Bits]) -> Bool {
  every tone in 0..min(channels.size, bits.size) {
    bits[tone] == 0 or bit_cost(channels[tone], bits[tone]) <= cutoff
  }
}

// More bits need more power, and each costs more than the last.
proof fn growth(channel: Channel, a: Int, b: Int) {
  require a >= 0, b >= 0

  claim (a < b) == (needed_power(channel, a) < needed_power(channel, b))
  claim if a < b { needed_power(channel, a) <= needed_power(channel, b - 1) }
  claim if a < b { bit_cost(channel, a) < bit_cost(channel, b) }
}

proof fn power_after_change(channels: [Channel], bits: [Bits], at: Size, count: Bits) {
  require at < bits.size, bits.size == channels.size

  spec changed = bits.with_item_at(at, count)

  claim total_power(channels, changed) - total_power(channels, bits)
    == needed_power(channels[at], count) - needed_power(channels[at], bits[at])

  sum_differs_at(
    range_list(0, bits.size),
    at,
    tone => needed_power(channels[tone], changed[tone]),
    tone => needed_power(channels[tone], bits[tone]),
  )
}

// A tone's cheaper steps come first, so a step below the cutoff adds at most one bit.
proof fn raises_by_one(
  channels: [Channel],
  allowed: [Int],
  steps: [Step],
  at: Size,
  bits: [Bits],
  cutoff: Int,
) {
  require at < steps.size, bits.size == channels.size, steps.sorted((a, b) => a.price < b.price)
  require are_possible(steps, channels, allowed),
    are_complete(steps, channels, allowed, channels.size)

  spec step = steps[at]

  claim if skips_no_count(allowed)
      and bought_below(cutoff, steps, at, bits)
      and step.price < price_scale * cutoff {
    bits[step.tone] >= step.bits - 1
  }

  growth(channels[step.tone], step.bits - 1, step.bits)
}

proof fn ends_full(channels: [Channel], allowed: [Int], budget: Int, steps: [Step], bits: [Bits]) {
  require bits.size == channels.size, are_complete(steps, channels, allowed, channels.size)
  require every step in steps {
    is_out_of_reach(channels, bits, budget - total_power(channels, bits), step.tone, step.bits)
  }

  claim is_full(channels, allowed, budget, bits)
}

// The trade on one tone.
proof fn trade(channel: Channel, ours: Int, theirs: Int, cutoff: Int) {
  decreases (theirs - ours).abs()
  require ours >= 0, theirs >= 0
  require if theirs < ours { bit_cost(channel, ours) <= cutoff }
  require if theirs > ours { bit_cost(channel, ours + 1) >= cutoff }

  claim needed_power(channel, theirs) - needed_power(channel, ours) >= cutoff * (theirs - ours)

  if theirs < ours {
    trade(channel, ours, theirs + 1, cutoff)
  } else if theirs > ours {
    trade(channel, ours, theirs - 1, cutoff)
  }
}

proof fn can_carry_fewer(channel: Channel, allowed: [Int], more: Int, fewer: Int) {
  decreases more - fewer
  require skips_no_count(allowed), 1 <= fewer <= more <= max_bits, can_carry(channel, allowed, more)

  claim can_carry(channel, allowed, fewer)

  if fewer < more { can_carry_fewer(channel, allowed, more - 1, fewer) }
}

spec fn power_of_first(count: Int, channels: [Channel], bits: [Bits]) -> Int {
  range_list(0, min(count, min(channels.size, bits.size)))
    .sum(tone => needed_power(channels[tone], bits[tone]))
}

// The trade on the first `count` tones.
proof fn trade_all(
  channels: [Channel],
  allowed: [Int],
  steps: [Step],
  ours: [Bits],
  theirs: [Bits],
  cutoff: Int,
  count: Size,
) {
  decreases count
  require skips_no_count(allowed),
    count <= channels.size,
    ours.size == channels.size,
    theirs.size == channels.size
  require are_possible(steps, channels, allowed),
    are_complete(steps, channels, allowed, channels.size)
  require bought_below(cutoff, steps, steps.size, ours), paid_at_most(cutoff, channels, ours)
  require every tone, channel in channels { can_carry(channel, allowed, theirs[tone]) }

  claim power_of_first(count, channels, theirs) - power_of_first(count, channels, ours)
    >= cutoff * (theirs[..count].sum() - ours[..count].sum())

  if count > 0 {
    tone = count - 1
    trade_all(channels, allowed, steps, ours, theirs, cutoff, tone)
    if theirs[tone] > ours[tone] {
      can_carry_fewer(channels[tone], allowed, theirs[tone], ours[tone] + 1)
      prove has_step(steps, tone, ours[tone] + 1)
    }

    trade(channels[tone], ours[tone], theirs[tone], cutoff)
  }
}

proof fn ends_best(
  channels: [Channel],
  allowed: [Int],
  budget: Int,
  steps: [Step],
  bits: [Bits],
  cutoff: Int,
) {
  require bits.size == channels.size
  require are_possible(steps, channels, allowed),
    are_complete(steps, channels, allowed, channels.size)
  require if skips_no_count(allowed) {
    0 <= budget - total_power(channels, bits) < cutoff
      and bought_below(cutoff, steps, steps.size, bits)
      and paid_at_most(cutoff, channels, bits)
  }

  claim if skips_no_count(allowed) { is_best(channels, allowed, budget, bits) }

  prove every other: List<Bits> {
    if skips_no_count(allowed) and is_within_limits(channels, allowed, budget, other) {
      total_power(channels, other) - total_power(channels, bits)
        >= cutoff * (other.sum() - bits.sum())
    }
  } by {
    trade_all(channels, allowed, steps, bits, other, cutoff, channels.size)
  }
}
