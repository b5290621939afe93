// Shares a power budget among tones. Everything here is in whole numbers, so no rounding can take a
// loading over a limit.

part proofs/allocation, proofs/trimming

// Ten watts is about a hundred times what any DSL modem sends.
pub const max_femtowatts = 10_000_000_000_000_000
pub const max_bits = 15

pub type Femtowatts = Int where 0 <= it <= max_femtowatts
pub type Bits = Int where 0 <= it <= max_bits

// The power that a tone needs for its first bit, and the most that it may be given.
pub data Channel { first_bit: Femtowatts, limit: Femtowatts } where first_bit >= 1

// One way to raise a tone, and what it pays for each bit that it gains.
type Step { tone: Size, bits: Bits, price: Int }

// Prices are in 256ths of a femtowatt, which is fine enough to keep any two in their true order.
const price_scale = 256

// Each bit costs twice as much as the one before it.
pub fn Channel.power(self, bits: Bits) -> i128 {
  claim result == needed_power(self, bits)

  i128(@first_bit) * ((1 << bits) - 1)
}

// Returns the bits for each channel. It buys the cheapest bits first, and passes over any that the
// rest of the budget can't pay for.
pub fn allocate(channels: [Channel], allowed: [Int], budget: Femtowatts) -> List<Bits> {
  claim is_within_limits(channels, allowed, budget, result)
  claim is_full(channels, allowed, budget, result)
  claim if skips_no_count(allowed) { is_best(channels, allowed, budget, result) }

  var steps = possible_steps(channels, allowed)
  steps.sort_by_int(step => step.price)

  var bits = List<Bits>.filled(channels.size, 0), left: i128 = budget
  spec var cutoff = budget + 1  // The cost of the cheapest bit that was passed over.
  for at, step in steps {
    invariant bits.size == channels.size and left >= 0
    invariant total_power(channels, bits) + left == budget
    invariant every done in steps[..at] {
      is_out_of_reach(channels, bits, left, done.tone, done.bits)
    }

    invariant if skips_no_count(allowed) {
      left < cutoff
        and bought_below(cutoff, steps, at, bits)
        and paid_at_most(cutoff, channels, bits)
    }

    invariant if skips_no_count(allowed) and at < steps.size {
      paid_at_most(steps[at].price / price_scale, channels, bits)
    }

    channel = channels[step.tone]
    cost = channel.power(step.bits) - channel.power(bits[step.tone])
    proof growth(channel, bits[step.tone], step.bits)
    proof raises_by_one(channels, allowed, steps, at, bits, cutoff)
    spec cutoff = if cost > left { min(cutoff, bit_cost(channel, step.bits)) } else { cutoff }
    if 0 < cost <= left {
      proof power_after_change(channels, bits, step.tone, step.bits)
      bits[step.tone] = step.bits
      left -= cost
    }
  }

  proof ends_full(channels, allowed, budget, steps, bits)
  proof ends_best(channels, allowed, budget, steps, bits, cutoff)
  bits
}

// Gives up the dearest bits first, and passes over any that would leave fewer than `needed`. It
// takes the steps of `allocate` backward, so ties still go to the lower tone.
pub fn trim(channels: [Channel], allowed: [Int], full: [Bits], needed: Int) -> List<Bits> {
  proved require is_within_limits(channels, allowed, total_power(channels, full), full)
  proved require 0 <= needed <= full.sum()

  claim is_within_limits(channels, allowed, total_power(channels, full), result)
  claim every tone, count in result { count <= full[tone] }
  claim result.sum() >= needed and is_as_low_as_can_be(allowed, result, needed)
  claim if skips_no_count(allowed) and is_cheapest(channels, allowed, full) {
    result.sum() == needed and is_cheapest(channels, allowed, result)
  }

  var steps = possible_steps(channels, allowed)
  steps.sort_by_int(step => step.price)

  var bits = copy full, extra = full.sum() - needed
  for at, step in reverse steps {
    invariant is_within_limits(channels, allowed, total_power(channels, full), bits)
    invariant extra >= 0 and bits.sum() == needed + extra
    invariant are_settled(steps, at, allowed, bits, extra)

    // Giving up the dearest bit leaves the cheapest loading with one bit fewer.
    invariant if skips_no_count(allowed) and is_cheapest(channels, allowed, full) {
      is_cheapest(channels, allowed, bits)
    }

    below = count_below(allowed, step.bits)
    if step.bits <= bits[step.tone] <= below + extra {
      proof growth(channels[step.tone], below, bits[step.tone])
      proof power_after_change(channels, bits, step.tone, below)
      proof stays_cheapest(channels, allowed, steps, at, bits, extra)
      extra -= bits[step.tone] - below
      bits[step.tone] = below
    }
  }

  proof ends_low(channels, allowed, steps, bits, needed)
  bits
}

// Returns the most bits that a tone may carry short of `bits`, which may be none.
fn count_below(allowed: [Int], bits: Bits) -> Bits {
  claim result == allowed_below(allowed, bits)

  for count in reverse 1..bits {
    if allowed.has(count) { return count }
  }

  0
}

// Lists each step from one allowed number of bits to the next that a tone's own limit permits.
fn possible_steps(channels: [Channel], allowed: [Int]) -> List<Step> {
  claim are_possible(result, channels, allowed)
    and are_complete(result, channels, allowed, channels.size)

  var steps = List<Step>()
  for tone, channel in channels {
    var below: Bits = 0
    for bits in 1..max_bits + 1 {
      invariant are_possible(steps, channels, allowed)
        and are_complete(steps, channels, allowed, tone)
      invariant every count in 1..bits {
        if can_carry(channel, allowed, count) { has_step(steps, tone, count) }
      }

      invariant below < bits and (if can_carry(channel, allowed, bits - 1) { below == bits - 1 })

      proof growth(channel, bits - 1, bits)
      if allowed.has(bits) and channel.power(bits) <= channel.limit {
        cost = Int(channel.power(bits) - channel.power(below))
        steps.push(Step { tone, bits, price: cost * price_scale / (bits - below) })
        below = bits
      }
    }
  }

  steps
}

pub spec fn needed_power(channel: Channel, bits: Int) -> Int {
  channel.first_bit * (pow2(bits) - 1)
}

pub spec fn total_power(channels: [Channel], bits: [Bits]) -> Int {
  range_list(0, min(channels.size, bits.size)).sum(tone => needed_power(channels[tone], bits[tone]))
}

pub spec fn can_carry(channel: Channel, allowed: [Int], bits: Int) -> Bool {
  (bits == 0 or allowed.has(bits)) and needed_power(channel, bits) <= channel.limit
}

pub spec fn is_within_limits(
  channels: [Channel],
  allowed: [Int],
  budget: Int,
  bits: [Bits],
) -> Bool {
  bits.size == channels.size
    and every tone, channel in channels { can_carry(channel, allowed, bits[tone]) }
    and total_power(channels, bits) <= budget
}

// What's left of the budget can't raise any tone to a count that it could carry.
pub spec fn is_full(channels: [Channel], allowed: [Int], budget: Int, bits: [Bits]) -> Bool {
  bits.size == channels.size and every tone, channel in channels {
    every count in bits[tone] + 1..max_bits + 1 {
      if can_carry(channel, allowed, count) {
        total_power(channels, bits)
            + needed_power(channel, count)
            - needed_power(channel, bits[tone])
          > budget
      }
    }
  }
}

// Every count from 1 to the largest is allowed.
pub spec fn skips_no_count(allowed: [Int]) -> Bool {
  every count in 2..max_bits + 1 {
    if allowed.has(count) { allowed.has(count - 1) }
  }
}

// No loading within the limits has more bits, or as many for less power.
pub spec fn is_best(channels: [Channel], allowed: [Int], budget: Int, bits: [Bits]) -> Bool {
  every other: List<Bits> {
    if is_within_limits(channels, allowed, budget, other) and other.sum() >= bits.sum() {
      other.sum() == bits.sum() and total_power(channels, other) >= total_power(channels, bits)
    }
  }
}

// No loading within the tones' limits has as many bits for less power.
pub spec fn is_cheapest(channels: [Channel], allowed: [Int], bits: [Bits]) -> Bool {
  every other: List<Bits> {
    if is_within_limits(channels, allowed, total_power(channels, bits) - 1, other) {
      other.sum() < bits.sum()
    }
  }
}

// Lowering any tone, to an allowed count or to none, would leave fewer bits than are needed.
pub spec fn is_as_low_as_can_be(allowed: [Int], bits: [Bits], needed: Int) -> Bool {
  every count in bits {
    every fewer in 0..count {
      if fewer == 0 or allowed.has(fewer) { bits.sum() - count + fewer < needed }
    }
  }
}
