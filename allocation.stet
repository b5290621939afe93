// Shares a power budget among tones. Everything here is in whole numbers, so no rounding can take a
// loading over a limit.

// Ten watts is about a hundred times what any DSL modem sends.
pub const max_femtowatts = 10_000_000_000_000_000
pub const max_bits = 15

pub type Femtowatts = Int where 0 <= it <= max_femtowatts
pub type Bits = Int where 0 <= it <= max_bits

// The power that a tone needs for its first bit, and the most that it may be given.
pub data Channel { first_bit: Femtowatts, limit: Femtowatts } where first_bit >= 1

// One way to raise a tone, and what it pays for each bit that it gains.
type Step { tone: Size, bits: Bits, price: Int }

// Prices are in 256ths of a femtowatt, which is fine enough to keep any two in their true order.
const price_scale = 256

// Each bit costs twice as much as the one before it.
pub fn Channel.power(self, bits: Bits) -> i128 {
  claim result == needed_power(self, bits)

  i128(@first_bit) * ((1 << bits) - 1)
}

// Returns the bits for each channel. It buys the cheapest bits first, and passes over any that the
// rest of the budget can't pay for.
pub fn allocate(channels: [Channel], allowed: [Int], budget: Femtowatts) -> List<Bits> {
  claim is_within_limits(channels, allowed, budget, result)

  var steps = possible_steps(channels, allowed)
  steps.sort_by_int(step => step.price)

  var bits = List<Bits>.filled(channels.size, 0), left: i128 = budget
  for step in steps {
    invariant bits.size == channels.size and left >= 0
    invariant every tone, channel in channels { can_carry(channel, allowed, bits[tone]) }
    invariant total_power(channels, bits) + left == budget

    channel = channels[step.tone]
    cost = channel.power(step.bits) - channel.power(bits[step.tone])
    if 0 < cost <= left {
      proof power_after_change(channels, bits, step.tone, step.bits)
      bits[step.tone] = step.bits
      left -= cost
    }
  }

  bits
}

// Lists each step from one allowed number of bits to the next that a tone's own limit permits.
fn possible_steps(channels: [Channel], allowed: [Int]) -> List<Step> {
  claim every step in result { is_possible(step, channels, allowed) }

  var steps = List<Step>()
  for tone, channel in channels {
    var below: Bits = 0
    for bits in 1..max_bits + 1 {
      if allowed.has(bits) and channel.power(bits) <= channel.limit {
        cost = Int(channel.power(bits) - channel.power(below))
        steps.push(Step { tone, bits, price: cost * price_scale / (bits - below) })
        below = bits
      }
    }
  }

  steps
}

pub spec fn needed_power(channel: Channel, bits: Int) -> Int {
  channel.first_bit * (pow2(bits) - 1)
}

pub spec fn total_power(channels: [Channel], bits: [Bits]) -> Int {
  range_list(0, min(channels.size, bits.size)).sum(tone => needed_power(channels[tone], bits[tone]))
}

pub spec fn can_carry(channel: Channel, allowed: [Int], bits: Int) -> Bool {
  (bits == 0 or allowed.has(bits)) and needed_power(channel, bits) <= channel.limit
}

pub spec fn is_within_limits(
  channels: [Channel],
  allowed: [Int],
  budget: Int,
  bits: [Bits],
) -> Bool {
  bits.size == channels.size
    and every tone, channel in channels { can_carry(channel, allowed, bits[tone]) }
    and total_power(channels, bits) <= budget
}

spec fn is_possible(step: Step, channels: [Channel], allowed: [Int]) -> Bool {
  step.tone < channels.size and can_carry(channels[step.tone], allowed, step.bits)
}

proof fn power_after_change(channels: [Channel], bits: [Bits], at: Size, count: Bits) {
  require at < bits.size, bits.size == channels.size

  spec changed = bits.with_item_at(at, count)

  claim total_power(channels, changed) - total_power(channels, bits)
    == needed_power(channels[at], count) - needed_power(channels[at], bits[at])

  sum_differs_at(
    range_list(0, bits.size),
    at,
    tone => needed_power(channels[tone], changed[tone]),
    tone => needed_power(channels[tone], bits[tone]),
  )
}
