// Small numbers, so that limits and ties come up often.
type SmallCost = Int where 1 <= it <= 12
type SmallPower = Int where 0 <= it <= 300
type SmallBits = Int where 1 <= it <= 6

const any_count: List<Int> = List.filled_by(15, n => n + 1)

fn channel(first_bit: Int, limit: Int = max_femtowatts) -> Channel { Channel { first_bit, limit } }

fn model_power(channel: Channel, bits: Int) -> Int { channel.first_bit * (2.pow(bits) - 1) }

fn model_total(channels: [Channel], bits: [Bits]) -> Int {
  var total = 0
  for tone, each in channels { total += model_power(each, bits[tone]) }
  total
}

// Tries every loading, and returns the least power for each number of bits that fits.
fn least_powers(channels: [Channel], allowed: [Int], budget: Int) -> Map<Int, Int> {
  var least_power = Map.of_pairs([(0, 0)])
  for each in channels {
    var next = copy least_power
    for total, power in least_power {
      for bits in allowed {
        extra = model_power(each, bits)
        if extra <= each.limit and power + extra <= budget {
          next[total + bits] = min(power + extra, next.get(total + bits) else budget)
        }
      }
    }

    least_power = next
  }

  least_power
}

// Returns the most bits that fit, and the least power that carries them.
fn best_possible(channels: [Channel], allowed: [Int], budget: Int) -> (Int, Int) {
  least_power = least_powers(channels, allowed, budget)
  most = least_power.keys().max() else panic("the empty loading always fits")
  (most, least_power.get(most) else panic("that's one of its keys"))
}

expect allocate([], any_count, 100).is_empty()
expect allocate([channel(1), channel(1)], any_count, 0) == [0, 0]
expect allocate([channel(1), channel(1)], [], 100) == [0, 0]

test "the cheapest bits are bought first" {
  // The bits cost 1, 2, 4, 8… on the first tone, and 3, 6, 12… on the second.
  expect allocate([channel(1), channel(3)], any_count, 9) == [2, 1]
  expect allocate([channel(1), channel(3)], any_count, 10) == [3, 1]
}

expect allocate([channel(5), channel(5), channel(5)], any_count, 10) == [1, 1, 0]

test "a tone may reach its own limit, but not pass it" {
  expect allocate([channel(1, 7), channel(1, 6), channel(1, 0)], any_count, 100) == [3, 2, 0]
}

test "power that can't buy a pair of bits buys a single one elsewhere" {
  // The second tone's first two bits cost 9, and the first tone's fourth costs 8.
  expect allocate([channel(1), channel(3)], [2, 3, 4], 15) == [4, 0]
}

test "the largest powers don't overflow" {
  channels = [channel(max_femtowatts), channel(1), channel(max_femtowatts / 32_767)]
  expect allocate(channels, any_count, max_femtowatts) == [0, 15, 14]
}

test "no loading has more bits, or as many for less power" (
  tones: List<(SmallCost, SmallPower)>,
  most: SmallBits,
  budget: SmallPower,
) {
  channels = tones.map(((cost, limit)) => channel(cost, limit))
  bits = allocate(channels, any_count[..most], budget)
  best = best_possible(channels, any_count[..most], budget)
  expect (bits.sum(), model_total(channels, bits)) == best
}

test "if counts are skipped, it's less than one step short of the best" (
  tones: List<(SmallCost, SmallPower)>,
  counts: List<SmallBits>,
  budget: SmallPower,
) {
  channels = tones.map(((cost, limit)) => channel(cost, limit))
  allowed = counts.map(count => Int(count))
  bits = allocate(channels, allowed, budget)

  var widest_step = 1, below = 0
  for count in counts.sorted() {
    (widest_step, below) = (max(widest_step, count - below), count)
  }

  expect 0 <= best_possible(channels, allowed, budget).0 - bits.sum() < widest_step

  // Nor could any one tone be raised with what's left.
  left = budget - model_total(channels, bits)
  for tone, each in channels {
    for count in allowed.filter(count => count > bits[tone]) {
      power = model_power(each, count)
      expect power > each.limit or power - model_power(each, bits[tone]) > left
    }
  }
}

test "the dearest bits are given up first" {
  // The bits cost 1, 2, 4 on the first tone, and 3, 6 on the second.
  channels = [channel(1), channel(3)]
  trimmed = List.filled_by(6, needed => trim(channels, any_count, [3, 2], needed))
  expect trimmed == [[0, 0], [1, 0], [2, 0], [2, 1], [3, 1], [3, 2]]
}

expect trim([channel(5), channel(5), channel(5)], any_count, [2, 2, 2], 4) == [2, 1, 1]

test "a pair of bits that's needed stays, and a cheaper single one goes" {
  expect trim([channel(1), channel(3)], [2, 3, 4], [3, 2], 4) == [2, 2]
}

test "a trimmed loading has just the bits that are needed, for the least power" (
  tones: List<(SmallCost, SmallPower)>,
  most: SmallBits,
  budget: SmallPower,
) {
  channels = tones.map(((cost, limit)) => channel(cost, limit))
  full = allocate(channels, any_count[..most], budget)
  for needed, least in least_powers(channels, any_count[..most], budget) {
    bits = trim(channels, any_count[..most], full, needed)
    expect (bits.sum(), model_total(channels, bits)) == (needed, least)
  }
}

// Raises the tone whose next bits are cheapest, or the lowest such tone, until there are enough.
fn buy_until(channels: [Channel], allowed: [Int], budget: Int, needed: Int) -> List<Bits> {
  var bits = List<Bits>.filled(channels.size, 0)
  while bits.sum() < needed {
    var offers = List<(F64, Size, Bits)>()
    for tone, each in channels {
      next = allowed.filter(count => count > bits[tone]).min() else continue
      cost = model_power(each, next) - model_power(each, bits[tone])
      if model_power(each, next) <= each.limit and model_total(channels, bits) + cost <= budget {
        offers.push((F64(cost) / F64(next - bits[tone]), tone, next))
      }
    }

    (_, tone, next) = offers.min_by(offer => offer.0) else panic("the full loading has enough")
    bits[tone] = next
  }

  bits
}

test "with any counts, the cheapest bits come first and no tone could be lowered" (
  tones: List<(SmallCost, SmallPower)>,
  counts: List<SmallBits>,
  budget: SmallPower,
) {
  channels = tones.map(((cost, limit)) => channel(cost, limit))
  allowed = counts.map(count => Int(count))
  full = allocate(channels, allowed, budget)
  for needed in 0..=full.sum() {
    bits = trim(channels, allowed, full, needed)
    bought = buy_until(channels, allowed, budget, needed)
    expect bits.sum() >= needed
    for tone, count in bits {
      expect count <= bought[tone] and (count == 0 or allowed.has(count))
      for fewer in (allowed + [0]).filter(fewer => fewer < count) {
        expect bits.sum() - count + fewer < needed
      }

      for lower in 0..tone {
        if channels[lower] == channels[tone] { expect bits[lower] >= count }
      }
    }
  }
}
