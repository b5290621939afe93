import math { pi }
import random

fn points_of(count: Int, db: fn(F64) -> F64) -> List<Point> {
  List.filled_by(count, tone => Point { tone, hz: tone, db: db(F64(tone)) })
}

test "a wave that fades repeats, up to its ends and across a gap" {
  var wave = points_of(1000, tone => (5.0 - tone / 400.0) * (2.0 * pi * tone / 21.5).cos())
  wave.remove_range(300, 340)
  pattern = Pattern.of(wave)
  for patch in wave.chunks(40) { expect pattern.mean_miss_db(patch) < 1e-9 }
}

test "errors don't repeat" (seed: u64) {
  var rng = random.new(seed)
  errors = List.filled_by(1000, tone => Point { tone, hz: tone, db: rng.normal() })
  expect Pattern.of(errors).median_miss_db(errors) > 0.6
}

test "a curve that's too short to be compared with itself doesn't repeat" {
  level = points_of(each(0, 16), _ => 0.0)
  expect Pattern.of(level).mean_miss_db(level) == F64.infinity()
}
