// The one place where training changes a weight. It uses only integers, so it gives the same tables
// on every machine.

import ./patterns { sum_at, within_limits }
import ./wiring { batch_size }

// The share of a position's error that one nudge removes.
pub type Rate = Decimal(4) where 0 <= it <= 1

// Moves a position's score toward a target, by moving every weight that it reads by the same step,
// and returns the new score. The first `lookup_count` indexes are the ones that add up to the
// score, and the rest are their twins, or repeats. `scratch` has room for a weight at each index.
internal inline fn nudge(
  edit weights: [i16],
  indexes: [u32],
  lookup_count: Size,
  target: Int,
  rate: Rate,
  edit scratch: [i16],
) -> Int {
  require lookup_count <= indexes.size, scratch.size == indexes.size, indexes.size % batch_size == 0

  // Each weight moves by its share of the error, or else stops at its limit.
  spec before = sum_at(old weights, indexes[..lookup_count])
  claim if lookup_count > 0 {
    share = (target - before) * rate.units / (10_000 * lookup_count)
    every index in indexes {
      weights[index] == within_limits((old weights)[index] + share)
    }
  }

  // No other weight moves, and with no lookups none does.
  claim every i in 0..weights.size {
    weights[i] == (old weights)[i] or lookup_count > 0 and any index in indexes { index == i }
  }

  // The score ends up between where it was and the target.
  claim min(before, target) <= sum_at(weights, indexes[..lookup_count]) <= max(before, target)
  claim result == sum_at(weights, indexes[..lookup_count])

  // No weight goes the wrong way, as one that wrapped around would.
  claim every i in 0..weights.size {
    if target >= before { weights[i] >= (old weights)[i] } else { weights[i] <= (old weights)[i] }
  }

  if lookup_count == 0 { return 0 }

  // All the weights are read before any is written, so one that's listed twice still moves once.
  // Otherwise a symmetric position, such as the empty board, would be pushed past its target.
  gather(weights, indexes, edit scratch)
  score = sum(scratch[..lookup_count])
  proof sums_agree(weights, indexes[..lookup_count], scratch[..lookup_count])
  step = step_size(target - score, rate, lookup_count)
  if step == 0 { return score }

  move_weights(edit weights, indexes, step, edit scratch)
  proof sum_moves_at_most(old weights, weights, indexes[..lookup_count], step)
  sum(scratch[..lookup_count])
}

inline fn move_weights(edit weights: [i16], indexes: [u32], step: Int, edit gathered: [i16]) {
  require gathered.size == indexes.size, indexes.size % batch_size == 0
  proved require is_gathered(weights, indexes, gathered)
  claim is_gathered(weights, indexes, gathered)
  claim every index in indexes { weights[index] == within_limits((old weights)[index] + step) }
  claim every i in 0..weights.size {
    weights[i] == (old weights)[i] or any index in indexes { index == i }
  }

  add_within_limits(edit gathered, step)
  scatter(edit weights, indexes, gathered)
}

spec fn is_gathered(weights: [i16], indexes: [u32], gathered: [i16]) -> Bool {
  gathered.size == indexes.size and every at in 0..indexes.size {
    indexes[at] < weights.size and gathered[at] == weights[indexes[at]]
  }
}

// Rounds toward zero, so that the steps together are never more than the error.
inline fn step_size(error: Int, rate: Rate, lookup_count: Int) -> Int {
  require lookup_count > 0
  claim result == error * rate.units / (10_000 * lookup_count)
  claim min(0, error) <= result * lookup_count <= max(0, error)

  // The rewards of a long run of skipped moves can add up to an error that overflows here.
  divisor = Rate(1.0).units * lookup_count
  scaled = error.abs().checked_mul(rate.units) else return Int(i128(error) * rate.units / divisor)

  // The division branches on whether its operands fit in 32 bits, which a negative one wouldn't.
  scaled / divisor * (1 - 2 * Int(error < 0))
}

inline fn sum(gathered: [i16]) -> Int { gathered.sum(weight => Int(weight)) }

proof fn sums_agree(weights: [i16], indexes: [u32], gathered: [i16]) {
  require is_gathered(weights, indexes, gathered)
  claim gathered.sum(weight => Int(weight)) == sum_at(weights, indexes)
}

inline fn add_within_limits(edit weights: [i16], step: Int) {
  claim every at in 0..weights.size { weights[at] == within_limits((old weights)[at] + step) }

  // This much takes any weight to its limit, as a larger step would, and it fits a vector's lane.
  short_step = i32(step.clamp(-65_535, 65_535))
  for edit weight in weights {
    weight = i16((i32(weight) + short_step).clamp(-32_768, 32_767))
  }
}

// It stores whole batches, since the vector code that reads them next would stall on single items.
inline fn gather(weights: [i16], indexes: [u32], edit out: [i16]) {
  require out.size == indexes.size, indexes.size % batch_size == 0
  claim is_gathered(weights, indexes, out)

  var at: Size = 0
  while at + batch_size <= indexes.size {
    invariant at % batch_size == 0 and at <= indexes.size

    var batch = [i16(0); batch_size]
    for k in 0..batch_size { batch[k] = weights[indexes[at + k]] }
    for k in 0..batch_size { out[at + k] = batch[k] }
    at += batch_size
  }
}

inline fn scatter(edit weights: [i16], indexes: [u32], values: [i16]) {
  require values.size == indexes.size, indexes.size % batch_size == 0
  proved require every i in 0..indexes.size {
    every j in 0..indexes.size {
      if indexes[i] == indexes[j] { values[i] == values[j] }
    }
  }

  claim is_gathered(weights, indexes, values)
  claim every i in 0..weights.size {
    weights[i] == (old weights)[i] or any index in indexes { index == i }
  }

  var at: Size = 0
  while at + batch_size <= indexes.size {
    invariant at % batch_size == 0 and at <= indexes.size

    for k in 0..batch_size { weights[indexes[at + k]] = values[at + k] }

    at += batch_size
  }
}

internal proof fn sum_moves_at_most(before: [i16], after: [i16], indexes: [u32], step: Int) {
  require after.size == before.size
  require every index in indexes {
    index < before.size and after[index] == within_limits(before[index] + step)
  }

  claim min(0, step * indexes.size)
    <= sum_at(after, indexes) - sum_at(before, indexes)
    <= max(0, step * indexes.size)

  if indexes.size > 0 {
    sum_moves_at_most(before, after, indexes[..indexes.size - 1], step)
  }
}
