// The one place where training changes a weight. It uses only integers, so it gives the same tables
// on every machine.

// The share of a position's error that one nudge removes.
pub type Rate = Decimal(4) where 0 <= it <= 1

// Moves a position's score toward a target, by moving every weight that it reads by the same step.
// The first `lookup_count` indexes are the ones that add up to the score, and the rest are their
// twins. `scratch` has room for a weight at each index.
internal fn nudge(
  edit weights: [i16],
  indexes: [u32],
  lookup_count: Size,
  target: Int,
  rate: Rate,
  edit scratch: [i16],
) {
  require lookup_count <= indexes.size, scratch.size == indexes.size

  // Each weight moves by its share of the error, or else stops at its limit.
  spec before = exact_sum(old weights, indexes[..lookup_count])
  claim if lookup_count > 0 {
    share = (target - before) * rate.units / (10_000 * lookup_count)
    every index in indexes {
      weights[index] == within_limits((old weights)[index] + share)
    }
  }

  // The score ends up between where it was and the target.
  claim min(before, target) <= exact_sum(weights, indexes[..lookup_count]) <= max(before, target)

  // No weight goes the wrong way, as one that wrapped around would.
  claim every i in 0..weights.size {
    if target >= before { weights[i] >= (old weights)[i] } else { weights[i] <= (old weights)[i] }
  }

  if lookup_count == 0 { return }
  error = target - sum_at(weights, indexes[..lookup_count])
  move_weights(edit weights, indexes, step_size(error, rate, lookup_count), edit scratch)
}

internal fn sum_at(weights: [i16], indexes: [u32]) -> Int {
  claim result == exact_sum(weights, indexes)

  indexes.sum(index => Int(weights[index]))
}

spec fn within_limits(weight: Int) -> Int { max(-32_768, min(32_767, weight)) }

spec fn exact_sum(weights: [i16], indexes: [u32]) -> Int {
  indexes.sum(index => Int(weights.get(index) else 0))
}

// Rounds toward zero, so that the steps together are never more than the error.
fn step_size(error: Int, rate: Rate, lookup_count: Int) -> Int {
  require lookup_count > 0
  claim min(0, error) <= result * lookup_count <= max(0, error)

  error * rate.units / (Rate(1.0).units * lookup_count)
}

// All the weights are read before any is written, so one that's listed twice still moves once.
// Otherwise a symmetric position, such as the empty board, would be pushed past its target.
fn move_weights(edit weights: [i16], indexes: [u32], step: Int, edit scratch: [i16]) {
  require scratch.size == indexes.size
  claim every index in indexes { weights[index] == within_limits((old weights)[index] + step) }
  claim every i in 0..weights.size {
    weights[i] == (old weights)[i] or any index in indexes { index == i }
  }

  for at, index in indexes { scratch[at] = stepped(weights[index], step) }
  for at, index in indexes { weights[index] = scratch[at] }
}

fn stepped(weight: i16, step: Int) -> i16 {
  i16((Int(weight) + step).clamp(i16.min_value(), i16.max_value()))
}
