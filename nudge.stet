// The one place where training changes a weight. It uses only integers, so it gives the same tables
// on every machine.

// The share of a position's error that one nudge removes.
pub type Rate = Decimal(4) where 0 <= it <= 1

// Moves a position's score toward a target, by moving every weight that it reads by the same step.
// The first `lookup_count` indexes are the ones that add up to the score, and the rest are their
// twins. `scratch` has room for a weight at each index.
internal fn nudge(
  edit weights: [i16],
  indexes: [u32],
  lookup_count: Size,
  target: Int,
  rate: Rate,
  edit scratch: [i16],
) {
  require lookup_count <= indexes.size, scratch.size == indexes.size

  if lookup_count == 0 { return }
  error = target - sum_at(weights, indexes[..lookup_count])
  move_weights(edit weights, indexes, step_size(error, rate, lookup_count), edit scratch)
}

internal fn sum_at(weights: [i16], indexes: [u32]) -> Int {
  indexes.sum(index => Int(weights[index]))
}

// Rounds toward zero, so that the steps together are never more than the error.
fn step_size(error: Int, rate: Rate, lookup_count: Int) -> Int {
  require lookup_count > 0

  error * rate.units / (Rate(1.0).units * lookup_count)
}

// All the weights are read before any is written, so one that's listed twice still moves once.
// Otherwise a symmetric position, such as the empty board, would be pushed past its target.
fn move_weights(edit weights: [i16], indexes: [u32], step: Int, edit scratch: [i16]) {
  require scratch.size == indexes.size

  for at, index in indexes { scratch[at] = stepped(weights[index], step) }
  for at, index in indexes { weights[index] = scratch[at] }
}

fn stepped(weight: i16, step: Int) -> i16 {
  i16((Int(weight) + step).clamp(i16.min_value(), i16.max_value()))
}
