// Setting and loading the table of a group that mirrors reorder in many ways.

import random { Rng }
import tinytables { Network, Shape }
import ./model { any_cells }

// The cells can be put in any order.
fn heaps(count: Size, states: Int) -> Shape {
  turn = List.filled_by(count, cell => (cell + 1) % count)
  Shape.new(count, states, [turn, swapping(count, 0, 1)], max_mirrors: 50_000)
}

fn swapping(count: Size, one: Int, other: Int) -> List<Int> {
  var mirror = List.filled_by(count, cell => Int(cell))
  mirror.swap(one, other)
  mirror
}

// Each pair can be swapped on its own, so no fewer mirrors than pairs can describe it.
fn pairs(count: Size) -> Shape {
  Shape.new(2 * count, 2, List.filled_by(count, at => swapping(2 * count, 2 * at, 2 * at + 1)))
}

// Returns the same shape, with its mirrors in another order.
fn shuffled(shape: Shape, edit rng: Rng) -> Shape {
  var mirrors = copy shape.mirrors
  rng.shuffle(edit mirrors)
  Shape.new(shape.cell_count, shape.state_count, mirrors, max_mirrors: mirrors.size)
}

// This would fail by running out of the steps that a test may take.
test "no large table stalls when it's set or loaded, however mirrors reorder its group" {
  var rng = random.new(each(0..2))
  (described, group_size) = match each(0..3) {
    0 => (heaps(7, 7), 7)
    1 => (heaps(8, 7), 7)
    else => (pairs(11), 22)
  }

  shape = shuffled(described, edit rng)
  var network = Network.new(shape, [any_cells(shape.cell_count, group_size, edit rng)])
  weights = List.filled(network.table(0).size, i16(1000))
  network.set_table(0, weights)
  expect Network.from_bytes(shape, network.to_bytes()).table(0) == weights
}
