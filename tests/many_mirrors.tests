// Setting and loading the table of a group that mirrors reorder in many ways.

import random { Rng }
import tinytables { Network, Shape }
import ./helpers { refusal }
import ./model { Model }
import ./random_inputs { any_cells, any_weight }

// The cells can be put in any order.
fn heaps(count: Size, states: Int) -> Shape {
  turn = List.filled_by(count, cell => (cell + 1) % count)
  Shape.new(count, states, [turn, swapping(count, 0, 1)], max_mirrors: 50_000)
}

fn swapping(count: Size, one: Int, other: Int) -> List<Int> {
  var mirror = List.filled_by(count, cell => Int(cell))
  mirror.swap(one, other)
  mirror
}

// Each pair can be swapped on its own, so no fewer mirrors than pairs can describe it.
fn pairs(count: Size) -> Shape {
  Shape.new(2 * count, 2, List.filled_by(count, at => swapping(2 * count, 2 * at, 2 * at + 1)))
}

// Returns the same shape, with its mirrors in another order.
fn shuffled(shape: Shape, edit rng: Rng) -> Shape {
  var mirrors = copy shape.mirrors
  rng.shuffle(edit mirrors)
  Shape.new(shape.cell_count, shape.state_count, mirrors, max_mirrors: mirrors.size)
}

// This would fail by running out of the steps that a test may take.
test "no large table stalls when it's set or loaded, however mirrors reorder its group" {
  var rng = random.new(each(0..2))
  (described, group_size) = match each(0..3) {
    0 => (heaps(7, 7), 7)
    1 => (heaps(8, 7), 7)
    else => (pairs(11), 22)
  }

  shape = shuffled(described, edit rng)
  var network = Network.new(shape, [any_cells(shape.cell_count, group_size, edit rng)])
  weights = List.filled(network.table(0).size, i16(1000))
  network.set_table(0, weights)
  expect Network.from_bytes(shape, network.to_bytes()).table(0) == weights
}

test "a list that suits only some of the mirrors is refused, as in the model" (seed: u32) {
  var rng = random.new(seed)
  states = rng.between(5, 6)  // That's one size of table on each side of `small_table_size`.
  mirrors = List.filled_by(3, _ => any_cells(4, 4, edit rng))
  groups: List<List<Int>> = [any_cells(4, 4, edit rng)]

  fewer = Shape.new(4, states, mirrors[..rng.between(1, 2)])
  var chosen = Map<(Int, List<u8>), i16>(), weights = List<i16>()
  for key in (Model { mirrors: fewer.mirrors, groups }).table_keys(fewer, 0) {
    weights.push(chosen.get_or_insert(key, if rng.chance(0.99) { 0 } else { any_weight(edit rng) }))
  }

  shape = shuffled(Shape.new(4, states, mirrors), edit rng)
  var network = Network.new(shape, groups), model = Model { mirrors: shape.mirrors, groups }
  if model.set_table(shape, 0, weights) {
    expect network.set_table(0, weights) succeeds
  } else {
    keys = model.table_keys(shape, 0)
    expect refusal(edit network, 0, weights) is some(:unequal_mirrors(first, second))
      and keys[first] == keys[second]
      and weights[first] != weights[second]
  }
}

test "one odd weight among Nim's 17 million is found" {
  var network = Network.new(heaps(6, 16), [[0, 1, 2, 3, 4, 5]])
  var weights = List.filled(16_777_216, i16(1000))
  network.set_table(0, weights)
  weights[16_777_214] = 999
  twins = List.filled_by(5, at => 16_777_215 - 16.pow(at + 1))
  expect refusal(edit network, 0, weights) is some(:unequal_mirrors(twin, 16_777_214))
    and twins.has(twin)
  expect network.score([15, 15, 15, 15, 15, 14]) == 1000
}

fn sevens_at(indexes: [Int]) -> List<i16> {
  List.filled_by(27, index => if indexes.has(index) { i16(7) } else { 0 })
}

test "three heaps need the same weight in all six orders" {
  var network = Network.new(heaps(3, 3), [[0, 1, 2]])
  expect network.set_table(0, sevens_at([5, 15, 19])) fails :unequal_mirrors(_, _)
  expect network.set_table(0, sevens_at([5, 11])) fails :unequal_mirrors(_, _)
  expect network.set_table(0, sevens_at([5, 7, 11, 15, 19, 21])) succeeds
}

test "a group is checked in the orders that only combined mirrors give it" {
  var network = Network.new(heaps(6, 2), [[0, 2, 4]])
  network.set_table(0, [0, 1, 1, 2, 1, 2, 2, 3])
  expect network.set_table(0, [0, 1, 1, 2, 1, 2, 5, 3]) fails :unequal_mirrors(3 | 5, 6)
  expect network.score([1, 1, 0, 0, 0, 0]) == 20
}
