import random { Rng }
import sim
import tasks
import tinytables { Change, Game, Network, Shape, TableError }
import /examples/twenty48
import ./helpers { tables_of }
import ./model { Model, WeightKey }
import ./one_cell { one_cell, to }
import ./random_inputs { any_cells, any_game, any_network, any_weight }

fn refusal(edit network: Network, group: Int, weights: [i16]) -> TableError? {
  network.set_table(group, weights) catch error { return error }
  none
}

test "a list replaces a table, and reads back as it was given" {
  var network = Network.new(Shape.new(1, 4), [[0]])
  network.set_table(0, [0, 100, 40, 70])
  expect network.table(0) == [0, 100, 40, 70] and network.score([2]) == 40

  network.set_table(0, [-32_768, 32_767, 0, 5])
  expect network.table(0) == [-32_768, 32_767, 0, 5] and network.score([2]) == 0
  loaded = Network.from_bytes(network.shape, network.to_bytes())
  expect loaded.table(0) == [-32_768, 32_767, 0, 5] and loaded.score([2]) == 0
}

test "long runs of zeros replace old weights too" {
  var network = Network.new(Shape.new(2, 100), [[], [0, 1], []])
  network.set_table(1, List.filled(10_000, each(i16(0), 9)))
  var weights = List.filled(10_000, i16(0))
  weights[each(0, 2047, 2048, 9999)] = 5
  network.set_table(1, weights)
  expect tables_of(network) == [[0], weights, [0]]
}

test "a list of the wrong length is refused, and changes nothing" {
  var network = one_cell()
  saved = network.to_bytes()
  expect network.set_table(0, []) fails :wrong_length(0, 4)
  expect network.set_table(0, [1, 2, 3]) fails :wrong_length(3, 4)
  expect network.set_table(0, [1, 2, 3, 4, 5]) fails :wrong_length(5, 4)
  expect network.table(0) == [0, 100, 40, 70] and network.to_bytes() == saved
}

test "a list that would score mirror images differently is refused, and changes nothing" {
  var network = Network.new(Shape.grid(2, 1, 2, :left_right), [[0], [0, 1]])
  network.set_table(0, [8, 9])
  network.set_table(1, [1, 2, 2, 3])
  saved = network.to_bytes()
  (left, right) = each((i16(6), i16(7)), (0, 7), (6, 0))
  expect network.set_table(1, [5, left, right, 8]) fails :unequal_mirrors(1, 2)
  expect tables_of(network) == [[8, 9], [1, 2, 2, 3]] and network.to_bytes() == saved
}

test "a refusal says what's wrong" {
  expect "{TableError.wrong_length(3, 4)}" == "the list has 3 weights, but this group's table has 4"
  expect "{TableError.unequal_mirrors(1, 2)}"
    == "the weights at indexes 1 and 2 differ, but their patterns are mirror images"
}

test "a refusal writes both lengths with commas" {
  var network = Network.new(Shape.new(6, 16), [[0, 1, 2, 3, 4, 5]])
  expect refusal(edit network, 0, List.filled(16_777_215, i16(0))) is some(error)
    and "{error}" == "the list has 16,777,215 weights, but this group's table has 16,777,216"
}

test "a group that's out of range is the caller's bug" {
  sim.allow_panics(1)
  group = each(-1, 1)
  expect tasks.isolated(() => {
    var network = one_cell()
    network.set_table(group, [1, 2, 3, 4])
  }) fails tasks.StopReport { .. }
}

test "learning starts from a table that was set" {
  var network = Network.new(Shape.new(1, 4), [[0]])
  network.set_table(0, [0, 100, 40, 70])
  network.learn(Game { start: [0], moves: [to(1)], outcome: 20, rewards: [40] }, rate: 0.5)
  expect network.table(0) == [50, 60, 40, 70]
}

test "each group's table is set on its own, and a board reads them all" {
  var network = Network.new(Shape.grid(3, 1, 2, :asymmetric), [[2, 0], [1], []])
  network.set_table(0, [1, 2, 3, 4])
  expect tables_of(network) == [[1, 2, 3, 4], [0, 0], [0]]
  network.set_table(1, [0, 500])
  network.set_table(2, [7])

  var board = network.board([1, 0, 0])
  expect board.score() == 9
  board.play([
    Change { cell: 0, state: 0 },
    Change { cell: 1, state: 1 },
    Change { cell: 2, state: 1 },
  ])
  expect board.score() == 510
  expect board.undo() and board.score() == 9
}

test "every weight of the 2048 example's network can start at 1,000" {
  var network = Network.new(Shape.grid(4, 4, 16, :full, extra_cells: 1), twenty48.groups())
  weights = List.filled(16_777_216, i16(1000))
  for group in 0..4 { network.set_table(group, weights) }

  var cells = network.shape.empty_position()
  expect network.score(cells) == 28_000
  cells[5] = 1
  expect network.score(cells) == 28_000
}

// Returns a list that has the same weight wherever the model has the same key.
fn any_suitable_list(keys: [WeightKey], chance_of_zero: F64, edit rng: Rng) -> List<i16> {
  var chosen = Map<WeightKey, i16>(), weights = List<i16>()
  for key in keys {
    weight = if rng.chance(chance_of_zero) { 0 } else { any_weight(edit rng) }
    weights.push(chosen.get_or_insert(key, weight))
  }

  weights
}

// Half of these lists suit the table. The rest have a weight changed, added or removed.
fn any_list(keys: [WeightKey], edit rng: Rng) -> List<i16> {
  var weights = any_suitable_list(keys, 0.3, edit rng)
  at = rng.below(weights.size)
  match rng.below(8) {
    0 => weights[at] = 0
    1 => weights[at] = any_weight(edit rng)
    2 => weights.push(0)
    3 => weights.truncate(weights.size - 1)
    else => {}
  }

  weights
}

// The refusal has to name two weights that differ, though the model has one key for both.
fn expect_unequal_mirrors(edit network: Network, group: Int, weights: [i16], keys: [WeightKey]) {
  expect refusal(edit network, group, weights) is some(:unequal_mirrors(first, second))
    and first < second
    and keys[first] == keys[second]
    and weights[first] != weights[second]
}

test "lists are accepted, refused, scored and learned from as in the model" (seed: u32) {
  var rng = random.new(seed)
  var (network, model) = any_network(edit rng)
  var tables = tables_of(network)
  for group in 0..network.group_count() {
    keys = model.table_keys(network.shape, group)
    weights = any_list(keys, edit rng)
    if model.set_table(network.shape, group, weights) {
      network.set_table(group, weights)
      tables[group] = weights
    } else if weights.size != keys.size {
      expect refusal(edit network, group, weights) == :wrong_length(weights.size, keys.size)
    } else {
      expect_unequal_mirrors(edit network, group, weights, keys)
    }

    expect tables_of(network) == tables
  }

  expect tables_of(Network.from_bytes(network.shape, network.to_bytes())) == tables
  game = any_game(network.shape, edit rng)
  expect network.contributions([game]) == model.contributions([game])
  network.learn(game, rate: 0.5)
  model.learn(game, 50)
  var board = network.board(game.start)
  for move in game.moves {
    board.play(move)
    expect board.score() == model.score(board.cells)
  }
}

// The cells can be put in any order.
fn heaps(count: Size, states: Int) -> Shape {
  turn = List.filled_by(count, cell => (cell + 1) % count)
  Shape.new(count, states, [turn, swapping(count, 0, 1)], max_mirrors: 50_000)
}

fn swapping(count: Size, one: Int, other: Int) -> List<Int> {
  var mirror = List.filled_by(count, cell => Int(cell))
  mirror.swap(one, other)
  mirror
}

// Each pair can be swapped on its own, so no fewer mirrors than pairs can describe it.
fn pairs(count: Size) -> Shape {
  Shape.new(2 * count, 2, List.filled_by(count, at => swapping(2 * count, 2 * at, 2 * at + 1)))
}

// Returns the same shape, with its mirrors in another order.
fn shuffled(shape: Shape, edit rng: Rng) -> Shape {
  var mirrors = copy shape.mirrors
  rng.shuffle(edit mirrors)
  Shape.new(shape.cell_count, shape.state_count, mirrors, max_mirrors: mirrors.size)
}

test "a list that suits only some of the mirrors is refused, as in the model" (seed: u32) {
  var rng = random.new(seed)
  states = rng.between(5, 6)  // That's one size of table on each side of `small_table_size`.
  mirrors = List.filled_by(3, _ => any_cells(4, 4, edit rng))
  groups: List<List<Int>> = [any_cells(4, 4, edit rng)]

  fewer = Shape.new(4, states, mirrors[..rng.between(1, 2)])
  fewer_model = Model { mirrors: fewer.mirrors, groups }
  weights = any_suitable_list(fewer_model.table_keys(fewer, 0), 0.99, edit rng)

  shape = shuffled(Shape.new(4, states, mirrors), edit rng)
  var network = Network.new(shape, groups), model = Model { mirrors: shape.mirrors, groups }
  if model.set_table(shape, 0, weights) {
    expect network.set_table(0, weights) succeeds
  } else {
    expect_unequal_mirrors(edit network, 0, weights, model.table_keys(shape, 0))
  }
}

fn sevens_at(indexes: [Int]) -> List<i16> {
  List.filled_by(27, index => if indexes.has(index) { i16(7) } else { 0 })
}

test "three heaps need the same weight in all six orders" {
  var network = Network.new(heaps(3, 3), [[0, 1, 2]])
  expect network.set_table(0, sevens_at([5, 15, 19])) fails :unequal_mirrors(_, _)
  expect network.set_table(0, sevens_at([5, 11])) fails :unequal_mirrors(_, _)
  expect network.set_table(0, sevens_at([5, 7, 11, 15, 19, 21])) succeeds
}

test "a group is checked in the orders that only combined mirrors give it" {
  var network = Network.new(heaps(6, 2), [[0, 2, 4]])
  network.set_table(0, [0, 1, 1, 2, 1, 2, 2, 3])
  expect network.set_table(0, [0, 1, 1, 2, 1, 2, 5, 3]) fails :unequal_mirrors(3 | 5, 6)
  expect network.score([1, 1, 0, 0, 0, 0]) == 20
}

test "one odd weight among Nim's 17 million is found" {
  var network = Network.new(heaps(6, 16), [[0, 1, 2, 3, 4, 5]])
  var weights = List.filled(16_777_216, i16(1000))
  network.set_table(0, weights)
  weights[16_777_214] = 999
  twins = List.filled_by(5, at => 16_777_215 - 16.pow(at + 1))
  expect refusal(edit network, 0, weights) is some(:unequal_mirrors(twin, 16_777_214))
    and twins.has(twin)
  expect network.score([15, 15, 15, 15, 15, 14]) == 1000
}

// This would fail by running out of the steps that a test may take.
test "no large table stalls when it's set or loaded, however mirrors reorder its group" {
  var rng = random.new(each(0..2))
  (described, group_size) = match each(0..3) {
    0 => (heaps(7, 7), 7)
    1 => (heaps(8, 7), 7)
    else => (pairs(11), 22)
  }

  shape = shuffled(described, edit rng)
  var network = Network.new(shape, [any_cells(shape.cell_count, group_size, edit rng)])
  weights = List.filled(network.table(0).size, i16(1000))
  network.set_table(0, weights)
  expect Network.from_bytes(shape, network.to_bytes()).table(0) == weights
}
