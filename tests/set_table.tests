import random { Rng }
import sim
import tasks
import tinytables { Change, Game, Network, Shape, TableError }
import ./helpers { refusal, tables_of }
import ./one_cell { one_cell, to }
import ./random_inputs { any_game, any_network, any_weight }

test "a list replaces a table, and reads back as it was given" {
  var network = Network.new(Shape.new(1, 4), [[0]])
  network.set_table(0, [0, 100, 40, 70])
  expect network.table(0) == [0, 100, 40, 70] and network.score([2]) == 40

  network.set_table(0, [-32_768, 32_767, 0, 5])
  expect network.table(0) == [-32_768, 32_767, 0, 5] and network.score([2]) == 0
  loaded = Network.from_bytes(network.shape, network.to_bytes())
  expect loaded.table(0) == [-32_768, 32_767, 0, 5] and loaded.score([2]) == 0
}

test "long runs of zeros replace old weights too" {
  var network = Network.new(Shape.new(2, 100), [[], [0, 1], []])
  network.set_table(1, List.filled(10_000, each(i16(0), 9)))
  var weights = List.filled(10_000, i16(0))
  weights[each(0, 2047, 2048, 9999)] = 5
  network.set_table(1, weights)
  expect tables_of(network) == [[0], weights, [0]]
}

test "a list of the wrong length is refused, and changes nothing" {
  var network = one_cell()
  saved = network.to_bytes()
  expect network.set_table(0, []) fails :wrong_length(0, 4)
  expect network.set_table(0, [1, 2, 3]) fails :wrong_length(3, 4)
  expect network.set_table(0, [1, 2, 3, 4, 5]) fails :wrong_length(5, 4)
  expect network.table(0) == [0, 100, 40, 70] and network.to_bytes() == saved
}

test "a list that would score mirror images differently is refused, and changes nothing" {
  var network = Network.new(Shape.grid(2, 1, 2, :left_right), [[0], [0, 1]])
  network.set_table(0, [8, 9])
  network.set_table(1, [1, 2, 2, 3])
  saved = network.to_bytes()
  (left, right) = each((i16(6), i16(7)), (0, 7), (6, 0))
  expect network.set_table(1, [5, left, right, 8]) fails :unequal_mirrors(1, 2)
  expect tables_of(network) == [[8, 9], [1, 2, 2, 3]] and network.to_bytes() == saved
}

test "a refusal says what's wrong" {
  expect "{TableError.wrong_length(3, 4)}" == "the list has 3 weights, but this group's table has 4"
  expect "{TableError.unequal_mirrors(1, 2)}"
    == "the weights at indexes 1 and 2 differ, but their patterns are mirror images"
}

test "a refusal writes both lengths with commas" {
  var network = Network.new(Shape.new(6, 16), [[0, 1, 2, 3, 4, 5]])
  expect refusal(edit network, 0, List.filled(16_777_215, i16(0))) is some(error)
    and "{error}" == "the list has 16,777,215 weights, but this group's table has 16,777,216"
}

test "a group that's out of range is the caller's bug" {
  sim.allow_panics(1)
  group = each(-1, 1)
  expect tasks.isolated(() => {
    var network = one_cell()
    network.set_table(group, [1, 2, 3, 4])
  }) fails tasks.StopReport { .. }
}

test "learning starts from a table that was set" {
  var network = Network.new(Shape.new(1, 4), [[0]])
  network.set_table(0, [0, 100, 40, 70])
  network.learn(Game { start: [0], moves: [to(1)], outcome: 20, rewards: [40] }, rate: 0.5)
  expect network.table(0) == [50, 60, 40, 70]
}

test "each group's table is set on its own, and a board reads them all" {
  var network = Network.new(Shape.grid(3, 1, 2, :asymmetric), [[2, 0], [1], []])
  network.set_table(0, [1, 2, 3, 4])
  expect tables_of(network) == [[1, 2, 3, 4], [0, 0], [0]]
  network.set_table(1, [0, 500])
  network.set_table(2, [7])

  var board = network.board([1, 0, 0])
  expect board.score() == 9
  board.play([
    Change { cell: 0, state: 0 },
    Change { cell: 1, state: 1 },
    Change { cell: 2, state: 1 },
  ])
  expect board.score() == 510
  expect board.undo() and board.score() == 9
}

test "every weight of the 2048 example's network can start at 1,000" {
  groups: List<List<Int>> = [
    [0, 1, 2, 3, 4, 5],
    [4, 5, 6, 7, 8, 9],
    [0, 1, 2, 4, 5, 6],
    [4, 5, 6, 8, 9, 10],
  ]
  var network = Network.new(Shape.grid(4, 4, 16, :full, extra_cells: 1), groups)
  weights = List.filled(16_777_216, i16(1000))
  for group in 0..4 { network.set_table(group, weights) }

  var cells = network.shape.empty_position()
  expect network.score(cells) == 28_000
  cells[5] = 1
  expect network.score(cells) == 28_000
}

// Half of these lists suit the table. The rest have a weight changed, added or removed.
fn any_list(keys: [(Int, List<u8>)], edit rng: Rng) -> List<i16> {
  var chosen = Map<(Int, List<u8>), i16>(), weights = List<i16>()
  for key in keys {
    weight = if rng.chance(0.3) { 0 } else { any_weight(edit rng) }
    weights.push(chosen.get_or_insert(key, weight))
  }

  at = rng.below(weights.size)
  match rng.below(8) {
    0 => weights[at] = 0
    1 => weights[at] = any_weight(edit rng)
    2 => weights.push(0)
    3 => weights.truncate(weights.size - 1)
    else => {}
  }

  weights
}

test "lists are accepted, refused, scored and learned from as in the model" (seed: u32) {
  var rng = random.new(seed)
  var (network, model) = any_network(edit rng)
  var tables = tables_of(network)
  for group in 0..network.group_count() {
    keys = model.table_keys(network.shape, group)
    weights = any_list(keys, edit rng)
    if model.set_table(network.shape, group, weights) {
      network.set_table(group, weights)
      tables[group] = weights
    } else if weights.size != keys.size {
      expect refusal(edit network, group, weights) == :wrong_length(weights.size, keys.size)
    } else {
      expect refusal(edit network, group, weights) is some(:unequal_mirrors(first, second))
        and first < second
        and keys[first] == keys[second]
        and weights[first] != weights[second]
    }

    expect tables_of(network) == tables
  }

  expect tables_of(Network.from_bytes(network.shape, network.to_bytes())) == tables
  game = any_game(network.shape, edit rng)
  expect network.contributions([game]) == model.contributions([game])
  network.learn(game, rate: 0.5)
  model.learn(game, 50)
  var board = network.board(game.start)
  for move in game.moves {
    board.play(move)
    expect board.score() == model.score(board.cells)
  }
}
