import parallel
import random
import tinytables { Change, Moves, Network, Player, Shape }
import ./helpers { position_after }
import ./one_cell { one_cell, to }
import ./random_inputs { any_move, any_network, any_position, any_reward, long_move, wide_network }

fn corner_network() -> Network {
  var network = Network.new(Shape.grid(3, 3, 3, :full), [[0]])
  network.set_weight(0, [1], 10)
  network.set_weight(0, [2], -3)
  network
}

test "one undo takes back a whole move" {
  network = corner_network()
  var board = network.board(network.shape.empty_position())
  board.play([Change { cell: 0, state: 1 }])
  board.play([Change { cell: 8, state: 2 }, Change { cell: 0, state: 2 }])
  expect board.score() == -6 and board.move_count() == 2
  expect board.undo()
  expect board.score() == 10 and board.cells == [1, 0, 0, 0, 0, 0, 0, 0, 0]
  expect board.undo()
  expect not board.undo()
  expect board.score() == 0 and board.cells == network.shape.empty_position()
}

test "a move with a bad change is refused whole" {
  network = corner_network()
  var board = network.board(network.shape.empty_position())
  good = Change { cell: 0, state: 1 }
  expect board.play([good, Change { cell: 9, state: 1 }]) fails :no_such_cell(9)
  expect board.play([good, Change { cell: -1, state: 1 }]) fails :no_such_cell(-1)
  expect board.play([good, Change { cell: 2, state: 3 }]) fails :no_such_state(3)
  expect board.score_after([Change { cell: 2, state: 3 }]) fails :no_such_state(3)
  expect board.score_after([good, Change { cell: 9, state: 1 }]) fails :no_such_cell(9)
  expect board.score() == 0 and board.move_count() == 0
  expect board.cells == network.shape.empty_position()
}

test "a board can't start from a position that doesn't fit" {
  network = corner_network()
  expect network.board([0]) fails :wrong_size(1)
}

test "a cell can go from its highest state to its lowest" {
  var network = Network.new(Shape.new(2, 256), [[0, 1]])
  network.set_weight(0, [0, 255], 5)
  var board = network.board([255, 255])
  board.play([Change { cell: 0, state: 0 }])
  expect board.score() == 5
}

test "a board's total is exact, and apart from its score" {
  network = one_cell()
  var board = network.board([0])
  board.play(to(3), reward: 50)
  for _ in 0..2 { board.play([], reward: 2_147_483_647) }
  expect board.total() == 4_294_967_344 and board.score() == 70
  expect board.play(to(4), reward: 5) fails :no_such_state(4)
  expect board.total() == 4_294_967_344 and board.score() == 70
  for total in [2_147_483_697, 50, 0] { expect board.undo() and board.total() == total }
}

test "a copy of a board can undo and play without changing the first" {
  network = one_cell()
  var board = network.board([0])
  board.play(to(1), reward: 5)

  var other = copy board
  expect other.undo()
  other.play(to(2), reward: 7)
  expect other.score() == 40 and other.total() == 7
  expect board.score() == 100 and board.total() == 5
}

type Step = play | undo | look_ahead

test "the running score is the model's fresh sum after every step" (seed: u32, steps: List<Step>) {
  var rng = random.new(seed)
  (network, model) = any_network(edit rng)
  var positions: List<List<u8>> = [any_position(network.shape, edit rng)]
  var board = network.board(positions[0]), rewards = List<Int>()
  for step in steps {
    move = any_move(network.shape, edit rng)
    next = position_after(positions[positions.size - 1], move)
    match step {
      :play => {
        reward = any_reward(edit rng)
        board.play(move, reward)
        rewards.push(reward)
        positions.push(next)
      }
      :undo => {
        expect board.undo() == (positions.size > 1)
        if positions.size > 1 { _ = positions.pop() }
        _ = rewards.pop()
      }
      :look_ahead => expect board.score_after(move) == model.score(next)
    }

    expect board.cells == positions[positions.size - 1]
    expect board.move_count() == positions.size - 1
    expect board.score() == model.score(board.cells)
    expect board.total() == rewards.sum()
  }
}

// Says whether the running score stays right through a long walk and all the way back.
fn survives_walk(network: Network, seed: Int) -> Bool {
  var rng = random.new(seed), board = network.board(network.shape.empty_position())
  for _ in 0..500 {
    board.play(any_move(network.shape, edit rng))
    if board.score() != network.score(board.cells) { return false }
  }

  while board.undo() {
    if board.score() != network.score(board.cells) { return false }
  }

  board.cells == network.shape.empty_position()
}

test "boards on several threads can share one network" {
  var rng = random.new(each(0..8))
  (network, _) = any_network(edit rng)
  expect parallel.map([1, 2, 3], seed => survives_walk(network, seed)) == [true, true, true]
}

test "a look-ahead reports the first bad change, and leaves the board as it was" {
  var rng = random.new(1), moves = Moves.new()
  (network, _) = wide_network(each(20, 140), 12, edit rng)
  cells = any_position(network.shape, edit rng)
  good = List.filled(each(0, 1, 2), Change { cell: 3, state: 1 })
  moves.add([Change { cell: 4, state: 2 }])
  moves.add(good + [Change { cell: 5, state: 3 }])
  moves.add([Change { cell: -1, state: 3 }])

  var board = network.board(cells)
  expect board.best_move(moves, :maximizer) fails :no_such_state(3)
  expect board.score_after(good + moves.at(2)) fails :no_such_cell(-1)
  expect board.cells == cells
  expect board.score_after(good) == network.score(position_after(cells, good))
}

test "the best move is the first with the best reward plus score" {
  network = one_cell()
  var board = network.board([0]), moves = Moves.new()
  moves.add(to(1))
  moves.add(to(2), reward: 60)
  moves.add(to(3), reward: 50)
  expect board.best_move(moves, :maximizer) == 2 and board.best_move(moves, :minimizer) == 0
  expect board.score_after(moves.at(2)) == 70
}

test "the best move is the first with the model's best score" (seed: u32, player: Player) {
  var rng = random.new(seed)
  (network, model) = any_network(edit rng)
  cells = any_position(network.shape, edit rng)
  var board = network.board(cells), moves = Moves.new(), scores = List<Int>()
  for _ in 0..rng.below(6) {
    move = any_move(network.shape, edit rng)
    moves.add(move)
    scores.push(model.score(position_after(cells, move)))
  }

  best = if player is :maximizer { scores.max() } else { scores.min() }
  expect board.best_move(moves, player) == scores.find_where(score => score == best)
  expect board.cells == cells and board.move_count() == 0
}

test "the best of many moves is found wherever it's listed" {
  var network = Network.new(Shape.new(2, 3), List.filled(each(1, 20), [0, 1].list()))
  var moves = Moves.new()
  network.set_weight(0, [2, 2], 1)
  best = each(0..40)
  for index in 0..40 {
    state: u8 = if index == best or index == 39 { 2 } else { 1 }
    moves.add([Change { cell: 0, state: 2 }, Change { cell: 1, state }])
  }

  var board = network.board([0, 0])
  expect board.best_move(moves, :maximizer) == best
}

test "a pass and a move of two cells aren't taken for two moves of one" {
  var network = Network.new(Shape.new(2, 2), [[0, 1]]), moves = Moves.new()
  network.set_weight(0, [1, 0], 9)
  network.set_weight(0, [1, 1], 1)
  moves.add([])
  moves.add([Change { cell: 0, state: 1 }, Change { cell: 1, state: 1 }])
  var board = network.board([0, 0])
  expect board.best_move(moves, :maximizer) == 1
}

test "rewards count in the best of many moves, however they're compared" {
  var rng = random.new(each(0..6)), moves = Moves.new(), worths = List<Int>()
  (network, _) = wide_network(each(20, 140), 12, edit rng)
  are_single = each(false, true)
  var board = network.board(any_position(network.shape, edit rng))
  for _ in 0..40 {
    change = Change { cell: rng.below(12), state: u8(rng.below(3)) }
    move = if are_single { [change].list() } else { long_move(network.shape, edit rng) }
    reward = any_reward(edit rng)
    moves.add(move, reward)
    worths.push(reward + network.score(position_after(board.cells, move)))
    expect board.best_move(moves, :maximizer) == worths.find_max_by(worth => worth)
    expect board.best_move(moves, :minimizer) == worths.find_min_by(worth => worth)
  }
}

test "odds weigh an average worth, and not a player's choice" {
  network = one_cell()
  var board = network.board([0]), moves = Moves.new()
  moves.add(to(1), odds: 9)
  moves.add(to(2), reward: 60, odds: 0)
  moves.add(to(3), reward: 50)
  expect board.best_move(moves, :maximizer) == 2 and board.best_move(moves, :minimizer) == 0
  expect board.average_worth(moves) == 102
  expect board.score() == 0 and board.total() == 0
}

test "an average worth rounds toward zero, needs some odds, and checks every move" {
  network = one_cell()
  var board = network.board([0]), moves = Moves.new()
  expect board.average_worth(moves) is none

  odds: u16 = each(0, 1)
  moves.add(to(1), -105, odds)
  moves.add(to(2), -42, odds)
  expect board.average_worth(moves) == if odds == 0 { none } else { -3 }

  moves.add(to(4), odds: 0)
  expect board.average_worth(moves) fails :no_such_state(4)
  expect board.cells == [0] and board.score() == 0 and board.total() == 0
}

test "an average worth is exact where its sum needs more than 64 bits" {
  network = one_cell()
  var board = network.board([0]), moves = Moves.new()
  reward = each(i32.min_value(), i32.max_value())
  for _ in 0..70_000 { moves.add(to(1), reward, odds: 65_535) }
  expect board.average_worth(moves) == Int(reward) + 100
}

test "an average worth is the mean of the model's worths, each repeated by its odds" (seed: u32) {
  var rng = random.new(seed)
  (network, model) = any_network(edit rng)
  cells = any_position(network.shape, edit rng)
  var board = network.board(cells), moves = Moves.new(), worths = List<Int>()
  for _ in 0..rng.below(6) {
    move = any_move(network.shape, edit rng)
    reward = any_reward(edit rng)
    odds = u16(rng.below(4))
    moves.add(move, reward, odds)
    worths.grow_by(odds, reward + model.score(position_after(cells, move)))
  }

  expect board.average_worth(moves) == worths.sum().checked_div(worths.size)
  expect board.cells == cells and board.move_count() == 0 and board.total() == 0
}
