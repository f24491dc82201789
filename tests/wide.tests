// The model's random networks are small. These have from a few lookups to a few hundred, on boards
// of up to 300 cells, and so reach code that's chosen by a network's size.

import random { Rng }
import tinytables { Change, Game, Moves, Network, Shape }
import ./helpers { position_after, positions_of }
import ./model { Model }
import ./random_inputs { any_cells, any_position, any_reward, with_any_weights }

// With no mirrors, each group is one lookup.
fn wide_network(lookups: Size, cell_count: Size, edit rng: Rng) -> (Network, Model) {
  groups = List.filled_by(lookups, _ => any_cells(cell_count, rng.between(1, 4), edit rng))
  with_any_weights(Shape.new(cell_count, 3), groups, edit rng)
}

// Half of the moves have one change. The rest have up to 20, and often change a cell twice.
fn long_move(shape: Shape, edit rng: Rng) -> List<Change> {
  List.filled_by(if rng.chance(0.5) { 1 } else { rng.below(21) }, _ => {
    Change { cell: rng.below(shape.cell_count), state: u8(rng.below(shape.state_count)) }
  })
}

fn check_board(network: Network, model: Model, game: Game, edit rng: Rng) {
  var board = network.board(game.start)
  for move in game.moves {
    var moves = Moves.new(), scores = List<Int>()
    for index in 0..3 {
      moves.add(long_move(network.shape, edit rng))
      scores.push(model.score(position_after(board.cells, moves.at(index))))
      expect board.score_after(moves.at(index)) == scores[index]
    }

    expect board.best_move(moves, :maximizer) == scores.find_max_by(score => score)
    expect board.best_move(moves, :minimizer) == scores.find_min_by(score => score)
    board.play(move)
    expect board.score() == model.score(board.cells)
    expect board.score() == network.score(board.cells)
  }

  // A look-ahead reads the indexes that the undo has put back, which the score alone wouldn't show.
  for cells in reverse positions_of(game) {
    move = long_move(network.shape, edit rng)
    expect board.cells == cells and board.score() == network.score(cells)
    expect board.score_after(move) == network.score(position_after(cells, move))
    _ = board.undo()
  }
}

fn check_against_model(take network: Network, take model: Model, game: Game, edit rng: Rng) {
  network.learn(game, rate: 0.5)
  model.learn(game, 50)
  check_board(network, model, game, edit rng)
  expect network.contributions([game, game]) == model.contributions([game, game])
}

fn long_game(shape: Shape, edit rng: Rng) -> Game {
  moves = List.filled_by(6, _ => long_move(shape, edit rng))
  Game { start: any_position(shape, edit rng), moves, outcome: 100_000 }
}

test "it agrees with the model on both sides of each multiple of 16 lookups" {
  lookups = 16 * each(1..10) + each(-1, 0, 1)
  var rng = random.new(lookups)
  (network, model) = wide_network(lookups, 12, edit rng)
  check_against_model(network, model, long_game(network.shape, edit rng), edit rng)
}

test "it agrees with the model at any size" (seed: u32) {
  var rng = random.new(seed)
  cell_count = [4, 16, 64, 65, 130, 300][rng.below(6)]
  (network, model) = wide_network(rng.below(140), cell_count, edit rng)
  check_against_model(network, model, long_game(network.shape, edit rng), edit rng)
}

test "it agrees with the model where twins outnumber the lookups" {
  var rng = random.new(1)
  rings: List<List<Int>> = [[0, 2, 8, 6], [1, 5, 7, 3], [0, 1, 2], [3, 4, 5]]
  (network, model) =
    with_any_weights(Shape.grid(3, 3, 3, :full), rings.repeat(each(1, 2, 4, 5)), edit rng)
  check_against_model(network, model, long_game(network.shape, edit rng), edit rng)
}

test "the best of many moves is found wherever it's listed" {
  var network = Network.new(Shape.new(2, 3), List.filled(each(1, 20), [0, 1].list()))
  var moves = Moves.new()
  network.set_weight(0, [2, 2], 1)
  best = each(0..40)
  for index in 0..40 {
    state: u8 = if index == best or index == 39 { 2 } else { 1 }
    moves.add([Change { cell: 0, state: 2 }, Change { cell: 1, state }])
  }

  var board = network.board([0, 0])
  expect board.best_move(moves, :maximizer) == best
}

test "a pass and a move of two cells aren't taken for two moves of one" {
  var network = Network.new(Shape.new(2, 2), [[0, 1]]), moves = Moves.new()
  network.set_weight(0, [1, 0], 9)
  network.set_weight(0, [1, 1], 1)
  moves.add([])
  moves.add([Change { cell: 0, state: 1 }, Change { cell: 1, state: 1 }])
  var board = network.board([0, 0])
  expect board.best_move(moves, :maximizer) == 1
}

test "a look-ahead reports the first bad change, and leaves the board as it was" {
  var rng = random.new(1), moves = Moves.new()
  (network, _) = wide_network(each(20, 140), 12, edit rng)
  cells = any_position(network.shape, edit rng)
  good = List.filled(each(0, 1, 2), Change { cell: 3, state: 1 })
  moves.add([Change { cell: 4, state: 2 }])
  moves.add(good + [Change { cell: 5, state: 3 }])
  moves.add([Change { cell: -1, state: 3 }])

  var board = network.board(cells)
  expect board.best_move(moves, :maximizer) fails :no_such_state(3)
  expect board.score_after(good + moves.at(2)) fails :no_such_cell(-1)
  expect board.cells == cells
  expect board.score_after(good) == network.score(position_after(cells, good))
}

test "self-play makes the model's best moves, with rows and without" {
  var rng = random.new(each(0..4))
  (network, model) = wide_network(each(20, 140), 12, edit rng)
  choices = List.filled_by(5, _ => List.filled_by(3, _ => long_move(network.shape, edit rng)))
  var ply = 0
  game = network.self_play(network.shape.empty_position(), (_, edit moves) => {
    if ply == choices.size { return :over(0) }
    for move in choices[ply] { moves.add(move) }
    ply += 1
    :player(:maximizer)
  }, edit rng, exploration: 0.0)

  positions = positions_of(game)
  for at, listed in choices {
    expect listed.max_by(move => model.score(position_after(positions[at], move))) == game.moves[at]
  }
}

test "rewards count in the best of many moves, however they're compared" {
  var rng = random.new(each(0..6)), moves = Moves.new(), worths = List<Int>()
  (network, _) = wide_network(each(20, 140), 12, edit rng)
  are_single = each(false, true)
  var board = network.board(any_position(network.shape, edit rng))
  for _ in 0..40 {
    change = Change { cell: rng.below(12), state: u8(rng.below(3)) }
    move = if are_single { [change].list() } else { long_move(network.shape, edit rng) }
    reward = any_reward(edit rng)
    moves.add(move, reward)
    worths.push(reward + network.score(position_after(board.cells, move)))
    expect board.best_move(moves, :maximizer) == worths.find_max_by(worth => worth)
    expect board.best_move(moves, :minimizer) == worths.find_min_by(worth => worth)
  }
}
