// The model's random networks are small. These have from a few lookups to a few hundred, on boards
// of up to 300 cells, and so reach code that's chosen by a network's size.

import random { Rng }
import tinytables { Game, Moves, Network, Shape }
import ./helpers { position_after, positions_of }
import ./model { Model }
import ./random_inputs { any_position, long_move, wide_network, with_any_weights }

fn check_board(network: Network, model: Model, game: Game, edit rng: Rng) {
  var board = network.board(game.start)
  for move in game.moves {
    var moves = Moves.new(), scores = List<Int>()
    for index in 0..3 {
      moves.add(long_move(network.shape, edit rng))
      scores.push(model.score(position_after(board.cells, moves.at(index))))
      expect board.score_after(moves.at(index)) == scores[index]
    }

    expect board.best_move(moves, :maximizer) == scores.find_max_by(score => score)
    expect board.best_move(moves, :minimizer) == scores.find_min_by(score => score)
    board.play(move)
    expect board.score() == model.score(board.cells)
    expect board.score() == network.score(board.cells)
  }

  // A look-ahead reads the indexes that the undo has put back, which the score alone wouldn't show.
  for cells in reverse positions_of(game) {
    move = long_move(network.shape, edit rng)
    expect board.cells == cells and board.score() == network.score(cells)
    expect board.score_after(move) == network.score(position_after(cells, move))
    _ = board.undo()
  }
}

fn check_against_model(take network: Network, take model: Model, game: Game, edit rng: Rng) {
  network.learn(game, rate: 0.5)
  model.learn(game, 50)
  check_board(network, model, game, edit rng)
  expect network.contributions([game, game]) == model.contributions([game, game])
}

fn long_game(shape: Shape, edit rng: Rng) -> Game {
  moves = List.filled_by(6, _ => long_move(shape, edit rng))
  Game { start: any_position(shape, edit rng), moves, outcome: 100_000 }
}

test "it agrees with the model on both sides of each multiple of 16 lookups" {
  lookups = 16 * each(1..10) + each(-1, 0, 1)
  var rng = random.new(lookups)
  (network, model) = wide_network(lookups, 12, edit rng)
  check_against_model(network, model, long_game(network.shape, edit rng), edit rng)
}

test "it agrees with the model at any size" (seed: u32) {
  var rng = random.new(seed)
  cell_count = [4, 16, 64, 65, 130, 300][rng.below(6)]
  (network, model) = wide_network(rng.below(140), cell_count, edit rng)
  check_against_model(network, model, long_game(network.shape, edit rng), edit rng)
}

test "it agrees with the model where twins outnumber the lookups" {
  var rng = random.new(1)
  rings: List<List<Int>> = [[0, 2, 8, 6], [1, 5, 7, 3], [0, 1, 2], [3, 4, 5]]
  (network, model) =
    with_any_weights(Shape.grid(3, 3, 3, :full), rings.repeat(each(1, 2, 4, 5)), edit rng)
  check_against_model(network, model, long_game(network.shape, edit rng), edit rng)
}
