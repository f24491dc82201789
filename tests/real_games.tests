// Compares the package with the model on the games in load/.

import random
import tinytables { Moves, Network, Shape, Turn }
import /demo/connect_four
import /examples/twenty48
import /load/fast_2048
import /load/othello
import ./helpers { position_after, positions_of }
import ./model { Model }

// Plays the start of two games, and checks each choice, each score and the report.
fn check_self_play(
  shape: Shape,
  groups: [List<Int>],
  start: [u8],
  rules: fn([u8], Int, edit Moves) -> Turn,
) {
  var network = Network.new(shape, groups), model = Model { mirrors: shape.mirrors, groups }
  var rng = random.new(1)
  for exploration in [1.0, 0.0] {
    var ply = 0
    var game = network.self_play(start, (cells, edit moves) => {
      ply += 1
      rules(cells, ply - 1, edit moves)
    }, edit rng, exploration, max_moves: 8)

    positions = positions_of(game)
    for at, move in game.moves {
      var moves = Moves.new()
      :player(player) = rules(positions[at], at, edit moves) else continue
      if exploration > 0.0 { continue }
      sign = if player is :maximizer { 1 } else { -1 }
      scores = List.filled_by(
        moves.count(),
        index => model.score(position_after(positions[at], moves.at(index))),
      )
      expect move
        == moves.at(scores.find_max_by(score => sign * score) else panic("there's a move"))
    }

    game.outcome = 100_000
    network.learn(game)
    model.learn(game, 10)
    for cells in positions { expect network.score(cells) == model.score(cells) }
    expect network.contributions([game]) == model.contributions([game])
  }
}

test "Connect Four" {
  shape = Shape.grid(7, 6, 3, :left_right)
  groups = connect_four.candidate_groups().map(group => group.cells)
  check_self_play(
    shape,
    groups,
    shape.empty_position(),
    (cells, _, edit moves) => connect_four.rules(cells, edit moves),
  )
}

test "Othello" {
  shape = Shape.grid(8, 8, 3, :full, extra_cells: 1)
  check_self_play(
    shape,
    othello.groups(),
    othello.start(),
    (cells, _, edit moves) => othello.rules(cells, edit moves),
  )
}

// Eight plies can't make a tile over 16, so five states are enough.
test "2048" {
  var dice = random.new(2)
  check_self_play(
    Shape.grid(4, 4, 5, :full),
    twenty48.groups(),
    fast_2048.start(),
    (cells, ply, edit moves) => fast_2048.rules(cells, ply, edit moves, edit dice),
  )
}
