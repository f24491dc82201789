// Runs every feature at the size of a strong 2048 player, which has 33 million weights.

import random
import tinytables { Change, Game, Network, Shape, win }

fn require_that(holds: Bool, rule: Str) {
  if not holds { panic("broken: {rule}") }
}

fn main() {
  shape = Shape.grid(4, 4, 16, :full)
  var network = Network.new(shape, [[0, 1, 2, 3, 4, 5], [0, 1, 2, 4, 5, 6]]), rng = random.new(1)
  games = List.filled_by(200, _ => {
    moves = List.filled_by(100, _ => {
      List.filled_by(4, _ => Change { cell: rng.below(16), state: u8(rng.below(16)) })
    })

    Game { start: shape.empty_position(), moves, outcome: i32(rng.between(-win, win)) }
  })

  for game in games { network.learn(game, rate: 1.0) }
  require_that(network.weak_groups(games, win / 100).is_empty(), "both groups have learned")

  loaded = Network.from_bytes(shape, network.to_bytes())
  var board = loaded.board(shape.empty_position())
  for game in games {
    for move in game.moves {
      board.play(move)
      images = shape.mirror_images(board.cells)
      require_that(images.all(image => network.score(image) == board.score()), "scores agree")
    }

    while board.undo() {}
    require_that(board.cells == game.start, "undo leads back to the start")
  }
}
