// Times scoring and learning on random games, with the groups that three well-known games use.

import random { Rng }
import tinytables { Change, Game, Network, Shape, win }
import /examples/twenty48
import /load/othello

const game_count = 20_000
const game_length = 50

fn main() {
  connect_four = List.filled_by(10, i => block(7, i % 2, i / 2, 4, 2))
    + List.filled_by(9, i => block(7, i % 3, i / 3, 2, 4))
  measure("Connect Four", Network.new(Shape.grid(7, 6, 3, :left_right), connect_four), 1)
  measure("Othello", Network.new(Shape.grid(8, 8, 3, :full), othello.square_groups()), 6)
  measure("2048", Network.new(Shape.grid(4, 4, 16, :full), twenty48.groups()), 8)
}

fn block(width: Int, x: Int, y: Int, columns: Int, rows: Int) -> List<Int> {
  List.filled_by(columns * rows, i => (y + i / columns) * width + x + i % columns)
}

fn random_game(shape: Shape, max_changes: Int, edit rng: Rng) -> Game {
  moves = List.filled_by(game_length, _ => {
    List.filled_by(rng.between(1, max_changes), _ => {
      Change { cell: rng.below(shape.cell_count), state: u8(rng.below(shape.state_count)) }
    })
  })

  Game { start: shape.empty_position(), moves, outcome: i32(rng.between(-win, win)) }
}

fn measure(name: Str, take network: Network, max_changes: Int) {
  var rng = random.new(1)
  games = List.filled_by(game_count, _ => random_game(network.shape, max_changes, edit rng))
  Console.print("{name}: {network.lookup_count()} lookups, up to {max_changes} changes a move")

  _ = timed("learn", () => {
    for game in games { network.learn(game) }
    0
  })

  var board = network.board(network.shape.empty_position())
  _ = timed("score_after", () => games.sum(game => game.moves.sum(move => board.score_after(move))))

  running = timed("play and undo", () => games.sum(game => {
    var total = 0
    for move in game.moves {
      board.play(move)
      total += board.score()
    }

    while board.undo() {}
    total
  }))

  fresh = timed("fresh score", () => games.sum(game => {
    var total = 0, cells = copy game.start
    for move in game.moves {
      for change in move { cells[change.cell] = change.state }
      total += network.score(cells)
    }

    total
  }))

  if running != fresh { panic("the running scores differ from the fresh ones") }
}

// Prints how many moves a second the work got through, and returns its total.
fn timed<E>(label: Str, work: fn() -> Int fails E) -> Int fails E {
  start = Clock.monotonic()
  total = work()
  millions = F64(game_count * game_length) / (Clock.monotonic() - start).float_seconds() / 1e6
  Console.print(
    "  {label.pad_end(14)}{millions.to_fixed(1).pad_start(6)} million a second (total {total})"
  )
  total
}
