// A game program that trains by self-play and then searches with what it learned, for three games.
// The answers go to standard output, so that two builds can be compared, and the times to the log.
//
//     load [connect-four | othello | 2048]...

import random { Rng }
import tinytables { Board, Game, Moves, Network, Shape, Turn }
import /demo/connect_four
import /examples/twenty48
import ./fast_2048
import ./othello

const search_positions = 50_000_000
const fresh_positions = 1_000_000
const report_games = 10_000

type Kind = connect_four | othello | twenty48

// Training stops at whichever of its limits comes first.
data Plan {
  kind: Kind,
  start: List<u8>,
  games: Int = Int.max_value(),
  plies: Int = Int.max_value(),
  exploration: F64,
  depth: Int,
}

fn main() {
  names: List<Text> = if Env.args().is_empty() {
    ["connect-four", "othello", "2048"]
  } else {
    Env.args().map(arg => "{arg}")
  }

  for name in names {
    Console.print(name)
    match name {
      "connect-four" => {
        shape = Shape.grid(connect_four.width, connect_four.height, 3, :left_right)
        groups = connect_four.candidate_groups().map(group => group.cells)
        start = shape.empty_position()
        run(Network.new(shape, groups), Plan {
          kind: :connect_four,
          start,
          games: 500_000,
          exploration: 0.3,
          depth: 5,
        })
      }
      "othello" => run(
        Network.new(Shape.grid(8, 8, 3, :full, extra_cells: 1), othello.groups()),
        Plan { kind: :othello, start: othello.start(), games: 50_000, exploration: 0.1, depth: 4 },
      )
      "2048" => run(Network.new(Shape.grid(4, 4, 16, :full), twenty48.groups()), Plan {
        kind: :twenty48,
        start: fast_2048.start(),
        plies: 2 * 5_000_000,
        exploration: 0.0,
        depth: 5,
      })
      else => panic("the games are connect-four, othello and 2048")
    }
  }
}

fn rules(kind: Kind, cells: [u8], ply: Int, edit moves: Moves, edit dice: Rng) -> Turn {
  match kind {
    :connect_four => connect_four.rules(cells, edit moves)
    :othello => othello.rules(cells, edit moves)
    :twenty48 => fast_2048.rules(cells, ply, edit moves, edit dice)
  }
}

fn run(take network: Network, plan: Plan) {
  var clock = Clock.monotonic()
  games = train(edit network, plan)
  lap("train", edit clock)

  search_games(network, plan, games)
  lap("search", edit clock)

  var total = 0
  visit_positions(games, 1, (cells, _) => {
    total += network.score(cells)
    1
  }, fresh_positions)

  Console.print("  fresh scores add up to {total}")
  lap("fresh", edit clock)

  Console.print("  spreads are {network.contributions(games).map(group => group.spread)}")
  weakest = network.weak_groups(games, Int.max_value())[0]
  lap("report", edit clock)

  smaller = network.without([weakest])
  saved = smaller.to_bytes()
  loaded = Network.from_bytes(smaller.shape, saved)
  Console.print(
    "  without group {weakest}, it saves as {saved.size} bytes with checksum {saved.load_le32(saved.size - 4)}, and scores {loaded.score(plan.start)}"
  )
  lap("save", edit clock)
}

fn lap(label: Str, edit clock: MonotonicTime) {
  now = Clock.monotonic()
  Log.line("  {label} {(now - clock).ms()} ms")
  clock = now
}

// Learns each game as soon as it's played, and returns the last of them.
fn train(edit network: Network, plan: Plan) -> List<Game> {
  var rng = random.new(1), dice = random.new(2), kept = List<Game>(), played = 0, plies = 0
  while played < plan.games and plies < plan.plies {
    var ply = 0
    game = network.self_play(plan.start, (cells, edit moves) => {
      ply += 1
      rules(plan.kind, cells, ply - 1, edit moves, edit dice)
    }, edit rng, plan.exploration)

    network.learn(game)
    plies += game.moves.size
    if played < report_games { kept.push(game) } else { kept[played % report_games] = game }
    played += 1
  }

  Console.print("  trained on {played} games of {plies} plies")
  kept
}

// Visits every `gap`th position of the games, over and over, until the counts that `visit` returns
// reach `enough`.
fn visit_positions<E>(games: [Game], gap: Int, visit: fn([u8], Int) -> Int fails E, enough: Int)
    fails E {
  var done = 0, wait = 0
  loop {
    for game in games {
      var cells = copy game.start
      for ply, move in game.moves {
        if wait == 0 {
          done += visit(cells, ply)
          if done >= enough { return }
          wait = gap
        }

        wait -= 1
        for change in move { cells[change.cell] = change.state }
      }
    }
  }
}

// The checksum adds up every score that the search reads.
type Search { kind: Kind, dice: Rng, positions: Int = 0, checksum: Int = 0 }

fn search_games(network: Network, plan: Plan, games: [Game]) {
  var search = Search { kind: plan.kind, dice: random.new(3) }, total = 0
  var move_lists = List.filled(plan.depth, Moves.new())
  visit_positions(games, 37, (cells, ply) => {
    var board = network.board(cells)
    before = search.positions
    total += search.value(edit board, edit move_lists, ply)
    search.positions - before
  }, search_positions)

  Console.print("  searched {search.positions} positions, for {total} and {search.checksum}")
}

// Returns a position's expectimax value. There's a list of moves for each level that's left.
// allow(deep-input): a plan's depth is a small constant.
fn Search.value(edit self, edit board: Board, edit move_lists: [Moves], ply: Int) -> Int
    fails tinytables.BoardError {
  decreases move_lists.size

  move_lists[0].clear()
  turn = rules(@kind, board.cells, ply, edit move_lists[0], edit @dice)
  if turn is :over(outcome) { return outcome }

  count = move_lists[0].count()
  var low = Int.max_value(), high = Int.min_value(), total = 0
  for index in 0..count {
    value = if move_lists.size == 1 {
      board.score_after(move_lists[0].at(index))
    } else {
      board.play(move_lists[0].at(index))
      @checksum += board.score()
      deeper = @value(edit board, edit move_lists[1..], ply + 1)
      _ = board.undo()
      deeper
    }

    (low, high, total) = (min(low, value), max(high, value), total + value)
  }

  @positions += count
  @checksum += total
  match turn {
    :player(:maximizer) => high
    :player(:minimizer) => low
    else => total / count
  }
}
