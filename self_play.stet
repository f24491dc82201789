// Games that a network plays against itself, under rules that the caller gives.

part of tinytables

// What comes next in a position. By `chance`, a move is drawn in proportion to its odds. `over`
// holds the game's outcome.
pub type Turn = player(Player) | chance | over(i32)

// The rules said that the game goes on from this position, but listed no move, or gave chance only
// moves with odds of 0.
pub data NoMoves { cells: List<u8> }

NoMoves is Shown {
  fn text(self) -> Text {
    "the game isn't over, but the rules give no move in {@cells.map(state => Int(state))}"
  }
}

// Plays one game, to be given to `learn`. For each position, `rules` adds the legal moves to an
// empty list and says whose turn it is. Each player makes its best move, or with a probability of
// `exploration` a random one. A game that isn't over after `max_moves` has no outcome. Its
// `rewards` are left empty if all are 0, and so is `by_chance` if chance made no move.
pub fn Network.self_play<E>(
  self,
  start: [u8],
  rules: fn([u8], edit Moves) -> Turn fails E,
  edit rng: Rng,
  exploration: F64 = 0.1,
  max_moves: Size = 10_000,
) -> Game fails BoardError | NoMoves | E {
  require 0.0 <= exploration <= 1.0

  // `learn` accepts the game, which lacks an outcome only if it reached `max_moves`.
  claim if succeeds {
    result.start == start and @shape.fits(start) and result.moves.all(move => @shape.allows(move))
  }

  claim if succeeds {
    result.moves.size == max_moves or result.moves.size < max_moves and result.outcome is not none
  }

  // Nothing here needs an undo or a running score, so there's no Board.
  @shape.check_position(start)
  var cells = copy start, tracker = Tracker.new(@shape, @scoring, @weights, start)
  var moves = Moves.new(), game = Game { start, moves: [], outcome: none }
  game.moves.reserve(64)
  loop {
    moves.clear()
    turn = rules(cells, edit moves)
    if turn is :over(outcome) { game.outcome = outcome }
    if turn is :over(_) or game.moves.size == max_moves { break }

    // Chance draws as if each move were listed as many times as its odds.
    count = if turn is :chance { moves.total_odds() } else { moves.count() }
    if count == 0 { fail NoMoves { cells } }

    choice = if turn is :chance {
      moves.index_by_odds(rng.below(count))
    } else if turn is :player(player) and not rng.chance(exploration) {
      tracker.best_move(edit cells, moves, player.sign()) else panic("there's at least one move")
    } else {
      rng.below(count)
    }

    move = moves.at(choice)
    @shape.check_move(move)
    tracker.follow(edit cells, move)
    record(edit game.rewards, game.moves.size, moves.reward_at(choice), 0)
    record(edit game.by_chance, game.moves.size, turn is :chance, false)
    game.moves.push(move)
  }

  // Callers keep thousands of games for a report.
  game.moves.shrink_to_fit()
  game.rewards.shrink_to_fit()
  game.by_chance.shrink_to_fit()
  game
}

// Adds a move's entry to one of a game's lists, which stays empty while every entry is `usual`.
inline fn record<T: Plain + Equal>(edit entries: List<T>, ply: Size, entry: T, usual: T) {
  if entries.is_empty() and entry == usual { return }
  entries.grow_to(ply, usual)
  entries.push(entry)
}
