// Games that a network plays against itself, under rules that the caller gives.

part of tinytables

// The maximizer wants a high score, and the minimizer a low one.
pub type Player = maximizer | minimizer

// What comes next in a position. By `chance`, a move is drawn in proportion to its odds. `over`
// holds the game's outcome.
pub type Turn = player(Player) | chance | over(i32)

// The rules said that the game goes on from this position, but listed no move, or gave chance only
// moves with odds of 0.
pub data NoMoves { cells: List<u8> }

NoMoves is Shown {
  fn text(self) -> Text {
    "the game isn't over, but the rules give no move in {@cells.map(state => Int(state))}"
  }
}

// Returns each move's worth, which is its reward plus the score after it.
pub spec fn Network.worths(self, cells: [u8], moves: Moves) -> [Int] {
  range_list(0, moves.count()).map(at => {
    moves.reward_at(at) + @fresh_sum(position_after(cells, moves.list()[at]))
  })
}

// Returns the index of the move with the best worth for a player, or none if there are no moves. A
// move's worth is its reward plus the score after it. Of moves that tie, it picks the first.
pub fn Board.best_move(edit self, moves: Moves, player: Player) -> Int? fails BoardError {
  spec worths = (old @network).worths(old @cells, moves)
  claim succeeds == every move in moves.list() { @network.shape.allows(move) }
  claim if succeeds { (result is none) == (worths.size == 0) }
  claim if succeeds and result is some(best) {
    0 <= best < worths.size and every other, worth in worths {
      is_worse = if player is :maximizer { worth < worths[best] } else { worth > worths[best] }
      is_worse or worth == worths[best] and other >= best
    }
  }

  spec merits = @tracker.merits(@cells, moves, player.sign())
  prove every at, move in moves.list() {
    if @network.shape.allows(move) { merits[at] == player.sign() * worths[at] }
  } by {
    scores_agree_after(@network, @cells, move)
  }

  @tracker.best_move(edit @cells, moves, player.sign())
}

// Returns the moves' average worth, weighted by their odds and rounded toward zero, or none if the
// odds add up to 0. It refuses a move that doesn't fit, whatever its odds.
pub fn Board.average_worth(edit self, moves: Moves) -> Int? fails BoardError {
  spec worths = (old @network).worths(old @cells, moves)
  spec odds = moves.odds_before(moves.count())
  claim succeeds == every move in moves.list() { @network.shape.allows(move) }
  claim if succeeds { (result is none) == (odds == 0) }
  claim if succeeds and result is some(mean) {
    odds > 0 and mean == weighted_sum(worths, moves, moves.count()) / odds
  }

  // An Int would overflow after about 65,000 moves with the largest reward and odds.
  var sum: i128 = 0
  for index in 0..moves.count() {
    invariant sum == weighted_sum(worths, moves, index)

    worth = moves.reward_at(index) + @score_after(moves.at(index))
    sum += i128(worth) * moves.odds_at(index)
  }

  total_odds = moves.total_odds()
  if total_odds == 0 { return none }
  Int(sum / total_odds)
}

// Adds up the first `count` worths, each times its move's odds.
pub spec fn weighted_sum(worths: [Int], moves: Moves, count: Int) -> Int {
  decreases count

  if not 0 < count <= worths.size == moves.count() { return 0 }
  weighted_sum(worths, moves, count - 1) + worths[count - 1] * moves.odds_at(count - 1)
}

// An average is never outside the range of the worths that can happen.
pub proof fn average_is_between(worths: [Int], moves: Moves, count: Int, low: Int, high: Int) {
  require 0 <= count <= worths.size == moves.count()
  require every at, worth in worths { moves.odds_at(at) == 0 or low <= worth <= high }
  decreases count

  spec odds = moves.odds_before(count)
  spec sum = weighted_sum(worths, moves, count)
  claim low * odds <= sum <= high * odds
  claim if odds > 0 { low <= sum / odds <= high }

  if count > 0 { average_is_between(worths, moves, count - 1, low, high) }
}

inline fn Player.sign(self) -> Int { 1 - 2 * Int(self is :minimizer) }

// Plays one game, to be given to `learn`. For each position, `rules` adds the legal moves to an
// empty list and says whose turn it is. Each player makes its best move, or with a probability of
// `exploration` a random one. A game that isn't over after `max_moves` has no outcome. Its
// `rewards` are left empty if all are 0, and so is `by_chance` if chance made no move.
pub fn Network.self_play<E>(
  self,
  start: [u8],
  rules: fn([u8], edit Moves) -> Turn fails E,
  edit rng: Rng,
  exploration: F64 = 0.1,
  max_moves: Size = 10_000,
) -> Game fails BoardError | NoMoves | E {
  require 0.0 <= exploration <= 1.0

  // `learn` accepts the game, which lacks an outcome only if it reached `max_moves`.
  claim if succeeds {
    result.start == start and @shape.fits(start) and result.moves.all(move => @shape.allows(move))
  }

  claim if succeeds {
    result.moves.size == max_moves or result.moves.size < max_moves and result.outcome is not none
  }

  // Nothing here needs an undo or a running score, so there's no Board.
  @shape.check_position(start)
  var cells = copy start, tracker = Tracker.new(@shape, @scoring, @weights, start)
  var moves = Moves.new(), game = Game { start, moves: [], outcome: none }
  game.moves.reserve(64)
  loop {
    moves.clear()
    turn = rules(cells, edit moves)
    if turn is :over(outcome) { game.outcome = outcome }
    if turn is :over(_) or game.moves.size == max_moves { break }

    // Chance draws as if each move were listed as many times as its odds.
    count = if turn is :chance { moves.total_odds() } else { moves.count() }
    if count == 0 { fail NoMoves { cells } }

    choice = if turn is :chance {
      moves.index_by_odds(rng.below(count))
    } else if turn is :player(player) and not rng.chance(exploration) {
      tracker.best_move(edit cells, moves, player.sign()) else panic("there's at least one move")
    } else {
      rng.below(count)
    }

    move = moves.at(choice)
    @shape.check_move(move)
    tracker.follow(edit cells, move)
    record(edit game.rewards, game.moves.size, moves.reward_at(choice), 0)
    record(edit game.by_chance, game.moves.size, turn is :chance, false)
    game.moves.push(move)
  }

  // Callers keep thousands of games for a report.
  game.moves.shrink_to_fit()
  game.rewards.shrink_to_fit()
  game.by_chance.shrink_to_fit()
  game
}

// Adds a move's entry to one of a game's lists, which stays empty while every entry is `usual`.
inline fn record<T: Plain + Equal>(edit entries: List<T>, ply: Size, entry: T, usual: T) {
  if entries.is_empty() and entry == usual { return }
  entries.grow_to(ply, usual)
  entries.push(entry)
}
