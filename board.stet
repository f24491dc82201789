// A position with a running score, for a search to make, take back and compare moves on.

part of tinytables

// It borrows its network, so the compiler won't let the weights change under a running score.
pub type Board {
  network: read Network,
  pub readonly cells: List<u8>,
  running_score: Int,
  running_total: Int = 0,
  tracker: Tracker,
  overwritten: List<Change> = [],  // What each changed cell held before, oldest first.
  marks: List<Mark> = [],
  // For claims, the position before each move that can be undone, oldest first.
  pub readonly history: ProofOnly<List<List<u8>>> = proof_only([]),
  // For claims, the reward of each of those moves.
  pub readonly rewards: ProofOnly<List<i32>> = proof_only([]),
}
  // The running score always equals a fresh sum over the board.
  claim @running_score == @network.fresh_sum(@cells)

  // The total is always the sum of the rewards of the moves that were played and not undone.
  claim @running_total == @rewards.sum() and @rewards.size == @history.size

  claim @marks.size == @rewards.size and every at, mark in @marks { mark.reward == @rewards[at] }
  claim @network.shape.fits(@cells) and @tracker.is_at(@cells)
  claim @tracker.is_for(@network.shape, @network.scoring, @network.weights)
  claim @marks.size == @history.size and every at, earlier in @history {
    @network.shape.fits(earlier) and @marks[at].score == @network.fresh_sum(earlier)
  }
  claim every at in 0..@marks.size { can_go_back(@history, @marks, @overwritten, @cells, at) }
  claim every j in 0..@marks.size {
    every i in 0..j { @marks[i].overwritten_size <= @marks[j].overwritten_size }
  }
  claim every mark in @marks { mark.overwritten_size <= @overwritten.size }

  // Only `play` and `undo` change what a caller can see, whether a call answers or refuses.
  claim every pub method except [play, undo] {
    @cells == old @cells
      and @running_score == old @running_score
      and @history == old @history
      and @rewards == old @rewards
  }
  claim every pub method { identical(@network, old @network) }

// How things stood before a move, and its reward.
type Mark { overwritten_size: Size, score: Int, reward: i32 }

pub fn Network.board(self, cells: [u8]) -> Board fails BoardError {
  from self
  claim succeeds == @shape.fits(cells)
  claim if succeeds {
    identical(result.network, self) and result.cells == cells and result.history.size == 0
  }

  @shape.check_position(cells)
  proof scores_agree(self, cells)
  tracker = Tracker.new(@shape, @scoring, @weights, cells)
  Board { network: self, cells, running_score: tracker.score(cells), tracker }
}

// This is a method because the compiler would let a public field be read after the network has
// changed, when it's out of date.
pub fn Board.score(self) -> Int {
  claim result == @network.fresh_sum(@cells)

  @running_score
}

// Returns the sum of the rewards of the moves that were played and not undone. The score leaves
// these out, since it stands for what's still to come.
pub fn Board.total(self) -> Int {
  claim result == @rewards.sum()

  @running_total
}

// Makes a move, which is any number of changes, in order. One undo takes back all of them.
pub fn Board.play(edit self, move: [Change], reward: i32 = 0) fails BoardError {
  claim succeeds == @network.shape.allows(move)
  claim if fails { identical(self, old self) }
  claim if succeeds {
    @cells == position_after(old @cells, move)
      and @history == old @history + [old @cells]
      and @rewards == old @rewards + [reward]
  }

  @network.shape.check_move(move)
  proof scores_agree(@network, @cells)
  proof scores_agree_after(@network, @cells, move)
  @history = proof_only(@history + [@cells])
  @rewards = proof_only(@rewards + [reward])
  @marks.push(Mark { overwritten_size: @overwritten.size, score: @running_score, reward })
  @running_total += reward
  @running_score = @tracker.play(edit @cells, @running_score, move, edit @overwritten)
}

// Takes back the last move, or returns false if there's none left.
pub fn Board.undo(edit self) -> Bool {
  // It gives back exactly the position from before the move, and so its score too.
  claim result == (old @history.size > 0)
  claim if result { @history + [@cells] == old @history } else { identical(self, old self) }
  claim @rewards == (old @rewards)[..@history.size]

  mark = @marks.pop() else return false
  @history = proof_only(@history[..@marks.size])
  @rewards = proof_only(@rewards[..@marks.size])
  @tracker.undo(edit @cells, @overwritten[mark.overwritten_size..])
  @overwritten.truncate(mark.overwritten_size)
  @running_score = mark.score
  @running_total -= mark.reward

  true
}

// Returns the score that a move would lead to, and leaves the board as it was.
pub inline fn Board.score_after(edit self, move: [Change]) -> Int fails BoardError {
  claim succeeds == @network.shape.allows(move)
  claim if succeeds { result == @network.fresh_sum(position_after(@cells, move)) }

  proof scores_agree(@network, @cells)
  proof scores_agree_after(@network, @cells, move)
  @tracker.score_after(edit @cells, @running_score, move)
}

// Returns how many moves can be undone.
pub fn Board.move_count(self) -> Size {
  claim result == @history.size

  @marks.size
}

// The maximizer wants a high score, and the minimizer a low one.
pub type Player = maximizer | minimizer

inline fn Player.sign(self) -> Int { 1 - 2 * Int(self is :minimizer) }

// Returns the index of the move with the best worth for a player, or none if there are no moves. A
// move's worth is its reward plus the score after it. Of moves that tie, it picks the first.
pub fn Board.best_move(edit self, moves: Moves, player: Player) -> Int? fails BoardError {
  spec worths = (old @network).worths(old @cells, moves)
  claim succeeds == every move in moves.list() { @network.shape.allows(move) }
  claim if succeeds { (result is none) == (worths.size == 0) }
  claim if succeeds and result is some(best) {
    0 <= best < worths.size and every other, worth in worths {
      is_worse = if player is :maximizer { worth < worths[best] } else { worth > worths[best] }
      is_worse or worth == worths[best] and other >= best
    }
  }

  spec merits = @tracker.merits(@cells, moves, player.sign())
  prove every at, move in moves.list() {
    if @network.shape.allows(move) { merits[at] == player.sign() * worths[at] }
  } by {
    scores_agree_after(@network, @cells, move)
  }

  @tracker.best_move(edit @cells, moves, player.sign())
}

// Returns the moves' average worth, weighted by their odds and rounded toward zero, or none if the
// odds add up to 0. It refuses a move that doesn't fit, whatever its odds.
pub fn Board.average_worth(edit self, moves: Moves) -> Int? fails BoardError {
  spec worths = (old @network).worths(old @cells, moves)
  spec odds = moves.odds_before(moves.count())
  claim succeeds == every move in moves.list() { @network.shape.allows(move) }
  claim if succeeds { (result is none) == (odds == 0) }
  claim if succeeds and result is some(mean) {
    odds > 0 and mean == weighted_sum(worths, moves, moves.count()) / odds
  }

  // An Int would overflow after about 65,000 moves with the largest reward and odds.
  var sum: i128 = 0
  for index in 0..moves.count() {
    invariant sum == weighted_sum(worths, moves, index)

    worth = moves.reward_at(index) + @score_after(moves.at(index))
    sum += i128(worth) * moves.odds_at(index)
  }

  total_odds = moves.total_odds()
  if total_odds == 0 { return none }
  Int(sum / total_odds)
}

// Returns each move's worth, which is its reward plus the score after it.
pub spec fn Network.worths(self, cells: [u8], moves: Moves) -> [Int] {
  range_list(0, moves.count()).map(at => {
    moves.reward_at(at) + @fresh_sum(position_after(cells, moves.list()[at]))
  })
}

// Adds up the first `count` worths, each times its move's odds.
pub spec fn weighted_sum(worths: [Int], moves: Moves, count: Int) -> Int {
  decreases count

  if not 0 < count <= worths.size == moves.count() { return 0 }
  weighted_sum(worths, moves, count - 1) + worths[count - 1] * moves.odds_at(count - 1)
}

// An average is never outside the range of the worths that can happen.
pub proof fn average_is_between(worths: [Int], moves: Moves, count: Int, low: Int, high: Int) {
  require 0 <= count <= worths.size == moves.count()
  require every at, worth in worths { moves.odds_at(at) == 0 or low <= worth <= high }
  decreases count

  spec odds = moves.odds_before(count)
  spec sum = weighted_sum(worths, moves, count)
  claim low * odds <= sum <= high * odds
  claim if odds > 0 { low <= sum / odds <= high }

  if count > 0 { average_is_between(worths, moves, count - 1, low, high) }
}
