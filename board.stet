// A position with a running score, for a search to make and take back moves on.

part of tinytables

// It borrows its network, so the compiler won't let the weights change under a running score.
pub type Board {
  network: read Network,
  pub readonly cells: List<u8>,
  running_score: Int,
  running_total: Int = 0,
  tracker: Tracker,
  overwritten: List<Change> = [],  // What each changed cell held before, oldest first.
  marks: List<Mark> = [],
  // For claims, the position before each move that can be undone, oldest first.
  pub readonly history: ProofOnly<List<List<u8>>> = proof_only([]),
  // For claims, the reward of each of those moves.
  pub readonly rewards: ProofOnly<List<i32>> = proof_only([]),
}
  // The running score always equals a fresh sum over the board.
  claim @running_score == @network.fresh_sum(@cells)

  // The total is always the sum of the rewards of the moves that were played and not undone.
  claim @running_total == @rewards.sum() and @rewards.size == @history.size

  claim @marks.size == @rewards.size and every at, mark in @marks { mark.reward == @rewards[at] }
  claim @network.shape.fits(@cells) and @tracker.is_at(@cells)
  claim @tracker.is_for(@network.shape, @network.scoring, @network.weights)
  claim @marks.size == @history.size and every at, earlier in @history {
    @network.shape.fits(earlier) and @marks[at].score == @network.fresh_sum(earlier)
  }
  claim every at in 0..@marks.size { can_go_back(@history, @marks, @overwritten, @cells, at) }
  claim every j in 0..@marks.size {
    every i in 0..j { @marks[i].overwritten_size <= @marks[j].overwritten_size }
  }
  claim every mark in @marks { mark.overwritten_size <= @overwritten.size }

  // Only `play` and `undo` change what a caller can see, whether a call answers or refuses.
  claim every pub method except [play, undo] {
    @cells == old @cells
      and @running_score == old @running_score
      and @history == old @history
      and @rewards == old @rewards
  }
  claim every pub method { identical(@network, old @network) }

// How things stood before a move, and its reward.
type Mark { overwritten_size: Size, score: Int, reward: i32 }

pub fn Network.board(self, cells: [u8]) -> Board fails BoardError {
  from self
  claim succeeds == @shape.fits(cells)
  claim if succeeds {
    identical(result.network, self) and result.cells == cells and result.history.size == 0
  }

  @shape.check_position(cells)
  proof scores_agree(self, cells)
  tracker = Tracker.new(@shape, @scoring, @weights, cells)
  Board { network: self, cells, running_score: tracker.score(cells), tracker }
}

// This is a method because the compiler would let a public field be read after the network has
// changed, when it's out of date.
pub fn Board.score(self) -> Int {
  claim result == @network.fresh_sum(@cells)

  @running_score
}

// Returns the sum of the rewards of the moves that were played and not undone. The score leaves
// these out, since it stands for what's still to come.
pub fn Board.total(self) -> Int {
  claim result == @rewards.sum()

  @running_total
}

// Makes a move, which is any number of changes, in order. One undo takes back all of them.
pub fn Board.play(edit self, move: [Change], reward: i32 = 0) fails BoardError {
  claim succeeds == @network.shape.allows(move)
  claim if fails { identical(self, old self) }
  claim if succeeds {
    @cells == position_after(old @cells, move)
      and @history == old @history + [old @cells]
      and @rewards == old @rewards + [reward]
  }

  @network.shape.check_move(move)
  proof scores_agree(@network, @cells)
  proof scores_agree_after(@network, @cells, move)
  @history = proof_only(@history + [@cells])
  @rewards = proof_only(@rewards + [reward])
  @marks.push(Mark { overwritten_size: @overwritten.size, score: @running_score, reward })
  @running_total += reward
  @running_score = @tracker.play(edit @cells, @running_score, move, edit @overwritten)
}

// Takes back the last move, or returns false if there's none left.
pub fn Board.undo(edit self) -> Bool {
  // It gives back exactly the position from before the move, and so its score too.
  claim result == (old @history.size > 0)
  claim if result { @history + [@cells] == old @history } else { identical(self, old self) }
  claim @rewards == (old @rewards)[..@history.size]

  mark = @marks.pop() else return false
  @history = proof_only(@history[..@marks.size])
  @rewards = proof_only(@rewards[..@marks.size])
  @tracker.undo(edit @cells, @overwritten[mark.overwritten_size..])
  @overwritten.truncate(mark.overwritten_size)
  @running_score = mark.score
  @running_total -= mark.reward

  true
}

// Returns the score that a move would lead to, and leaves the board as it was.
pub inline fn Board.score_after(edit self, move: [Change]) -> Int fails BoardError {
  claim succeeds == @network.shape.allows(move)
  claim if succeeds { result == @network.fresh_sum(position_after(@cells, move)) }

  proof scores_agree(@network, @cells)
  proof scores_agree_after(@network, @cells, move)
  @tracker.score_after(edit @cells, @running_score, move)
}

// Returns how many moves can be undone.
pub fn Board.move_count(self) -> Size {
  claim result == @history.size

  @marks.size
}
