// A position with a running score, for a search to make and take back moves on.

part of tinytables

// It borrows its network, so the compiler won't let the weights change under a running score.
pub type Board {
  network: read Network,
  pub readonly cells: List<u8>,
  running_score: Int,
  tracker: Tracker,
  overwritten: List<Change> = [],  // What each changed cell held before, oldest first.
  marks: List<Mark> = [],
}

// How things stood before a move.
type Mark { overwritten_size: Size, score: Int }

pub fn Network.board(self, cells: [u8]) -> Board fails BoardError {
  from self

  @shape.check_position(cells)
  tracker = Tracker.new(@shape, @scoring, @weights, cells)
  Board { network: self, cells, running_score: tracker.score(cells), tracker }
}

// This is a method because the compiler would let a public field be read after the network has
// changed, when it's out of date.
pub fn Board.score(self) -> Int { @running_score }

// Makes a move, which is any number of changes, in order. One undo takes back all of them.
pub fn Board.play(edit self, move: [Change]) fails BoardError {
  claim succeeds == @network.shape.allows(move)
  claim if fails { identical(self, old self) }

  @network.shape.check_move(move)
  @marks.push(Mark { overwritten_size: @overwritten.size, score: @running_score })
  @running_score = @tracker.play(edit @cells, @running_score, move, edit @overwritten)
}

// Takes back the last move, or returns false if there's none left.
pub fn Board.undo(edit self) -> Bool {
  mark = @marks.pop() else return false
  @tracker.undo(edit @cells, @overwritten[mark.overwritten_size..])
  @overwritten.truncate(mark.overwritten_size)
  @running_score = mark.score
  true
}

// Returns the score that a move would lead to, and leaves the board as it was.
pub inline fn Board.score_after(edit self, move: [Change]) -> Int fails BoardError {
  @tracker.score_after(edit @cells, @running_score, move)
}

// Returns how many moves can be undone.
pub fn Board.move_count(self) -> Size { @marks.size }
