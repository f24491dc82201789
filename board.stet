// A position with a running score, for a search to make and take back moves on.

part of tinytables

// It borrows its network, so the compiler won't let the weights change under a running score.
pub type Board {
  network: read Network,
  pub readonly cells: List<u8>,
  running_score: Int,
  indexes: List<u32>,
  overwritten: List<Change> = [],  // What each changed cell held before, oldest first.
  marks: List<Mark> = [],
}

// How things stood before a move.
type Mark { overwritten_size: Size, score: Int }

pub fn Network.board(self, cells: [u8]) -> Board fails BoardError {
  from self

  running_score = @score(cells)
  Board { network: self, cells, running_score, indexes: @scoring.indexes(cells) }
}

// This is a method because the compiler would let a public field be read after the network has
// changed, when it's out of date.
pub fn Board.score(self) -> Int { @running_score }

// Makes a move, which is any number of changes, in order. One undo takes back all of them.
pub fn Board.play(edit self, move: [Change]) fails BoardError {
  claim succeeds == @network.shape.allows(move)
  claim if fails { identical(self, old self) }

  @network.shape.check_move(move)
  @marks.push(Mark { overwritten_size: @overwritten.size, score: @running_score })
  for Change { cell, state } in move {
    before = replace(edit @cells[cell], state)
    @overwritten.push(Change { cell, state: before })
    @running_score += @network.scoring.shift_with_gain(
      edit @indexes,
      @network.weights,
      cell,
      before,
      state,
    )
  }
}

// Takes back the last move, or returns false if there's none left.
pub fn Board.undo(edit self) -> Bool {
  mark = @marks.pop() else return false
  for Change { cell, state } in reverse @overwritten[mark.overwritten_size..] {
    @network.scoring.shift(edit @indexes, cell, replace(edit @cells[cell], state), state)
  }

  @overwritten.truncate(mark.overwritten_size)
  @running_score = mark.score
  true
}

// Returns the score that a move would lead to, and leaves the board as it was.
pub fn Board.score_after(edit self, move: [Change]) -> Int fails BoardError {
  if move is [Change { cell, state }] {
    @network.shape.check_move(move)
    return @running_score
      + @network.scoring.gain(@indexes, @network.weights, cell, @cells[cell], state)
  }

  @play(move)
  score = @running_score
  _ = @undo()
  score
}

// Returns how many moves can be undone.
pub fn Board.move_count(self) -> Size { @marks.size }
