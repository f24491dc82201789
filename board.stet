// A position with a running score, for a search to make and take back moves on.

part of tinytables

import hint

// It borrows its network, so the compiler won't let the weights change under a running score.
pub type Board {
  network: read Network,
  pub readonly cells: List<u8>,
  running_score: Int,
  indexes: List<u32>,              // The position's, and then room for those of a look-ahead.
  overwritten: List<Change> = [],  // What each changed cell held before, oldest first.
  marks: List<Mark> = [],
}

// How things stood before a move.
type Mark { overwritten_size: Size, score: Int }

pub simd fn Network.board(self, cells: [u8]) -> Board fails BoardError {
  from self

  @shape.check_position(cells)
  var indexes = @scoring.empty_indexes.repeat(2)
  @scoring.shift_from_empty(edit indexes, cells)
  Board { network: self, cells, running_score: @scoring.score(indexes, @weights), indexes }
}

// This is a method because the compiler would let a public field be read after the network has
// changed, when it's out of date.
pub fn Board.score(self) -> Int { @running_score }

// Makes a move, which is any number of changes, in order. One undo takes back all of them.
pub fn Board.play(edit self, move: [Change]) fails BoardError {
  claim succeeds == @network.shape.allows(move)
  claim if fails { identical(self, old self) }

  @network.shape.check_move(move)
  @marks.push(Mark { overwritten_size: @overwritten.size, score: @running_score })
  if move.size > 1 and @network.scoring.has_rows() { return @play_by_rows(move) }
  for Change { cell, state } in move {
    before = replace(edit @cells[cell], state)
    @overwritten.push(Change { cell, state: before })
    shift = Shift.new(cell, before, state)
    @running_score += @network.scoring.shift_with_gain(edit @indexes, @network.weights, shift)
  }
}

simd fn Board.play_by_rows(edit self, move: [Change]) {
  @network.scoring.shift_all(edit @indexes, 0, 0, @cells.size, move.size, at => {
    Change { cell, state } = move[at]
    before = replace(edit @cells[cell], state)
    @overwritten.push(Change { cell, state: before })
    Shift.new(cell, before, state)
  })

  @running_score = @network.scoring.score(@indexes, @network.weights)
}

// Takes back the last move, or returns false if there's none left.
pub simd fn Board.undo(edit self) -> Bool {
  mark = @marks.pop() else return false
  undone = @overwritten[mark.overwritten_size..]
  @network.scoring.shift_all(edit @indexes, 0, 0, @cells.size, undone.size, at => {
    Change { cell, state } = undone[undone.size - 1 - at]
    Shift.new(cell, replace(edit @cells[cell], state), state)
  })

  @overwritten.truncate(mark.overwritten_size)
  @running_score = mark.score
  true
}

// Returns the score that a move would lead to, and leaves the board as it was.
pub inline fn Board.score_after(edit self, move: [Change]) -> Int fails BoardError {
  if move is [Change { cell, state }] {
    @network.shape.check_move(move)
    shift = Shift.new(cell, @cells[cell], state)
    return @running_score + @network.scoring.gain(@indexes, @network.weights, shift)
  }

  if @network.scoring.has_rows() { @score_by_rows(move) } else { @score_by_playing(move) }
}

simd fn Board.score_by_rows(edit self, move: [Change]) -> Int fails BoardError {
  width = @network.scoring.width()
  state_count = @network.shape.state_count
  var seen: u64 = 0
  @network.scoring.shift_all(edit @indexes, 0, width, @cells.size, move.size, at => {
    Change { cell, state } = move[at]
    before = @cells.get(cell) else fail BoardError.no_such_cell(cell)
    if state >= state_count { fail BoardError.no_such_state(state) }
    seen |= u64(1) << (cell % 64)
    Shift.new(cell, before, state)
  })

  // Each shift was from the cell's present state, which is wrong if the move changes a cell twice.
  if seen.count_ones() != move.size { return @score_by_playing(move) }
  @network.scoring.score(@indexes[width..], @network.weights)
}

fn Board.score_by_playing(edit self, move: [Change]) -> Int fails BoardError {
  hint.no_inline()
  @play(move)
  score = @running_score
  _ = @undo()
  score
}

// Returns how many moves can be undone.
pub fn Board.move_count(self) -> Size { @marks.size }
