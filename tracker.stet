// Keeps the indexes of one position as it changes, and looks ahead from it. The position's cells
// stay with the caller, who passes them in.

import ./moves { Moves }
import ./shape { BoardError, Change, Shape, StateCount, position_after }
import ./wiring { Shift, Tracked, Wiring, prefetch }

// How many moves have their indexes worked out before any of them is scored, so that all their
// weights can come from memory together.
const moves_at_once = 16

internal type Tracker {
  shape: read Shape,
  wiring: read Wiring,
  weights: [i16],
  indexes: List<u32>,       // The position's, and then those of the moves that are being looked at.
  replaced: List<u8> = [],  // It's only a field so that its memory is reused.
}

internal simd fn Tracker.new(shape: Shape, wiring: Wiring, weights: [i16], cells: [u8]) -> Tracker {
  from shape, wiring, weights

  var indexes = wiring.empty_indexes.repeat(if wiring.has_rows() { 2 } else { 1 })
  wiring.shift_from_empty(edit indexes, cells)
  Tracker { shape, wiring, weights, indexes }
}

internal inline fn Tracker.score(self, cells: [u8]) -> Int {
  @wiring.score(@indexes, @weights, proof_only(cells))
}

// Makes a move that fits the board, and reads no weights.
internal simd fn Tracker.follow(edit self, edit cells: [u8], move: [Change]) {
  var tracked: Tracked = proof_only(cells)
  @wiring.shift_all(edit @indexes, 0, 0, cells.size, move.size, edit tracked, at => {
    Change { cell, state } = move[at]
    Shift.new(cell, replace(edit cells[cell], state), state)
  })
}

// Puts back what `play` overwrote.
internal inline fn Tracker.undo(edit self, edit cells: [u8], overwritten: [Change]) {
  if @wiring.has_rows() { return @undo_by_rows(edit cells, overwritten) }
  for Change { cell, state } in reverse overwritten {
    @wiring.shift(edit @indexes, Shift.new(cell, replace(edit cells[cell], state), state))
  }
}

simd fn Tracker.undo_by_rows(edit self, edit cells: [u8], overwritten: [Change]) {
  var tracked: Tracked = proof_only(cells)
  @wiring.shift_all(edit @indexes, 0, 0, cells.size, overwritten.size, edit tracked, at => {
    Change { cell, state } = overwritten[overwritten.size - 1 - at]
    Shift.new(cell, replace(edit cells[cell], state), state)
  })
}

// Makes a move that fits the board, and returns the new score. What each changed cell held is added
// to `overwritten`.
internal inline fn Tracker.play(
  edit self,
  edit cells: [u8],
  score: Int,
  move: [Change],
  edit overwritten: List<Change>,
) -> Int {
  if move.size > 1 and @wiring.has_rows() {
    return @play_by_rows(edit cells, move, edit overwritten)
  }

  var total = score
  for Change { cell, state } in move {
    before = replace(edit cells[cell], state)
    overwritten.push(Change { cell, state: before })
    total += @wiring.shift_with_gain(edit @indexes, @weights, Shift.new(cell, before, state))
  }

  total
}

simd fn Tracker.play_by_rows(
  edit self,
  edit cells: [u8],
  move: [Change],
  edit overwritten: List<Change>,
) -> Int {
  var tracked: Tracked = proof_only(cells)
  @wiring.shift_all(edit @indexes, 0, 0, cells.size, move.size, edit tracked, at => {
    Change { cell, state } = move[at]
    before = replace(edit cells[cell], state)
    overwritten.push(Change { cell, state: before })
    Shift.new(cell, before, state)
  })

  @score(cells)
}

// Returns the score that a move would lead to, from a position with this `score`.
internal inline fn Tracker.score_after(
  edit self,
  edit cells: [u8],
  score: Int,
  move: [Change],
) -> Int fails BoardError {
  if move is [change] { return score + @gain(cells, change) }
  if @wiring.has_rows() {
    @score_by_rows(cells, move)
  } else {
    score + @gain_by_links(edit cells, move)
  }
}

// Returns the index of the first move whose score, times `sign`, is the highest. The moves are
// compared all by their gains or all by their scores, so the position's own score isn't needed.
internal inline fn Tracker.best_move(edit self, edit cells: [u8], moves: Moves, sign: Int) -> Int?
    fails BoardError {
  if moves.count() == 0 { return none }

  var best = Best {}
  if moves.single_changes() is some(changes) {
    for index, change in changes { best.offer(index, sign * @gain(cells, change)) }
  } else if @wiring.has_rows() {
    return @best_by_rows(cells, moves, sign)
  } else {
    for index in 0..moves.count() {
      best.offer(index, sign * @gain_by_links(edit cells, moves.at(index)))
    }
  }

  best.index
}

type Best { index: Int = 0, merit: Int = Int.min_value() }

// It has no branch, since which move is better can't be predicted.
inline fn Best.offer(edit self, index: Int, merit: Int) {
  @index = max(@index, index * Int(merit > @merit))
  @merit = max(@merit, merit)
}

// Checks a change, as `Shape.check_move` does, and returns its shift.
inline fn checked_shift(cells: [u8], state_count: StateCount, change: Change) -> Shift
    fails BoardError {
  Change { cell, state } = change
  before = cells.get(cell) else fail :no_such_cell(cell)
  if state >= state_count { fail :no_such_state(state) }
  Shift.new(cell, before, state)
}

inline fn Tracker.gain(self, cells: [u8], change: Change) -> Int fails BoardError {
  @wiring.gain(@indexes, @weights, checked_shift(cells, @shape.state_count, change))
}

// Makes the move and takes it back.
fn Tracker.gain_by_links(edit self, edit cells: [u8], move: [Change]) -> Int fails BoardError {
  @shape.check_move(move)

  var gain = 0
  for Change { cell, state } in move {
    before = replace(edit cells[cell], state)
    @replaced.push(before)
    gain += @wiring.shift_with_gain(edit @indexes, @weights, Shift.new(cell, before, state))
  }

  for Change { cell, state } in reverse move {
    cells[cell] = @replaced.pop() else panic("every change was recorded")
    @wiring.shift(edit @indexes, Shift.new(cell, state, cells[cell]))
  }

  gain
}

simd fn Tracker.score_by_rows(edit self, cells: [u8], move: [Change]) -> Int fails BoardError {
  width = @wiring.width()
  @look_at(cells, move, width)
  @wiring.score(@indexes[width..], @weights, proof_only(position_after(cells, move)))
}

simd fn Tracker.best_by_rows(edit self, cells: [u8], moves: Moves, sign: Int) -> Int
    fails BoardError {
  width = @wiring.width()
  @indexes.grow_to((1 + min(moves.count(), moves_at_once)) * width, 0)

  var best = Best {}
  for first in 0..moves.count() by moves_at_once {
    count = min(moves.count() - first, moves_at_once)
    for at in 0..count {
      to = (1 + at) * width
      @look_at(cells, moves.at(first + at), to)
      prefetch(@weights, @indexes[to..to + @wiring.lookup_count])
    }

    for at in 0..count {
      next: Tracked = proof_only(position_after(cells, moves.at(first + at)))
      best.offer(first + at, sign * @wiring.score(@indexes[(1 + at) * width..], @weights, next))
    }
  }

  best.index
}

// Stores the indexes that a move would lead to, starting at `to`.
inline fn Tracker.look_at(edit self, cells: [u8], move: [Change], to: Size) fails BoardError {
  var seen: u64 = 0
  state_count = @shape.state_count
  var tracked: Tracked = proof_only(cells)
  @wiring.shift_all(edit @indexes, 0, to, cells.size, move.size, edit tracked, at => {
    shift = checked_shift(cells, state_count, move[at])
    seen |= u64(1) << (shift.cell % 64)
    shift
  })

  // Each shift was from the cell's present state, which is wrong if the move changes a cell twice.
  // Cells that are 64 apart look like that too, and only lose time by it.
  if seen.count_ones() != move.size { @look_at_repeats(cells, move, to) }
}

simd fn Tracker.look_at_repeats(edit self, cells: [u8], move: [Change], to: Size) {
  var changed = copy cells
  var tracked: Tracked = proof_only(cells)
  @wiring.shift_all(edit @indexes, 0, to, cells.size, move.size, edit tracked, at => {
    Change { cell, state } = move[at]
    Shift.new(cell, replace(edit changed[cell], state), state)
  })
}
