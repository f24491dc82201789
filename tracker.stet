// Keeps the indexes of one position as it changes, and looks ahead from it. The position's cells
// stay with the caller, who passes them in.

part proofs/tracker

import ./moves { Moves }
import ./shape { BoardError, Change, Shape, StateCount, position_after }
import ./wiring { Shift, Tracked, Wiring, prefetch, shift_changes }

// How many moves have their indexes worked out before any of them is scored, so that all their
// weights can come from memory together.
const moves_at_once = 16

internal type Tracker {
  shape: read Shape,
  wiring: read Wiring,
  weights: [i16],
  indexes: List<u32>,       // The position's, and then those of the moves that are being looked at.
  replaced: List<u8> = [],  // It's only a field so that its memory is reused.
}
  claim @wiring.cell_count() == @shape.cell_count
  claim @indexes.size >= @wiring.width() * if @wiring.has_rows() { 2 } else { 1 }

// Says that its indexes are those of this position.
internal spec fn Tracker.is_at(self, cells: [u8]) -> Bool { @wiring.holds(@indexes, cells) }

internal spec fn Tracker.is_for(self, shape: Shape, wiring: Wiring, weights: [i16]) -> Bool {
  identical(@shape, shape) and identical(@wiring, wiring) and @weights == weights
}

// Returns the position that putting back these overwritten states leads to, starting with the last.
internal spec fn position_before(cells: [u8], overwritten: [Change]) -> [u8] {
  claim result.size == cells.size

  first = overwritten.first() else return cells
  position_after(position_before(cells, overwritten[1..]), [first])
}

internal simd fn Tracker.new(shape: Shape, wiring: Wiring, weights: [i16], cells: [u8]) -> Tracker {
  from shape, wiring, weights
  proved require cells.size == wiring.cell_count() == shape.cell_count
  claim result.is_for(shape, wiring, weights) and result.is_at(cells)

  var indexes = wiring.empty_indexes.repeat(if wiring.has_rows() { 2 } else { 1 })
  wiring.shift_from_empty(edit indexes, cells)
  Tracker { shape, wiring, weights, indexes }
}

internal inline fn Tracker.score(self, cells: [u8]) -> Int {
  proved require @is_at(cells)
  claim result == @sum_for(cells)

  @wiring.score(@indexes, @weights, proof_only(cells))
}

// Makes a move that fits the board, and reads no weights.
internal simd fn Tracker.follow(edit self, edit cells: [u8], move: [Change]) {
  proved require @is_at(cells)
  claim cells == position_after(old cells, move) and @is_at(cells)

  @wiring.shift_by_move(edit @indexes, from: 0, to: 0, edit cells, move, (_, _) => {})
}

// Puts back what `play` overwrote.
internal inline fn Tracker.undo(edit self, edit cells: [u8], overwritten: [Change]) {
  proved require @is_at(cells)
  claim cells == position_before(old cells, overwritten) and @is_at(cells)

  if @wiring.has_rows() { return @undo_by_rows(edit cells, overwritten) }
  for at, Change { cell, state } in reverse overwritten {
    invariant cells == position_before(old cells, overwritten[at..]) and @is_at(cells)

    proof shift_changes(@wiring, @weights, @indexes, cells, cell, state)
    @wiring.shift(edit @indexes, Shift.new(cell, replace(edit cells[cell], state), state))
  }
}

// It has its own loop for speed, since `shift_by_move` would need the changes to be reversed first.
simd fn Tracker.undo_by_rows(edit self, edit cells: [u8], overwritten: [Change]) {
  proved require @is_at(cells)
  claim cells == position_before(old cells, overwritten) and @is_at(cells)

  var tracked: Tracked = proof_only(cells)
  @wiring.shift_all(
    edit @indexes,
    from: 0,
    to: 0,
    cell_count: cells.size,
    count: overwritten.size,
    edit tracked,
    at => {
      invariant tracked == cells
      invariant cells == position_before(old cells, overwritten[overwritten.size - at..])

      proof one_more_undone(old cells, overwritten, overwritten.size - 1 - at)
      Change { cell, state } = overwritten[overwritten.size - 1 - at]
      Shift.new(cell, replace(edit cells[cell], state), state)
    },
  )
}

// Makes a move that fits the board, and returns the new score. What each changed cell held is added
// to `overwritten`.
internal inline fn Tracker.play(
  edit self,
  edit cells: [u8],
  score: Int,
  move: [Change],
  edit overwritten: List<Change>,
) -> Int {
  proved require @is_at(cells), score == @sum_for(cells)
  claim cells == position_after(old cells, move) and @is_at(cells) and result == @sum_for(cells)
  claim can_undo(cells, overwritten, old cells, old overwritten)

  if move.size > 1 and @wiring.has_rows() {
    return @play_by_rows(edit cells, move, edit overwritten)
  }

  var total = score
  for at, Change { cell, state } in move {
    proof one_more_overwritten(cells, overwritten, old cells, old overwritten, move[at])
    proof shift_changes(@wiring, @weights, @indexes, cells, cell, state)
    before = replace(edit cells[cell], state)
    overwritten.push(Change { cell, state: before })
    total += @wiring.shift_with_gain(edit @indexes, @weights, Shift.new(cell, before, state))
  }

  total
}

simd fn Tracker.play_by_rows(
  edit self,
  edit cells: [u8],
  move: [Change],
  edit overwritten: List<Change>,
) -> Int {
  proved require @is_at(cells)
  claim cells == position_after(old cells, move) and @is_at(cells) and result == @sum_for(cells)
  claim can_undo(cells, overwritten, old cells, old overwritten)

  @wiring.shift_by_move(edit @indexes, from: 0, to: 0, edit cells, move, (at, so_far) => {
    invariant can_undo(
      position_after(old cells, move[..at]),
      overwritten,
      old cells,
      old overwritten,
    )

    proof one_more_overwritten(so_far, overwritten, old cells, old overwritten, move[at])
    cell = move[at].cell
    overwritten.push(Change { cell, state: so_far[cell] })
  })

  @score(cells)
}

// Returns the score that a move would lead to, from a position with this `score`.
internal inline fn Tracker.score_after(
  edit self,
  edit cells: [u8],
  score: Int,
  move: [Change],
) -> Int fails BoardError {
  proved require @is_at(cells), score == @sum_for(cells)
  claim cells == old cells and @is_at(cells) and succeeds == @shape.allows(move)
  claim if succeeds { result == @sum_for(position_after(cells, move)) }

  if move is [change] { return score + @gain(cells, change) }
  if @wiring.has_rows() {
    @score_by_rows(cells, move)
  } else {
    score + @gain_by_links(edit cells, move)
  }
}

// Returns the index of the first move whose worth, times `sign`, is the highest. The moves are
// compared all by their gains or all by their scores, so the position's own score isn't needed.
internal inline fn Tracker.best_move(edit self, edit cells: [u8], moves: Moves, sign: Int) -> Int?
    fails BoardError {
  proved require @is_at(cells), sign is 1 | -1
  spec merits = (old self).merits(old cells, moves, sign)
  claim cells == old cells and @is_at(cells)
  claim succeeds == every move in moves.list() { @shape.allows(move) }
  claim if succeeds {
    if result is some(index) { is_first_highest(merits, index) } else { merits.size == 0 }
  }

  if moves.count() == 0 { return none }

  var best = Best {}
  if moves.single_changes() is some(changes) {
    for index, change in changes {
      invariant best.is_best(merits[..index], sign * @sum_for(cells))
      invariant every move in moves.list()[..index] { @shape.allows(move) }

      prove moves.list()[index] == [change]
      best.offer(index, sign * (moves.reward_at(index) + @gain(cells, change)))
    }
  } else if @wiring.has_rows() {
    return @best_by_rows(cells, moves, sign)
  } else {
    for index in 0..moves.count() {
      invariant cells == old cells and @is_at(cells)
      invariant best.is_best(merits[..index], sign * @sum_for(cells))
      invariant every move in moves.list()[..index] { @shape.allows(move) }

      gain = @gain_by_links(edit cells, moves.at(index))
      best.offer(index, sign * (moves.reward_at(index) + gain))
    }
  }

  best.index
}

type Best { index: Int = 0, merit: Int = Int.min_value() }

// It has no branch, since which move is better can't be predicted.
inline fn Best.offer(edit self, index: Int, merit: Int) {
  claim if 0 <= old @index <= index {
    @index == if merit > old @merit { index } else { old @index }
  }

  claim @merit == max(old @merit, merit)

  @index = max(@index, index * Int(merit > @merit))
  @merit = max(@merit, merit)
}

// Checks a change, as `Shape.check_change` does, and returns its shift.
inline fn checked_shift(cells: [u8], state_count: StateCount, change: Change) -> Shift
    fails BoardError {
  Change { cell, state } = change
  before = cells.get(cell) else fail :no_such_cell(cell)
  if state >= state_count { fail :no_such_state(state) }
  Shift.new(cell, before, state)
}

inline fn Tracker.gain(self, cells: [u8], change: Change) -> Int fails BoardError {
  proved require @is_at(cells)
  claim succeeds == @shape.allows([change])
  claim if succeeds {
    result == @sum_for(position_after(cells, [change])) - @sum_for(cells)
  }

  proof shift_changes(@wiring, @weights, @indexes, cells, change.cell, change.state)
  @wiring.gain(@indexes, @weights, checked_shift(cells, @shape.state_count, change))
}

// Makes the move and takes it back.
fn Tracker.gain_by_links(edit self, edit cells: [u8], move: [Change]) -> Int fails BoardError {
  proved require @is_at(cells)
  claim cells == old cells and @is_at(cells) and succeeds == @shape.allows(move)
  claim if succeeds {
    result == @sum_for(position_after(cells, move)) - @sum_for(cells)
  }

  @shape.check_move(move)

  var gain = 0
  for at, Change { cell, state } in move {
    invariant cells == position_after(old cells, move[..at]) and @is_at(cells)
    invariant gain == @sum_for(cells) - @sum_for(old cells)
    invariant @replaced == old @replaced + replaced_by(old cells, move)[..at]

    proof shift_changes(@wiring, @weights, @indexes, cells, cell, state)
    before = replace(edit cells[cell], state)
    @replaced.push(before)
    gain += @wiring.shift_with_gain(edit @indexes, @weights, Shift.new(cell, before, state))
  }

  for at, Change { cell, state } in reverse move {
    invariant cells == position_after(old cells, move[..at]) and @is_at(cells)
    invariant @replaced == old @replaced + replaced_by(old cells, move)[..at]

    proof shift_changes(@wiring, @weights, @indexes, cells, cell, replaced_by(old cells, move)[at])
    cells[cell] = @replaced.pop() else panic("every change was recorded")
    @wiring.shift(edit @indexes, Shift.new(cell, state, cells[cell]))
  }

  gain
}

simd fn Tracker.score_by_rows(edit self, cells: [u8], move: [Change]) -> Int fails BoardError {
  proved require @is_at(cells), @wiring.has_rows()
  claim @is_at(cells) and succeeds == @shape.allows(move)
  claim if succeeds { result == @sum_for(position_after(cells, move)) }

  width = @wiring.width()
  @look_at(cells, move, width)
  @wiring.score(@indexes[width..], @weights, proof_only(position_after(cells, move)))
}

simd fn Tracker.best_by_rows(edit self, cells: [u8], moves: Moves, sign: Int) -> Int
    fails BoardError {
  proved require @is_at(cells), moves.count() > 0, sign is 1 | -1
  spec merits = (old self).merits(cells, moves, sign)
  claim @is_at(cells) and succeeds == every move in moves.list() { @shape.allows(move) }
  claim if succeeds { is_first_highest(merits, result) }

  width = @wiring.width()
  @indexes.grow_to((1 + min(moves.count(), moves_at_once)) * width, 0)

  var best = Best {}, first = 0
  while first < moves.count() {
    count = min(moves.count() - first, moves_at_once)
    for at in 0..count {
      invariant every move in moves.list()[..first + at] { @shape.allows(move) }
      invariant every done in 0..at {
        has_looked_at(@wiring, @indexes, cells, moves.list()[first + done], 1 + done)
      }

      to = (1 + at) * width
      @look_at(cells, moves.at(first + at), to)

      prefetch(@weights, @indexes[to..to + @wiring.lookup_count])
    }

    for at in 0..count {
      invariant best.is_best(merits[..first + at], 0)

      next: Tracked = proof_only(position_after(cells, moves.list()[first + at]))
      score = @wiring.score(@indexes[(1 + at) * width..], @weights, next)
      best.offer(first + at, sign * (moves.reward_at(first + at) + score))
    }

    first += count
  }

  best.index
}

// Stores the indexes that a move would lead to, starting at `to`. It has its own loop for speed,
// since `shift_by_move` would need the cells to be copied, or changed and put back.
inline fn Tracker.look_at(edit self, cells: [u8], move: [Change], to: Size) fails BoardError {
  proved require @is_at(cells), @wiring.width() <= to <= @indexes.size - @wiring.width()
  claim @indexes.size == old @indexes.size
    and @indexes[..to] == (old @indexes)[..to]
    and @is_at(cells)
  claim succeeds == @shape.allows(move)
  claim if succeeds { @wiring.holds(@indexes[to..], position_after(cells, move)) }

  var seen: u64 = 0
  state_count = @shape.state_count
  var tracked: Tracked = proof_only(cells)
  @wiring.shift_all(
    edit @indexes,
    from: 0,
    to,
    cell_count: cells.size,
    count: move.size,
    edit tracked,
    at => {
      invariant @shape.allows(move[..at]) and seen.count_ones() <= at
      invariant if seen.count_ones() == at {
        tracked == position_after(cells, move[..at]) and differs_only_at(tracked, cells, seen)
      }

      shift = checked_shift(cells, state_count, move[at])
      proof one_more_seen(cells, move, at, tracked, seen)
      seen |= u64(1) << (shift.cell % 64)
      shift
    },
  )

  // Each shift was from the cell's present state, which is wrong if the move changes a cell twice.
  // Cells that are 64 apart look like that too, and only lose time by it.
  if seen.count_ones() != move.size { @look_at_repeats(cells, move, to) }
}

// Does the same for any move that fits, on a copy of the cells.
simd fn Tracker.look_at_repeats(edit self, cells: [u8], move: [Change], to: Size) {
  proved require @is_at(cells), @wiring.width() <= to <= @indexes.size - @wiring.width()
  claim @indexes.size == old @indexes.size and @indexes[..to] == (old @indexes)[..to]
  claim @wiring.holds(@indexes[to..], position_after(cells, move))

  var changed = copy cells
  @wiring.shift_by_move(edit @indexes, from: 0, to, edit changed, move, (_, _) => {})
}
