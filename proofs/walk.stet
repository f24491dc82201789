// Why a move's shifts take it back.

part of walk

// Returns a shift that takes back each of the move's changes, in the move's order.
internal spec fn undoing_of(cells: [u8], move: [Change]) -> [Shift] {
  opaque

  claim result.size == move.size
  claim every at, shift in result { shift == undoing_at(cells, move, at) }

  range_list(0, move.size).map(at => undoing_at(cells, move, at))
}

spec fn undoing_at(cells: [u8], move: [Change], at: Int) -> Shift {
  require 0 <= at < move.size

  Change { cell, state } = move[at]
  Shift { cell, rise: u32(position_after(cells, move[..at]).get(cell) else 0) -% u32(state) }
}

// Shifts add up in any order, so the first changes of a move can be taken back first.
spec fn is_undone_up_to(tracked: [u32], cells: [u8], move: [Change], count: Int) -> Bool {
  0 <= count <= move.size and tracked.size == cells.size and every cell, state in tracked {
    risen = u32(position_after(cells, move[..count])[cell]) -% u32(cells[cell])
    state == u32(position_after(cells, move)[cell]) -% risen
  }
}

proof fn one_more_shift_undone(tracked: [u32], cells: [u8], move: [Change], at: Int) {
  require is_undone_up_to(tracked, cells, move, at), at < move.size
  claim is_undone_up_to(undoing_of(cells, move)[at].applied_to(tracked), cells, move, at + 1)
}
