// The rules of Othello, and a dozen groups for it.

import masks
import tinytables { Change, Moves, Turn, win }

// A square holds 0 if it's empty, 1 for black and 2 for white. One more cell holds 0 on black's
// turn and 1 on white's. Black is the maximizer.
const turn_cell = 64

pub fn start() -> List<u8> {
  var cells = List.filled(65, u8(0))
  (cells[27], cells[28], cells[35], cells[36]) = (2, 1, 1, 2)
  cells
}

pub fn groups() -> List<List<Int>> { square_groups() + [[turn_cell]] }

// Rows, diagonals, corners and the edge.
pub fn square_groups() -> List<List<Int>> {
  rows = List.filled_by(3, y => List.filled_by(8, x => 8 * (y + 1) + x))
  diagonals = List.filled_by(5, x => List.filled_by(8 - x, i => x + 9 * i))
  others: List<List<Int>> = [
    [0, 1, 2, 8, 9, 10, 16, 17, 18],
    [0, 1, 2, 3, 4, 8, 9, 10, 11, 12],
    [0, 1, 2, 3, 4, 5, 6, 7, 9, 14],
  ]
  rows + diagonals + others
}

pub fn rules(cells: [u8], edit moves: Moves) -> Turn {
  require cells.size == 65, cells[turn_cell] <= 1

  turn = cells[turn_cell]
  own = discs(cells, 1 + turn)
  other = discs(cells, 2 - turn)
  end_turn = Change { cell: turn_cell, state: 1 - turn }
  var squares = legal_squares(own, other)
  if squares == 0 {
    if legal_squares(other, own) == 0 {
      lead = discs(cells, 1).count_ones() - discs(cells, 2).count_ones()
      return :over(i32(lead.sign() * win))
    }

    moves.add([end_turn])
  }

  var move = [end_turn; 21]  // A disc flips at most 19 others.
  while squares != 0 {
    placed = u64(1) << squares.trailing_zeros()
    squares ^= placed
    var changed = placed | flips(own, other, placed), size = 1
    while changed != 0 {
      move[size] = Change { cell: changed.trailing_zeros(), state: 1 + turn }
      size += 1
      changed &= changed - 1
    }

    moves.add(move[..size])
  }

  :player(if turn == 0 { :maximizer } else { :minimizer })
}

fn discs(cells: [u8], state: u8) -> u64 { masks.bitmask_x64(cell => cells[cell] == state) }

// Leaves out the first and last columns, so that a line can't wrap into another row.
const inner_columns: u64 = 0x7e7e_7e7e_7e7e_7e7e

// Returns the runs of the other player's discs that start next to `from`, going up the board and
// going down it.
inline fn runs(from: u64, other: u64, step: Int) -> (u64, u64) {
  passable = if step == 8 { other } else { other & inner_columns }
  var up = (from <<% step) & passable, down = (from >> step) & passable
  for _ in 0..5 {
    up |= (up <<% step) & passable
    down |= (down >> step) & passable
  }

  (up, down)
}

fn legal_squares(own: u64, other: u64) -> u64 {
  ends_along(own, other, 1)
    | ends_along(own, other, 7)
    | ends_along(own, other, 8)
    | ends_along(own, other, 9)
}

inline fn ends_along(own: u64, other: u64, step: Int) -> u64 {
  (up, down) = runs(own, other, step)
  ((up <<% step) | (down >> step)) & ~(own | other)
}

fn flips(own: u64, other: u64, placed: u64) -> u64 {
  flips_along(own, other, placed, 1)
    | flips_along(own, other, placed, 7)
    | flips_along(own, other, placed, 8)
    | flips_along(own, other, placed, 9)
}

inline fn flips_along(own: u64, other: u64, placed: u64, step: Int) -> u64 {
  (up, down) = runs(placed, other, step)
  (up * u64(Int(((up <<% step) & own) != 0))) | (down * u64(Int(((down >> step) & own) != 0)))
}
