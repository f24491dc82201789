// 2048 as load/ plays it. examples/twenty48.stet is the version to copy, and this one takes its way
// of sliding a line from there. It looks each slide up in a table, so that the time that's measured
// is mostly the package's. It also uses no rewards, odds or extra cell, and test/load.expected pins
// the games that it plays.

import random { Rng }
import tinytables { Change, Moves, Turn }
import /examples/twenty48

// A cell holds 0 if it's empty, and otherwise n for the tile 2^n.
pub fn start() -> List<u8> { List.filled_by(16, cell => u8(Int(cell == 5))) }

// Tiles come on even plies, and slides on odd ones. The outcome grows with the sum of the tiles.
// It's negative for a weak player, so that positions it hasn't seen look worth trying.
pub fn rules(cells: [u8], ply: Int, edit moves: Moves, edit dice: Rng) -> Turn {
  require cells.size == 16

  if ply % 2 == 0 {
    state: u8 = if dice.chance(0.1) { 2 } else { 1 }
    for cell, held in cells {
      if held == 0 { moves.add([Change { cell, state }]) }
    }

    return :chance
  }

  add_slide(cells, 0, 4, 1, edit moves)
  add_slide(cells, 3, 4, -1, edit moves)
  add_slide(cells, 0, 1, 4, edit moves)
  add_slide(cells, 12, 1, -4, edit moves)
  if moves.count() > 0 { return :player(:maximizer) }
  :over(i32(cells.sum(state => 1 << state) * 200 - 400_000))
}

// The four lines start `across` apart, from `first`, and the cells of each are `along` apart.
inline fn add_slide(cells: [u8], first: Int, across: Int, along: Int, edit moves: Moves) {
  var move = [Change { cell: 0, state: 0 }; 16], size = 0
  for line in 0..4 {
    var packed = 0
    for k in 0..4 {
      packed |= Int(cells[first + line * across + k * along]) << (4 * k)
    }

    slid = slid_lines[packed]
    for k in 0..4 {
      cell = first + line * across + k * along
      state = u8((slid >> (4 * k)) & 15)
      move[size] = Change { cell, state }
      size += Int(state != cells[cell])
    }
  }

  if size > 0 { moves.add(move[..size]) }
}

// A line has four bits for each cell, and slides toward the lowest.
const slid_lines: List<u16> = List.filled_by(1 << 16, line => slide(line))

fn slide(line: Int) -> u16 {
  var states = [u8(0); 4], points = 0, slid = 0
  for k in 0..4 { states[k] = u8((line >> (4 * k)) & 15) }
  for k, state in twenty48.slide(states, edit points) { slid |= Int(state) << (4 * k) }
  u16(slid)
}

expect [0x1111, 0x2011, 0x0102, 0x1110].map(line => slide(line)) == [0x22, 0x22, 0x12, 0x12]
