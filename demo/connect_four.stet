// The rules of Connect Four, groups for it, and an opponent to measure a network against.

import random { Rng }
import tinytables { Change, Moves, Player, Turn, win }

pub const width = 7
pub const height = 6

pub data NamedGroup { name: Text, cells: List<Int> }

// Blocks and diagonals. Only those on the left are listed, since the rest are their mirror images.
pub fn candidate_groups() -> List<NamedGroup> {
  var groups = List<NamedGroup>()
  for (columns, rows) in [(4, 2), (2, 4)] {
    for x in 0..=(width - columns) / 2 {
      for y in 0..=height - rows {
        cells = List.filled_by(columns * rows, i => (y + i / columns) * width + x + i % columns)
        groups.push(NamedGroup { name: "{columns}x{rows} block at {square(x, y)}", cells })
      }
    }
  }

  // A diagonal also has the cells below it, which say whether a disc can land there.
  for x in 0..=width - 4 {
    for y in 0..=height - 4 {
      line = List.filled_by(4, i => (y + i) * width + x + i)
      cells = line + line.filter(cell => cell >= width).map(cell => cell - width)
      groups.push(NamedGroup { name: "diagonal from {square(x, y)}", cells })
    }
  }

  for (x, y) in [(0, 0), (3, 0), (0, height - 1)] {
    groups.push(NamedGroup { name: "single cell {square(x, y)}", cells: [y * width + x] })
  }

  groups
}

fn square(x: Int, y: Int) -> Text { "{Char(u8('a') + u8(x))}{y + 1}" }

// A cell holds 0 if it's empty, 1 for X and 2 for O. Row 0 is the bottom, and X is the maximizer.
pub fn rules(cells: [u8], edit moves: Moves) -> Turn {
  require cells.size == width * height

  if has_four(discs(cells, 1)) { return :over(win) }
  if has_four(discs(cells, 2)) { return :over(-win) }
  if not cells.has(0) { return :over(0) }

  is_x = cells.count(state => state == 0) % 2 == 0
  for column in 0..width {
    var cell = column
    while cell < cells.size and cells[cell] != 0 { cell += width }
    if cell < cells.size {
      moves.add([Change { cell, state: if is_x { 1 } else { 2 } }])
    }
  }

  :player(if is_x { :maximizer } else { :minimizer })
}

// Wins if it can, blocks if it must, and otherwise plays at random.
pub fn tactical_move(cells: [u8], moves: Moves, edit rng: Rng) -> Int {
  own = moves.at(0)[0].state
  for state in [own, 3 - own] {
    for index in 0..moves.count() {
      if has_four(discs(cells, state) | bit_of(moves.at(index)[0].cell)) { return index }
    }
  }

  rng.below(moves.count())
}

pub fn picture(cells: [u8]) -> Text {
  rows = cells.chunks(width).map(row => row.map(state => [".", "X", "O"][state]).join(" "))
  rows.reversed().join("\n")
}

// Each row takes eight bits, so the unused one keeps a line from wrapping into the next row.
fn bit_of(cell: Int) -> u64 { u64(1) << (cell / width * 8 + cell % width) }

fn discs(cells: [u8], state: u8) -> u64 {
  var bits: u64 = 0
  for cell, held in cells {
    bits |= if held == state { bit_of(cell) } else { 0 }
  }

  bits
}

fn has_four(bits: u64) -> Bool {
  [1, 7, 8, 9].any(step => {
    pairs = bits & (bits >> step)
    (pairs & (pairs >> (2 * step))) != 0
  })
}
