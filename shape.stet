// What the package knows about a game's board: its cells, what they hold, and its mirrors.

import ./combinations { Combinations, are_among, combinations_are_among }
import ./patterns { are_all_combinations, is_listed, is_rearrangement, pick, rearrangement_has_all }

pub type StateCount = Int where 2 <= it <= 256

// A position is a list with a number below `state_count` for each cell. A mirror says, for each
// cell, which cell it's moved to. Rotations count as mirrors too.
pub type Shape {
  pub readonly cell_count: Size,
  pub readonly state_count: StateCount,
  pub readonly mirrors: List<List<Int>>,  // Every combination, starting with the identity.
}
  claim are_all_combinations(@mirrors, @cell_count)

// Which reflections of a grid leave a game's rules the same. `full` is both of the others, and on a
// square grid also the diagonals and the quarter turns.
pub type Symmetry = asymmetric | left_right | top_bottom | full

// Puts a cell in a state. A move is a list of these.
pub data Change { cell: Int, state: u8 }

pub type ShapeError = not_a_mirror(Int) | too_many_mirrors(Int)

ShapeError is Shown {
  fn text(self) -> Text {
    match self {
      :not_a_mirror(index) => "mirror {index} doesn't name every cell exactly once"
      :too_many_mirrors(limit) => "the mirrors combine in more than max_mirrors ({limit}) ways"
    }
  }
}

pub type BoardError = wrong_size(Int) | no_such_cell(Int) | no_such_state(u8)

BoardError is Shown {
  fn text(self) -> Text {
    match self {
      :wrong_size(size) => "a position of {size} cells doesn't fit this board"
      :no_such_cell(cell) => "the board has no cell {cell}"
      :no_such_state(state) => "no cell of this board can hold {state}"
    }
  }
}

// Describes a board of any form. It's enough to list some mirrors that combine to make the rest.
//
// One mistyped mirror can make billions of combinations, which `max_mirrors` guards against. But
// that limit doesn't catch every typo, and one that's accepted gives unlike positions one score. So
// check the number of mirrors, which includes the one that moves nothing. A square has 8:
//
//     if shape.mirrors.size != 8 { panic("a mirror is mistyped") }
pub fn Shape.new(
  cell_count: Size,
  state_count: StateCount,
  mirrors: [List<Int>] = [],
  max_mirrors: Size = 4096,
) -> Shape fails ShapeError {
  claim if succeeds {
    result.cell_count == cell_count and result.state_count == state_count
  }

  claim if succeeds {
    every mirror in mirrors { result.mirrors.has(mirror) }
  }

  // It adds no mirror that a shape could do without, which would give unlike positions one score.
  claim if succeeds {
    every other: Shape {
      if other.cell_count == cell_count and are_among(mirrors, other.mirrors) {
        are_among(result.mirrors, other.mirrors)
      }
    }
  }

  identity = List.filled_by(cell_count, cell => Int(cell))
  if mirrors.find_where(mirror => mirror.sorted() != identity) is some(index) {
    fail :not_a_mirror(index)
  }

  var all = Combinations.of([], cell_count, limit: max_mirrors)
  for at, mirror in mirrors {
    // What's found comes from just the mirrors that were added, and has each one that was skipped.
    invariant all.cell_count == cell_count and are_among(all.given, mirrors)
    invariant if all.is_complete() { are_among(mirrors[..at], all.found) }

    if not all.is_complete() { break }
    if all.has(mirror) { continue }
    spec earlier = all
    all.add(mirror)
    prove if all.is_complete() { are_among(earlier.found, all.found) } by {
      combinations_are_among(
        earlier.found, earlier.given, all.found, cell_count, earlier.found.size,
      )
    }
  }

  if not all.is_complete() { fail :too_many_mirrors(max_mirrors) }
  prove every other: Shape {
    if other.cell_count == cell_count and are_among(mirrors, other.mirrors) {
      are_among(all.found, other.mirrors)
    }
  } by {
    if other.cell_count == cell_count and are_among(mirrors, other.mirrors) {
      combinations_are_among(all.found, all.given, other.mirrors, cell_count, all.found.size)
    }
  }

  Shape { cell_count, state_count, mirrors: all.found }
}

// Describes a grid whose cells are numbered `row * width + column`. Any extra cells come after
// those, and no mirror moves them, so they can hold facts such as whose turn it is.
pub fn Shape.grid(
  width: Size,
  height: Size,
  state_count: StateCount,
  symmetry: Symmetry,
  extra_cells: Size = 0,
) -> Shape {
  var mirrors = List<List<Int>>()
  if symmetry is :left_right | :full {
    mirrors.push(grid_mirror(width, height, extra_cells, (x, y) => (width - 1 - x, y)))
  }

  if symmetry is :top_bottom | :full {
    mirrors.push(grid_mirror(width, height, extra_cells, (x, y) => (x, height - 1 - y)))
  }

  if symmetry is :full and width == height {
    mirrors.push(grid_mirror(width, height, extra_cells, (x, y) => (y, x)))
  }

  Shape.new(width * height + extra_cells, state_count, mirrors) catch _ {
    panic("a grid's reflections are mirrors, and combine in at most 8 ways")
  }
}

fn grid_mirror(
  width: Size,
  height: Size,
  extra_cells: Size,
  reflect: fn(Int, Int) -> (Int, Int),
) -> List<Int> {
  List.filled_by(width * height + extra_cells, cell => {
    if cell >= width * height { return cell }
    (x, y) = reflect(cell % width, cell / width)
    y * width + x
  })
}

// Returns the position with 0 in every cell.
pub fn Shape.empty_position(self) -> List<u8> { List.filled(@cell_count, u8(0)) }

// Returns the position as each mirror shows it, starting with the position itself.
pub fn Shape.mirror_images(self, cells: [u8]) -> List<List<u8>> fails BoardError {
  claim succeeds == @fits(cells)
  claim if succeeds {
    result.size == @mirrors.size
      and every at, image in result { is_image(image, cells, @mirrors[at]) }
  }

  @check_position(cells)
  @mirrors.map(mirror => image_in(mirror, cells))
}

fn image_in(mirror: [Int], cells: [u8]) -> List<u8> {
  claim if is_rearrangement(mirror, cells.size) { is_image(result, cells, mirror) }

  var image = List.filled(cells.size, u8(0))
  for cell, state in cells { image[mirror[cell]] = state }
  image
}

// Says that the image has each cell's state in the cell that the mirror moves it to.
pub spec fn is_image(image: [u8], cells: [u8], mirror: [Int]) -> Bool {
  image.size == cells.size == mirror.size
    and every cell, state in cells { image.get(mirror[cell]) == state }
}

internal proof fn image_reads_back(shape: Shape, image: [u8], cells: [u8], mirror: [Int]) {
  require shape.fits(cells), is_listed(shape.mirrors, mirror), is_image(image, cells, mirror)
  claim shape.fits(image) and pick(image, mirror) == cells

  rearrangement_has_all(mirror)
}

internal fn Shape.check_position(self, cells: [u8]) fails BoardError {
  claim succeeds == @fits(cells)

  if cells.size != @cell_count { fail :wrong_size(cells.size) }

  // Finding the highest state takes only a few vector instructions.
  var highest: u8 = 0
  for state in cells { highest = max(highest, state) }
  if highest < @state_count { return }

  for state in cells {
    if state >= @state_count { fail :no_such_state(state) }
  }
}

internal inline fn Shape.check_move(self, move: [Change]) fails BoardError {
  claim succeeds == @allows(move)

  for Change { cell, state } in move { @check_change(cell, state) }
}

internal inline fn Shape.check_change(self, cell: Int, state: u8) fails BoardError {
  if not 0 <= cell < @cell_count { fail :no_such_cell(cell) }
  if state >= @state_count { fail :no_such_state(state) }
}

pub spec fn Shape.fits(self, cells: [u8]) -> Bool {
  cells.size == @cell_count and every state in cells { state < @state_count }
}

pub spec fn Shape.allows(self, move: [Change]) -> Bool {
  every change in move {
    0 <= change.cell < @cell_count and change.state < @state_count
  }
}

// Returns the position that a move leads to. If it changes a cell twice, the later change wins.
pub spec fn position_after(cells: [u8], move: [Change]) -> [u8] {
  claim result.size == cells.size

  Change { cell, state } = move.last() else return cells
  before = position_after(cells, move[..move.size - 1])
  if 0 <= cell < before.size { before.with_item_at(cell, state) } else { before }
}

internal proof fn move_keeps_fit(shape: Shape, cells: [u8], move: [Change]) {
  require shape.fits(cells)
  claim if shape.allows(move) { shape.fits(position_after(cells, move)) }

  if move.size > 0 { move_keeps_fit(shape, cells, move[..move.size - 1]) }
}
