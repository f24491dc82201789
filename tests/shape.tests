import random
import tinytables { Shape, Symmetry }

fn images(width: Size, height: Size, symmetry: Symmetry) -> List<List<u8>> {
  cells = List.filled_by(width * height, cell => u8(cell))
  Shape.grid(width, height, 9, symmetry).mirror_images(cells).sorted()
}

test "a grid has the mirrors that were asked for" {
  expect images(3, 2, :asymmetric) == [[0, 1, 2, 3, 4, 5]]
  expect images(3, 2, :left_right) == [[0, 1, 2, 3, 4, 5], [2, 1, 0, 5, 4, 3]]
  expect images(3, 2, :top_bottom) == [[0, 1, 2, 3, 4, 5], [3, 4, 5, 0, 1, 2]]
  expect images(3, 2, :full)
    == [[0, 1, 2, 3, 4, 5], [2, 1, 0, 5, 4, 3], [3, 4, 5, 0, 1, 2], [5, 4, 3, 2, 1, 0]]
}

test "a square also turns, and reflects in its diagonals" {
  expect images(2, 2, :full) == [
    [0, 1, 2, 3],
    [0, 2, 1, 3],
    [1, 0, 3, 2],
    [1, 3, 0, 2],
    [2, 0, 3, 1],
    [2, 3, 0, 1],
    [3, 1, 2, 0],
    [3, 2, 1, 0],
  ]
}

type Rows = List<List<Int>>

fn flipped_sideways(rows: Rows) -> Rows { rows.map(row => row.reversed()) }

fn transposed(rows: Rows) -> Rows { List.filled_by(rows[0].size, x => rows.map(row => row[x])) }

// The proofs start from a shape's mirrors, so only a test can say that a grid has the right ones.
test "a grid of any size has just the reflections of its rows and columns" {
  (width, height, extra, symmetry) = (each(1..9), each(1..9), each(0, 2), each(Symmetry.all))
  rows = List.filled_by(height, y => List.filled_by(width, x => Int(y * width + x)))
  var views: List<Rows> = [rows]
  if symmetry is :left_right | :full { views += views.map(flipped_sideways) }
  if symmetry is :top_bottom | :full { views += views.map(view => view.reversed()) }
  if symmetry is :full and width == height { views += views.map(transposed) }

  extras = List.filled_by(extra, at => Int(width * height + at))
  expected = Set.of(views.map(view => view.flat_map(row => row) + extras))
  expect Shape.grid(width, height, 2, symmetry, extra).mirrors.sorted() == expected.keys().sorted()
}

test "a reflection that moves nothing isn't counted twice" {
  expect images(3, 1, :full) == [[0, 1, 2], [2, 1, 0]]
  expect images(1, 1, :full) == [[0]]
}

test "extra cells stay where they are" {
  shape = Shape.grid(2, 1, 4, :full, extra_cells: 2)
  expect shape.mirror_images([0, 1, 2, 3]) == [[0, 1, 2, 3], [1, 0, 2, 3]]
}

test "a turn and a flip make all twelve mirrors of a hexagon" {
  mirrors: List<List<Int>> = [[1, 2, 3, 4, 5, 0], [5, 4, 3, 2, 1, 0]]
  expect Shape.new(6, 3, mirrors, max_mirrors: 12).mirrors.size == 12
  expect Shape.new(6, 3, mirrors, max_mirrors: 11) fails :too_many_mirrors(11)
}

test "counting a square's mirrors catches the typos that the limit misses, as README.md says" {
  set_time_limit(120s)
  quarter_turn = List.filled_by(64, cell => cell % 8 * 8 + 7 - cell / 8)
  flip = List.filled_by(64, cell => cell / 8 * 8 + 7 - cell % 8)
  expect Shape.new(64, 3, [quarter_turn, flip]).mirrors.size == 8

  var accepted = 0
  for one in 0..64 {
    for other in 0..one {
      var mistyped = copy flip
      mistyped.swap(one, other)
      shape = Shape.new(64, 3, [quarter_turn, mistyped]) catch :too_many_mirrors(_) { continue }
      expect shape.mirrors.size != 8
      accepted += 1
    }
  }

  expect accepted == 1248
}

test "a mirror has to name every cell once" {
  expect Shape.new(3, 2, [[2, 1, 0], [0, 0, 1]]) fails :not_a_mirror(1)
  expect Shape.new(3, 2, [[1, 0]]) fails :not_a_mirror(0)
  expect Shape.new(3, 2, [[1, 2, 3]]) fails :not_a_mirror(0)
  expect Shape.new(3, 2, [[-1, 0, 1]]) fails :not_a_mirror(0)
}

test "a position has to fit the board" {
  shape = Shape.new(2, 3)
  expect shape.mirror_images([0, 0, 0]) fails :wrong_size(3)
  expect shape.mirror_images([2, 3]) fails :no_such_state(3)
}

// A board whose edges wrap around, described by a step sideways and two reflections.
fn torus(side: Size) -> Shape {
  Shape.new(side * side, 3, [
    List.filled_by(side * side, cell => cell / side * side + (cell + 1) % side),
    List.filled_by(side * side, cell => cell / side * side + side - 1 - cell % side),
    List.filled_by(side * side, cell => cell % side * side + cell / side),
  ])
}

// This and the next would fail by running out of the steps that a test may take.
test "listing all 2,888 mirrors of a 19 by 19 torus doesn't stall" {
  mirrors = torus(19).mirrors
  expect mirrors.size == 2888
  expect Shape.new(19 * 19, 3, mirrors).mirrors.sorted() == mirrors.sorted()
}

test "no list of a large shape's mirrors stalls, whatever its order and repeats" {
  var rng = random.new(each(0..2))
  shape = match each(0..3) {
    0 => torus(20)
    1 => ring(2000)
    else => flipping_rows(11, 60)
  }

  var listed = shape.mirrors.flat_map(mirror => List.filled(rng.between(1, 2), mirror))
  rng.shuffle(edit listed)
  expect Shape.new(shape.cell_count, 3, listed).mirrors.sorted() == shape.mirrors.sorted()
}

fn ring(size: Size) -> Shape {
  Shape.new(size, 3, [List.filled_by(size, cell => (cell + 1) % size)])
}

// Each row can be reversed on its own, so no fewer mirrors than rows can describe it.
fn flipping_rows(rows: Size, width: Size) -> Shape {
  Shape.new(rows * width, 3, List.filled_by(rows, row => List.filled_by(rows * width, cell => {
    if cell / width == row { row * width + width - 1 - cell % width } else { cell }
  })))
}
