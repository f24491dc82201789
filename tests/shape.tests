import tinytables { Shape, Symmetry }

fn images(width: Size, height: Size, symmetry: Symmetry) -> List<List<u8>> {
  cells = List.filled_by(width * height, cell => u8(cell))
  Shape.grid(width, height, 9, symmetry).mirror_images(cells).sorted()
}

test "a grid has the mirrors that were asked for" {
  expect images(3, 2, :asymmetric) == [[0, 1, 2, 3, 4, 5]]
  expect images(3, 2, :left_right) == [[0, 1, 2, 3, 4, 5], [2, 1, 0, 5, 4, 3]]
  expect images(3, 2, :top_bottom) == [[0, 1, 2, 3, 4, 5], [3, 4, 5, 0, 1, 2]]
  expect images(3, 2, :full)
    == [[0, 1, 2, 3, 4, 5], [2, 1, 0, 5, 4, 3], [3, 4, 5, 0, 1, 2], [5, 4, 3, 2, 1, 0]]
}

test "a square also turns, and reflects in its diagonals" {
  expect images(2, 2, :full) == [
    [0, 1, 2, 3],
    [0, 2, 1, 3],
    [1, 0, 3, 2],
    [1, 3, 0, 2],
    [2, 0, 3, 1],
    [2, 3, 0, 1],
    [3, 1, 2, 0],
    [3, 2, 1, 0],
  ]
}

test "a reflection that moves nothing isn't counted twice" {
  expect images(3, 1, :full) == [[0, 1, 2], [2, 1, 0]]
  expect images(1, 1, :full) == [[0]]
}

test "extra cells stay where they are" {
  shape = Shape.grid(2, 1, 4, :full, extra_cells: 2)
  expect shape.mirror_images([0, 1, 2, 3]) == [[0, 1, 2, 3], [1, 0, 2, 3]]
}

test "a turn and a flip make all twelve mirrors of a hexagon" {
  mirrors: List<List<Int>> = [[1, 2, 3, 4, 5, 0], [5, 4, 3, 2, 1, 0]]
  expect Shape.new(6, 3, mirrors, max_mirrors: 12).mirrors.size == 12
  expect Shape.new(6, 3, mirrors, max_mirrors: 11) fails :too_many_mirrors(11)
}

test "a mirror has to name every cell once" {
  expect Shape.new(3, 2, [[2, 1, 0], [0, 0, 1]]) fails :not_a_mirror(1)
  expect Shape.new(3, 2, [[1, 0]]) fails :not_a_mirror(0)
  expect Shape.new(3, 2, [[1, 2, 3]]) fails :not_a_mirror(0)
  expect Shape.new(3, 2, [[-1, 0, 1]]) fails :not_a_mirror(0)
}

test "a position has to fit the board" {
  shape = Shape.new(2, 3)
  expect shape.mirror_images([0, 0, 0]) fails :wrong_size(3)
  expect shape.mirror_images([2, 3]) fails :no_such_state(3)
}
