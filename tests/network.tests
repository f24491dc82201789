import random
import tinytables { Network, Shape }
import ./random_inputs { any_network, any_position }

test "a table is shared among its group's mirror images" {
  var network = Network.new(Shape.grid(3, 3, 3, :full), [[0]])
  network.set_weight(0, [1], 10)
  network.set_weight(0, [2], -3)
  expect network.lookup_count() == 4
  expect network.score([1, 1, 0, 0, 2, 0, 2, 0, 1]) == 17
}

test "a group that is its own mirror image counts once, whichever way it's read" {
  var network = Network.new(Shape.grid(2, 1, 3, :left_right), [[0, 1]])
  network.set_weight(0, [1, 2], 7)
  expect network.lookup_count() == 1
  expect network.table(0) == [0, 0, 0, 0, 0, 7, 0, 7, 0]
  expect network.score([1, 2]) == 7 and network.score([2, 1]) == 7
}

test "groups that are equal, or mirror images of each other, get separate tables" {
  var network = Network.new(Shape.grid(2, 1, 2, :left_right), [[0], [1], [0]])
  network.set_table(0, [0, 10])
  network.set_table(1, [0, 200])
  expect network.lookup_count() == 6
  expect network.table(2) == [0, 0]
  expect network.score([1, 0]) == 210
}

test "a group's first cell is the highest digit" {
  var network = Network.new(Shape.new(2, 256), [[1], [1, 0]])
  network.set_weight(1, [255, 1], 9)
  expect network.groups() == [[1], [1, 0]]
  expect network.table(1)[255 * 256 + 1] == 9 and network.score([1, 255]) == 9
}

test "a score can be larger than a weight" {
  var network = Network.new(Shape.grid(2, 2, 2, :full), [[0]])
  network.set_weight(0, [0], -32_768)
  network.set_weight(0, [1], 32_767)
  expect network.score([0, 0, 0, 0]) == -131_072 and network.score([1, 1, 1, 1]) == 131_068
}

test "bad groups are refused" {
  shape = Shape.grid(8, 8, 256, :full)
  expect Network.new(shape, [[0], [each(-1, 64)]]) fails :outside_board(1)
  expect Network.new(shape, [[3, 4, 3]]) fails :repeated_cell(0)
  expect Network.new(shape, [[0], [0, 1, 2, 3]]) fails :too_many_weights
  expect Network.new(shape, [List.filled_by(64, cell => Int(cell))]) fails :too_many_weights
}

test "a position that doesn't fit gets no score" {
  network = Network.new(Shape.new(2, 3), [[0]])
  expect network.score([0]) fails :wrong_size(1)
  expect network.score([0, 3]) fails :no_such_state(3)
}

test "a position and its mirror images all get the model's score" (seed: u32) {
  var rng = random.new(seed)
  (network, model) = any_network(edit rng)
  for _ in 0..5 {
    cells = any_position(network.shape, edit rng)
    expected = model.score(cells)
    for image in network.shape.mirror_images(cells) { expect network.score(image) == expected }
  }
}

// This would fail by running out of the time that a test may take.
test "a group that 120,960 mirrors take onto itself doesn't stall" {
  // The first eight cells can be in any order, and the last three can turn.
  mirrors: List<List<Int>> = [
    [1, 0, 2, 3, 4, 5, 6, 7, 8, 9, 10],
    [1, 2, 3, 4, 5, 6, 7, 0, 8, 9, 10],
    [0, 1, 2, 3, 4, 5, 6, 7, 9, 10, 8],
  ]
  shape = Shape.new(11, 2, mirrors, max_mirrors: 120_960)
  var network = Network.new(shape, [shape.mirrors[0]])
  network.set_weight(0, [1, 0, 0, 0, 0, 0, 0, 0, 1, 0, 0], 7)
  expect network.lookup_count() == 1 and network.table(0).count(weight => weight == 7) == 8 * 3
}
