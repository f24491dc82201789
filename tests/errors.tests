// The exact wording of the errors that a caller can get. set_table.tests has those of a table.

import random
import tinytables { Change, Network, Shape }

fn two_cells() -> Shape { Shape.new(2, 3) }

test "an error says what's wrong with the mirrors" {
  expect Shape.new(2, 3, [[0, 0]]) fails repeated
    and "{repeated}" == "mirror 0 doesn't name every cell exactly once"
  expect Shape.new(2, 3, [[1, 0]], max_mirrors: 1) fails too_many
    and "{too_many}" == "the mirrors combine in more than max_mirrors (1) ways"
}

test "an error says what's wrong with the groups" {
  expect Network.new(two_cells(), [[0], [2]]) fails outside
    and "{outside}" == "group 1 names a cell that isn't on the board"
  expect Network.new(two_cells(), [[1, 1]]) fails repeated
    and "{repeated}" == "group 0 names a cell twice"
  expect Network.new(Shape.new(5, 256), [[0, 1, 2, 3, 4]]) fails too_large
    and "{too_large}" == "the tables would hold more than 2^32 weights"
}

test "an error says what's wrong with a position or a move" {
  network = Network.new(two_cells(), [[0]])
  expect network.score([0, 0, 0]) fails wrong_size
    and "{wrong_size}" == "a position of 3 cells doesn't fit this board"

  var board = network.board([0, 0])
  expect board.play([Change { cell: 2, state: 0 }]) fails bad_cell
    and "{bad_cell}" == "the board has no cell 2"
  expect board.play([Change { cell: 0, state: 3 }]) fails bad_state
    and "{bad_state}" == "no cell of this board can hold 3"
}

test "an error says why bytes can't be loaded" {
  expect Network.from_bytes(two_cells(), []) fails no_bytes
    and "{no_bytes}" == "these bytes aren't a saved network, or have been damaged"

  saved = Network.new(two_cells(), [[0]]).to_bytes()
  expect Network.from_bytes(Shape.new(2, 4), saved) fails mismatch
    and "{mismatch}" == "this network was saved for a board with other cells, states or mirrors"
}

test "an error says that a report needs games" {
  expect Network.new(two_cells(), [[0]]).contributions([]) fails error
    and "{error}" == "groups can't be measured without any games"
}

test "an error says where the rules gave no move" {
  network = Network.new(two_cells(), [[0]])
  var rng = random.new(1)
  expect network.self_play([0, 1], (_, edit _moves) => :chance, edit rng) fails error
    and "{error}" == "the game isn't over, but the rules give no move in [0, 1]"
}
