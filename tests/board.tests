import parallel
import random
import tinytables { Change, Network, Shape }
import ./helpers { position_after }
import ./random_inputs { any_move, any_network, any_position, any_reward }

fn corner_network() -> Network {
  var network = Network.new(Shape.grid(3, 3, 3, :full), [[0]])
  network.set_weight(0, [1], 10)
  network.set_weight(0, [2], -3)
  network
}

test "one undo takes back a whole move" {
  network = corner_network()
  var board = network.board(network.shape.empty_position())
  board.play([Change { cell: 0, state: 1 }])
  board.play([Change { cell: 8, state: 2 }, Change { cell: 0, state: 2 }])
  expect board.score() == -6 and board.move_count() == 2
  expect board.undo()
  expect board.score() == 10 and board.cells == [1, 0, 0, 0, 0, 0, 0, 0, 0]
  expect board.undo()
  expect not board.undo()
  expect board.score() == 0 and board.cells == network.shape.empty_position()
}

test "a move with a bad change is refused whole" {
  network = corner_network()
  var board = network.board(network.shape.empty_position())
  good = Change { cell: 0, state: 1 }
  expect board.play([good, Change { cell: 9, state: 1 }]) fails :no_such_cell(9)
  expect board.play([good, Change { cell: -1, state: 1 }]) fails :no_such_cell(-1)
  expect board.play([good, Change { cell: 2, state: 3 }]) fails :no_such_state(3)
  expect board.score_after([Change { cell: 2, state: 3 }]) fails :no_such_state(3)
  expect board.score_after([good, Change { cell: 9, state: 1 }]) fails :no_such_cell(9)
  expect board.score() == 0 and board.move_count() == 0
  expect board.cells == network.shape.empty_position()
}

test "a board can't start from a position that doesn't fit" {
  network = corner_network()
  expect network.board([0]) fails :wrong_size(1)
}

test "a cell can go from its highest state to its lowest" {
  var network = Network.new(Shape.new(2, 256), [[0, 1]])
  network.set_weight(0, [0, 255], 5)
  var board = network.board([255, 255])
  board.play([Change { cell: 0, state: 0 }])
  expect board.score() == 5
}

type Step = play | undo | look_ahead

test "the running score is the model's fresh sum after every step" (seed: u32, steps: List<Step>) {
  var rng = random.new(seed)
  (network, model) = any_network(edit rng)
  var positions: List<List<u8>> = [any_position(network.shape, edit rng)]
  var board = network.board(positions[0]), rewards = List<Int>()
  for step in steps {
    move = any_move(network.shape, edit rng)
    next = position_after(positions[positions.size - 1], move)
    match step {
      :play => {
        reward = any_reward(edit rng)
        board.play(move, reward)
        rewards.push(reward)
        positions.push(next)
      }
      :undo => {
        expect board.undo() == (positions.size > 1)
        if positions.size > 1 { _ = positions.pop() }
        _ = rewards.pop()
      }
      :look_ahead => expect board.score_after(move) == model.score(next)
    }

    expect board.cells == positions[positions.size - 1]
    expect board.move_count() == positions.size - 1
    expect board.score() == model.score(board.cells)
    expect board.total() == rewards.sum()
  }
}

// Says whether the running score stays right through a long walk and all the way back.
fn survives_walk(network: Network, seed: Int) -> Bool {
  var rng = random.new(seed), board = network.board(network.shape.empty_position())
  for _ in 0..500 {
    board.play(any_move(network.shape, edit rng))
    if board.score() != network.score(board.cells) { return false }
  }

  while board.undo() {
    if board.score() != network.score(board.cells) { return false }
  }

  board.cells == network.shape.empty_position()
}

test "boards on several threads can share one network" {
  var rng = random.new(each(0..8))
  (network, _) = any_network(edit rng)
  expect parallel.map([1, 2, 3], seed => survives_walk(network, seed)) == [true, true, true]
}
