import random
import tinytables { Change, Game, Moves, Network, NoMoves, Shape, Turn }
import ./helpers { tables_of }

fn two_cells() -> Network {
  var network = Network.new(Shape.new(2, 4), [[0], [1]])
  for group in 0..2 {
    network.set_weight(group, [1], 5)
    network.set_weight(group, [2], 9)
    network.set_weight(group, [3], -9)
  }

  network
}

// One turn fills the first cell, and then the minimizer fills the second.
fn fill(cells: [u8], edit moves: Moves, first: Turn) -> Turn {
  cell = cells.find(0) else return :over(i32(cells[0]) * 100)
  for state in 1..4 { moves.add([Change { cell, state: u8(state) }]) }
  if cell == 0 { first } else { :player(:minimizer) }
}

fn outcomes(first: Turn, exploration: F64) -> Set<i32?> {
  network = two_cells()
  var rng = random.new(1)
  Set.of(List.filled_by(50, _ => {
    game = network.self_play(
      [0, 0],
      (cells, edit moves) => fill(cells, edit moves, first),
      edit rng,
      exploration,
    )
    game.outcome
  }))
}

test "each player makes its own best move" {
  var rng = random.new(1)
  game = two_cells().self_play(
    [0, 0],
    (cells, edit moves) => fill(cells, edit moves, :player(:maximizer)),
    edit rng,
    exploration: 0.0,
  )

  moves: List<List<Change>> = [[Change { cell: 0, state: 2 }], [Change { cell: 1, state: 3 }]]
  expect game == Game { start: [0, 0], moves, outcome: 200 }
}

test "exploration and chance reach the other moves" {
  expect outcomes(:player(:maximizer), 0.0).size == 1
  expect outcomes(:player(:maximizer), 0.5).size == 3
  expect outcomes(:chance, 0.0).size == 3
}

fn pass_forever(_cells: [u8], edit moves: Moves) -> Turn {
  moves.add([])
  :player(:maximizer)
}

test "a game that never ends is cut short, with no outcome" {
  var rng = random.new(1)
  game = two_cells().self_play([0, 0], pass_forever, edit rng, max_moves: 7)
  expect game.moves.size == 7 and game.outcome is none
  expect two_cells().self_play([0, 0], pass_forever, edit rng).moves.size == 10_000
}

test "a game that ends on its last allowed move keeps its outcome" {
  var rng = random.new(1)
  game = two_cells().self_play(
    [0, 0],
    (cells, edit moves) => fill(cells, edit moves, :chance),
    edit rng,
    max_moves: 2,
  )
  expect game.outcome is not none
}

fn off_the_board(_cells: [u8], edit moves: Moves) -> Turn {
  moves.add([Change { cell: 2, state: 0 }])
  :chance
}

test "rules that give no move, or a bad one, are reported" {
  network = two_cells()
  var rng = random.new(1)
  expect network.self_play([0, 1], (_, edit _moves) => :chance, edit rng) fails NoMoves { .. }
  expect network.self_play([0, 1], off_the_board, edit rng) fails :no_such_cell(2)
}

test "self-play can't start from a position that doesn't fit" {
  var rng = random.new(1)
  expect two_cells().self_play([0], pass_forever, edit rng) fails :wrong_size(1)
  expect two_cells().self_play([0, 4], pass_forever, edit rng) fails :no_such_state(4)
}

fn trained_tables(seed: Int) -> List<List<i16>> {
  var network = two_cells(), rng = random.new(seed)
  for _ in 0..30 {
    game =
      network.self_play([0, 0], (cells, edit moves) => fill(cells, edit moves, :chance), edit rng)
    network.learn(game)
  }

  tables_of(network)
}

test "the seed decides what self-play learns" {
  expect trained_tables(1) == trained_tables(1) and trained_tables(1) != trained_tables(2)
}

test "a random move can be any of many, and each is about as likely" {
  turn = each(Turn.chance, Turn.player(:maximizer))
  var rng = random.new(1), counts = List.filled(100, 0)
  game = Network.new(Shape.new(100, 2), [[0]]).self_play(
    List.filled(100, u8(0)),
    (_, edit moves) => {
      for cell in 0..100 { moves.add([Change { cell, state: 1 }]) }
      turn
    },
    edit rng,
    exploration: 1.0,
    max_moves: 10_000,
  )

  for move in game.moves { counts[move[0].cell] += 1 }
  expect counts.all(count => 60 <= count <= 140)
}

test "self-play refuses a bad change anywhere in a move, however it's chosen" {
  turn = each(Turn.chance, Turn.player(:maximizer))
  var rng = random.new(1), move = List.filled(3, Change { cell: 0, state: 1 })
  move[each(0..3)].state = 4
  expect two_cells().self_play([0, 0], (_, edit moves) => {
    moves.add(move)
    turn
  }, edit rng, each(0.0, 1.0)) fails :no_such_state(4)
}
