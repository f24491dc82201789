import random
import tinytables { Change, Game, Moves, Network, NoMoves, Player, Shape, Turn }
import ./helpers { position_after, positions_of, tables_of }
import ./one_cell { one_cell, to }
import ./random_inputs { long_move, wide_network }

fn two_cells() -> Network {
  var network = Network.new(Shape.new(2, 4), [[0], [1]])
  for group in 0..2 {
    network.set_weight(group, [1], 5)
    network.set_weight(group, [2], 9)
    network.set_weight(group, [3], -9)
  }

  network
}

// One turn fills the first cell, and then the minimizer fills the second.
fn fill(cells: [u8], edit moves: Moves, first: Turn) -> Turn {
  cell = cells.find(0) else return :over(i32(cells[0]) * 100)
  for state in 1..4 { moves.add([Change { cell, state: u8(state) }]) }
  if cell == 0 { first } else { :player(:minimizer) }
}

fn outcomes(first: Turn, exploration: F64) -> Set<i32?> {
  network = two_cells()
  var rng = random.new(1)
  Set.of(List.filled_by(50, _ => {
    game = network.self_play(
      [0, 0],
      (cells, edit moves) => fill(cells, edit moves, first),
      edit rng,
      exploration,
    )
    game.outcome
  }))
}

test "each player makes its own best move" {
  var rng = random.new(1)
  game = two_cells().self_play(
    [0, 0],
    (cells, edit moves) => fill(cells, edit moves, :player(:maximizer)),
    edit rng,
    exploration: 0.0,
  )

  moves: List<List<Change>> = [[Change { cell: 0, state: 2 }], [Change { cell: 1, state: 3 }]]
  expect game == Game { start: [0, 0], moves, outcome: 200 }
}

test "self-play picks by worth" {
  player = each(Player.all)
  var rng = random.new(1)
  game = one_cell().self_play(
    [0],
    (_, edit moves) => {
      moves.add(to(1), reward: i32.min_value())
      moves.add(to(2), reward: i32.max_value())
      moves.add(to(3))
      :player(player)
    },
    edit rng,
    exploration: 0.0,
    max_moves: 1,
  )

  expect game.moves == [to(if player is :maximizer { 2 } else { 1 })]
}

test "self-play makes the model's best moves, with rows and without" {
  var rng = random.new(each(0..4))
  (network, model) = wide_network(each(20, 140), 12, edit rng)
  choices = List.filled_by(5, _ => List.filled_by(3, _ => long_move(network.shape, edit rng)))
  var ply = 0
  game = network.self_play(network.shape.empty_position(), (_, edit moves) => {
    if ply == choices.size { return :over(0) }
    for move in choices[ply] { moves.add(move) }
    ply += 1
    :player(:maximizer)
  }, edit rng, exploration: 0.0)

  positions = positions_of(game)
  for at, listed in choices {
    expect listed.max_by(move => model.score(position_after(positions[at], move))) == game.moves[at]
  }
}

test "exploration and chance reach the other moves" {
  expect outcomes(:player(:maximizer), 0.0).size == 1
  expect outcomes(:player(:maximizer), 0.5).size == 3
  expect outcomes(:chance, 0.0).size == 3
}

fn pass_forever(_cells: [u8], edit moves: Moves) -> Turn {
  moves.add([])
  :player(:maximizer)
}

test "a game that never ends is cut short, with no outcome" {
  var rng = random.new(1)
  game = two_cells().self_play([0, 0], pass_forever, edit rng, max_moves: 7)
  expect game.moves.size == 7 and game.outcome is none
  expect two_cells().self_play([0, 0], pass_forever, edit rng).moves.size == 10_000
}

test "a game that ends on its last allowed move keeps its outcome" {
  var rng = random.new(1)
  game = two_cells().self_play(
    [0, 0],
    (cells, edit moves) => fill(cells, edit moves, :chance),
    edit rng,
    max_moves: 2,
  )
  expect game.outcome is not none
}

test "with no moves allowed, a game has an outcome only if its start is over" {
  network = one_cell()
  var rng = random.new(1)
  expect network.self_play([0], (_, edit _moves) => :over(5), edit rng, max_moves: 0)
    == Game { start: [0], moves: [], outcome: 5 }
  expect network.self_play([0], (_, edit _moves) => :chance, edit rng, max_moves: 0)
    == Game { start: [0], moves: [], outcome: none }
}

fn off_the_board(_cells: [u8], edit moves: Moves) -> Turn {
  moves.add([Change { cell: 2, state: 0 }])
  :chance
}

test "rules that give no move, or a bad one, are reported" {
  network = two_cells()
  var rng = random.new(1)
  expect network.self_play([0, 1], (_, edit _moves) => :chance, edit rng) fails NoMoves { .. }
  expect network.self_play([0, 1], off_the_board, edit rng) fails :no_such_cell(2)
}

// Plays three turns, each of which also lists a move that doesn't fit, with odds of 0.
fn play_beside_bad_move(turn: Turn) -> Game {
  var rng = random.new(1)
  one_cell().self_play(
    [0],
    (_, edit moves) => {
      moves.add(to(1))
      moves.add(to(4), odds: 0)
      turn
    },
    edit rng,
    exploration: 0.0,
    max_moves: 3,
  )
}

test "chance checks only the move that it draws, and a player's choice checks them all" {
  game = play_beside_bad_move(:chance)
  expect game.moves == [to(1), to(1), to(1)] and game.outcome is none
  expect play_beside_bad_move(:player(:maximizer)) fails :no_such_state(4)
}

data RulesError { state: u8 }

fn fail_after_one_move(cells: [u8], edit moves: Moves) -> Turn fails RulesError {
  if cells[0] != 0 { fail RulesError { state: cells[0] } }
  moves.add(to(1))
  :chance
}

test "an error of the rules' own reaches the caller" {
  var rng = random.new(1)
  expect one_cell().self_play([0], fail_after_one_move, edit rng) fails RulesError { state: 1 }
}

test "self-play can't start from a position that doesn't fit" {
  var rng = random.new(1)
  expect two_cells().self_play([0], pass_forever, edit rng) fails :wrong_size(1)
  expect two_cells().self_play([0, 4], pass_forever, edit rng) fails :no_such_state(4)
}

fn trained_tables(seed: Int) -> List<List<i16>> {
  var network = two_cells(), rng = random.new(seed)
  for _ in 0..30 {
    game =
      network.self_play([0, 0], (cells, edit moves) => fill(cells, edit moves, :chance), edit rng)
    network.learn(game)
  }

  tables_of(network)
}

test "the seed decides what self-play learns" {
  expect trained_tables(1) == trained_tables(1) and trained_tables(1) != trained_tables(2)
}

test "a random move can be any of many, and each is about as likely" {
  turn = each(Turn.chance, Turn.player(:maximizer))
  var rng = random.new(1), counts = List.filled(100, 0)
  game = Network.new(Shape.new(100, 2), [[0]]).self_play(
    List.filled(100, u8(0)),
    (_, edit moves) => {
      for cell in 0..100 { moves.add([Change { cell, state: 1 }]) }
      turn
    },
    edit rng,
    exploration: 1.0,
    max_moves: 10_000,
  )

  for move in game.moves { counts[move[0].cell] += 1 }
  expect counts.all(count => 60 <= count <= 140)
}

test "self-play refuses a bad change anywhere in a move, however it's chosen" {
  turn = each(Turn.chance, Turn.player(:maximizer))
  var rng = random.new(1), move = List.filled(3, Change { cell: 0, state: 1 })
  move[each(0..3)].state = 4
  expect two_cells().self_play([0, 0], (_, edit moves) => {
    moves.add(move)
    turn
  }, edit rng, each(0.0, 1.0)) fails :no_such_state(4)
}

test "self-play records each move's reward, and whether chance made it" (
  steps: List<(Bool, i32?)>,
) {
  var rng = random.new(1), ply = 0
  game = one_cell().self_play([0], (_, edit moves) => {
    (is_chance, reward) = steps.get(ply) else return :over(20)
    ply += 1
    moves.add(to(1), reward else 0)
    if is_chance { :chance } else { :player(:minimizer) }
  }, edit rng, exploration: 0.5)

  expect game.moves.size == steps.size and game.outcome == 20
  for at, (is_chance, reward) in steps {
    expect game.reward_at(at) == (reward else 0) and game.is_by_chance(at) == is_chance
  }
}

test "a random move gets its own reward" {
  turn = each(Turn.chance, Turn.player(:maximizer))
  var rng = random.new(1)
  game = one_cell().self_play(
    [0],
    (_, edit moves) => {
      for state in 0..4 { moves.add(to(u8(state)), reward: i32(state), odds: 3) }
      turn
    },
    edit rng,
    exploration: 1.0,
    max_moves: 50,
  )

  expect game.rewards == game.moves.map(move => i32(move[0].state))
}

// Plays a game in which every turn is the same. Each listed move is a state and its odds.
fn play_turns(turn: Turn, listed: [(u8, u16)], seed: Int = 1, exploration: F64 = 0.1) -> Game {
  var rng = random.new(seed)
  one_cell().self_play([0], (_, edit moves) => {
    for (state, odds) in listed { moves.add(to(state), reward: i32(state), odds: odds) }
    turn
  }, edit rng, exploration, max_moves: 50)
}

fn written_out(listed: [(u8, u16)]) -> List<(u8, u16)> {
  listed.flat_map(((state, odds)) => List.filled(odds, (state, u16(1))))
}

test "odds of 9 and 1 play as listing the first move nine times does" (seed: u32) {
  listed: List<(u8, u16)> = [(1, 9), (2, 1)]
  expect play_turns(:chance, listed, seed) == play_turns(:chance, written_out(listed), seed)
}

test "odds play as repeated moves do, wherever the zeros and ones are" {
  listed: List<(u8, u16)> = [
    (0, each(0, 1, 3)),
    (1, each(0, 1, 2)),
    (2, each(1, 5)),
    (3, each(0, 1, 4)),
  ]
  expect play_turns(:chance, listed) == play_turns(:chance, written_out(listed))
}

test "odds can add up to more than the largest of them" {
  game = play_turns(:chance, [(1, 65_535), (2, 65_535), (3, 65_535)])
  expect Set.of(game.moves) == Set.of([to(1), to(2), to(3)])
}

test "a chance turn whose odds are all 0 has no moves" {
  listed = List.filled(each(0..3), (u8(1), u16(0)))
  expect play_turns(:chance, listed) fails NoMoves { cells } and cells == [0]
}

test "a player ignores odds, even when exploring" {
  turn = Turn.player(:maximizer)
  exploration = each(0.0, 0.5, 1.0)
  forced = play_turns(turn, [(1, 0)], 1, exploration)
  expect forced.moves == List.filled(50, to(1)) and not forced.by_chance.has(true)
  expect play_turns(turn, [(1, 0), (2, 900), (3, 1)], 1, exploration)
    == play_turns(turn, [(1, 1), (2, 1), (3, 1)], 1, exploration)
}
