import random
import tinytables { Game, Moves, Player, Turn }
import ./one_cell { one_cell, rewarded_game, to }

test "the best move is the first with the best reward plus score" {
  network = one_cell()
  var board = network.board([0]), moves = Moves.new()
  moves.add(to(1))
  moves.add(to(2), reward: 60)
  moves.add(to(3), reward: 50)
  expect board.best_move(moves, :maximizer) == 2 and board.best_move(moves, :minimizer) == 0
  expect board.score_after(moves.at(2)) == 70
}

test "a reward is 0 unless it's given, also in a list that's reused" {
  var moves = Moves.new()
  for _ in 0..3 { moves.add(to(1), reward: 9) }
  moves.clear()
  moves.add(to(1))
  moves.add(to(2), reward: -5)
  moves.add(to(3))
  expect [0, 1, 2].map(index => moves.reward_at(index)) == [0, -5, 0]
}

test "self-play picks by worth" {
  player = each(Player.all)
  var rng = random.new(1)
  game = one_cell().self_play(
    [0],
    (_, edit moves) => {
      moves.add(to(1), reward: i32.min_value())
      moves.add(to(2), reward: i32.max_value())
      moves.add(to(3))
      :player(player)
    },
    edit rng,
    exploration: 0.0,
    max_moves: 1,
  )

  expect game.moves == [to(if player is :maximizer { 2 } else { 1 })]
}

test "a board's total is exact, and apart from its score" {
  network = one_cell()
  var board = network.board([0])
  board.play(to(3), reward: 50)
  for _ in 0..2 { board.play([], reward: 2_147_483_647) }
  expect board.total() == 4_294_967_344 and board.score() == 70
  expect board.play(to(4), reward: 5) fails :no_such_state(4)
  expect board.total() == 4_294_967_344 and board.score() == 70
  for total in [2_147_483_697, 50, 0] { expect board.undo() and board.total() == total }
}

test "self-play records each move's reward, and whether chance made it" (
  steps: List<(Bool, i32?)>,
) {
  var rng = random.new(1), ply = 0
  game = one_cell().self_play([0], (_, edit moves) => {
    (is_chance, reward) = steps.get(ply) else return :over(20)
    ply += 1
    moves.add(to(1), reward else 0)
    if is_chance { :chance } else { :player(:minimizer) }
  }, edit rng, exploration: 0.5)

  expect game.moves.size == steps.size and game.outcome == 20
  for at, (is_chance, reward) in steps {
    expect game.reward_at(at) == (reward else 0) and game.is_by_chance(at) == is_chance
  }
}

test "a random move gets its own reward" {
  turn = each(Turn.chance, Turn.player(:maximizer))
  var rng = random.new(1)
  game = one_cell().self_play(
    [0],
    (_, edit moves) => {
      for state in 0..4 { moves.add(to(u8(state)), reward: i32(state), odds: 3) }
      turn
    },
    edit rng,
    exploration: 1.0,
    max_moves: 50,
  )

  expect game.rewards == game.moves.map(move => i32(move[0].state))
}

test "each position is nudged toward the worth of the move played from it" {
  var network = one_cell([0; 4])
  network.learn(rewarded_game(), rate: 0.5)
  expect network.table(0) == [35, 31, 55, 10]
}
