import random
import tinytables { Moves, Player, Turn }
import ./one_cell { one_cell, rewarded_game, to }

test "a reward is 0 unless it's given, also in a list that's reused" {
  var moves = Moves.new()
  for _ in 0..3 { moves.add(to(1), reward: 9) }
  moves.clear()
  moves.add(to(1))
  moves.add(to(2), reward: -5)
  moves.add(to(3))
  expect [0, 1, 2].map(index => moves.reward_at(index)) == [0, -5, 0]
}

test "self-play picks by worth" {
  player = each(Player.all)
  var rng = random.new(1)
  game = one_cell().self_play(
    [0],
    (_, edit moves) => {
      moves.add(to(1), reward: i32.min_value())
      moves.add(to(2), reward: i32.max_value())
      moves.add(to(3))
      :player(player)
    },
    edit rng,
    exploration: 0.0,
    max_moves: 1,
  )

  expect game.moves == [to(if player is :maximizer { 2 } else { 1 })]
}

test "self-play records each move's reward, and whether chance made it" (
  steps: List<(Bool, i32?)>,
) {
  var rng = random.new(1), ply = 0
  game = one_cell().self_play([0], (_, edit moves) => {
    (is_chance, reward) = steps.get(ply) else return :over(20)
    ply += 1
    moves.add(to(1), reward else 0)
    if is_chance { :chance } else { :player(:minimizer) }
  }, edit rng, exploration: 0.5)

  expect game.moves.size == steps.size and game.outcome == 20
  for at, (is_chance, reward) in steps {
    expect game.reward_at(at) == (reward else 0) and game.is_by_chance(at) == is_chance
  }
}

test "a random move gets its own reward" {
  turn = each(Turn.chance, Turn.player(:maximizer))
  var rng = random.new(1)
  game = one_cell().self_play(
    [0],
    (_, edit moves) => {
      for state in 0..4 { moves.add(to(u8(state)), reward: i32(state), odds: 3) }
      turn
    },
    edit rng,
    exploration: 1.0,
    max_moves: 50,
  )

  expect game.rewards == game.moves.map(move => i32(move[0].state))
}

test "each position is nudged toward the worth of the move played from it" {
  var network = one_cell([0; 4])
  network.learn(rewarded_game(), rate: 0.5)
  expect network.table(0) == [35, 31, 55, 10]
}
