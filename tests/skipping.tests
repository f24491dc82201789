// Leaving out the positions that a chance move led to.

import tinytables { Change, Contribution, Game, Rate }
import ./one_cell { one_cell, rewarded_game, to }

fn learned_table(game: Game, rate: Rate = 0.5) -> List<i16> {
  var network = one_cell([0; 4])
  network.learn(game, rate, skip_chance: true)
  network.table(0)
}

test "a kept position aims at the next kept one, plus the rewards in between" {
  expect learned_table(rewarded_game()) == [49, 59, 0, 10]
}

test "rewards can add up to more than any one of them can be" {
  game = Game { ..rewarded_game(), rewards: [40, 2_147_483_647, 2_147_483_647] }
  expect learned_table(game) == [16_403, 32_767, 0, 10]
}

test "the last kept position aims at the outcome plus the rewards after it, or isn't nudged" {
  var game = rewarded_game()
  game.moves.truncate(2)
  expect learned_table(game) == [27, 14, 0, 0]
  game.outcome = none
  expect learned_table(game) == [20, 0, 0, 0]
}

test "the start is kept in a game that's all chance" {
  game = Game { ..rewarded_game(), by_chance: [true, true, true] }
  expect learned_table(game) == [84, 0, 0, 0]
  expect learned_table(Game { ..game, outcome: none }) == [0, 0, 0, 0]
}

test "a long run of the largest rewards only takes a weight to its limit" {
  (reward, limit) = each((i32.max_value(), i16.max_value()), (i32.min_value(), i16.min_value()))
  count = 450_000  // Their sum, times the rate in its units, needs more than 64 bits.
  game = Game {
    start: [0],
    moves: List.filled(count, List<Change>()),
    outcome: 0,
    rewards: List.filled(count, reward),
    by_chance: List.filled(count, true),
  }

  expect learned_table(game, rate: 1.0) == [limit, 0, 0, 0]
}

test "a bad move to a skipped position is still refused" {
  var network = one_cell(), game = rewarded_game()
  game.moves[1] = to(4)
  game.moves.truncate(each(2, 3))
  expect network.learn(game, skip_chance: true) fails :no_such_state(4)
  expect network.contributions([game], skip_chance: true) fails :no_such_state(4)
  expect network.table(0) == [0, 100, 40, 70]
}

test "the report can skip the same positions" {
  network = one_cell()
  games = [rewarded_game()]
  expect network.contributions(games) == [Contribution { mean: 52, spread: 32 }]
  expect network.contributions(games, skip_chance: true) == [Contribution { mean: 57, spread: 38 }]
  expect network.weak_groups(games, 35) == [0]
  expect network.weak_groups(games, 35, skip_chance: true) == []
}
