import tinytables { Moves }
import ./one_cell { to }

test "a reward is 0 unless it's given, also in a list that's reused" {
  var moves = Moves.new()
  for _ in 0..3 { moves.add(to(1), reward: 9) }
  moves.clear()
  moves.add(to(1))
  moves.add(to(2), reward: -5)
  moves.add(to(3))
  expect [0, 1, 2].map(index => moves.reward_at(index)) == [0, -5, 0]
}

test "odds are 1 unless they're given, also in a list that's reused" {
  var moves = Moves.new()
  for _ in 0..3 { moves.add(to(1), odds: 9) }
  moves.clear()
  moves.add(to(1))
  moves.add(to(2), odds: 0)
  moves.add(to(3))
  expect [0, 1, 2].map(index => moves.odds_at(index)) == [1, 0, 1]
}
