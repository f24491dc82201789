import random
import tinytables { Game, Moves, NoMoves, Turn }
import ./helpers { position_after }
import ./random_inputs { any_move, any_network, any_position, any_reward }
import ./one_cell { one_cell, to }

// Plays a game in which every turn is the same. Each listed move is a state and its odds.
fn play(turn: Turn, listed: [(u8, u16)], seed: Int = 1, exploration: F64 = 0.1) -> Game {
  var rng = random.new(seed)
  one_cell().self_play([0], (_, edit moves) => {
    for (state, odds) in listed { moves.add(to(state), reward: i32(state), odds: odds) }
    turn
  }, edit rng, exploration, max_moves: 50)
}

fn written_out(listed: [(u8, u16)]) -> List<(u8, u16)> {
  listed.flat_map(((state, odds)) => List.filled(odds, (state, u16(1))))
}

test "odds of 9 and 1 play as listing the first move nine times does" (seed: u32) {
  listed: List<(u8, u16)> = [(1, 9), (2, 1)]
  expect play(:chance, listed, seed) == play(:chance, written_out(listed), seed)
}

test "odds play as repeated moves do, wherever the zeros and ones are" {
  listed: List<(u8, u16)> = [
    (0, each(0, 1, 3)),
    (1, each(0, 1, 2)),
    (2, each(1, 5)),
    (3, each(0, 1, 4)),
  ]
  expect play(:chance, listed) == play(:chance, written_out(listed))
}

test "odds can add up to more than the largest of them" {
  game = play(:chance, [(1, 65_535), (2, 65_535), (3, 65_535)])
  expect Set.of(game.moves) == Set.of([to(1), to(2), to(3)])
}

test "a chance turn whose odds are all 0 has no moves" {
  listed = List.filled(each(0..3), (u8(1), u16(0)))
  expect play(:chance, listed) fails NoMoves { cells } and cells == [0]
}

test "a player ignores odds, even when exploring" {
  turn = Turn.player(:maximizer)
  exploration = each(0.0, 0.5, 1.0)
  forced = play(turn, [(1, 0)], 1, exploration)
  expect forced.moves == List.filled(50, to(1)) and not forced.by_chance.has(true)
  expect play(turn, [(1, 0), (2, 900), (3, 1)], 1, exploration)
    == play(turn, [(1, 1), (2, 1), (3, 1)], 1, exploration)
}

test "odds are 1 unless they're given, also in a list that's reused" {
  var moves = Moves.new()
  for _ in 0..3 { moves.add(to(1), odds: 9) }
  moves.clear()
  moves.add(to(1))
  moves.add(to(2), odds: 0)
  moves.add(to(3))
  expect [0, 1, 2].map(index => moves.odds_at(index)) == [1, 0, 1]
}

test "odds weigh an average worth, and not a player's choice" {
  network = one_cell()
  var board = network.board([0]), moves = Moves.new()
  moves.add(to(1), odds: 9)
  moves.add(to(2), reward: 60, odds: 0)
  moves.add(to(3), reward: 50)
  expect board.best_move(moves, :maximizer) == 2 and board.best_move(moves, :minimizer) == 0
  expect board.average_worth(moves) == 102
  expect board.score() == 0 and board.total() == 0
}

test "an average worth rounds toward zero, needs some odds, and checks every move" {
  network = one_cell()
  var board = network.board([0]), moves = Moves.new()
  expect board.average_worth(moves) is none

  odds: u16 = each(0, 1)
  moves.add(to(1), -105, odds)
  moves.add(to(2), -42, odds)
  expect board.average_worth(moves) == if odds == 0 { none } else { -3 }

  moves.add(to(4), odds: 0)
  expect board.average_worth(moves) fails :no_such_state(4)
  expect board.cells == [0] and board.score() == 0 and board.total() == 0
}

test "an average worth is exact where its sum needs more than 64 bits" {
  network = one_cell()
  var board = network.board([0]), moves = Moves.new()
  reward = each(i32.min_value(), i32.max_value())
  for _ in 0..70_000 { moves.add(to(1), reward, odds: 65_535) }
  expect board.average_worth(moves) == Int(reward) + 100
}

test "an average worth is the mean of the model's worths, each repeated by its odds" (seed: u32) {
  var rng = random.new(seed)
  (network, model) = any_network(edit rng)
  cells = any_position(network.shape, edit rng)
  var board = network.board(cells), moves = Moves.new(), worths = List<Int>()
  for _ in 0..rng.below(6) {
    move = any_move(network.shape, edit rng)
    reward = any_reward(edit rng)
    odds = u16(rng.below(4))
    moves.add(move, reward, odds)
    worths.grow_by(odds, reward + model.score(position_after(cells, move)))
  }

  expect board.average_worth(moves) == worths.sum().checked_div(worths.size)
  expect board.cells == cells and board.move_count() == 0 and board.total() == 0
}
