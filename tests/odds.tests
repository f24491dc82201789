import random
import tinytables { Game, Moves, NoMoves, Turn }
import ./one_cell { one_cell, to }

// Plays a game in which every turn is the same. Each listed move is a state and its odds.
fn play(turn: Turn, listed: [(u8, u16)], seed: Int = 1, exploration: F64 = 0.1) -> Game {
  var rng = random.new(seed)
  one_cell().self_play([0], (_, edit moves) => {
    for (state, odds) in listed { moves.add(to(state), reward: i32(state), odds: odds) }
    turn
  }, edit rng, exploration, max_moves: 50)
}

fn written_out(listed: [(u8, u16)]) -> List<(u8, u16)> {
  listed.flat_map(((state, odds)) => List.filled(odds, (state, u16(1))))
}

test "odds of 9 and 1 play as listing the first move nine times does" (seed: u32) {
  listed: List<(u8, u16)> = [(1, 9), (2, 1)]
  expect play(:chance, listed, seed) == play(:chance, written_out(listed), seed)
}

test "odds play as repeated moves do, wherever the zeros and ones are" {
  listed: List<(u8, u16)> = [
    (0, each(0, 1, 3)),
    (1, each(0, 1, 2)),
    (2, each(1, 5)),
    (3, each(0, 1, 4)),
  ]
  expect play(:chance, listed) == play(:chance, written_out(listed))
}

test "odds can add up to more than the largest of them" {
  game = play(:chance, [(1, 65_535), (2, 65_535), (3, 65_535)])
  expect Set.of(game.moves) == Set.of([to(1), to(2), to(3)])
}

test "a chance turn whose odds are all 0 has no moves" {
  listed = List.filled(each(0..3), (u8(1), u16(0)))
  expect play(:chance, listed) fails NoMoves { cells } and cells == [0]
}

test "a player ignores odds, even when exploring" {
  turn = Turn.player(:maximizer)
  exploration = each(0.0, 0.5, 1.0)
  forced = play(turn, [(1, 0)], 1, exploration)
  expect forced.moves == List.filled(50, to(1)) and not forced.by_chance.has(true)
  expect play(turn, [(1, 0), (2, 900), (3, 1)], 1, exploration)
    == play(turn, [(1, 1), (2, 1), (3, 1)], 1, exploration)
}

test "odds are 1 unless they're given, also in a list that's reused" {
  var moves = Moves.new()
  for _ in 0..3 { moves.add(to(1), odds: 9) }
  moves.clear()
  moves.add(to(1))
  moves.add(to(2), odds: 0)
  moves.add(to(3))
  expect [0, 1, 2].map(index => moves.odds_at(index)) == [1, 0, 1]
}
