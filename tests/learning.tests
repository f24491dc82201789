import random
import tinytables { Change, Game, Network, Rate, Shape }
import ./helpers { positions_of, tables_of }
import ./one_cell { one_cell, rewarded_game, to }
import ./random_inputs { any_game, any_network, any_position }

type Percent = Int where 0 <= it <= 100

fn rate_of(percent: Percent) -> Rate { Rate.units(percent * 100) }

// A game on one cell, which counts from 0 to 2.
fn counting_game(outcome: i32?) -> Game {
  moves: List<List<Change>> = [[Change { cell: 0, state: 1 }], [Change { cell: 0, state: 2 }]]
  Game { start: [0], moves, outcome }
}

test "each position is nudged toward the next, and the last toward the outcome" {
  var network = Network.new(Shape.new(1, 3), [[0]])
  network.learn(counting_game(800), rate: 0.5)
  expect network.table(0) == [100, 200, 400]
  network.learn(counting_game(-800), rate: 0.5)
  expect network.table(0) == [50, 0, -200]
}

test "each position is nudged toward the worth of the move played from it" {
  var network = one_cell([0; 4])
  network.learn(rewarded_game(), rate: 0.5)
  expect network.table(0) == [35, 31, 55, 10]
}

test "the last position of an unfinished game is only a target" {
  var network = Network.new(Shape.new(1, 3), [[0]])
  network.set_weight(0, [2], 400)
  network.learn(counting_game(none), rate: 0.5)
  expect network.table(0) == [100, 200, 400]
}

test "weights stop at their limits, and can come back" {
  var network = Network.new(Shape.new(1, 3), [[0]])
  for _ in 0..3 { network.learn(counting_game(i32.max_value()), rate: 1.0) }
  expect network.table(0) == [32_767, 32_767, 32_767]
  for _ in 0..3 { network.learn(counting_game(i32.min_value()), rate: 1.0) }
  expect network.table(0) == [-32_768, -32_768, -32_768]
  network.learn(counting_game(5), rate: 1.0)
  expect network.table(0) == [5, 5, 5]
}

test "a position that reads one weight four times lands on its target" {
  var network = Network.new(Shape.grid(3, 3, 3, :full), [[0]])
  empty = network.shape.empty_position()
  network.learn(Game { start: empty, moves: [], outcome: 1000 }, rate: 1.0)
  expect network.score(empty) == 1000
}

test "a step rounds toward zero, and an outcome too small to teach anything is no error" {
  (outcome, score) = each((9, 0), (-9, 0), (19, 1), (-19, -1))
  var network = Network.new(Shape.new(1, 2), [[0]])
  network.learn(Game { start: [0], moves: [], outcome: i32(outcome) }, rate: 0.1)
  expect network.score([0]) == score
}

test "a board with no cells learns a constant, and keeps it when it's saved" {
  var network = Network.new(Shape.new(0, 2), [[]])
  network.learn(Game { start: [], moves: [[]], outcome: 1000 }, rate: 0.5)
  expect network.score([]) == 500
  expect Network.from_bytes(network.shape, network.to_bytes()).score([]) == 500
}

test "a game with a bad move teaches nothing" {
  var network = Network.new(Shape.new(1, 3), [[0]]), game = counting_game(800)
  game.moves[0].push(Change { cell: 1, state: 0 })
  expect network.learn(game) fails :no_such_cell(1)
  expect network.learn(Game { ..counting_game(800), start: [3] }) fails :no_such_state(3)
  expect network.table(0) == [0, 0, 0]
}

test "learning agrees with the model, in every mirror" (
  seed: u32,
  percent: Percent,
  skip_chance: Bool,
) {
  var rng = random.new(seed)
  var (network, model) = any_network(edit rng)
  for _ in 0..2 {
    game = any_game(network.shape, edit rng)
    network.learn(game, rate_of(percent), skip_chance)
    model.learn(game, percent, skip_chance)
    for cells in positions_of(game) + [any_position(network.shape, edit rng)] {
      expected = model.score(cells)
      for image in network.shape.mirror_images(cells) {
        expect network.board(image).score() == expected
      }
    }
  }
}

fn mirrored(game: Game, mirror: [Int]) -> Game {
  var image = copy game
  for cell, state in game.start { image.start[mirror[cell]] = state }
  for edit move in image.moves {
    for edit change in move { change.cell = mirror[change.cell] }
  }

  image
}

test "the same games give the same tables, and so do their mirror images" (
  seed: u32,
  skip_chance: Bool,
) {
  var rng = random.new(seed)
  (untrained, _) = any_network(edit rng)
  mirrors = untrained.shape.mirrors
  var first = copy untrained, again = copy untrained, from_images = copy untrained
  for _ in 0..5 {
    game = any_game(untrained.shape, edit rng)
    first.learn(game, 0.1, skip_chance)
    again.learn(game, 0.1, skip_chance)
    from_images.learn(mirrored(game, mirrors[rng.below(mirrors.size)]), 0.1, skip_chance)
  }

  expect tables_of(again) == tables_of(first) and tables_of(from_images) == tables_of(first)
}

test "a nudge never goes the wrong way or too far" (seed: u32, percent: Percent, target: i32) {
  var rng = random.new(seed)
  var (network, _) = any_network(edit rng)
  cells = any_position(network.shape, edit rng)
  before = network.score(cells)
  network.learn(Game { start: cells, moves: [], outcome: target }, rate_of(percent))
  expect min(before, target) <= network.score(cells) <= max(before, target)
}

fn learned_skipping_chance(game: Game, rate: Rate = 0.5) -> List<i16> {
  var network = one_cell([0; 4])
  network.learn(game, rate, skip_chance: true)
  network.table(0)
}

test "a kept position aims at the next kept one, plus the rewards in between" {
  expect learned_skipping_chance(rewarded_game()) == [49, 59, 0, 10]
}

test "rewards can add up to more than any one of them can be" {
  game = Game { ..rewarded_game(), rewards: [40, 2_147_483_647, 2_147_483_647] }
  expect learned_skipping_chance(game) == [16_403, 32_767, 0, 10]
}

test "the last kept position aims at the outcome plus the rewards after it, or isn't nudged" {
  var game = rewarded_game()
  game.moves.truncate(2)
  expect learned_skipping_chance(game) == [27, 14, 0, 0]
  game.outcome = none
  expect learned_skipping_chance(game) == [20, 0, 0, 0]
}

test "the start is kept in a game that's all chance" {
  game = Game { ..rewarded_game(), by_chance: [true, true, true] }
  expect learned_skipping_chance(game) == [84, 0, 0, 0]
  expect learned_skipping_chance(Game { ..game, outcome: none }) == [0, 0, 0, 0]
}

test "a long run of the largest rewards only takes a weight to its limit" {
  (reward, limit) = each((i32.max_value(), i16.max_value()), (i32.min_value(), i16.min_value()))
  count = 450_000  // Their sum, times the rate in its units, needs more than 64 bits.
  game = Game {
    start: [0],
    moves: List.filled(count, List<Change>()),
    outcome: 0,
    rewards: List.filled(count, reward),
    by_chance: List.filled(count, true),
  }

  expect learned_skipping_chance(game, rate: 1.0) == [limit, 0, 0, 0]
}

test "a bad move to a skipped position is still refused" {
  var network = one_cell(), game = rewarded_game()
  game.moves[1] = to(4)
  game.moves.truncate(each(2, 3))
  expect network.learn(game, skip_chance: true) fails :no_such_state(4)
  expect network.contributions([game], skip_chance: true) fails :no_such_state(4)
  expect network.table(0) == [0, 100, 40, 70]
}
