import random
import tinytables { Change, Contribution, Game, Network, NoGames, Shape }
import ./helpers { positions_of, tables_of }
import ./one_cell { one_cell, rewarded_game }
import ./random_inputs { any_game, any_move, any_network, any_position }

// The first group varies a lot, the second a little, and the third never.
fn three_groups() -> Network {
  var network = Network.new(Shape.new(3, 2), [[0], [1], [2]])
  network.set_weight(0, [1], -1000)
  network.set_weight(1, [1], 40)
  network.set_weight(2, [0], 30_000)
  network
}

fn sample() -> List<Game> {
  move = [Change { cell: 0, state: 1 }, Change { cell: 1, state: 1 }]
  [Game { start: [0, 0, 0], moves: [copy move[..]], outcome: none }]
}

test "a group is measured by how much it varies, and not by the size of its weights" {
  expect three_groups().contributions(sample()) == [
    Contribution { mean: -500, spread: 500 },
    Contribution { mean: 20, spread: 20 },
    Contribution { mean: 30_000, spread: 0 },
  ]
}

test "groups under the threshold are reported, weakest first" {
  network = three_groups()
  expect network.weak_groups(sample(), 0) == []
  expect network.weak_groups(sample(), 20) == [2]
  expect network.weak_groups(sample(), 21) == [2, 1]
}

test "groups that are equally weak are reported in their order" {
  expect Network.new(Shape.new(3, 2), [[0], [1], [2]]).weak_groups(sample(), 1) == [0, 1, 2]
}

test "the report can skip the same positions" {
  network = one_cell()
  games = [rewarded_game()]
  expect network.contributions(games) == [Contribution { mean: 52, spread: 32 }]
  expect network.contributions(games, skip_chance: true) == [Contribution { mean: 57, spread: 38 }]
  expect network.weak_groups(games, 35) == [0]
  expect network.weak_groups(games, 35, skip_chance: true) == []
}

test "there's no report without games that fit" {
  expect three_groups().weak_groups([], 10) fails NoGames {}
  expect three_groups()
    .weak_groups([Game { start: [0], moves: [], outcome: 0 }], 10) fails :wrong_size(1)
}

test "training leaves a group weak if its cell has no bearing on the outcome" {
  var network = Network.new(Shape.new(2, 2), [[0], [1]]), rng = random.new(1)
  games = List.filled_by(500, _ => {
    start = any_position(network.shape, edit rng)
    Game { start, moves: [], outcome: if start[1] == 1 { 10_000 } else { -10_000 } }
  })

  for game in games { network.learn(game) }
  expect network.weak_groups(games, 100) == [0]
}

test "a contribution is within a point of what dropping the group takes away" (seed: u32) {
  var rng = random.new(seed)
  (network, _) = any_network(edit rng)
  games = List.filled_by(3, _ => any_game(network.shape, edit rng))
  for group, contribution in network.contributions(games) {
    rest = network.without([group])
    losses = games.flat_map(positions_of).map(cells => network.score(cells) - rest.score(cells))
    mean = F64(losses.sum()) / F64(losses.size)
    var distance = 0.0
    for loss in losses { distance += (F64(loss) - mean).abs() }
    expect (F64(contribution.mean) - mean).abs() <= 0.5
    expect (F64(contribution.spread) - distance / F64(losses.size)).abs() <= 1.0
  }
}

test "the groups that are kept have their weights still" {
  network = three_groups()
  expect network.without([1, 1]).groups() == [[0], [2]]
  expect tables_of(network.without([1])) == [[0, -1000], [30_000, 0]]
  expect network.without([2, 0, 1]).score([1, 1, 0]) == 0
}

test "a report on enough games for several threads agrees with the model" {
  var rng = random.new(each(0..6))
  (network, model) = any_network(edit rng)
  games = List.filled_by(100, _ => any_game(network.shape, edit rng))
  expect network.contributions(games) == model.contributions(games)
  expect network.contributions(games, skip_chance: true) == model.contributions(games, true)
}

test "of several bad games, the first is reported" {
  var games = sample().repeat(100)
  games[each(3, 70)].moves[0][1].state = 7
  games[80].start = [0]
  expect three_groups().contributions(games) fails :no_such_state(7)
}

test "a report counts every position of a long game" {
  var rng = random.new(each(0..6))
  (network, model) = any_network(edit rng)
  var game = any_game(network.shape, edit rng)
  game.moves = List.filled_by(150, _ => any_move(network.shape, edit rng))
  expect network.contributions([game]) == model.contributions([game])
}

test "a game that leaves the board gets no report" {
  var games = sample()
  cell = each(-1, 3)
  games[0].moves[0][1].cell = cell
  expect three_groups().contributions(games) fails :no_such_cell(bad) and bad == cell
}

// This would fail by running out of the steps that a test may take.
test "dropping most of 400,000 groups doesn't stall" {
  network = Network.new(Shape.new(1, 2), List.filled(400_000, [0].list()))
  expect network.without(List.filled_by(399_999, group => Int(group))).group_count() == 1
}

test "a report counts the last of more games than fill its parts" {
  var network = Network.new(Shape.new(1, 2), [[0]])
  network.set_weight(0, [1], 30_000)
  var games = List.filled(10_000, Game { start: [0], moves: [], outcome: none })
  games[9999].start = [1]
  expect network.contributions(games) == [Contribution { mean: 3, spread: 6 }]
}
