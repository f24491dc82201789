// A slow and plain version of the package, and random cases to compare it on. It keeps a Map from
// patterns to weights, and packs nothing.

import random { Rng }
import tinytables { Change, Contribution, Game, Network, Shape, TableError }

pub data Model {
  mirrors: List<List<Int>>,
  groups: List<List<Int>>,
  weights: Map<(Int, List<u8>), Int> = Map(),
}

// A pattern is known by the least of the ways in which the group's mirror images read those cells.
pub fn Model.key(self, group: Int, area: [Int], cells: [u8]) -> (Int, List<u8>) {
  readings = @images(group)
    .filter(image => image.sorted() == area.sorted())
    .map(image => image.map(cell => cells[cell]))

  (group, readings.sorted()[0])
}

fn Model.images(self, group: Int) -> List<List<Int>> {
  @mirrors.map(mirror => @groups[group].map(cell => mirror[cell]))
}

// Returns a key for each set of cells that a group or a mirror image of it covers.
pub fn Model.keys(self, cells: [u8]) -> List<(Int, List<u8>)> {
  var keys = List<(Int, List<u8>)>()
  for group in 0..@groups.size {
    for area in Set.of(@images(group).map(image => image.sorted())) {
      keys.push(@key(group, area, cells))
    }
  }

  keys
}

pub fn Model.score(self, cells: [u8]) -> Int { @keys(cells).sum(key => @weights.get(key) else 0) }

// Returns the key for each of a table's weights. Its patterns are in dictionary order.
pub fn Model.table_keys(self, shape: Shape, group: Int) -> List<(Int, List<u8>)> {
  var positions: List<List<u8>> = [shape.empty_position()]
  for cell in @groups[group] {
    positions = positions.flat_map(cells => List.filled_by(shape.state_count, state => {
      position_after(cells, [Change { cell, state: u8(state) }])
    }))
  }

  positions.map(cells => @key(group, @groups[group], cells))
}

// Returns false if the list is refused, because it wouldn't read back as it was given.
pub fn Model.set_table(edit self, shape: Shape, group: Int, weights: [i16]) -> Bool {
  keys = @table_keys(shape, group)
  if weights.size != keys.size { return false }
  var changed = copy @weights
  for at, key in keys { changed[key] = weights[at] }
  for at, key in keys {
    if changed.get(key) != Int(weights[at]) { return false }
  }

  @weights = changed
  true
}

pub fn Model.learn(edit self, game: Game, percent: Int, skip_chance: Bool = false) {
  positions = positions_of(game)
  kept = kept_plies(game, skip_chance)
  for at, ply in reverse kept {
    if kept.get(at + 1) is some(next) {
      @nudge(positions[ply], @score(positions[next]) + rewards_between(game, ply, next), percent)
    } else if game.outcome is some(outcome) {
      @nudge(positions[ply], outcome + rewards_between(game, ply, game.moves.size), percent)
    }
  }
}

// Returns how many moves come before each position that isn't skipped.
fn kept_plies(game: Game, skip_chance: Bool) -> List<Int> {
  var kept: List<Int> = [0]
  for at in 0..game.moves.size {
    if not skip_chance or game.by_chance.get(at) != true { kept.push(at + 1) }
  }

  kept
}

fn rewards_between(game: Game, from: Int, to: Int) -> Int {
  List.filled_by(to - from, at => Int(game.rewards.get(from + at) else 0)).sum()
}

fn Model.nudge(edit self, cells: [u8], target: Int, percent: Int) {
  keys = @keys(cells)
  if keys.is_empty() { return }
  step = (target - @score(cells)) * percent / 100 / keys.size
  for key in Set.of(keys) {
    @weights[key] = max(-32_768, min(32_767, (@weights.get(key) else 0) + step))
  }
}

pub fn Model.contributions(self, games: [Game], skip_chance: Bool = false) -> List<Contribution> {
  keys = games.flat_map(game => {
    positions = positions_of(game)
    kept_plies(game, skip_chance).map(ply => @keys(positions[ply]))
  })

  List.filled_by(@groups.size, group => {
    parts =
      keys.map(used => used.filter(key => key.0 == group).sum(key => @weights.get(key) else 0))
    mean = rounded_mean(parts)
    Contribution { mean, spread: rounded_mean(parts.map(part => (part - mean).abs())) }
  })
}

fn rounded_mean(numbers: [Int]) -> Int {
  numbers.sum().mul_div(1, numbers.size, :half_even) else panic("there are no numbers")
}

pub fn positions_of(game: Game) -> List<List<u8>> {
  var positions: List<List<u8>> = [game.start]
  for at, move in game.moves { positions.push(position_after(positions[at], move)) }
  positions
}

pub fn tables_of(network: Network) -> List<List<i16>> {
  List.filled_by(network.group_count(), group => copy network.table(group))
}

// It may list more rewards or chance flags than moves, or fewer.
pub fn any_game(shape: Shape, edit rng: Rng) -> Game {
  outcomes: List<i32?> = [none, 0, 100_000, -100_000, i32.min_value(), i32.max_value()]
  Game {
    start: any_position(shape, edit rng),
    moves: List.filled_by(rng.below(6), _ => any_move(shape, edit rng)),
    outcome: outcomes[rng.below(outcomes.size)],
    rewards: List.filled_by(rng.below(8), _ => any_reward(edit rng)),
    by_chance: List.filled_by(rng.below(8), _ => rng.chance(0.5)),
  }
}

pub fn any_position(shape: Shape, edit rng: Rng) -> List<u8> {
  List.filled_by(shape.cell_count, _ => u8(rng.below(shape.state_count)))
}

// A move may be empty, change nothing, or change one cell twice.
pub fn any_move(shape: Shape, edit rng: Rng) -> List<Change> {
  List.filled_by([0, 1, 1, 2, 4][rng.below(5)], _ => {
    Change { cell: rng.below(shape.cell_count), state: u8(rng.below(shape.state_count)) }
  })
}

// Many are 0, and some are at a limit.
pub fn any_reward(edit rng: Rng) -> i32 {
  small = i32(rng.between(-99, 99))
  large = i32(rng.between(-99_999, 99_999))
  [0, 0, small, small, large, large, i32.min_value(), i32.max_value()][rng.below(8)]
}

pub fn any_weight(edit rng: Rng) -> i16 {
  i16([-32_768, 32_767, rng.between(-32_768, 32_767), rng.between(-99, 99)][rng.below(4)])
}

pub fn position_after(cells: [u8], move: [Change]) -> List<u8> {
  var next = copy cells
  for change in move { next[change.cell] = change.state }
  next
}

pub fn any_cells(cell_count: Size, count: Size, edit rng: Rng) -> List<Int> {
  var cells = List.filled_by(cell_count, cell => Int(cell))
  rng.shuffle(edit cells)
  cells.truncate(count)
  cells
}

fn any_shape(edit rng: Rng) -> Shape {
  states = rng.between(2, 3)
  match rng.below(4) {
    0 => Shape.new(4, states, [any_cells(4, 4, edit rng), any_cells(4, 4, edit rng)])
    1 => Shape.grid(3, 3, states, :full)
    else => {
      symmetry = tinytables.Symmetry.all[rng.below(4)]
      Shape.grid(rng.between(1, 3), rng.between(1, 3), states, symmetry, rng.below(2))
    }
  }
}

pub fn any_network(edit rng: Rng) -> (Network, Model) {
  shape = any_shape(edit rng)
  groups = List.filled_by(rng.below(5), _ => any_cells(shape.cell_count, rng.below(5), edit rng))
  with_any_weights(shape, groups, edit rng)
}

// Makes a network and its model, with the same random weights. Many are at a limit.
pub fn with_any_weights(shape: Shape, groups: [List<Int>], edit rng: Rng) -> (Network, Model) {
  var network = Network.new(shape, groups), model = Model { mirrors: shape.mirrors, groups }
  for group, area in groups {
    for _ in 0..20 {
      cells = any_position(shape, edit rng)
      weight = any_weight(edit rng)
      network.set_weight(group, area.map(cell => cells[cell]), weight)
      model.weights[model.key(group, area, cells)] = weight
    }
  }

  (network, model)
}

pub fn refusal(edit network: Network, group: Int, weights: [i16]) -> TableError? {
  network.set_table(group, weights) catch error { return error }
  none
}
