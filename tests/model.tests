// A slow and plain version of the package, to compare it with. It keeps a Map from patterns to
// weights, and packs nothing.

import tinytables { Change, Contribution, Game, Shape }
import ./helpers { position_after, positions_of }

// A group, and a pattern of its cells.
pub type WeightKey = (Int, List<u8>)

pub data Model {
  mirrors: List<List<Int>>,
  groups: List<List<Int>>,
  weights: Map<WeightKey, Int> = Map(),
}

// A pattern is known by the least of the ways in which the group's mirror images read those cells.
pub fn Model.key(self, group: Int, area: [Int], cells: [u8]) -> WeightKey {
  readings = @images(group)
    .filter(image => image.sorted() == area.sorted())
    .map(image => image.map(cell => cells[cell]))

  (group, readings.sorted()[0])
}

fn Model.images(self, group: Int) -> List<List<Int>> {
  @mirrors.map(mirror => @groups[group].map(cell => mirror[cell]))
}

// Returns a key for each set of cells that a group or a mirror image of it covers.
pub fn Model.keys(self, cells: [u8]) -> List<WeightKey> {
  var keys = List<WeightKey>()
  for group in 0..@groups.size {
    for area in Set.of(@images(group).map(image => image.sorted())) {
      keys.push(@key(group, area, cells))
    }
  }

  keys
}

pub fn Model.score(self, cells: [u8]) -> Int { @keys(cells).sum(key => @weights.get(key) else 0) }

// Returns the key for each of a table's weights. Its patterns are in dictionary order.
pub fn Model.table_keys(self, shape: Shape, group: Int) -> List<WeightKey> {
  var positions: List<List<u8>> = [shape.empty_position()]
  for cell in @groups[group] {
    positions = positions.flat_map(cells => List.filled_by(shape.state_count, state => {
      position_after(cells, [Change { cell, state: u8(state) }])
    }))
  }

  positions.map(cells => @key(group, @groups[group], cells))
}

// Returns false if the list is refused, because it wouldn't read back as it was given.
pub fn Model.set_table(edit self, shape: Shape, group: Int, weights: [i16]) -> Bool {
  keys = @table_keys(shape, group)
  if weights.size != keys.size { return false }
  var changed = copy @weights
  for at, key in keys { changed[key] = weights[at] }
  for at, key in keys {
    if changed.get(key) != Int(weights[at]) { return false }
  }

  @weights = changed
  true
}

pub fn Model.learn(edit self, game: Game, percent: Int, skip_chance: Bool = false) {
  positions = positions_of(game)
  kept = kept_plies(game, skip_chance)
  for at, ply in reverse kept {
    if kept.get(at + 1) is some(next) {
      @nudge(positions[ply], @score(positions[next]) + rewards_between(game, ply, next), percent)
    } else if game.outcome is some(outcome) {
      @nudge(positions[ply], outcome + rewards_between(game, ply, game.moves.size), percent)
    }
  }
}

// Returns how many moves come before each position that isn't skipped.
fn kept_plies(game: Game, skip_chance: Bool) -> List<Int> {
  var kept: List<Int> = [0]
  for at in 0..game.moves.size {
    if not skip_chance or game.by_chance.get(at) != true { kept.push(at + 1) }
  }

  kept
}

fn rewards_between(game: Game, from: Int, to: Int) -> Int {
  List.filled_by(to - from, at => Int(game.rewards.get(from + at) else 0)).sum()
}

fn Model.nudge(edit self, cells: [u8], target: Int, percent: Int) {
  keys = @keys(cells)
  if keys.is_empty() { return }
  step = (target - @score(cells)) * percent / 100 / keys.size
  for key in Set.of(keys) {
    @weights[key] = max(-32_768, min(32_767, (@weights.get(key) else 0) + step))
  }
}

pub fn Model.contributions(self, games: [Game], skip_chance: Bool = false) -> List<Contribution> {
  keys = games.flat_map(game => {
    positions = positions_of(game)
    kept_plies(game, skip_chance).map(ply => @keys(positions[ply]))
  })

  List.filled_by(@groups.size, group => {
    parts =
      keys.map(used => used.filter(key => key.0 == group).sum(key => @weights.get(key) else 0))
    mean = rounded_mean(parts)
    Contribution { mean, spread: rounded_mean(parts.map(part => (part - mean).abs())) }
  })
}

fn rounded_mean(numbers: [Int]) -> Int {
  numbers.sum().mul_div(1, numbers.size, :half_even) else panic("there are no numbers")
}
