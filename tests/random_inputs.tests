// Random boards, networks, games and moves, which are often at an edge.

import random { Rng }
import tinytables { Change, Game, Network, Shape }
import ./model { Model }

fn any_shape(edit rng: Rng) -> Shape {
  states = rng.between(2, 3)
  match rng.below(4) {
    0 => Shape.new(4, states, [any_cells(4, 4, edit rng), any_cells(4, 4, edit rng)])
    1 => Shape.grid(3, 3, states, :full)
    else => {
      symmetry = tinytables.Symmetry.all[rng.below(4)]
      Shape.grid(rng.between(1, 3), rng.between(1, 3), states, symmetry, rng.below(2))
    }
  }
}

pub fn any_cells(cell_count: Size, count: Size, edit rng: Rng) -> List<Int> {
  var cells = List.filled_by(cell_count, cell => Int(cell))
  rng.shuffle(edit cells)
  cells.truncate(count)
  cells
}

pub fn any_network(edit rng: Rng) -> (Network, Model) {
  shape = any_shape(edit rng)
  groups = List.filled_by(rng.below(5), _ => any_cells(shape.cell_count, rng.below(5), edit rng))
  with_any_weights(shape, groups, edit rng)
}

// Has exactly this many lookups, since with no mirrors each group is one.
pub fn wide_network(lookups: Size, cell_count: Size, edit rng: Rng) -> (Network, Model) {
  groups = List.filled_by(lookups, _ => any_cells(cell_count, rng.between(1, 4), edit rng))
  with_any_weights(Shape.new(cell_count, 3), groups, edit rng)
}

// Makes a network and its model, with the same random weights. Many are at a limit.
pub fn with_any_weights(shape: Shape, groups: [List<Int>], edit rng: Rng) -> (Network, Model) {
  var network = Network.new(shape, groups), model = Model { mirrors: shape.mirrors, groups }
  for group, area in groups {
    for _ in 0..20 {
      cells = any_position(shape, edit rng)
      weight = any_weight(edit rng)
      network.set_weight(group, area.map(cell => cells[cell]), weight)
      model.weights[model.key(group, area, cells)] = weight
    }
  }

  (network, model)
}

pub fn any_weight(edit rng: Rng) -> i16 {
  i16([-32_768, 32_767, rng.between(-32_768, 32_767), rng.between(-99, 99)][rng.below(4)])
}

pub fn any_position(shape: Shape, edit rng: Rng) -> List<u8> {
  List.filled_by(shape.cell_count, _ => u8(rng.below(shape.state_count)))
}

// A move may be empty, change nothing, or change one cell twice.
pub fn any_move(shape: Shape, edit rng: Rng) -> List<Change> {
  List.filled_by([0, 1, 1, 2, 4][rng.below(5)], _ => {
    Change { cell: rng.below(shape.cell_count), state: u8(rng.below(shape.state_count)) }
  })
}

// Half of the moves have one change. The rest have up to 20, and often change a cell twice.
pub fn long_move(shape: Shape, edit rng: Rng) -> List<Change> {
  List.filled_by(if rng.chance(0.5) { 1 } else { rng.below(21) }, _ => {
    Change { cell: rng.below(shape.cell_count), state: u8(rng.below(shape.state_count)) }
  })
}

// Many are 0, and some are at a limit.
pub fn any_reward(edit rng: Rng) -> i32 {
  small = i32(rng.between(-99, 99))
  large = i32(rng.between(-99_999, 99_999))
  [0, 0, small, small, large, large, i32.min_value(), i32.max_value()][rng.below(8)]
}

// It may list more rewards or chance flags than moves, or fewer.
pub fn any_game(shape: Shape, edit rng: Rng) -> Game {
  outcomes: List<i32?> = [none, 0, 100_000, -100_000, i32.min_value(), i32.max_value()]
  Game {
    start: any_position(shape, edit rng),
    moves: List.filled_by(rng.below(6), _ => any_move(shape, edit rng)),
    outcome: outcomes[rng.below(outcomes.size)],
    rewards: List.filled_by(rng.below(8), _ => any_reward(edit rng)),
    by_chance: List.filled_by(rng.below(8), _ => rng.chance(0.5)),
  }
}
