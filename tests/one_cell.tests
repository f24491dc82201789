// A board of one cell with four states, which is small enough to work out by hand.

import tinytables { Change, Game, Network, Shape }

pub fn one_cell(weights: [i16; 4] = [0, 100, 40, 70]) -> Network {
  var network = Network.new(Shape.new(1, 4), [[0]])
  for state, weight in weights { network.set_weight(0, [u8(state)], weight) }
  network
}

pub fn to(state: u8) -> List<Change> { [Change { cell: 0, state }] }

// A player moves, then chance, and then a player.
pub fn rewarded_game() -> Game {
  Game {
    start: [0],
    moves: [to(1), to(2), to(3)],
    outcome: 20,
    rewards: [40, 8, 100],
    by_chance: [false, true, false],
  }
}
