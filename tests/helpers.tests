// Plain ways to follow a game and to read a network, for tests of any subject.

import tinytables { Change, Game, Network }

pub fn position_after(cells: [u8], move: [Change]) -> List<u8> {
  var next = copy cells
  for change in move { next[change.cell] = change.state }
  next
}

pub fn positions_of(game: Game) -> List<List<u8>> {
  var positions: List<List<u8>> = [game.start]
  for at, move in game.moves { positions.push(position_after(positions[at], move)) }
  positions
}

pub fn tables_of(network: Network) -> List<List<i16>> {
  List.filled_by(network.group_count(), group => copy network.table(group))
}
