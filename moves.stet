// The moves that a player can choose from.

import ./shape { Change }

// They're kept end to end in one list, so a list that's cleared and reused stops allocating.
pub type Moves { changes: List<Change>, bounds: List<Size> }

pub fn Moves.new() -> Moves { Moves { changes: [], bounds: [0] } }

pub fn Moves.add(edit self, move: [Change]) {
  @changes.extend(move)
  @bounds.push(@changes.size)
}

pub fn Moves.count(self) -> Int { @bounds.size - 1 }

pub fn Moves.at(self, index: Int) -> [Change] {
  require 0 <= index < @count()

  @changes[@bounds[index]..@bounds[index + 1]]
}

pub fn Moves.clear(edit self) {
  @changes.clear()
  @bounds.truncate(1)
}
