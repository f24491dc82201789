// The moves that a player can choose from.

import ./shape { Change }

// They're kept end to end in one list, so a list that's cleared and reused stops allocating.
pub type Moves { changes: List<Change>, bounds: List<Size>, has_pass: Bool = false }

// It starts with room for the moves of most positions, since growing a step at a time is slow.
pub fn Moves.new() -> Moves {
  var moves = Moves { changes: [], bounds: [] }
  moves.changes.reserve(32)
  moves.bounds.reserve(16)
  moves.bounds.push(0)
  moves
}

pub fn Moves.add(edit self, move: [Change]) {
  @changes.extend(move)
  @bounds.push(@changes.size)
  if move.is_empty() { @has_pass = true }
}

pub fn Moves.count(self) -> Int { @bounds.size - 1 }

pub fn Moves.at(self, index: Int) -> [Change] {
  require 0 <= index < @count()

  @changes[@bounds[index]..@bounds[index + 1]]
}

// Returns each move's one change, or none if some move has more or fewer.
internal fn Moves.single_changes(self) -> [Change]? {
  if @changes.size == @count() and not @has_pass { @changes[..] } else { none }
}

pub fn Moves.clear(edit self) {
  @changes.clear()
  @bounds.truncate(1)
  @has_pass = false
}
