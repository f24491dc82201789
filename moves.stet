// The moves that a player can choose from.

import ./shape { Change }

// They're kept end to end in one list, so a list that's cleared and reused stops allocating.
pub type Moves {
  changes: List<Change>,
  bounds: List<Size>,
  has_pass: Bool = false,
  // These stop at the last move that differs from the default, so they cost nothing until they're
  // used.
  rewards: List<i32> = [],
  odds: List<u16> = [],
}
  claim @rewards.size < @bounds.size and @odds.size < @bounds.size
  claim @bounds.size > 0 and @bounds[0] == 0 and @bounds[@bounds.size - 1] == @changes.size
  claim every bound in @bounds { bound <= @changes.size }
  claim every at in 1..@bounds.size {
    @bounds[at - 1] < @bounds[at] or @has_pass and @bounds[at - 1] == @bounds[at]
  }

// Returns the moves in the order that they were added.
pub spec fn Moves.list(self) -> [List<Change>] {
  opaque

  claim result.size == @bounds.size - 1
  claim every at, move in result { move == @changes[@bounds[at]..@bounds[at + 1]] }

  range_list(0, @bounds.size - 1).map(at => @changes[@bounds[at]..@bounds[at + 1]])
}

// It starts with room for the moves of most positions, since growing a step at a time is slow.
pub fn Moves.new() -> Moves {
  claim result.list().size == 0

  var moves = Moves { changes: [], bounds: [] }
  moves.changes.reserve(32)
  moves.bounds.reserve(16)
  moves.bounds.push(0)
  moves
}

// A reward is from the same player's point of view as an outcome, whoever makes the move. Odds say
// how likely chance is to make it, and a player ignores them.
pub inline fn Moves.add(edit self, move: [Change], reward: i32 = 0, odds: u16 = 1) {
  spec added = (old self).count()
  claim @list() == (old self).list() + [move]
  claim @reward_at(added) == reward and @odds_at(added) == odds
  claim every index in 0..added {
    @reward_at(index) == (old self).reward_at(index)
      and @odds_at(index) == (old self).odds_at(index)
  }

  earlier = @count()
  if reward != 0 {
    @rewards.grow_to(earlier, 0)
    @rewards.push(reward)
  }

  if odds != 1 {
    @odds.grow_to(earlier, 1)
    @odds.push(odds)
  }

  @changes.extend(move)
  @bounds.push(@changes.size)
  if move.is_empty() { @has_pass = true }
}

pub fn Moves.count(self) -> Int { @bounds.size - 1 }

pub fn Moves.at(self, index: Int) -> [Change] {
  require 0 <= index < @count()
  claim result == @list()[index]

  @changes[@bounds[index]..@bounds[index + 1]]
}

pub inline fn Moves.reward_at(self, index: Int) -> i32 {
  require 0 <= index < @count()

  @rewards.get(index) else 0
}

pub inline fn Moves.odds_at(self, index: Int) -> u16 {
  require 0 <= index < @count()

  @odds.get(index) else 1
}

// Adds up the odds of the moves before this one.
pub spec fn Moves.odds_before(self, index: Int) -> Int {
  decreases index
  claim result >= 0

  if 0 < index <= @count() { @odds_before(index - 1) + @odds_at(index - 1) } else { 0 }
}

internal inline fn Moves.total_odds(self) -> Int {
  claim result == @odds_before(@count())

  @odds.sum(odds => Int(odds)) + (@count() - @odds.size)
}

// Returns the index of the move that would be in this place, if each were listed as many times as
// its odds.
internal inline fn Moves.index_by_odds(self, place: Int) -> Int {
  proved require 0 <= place < @odds_before(@count())
  claim 0 <= result < @count() and @odds_before(result) <= place < @odds_before(result + 1)

  // A move that can't happen is never drawn.
  claim @odds_at(result) > 0

  var left = place
  for index, odds in @odds {
    invariant 0 <= left == place - @odds_before(index)

    if left < odds { return index }
    left -= odds
  }

  @odds.size + left
}

// Returns each move's one change, or none if some move has more or fewer.
internal fn Moves.single_changes(self) -> [Change]? {
  claim if result is some(changes) {
    changes.size == @count() and every at, move in @list() { move == [changes[at]] }
  }

  if @changes.size != @count() or @has_pass { return none }
  prove every at, bound in @bounds { bound == at } by { bounds_rise(@bounds, 0, at) }

  @changes[..]
}

proof fn bounds_rise(bounds: [Int], from: Int, to: Int) {
  require 0 <= from <= to < bounds.size, every at in 1..bounds.size { bounds[at - 1] < bounds[at] }
  decreases to
  claim bounds[to] - bounds[from] >= to - from

  if from < to { bounds_rise(bounds, from, to - 1) }
}

pub fn Moves.clear(edit self) {
  claim @list().size == 0

  @changes.clear()
  @bounds.truncate(1)
  @has_pass = false
  @rewards.clear()
  @odds.clear()
}
