// Temporal-difference learning from played games.

part of tinytables

// An outcome to give a win, and its negative to a loss, in a network of 4 to about 50 lookups. For
// others, use about 4,000 for each lookup. Weights are whole numbers, so outcomes as small as 1 and
// -1 would teach them nothing.
pub const win = 100_000

// The outcome is the score that the last position deserves, or none if the game was cut short. It
// leaves out the rewards. Both are from one player's point of view, whoever's turn it is.
pub data Game {
  start: List<u8>,
  moves: List<List<Change>>,
  outcome: i32?,
  // These go with `moves`, by position. A move past their end has no reward, and isn't chance's.
  rewards: List<i32> = [],
  by_chance: List<Bool> = [],
}

pub inline fn Game.reward_at(self, ply: Int) -> i32 {
  require 0 <= ply < @moves.size
  claim result == if ply < @rewards.size { @rewards[ply] } else { 0 }

  @rewards.get(ply) else 0
}

pub inline fn Game.is_by_chance(self, ply: Int) -> Bool {
  require 0 <= ply < @moves.size

  @by_chance.get(ply) else false
}

// Says whether the position after this many moves is left out. The start never is.
inline fn Game.skips(self, ply: Int, skip_chance: Bool) -> Bool {
  require ply <= @moves.size
  claim result == (skip_chance and 1 <= ply <= @by_chance.size and @by_chance[ply - 1])

  skip_chance and ply > 0 and @is_by_chance(ply - 1)
}

// Nudges the last position's score toward the outcome, and each earlier one's toward the worth of
// the move played from it. It works backward, so that each target has already been nudged.
//
// With `skip_chance`, a position that a chance move led to is neither nudged nor a target. The one
// before it aims at the next kept position, or the outcome, plus all the rewards on the way there.
pub fn Network.learn(edit self, game: Game, rate: Rate = 0.1, skip_chance: Bool = false)
    fails BoardError uses nothing {
  claim succeeds == (@shape.fits(game.start) and game.moves.all(move => @shape.allows(move)))
  claim if fails { identical(self, old self) }

  // The new tables depend on nothing but the old ones, the game, the rate and what's skipped.
  claim if succeeds {
    @weights == learned(@layout, old @weights, game, rate, skip_chance, 0)
  }

  claim identical(@shape, old @shape) and identical(@layout, old @layout)

  @shape.check_position(game.start)
  var cells = copy game.start, undoing = List<Shift>()
  undoing.reserve(game.moves.size)
  for ply, move in game.moves {
    for at, Change { cell, state } in move {
      invariant cells == position_after(game.position(ply), move[..at])
        and @shape.allows(move[..at])
      invariant undoing == game.undoing(ply) + undoing_of(game.position(ply), move)[..at]

      @shape.check_change(cell, state)
      undoing.push(Shift.new(cell, state, replace(edit cells[cell], state)))
    }
  }

  @learn_backward(game, cells, undoing, rate, skip_chance)
}

// Returns the weights once the game's positions have been nudged, from the last back to `ply`.
spec fn learned(
  layout: Layout,
  weights: [i16],
  game: Game,
  rate: Rate,
  skip_chance: Bool,
  ply: Int,
) -> [i16] {
  decreases game.moves.size + 1 - ply
  claim result.size == weights.size

  if ply > game.moves.size { return weights }
  later = learned(layout, weights, game, rate, skip_chance, ply + 1)
  if game.skips(ply, skip_chance) { return later }
  target = target_for(layout, later, game, skip_chance, ply) else return later
  nudged(layout, later, game.position(ply), target, rate)
}

// Returns the next kept position's score, or else the outcome, plus the rewards on the way there.
spec fn target_for(
  layout: Layout,
  weights: [i16],
  game: Game,
  skip_chance: Bool,
  ply: Int,
) -> Int? {
  decreases game.moves.size - ply

  if not 0 <= ply < game.moves.size { return Int(try game.outcome) }
  game.reward_at(ply)
    + if game.skips(ply + 1, skip_chance) {
      try target_for(layout, weights, game, skip_chance, ply + 1)
    } else {
      layout.fresh_sum(weights, game.position(ply + 1))
    }
}

// Each weight that the position reads moves by its share of the error, and so do its twins.
spec fn nudged(layout: Layout, weights: [i16], cells: [u8], target: Int, rate: Rate) -> [i16] {
  opaque

  claim result.size == weights.size

  if layout.lookup_count() == 0 { return weights }
  error = target - layout.fresh_sum(weights, cells)
  share = error * rate.units / (10_000 * layout.lookup_count())
  range_list(0, weights.size).map(index => {
    if layout.reaches(cells, index) {
      within_limits(weights[index] + share)
    } else {
      weights[index]
    }
  })
}

// Whatever the rule above says, it never takes a position's score away from its target, or past it.
pub proof fn nudge_never_overshoots(network: Network, cells: [u8], target: Int, rate: Rate) {
  require network.shape.fits(cells)

  spec before = network.fresh_sum(cells)
  spec weights = nudged(network.layout, network.weights, cells, target, rate)
  claim min(before, target) <= network.layout.fresh_sum(weights, cells) <= max(before, target)

  count = network.layout.lookup_count()
  if count == 0 { return }
  share = (target - before) * rate.units / (10_000 * count)

  // A share rounds toward zero, so all of them together are within the error.
  prove min(0, target - before) <= share * count <= max(0, target - before)

  indexes = network.training.indexes_of(cells)[..count]
  lookups_give_fresh_sum(network.training, network.layout, network.shape, network.weights, cells)
  prove every at, index in indexes {
    network.layout.reaches(cells, index) and index < weights.size
  } by {
    prove network.training.indexes_of(cells)[..network.training.lookup_count][at] == index
    lookups_give_twins(network.training, network.layout, network.shape, cells, index)
    reached_is_inside(network.layout, network.shape, cells, index)
  }

  sum_moves_at_most(network.weights, weights, indexes, share)
}

// A weight that only skipped positions read, or none at all, is left as it was.
pub proof fn only_kept_positions_teach(
  network: Network,
  game: Game,
  rate: Rate,
  index: Int,
  from: Int,
) {
  require 0 <= index < network.weights.size, from >= 0
  require every ply in 0..=game.moves.size {
    game.skips(ply, true) or not network.layout.reaches(game.position(ply), index)
  }

  decreases game.moves.size + 1 - from
  claim learned(network.layout, network.weights, game, rate, true, from)[index]
    == network.weights[index]

  if from <= game.moves.size {
    only_kept_positions_teach(network, game, rate, index, from + 1)
  }
}

// Returns the position after this many moves.
spec fn Game.position(self, ply: Int) -> [u8] {
  decreases ply
  claim result.size == @start.size

  if ply <= 0 {
    @start
  } else {
    position_after(@position(ply - 1), @moves.get(ply - 1) else [])
  }
}

// Starts from the game's `last` position. `undoing` has a shift that takes back each of its
// changes.
simd fn Network.learn_backward(
  edit self,
  game: Game,
  last: [u8],
  undoing: [Shift],
  rate: Rate,
  skip_chance: Bool,
) {
  proved require @shape.fits(game.start), game.moves.all(move => @shape.allows(move))
  proved require last == game.position(game.moves.size), undoing == game.undoing(game.moves.size)
  claim @weights == learned(@layout, old @weights, game, rate, skip_chance, 0)

  lookup_count = @lookup_count()
  var walk = Walk.new(@training, last), scratch = List.filled(@training.lookup_count, i16(0))
  var shifts_left = undoing.size

  // With no outcome, there's no target until the last kept position has been scored.
  var target = game.outcome.map(outcome => Int(outcome))
  for ply in reverse 0..game.moves.size + 1 {
    invariant @weights.size == old @weights.size and @layout.are_twins_equal(@weights)

    // The positions from `ply` on have been learned, and `target` is ready for the one before them.
    invariant @weights == learned(@layout, old @weights, game, rate, skip_chance, ply)
    invariant if ply > 0 {
      walk.is_at(game.position(ply - 1))
        and 0 <= shifts_left <= undoing.size
        and undoing[..shifts_left] == game.undoing(ply - 1)
        and target == target_for(@layout, @weights, game, skip_chance, ply - 1)
    }

    spec cells = game.position(ply)
    proof positions_fit(@shape, game, ply)
    if ply > 0 {
      shifts = undoing[shifts_left - game.moves[ply - 1].size..shifts_left]
      shifts_left -= shifts.size
      walk.look_back(
        @weights,
        cell_count: last.size,
        shifts,
        earlier: proof_only(game.position(ply - 1)),
        move: proof_only(game.moves[ply - 1]),
      )
    }

    if not game.skips(ply, skip_chance) {
      spec before = @weights
      indexes = walk.indexes()
      prove indexes == @training.indexes_of(cells)[..@training.lookup_count]
      if target is some(aim) {
        target = nudge(edit @weights, indexes, lookup_count, aim, rate, edit scratch)
        proof nudges_position(old self, before, @weights, cells, indexes, aim, rate)
      } else {
        target = sum_of(@weights, indexes[..lookup_count])
        proof lookups_give_fresh_sum(@training, @layout, @shape, @weights, cells)
      }
    }

    if ply > 0 and target is some(later) { target = game.reward_at(ply - 1) + later }
    walk.step()
  }
}

inline fn sum_of(weights: [i16], indexes: [u32]) -> Int {
  claim result == sum_at(weights, indexes)

  indexes.sum(index => Int(weights[index]))
}
