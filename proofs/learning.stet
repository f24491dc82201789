// Why walking a game backward by its shifts nudges the right weights toward the right targets.

part of tinytables

spec fn Game.undoing(self, ply: Int) -> [Shift] {
  decreases ply

  if ply <= 0 { return [] }
  @undoing(ply - 1) + undoing_of(@position(ply - 1), @moves.get(ply - 1) else [])
}

proof fn positions_fit(shape: Shape, game: Game, ply: Int) {
  require shape.fits(game.start),
    game.moves.all(move => shape.allows(move)),
    0 <= ply <= game.moves.size
  decreases ply
  claim shape.fits(game.position(ply))

  if ply > 0 {
    positions_fit(shape, game, ply - 1)
    move_keeps_fit(shape, game.position(ply - 1), game.moves[ply - 1])
  }
}

// Turns what `nudge` claims about some indexes into a fact about the position that has them.
proof fn nudges_position(
  network: Network,
  before: [i16],
  after: [i16],
  cells: [u8],
  indexes: [u32],
  target: Int,
  rate: Rate,
) {
  spec count = network.layout.lookup_count()

  require network.shape.fits(cells),
    after.size == before.size == network.weights.size,
    network.layout.are_twins_equal(before)
  require indexes == network.training.indexes_of(cells)[..network.training.lookup_count]
  require if count > 0 {
    share = (target - sum_at(before, indexes[..count])) * rate.units / (10_000 * count)
    every index in indexes {
      index < before.size and after[index] == within_limits(before[index] + share)
    }
  }

  require every i in 0..after.size {
    after[i] == before[i] or count > 0 and any index in indexes { index == i }
  }

  claim after == nudged(network.layout, before, cells, target, rate)
    and network.layout.are_twins_equal(after)
  claim sum_at(after, indexes[..count]) == network.layout.fresh_sum(after, cells)

  lookups_give_fresh_sum(network.training, network.layout, network.shape, before, cells)
  prove every i in 0..after.size {
    network.layout.reaches(cells, i) == any index in indexes { index == i }
  } by {
    lookups_give_twins(network.training, network.layout, network.shape, cells, i)
  }

  if count == 0 {} else {
    share = (target - sum_at(before, indexes[..count])) * rate.units / (10_000 * count)
    nudging_keeps_twins(network.layout, network.shape, before, after, cells, share)
  }
}
