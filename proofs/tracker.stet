// The steps by which a tracker follows a move, takes it back, and compares several.

part of tracker

internal spec fn Tracker.sum_for(self, cells: [u8]) -> Int { @wiring.sum_for(@weights, cells) }

// Returns each move's worth, times `sign`.
internal spec fn Tracker.merits(self, cells: [u8], moves: Moves, sign: Int) -> [Int] {
  claim result.size == moves.list().size

  range_list(0, moves.count()).map(at => {
    sign * (moves.reward_at(at) + @sum_for(position_after(cells, moves.list()[at])))
  })
}

internal spec fn is_first_highest(merits: [Int], index: Int) -> Bool {
  0 <= index < merits.size and every other, merit in merits {
    merit < merits[index] or merit == merits[index] and other >= index
  }
}

// Its merit is kept as the distance above `base`.
spec fn Best.is_best(self, merits: [Int], base: Int) -> Bool {
  if merits.size == 0 { return @index == 0 and @merit == Int.min_value() }
  is_first_highest(merits, @index) and @merit == merits[@index] - base
}

// Says that the log has only grown, and that putting back what it has gained leads to `earlier`.
internal spec fn can_undo(
  cells: [u8],
  log: [Change],
  earlier: [u8],
  earlier_log: [Change],
) -> Bool {
  earlier_log.is_prefix_of(log) and position_before(cells, log[earlier_log.size..]) == earlier
}

// Returns the state that each change overwrites.
spec fn replaced_by(cells: [u8], move: [Change]) -> [u8] {
  opaque

  claim result.size == move.size
  claim every at, state in result {
    state == (position_after(cells, move[..at]).get(move[at].cell) else 0)
  }

  range_list(0, move.size).map(at => position_after(cells, move[..at]).get(move[at].cell) else 0)
}

spec fn has_looked_at(
  wiring: Wiring,
  indexes: [u32],
  cells: [u8],
  move: [Change],
  slot: Int,
) -> Bool {
  start = slot * wiring.width()
  0 <= start <= indexes.size and wiring.holds(indexes[start..], position_after(cells, move))
}

spec fn has_bit(bits: u64, cell: Int) -> Bool { bits & (u64(1) << cell.floor_mod(64)) != 0 }

spec fn differs_only_at(changed: [u32], cells: [u8], seen: u64) -> Bool {
  changed.size == cells.size
    and every cell, state in cells { changed[cell] == state or has_bit(seen, cell) }
}

proof fn one_more_undone(cells: [u8], log: [Change], at: Int) {
  require 0 <= at < log.size

  spec later = position_before(cells, log[at + 1..])
  claim if 0 <= log[at].cell < cells.size {
    position_before(cells, log[at..]) == later.with_item_at(log[at].cell, log[at].state)
  }
}

internal proof fn undoes_in_parts(cells: [u8], earlier: [Change], later: [Change]) {
  claim position_before(cells, earlier + later)
    == position_before(position_before(cells, later), earlier)

  if earlier.size > 0 { undoes_in_parts(cells, earlier[1..], later) }
}

proof fn one_more_overwritten(
  cells: [u8],
  log: [Change],
  earlier: [u8],
  earlier_log: [Change],
  change: Change,
) {
  require can_undo(cells, log, earlier, earlier_log)
  claim if 0 <= change.cell < cells.size {
    longer = log + [Change { cell: change.cell, state: cells[change.cell] }]
    can_undo(cells.with_item_at(change.cell, change.state), longer, earlier, earlier_log)
  }

  if not 0 <= change.cell < cells.size { return }
  changed = cells.with_item_at(change.cell, change.state)
  entry = Change { cell: change.cell, state: cells[change.cell] }
  undoes_in_parts(changed, log[earlier_log.size..], [entry])
}

proof fn one_more_bit(bits: u64, bit: Int) {
  require 0 <= bit < 64
  claim (bits | (u64(1) << bit)).count_ones()
    == bits.count_ones() + Int(not has_bit(bits, bit)) by bits
}

proof fn bits_stay(bits: u64, bit: Int, other: Int) {
  require 0 <= bit < 64, 0 <= other < 64
  claim has_bit(bits | (u64(1) << bit), other) == (has_bit(bits, other) or other == bit) by bits
}

// While each change sets a new bit, each is the first to its cell, so its shift is the right one.
proof fn one_more_seen(cells: [u8], move: [Change], at: Int, tracked: [u32], seen: u64) {
  require 0 <= at < move.size, 0 <= move[at].cell < cells.size, seen.count_ones() <= at
  require if seen.count_ones() == at {
    tracked == position_after(cells, move[..at]) and differs_only_at(tracked, cells, seen)
  }

  spec cell = move[at].cell
  spec more = seen | (u64(1) << (cell % 64))
  spec next = Shift.new(cell, cells[cell], move[at].state).applied_to(tracked)
  claim more.count_ones() <= at + 1
  claim if more.count_ones() == at + 1 {
    next == position_after(cells, move[..at + 1]) and differs_only_at(next, cells, more)
  }

  one_more_bit(seen, cell % 64)
  prove every other in 0..cells.size {
    has_bit(more, other) == (has_bit(seen, other) or other % 64 == cell % 64)
  } by {
    bits_stay(seen, cell % 64, other % 64)
  }
}
