// Why twins stay equal when weights change, and why the check on a list finds just those that
// aren't.

part of layout

proof fn order_keeps_pattern(table: Table, pattern: [Int], order: [Int]) {
  require table.accepts(pattern), is_listed(table.orders, order)
  claim table.accepts(pick(pattern, order))
  claim is_listed(table.orders, inverse(table.orders, order))
  claim pick(pick(pattern, order), inverse(table.orders, order)) == pattern

  inverse_undoes(table.orders, pattern.size, order)
}

internal proof fn twin_is_equal(table: Table, own: [i16], pattern: [Int], order: [Int]) {
  require table.are_twins_equal(own), table.accepts(pattern), is_listed(table.orders, order)
  claim table.weight_for(own, pick(pattern, order)) == table.weight_for(own, pattern)
}

proof fn twin_of_twin(table: Table, seed: [Int], pattern: [Int], order: [Int]) {
  require table.accepts(seed), table.accepts(pattern), is_listed(table.orders, order)
  claim if table.is_twin(seed, table.index_of(pattern)) {
    table.is_twin(seed, table.index_of(pick(pattern, order)))
  }

  prove every first in table.orders {
    if table.index_of(pattern) == table.index_of(pick(seed, first)) {
      table.is_twin(seed, table.index_of(pick(pattern, order)))
    }
  } by {
    packed_is_unique(pattern, pick(seed, first), table.state_count)
    combine(table.orders, seed.size, first, order)
    picks_combine(seed, first, order)
  }
}

// A pattern's twins in one table include both of any two twins, or neither.
proof fn twins_go_together(
  layout: Layout,
  written: Int,
  seed: [Int],
  group: Int,
  pattern: [Int],
  order: [Int],
) {
  require 0 <= written < layout.tables.size, 0 <= group < layout.tables.size

  spec table = layout.tables[group]
  spec source = layout.tables[written]

  require source.accepts(seed), table.accepts(pattern), is_listed(table.orders, order)

  claim source.is_twin(seed, table.index_of(pattern))
    == source.is_twin(seed, table.index_of(pick(pattern, order)))

  order_keeps_pattern(table, pattern, order)
  if written == group {
    twin_of_twin(table, seed, pattern, order)
    twin_of_twin(table, seed, pick(pattern, order), inverse(table.orders, order))
    return
  }

  index_is_inside(table, pattern)
  prove every each in source.orders {
    source.start <= source.index_of(pick(seed, each)) < source.end()
  }
}

internal proof fn setting_keeps_twins(
  layout: Layout,
  before: [i16],
  after: [i16],
  written: Int,
  seed: [Int],
  weight: i16,
) {
  require 0 <= written < layout.tables.size, layout.tables[written].accepts(seed)
  require layout.are_twins_equal(before), after.size == before.size == layout.weight_count
  require every index in 0..after.size {
    after[index] == if layout.tables[written].is_twin(seed, index) { weight } else { before[index] }
  }

  claim layout.are_twins_equal(after)

  prove every group, table in layout.tables { table.are_twins_equal(table.part_of(after)) } by {
    own = table.part_of(after)
    prove every pattern: Pattern {
      every order in table.orders {
        if table.accepts(pattern.states) {
          table.weight_for(own, pick(pattern.states, order))
            == table.weight_for(own, pattern.states)
        }
      }
    } by {
      twin_is_equal(table, table.part_of(before), pattern.states, order)
      twins_go_together(layout, written, seed, group, pattern.states, order)
      twins_are_inside(table, pattern.states, order)
    }
  }
}

proof fn twins_are_inside(table: Table, pattern: [Int], order: [Int]) {
  require table.accepts(pattern), is_listed(table.orders, order)
  claim table.start <= table.index_of(pattern) < table.end()
  claim table.start <= table.index_of(pick(pattern, order)) < table.end()

  index_is_inside(table, pattern)
}

internal proof fn reached_is_inside(layout: Layout, shape: Shape, cells: [u8], index: Int) {
  require layout.suits(shape), shape.fits(cells), layout.reaches(cells, index)
  claim index < layout.weight_count

  prove every table in layout.tables {
    every placement in table.placements {
      every order in table.orders {
        table.index_of(pick(pick(cells, placement), order)) < layout.weight_count
      }
    }
  } by {
    twins_are_inside(table, pick(cells, placement), order)
  }
}

proof fn twins_are_reached_together(
  layout: Layout,
  shape: Shape,
  cells: [u8],
  group: Int,
  pattern: [Int],
  order: [Int],
) {
  require layout.suits(shape), shape.fits(cells), 0 <= group < layout.tables.size

  spec table = layout.tables[group]

  require table.accepts(pattern), is_listed(table.orders, order)

  claim layout.reaches(cells, table.index_of(pattern))
    == layout.reaches(cells, table.index_of(pick(pattern, order)))

  prove every written, source in layout.tables {
    every placement in source.placements {
      source.is_twin(pick(cells, placement), table.index_of(pattern))
        == source.is_twin(pick(cells, placement), table.index_of(pick(pattern, order)))
    }
  } by {
    twins_go_together(layout, written, pick(cells, placement), group, pattern, order)
  }
}

internal proof fn nudging_keeps_twins(
  layout: Layout,
  shape: Shape,
  before: [i16],
  after: [i16],
  cells: [u8],
  share: Int,
) {
  require layout.suits(shape), shape.fits(cells)
  require layout.are_twins_equal(before), after.size == before.size == layout.weight_count
  require every index in 0..after.size {
    after[index]
      == if layout.reaches(cells, index) {
        within_limits(before[index] + share)
      } else {
        before[index]
      }
  }

  claim layout.are_twins_equal(after)

  prove every group, table in layout.tables { table.are_twins_equal(table.part_of(after)) } by {
    own = table.part_of(after)
    prove every pattern: Pattern {
      every order in table.orders {
        if table.accepts(pattern.states) {
          table.weight_for(own, pick(pattern.states, order))
            == table.weight_for(own, pattern.states)
        }
      }
    } by {
      twin_is_equal(table, table.part_of(before), pattern.states, order)
      twins_are_reached_together(layout, shape, cells, group, pattern.states, order)
      twins_are_inside(table, pattern.states, order)
    }
  }
}

// Two tables for one group have the same orders.
proof fn order_is_shared(a: Table, b: Table, shape: Shape, order: [Int]) {
  require a.suits(shape),
    b.suits(shape),
    a.placements[0] == b.placements[0],
    is_listed(a.orders, order)
  claim is_listed(b.orders, order)

  group = a.placements[0]
  unfold a.suits(shape)
  prove is_reordered(pick(group, order), group, b.orders)
}

internal proof fn copying_keeps_twins(from: Table, to: Table, own: [i16], shape: Shape) {
  require from.suits(shape), to.suits(shape), from.placements[0] == to.placements[0]
  require from.are_twins_equal(own)
  claim to.are_twins_equal(own)

  prove every pattern: Pattern {
    every order in to.orders {
      if to.accepts(pattern.states) {
        to.weight_for(own, pick(pattern.states, order)) == to.weight_for(own, pattern.states)
      }
    }
  } by {
    order_is_shared(to, from, shape, order)
  }
}

internal proof fn replacing_keeps_twins(layout: Layout, before: [i16], after: [i16], written: Int) {
  require 0 <= written < layout.tables.size
  require layout.are_twins_equal(before), after.size == before.size == layout.weight_count

  spec replaced = layout.tables[written]

  require replaced.are_twins_equal(replaced.part_of(after))
  require every index in 0..after.size {
    replaced.start <= index < replaced.end() or after[index] == before[index]
  }

  claim layout.are_twins_equal(after)

  // Whether a table's twins are equal depends only on its own weights, and the others keep theirs.
  prove every group, table in layout.tables {
    group == written or table.part_of(after) == table.part_of(before)
  }
}

// The first order moves nothing, so it needs no check.
spec fn Table.keeps_all_nonzero(self, own: [i16]) -> Bool {
  every at in 1..@orders.size { @keeps_nonzero(own, @orders[at]) }
}

spec fn Table.keeps_nonzero(self, own: [i16], order: [Int]) -> Bool {
  every pattern: Pattern { @keeps_if_nonzero(own, order, pattern.states) }
}

spec fn Table.keeps_if_nonzero(self, own: [i16], order: [Int], pattern: [Int]) -> Bool {
  weight = @weight_for(own, pattern)
  not @accepts(pattern) or weight == 0 or @weight_for(own, pick(pattern, order)) == weight
}

spec fn is_block_kept(own: [i16], block: Int, high: Int, lows: [Int]) -> Bool {
  every at, low in lows {
    weight = weight_at(own, block * lows.size + at)
    weight == 0 or weight_at(own, high + low) == weight
  }
}

// Returns what a pattern's digits from `first` up to `end` add to its index in this order.
spec fn offset_of(pattern: [Int], order: [Int], base: Int, first: Int, end: Int) -> Int {
  decreases end - first

  if end <= first { return 0 }
  offset_of(pattern, order, base, first, end - 1)
    + (pattern.get(end - 1) else 0) * stride_of(order, base, end - 1)
}

spec fn are_offsets(offsets: [Int], order: [Int], base: Int, first: Int, end: Int) -> Bool {
  offsets.size == base.power(end - first)
    and every pattern: Pattern { has_offset(offsets, pattern.states, order, base, first, end) }
}

spec fn has_offset(
  offsets: [Int],
  pattern: [Int],
  order: [Int],
  base: Int,
  first: Int,
  end: Int,
) -> Bool {
  if not (all_below(pattern, base) and 0 <= first <= end <= pattern.size) { return true }
  offsets.get(packed(pattern[first..end], base)) == offset_of(pattern, order, base, first, end)
}

proof fn offsets_add_up(pattern: [Int], order: [Int], base: Int, half: Int, end: Int) {
  require 0 <= half <= end
  decreases end
  claim offset_of(pattern, order, base, 0, half) + offset_of(pattern, order, base, half, end)
    == offset_of(pattern, order, base, 0, end)

  if half < end { offsets_add_up(pattern, order, base, half, end - 1) }
}

proof fn offset_is_packed(pattern: [Int], order: [Int], base: Int, end: Int) {
  require 0 <= end <= pattern.size
  decreases end
  claim offset_of(pattern, order, base, 0, end) == packed(pick(pattern[..end], order), base)

  if end == 0 {
    zeros_pack_to_zero(pick(pattern[..end], order), base)
    return
  }

  padded = pattern[..end - 1] + [0]
  offset_is_packed(pattern, order, base, end - 1)
  packed_moves(padded, order, base, end - 1, pattern[end - 1])
  prove pick(padded, order) == pick(pattern[..end - 1], order)
}

proof fn block_has_pattern(
  table: Table,
  own: [i16],
  order: [Int],
  half: Int,
  highs: [Int],
  lows: [Int],
  pattern: [Int],
) {
  require table.accepts(pattern), is_listed(table.orders, order), 0 <= half <= pattern.size
  require own.size == table.size
  require are_offsets(highs, order, table.state_count, 0, half),
    are_offsets(lows, order, table.state_count, half, pattern.size)
  require every block, high in highs { is_block_kept(own, block, high, lows) }

  claim table.keeps_if_nonzero(own, order, pattern)

  base = table.state_count
  packed_splits(pattern, base, half)
  offsets_add_up(pattern, order, base, half, pattern.size)
  offset_is_packed(pattern, order, base, pattern.size)
}

// Each place in each block is some pattern's, and the check compares it with that pattern's twin.
proof fn unequal_pair_is_twins(
  table: Table,
  own: [i16],
  order: [Int],
  half: Int,
  highs: [Int],
  lows: [Int],
  block: Int,
  at: Int,
) {
  require is_listed(table.orders, order), 0 <= half <= order.size
  require are_offsets(highs, order, table.state_count, 0, half),
    are_offsets(lows, order, table.state_count, half, order.size)
  require 0 <= block < highs.size, 0 <= at < lows.size
  require weight_at(own, block * lows.size + at) != weight_at(own, highs[block] + lows[at])
  claim not table.are_twins_equal(own)

  base = table.state_count
  front = digits_of(block, base, half)
  back = digits_of(at, base, order.size - half)
  pattern = Pattern { states: front + back }
  prove table.accepts(pattern.states)
  packed_splits(pattern.states, base, half)
  offsets_add_up(pattern.states, order, base, half, order.size)
  offset_is_packed(pattern.states, order, base, order.size)
  prove table.weight_for(own, pick(pattern.states, order)) != table.weight_for(own, pattern.states)
}

// Each combination adds a checked order to an earlier one, and neither step changes the weight.
proof fn combinations_keep_nonzero(
  table: Table,
  own: [i16],
  found: [List<Int>],
  checked: [List<Int>],
  count: Int,
) {
  require is_found_so_far(found, checked, table.placements[0].size), 0 <= count <= found.size
  require every order in checked { is_rearrangement(order, table.placements[0].size) }
  require every order in checked { table.keeps_nonzero(own, order) }
  decreases count
  claim every at in 0..count { table.keeps_nonzero(own, found[at]) }

  if count == 0 { return }
  last = count - 1
  combinations_keep_nonzero(table, own, found, checked, last)
  if last == 0 { return }

  prove every earlier in 0..last {
    every order in checked { table.keeps_nonzero(own, pick(order, found[earlier])) }
  } by {
    two_orders_keep_nonzero(table, own, order, found[earlier])
  }
}

proof fn two_orders_keep_nonzero(table: Table, own: [i16], a: [Int], b: [Int]) {
  require is_rearrangement(a, table.placements[0].size), all_below(b, a.size)
  require table.keeps_nonzero(own, a), table.keeps_nonzero(own, b)
  claim table.keeps_nonzero(own, pick(a, b))

  prove every pattern: Pattern { table.keeps_if_nonzero(own, pick(a, b), pattern.states) } by {
    picks_combine(pattern.states, a, b)
  }
}

// If a weight is 0 and its twin isn't, the check finds that from the twin's side.
proof fn nonzero_twins_are_enough(table: Table, own: [i16]) {
  require table.keeps_all_nonzero(own)
  claim table.are_twins_equal(own)

  prove every pattern: Pattern {
    every order in table.orders {
      if table.accepts(pattern.states) {
        table.weight_for(own, pick(pattern.states, order)) == table.weight_for(own, pattern.states)
      }
    }
  } by {
    order_keeps_pattern(table, pattern.states, order)

    // The twin is checked in the order that leads back.
    prove table.keeps_if_nonzero(own, inverse(table.orders, order), pick(pattern.states, order))
  }
}
