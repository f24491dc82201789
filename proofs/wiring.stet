// What the links and the rows stand for, and why adding strides gives the right indexes.

part of wiring

spec fn lookups_of(tables: [Table]) -> [Lookup] {
  tables.flat_map(table => table.placements.map(cells => Lookup { table, cells }))
}

spec fn wrapped(number: Int) -> u32 { u32(number.floor_mod(1 << 32)) }

// The padding counts as lookups that start at 0 and have no cells.
spec fn start_of(lookups: [Lookup], number: Int) -> Int {
  lookup = lookups.get(number) else return 0
  lookup.table.start
}

spec fn stride_in(lookups: [Lookup], number: Int, cell: Int) -> u32 {
  opaque

  claim 0 <= number < lookups.size or result == 0

  lookup = lookups.get(number) else return 0
  wrapped(stride_of(lookup.cells, lookup.table.state_count, cell))
}

spec fn index_in(lookups: [Lookup], number: Int, cells: [u32]) -> u32 {
  opaque

  claim 0 <= number < lookups.size or result == 0

  lookup = lookups.get(number) else return 0
  wrapped(lookup.table.index_of(pick(cells, lookup.cells)))
}

spec fn moved(index: u32, lookups: [Lookup], number: Int, shift: Shift) -> u32 {
  index +% shift.rise *% stride_in(lookups, number, shift.cell)
}

spec fn are_links(own: [Link], lookups: [Lookup], cell: Int) -> Bool {
  are_links_up_to(own, lookups, cell, lookups.size)
}

// The links are in the order of their lookups, and the cell has no stride in those that they skip.
spec fn are_links_up_to(own: [Link], lookups: [Lookup], cell: Int, end: Int) -> Bool {
  opaque

  claim if own.size == 0 and end == 0 { result }

  (every at in 0..own.size {
    is_next_link(own[at], lookups, cell, passed(own, at)) and own[at].lookup < end
  }) and skips(lookups, cell, passed(own, own.size), end)
}

spec fn is_next_link(link: Link, lookups: [Lookup], cell: Int, from: Int) -> Bool {
  from <= link.lookup
    and link.stride == stride_in(lookups, link.lookup, cell)
    and skips(lookups, cell, from, link.lookup)
}

spec fn skips(lookups: [Lookup], cell: Int, from: Int, to: Int) -> Bool {
  every number in from..to { stride_in(lookups, number, cell) == 0 }
}

// Returns how many lookups a loop has dealt with after this many links.
spec fn passed(own: [Link], count: Int) -> Int {
  if 0 < count <= own.size { own[count - 1].lookup + 1 } else { 0 }
}

spec fn are_rows(
  rows: [[u32; row_size]],
  row_count: Int,
  lookups: [Lookup],
  cell_count: Int,
) -> Bool {
  rows.size == cell_count * row_count
    and every cell in 0..cell_count { has_rows_of(rows, row_count, lookups, cell) }
}

spec fn has_rows_of(rows: [[u32; row_size]], row_count: Int, lookups: [Lookup], cell: Int) -> Bool {
  first = cell * row_count
  0 <= first <= first + row_count <= rows.size
    and are_strides(rows[first..first + row_count], lookups, cell)
}

spec fn are_strides(strides: [[u32; row_size]], lookups: [Lookup], cell: Int) -> Bool {
  every row in 0..strides.size {
    every k in 0..row_size {
      strides[row][k] == stride_in(lookups, row * row_size + k, cell)
    }
  }
}

proof fn link_is_added(own: [Link], lookups: [Lookup], cell: Int, link: Link) {
  require are_links_up_to(own, lookups, cell, link.lookup)
  require link.stride == stride_in(lookups, link.lookup, cell)
  claim are_links_up_to(own + [link], lookups, cell, link.lookup + 1)
}

proof fn link_is_skipped(own: [Link], lookups: [Lookup], cell: Int, number: Int) {
  require 0 <= number < lookups.size, not lookups[number].cells.has(cell)
  require are_links_up_to(own, lookups, cell, number)
  claim are_links_up_to(own, lookups, cell, number + 1)

  stride_is_zero(lookups[number].cells, lookups[number].table.state_count, cell)
}

// Says that the indexes have changed by as much as those of these two positions differ.
spec fn Wiring.moves_with(self, before: [u32], after: [u32], from: [u32], to: [u32]) -> Bool {
  before.size >= @width()
    and after.size >= @width()
    and to.size == from.size
    and every number in 0..@width() {
      after[number] -% before[number] == @indexes_of(to)[number] -% @indexes_of(from)[number]
    }
}

spec fn is_same_outside(after: [u32], before: [u32], from: Int, to: Int) -> Bool {
  after.size == before.size
    and every at in 0..after.size { from <= at < to or after[at] == before[at] }
}

spec fn is_moved_up_to(
  after: [u32],
  before: [u32],
  lookups: [Lookup],
  shift: Shift,
  end: Int,
) -> Bool {
  after.size == before.size and every number, index in before {
    after[number] == if number < end { moved(index, lookups, number, shift) } else { index }
  }
}

spec fn gain_up_to(weights: [i16], before: [u32], after: [u32], end: Int) -> Int {
  if not 0 <= end <= min(before.size, after.size) { return 0 }
  sum_at(weights, after[..end]) - sum_at(weights, before[..end])
}

spec fn flattened(rows: [[u32; row_size]]) -> [u32] {
  opaque

  claim result.size == rows.size * row_size
  claim every at, index in result { index == rows[at / row_size][at % row_size] }

  range_list(0, rows.size * row_size).map(at => rows[at / row_size][at % row_size])
}

spec fn are_added(
  before: [[u32; row_size]],
  after: [[u32; row_size]],
  strides: [[u32; row_size]],
  rise: u32,
) -> Bool {
  before.size == after.size == strides.size and every row in 0..before.size {
    every k in 0..row_size { after[row][k] == before[row][k] +% rise *% strides[row][k] }
  }
}

proof fn rows_shift(
  wiring: Wiring,
  before: [[u32; row_size]],
  after: [[u32; row_size]],
  strides: [[u32; row_size]],
  shift: Shift,
) {
  require are_added(before, after, strides, shift.rise),
    are_strides(strides, wiring.lookups, shift.cell)
  claim flattened(after) == wiring.shifted(flattened(before), shift)
}

// The arithmetic wraps, so a fall can be added as a large rise.
proof fn wrapping_is_harmless(index: Int, stride: Int, state: u32, rise: u32) {
  claim wrapped(index + ((state +% rise) - state) * stride)
    == wrapped(index) +% rise *% wrapped(stride)

  // The two products differ by a multiple of 2^32.
  whole = stride.floor_div(1 << 32)
  carry = Int(state + rise >= 1 << 32)
  prove ((state +% rise) - state) * stride
    == rise * wrapped(stride) + (1 << 32) * (rise * whole - carry * stride)
}

proof fn indexes_move(wiring: Wiring, cells: [u32], shift: Shift) {
  require 0 <= shift.cell < cells.size
  claim wiring.indexes_of(shift.applied_to(cells))
    == wiring.shifted(wiring.indexes_of(cells), shift)

  prove every number in 0..wiring.lookups.size {
    index_in(wiring.lookups, number, shift.applied_to(cells))
      == moved(index_in(wiring.lookups, number, cells), wiring.lookups, number, shift)
  } by {
    index_moves(wiring.lookups, number, cells, shift)
  }
}

proof fn index_moves(lookups: [Lookup], number: Int, cells: [u32], shift: Shift) {
  require 0 <= shift.cell < cells.size, 0 <= number < lookups.size
  claim index_in(lookups, number, shift.applied_to(cells))
    == moved(index_in(lookups, number, cells), lookups, number, shift)

  lookup = lookups[number]
  base = lookup.table.state_count
  packed_moves(cells, lookup.cells, base, shift.cell, cells[shift.cell] +% shift.rise)
  wrapping_is_harmless(
    lookup.table.index_of(pick(cells, lookup.cells)),
    stride_of(lookup.cells, base, shift.cell),
    cells[shift.cell],
    shift.rise,
  )
}

proof fn one_more_change(cells: [u8], move: [Change], at: Int) {
  require 0 <= at < move.size

  spec before = position_after(cells, move[..at])
  claim if 0 <= move[at].cell < cells.size {
    position_after(cells, move[..at + 1]) == before.with_item_at(move[at].cell, move[at].state)
  }
}

proof fn zeros_have_empty_indexes(wiring: Wiring, cells: [u32]) {
  require every state in cells { state == 0 }
  claim wiring.indexes_of(cells) == wiring.empty_indexes

  prove every number, lookup in wiring.lookups {
    index_in(wiring.lookups, number, cells) == wiring.empty_indexes[number]
  } by {
    zeros_pack_to_zero(pick(cells, lookup.cells), lookup.table.state_count)
  }
}

proof fn padding_adds(wiring: Wiring, weights: [i16], cells: [u32], end: Int) {
  require wiring.lookup_count <= end <= wiring.width()
  decreases end
  claim sum_at(weights, wiring.indexes_of(cells)[..end])
    == wiring.sum_for(weights, cells) + (end - wiring.lookup_count) * weight_at(weights, 0)

  if end > wiring.lookup_count { padding_adds(wiring, weights, cells, end - 1) }
}

proof fn skipped_gain_nothing(
  wiring: Wiring,
  weights: [i16],
  indexes: [u32],
  shift: Shift,
  from: Int,
  to: Int,
) {
  require 0 <= from <= to <= indexes.size, skips(wiring.lookups, shift.cell, from, to)
  claim gain_up_to(weights, indexes, wiring.shifted(indexes, shift), to)
    == gain_up_to(weights, indexes, wiring.shifted(indexes, shift), from)

  prove wiring.shifted(indexes, shift)[from..to] == indexes[from..to]
}

proof fn link_gains(wiring: Wiring, weights: [i16], indexes: [u32], shift: Shift, at: Int) {
  require 0 <= shift.cell < wiring.links.size, 0 <= at < wiring.links[shift.cell].size
  require indexes.size >= wiring.width()

  spec own = wiring.links[shift.cell]
  spec number = own[at].lookup
  spec after = wiring.shifted(indexes, shift)
  claim is_next_link(own[at], wiring.lookups, shift.cell, passed(own, at))
    and number < wiring.lookup_count
  claim gain_up_to(weights, indexes, after, number + 1)
    == gain_up_to(weights, indexes, after, passed(own, at))
      + weight_at(weights, after[number])
      - weight_at(weights, indexes[number])

  skipped_gain_nothing(wiring, weights, indexes, shift, passed(own, at), number)
}

proof fn rest_gains_nothing(wiring: Wiring, weights: [i16], indexes: [u32], shift: Shift) {
  require 0 <= shift.cell < wiring.links.size, indexes.size >= wiring.width()

  spec own = wiring.links[shift.cell]
  spec after = wiring.shifted(indexes, shift)
  claim skips(wiring.lookups, shift.cell, passed(own, own.size), wiring.lookup_count)
  claim gain_up_to(weights, indexes, after, wiring.lookup_count)
    == gain_up_to(weights, indexes, after, passed(own, own.size))

  skipped_gain_nothing(wiring, weights, indexes, shift, passed(own, own.size), wiring.lookup_count)
}

// What a caller needs to know about one change.
internal proof fn shift_changes(
  wiring: Wiring,
  weights: [i16],
  indexes: [u32],
  cells: [u8],
  cell: Int,
  state: u8,
) {
  require wiring.holds(indexes, cells)

  claim if 0 <= cell < cells.size {
    after = wiring.shifted(indexes, Shift.new(cell, cells[cell], state))
    changed = cells.with_item_at(cell, state)
    wiring.holds(after, changed)
      and gain_up_to(weights, indexes, after, wiring.lookup_count)
        == wiring.sum_for(weights, changed) - wiring.sum_for(weights, cells)
  }

  if not 0 <= cell < cells.size { return }
  shift = Shift.new(cell, cells[cell], state)
  after = wiring.shifted(indexes, shift)
  indexes_move(wiring, cells, shift)
  prove after[..wiring.width()] == wiring.indexes_of(cells.with_item_at(cell, state))
}

spec fn Lookup.index_in(self, cells: [Int]) -> Int { @table.index_of(pick(cells, @cells)) }

spec fn Lookup.is_in(self, layout: Layout) -> Bool {
  @cells.size == @table.placements[0].size
    and any table in layout.tables { identical(table, @table) }
}

// On a position that fits the board, no index is large enough to wrap.
proof fn index_is_exact(lookups: [Lookup], number: Int, layout: Layout, shape: Shape, cells: [u8]) {
  require 0 <= number < lookups.size,
    lookups[number].is_in(layout),
    layout.suits(shape),
    shape.fits(cells)
  claim index_in(lookups, number, cells) == lookups[number].index_in(cells)

  lookup = lookups[number]
  index_is_inside(lookup.table, pick(cells, lookup.cells))
}

proof fn lookups_add_up(tables: [Table], shape: Shape, weights: [i16], cells: [u8]) {
  require shape.fits(cells), every table in tables { table.suits(shape) }
  claim lookups_of(tables).sum(lookup => weight_at(weights, lookup.index_in(cells)))
    == tables.sum(table => table.fresh_sum(table.part_of(weights), cells))

  last = tables.last() else return
  lookups_add_up(tables[..tables.size - 1], shape, weights, cells)
  prove every placement in last.placements {
    pattern = pick(cells, placement)
    last.weight_for(last.part_of(weights), pattern) == weight_at(weights, last.index_of(pattern))
  } by {
    reads_pattern(last, shape, cells, placement)
    part_has_weight(last, weights, pick(cells, placement))
  }
}

internal proof fn lookups_give_fresh_sum(
  wiring: Wiring,
  layout: Layout,
  shape: Shape,
  weights: [i16],
  cells: [u8],
) {
  require wiring.scores(layout, shape.cell_count), layout.suits(shape), shape.fits(cells)
  claim sum_at(weights, wiring.indexes_of(cells)[..layout.lookup_count()])
    == layout.fresh_sum(weights, cells)

  scored = lookups_of(layout.tables)
  prove every lookup in scored { lookup.is_in(layout) }
  prove every number, lookup in scored {
    wiring.indexes_of(cells)[number] == lookup.index_in(cells)
  } by {
    index_is_exact(wiring.lookups, number, layout, shape, cells)
  }

  prove wiring.indexes_of(cells)[..layout.lookup_count()]
    == scored.map(lookup => lookup.index_in(cells))
  lookups_add_up(layout.tables, shape, weights, cells)
}

spec fn twins_of(tables: [Table]) -> [Lookup] {
  tables.flat_map(
    table => table.placements.flat_map(placement => placement_twins(table, placement))
  )
}

spec fn placement_twins(table: Table, placement: [Int]) -> [Lookup] {
  table.orders[1..].map(order => Lookup { table, cells: pick(placement, order) })
}

spec fn Lookup.is_twin_in(self, layout: Layout) -> Bool {
  @is_in(layout) and any placement in @table.placements {
    any order in @table.orders { @cells == pick(placement, order) }
  }
}

spec fn has_lookup(lookups: [Lookup], table: Table, cells: [Int]) -> Bool {
  any lookup in lookups { identical(lookup.table, table) and lookup.cells == cells }
}

spec fn are_all_twins(lookups: [Lookup], layout: Layout) -> Bool {
  opaque
  (every lookup in lookups { lookup.is_twin_in(layout) }) and every table in layout.tables {
    every placement in table.placements {
      every order in table.orders { has_lookup(lookups, table, pick(placement, order)) }
    }
  }
}

proof fn twins_are_complete(layout: Layout, twins: [Lookup], lookups: [Lookup]) {
  spec needed = lookups_of(layout.tables) + twins

  require identical(twins, twins_of(layout.tables))
  require needed.size <= lookups.size, identical(lookups[..needed.size], needed)
  require every at in needed.size..lookups.size {
    needed.size > 0 and identical(lookups[at], needed[0])
  }

  claim are_all_twins(lookups, layout) and every lookup in lookups { lookup.is_valid() }

  prove every lookup in lookups_of(layout.tables) { lookup.is_twin_in(layout) } by {
    first_order_keeps_all(lookup.table, lookup.cells)
  }

  prove every lookup in twins { lookup.is_twin_in(layout) }
  prove every lookup in needed { lookup.is_twin_in(layout) }
  prove every lookup in lookups { lookup.is_twin_in(layout) }
  prove every lookup in lookups { lookup.is_valid() } by { twin_is_valid(lookup, layout) }
  prove every table in layout.tables {
    every placement in table.placements {
      every at, order in table.orders { has_lookup(lookups, table, pick(placement, order)) }
    }
  } by {
    first_order_keeps_all(table, placement)
    if at == 0 {
      prove has_lookup(lookups_of(layout.tables), table, placement)
    } else {
      twin_is_listed(layout.tables, table, placement, at)
    }

    prove has_lookup(needed, table, pick(placement, order))
  }

  unfold are_all_twins(lookups, layout)
}

proof fn twin_is_listed(tables: [Table], table: Table, placement: [Int], at: Int) {
  require any listed in tables { identical(listed, table) }
  require table.placements.has(placement), 1 <= at < table.orders.size
  claim has_lookup(twins_of(tables), table, pick(placement, table.orders[at]))

  cells = pick(placement, table.orders[at])
  prove placement_twins(table, placement)[at - 1].cells == cells
  prove has_lookup(table.placements.flat_map(each => placement_twins(table, each)), table, cells)
}

proof fn twin_is_valid(lookup: Lookup, layout: Layout) {
  require lookup.is_twin_in(layout)
  claim lookup.is_valid()

  prove every placement in lookup.table.placements {
    every order in lookup.table.orders { has_no_repeats(pick(placement, order)) }
  }
}

proof fn reads_in_order(table: Table, cells: [u8]) {
  claim every placement in table.placements {
    every order in table.orders {
      pick(cells, pick(placement, order)) == pick(pick(cells, placement), order)
    }
  }
}

internal proof fn lookups_give_twins(
  wiring: Wiring,
  layout: Layout,
  shape: Shape,
  cells: [u8],
  index: Int,
) {
  require wiring.trains(layout), layout.suits(shape), shape.fits(cells)

  spec indexes = wiring.indexes_of(cells)[..wiring.lookup_count]
  claim layout.reaches(cells, index) == any listed in indexes { listed == index }

  unfold are_all_twins(wiring.lookups, layout)
  prove every number, lookup in wiring.lookups {
    indexes[number] == lookup.index_in(cells) and layout.reaches(cells, indexes[number])
  } by {
    index_is_exact(wiring.lookups, number, layout, shape, cells)
    reads_in_order(lookup.table, cells)
    prove lookup.table.reaches(cells, indexes[number])
  }

  prove every table in layout.tables {
    every placement in table.placements {
      every order in table.orders {
        any listed in indexes {
          listed == table.index_of(pick(pick(cells, placement), order))
        }
      }
    }
  } by {
    reads_in_order(table, cells)
  }
}

internal proof fn lookups_stay_inside(wiring: Wiring, layout: Layout, shape: Shape, cells: [u8]) {
  require wiring.scores(layout, shape.cell_count), wiring.lookup_count == layout.lookup_count()
  require layout.suits(shape), shape.fits(cells)
  claim wiring.lookup_count == 0
    or every index in wiring.indexes_of(cells) { index < layout.weight_count }

  prove every lookup in lookups_of(layout.tables) { lookup.is_in(layout) }
  prove every number, lookup in wiring.lookups {
    wiring.indexes_of(cells)[number] < layout.weight_count
  } by {
    index_is_inside(lookup.table, pick(cells, lookup.cells))
  }
}
