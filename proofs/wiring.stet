// What the links and the rows stand for, and why adding strides gives the right indexes.

part of wiring

spec fn lookups_of(tables: [Table]) -> [Lookup] {
  tables.flat_map(table => table.placements.map(cells => Lookup { table, cells }))
}

spec fn wrapped(number: Int) -> u32 { u32(number.floor_mod(1 << 32)) }

// The padding counts as lookups that start at 0 and have no cells.
spec fn start_of(lookups: [Lookup], number: Int) -> Int {
  lookup = lookups.get(number) else return 0
  lookup.table.start
}

spec fn stride_in(lookups: [Lookup], number: Int, cell: Int) -> u32 {
  opaque

  claim 0 <= number < lookups.size or result == 0

  lookup = lookups.get(number) else return 0
  wrapped(stride_of(lookup.cells, lookup.table.state_count, cell))
}

spec fn are_links(own: [Link], lookups: [Lookup], cell: Int) -> Bool {
  are_links_up_to(own, lookups, cell, lookups.size)
}

// The links are in the order of their lookups, and the cell has no stride in those that they skip.
spec fn are_links_up_to(own: [Link], lookups: [Lookup], cell: Int, end: Int) -> Bool {
  opaque

  claim if own.size == 0 and end == 0 { result }

  (every at in 0..own.size {
    is_next_link(own[at], lookups, cell, passed(own, at)) and own[at].lookup < end
  }) and skips(lookups, cell, passed(own, own.size), end)
}

spec fn is_next_link(link: Link, lookups: [Lookup], cell: Int, from: Int) -> Bool {
  from <= link.lookup
    and link.stride == stride_in(lookups, link.lookup, cell)
    and skips(lookups, cell, from, link.lookup)
}

spec fn skips(lookups: [Lookup], cell: Int, from: Int, to: Int) -> Bool {
  every number in from..to { stride_in(lookups, number, cell) == 0 }
}

// Returns how many lookups a loop has dealt with after this many links.
spec fn passed(own: [Link], count: Int) -> Int {
  if 0 < count <= own.size { own[count - 1].lookup + 1 } else { 0 }
}

spec fn are_rows(
  rows: [[u32; row_size]],
  row_count: Int,
  lookups: [Lookup],
  cell_count: Int,
) -> Bool {
  rows.size == cell_count * row_count
    and every cell in 0..cell_count { has_rows_of(rows, row_count, lookups, cell) }
}

spec fn has_rows_of(rows: [[u32; row_size]], row_count: Int, lookups: [Lookup], cell: Int) -> Bool {
  first = cell * row_count
  0 <= first <= first + row_count <= rows.size
    and are_strides(rows[first..first + row_count], lookups, cell)
}

spec fn are_strides(strides: [[u32; row_size]], lookups: [Lookup], cell: Int) -> Bool {
  every row in 0..strides.size {
    every k in 0..row_size {
      strides[row][k] == stride_in(lookups, row * row_size + k, cell)
    }
  }
}

proof fn link_is_added(own: [Link], lookups: [Lookup], cell: Int, link: Link) {
  require are_links_up_to(own, lookups, cell, link.lookup)
  require link.stride == stride_in(lookups, link.lookup, cell)
  claim are_links_up_to(own + [link], lookups, cell, link.lookup + 1)

  unfold are_links_up_to(own, lookups, cell, link.lookup)
  unfold are_links_up_to(own + [link], lookups, cell, link.lookup + 1)
  prove every at in 0..=own.size { passed(own + [link], at) == passed(own, at) }
}

proof fn link_is_skipped(own: [Link], lookups: [Lookup], cell: Int, number: Int) {
  require 0 <= number < lookups.size, not lookups[number].cells.has(cell)
  require are_links_up_to(own, lookups, cell, number)
  claim are_links_up_to(own, lookups, cell, number + 1)

  stride_is_zero(lookups[number].cells, lookups[number].table.state_count, cell)
  unfold stride_in(lookups, number, cell)
  unfold are_links_up_to(own, lookups, cell, number)
  unfold are_links_up_to(own, lookups, cell, number + 1)
}

proof fn link_is_next(own: [Link], lookups: [Lookup], cell: Int, at: Int) {
  require are_links(own, lookups, cell), 0 <= at < own.size
  claim is_next_link(own[at], lookups, cell, passed(own, at)) and own[at].lookup < lookups.size

  unfold are_links_up_to(own, lookups, cell, lookups.size)
}

proof fn links_are_over(own: [Link], lookups: [Lookup], cell: Int) {
  require are_links(own, lookups, cell)
  claim skips(lookups, cell, passed(own, own.size), lookups.size)
    and passed(own, own.size) <= lookups.size

  unfold are_links_up_to(own, lookups, cell, lookups.size)
}

proof fn rows_are_added(
  rows: [[u32; row_size]],
  strides: [[u32; row_size]],
  lookups: [Lookup],
  cell: Int,
) {
  require cell >= 0,
    are_rows(rows, strides.size, lookups, cell),
    are_strides(strides, lookups, cell)
  claim are_rows(rows + strides, strides.size, lookups, cell + 1)

  prove every done in 0..cell { has_rows_of(rows + strides, strides.size, lookups, done) } by {
    prove has_rows_of(rows, strides.size, lookups, done)
    first = done * strides.size
    prove (rows + strides)[first..first + strides.size] == rows[first..first + strides.size]
  }

  prove (rows + strides)[rows.size..] == strides
  prove has_rows_of(rows + strides, strides.size, lookups, cell)
}
