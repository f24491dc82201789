// The inner loops. Each lookup keeps the index of the weight that it reads, and a changed cell adds
// a multiple of its *stride* to the index of each lookup that includes it.
//
// Each cell lists those lookups as links, which suits a move of one cell, or a large network. Where
// the lookups are few and overlap a lot, each cell also has *rows* of strides, with a 0 for each
// lookup that leaves it out. A few vector instructions then move every index, with no branch on
// which cell it is.

part proofs/wiring

import ./layout {
  Layout, Table, first_order_keeps_all, index_is_inside, part_has_weight, reads_pattern,
}
import ./patterns {
  has_no_repeats, packed_moves, pick, stride_is_place_value, stride_is_zero, stride_of, sum_at,
  weight_at, zeros_pack_to_zero,
}
import ./shape { Change, Shape, position_after }

const row_size = 16

// How many weights are read or written in each pass of a loop.
internal const batch_size = 8

// Up to this many weights stay in a core's own cache, and gain nothing from a prefetch.
const cached_weights = 1 << 19

// `shift_all` has code for each of these numbers of rows, which it keeps in registers.
const row_counts = [2, 3, 4, 5, 6, 8]

const max_width = 8 * row_size

// Rows only pay with this many lookups, and if at least one stride in `max_sparseness` isn't 0.
const min_lookups = 8
const max_sparseness = 16

// The stride is the place value of the cell's digit in the lookup's index.
type Link { lookup: u32, stride: u32 }

// How far a cell's state rises. A fall is held in two's complement, as are the sums that use it.
internal data Shift { cell: Int, rise: u32 }

internal inline fn Shift.new(cell: Int, from: u8, to: u8) -> Shift {
  Shift { cell, rise: u32(to) -% u32(from) }
}

// A position that only proofs can see. Its states are as wide as a rise, so any shift applies to
// it.
internal type Tracked = ProofOnly<List<u32>>

internal spec fn Shift.applied_to(self, cells: [u32]) -> [u32] {
  before = cells.get(@cell) else return cells
  cells.with_item_at(@cell, before +% @rise)
}

internal type Wiring {
  internal readonly lookup_count: Size,
  summed_count: Size,  // The lookups, and the padding that `score` reads with them.
  // Each lookup's index when every cell is 0, and then some padding, which stays 0.
  internal readonly empty_indexes: List<u32>,
  links: List<List<Link>>,  // By cell.
  row_count: Size,          // For each cell. It's 0 if there are only links.
  rows: List<[u32; row_size]>,
  lookups: ProofOnly<List<Lookup>>,
} where links.all(own => own.all(link => link.lookup < empty_indexes.size))
  claim @lookups.size == @lookup_count <= @summed_count <= @empty_indexes.size
  claim @summed_count % batch_size == 0 and @summed_count < @lookup_count + batch_size
  claim every number, index in @empty_indexes { index == start_of(@lookups, number) }

  // The links and the rows hold the same strides, which are the right ones.
  claim every cell, own in @links { are_links(own, @lookups, cell) }
  claim if @row_count > 0 {
    @empty_indexes.size == @row_count * row_size <= max_width
      and are_rows(@rows, @row_count, @lookups, @links.size)
  }

// Says that its first lookups are the layout's placements.
internal spec fn Wiring.scores(self, layout: Layout, cell_count: Int) -> Bool {
  @links.size == cell_count
    and 0 <= layout.lookup_count() <= @lookup_count
    and identical(@lookups[..layout.lookup_count()], lookups_of(layout.tables))
}

// Says that it has a lookup for each placement in each order, and no others.
internal spec fn Wiring.trains(self, layout: Layout) -> Bool { are_all_twins(@lookups, layout) }

// Says that these start with the indexes of this position.
internal spec fn Wiring.holds(self, indexes: [u32], cells: [u32]) -> Bool {
  cells.size == @links.size
    and indexes.size >= @width()
    and indexes[..@width()] == @indexes_of(cells)
}

internal spec fn Wiring.indexes_of(self, cells: [u32]) -> [u32] {
  opaque

  claim result.size == @width()
  claim every number, index in result { index == index_in(@lookups, number, cells) }

  range_list(0, @width()).map(number => index_in(@lookups, number, cells))
}

// Returns the sum of the weights that its lookups read in this position.
internal spec fn Wiring.sum_for(self, weights: [i16], cells: [u32]) -> Int {
  sum_at(weights, @indexes_of(cells)[..@lookup_count])
}

internal spec fn Wiring.shifted(self, indexes: [u32], shift: Shift) -> [u32] {
  opaque

  claim result.size == indexes.size
  claim every number, index in result { index == moved(indexes[number], @lookups, number, shift) }

  range_list(0, indexes.size).map(number => moved(indexes[number], @lookups, number, shift))
}

internal spec fn Wiring.cell_count(self) -> Int { @links.size }

// Has a lookup for each placement, which are the ones that add up to a score.
internal fn Wiring.for_scoring(layout: Layout, cell_count: Size) -> Wiring {
  claim result.scores(layout, cell_count) and result.lookup_count == layout.lookup_count()

  Wiring.new(scored_lookups(layout), cell_count)
}

// Has the same lookups first, and then one for each of their twins, which training has to move too.
internal fn Wiring.for_training(layout: Layout, cell_count: Size) -> Wiring {
  claim result.scores(layout, cell_count) and result.trains(layout)

  var lookups = scored_lookups(layout)
  lookups.append(twin_lookups(layout))
  spec needed = lookups

  // A nudge works in whole batches, and moves a weight that's listed twice only once.
  while lookups.size % batch_size != 0 { lookups.push(lookups[0]) }

  proof twins_are_complete(layout, needed[layout.lookup_count()..], lookups)
  Wiring.new(lookups, cell_count)
}

fn twin_lookups(layout: Layout) -> List<Lookup> {
  claim identical(result, twins_of(layout.tables))

  layout.tables.flat_map(table => table.placements.flat_map(placement => {
    table.orders[1..].map(order => Lookup { table, cells: reordered(placement, order) })
  }))
}

fn reordered(placement: [Int], order: [Int]) -> List<Int> {
  claim result == pick(placement, order)

  order.map(at => placement[at])
}

type Lookup { table: read Table, cells: List<Int> }

spec fn Lookup.is_valid(self) -> Bool {
  @cells.size == @table.placements[0].size and has_no_repeats(@cells)
}

fn scored_lookups(layout: Layout) -> List<Lookup> {
  claim identical(result, lookups_of(layout.tables)) and result.size == layout.lookup_count()
  claim every lookup in result { lookup.is_valid() }

  var lookups = List<Lookup>()
  for table in layout.tables {
    lookups.append(table.placements.map(cells => Lookup { table, cells }))
  }

  lookups
}

fn Wiring.new(lookups: [Lookup], cell_count: Size) -> Wiring {
  proved require every lookup in lookups { lookup.is_valid() }
  claim identical(result.lookups, lookups) and result.links.size == cell_count

  links = links_for(lookups, cell_count)
  row_count = row_count_for(lookups.size, cell_count, links.sum(own => own.size))
  rows = rows_for(links, row_count, proof_only(lookups))
  var empty_indexes = lookups.map(lookup => u32(lookup.table.start))
  summed_count = lookups.size.round_up(batch_size)
  empty_indexes.grow_to(max(row_count * row_size, summed_count), 0)
  Wiring {
    lookup_count: lookups.size,
    empty_indexes,
    summed_count,
    links,
    row_count,
    rows,
    lookups: proof_only(lookups),
  }
}

fn links_for(lookups: [Lookup], cell_count: Size) -> List<List<Link>> {
  proved require every lookup in lookups { lookup.is_valid() }
  claim result.size == cell_count and every cell, own in result { are_links(own, lookups, cell) }

  var links = List.filled(cell_count, List<Link>())
  for number, lookup in lookups {
    invariant every cell, own in links { are_links_up_to(own, lookups, cell, number) }

    spec before = links
    var stride = lookup.table.size
    for at, cell in lookup.cells {
      invariant stride == Int(lookup.table.state_count).power(lookup.cells.size - at)
      invariant every other, own in links {
        if lookup.cells[..at].has(other) {
          are_links_up_to(own, lookups, other, number + 1)
        } else {
          own == before[other]
        }
      }

      stride /= lookup.table.state_count
      link = Link { lookup: u32(number), stride: u32(stride) }
      proof stride_is_place_value(lookup.cells, lookup.table.state_count, at)

      links[cell].push(link)
      prove not lookup.cells[..at].has(cell)
      proof link_is_added(before[cell], lookups, cell, link)
    }

    prove every cell, own in links { are_links_up_to(own, lookups, cell, number + 1) } by {
      if not lookup.cells.has(cell) { link_is_skipped(own, lookups, cell, number) }
    }
  }

  links
}

fn rows_for(
  links: [List<Link>],
  row_count: Size,
  lookups: ProofOnly<List<Lookup>>,
) -> List<[u32; row_size]> {
  proved require every cell, own in links { are_links(own, lookups, cell) }
  proved require row_count == 0 or lookups.size <= row_count * row_size
  claim are_rows(result, row_count, lookups, links.size)

  var rows = List<[u32; row_size]>()
  if row_count == 0 { return rows }
  for cell, own in links {
    var strides = List.filled(row_count, [u32(0); row_size])
    for at, Link { lookup, stride } in own {
      invariant every row in 0..row_count {
        every k in 0..row_size {
          number = row * row_size + k
          strides[row][k]
            == if number < passed(own, at) { stride_in(lookups, number, cell) } else { 0 }
        }
      }

      strides[lookup / row_size][lookup % row_size] = stride
    }

    rows.extend(strides)
  }

  rows
}

fn row_count_for(lookup_count: Size, cell_count: Size, link_count: Int) -> Size {
  claim result == 0 or lookup_count <= result * row_size <= max_width

  if lookup_count < min_lookups or link_count * max_sparseness / lookup_count < cell_count {
    return 0
  }

  row_counts.first_where(count => count * row_size >= lookup_count) else 0
}

internal inline fn Wiring.has_rows(self) -> Bool { @row_count > 0 }

// Returns how many items a position's indexes take, with their padding.
internal inline fn Wiring.width(self) -> Size { @empty_indexes.size }

// Changes the indexes of the position with every cell 0 into those of this one.
internal inline fn Wiring.shift_from_empty(self, edit indexes: [u32], cells: [u8]) {
  proved require cells.size == @cell_count(), indexes.size >= @width()
  claim every number, start in @empty_indexes {
    indexes[number] -% (old indexes)[number] == @indexes_of(cells)[number] -% start
  }

  claim if (old indexes)[..@width()] == @empty_indexes { @holds(indexes, cells) }

  var tracked: Tracked = proof_only(cells.map(_ => u32(0)))
  proof zeros_have_empty_indexes(self, tracked)
  @shift_all(
    edit indexes,
    from: 0,
    to: 0,
    cell_count: cells.size,
    count: cells.size,
    edit tracked,
    cell => {
      invariant tracked.size == cells.size and every other, state in tracked {
        state == if other < cell { cells[other] } else { 0 }
      }

      Shift.new(cell, 0, cells[cell])
    },
  )

  prove tracked == cells
}

// Makes a move on `cells`, whose indexes start at `from`, and stores the new ones at `to`. Before
// each change it calls `on_change`, with that change's place in the move and the cells so far. Call
// it from a `simd fn`.
internal inline fn Wiring.shift_by_move<E>(
  self,
  edit indexes: [u32],
  from: Size,
  to: Size,
  edit cells: [u8],
  move: [Change],
  on_change: fn(Int, [u8]) fails E,
) fails E {
  proved require cells.size == @cell_count()
  proved require from + @width() <= indexes.size and to + @width() <= indexes.size
  claim is_same_outside(indexes, old indexes, to, to + @width())
  claim if succeeds { cells == position_after(old cells, move) }
  claim if succeeds and @holds((old indexes)[from..], old cells) { @holds(indexes[to..], cells) }

  var tracked: Tracked = proof_only(cells)
  @shift_all(edit indexes, from, to, cell_count: cells.size, count: move.size, edit tracked, at => {
    invariant tracked == cells and cells == position_after(old cells, move[..at])

    on_change(at, cells)
    proof one_more_change(old cells, move, at)
    Change { cell, state } = move[at]
    Shift.new(cell, replace(edit cells[cell], state), state)
  })
}

// Takes the indexes that start at `from`, and stores them at `to` after `count` shifts. It asks for
// each shift once, in order. Call it from a `simd fn`. The caller passes its own `cell_count`, so
// that one test of a cell serves both.
//
// `tracked` is only for proofs. It's the position that the shifts so far have led to.
internal inline fn Wiring.shift_all<E>(
  self,
  edit indexes: [u32],
  from: Size,
  to: Size,
  cell_count: Size,
  count: Size,
  edit tracked: Tracked,
  shift_at: fn(Int) -> Shift fails E,
) fails E {
  proved require cell_count == @cell_count() == tracked.size
  proved require from + @width() <= indexes.size and to + @width() <= indexes.size
  claim if succeeds {
    @moves_with((old indexes)[from..], indexes[to..], old tracked, tracked)
  }

  claim is_same_outside(indexes, old indexes, to, to + @width())
  claim if succeeds and @holds((old indexes)[from..], old tracked) {
    @holds(indexes[to..], tracked)
  }

  match @row_count {
    2 => @shift_rows<2, E>(edit indexes, from, to, cell_count, count, edit tracked, shift_at)
    3 => @shift_rows<3, E>(edit indexes, from, to, cell_count, count, edit tracked, shift_at)
    4 => @shift_rows<4, E>(edit indexes, from, to, cell_count, count, edit tracked, shift_at)
    5 => @shift_rows<5, E>(edit indexes, from, to, cell_count, count, edit tracked, shift_at)
    6 => @shift_rows<6, E>(edit indexes, from, to, cell_count, count, edit tracked, shift_at)
    8 => @shift_rows<8, E>(edit indexes, from, to, cell_count, count, edit tracked, shift_at)
    else => {
      if from != to { indexes.copy_items(from, to, @width()) }
      for at in 0..count {
        invariant is_same_outside(indexes, old indexes, to, to + @width())
        invariant @moves_with((old indexes)[from..], indexes[to..], old tracked, tracked)

        shift = shift_at(at)
        @shift(edit indexes[to..], shift)
        proof indexes_move(self, tracked, shift)
        tracked = proof_only(shift.applied_to(tracked))
      }
    }
  }
}

inline fn Wiring.shift_rows<n, E>(
  self,
  edit indexes: [u32],
  from: Size,
  to: Size,
  cell_count: Size,
  count: Size,
  edit tracked: Tracked,
  shift_at: fn(Int) -> Shift fails E,
) fails E {
  proved require cell_count == @cell_count() == tracked.size
  proved require from + @width() <= indexes.size and to + @width() <= indexes.size
  claim if succeeds {
    @moves_with((old indexes)[from..], indexes[to..], old tracked, tracked)
  }

  claim is_same_outside(indexes, old indexes, to, to + @width())
  proved require n == @row_count > 0

  var sums = load_rows<n>(indexes[from..from + n * row_size])

  rows = @rows[..cell_count * n]
  for at in 0..count {
    invariant tracked.size == cell_count
    invariant @moves_with((old indexes)[from..], flattened(sums), old tracked, tracked)

    shift = shift_at(at)
    strides = rows[shift.cell * n..shift.cell * n + n]
    prove 0 <= shift.cell < cell_count
    prove has_rows_of(@rows, n, @lookups, shift.cell)
    prove are_strides(strides, @lookups, shift.cell)
    spec earlier = sums
    add_rows(edit sums, strides, shift.rise)
    proof rows_shift(self, earlier, sums, strides, shift)
    proof indexes_move(self, tracked, shift)
    tracked = proof_only(shift.applied_to(tracked))
  }

  store_rows(sums, edit indexes[to..to + n * row_size])
}

inline fn load_rows<n>(indexes: [u32]) -> [[u32; row_size]; n] {
  require indexes.size == n * row_size
  claim flattened(result) == indexes

  var sums = [[u32(0); row_size]; n]
  for row in 0..n {
    for k in 0..row_size { sums[row][k] = indexes[row * row_size + k] }
  }

  sums
}

inline fn add_rows<n>(edit sums: [[u32; row_size]; n], strides: [[u32; row_size]], rise: u32) {
  require strides.size == n
  claim are_added(old sums, sums, strides, rise)

  for row in 0..n {
    for k in 0..row_size { sums[row][k] +%= rise *% strides[row][k] }
  }
}

inline fn store_rows<n>(sums: [[u32; row_size]; n], edit indexes: [u32]) {
  require indexes.size == n * row_size
  claim indexes == flattened(sums)

  for row in 0..n {
    for k in 0..row_size { indexes[row * row_size + k] = sums[row][k] }
  }
}

// Updates the indexes for one cell.
internal inline fn Wiring.shift(self, edit indexes: [u32], shift: Shift) {
  require indexes.size >= @empty_indexes.size
  claim 0 <= shift.cell < @cell_count() and indexes == @shifted(old indexes, shift)

  for at, link in @links[shift.cell] {
    invariant is_moved_up_to(indexes, old indexes, @lookups, shift, passed(@links[shift.cell], at))

    indexes[link.lookup] +%= shift.rise *% link.stride
  }
}

// Returns how much the score would rise by that change, and leaves the indexes alone.
internal inline fn Wiring.gain(self, indexes: [u32], weights: [i16], shift: Shift) -> Int {
  require indexes.size >= @empty_indexes.size

  claim result == gain_up_to(weights, indexes, @shifted(indexes, shift), @lookup_count)

  var gain = 0
  for at, link in @links[shift.cell] {
    invariant gain
      == gain_up_to(weights, indexes, @shifted(indexes, shift), passed(@links[shift.cell], at))

    proof link_gains(self, weights, indexes, shift, at)
    index = indexes[link.lookup]
    gain += Int(weights[index +% shift.rise *% link.stride]) - weights[index]
  }

  proof rest_gains_nothing(self, weights, indexes, shift)

  gain
}

// Does the work of both `shift` and `gain`, in one pass.
internal inline fn Wiring.shift_with_gain(
  self,
  edit indexes: [u32],
  weights: [i16],
  shift: Shift,
) -> Int {
  require indexes.size >= @empty_indexes.size

  claim indexes == @shifted(old indexes, shift)
  claim result == gain_up_to(weights, old indexes, indexes, @lookup_count)

  var gain = 0
  for at, link in @links[shift.cell] {
    spec done = passed(@links[shift.cell], at)

    invariant done <= @lookup_count and is_moved_up_to(indexes, old indexes, @lookups, shift, done)
    invariant gain == gain_up_to(weights, old indexes, @shifted(old indexes, shift), done)

    proof link_gains(self, weights, old indexes, shift, at)
    before = indexes[link.lookup]
    after = before +% shift.rise *% link.stride
    indexes[link.lookup] = after
    gain += Int(weights[after]) - weights[before]
  }

  proof rest_gains_nothing(self, weights, old indexes, shift)

  gain
}

// Returns the score of the position that has these indexes. It reads some of the padding too, to
// save a loop for the last few, and then takes that off again.
internal inline fn Wiring.score(self, indexes: [u32], weights: [i16], cells: Tracked) -> Int {
  proved require @holds(indexes, cells)
  claim result == @sum_for(weights, cells)

  used = indexes[..@summed_count]
  var total = 0, at: Size = 0
  while at + batch_size <= used.size {
    invariant at % batch_size == 0 and at <= used.size and total == sum_at(weights, used[..at])

    var part = 0
    for k in 0..batch_size {
      invariant total + part == sum_at(weights, used[..at + k])

      part += weights[used[at + k]]
    }

    total += part
    at += batch_size
  }

  proof padding_adds(self, weights, cells, @summed_count)
  total - (@summed_count - @lookup_count) * (weights.first() else 0)
}

internal simd fn Wiring.fresh_score(self, cells: [u8], weights: [i16]) -> Int {
  require @has_rows()
  proved require cells.size == @cell_count()
  claim result == @sum_for(weights, cells)

  var indexes = [u32(0); max_width]
  @shift_from_empty(edit indexes, cells)
  for at, start in @empty_indexes { indexes[at] +%= start }

  @score(indexes, weights, proof_only(cells))
}

// Starts to fetch these weights from memory.
internal inline fn prefetch(weights: [i16], indexes: [u32]) {
  if weights.size <= cached_weights { return }
  for index in indexes { weights.prefetch(index) }
}
