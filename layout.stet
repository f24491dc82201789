// Works out where each group lies on the board, and where its weights are kept.
//
// A group's mirror images are its *placements*, and they all read the group's one table. A mirror
// can also take a group onto its own cells in another order, as it does with a whole row. That
// isn't another placement. Instead the table keeps a pattern and its reordered *twins* at the same
// weight, so a score needs only one lookup there, and mirror images still agree.

part proofs/layout, proofs/twins, proofs/mirrors

import ./patterns {
  all_below, are_all_combinations, are_places, combine, digits_of, has_no_repeats, inverse,
  inverse_undoes, inverses_follow, is_listed, is_rearrangement, packed, packed_fits,
  packed_is_unique, packed_moves, packed_splits, pick, picks_cancel, picks_combine, picks_permute,
  rearranging_keeps_sum, stride_is_place_value, stride_of, weight_at, within_limits,
  zeros_pack_to_zero,
}
import ./shape { Shape, StateCount, are_combinations_of, combinations_of }

// A weight's index is a u32.
const max_weights = 1 << 32

// The numbers are positions in the list of groups.
pub type GroupError = outside_board(Int) | repeated_cell(Int) | too_many_weights

GroupError is Shown {
  fn text(self) -> Text {
    match self {
      :outside_board(group) => "group {group} names a cell that isn't on the board"
      :repeated_cell(group) => "group {group} names a cell twice"
      :too_many_weights => "the tables would hold more than 2^32 weights"
    }
  }
}

internal type Table {
  internal readonly start: Size,  // The index of its first weight.
  internal readonly size: Size,
  internal readonly state_count: StateCount,
  internal readonly placements: List<List<Int>>,  // The first is the group as the caller gave it.
  // How mirrors reorder the group's own cells. The first is unchanged.
  internal readonly orders: List<List<Int>>,
}
  claim @placements.size > 0 and @orders.size > 0
  claim every placement in @placements {
    placement.size == @placements[0].size and has_no_repeats(placement)
  }
  claim @size == Int(@state_count).power(@placements[0].size)
  claim are_all_combinations(@orders, @placements[0].size)

internal type Layout { internal readonly tables: List<Table>, internal readonly weight_count: Size }
  // No two tables share a weight.
  claim every j in 0..@tables.size {
    every i in 0..j { @tables[i].start + @tables[i].size <= @tables[j].start }
  }
  claim every table in @tables { table.start + table.size <= @weight_count }
  claim @weight_count <= max_weights

// Says that the table has a placement on each set of cells that a mirror takes its group to, just
// once, and an order for each way that one takes the group onto itself.
internal spec fn Table.suits(self, shape: Shape) -> Bool {
  opaque
  group = @placements[0]
  @state_count == shape.state_count
    and are_places(group, shape.cell_count)
    and are_placements(@placements, group, shape.mirrors)
    and are_orders(@orders, group, shape.mirrors)
}

spec fn are_placements(placements: [List<Int>], group: [Int], mirrors: [List<Int>]) -> Bool {
  (every placement in placements { is_mirrored(placement, group, mirrors) })
    and (every mirror in mirrors { is_covered(pick(mirror, group), placements) })
    and every j in 0..placements.size {
      every i in 0..j { not is_permutation(placements[i], placements[j]) }
    }
}

spec fn are_orders(orders: [List<Int>], group: [Int], mirrors: [List<Int>]) -> Bool {
  (every order in orders { is_order(order, group, mirrors) }) and every mirror in mirrors {
    if is_permutation(pick(mirror, group), group) {
      is_reordered(pick(mirror, group), group, orders)
    }
  }
}

spec fn is_order(order: [Int], group: [Int], mirrors: [List<Int>]) -> Bool {
  all_below(order, group.size)
    and is_permutation(pick(group, order), group)
    and is_mirrored(pick(group, order), group, mirrors)
}

spec fn is_mirrored(cells: [Int], group: [Int], mirrors: [List<Int>]) -> Bool {
  any mirror in mirrors { cells == pick(mirror, group) }
}

spec fn is_reordered(cells: [Int], group: [Int], orders: [List<Int>]) -> Bool {
  any order in orders { cells == pick(group, order) }
}

spec fn is_covered(cells: [Int], placements: [List<Int>]) -> Bool {
  any placement in placements { is_permutation(cells, placement) }
}

// The fresh sum, as claims know it. It shares no code with the scores that they compare it to.
internal spec fn Layout.fresh_sum(self, weights: [i16], cells: [Int]) -> Int {
  @tables.sum(table => table.fresh_sum(weights, cells))
}

internal spec fn Table.fresh_sum(self, weights: [i16], cells: [Int]) -> Int {
  @placements.sum(placement => @weight_for(weights, pick(cells, placement)))
}

internal spec fn Layout.lookup_count(self) -> Int {
  claim result >= 0

  @tables.sum(table => table.placements.size)
}

// Says that the position reads this weight, or one of its twins.
internal spec fn Layout.reaches(self, cells: [Int], index: Int) -> Bool {
  any table in @tables { table.reaches(cells, index) }
}

internal spec fn Table.reaches(self, cells: [Int], index: Int) -> Bool {
  any placement in @placements { @is_twin(pick(cells, placement), index) }
}

// Says that this is the weight for the pattern in one of the table's orders.
internal spec fn Table.is_twin(self, pattern: [Int], index: Int) -> Bool {
  any order in @orders { index == @index_of(pick(pattern, order)) }
}

internal spec fn Layout.are_twins_equal(self, weights: [i16]) -> Bool {
  every table in @tables { table.are_twins_equal(weights) }
}

// Says that each pattern has the same weight in each of the table's orders.
internal spec fn Table.are_twins_equal(self, weights: [i16]) -> Bool {
  opaque
  every pattern: Pattern {
    every order in @orders {
      if @accepts(pattern.states) {
        @weight_for(weights, pick(pattern.states, order)) == @weight_for(weights, pattern.states)
      }
    }
  }
}

// Says the same of a list of just this table's weights.
internal spec fn Table.is_symmetric(self, own: [i16]) -> Bool {
  opaque
  every pattern: Pattern {
    every order in @orders {
      if @accepts(pattern.states) {
        @own_weight(own, pick(pattern.states, order)) == @own_weight(own, pattern.states)
      }
    }
  }
}

spec fn Table.own_weight(self, own: [i16], pattern: [Int]) -> Int {
  weight_at(own, packed(pattern, @state_count))
}

spec data Pattern { states: List<Int> }

internal spec fn Table.weight_for(self, weights: [i16], pattern: [Int]) -> Int {
  weight_at(weights, @index_of(pattern))
}

internal spec fn Layout.suits(self, shape: Shape) -> Bool {
  every table in @tables { table.suits(shape) }
}

internal spec fn Table.index_of(self, pattern: [Int]) -> Int {
  @start + packed(pattern, @state_count)
}

internal fn Layout.new(shape: Shape, groups: [List<Int>]) -> Layout fails GroupError {
  claim if succeeds {
    result.tables.size == groups.size and every at, table in result.tables {
      table.placements[0] == groups[at] and table.suits(shape)
    }
  }

  var tables = List<Table>(), weight_count: Size = 0
  for index, group in groups {
    invariant tables.size == index and weight_count <= max_weights
    invariant every at, table in tables {
      table.placements[0] == groups[at]
        and table.suits(shape)
        and table.start + table.size <= weight_count
    }

    if group.any(cell => not 0 <= cell < shape.cell_count) { fail :outside_board(index) }
    if Set.of(group).size < group.size { fail :repeated_cell(index) }
    size = Int(shape.state_count).checked_pow(group.size) else fail :too_many_weights
    if size > max_weights - weight_count { fail :too_many_weights }

    tables.push(Table.new(shape, group, weight_count, size))
    weight_count += size
  }

  Layout { tables, weight_count }
}

fn Table.new(shape: Shape, group: [Int], start: Size, size: Size) -> Table {
  proved require are_places(group, shape.cell_count),
    size == Int(shape.state_count).power(group.size)
  claim result.start == start and result.size == size and result.placements[0] == group
  claim result.suits(shape)

  placements = placements_of(group, shape)
  orders = orders_of(group, shape)
  proof orders_combine(orders, group, shape)
  proof placements_are_places(placements, group, shape)
  table = Table { start, size, state_count: shape.state_count, placements, orders }
  table
}

fn placements_of(group: [Int], shape: Shape) -> List<List<Int>> {
  proved require are_places(group, shape.cell_count)
  claim result.size > 0 and result[0] == group and are_placements(result, group, shape.mirrors)

  var placements = List<List<Int>>(), covered = Set<List<Int>>()
  for at, mirror in shape.mirrors {
    invariant if at > 0 {
      placements.size > 0 and placements[0] == group
    } else {
      placements.size == 0
    }

    invariant are_placements(placements, group, shape.mirrors[..at])
    invariant every cells: List<Int> {
      covered.has(cells) == any placement in placements { placement.sorted() == cells }
    }

    image = group.map(cell => mirror[cell])
    cells = image.sorted()
    prove image == pick(mirror, group)
    prove every placement in placements {
      (placement.sorted() == cells) == is_permutation(image, placement)
    } by {
      sort_alike(image, placement)
    }

    prove covered.has(cells) == is_covered(image, placements)
    proof places_one_more(placements, group, shape.mirrors[..at], mirror)
    prove shape.mirrors[..at + 1] == shape.mirrors[..at] + [mirror]
    if not covered.has(cells) {
      covered.add(cells)
      placements.push(image)
    }
  }

  placements
}

fn orders_of(group: [Int], shape: Shape) -> List<List<Int>> {
  proved require are_places(group, shape.cell_count)
  claim result.size > 0
    and result[0] == range_list(0, group.size)
    and result.all_distinct(order => order)
  claim are_orders(result, group, shape.mirrors)

  proof first_mirror_moves_nothing(group, shape)
  own_cells = group.sorted()
  var orders = List<List<Int>>(), listed = Set<List<Int>>()
  for at, mirror in shape.mirrors {
    invariant if at > 0 {
      orders.size > 0 and orders[0] == range_list(0, group.size)
    } else {
      orders.size == 0
    }

    invariant every order: List<Int> { listed.has(order) == is_listed(orders, order) }
    invariant every done in 0..at {
      seen = pick(shape.mirrors[done], group)
      if is_permutation(seen, group) { is_reordered(seen, group, orders) }
    }

    image = group.map(cell => mirror[cell])
    prove image == pick(mirror, group)
    if image.sorted() == own_cells {
      order = image.map(cell => group.find(cell) else panic("they have the same cells"))
      prove all_below(order, group.size) and pick(group, order) == image
      if not listed.has(order) {
        listed.add(order)
        orders.push(order)
      }
    }
  }

  orders
}

// Returns the index of the weight for the states at these positions. They're packed as the digits
// of a number, with the highest first.
internal fn Table.index(self, states: [u8], positions: [Int]) -> Int {
  proved require @can_read(states, positions), @start + @size <= max_weights
  claim result == @index_of(pick(states, positions))
  claim never panics

  var offset = 0
  for at, position in positions {
    invariant offset == packed(pick(states, positions)[..at], @state_count)

    proof index_grows(self, pick(states, positions), at)
    offset = offset * @state_count + states[position]
  }

  @start + offset
}

internal fn Table.is_pattern(self, pattern: [u8]) -> Bool {
  pattern.size == @placements[0].size and pattern.all(state => state < @state_count)
}

// Scores a position one table at a time, without the wiring.
internal fn Layout.score(self, weights: [i16], cells: [u8], shape: ProofOnly<Shape>) -> Int {
  proved require @suits(shape),
    shape.fits(cells),
    weights.size == @weight_count,
    @lookup_count() <= 1 << 48
  claim result == @fresh_sum(weights, cells)
  claim never panics

  var total = 0
  for at, table in @tables {
    spec count = @tables[..at].sum(done => done.placements.size)

    invariant -32_768 * count <= total <= 32_767 * count

    proof placements_can_be_read(table, shape, cells)
    total += table.score(weights, cells)
  }

  total
}

// Returns what this table adds to a position's score.
fn Table.score(self, weights: [i16], cells: [u8]) -> Int {
  proved require every placement in @placements { @can_read(cells, placement) }
  proved require @start + @size <= weights.size <= max_weights
  claim result == @fresh_sum(weights, cells)
  claim -32_768 * @placements.size <= result <= 32_767 * @placements.size
  claim never panics

  var total = 0
  for placement in @placements {
    proof index_is_inside(self, pick(cells, placement))
    total += weights[@index(cells, placement)]
  }

  total
}

// A pass over this many weights costs about as little as working out that it isn't needed.
const small_table_size = 1024

// Looks through a list of just this table's weights, and returns the indexes of two twins that
// differ. It's enough to check the weights that aren't 0, since being twins goes both ways.
internal fn Table.find_unequal_twins(self, own: [i16]) -> (Int, Int)? {
  require own.size == @size
  claim (result is none) == @is_symmetric(own)

  // Twins that are equal in some orders are equal in their combinations, so those need no pass.
  // Each pass at least doubles what's implied, which leaves at most 12 passes for 4,096 orders.
  var checked = List<List<Int>>(), implied = Set<List<Int>>()
  for at in 1..@orders.size {
    invariant every one in checked { is_listed(@orders, one) and @keeps_nonzero(own, one) }
    invariant every one: List<Int> {
      if implied.has(one) { @keeps_nonzero(own, one) }
    }

    order = @orders[at]
    if implied.has(order) { continue }
    if @find_unequal_twins_in(own, order) is some(twins) { return twins }
    if @size <= small_table_size { continue }

    checked.push(order)
    combinations = combinations_of(checked, order.size, @orders.size) catch _ {
      panic("a table's orders include all their combinations")
    }

    proof combinations_keep_nonzero(self, own, combinations, checked, combinations.size)
    implied = Set.of(combinations)
  }

  proof nonzero_twins_are_enough(self, own)
  none
}

fn Table.find_unequal_twins_in(self, own: [i16], order: [Int]) -> (Int, Int)? {
  proved require is_listed(@orders, order), own.size == @size
  claim if result is none { @keeps_nonzero(own, order) } else { not @is_symmetric(own) }

  // Each half of a pattern's digits adds its own part to the twin's index.
  half = order.size / 2
  highs = @twin_offsets(order, 0, half)
  lows = @twin_offsets(order, half, order.size)
  for block, high in highs {
    if find_unequal_in_block(own, block, high, lows) is some(at) {
      proof unequal_pair_is_twins(self, own, order, half, highs, lows, block, at)
      return (block * lows.size + at, high + lows[at])
    }
  }

  prove every pattern: Pattern { @keeps_if_nonzero(own, order, pattern.states) } by {
    if @accepts(pattern.states) {
      block_has_pattern(self, own, order, half, highs, lows, pattern.states)
    }
  }

  none
}

inline fn find_unequal_in_block(own: [i16], block: Size, high: Int, lows: [Int]) -> Int? {
  claim if result is none { is_block_kept(own, block, high, lows) }
  claim if result is some(at) {
    0 <= at < lows.size
      and weight_at(own, block * lows.size + at) != weight_at(own, high + lows[at])
  }

  run = own.chunk(block, lows.size)
  if run.all(weight => weight == 0) { return none }
  for at, weight in run {
    if weight != 0 and own[high + lows[at]] != weight { return at }
  }

  none
}

// For each value of a pattern's digits from `first` up to `end`, returns what they add to the index
// of its twin in this order.
fn Table.twin_offsets(self, order: [Int], first: Int, end: Int) -> List<Int> {
  proved require has_no_repeats(order), 0 <= first <= end
  claim are_offsets(result, order, @state_count, first, end)

  var offsets: List<Int> = [0]
  for digit in first..end {
    place = order.find(digit) else panic("an order has every digit")
    stride = Int(@state_count).pow(order.size - 1 - place)
    proof stride_is_place_value(order, @state_count, place)
    longer = List.filled_by(offsets.size * @state_count, at => {
      offsets[at / @state_count] + at % @state_count * stride
    })

    offsets = longer
  }

  offsets
}
