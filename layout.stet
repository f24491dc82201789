// Works out where each group lies on the board, and where its weights are kept.
//
// A group's mirror images are its *placements*, and they all read the group's one table. A mirror
// can also take a group onto its own cells in another order, as it does with a whole row. That
// isn't another placement. Instead the table keeps a pattern and its reordered *twins* at the same
// weight, so a score needs only one lookup there, and mirror images still agree.

import ./patterns { packed, pick, weight_at }
import ./shape { Shape, StateCount }

// A weight's index is a u32.
const max_weights = 1 << 32

// The numbers are positions in the list of groups.
pub type GroupError = outside_board(Int) | repeated_cell(Int) | too_many_weights

GroupError is Shown {
  fn text(self) -> Text {
    match self {
      :outside_board(group) => "group {group} names a cell that isn't on the board"
      :repeated_cell(group) => "group {group} names a cell twice"
      :too_many_weights => "the tables would hold more than 2^32 weights"
    }
  }
}

internal data Table {
  start: Size,  // The index of its first weight.
  size: Size,
  state_count: StateCount,
  placements: List<List<Int>>,  // The first is the group as the caller gave it.
  orders: List<List<Int>>,  // How mirrors reorder the group's own cells. The first is unchanged.
}

internal data Layout { tables: List<Table>, weight_count: Size }

// The fresh sum, as claims know it. It shares no code with the scores that they compare it to.
internal spec fn Layout.fresh_sum(self, weights: [i16], cells: [Int]) -> Int {
  @tables.sum(table => table.fresh_sum(weights, cells))
}

internal spec fn Table.fresh_sum(self, weights: [i16], cells: [Int]) -> Int {
  @placements.sum(placement => weight_at(weights, @index_of(pick(cells, placement))))
}

internal spec fn Table.index_of(self, pattern: [Int]) -> Int {
  @start + packed(pattern, @state_count)
}

internal fn Layout.new(shape: Shape, groups: [List<Int>]) -> Layout fails GroupError {
  var tables = List<Table>(), weight_count: Size = 0
  for index, group in groups {
    if group.any(cell => not 0 <= cell < shape.cell_count) { fail :outside_board(index) }
    if Set.of(group).size < group.size { fail :repeated_cell(index) }
    size = Int(shape.state_count).checked_pow(group.size) else fail :too_many_weights
    if size > max_weights - weight_count { fail :too_many_weights }

    tables.push(Table.new(shape, group, weight_count, size))
    weight_count += size
  }

  Layout { tables, weight_count }
}

fn Table.new(shape: Shape, group: [Int], start: Size, size: Size) -> Table {
  own_cells = group.sorted()
  var placements = List<List<Int>>(), covered = Set<List<Int>>(), orders = List<List<Int>>()
  for mirror in shape.mirrors {
    image = group.map(cell => mirror[cell])
    cells = image.sorted()
    if cells == own_cells {
      orders.push_unique(image.map(cell => group.find(cell) else panic("they have the same cells")))
    }

    if not covered.has(cells) {
      covered.add(cells)
      placements.push(image)
    }
  }

  Table { start, size, state_count: shape.state_count, placements, orders }
}

// Returns the index of the weight for the states at these positions. They're packed as the digits
// of a number, with the highest first.
internal fn Table.index(self, states: [u8], positions: [Int]) -> Int {
  claim result == @index_of(pick(states, positions))

  var offset = 0
  for at, position in positions {
    invariant offset == packed(pick(states, positions)[..at], @state_count)

    offset = offset * @state_count + states[position]
  }

  @start + offset
}

internal fn Table.is_pattern(self, pattern: [u8]) -> Bool {
  pattern.size == @placements[0].size and pattern.all(state => state < @state_count)
}

// Returns what this table adds to a position's score.
internal fn Table.score(self, weights: [i16], cells: [u8]) -> Int {
  claim result == @fresh_sum(weights, cells)

  var total = 0
  for placement in @placements { total += weights[@index(cells, placement)] }
  total
}

// It's enough to check the weights that aren't 0, since being twins goes both ways.
internal fn Table.has_equal_twins(self, weights: [i16]) -> Bool {
  own = weights[@start..@start + @size]
  for order in @orders[1..] {
    // Each half of a pattern's digits adds its own part to the twin's index.
    half = order.size / 2
    lows = @twin_offsets(order, half, order.size)
    for block, high in @twin_offsets(order, 0, half) {
      run = own.chunk(block, lows.size)
      if run.all(weight => weight == 0) { continue }
      for at, weight in run {
        if weight != 0 and own[high + lows[at]] != weight { return false }
      }
    }
  }

  true
}

// For each value of a pattern's digits from `first` up to `end`, returns what they add to the index
// of its twin in this order.
fn Table.twin_offsets(self, order: [Int], first: Int, end: Int) -> List<Int> {
  var offsets: List<Int> = [0]
  for digit in first..end {
    place = order.find(digit) else panic("an order has every digit")
    stride = Int(@state_count).pow(order.size - 1 - place)
    offsets =
      offsets.flat_map(offset => List.filled_by(@state_count, state => offset + state * stride))
  }

  offsets
}
