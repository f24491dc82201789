// The inner loops. Each lookup keeps the index of the weight that it reads, and each cell lists the
// lookups that include it, so changing a cell takes one multiply and one add for each of those.

import ./layout { Layout, Table }

// The stride is the place value of the cell's digit in the lookup's index.
type Link { lookup: u32, stride: u32 }

internal type Wiring {
  empty_indexes: List<u32>,  // Each lookup's index when every cell is 0.
  links: List<List<Link>>,   // By cell.
}

// Has a lookup for each placement, which are the ones that add up to a score.
internal fn Wiring.for_scoring(layout: Layout, cell_count: Size) -> Wiring {
  var wiring = Wiring { empty_indexes: [], links: List.filled(cell_count, List<Link>()) }
  for table in layout.tables {
    for placement in table.placements { wiring.add(table, placement) }
  }

  wiring
}

// Has the same lookups first, and then one for each of their twins, which training has to move too.
internal fn Wiring.for_training(layout: Layout, cell_count: Size) -> Wiring {
  var wiring = Wiring.for_scoring(layout, cell_count)
  for table in layout.tables {
    for placement in table.placements {
      for order in table.orders[1..] { wiring.add(table, order.map(at => placement[at])) }
    }
  }

  wiring
}

fn Wiring.add(edit self, table: Table, cells: [Int]) {
  lookup = u32(@empty_indexes.size)
  @empty_indexes.push(u32(table.start))
  var stride = table.size
  for cell in cells {
    stride /= table.state_count
    @links[cell].push(Link { lookup, stride: u32(stride) })
  }
}

internal fn Wiring.lookup_count(self) -> Size { @empty_indexes.size }

internal fn Wiring.indexes(self, cells: [u8]) -> List<u32> {
  var indexes = copy @empty_indexes
  for cell, state in cells { @shift(edit indexes, cell, 0, state) }
  indexes
}

// Updates the indexes for a cell that changes from one state to another.
internal inline fn Wiring.shift(self, edit indexes: [u32], cell: Int, from: u8, to: u8) {
  for link in @links[cell] {
    indexes[link.lookup] = link.shifted(indexes[link.lookup], from, to)
  }
}

// Returns how much the score would rise by that change, and leaves the indexes alone.
internal inline fn Wiring.gain(
  self,
  indexes: [u32],
  weights: [i16],
  cell: Int,
  from: u8,
  to: u8,
) -> Int {
  var gain = 0
  for link in @links[cell] {
    index = indexes[link.lookup]
    gain += Int(weights[link.shifted(index, from, to)]) - weights[index]
  }

  gain
}

// Does the work of both `shift` and `gain`, in one pass.
internal inline fn Wiring.shift_with_gain(
  self,
  edit indexes: [u32],
  weights: [i16],
  cell: Int,
  from: u8,
  to: u8,
) -> Int {
  var gain = 0
  for link in @links[cell] {
    before = indexes[link.lookup]
    after = link.shifted(before, from, to)
    indexes[link.lookup] = after
    gain += Int(weights[after]) - weights[before]
  }

  gain
}

// A lower state makes the difference negative, which these u32s hold in two's complement.
inline fn Link.shifted(self, index: u32, from: u8, to: u8) -> u32 {
  index +% (u32(to) -% u32(from)) *% @stride
}
