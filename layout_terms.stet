// The terms in which claims speak of a layout. None of this is compiled, and the code that the
// claims check doesn't share any of it.

part of layout

internal spec fn Layout.suits(self, shape: Shape) -> Bool {
  every table in @tables { table.suits(shape) }
}

// Says that the table has a placement on each set of cells that a mirror takes its group to, just
// once, and an order for each way that one takes the group onto itself.
internal spec fn Table.suits(self, shape: Shape) -> Bool {
  opaque
  group = @placements[0]
  @state_count == shape.state_count
    and are_places(group, shape.cell_count)
    and are_placements(@placements, group, shape.mirrors)
    and are_orders(@orders, group, shape.mirrors)
}

spec fn are_placements(placements: [List<Int>], group: [Int], mirrors: [List<Int>]) -> Bool {
  (every placement in placements { is_mirrored(placement, group, mirrors) })
    and (every mirror in mirrors { is_covered(pick(mirror, group), placements) })
    and every j in 0..placements.size {
      every i in 0..j { not is_permutation(placements[i], placements[j]) }
    }
}

spec fn are_orders(orders: [List<Int>], group: [Int], mirrors: [List<Int>]) -> Bool {
  (every order in orders { is_order(order, group, mirrors) }) and every mirror in mirrors {
    if is_permutation(pick(mirror, group), group) {
      is_reordered(pick(mirror, group), group, orders)
    }
  }
}

spec fn is_order(order: [Int], group: [Int], mirrors: [List<Int>]) -> Bool {
  all_below(order, group.size)
    and is_permutation(pick(group, order), group)
    and is_mirrored(pick(group, order), group, mirrors)
}

spec fn is_mirrored(cells: [Int], group: [Int], mirrors: [List<Int>]) -> Bool {
  any mirror in mirrors { cells == pick(mirror, group) }
}

spec fn is_reordered(cells: [Int], group: [Int], orders: [List<Int>]) -> Bool {
  any order in orders { cells == pick(group, order) }
}

spec fn is_covered(cells: [Int], placements: [List<Int>]) -> Bool {
  any placement in placements { is_permutation(cells, placement) }
}

internal spec fn Table.accepts(self, pattern: [Int]) -> Bool {
  pattern.size == @placements[0].size and all_below(pattern, @state_count)
}

// Returns where a pattern's weight is, among all of a network's.
internal spec fn Table.index_of(self, pattern: [Int]) -> Int {
  @start + packed(pattern, @state_count)
}

// Returns this table's part of a network's weights, which the terms below call `own`.
internal spec fn Table.part_of(self, weights: [i16]) -> [i16] {
  weights[min(@start, weights.size)..min(@start + @size, weights.size)]
}

internal spec fn Table.weight_for(self, own: [i16], pattern: [Int]) -> Int {
  weight_at(own, packed(pattern, @state_count))
}

// The fresh sum, as claims know it. It shares no code with the scores that they compare it to.
internal spec fn Layout.fresh_sum(self, weights: [i16], cells: [Int]) -> Int {
  @tables.sum(table => table.fresh_sum(table.part_of(weights), cells))
}

internal spec fn Table.fresh_sum(self, own: [i16], cells: [Int]) -> Int {
  @placements.sum(placement => @weight_for(own, pick(cells, placement)))
}

internal spec fn Layout.lookup_count(self) -> Int {
  claim result >= 0

  @tables.sum(table => table.placements.size)
}

// Says that the position reads this weight, or one of its twins.
internal spec fn Layout.reaches(self, cells: [Int], index: Int) -> Bool {
  any table in @tables { table.reaches(cells, index) }
}

internal spec fn Table.reaches(self, cells: [Int], index: Int) -> Bool {
  any placement in @placements { @is_twin(pick(cells, placement), index) }
}

// Says that this is the weight for the pattern in one of the table's orders.
internal spec fn Table.is_twin(self, pattern: [Int], index: Int) -> Bool {
  any order in @orders { index == @index_of(pick(pattern, order)) }
}

internal spec fn Layout.are_twins_equal(self, weights: [i16]) -> Bool {
  every table in @tables { table.are_twins_equal(table.part_of(weights)) }
}

// Says that each pattern has the same weight in each of the table's orders.
internal spec fn Table.are_twins_equal(self, own: [i16]) -> Bool {
  opaque
  every pattern: Pattern {
    every order in @orders {
      if @accepts(pattern.states) {
        @weight_for(own, pick(pattern.states, order)) == @weight_for(own, pattern.states)
      }
    }
  }
}

spec data Pattern { states: List<Int> }
