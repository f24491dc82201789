// Why a table's placements and orders are the right ones.

part of layout

proof fn first_mirror_moves_nothing(group: [Int], shape: Shape) {
  require are_places(group, shape.cell_count)
  claim shape.mirrors.size > 0 and pick(shape.mirrors[0], group) == group
}

proof fn sort_alike(a: [Int], b: [Int]) { claim (a.sorted() == b.sorted()) == is_permutation(a, b) }

proof fn places_one_more(
  placements: [List<Int>],
  group: [Int],
  mirrors: [List<Int>],
  mirror: [Int],
) {
  require are_placements(placements, group, mirrors)
  claim if is_covered(pick(mirror, group), placements) {
    are_placements(placements, group, mirrors + [mirror])
  } else {
    are_placements(placements + [pick(mirror, group)], group, mirrors + [mirror])
  }
}

proof fn placements_are_places(placements: [List<Int>], group: [Int], shape: Shape) {
  require are_places(group, shape.cell_count), are_placements(placements, group, shape.mirrors)
  claim every placement in placements {
    placement.size == group.size and are_places(placement, shape.cell_count)
  }
}

// Returns a mirror that takes the group to these cells.
spec fn mirror_to(cells: [Int], group: [Int], mirrors: [List<Int>]) -> [Int] {
  opaque

  claim if is_mirrored(cells, group, mirrors) {
    is_listed(mirrors, result) and cells == pick(result, group)
  }

  mirrors.first_where(mirror => cells == pick(mirror, group)) else []
}

proof fn order_rearranges(order: [Int], group: [Int], mirrors: [List<Int>]) {
  require has_no_repeats(group), is_order(order, group, mirrors)
  claim is_rearrangement(order, group.size)
}

proof fn two_orders_combine(orders: [List<Int>], group: [Int], shape: Shape, a: [Int], b: [Int]) {
  require are_places(group, shape.cell_count), are_orders(orders, group, shape.mirrors)
  require is_order(a, group, shape.mirrors), is_order(b, group, shape.mirrors)
  claim is_listed(orders, pick(a, b))

  first = mirror_to(pick(group, a), group, shape.mirrors)
  second = mirror_to(pick(group, b), group, shape.mirrors)
  combine(shape.mirrors, shape.cell_count, first, second)
  both = pick(pick(first, second), group)
  picks_combine(first, second, group)
  prove both == pick(group, pick(a, b))
  picks_permute(first, pick(group, b), group)
  permutation_transitive(both, pick(group, a), group)
  prove is_reordered(both, group, orders)
  prove every order in orders {
    if both == pick(group, order) { order == pick(a, b) }
  } by {
    picks_cancel(group, order, pick(a, b))
  }
}

proof fn orders_combine(orders: [List<Int>], group: [Int], shape: Shape) {
  require are_places(group, shape.cell_count), are_orders(orders, group, shape.mirrors)
  require orders.size > 0,
    orders[0] == range_list(0, group.size),
    orders.all_distinct(order => order)
  claim are_all_combinations(orders, group.size)

  prove every order in orders { is_rearrangement(order, group.size) } by {
    order_rearranges(order, group, shape.mirrors)
  }

  prove every a in orders {
    every b in orders { is_listed(orders, pick(a, b)) }
  } by {
    two_orders_combine(orders, group, shape, a, b)
  }

  inverses_follow(orders, group.size)
}

internal proof fn index_is_inside(table: Table, pattern: [Int]) {
  require table.accepts(pattern)
  claim table.start <= table.index_of(pattern) < table.end()

  packed_fits(pattern, table.state_count)
}

internal proof fn part_has_weight(table: Table, weights: [i16], pattern: [Int]) {
  require table.accepts(pattern)
  claim table.weight_for(table.part_of(weights), pattern)
    == weight_at(weights, table.index_of(pattern))

  index_is_inside(table, pattern)
}

internal proof fn reads_pattern(table: Table, shape: Shape, cells: [u8], places: [Int]) {
  require table.suits(shape), shape.fits(cells), places.size == table.placements[0].size
  claim table.accepts(pick(cells, places))
}

internal proof fn first_order_keeps_all(table: Table, items: [Int]) {
  require items.size == table.placements[0].size
  claim pick(items, table.orders[0]) == items
}

spec fn Table.can_read(self, states: [u8], places: [Int]) -> Bool {
  all_below(places, states.size) and @accepts(pick(states, places))
}

proof fn placements_can_be_read(table: Table, shape: Shape, cells: [u8]) {
  require table.suits(shape), shape.fits(cells)
  claim every placement in table.placements { table.can_read(cells, placement) } by {
    placements_are_places(table.placements, table.placements[0], shape)
  }
}

proof fn index_grows(table: Table, pattern: [Int], at: Int) {
  require table.accepts(pattern), 0 <= at < pattern.size
  claim 0 <= packed(pattern[..at], table.state_count)
    and packed(pattern[..at + 1], table.state_count) < table.size

  packed_fits(pattern[..at], table.state_count)
  power_grows_with_exponent(table.state_count, at + 1, pattern.size)
}
