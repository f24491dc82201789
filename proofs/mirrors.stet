// Why mirror images get the same score. A mirror takes each placement onto the cells of a different
// one, in one of the table's orders. So the image reads the same patterns, or their twins.

part of layout

// Returns the number of the placement that's on these cells.
spec fn Table.placement_on(self, cells: [Int]) -> Int {
  opaque

  claim if is_covered(cells, @placements) {
    0 <= result < @placements.size and is_permutation(cells, @placements[result])
  }

  @placements.find_where(placement => is_permutation(cells, placement)) else 0
}

proof fn mirror_is_undone(shape: Shape, mirror: [Int], places: [Int]) {
  require is_listed(shape.mirrors, mirror), all_below(places, shape.cell_count)

  spec back = inverse(shape.mirrors, mirror)
  claim is_listed(shape.mirrors, back) and all_below(pick(mirror, places), shape.cell_count)
  claim pick(back, pick(mirror, places)) == places and pick(mirror, pick(back, places)) == places

  inverse_undoes(shape.mirrors, shape.cell_count, mirror)
  combine(shape.mirrors, shape.cell_count, mirror, back)
}

proof fn mirrors_again(shape: Shape, group: [Int], cells: [Int], mirror: [Int]) {
  require all_below(group, shape.cell_count),
    is_mirrored(cells, group, shape.mirrors),
    is_listed(shape.mirrors, mirror)
  claim is_mirrored(pick(mirror, cells), group, shape.mirrors)
    and all_below(cells, shape.cell_count)

  first = mirror_to(cells, group, shape.mirrors)
  combine(shape.mirrors, shape.cell_count, mirror, first)
}

// Two images of a group that have the same cells differ by one of its orders.
proof fn images_differ_by_order(table: Table, shape: Shape, cells: [Int], placement: [Int]) {
  spec group = table.placements[0]

  require table.suits(shape), is_permutation(cells, placement)
  require is_mirrored(cells, group, shape.mirrors), is_mirrored(placement, group, shape.mirrors)

  claim is_reordered(cells, placement, table.orders)

  mirror = mirror_to(placement, group, shape.mirrors)
  back = inverse(shape.mirrors, mirror)
  mirror_is_undone(shape, mirror, group)
  mirrors_again(shape, group, cells, back)
  picks_permute(back, cells, placement)
  prove every order in table.orders {
    if pick(back, cells) == pick(group, order) { cells == pick(placement, order) }
  } by {
    picks_combine(mirror, group, order)
  }
}

proof fn placement_is_mirrored(
  table: Table,
  shape: Shape,
  own: [i16],
  cells: [u8],
  mirror: [Int],
  at: Int,
) {
  require table.suits(shape), table.are_twins_equal(own), shape.fits(cells)
  require is_listed(shape.mirrors, mirror), 0 <= at < table.placements.size

  spec moved = pick(mirror, table.placements[at])
  claim is_covered(moved, table.placements)
  claim table.weight_for(own, pick(pick(cells, mirror), table.placements[at]))
    == table.weight_for(own, pick(cells, table.placements[table.placement_on(moved)]))

  mirrors_again(shape, table.placements[0], table.placements[at], mirror)
  other = table.placements[table.placement_on(moved)]
  images_differ_by_order(table, shape, moved, other)
  picks_combine(cells, mirror, table.placements[at])
  reads_pattern(table, shape, cells, other)
  prove every order in table.orders {
    table.weight_for(own, pick(cells, pick(other, order)))
      == table.weight_for(own, pick(cells, other))
  } by {
    // This is where the rule rests on twins being equal.
    twin_is_equal(table, own, pick(cells, other), order)
  }
}

proof fn placements_stay_apart(table: Table, shape: Shape, mirror: [Int], i: Int, j: Int) {
  require table.suits(shape), is_listed(shape.mirrors, mirror), 0 <= i < j < table.placements.size

  spec a = pick(mirror, table.placements[i])
  spec b = pick(mirror, table.placements[j])

  require is_covered(a, table.placements), is_covered(b, table.placements)

  claim table.placement_on(a) != table.placement_on(b)

  placements_are_places(table.placements, table.placements[0], shape)
  mirror_is_undone(shape, mirror, table.placements[i])
  mirror_is_undone(shape, mirror, table.placements[j])
  if table.placement_on(a) == table.placement_on(b) {
    picks_permute(inverse(shape.mirrors, mirror), a, b)
  }
}

proof fn table_is_mirrored(table: Table, shape: Shape, own: [i16], cells: [u8], mirror: [Int]) {
  require table.suits(shape),
    table.are_twins_equal(own),
    shape.fits(cells),
    is_listed(shape.mirrors, mirror)
  claim table.fresh_sum(own, pick(cells, mirror)) == table.fresh_sum(own, cells)

  parts = table.placements.map(placement => table.weight_for(own, pick(cells, placement)))
  mirrored =
    table.placements.map(placement => table.weight_for(own, pick(pick(cells, mirror), placement)))
  numbers = table.placements.map(placement => table.placement_on(pick(mirror, placement)))
  prove every at, placement in table.placements {
    is_covered(pick(mirror, placement), table.placements) and mirrored[at] == parts[numbers[at]]
  } by {
    placement_is_mirrored(table, shape, own, cells, mirror, at)
  }

  prove every j in 0..numbers.size {
    every i in 0..j { numbers[i] != numbers[j] }
  } by {
    placements_stay_apart(table, shape, mirror, i, j)
  }

  prove mirrored == pick(parts, numbers)
  rearranging_keeps_sum(parts, numbers)
}

internal proof fn layout_is_mirrored(
  layout: Layout,
  shape: Shape,
  weights: [i16],
  image: [u8],
  mirror: [Int],
) {
  require layout.suits(shape),
    layout.are_twins_equal(weights),
    shape.fits(image),
    is_listed(shape.mirrors, mirror)
  claim layout.fresh_sum(weights, pick(image, mirror)) == layout.fresh_sum(weights, image)

  prove every table in layout.tables {
    own = table.part_of(weights)
    table.fresh_sum(own, pick(image, mirror)) == table.fresh_sum(own, image)
  } by {
    table_is_mirrored(table, shape, table.part_of(weights), image, mirror)
  }
}
