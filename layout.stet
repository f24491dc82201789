// Works out where each group lies on the board, and where its weights are kept.
//
// A group's mirror images are its *placements*, and they all read the group's one table. A mirror
// can also take a group onto its own cells in another order, as it does with a whole row. That
// isn't another placement. Instead the table keeps a pattern and its reordered *twins* at the same
// weight, so a score needs only one lookup there, and mirror images still agree.

part scoring, twins, layout_terms, proofs/layout, proofs/twins, proofs/mirrors

import ./combinations { Combinations, is_found_so_far }
import ./patterns {
  all_below, are_all_combinations, are_places, combine, digits_of, has_no_repeats, inverse,
  inverse_undoes, inverses_follow, is_listed, is_rearrangement, packed, packed_fits,
  packed_is_unique, packed_moves, packed_splits, pick, picks_cancel, picks_combine, picks_permute,
  rearranging_keeps_sum, stride_is_place_value, stride_of, weight_at, within_limits,
  zeros_pack_to_zero,
}
import ./shape { Shape, StateCount }

// A weight's index is a u32.
const max_weights = 1 << 32

// The numbers are positions in the list of groups.
pub type GroupError = outside_board(Int) | repeated_cell(Int) | too_many_weights

GroupError is Shown {
  fn text(self) -> Text {
    match self {
      :outside_board(group) => "group {group} names a cell that isn't on the board"
      :repeated_cell(group) => "group {group} names a cell twice"
      :too_many_weights => "the tables would hold more than 2^32 weights"
    }
  }
}

internal type Table {
  internal readonly start: Size,  // The index of its first weight.
  internal readonly size: Size,
  internal readonly state_count: StateCount,
  internal readonly placements: List<List<Int>>,  // The first is the group as the caller gave it.
  // How mirrors reorder the group's own cells. The first is unchanged.
  internal readonly orders: List<List<Int>>,
}
  claim @placements.size > 0 and @orders.size > 0
  claim every placement in @placements {
    placement.size == @placements[0].size and has_no_repeats(placement)
  }
  claim @size == Int(@state_count).power(@placements[0].size)
  claim are_all_combinations(@orders, @placements[0].size)

internal type Layout { internal readonly tables: List<Table>, internal readonly weight_count: Size }
  // No two tables share a weight.
  claim every j in 0..@tables.size {
    every i in 0..j { @tables[i].end() <= @tables[j].start }
  }
  claim every table in @tables { table.end() <= @weight_count }
  claim @weight_count <= max_weights

// Returns the index after its last weight.
internal inline fn Table.end(self) -> Int { @start + @size }

// Returns the part of a network's weights that is this table's.
internal fn own_weights(weights: [i16], table: Table) -> edit [i16] {
  weights[table.start..table.end()]
}

internal fn Layout.new(shape: Shape, groups: [List<Int>]) -> Layout fails GroupError {
  claim if succeeds {
    result.tables.size == groups.size and every at, table in result.tables {
      table.placements[0] == groups[at] and table.suits(shape)
    }
  }

  var tables = List<Table>(), weight_count: Size = 0
  for index, group in groups {
    invariant tables.size == index and weight_count <= max_weights
    invariant every at, table in tables {
      table.placements[0] == groups[at] and table.suits(shape) and table.end() <= weight_count
    }

    if group.any(cell => not 0 <= cell < shape.cell_count) { fail :outside_board(index) }
    if Set.of(group).size < group.size { fail :repeated_cell(index) }
    size = Int(shape.state_count).checked_pow(group.size) else fail :too_many_weights
    if size > max_weights - weight_count { fail :too_many_weights }

    tables.push(Table.new(shape, group, weight_count, size))
    weight_count += size
  }

  Layout { tables, weight_count }
}

fn Table.new(shape: Shape, group: [Int], start: Size, size: Size) -> Table {
  proved require are_places(group, shape.cell_count),
    size == Int(shape.state_count).power(group.size)
  claim result.start == start and result.size == size and result.placements[0] == group
  claim result.suits(shape)

  placements = placements_of(group, shape)
  orders = orders_of(group, shape)
  proof orders_combine(orders, group, shape)
  proof placements_are_places(placements, group, shape)
  table = Table { start, size, state_count: shape.state_count, placements, orders }
  table
}

fn placements_of(group: [Int], shape: Shape) -> List<List<Int>> {
  proved require are_places(group, shape.cell_count)
  claim result.size > 0 and result[0] == group and are_placements(result, group, shape.mirrors)

  var placements = List<List<Int>>(), covered = Set<List<Int>>()
  for at, mirror in shape.mirrors {
    invariant if at > 0 {
      placements.size > 0 and placements[0] == group
    } else {
      placements.size == 0
    }

    invariant are_placements(placements, group, shape.mirrors[..at])
    invariant every cells: List<Int> {
      covered.has(cells) == any placement in placements { placement.sorted() == cells }
    }

    image = group.map(cell => mirror[cell])
    cells = image.sorted()
    prove image == pick(mirror, group)
    prove every placement in placements {
      (placement.sorted() == cells) == is_permutation(image, placement)
    } by {
      sort_alike(image, placement)
    }

    prove covered.has(cells) == is_covered(image, placements)
    proof places_one_more(placements, group, shape.mirrors[..at], mirror)
    prove shape.mirrors[..at + 1] == shape.mirrors[..at] + [mirror]
    if not covered.has(cells) {
      covered.add(cells)
      placements.push(image)
    }
  }

  placements
}

fn orders_of(group: [Int], shape: Shape) -> List<List<Int>> {
  proved require are_places(group, shape.cell_count)
  claim result.size > 0
    and result[0] == range_list(0, group.size)
    and result.all_distinct(order => order)
  claim are_orders(result, group, shape.mirrors)

  proof first_mirror_moves_nothing(group, shape)
  own_cells = group.sorted()
  var orders = List<List<Int>>(), listed = Set<List<Int>>()
  for at, mirror in shape.mirrors {
    invariant if at > 0 {
      orders.size > 0 and orders[0] == range_list(0, group.size)
    } else {
      orders.size == 0
    }

    invariant every order: List<Int> { listed.has(order) == is_listed(orders, order) }
    invariant every done in 0..at {
      seen = pick(shape.mirrors[done], group)
      if is_permutation(seen, group) { is_reordered(seen, group, orders) }
    }

    image = group.map(cell => mirror[cell])
    prove image == pick(mirror, group)
    if image.sorted() == own_cells {
      order = image.map(cell => group.find(cell) else panic("they have the same cells"))
      prove all_below(order, group.size) and pick(group, order) == image
      if not listed.has(order) {
        listed.add(order)
        orders.push(order)
      }
    }
  }

  orders
}
