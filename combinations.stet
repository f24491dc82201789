// Finds every way to combine some mirrors. A table's orders are mirrors too, of its group's cells.

part proofs/combinations

import ./patterns {
  are_all_combinations, inverses_follow, is_listed, is_rearrangement, pick, picks_all,
  picks_combine,
}

// A search's time grows with the mirrors that it's given, so only add those that it doesn't have
// yet. Each of them at least doubles what's found, which leaves at most 12 for 4,096 combinations.
internal type Combinations {
  internal readonly cell_count: Size,
  internal readonly limit: Size,  // The search gives up once it has found more than this.
  internal readonly given: List<List<Int>>,
  internal readonly found: List<List<Int>>,  // The first is the identity.
  known: Set<List<Int>>,
}
  claim every mirror in @given { is_rearrangement(mirror, @cell_count) }
  claim is_found_so_far(@found, @given, @cell_count)
  claim if @found.size <= @limit { are_combinations_of(@found, @given, @cell_count) }
  claim every list: List<Int> { @known.has(list) == is_listed(@found, list) }

internal fn Combinations.of(
  take given: List<List<Int>>,
  cell_count: Size,
  limit: Size,
) -> Combinations {
  proved require every mirror in given { is_rearrangement(mirror, cell_count) }
  claim result.given == given and result.cell_count == cell_count and result.limit == limit

  identity = List.filled_by(cell_count, cell => Int(cell))
  prove identity == range_list(0, cell_count)
  var found: List<List<Int>> = [identity], known = Set.of(found), next = 0
  while next < found.size <= limit {
    invariant next >= 0 and is_found_so_far(found, given, cell_count)
    invariant is_searched(found, given, next)
    invariant every list: List<Int> { known.has(list) == is_listed(found, list) }

    for at, mirror in given {
      invariant next < found.size and is_found_so_far(found, given, cell_count)
      invariant is_searched(found, given, next)
      invariant every done in 0..at { is_listed(found, pick(given[done], found[next])) }
      invariant every list: List<Int> { known.has(list) == is_listed(found, list) }

      combined = found[next].map(cell => mirror[cell])
      prove combined == pick(mirror, found[next])
      if known.has(combined) { continue }
      proof finds_one_more(found, given, cell_count, next, mirror)
      known.add(combined)
      found.push(combined)
    }

    next += 1
  }

  prove if found.size <= limit { are_combinations_of(found, given, cell_count) } by {
    search_is_complete(found, given, cell_count)
  }

  Combinations { cell_count, limit, given, found, known }
}

internal fn Combinations.is_complete(self) -> Bool { @found.size <= @limit }

internal fn Combinations.has(self, mirror: List<Int>) -> Bool {
  claim result == is_listed(@found, mirror)

  @known.has(mirror)
}

internal fn Combinations.add(edit self, mirror: List<Int>) {
  proved require is_rearrangement(mirror, @cell_count)
  claim @given == old @given + [mirror] and @cell_count == old @cell_count and @limit == old @limit

  self = Combinations.of(@given + [mirror], @cell_count, @limit)
}
