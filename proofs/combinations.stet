// Why the search finds every combination, and nothing else.

part of combinations

internal spec fn are_among(mirrors: [List<Int>], all: [List<Int>]) -> Bool {
  every mirror in mirrors { is_listed(all, mirror) }
}

// Says that these are all the combinations of the given mirrors, and no others.
internal spec fn are_combinations_of(
  found: [List<Int>],
  given: [List<Int>],
  cell_count: Int,
) -> Bool {
  are_all_combinations(found, cell_count)
    and is_built_from(found, given)
    and are_among(given, found)
}

// Each mirror after the first was found by adding a given mirror to an earlier one.
spec fn is_built_from(found: [List<Int>], given: [List<Int>]) -> Bool {
  every at in 1..found.size { has_source(found, given, at) }
}

spec fn has_source(found: [List<Int>], given: [List<Int>], at: Int) -> Bool {
  0 <= at < found.size and any earlier in 0..at {
    any mirror in given { found[at] == pick(mirror, found[earlier]) }
  }
}

internal spec fn is_found_so_far(found: [List<Int>], given: [List<Int>], cell_count: Int) -> Bool {
  found.size > 0
    and found[0] == range_list(0, cell_count)
    and (every mirror in found { is_rearrangement(mirror, cell_count) })
    and found.all_distinct(mirror => mirror)
    and is_built_from(found, given)
}

// Each of the given mirrors has been added to the first `count`.
spec fn is_searched(found: [List<Int>], given: [List<Int>], count: Int) -> Bool {
  count <= found.size and every at in 0..count {
    every mirror in given { is_listed(found, pick(mirror, found[at])) }
  }
}

proof fn finds_one_more(
  found: [List<Int>],
  given: [List<Int>],
  cell_count: Int,
  next: Int,
  mirror: [Int],
) {
  require is_found_so_far(found, given, cell_count), 0 <= next < found.size
  require is_listed(given, mirror), is_rearrangement(mirror, cell_count)
  require not is_listed(found, pick(mirror, found[next]))
  claim is_found_so_far(found + [pick(mirror, found[next])], given, cell_count)
}

proof fn search_is_complete(found: [List<Int>], given: [List<Int>], cell_count: Int) {
  require is_found_so_far(found, given, cell_count), is_searched(found, given, found.size)
  require every mirror in given { is_rearrangement(mirror, cell_count) }
  claim are_all_combinations(found, cell_count)
  claim every mirror in given { is_listed(found, mirror) } by { picks_all(mirror) }

  prove every a in 0..found.size {
    every b in 0..found.size { is_listed(found, pick(found[a], found[b])) }
  } by {
    combination_is_found(found, given, cell_count, a, b)
  }

  inverses_follow(found, cell_count)
}

proof fn combination_is_found(
  found: [List<Int>],
  given: [List<Int>],
  cell_count: Int,
  a: Int,
  b: Int,
) {
  require is_found_so_far(found, given, cell_count), is_searched(found, given, found.size)
  require 0 <= a < found.size, 0 <= b < found.size
  decreases a
  claim is_listed(found, pick(found[a], found[b]))

  if a == 0 { return }

  prove every earlier in 0..a {
    every mirror in given {
      if found[a] == pick(mirror, found[earlier]) { is_listed(found, pick(found[a], found[b])) }
    }
  } by {
    combination_is_found(found, given, cell_count, earlier, b)
    picks_combine(mirror, found[earlier], found[b])
  }
}

internal proof fn combinations_are_among(
  found: [List<Int>],
  given: [List<Int>],
  all: [List<Int>],
  cell_count: Int,
  count: Int,
) {
  require are_combinations_of(found, given, cell_count), 0 <= count <= found.size
  require are_all_combinations(all, cell_count), are_among(given, all)
  decreases count
  claim every at in 0..count { is_listed(all, found[at]) }

  if count == 0 { return }
  combinations_are_among(found, given, all, cell_count, count - 1)
}
