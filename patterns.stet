// What proofs know about patterns: reading one from a position, and packing it into an index. None
// of this is compiled.

// Returns the items at these places. It reads a group's pattern from a position, and also gives a
// group's cells in a mirror, or in another order.
internal spec fn pick(items: [Int], places: [Int]) -> [Int] {
  opaque

  claim result.size == places.size
  claim every at in 0..places.size { result[at] == (items.get(places[at]) else 0) }

  places.map(place => items.get(place) else 0)
}

// Returns the number that has these digits, with the highest first.
internal spec fn packed(digits: [Int], base: Int) -> Int {
  last = digits.last() else return 0
  packed(digits[..digits.size - 1], base) * base + last
}

internal spec fn weight_at(weights: [i16], index: Int) -> Int { weights.get(index) else 0 }

internal spec fn all_below(items: [Int], limit: Int) -> Bool {
  every item in items { 0 <= item < limit }
}

internal spec fn has_no_repeats(items: [Int]) -> Bool {
  every j in 0..items.size {
    every i in 0..j { items[i] != items[j] }
  }
}

// Says that these are different places, out of `count`.
internal spec fn are_places(places: [Int], count: Int) -> Bool {
  all_below(places, count) and has_no_repeats(places)
}

// Says that this has each of `count` places once, as a mirror or an order does.
internal spec fn is_rearrangement(places: [Int], count: Int) -> Bool {
  places.size == count and are_places(places, count)
}

internal proof fn picks_combine(items: [Int], outer: [Int], inner: [Int]) {
  require all_below(inner, outer.size)
  claim pick(pick(items, outer), inner) == pick(items, pick(outer, inner))
}

internal proof fn picks_all(items: [Int]) { claim pick(items, range_list(0, items.size)) == items }

internal proof fn picks_places(outer: [Int], inner: [Int], count: Int) {
  require are_places(outer, count), are_places(inner, outer.size)
  claim are_places(pick(outer, inner), count)
}

internal proof fn picks_cancel(items: [Int], a: [Int], b: [Int]) {
  require has_no_repeats(items), all_below(a, items.size), all_below(b, items.size)
  require pick(items, a) == pick(items, b)
  claim a == b

  prove every at in 0..a.size { pick(items, a)[at] == pick(items, b)[at] and a[at] == b[at] }
}

internal spec fn is_listed(lists: [List<Int>], list: [Int]) -> Bool {
  any listed in lists { listed == list }
}

internal spec fn has_inverse(all: [List<Int>], one: [Int]) -> Bool {
  any other in all { pick(one, other) == range_list(0, one.size) }
}

// Says that these rearrangements start with the one that moves nothing, and include the way back
// from each and the combination of any two.
internal spec fn are_all_combinations(all: [List<Int>], count: Int) -> Bool {
  opaque
  all.size > 0
    and all[0] == range_list(0, count)
    and (every one in all { is_rearrangement(one, count) and has_inverse(all, one) })
    and every a in all {
      every b in all { is_listed(all, pick(a, b)) }
    }
}
