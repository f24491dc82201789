// What proofs know about patterns: reading one from a position, and packing it into an index. None
// of this is compiled.

// Returns the items at these places. It reads a group's pattern from a position, and also gives a
// group's cells in a mirror, or in another order.
internal spec fn pick(items: [Int], places: [Int]) -> [Int] {
  opaque

  claim result.size == places.size
  claim every at in 0..places.size { result[at] == (items.get(places[at]) else 0) }

  places.map(place => items.get(place) else 0)
}

// Returns the number that has these digits, with the highest first.
internal spec fn packed(digits: [Int], base: Int) -> Int {
  last = digits.last() else return 0
  packed(digits[..digits.size - 1], base) * base + last
}

// Returns the pattern of `count` digits that packs to this index.
internal spec fn digits_of(index: Int, base: Int, count: Int) -> [Int] {
  decreases count
  claim if base >= 1 and count >= 0 and 0 <= index < base.power(count) {
    result.size == count and all_below(result, base) and packed(result, base) == index
  }

  if base < 1 or count <= 0 { return [] }
  digits_of(index / base, base, count - 1) + [index % base]
}

internal spec fn weight_at(weights: [i16], index: Int) -> Int { weights.get(index) else 0 }

internal spec fn within_limits(weight: Int) -> i16 { i16(max(-32_768, min(32_767, weight))) }

internal spec fn sum_at(weights: [i16], indexes: [u32]) -> Int {
  indexes.sum(index => weight_at(weights, index))
}

internal spec fn all_below(items: [Int], limit: Int) -> Bool {
  every item in items { 0 <= item < limit }
}

internal spec fn has_no_repeats(items: [Int]) -> Bool {
  every j in 0..items.size {
    every i in 0..j { items[i] != items[j] }
  }
}

// Says that these are different places, out of `count`.
internal spec fn are_places(places: [Int], count: Int) -> Bool {
  all_below(places, count) and has_no_repeats(places)
}

// Says that this has each of `count` places once, as a mirror or an order does.
internal spec fn is_rearrangement(places: [Int], count: Int) -> Bool {
  places.size == count and are_places(places, count)
}

internal proof fn picks_combine(items: [Int], outer: [Int], inner: [Int]) {
  require all_below(inner, outer.size)
  claim pick(pick(items, outer), inner) == pick(items, pick(outer, inner))
}

internal proof fn picks_all(items: [Int]) { claim pick(items, range_list(0, items.size)) == items }

internal proof fn picks_cancel(items: [Int], a: [Int], b: [Int]) {
  require has_no_repeats(items), all_below(a, items.size), all_below(b, items.size)
  require pick(items, a) == pick(items, b)
  claim a == b
}

internal spec fn is_listed(lists: [List<Int>], list: [Int]) -> Bool {
  any listed in lists { listed == list }
}

spec fn has_inverse(all: [List<Int>], one: [Int]) -> Bool {
  any other in all { pick(one, other) == range_list(0, one.size) }
}

// Says that these rearrangements start with the one that moves nothing, and include the way back
// from each and the combination of any two.
internal spec fn are_all_combinations(all: [List<Int>], count: Int) -> Bool {
  opaque
  all.size > 0
    and all[0] == range_list(0, count)
    and (every one in all { is_rearrangement(one, count) and has_inverse(all, one) })
    and every a in all {
      every b in all { is_listed(all, pick(a, b)) }
    }
}

// Adding one of them to each gives as many different ones, so the identity is among those.
internal proof fn inverses_follow(all: [List<Int>], count: Int) {
  require all.size > 0, all[0] == range_list(0, count), all.all_distinct(one => one)
  require every one in all { is_rearrangement(one, count) }
  require every a in all {
    every b in all { is_listed(all, pick(a, b)) }
  }

  claim are_all_combinations(all, count)

  prove every one in all { has_inverse(all, one) } by {
    prove every j in 0..all.size {
      every i in 0..j { pick(one, all[i]) != pick(one, all[j]) }
    } by {
      picks_cancel(one, all[i], all[j])
    }

    pigeonhole(all, other => pick(one, other), all)
  }
}

internal proof fn combine(all: [List<Int>], count: Int, a: [Int], b: [Int]) {
  require are_all_combinations(all, count), is_listed(all, a), is_listed(all, b)
  claim is_listed(all, pick(a, b)) and is_rearrangement(a, count) and is_rearrangement(b, count)
}

// Returns the rearrangement that undoes this one.
internal spec fn inverse(all: [List<Int>], one: [Int]) -> [Int] {
  opaque
  all.first_where(other => pick(one, other) == range_list(0, one.size)) else []
}

internal proof fn inverse_undoes(all: [List<Int>], count: Int, one: [Int]) {
  require are_all_combinations(all, count), is_listed(all, one)
  claim is_listed(all, inverse(all, one))
  claim pick(one, inverse(all, one)) == range_list(0, count)
  claim pick(inverse(all, one), one) == range_list(0, count)

  back = inverse(all, one)
  unfold are_all_combinations(all, count)
  unfold inverse(all, one)
  prove has_inverse(all, one)
  prove is_listed(all, back) and pick(one, back) == range_list(0, count)
  picks_combine(one, back, one)
}

internal proof fn rearrangement_has_all(places: [Int]) {
  require is_rearrangement(places, places.size)
  claim every place in 0..places.size { places.has(place) }

  pigeonhole_in_range(places, place => place, 0, places.size)
}

proof fn counts_once(items: [Int], item: Int) {
  require has_no_repeats(items)
  claim items.count_of(item) == Int(items.has(item))

  if items.size > 0 { counts_once(items[..items.size - 1], item) }
}

internal proof fn rearranging_keeps_sum(items: [Int], places: [Int]) {
  require is_rearrangement(places, items.size)
  claim pick(items, places).sum() == items.sum()

  all = range_list(0, items.size)
  rearrangement_has_all(places)
  prove every place in places + all { places.count_of(place) == all.count_of(place) } by {
    counts_once(places, place)
    counts_once(all, place)
  }

  prove is_permutation(places, all)
}

internal proof fn picks_permute(items: [Int], a: [Int], b: [Int]) {
  require is_permutation(a, b)
  claim is_permutation(pick(items, a), pick(items, b))
}

// Returns how much a packed pattern rises when the state of one cell rises by 1.
internal spec fn stride_of(places: [Int], base: Int, cell: Int) -> Int {
  last = places.last() else return 0
  stride_of(places[..places.size - 1], base, cell) * base + Int(last == cell)
}

internal proof fn packed_moves(cells: [Int], places: [Int], base: Int, cell: Int, state: Int) {
  require 0 <= cell < cells.size
  claim packed(pick(cells.with_item_at(cell, state), places), base)
    == packed(pick(cells, places), base) + (state - cells[cell]) * stride_of(places, base, cell)

  if places.size == 0 { return }
  front = places[..places.size - 1]
  changed = cells.with_item_at(cell, state)
  packed_moves(cells, front, base, cell, state)
  prove pick(cells, places)[..front.size] == pick(cells, front)
  prove pick(changed, places)[..front.size] == pick(changed, front)
}

internal proof fn stride_is_zero(places: [Int], base: Int, cell: Int) {
  require not places.has(cell)
  claim stride_of(places, base, cell) == 0

  if places.size > 0 { stride_is_zero(places[..places.size - 1], base, cell) }
}

internal proof fn stride_is_place_value(places: [Int], base: Int, at: Int) {
  require has_no_repeats(places), 0 <= at < places.size
  claim stride_of(places, base, places[at]) == base.power(places.size - 1 - at)

  front = places[..places.size - 1]
  if at == front.size {
    stride_is_zero(front, base, places[at])
  } else {
    stride_is_place_value(front, base, at)
  }
}

internal proof fn packed_fits(digits: [Int], base: Int) {
  require base >= 1, all_below(digits, base)
  claim 0 <= packed(digits, base) < base.power(digits.size)

  if digits.size > 0 { packed_fits(digits[..digits.size - 1], base) }
}

internal proof fn packed_is_unique(a: [Int], b: [Int], base: Int) {
  require base >= 1, all_below(a, base), all_below(b, base), a.size == b.size
  require packed(a, base) == packed(b, base)
  claim a == b

  if a.size == 0 { return }
  front = a.size - 1

  packed_is_unique(a[..front], b[..front], base)
}

internal proof fn packed_splits(digits: [Int], base: Int, at: Int) {
  require 0 <= at <= digits.size
  claim packed(digits, base)
    == packed(digits[..at], base) * base.power(digits.size - at) + packed(digits[at..], base)

  if at == digits.size { return }
  front = digits[..digits.size - 1]
  packed_splits(front, base, at)
}

internal proof fn zeros_pack_to_zero(digits: [Int], base: Int) {
  require every digit in digits { digit == 0 }
  claim packed(digits, base) == 0

  if digits.size > 0 { zeros_pack_to_zero(digits[..digits.size - 1], base) }
}
