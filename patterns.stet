// What proofs know about patterns: reading one from a position, and packing it into an index. None
// of this is compiled.

// Returns the items at these places. It reads a group's pattern from a position, and also gives a
// group's cells in a mirror, or in another order.
internal spec fn pick(items: [Int], places: [Int]) -> [Int] {
  opaque

  claim result.size == places.size
  claim every at in 0..places.size { result[at] == (items.get(places[at]) else 0) }

  places.map(place => items.get(place) else 0)
}

// Returns the number that has these digits, with the highest first.
internal spec fn packed(digits: [Int], base: Int) -> Int {
  last = digits.last() else return 0
  packed(digits[..digits.size - 1], base) * base + last
}

internal spec fn weight_at(weights: [i16], index: Int) -> Int { weights.get(index) else 0 }
