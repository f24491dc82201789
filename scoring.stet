// Finds a pattern's weight, and scores a position straight from the layout. wiring.stet has the
// faster ways, which keep each lookup's index.

part of layout

// Scores a position one table at a time, without the wiring.
internal fn Layout.score(self, weights: [i16], cells: [u8], shape: ProofOnly<Shape>) -> Int {
  proved require @suits(shape),
    shape.fits(cells),
    weights.size == @weight_count,
    @lookup_count() <= 1 << 48
  claim result == @fresh_sum(weights, cells)
  claim never panics

  var total = 0
  for at, table in @tables {
    spec count = @tables[..at].sum(done => done.placements.size)

    invariant -32_768 * count <= total <= 32_767 * count

    proof placements_can_be_read(table, shape, cells)
    total += table.score(weights, cells)
  }

  total
}

// Returns what this table adds to a position's score.
fn Table.score(self, weights: [i16], cells: [u8]) -> Int {
  proved require every placement in @placements { @can_read(cells, placement) }
  proved require @end() <= weights.size <= max_weights
  claim result == @fresh_sum(@part_of(weights), cells)
  claim -32_768 * @placements.size <= result <= 32_767 * @placements.size
  claim never panics

  var total = 0
  for placement in @placements {
    proof index_is_inside(self, pick(cells, placement))
    total += weights[@index(cells, placement)]
  }

  total
}

// Returns the index of the weight for the states at these positions. They're packed as the digits
// of a number, with the highest first.
internal fn Table.index(self, states: [u8], positions: [Int]) -> Int {
  proved require @can_read(states, positions), @end() <= max_weights
  claim result == @index_of(pick(states, positions))
  claim never panics

  var offset = 0
  for at, position in positions {
    invariant offset == packed(pick(states, positions)[..at], @state_count)

    proof index_grows(self, pick(states, positions), at)
    offset = offset * @state_count + states[position]
  }

  @start + offset
}

internal fn Table.is_pattern(self, pattern: [u8]) -> Bool {
  pattern.size == @placements[0].size and pattern.all(state => state < @state_count)
}
