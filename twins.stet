// Checks that a list of weights from outside gives each pattern the same weight as its twins.

part of layout

// A pass over this many weights costs about as little as working out that it isn't needed.
const small_table_size = 1024

// Looks through a list of just this table's weights, and returns the indexes of two twins that
// differ. It's enough to check the weights that aren't 0, since being twins goes both ways.
internal fn Table.find_unequal_twins(self, own: [i16]) -> (Int, Int)? {
  require own.size == @size
  claim (result is none) == @are_twins_equal(own)

  // With one order besides the first, there's no pass to save.
  may_save_passes = @size > small_table_size and @orders.size > 2
  twins = if may_save_passes { @check_needed_orders(own) } else { @check_every_order(own) }

  prove if twins is none { @are_twins_equal(own) } by { nonzero_twins_are_enough(self, own) }
  twins
}

fn Table.check_every_order(self, own: [i16]) -> (Int, Int)? {
  proved require own.size == @size
  claim if result is none { @keeps_all_nonzero(own) } else { not @are_twins_equal(own) }

  for at in 1..@orders.size {
    if @check_order(own, @orders[at]) is some(twins) { return twins }
  }

  none
}

// Twins that are equal in some orders are equal in their combinations, so those need no pass.
fn Table.check_needed_orders(self, own: [i16]) -> (Int, Int)? {
  proved require own.size == @size
  claim if result is none { @keeps_all_nonzero(own) } else { not @are_twins_equal(own) }

  var checked = Combinations.of([], @placements[0].size, limit: @orders.size)
  for at in 1..@orders.size {
    order = @orders[at]
    proof combinations_keep_nonzero(self, own, checked.found, checked.given, checked.found.size)
    if checked.has(order) { continue }
    if @check_order(own, order) is some(twins) { return twins }
    checked.add(order)
  }

  none
}

// Makes one pass over the list, and returns two twins in this order that differ.
fn Table.check_order(self, own: [i16], order: [Int]) -> (Int, Int)? {
  proved require is_listed(@orders, order), own.size == @size
  claim if result is none { @keeps_nonzero(own, order) } else { not @are_twins_equal(own) }

  // Each half of a pattern's digits adds its own part to the twin's index.
  half = order.size / 2
  highs = @twin_offsets(order, 0, half)
  lows = @twin_offsets(order, half, order.size)
  for block, high in highs {
    if find_unequal_in_block(own, block, high, lows) is some(at) {
      proof unequal_pair_is_twins(self, own, order, half, highs, lows, block, at)
      return (block * lows.size + at, high + lows[at])
    }
  }

  prove every pattern: Pattern { @keeps_if_nonzero(own, order, pattern.states) } by {
    if @accepts(pattern.states) {
      block_has_pattern(self, own, order, half, highs, lows, pattern.states)
    }
  }

  none
}

inline fn find_unequal_in_block(own: [i16], block: Size, high: Int, lows: [Int]) -> Int? {
  claim if result is none { is_block_kept(own, block, high, lows) }
  claim if result is some(at) {
    0 <= at < lows.size
      and weight_at(own, block * lows.size + at) != weight_at(own, high + lows[at])
  }

  run = own.chunk(block, lows.size)
  if run.all(weight => weight == 0) { return none }
  for at, weight in run {
    if weight != 0 and own[high + lows[at]] != weight { return at }
  }

  none
}

// For each value of a pattern's digits from `first` up to `end`, returns what they add to the index
// of its twin in this order.
fn Table.twin_offsets(self, order: [Int], first: Int, end: Int) -> List<Int> {
  proved require has_no_repeats(order), 0 <= first <= end
  claim are_offsets(result, order, @state_count, first, end)

  var offsets: List<Int> = [0]
  for digit in first..end {
    place = order.find(digit) else panic("an order has every digit")
    stride = Int(@state_count).pow(order.size - 1 - place)
    proof stride_is_place_value(order, @state_count, place)
    longer = List.filled_by(offsets.size * @state_count, at => {
      offsets[at / @state_count] + at % @state_count * stride
    })

    offsets = longer
  }

  offsets
}
