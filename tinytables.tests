// Only the tests that need private names are here. The rest are in tests/.

fn with_checksum(take body: List<u8>) -> List<u8> {
  body.put_le32(crc.crc32(0, body))
  body
}

// Loads these groups and weights under a correct checksum.
fn load_forged(shape: Shape, groups: [List<Int>], weights: [i16]) -> Network {
  body = bytes.encode(SavedNetwork {
    cell_count: shape.cell_count,
    state_count: shape.state_count,
    mirrors: shape.mirrors.sorted(),
    groups,
    weights,
  })

  Network.from_bytes(shape, with_checksum(body))
}

test "a correct checksum doesn't get bad tables loaded" {
  row = Shape.grid(2, 1, 2, :left_right)
  expect load_forged(row, [[0], [0, 1]], [8, 9, 1, 2, 2, 3]).score([1, 0]) == 19
  expect load_forged(row, [[0], [0, 1]], [8, 9, 1, 2, 4, 3]) fails :damaged
  expect load_forged(row, [[0, 1]], [1, 2, 2]) fails :damaged
  expect load_forged(row, [[0, 1]], [1, 2, 2, 3, 4]) fails :damaged
  expect load_forged(row, [[0, 2]], [1, 2, 2, 3]) fails :damaged
}

test "a saved table has to suit all the mirrors, and not just some" {
  states = each(3, 11)
  heaps = Shape.new(3, states, [[1, 2, 0], [1, 0, 2]])
  var network = Network.new(Shape.new(3, states, [heaps.mirrors[each(1..6)]]), [[0, 1, 2]])
  network.set_weight(0, [0, 1, 2], 7)
  expect load_forged(heaps, network.groups(), network.weights) fails :damaged
}

test "a correct checksum doesn't get other bytes loaded" {
  forged = with_checksum(each("", "not a network").bytes)
  expect Network.from_bytes(Shape.new(2, 2), forged) fails :damaged
}

// A layout has no weights, so this needs none of the 8 GB that such a network would.
test "the tables may hold 2^32 weights, and not one more" {
  shape = Shape.new(4, 256)
  expect Layout.new(shape, [[0, 1, 2, 3]]).weight_count == 1 << 32
  expect Layout.new(shape, [[0, 1, 2, 3], []]) fails :too_many_weights
}

fn plain_body(network: Network) -> List<u8> {
  bytes.encode(SavedNetwork { ..network.saved_without_weights(), weights: network.weights })
}

fn plain_bytes(network: Network) -> List<u8> { with_checksum(plain_body(network)) }

test "the bytes are those of the plain encoder, whatever the weights' range and number" {
  cell_count = each(1, 4, 5, 8, 13)
  var network = Network.new(Shape.new(13, 2), [List.filled_by(cell_count, cell => cell), [0]])
  network.set_weight(0, List.filled(cell_count, u8(1)), each(0, -1, -128, -129, -32_768))
  network.set_weight(1, [1], each(0, 127, 128, 255, 256, 32_767))
  expect network.to_bytes() == plain_bytes(network)
  expect Network.from_bytes(network.shape, network.to_bytes()).weights == network.weights
  expect network.without([]).weights == network.weights
}

test "the bytes are those of the plain encoder, wherever the count gains a byte" {
  var network =
    Network.new(Shape.new(16, 2), groups_holding(each(0, 23, 24, 255, 256, 65_535, 65_536)))
  if network.groups().first() is some(group) {
    network.set_weight(0, List.filled(group.size, u8(1)), each(-300, -3, 200, 300))
  }

  expect network.to_bytes() == plain_bytes(network)
  expect Network.from_bytes(network.shape, network.to_bytes()).weights == network.weights
}

// Returns groups of two-state cells whose tables have this many weights in all.
fn groups_holding(count: Int) -> List<List<Int>> {
  List
    .filled_by(17, size => List.filled_by(size, cell => Int(cell)))
    .filter(group => ((count >> group.size) & 1) == 1)
}

test "decoding agrees with the plain decoder on damaged bytes" {
  var network = Network.new(Shape.grid(2, 1, each(2, 5), :left_right), [[0, 1], [0]])
  network.set_weight(0, [0, 1], each(-300, -3, 200, 300))
  body = plain_body(network)
  for at in 0..body.size {
    expect decode(body[..at]) == bytes.try_decode<SavedNetwork>(body[..at])
    for byte in 0..256 {
      var changed = copy body
      changed[at] = u8(byte)
      expect decode(changed) == bytes.try_decode<SavedNetwork>(changed)
    }
  }
}

test "one weight that differs from its twins is always found" {
  var network = Network.new(Shape.grid(3, 3, 3, :full), [[0], [4, 0, 2, 8, 6]])
  table = network.layout.tables[1]
  for index in 0..table.size {
    pattern = List.filled_by(5, digit => u8(index / 3.pow(4 - digit) % 3))
    has_twin = pattern[1..].any(state => state != pattern[1])
    network.set_weight(1, pattern, 7)
    expect table.find_unequal_twins(network.table(1)) is none
    for wrong in [0, 8] {
      var weights = copy network.table(1)
      weights[index] = i16(wrong)
      found = table.find_unequal_twins(weights)
      expect (found is not none) == has_twin
      if found is some((one, other)) { expect (one == index) != (other == index) }
    }
  }
}
