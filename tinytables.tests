// Only the tests that need private names are here. The rest are in tests/.

// Loads these groups and weights for a row of two cells, under a correct checksum.
fn load_forged(groups: [List<Int>], weights: [i16]) -> Network {
  shape = Shape.grid(2, 1, 2, :left_right)
  var out = bytes.encode(SavedNetwork {
    cell_count: 2,
    state_count: 2,
    mirrors: shape.mirrors,
    groups,
    weights,
  })

  out.put_le32(crc.crc32(0, out))
  Network.from_bytes(shape, out)
}

test "a correct checksum doesn't get bad tables loaded" {
  expect load_forged([[0], [0, 1]], [8, 9, 1, 2, 2, 3]).score([1, 0]) == 19
  expect load_forged([[0], [0, 1]], [8, 9, 1, 2, 4, 3]) fails :damaged
  expect load_forged([[0, 1]], [1, 2, 2]) fails :damaged
  expect load_forged([[0, 1]], [1, 2, 2, 3, 4]) fails :damaged
  expect load_forged([[0, 2]], [1, 2, 2, 3]) fails :damaged
}
