// Turns a network into bytes and back. The bytes are a SavedNetwork, and then its CRC-32.

part of tinytables

// The mirrors are sorted, so that it doesn't matter which ones a Shape was made from.
data SavedNetwork {
  cell_count: Int,
  state_count: Int,
  mirrors: List<List<Int>>,
  groups: List<List<Int>>,
  weights: List<i16>,
}

SavedNetwork is Bytes

pub type LoadError = damaged | other_shape

LoadError is Shown {
  fn text(self) -> Text {
    match self {
      :damaged => "these bytes aren't a saved network, or have been damaged"
      :other_shape => "this network was saved for a board with other cells, states or mirrors"
    }
  }
}

pub fn Network.to_bytes(self) -> List<u8> {
  var out = bytes.encode(SavedNetwork {
    cell_count: @shape.cell_count,
    state_count: @shape.state_count,
    mirrors: @shape.mirrors.sorted(),
    groups: @groups(),
    weights: @weights,
  })

  out.put_le32(crc.crc32(0, out))
  out
}

// Reads the groups and weights that `to_bytes` wrote for a board of this shape.
pub fn Network.from_bytes(take shape: Shape, input: [u8]) -> Network fails LoadError {
  checksum = input.le32(input.size - 4) else fail :damaged
  body = input[..input.size - 4]
  if crc.crc32(0, body) != checksum { fail :damaged }
  saved = bytes.try_decode<SavedNetwork>(body) else fail :damaged

  if saved.cell_count != shape.cell_count
      or saved.state_count != shape.state_count
      or saved.mirrors != shape.mirrors.sorted() {
    fail :other_shape
  }

  // Anyone can write a correct checksum, and unequal twins would score mirror images differently.
  layout = Layout.new(shape, saved.groups) catch _ { fail :damaged }
  if saved.weights.size != layout.weight_count { fail :damaged }
  if not layout.tables.all(table => table.has_equal_twins(saved.weights)) { fail :damaged }
  Network.assemble(shape, layout, saved.weights)
}
