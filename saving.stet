// Turns a network into bytes and back. saved_format.stet says how they're laid out.

part of tinytables

pub type LoadError = damaged | other_shape

LoadError is Shown {
  fn text(self) -> Text {
    match self {
      :damaged => "these bytes aren't a saved network, or have been damaged"
      :other_shape => "this network was saved for a board with other cells, states or mirrors"
    }
  }
}

pub fn Network.to_bytes(self) -> List<u8> { encode(@saved_without_weights(), @weights) }

fn Network.saved_without_weights(self) -> SavedNetwork {
  SavedNetwork {
    cell_count: @shape.cell_count,
    state_count: @shape.state_count,
    mirrors: @shape.mirrors.sorted(),
    groups: @groups(),
    weights: [],
  }
}

// Reads the groups and weights that `to_bytes` wrote for a board of this shape.
pub fn Network.from_bytes(take shape: Shape, input: [u8]) -> Network fails LoadError {
  claim if succeeds { identical(result.shape, shape) }

  body = checked_body(input) else fail :damaged
  saved = decode(body) else fail :damaged

  if saved.cell_count != shape.cell_count
      or saved.state_count != shape.state_count
      or saved.mirrors != shape.mirrors.sorted() {
    fail :other_shape
  }

  // Anyone can write a correct checksum, and unequal twins would score mirror images differently.
  layout = Layout.new(shape, saved.groups) catch _ { fail :damaged }
  if saved.weights.size != layout.weight_count { fail :damaged }
  for table in layout.tables {
    if table.find_unequal_twins(own_weights(saved.weights, table)) is not none { fail :damaged }
  }

  Network.assemble(shape, layout, saved.weights)
}
