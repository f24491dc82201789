// Turns a network into bytes and back. The bytes are a SavedNetwork, and then its CRC-32.

part of tinytables

// The mirrors are sorted, so that it doesn't matter which ones a Shape was made from.
data SavedNetwork {
  cell_count: Int,
  state_count: Int,
  mirrors: List<List<Int>>,
  groups: List<List<Int>>,
  weights: List<i16>,
}

SavedNetwork is Bytes

pub type LoadError = damaged | other_shape

LoadError is Shown {
  fn text(self) -> Text {
    match self {
      :damaged => "these bytes aren't a saved network, or have been damaged"
      :other_shape => "this network was saved for a board with other cells, states or mirrors"
    }
  }
}

// The weights are nearly all of the bytes, so they're written and read here, without the copies
// that `bytes` would make, and spliced into what it makes of the rest. The result is the same, as
// `stet doc BYTES.binary` describes it: a header that names the fields, and then the weights.
const header_size = 11

const header: List<u8> = copy bytes.encode(SavedNetwork {
  cell_count: 0,
  state_count: 0,
  mirrors: [],
  groups: [],
  weights: [],
})[..header_size]

// A list starts with its packing's tag and then its count. But for unsigned bytes, the tag is added
// to the count's first byte, which is under 32.
table tag_of(packing: Packing) -> u8 {
  :unsigned_8  => 64
  :signed_8    => 236
  :unsigned_16 => 233
  :signed_16   => 237
}

const empty_list_tag = tag_of(:unsigned_8)

fn encode_list_start(packing: Packing, count: Int) -> List<u8> {
  var out = bytes.encode(count)
  if packing is :unsigned_8 { out[0] += tag_of(packing) } else { out.insert(0, tag_of(packing)) }
  out
}

// Returns a list's packing and count, and moves `at` past them.
fn decode_list_start(input: [u8], edit at: Int) -> (Packing, Int)? {
  tag = try input.get(at)
  if tag / 32 * 32 == tag_of(:unsigned_8) {
    var number = copy input[at..].first_items(9), size = 0  // No count takes more bytes.
    number[0] -= tag_of(:unsigned_8)
    count = try bytes.try_decode_at<Int>(number, edit size)
    at += size
    return (:unsigned_8, count)
  }

  packing = try Packing.all.first_where(one => tag_of(one) == tag)
  at += 1
  (packing, try bytes.try_decode_at<Int>(input, edit at))
}

pub fn Network.to_bytes(self) -> List<u8> {
  packing = packing_for(@weights)
  front = concat([header, encode_list_start(packing, @weights.size)])
  back = bytes.encode(@saved_without_weights())[header_size + 1..]
  weights_end = front.size + packing.width * @weights.size
  body_size = weights_end + back.size

  var out = List.filled(body_size + 4, u8(0))
  out[..front.size].copy_from(front)
  pack_into_zeros(@weights, packing, edit out[front.size..weights_end])
  out[weights_end..body_size].copy_from(back)
  out.store_le32(body_size, crc.crc32(0, out[..body_size]))
  out
}

fn Network.saved_without_weights(self) -> SavedNetwork {
  SavedNetwork {
    cell_count: @shape.cell_count,
    state_count: @shape.state_count,
    mirrors: @shape.mirrors.sorted(),
    groups: @groups(),
    weights: [],
  }
}

// Gives the same answer as `bytes.try_decode`.
fn decode(body: [u8]) -> SavedNetwork? {
  var start = header_size
  list = if body.starts_with(header) { decode_list_start(body, edit start) } else { none }

  // The format also allows encodings that `to_bytes` never writes.
  (packing, count) = list else return bytes.try_decode<SavedNetwork>(body)
  if not 0 <= count <= (body.size - start) / packing.width { return none }
  end = start + packing.width * count
  rest = try bytes.try_decode<SavedNetwork>(concat([header, [empty_list_tag], body[end..]]))
  SavedNetwork { ..rest, weights: try unpack(body[start..end], packing) }
}

// Reads the groups and weights that `to_bytes` wrote for a board of this shape.
pub fn Network.from_bytes(take shape: Shape, input: [u8]) -> Network fails LoadError {
  claim if succeeds { identical(result.shape, shape) }

  checksum = input.le32(input.size - 4) else fail :damaged
  body = input[..input.size - 4]
  if crc.crc32(0, body) != checksum { fail :damaged }
  saved = decode(body) else fail :damaged

  if saved.cell_count != shape.cell_count
      or saved.state_count != shape.state_count
      or saved.mirrors != shape.mirrors.sorted() {
    fail :other_shape
  }

  // Anyone can write a correct checksum, and unequal twins would score mirror images differently.
  layout = Layout.new(shape, saved.groups) catch _ { fail :damaged }
  if saved.weights.size != layout.weight_count { fail :damaged }
  for table in layout.tables {
    own = saved.weights[table.start..table.start + table.size]
    if table.find_unequal_twins(own) is not none { fail :damaged }
    proof symmetric_means_equal_twins(table, saved.weights)
  }

  Network.assemble(shape, layout, saved.weights)
}
