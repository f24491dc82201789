// The bytes of a saved network, which have to stay the same from one version to the next.
//
//     Part           Size in bytes     What it holds
//     header         11                A byte for "a record of five fields", and two for each name
//     list start     1 to 10           The weights' Packing, and their count
//     weights        count * width     Every table in turn, with each weight's low byte first
//     other fields   whatever is left  The groups, the mirrors, the cell count and the state count
//     checksum       4                 The CRC-32 of all the rest, with its low byte first
//
// All but the checksum is the *body*, which is just what `bytes.encode` makes of a SavedNetwork
// (`stet doc BYTES.binary`). But that would copy the weights, and touch pages that were never
// trained. So the list start and the weights are written and read here, and `bytes` only ever sees
// a network whose list of weights is empty.

part of tinytables

// The mirrors are sorted, so that it doesn't matter which ones a Shape was made from.
data SavedNetwork {
  cell_count: Int,
  state_count: Int,
  mirrors: List<List<Int>>,
  groups: List<List<Int>>,
  weights: List<i16>,
}

SavedNetwork is Bytes

const header_size = 11
const checksum_size = 4

const header: List<u8> = copy bytes.encode(SavedNetwork {
  cell_count: 0,
  state_count: 0,
  mirrors: [],
  groups: [],
  weights: [],
})[..header_size]

// What comes before the other fields when the list of weights is empty.
const front_without_weights: List<u8> = header + encode_list_start(:unsigned_8, 0)

// How many bytes each weight takes, and whether it can be negative. A list starts with its tag and
// then its count, except that for `unsigned_8` the tag is added to the count's first byte.
table Packing | width: Size | tag: u8 {
  unsigned_8  | 1           | 64
  signed_8    | 1           | 236
  unsigned_16 | 2           | 233
  signed_16   | 2           | 237
}

// A count's first byte is less than this, and up to 8 more follow it.
const count_byte_limit = 32
const max_count_size = 9

// Returns the body and its checksum, for a SavedNetwork that has these weights in place of none.
fn encode(without_weights: SavedNetwork, weights: [i16]) -> List<u8> {
  require without_weights.weights.is_empty()

  packing = packing_for(weights)
  front = concat([header, encode_list_start(packing, weights.size)])
  other_fields = bytes.encode(without_weights)[front_without_weights.size..]
  weights_end = front.size + packing.width * weights.size
  body_size = weights_end + other_fields.size

  var out = List.filled(body_size + checksum_size, u8(0))
  out[..front.size].copy_from(front)
  pack_into_zeros(weights, packing, edit out[front.size..weights_end])
  out[weights_end..body_size].copy_from(other_fields)
  out.store_le32(body_size, crc.crc32(0, out[..body_size]))
  out
}

// Returns the body, or none if its checksum is missing or wrong.
fn checked_body(input: [u8]) -> [u8]? {
  body_size = input.size - checksum_size
  checksum = try input.le32(body_size)
  if crc.crc32(0, input[..body_size]) != checksum { return none }
  input[..body_size]
}

// Gives the same answer as `bytes.try_decode`.
fn decode(body: [u8]) -> SavedNetwork? {
  var at = header_size
  list = if body.starts_with(header) { decode_list_start(body, edit at) } else { none }

  // The format also allows encodings that `encode` never writes.
  (packing, count) = list else return bytes.try_decode<SavedNetwork>(body)
  if not 0 <= count <= (body.size - at) / packing.width { return none }
  weights_end = at + packing.width * count
  other_fields = body[weights_end..]
  without_weights =
    try bytes.try_decode<SavedNetwork>(concat([front_without_weights, other_fields]))
  SavedNetwork { ..without_weights, weights: try unpack(body[at..weights_end], packing) }
}

fn encode_list_start(packing: Packing, count: Int) -> List<u8> {
  var out = bytes.encode(count)
  if packing is :unsigned_8 { out[0] += packing.tag } else { out.insert(0, packing.tag) }
  out
}

// Returns a list's packing and count, and moves `at` past them.
fn decode_list_start(input: [u8], edit at: Int) -> (Packing, Int)? {
  first = try input.get(at)
  added_tag = Packing.unsigned_8.tag
  if added_tag <= first < added_tag + count_byte_limit {
    var count_bytes = copy input[at..].first_items(max_count_size), size = 0
    count_bytes[0] -= added_tag
    count = try bytes.try_decode_at<Int>(count_bytes, edit size)
    at += size
    return (:unsigned_8, count)
  }

  packing = try Packing.all.first_where(one => one.tag == first)
  at += 1
  (packing, try bytes.try_decode_at<Int>(input, edit at))
}

// Returns the narrowest packing that holds every weight. It's signed only if one is negative.
simd fn packing_for(weights: [i16]) -> Packing {
  var lowest: i16 = 0, highest: i16 = 0
  for start in 0..weights.size by run_size {
    for weight in weights[start..min(start + run_size, weights.size)] {
      lowest = min(lowest, weight)
      highest = max(highest, weight)
    }

    if lowest < -128 or lowest < 0 and highest > 127 { return :signed_16 }
  }

  if lowest < 0 { :signed_8 } else if highest > 255 { :unsigned_16 } else { :unsigned_8 }
}

// The packing has to hold every weight. This and `unpack` skip the runs of zeros, as weights.stet
// explains.
simd fn pack_into_zeros(weights: [i16], packing: Packing, edit out: [u8]) {
  require out.size == packing.width * weights.size

  for start in 0..weights.size by run_size {
    run = weights[start..min(start + run_size, weights.size)]
    if run.all(weight => weight == 0) { continue }
    if packing.width == 1 {
      edit packed = out[start..start + run.size]
      for at, weight in run { packed[at] = u8.wrap(weight) }
    } else {
      edit packed = out[2 * start..2 * (start + run.size)]
      for at, weight in run { packed.store_le16(2 * at, u16.wrap(weight)) }
    }
  }
}

// Returns none if a number is too large for a weight.
simd fn unpack(packed: [u8], packing: Packing) -> List<i16>? {
  require packed.size % packing.width == 0

  var weights = List.filled(packed.size / packing.width, i16(0))
  for start in 0..weights.size by run_size {
    edit run = weights[start..min(start + run_size, weights.size)]
    source = packed[packing.width * start..packing.width * (start + run.size)]
    if source.all(byte => byte == 0) { continue }
    match packing {
      :unsigned_8 => for at in 0..run.size { run[at] = source[at] }
      :signed_8 => for at in 0..run.size { run[at] = i8.wrap(source[at]) }
      :unsigned_16 | :signed_16 => for at in 0..run.size {
        run[at] = i16.wrap(source.load_le16(2 * at))
      }
    }

    if packing is :unsigned_16 and run.any(weight => weight < 0) { return none }
  }

  weights
}
