// Copies weights, mostly into new memory, which is all zeros. Most of a large table is never
// trained, and the system only supplies a page once it's written to, so these leave the runs of
// zeros alone.

// This many weights fill a page.
const run_size = 2048

internal simd fn copy_into_zeros(weights: [i16], edit out: [i16]) {
  require out.size == weights.size
  proved require every weight in out { weight == 0 }
  claim out == weights

  for start in 0..weights.size by run_size {
    end = min(start + run_size, weights.size)
    if weights[start..end].any(weight => weight != 0) {
      out[start..end].copy_from(weights[start..end])
    }
  }
}

// Here `out` may already have weights, which a run of zeros has to replace.
internal simd fn overwrite(weights: [i16], edit out: [i16]) {
  require out.size == weights.size
  claim out == weights

  for start in 0..weights.size by run_size {
    end = min(start + run_size, weights.size)
    if out[start..end] != weights[start..end] { out[start..end].copy_from(weights[start..end]) }
  }
}

// How many bytes each weight takes, with the low one first, and whether it can be negative.
internal table Packing | width: Size {
  unsigned_8           | 1
  signed_8             | 1
  unsigned_16          | 2
  signed_16            | 2
}

// Returns the narrowest packing that holds every weight. It's signed only if one is negative.
internal simd fn packing_for(weights: [i16]) -> Packing {
  var lowest: i16 = 0, highest: i16 = 0
  for start in 0..weights.size by run_size {
    for weight in weights[start..min(start + run_size, weights.size)] {
      lowest = min(lowest, weight)
      highest = max(highest, weight)
    }

    if lowest < -128 or lowest < 0 and highest > 127 { return :signed_16 }
  }

  if lowest < 0 { :signed_8 } else if highest > 255 { :unsigned_16 } else { :unsigned_8 }
}

// The packing has to hold every weight.
internal simd fn pack_into_zeros(weights: [i16], packing: Packing, edit out: [u8]) {
  require out.size == packing.width * weights.size

  for start in 0..weights.size by run_size {
    run = weights[start..min(start + run_size, weights.size)]
    if run.all(weight => weight == 0) { continue }
    if packing.width == 1 {
      edit packed = out[start..start + run.size]
      for at, weight in run { packed[at] = u8.wrap(weight) }
    } else {
      edit packed = out[2 * start..2 * (start + run.size)]
      for at, weight in run { packed.store_le16(2 * at, u16.wrap(weight)) }
    }
  }
}

// Returns none if a number is too large for a weight.
internal simd fn unpack(packed: [u8], packing: Packing) -> List<i16>? {
  require packed.size % packing.width == 0

  var weights = List.filled(packed.size / packing.width, i16(0))
  for start in 0..weights.size by run_size {
    edit run = weights[start..min(start + run_size, weights.size)]
    source = packed[packing.width * start..packing.width * (start + run.size)]
    if source.all(byte => byte == 0) { continue }
    match packing {
      :unsigned_8 => for at in 0..run.size { run[at] = source[at] }
      :signed_8 => for at in 0..run.size { run[at] = i8.wrap(source[at]) }
      :unsigned_16 | :signed_16 => for at in 0..run.size {
        run[at] = i16.wrap(source.load_le16(2 * at))
      }
    }

    if packing is :unsigned_16 and run.any(weight => weight < 0) { return none }
  }

  weights
}
