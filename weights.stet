// Copies weights, mostly into new memory, which is all zeros. Most of a large table is never
// trained, and the system only supplies a page once it's written to, so these leave the runs of
// zeros alone.

// This many weights fill a page.
const run_size = 2048

internal simd fn copy_into_zeros(weights: [i16], edit out: [i16]) {
  require out.size == weights.size
  proved require every weight in out { weight == 0 }
  claim out == weights

  for start in 0..weights.size by run_size {
    end = min(start + run_size, weights.size)
    if weights[start..end].any(weight => weight != 0) {
      out[start..end].copy_from(weights[start..end])
    }
  }
}

// Here `out` may already have weights, which a run of zeros has to replace.
internal simd fn overwrite(weights: [i16], edit out: [i16]) {
  require out.size == weights.size
  claim out == weights

  for start in 0..weights.size by run_size {
    end = min(start + run_size, weights.size)
    if out[start..end] != weights[start..end] { out[start..end].copy_from(weights[start..end]) }
  }
}

// Each weight takes two bytes, with the low one first.
internal simd fn pack_into_zeros(weights: [i16], edit out: [u8]) {
  require out.size == 2 * weights.size

  for start in 0..weights.size by run_size {
    run = weights[start..min(start + run_size, weights.size)]
    if run.all(weight => weight == 0) { continue }
    edit packed = out[2 * start..2 * (start + run.size)]
    for at, weight in run { packed.store_le16(2 * at, u16.wrap(weight)) }
  }
}

internal simd fn unpack(packed: [u8]) -> List<i16> {
  require packed.size % 2 == 0

  var weights = List.filled(packed.size / 2, i16(0))
  for start in 0..weights.size by run_size {
    edit run = weights[start..min(start + run_size, weights.size)]
    source = packed[2 * start..2 * (start + run.size)]
    if source.all(byte => byte == 0) { continue }
    for at in 0..run.size { run[at] = i16.wrap(source.load_le16(2 * at)) }
  }

  weights
}
