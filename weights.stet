// Copies weights, mostly into new memory, which is all zeros. Most of a large table is never
// trained, and the system only supplies a page once it's written to, so these leave the runs of
// zeros alone.

// This many weights fill a page.
internal const run_size = 2048

internal simd fn copy_into_zeros(weights: [i16], edit out: [i16]) {
  require out.size == weights.size
  proved require every weight in out { weight == 0 }
  claim out == weights

  for start in 0..weights.size by run_size {
    end = min(start + run_size, weights.size)
    if weights[start..end].any(weight => weight != 0) {
      out[start..end].copy_from(weights[start..end])
    }
  }
}

// Here `out` may already have weights, which a run of zeros has to replace.
internal simd fn overwrite(weights: [i16], edit out: [i16]) {
  require out.size == weights.size
  claim out == weights

  for start in 0..weights.size by run_size {
    end = min(start + run_size, weights.size)
    if out[start..end] != weights[start..end] { out[start..end].copy_from(weights[start..end]) }
  }
}
