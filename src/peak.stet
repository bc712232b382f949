// Finds where a function that rises and falls only a few times is greatest.

pub data Peak { at: F64, value: F64 }

const steps = 8

// Each round narrows the search by the golden ratio. After these, the value is right to some
// millionths.
const rounds = 16
const golden = 0.6180339887498949

// Takes even steps, and then looks on both sides of each that's higher than its neighbors. The
// value is NaN if any step's is.
pub fn highest(from: F64, to: F64, value_at: fn(F64) -> F64) -> Peak {
  samples = List.filled_by(steps + 1, i => {
    at = if i == steps { to } else { from + (to - from) * F64(i) / F64(steps) }
    Peak { at, value: value_at(at) }
  })

  var best = samples[0]
  for i, sample in samples {
    best = higher(best, sample)
    (before, after) = (samples[max(i - 1, 0)], samples[min(i + 1, steps)])
    if (i == 0 or sample.value > before.value) and sample.value >= after.value {
      best = higher(best, narrow(before.at, after.at, value_at))
    }
  }

  best
}

// Of equals it returns the first, and it never drops a NaN.
pub fn higher(first: Peak, second: Peak) -> Peak {
  if second.value > first.value or second.value.is_nan() { second } else { first }
}

fn narrow(from: F64, to: F64, value_at: fn(F64) -> F64) -> Peak {
  var near = from, far = to, at = from + (to - from) * golden
  var best = Peak { at, value: value_at(at) }
  for _ in 0..rounds {
    // The best so far is always nearer to `far`.
    at = far + (near - far) * golden
    value = value_at(at)
    if value > best.value {
      (far, best) = (best.at, Peak { at, value })
    } else {
      (near, far) = (far, at)
    }
  }

  best
}
