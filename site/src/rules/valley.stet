// Finding the bottom of a curve that falls and then rises, by golden-section search.

const golden = 0.6180339887498949

pub data Bottom { at: F64, value: F64 }

pub fn bottom(from: F64, to: F64, precision: F64, curve: fn(F64) -> F64) -> Bottom {
  // The best point so far is always nearer to `near`, which may be either end.
  var near = from, far = to
  start = far + (near - far) * golden
  var best = Bottom { at: start, value: curve(start) }

  // This many rounds would narrow it down by more digits than a float has.
  for _ in 0..100 {
    if (far - near).abs() <= precision { break }
    at = far + (best.at - far) * golden
    value = curve(at)
    if value < best.value {
      near = best.at
      best = Bottom { at, value }
    } else {
      (near, far) = (at, near)
    }
  }

  best
}

expect bottom(0.0, 9.0, 1e-6, x => (x - 2.0).abs()).at.is_near(2.0, 1e-6)
expect bottom(0.0, 9.0, 1e-6, x => x).at.is_near(0.0, 1e-6)
expect bottom(0.0, 9.0, 1e-6, x => -x).value.is_near(-9.0, 1e-6)
