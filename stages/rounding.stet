// Lemmas about rounding. They rest on one fact: rounding never puts two numbers in the other order.

pub proof fn at_most_half(part: F32, rest: F32) {
  require part > 0.0, rest > 0.0, part.is_finite(), rest.is_finite()
  claim if part <= rest { 0.0 <= F32(F64(part) / (F64(part) + F64(rest))) <= 0.5 }

  prove 1e-46 <= F64(part) <= 1e39
  prove if part <= rest { 0.0 <= F64(part) / (F64(part) + F64(rest)) <= 0.500000001 }
}

pub proof fn stays_inside(near: F32, far: F32, fraction: F32) {
  require near.is_finite(), far.is_finite(), 0.0 <= fraction <= 0.5, near >= 0.0, far >= 0.0
  claim near + (fraction * far - fraction * near) >= 0.0

  // No more than `near` is taken away.
  prove fraction * near <= 1.0 * near
  prove fraction * far - fraction * near >= -near
}

pub proof fn stays_outside(near: F32, far: F32, fraction: F32) {
  require near.is_finite(), far.is_finite(), 0.0 <= fraction <= 0.5, near < 0.0, far < 0.0
  claim near + (fraction * far - fraction * near) < 0.0

  half_is_smaller(near)
  prove fraction * near >= 0.5 * near

  // So what's added is too small to bring `near` up to 0.
  prove fraction * far - fraction * near < -near
}

// The few numbers nearest to 0 round coarsely, so they're taken one range at a time.
proof fn half_is_smaller(x: F32) {
  require x < 0.0, x.is_finite()
  claim 0.5 * x > x

  // Half of the very smallest is a tie, which rounds to 0.
  if x >= -1.4e-45 { prove 0.5 * x >= 0.5 * F32(-1.4e-45) }
  cases x >= -2.8e-45, x >= -5.6e-45, x >= -1e-30
}

pub proof fn sum_is_between(low: (F32, F32), own: (F32, F32), high: (F32, F32)) {
  require low.0 + low.1 > -F32.infinity(), high.0 + high.1 < F32.infinity()
  require low.0 <= own.0 <= high.0, low.1 <= own.1 <= high.1
  claim low.0 + low.1 <= own.0 + own.1 <= high.0 + high.1

  prove low.0.is_finite() and low.1.is_finite() and high.0.is_finite() and high.1.is_finite()
  prove own.0.is_finite() and own.1.is_finite()
  prove low.0 + low.1 <= own.0 + low.1
  prove own.0 + low.1 <= own.0 + own.1
  prove own.0 + own.1 <= high.0 + own.1
  prove high.0 + own.1 <= high.0 + high.1
}

pub proof fn product_is_between(factor: F32, low: F32, own: F32, high: F32) {
  require factor.is_finite(), low.is_finite(), high.is_finite(), low <= own <= high
  claim if factor >= 0.0 {
    factor * low <= factor * own <= factor * high
  } else {
    factor * high <= factor * own <= factor * low
  }
}

// A blend's fraction could only be NaN if a distance had overflowed.
pub spec fn is_fraction(fraction: F32) -> Bool { fraction.is_nan() or 0.0 <= fraction <= 0.5 }

// This is `stays_inside`, for numbers that needn't be finite.
pub proof fn never_turns_negative(near: F32, far: F32, fraction: F32) {
  require is_fraction(fraction), not (near < 0.0), not (far < 0.0)
  claim not (near + (fraction * far - fraction * near) < 0.0)

  if near.is_finite() and far.is_finite() and not fraction.is_nan() {
    stays_inside(near, far, fraction)
  }
}

pub proof fn infinite_fraction(rise: F32, depth: F32) {
  spec part = if depth < rise { depth } else { rise }

  claim if not (rise <= 0.0) and depth > 0.0 and not (rise.is_finite() and depth.is_finite()) {
    is_fraction(F32(F64(part) / (F64(rise) + F64(depth))))
  }

  if rise > 0.0 and depth > 0.0 and not (rise.is_finite() and depth.is_finite()) {
    prove F64(rise) + F64(depth) == F64.infinity()
    prove (F64(part) / F64.infinity()).is_nan() or F64(part) / F64.infinity() == 0.0
  }
}
