// Lemmas about rounding. They rest on one fact: rounding never puts two numbers in the other order.

pub proof fn at_most_half(part: F32, rest: F32) {
  require part > 0.0, rest > 0.0, part.is_finite(), rest.is_finite()
  claim if part <= rest { 0.0 <= F32(F64(part) / (F64(part) + F64(rest))) <= 0.5 }

  prove 1e-46 <= F64(part) <= 1e39
  prove 1e-46 <= F64(rest) <= 1e39
  prove if part <= rest { 0.0 <= F64(part) / (F64(part) + F64(rest)) <= 0.500000001 }
}

pub proof fn stays_inside(near: F32, far: F32, fraction: F32) {
  require near.is_finite(), far.is_finite(), 0.0 <= fraction <= 0.5, near >= 0.0, far >= 0.0
  claim near + (fraction * far - fraction * near) >= 0.0

  prove fraction * far >= 0.0
  prove fraction * near <= 1.0 * near
  prove fraction * far - fraction * near >= 0.0 - fraction * near
  prove fraction * far - fraction * near >= -near
  prove near + (fraction * far - fraction * near) >= near + -near
}

pub proof fn stays_outside(near: F32, far: F32, fraction: F32) {
  require near.is_finite(), far.is_finite(), 0.0 <= fraction <= 0.5, near < 0.0, far < 0.0
  claim near + (fraction * far - fraction * near) < 0.0

  half_is_smaller(near)
  prove fraction * far <= 0.0
  prove fraction * near >= 0.5 * near
  prove fraction * far - fraction * near <= 0.0 - fraction * near
  prove fraction * far - fraction * near < -near
}

// The few numbers nearest to 0 round coarsely, so they're taken one range at a time.
proof fn half_is_smaller(x: F32) {
  require x < 0.0, x.is_finite()
  claim 0.5 * x > x

  if x >= -1.4e-45 {
    prove 0.5 * x >= 0.5 * F32(-1.4e-45)
  } else if x >= -2.8e-45 {
    prove 0.5 * x >= 0.5 * F32(-2.8e-45)
  } else if x >= -5.6e-45 {
    prove 0.5 * x >= 0.5 * F32(-5.6e-45)
  } else if x >= -1e-30 {
    prove 0.5 * x > x
  } else {
    prove 0.5 * x > x
  }
}
