// Each operation is tried on the ends and centers of its balls, in exact fractions. Over a ball,
// these operations take their extreme values at the ends.

data Rational { top: big.Integer, bottom: big.Integer }  // The bottom is positive.

fn scaled(n: big.Integer, exponent: Int) -> Rational {
  Rational { top: n.shl(max(exponent, 0)), bottom: big.Integer.from_int(1).shl(max(-exponent, 0)) }
}

fn Rational.plus(self, o: Rational) -> Rational {
  Rational { top: @top.mul(o.bottom).add(o.top.mul(@bottom)), bottom: @bottom.mul(o.bottom) }
}

fn Rational.minus(self, o: Rational) -> Rational {
  @plus(Rational { top: o.top.neg(), bottom: o.bottom })
}

fn Rational.times(self, o: Rational) -> Rational {
  Rational { top: @top.mul(o.top), bottom: @bottom.mul(o.bottom) }
}

fn Rational.at_most(self, o: Rational) -> Bool { @minus(o).top.sign() <= 0 }

fn Rational.over(self, o: Rational) -> Rational {
  @times(Rational { top: o.bottom.mul_int(o.top.sign()), bottom: o.top.abs() })
}

fn ratio_of(m: Magnitude) -> Rational {
  match m {
    :zero => scaled(big.Integer.from_int(0), 0)
    :finite(mantissa, exponent) => scaled(big.Integer.from_int(mantissa), exponent)
    :huge => panic("huge has no value")
  }
}

// Returns the low end, the center and the high end.
fn points(ball: Ball) -> List<Rational> {
  center = scaled(ball.center, -ball.scale)
  [center.minus(ratio_of(ball.radius)), center, center.plus(ratio_of(ball.radius))]
}

fn holds(ball: Ball, x: Rational) -> Bool {
  ball.radius is :huge or (points(ball)[0].at_most(x) and x.at_most(points(ball)[2]))
}

data Sample { high: i32, low: Int, shift: u8, scale: u8, radius: u16, radius_places: u8 }

fn Sample.ball(self) -> Ball {
  center = big.Integer.from_int(@high).shl(@shift).add_int(@low)
  Ball { center, scale: @scale, radius: magnitude.round_up(@radius, -Int(@radius_places)) }
}

test "sums, differences and products are enclosed" (a: Sample, b: Sample, bits: u8) {
  for x in points(a.ball()) {
    expect holds(a.ball().shortened(bits), x) and holds(a.ball().centered_on_zero(), x)
    for y in points(b.ball()) {
      expect holds(a.ball().add(b.ball()), x.plus(y))
      expect holds(a.ball().sub(b.ball()), x.minus(y))
      expect holds(a.ball().mul(b.ball(), bits), x.times(y))
    }
  }
}

test "quotients are enclosed" (a: Sample, b: Sample, extra_bits: u8) {
  quotient = a.ball().div(b.ball(), Int(a.scale) + extra_bits)
  divisors = points(b.ball())
  if divisors[0].top.sign() * divisors[2].top.sign() <= 0 {
    expect quotient.radius == :huge
    return
  }

  for x in points(a.ball()) {
    for y in divisors { expect holds(quotient, x.over(y)) }
  }
}

test "roots are enclosed" (a: Sample, extra_bits: u8) {
  root = points(a.ball().sqrt(Int(a.scale) + extra_bits))
  for x in points(a.ball()) {
    if x.top.negative { continue }
    expect root[0].top.negative or root[0].times(root[0]).at_most(x)
    expect not root[2].top.negative and x.at_most(root[2].times(root[2]))
  }
}

test "a ball's sign and size are true of all that it holds" (a: Sample) {
  ball = a.ball()
  for x in points(ball) {
    expect not ball.excludes_zero() or (x.top.sign() == ball.center.sign() and not x.top.is_zero())
    expect Rational { ..x, top: x.top.abs() }.at_most(ratio_of(ball.max_abs()))
  }
}

fn whole(n: Int) -> Ball { exact(big.Integer.from_int(n)) }

test "a ball that only touches zero doesn't exclude it" {
  expect not Ball { ..whole(each(1, -1)), radius: magnitude.one }.excludes_zero()
  expect not whole(0).excludes_zero()
}

test "only a few bits are lost" {
  bits = each(64, 100, 1000)
  root = whole(2).div(whole(3), bits).sqrt(bits)
  result = root.mul(root, bits).div(root, bits).sub(root)
  expect result.max_abs().is_below(last_place(bits - 4))
}

test "a fraction that ends stays short and exact" {
  expect whole(-6).div(whole(8), 1000) == Ball { ..whole(-3), scale: 2 }
}

// These are what `is_big_right` supposes.
fn check_big(n: big.Nat) {
  one = big.Nat.from_u64(1)
  for square in [n, n.mul(n), n.mul(n).checked_sub(one) else n] {
    root = square.sqrt()
    expect root.pow(2).compare(square) <= 0 and root.add(one).pow(2).compare(square) > 0
  }

  expect if n.trailing_zeros() is some(zeros) { n.shr(zeros).shl(zeros) == n } else { n.is_zero() }
}

test "big's roots and counts of trailing zeros are right" (limbs: List<u64>, shift: u8) {
  check_big(big.Nat.from_limbs(limbs).shl(shift))
}

test "big's roots are right for numbers as long as the default limit makes them" {
  check_big(big.Nat.from_u64(3).pow(each(5_000, 50_000, 661_000)).shl(1001))
}
