// Lemmas for the claims in ball.stet.

part of ball

proof fn cut_is_within_last_place(center: Int, scale: Int, cut: Int, bits: Int) {
  spec unit = big.power(2, scale - bits)

  require bits <= scale, cut * unit <= center < (cut + 1) * unit

  claim dyadic(center, -scale).minus(dyadic(cut, -bits)).is_within(dyadic(1, -bits))

  ratio.big_power_is_shift(scale - bits)
  ratio.dyadic_aligned(center, -scale, cut, -bits, -scale)
  ratio.dyadic_order(center - cut * unit, -scale, 1, -bits)
}

proof fn centers_line_up(a: Ball, b: Ball) {
  spec scale = max(a.scale, b.scale)
  spec left = a.center.value() * big.power(2, scale - a.scale)
  spec right = b.center.value() * big.power(2, scale - b.scale)
  claim a.middle().plus(b.middle()).is_same(dyadic(left + right, -scale))
  claim a.middle().minus(b.middle()).is_same(dyadic(left - right, -scale))

  ratio.big_power_is_shift(scale - a.scale)
  ratio.dyadic_aligned(a.center.value(), -a.scale, b.center.value(), -b.scale, -scale)
}

// xy - ab = a(y - b) + y(x - a)
proof fn product_error(x: Ratio, y: Ratio, a: Ratio, b: Ratio) {
  claim x.times(y).minus(a.times(b)).is_within(a.times(y.minus(b)).plus(y.times(x.minus(a))))

  ratio.distances_add(x.times(y), a.times(y), a.times(b))
  ratio.same_sums(
    x.times(y).minus(a.times(y)),
    a.times(y).minus(a.times(b)),
    y.times(x.minus(a)),
    a.times(y.minus(b)),
  )
}

// x/y - a/b = ((x - a) + (a/b)(b - y)) / y
proof fn quotient_error(x: Ratio, y: Ratio, a: Ratio, b: Ratio) {
  spec center = a.over(b)

  require y.top != 0, b.top != 0

  claim x.over(y).minus(center).is_within(x.minus(a).plus(center.times(b.minus(y))).over(y))

  spec error = x.minus(a).plus(center.times(b.minus(y)))
  ratio.distance_of_quotient(x, y, center)
  ratio.distances_add(x, a, center.times(y))
  ratio.same_distance(center.times(y), center.times(b), a)
  ratio.distance_of_products(b, y, center)
  ratio.same_sums(
    x.minus(a),
    center.times(b).minus(center.times(y)),
    x.minus(a),
    a.minus(center.times(y)),
  )
  ratio.same_sums(
    x.minus(a),
    center.times(b).minus(center.times(y)),
    x.minus(a),
    center.times(b.minus(y)),
  )
  ratio.quotient_is_within(x.minus(center.times(y)), y, error.over(y))
  ratio.quotient_is_within(error, y, error.over(y))
}

proof fn remainder_is_within_last_place(
  a: Ball,
  b: Ball,
  quotient: Int,
  remainder: Int,
  bits: Int,
) {
  spec divisor = b.center.value()
  spec exact_quotient = a.middle().over(b.middle())

  require a.scale <= bits, max(remainder, -remainder) < max(divisor, -divisor)
  require quotient * divisor + remainder
    == a.center.value() * big.power(2, bits - a.scale + b.scale)

  claim exact_quotient.minus(dyadic(quotient, -bits)).is_within(dyadic(1, -bits))
  claim if remainder == 0 { exact_quotient.is_same(dyadic(quotient, -bits)) }

  spec low = -bits - b.scale
  spec rounded = dyadic(quotient, -bits)
  spec left_over = a.middle().minus(rounded.times(b.middle()))
  ratio.big_power_is_shift(bits - a.scale + b.scale)
  ratio.dyadic_product(quotient, -bits, divisor, -b.scale)
  ratio.same_distance(a.middle(), rounded.times(b.middle()), dyadic(quotient * divisor, low))
  ratio.dyadic_aligned(a.center.value(), -a.scale, quotient * divisor, low, low)
  prove left_over.is_within(dyadic(remainder, low))

  ratio.dyadic_size(remainder, low)
  ratio.dyadic_size(divisor, low)
  ratio.dyadic_order(max(remainder, -remainder), low, max(divisor, -divisor), low)
  ratio.dyadic_product(1, -bits, divisor, -b.scale)
  ratio.quotient_is_within(left_over, b.middle(), dyadic(1, -bits))
  ratio.distance_of_quotient(a.middle(), b.middle(), rounded)
  ratio.distance_basics(exact_quotient, rounded)
}

proof fn zeros_can_go(center: big.Integer, scale: Size, zeros: Int, dropped: Size) {
  require dropped <= zeros, center.magnitude.value() % (1 << zeros) == 0
  claim dyadic(center.shr(dropped).value(), dropped - scale).is_same(dyadic(center.value(), -scale))

  spec odd = center.magnitude.value() / (1 << zeros)
  spec kept = (if center.negative { -odd } else { odd }) * (1 << (zeros - dropped))
  ratio.big_power_is_shift(dropped)
  ratio.dyadic_shift(kept, dropped - scale, dropped)
}

proof fn divisor_is_beyond(divisor: Ball, y: Ratio) {
  spec least = divisor.center_below().sub_down(divisor.radius)

  require divisor.holds(y)

  claim least.is_lower_bound(y) and divisor.radius.is_upper_bound(divisor.middle().minus(y))

  ratio.distance_basics(y, divisor.middle())
  ratio.distance_basics(divisor.middle(), y)
  if least is not :zero {
    ratio.sum_is_beyond(
      divisor.middle(),
      y.minus(divisor.middle()),
      divisor.center_below().value(),
      divisor.radius.value(),
    )
  }
}

// Rounding a center by up to a last place adds that much to the radius.
proof fn center_can_move(radius: Magnitude, center: Ratio, rounded: Ratio, bits: Size) {
  require center.minus(rounded).is_within(dyadic(1, -bits))
  claim every x: Ratio {
    if radius.is_upper_bound(x.minus(center)) {
      (if center.is_same(rounded) { radius.is_upper_bound(x.minus(rounded)) })
        and radius.add_up(last_place(bits)).is_upper_bound(x.minus(rounded))
    }
  } by {
    ratio.distances_add(x, center, rounded)
    if center.is_same(rounded) { ratio.same_distance(x, center, rounded) }
  }
}

proof fn root_is_within_last_place(a: Ball, root: Int, bits: Int) {
  spec square = a.center.value() * big.power(2, 2 * bits - a.scale)
  spec low = dyadic(root, -bits)
  spec high = low.plus(dyadic(1, -bits))

  require a.scale <= bits, root >= 0, root * root <= square < (root + 1) * (root + 1)

  claim low.times(low).is_within(a.middle()) and a.middle().is_within(high.times(high))

  spec next = dyadic(root + 1, -bits)
  ratio.big_power_is_shift(2 * bits - a.scale)
  ratio.dyadic_product(root, -bits, root, -bits)
  ratio.dyadic_order(root * root, -2 * bits, a.center.value(), -a.scale)
  ratio.dyadic_order(a.center.value(), -a.scale, (root + 1) * (root + 1), -2 * bits)
  ratio.dyadic_product(root + 1, -bits, root + 1, -bits)
  ratio.dyadic_sum(root, 1, -bits)
  ratio.product_is_within(next, next, high, high)
}

// If √a is from t to t + u, and x is within et of a, then √x is within e + u of t.
proof fn root_error(x: Ratio, a: Ratio, t: Ratio, u: Ratio, e: Ratio, radius: Ratio) {
  spec next = t.plus(u)

  require t.top >= 0, u.top >= 0, e.top >= 0, radius.top >= 0
  require t.times(t).is_within(a), a.is_within(next.times(next))
  require x.minus(a).is_within(e.times(t)), e.plus(u).is_within(radius)

  claim is_root_between(x, t.minus(radius), t.plus(radius))

  // x <= (t + u)² + e(t + u) <= (t + u + e)²
  spec high = t.plus(radius)
  ratio.distance_basics(x, a)
  ratio.sum_basics(t, u, e)
  ratio.sum_basics(next, e, next)
  ratio.product_is_within(e, t, e, next)
  ratio.sum_is_within(a, x.minus(a), next.times(next), e.times(next))
  ratio.sum_is_within(t, e.plus(u), t, radius)
  ratio.product_is_within(next.plus(e), next, high, high)

  // x >= t² - et >= (t - e)²
  spec low = t.minus(radius)
  ratio.sum_basics(e, u, t)
  ratio.difference_basics(t, radius, t)
  if low.top > 0 {
    ratio.difference_basics(t, e, t)
    ratio.sum_is_beyond(a, x.minus(a), t.times(t), e.times(t))
    ratio.sum_is_beyond(t, e, t, radius)
    ratio.product_is_within(low, low, t.minus(e), t)
  }
}
