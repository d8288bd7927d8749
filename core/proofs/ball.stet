// Lemmas for the claims in ball.stet.

part of ball

proof fn cut_is_within_last_place(center: Int, scale: Int, cut: Int, bits: Int) {
  spec unit = big.power(2, scale - bits)

  require bits <= scale, cut * unit <= center < (cut + 1) * unit

  claim dyadic(center, -scale).minus(dyadic(cut, -bits)).is_within(dyadic(1, -bits))

  ratio.big_power_is_shift(scale - bits)
  ratio.dyadic_aligned(center, -scale, cut, -bits, -scale)
  ratio.dyadic_order(center - cut * unit, -scale, 1, -bits)
}

proof fn centers_line_up(a: Ball, b: Ball) {
  spec scale = max(a.scale, b.scale)
  spec left = a.center.value() * big.power(2, scale - a.scale)
  spec right = b.center.value() * big.power(2, scale - b.scale)
  claim a.middle().plus(b.middle()).is_same(dyadic(left + right, -scale))
  claim a.middle().minus(b.middle()).is_same(dyadic(left - right, -scale))

  ratio.big_power_is_shift(scale - a.scale)
  ratio.big_power_is_shift(scale - b.scale)
  ratio.dyadic_aligned(a.center.value(), -a.scale, b.center.value(), -b.scale, -scale)
}

// xy - ab = a(y - b) + y(x - a)
proof fn product_error(x: Ratio, y: Ratio, a: Ratio, b: Ratio) {
  claim x.times(y).minus(a.times(b)).is_within(a.times(y.minus(b)).plus(y.times(x.minus(a))))

  ratio.distances_add(x.times(y), a.times(y), a.times(b))
  ratio.distance_of_products(x, a, y)
  ratio.distance_of_products(y, b, a)
  ratio.same_sums(
    x.times(y).minus(a.times(y)),
    a.times(y).minus(a.times(b)),
    y.times(x.minus(a)),
    a.times(y.minus(b)),
  )
  ratio.adding_zero(a.times(y.minus(b)), y.times(x.minus(a)))
}
