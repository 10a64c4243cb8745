// Ratios as they're written on paper, for claims. They're never reduced, and have no size limit.

pub spec data Ratio { top: Int, bottom: Int }

pub spec fn ratio(top: Int, bottom: Int) -> Ratio { Ratio { top, bottom } }

pub spec fn Ratio.times(self, other: Ratio) -> Ratio {
  ratio(@top * other.top, @bottom * other.bottom)
}

pub spec fn Ratio.over(self, other: Ratio) -> Ratio {
  ratio(@top * other.bottom, @bottom * other.top)
}

pub spec fn Ratio.plus(self, other: Ratio) -> Ratio {
  ratio(@top * other.bottom + other.top * @bottom, @bottom * other.bottom)
}

pub spec fn Ratio.is_at_most(self, other: Ratio) -> Bool {
  @bottom > 0 and other.bottom > 0 and @top * other.bottom <= other.top * @bottom
}

// Both are numbers, and they're the same one.
pub spec fn Ratio.equals(self, other: Ratio) -> Bool {
  @bottom > 0 and other.bottom > 0 and @top * other.bottom == other.top * @bottom
}

pub proof fn equals_chains(a: Ratio, b: Ratio, c: Ratio) {
  require a.equals(b), b.equals(c)

  about a.equals(b), b.equals(c)
  claim a.equals(c)

  multiply_both_sides(a.top * b.bottom, b.top * a.bottom, c.bottom)
  multiply_both_sides(b.top * c.bottom, c.top * b.bottom, a.bottom)
  scaling_keeps_order(a.top * c.bottom, c.top * a.bottom, b.bottom)
}

// If `product` is a times b, then it's also the product of any ratios that equal those.
pub proof fn same_product(product: Ratio, a: Ratio, b: Ratio, same_a: Ratio, same_b: Ratio) {
  require product.equals(a.times(b)), a.equals(same_a), b.equals(same_b)

  about product.equals(a.times(b)), a.equals(same_a), b.equals(same_b)
  claim product.equals(same_a.times(same_b))

  multiply_both_sides(a.top * same_a.bottom, same_a.top * a.bottom, b.top * same_b.bottom)
  multiply_both_sides(b.top * same_b.bottom, same_b.top * b.bottom, same_a.top * a.bottom)
  equals_chains(product, a.times(b), same_a.times(same_b))
}

pub proof fn same_quotient(quotient: Ratio, a: Ratio, b: Ratio, same_a: Ratio, same_b: Ratio) {
  require quotient.equals(a.over(b)), a.equals(same_a), b.equals(same_b)

  about quotient.equals(a.over(b)), a.equals(same_a), b.equals(same_b)
  claim quotient.equals(same_a.over(same_b))

  prove b.top > 0 and same_b.top > 0
  same_product(quotient, a, ratio(b.bottom, b.top), same_a, ratio(same_b.bottom, same_b.top))
}
