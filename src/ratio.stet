// Ratios as they're written on paper, for claims. They're never reduced, and have no size limit.

pub spec data Ratio { top: Int, bottom: Int }

pub spec fn ratio(top: Int, bottom: Int) -> Ratio { Ratio { top, bottom } }

pub spec fn Ratio.times(self, other: Ratio) -> Ratio {
  ratio(@top * other.top, @bottom * other.bottom)
}

pub spec fn Ratio.over(self, other: Ratio) -> Ratio {
  ratio(@top * other.bottom, @bottom * other.top)
}

pub spec fn Ratio.plus(self, other: Ratio) -> Ratio {
  ratio(@top * other.bottom + other.top * @bottom, @bottom * other.bottom)
}

pub spec fn Ratio.is_at_most(self, other: Ratio) -> Bool {
  @bottom > 0 and other.bottom > 0 and @top * other.bottom <= other.top * @bottom
}

// Both are numbers, and they're the same one.
pub spec fn Ratio.equals(self, other: Ratio) -> Bool {
  @bottom > 0 and other.bottom > 0 and @top * other.bottom == other.top * @bottom
}

pub proof fn equals_chains(a: Ratio, b: Ratio, c: Ratio) {
  require a.equals(b), b.equals(c)

  about a.equals(b), b.equals(c)
  claim a.equals(c)
}

// If `product` is a times b, then it's also the product of any ratios that equal those.
pub proof fn same_product(product: Ratio, a: Ratio, b: Ratio, same_a: Ratio, same_b: Ratio) {
  require product.equals(a.times(b)), a.equals(same_a), b.equals(same_b)

  about product.equals(a.times(b)), a.equals(same_a), b.equals(same_b)
  claim product.equals(same_a.times(same_b))
}

pub proof fn same_quotient(quotient: Ratio, a: Ratio, b: Ratio, same_a: Ratio, same_b: Ratio) {
  require quotient.equals(a.over(b)), a.equals(same_a), b.equals(same_b)

  about quotient.equals(a.over(b)), a.equals(same_a), b.equals(same_b)
  claim quotient.equals(same_a.over(same_b))
}
