// Ratios as they're written on paper, for claims. They're never reduced, and have no size limit.

pub spec data Ratio { top: Int, bottom: Int }

pub spec fn ratio(top: Int, bottom: Int) -> Ratio { Ratio { top, bottom } }

pub spec fn Ratio.times(self, other: Ratio) -> Ratio {
  ratio(@top * other.top, @bottom * other.bottom)
}

pub spec fn Ratio.over(self, other: Ratio) -> Ratio {
  ratio(@top * other.bottom, @bottom * other.top)
}

// Both are numbers, and they're the same one.
pub spec fn Ratio.equals(self, other: Ratio) -> Bool {
  @bottom > 0 and other.bottom > 0 and @top * other.bottom == other.top * @bottom
}
