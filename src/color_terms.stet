// The terms in which this module states its claims, and a law that follows. None of this runs.
part of color

// Adds up from the first pair to the last, since the order of a sum of floats affects its rounding.
spec fn sum_of_products(left: [F64], right: [F64]) -> F64 {
  a = left.last() else return 0.0
  b = right.last() else return 0.0
  sum_of_products(left[..left.size - 1], right[..right.size - 1]) + a * b
}

// A perfect white's X, Y or Z.
spec fn white_of(lamp: Lamp, weight: Spectrum) -> F64 {
  sum_of_products(lamp.power.values, weight.values)
}

spec fn has_white(lamp: Lamp, weight: Spectrum) -> Bool {
  lamp.power.has_wavelengths_of(weight)
    and F64.smallest_normal() <= white_of(lamp, weight) <= F64.max_value()
}

// Whether the tables share their wavelengths, and give a white some X, Y and Z.
pub spec fn can_see_by(lamp: Lamp, weights: Weights) -> Bool {
  has_white(lamp, weights.x) and has_white(lamp, weights.y) and has_white(lamp, weights.z)
}

// Whether the column `at` has a row's first largest value.
spec fn is_peak(row: Spectrum, at: Int) -> Bool {
  0 <= at < row.values.size and every i, value in row.values {
    value <= row.values[at] and (i >= at or value < row.values[at])
  }
}

// Whether z peaks before y, and y before x, as they do for any observer.
pub spec fn Weights.peak_in_order(self) -> Bool {
  any z in 0..@z.values.size {
    any y in 0..@y.values.size {
      any x in 0..@x.values.size {
        is_peak(@z, z) and is_peak(@y, y) and is_peak(@x, x) and z < y < x
      }
    }
  }
}

spec fn are_shares(shares: [F64], lamp: Lamp, weight: Spectrum) -> Bool {
  shares.size == lamp.power.values.size == weight.values.size and every i, share in shares {
    identical(share, lamp.power.values[i] * weight.values[i] / white_of(lamp, weight))
  }
}

// Whether this is its lamp as seen by an observer with these weights.
pub spec fn Light.has_weights(self, weights: Weights) -> Bool {
  are_shares(@x, @lamp, weights.x)
    and are_shares(@y, @lamp, weights.y)
    and are_shares(@z, @lamp, weights.z)
}

// The sample's color, as CIELAB defines it. Other modules' claims use this in place of `color_of`,
// since it has a value for every input.
pub spec fn Light.cielab(self, sample: Spectrum) -> Color {
  opaque
  x = cielab_f(sum_of_products(@x, sample.values))
  y = cielab_f(sum_of_products(@y, sample.values))
  z = cielab_f(sum_of_products(@z, sample.values))
  Color {
    lightness: in_range(116.0 * y - 16.0),
    red: in_range(500.0 * (x - y)),
    yellow: in_range(200.0 * (y - z)),
  }
}

// The zero is never compared with anything, since `color_of` doesn't return in that case.
spec fn in_range(value: F64) -> Coordinate {
  if -1000.0 <= value <= 1000.0 { value } else { 0.0 }
}

spec fn cielab_f(ratio: F64) -> F64 {
  if ratio > 216.0 / 24389.0 { ratio.cbrt() } else { (24389.0 / 27.0 * ratio + 16.0) / 116.0 }
}

// No real table is refused for want of a white. It's enough that the lamp and the weight overlap at
// one wavelength, `at`, and that their numbers are of an earthly size.
pub proof fn ordinary_tables_have_a_white(lamp: Lamp, weight: Spectrum, at: Size) {
  require lamp.power.has_wavelengths_of(weight), at < weight.values.size <= 1_000_000
  require every power in lamp.power.values { power <= 1e12 }
  require every value in weight.values { value <= 1e12 }
  require lamp.power.values[at] >= 1e-9, weight.values[at] >= 1e-9

  claim has_white(lamp, weight)

  sum_is_in_range(lamp.power.values, weight.values, at)
}

proof fn sum_is_in_range(left: [F64], right: [F64], at: Size) {
  require left.size == right.size <= 1_000_000
  require every a in left { 0.0 <= a <= 1e12 }
  require every b in right { 0.0 <= b <= 1e12 }

  claim 0.0 <= sum_of_products(left, right) <= F64(left.size) * 2e24
  claim if at < left.size and left[at] >= 1e-9 and right[at] >= 1e-9 {
    sum_of_products(left, right) >= 1e-19
  }

  if left.size > 0 {
    last = left.size - 1
    sum_is_in_range(left[..last], right[..last], at)
    one_more_product(sum_of_products(left[..last], right[..last]), left[last], right[last], last)
  }
}

proof fn one_more_product(sum: F64, a: F64, b: F64, count: Size) {
  require count < 1_000_000, 0.0 <= sum <= F64(count) * 2e24, 0.0 <= a <= 1e12, 0.0 <= b <= 1e12

  claim 0.0 <= sum + a * b <= F64(count + 1) * 2e24
  claim if sum >= 1e-19 { sum + a * b >= 1e-19 }
}
