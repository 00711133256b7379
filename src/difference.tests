import ./color { Coordinate }

fn lab(lightness: Coordinate, red: Coordinate, yellow: Coordinate) -> Color {
  Color { lightness, red, yellow }
}

fn cielab(reference: Color, sample: Color) -> Difference {
  Scale.new(:cielab, reference).difference(reference, sample)
}

fn cmc(lightness: LightnessWeight, chroma: ChromaWeight, reference: Color, sample: Color) -> F64 {
  scale = Scale.new(:cmc(CmcWeights { lightness, chroma }), reference)
  scale.unrounded_distance(reference, sample)
}

test "CIELAB is the straight distance, and its parts keep their signs" {
  expect cielab(lab(50.0, 10.0, -5.0), lab(48.0, 13.0, -11.0))
    == Difference { total: 7, lightness: -2, red: 3, yellow: -6 }
}

test "CMC agrees with values that other color libraries give" {
  dark = lab(0.9, 16.3, -2.22)
  expect (cmc(2, 1, dark, lab(0.7, 14.2, -1.8)) - 1.443).abs() < 0.001
  expect (cmc(1, 1, dark, lab(0.7, 14.2, -1.8)) - 1.482).abs() < 0.001

  vivid = lab(100.0, 21.57210357, 272.2281935)
  expect (cmc(2, 1, vivid, lab(100.0, 426.67945353, 72.39590835)) - 172.70477).abs() < 1e-4
  expect (cmc(2, 1, vivid, lab(100.0, 74.05216981, 276.45318193)) - 20.59733).abs() < 1e-4
  expect (cmc(2, 1, vivid, lab(100.0, 8.32281957, -73.58297716)) - 121.71841).abs() < 1e-4
}

test "each CMC weight forgives its own kind of error" {
  gray = lab(50.0, 0.0, 0.0)

  // For this gray, a unit of lightness is 2.04875 / 1.8825, and one of chroma is 0.638.
  expect (cmc(2, 1, gray, lab(52.0, 0.0, 0.0)) - 1.8825 / 2.04875).abs() < 1e-9
  expect (cmc(2, 1, gray, lab(50.0, 0.638, 0.0)) - 1.0).abs() < 1e-9
  expect (cmc(2, 4, gray, lab(50.0, 0.638, 0.0)) - 0.25).abs() < 1e-9
}

test "neither CMC weight forgives an error in hue" {
  // These have the same lightness and chroma, and are 10 * sqrt(2) apart in hue. For the first, SC
  // is 0.638 / 1.131 + 0.638, F is sqrt(100 / 119) and T is 0.36 + 0.4 * cos(35°), so SH is
  // 0.857916.
  total = cmc(each(0.5, 1, 2), each(1, 1.5, 3), lab(50.0, 10.0, 0.0), lab(50.0, 0.0, 10.0))
  expect (total - 14.142136 / 0.857916).abs() < 1e-4
}

type Tint = F64 where 0.0 <= it <= 100.0

test "opposite tints on a gray add up, by any formula" (
  formula: Formula,
  lightness: Coordinate,
  one: Tint,
  other: Tint,
  degrees: u16,
) {
  angle = F64(degrees).to_radians()
  gray = lab(lightness, 0.0, 0.0)
  left = lab(lightness, one * angle.cos(), one * angle.sin())
  right = lab(lightness, -other * angle.cos(), -other * angle.sin())

  scale = Scale.new(formula, gray)
  sum = scale.unrounded_distance(gray, left) + scale.unrounded_distance(gray, right)
  expect scale.unrounded_distance(left, right) >= sum - 1e-4
}

// This tries the check that `Standard.new` is let off when it claims that it never panics.
test "the unit of hue is a part of the unit of chroma, all the way around the hue circle" {
  chroma = each(0.0, 1e-200, 1.0, 30.0, 1000.0)
  formula = Formula.cmc(CmcWeights { lightness: 1, chroma: 1 })
  for degrees in 0..360 {
    angle = F64(degrees).to_radians()
    scale = Scale.new(formula, lab(50.0, chroma * angle.cos(), chroma * angle.sin()))
    expect 0.359 * scale.chroma <= scale.hue <= 1.001 * scale.chroma
  }
}

test "a total is rounded up, but not for floating-point noise" {
  expect cielab(lab(50.0, 0.0, 0.0), lab(51.004, 0.0, 0.0)).total == 1.01
  expect cielab(lab(50.0, 0.0, 0.0), lab(50.0001, 0.0, 0.0)).total == 0.01
  expect cielab(lab(0.0, 0.0, 0.0), lab(0.1 + 0.2, 0.0, 0.0)).total == 0.30
}

test "only what's under half a millionth is dropped as noise" {
  expect round_up(1.0000004) == 1.00
  expect round_up(1.0000006) == 1.01
}

test "shifts name the direction of the error, largest first" {
  expect Difference { total: 1, lightness: 0.2, red: -0.9, yellow: 0.4 }.shifts() == [
    Shift { direction: :greener, amount: 0.9 },
    Shift { direction: :yellower, amount: 0.4 },
    Shift { direction: :lighter, amount: 0.2 },
  ]
  expect Difference { total: 1, lightness: -0.5, red: 0.5, yellow: -0.5 }.shifts() == [
    Shift { direction: :darker, amount: 0.5 },
    Shift { direction: :redder, amount: 0.5 },
    Shift { direction: :bluer, amount: 0.5 },
  ]
  expect Difference { total: 0, lightness: 0, red: 0, yellow: 0 }.shifts().is_empty()
}

test "two colors are as far apart whichever comes first" (
  formula: Formula,
  master: Color,
  one: Color,
  other: Color,
) {
  scale = Scale.new(formula, master)
  expect scale.unrounded_distance(one, other) == scale.unrounded_distance(other, one)
  expect scale.distance(one, other) == scale.distance(other, one)
  expect scale.distance(one, other) >= 0
}
