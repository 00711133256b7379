// Steps in the proofs of the bounds on a total and on its units. The prover follows the rounding of
// only a short formula, so each lemma takes one part. None of this runs.
part of difference

// Whether `a` is at most `b`, give or take rounding.
spec fn at_most(a: F64, b: F64) -> Bool { a <= b * 1.000000000001 + 1e-20 }

// This is the triangle inequality, in the plane of a* and b*.
proof fn chroma_is_part_of_the_change(one: Color, other: Color) {
  spec red = other.red - one.red
  spec yellow = other.yellow - one.yellow
  spec chroma = chroma_of(other) - chroma_of(one)

  claim chroma.abs() <= 3000.0
  claim chroma * chroma <= red * red + yellow * yellow + 1e-7

  cauchy_schwarz(one.red, one.yellow, other.red, other.yellow)
}

proof fn cauchy_schwarz(a: F64, b: F64, c: F64, d: F64) {
  require a.abs() <= 1000.0, b.abs() <= 1000.0, c.abs() <= 1000.0, d.abs() <= 1000.0

  claim a * c + b * d <= (a * a + b * b).sqrt() * (c * c + d * d).sqrt() + 1e-8
}

// The squares of lightness, chroma and hue add up to the square of the plain distance, and each is
// then divided by a unit that's between `narrow` and `wide`.
proof fn units_add_up(
  scale: Scale,
  lightness: F64,
  red: F64,
  yellow: F64,
  chroma: F64,
  narrow: Unit,
  wide: Unit,
) {
  require lightness.abs() <= 2001.0, red.abs() <= 2001.0, yellow.abs() <= 2001.0
  require chroma.abs() <= 3000.0, chroma * chroma <= red * red + yellow * yellow + 1e-7
  require narrow <= scale.lightness <= wide
  require narrow <= scale.chroma <= wide
  require narrow <= scale.hue <= wide

  spec square = lightness * lightness + red * red + yellow * yellow
  spec hue_squared = max(red * red + yellow * yellow - chroma * chroma, 0.0)
  spec l = (lightness / scale.lightness) * (lightness / scale.lightness)
  spec c = (chroma / scale.chroma) * (chroma / scale.chroma)
  spec h = hue_squared / (scale.hue * scale.hue)

  claim square.sqrt() <= (l + c + h).sqrt() * wide * 1.00000001 + 1e-9
  claim (l + c + h).sqrt() * narrow <= square.sqrt() * 1.00000001 + 5e-4

  change_in_units(lightness, scale.lightness, narrow, wide)
  change_in_units(chroma, scale.chroma, narrow, wide)
  square_in_units(hue_squared, scale.hue, narrow, wide)
  prove at_most(square, lightness * lightness + chroma * chroma + hue_squared)
  prove lightness * lightness + chroma * chroma + hue_squared <= square * 1.000000000001 + 1.5e-7
  root_is_large_enough(l, c, h, wide, square)
  root_is_small_enough(l, c, h, narrow, square)
}

proof fn change_in_units(change: F64, unit: Unit, narrow: Unit, wide: Unit) {
  require change.abs() <= 3000.0, narrow <= unit <= wide

  claim 0.0 <= (change / unit) * (change / unit) <= 1e14
  claim at_most(change * change, (change / unit) * (change / unit) * (wide * wide))
  claim at_most((change / unit) * (change / unit) * (narrow * narrow), change * change)
}

proof fn square_in_units(square: F64, unit: Unit, narrow: Unit, wide: Unit) {
  require 0.0 <= square <= 1e7, narrow <= unit <= wide

  claim 0.0 <= square / (unit * unit) <= 1e14
  claim at_most(square, square / (unit * unit) * (wide * wide))
  claim at_most(square / (unit * unit) * (narrow * narrow), square)
}

proof fn root_is_large_enough(l: F64, c: F64, h: F64, wide: Unit, square: F64) {
  require 0.0 <= l <= 1e14, 0.0 <= c <= 1e14, 0.0 <= h <= 1e14, 0.0 <= square <= 1e8
  require square
    <= (l * (wide * wide) + c * (wide * wide) + h * (wide * wide)) * 1.0000000001 + 1e-19

  claim square.sqrt() <= (l + c + h).sqrt() * wide * 1.00000001 + 1e-9
}

proof fn root_is_small_enough(l: F64, c: F64, h: F64, narrow: Unit, square: F64) {
  require 0.0 <= l <= 1e14, 0.0 <= c <= 1e14, 0.0 <= h <= 1e14, 0.0 <= square <= 1e8
  require l * (narrow * narrow) + c * (narrow * narrow) + h * (narrow * narrow)
    <= square * 1.0000000001 + 2e-7

  claim (l + c + h).sqrt() * narrow <= square.sqrt() * 1.00000001 + 5e-4
}

proof fn rounding_keeps_the_bounds(
  straight: F64,
  unrounded: F64,
  total: F64,
  narrow: Unit,
  wide: Unit,
) {
  require 0.0 <= straight <= 1e4, 0.0 <= unrounded <= 1e8
  require unrounded - 1e-6 <= total <= unrounded + 0.01
  require straight <= unrounded * wide * 1.00000001 + 1e-9
  require unrounded * narrow <= straight * 1.00000001 + 5e-4

  claim straight <= (total + 1e-5) * wide * 1.000001
  claim (total - 0.01001) * narrow <= straight * 1.000001 + 0.001
}

proof fn blend_is_a_share(f: F64, t: F64) {
  require 0.0 <= f <= 1.0000001, 0.36 <= t <= 0.77

  claim 0.359 <= f * t + 1.0 - f <= 1.000001
}

proof fn an_idle_unit_has_no_effect(a: Scale, b: Scale, reference: Color, sample: Color) {
  require a.hue == b.hue
  require a.lightness == b.lightness or sample.lightness == reference.lightness
  require a.chroma == b.chroma or chroma_of(sample) == chroma_of(reference)

  claim a.distance(reference, sample) == b.distance(reference, sample)

  same_quotient(sample.lightness, reference.lightness, a.lightness, b.lightness)
  same_quotient(chroma_of(sample), chroma_of(reference), a.chroma, b.chroma)
  prove identical(a.hue, b.hue)
  prove identical(a.unrounded_distance(reference, sample), b.unrounded_distance(reference, sample))
}

proof fn same_quotient(one: F64, other: F64, a: Unit, b: Unit) {
  require one.abs() <= 1500.0, other.abs() <= 1500.0, a == b or one == other

  claim identical((one - other) / a, (one - other) / b)
}
