// Measures how far one color is from another, and in which direction.
part difference_lemmas

import ./color { Color }

// A difference in color, to a hundredth.
pub type Amount = Decimal(2)

// `cielab` is the plain distance ΔE*ab. `cmc` is CMC(l:c), the usual formula for textiles.
pub type Formula = cielab | cmc(CmcWeights)

// A larger weight forgives more. Most buyers use 2 and 1.
pub data CmcWeights { lightness: LightnessWeight, chroma: ChromaWeight }

// A weight of any size. It multiplies a unit and isn't a difference in color, so it has a type of
// its own, and can't be passed or compared as an `Amount`.
pub type Hundredths = Decimal(2)

pub type LightnessWeight = Hundredths where it > 0

// A smaller weight would give hue a wider unit than chroma, which `Scale` rules out.
pub type ChromaWeight = Hundredths where it >= 1

// The words are those that the JSON reader makes from the two weights' `where` clauses.
pub table CmcWeightError | message: Str {
  low_lightness          | `"lightness": must be more than 0`
  low_chroma             | `"chroma": must be at least 1`
}

pub CmcWeightError is Shown {
  fn text(self) -> Text { @message }
}

pub fn CmcWeights.new(lightness: Hundredths, chroma: Hundredths) -> CmcWeights
    fails CmcWeightError {
  claim never panics
  claim succeeds == (lightness > 0 and chroma >= 1)
  claim if succeeds { result.lightness == lightness and result.chroma == chroma }

  if lightness <= 0 { fail :low_lightness }
  if chroma < 1 { fail :low_chroma }
  CmcWeights { lightness, chroma }
}

// `total` is by the buyer's formula. The others are the signed ΔL*, Δa* and Δb*.
pub data Difference { total: Amount, lightness: Amount, red: Amount, yellow: Amount }

pub type Direction = lighter | darker | redder | greener | yellower | bluer

// One part of a difference, such as 0.40 redder.
pub data Shift { direction: Direction, amount: Amount }

// How many hundredths the color is off in this direction. It's negative if that's the wrong way.
spec fn Difference.toward(self, direction: Direction) -> Int {
  match direction {
    :lighter => @lightness.units
    :darker => -@lightness.units
    :redder => @red.units
    :greener => -@red.units
    :yellower => @yellow.units
    :bluer => -@yellow.units
  }
}

// Returns the ways in which the color is off, largest first.
pub fn Difference.shifts(self) -> List<Shift> {
  claim every part in result {
    part.amount > 0 and part.amount.units == @toward(part.direction)
  }

  claim every direction: Direction {
    result.count(part => part.direction == direction) == if @toward(direction) > 0 { 1 } else { 0 }
  }

  claim every i in 1..result.size { result[i - 1].amount >= result[i].amount }

  shifts = [
    shift(@lightness, :lighter, :darker),
    shift(@red, :redder, :greener),
    shift(@yellow, :yellower, :bluer),
  ]
  shifts.filter(part => part.amount > 0).sorted_by(part => -part.amount)
}

fn shift(change: Amount, up: Direction, down: Direction) -> Shift {
  Shift { direction: if change > 0 { up } else { down }, amount: change.abs() }
}

// How much lightness, chroma and hue each make a difference of 1.
//
// CMC takes these from the standard color. Keeping the master's for every comparison means that two
// readings are as far apart whichever of them comes first.
pub type Scale { lightness: Unit, chroma: Unit, hue: Unit }
  // Opposite tints on a gray differ from it in chroma, but from each other in hue. They'd count for
  // less than their sum if hue had the wider unit. The slack is for rounding.
  claim @hue <= @chroma * 1.00001

// This holds the unit for any weight of lightness or chroma.
pub type Unit = F64 where 0.001 <= it <= 1e18

pub spec fn Scale.widest_unit(self) -> Unit { max(@lightness, max(@chroma, @hue)) }
pub spec fn Scale.narrowest_unit(self) -> Unit { min(@lightness, min(@chroma, @hue)) }

// The plain distance ΔE*ab.
pub spec fn straight_distance(one: Color, other: Color) -> F64 {
  lightness = other.lightness - one.lightness
  red = other.red - one.red
  yellow = other.yellow - one.yellow
  (lightness * lightness + red * red + yellow * yellow).sqrt()
}

pub fn Scale.new(formula: Formula, master: Color) -> Scale {
  claim never panics except [cosine_out_of_range]
  claim if formula is :cielab {
    result.widest_unit() == 1.0 and result.narrowest_unit() == 1.0
  }

  claim if formula is :cmc(weights) { result.has_cmc_sizes(weights) }

  match formula {
    :cielab => Scale { lightness: 1.0, chroma: 1.0, hue: 1.0 }
    :cmc(weights) => cmc_scale(weights, master)
  }
}

// Whether no unit is so wide that it hides an error, or so narrow that it makes one up.
spec fn Scale.has_cmc_sizes(self, weights: CmcWeights) -> Bool {
  0.51 * factor(weights.lightness) <= @lightness <= 2.33 * factor(weights.lightness)
    and 0.63 * factor(weights.chroma) <= @chroma <= 5.51 * factor(weights.chroma)
    and 0.22 <= @hue <= 5.51
}

// The constants here and in `hue_share` are those of ISO 105-J03.
fn cmc_scale(weights: CmcWeights, master: Color) -> Scale {
  claim result.has_cmc_sizes(weights)

  lightness = master.lightness
  chroma = chroma_of(master)
  hue = master.yellow.atan2(master.red).to_degrees().floor_mod(360.0)

  s_l = if lightness < 16.0 { 0.511 } else { 0.040975 * lightness / (1.0 + 0.01765 * lightness) }
  s_c = 0.0638 * chroma / (1.0 + 0.0131 * chroma) + 0.638

  Scale {
    lightness: factor(weights.lightness) * s_l,
    chroma: factor(weights.chroma) * s_c,
    hue: s_c * hue_share(chroma, hue),
  }
}

// Returns the unit of hue as a share of the unweighted unit of chroma.
fn hue_share(chroma: F64, hue: F64) -> F64 {
  proved require 0.0 <= chroma <= 1500.0

  claim never panics except [cosine_out_of_range]
  claim 0.359 <= result <= 1.000001

  f = (chroma.powi(4) / (chroma.powi(4) + 1900.0)).sqrt()
  t = if 164.0 <= hue <= 345.0 {
    0.56 + (0.2 * cosine(hue + 168.0)).abs()
  } else {
    0.36 + (0.4 * cosine(hue + 35.0)).abs()
  }

  proof blend_is_a_share(f, t)
  f * t + 1.0 - f
}

// The prover can bound this for the largest weights too, unlike `F64(weight)`.
fn factor(weight: Hundredths) -> F64 {
  proved require weight > 0

  claim 0.0099 <= result <= 1e17
  claim if weight <= 1000 { (result - F64(weight)).abs() <= 1e-9 }

  F64(weight.units) / 100.0
}

fn cosine(degrees: F64) -> Cosine {
  Cosine.of(degrees.to_radians().cos()) else cosine_out_of_range()
}

type Cosine = F64 where -1.0 <= it <= 1.0

// The prover can't follow a cosine, so this is left to a check at run time.
pub fn cosine_out_of_range() -> never { panic("a cosine is from -1 to 1") }

fn chroma_of(color: Color) -> F64 { (color.red * color.red + color.yellow * color.yellow).sqrt() }

// Returns how `sample` differs from `reference`.
pub fn Scale.difference(self, reference: Color, sample: Color) -> Difference {
  claim never panics
  claim result.total == @distance(reference, sample)
  claim if sample == reference {
    result == Difference { total: 0, lightness: 0, red: 0, yellow: 0 }
  }

  // Each part is the sample's coordinate less the reference's, so it can't point the wrong way.
  claim is_rounded(result.lightness, sample.lightness - reference.lightness)
  claim is_rounded(result.red, sample.red - reference.red)
  claim is_rounded(result.yellow, sample.yellow - reference.yellow)

  Difference {
    total: @distance(reference, sample),
    lightness: round_to_nearest(sample.lightness - reference.lightness),
    red: round_to_nearest(sample.red - reference.red),
    yellow: round_to_nearest(sample.yellow - reference.yellow),
  }
}

// Whether `amount` is `change` to the nearest hundredth.
spec fn is_rounded(amount: Amount, change: F64) -> Bool { (F64(amount) - change).abs() <= 0.005001 }

// Returns just the total of the difference.
pub fn Scale.distance(self, reference: Color, sample: Color) -> Amount {
  claim never panics
  claim 0 <= result <= 1_000_000_000
  claim if sample == reference { result == 0 }

  // It's at least the plain distance in the widest unit, and at most that in the narrowest, apart
  // from rounding. So for CIELAB, it's the plain distance rounded up.
  claim straight_distance(reference, sample) <= (F64(result) + 1e-5) * @widest_unit() * 1.000001
  claim (F64(result) - 0.01001) * @narrowest_unit()
    <= straight_distance(reference, sample) * 1.000001 + 0.001

  unrounded = @unrounded_distance(reference, sample)
  total = round_up(unrounded)
  proof rounding_keeps_the_bounds(
    straight_distance(reference, sample),
    unrounded,
    F64(total),
    @narrowest_unit(),
    @widest_unit(),
  )
  total
}

fn Scale.unrounded_distance(self, reference: Color, sample: Color) -> F64 {
  claim never panics
  claim 0.0 <= result <= 1e8
  claim if sample == reference { result.abs() <= 1e-10 }
  claim straight_distance(reference, sample) <= result * @widest_unit() * 1.00000001 + 1e-9
  claim result * @narrowest_unit() <= straight_distance(reference, sample) * 1.00000001 + 5e-4

  lightness = sample.lightness - reference.lightness
  red = sample.red - reference.red
  yellow = sample.yellow - reference.yellow
  chroma = chroma_of(sample) - chroma_of(reference)

  // Hue is the part of the change in a* and b* that isn't chroma. If there's none, rounding can
  // leave this just below zero.
  hue_squared = max(red * red + yellow * yellow - chroma * chroma, 0.0)

  proof chroma_is_part_of_the_change(reference, sample)
  proof units_add_up(self, lightness, red, yellow, chroma, @narrowest_unit(), @widest_unit())

  lightness_units = lightness / @lightness
  chroma_units = chroma / @chroma
  hue_units_squared = hue_squared / (@hue * @hue)
  (lightness_units * lightness_units + chroma_units * chroma_units + hue_units_squared).sqrt()
}

// Rounds up, so that 1.004 can't slip under a limit of 1.00. Rounding to millionths comes first, so
// that floating-point noise can't push an exact 1.00 over it.
fn round_up(distance: F64) -> Amount {
  proved require 0.0 <= distance <= 1e8

  claim never panics
  claim 0 <= result <= 1_000_000_000
  claim if distance.abs() <= 1e-10 { result == 0 }
  claim distance - 1e-6 <= F64(result) <= distance + 0.01

  millionths = (distance * 1e6).round().to_int() else panic("coordinates and units have ranges")
  Amount.units(millionths.ceil_div(10_000))
}

fn round_to_nearest(change: F64) -> Amount {
  proved require change.abs() <= 1e4

  claim never panics
  claim if change.abs() <= 1e-10 { result == 0 }
  claim is_rounded(result, change)

  Amount.units((change * 100.0).round().to_int() else panic("coordinates have a range"))
}

// A buyer's weight changes only its own unit, and neither changes the unit of hue.
pub proof fn each_weight_has_its_own_unit(one: CmcWeights, other: CmcWeights, master: Color) {
  claim if Scale.new(:cmc(one), master) returns a and Scale.new(:cmc(other), master) returns b {
    a.hue == b.hue
      and (one.lightness != other.lightness or a.lightness == b.lightness)
      and (one.chroma != other.chroma or a.chroma == b.chroma)
  }
}

// A weight forgives only its own kind of error, so it has no effect on two colors that have none of
// that kind. If they differ only in hue, neither weight has.
pub proof fn each_weight_forgives_only_its_own_error(
  one: CmcWeights,
  other: CmcWeights,
  master: Color,
  reference: Color,
  sample: Color,
) {
  require one.lightness == other.lightness or sample.lightness == reference.lightness
  require one.chroma == other.chroma or chroma_of(sample) == chroma_of(reference)

  claim if Scale.new(:cmc(one), master) returns a and Scale.new(:cmc(other), master) returns b {
    a.distance(reference, sample) == b.distance(reference, sample)
  }

  if Scale.new(:cmc(one), master) returns a and Scale.new(:cmc(other), master) returns b {
    each_weight_has_its_own_unit(one, other, master)
    an_idle_unit_has_no_effect(a, b, reference, sample)
  }
}
