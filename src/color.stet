// Works out the color that a sample shows under a lamp, in CIELAB.
part color_terms

import ./spectrum { Level, Reflectance, Spectrum }

// A lamp's power at each wavelength, on any scale.
pub data Lamp { name: Text, power: Spectrum }

// How much each wavelength adds to X, Y and Z. These are an observer's color matching functions,
// with no lamp multiplied in.
pub data Weights { x: Spectrum, y: Spectrum, z: Spectrum }

pub type ObserverError = peaks_out_of_order | uneven_sums

pub ObserverError is Shown {
  fn text(self) -> Text {
    rule = match self {
      :peaks_out_of_order => "z must peak at a shorter wavelength than y, and y than x"
      :uneven_sums => "the smallest of the three rows' sums must be at least 97% of the largest"
    }

    "the color weights aren't an observer's: {rule}"
  }
}

// Fails if the weights plainly aren't an observer's. Peaks are compared by column, since rows at
// different wavelengths are refused anyway.
pub fn Weights.check_observer(self) fails ObserverError {
  claim never panics
  claim (fails :peaks_out_of_order) == not @peak_in_order()

  z = peak_column(@z) else fail :peaks_out_of_order
  y = peak_column(@y) else fail :peaks_out_of_order
  x = peak_column(@x) else fail :peaks_out_of_order
  if not z < y < x { fail :peaks_out_of_order }

  // The sums are in units of the highest peak, so that weights on any scale have one. The slack
  // keeps floating-point noise from refusing an exact 97%.
  highest = max(@x.values[x], max(@y.values[y], @z.values[z]))
  sums = [@x, @y, @z].map(row => row.values.sum(value => value / highest))
  if sums.any(one => sums.any(other => one < (0.97 - 1e-12) * other)) { fail :uneven_sums }
}

fn peak_column(row: Spectrum) -> Int? {
  claim (result is none) == row.values.is_empty()
  claim if result is some(at) { is_peak(row, at) }

  row.values.find_max_by(value => value)
}

// No reflectance up to 2 gives a coordinate beyond 570.
pub type Coordinate = F64 where -1000.0 <= it <= 1000.0

// `lightness` is L*, `red` is a* and `yellow` is b*. Green and blue are negative.
pub data Color { lightness: Coordinate, red: Coordinate, yellow: Coordinate }

// Each case holds the lamp's name.
pub type LampError = other_wavelengths(Text) | no_white(Text)

pub LampError is Shown {
  fn text(self) -> Text {
    match self {
      :other_wavelengths(lamp) => "lamp {lamp} and the color weights have different wavelengths"
      :no_white(lamp) => "under lamp {lamp}, a white's X, Y or Z is zero or out of range"
    }
  }
}

// A lamp as the observer sees it. Each list holds the share of a perfect white's X, Y or Z that
// comes from each wavelength.
pub type Light { pub readonly lamp: Lamp, x: List<F64>, y: List<F64>, z: List<F64> }
  where x.size == y.size == z.size == lamp.power.values.size

pub fn Light.new(lamp: Lamp, weights: Weights) -> Light fails LampError {
  claim never panics
  claim succeeds == can_see_by(lamp, weights)
  claim if succeeds { identical(result.lamp, lamp) and result.has_weights(weights) }

  Light {
    lamp,
    x: shares_of_white(lamp, weights.x),
    y: shares_of_white(lamp, weights.y),
    z: shares_of_white(lamp, weights.z),
  }
}

fn shares_of_white(lamp: Lamp, weight: Spectrum) -> List<F64> fails LampError {
  claim succeeds == has_white(lamp, weight)
  claim if succeeds { are_shares(result, lamp, weight) }

  if not lamp.power.has_wavelengths_of(weight) { fail :other_wavelengths(lamp.name) }

  parts = List.filled_by(weight.values.size, i => lamp.power.values[i] * weight.values[i])
  var white = 0.0
  for part in parts { white += part }

  // CIELAB measures a color against the lamp's own white, so there has to be one to divide by.
  if white < F64.smallest_normal() or not white.is_finite() { fail :no_white(lamp.name) }
  parts.map(part => part / white)
}

pub fn Light.color_of(self, sample: Reflectance) -> Color {
  require sample.has_wavelengths_of(@lamp.power)

  claim never panics except [response_out_of_range]
  claim identical(result, @cielab(sample))

  x = response(sample.values, @x)
  y = response(sample.values, @y)
  z = response(sample.values, @z)
  Color { lightness: 116.0 * y - 16.0, red: 500.0 * (x - y), yellow: 200.0 * (y - z) }
}

// Returns CIELAB's f of the sample's X, Y or Z, taken relative to the white's. That's a cube root,
// which gives way to a straight line near black.
fn response(reflectance: [Level], shares: [F64]) -> Response {
  require reflectance.size == shares.size

  claim identical(result, cielab_f(sum_of_products(shares, reflectance)))

  var ratio = 0.0
  for i, share in shares {
    invariant identical(ratio, sum_of_products(shares[..i], reflectance[..i]))

    ratio += share * reflectance[i]
  }

  f = if ratio > 216.0 / 24389.0 { ratio.cbrt() } else { (24389.0 / 27.0 * ratio + 16.0) / 116.0 }
  Response.of(f) else response_out_of_range()
}

// Black gives 16 / 116, and a reflectance of 2 gives the cube root of 2.
type Response = F64 where 0.13 <= it <= 1.3

// The prover follows neither a cube root nor the shares of a table of any scale, so this is left to
// a check at run time.
pub fn response_out_of_range() -> never {
  panic("a white's shares add up to 1, and no reflectance is above 2")
}
