// Tables that have one value for each wavelength.

pub type Nanometers = Int where it >= 1
pub type Level = F64 where it.is_finite() and it >= 0.0

// The values are for `first`, `first + step` and so on. Even spacing is what lets a plain sum over
// the values stand for the whole spectrum.
pub data Spectrum { first: Nanometers, step: Nanometers, values: List<Level> }

// The share of light that a sample returns at each wavelength, where 1 is a perfect white.
//
// A fluorescent dye can return more than 1. The limit is here to catch readings in percent, which
// would otherwise be judged at a hundred times their brightness.
pub type Reflectance = Spectrum where it.values.all(value => value <= max_reflectance)

pub const max_reflectance = 2.0

pub fn Spectrum.has_wavelengths_of(self, other: Spectrum) -> Bool {
  // Other modules' claims and code both rely on this, so it's pinned to the wavelengths themselves.
  claim if @values.size >= 2 {
    result
      == (@values.size == other.values.size
        and every i in 0..@values.size { @first + i * @step == other.first + i * other.step })
  }

  @first == other.first and @step == other.step and @values.size == other.values.size
}
