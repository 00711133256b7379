// Tables that have one value for each wavelength.

pub type Nanometers = Int where it >= 1
pub type Level = F64 where it.is_finite() and it >= 0.0

// The values are for `first`, `first + step` and so on. Even spacing is what lets a plain sum over
// the values stand for the whole spectrum.
pub data Spectrum { first: Nanometers, step: Nanometers, values: List<Level> }

// The share of light that a sample returns at each wavelength, where 1 is a perfect white.
//
// A fluorescent dye can return more than 1. The limit is here to catch readings in percent, which
// would otherwise be judged at a hundred times their brightness.
pub type Reflectance = Spectrum where it.values.all(value => value <= max_reflectance)

pub const max_reflectance = 2.0

pub fn Spectrum.has_wavelengths_of(self, other: Spectrum) -> Bool {
  // Other modules' claims and code both rely on this, so it's pinned to the wavelengths themselves.
  claim if @values.size >= 2 {
    result
      == (@values.size == other.values.size
        and every i in 0..@values.size { @first + i * @step == other.first + i * other.step })
  }

  @first == other.first and @step == other.step and @values.size == other.values.size
}

// Each case holds the words for the table, such as "the master".
pub type CoverageError = short_range(Text) | wide_steps(Text)

pub CoverageError is Shown {
  fn text(self) -> Text {
    match self {
      :short_range(name) => "{name} must cover 400 to 700 nm"
      :wide_steps(name) => "{name} must go in steps of at most 10 nm"
    }
  }
}

pub fn Spectrum.check_coverage(self, name: Str) fails CoverageError {
  claim never panics
  claim succeeds == @covers_visible_light()

  if @step > 10 { fail :wide_steps(name) }
  if @first > 400 or @first + (@values.size - 1) * @step < 700 { fail :short_range(name) }
}

// Whether this has enough of the spectrum for a verdict to rest on.
pub spec fn Spectrum.covers_visible_light(self) -> Bool {
  @first <= 400 and @first + (@values.size - 1) * @step >= 700 and @step <= 10
}

// No color of light can hide from such a table, since one of its wavelengths is within 5 nm.
pub proof fn no_visible_light_is_missed(spectrum: Spectrum, light: Int) {
  require spectrum.covers_visible_light(), 400 <= light <= 700

  claim any i in 0..spectrum.values.size { (spectrum.first + i * spectrum.step - light).abs() <= 5 }

  spec nearest = (light - spectrum.first + spectrum.step / 2) / spectrum.step
  prove (spectrum.first + nearest * spectrum.step - light).abs() <= 5
}
