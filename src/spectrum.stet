// Tables that have one value for each wavelength.

pub type Nanometers = Int where it >= 1
pub type Level = F64 where it.is_finite() and it >= 0.0

// The values are for `first`, `first + step` and so on. Even spacing is what lets a plain sum over
// the values stand for the whole spectrum.
pub data Spectrum { first: Nanometers, step: Nanometers, values: List<Level> }

// The share of light that a sample returns at each wavelength, where 1 is a perfect white.
//
// A fluorescent dye can return more than 1. The limit is here to catch readings in percent, which
// would otherwise be judged at a hundred times their brightness.
pub type Reflectance = Spectrum where it.values.all(value => value <= max_reflectance)

pub const max_reflectance = 2.0

pub fn Spectrum.has_wavelengths_of(self, other: Spectrum) -> Bool {
  // Other modules' claims and code both rely on this, so it's pinned to the wavelengths themselves.
  claim if @values.size >= 2 {
    result
      == (@values.size == other.values.size
        and every i in 0..@values.size { @first + i * @step == other.first + i * other.step })
  }

  @first == other.first and @step == other.step and @values.size == other.values.size
}

// Whether this has `other`'s first and last wavelengths, in a finer step that divides `other`'s.
pub fn Spectrum.subdivides(self, other: Spectrum) -> Bool {
  claim never panics
  claim result
    == (@step < other.step
      and other.step % @step == 0
      and @values.size > 0
      and @first == other.first
      and @first + (@values.size - 1) * @step == other.first + (other.values.size - 1) * other.step)

  if @step >= other.step or other.step % @step != 0 or @values.is_empty() { return false }
  parts = other.step / @step
  steps = @values.size - 1
  @first == other.first and steps % parts == 0 and steps / parts == other.values.size - 1
}

// Moves the values onto `coarse`'s wavelengths. One that lies between two of those is shared
// between them by nearness, so the total stays the same. Returns none if a float can't hold a sum.
pub fn Spectrum.shared_onto(self, coarse: Spectrum) -> Spectrum? {
  require @subdivides(coarse)

  claim never panics
  claim if result is some(shared) { shared.has_wavelengths_of(coarse) }

  parts = coarse.step / @step
  var values = List<Level>()
  for column in 0..coarse.values.size {
    center = column * parts
    var sum = 0.0
    for i in center - min(parts - 1, center)..center + min(parts, @values.size - center) {
      nearness = F64(parts - (i - center).abs()) / F64(parts)
      sum += @values[i] * nearness
    }

    values.push(try Level.of(sum))
  }

  Spectrum { first: coarse.first, step: coarse.step, values }
}

// Each case holds the words for the table, such as "the master".
pub type CoverageError = short_range(Text) | wide_steps(Text)

pub CoverageError is Shown {
  fn text(self) -> Text {
    match self {
      :short_range(name) => "{name} must cover 400 to 700 nm"
      :wide_steps(name) => "{name} must go in steps of at most 10 nm"
    }
  }
}

pub fn Spectrum.check_coverage(self, name: Str) fails CoverageError {
  claim never panics
  claim succeeds == @covers_visible_light()

  if @step > 10 { fail :wide_steps(name) }
  if @first > 400 or @first + (@values.size - 1) * @step < 700 { fail :short_range(name) }
}

// Whether this has enough of the spectrum for a verdict to rest on.
pub spec fn Spectrum.covers_visible_light(self) -> Bool {
  @first <= 400 and @first + (@values.size - 1) * @step >= 700 and @step <= 10
}

// No color of light can hide from such a table, since one of its wavelengths is within 5 nm.
pub proof fn no_visible_light_is_missed(spectrum: Spectrum, light: Int) {
  require spectrum.covers_visible_light(), 400 <= light <= 700

  claim any i in 0..spectrum.values.size { (spectrum.first + i * spectrum.step - light).abs() <= 5 }

  spec nearest = (light - spectrum.first + spectrum.step / 2) / spectrum.step
  prove (spectrum.first + nearest * spectrum.step - light).abs() <= 5
}
