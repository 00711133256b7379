// A small world for tests, which has three wavelengths. The observer sees one as Z, one as Y and
// one as X, so a color can be worked out by hand.
import ./color { Lamp, Weights }
import ./spectrum { Level, Spectrum }

pub fn bands(blue: Level, green: Level, red: Level) -> Spectrum {
  Spectrum { first: 450, step: 100, values: [blue, green, red] }
}

pub fn even_lamp() -> Lamp { Lamp { name: "even", power: bands(1.0, 1.0, 1.0) } }

pub fn band_weights() -> Weights {
  Weights { x: bands(0.0, 0.0, 1.0), y: bands(0.0, 1.0, 0.0), z: bands(1.0, 0.0, 0.0) }
}
