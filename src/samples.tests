// A small world for tests, in which a spectrum is flat across each of three equally wide bands. The
// observer sees one as Z, one as Y and one as X, so a color can be worked out by hand.
import ./color { Lamp, Weights }
import ./spectrum { Level, Spectrum }

// The wavelengths are 400 to 750 nm, and each band has twelve.
pub fn bands(blue: Level, green: Level, red: Level) -> Spectrum {
  values = [blue, green, red].flat_map(level => List.filled(12, level))
  Spectrum { first: 400, step: 10, values }
}

pub fn even_lamp() -> Lamp { Lamp { name: "even", power: bands(1.0, 1.0, 1.0) } }

pub fn band_weights() -> Weights {
  Weights { x: bands(0.0, 0.0, 1.0), y: bands(0.0, 1.0, 0.0), z: bands(1.0, 0.0, 0.0) }
}

// Returns weights at `grid`'s wavelengths that are all 1, but for a peak of 2 in each row. Those of
// z, y and x are in columns 13, 14 and 15, where the table is that long.
pub fn peaked_weights(grid: Spectrum) -> Weights {
  Weights { x: peaked_at(15, grid), y: peaked_at(14, grid), z: peaked_at(13, grid) }
}

fn peaked_at(peak: Int, grid: Spectrum) -> Spectrum {
  values = List.filled_by(grid.values.size, i => Level(if i == peak { 2.0 } else { 1.0 }))
  Spectrum { ..grid, values }
}
