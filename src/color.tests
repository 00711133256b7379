import ./samples { band_weights, bands, even_lamp }
import ./spectrum { max_reflectance }

fn Color.is_near(self, lightness: F64, red: F64, yellow: F64) -> Bool {
  [@lightness - lightness, @red - red, @yellow - yellow].all(error => error.abs() < 1e-4)
}

test "a color follows the cube roots of X, Y and Z" {
  light = Light.new(even_lamp(), band_weights())

  // The cube roots are 0.4, 0.5 and 0.6.
  expect light.color_of(bands(0.064, 0.125, 0.216)).is_near(42.0, 50.0, 20.0)
}

test "a gray has no tint, whatever the lamp's own tint and scale" {
  light = Light.new(Lamp { name: "warm", power: bands(20.0, 90.0, 170.0) }, band_weights())
  expect light.color_of(bands(1.0, 1.0, 1.0)).is_near(100.0, 0.0, 0.0)
  expect light.color_of(bands(0.18, 0.18, 0.18)).is_near(49.4961, 0.0, 0.0)
  expect light.color_of(bands(0.005, 0.005, 0.005)).is_near(4.5165, 0.0, 0.0)
  expect light.color_of(bands(0.0, 0.0, 0.0)).is_near(0.0, 0.0, 0.0)
}

test "a wavelength counts by the lamp's power there" {
  flat = bands(1.0, 1.0, 1.0)
  lamp = Lamp { name: "blue", power: bands(3.0, 1.0, 0.0) }
  light = Light.new(lamp, Weights { x: flat, y: flat, z: flat })

  // (3 * 0.1 + 0.2) / 4 is 0.125.
  expect light.color_of(bands(0.1, 0.2, 0.9)).is_near(42.0, 0.0, 0.0)
}

test "the most extreme reflectances still have a color" {
  light = Light.new(even_lamp(), band_weights())
  color = light.color_of(bands(each(0.0, 2.0), each(0.0, 2.0), each(0.0, 2.0)))
  expect color.red.abs() < 570.0
}

test "a reflectance in percent is refused" {
  expect Reflectance.of(bands(0.1, 1.3, 2.0)) is not none
  expect Reflectance.of(bands(0.1, 18.0, 0.2)) is none
}

test "a lamp at other wavelengths is refused" {
  even = even_lamp().power
  power = each(
    Spectrum { ..even, first: 440 },
    Spectrum { ..even, step: 50 },
    Spectrum { ..even, values: [1.0, 1.0] },
  )

  expect Light.new(Lamp { name: "odd", power }, band_weights()) fails :other_wavelengths("odd")
}

test "a lamp that shows no white is refused" {
  sodium = Lamp { name: "sodium", power: bands(0.0, 1.0, 1.0) }
  expect Light.new(sodium, band_weights()) fails :no_white("sodium")

  huge = bands(1e300, 1e300, 1e300)
  expect Light.new(
    Lamp { name: "huge", power: huge },
    Weights { x: huge, y: huge, z: huge },
  ) fails :no_white("huge")
}

test "any lamp that's accepted shows a perfect white as white" (
  power: [Level; 3],
  weight: [Level; 3],
) {
  curve = bands(weight[0], weight[1], weight[2])
  lamp = Lamp { name: "any", power: bands(power[0], power[1], power[2]) }
  light = Light.new(lamp, Weights { x: curve, y: curve, z: curve }) catch :no_white(_) { return }
  expect light.color_of(bands(1.0, 1.0, 1.0)).is_near(100.0, 0.0, 0.0)
}

// The next two tests try the check that `judge` is let off when it claims that it never panics.
data Band { power: Level, x: Level, y: Level, z: Level, reflectance: Fraction }
type Fraction = F64 where 0.0 <= it <= max_reflectance

test "any sample has a color under any lamp that's accepted" (rows: List<Band>) {
  blank = Spectrum { first: 400, step: 10, values: [] }
  lamp = Lamp { name: "any", power: Spectrum { ..blank, values: rows.map(row => row.power) } }
  weights = Weights {
    x: Spectrum { ..blank, values: rows.map(row => row.x) },
    y: Spectrum { ..blank, values: rows.map(row => row.y) },
    z: Spectrum { ..blank, values: rows.map(row => row.z) },
  }

  light = Light.new(lamp, weights) catch :no_white(_) { return }
  color = light.color_of(Spectrum { ..blank, values: rows.map(row => row.reflectance) })
  expect -1e-9 <= color.lightness <= 130.16
}

test "the brightest sample has its color under a long table at either end of the scale" {
  // The second's products are too small for a float's full precision.
  level = each(1.0, 1e-156, 4e151)
  flat = Spectrum { first: 1, step: 1, values: List.filled(100_000, level) }
  light = Light.new(Lamp { name: "flat", power: flat }, Weights { x: flat, y: flat, z: flat })
  brightest = Spectrum { ..flat, values: List.filled(100_000, max_reflectance) }
  expect light.color_of(brightest).is_near(130.1508, 0.0, 0.0)
}
