import ./buyer { buyer_requiring }
import ./outcomes { outcome }
import ./samples { band_weights, bands, even_lamp, peaked_weights }
import ./spectrum { Level, Nanometers, Spectrum }

fn gray() -> Reflectance { bands(0.2, 0.2, 0.2) }

test "booths follow the buyer's order, and other lamps are ignored" {
  warm = Lamp { name: "warm", power: bands(1.0, 2.0, 3.0) }
  broken = Lamp { name: "broken", power: bands(0.0, 0.0, 0.0) }
  lamps = [even_lamp(), broken, warm]
  standard = Standard.new(gray(), lamps, band_weights(), buyer_requiring(["warm", "even"]))
  expect standard.booths.map(booth => booth.light.lamp) == [warm, even_lamp()]
}

test "a required lamp must have exactly one table" {
  expect Standard.new(
    gray(),
    [even_lamp()],
    band_weights(),
    buyer_requiring(["even", "shop"]),
  ) fails StandardError.no_lamp("shop")
  expect Standard.new(
    gray(),
    [even_lamp(), even_lamp()],
    band_weights(),
    buyer_requiring(["even"]),
  ) fails StandardError.lamp_twice("even")
}

test "a lamp's name has to match exactly" {
  lamps = [Lamp { name: each("Even", "even ", "eve", "evening"), power: bands(1.0, 2.0, 3.0) }]
  buyer = buyer_requiring(["even"])
  expect Standard.new(gray(), lamps, band_weights(), buyer) fails StandardError.no_lamp("even")

  standard = Standard.new(gray(), lamps + [even_lamp()], band_weights(), buyer)
  expect standard.booths.map(booth => booth.light.lamp) == [even_lamp()]
}

test "a master at other wavelengths is refused" {
  master = Spectrum { ..gray(), first: 390 }
  expect Standard.new(
    master,
    [even_lamp()],
    band_weights(),
    buyer_requiring(["even"]),
  ) fails StandardError.master_wavelengths
}

// Tries a master, a lamp and weights that all have these wavelengths.
fn standard_at(first: Nanometers, step: Nanometers, size: Size) -> Text {
  flat = Spectrum { first, step, values: List.filled(size, 0.5) }
  lamps = [Lamp { name: "flat", power: flat }]
  weights = peaked_weights(flat)
  outcome(() => Standard.new(flat, lamps, weights, buyer_requiring(["flat"])))
}

test standard_at {
  400, 10, 31              => "accepted"
  400, 1, 301              => "accepted"
  380, 5, 81               => "accepted"
  395, 7, 45               => "accepted"
  401, 10, 31              => "the master must cover 400 to 700 nm"
  399, 10, 31              => "the master must cover 400 to 700 nm"
  400, 1, 300              => "the master must cover 400 to 700 nm"
  400, 10, 0               => "the master must cover 400 to 700 nm"
  Int.max_value(), 10, 31  => "the master must cover 400 to 700 nm"
  400, 11, 31              => "the master must go in steps of at most 10 nm"
  400, Int.max_value(), 31 => "the master must go in steps of at most 10 nm"
}

// Returns a table from 400 to 760 nm, which every step but 7 reaches exactly.
fn table_at(step: Step, value_at: fn(Int) -> Level) -> Spectrum {
  values = List.filled_by(360.ceil_div(step) + 1, i => value_at(400 + i * step))
  Spectrum { first: 400, step, values }
}

type Step = Int where 1 <= it <= 10

fn weights_at(step: Step) -> Weights { peaked_weights(table_at(step, _ => 1.0)) }

// Returns the power by which readings at this step are judged under a lamp.
fn power_used(power: Spectrum, step: Step) -> Spectrum {
  lamps = [Lamp { name: "shop", power }]
  master = table_at(step, _ => 0.2)
  Standard.new(
    master,
    lamps,
    weights_at(step),
    buyer_requiring(["shop"]),
  ).booths[0].light.lamp.power
}

data Line { nanometers: Visible, power: Power }
type Visible = Int where 400 <= it <= 760
type Power = Int where 0 <= it <= 1000

test "all of a finer lamp's power counts, at the nearest wavelengths" (lines: List<Line>) {
  (fine, step) = each(
    (1, 10),
    (2, 10),
    (5, 10),
    (10, 10),
    (1, 9),
    (3, 9),
    (2, 8),
    (4, 8),
    (2, 6),
    (1, 5),
    (1, 2),
  )
  power = table_at(
    fine,
    at => F64(
      1 + lines.sum(line => {
        if line.nanometers == at { Int(line.power) } else { 0 }
      })
    ),
  )

  used = power_used(power, step)
  expect used.has_wavelengths_of(weights_at(step).x)
  expect (used.values.sum() / power.values.sum() - 1.0).abs() < 1e-12

  for i, value in used.values {
    var wanted = 0.0
    for j, level in power.values {
      distance = (i * step - j * fine).abs()
      if distance < step { wanted += level * (1.0 - F64(distance) / F64(step)) }
    }

    expect (value / wanted - 1.0).abs() < 1e-12
  }
}

test "a lamp is accepted just if it has the tables' ends, and a step that divides theirs" {
  (fine, step) = (each(1..=10), each(4, 9, 10))
  (first, last) = (400 - each(0, fine, step), 760 + each(0, fine, step))
  values = List.filled((last - first).ceil_div(fine) + 1, Level(1.0))
  power = Spectrum { first, step: fine, values }
  if (first, last) == (400, 760) and step % fine == 0 {
    expect power_used(power, step).step == step
  } else {
    expect power_used(power, step) fails LampError.other_wavelengths("shop")
  }
}

test "a line is shared by nearness, unless it's at one of the readings' wavelengths" {
  (line, shares) = each((430, [5.0, 0.0]), (432, [4.0, 1.0]), (438, [1.0, 4.0]))
  used = power_used(table_at(2, at => if at == line { 5.0 } else { 0.0 }), 10)
  expect used.values == List.filled(3, 0.0) + shares + List.filled(32, 0.0)
}

test "a finer lamp doesn't excuse a master and weights that differ" {
  lamps = [Lamp { name: "shop", power: table_at(5, _ => 1.0) }]
  buyer = buyer_requiring(["shop"])
  expect Standard.new(
    table_at(5, _ => 0.2),
    lamps,
    weights_at(10),
    buyer,
  ) fails LampError.other_wavelengths("shop")
  expect Standard.new(
    table_at(10, _ => 0.2),
    lamps,
    weights_at(5),
    buyer,
  ) fails StandardError.master_wavelengths
}

test "a finer lamp whose shares add up to more than a float holds is refused" {
  expect power_used(table_at(5, _ => F64.max_value()), 10) fails LampError.no_white("shop")
}

fn standard_with(weights: Weights, lamp: Lamp = even_lamp()) -> Standard {
  Standard.new(gray(), [lamp], weights, buyer_requiring([lamp.name]))
}

// A row of weights that adds up to `sum`. It has its largest value at `peak`, and again later.
data Curve { peak: Column, again: LaterColumn, sum: Sum }
type Column = Int where 0 <= it <= 2
type LaterColumn = Int where 3 <= it <= 34
type Sum = Int where 96 <= it <= 101

fn Curve.row(self, scale: Level) -> Spectrum {
  var values = List.filled(35, 2)
  values[@peak] = 13
  values[@again] = 13
  values.push(@sum - values.sum())
  Spectrum { first: 400, step: 10, values: values.map(value => Level(F64(value) * scale)) }
}

test "weights are accepted just if their peaks are in order, and their sums within 97%" (
  x: Curve,
  y: Curve,
  z: Curve,
) {
  // Few drawn peaks are in order, so the sums are also tried with some that are.
  (x_peak, y_peak, z_peak) = each((x.peak, y.peak, z.peak), (2, 1, 0))
  scale = each(1.0, 0.01, 1e-300, 1e307)
  weights = Weights {
    x: Curve { ..x, peak: x_peak }.row(scale),
    y: Curve { ..y, peak: y_peak }.row(scale),
    z: Curve { ..z, peak: z_peak }.row(scale),
  }

  power = 1.0 / scale
  lamp = Lamp { name: "even", power: bands(power, power, power) }
  answer = outcome(() => standard_with(weights, lamp))
  smallest = min(x.sum, min(y.sum, z.sum))
  largest = max(x.sum, max(y.sum, z.sum))
  if z_peak < y_peak < x_peak and 100 * smallest >= 97 * largest {
    expect answer == "accepted"
  } else {
    expect answer.contains("observer")
  }
}

test "a row of zeros is blamed on the weights, and not on the lamp" {
  zeros = bands(0.0, 0.0, 0.0)
  weights = each(
    Weights { ..band_weights(), x: zeros },
    Weights { ..band_weights(), z: zeros },
    Weights { x: zeros, y: zeros, z: zeros },
  )
  expect outcome(() => standard_with(weights)).contains("observer")
}

test "sums at exactly 97% are accepted, and any lower are refused" {
  (level, is_accepted) = each((0.97, true), (0.9699999, false))
  weights = each(
    Weights { ..band_weights(), x: bands(0.0, 0.0, level) },
    Weights { ..band_weights(), y: bands(0.0, level, 0.0) },
    Weights { ..band_weights(), z: bands(level, 0.0, 0.0) },
  )
  expect (outcome(() => standard_with(weights)) == "accepted") == is_accepted
}

test "a wrong range or step is named before weights that aren't an observer's" {
  flat = bands(1.0, 1.0, 1.0)
  short = Spectrum { ..flat, first: 410 }
  coarse = Spectrum { ..flat, step: 20 }
  (row, power, message) = each(
    (short, flat, "the color weights must cover 400 to 700 nm"),
    (coarse, flat, "the color weights must go in steps of at most 10 nm"),
    (flat, short, "each required lamp must cover 400 to 700 nm"),
    (flat, coarse, "each required lamp must go in steps of at most 10 nm"),
    (
      flat,
      Spectrum { ..flat, step: 9 },
      "lamp shop and the color weights have different wavelengths",
    ),
  )
  weights = Weights { x: row, y: row, z: row }
  expect outcome(() => standard_with(weights, Lamp { name: "shop", power })) == message
}

test "the lamps' faults are named in the buyer's order, and the weights before a missing white" {
  lamps = [
    even_lamp(),
    Lamp { name: "dark", power: bands(0.0, 0.0, 0.0) },
    Lamp { name: "shifted", power: Spectrum { ..even_lamp().power, first: 390 } },
  ]
  good = band_weights()
  swapped = Weights { ..good, x: good.z, z: good.x }
  (required, weights, first, words) = each(
    ("even lost", swapped, 400, "lamp lost, which has no table"),
    ("lost dark", swapped, 400, "lamp lost, which has no table"),
    ("shifted lost", swapped, 400, "lamp shifted and the color weights"),
    ("shifted", swapped, 380, "lamp shifted and the color weights"),
    ("even lost", swapped, 390, "the master and the lamps"),
    ("dark lost", swapped, 400, "observer"),
    ("dark", swapped, 390, "observer"),
    ("dark lost", good, 400, "under lamp dark"),
    ("even dark shifted", good, 400, "under lamp dark"),
    ("dark", good, 390, "under lamp dark"),
  )

  buyer = buyer_requiring(required.words().list())
  master = Spectrum { ..gray(), first }
  expect outcome(() => Standard.new(master, lamps, weights, buyer)).contains(words)
}
