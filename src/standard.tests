import ./buyer { Tolerance }
import ./samples { band_weights, bands, even_lamp }
import ./spectrum { Nanometers, Spectrum }

fn buyer_requiring(names: [Str]) -> Buyer {
  any_miss = Tolerance { approve: 0 }
  Buyer {
    formula: :cielab,
    requirements: names.map(lamp => Requirement {
      lamp,
      from_master: any_miss,
      across_roll: any_miss,
    }),
  }
}

fn gray() -> Reflectance { bands(0.2, 0.2, 0.2) }

test "booths follow the buyer's order, and other lamps are ignored" {
  warm = Lamp { name: "warm", power: bands(1.0, 2.0, 3.0) }
  broken = Lamp { name: "broken", power: bands(0.0, 0.0, 0.0) }
  lamps = [even_lamp(), broken, warm]
  standard = Standard.new(gray(), lamps, band_weights(), buyer_requiring(["warm", "even"]))
  expect standard.booths.map(booth => booth.light.lamp) == [warm, even_lamp()]
}

test "a required lamp must have exactly one table" {
  expect Standard.new(
    gray(),
    [even_lamp()],
    band_weights(),
    buyer_requiring(["even", "shop"]),
  ) fails StandardError.no_lamp("shop")
  expect Standard.new(
    gray(),
    [even_lamp(), even_lamp()],
    band_weights(),
    buyer_requiring(["even"]),
  ) fails StandardError.lamp_twice("even")
}

test "a lamp's name has to match exactly" {
  lamps = [Lamp { name: each("Even", "even ", "eve", "evening"), power: bands(1.0, 2.0, 3.0) }]
  buyer = buyer_requiring(["even"])
  expect Standard.new(gray(), lamps, band_weights(), buyer) fails StandardError.no_lamp("even")

  standard = Standard.new(gray(), lamps + [even_lamp()], band_weights(), buyer)
  expect standard.booths.map(booth => booth.light.lamp) == [even_lamp()]
}

test "a master at other wavelengths is refused" {
  master = Spectrum { ..gray(), first: 390 }
  expect Standard.new(
    master,
    [even_lamp()],
    band_weights(),
    buyer_requiring(["even"]),
  ) fails StandardError.master_wavelengths
}

// Returns "accepted", or else the reason why tables at these wavelengths aren't.
fn outcome(first: Nanometers, step: Nanometers, size: Size) -> Text {
  flat = Spectrum { first, step, values: List.filled(size, 0.5) }
  lamps = [Lamp { name: "flat", power: flat }]
  weights = Weights { x: flat, y: flat, z: flat }
  _ = Standard.new(flat, lamps, weights, buyer_requiring(["flat"])) catch e { return "{e}" }
  "accepted"
}

test outcome {
  400, 10, 31              => "accepted"
  400, 1, 301              => "accepted"
  380, 5, 81               => "accepted"
  395, 7, 45               => "accepted"
  401, 10, 31              => "the master must cover 400 to 700 nm"
  399, 10, 31              => "the master must cover 400 to 700 nm"
  400, 1, 300              => "the master must cover 400 to 700 nm"
  400, 10, 0               => "the master must cover 400 to 700 nm"
  Int.max_value(), 10, 31  => "the master must cover 400 to 700 nm"
  400, 11, 31              => "the master must go in steps of at most 10 nm"
  400, Int.max_value(), 31 => "the master must go in steps of at most 10 nm"
}
