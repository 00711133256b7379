// What a mill and its buyer rely on, stated without looking at how a verdict is reached.
part of approval

// Whatever is read elsewhere on a roll, such as the opposite error at the other edge, it can't
// improve the verdict that some of the readings earn alone.
pub proof fn errors_never_cancel(standard: Standard, portion: Roll, whole: Roll) {
  require every reading in portion.readings {
    any same in whole.readings { identical(same, reading) }
  }

  claim if judge(standard, portion) succeeds and judge(standard, whole) succeeds {
    alone = judge(standard, portion).verdict()
    together = judge(standard, whole).verdict()
    alone == :approve or together == alone or together == :redye
  }
}

pub proof fn identical_readings_never_differ(
  lamp: Lamp,
  weights: Weights,
  scale: Scale,
  one: Reflectance,
  other: Reflectance,
) {
  require one.has_wavelengths_of(lamp.power), identical(one, other)

  claim if Light.new(lamp, weights) returns light and light.color_of(one) returns color {
    scale.difference(color, light.color_of(other))
      == Difference { total: 0, lightness: 0, red: 0, yellow: 0 }
  }
}

// This holds even for a buyer whose limits are all zero. Any Standard meets the second condition,
// since `Standard.new` has already made those calls.
pub proof fn a_perfect_roll_is_approved(standard: Standard, roll: Roll) {
  require every reading in roll.readings { identical(reading.reflectance, standard.master) }
  require every booth in standard.booths { booth.light.color_of(standard.master) returns _ }

  claim if judge(standard, roll) succeeds { judge(standard, roll).verdict() == :approve }
}
