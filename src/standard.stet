// The master sample, as it looks under each lamp that the buyer requires.
import ./buyer { Buyer, Requirement }
import ./color { Color, Lamp, LampError, Light, ObserverError, Weights, can_see_by }
import ./difference { Formula, Scale }
import ./spectrum { CoverageError, Reflectance }

// Each case that holds a text holds the lamp's name.
pub type StandardError = no_lamp(Text) | lamp_twice(Text) | master_wavelengths

pub StandardError is Shown {
  fn text(self) -> Text {
    match self {
      :no_lamp(name) => "the buyer requires lamp {name}, which has no table"
      :lamp_twice(name) => "lamp {name} has more than one table"
      :master_wavelengths => "the master and the lamps have different wavelengths"
    }
  }
}

// A viewing booth, which has one required lamp on and the master inside.
pub type Booth {
  pub readonly requirement: Requirement,
  pub readonly light: Light,
  pub readonly master: Color,
  pub readonly scale: Scale,
}
  claim @light.lamp.name == @requirement.lamp

// One Standard can judge any number of rolls.
pub type Standard { pub readonly master: Reflectance, pub readonly booths: List<Booth> }
  claim @booths.size > 0
  claim @master.covers_visible_light()
  claim every booth in @booths { @master.has_wavelengths_of(booth.light.lamp.power) }
  claim every booth in @booths { identical(booth.master, booth.light.cielab(@master)) }

// Lamps that the buyer doesn't require are ignored. Of several faults, the one that's named is the
// first in the numbered order below.
pub fn Standard.new(master: Reflectance, lamps: [Lamp], weights: Weights, buyer: Buyer) -> Standard
    fails StandardError | LampError | CoverageError | ObserverError {
  claim never panics except [color.response_out_of_range, difference.cosine_out_of_range]
  claim succeeds
    == (master.covers_visible_light()
      and weights.check_observer() succeeds
      and every requirement in buyer.requirements {
        has_usable_lamp(lamps, requirement.lamp, weights, master)
      })

  // Each of the buyer's requirements gets a booth, with the supplied lamp of that name.
  claim if succeeds {
    result.booths.size == buyer.requirements.size and every i, booth in result.booths {
      booth.requirement == buyer.requirements[i] and any lamp in lamps {
        fit_lamp(lamp, weights, master) returns fitted and identical(fitted, booth.light.lamp)
      }
    }
  }

  // Each booth compares with this master, by this buyer's formula.
  claim if succeeds {
    identical(result.master, master) and every booth in result.booths {
      identical(booth.scale, Scale.new(buyer.formula, booth.master))
    }
  }

  // Each booth sees by these color weights, which leave out no visible light.
  claim if succeeds {
    weights.x.covers_visible_light()
      and weights.y.covers_visible_light()
      and weights.z.covers_visible_light()
  }

  claim if succeeds {
    every booth in result.booths { booth.light.has_weights(weights) }
  }

  // No verdict rests on weights whose rows were swapped, or pasted over each other.
  claim if succeeds { weights.peak_in_order() }

  // 1. A short table is named as that, and not as one that doesn't match the others.
  master.check_coverage("the master")
  weights.x.check_coverage("the color weights")
  weights.y.check_coverage("the color weights")
  weights.z.check_coverage("the color weights")

  // 2. Each required lamp has one table, which covers visible light, and has the wavelengths of the
  // weights and then of the master. A lamp with no white ends this step, and is refused in step 4.
  var booths = List<Booth>(), lamp_without_white: Text? = none
  for at, requirement in buyer.requirements {
    invariant every done in buyer.requirements[..at] {
      has_usable_lamp(lamps, done.lamp, weights, master)
    }

    lamp = find_lamp(lamps, requirement.lamp)
    lamp.power.check_coverage("each required lamp")
    light = Light.new(fit_lamp(lamp, weights, master), weights) catch :no_white(name) {
      lamp_without_white = name
      break
    }

    if not master.has_wavelengths_of(light.lamp.power) { fail StandardError.master_wavelengths }

    seen = light.color_of(master)
    booths.push(Booth { requirement, light, master: seen, scale: Scale.new(buyer.formula, seen) })
  }

  // 3. The weights are an observer's.
  weights.check_observer()

  // 4. Each lamp gives a white. None does if a row of weights is all zeros, so step 3 comes first.
  if lamp_without_white is some(name) { fail LampError.no_white(name) }

  Standard { master, booths }
}

// Whether just one lamp has this name, and it goes with the other tables.
spec fn has_usable_lamp(lamps: [Lamp], name: Str, weights: Weights, master: Reflectance) -> Bool {
  lamps.count(lamp => lamp.name == name) == 1 and every lamp in lamps {
    if lamp.name == name {
      fit_lamp(lamp, weights, master) returns fitted
        and can_see_by(fitted, weights)
        and master.has_wavelengths_of(fitted.power)
    }
  }
}

fn find_lamp(lamps: [Lamp], name: Str) -> Lamp fails StandardError {
  if lamps.count(lamp => lamp.name == name) > 1 { fail :lamp_twice(name) }
  lamps.first_where(lamp => lamp.name == name) else fail :no_lamp(name)
}

// Returns the lamp at the weights' wavelengths, or fails. One in finer steps is shared onto them,
// but only if the master has them too, so that a refusal names tables that really differ.
fn fit_lamp(lamp: Lamp, weights: Weights, master: Reflectance) -> Lamp fails LampError {
  claim never panics
  claim if succeeds {
    result.name == lamp.name and result.power.has_wavelengths_of(weights.x)
  }

  claim if lamp.power.has_wavelengths_of(weights.x) { succeeds and identical(result, lamp) }
  claim if succeeds and not lamp.power.subdivides(master) { identical(result, lamp) }

  if lamp.power.has_wavelengths_of(weights.x) { return lamp }
  can_be_shared = lamp.power.subdivides(master) and master.has_wavelengths_of(weights.x)
  if not can_be_shared { fail :other_wavelengths(lamp.name) }

  power = lamp.power.shared_onto(master) else fail :no_white(lamp.name)
  Lamp { name: lamp.name, power }
}
