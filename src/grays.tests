// A world for tests in which each of two lamps lights one band, and the observer sees color only in
// the third. So every sample is a gray, and its lightness under each lamp can be chosen freely.
import ./approval { judge }
import ./buyer { Buyer, Requirement, Tolerance, Verdict }
import ./color { Lamp }
import ./roll { Lane, Meters, Position, Reading, Roll }
import ./samples { bands, peaked_weights }
import ./spectrum { Reflectance }
import ./standard { Standard }

// Returns the reflectance of a gray with this L*.
fn gray_level(lightness: F64) -> F64 { ((lightness + 16.0) / 116.0).powi(3) }

pub fn sample(daylight: F64, shop: F64) -> Reflectance {
  bands(gray_level(daylight), 0.5, gray_level(shop))
}

pub fn gray(lightness: F64) -> Reflectance { sample(lightness, lightness) }

pub fn requirement(lamp: Str) -> Requirement {
  Requirement {
    lamp,
    from_master: Tolerance { approve: 1, separate_rooms: 2 },
    across_roll: Tolerance { approve: 1.2, separate_rooms: 1.5 },
  }
}

// The master's lightness is 50 under both lamps.
pub fn standard_for(requirements: [Requirement]) -> Standard {
  lamps = [
    Lamp { name: "daylight", power: bands(1.0, 0.0, 0.0) },
    Lamp { name: "shop", power: bands(0.0, 0.0, 1.0) },
  ]
  buyer = Buyer { formula: :cielab, requirements }
  Standard.new(gray(50.0), lamps, peaked_weights(gray(50.0)), buyer)
}

pub fn both_lamps() -> Standard { standard_for([requirement("daylight"), requirement("shop")]) }

// Lays samples out left, middle and right, every 10 meters.
pub fn roll_of(samples: [Reflectance]) -> Roll {
  Roll.new(List.filled_by(samples.size, i => Reading {
    position: Position { meters: Meters(i / 3 * 10), lane: Lane.all[i % 3] },
    reflectance: samples[i],
  }))
}

// Returns a roll that has each lightness in every lane at its distance, and ends at the last.
pub fn even_roll(lightnesses: [(Meters, F64)]) -> Roll {
  readings = lightnesses.flat_map(((meters, lightness)) => {
    Lane.all.map(lane => Reading {
      position: Position { meters, lane },
      reflectance: gray(lightness),
    })
  })

  Roll.new(readings, lightnesses.last()?.0)
}

// How much lighter than the master a reading is under each lamp.
pub data Spot { daylight: Tenths, shop: Tenths }
pub type Tenths = Int where -11 <= it <= 11

// `cast` is how many more tenths lighter it is under the shop's lamp alone.
pub fn Spot.sample(self, cast: Int = 0) -> Reflectance {
  sample(50.0 + F64(@daylight) / 10.0, 50.0 + F64(@shop + cast) / 10.0)
}

// A spot that's read in all three lanes, with a cast at the left edge. Three unrelated spots would
// seldom be approved together.
pub data Shading { spot: Spot, left_cast: Tenths }

pub fn Shading.samples(self) -> List<Reflectance> {
  [@spot.sample(@left_cast), @spot.sample(), @spot.sample()]
}

// Returns the verdict that some of a roll's readings get as a roll of their own.
pub fn verdict_alone(roll: Roll, is_kept: fn(Meters) -> Bool) -> Verdict {
  readings = roll.readings.filter(reading => is_kept(reading.position.meters))
  judge(both_lamps(), Roll.new(readings)).verdict()
}
