import ./difference { CmcWeights, Hundredths }
import ./outcomes { outcome }

test "a difference that equals a limit is within it" {
  tolerance = Tolerance { approve: 0.8, separate_rooms: 1.5 }
  expect tolerance.verdict(0.80) == :approve
  expect tolerance.verdict(0.81) == :separate_rooms
  expect tolerance.verdict(1.50) == :separate_rooms
  expect tolerance.verdict(1.51) == :redye
}

test "with no limit for separate rooms, any miss is a redye" {
  expect Tolerance { approve: 0 }.verdict(0) == :approve
  expect Tolerance { approve: 0 }.verdict(0.01) == :redye
}

const daylight =
  `{"lamp":"D65","from_master":{"approve":0.8,"separate_rooms":1.5},"across_roll":{"approve":0.5}}`

fn buyer_text(requirements: Str) -> Text {
  `{"formula":{"cmc":{"lightness":2,"chroma":1}},"requirements":[` + requirements + "]}"
}

test "a buyer is read from JSON" {
  buyer = read_buyer(buyer_text(daylight))
  expect buyer.formula is :cmc(weights) and weights.lightness == 2 and weights.chroma == 1
  expect buyer.requirements == [
    Requirement {
      lamp: "D65",
      from_master: Tolerance { approve: 0.8, separate_rooms: 1.5 },
      across_roll: Tolerance { approve: 0.5 },
    },
  ]
  expect read_buyer(`{"formula":"cielab","requirements":[` + daylight + "]}").formula == :cielab
}

test "a buyer must require some lamps, each once" {
  expect outcome(() => read_buyer(buyer_text(""))) == "must require at least one lamp"
  expect outcome(() => read_buyer(buyer_text("{daylight},{daylight}"))) == "names a lamp twice"

  stricter = daylight.replace("0.8", "0.7")
  other = daylight.replace("D65", "d65")
  expect outcome(() => read_buyer(buyer_text("{daylight},{other}"))) == "accepted"
  expect outcome(() => read_buyer(buyer_text("{daylight},{other},{stricter}")))
    == "names a lamp twice"
}

test "a fault in a buyer's terms is described" {
  (good, bad, message) = each(
    ("1.5", "0.7", "from_master\": has a separate_rooms limit below its approve limit"),
    ("0.5", "-0.5", "across_roll.approve\": must be at least 0"),
    ("0.5", "0.505", "across_roll.approve\": must have at most 2 digits after the point"),
    (`"approve":0.5`, `"approve":0.5,"approve":9`, "across_roll.approve\": appears twice"),
    (`,"across_roll":{"approve":0.5}`, "", "across_roll\": is needed"),
  )
  expect outcome(() => read_buyer(buyer_text(daylight.replace(good, bad))))
    == "\"requirements[0].{message}"
}

test "the lightness weight can be below 1, but can't be zero" {
  low = buyer_text(daylight).replace(`"lightness":2`, `"lightness":0.01`)
  zero = buyer_text(daylight).replace(`"lightness":2`, `"lightness":0`)
  expect outcome(() => read_buyer(low)) == "accepted"
  expect outcome(() => read_buyer(zero)) == `"formula.cmc.lightness": must be more than 0`
}

test "the chroma weight can't be below 1" {
  weight = each("0.99", "0.5", "0", "-1")
  expect outcome(() => read_buyer(buyer_text(daylight).replace(`"chroma":1`, `"chroma":` + weight)))
    == `"formula.cmc.chroma": must be at least 1`
}

test "a misspelled limit isn't ignored" {
  expect read_buyer(buyer_text(daylight.replace("separate", "seperate"))) fails json.Error {
    path: "requirements[0].from_master.seperate_rooms",
    ..,
  }
}

// Returns a buyer who allows no difference under any of these lamps.
pub fn buyer_requiring(lamps: [Str]) -> Buyer {
  any_miss = Tolerance { approve: 0 }
  requirements =
    lamps.map(lamp => Requirement { lamp, from_master: any_miss, across_roll: any_miss })
  Buyer.new(:cielab, requirements)
}

test "a caller's own buyer with no lamps, or a lamp twice, is refused" {
  expect outcome(() => buyer_requiring(["D65", "A"])) == "accepted"
  expect outcome(() => buyer_requiring([])) == "must require at least one lamp"
  expect outcome(() => buyer_requiring(["D65", "A", "D65"])) == "names a lamp twice"
}

test "a caller's own terms get the buyer or the refusal that a file of them gets" {
  lightness = each(Hundredths(0), Hundredths(0.01))
  chroma = each(Hundredths(0.99), Hundredths(1))
  approve = each(Amount(-0.01), Amount(0), Amount(0.5))
  wider: Amount? = each(none, some(Amount(-0.01)), some(Amount(0.49)), some(Amount(0.5)))
  lamps = each("", "A", "A a", "A a A").words().list()

  second = if wider is some(limit) { `,"separate_rooms":` + limit.text() } else { "" }
  limits = "\{\"approve\":{approve}{second}}"
  rows =
    lamps.map(lamp => "\{\"lamp\":\"{lamp}\",\"from_master\":{limits},\"across_roll\":{limits}}")
  file = buyer_text(rows.join(","))
    .replace(`"lightness":2,"chroma":1`, "\"lightness\":{lightness},\"chroma\":{chroma}")

  buyer = Buyer.new(
    :cmc(CmcWeights.new(lightness, chroma)),
    lamps.map(lamp => {
      tolerance = Tolerance.new(approve, wider)
      Requirement { lamp, from_master: tolerance, across_roll: tolerance }
    }),
  ) catch e {
    // A file's refusal begins with the whole path to the field.
    message: Text = "{e}"
    expect outcome(() => read_buyer(file)).ends_with(message.trim_prefix(`"`))
    return
  }

  expect buyer == read_buyer(file)
}
