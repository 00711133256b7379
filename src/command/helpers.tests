// What the command's tests share. They run the real main on a simulated machine.
import server/scenarios { CommandResult, write_file }
import /src/main
import /src/roll { Lane }
import /src/tables

pub const arguments = "roll --master master --lamps lamps --weights weights --buyer buyer"

pub fn refusal(message: Str) -> CommandResult {
  CommandResult { exit_code: 2, stderr: "shade: {message}\n" }
}

// Returns `count` wavelengths, 10 nm apart.
pub fn wavelengths(count: Size, first: Int = 400) -> Text {
  List.filled_by(count, i => "{first + 10 * i}").join(",")
}

// Spreads each of three values across a third of 36 wavelengths.
pub fn thirds(values: Str) -> Text {
  values.split(',').map(value => List.filled(12, Text(value)).join(",")).join(",")
}

// Returns a file with a row for each label and its three values.
pub fn sheet(heading: Str, rows: [(Str, Str)], first: Int = 400) -> Text {
  lines = rows.map(((label, values)) => "{label},{thirds(values)}\n")
  "{heading},{wavelengths(36, first)}\n" + lines.join("")
}

// The values that are read in the left, middle and right lanes at one distance.
pub data Across { meters: Text, lanes: List<Text> }

pub fn across(meters: Str, left: Str, middle: Str, right: Str) -> Across {
  Across { meters, lanes: [left, middle, right] }
}

pub fn evenly(meters: Str, values: Str) -> Across { across(meters, values, values, values) }

// Returns a roll's file, with as many wavelengths as its first reading has values.
pub fn roll_file(distances: [Across], first: Int = 400) -> Text {
  count = distances[0].lanes[0].split(',').count()
  var text = "meters,lane,{wavelengths(count, first)}\n"
  for at in distances {
    for i, lane in ["left", "middle", "right"] { text.add("{at.meters},{lane},{at.lanes[i]}\n") }
  }

  text
}

const buyer_terms = """
  \{"formula": "cielab", "requirements": [\{
    "lamp": "shop",
    "from_master": \{"approve": 1, "separate_rooms": 2},
    "across_roll": \{"approve": 1}
  }]}
  """

// Runs a scene with small files, on which the roll is approved. Their colors can be worked out by
// hand, since the observer sees one third of the wavelengths as each of X, Y and Z.
pub fn with_tool(scene: fn()) {
  scenarios.run(main.main, autostart: false, () => {
    write_file("master", sheet("sample", [("M-1", "0.125,0.125,0.125")]))
    write_file("lamps", sheet("lamp", [("shop", "1,2,3")]))
    write_file("weights", sheet("weight", [("x", "0,0,1"), ("y", "0,1,0"), ("z", "1,0,0")]))
    write_file("buyer", buyer_terms)
    write_file("roll", roll_file([evenly("0", thirds("0.125,0.125,0.125"))]))
    scene()
  })
}

const examples = embed "../../example/"

pub fn example(name: Str) -> Text {
  (_, bytes) = examples.first_where(((file, _)) => file == name) else panic("that's an example")
  bytes.utf8_lossy()
}

// Runs a scene with the files in example/, and this one of its rolls.
pub fn with_example(roll: Str, scene: fn()) {
  with_tool(() => {
    write_file("roll", example(roll))
    for name in ["master", "lamps", "weights"] { write_file(name, example("{name}.csv")) }
    write_file("buyer", example("buyer.json"))
    scene()
  })
}

// This is example/buyer.json, less one of its lamps.
pub const terms_without_halogen = """
  \{"formula": \{"cmc": \{"lightness": 2, "chroma": 1}}, "requirements": [\{
    "lamp": "daylight",
    "from_master": \{"approve": 0.8, "separate_rooms": 1.2},
    "across_roll": \{"approve": 0.5, "separate_rooms": 0.9}
  }, \{
    "lamp": "showroom",
    "from_master": \{"approve": 1.0, "separate_rooms": 1.5},
    "across_roll": \{"approve": 0.8}
  }]}
  """

// Returns the values of the examples' master, each multiplied by `factor`.
pub fn master_times(factor: F64) -> Text {
  values = tables.read_master(example("master.csv")).values
  values.map(value => (value * factor).to_fixed(4)).join(",")
}

// Returns a reading of roll-showroom.csv, which matches the examples' master only in daylight.
pub fn showroom_flaw(lane: Lane) -> Text {
  example("roll-showroom.csv").lines()[1 + Int(lane)].trim_prefix("0,{lane.name},")
}
