import ./outcomes { outcome }

fn columns(a: Level, b: Level, c: Level) -> Spectrum {
  Spectrum { first: 450, step: 100, values: [a, b, c] }
}

const roll_text = """
  meters,lane,450,550,650
  2.5,left,0.1,0.2,0.3
  2.5,middle,0.2,0.3,0.4
  2.5,right,0.3,0.4,1.5
  """

test "each kind of table is read" {
  expect read_lamps("lamp,450,550,650\nD65,1,2,3\n\"shop, warm\",4,5,6e1\n") == [
    Lamp { name: "D65", power: columns(1.0, 2.0, 3.0) },
    Lamp { name: "shop, warm", power: columns(4.0, 5.0, 60.0) },
  ]
  expect read_weights("weight,450,550,650\nz,1,0,0\nx,0,0,1\ny,0,1,0")
    == Weights { x: columns(0.0, 0.0, 1.0), y: columns(0.0, 1.0, 0.0), z: columns(1.0, 0.0, 0.0) }
  expect read_master("sample,450,550,650\nM-1,0.1,0.2,0.3") == columns(0.1, 0.2, 0.3)
  expect read_roll(roll_text).readings[2] == Reading {
    position: Position { meters: 2.5, lane: :right },
    reflectance: columns(0.3, 0.4, 1.5),
  }
}

type Millimeters = Int where 0 <= it <= 10_000_000
type Fraction = F64 where 0.0 <= it <= 2.0

test "each reading keeps its own position and values, in the file's order" (
  spots: Map<Millimeters, [[Fraction; 3]; 3]>,
) {
  var readings = List<Reading>(), text = "meters,lane,450,550,650"
  for lane in [Lane.right, :left, :middle] {
    for millimeters, across in spots {
      [blue, green, red] = across[Int(lane)]
      position = Position { meters: Length.units(millimeters), lane }
      readings.push(Reading { position, reflectance: columns(blue, green, red) })
      text.add("\n{position.meters},{lane.name},{blue},{green},{red}")
    }
  }

  if spots.size > 0 { expect read_roll(text).readings == readings }
}

// The ranges are small, so that two files often have the same wavelengths.
data Layout { first: First, step: Step, start: Start }
type First = Int where 400 <= it <= 401
type Step = Int where -1 <= it <= 2

table Start  | text: Str {
  plain      | ""
  blank_line | "\r\n"
  mark       | "\u{feff}"
  both       | "\u{feff} "
}

// Returns a file that has a row for each of `labels`. It's invalid if the step isn't positive.
fn Layout.file(self, heading: Str, labels: [Str], value: Fraction) -> Text {
  header = "{@start.text}{heading},{@first},{@first + @step},{@first + 2 * @step}\n"
  header + labels.map(label => "{label},{value},1,0\n").join("")
}

test "joined lamp files give each lamp as its own file did, or are refused" (
  one: Layout,
  other: Layout,
  power: Fraction,
) {
  first = one.file("lamp", ["D65", "A"], 0.5)
  second = other.file("lamp", ["shop"], power)
  if one.step > 0 and (one.first, one.step) == (other.first, other.step) {
    expect read_lamps(first + second) == read_lamps(first) + read_lamps(second)
  } else {
    expect read_lamps(first + second) fails
  }
}

// Evenly spaced wavelengths from 300 nm up, which may be listed backward.
data Scan { lowest: Lowest, step: ScanStep, is_backward: Bool }
type Lowest = Int where 300 <= it <= 900
type ScanStep = Int where 1 <= it <= 100

fn Scan.cells(self) -> Text {
  cells = List.filled_by(4, i => "{@lowest + i * @step}")
  (if @is_backward { cells.reversed() } else { cells }).join(",")
}

test "whatever a pasted header's label, no lamp is read at another's wavelengths" (
  one: Scan,
  other: Scan,
) {
  top = Scan { ..one, is_backward: false }
  pasted = each(top, one, other, Scan { ..top, step: other.step })
  label = each("nm", "Lamp", "wavelength (nm)", "", "D65", "\u{feff}nm")
  first = "lamp,{top.cells()}\nD65,1,2,3,4\n"
  joined = "{first}{label},{pasted.cells()}\nshop,4,3,2,1\n"
  if pasted == top {
    expect read_lamps(joined) == read_lamps("{first}shop,4,3,2,1\n")
  } else {
    expect read_lamps(joined) fails TableError { line: some(3), .. }
  }
}

test "a row that only resembles a header is a lamp" {
  cells = each(
    "500,500,500,500",
    "299,300,301,302",
    "302,301,300,299",
    "400.5,410.5,420.5,430.5",
    "400,400.5,401,401.5",
    "401,410,420,430",
    "400,410,420,431",
    "400,410,400,410",
    "400,400,410,420",
  )
  expect read_lamps("lamp,400,410,420,430\nnm,{cells}").map(lamp => lamp.name) == ["nm"]
}

test "a header's wavelengths count by their values, however they're written" {
  expect read_lamps("lamp,400,410,420\nnm,400.0,4.1e2, 420").is_empty()
  expect read_lamps("lamp,400,410,420\nnm,410.0,4.2e2, 430") fails TableError { line: some(2), .. }
}

test "no other table takes a second header for one of its rows" (one: Layout, other: Layout) {
  expect read_master(one.file("sample", [], 0.5) + other.file("sample", ["M-1"], 0.5)) fails
  expect read_weights(one.file("weight", ["x", "y"], 0.5) + other.file("weight", ["z"], 0.5)) fails
  expect read_roll(
    one.file("meters,lane", ["0,left", "0,middle"], 0.5)
      + other.file("meters,lane", ["0,right"], 0.5)
  ) fails
}

test "a byte-order mark, CR LF, blank lines and spaces are accepted" {
  expect read_master("\u{feff}sample, 450, 550, 650\r\n\r\nM-1, 0.1, 0.2, 0.3\r\n")
    == columns(0.1, 0.2, 0.3)
}

test "a fault in a roll's table is described" {
  hint = "(a table must cover 400 to 700 nm, in steps of at most 10 nm)"
  (good, bad, problem) = each(
    (
      "meters,lane",
      "lane,meters",
      "line 1: expected the header meters,lane and then wavelengths, as in meters,lane,400,410 {hint}",
    ),
    (
      "450,550,650",
      "450",
      "line 1: expected the header meters,lane and then wavelengths, as in meters,lane,400,410 {hint}",
    ),
    ("550", "550nm", "line 1: \"550nm\" isn't a wavelength in whole nanometers"),
    ("650", "660", "line 1: wavelengths must rise in even steps, but 660 follows 550 {hint}"),
    (
      "450,550,650",
      "650,550,450",
      "line 1: wavelengths must rise in even steps, but 550 follows 650 {hint}",
    ),
    (
      "450,550,650",
      "450,450,450",
      "line 1: wavelengths must rise in even steps, but 450 follows 450 {hint}",
    ),
    (
      "650",
      "650,750,860",
      "line 1: wavelengths must rise in even steps, but 860 follows 750 {hint}",
    ),
    ("0.1", "0,1", "line 2: expected 5 cells, but found 6"),
    (",1.5", "", "line 4: expected 5 cells, but found 4"),
    ("1.5", "15", "line 4: a reflectance is above 2; write 18% as 0.18"),
    ("2.5,left", "-1,left", "line 2: meters must be 0 or more, with up to three decimals"),
    ("2.5,left", "2.5001,left", "line 2: meters must be 0 or more, with up to three decimals"),
    ("middle", "center", "line 3: lane must be left, middle or right"),
    ("middle", "left", "there are two readings at 2.5 m left"),
    ("2.5,right", "3,right", "there's no reading at 2.5 m right"),
  )
  expect outcome(() => read_roll(roll_text.replace(good, bad))) == problem
}

test "a value that isn't a measurement is refused" {
  text = roll_text.replace("1.5", each("", "-0.01", "NaN", "inf", "1e999", "15%"))
  expect outcome(() => read_roll(text)) == "line 4: the value at 650 nm must be a number, 0 or more"
}

test "a table with the wrong rows is refused" {
  expect outcome(() => read_roll("")) == "the file is empty"
  expect outcome(() => read_roll("meters,lane,450,550")) == "the roll has no readings"
  expect read_master(each("sample,1,2", "sample,1,2\na,0,0\nb,0,0")) fails TableError {
    problem: "expected exactly one row",
    ..,
  }

  expect read_weights(
    "weight,1,2\nx,0,0\ny,0,0\n" + each("", "y,0,0", "z,0,0\nz,0,0")
  ) fails TableError { problem: "expected one row each for x, y and z", .. }
}

test "a damaged table is read or refused, and never panics" (position: u8, byte: Ascii?) {
  at = Int(position) % roll_text.size
  rest = if byte is some(new) { "{Char(new)}{roll_text[at + 1..]}" } else { "" }
  _ = outcome(() => read_roll(roll_text[..at] + rest))
}
