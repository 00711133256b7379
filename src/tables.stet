// Reads spectra from CSV. Every table has the same layout: a row for each spectrum, with its labels
// first and then a column for each wavelength.
//
//     meters,lane,400,410,420
//     0,left,0.181,0.184,0.190
import csv
import ./color { Lamp, Weights }
import ./roll { Lane, Length, Meters, Position, Reading, Roll }
import ./spectrum { Level, Nanometers, Reflectance, Spectrum }

// `line` is none if the fault is in the table as a whole.
pub data TableError { line: Int? = none, problem: Text }

pub TableError is Shown {
  fn text(self) -> Text {
    if @line is some(line) { "line {line}: {@problem}" } else { @problem }
  }
}

// Reads a row for each lamp, labeled in the column `lamp`.
//
// Files may be joined end to end. A later file's header would pass for a lamp, and the rows below
// it are read at the first header's wavelengths, so it has to have the same ones.
pub fn read_lamps(text: Str) -> List<Lamp> {
  var lamps = List<Lamp>()
  for row in read_rows(text, ["lamp"]) {
    if not row.is_lamp_header() {
      lamps.push(Lamp { name: row.labels[0], power: row.spectrum })
    } else if not row.repeats_wavelengths() {
      fail problem_at(
        row.line,
        "this row is a header, and must have the first header's wavelengths",
      )
    }
  }

  lamps
}

fn Row.is_lamp_header(self) -> Bool {
  @labels[0].trim_prefix(byte_order_mark).trim() == "lamp"
    or look_like_wavelengths(@spectrum.values)
}

const byte_order_mark = "\u{feff}"

// Whether these are whole numbers, all 300 or more, that rise or fall in equal steps. Equal values
// don't count, since they're a lamp of even power.
fn look_like_wavelengths(values: [Level]) -> Bool {
  [first, second, ..] = values else return false
  step = second - first
  for i in 1..values.size {
    if values[i] - values[i - 1] != step { return false }
  }

  step != 0.0 and values.all(value => value >= 300.0 and value == value.floor())
}

// Reads three rows, labeled x, y and z in the column `weight`.
pub fn read_weights(text: Str) -> Weights {
  rows = read_rows(text, ["weight"]).sorted_by(row => row.labels[0][..])
  if rows.map(row => row.labels[0]) != ["x", "y", "z"] {
    fail TableError { problem: "expected one row each for x, y and z" }
  }

  Weights { x: rows[0].spectrum, y: rows[1].spectrum, z: rows[2].spectrum }
}

// Reads one row, which has any label in the column `sample`.
pub fn read_master(text: Str) -> Reflectance {
  [row] = read_rows(text, ["sample"]) else fail TableError { problem: "expected exactly one row" }
  row.reflectance()
}

// Reads a row for each reading, labeled in the columns `meters` and `lane`.
pub fn read_roll(text: Str, length: Meters? = none) -> Roll {
  rows = read_rows(text, ["meters", "lane"])
  Roll.new(
    rows.map(row => Reading { position: row.position(), reflectance: row.reflectance() }),
    length,
  )
}

data Row { line: Int, labels: List<Text>, spectrum: Spectrum }

fn Row.position(self) -> Position {
  meters = read_meters(@labels[0])
    else fail problem_at(@line, "meters must be 0 or more, with up to three decimals")
  lane =
    Lane.from_name(@labels[1]) else fail problem_at(@line, "lane must be left, middle or right")
  Position { meters, lane }
}

fn Row.reflectance(self) -> Reflectance {
  Reflectance.of(@spectrum)
    else fail problem_at(@line, "a reflectance is above 2; write 18% as 0.18")
}

// Whether each value is the wavelength of its own column.
fn Row.repeats_wavelengths(self) -> Bool {
  @spectrum.values
    == List.filled_by(@spectrum.values.size, i => F64(@spectrum.first + i * @spectrum.step))
}

fn read_rows(text: Str, label_names: [Str]) -> List<Row> {
  var reader = csv.reader(text, ',')
  if not reader.next() { fail TableError { problem: "the file is empty" } }
  header = trimmed(reader.row)
  (first, step) = read_header(header, label_names, reader.line)

  var rows = List<Row>()
  while reader.next() {
    cells = trimmed(reader.row)
    line = reader.line
    if cells.size != header.size {
      fail problem_at(line, "expected {header.size} cells, but found {cells.size}")
    }

    var values = List<Level>()
    for column in label_names.size..header.size {
      values.push(
        read_level(cells[column])
          else fail problem_at(line, "the value at {header[column]} nm must be a number, 0 or more")
      )
    }

    rows.push(Row {
      line,
      labels: cells[..label_names.size],
      spectrum: Spectrum { first, step, values },
    })
  }

  rows
}

// A header with one wavelength, or with a column missing, is refused here and never reaches the
// check of its coverage.
const coverage_hint = "(a table must cover 400 to 700 nm, in steps of at most 10 nm)"

// Returns the first wavelength and the step between them.
fn read_header(header: [Text], label_names: [Str], line: Int) -> (Nanometers, Nanometers) {
  // A Spectrum keeps only these two numbers, so they have to give every column's wavelength.
  claim if succeeds {
    every i, cell in header[label_names.size..] { cell.to_int() == result.0 + i * result.1 }
  }

  labels = label_names.join(",")
  if header.size < label_names.size + 2 or header[..label_names.size].join(",") != labels {
    fail problem_at(
      line,
      "expected the header {labels} and then wavelengths, as in {labels},400,410 {coverage_hint}",
    )
  }

  wavelengths = header[label_names.size..].map(cell => {
    read_nanometers(cell)
      else fail problem_at(line, "\"{cell}\" isn't a wavelength in whole nanometers")
  })

  step = wavelengths[1] - wavelengths[0]
  for i in 1..wavelengths.size {
    if step < 1 or wavelengths[i] - wavelengths[i - 1] != step {
      fail problem_at(
        line,
        "wavelengths must rise in even steps, but {wavelengths[i]} follows {wavelengths[i - 1]} {coverage_hint}",
      )
    }
  }

  (wavelengths[0], step)
}

fn read_level(cell: Str) -> Level? { Level.of(try cell.to_float()) }
fn read_meters(cell: Str) -> Meters? { Meters.of(try Length.read(cell)) }
fn read_nanometers(cell: Str) -> Nanometers? { Nanometers.of(try cell.to_int()) }
fn trimmed(cells: [Text]) -> List<Text> { cells.map(cell => Text(cell.trim())) }
fn problem_at(line: Int, problem: Str) -> TableError { TableError { line, problem } }
