// shade ROLL --master FILE --lamps FILE --weights FILE --buyer FILE [--under LAMP]
//   [--length METERS [--cut METERS [--max-gap METERS]]]
//
// Reads the files, has the library judge the roll and plan any cuts, and prints the report.
import cli
import io
import system
import ./approval { judge }
import ./buyer { Verdict, read_buyer }
import ./cutting { plan_cuts }
import ./pieces { CutRules, PositiveMeters, default_max_gap }
import ./report
import ./roll { Meters }
import ./standard { Standard }
import ./tables

// Judges a roll of dyed carpet against its master under each lamp that the buyer requires.
// Exits with 0 to approve, 3 for separate rooms, 4 to redye, and 2 if there's no verdict.
data Options {
  roll: cli.File,            // the roll's readings, as CSV
  master: cli.File,          // the master's reflectance, as CSV
  lamps: cli.File,           // the lamps' power, as CSV
  weights: cli.File,         // the observer's x, y and z weights, as CSV
  buyer: cli.File,           // the buyer's formula, lamps and tolerances, as JSON
  under: Text?,              // show just this lamp's rows; the verdict is still by all the lamps
  length: Meters?,           // the roll's length, to check that it was read from end to end
  cut: PositiveMeters?,      // with --length, plan the cuts for pieces at least this long
  max_gap: PositiveMeters?,  // with --cut, a piece's longest unread stretch, 5 unless given
}
  where max_gap is none or cut is not none, "--max-gap needs --cut",
    cut is none or length is not none, "--cut needs --length"

Options is cli.Cli {
  roll as "ROLL",
  under as "--under LAMP",
  length as "--length METERS",
  cut as "--cut METERS",
  max_gap as "--max-gap METERS"
}

const no_verdict: u8 = 2

table exit_code(verdict: Verdict) -> u8 {
  :approve        => 0
  :separate_rooms => 3
  :redye          => 4
}

data FileError { file: Text, problem: Text }

FileError is Shown {
  fn text(self) -> Text { "{@file}: {@problem}" }
}

fn load<T: Owned, E: Shown>(file: cli.File, parse: fn(Str) -> T fails E) -> T {
  text = io.read_text(file.path())
  parse(text) catch e { fail FileError { file: file.text(), problem: "{e}" } }
}

// Returns the verdict on the whole roll, and all that's to be printed.
fn judge_files(options: Options) -> (Verdict, Text) {
  standard = Standard.new(
    load(options.master, tables.read_master),
    load(options.lamps, tables.read_lamps),
    load(options.weights, tables.read_weights),
    load(options.buyer, read_buyer),
  )
  roll = load(options.roll, text => tables.read_roll(text, options.length))
  judgement = judge(standard, roll)

  var output = match options.under {
    some(lamp) => report.write_under(judgement, lamp)
    none => report.write(judgement)
  }

  if options.cut is some(cut) {
    rules = CutRules { cut, max_gap: options.max_gap else default_max_gap }
    output.add("\n{report.write_plan(plan_cuts(standard, roll, rules))}")
  }

  (judgement.verdict(), output)
}

fn main() -> u8 {
  options = cli.read<Options>("shade", reject_repeats: true) catch e { return cli.report(e) }
  (verdict, output) = judge_files(options) catch e {
    message: Text = "{e}"
    return io.report(no_verdict, "shade: {system.unquoted_line(message)}")
  }

  io.write_stdout(output) catch e {
    return io.report(no_verdict, "shade: the report is incomplete: {e}")
  }

  exit_code(verdict)
}
