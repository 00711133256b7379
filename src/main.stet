// shade ROLL --master FILE --lamps FILE --weights FILE --buyer FILE [--length METERS]
//
// Reads the files, has the library judge the roll, and prints the report.
import cli
import io
import system
import ./approval { Judgement, judge }
import ./buyer { Verdict, read_buyer }
import ./report
import ./roll { Meters }
import ./standard { Standard }
import ./tables

// Judges a roll of dyed carpet against its master under each lamp that the buyer requires.
// Exits with 0 to approve, 3 for separate rooms, 4 to redye, and 2 if there's no verdict.
data Options {
  roll: cli.File,     // the roll's readings, as CSV
  master: cli.File,   // the master's reflectance, as CSV
  lamps: cli.File,    // the lamps' power, as CSV
  weights: cli.File,  // the observer's x, y and z weights, as CSV
  buyer: cli.File,    // the buyer's formula, lamps and tolerances, as JSON
  length: Meters?,    // the roll's length, to check that it was read from end to end
}

Options is cli.Cli { roll as "ROLL", length as "--length METERS" }

const no_verdict: u8 = 2

table exit_code(verdict: Verdict) -> u8 {
  :approve        => 0
  :separate_rooms => 3
  :redye          => 4
}

data FileError { file: Text, problem: Text }

FileError is Shown {
  fn text(self) -> Text { "{@file}: {@problem}" }
}

fn load<T: Owned, E: Shown>(file: cli.File, parse: fn(Str) -> T fails E) -> T {
  text = io.read_text(file.path())
  parse(text) catch e { fail FileError { file: file.text(), problem: "{e}" } }
}

fn judge_files(options: Options) -> Judgement {
  standard = Standard.new(
    load(options.master, tables.read_master),
    load(options.lamps, tables.read_lamps),
    load(options.weights, tables.read_weights),
    load(options.buyer, read_buyer),
  )
  judge(standard, load(options.roll, text => tables.read_roll(text, options.length)))
}

fn main() -> u8 {
  options = cli.read<Options>("shade", reject_repeats: true) catch e { return cli.report(e) }
  judgement = judge_files(options) catch e {
    message: Text = "{e}"
    return io.report(no_verdict, "shade: {system.unquoted_line(message)}")
  }

  io.write_stdout(report.write(judgement)) catch e {
    return io.report(no_verdict, "shade: the report is incomplete: {e}")
  }

  exit_code(judgement.verdict())
}
