# Carpet shade approval

A roll of dyed carpet can match its master sample by the window and look wrong under shop lamps. This program catches that. Under each lamp that the buyer requires, it compares every reading of the roll with the master and with every other reading. The verdict is **approve**, **approve for separate rooms** or **redye**, and each failure has its lamp, its position and the direction of the error. The program can also plan the cuts that save the most of a roll.

It's a Stet library, with a small command that drives it. Before you rely on a verdict, read [Input that can get a wrong verdict](#input-that-can-get-a-wrong-verdict).

## Judging a roll

Run these from the project's top folder:

    stet build
    cd example
    ../tmp/main roll-edges.csv --master master.csv --lamps lamps.csv --weights weights.csv --buyer buyer.json

Each edge of this roll is close enough to the master, but they're off in opposite directions:

    Verdict: approve for separate rooms
    Worst: 30 m right against 30 m left under daylight is 1.63 darker, 0.22 bluer, 0.09 greener

    Largest differences
    lamp      from master  across roll
    daylight         0.38         0.74
    halogen          0.38         0.75
    showroom         0.38         0.75

    Failures
    lamp      position    against     difference  limits     verdict         direction
    daylight  30 m left   30 m right        0.74  0.50/0.90  separate rooms  1.63 lighter, 0.22 yellower, 0.09 redder
    daylight  30 m right  30 m left         0.74  0.50/0.90  separate rooms  1.63 darker, 0.22 bluer, 0.09 greener

The buyer gives a limit for approval, and may give a wider one for separate rooms. Without that, any miss means a redye. A roll gets the best verdict whose limits it keeps within under every required lamp. The exit code is 0 to approve, 3 for separate rooms, 4 to redye, and 2 if there's no verdict.

The `difference` is by the buyer's formula. The `direction` is the unweighted ΔL\*, Δa\* and Δb\*, so it can be larger. Of the failures that decided the verdict, "Worst" is the one that's furthest over its limit for approval. A tie goes to the reading that's furthest from the master under that failure's lamp, and then to the first listed.

Also try roll-good.csv, and roll-showroom.csv, which matches only in daylight. [NOTES.md](NOTES.md) has the finer rules, such as how a difference is rounded.

### The files

Four of the files are CSV. Each has a row for each spectrum, with its labels and then a column for each wavelength in nanometers.

| File | Header | Rows |
|-|-|-|
| The roll | `meters,lane,400,410,…` | Each distance has a row of reflectance for `left`, `middle` and `right`. |
| `--master` | `sample,400,410,…` | There's one row of reflectance. |
| `--lamps` | `lamp,400,410,…` | Each lamp has a row of power, on any scale. |
| `--weights` | `weight,400,410,…` | The rows `x`, `y` and `z` are the observer's color matching functions, with no lamp multiplied in. |

**Reflectance** is a fraction, so 18% is 0.18. It may go up to 2, for fluorescent dyes.

**The wavelengths** must be the same in all four files. They must begin at or below 400 nm, end at or above 700 nm, and go in even steps of at most 10 nm. Only the lamps may go in finer steps, if they have the same first and last wavelengths and their step divides the others'. Power that falls between two of the readings' wavelengths is then shared by nearness, so at 10 nm, 432 gives four fifths to 430 and one fifth to 440.

**Lamp files** may be pasted end to end. A later row is a header if it's labeled `lamp`, or if its values are whole numbers, all 300 or more, that rise or fall in equal steps. A row of equal values is a lamp. A later header is skipped if it has the first one's wavelengths, and is otherwise refused.

**The color weights** must look like an observer's. z must peak at a shorter wavelength than y, and y than x, where a row's peak is its first largest value. The smallest of the three rows' sums must be at least 97% of the largest.

**The buyer's file** is JSON, as in [example/buyer.json](example/buyer.json). Its `formula` is CMC(l:c), as there, or `"cielab"` for the plain distance ΔE\*ab. CMC's `lightness` weight must be above 0, and its `chroma` weight at least 1. The buyer requires one or more lamps, each once, with a tolerance `from_master` and one `across_roll`. A tolerance has an `approve` limit, and may have a wider one for `separate_rooms`. Limits have at most two decimals.

### Giving the roll's length

Give the length in meters if you know it, as in `--length 30`. The roll must then have been read at 0 m and at exactly that length, and nowhere beyond.

### Showing one lamp

`--under` shows the report under just one of the buyer's lamps, which must be spelled as in the buyer's file:

    ../tmp/main roll-showroom.csv --master master.csv --lamps lamps.csv --weights weights.csv --buyer buyer.json --under halogen

"Largest differences" and "Failures" then have only that lamp's rows:

    Verdict: redye
    Worst: 0 m right against master under showroom is 1.19 redder, 1.13 yellower, 0.58 lighter

    Largest differences
    lamp     from master  across roll
    halogen         1.10         0.07

    Failures
    lamp     position    against  difference  limits     verdict         direction
    halogen  0 m left    master         1.03  1.00/1.50  separate rooms  0.60 redder, 0.11 bluer, 0.02 darker
    halogen  0 m middle  master         1.06  1.00/1.50  separate rooms  0.61 redder, 0.12 bluer, 0.02 darker
    halogen  0 m right   master         1.10  1.00/1.50  separate rooms  0.64 redder, 0.12 bluer, 0.02 darker

    Worse under other lamps
    lamp      position    against  difference  limits     verdict  direction
    showroom  0 m middle  master         1.53  1.00/1.50  redye    1.15 redder, 1.09 yellower, 0.57 lighter
    showroom  0 m right   master         1.58  1.00/1.50  redye    1.19 redder, 1.13 yellower, 0.58 lighter

The verdict, the exit code and any cutting plan are still by all the required lamps. "Worst" is the chosen lamp's, unless that lamp alone would give a better verdict. Then it's the full report's, as here.

"Worse under other lamps" appears if any reading gets a worse verdict under another required lamp. It has that reading's worst failure, with one row for each such reading, in the order of the roll's file.

### Planning the cuts

`--cut` asks for a plan, and gives the shortest piece that the buyer takes. It needs `--length`. This roll starts too light, and then drifts:

    ../tmp/main roll-drift.csv --master master.csv --lamps lamps.csv --weights weights.csv --buyer buyer.json --length 60 --cut 10

The report and the exit code are still those of the whole roll, which is a redye. The plan follows the report:

    Cutting plan
    from  to  meters  use             lot
       0   4       4  off shade       -
       4  14      10  separate rooms  -
      14  34      20  approve         1
      34  49      15  approve         2
      49  60      11  unread          -
    Total: 35 m approve, 10 m separate rooms, 15 m left over

**A piece** runs from one distance that was read to a later one, and has every reading between, both ends included. Its verdict is the one that those readings would get as a roll of their own, and is never redye. It's at least `--cut` long, and has no unread stretch longer than `--max-gap`, which is 5 m unless given. Both options must be above 0, and `--max-gap` needs `--cut`.

**The best plan** has the most meters, then the most that are fully approved, and then the fewest pieces. If plans still tie, the first piece where they differ decides: the earlier start wins, and then the later end.

**Pieces of the same lot** may be laid side by side. Going from 0 m, each fully approved piece joins the lowest-numbered lot with which it would still be fully approved, or else starts the next. A piece for separate rooms has no lot.

**What's left over** is named for each stretch between two neighboring distances. It's `unread` if it's longer than `--max-gap`, or else `off shade` if the six readings at its ends would get redye on their own, or else `too short`. Neighbors with the same word make one row, so a `too short` row can be longer than `--cut` where the shade drifts quickly.

## Input that can get a wrong verdict

The program can't detect any of these, so check for them yourself.

- **A roll's file that's cut short can be approved without `--length`.** That happens to roll-edges.csv if its last three rows are lost.
- **Rows that are lost from between the ends go unnoticed,** even with `--length`, since a verdict sets no limit on the gaps between readings. A file that's cut short can lose such rows, if they aren't in order of distance.
- **A file that's cut inside its last number can still get a verdict,** even with `--length`. If `0.391058` is cut to `0`, it's read as 0.
- **A flaw between two readings can't be seen.** A streak between 14 m and 19 m in the plan above would be sold as approved. To lower that risk, read more often and give a smaller `--max-gap`.
- **A very deep black in percent is judged a hundred times too bright.** Files state no unit, so readings in percent are caught only by a value above 2.
- **A lamp that's thinned to fit the readings loses its narrow lines.** A shop lamp has much of its power in those, and without them a roll that needs redyeing can pass. Give the whole table.
- **A pasted lamp can be read at the wrong wavelengths.** It's read at the first header's if it has no header of its own. The same happens if its header isn't labeled `lamp`, and has wavelengths that go below 300 nm, aren't whole or aren't evenly spaced.
- **A real lamp can be taken for a header.** Don't name one `lamp`, and scale an even ramp of power down below 300.
- **Wrong color weights can pass the check.** They do if a nearly even lamp is multiplied in, if each row was scaled to the same sum after any lamp was, or if all three rows have slipped by a column. Take yours from a published table of color matching functions.
- **The files in example/ are only for trying the program out.** The carpets and the showroom lamp are made up. The other tables follow D65, A and the 10° observer, but aren't certified copies.

## The library

The library is for modules of this project, and isn't a package for `stet add`. It touches no files, and refuses what the command does. A module in src/ uses it like this:

```stet
import ./approval { judge }
import ./buyer { read_buyer }
import ./standard { Standard }
import ./tables { read_lamps, read_master, read_roll, read_weights }

pub fn print_verdict(master: Str, lamps: Str, weights: Str, buyer: Str, roll: Str) {
  standard =
    Standard.new(read_master(master), read_lamps(lamps), read_weights(weights), read_buyer(buyer))
  judgement = judge(standard, read_roll(roll))

  Console.print(judgement.verdict().words)
  for failure in judgement.failures() {
    Console.print("{failure.lamp} at {failure.position}: {failure.difference.total}")
  }
}
```

One `Standard` can judge many rolls. The readers are optional, since `Spectrum`, `Lamp`, `Weights` and `Reading` are plain records, and `Roll.new` takes a list of readings. It and `read_roll` take the roll's length as an optional second argument. `judgement.comparisons` has the differences that passed too.

`report.write(judgement)` returns the command's report, and `report.write_under(judgement, "showroom")` returns the one under that lamp. `judgement.findings_under("showroom")` has the same as data, with the last table in `worse_elsewhere`. Those two fail with `LampNotRequired` if the buyer doesn't require the lamp.

To build a buyer from your own data, use `Buyer.new`, `Tolerance.new` and `CmcWeights.new`:

```stet
import ./buyer { Buyer, Requirement, Tolerance }
import ./difference { Amount, CmcWeights }

pub fn buyer_for(lamps: [Str], approve: Amount, separate_rooms: Amount) -> Buyer {
  from_master = Tolerance.new(approve, separate_rooms)
  across_roll = Tolerance.new(approve)
  requirements = lamps.map(lamp => Requirement { lamp, from_master, across_roll })
  Buyer.new(:cmc(CmcWeights.new(2, 1)), requirements)
}

pub fn print_refusal() {
  // This prints "names a lamp twice".
  _ = buyer_for(["daylight", "daylight"], 0.8, 1.2) catch e { Console.print("{e}") }
}
```

They fail as a buyer's file does, for no lamps, a lamp twice, a negative limit, a limit for separate rooms below the one to approve, or a weight that's too small. A record literal such as `Buyer { … }` panics on those faults, so keep it for constants. `Amount.read` returns none for a text with more than two decimals.

For a cutting plan, read the roll with its length:

```stet
import ./cutting { plan_cuts }
import ./pieces { CutRules }
import ./standard { Standard }
import ./tables { read_roll }

pub fn print_plan(standard: Standard, roll: Str) {
  plan = plan_cuts(standard, read_roll(roll, 60), CutRules { cut: 10 })
  for row in plan.rows { Console.print("{row.from} to {row.to}: {row.use}") }
  Console.print("{plan.totals().left_over} m left over")
}
```

`plan_cuts` fails on a roll with no length, and on any that `judge` refuses. A `cut` or a `max_gap` must be above 0, and `PositiveMeters.of` returns none for one that isn't.

Time grows with the square of the number of readings. Under three lamps, 3,000 took a quarter of a second and 30,000 took 24 seconds. With a cutting plan, they took 0.6 and 51 seconds.

## What's proved, and what's only tested

**It's proved that the verdict follows from the color differences.** A roll is approved only if every difference is within the buyer's limit under every required lamp. Opposite errors never cancel, every failing reading is named with its lamp, and a cutting plan saves as much as the rules allow.

**It's only tested that each CMC difference has exactly the right value,** that your files are read rightly, and that the answers are printed rightly. A proof covers every possible input, while a test covers just the examples that were tried. Neither can tell whether your measurements are right.

### Proved

The proofs go from the records that `Standard.new` and `Roll.new` are given to the judgement and the plan. They cover every call that returns, and allow for floating-point rounding.

**The verdict**
- A roll is approved exactly when all its differences, from the master and between any two readings, are within the limits under every required lamp. It's sent for redyeing exactly when one is beyond the widest limit for it.
- Adding a reading never improves a verdict. If two readings are off in opposite directions in L\*, a\* or b\*, the roll escapes a redye only if the sum of the two errors is within its verdict's limit across the roll. By CMC, that sum is counted in the most forgiving of the formula's three units.
- Identical readings have zero difference, and a roll that's identical to the master is approved.
- Every reading that's over a limit is among the failures, with the lamp and the positions at which it was measured. The failures come in the order of the lamps and then of the readings, and one across the roll is against the first of the readings that are least like it. The worst is chosen as described above.
- A lamp can be chosen exactly when the buyer requires it. Its findings have the whole roll's verdict, that lamp's comparisons and failures unchanged, and the worst failure described above. A reading is listed as worse under other lamps, with its own worst failure, exactly when it is worse, so every failing reading is named with its worst verdict.

**Cutting plans**
- A roll gets a plan exactly when its length is given and it gets a verdict.
- The pieces and the leftovers follow the rules under "Planning the cuts", and no other allowed set of pieces is better.
- The pieces of a lot are fully approved together, and each approved piece is in the lowest-numbered lot whose earlier pieces all match it.
- Every meter is in exactly one row. The three totals add up to the roll's length, and the total left over is what's in no piece.

**Colors and differences**
- Each color follows the CIELAB formula as a claim writes it out, from the supplied weights and the lamp of that name, after any sharing of finer steps.
- A direction is the true change in L\*, a\* and b\*, to the nearest hundredth. Each part that isn't zero is named once, in the right word, largest first.
- By `"cielab"`, a difference is ΔE\*ab to about a hundredth, and errs on the strict side.
- By CMC, a difference lies between ΔE\*ab divided by the widest of its three units and ΔE\*ab divided by the narrowest, which can be several times apart. The unit of lightness is 0.51 to 2.33 times the buyer's weight, and that of chroma is 0.63 to 5.51 times its weight. The unit of hue is 0.22 to 5.51, and is never wider than that of chroma.
- The lightness weight has no effect on two colors of the same lightness. The chroma weight has none on two colors for which the program works out the same chroma.

**What gets a verdict**
- A roll is accepted exactly when it has readings, no position is read twice, all three lanes are read at each distance, and it fits any length that's given. A fault in its length is named as NOTES.md says. It's then judged exactly when every reading has the master's wavelengths.
- No verdict rests on a table that leaves out part of 400 to 700 nm or has steps over 10 nm, or on weights whose peaks are out of order. No other weights are refused for their peaks.
- `Standard.new` succeeds exactly when the master has that range and step, the weights pass the program's check for an observer's, and each required lamp has just one table, which is usable. After any sharing, a usable table has the wavelengths of the master and the weights, and gives a white some X, Y and Z. Tables with values up to 10¹² always give one, if the lamp and each weight are both at least 10⁻⁹ at some wavelength.
- A lamp is shared only if it has the master's first and last wavelengths, and a finer step that divides the master's. Any other that's used is used as it's given.
- A CSV header is accepted only if its wavelengths are evenly spaced, and a buyer only if it names no lamp twice.
- `Buyer.new`, `Tolerance.new` and `CmcWeights.new` never panic, keep the terms that they're given, and refuse just the faults listed under "The library".
- `Standard.new` and `judge` can panic only at two range checks that are made on every call, one on CIELAB's cube root and one on CMC's cosine.

### Only tested

Besides the tests in src/, test/reference.py compares the exit code and every printed cell with a second calculation, on about 2,000 drawn runs. It finds each plan by trying every set of pieces. These things rest on tests alone:

- **The exact numbers are right.** That includes CMC's values, the program's measure of chroma, and that the claim has the right CIELAB formula. The tests use cases worked by hand and CMC reference values, which haven't been checked against a printed standard.
- **By CMC, opposite tints on a gray add up in full,** and the chroma weight forgives no error in hue.
- **Two readings are as far apart whichever comes first.** The rule that "Worst" never leads with the reading that's nearer the master rests on this.
- **Every finer lamp that fits is accepted,** its shares are right, and none of its power is lost.
- **The weights' sums are held to 97%,** and the first of several faults in the tables is the one that's named.
- **"Worse under other lamps" has just one row for a reading,** in the roll's order.
- **A plan's totals are split rightly** between approve and separate rooms, and 3,000 readings are planned within five seconds.
- **The files and the options are read rightly,** which includes telling a pasted header from a lamp.
- **The report, the plan, the messages and the exit code are right,** with or without `--under`, and a buyer's constructors refuse in the words that a file gets.
- **Nothing else panics,** such as reading, printing or `plan_cuts`, and neither of the two range checks fails, even on extreme tables.
