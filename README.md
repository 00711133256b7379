# Carpet shade approval

Judges a roll of dyed carpet against a master sample under each lamp that the buyer requires, to catch a roll that matches in daylight and differs in the showroom. Every reading is compared with the master and with every other reading. The verdict is **approve**, **approve for separate rooms** or **redye**, and each failure has its lamp, its position and the direction of the error. It can also plan the cuts that save the most of a roll.

It's a Stet library, with a small command that drives it.

## The command

    stet build
    cd example
    ../tmp/main roll-edges.csv --master master.csv --lamps lamps.csv --weights weights.csv --buyer buyer.json

In this roll, each edge is close enough to the master, but they're off in opposite directions:

    Verdict: approve for separate rooms
    Worst: 30 m right against 30 m left under daylight is 1.63 darker, 0.22 bluer, 0.09 greener

    Largest differences
    lamp      from master  across roll
    daylight         0.38         0.74
    halogen          0.38         0.75
    showroom         0.38         0.75

    Failures
    lamp      position    against     difference  limits     verdict         direction
    daylight  30 m left   30 m right        0.74  0.50/0.90  separate rooms  1.63 lighter, 0.22 yellower, 0.09 redder
    daylight  30 m right  30 m left         0.74  0.50/0.90  separate rooms  1.63 darker, 0.22 bluer, 0.09 greener

Where two readings fail against each other, "Worst" leads with the one that's further from the master. `difference` is by the buyer's formula. `direction` is the unweighted ΔL\*, Δa\* and Δb\*, so it can be larger. Also try roll-good.csv, and roll-showroom.csv, which matches only in daylight.

The exit code is 0 to approve, 3 for separate rooms, 4 to redye, and 2 if there's no verdict.

**Give the roll's length if you know it,** as in `--length 30`, written like a distance in the roll's file. The roll must then have been read at 0 m and at exactly that length, and nowhere beyond. A refusal names the first of these that applies: `0 m left` unread, the left edge at that length unread, or the file's first reading beyond it. Gaps between readings aren't limited, so rows that are lost from between the ends can still go unnoticed.

**Without `--length`, a file that's cut short can be approved.** roll-edges.csv is, if its last three rows are lost.

## One lamp at a time

`--under` shows the report under just one lamp:

    ../tmp/main roll-showroom.csv --master master.csv --lamps lamps.csv --weights weights.csv --buyer buyer.json --under halogen

"Largest differences" and "Failures" have only that lamp's rows, with the same numbers as in the full report:

    Verdict: redye
    Worst: 0 m right against master under showroom is 1.19 redder, 1.13 yellower, 0.58 lighter

    Largest differences
    lamp     from master  across roll
    halogen         1.10         0.07

    Failures
    lamp     position    against  difference  limits     verdict         direction
    halogen  0 m left    master         1.03  1.00/1.50  separate rooms  0.60 redder, 0.11 bluer, 0.02 darker
    halogen  0 m middle  master         1.06  1.00/1.50  separate rooms  0.61 redder, 0.12 bluer, 0.02 darker
    halogen  0 m right   master         1.10  1.00/1.50  separate rooms  0.64 redder, 0.12 bluer, 0.02 darker

    Worse under other lamps
    lamp      position    against  difference  limits     verdict  direction
    showroom  0 m middle  master         1.53  1.00/1.50  redye    1.15 redder, 1.09 yellower, 0.57 lighter
    showroom  0 m right   master         1.58  1.00/1.50  redye    1.19 redder, 1.13 yellower, 0.58 lighter

**The verdict, the exit code and any cutting plan are still by all the lamps that the buyer requires.** "Worst" is the worst of the chosen lamp's failures, unless that lamp alone would give a better verdict. Then it's the full report's, as here.

**No failing reading goes unnamed.** "Worse under other lamps" has one row for each reading that gets a worse verdict under another required lamp than under the chosen one, in the order of the roll's file. The row is chosen from that reading's own failures, as "Worst" is. With no rows, the table is left out.

The lamp must be one that the buyer requires, spelled exactly as in the buyer's file. Any other name gets no report, and exit code 2.

## Cutting plans

`--cut` gives the shortest piece that the buyer takes, and asks for a plan. It needs `--length`. This roll starts too light, and then drifts:

    ../tmp/main roll-drift.csv --master master.csv --lamps lamps.csv --weights weights.csv --buyer buyer.json --length 60 --cut 10

The report and the exit code are still those of the whole roll, which is a redye. The plan follows them:

    Cutting plan
    from  to  meters  use             lot
       0   4       4  off shade       -
       4  14      10  separate rooms  -
      14  34      20  approve         1
      34  49      15  approve         2
      49  60      11  unread          -
    Total: 35 m approve, 10 m separate rooms, 15 m left over

**A piece** runs from one distance that was read to a later one, and has every reading between, both ends included. Its verdict is the one that those readings would get as a roll of their own, and is never redye. It's at least `--cut` long, and has no unread stretch longer than `--max-gap`, which is 5 unless given. Both options are written like `--length`, and must be above 0. `--max-gap` needs `--cut`.

**A flaw between two readings can't be seen.** A piece is judged only where it was read, so a streak between 14 m and 19 m above would be sold as approved. To lower that risk, read more often and give a smaller `--max-gap`.

**The plan** has the most meters, then the most that are fully approved, and then the fewest pieces. If plans still tie, the first piece where they differ decides: the earlier start wins, and then the later end.

**Pieces of the same lot may be laid side by side.** Going from 0 m, each fully approved piece joins the lowest-numbered lot with which it would still be fully approved, or else starts the next. A piece for separate rooms has no lot.

**What's left over** is named for each stretch between two neighboring distances. It's `unread` if it's longer than `--max-gap`, or else `off shade` if the six readings at its ends would get redye on their own, or else `too short`. Neighbors with the same word make one row. So a `too short` row can be longer than `--cut`, where the shade drifts too fast for any piece.

## The files

Each CSV file has a row for each spectrum: its labels, and then a column for each wavelength in nanometers. All four need the same evenly spaced wavelengths, which must begin at or below 400 nm, end at or above 700 nm, and go in steps of at most 10 nm. Only the lamps may go in finer steps than the rest.

| File | Header | Rows |
|-|-|-|
| the roll | `meters,lane,400,410,…` | `left`, `middle` and `right` at each distance. Reflectance is a fraction, so 18% is 0.18 |
| `--master` | `sample,400,410,…` | one, of reflectance |
| `--lamps` | `lamp,400,410,…` | one for each lamp, of power on any scale |
| `--weights` | `weight,400,410,…` | `x`, `y` and `z`: the observer's color matching functions, with no lamp multiplied in |

**Don't drop a lamp's columns to make it fit the readings.** A shop lamp has much of its power in narrow lines, and without those a roll that needs redyeing can pass. The program can't tell that a table was thinned. Give the whole table. It's accepted if it has the other tables' first and last wavelengths, and its step divides theirs, as 1, 2 and 5 nm divide 10. A value at one of the readings' wavelengths counts there whole. Any other is shared between the two beside it, by nearness: at 10 nm, 432 gives four fifths to 430 and one fifth to 440.

**The color weights must look like an observer's.** z must peak at a shorter wavelength than y, and y than x, where a row's peak is its first largest value. And the smallest of the three rows' sums must be at least 97% of the largest. Other weights are refused.

That rule has a limit. It catches a row that's pasted over another, or daylight multiplied in, but it doesn't show that the weights are right. They still pass if the lamp that's multiplied in is nearly even, if each row was scaled to the same sum afterward, or if all three rows have slipped by a column. Such weights can give the wrong verdict, so take yours from a published table of color matching functions.

Files state no unit, so readings in percent are caught only by a value above 2. A very deep black in percent, which returns at most 2% at every wavelength, isn't caught. It's judged a hundred times too bright, and can get the wrong verdict.

Lamp files may be pasted end to end. A later row is a header if it's labeled `lamp`, or if its values are whole numbers, all 300 or more, that rise or fall in equal steps. A row of equal values is a lamp. A header with the first header's wavelengths is skipped, and any other is refused, naming its line.

That rule has a limit. A header with another label still passes for a lamp if its wavelengths go below 300 nm, aren't whole or aren't evenly spaced. The lamps below it are then read at the first header's wavelengths, as is any lamp that's pasted in with no header. And a real lamp that fits the rule is taken for a header, so don't name one `lamp`, and scale an even ramp of power down below 300.

`--buyer` is JSON, as in [example/buyer.json](example/buyer.json). Its `formula` is CMC(l:c), as there, or `"cielab"` for the plain ΔE\*ab. CMC's `lightness` weight must be above 0, and its `chroma` weight at least 1. Each required lamp has a tolerance `from_master` and one `across_roll`. A tolerance has an `approve` limit, and may have a wider one for `separate_rooms`.

The files in example/ are only for trying it out. The carpets and the showroom lamp are made up. The other tables follow D65, A and the 10° observer, but aren't certified copies.

## The library

Only src/main.stet touches files. Another module in src/ uses the library like this:

```stet
import ./approval { judge }
import ./buyer { read_buyer }
import ./standard { Standard }
import ./tables { read_lamps, read_master, read_roll, read_weights }

pub fn print_verdict(master: Str, lamps: Str, weights: Str, buyer: Str, roll: Str) {
  standard =
    Standard.new(read_master(master), read_lamps(lamps), read_weights(weights), read_buyer(buyer))
  judgement = judge(standard, read_roll(roll))

  Console.print(judgement.verdict().words)
  for failure in judgement.failures() {
    Console.print("{failure.lamp} at {failure.position}: {failure.difference.total}")
  }
}
```

One `Standard` can judge many rolls. The readers are optional: `Spectrum`, `Lamp`, `Weights` and `Reading` are plain records, and `Roll.new` takes a list of readings. It and `read_roll` take the roll's length as an optional second argument. `judgement.comparisons` has the differences that passed too.

To build a buyer from your own data, use `Buyer.new`, `Tolerance.new` and `CmcWeights.new`:

```stet
import ./buyer { Buyer, Requirement, Tolerance }
import ./difference { Amount, CmcWeights }

pub fn buyer_for(lamps: [Str], approve: Amount, separate_rooms: Amount) -> Buyer {
  from_master = Tolerance.new(approve, separate_rooms)
  across_roll = Tolerance.new(approve)
  requirements = lamps.map(lamp => Requirement { lamp, from_master, across_roll })
  Buyer.new(:cmc(CmcWeights.new(2, 1)), requirements)
}

pub fn print_refusal() {
  // This prints "names a lamp twice".
  _ = buyer_for(["daylight", "daylight"], 0.8, 1.2) catch e { Console.print("{e}") }
}
```

They fail with the refusals that a buyer's file gets: for no lamps, a lamp twice, a negative limit, a limit for separate rooms below the one to approve, or a weight that's too small. An `Amount` can't have more than two decimals, and `Amount.read` returns none for a text that does. A record literal such as `Buyer { … }` panics on those faults, so keep it for constants.

`report.write(judgement)` returns the report that the command prints, and `report.write_under(judgement, "showroom")` the one under that lamp. `judgement.findings_under("showroom")` has the same as data, with the last table in `worse_elsewhere`. Those two fail with `LampNotRequired` if the buyer doesn't require the lamp.

For a cutting plan, read the roll with its length:

```stet
import ./cutting { plan_cuts }
import ./pieces { CutRules }

pub fn print_plan(standard: Standard, roll: Str) {
  plan = plan_cuts(standard, read_roll(roll, 60), CutRules { cut: 10 })
  for row in plan.rows { Console.print("{row.from} to {row.to}: {row.use}") }
  Console.print("{plan.totals().left_over} m left over")
}
```

The library refuses what the command does. `Standard.new` and `judge` fail on too little of the spectrum, `Standard.new` on weights that aren't an observer's, and `Roll.new` on a roll that doesn't fit its length. `CutRules` can't hold a `cut` or a `max_gap` that isn't above 0: `PositiveMeters.of` returns none for one. `plan_cuts` fails on a roll with no length, and on any that `judge` refuses.

Time grows with the square of the number of readings. Under three lamps, 3,000 took a quarter of a second and 30,000 took 24 seconds. With a cutting plan, they took 0.6 and 51 seconds.

## What's proved, and what's tested

The proofs are about the library: from the records given to `Standard.new` and `Roll.new`, to the judgement and the plan. They cover every call that returns, and allow for floating-point rounding. All the rules below share two gaps:
- **Reading the files and printing the answers are only tested.**
- **The exact value of a CMC difference is only tested.** Verdicts and plans are proved to follow the differences that the program works out. By CMC, those are proved only to lie between two bounds, which can be several times apart. See "Colors and differences".

**The verdict.** Proved:
- A roll is approved exactly when, under every lamp that the buyer requires, every reading is within the limit from the master and every two readings are within the limit across the roll. It's sent for redyeing exactly when one of those is beyond the widest limit that the buyer gave for it.
- Opposite errors never cancel: adding a reading can't improve a verdict.
- Opposite errors add up. If one reading is lighter than the master and another is darker, the roll is approved, fully or for separate rooms, only if the sum of the two errors is within that verdict's limit across the roll. The same goes for red and green, and for yellow and blue. By CMC, the proof counts that sum in the most forgiving of the formula's three units.
- Each failure has the lamp and the positions at which its difference was measured, and every reading that's over a limit is among the failures. They come in the order of the buyer's lamps and then of the readings. Across the roll, each is against the first of the readings that are least like it.
- The worst failure is, of those that decided the verdict, the one that's furthest over its approve limit. A tie goes to the one whose reading is furthest from the master under its lamp, and then to the first listed.
- The worst failure never leads with a reading that's nearer the master than the one that it's set against, going by their rounded differences. That goes for one lamp's findings too. The proof takes it as given that two readings are as far apart whichever comes first, which is only tested.
- Identical readings have zero difference, and a roll that's identical to the master is approved.

**One lamp's findings.** Proved:
- They have the roll's own verdict. Whichever lamp is chosen, a roll is approved, fully or for separate rooms, only if it's within those limits under every required lamp.
- They have just that lamp's comparisons and failures, unchanged and in the same order.
- The worst failure is one that decided the roll's verdict. If the chosen lamp alone gives that verdict, it's chosen as above from that lamp's failures. Otherwise it's the full report's.
- Every reading that fails under any required lamp is named, with the worst verdict that it gets under any.
- A reading is listed as worse under other lamps exactly when it is, and its row is chosen from its own failures as the worst failure is. That it has only one row, and that the rows are in the roll's order, is only tested.
- A lamp can be chosen exactly when the buyer requires it.

**Cutting plans.** Proved:
- Each piece has the verdict that `judge` gives its readings alone, which is never redye. It begins and ends where the roll was read, is at least `cut` long, and has no gap over `max_gap`.
- The readings of a lot's pieces are fully approved together. Each approved piece is in the lowest-numbered lot whose earlier pieces all match it, and no other piece has a lot.
- No other allowed set of pieces is better: by most meters, then most approved meters, then fewest pieces, and then the earlier start and the later end.
- Every meter from 0 to the roll's length is in exactly one row. Each stretch that's left over has the first reason that applies (`unread`, `off shade`, `too short`), and no two neighboring rows are left over for the same reason.
- The three totals add up to the roll's length, and the total left over is what's in no piece. How the rest is split between the totals for approve and separate rooms is only tested.
- A roll gets a plan exactly when its length is given and it gets a verdict.

**Colors and differences.** Proved:
- Each color is worked out by the CIELAB formula, from the supplied lamp of that name and the supplied color weights. A lamp in finer steps is first shared onto the readings' wavelengths. That the shares are right, and that none of its power is lost, is only tested. The claim writes the CIELAB formula out again, so it guards against a later slip. That it's the right formula is only tested.
- A direction is the true change in L\*, a\* and b\*, sign included, to the nearest hundredth. Each part that isn't zero is named once, in the right word, largest first.
- By `"cielab"`, a difference is the plain distance ΔE\*ab, to about a hundredth, and errs on the strict side.
- CMC divides the errors in lightness, chroma and hue each by its own unit, so a wider unit forgives more. Apart from rounding, a difference is at least the plain distance divided by the widest unit, and at most that distance divided by the narrowest.
- The unit of lightness is 0.51 to 2.33 times the buyer's weight for it, that of chroma is 0.63 to 5.51 times its weight, and that of hue is 0.22 to 5.51.
- The unit of hue is never wider than that of chroma, apart from rounding. This is meant to make opposite tints on a gray add up in full. That they do is only tested.
- The buyer's weight for lightness has no effect on two colors of the same lightness, and likewise for chroma. So neither should forgive an error that's only in hue. For the chroma weight that's only tested, since the proof takes the program's own measure of chroma on trust.

**What gets a verdict.** Proved:
- A roll is accepted exactly when it has readings, no position is read twice, both edges and the middle are read at each distance, and it fits any length that's given. It's then judged exactly when every reading has the master's wavelengths.
- To fit its length, a roll must be read at 0 m and at that length, and nowhere beyond. If it doesn't, the refusal names the position described under "The command". A roll that fits may still have lost data: rows lost from between the ends, or digits lost from the file's last number, go unnoticed.
- No verdict rests on a master, a required lamp, a color weight or a reading that leaves out part of 400 to 700 nm, or has steps over 10 nm. So every wavelength in that range is within 5 nm of one in the tables.
- `Standard.new` accepts its tables exactly when the master has that range and step, the weights pass the check for an observer's, and each required lamp has just one table, which is usable. A usable table, after any sharing of finer steps, has the same wavelengths as the master and the weights, and gives a white an X, Y and Z that a float can hold. Any ordinary lamp and weights that overlap give such a white (values up to 10¹², and both at least 10⁻⁹ at some wavelength).
- No verdict rests on weights unless z peaks before y, and y before x, and no others are refused for their peaks. The rule on their sums is only tested.
- A lamp is shared only if it has the master's first and last wavelengths, and a finer step that divides the master's. Any other is used as it's given. That every such lamp is accepted is only tested.
- A CSV header is accepted only if its wavelengths are evenly spaced, and a buyer only if it names no lamp twice.
- `Buyer.new`, `Tolerance.new` and `CmcWeights.new` never panic. They return the terms that they're given, and refuse just the faults listed under "The library". That their words are those that a file gets is only tested.

**Panics.** `Standard.new` and `judge` are proved never to panic, except at two range checks that the prover can't follow. Those are checked at run time, and no test has reached either, even with extreme tables:
- In both, that CIELAB's cube root of a sample's X, Y or Z is from 0.13 to 1.3.
- In `Standard.new`, that the cosine in CMC's unit of hue is from -1 to 1.

**Only tested:**
- The exact numbers, against cases worked by hand, CMC reference values and a second calculation in test/reference.py. That compares the exit code and every cell of the report on 1,000 runs, with both formulas and many buyers' weights, lamps and limits. Another 200 runs vary the roll's length and the chroma weight, and 60 have lamps in finer steps. The CMC reference values in the tests haven't been checked against a printed standard.
- That `plan_cuts` and a plan's totals never panic, and that 3,000 readings are planned within five seconds. On 400 runs, test/reference.py also compares every cell of the printed plan with one that it finds by trying every set of pieces.
- That `--under` prints those findings, and leaves the exit code and the plan alone. test/reference.py checks that on 300 runs.
- Telling a pasted header from a lamp, the rest of reading the files and the options, the messages, the printed report and plan, the exit codes, and that those parts never panic.
