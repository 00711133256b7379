# Reviews

Each review describes the program as it was then. The owner has since decided gaps 5 and 7 to 10, and README.md says what holds now.

## 2027-01-09, at 8a45e26: no bug found

### What I tried
- **Numbers and plans.** 300 drawn rolls on five grids that test/reference.py doesn't draw (steps of 1 to 10 nm, from 360 to 830 nm), with spiky lamps, both formulas, and with and without `--under`. Every report matched its calculation. I ran their 311 pieces and 138 lots again as rolls, and each got the verdict that the plan gave it.
- **Files.** CRLF, byte-order marks, quotes, blank lines, semicolons, decimal commas, UTF-16, odd numbers and lamp names, repeated JSON fields, joined and swapped files, links, pipes and a full disk. I also cut each kind of file short at every byte. Apart from the gaps below, each was read rightly or refused with exit code 2. Nothing panicked.
- **Options.** The edges of `--length`, `--cut` and `--max-gap`, a roll of 0 m, the largest distance, and near misses for `--under`. A caller of the library got the same answers and refusals on the example rolls.
- **Size.** A plan for 3,003 readings took 0.5 s, and one for 18,003 (60 m, read every centimeter) took 11 to 19 s.

### Gaps for the owner to decide
Each of these can mislead a user without warning. README.md names all but the first. Files are those of example/ unless described.

1. **A file that's cut inside its last number gets a verdict, even with `--length`.** Take a roll that equals the master at 0 m and 30 m, except that its last row, 30 m right, is 1.6% higher from 600 nm on. With `--length 30` it gets separate rooms. With its last value, `0.391058`, cut to `0`, it's approved. The master's file can be cut in the same way. It isn't counted as a bug, since a CSV file needn't end in a newline. Should one that doesn't be refused?
2. **Rows lost from between the ends go unnoticed, in a plan too.** Take a roll that's read every 2 m from 0 to 10, and equals the master except for 20% more reflectance at 4 m. With `--length 10 --cut 2` it's a redye, with 4 m off shade. Without the three rows at 4 m it's approved, and sold as one piece. A file that's cut short does this too, if its rows aren't in order of distance. Should `--max-gap` also limit a verdict?
3. **Without `--length`, a lost end goes unnoticed.** roll-edges.csv is approved without its last three rows. Should `--length` be required?
4. **A pasted lamp can be read at the wrong wavelengths.** Give the showroom lamp from 700 down to 400 nm, below a header `um,0.70,0.69,…` or with none. roll-showroom.csv then gets separate rooms, and not redye. Should joined lamp files be allowed at all?
5. **Color weights that already have a lamp multiplied in are accepted.** With daylight multiplied into weights.csv, roll-showroom.csv's largest difference under halogen drops from 1.10 to 0.97, which passes. Published weighting tables often come in that form. Should the file have to say which kind it is?
6. **A deep black in percent is misjudged.** A flat master of 0.015 and a flat roll of 0.016 are approved. As 1.5 and 1.6 they get separate rooms. Should files state their unit?
7. **One lamp's report can hide why a roll failed.** roll-showroom.csv with `--under daylight` says `Verdict: redye`, and shows differences of 0.01 and 0.02, no failure and no direction. This is the open question in NOTES.md.

## 2027-01-09, at 076d516: no bug found

This review looked where the one above didn't. Its seven gaps still stand.

### What I tried
- **Known answers.** 2,476 rolls built to be off by just a CMC limit in lightness, chroma or hue alone, or by two millionths more. The masters ran from near black to above white, from gray to vivid, and to either side of CMC's breaks at L\* 16 and hues 164° and 345°. All that were on the limit passed, and all that were over it failed.
- **Longer plans.** 300 rolls of 30 to 150 distances, with many ties. Each plan's totals matched a separate search, and stayed the same with the roll reversed. A longer `--cut` never saved more, and a wider limit never approved less.
- **The buyer's file and the options.** 35 odd buyer's files, with limits that were null, quoted, huge or had float noise, and with half-written formulas. Options that were empty, shortened or followed by another option, as an unset shell variable leaves them. Each was read rightly or refused with exit code 2.
- **Tables.** Lamps scaled by 10⁻³⁰⁰ to 10³⁰⁰, and weights in another order, gave the same report. A lamp file joined to itself, and a required lamp that looks like a header, were refused. Messages had the right line after blank lines, CRLF and a quoted line break.
- **While it runs.** Input that stalled for 40 s, a reader that waited 70 s for a 4 MB report, and a roll's file replaced during the run all left the report whole. Signals, a closed standard output and the report piped back in never gave a verdict's exit code.
- **Size.** Plans for 6,000 shuffled readings took at most 2.4 s and 35 MB, whether the roll was even, all off shade or in 831 lots. A buyer with 300 lamps out of a file of 20,000 took under a second.
- **The library.** README.md's two samples compile. Records built by hand, with an empty or mismatched spectrum or a lamp with no usable white, got the right refusals. But see gap 10.

### More gaps for the owner to decide
README.md doesn't warn of these. Files are those of example/ unless described.

8. **A lamp that's thinned to fit the readings loses its narrow lines.** All the tables need the same wavelengths and nothing is interpolated, so a colorist with 10 nm readings and a 5 nm lamp table may just drop every other column. Take a showroom lamp of power 1, but 100 at 435, 545 and 615 nm. With the other tables interpolated to 5 nm, roll-showroom.csv is 1.66 from the master under it, a redye. With the lamp thinned to 10 nm, it's 0.23, and the roll gets separate rooms. Should the program take a finer lamp table, or README.md say how to convert one?
9. **Color weights that can't see color are accepted.** With the `y` row of weights.csv pasted over `x` and `z`, roll-showroom.csv is approved, and not a redye. With every weight above 600 nm given as 0, which gets a short table past the check for 400 to 700 nm, its largest difference in daylight goes from 0.01 to 1.78, and under the showroom lamp from 1.58 to 0.56. Should the weights be checked against what an observer's look like?
10. **Building a `Buyer` with no lamps, or with a lamp twice, panics.** `read_buyer` refuses both with a message. A caller that writes `Buyer { formula, requirements }` from its own data gets `not a valid Buyer` as a panic, and has no constructor that fails instead. It isn't counted as a bug, since the caller's own line breaks the type's stated condition. But README.md calls `Buyer` a plain record, and says that the library refuses what the command does. Should there be a `Buyer.new`?
