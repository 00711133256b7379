# Reviews

## 2027-01-09, at 8a45e26: no bug found

### What I tried
- **Numbers and plans.** 300 drawn rolls on five grids that test/reference.py doesn't draw (steps of 1 to 10 nm, from 360 to 830 nm), with spiky lamps, both formulas, and with and without `--under`. Every report matched its calculation. I ran their 311 pieces and 138 lots again as rolls, and each got the verdict that the plan gave it.
- **Files.** CRLF, byte-order marks, quotes, blank lines, semicolons, decimal commas, UTF-16, odd numbers and lamp names, repeated JSON fields, joined and swapped files, links, pipes and a full disk. I also cut each kind of file short at every byte. Apart from the gaps below, each was read rightly or refused with exit code 2. Nothing panicked.
- **Options.** The edges of `--length`, `--cut` and `--max-gap`, a roll of 0 m, the largest distance, and near misses for `--under`. A caller of the library got the same answers and refusals on the example rolls.
- **Size.** A plan for 3,003 readings took 0.5 s, and one for 18,003 (60 m, read every centimeter) took 11 to 19 s.

### Gaps for the owner to decide
Each of these can mislead a user without warning. README.md names all but the first. Files are those of example/ unless described.

1. **A file that's cut inside its last number gets a verdict, even with `--length`.** Take a roll that equals the master at 0 m and 30 m, except that its last row, 30 m right, is 1.6% higher from 600 nm on. With `--length 30` it gets separate rooms. With its last value, `0.391058`, cut to `0`, it's approved. The master's file can be cut in the same way. It isn't counted as a bug, since a CSV file needn't end in a newline. Should one that doesn't be refused?
2. **Rows lost from between the ends go unnoticed, in a plan too.** Take a roll that's read every 2 m from 0 to 10, and equals the master except for 20% more reflectance at 4 m. With `--length 10 --cut 2` it's a redye, with 4 m off shade. Without the three rows at 4 m it's approved, and sold as one piece. A file that's cut short does this too, if its rows aren't in order of distance. Should `--max-gap` also limit a verdict?
3. **Without `--length`, a lost end goes unnoticed.** roll-edges.csv is approved without its last three rows. Should `--length` be required?
4. **A pasted lamp can be read at the wrong wavelengths.** Give the showroom lamp from 700 down to 400 nm, below a header `um,0.70,0.69,…` or with none. roll-showroom.csv then gets separate rooms, and not redye. Should joined lamp files be allowed at all?
5. **Color weights that already have a lamp multiplied in are accepted.** With daylight multiplied into weights.csv, roll-showroom.csv's largest difference under halogen drops from 1.10 to 0.97, which passes. Published weighting tables often come in that form. Should the file have to say which kind it is?
6. **A deep black in percent is misjudged.** A flat master of 0.015 and a flat roll of 0.016 are approved. As 1.5 and 1.6 they get separate rooms. Should files state their unit?
7. **One lamp's report can hide why a roll failed.** roll-showroom.csv with `--under daylight` says `Verdict: redye`, and shows differences of 0.01 and 0.02, no failure and no direction. This is the open question in NOTES.md.
