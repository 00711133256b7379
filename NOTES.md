# Notes

## Open questions about the spec
None.

## Rules that must always hold
1. A roll is approved only if it passes under every light that the buyer requires.
2. Opposite errors at two edges never cancel out.
3. Each failure names its exact reading position and lamp, and no failing reading goes unnamed. Every report, under one lamp or all, names every reading that fails under any required lamp.
4. Identical readings always have zero difference.
5. A roll that keeps within the buyer's limits is never sent for redyeing.
6. Missing or mismatched data gets no verdict: not a missing lamp, an unread edge or a table at other wavelengths. The one exception is a lamp that has the other tables' first and last wavelengths, in a step that divides theirs.
7. No roll gets a verdict from tables that leave out part of 400 to 700 nm, or have steps over 10 nm.
8. A roll whose length is given gets a verdict only if it was read at both ends, and nowhere beyond.
9. Each piece of a cutting plan has just the verdict that its readings would get as a roll, which is never redye.
10. All the pieces of a lot would be fully approved together.
11. Every meter of the roll is in exactly one row of its plan, and no other allowed set of pieces has more meters.
12. Asking for a plan changes neither the roll's report nor its exit code.
13. Asking for one lamp's report changes neither the roll's verdict, its exit code nor its cutting plan.
14. Every difference, limit and direction in one lamp's report is the same as in the full report.
15. No part of a finer lamp's power is lost.
16. No roll gets a verdict from color weights whose peaks are out of order, or whose smallest sum is under 97% of the largest.
17. "Worst" never leads with a reading that's nearer the master than the one that it's set against, going by their rounded differences.

## Other rules
- Separate rooms is earned by the buyer's second, wider limit: a roll gets it if it misses a first limit, but keeps within the second ones under every required lamp. Where there's no second limit, any miss means a redye.
- The spec's "color weights" are the observer's x, y and z.
- Every two readings are compared, and not just those at the same distance along the roll.
- The library is for modules of this project. It isn't laid out as a package for `stet add`.
- A difference is rounded up to a hundredth, after anything under half a millionth is dropped as arithmetic noise. One that equals its limit passes. Limits have at most two decimals.
- Across the roll, a failing reading is listed once for each lamp, against the reading that's least like it. If several have the same rounded difference from it, that's the first in the roll's file. One odd reading makes all that it's too far from fail against it.
- CMC's weights for lightness, chroma and hue always come from the master, even between two readings, so their order doesn't matter.
- The "Worst" line is the failure that's furthest over its approve limit, among those that decided the verdict. A tie goes to the one whose reading has the largest rounded difference from the master, under that failure's lamp, and then to the first listed.
- A reading's verdict under a lamp is the worse of its two there: from the master, and across the roll. So under "Worse under other lamps", a reading that equals the master has a row if it's too far from an odd one, and that row leads with the good reading.
- Failures are listed by the buyer's order of lamps, with those against the master first, and then in the order of the roll's file.
- A reflectance is a fraction, and files state no unit. It must be from 0 to 2. That leaves room for fluorescent dyes, and refuses readings in percent, except those of a very deep black. No table may have a negative value.
- No reading or color weight is interpolated. Wavelengths outside 400 to 700 nm count like any others.
- Weights that aren't an observer's are named after a missing lamp, and after a wrong range or step in the master, the weights or a required lamp. They're named before a lamp that gives no white, and before any fault in the roll's file, which is read last.
- Sums that miss 97% by under 10⁻¹² are accepted, as arithmetic noise.
- A buyer must require at least one lamp, and may name each only once. Names must match exactly. An unknown field in the buyer's file is refused.
- A buyer that's built by `Buyer.new` and its parts is refused in the words that its file would get, with just the field's own name in place of the whole path.
- A required lamp must have exactly one table, and must give a white some X, Y and Z. A finer one whose shares add up to more than a float holds is refused as giving none. Other lamps in the file only have to be well formed.
- The lamp file's first header must be labeled `lamp`. Only a later one may have another label.
- Each of the command's options may be given only once.
- A distance along the roll is in meters, 0 or more, with at most three decimals. So are `--length`, `--cut` and `--max-gap`, which can't have spaces around them as a CSV cell can. Only `--length` may be 0.
- A fault in a roll's length is named before a position that's read twice or a lane that's unread.
- A bad or missing option is named before any fault in the files. `--max-gap` with neither `--cut` nor `--length` is refused for the lack of `--cut`.
- A lamp for `--under` that the buyer doesn't require is named only after any fault in the files, including a reading at other wavelengths.
- A piece of exactly `--cut`, and a gap of exactly `--max-gap`, are allowed.
- Two pieces that touch are two rows of the plan, even if they have the same use.
