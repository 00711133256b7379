# Notes

## Rules that must always hold
1. A roll is approved only if it passes under every light that the buyer requires.
2. A roll that keeps within the buyer's limits is never sent for redyeing.
3. Opposite errors at two edges never cancel out.
4. Identical readings always have zero difference.
5. Each failure names its exact reading position and lamp. Every report, under one lamp or all, names every reading that fails under any required lamp.
6. "Worst" never leads with a reading that's nearer the master than the one that it's set against, going by their rounded differences.
7. Missing or mismatched data gets no verdict. That means:
   - a missing lamp or an unread lane
   - a table that leaves out part of 400 to 700 nm, or has steps over 10 nm
   - a table at other wavelengths, unless it's a lamp with the others' first and last wavelengths, in a step that divides theirs
   - color weights whose peaks are out of order, or whose smallest sum is under 97% of the largest
   - a roll whose length is given, and that wasn't read at both ends or was read beyond them
8. No part of a finer lamp's power is lost.
9. Each piece of a cutting plan has just the verdict that its readings would get as a roll, which is never redye.
10. All the pieces of a lot would be fully approved together.
11. Every meter of the roll is in exactly one row of its plan, and no other allowed set of pieces has more meters.
12. Asking for a plan or for one lamp's report changes no verdict, exit code, difference, limit or direction. A plan leaves the report as it is, and one lamp's report leaves the plan as it is.

## Other rules
**Judging**
- A difference is rounded up to a hundredth, after anything under half a millionth is dropped as arithmetic noise. One that equals its limit passes.
- CMC's units of lightness, chroma and hue always come from the master, even between two readings, so the order of those two doesn't matter.
- Wavelengths outside 400 to 700 nm count like any others.

**The report**
- Failures are listed by the buyer's order of lamps, with those against the master first, and then in the order of the roll's file.
- Across the roll, a failing reading is listed once for each lamp, against the reading that's least like it. If several have the same rounded difference from it, that's the first in the roll's file.
- A reading's verdict under a lamp is the worse of its two there: from the master, and across the roll. So a reading that equals the master fails if it's too far from an odd one, and can lead a row of "Worse under other lamps".
- Two pieces that touch are two rows of the plan, even if they have the same use.

**What's accepted**
- No table may have a negative value.
- Color weights whose sums miss 97% by under 10⁻¹² are accepted, as arithmetic noise.
- A required lamp must have exactly one table, under exactly the buyer's name for it, and must give a white some X, Y and Z. A finer one whose shares add up to more than a float holds is refused as giving none. Other lamps in the file only have to be well formed.
- An unknown field in the buyer's file is refused.
- A distance is in meters, 0 or more, with at most three decimals. An option's distance can't have spaces around it, as a CSV cell's can.
- Each option may be given only once.
- A refusal from `Buyer.new` or its parts has just the field's own name, where a file's has the whole path.

**Which fault is named first**
1. A bad or missing option. `--max-gap` with neither `--cut` nor `--length` is refused for the lack of `--cut`.
2. A file that can't be read or isn't well formed: the master, the lamps, the weights and then the buyer.
3. A wrong range or step in the master, and then in the weights.
4. Each required lamp in the buyer's order: no table or several, a wrong range or step, and wavelengths that differ from the weights' and then from the master's. If a lamp matches the weights but gives no white, the rest of this step is skipped.
5. Weights that aren't an observer's.
6. That lamp which gives no white.
7. A roll's file that isn't well formed.
8. A fault in the roll's length: `0 m left` unread, the left edge at that length unread, and then the file's first reading beyond it.
9. A position that's read twice, a lane that's unread, and then a reading at other wavelengths.
10. A lamp for `--under` that the buyer doesn't require.
