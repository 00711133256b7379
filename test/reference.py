#!/usr/bin/env python3
"""Checks the built program against a second, plain calculation, and then runs very long rolls.

The calculation goes through XYZ and hue angles, as a textbook does and the library doesn't. It
finds a cutting plan by trying every set of pieces.
"""
import csv
import json
import math
import os
import random
import re
import subprocess
import time
from collections import namedtuple
from dataclasses import dataclass
from functools import cache, cached_property
from pathlib import Path

EXAMPLE = Path(__file__).resolve().parent.parent / "example"
WAVELENGTHS = range(400, 701, 10)
LANES = ["left", "middle", "right"]
VERDICTS = {"approve": 0, "separate rooms": 3, "redye": 4}
NO_VERDICT = 2
HEADINGS = ["lamp", "position", "against", "difference", "limits", "verdict", "direction"]
LEFTOVERS = ["unread", "off shade", "too short"]
PLAN_HEADINGS = ["from", "to", "meters", "use", "lot"]
WORDS = [("lighter", "darker"), ("redder", "greener"), ("yellower", "bluer")]


def read_table(name):
    rows = list(csv.reader((EXAMPLE / name).read_text().splitlines()))[1:]
    return {row[0]: [float(cell) for cell in row[1:]] for row in rows}


# `powers` has each lamp's values at the wavelengths in `columns`, by the lamp's name.
LampTable = namedtuple("LampTable", "columns powers")

EXAMPLE_LAMPS = LampTable(WAVELENGTHS, read_table("lamps.csv"))
LAMP_NAMES = list(EXAMPLE_LAMPS.powers)
WEIGHTS = read_table("weights.csv")
EXAMPLE_BUYER = json.loads((EXAMPLE / "buyer.json").read_text())


def shared(columns, power):
    """Hands each of a lamp's values to the two wavelengths beside it, by nearness."""
    totals = dict.fromkeys(WAVELENGTHS, 0)
    for nanometers, value in zip(columns, power):
        past = nanometers % 10
        totals[nanometers - past] += value * (10 - past) / 10
        if past:
            totals[nanometers - past + 10] += value * past / 10
    return list(totals.values())


@dataclass
class Case:
    """All that one run is given. An option that's None is left out."""

    buyer: dict
    master: list
    roll: list
    lamps: LampTable = EXAMPLE_LAMPS
    length: float = None
    cut: float = None
    max_gap: float = None
    under: str = None

    def options(self):
        given = {"--length": self.length, "--cut": self.cut, "--max-gap": self.max_gap, "--under": self.under}
        return [word for name, value in given.items() if value is not None for word in (name, str(value))]

    @cached_property
    def shared_powers(self):
        """Each lamp's power at the readings' wavelengths."""
        return {name: tuple(shared(self.lamps.columns, power)) for name, power in self.lamps.powers.items()}


@cache
def lab(power, reflectance):
    def f(axis):
        white = sum(p * w for p, w in zip(power, WEIGHTS[axis]))
        t = sum(p * w * r for p, w, r in zip(power, WEIGHTS[axis], reflectance)) / white
        return t ** (1 / 3) if t > (6 / 29) ** 3 else t / (3 * (6 / 29) ** 2) + 4 / 29

    return 116 * f("y") - 16, 500 * (f("x") - f("y")), 200 * (f("y") - f("z"))


@cache
def lch(color):
    return color[0], math.hypot(color[1], color[2]), math.atan2(color[2], color[1]) % math.tau


def cmc(weights, master, one, other):
    l, c, h = lch(master)
    if math.radians(164) <= h <= math.radians(345):
        t = 0.56 + abs(0.2 * math.cos(h + math.radians(168)))
    else:
        t = 0.36 + abs(0.4 * math.cos(h + math.radians(35)))
    f = math.sqrt(c**4 / (c**4 + 1900))
    s_l = 0.040975 * l / (1 + 0.01765 * l) if l >= 16 else 0.511
    s_c = 0.0638 * c / (1 + 0.0131 * c) + 0.638
    s_h = s_c * (t * f + 1 - f)

    (l1, c1, h1), (l2, c2, h2) = lch(one), lch(other)
    hue = 2 * math.sqrt(c1 * c2) * math.sin((h2 - h1) / 2)
    lightness = (l2 - l1) / (weights["lightness"] * s_l)
    chroma = (c2 - c1) / (weights["chroma"] * s_c)
    return math.hypot(lightness, chroma, hue / s_h)


def hundredths_apart(formula, master, one, other):
    total = math.dist(one, other) if formula == "cielab" else cmc(formula["cmc"], master, one, other)
    return math.ceil(round(total * 100, 4))


def direction(reference, color):
    changes = [round(new - old, 2) for old, new in zip(reference, color)]
    shifts = sorted(zip(changes, WORDS), key=lambda shift: -abs(shift[0]))
    parts = [f"{abs(by):.2f} {words[by < 0]}" for by, words in shifts if by]
    return ", ".join(parts) or "off by under 0.01 each way"


# The total, the limits and the reading's own distance from the master are in hundredths. The first
# limit is for approval.
Comparison = namedtuple("Comparison", "lamp position against total limits direction distance_from_master")


def compare(case, readings):
    """Yields each of these readings against the master, and against the first that's least like it."""
    buyer = case.buyer
    for requirement in buyer["requirements"]:
        lamp = requirement["lamp"]
        power = case.shared_powers[lamp]
        standard = lab(power, tuple(case.master))
        colors = {f"{meters:g} m {lane}": lab(power, tuple(values)) for meters, lane, values in readings}
        distances = {
            position: hundredths_apart(buyer["formula"], standard, standard, color)
            for position, color in colors.items()
        }
        for kind, references in ("from_master", {"master": standard}), ("across_roll", colors):
            limits = [round(limit * 100) for limit in requirement[kind].values()]
            for position, color in colors.items():
                totals = {
                    name: hundredths_apart(buyer["formula"], standard, other, color)
                    for name, other in references.items()
                }
                against = max(totals, key=totals.get)
                off = direction(references[against], color)
                yield Comparison(lamp, position, against, totals[against], limits, off, distances[position])


def verdict_of(one):
    if one.total <= one.limits[0]:
        return "approve"
    return "separate rooms" if one.total <= one.limits[-1] else "redye"


def decimal(hundredths):
    return f"{hundredths / 100:.2f}"


def verdict_of_all(comparisons):
    return max(map(verdict_of, comparisons), key=VERDICTS.get)


def worst_of(comparisons):
    gravest = verdict_of_all(comparisons)
    deciding = [one for one in comparisons if verdict_of(one) == gravest]
    return max(deciding, key=lambda one: (one.total - one.limits[0], one.distance_from_master))


def failure_table(title, failures):
    lines = [[""], [title], HEADINGS] if failures else []
    for one in failures:
        numbers = [decimal(one.total), "/".join(map(decimal, one.limits))]
        lines.append([one.lamp, one.position, one.against, *numbers, verdict_of(one), one.direction])
    return lines


def shown_lamps(case):
    return [one["lamp"] for one in case.buyer["requirements"] if case.under in (None, one["lamp"])]


def is_refused(case):
    formula = case.buyer["formula"]
    if formula != "cielab" and formula["cmc"]["chroma"] < 1:
        return True
    distances = [meters for meters, _, _ in case.roll]
    if case.length is not None and (min(distances), max(distances)) != (0, case.length):
        return True
    return not shown_lamps(case)


def report_lines(case, comparisons):
    """Returns the cells of each line of the report."""
    names = shown_lamps(case)
    shown = [one for one in comparisons if one.lamp in names]
    verdict = verdict_of_all(comparisons)

    lines = [["Verdict: " + verdict.replace("separate", "approve for separate")]]
    if verdict != "approve":
        worst = worst_of(shown if verdict_of_all(shown) == verdict else comparisons)
        where = f"{worst.position} against {worst.against} under {worst.lamp}"
        lines.append([f"Worst: {where} is {worst.direction}"])

    lines += [[""], ["Largest differences"], ["lamp", "from master", "across roll"]]
    for lamp in names:
        of_lamp = [one for one in comparisons if one.lamp == lamp]
        from_master = max(one.total for one in of_lamp if one.against == "master")
        across = max(one.total for one in of_lamp if one.against != "master")
        lines.append([lamp, decimal(from_master), decimal(across)])

    worse = []
    for meters, lane, _ in case.roll:
        own = [one for one in comparisons if one.position == f"{meters:g} m {lane}"]
        here = verdict_of_all(one for one in own if one.lamp in names)
        if any(VERDICTS[verdict_of(one)] > VERDICTS[here] for one in own):
            worse.append(worst_of(own))

    lines += failure_table("Failures", [one for one in shown if verdict_of(one) != "approve"])
    lines += failure_table("Worse under other lamps", worse)
    return lines


# The ends are in meters. The tests use only quarters of a meter, which a float holds exactly.
Row = namedtuple("Row", "start end use lot", defaults=["-"])


def meters_of(rows, *uses):
    return sum(row.end - row.start for row in rows if row.use in uses)


def piece_sets(pieces, start=0):
    """Yields every set of these pieces in which none overlap, each in order from 0 m."""
    yield []
    for piece in pieces:
        if piece.start >= start:
            yield from ([piece, *rest] for rest in piece_sets(pieces, piece.end))


def rank(pieces):
    saved, approved = meters_of(pieces, "approve", "separate rooms"), meters_of(pieces, "approve")
    return saved, approved, -len(pieces), [(-piece.start, piece.end) for piece in pieces]


def plan_rows(case):
    roll, cut, max_gap = case.roll, case.cut, case.max_gap or 5

    @cache
    def verdict(*rows):
        readings = [one for one in roll if any(row[0] <= one[0] <= row[1] for row in rows)]
        return verdict_of_all(compare(case, readings))

    distances = sorted({meters for meters, _, _ in roll})
    stretches = list(zip(distances, distances[1:]))
    allowed = [
        Row(start, end, verdict((start, end)))
        for start in distances
        for end in distances
        if end - start >= cut
        and all(b - a <= max_gap for a, b in stretches if start <= a < end)
        and verdict((start, end)) != "redye"
    ]

    pieces, lots = max(piece_sets(allowed), key=rank), []
    for i, piece in enumerate(pieces):
        if piece.use == "approve":
            lots.append([])
            number, lot = next(
                (number, lot) for number, lot in enumerate(lots, 1) if verdict(*lot, piece) == "approve"
            )
            lot.append(piece)
            pieces[i] = piece._replace(lot=str(number))

    leftovers = []
    for a, b in stretches:
        if any(piece.start <= a < piece.end for piece in pieces):
            continue
        shade = "off shade" if verdict((a, b)) == "redye" else "too short"
        word = "unread" if b - a > max_gap else shade
        if leftovers and leftovers[-1][1:3] == (a, word):
            a = leftovers.pop().start
        leftovers.append(Row(a, b, word))
    return sorted(pieces + leftovers)


def plan_lines(rows):
    """Returns the cells of each line that a plan adds to the report."""
    lines = [[""], ["Cutting plan"], PLAN_HEADINGS]
    for start, end, use, lot in rows:
        lines.append([f"{start:g}", f"{end:g}", f"{end - start:g}", use, lot])
    approved, separate = meters_of(rows, "approve"), meters_of(rows, "separate rooms")
    left = meters_of(rows, *LEFTOVERS)
    total = f"Total: {approved:g} m approve, {separate:g} m separate rooms, {left:g} m left over"
    return [*lines, [total]]


def expected(case):
    """Returns the exit code, and all that's printed as the cells of each line."""
    if is_refused(case):
        return NO_VERDICT, []

    comparisons = list(compare(case, case.roll))
    plan = [] if case.cut is None else plan_lines(plan_rows(case))
    return VERDICTS[verdict_of_all(comparisons)], report_lines(case, comparisons) + plan


def write_table(name, header, rows):
    with open(name, "w") as file:
        csv.writer(file).writerows([header, *rows])


def run(case):
    """Returns the program's exit code and what it prints, in the form above."""
    columns, powers = case.lamps
    readings = [[meters, lane, *values] for meters, lane, values in case.roll]
    write_table("roll.csv", ["meters", "lane", *WAVELENGTHS], readings)
    write_table("master.csv", ["sample", *WAVELENGTHS], [["master", *case.master]])
    write_table("lamps.csv", ["lamp", *columns], [[name, *power] for name, power in powers.items()])
    Path("buyer.json").write_text(json.dumps(case.buyer))

    command = [os.environ["PROGRAM"], "roll.csv", "--master", "master.csv", "--buyer", "buyer.json"]
    command += ["--lamps", "lamps.csv", "--weights", EXAMPLE / "weights.csv", *case.options()]
    done = subprocess.run(command, capture_output=True, text=True)
    assert (done.stderr != "") == (done.returncode == NO_VERDICT), done

    # Only a plan's rows may be indented, since their first column is aligned right.
    report, title, plan = done.stdout.partition("Cutting plan\n")
    lines = (report + title).splitlines() + [line.lstrip() for line in plan.splitlines()]
    return done.returncode, [re.split(" {2,}", line) for line in lines]


def check(number, case):
    """Compares one run with the calculation, and returns what they agree on."""
    actual, wanted = run(case), expected(case)
    label = f"case {number}, for {case.buyer} with {case.options()}"
    assert actual == wanted, f"{label}:\n{actual}\nbut expected\n{wanted}"
    return actual


def dyed(rng, base, strength):
    """Returns `base` with a dye added or taken away around one wavelength."""
    peak, amount = rng.uniform(400, 700), rng.uniform(-strength, strength)
    bands = [math.exp(-(((w - peak) / 70) ** 2)) for w in WAVELENGTHS]
    return [min(1, round(r * math.exp(amount * band), 5)) for r, band in zip(base, bands)]


def random_tolerance(rng):
    approve = rng.choice([0, 10, 30, 50, 80, 100, 150, 250])
    if rng.random() < 0.3:
        return {"approve": approve / 100}
    wider = approve + rng.choice([0, 25, 70, 200])
    return {"approve": approve / 100, "separate_rooms": wider / 100}


def random_buyer(rng):
    """Returns a buyer with either formula, and with some of the lamps in any order."""
    weights = {"lightness": rng.choice([0.75, 1, 1.37, 2]), "chroma": rng.choice([1, 1.01, 1.25, 3])}
    return {
        "formula": rng.choice(["cielab", {"cmc": weights}, {"cmc": weights}]),
        "requirements": [
            {"lamp": lamp, "from_master": random_tolerance(rng), "across_roll": random_tolerance(rng)}
            for lamp in rng.sample(LAMP_NAMES, rng.randint(1, len(LAMP_NAMES)))
        ],
    }


def jumbled(rng, roll):
    """Returns the roll in any order, with one spectrum read twice, so that there are ties."""
    roll = rng.sample(roll, len(roll))
    source, target = rng.sample(range(len(roll)), 2)
    roll[target] = (*roll[target][:2], roll[source][2])
    return roll


def check_random_rolls():
    rng, variety = random.Random(1), random.Random(2)
    codes = {"example": set(), "cielab": set(), "cmc": set()}
    for number in range(200):
        master = dyed(rng, dyed(rng, [rng.choice([0.006, 0.05, 0.3])] * len(WAVELENGTHS), 2), 2)
        batch, unevenness = dyed(rng, master, 0.12), rng.choice([0.005, 0.04])
        roll = [(meters, lane, dyed(rng, batch, unevenness)) for meters in (0, 15) for lane in LANES]

        code, _ = check(number, Case(EXAMPLE_BUYER, master, roll))
        codes["example"].add(code)
        for buyer in [random_buyer(variety) for _ in range(4)]:
            code, _ = check(number, Case(buyer, master, jumbled(variety, roll)))
            codes["cielab" if buyer["formula"] == "cielab" else "cmc"].add(code)

    for kind, seen in codes.items():
        assert seen == set(VERDICTS.values()), f"every verdict should come up for {kind} buyers"


def check_refusals():
    """A length or a chroma weight gets a roll refused, or else leaves its report as it should be."""
    rng, codes = random.Random(3), set()
    master, distances = [0.2] * len(WAVELENGTHS), [0, 0, 0, 0.001, 15, 15.001]
    for number in range(200):
        weights = {"lightness": rng.choice([0.5, 2]), "chroma": rng.choice([0.5, 0.99, 1, 1, 1, 2])}
        buyer = {**EXAMPLE_BUYER, "formula": {"cmc": weights}}
        read_at = sorted(set(rng.sample(distances, 3)))
        roll = [(meters, lane, dyed(rng, master, 0.02)) for meters in read_at for lane in LANES]
        length = rng.choice([None, read_at[-1], rng.choice(distances)])
        code, _ = check(number, Case(buyer, master, jumbled(rng, roll), length=length))
        codes.add(code)

    assert codes == {NO_VERDICT, *VERDICTS.values()}, "every outcome should come up"


def check_fine_lamps():
    rng = random.Random(6)
    for number in range(60):
        columns = range(400, 701, rng.choice([1, 2, 5]))
        powers = {lamp: [rng.choices([1, 300], [30, 1])[0] for _ in columns] for lamp in LAMP_NAMES}
        buyer, master = random_buyer(rng), dyed(rng, [0.2] * len(WAVELENGTHS), 2)
        roll = [(0, lane, dyed(rng, master, 0.1)) for lane in LANES]
        check(number, Case(buyer, master, roll, lamps=LampTable(columns, powers)))


def drifting_roll(rng, master):
    """Returns a roll whose shade wanders along its length, with now and then a flaw in one lane."""
    roll, meters, shade = [], 0, master
    drift, steps = rng.choice([0.01, 0.02, 0.03]), rng.choice([[1], [1, 2], [0.25, 1, 2.5, 5, 5.25]])
    for _ in range(rng.choice([1, 2, 6, 8, 10, 10, 11, 11])):
        shade = dyed(rng, rng.choice([master, shade, shade]), drift)
        for lane in LANES:
            roll.append((meters, lane, dyed(rng, shade, 0.2 if rng.random() < 0.01 else 0.002)))
        meters += rng.choice(steps)
    return roll


def check_plans():
    # This buyer is lax about the master and strict across the roll, which makes for many lots.
    limits = {"from_master": {"approve": 3}, "across_roll": {"approve": 0.5, "separate_rooms": 0.7}}
    fitter = {"formula": "cielab", "requirements": [{"lamp": lamp, **limits} for lamp in LAMP_NAMES]}

    rng, seen = random.Random(4), set()
    for number in range(400):
        master = dyed(rng, [0.2] * len(WAVELENGTHS), 1)
        buyer = rng.choice([EXAMPLE_BUYER, fitter, fitter, random_buyer(rng)])
        roll = drifting_roll(rng, master)
        length, cut, max_gap = roll[-1][0], rng.choice([0.25, 1, 2, 3]), rng.choice([None, 2.5, 9])
        rng.shuffle(roll)

        _, lines = check(number, Case(buyer, master, roll, length=length, cut=cut, max_gap=max_gap))
        for *_, use, lot in lines[lines.index(PLAN_HEADINGS) + 1 : -1]:
            seen.update([use, lot])

    assert seen >= {"approve", "separate rooms", *LEFTOVERS, "3"}, "every use should come up"


def check_one_lamp():
    """A chosen lamp shows its own rows and what's worse elsewhere. The verdict and any plan stay."""
    rng, seen = random.Random(5), set()
    for number in range(300):
        master = dyed(rng, [0.2] * len(WAVELENGTHS), 1)
        buyer, under = rng.choice([EXAMPLE_BUYER, random_buyer(rng)]), rng.choice(LAMP_NAMES)
        roll = jumbled(rng, drifting_roll(rng, master))
        length, cut = max(meters for meters, _, _ in roll), 1 if rng.random() < 0.3 else None

        code, lines = check(number, Case(buyer, master, roll, length=length, cut=cut, under=under))
        seen.add((code, ["Failures"] in lines))

    assert {code for code, _ in seen} == {NO_VERDICT, *VERDICTS.values()}, "every outcome should come up"
    assert seen >= {(3, False), (4, False)}, "a lamp that isn't shown should decide some verdicts"


def check_long_plans():
    """3,000 readings are planned under three lamps within five seconds, whatever their shade does."""
    master = [0.2] * len(WAVELENGTHS)
    for name, level_at, approved in [
        ("even", lambda meters: 0.2, 999),
        ("drifting", lambda meters: 0.194 + meters * 1.2e-5, 999),
        ("striped", lambda meters: [0.2, 0.2, 0.26][meters % 3], 333),
    ]:
        roll = [(m, lane, [level_at(m)] * len(WAVELENGTHS)) for m in range(1000) for lane in LANES]
        began = time.monotonic()
        _, lines = run(Case(EXAMPLE_BUYER, master, roll, length=999, cut=1))
        seconds = time.monotonic() - began
        total = f"Total: {approved} m approve, 0 m separate rooms, {999 - approved} m left over"
        assert lines[-1] == [total], f"{name}: {lines[-1]}"
        assert seconds < 5, f"the {name} roll took {seconds:.1f} s"


def check_long_roll():
    """One flaw is found among 3,000 readings, which make 9 million pairs for each lamp."""
    master = [0.2] * len(WAVELENGTHS)
    roll = [(meters, lane, master) for meters in range(1000) for lane in LANES]
    roll[2000] = (666, "right", [0.26] * len(WAVELENGTHS))

    code, lines = run(Case(EXAMPLE_BUYER, master, roll, length=999))
    failures = lines[lines.index(HEADINGS) + 1 :]
    assert code == VERDICTS["redye"]
    assert [row[:2] for row in failures if row[2] == "master"] == [
        [requirement["lamp"], "666 m right"] for requirement in EXAMPLE_BUYER["requirements"]
    ]
    assert all("666 m right" in row[1:3] for row in failures)


check_random_rolls()
check_refusals()
check_fine_lamps()
check_long_roll()
check_plans()
check_one_lamp()
check_long_plans()
