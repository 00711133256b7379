#!/usr/bin/env python3
"""Checks the built program against a second, plain calculation, and then runs a very long roll.

The calculation goes through XYZ and hue angles, as a textbook does and the library doesn't.
"""
import csv
import json
import math
import os
import random
import re
import subprocess
from collections import namedtuple
from pathlib import Path

EXAMPLE = Path(__file__).resolve().parent.parent / "example"
WAVELENGTHS = range(400, 701, 10)
LANES = ["left", "middle", "right"]
VERDICTS = {"approve": 0, "separate rooms": 3, "redye": 4}
NO_VERDICT = 2
HEADINGS = ["lamp", "position", "against", "difference", "limits", "verdict", "direction"]
WORDS = [("lighter", "darker"), ("redder", "greener"), ("yellower", "bluer")]


def read_table(name):
    rows = list(csv.reader((EXAMPLE / name).read_text().splitlines()))[1:]
    return {row[0]: [float(cell) for cell in row[1:]] for row in rows}


LAMPS = read_table("lamps.csv")
WEIGHTS = read_table("weights.csv")
EXAMPLE_BUYER = json.loads((EXAMPLE / "buyer.json").read_text())


def lab(lamp, reflectance):
    def f(axis):
        white = sum(p * w for p, w in zip(LAMPS[lamp], WEIGHTS[axis]))
        t = sum(p * w * r for p, w, r in zip(LAMPS[lamp], WEIGHTS[axis], reflectance)) / white
        return t ** (1 / 3) if t > (6 / 29) ** 3 else t / (3 * (6 / 29) ** 2) + 4 / 29

    return 116 * f("y") - 16, 500 * (f("x") - f("y")), 200 * (f("y") - f("z"))


def lch(color):
    return color[0], math.hypot(color[1], color[2]), math.atan2(color[2], color[1]) % math.tau


def cmc(weights, master, one, other):
    l, c, h = lch(master)
    if math.radians(164) <= h <= math.radians(345):
        t = 0.56 + abs(0.2 * math.cos(h + math.radians(168)))
    else:
        t = 0.36 + abs(0.4 * math.cos(h + math.radians(35)))
    f = math.sqrt(c**4 / (c**4 + 1900))
    s_l = 0.040975 * l / (1 + 0.01765 * l) if l >= 16 else 0.511
    s_c = 0.0638 * c / (1 + 0.0131 * c) + 0.638
    s_h = s_c * (t * f + 1 - f)

    (l1, c1, h1), (l2, c2, h2) = lch(one), lch(other)
    hue = 2 * math.sqrt(c1 * c2) * math.sin((h2 - h1) / 2)
    lightness = (l2 - l1) / (weights["lightness"] * s_l)
    chroma = (c2 - c1) / (weights["chroma"] * s_c)
    return math.hypot(lightness, chroma, hue / s_h)


def hundredths_apart(formula, master, one, other):
    total = math.dist(one, other) if formula == "cielab" else cmc(formula["cmc"], master, one, other)
    return math.ceil(round(total * 100, 4))


def direction(reference, color):
    changes = [round(new - old, 2) for old, new in zip(reference, color)]
    shifts = sorted(zip(changes, WORDS), key=lambda shift: -abs(shift[0]))
    parts = [f"{abs(by):.2f} {words[by < 0]}" for by, words in shifts if by]
    return ", ".join(parts) or "off by under 0.01 each way"


# The total and the limits are in hundredths. The first limit is for approval.
Comparison = namedtuple("Comparison", "lamp position against total limits direction")


def compare(buyer, master, roll):
    """Yields each reading against the master, and against the first that's least like it."""
    for requirement in buyer["requirements"]:
        lamp = requirement["lamp"]
        standard = lab(lamp, master)
        colors = {f"{meters} m {lane}": lab(lamp, values) for meters, lane, values in roll}
        for kind, references in ("from_master", {"master": standard}), ("across_roll", colors):
            limits = [round(limit * 100) for limit in requirement[kind].values()]
            for position, color in colors.items():
                totals = {
                    name: hundredths_apart(buyer["formula"], standard, other, color)
                    for name, other in references.items()
                }
                against = max(totals, key=totals.get)
                off = direction(references[against], color)
                yield Comparison(lamp, position, against, totals[against], limits, off)


def verdict_of(one):
    if one.total <= one.limits[0]:
        return "approve"
    return "separate rooms" if one.total <= one.limits[-1] else "redye"


def decimal(hundredths):
    return f"{hundredths / 100:.2f}"


def is_refused(buyer, roll, length):
    if buyer["formula"] != "cielab" and buyer["formula"]["cmc"]["chroma"] < 1:
        return True
    distances = [meters for meters, _, _ in roll]
    return length is not None and (min(distances), max(distances)) != (0, length)


def expected(buyer, master, roll, length):
    """Returns the exit code, and the whole report as the cells of each line."""
    if is_refused(buyer, roll, length):
        return NO_VERDICT, []

    comparisons = list(compare(buyer, master, roll))
    failures = [one for one in comparisons if verdict_of(one) != "approve"]
    verdict = max(map(verdict_of, comparisons), key=VERDICTS.get)

    lines = [["Verdict: " + verdict.replace("separate", "approve for separate")]]
    if failures:
        deciding = [one for one in failures if verdict_of(one) == verdict]
        worst = max(deciding, key=lambda one: one.total - one.limits[0])
        where = f"{worst.position} against {worst.against} under {worst.lamp}"
        lines.append([f"Worst: {where} is {worst.direction}"])

    lines += [[""], ["Largest differences"], ["lamp", "from master", "across roll"]]
    for lamp in (requirement["lamp"] for requirement in buyer["requirements"]):
        of_lamp = [one for one in comparisons if one.lamp == lamp]
        from_master = max(one.total for one in of_lamp if one.against == "master")
        across = max(one.total for one in of_lamp if one.against != "master")
        lines.append([lamp, decimal(from_master), decimal(across)])

    if failures:
        lines += [[""], ["Failures"], HEADINGS]
    for one in failures:
        numbers = [decimal(one.total), "/".join(map(decimal, one.limits))]
        lines.append([one.lamp, one.position, one.against, *numbers, verdict_of(one), one.direction])
    return VERDICTS[verdict], lines


def run(buyer, master, roll, length):
    """Returns the program's exit code and report, in the form above."""
    Path("buyer.json").write_text(json.dumps(buyer))
    with open("master.csv", "w") as file:
        csv.writer(file).writerows([["sample", *WAVELENGTHS], ["master", *master]])
    with open("roll.csv", "w") as file:
        rows = [[meters, lane, *values] for meters, lane, values in roll]
        csv.writer(file).writerows([["meters", "lane", *WAVELENGTHS], *rows])

    command = [os.environ["PROGRAM"], "roll.csv", "--master", "master.csv", "--buyer", "buyer.json"]
    command += ["--lamps", EXAMPLE / "lamps.csv", "--weights", EXAMPLE / "weights.csv"]
    command += [] if length is None else ["--length", str(length)]
    done = subprocess.run(command, capture_output=True, text=True)
    assert (done.stderr != "") == (done.returncode == NO_VERDICT), done
    return done.returncode, [re.split(" {2,}", line) for line in done.stdout.splitlines()]


def dyed(rng, base, strength):
    """Returns `base` with a dye added or taken away around one wavelength."""
    peak, amount = rng.uniform(400, 700), rng.uniform(-strength, strength)
    bands = [math.exp(-(((w - peak) / 70) ** 2)) for w in WAVELENGTHS]
    return [min(1, round(r * math.exp(amount * band), 5)) for r, band in zip(base, bands)]


def random_tolerance(rng):
    approve = rng.choice([0, 10, 30, 50, 80, 100, 150, 250])
    if rng.random() < 0.3:
        return {"approve": approve / 100}
    wider = approve + rng.choice([0, 25, 70, 200])
    return {"approve": approve / 100, "separate_rooms": wider / 100}


def random_buyer(rng):
    """Returns a buyer with either formula, and with some of the lamps in any order."""
    weights = {"lightness": rng.choice([0.75, 1, 1.37, 2]), "chroma": rng.choice([1, 1.01, 1.25, 3])}
    return {
        "formula": rng.choice(["cielab", {"cmc": weights}, {"cmc": weights}]),
        "requirements": [
            {"lamp": lamp, "from_master": random_tolerance(rng), "across_roll": random_tolerance(rng)}
            for lamp in rng.sample(list(LAMPS), rng.randint(1, len(LAMPS)))
        ],
    }


def jumbled(rng, roll):
    """Returns the roll in any order, with one spectrum read twice, so that there are ties."""
    roll = rng.sample(roll, len(roll))
    source, target = rng.sample(range(len(roll)), 2)
    roll[target] = (*roll[target][:2], roll[source][2])
    return roll


def check(case, buyer, master, roll, length=None):
    """Compares one run with the calculation, and returns its exit code."""
    actual, wanted = run(buyer, master, roll, length), expected(buyer, master, roll, length)
    assert actual == wanted, f"case {case}, for {buyer}:\n{actual}\nbut expected\n{wanted}"
    return actual[0]


def check_random_rolls():
    rng, variety = random.Random(1), random.Random(2)
    codes = {"example": set(), "cielab": set(), "cmc": set()}
    for case in range(200):
        master = dyed(rng, dyed(rng, [rng.choice([0.006, 0.05, 0.3])] * len(WAVELENGTHS), 2), 2)
        batch, unevenness = dyed(rng, master, 0.12), rng.choice([0.005, 0.04])
        roll = [(meters, lane, dyed(rng, batch, unevenness)) for meters in (0, 15) for lane in LANES]

        codes["example"].add(check(case, EXAMPLE_BUYER, master, roll))
        for buyer in [random_buyer(variety) for _ in range(4)]:
            formula = "cielab" if buyer["formula"] == "cielab" else "cmc"
            codes[formula].add(check(case, buyer, master, jumbled(variety, roll)))

    for kind, seen in codes.items():
        assert seen == set(VERDICTS.values()), f"every verdict should come up for {kind} buyers"


def check_refusals():
    """A length or a chroma weight gets a roll refused, or else leaves its report as it should be."""
    rng, codes = random.Random(3), set()
    master, distances = [0.2] * len(WAVELENGTHS), [0, 0, 0, 0.001, 15, 15.001]
    for case in range(200):
        weights = {"lightness": rng.choice([0.5, 2]), "chroma": rng.choice([0.5, 0.99, 1, 1, 1, 2])}
        buyer = {**EXAMPLE_BUYER, "formula": {"cmc": weights}}
        read_at = sorted(set(rng.sample(distances, 3)))
        roll = [(meters, lane, dyed(rng, master, 0.02)) for meters in read_at for lane in LANES]
        length = rng.choice([None, read_at[-1], rng.choice(distances)])
        codes.add(check(case, buyer, master, jumbled(rng, roll), length))

    assert codes == {NO_VERDICT, *VERDICTS.values()}, "every outcome should come up"


def check_long_roll():
    """One flaw is found among 3,000 readings, which make 9 million pairs for each lamp."""
    master = [0.2] * len(WAVELENGTHS)
    roll = [(meters, lane, master) for meters in range(1000) for lane in LANES]
    roll[2000] = (666, "right", [0.26] * len(WAVELENGTHS))

    code, lines = run(EXAMPLE_BUYER, master, roll, length=999)
    failures = lines[lines.index(HEADINGS) + 1 :]
    assert code == VERDICTS["redye"]
    assert [row[:2] for row in failures if row[2] == "master"] == [
        [requirement["lamp"], "666 m right"] for requirement in EXAMPLE_BUYER["requirements"]
    ]
    assert all("666 m right" in row[1:3] for row in failures)


check_random_rolls()
check_refusals()
check_long_roll()
