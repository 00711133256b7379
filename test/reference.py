#!/usr/bin/env python3
"""Checks the built program against a second, plain calculation, and then runs a very long roll.

The calculation goes through XYZ and hue angles, as a textbook does and the library doesn't.
"""
import csv
import json
import math
import os
import random
import re
import subprocess
from pathlib import Path

EXAMPLE = Path(__file__).resolve().parent.parent / "example"
WAVELENGTHS = range(400, 701, 10)
LANES = ["left", "middle", "right"]
VERDICTS = {"approve": 0, "separate rooms": 3, "redye": 4}
WORDS = [("lighter", "darker"), ("redder", "greener"), ("yellower", "bluer")]


def read_table(name):
    rows = list(csv.reader((EXAMPLE / name).read_text().splitlines()))[1:]
    return {row[0]: [float(cell) for cell in row[1:]] for row in rows}


LAMPS = read_table("lamps.csv")
WEIGHTS = read_table("weights.csv")
REQUIREMENTS = json.loads((EXAMPLE / "buyer.json").read_text())["requirements"]


def lab(lamp, reflectance):
    def f(axis):
        white = sum(p * w for p, w in zip(LAMPS[lamp], WEIGHTS[axis]))
        t = sum(p * w * r for p, w, r in zip(LAMPS[lamp], WEIGHTS[axis], reflectance)) / white
        return t ** (1 / 3) if t > (6 / 29) ** 3 else t / (3 * (6 / 29) ** 2) + 4 / 29

    return 116 * f("y") - 16, 500 * (f("x") - f("y")), 200 * (f("y") - f("z"))


def lch(color):
    return color[0], math.hypot(color[1], color[2]), math.atan2(color[2], color[1]) % math.tau


def cmc_2_1(master, one, other):
    l, c, h = lch(master)
    if math.radians(164) <= h <= math.radians(345):
        t = 0.56 + abs(0.2 * math.cos(h + math.radians(168)))
    else:
        t = 0.36 + abs(0.4 * math.cos(h + math.radians(35)))
    f = math.sqrt(c**4 / (c**4 + 1900))
    s_l = 0.040975 * l / (1 + 0.01765 * l) if l >= 16 else 0.511
    s_c = 0.0638 * c / (1 + 0.0131 * c) + 0.638
    s_h = s_c * (t * f + 1 - f)

    (l1, c1, h1), (l2, c2, h2) = lch(one), lch(other)
    hue = 2 * math.sqrt(c1 * c2) * math.sin((h2 - h1) / 2)
    total = math.hypot((l2 - l1) / (2 * s_l), (c2 - c1) / s_c, hue / s_h)
    return math.ceil(round(total * 100, 4)) / 100


def expected_failures(master, roll):
    """Yields the cells of each row of the failure table, with the direction as a set."""
    for requirement in REQUIREMENTS:
        lamp = requirement["lamp"]
        standard = lab(lamp, master)
        colors = {f"{meters} m {lane}": lab(lamp, values) for meters, lane, values in roll}
        for kind, references in ("from_master", {"master": standard}), ("across_roll", colors):
            limits = requirement[kind]
            for position, color in colors.items():
                against = max(references, key=lambda name: cmc_2_1(standard, references[name], color))
                total = cmc_2_1(standard, references[against], color)
                if total <= limits["approve"]:
                    continue
                changes = [round(new - old, 2) for old, new in zip(references[against], color)]
                yield [
                    lamp,
                    position,
                    against,
                    f"{total:.2f}",
                    "/".join(f"{limit:.2f}" for limit in limits.values()),
                    "separate rooms" if total <= limits.get("separate_rooms", 0) else "redye",
                    {f"{abs(by):.2f} {words[by < 0]}" for by, words in zip(changes, WORDS) if by},
                ]


def run(master, roll):
    """Returns the program's exit code, and its failures in the form above."""
    with open("master.csv", "w") as file:
        csv.writer(file).writerows([["sample", *WAVELENGTHS], ["master", *master]])
    with open("roll.csv", "w") as file:
        rows = [[meters, lane, *values] for meters, lane, values in roll]
        csv.writer(file).writerows([["meters", "lane", *WAVELENGTHS], *rows])

    command = [os.environ["PROGRAM"], "roll.csv", "--master", "master.csv"]
    for name in "lamps.csv", "weights.csv", "buyer.json":
        command += ["--" + Path(name).stem, EXAMPLE / name]
    done = subprocess.run(command, stdout=subprocess.PIPE, text=True)

    rows = [re.split(" {2,}", line) for line in done.stdout.partition("Failures\n")[2].splitlines()]
    return done.returncode, [row[:-1] + [set(row[-1].split(", "))] for row in rows[1:]]


def dyed(rng, base, strength):
    """Returns `base` with a dye added or taken away around one wavelength."""
    peak, amount = rng.uniform(400, 700), rng.uniform(-strength, strength)
    bands = [math.exp(-(((w - peak) / 70) ** 2)) for w in WAVELENGTHS]
    return [min(1, round(r * math.exp(amount * band), 5)) for r, band in zip(base, bands)]


def check_random_rolls():
    rng = random.Random(1)
    codes = set()
    for case in range(200):
        master = dyed(rng, dyed(rng, [rng.choice([0.006, 0.05, 0.3])] * len(WAVELENGTHS), 2), 2)
        batch, unevenness = dyed(rng, master, 0.12), rng.choice([0.005, 0.04])
        roll = [(meters, lane, dyed(rng, batch, unevenness)) for meters in (0, 15) for lane in LANES]

        failures = list(expected_failures(master, roll))
        code = max((VERDICTS[failure[5]] for failure in failures), default=0)
        actual = run(master, roll)
        assert actual == (code, failures), f"case {case}: {actual}, but expected {code, failures}"
        codes.add(code)

    assert codes == set(VERDICTS.values()), "every verdict should come up"


def check_long_roll():
    """One flaw is found among 3,000 readings, which make 9 million pairs for each lamp."""
    master = [0.2] * len(WAVELENGTHS)
    roll = [(meters, lane, master) for meters in range(1000) for lane in LANES]
    roll[2000] = (666, "right", [0.26] * len(WAVELENGTHS))

    code, failures = run(master, roll)
    assert code == VERDICTS["redye"]
    assert [row[:2] for row in failures if row[2] == "master"] == [
        [requirement["lamp"], "666 m right"] for requirement in REQUIREMENTS
    ]
    assert all("666 m right" in row[1:3] for row in failures)


check_random_rolls()
check_long_roll()
