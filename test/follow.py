#!/usr/bin/env python3
"""Follows the built program's printed phases in exact fractions, for the most extreme inputs."""
import itertools
import os
import subprocess
from fractions import Fraction

SMALLEST, LARGEST = "0.000001", "9223372036854.775807"


def ride(*arguments):
    command = [os.environ["PROGRAM"], "site", *arguments]
    return subprocess.run(command, check=True, capture_output=True, encoding="utf-8").stdout


def write_site(speed, acceleration, jerk, floors):
    with open("site", "w") as site:
        site.write(f"speed {speed}\nacceleration {acceleration}\njerk {jerk}\n")
        site.writelines(f"floor {name} {height}\n" for name, height in floors)


def check(origin, destination, limits):
    write_site(*limits, [("A", origin), ("B", destination)])

    # The slowest of these trips would have two million rows even at the largest step, so the
    # table isn't read.
    command = [os.environ["PROGRAM"], "site", "A", "B"]
    with subprocess.Popen(command, stdout=subprocess.PIPE, encoding="utf-8") as program:
        rows = list(itertools.takewhile(str.strip, itertools.islice(program.stdout, 5, None)))

    max_speed, max_acceleration, max_jerk = map(Fraction, limits)
    position, speed, acceleration = Fraction(origin), 0, 0
    for row in rows:
        t, jerk = map(Fraction, row.split()[-2:])
        # If the acceleration keeps its sign, a phase's extremes are at its ends.
        assert acceleration * (acceleration + jerk * t) >= 0
        position += speed * t + acceleration * t**2 / 2 + jerk * t**3 / 6
        speed += acceleration * t + jerk * t**2 / 2
        acceleration += jerk * t
        assert abs(speed) <= max_speed and abs(acceleration) <= max_acceleration
        assert abs(jerk) <= max_jerk

    assert speed == 0 and acceleration == 0
    assert abs(position - Fraction(destination)) < Fraction("0.0000001")


for limits in itertools.product([SMALLEST, "1.3", LARGEST], repeat=3):
    for trip in [("0", SMALLEST), ("828.1", "-3.7"), ("-" + LARGEST, LARGEST)]:
        print(limits, trip)
        check(*trip, limits)

# A large file, and a table of 153,001 rows.
write_site(2.5, 1, 1.25, [(floor, floor * 3) for floor in range(100_000)])
table = ride("99999", "99989", "--step", "0.0001").split("\n\n")[2].splitlines()[1:]
assert len(table) == 153_001
assert table[-1].split() == ["15.300000", "299967.000000", "0.000000", "0.000000", "end"]
