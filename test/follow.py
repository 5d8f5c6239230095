#!/usr/bin/env python3
"""Follows the built program's whole report in exact fractions, for the most extreme inputs."""
import itertools
import os
import subprocess
from fractions import Fraction

SMALLEST, LARGEST = "0.000001", "9223372036854.775807"

# The slowest of these trips would have two million rows even at the largest step, so only this
# many are read.
ROWS = 200


def ride(*arguments):
    command = [os.environ["PROGRAM"], "site", *arguments]
    return subprocess.run(command, check=True, capture_output=True, encoding="utf-8").stdout


def write_site(speed, acceleration, jerk, floors):
    with open("site", "w") as site:
        site.write(f"speed {speed}\nacceleration {acceleration}\njerk {jerk}\n")
        site.writelines(f"floor {name} {height}\n" for name, height in floors)


def after(car, jerk, t):
    position, speed, acceleration = car
    return (
        position + speed * t + acceleration * t**2 / 2 + jerk * t**3 / 6,
        speed + acceleration * t + jerk * t**2 / 2,
        acceleration + jerk * t,
    )


def is_rounded(word, exact):
    return abs(Fraction(word) - exact) <= Fraction(SMALLEST) / 2


def expected_rows(origin, phases, step):
    """Yields the time, the exact state and the phase of each row that the table should have."""
    start, car = 0, (origin, 0, 0)
    for number, duration, jerk in phases:
        time = start
        while time < start + duration:
            yield time, after(car, jerk, time - start), number
            time = (time // step + 1) * step
        start, car = start + duration, after(car, jerk, duration)
    yield start, car, "end"


def read_report(step):
    """Returns the summary, the phases and the table's first rows, each as lines of words."""
    command = [os.environ["PROGRAM"], "site", "A", "B", "--step", step]
    with subprocess.Popen(command, stdout=subprocess.PIPE, encoding="utf-8") as program:
        summary, phases, table = [
            [line.split() for line in itertools.takewhile(str.strip, lines)]
            for lines in [program.stdout, program.stdout, itertools.islice(program.stdout, ROWS + 1)]
        ]
    return summary, phases[1:], table[1:]


def check(origin, destination, limits, step):
    write_site(*limits, [("A", origin), ("B", destination)])
    summary, rows, table = read_report(step)
    phases = [(row[0], Fraction(row[-2]), Fraction(row[-1])) for row in rows]

    origin, destination = Fraction(origin), Fraction(destination)
    max_speed, max_acceleration, max_jerk = map(Fraction, limits)
    car, top_speed, top_acceleration = (origin, 0, 0), 0, 0
    for _, t, jerk in phases:
        # If the acceleration keeps its sign, a phase's extremes are at its ends.
        assert car[2] * (car[2] + jerk * t) >= 0
        position, speed, acceleration = car = after(car, jerk, t)
        assert abs(speed) <= max_speed and abs(acceleration) <= max_acceleration
        assert abs(jerk) <= max_jerk
        top_speed = max(top_speed, abs(speed))
        top_acceleration = max(top_acceleration, abs(acceleration))

    assert speed == 0 and acceleration == 0
    assert abs(position - destination) < Fraction("0.0000001")

    distance, _, direction, _, duration, _ = summary[0][-6:]
    assert Fraction(distance) == abs(destination - origin)
    assert direction == ("up" if destination > origin else "down")
    assert Fraction(duration) == sum(t for _, t, _ in phases)
    assert is_rounded(summary[2][2], top_speed) and is_rounded(summary[2][6], top_acceleration)

    expected = list(itertools.islice(expected_rows(origin, phases, Fraction(step)), ROWS))
    assert len(table) == len(expected)
    for row, (time, car, number) in zip(table, expected):
        assert Fraction(row[0]) == time and row[4] == number
        assert all(map(is_rounded, row[1:4], car))


for limits in itertools.product([SMALLEST, "1.3", LARGEST], repeat=3):
    for trip in [("0", SMALLEST), ("828.1", "-3.7"), ("-" + LARGEST, LARGEST)]:
        for step in [SMALLEST, "0.7", LARGEST]:
            print(limits, trip, step)
            check(*trip, limits, step)

# A large file, and a table of 153,001 rows.
write_site(2.5, 1, 1.25, [(floor, floor * 3) for floor in range(100_000)])
table = ride("99999", "99989", "--step", "0.0001").split("\n\n")[2].splitlines()[1:]
assert len(table) == 153_001
assert table[-1].split() == ["15.300000", "299967.000000", "0.000000", "0.000000", "end"]
