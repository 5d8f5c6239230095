#!/usr/bin/env python3
"""Follows the built program's whole report in exact fractions, and compares it with the ideal trip."""
import itertools
import os
import random
import subprocess
import sys
from decimal import Decimal
from fractions import Fraction

sys.dont_write_bytecode = True
import ideal
from ideal import Limits

SMALLEST, LARGEST = "0.000001", "9223372036854.775807"

# The slowest of these trips would have two million rows even at the largest step, so only this
# many are read.
ROWS = 200

# The name of each phase, and the sign of its jerk on a trip up.
PHASES = [
    ("ramp acceleration up", 1), ("hold acceleration", 0), ("ramp acceleration down", -1),
    ("cruise", 0), ("ramp braking up", -1), ("hold braking", 0), ("ramp braking down", 1),
    ("level", 0), ("ramp stopping up", -1), ("hold stopping", 0), ("ramp stopping down", 1),
]


def ride(*arguments):
    command = [os.environ["PROGRAM"], "site", *arguments]
    return subprocess.run(command, check=True, capture_output=True, encoding="utf-8").stdout


def write_site(limits, floors):
    with open("site", "w") as site:
        for name in ["speed", "acceleration", "jerk"] + ["braking"] * bool(limits.braking):
            site.write(f"{name} {getattr(limits, name)}\n")
        if limits.level_speed:
            site.write(f"leveling {limits.level_speed} {limits.level_distance}\n")
        site.writelines(f"floor {name} {height}\n" for name, height in floors)


def after(car, jerk, t):
    position, speed, acceleration = car
    return (
        position + speed * t + acceleration * t**2 / 2 + jerk * t**3 / 6,
        speed + acceleration * t + jerk * t**2 / 2,
        acceleration + jerk * t,
    )


def is_rounded(word, exact):
    return abs(Fraction(word) - exact) <= Fraction(SMALLEST) / 2


def expected_rows(origin, phases, step):
    """Yields the time, the exact state and the phase of each row that the table should have."""
    start, car = 0, (origin, 0, 0)
    for number, duration, jerk in phases:
        time = start
        while time < start + duration:
            yield time, after(car, jerk, time - start), number
            time = (time // step + 1) * step
        start, car = start + duration, after(car, jerk, duration)
    yield start, car, "end"


def read_report(step, level_time):
    """Returns the summary, the phases and the table's first rows, each as lines of words."""
    command = [os.environ["PROGRAM"], "site", "A", "B", "--step", step]
    command += ["--level-time", level_time] if level_time else []
    with subprocess.Popen(command, stdout=subprocess.PIPE, encoding="utf-8") as program:
        summary, phases, table = [
            [line.split() for line in itertools.takewhile(str.strip, lines)]
            for lines in [program.stdout, program.stdout, itertools.islice(program.stdout, ROWS + 1)]
        ]
    return summary, phases[1:], table[1:]


def check_leveling(states, destination, limits):
    """The speed is monotonic in a phase, so one that enters the zone has to be slow at both ends."""
    slow, last = Fraction(limits.level_speed), Fraction(limits.level_distance)
    for start, end in zip(states, states[1:]):
        left = abs(destination - end[0])
        assert left > last or abs(end[1]) <= slow
        assert left >= last or abs(start[1]) <= slow


def overrun_lines(phases, level_time):
    """Returns the lines that the summary should have after its fourth."""
    level = sum(t for number, t, _ in phases if number == "8")
    if not level_time or level - Fraction(level_time) <= Fraction("0.001"):
        return []
    lasts, asked = (Decimal(level.numerator) / level.denominator).normalize(), Decimal(level_time).normalize()
    return [f"Phase 8 lasts {lasts:f} s, not the {asked:f} s asked for, to keep the leveling distance."]


def check_against_ideal(summary, phases, distance, limits):
    verdict, durations = ideal.trip(distance, limits)
    assert " ".join(summary[1]) == verdict

    durations = {str(n + 1): Fraction(ideal.settled(t)) for n, t in enumerate(durations)}
    printed = {number: t for number, t, _ in phases}
    allowed = "0.001" if limits.braking or limits.level_speed else "0.000004"
    assert 0 <= sum(printed.values()) - sum(durations.values()) + Fraction("1e-30") <= Fraction(allowed)

    # Leveling takes up what rounding leaves over, so it's the only phase that the ideal may lack.
    assert all(durations[number] > 0 for number in printed if number != "8")
    assert all(durations[ramp] < Fraction("0.000005") for ramp in {"5", "7", "9", "11"} - set(printed))

    if limits.level_time and "too short to run above" not in verdict:
        assert printed.get("8", 0) >= Fraction(limits.level_time) - Fraction("0.001")
        assert abs(printed.get("8", 0) - durations["8"]) <= Fraction("0.001")

    is_whole = all((t * 1_000_000).denominator == 1 for t in durations.values())
    if is_whole:
        assert printed == {number: t for number, t in durations.items() if t}
        assert all(abs(jerk) in [0, Fraction(limits.jerk)] for _, _, jerk in phases)
    return is_whole


def check(origin, destination, limits, step=LARGEST):
    """Returns whether the ideal trip was one that can be printed exactly."""
    print(limits, origin, destination, step)
    write_site(limits, [("A", origin), ("B", destination)])
    summary, rows, table = read_report(step, limits.level_time)
    phases = [(row[0], Fraction(row[-2]), Fraction(row[-1])) for row in rows]
    is_whole = check_against_ideal(summary, phases, abs(Decimal(destination) - Decimal(origin)), limits)

    decimals = [row[-1].split(".")[1] for row in rows]
    assert len(set(map(len, decimals))) == 1 and len(decimals[0]) >= 6
    assert len(decimals[0]) == 6 or any(digits[-1] != "0" for digits in decimals)

    origin, destination = Fraction(origin), Fraction(destination)
    forward = 1 if destination > origin else -1
    max_speed, max_acceleration, max_jerk, max_braking = map(Fraction, ideal.numbers(limits)[:4])
    states = [(origin, 0, 0)]
    for row, (number, t, jerk) in zip(rows, phases):
        name, sign = PHASES[int(number) - 1]
        assert " ".join(row[1:-2]) == name and (jerk > 0) - (jerk < 0) == sign * forward
        assert t > 0 and abs(jerk) <= max_jerk

        # If the acceleration keeps its sign, a phase's extremes are at its ends.
        assert states[-1][2] * (states[-1][2] + jerk * t) >= 0
        states.append(after(states[-1], jerk, t))

    speeds = [forward * speed for _, speed, _ in states]
    accelerations = [forward * acceleration for _, _, acceleration in states]
    assert min(speeds) >= 0 and max(speeds) <= max_speed
    assert max(accelerations) <= max_acceleration and -min(accelerations) <= max_braking
    assert speeds[-1] == 0 and accelerations[-1] == 0
    assert 0 <= forward * (destination - states[-1][0]) < Fraction("0.0000001")
    if limits.level_speed:
        check_leveling(states, destination, limits)

    distance, _, direction, _, duration, _ = summary[0][-6:]
    assert Fraction(distance) == abs(destination - origin)
    assert direction == ("up" if destination > origin else "down")
    assert Fraction(duration) == sum(t for _, t, _ in phases)
    assert is_rounded(summary[2][2], max(speeds)) and is_rounded(summary[2][6], max(accelerations))
    if limits.braking or limits.level_speed:
        assert is_rounded(summary[2][10], -min(accelerations))
        start = next(car for row, car in zip(rows, states) if row[0] in ["5", "9"])
        assert is_rounded(summary[3][2], abs(destination - start[0]))
        assert [" ".join(line) for line in summary[4:]] == overrun_lines(phases, limits.level_time)
    else:
        assert len(summary) == 3 and len(summary[2]) == 8

    expected = list(itertools.islice(expected_rows(origin, phases, Fraction(step)), ROWS))
    assert len(table) == len(expected)
    for row, (time, car, number) in zip(table, expected):
        assert Fraction(row[0]) == time and row[4] == number
        assert all(map(is_rounded, row[1:4], car))
    return is_whole


def leveled(limits, speed, spare):
    """Levels for `spare` meters more than it takes to stop."""
    limits = limits._replace(level_speed=speed)
    return limits._replace(level_distance=str(ideal.least_level_distance(limits) + Decimal(spare)))


EXTREMES = [SMALLEST, "1.3", LARGEST]
EXTREME_TRIPS = [("0", SMALLEST), ("828.1", "-3.7"), ("-" + LARGEST, LARGEST)]

for numbers in itertools.product(EXTREMES, repeat=3):
    for trip in EXTREME_TRIPS:
        for step in [SMALLEST, "0.7", LARGEST]:
            check(*trip, Limits(*numbers), step)

for numbers in itertools.product(EXTREMES, repeat=4):
    plain = Limits(*numbers)
    speeds = [Decimal(SMALLEST), Decimal(plain.speed) - Decimal(SMALLEST)] * (plain.speed != SMALLEST)
    for limits in [plain] + [leveled(plain, str(speed), 1) for speed in speeds]:
        if Decimal(limits.level_distance or 0) <= Decimal(LARGEST):
            for trip in EXTREME_TRIPS:
                check(*trip, limits)
                for level_time in EXTREMES * bool(limits.level_speed):
                    check(*trip, limits._replace(level_time=level_time))

# Ordinary drives, on trips of any length, and on those within a hair of where the verdict changes.
rng = random.Random(1)


def any_number(low, high):
    return str(round(Decimal(low * (high / low) ** rng.random()), rng.choice([3, 6])))


def check_any_lengths(limits):
    lengths = [Decimal(any_number(0.001, 500)) for _ in range(3)]
    for threshold in ideal.thresholds(limits):
        lengths += [ideal.micrometers_up(threshold) + n * Decimal(SMALLEST) for n in [-1, 0, 20]]
    for length in filter(lambda length: length > 0, lengths):
        check(*rng.sample(["-3.5", str(length - Decimal("3.5"))], 2), limits, "1")


for _ in range(60):
    limits = Limits(*(any_number(0.1, 20) for _ in range(4)))
    if rng.random() < 0.8:
        limits = limits._replace(braking=rng.choice([limits.braking, None]))
        speed = any_number(0.001, float(limits.speed) - 0.001)
        limits = leveled(limits, speed, rng.choice(["0", any_number(0.001, 300)]))
    check_any_lengths(limits)

# The same with a level time, which may be more or less than the leveling distance takes.
for _ in range(30):
    limits = Limits(*(any_number(0.1, 20) for _ in range(4)), level_time=any_number(0.001, 30))
    speed = any_number(0.001, float(limits.speed) - 0.001)
    check_any_lengths(leveled(limits, speed, rng.choice(["0", any_number(0.001, 3)])))

# Level times within a microsecond of where the summary starts to say that phase 8 is longer, on a
# trip that's too short to run above leveling speed, and on one that isn't.
for _ in range(20):
    limits = Limits(*(any_number(0.1, 20) for _ in range(4)))
    limits = leveled(limits, any_number(0.001, float(limits.speed) - 0.001), any_number(0.1, 3))
    for spare in ["-0.01", any_number(0.01, 100)]:
        length = ideal.micrometers_up(ideal.thresholds(limits)[0]) + Decimal(spare)
        write_site(limits, [("A", 0), ("B", length)])
        level = next(Decimal(row[-2]) for row in read_report(LARGEST, None)[1] if row[0] == "8")
        for less in ["0.000999", "0.001", "0.001001"]:
            check(*rng.sample(["0", str(length)], 2), limits._replace(level_time=str(level - Decimal(less))))

# Round numbers, which often have an ideal trip in whole microseconds.
whole_trips = 0
for speed, braking, slow in itertools.product(["1", "2.5"], ["0.4", "1", "2"], [None, "0.2", "0.8"]):
    plain = Limits(speed, "1", "1.25", braking)
    for limits in [leveled(plain, slow, 0), leveled(plain, slow, "0.2")] if slow else [plain]:
        for length in [Decimal("0.16"), Decimal(30)] + ideal.thresholds(limits):
            if length > 0:
                whole_trips += check("0", str(ideal.micrometers_up(length)), limits)
assert whole_trips >= 60, whole_trips

whole_trips = 0
for braking, slow, level_time in itertools.product(["0.4", "1"], ["0.2", "0.8"], ["0.1", "2", "2.000005"]):
    limits = leveled(Limits("2.5", "1", "1.25", braking, level_time=level_time), slow, "0.2")
    for length in [Decimal(30)] + ideal.thresholds(limits):
        whole_trips += check("0", str(ideal.micrometers_up(length)), limits)
assert whole_trips >= 20, whole_trips

# A large file, and a table of 153,001 rows.
write_site(Limits(2.5, 1, 1.25), [(floor, floor * 3) for floor in range(100_000)])
table = ride("99999", "99989", "--step", "0.0001").split("\n\n")[2].splitlines()[1:]
assert len(table) == 153_001
assert table[-1].split() == ["15.300000", "299967.000000", "0.000000", "0.000000", "end"]
