#!/usr/bin/env python3
"""Follows the built program's whole report in exact fractions, and compares it with the ideal trip."""
import itertools
import os
import random
import re
import subprocess
import sys
from collections import namedtuple
from decimal import Decimal
from fractions import Fraction

sys.dont_write_bytecode = True
import ideal
from ideal import Limits

SMALLEST, LARGEST = "0.000001", "9223372036854.775807"

# The slowest of these trips would have two million rows even at the largest step, so only this
# many are read.
ROWS = 200

# The name of each phase, and the sign of its jerk on a trip up.
PHASES = [
    ("ramp acceleration up", 1), ("hold acceleration", 0), ("ramp acceleration down", -1),
    ("cruise", 0), ("ramp braking up", -1), ("hold braking", 0), ("ramp braking down", 1),
    ("level", 0), ("ramp stopping up", -1), ("hold stopping", 0), ("ramp stopping down", 1),
]

# What the program is asked for. The numbers are text, as the file and the command line have them.
Trip = namedtuple("Trip", "origin destination limits step", defaults=[LARGEST])

# What it prints: the summary's lines, the phases, and the table's first rows.
Report = namedtuple("Report", "summary phases rows")
Phase = namedtuple("Phase", "number name duration jerk jerk_decimals")
Row = namedtuple("Row", "time position speed acceleration phase")

# The car's exact state at an instant. Up is positive.
Car = namedtuple("Car", "position speed acceleration")


# Running the program

def write_site(limits, floors):
    with open("site", "w") as site:
        for name in ["speed", "acceleration", "jerk"] + ["braking"] * bool(limits.braking):
            site.write(f"{name} {getattr(limits, name)}\n")
        if limits.level_speed:
            site.write(f"leveling {limits.level_speed} {limits.level_distance}\n")
        site.writelines(f"floor {name} {height}\n" for name, height in floors)


def read_phase(line):
    number, *name, duration, jerk = line.split()
    return Phase(number, " ".join(name), Fraction(duration), Fraction(jerk), jerk.split(".")[1])


def read_section(lines):
    """Reads as far as the next blank line."""
    return [line.rstrip("\n") for line in itertools.takewhile(str.strip, lines)]


def report_for(trip):
    write_site(trip.limits, [("A", trip.origin), ("B", trip.destination)])
    command = [os.environ["PROGRAM"], "site", "A", "B", "--step", trip.step]
    command += ["--level-time", trip.limits.level_time] if trip.limits.level_time else []
    with subprocess.Popen(command, stdout=subprocess.PIPE, encoding="utf-8") as program:
        summary = read_section(program.stdout)
        _heading, *phases = read_section(program.stdout)
        _heading, *rows = read_section(itertools.islice(program.stdout, ROWS + 1))
    return Report(summary, [read_phase(line) for line in phases], [Row(*line.split()) for line in rows])


# Following the phases

def after(car, jerk, t):
    return Car(
        car.position + car.speed * t + car.acceleration * t**2 / 2 + jerk * t**3 / 6,
        car.speed + car.acceleration * t + jerk * t**2 / 2,
        car.acceleration + jerk * t,
    )


def follow(trip, phases):
    """Returns the car's state at the start of each phase, and then on arrival."""
    states = [Car(Fraction(trip.origin), 0, 0)]
    for phase in phases:
        states.append(after(states[-1], phase.jerk, phase.duration))
    return states


def direction(trip):
    return 1 if Fraction(trip.destination) > Fraction(trip.origin) else -1


def distance_left(trip, car):
    return abs(Fraction(trip.destination) - car.position)


def peaks(trip, states):
    """Returns the largest speed, acceleration and braking, in the direction of travel."""
    accelerations = [direction(trip) * car.acceleration for car in states]
    return max(direction(trip) * car.speed for car in states), max(accelerations), -min(accelerations)


def is_mirrored(limits):
    return not (limits.braking or limits.level_speed)


def is_rounded(word, exact):
    return abs(Fraction(word) - exact) <= Fraction(SMALLEST) / 2


# The checks

def check_against_ideal(trip, report):
    """Returns whether the ideal trip is in whole microseconds, and so had to be printed exactly."""
    limits = trip.limits
    verdict, durations = ideal.trip(abs(Decimal(trip.destination) - Decimal(trip.origin)), limits)
    _route, printed_verdict, *_ = report.summary
    assert printed_verdict == verdict

    durations = {str(n + 1): Fraction(ideal.settled(t)) for n, t in enumerate(durations)}
    printed = {phase.number: phase.duration for phase in report.phases}
    allowed = "0.000004" if is_mirrored(limits) else "0.001"
    assert 0 <= sum(printed.values()) - sum(durations.values()) + Fraction("1e-30") <= Fraction(allowed)

    # Leveling takes up what rounding leaves over, so it's the only phase that the ideal may lack.
    assert all(durations[number] > 0 for number in printed if number != "8")
    assert all(durations[ramp] < Fraction("0.000005") for ramp in {"5", "7", "9", "11"} - set(printed))

    if limits.level_time and "too short to run above" not in verdict:
        assert printed.get("8", 0) >= Fraction(limits.level_time) - Fraction("0.001")
        assert abs(printed.get("8", 0) - durations["8"]) <= Fraction("0.001")

    is_whole = all((t * 1_000_000).denominator == 1 for t in durations.values())
    if is_whole:
        assert printed == {number: t for number, t in durations.items() if t}
        assert all(abs(phase.jerk) in [0, Fraction(limits.jerk)] for phase in report.phases)
    return is_whole


def check_phases(trip, phases):
    for phase in phases:
        name, sign = PHASES[int(phase.number) - 1]
        assert phase.name == name and phase.duration > 0
        assert (phase.jerk > 0) - (phase.jerk < 0) == sign * direction(trip)


def check_jerk_places(phases):
    """The jerks all have the fewest places that make them exact, and six at least."""
    [places] = {len(phase.jerk_decimals) for phase in phases}
    assert places >= 6
    assert places == 6 or any(not phase.jerk_decimals.endswith("0") for phase in phases)


def check_limits(trip, phases, states):
    # If the acceleration keeps its sign, a phase's extremes are at its ends.
    assert all(start.acceleration * end.acceleration >= 0 for start, end in zip(states, states[1:]))

    limits = trip.limits
    speed, acceleration, braking = peaks(trip, states)
    assert speed <= Fraction(limits.speed)
    assert acceleration <= Fraction(limits.acceleration)
    assert braking <= Fraction(limits.braking or limits.acceleration)
    assert all(abs(phase.jerk) <= Fraction(limits.jerk) for phase in phases)


def check_landing(trip, states):
    """The car never turns back, and ends at rest, at the floor or a hair short of it."""
    assert all(direction(trip) * car.speed >= 0 for car in states)
    end = states[-1]
    assert end.speed == 0 and end.acceleration == 0
    assert 0 <= direction(trip) * (Fraction(trip.destination) - end.position) < Fraction("0.0000001")


def check_leveling(trip, states):
    """The speed is monotonic in a phase, so one that enters the zone has to be slow at both ends."""
    slow, last = Fraction(trip.limits.level_speed), Fraction(trip.limits.level_distance)
    for start, end in zip(states, states[1:]):
        assert distance_left(trip, end) > last or abs(end.speed) <= slow
        assert distance_left(trip, end) >= last or abs(start.speed) <= slow


def words_in(line, pattern):
    """Returns the word that the line has for each {} in the pattern. The rest has to match."""
    match = re.fullmatch(r"(\S+)".join(map(re.escape, pattern.split("{}"))), line)
    assert match, line
    return match.groups()


def check_route_line(line, trip, phases):
    _, _, distance, way, duration = words_in(line, "From floor A ({} m) to floor B ({} m): {} m {} in {} s")
    assert Fraction(distance) == abs(Fraction(trip.destination) - Fraction(trip.origin))
    assert way == ("up" if direction(trip) > 0 else "down")
    assert Fraction(duration) == sum(phase.duration for phase in phases)


def check_peaks_line(line, trip, states):
    pattern = "Peak speed {} m/s, peak acceleration {} m/s²"
    if not is_mirrored(trip.limits):
        pattern += ", peak braking {} m/s²"
    assert all(map(is_rounded, words_in(line, pattern), peaks(trip, states)))


def check_braking_line(line, trip, phases, states):
    [distance] = words_in(line, "Braking starts {} m from the floor.")
    start = next(car for phase, car in zip(phases, states) if phase.number in ["5", "9"])
    assert is_rounded(distance, distance_left(trip, start))


def level_duration(phases):
    return sum(phase.duration for phase in phases if phase.number == "8")


def overrun_lines(phases, level_time):
    """Returns the lines that the summary should have after its fourth."""
    level = level_duration(phases)
    if not level_time or level - Fraction(level_time) <= Fraction("0.001"):
        return []
    lasts, asked = (Decimal(level.numerator) / level.denominator).normalize(), Decimal(level_time).normalize()
    return [f"Phase 8 lasts {lasts:f} s, not the {asked:f} s asked for, to keep the leveling distance."]


def check_summary(trip, report, states):
    route_line, _verdict, peaks_line, *more_lines = report.summary
    check_route_line(route_line, trip, report.phases)
    check_peaks_line(peaks_line, trip, states)
    if is_mirrored(trip.limits):
        assert more_lines == []
    else:
        braking_line, *last_lines = more_lines
        check_braking_line(braking_line, trip, report.phases, states)
        assert last_lines == overrun_lines(report.phases, trip.limits.level_time)


def expected_rows(phases, states, step):
    """Yields the time, the exact state and the phase of each row that the table should have."""
    start = 0
    for phase, car in zip(phases, states):
        time = start
        while time < start + phase.duration:
            yield time, after(car, phase.jerk, time - start), phase.number
            time = (time // step + 1) * step
        start += phase.duration
    yield start, states[-1], "end"


def check_table(trip, report, states):
    expected = list(itertools.islice(expected_rows(report.phases, states, Fraction(trip.step)), ROWS))
    assert len(report.rows) == len(expected)
    for row, (time, car, number) in zip(report.rows, expected):
        assert Fraction(row.time) == time and row.phase == number
        assert all(map(is_rounded, [row.position, row.speed, row.acceleration], car))


def check(trip):
    """Returns whether the ideal trip was one that can be printed exactly."""
    print(trip.limits, trip.origin, trip.destination, trip.step)
    report = report_for(trip)
    states = follow(trip, report.phases)
    check_phases(trip, report.phases)
    check_jerk_places(report.phases)
    check_limits(trip, report.phases, states)
    check_landing(trip, states)
    if trip.limits.level_speed:
        check_leveling(trip, states)
    check_summary(trip, report, states)
    check_table(trip, report, states)
    return check_against_ideal(trip, report)


# The families of trips

EXTREMES = [SMALLEST, "1.3", LARGEST]
EXTREME_HEIGHTS = [("0", SMALLEST), ("828.1", "-3.7"), ("-" + LARGEST, LARGEST)]


def leveled(limits, speed, spare):
    """Levels for `spare` meters more than it takes to stop."""
    limits = limits._replace(level_speed=speed)
    return limits._replace(level_distance=str(ideal.least_level_distance(limits) + Decimal(spare)))


def extreme_mirrored_trips():
    for numbers in itertools.product(EXTREMES, repeat=3):
        for heights, step in itertools.product(EXTREME_HEIGHTS, [SMALLEST, "0.7", LARGEST]):
            yield Trip(*heights, Limits(*numbers), step)


def extreme_drives():
    """Each comes without leveling, and with the least and the greatest leveling speed that it allows."""
    for numbers in itertools.product(EXTREMES, repeat=4):
        plain = Limits(*numbers)
        yield plain
        if plain.speed != SMALLEST:
            for speed in [Decimal(SMALLEST), Decimal(plain.speed) - Decimal(SMALLEST)]:
                limits = leveled(plain, str(speed), 1)
                if Decimal(limits.level_distance) <= Decimal(LARGEST):
                    yield limits


def extreme_drive_trips():
    for limits in extreme_drives():
        level_times = [None] + EXTREMES if limits.level_speed else [None]
        for heights, level_time in itertools.product(EXTREME_HEIGHTS, level_times):
            yield Trip(*heights, limits._replace(level_time=level_time))


def any_number(rng, low, high):
    return str(round(Decimal(low * (high / low) ** rng.random()), rng.choice([3, 6])))


def any_limits(rng):
    """Returns ordinary limits on speed, acceleration, jerk and braking."""
    return Limits(*(any_number(rng, 0.1, 20) for _ in range(4)))


def any_level_speed(rng, limits):
    return any_number(rng, 0.001, float(limits.speed) - 0.001)


def trips_of_any_length(rng, limits):
    """Three are of any length, and the rest are within a hair of where the verdict changes."""
    lengths = [Decimal(any_number(rng, 0.001, 500)) for _ in range(3)]
    for threshold in ideal.thresholds(limits):
        lengths += [ideal.micrometers_up(threshold) + n * Decimal(SMALLEST) for n in [-1, 0, 20]]
    for length in filter(lambda length: length > 0, lengths):
        yield Trip(*rng.sample(["-3.5", str(length - Decimal("3.5"))], 2), limits, "1")


def ordinary_drive_trips(rng):
    for _ in range(60):
        limits = any_limits(rng)
        if rng.random() < 0.8:
            limits = limits._replace(braking=rng.choice([limits.braking, None]))
            speed = any_level_speed(rng, limits)
            limits = leveled(limits, speed, rng.choice(["0", any_number(rng, 0.001, 300)]))
        yield from trips_of_any_length(rng, limits)


def level_time_trips(rng):
    """The level time may be more or less than the leveling distance takes."""
    for _ in range(30):
        level_time = any_number(rng, 0.001, 30)
        limits = any_limits(rng)._replace(level_time=level_time)
        speed = any_level_speed(rng, limits)
        limits = leveled(limits, speed, rng.choice(["0", any_number(rng, 0.001, 3)]))
        yield from trips_of_any_length(rng, limits)


def barely_overrunning_trips(rng):
    """The level time is within a microsecond of where the summary starts to say that phase 8 is longer.

    Each drive has a trip that's too short to run above leveling speed, and one that isn't.
    """
    for _ in range(20):
        limits = any_limits(rng)
        limits = leveled(limits, any_level_speed(rng, limits), any_number(rng, 0.1, 3))
        for spare in ["-0.01", any_number(rng, 0.01, 100)]:
            length = str(ideal.micrometers_up(ideal.thresholds(limits)[0]) + Decimal(spare))
            lasts = level_duration(report_for(Trip("0", length, limits)).phases)
            level = round(Decimal(lasts.numerator) / lasts.denominator, 6)
            for less in ["0.000999", "0.001", "0.001001"]:
                timed = limits._replace(level_time=str(level - Decimal(less)))
                yield Trip(*rng.sample(["0", length], 2), timed)


def random_trips(seed):
    """The families draw from one generator in turn, so a change to one changes those after it."""
    rng = random.Random(seed)
    for family in [ordinary_drive_trips, level_time_trips, barely_overrunning_trips]:
        yield from family(rng)


def round_drive_trips():
    """Round numbers often have an ideal trip in whole microseconds."""
    for speed, braking, slow in itertools.product(["1", "2.5"], ["0.4", "1", "2"], [None, "0.2", "0.8"]):
        plain = Limits(speed, "1", "1.25", braking)
        for limits in [leveled(plain, slow, 0), leveled(plain, slow, "0.2")] if slow else [plain]:
            for length in [Decimal("0.16"), Decimal(30)] + ideal.thresholds(limits):
                if length > 0:
                    yield Trip("0", str(ideal.micrometers_up(length)), limits)


def round_level_time_trips():
    for braking, slow, level_time in itertools.product(["0.4", "1"], ["0.2", "0.8"], ["0.1", "2", "2.000005"]):
        limits = leveled(Limits("2.5", "1", "1.25", braking, level_time=level_time), slow, "0.2")
        for length in [Decimal(30)] + ideal.thresholds(limits):
            yield Trip("0", str(ideal.micrometers_up(length)), limits)


# The whole run

def check_family(trips, least_whole=0):
    """At least `least_whole` of the trips have to be ones that can be printed exactly."""
    whole = sum(check(trip) for trip in trips)
    assert whole >= least_whole, whole


def check_large_file_and_long_table():
    write_site(Limits(2.5, 1, 1.25), [(floor, floor * 3) for floor in range(100_000)])
    command = [os.environ["PROGRAM"], "site", "99999", "99989", "--step", "0.0001"]
    output = subprocess.run(command, check=True, capture_output=True, encoding="utf-8").stdout
    _summary, _phases, table = output.split("\n\n")
    _heading, *rows = table.splitlines()
    assert len(rows) == 153_001
    assert rows[-1].split() == ["15.300000", "299967.000000", "0.000000", "0.000000", "end"]


def main():
    check_family(extreme_mirrored_trips())
    check_family(extreme_drive_trips())
    check_family(random_trips(seed=1))
    check_family(round_drive_trips(), least_whole=60)
    check_family(round_level_time_trips(), least_whole=20)
    check_large_file_and_long_table()


if __name__ == "__main__":
    main()
