"""A plain model of the ideal trip, in 120-digit decimals and with none of the program's code.

The ideal trip is the quickest one within the limits, before its durations are rounded. The car speeds
up, cruises if there's room, and brakes. With leveling, it brakes to leveling speed by the start of the
leveling distance, holds that speed, and stops at the floor. A level time lengthens that distance if it
has to. A trip that's too short to run above leveling speed takes that as its speed limit.
"""
from collections import namedtuple
from decimal import ROUND_CEILING, Decimal, getcontext

getcontext().prec = 120
ZERO = Decimal(0)

# Each field is a number as the file or the command line has it, and the last four may be None.
Limits = namedtuple("Limits", "speed acceleration jerk braking level_speed level_distance level_time")
Limits.__new__.__defaults__ = (None, None, None, None)


def settled(number):
    """Drops the model's own error, so that a tie is a tie."""
    return round(number, 40)


def change(gain, limit, jerk):
    """Returns the durations of the ramp up, the hold and the ramp down."""
    peak = min(limit, (gain * jerk).sqrt())
    return [peak / jerk, gain / peak - peak / jerk, peak / jerk] if gain else [ZERO] * 3


def run_distance(top, base, acceleration, braking, jerk):
    """How far it takes to get from rest to the top speed, and then down to the base speed."""
    rising, falling = change(top, acceleration, jerk), change(top - base, braking, jerk)
    return (top * sum(rising) + (top + base) * sum(falling)) / 2


def quickest_run(distance, speed, base, acceleration, braking, jerk):
    """Returns the top speed, and the durations of phases 1 to 7."""
    has_room = run_distance(speed, base, acceleration, braking, jerk) <= distance
    low, high = speed if has_room else base, speed
    while high - low > Decimal("1e-95"):
        middle = (low + high) / 2
        if run_distance(middle, base, acceleration, braking, jerk) <= distance:
            low = middle
        else:
            high = middle
    cruise = (distance - run_distance(low, base, acceleration, braking, jerk)) / low
    return low, change(low, acceleration, jerk) + [cruise] + change(low - base, braking, jerk)


def numbers(limits):
    """The last is how far from the floor leveling starts, which the level time may only lengthen."""
    speed, acceleration, jerk, braking, slow, last, time = (Decimal(n or 0) for n in limits)
    braking = braking or acceleration
    if time:
        last = max(last, slow * (time + sum(change(slow, braking, jerk)) / 2))
    return speed, acceleration, jerk, braking, slow, last


def micrometers_up(meters):
    return settled(meters).quantize(Decimal("0.000001"), ROUND_CEILING)


def least_level_distance(limits):
    _, _, jerk, braking, slow, _ = numbers(limits)
    return micrometers_up(slow * sum(change(slow, braking, jerk)) / 2)


def thresholds(limits):
    """Returns the lengths of trip at which the verdict may change."""
    speed, acceleration, jerk, braking, slow, last = numbers(limits)
    tops = [top for top in [slow, acceleration**2 / jerk, speed] if slow <= top <= speed]
    return [last + run_distance(top, slow, acceleration, braking, jerk) for top in tops]


def trip(distance, limits):
    """Returns the report's second line, and the durations of all eleven phases."""
    speed, acceleration, jerk, braking, slow, last = numbers(limits)
    if slow and settled(distance - last - slow * sum(change(slow, acceleration, jerk)) / 2) <= 0:
        _, run = quickest_run(distance, slow, ZERO, acceleration, braking, jerk)
        return "The trip is too short to run above leveling speed.", run[:3] + [ZERO] * 4 + run[3:]

    top, run = quickest_run(distance - last, speed, slow, acceleration, braking, jerk)
    stop = change(slow, braking, jerk)
    level = last / slow - sum(stop) / 2 if slow else ZERO

    cruises = settled(top - speed) == 0
    if speed * jerk < acceleration**2:
        start = "The car reaches" if cruises else "The trip is too short for"
        verdict = f"{start} cruising speed, which is too low to allow full acceleration."
    elif cruises:
        verdict = "The car reaches full acceleration and cruising speed."
    elif settled(top * jerk - acceleration**2) >= 0:
        verdict = "The trip is too short for cruising speed, but reaches full acceleration."
    else:
        verdict = "The trip is too short for cruising speed, or even full acceleration."
    return verdict, run + [level] + stop
