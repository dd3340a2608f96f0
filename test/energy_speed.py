#!/usr/bin/env python3
"""Checks that the built program, $PROGRAM, isn't slowed by an energy change that's a round number.

Each case is timed against a neighbor whose change is nothing special.
"""
import itertools
import os
import random
import resource
import subprocess

# The reference rounds this pull away, so the stars fly straight.
FLIGHT = "--bits 16,32 --gravity 6.674e-11 --dt 1 --tolerance 0.01 --nudge 1e-8"


def run(stars, options):
    """Returns the last row's energy change, and the processor time, which load hardly alters."""
    table = "mass,x,y,z,vx,vy,vz\n" + "\n".join(",".join(map(str, star)) for star in stars)
    command = [os.environ["PROGRAM"], "-", *options.split()]
    before = resource.getrusage(resource.RUSAGE_CHILDREN).ru_utime
    report = subprocess.check_output(command, input=table, text=True)
    seconds = resource.getrusage(resource.RUSAGE_CHILDREN).ru_utime - before
    return report.splitlines()[-2].split()[-1], seconds


def check(name, stars, options, neighbor, expected):
    change, seconds = run(stars, options)
    usual_change, usual = run(stars, neighbor)
    print(f"{name}: {seconds:.1f} s, against {usual:.1f} s", flush=True)
    assert change == expected != usual_change, (change, usual_change)
    return seconds < 3 * usual


def check_flight(name, stars):
    return check(name, stars, f"{FLIGHT} --steps 10", f"{FLIGHT} --steps 9", "0")


def star_through_cube():
    cube = [(1, x - 2.5, y, z, 0, 0, 0) for x, y, z in itertools.product(range(6), repeat=3)]
    return [(1, -5, 0.5, 0.5, 1, 0, 0), *cube]


def clouds_that_trade_places(rng):
    """Half of all the pairs change, and each ends at a distance that another began at."""
    stars = []
    for _ in range(40):
        mass, (x, y, z) = rng.choice([0.125, 0.25, 0.5]), rng.choices(range(1000), k=3)
        stars += [(mass, x - 5, y, z, 1, 0, 0), (f"{mass:.3f}", x + 5, y, z, -1, 0, 0)]
    return stars


def balanced_line(rng):
    """No distance comes back, but the masses make each star's gain cancel another's loss."""
    places = rng.sample(range(-9000, -100), 50) + rng.sample(range(100, 9000), 50)
    return [(1, 0, 0, 0, 1, 0, 0), *((f"{x * (x - 10)}e-9", x, 0, 0, 0, 0, 0) for x in places)]


def check_tie():
    """Two clumps fall together with no rounding, and the change is exactly 0.0625."""
    masses = [600, 128, 92, 84] + [1] * 96
    stars = [(mass, x, 0, 0, 0, 0, 0) for mass in masses for x in (0, 27)]
    fall = "--bits 16,32 --integer-bits 30 --softening 36 --dt 0.027 --steps 1"
    fall += " --tolerance 1 --nudge 1e-6"
    return check("a tie", stars, f"{fall} --gravity 125000", f"{fall} --gravity 110000", "6.2e-2")


were_quick = [check_flight("a star through a cube", star_through_cube()), check_tie()]
for draw, seed in itertools.product([clouds_that_trade_places, balanced_line], range(2)):
    were_quick.append(check_flight(f"{draw.__name__} {seed}", draw(random.Random(seed))))
assert all(were_quick), "a case took far longer than its neighbor"
