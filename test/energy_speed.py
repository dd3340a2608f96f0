#!/usr/bin/env python3
"""Checks that the built program, $PROGRAM, isn't slowed by an energy change that's a round number.

Each case is timed against a neighbor whose change is nothing special.
"""
import itertools
import os
import resource
import subprocess

# The reference rounds this pull away, so the stars fly straight.
FLIGHT = "--bits 16,32 --gravity 6.674e-11 --dt 1 --tolerance 0.01 --nudge 1e-8"


def run(stars, options):
    """Returns the last row's energy change, and the processor time, which others' load hardly alters."""
    table = "mass,x,y,z,vx,vy,vz\n" + "\n".join(",".join(map(str, star)) for star in stars)
    command = [os.environ["PROGRAM"], "-", *options.split()]
    before = resource.getrusage(resource.RUSAGE_CHILDREN).ru_utime
    report = subprocess.check_output(command, input=table, text=True)
    seconds = resource.getrusage(resource.RUSAGE_CHILDREN).ru_utime - before
    return report.splitlines()[-2].split()[-1], seconds


def check(name, stars, options, neighbor, expected):
    change, seconds = run(stars, options)
    usual_change, usual = run(stars, neighbor)
    print(f"{name}: {seconds:.1f} s, against {usual:.1f} s", flush=True)
    assert change == expected != usual_change, (change, usual_change)
    return seconds < 3 * usual


def check_flight(name, stars, options=FLIGHT):
    return check(name, stars, f"{options} --steps 10", f"{options} --steps 9", "0")


def star_through_cube():
    cube = [(1, x - 2.5, y, z, 0, 0, 0) for x, y, z in itertools.product(range(6), repeat=3)]
    return [(1, -5, 0.5, 0.5, 1, 0, 0), *cube]


were_quick = [check_flight("a star through a cube", star_through_cube())]
assert all(were_quick), "a case took far longer than its neighbor"
