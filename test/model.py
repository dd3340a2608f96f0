#!/usr/bin/env python3
"""Compares the built program, $PROGRAM, with a slow model of README.md's arithmetic.

The model works on exact fractions in the user's units, and finds each star's impulses separately.
"""
import math
import os
import random
import re
import subprocess
from collections import Counter
from fractions import Fraction


class Overflow(Exception):
    pass


def simulate(stars, options, bits):
    """Returns the (positions, momenta) at the start and after each step, and any overflow's step."""
    unit = Fraction(1, 2**bits)
    dt, gravity = Fraction(options["dt"]), Fraction(options["gravity"])
    softening_squared = math.ceil((Fraction(options["softening"]) / unit) ** 2) * unit**2
    masses = [star[0] for star in stars]

    def rounded(number):
        return round(number / unit) * unit

    def stored(vectors):
        if any(abs(part) >= 2 ** options["integer-bits"] for vector in vectors for part in vector):
            raise Overflow
        return vectors

    def drift(positions, momenta):
        return stored([
            [x + rounded(p / mass * dt / 2) for x, p in zip(position, momentum)]
            for mass, position, momentum in zip(masses, positions, momenta)
        ])

    def kicked(star, positions, momentum):
        for other in range(len(stars)):
            if other == star:
                continue
            offset = [there - here for here, there in zip(positions[star], positions[other])]
            squared = sum(part**2 for part in offset) + softening_squared
            if squared == 0:
                raise Overflow
            distance = math.isqrt(int(squared / unit**2)) * unit
            size = gravity * masses[star] * masses[other] / squared * dt
            momentum = [p + rounded(size * part / distance) for p, part in zip(momentum, offset)]
        return momentum

    positions = [[rounded(x) for x in star[1:4]] for star in stars]
    momenta = [[rounded(star[0] * v) for v in star[4:]] for star in stars]
    history, step = [(positions, momenta)], 0
    try:
        stored(positions + momenta)
        for step in range(1, options["steps"] + 1):
            positions = drift(positions, momenta)
            momenta = stored([kicked(star, positions, p) for star, p in enumerate(momenta)])
            positions = drift(positions, momenta)
            history.append((positions, momenta))
    except Overflow:
        return history, step
    return history, None


def squared_errors(history, reference):
    return [
        max(sum((a - b) ** 2 for a, b in zip(mine, theirs)) for mine, theirs in zip(coarse, fine))
        for (coarse, _), (fine, _) in zip(history, reference)
    ]


def digits(error_squared):
    if error_squared == 0:
        return "all"
    return str(sum(error_squared <= Fraction(1, 2 * 10**place) ** 2 for place in range(1, 100)))


def number_after(words, text):
    found = re.search(words + r" (\d+)", text)
    return int(found[1]) if found else None


def check_final_stars(report, stars, state, bits):
    half_place = Fraction(1, 2 * 10 ** math.ceil(bits / 3))
    for line, star, position, momentum in zip(report.splitlines()[-len(stars):], stars, *state):
        shown = [Fraction(cell) for cell in line.split()[1:]]
        assert [round(x * 2**bits) for x in shown[:3]] == [x * 2**bits for x in position], line
        assert all(abs(v - p / star[0]) <= half_place for v, p in zip(shown[3:], momentum)), line


def check(stars, precisions, options, ran):
    """Checks a report against the model, and returns the kinds of outcome that were in it."""
    lines = dict(zip(precisions, ran.stdout.splitlines()[3:]))
    *coarser, finest = precisions
    reference, overflow = simulate(stars, options, finest)
    check_final_stars(ran.stdout, stars, reference[-1], finest)
    assert number_after("overflows at step", lines[finest]) == overflow
    if overflow is not None:
        assert ran.returncode == 1 and "Recommended" not in ran.stdout
        return ["the reference overflows"]

    good, outcomes = [finest], []
    for bits in coarser:
        history, overflow = simulate(stars, options, bits)
        errors = squared_errors(history, reference)
        limit = Fraction(options["tolerance"]) ** 2
        departure = next((step for step, error in enumerate(errors) if error > limit), None)
        assert number_after("overflows at step", lines[bits]) == overflow
        assert number_after("departs at step", lines[bits]) == departure

        worst, surviving = lines[bits].split()[2:4]
        assert surviving == (digits(max(errors)) if overflow is None else "-")
        assert math.isclose(float(worst), math.sqrt(max(errors)), rel_tol=0.05)
        if overflow is not None:
            outcomes.append("overflows at the start" if overflow == 0 else "overflows later")
        elif departure is not None:
            outcomes.append("departs")
        else:
            outcomes.append("stays")
            good.append(bits)

    assert ran.returncode == 0 and number_after("Recommended:", ran.stdout) == min(good)
    return outcomes


def try_random_case(rng):
    rows = [
        [f"{rng.uniform(0.05, 2):.2f}"] + [f"{rng.uniform(-1, 1):.3f}" for _ in range(6)]
        for _ in range(rng.randint(1, 4))
    ]
    precisions = sorted(rng.sample([0, 1, 2, 3, 5, 8, 16, 31, 32, 63, 64, 130], 4))
    options = {
        "dt": rng.choice(["0.01", "0.125", "0.3"]),
        "steps": rng.randint(0, 15),
        "tolerance": rng.choice(["0", "1e-9", "0.01", "0.5", "100"]),
        "integer-bits": rng.choice([0, 1, 2, 15]),
        "softening": rng.choice(["0", "0.05", "1"]),
        "gravity": rng.choice(["0", "1", "4.3"]),
    }
    command = [os.environ["PROGRAM"], "-", "--final-stars", "--bits", ",".join(map(str, precisions))]
    command += [f"--{name}={value}" for name, value in options.items()]
    table = "mass,x,y,z,vx,vy,vz\n" + "\n".join(",".join(row) for row in rows)
    ran = subprocess.run(command, input=table, capture_output=True, text=True)
    try:
        return check([[Fraction(cell) for cell in row] for row in rows], precisions, options, ran)
    except Exception:
        print(" ".join(command), table, ran.stdout, ran.stderr, sep="\n")
        raise


seen = Counter(outcome for seed in range(300) for outcome in try_random_case(random.Random(seed)))
assert len(seen) == 5, f"some kind of outcome never came up: {seen}"
print(seen)
