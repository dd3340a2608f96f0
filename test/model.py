#!/usr/bin/env python3
"""Compares the built program, $PROGRAM, with a slow model of README.md's arithmetic.

The model works on exact fractions in the user's units, and finds each star's impulses separately.
It writes a report of its own, and the program's has to match it word for word.
"""
import functools
import itertools
import math
import multiprocessing
import os
import random
import re
import subprocess
from collections import Counter, namedtuple
from decimal import Context, Decimal
from fractions import Fraction

# The (positions, momenta) at the start and after each step, the positions halfway through each, and
# any overflow's step and cause.
Run = namedtuple("Run", "bits history halfway overflow_step cause")

# The cases have to bring up a line that matches each of these, or they'd leave it unchecked.
OUTCOMES = [
    "stays within tolerance",
    "within tolerance until the reference overflows",
    "departs at step 0",
    "departs at step [1-9]",
    "departs .*; overflows",
    "- overflows at step 0.*position",
    "- overflows at step 0.*momentum",
    "- overflows at step [1-9].*position",
    "- overflows at step [1-9].*momentum",
    "- overflows .*collide",
    "Try more --integer-bits",
    "Try some --softening",
    "That's the reference itself",
    "The reference's own rounding",
    "A check run .* departs from it at step 0",
    "A check run .* departs from it at step [1-9]",
    "A check run .* overflows .*position",
    "A check run .* overflows .*momentum",
    "A check run .* overflows .*collide",
    "a run overflows at step 0",
    "a run overflows at step [1-9].*position",
    "a run overflows at step [1-9].*momentum",
    "a run overflows .*collide",
    "rounding is too close",
    "the energy changes too much",
    "Unstable: 10 doublings",
    "No sign of instability: 0 doublings",
    "No sign of instability: 1 doubling ",
    "No sign of instability: 9 doublings",
    "Undecided: 20 doublings by",
    "The whole run may need",
    "and 0 integer bits,",
    "and 1 integer bit,",
    "and [2-9] integer bits,",
]


class Overflow(Exception):
    pass


def simulate(stars, options, bits, steps):
    """A case is tried with and without a nudge, so its runs are kept."""
    settings = tuple(item for item in options.items() if item[0] != "nudge")
    return simulate_once(tuple(map(tuple, stars)), settings, bits, steps)


@functools.lru_cache
def simulate_once(stars, settings, bits, steps):
    options = dict(settings)
    unit = Fraction(1, 2**bits)
    dt, gravity = Fraction(options["dt"]), Fraction(options["gravity"])
    softening_squared = math.ceil((Fraction(options["softening"]) / unit) ** 2) * unit**2
    masses = [star[0] for star in stars]

    def rounded(number):
        return round(number / unit) * unit

    def stored(kind, vectors):
        for number, vector in enumerate(vectors, 1):
            if any(abs(part) >= 2 ** options["integer-bits"] for part in vector):
                raise Overflow(f"{kind} of star {number}")
        return vectors

    def drift(positions, momenta):
        return stored("position", [
            [x + rounded(p / mass * dt / 2) for x, p in zip(position, momentum)]
            for mass, position, momentum in zip(masses, positions, momenta)
        ])

    def kicked(star, positions, momentum):
        for other in range(len(stars)):
            if other == star or gravity == 0:
                continue
            offset = [there - here for here, there in zip(positions[star], positions[other])]
            squared = sum(part**2 for part in offset) + softening_squared
            if squared == 0:
                raise Overflow(f"stars {star + 1} and {other + 1} collide")
            distance = math.isqrt(int(squared / unit**2)) * unit
            size = gravity * masses[star] * masses[other] / squared * dt
            momentum = [p + rounded(size * part / distance) for p, part in zip(momentum, offset)]
        return momentum

    positions = [[rounded(x) for x in star[1:4]] for star in stars]
    momenta = [[rounded(star[0] * v) for v in star[4:]] for star in stars]
    history, halfway, step = [(positions, momenta)], [], 0
    try:
        stored("position", positions)
        stored("momentum", momenta)
        for step in range(1, steps + 1):
            positions = drift(positions, momenta)
            halfway += positions
            momenta = [kicked(star, positions, p) for star, p in enumerate(momenta)]
            positions = drift(positions, stored("momentum", momenta))
            history.append((positions, momenta))
    except Overflow as cause:
        return Run(bits, history, halfway, step, str(cause))
    return Run(bits, history, halfway, None, None)


def squared_errors(run, reference):
    return [
        max(sum((a - b) ** 2 for a, b in zip(mine, theirs)) for mine, theirs in zip(coarse, fine))
        for (coarse, _), (fine, _) in zip(run.history, reference.history)
    ]


@functools.cache
def digits(error_squared):
    if error_squared == 0:
        return "all"
    return str(sum(error_squared <= Fraction(1, 2 * 10**place) ** 2 for place in range(1, 100)))


def two_digit_root(squared):
    if squared == 0:
        return "0"
    # A denominator of 2^n needs n places, so the division is exact and only the root is rounded.
    exact = Context(prec=1000).divide(squared.numerator, squared.denominator)
    return f"{Context(prec=2).sqrt(exact):.1e}".replace("+", "")


def plain(number):
    return f"{Decimal(number).normalize():f}"


def counted(count, noun):
    return f"{count} {noun}" if count == 1 else f"{count} {noun}s"


def time_at(step, options):
    return plain(step * Decimal(options["dt"]))


def at_step(step, options):
    return f"at step {step} (t = {time_at(step, options)})"


def overflow(run, options):
    return f"overflows {at_step(run.overflow_step, options)}: {run.cause}"


def departure(run, reference, options):
    limit = Fraction(options["tolerance"]) ** 2
    errors = squared_errors(run, reference)
    return next((step for step, error in enumerate(errors) if error > limit), None)


def word_length(run, options):
    return 1 + options["integer-bits"] + run.bits


def precision_table(trials, reference, options):
    yield "bits word worst error digits result"
    for run in trials:
        events = []
        if (step := departure(run, reference, options)) is not None:
            events.append(f"departs {at_step(step, options)}")
        if run.cause:
            events.append(overflow(run, options))
        if not events and reference.cause:
            events.append("within tolerance until the reference overflows")

        worst = max(squared_errors(run, reference))
        surviving = "-" if run.cause or reference.cause else digits(worst)
        result = "; ".join(events) or "stays within tolerance"
        yield f"{run.bits} {word_length(run, options)} {two_digit_root(worst)} {surviving} {result}"

    result = f"reference; {overflow(reference, options)}" if reference.cause else "reference"
    yield f"{reference.bits} {word_length(reference, options)} - - {result}"


def digits_over_time(trials, reference, options):
    errors = {run.bits: squared_errors(run, reference) for run in trials}

    def cell(run, step):
        if run.cause and run.overflow_step <= step:
            return "-"
        return digits(max(errors[run.bits][:step + 1]))

    yield "Decimal digits that survive over time:"
    yield "step t " + " ".join(counted(run.bits, "bit") for run in trials)
    last = options["steps"]
    for step in [*range(0, last, math.ceil(last / 10) or 1), last]:
        if step < len(reference.history):
            yield f"{step} {time_at(step, options)} " + " ".join(cell(run, step) for run in trials)


def check_run_warning(stars, best, reference, options):
    finer = simulate(stars, options, reference.bits + 64, options["steps"])
    # Its history ends before a step that overflows, so a departure always comes first.
    if (step := departure(best, finer, options)) is not None:
        event = f"departs from it {at_step(step, options)}"
    elif finer.cause:
        event = overflow(finer, options)
    else:
        return None
    return f"A check run at {finer.bits:,} bits {event}. Add a finer precision."


def recommended(trials, reference, options):
    if reference.cause:
        return None
    good = [run for run in trials if not run.cause and departure(run, reference, options) is None]
    return min(good + [reference], key=lambda run: word_length(run, options))


def recommendation(stars, trials, reference, options):
    if reference.cause:
        collided = "collide" in reference.cause
        remedy = "some --softening, or a finer precision" if collided else "more --integer-bits"
        yield f"Nothing is recommended, because the reference overflows. Try {remedy}."
        return

    best = recommended(trials, reference, options)
    bits = counted(best.bits, "fractional bit")
    yield f"Recommended: {bits}, with a word length of {word_length(best, options)}."

    # Each rounding loses half a bit along each axis. From a momentum, it moves the star all run.
    steps, half_bit = options["steps"], Fraction(1, 2 * 2**reference.bits)
    lost_speed = half_bit * (1 + steps * (len(stars) - 1)) / min(star[0] for star in stars)
    lost = half_bit * (1 + 2 * steps) + lost_speed * steps * Fraction(options["dt"])
    if best is reference:
        yield "That's the reference itself, which nothing has checked. Add a finer precision."
    elif warning := check_run_warning(stars, best, reference, options):
        yield warning
    elif 3 * lost**2 > Fraction(options["tolerance"]) ** 2:
        yield "The reference's own rounding might exceed the tolerance. Add a finer precision."


def energies(stars, options, bits, positions, momenta):
    """Returns K and U."""
    kinetic = sum(p**2 / (2 * star[0]) for star, momentum in zip(stars, momenta) for p in momentum)
    potential = 0
    softening_squared = math.ceil(Fraction(options["softening"]) ** 2 * 4**bits)
    for (star, here), (other, there) in itertools.combinations(zip(stars, positions), 2):
        squared = sum((a - b) ** 2 for a, b in zip(here, there)) * 4**bits + softening_squared
        if root := Fraction(math.isqrt(int(squared)), 2**bits):
            potential += Fraction(options["gravity"]) * star[0] * other[0] / root
    return kinetic, potential


def energy_change(stars, options, run, step):
    (k0, u0), (k, u) = (energies(stars, options, run.bits, *run.history[at]) for at in (0, step))
    change = abs((k - u) - (k0 - u0))
    _, momenta = run.history[0]
    as_a_whole = sum(sum(parts) ** 2 for parts in zip(*momenta)) / (2 * sum(m for m, *_ in stars))
    return change and change / (k0 + u0 - as_a_whole)


def two_digits(number):
    rounded = Context(prec=2).divide(number.numerator, number.denominator)
    return f"{rounded:.1e}".replace("+", "") if number else "0"


def twin_section(stars, trials, reference, options):
    steps, nudged = options["steps"], [list(star) for star in stars]
    for k, star in enumerate(nudged, 1):
        for column, sevenths in (1, 2), (2, 3), (3, 6):
            star[column] -= (-1) ** k * Fraction(options["nudge"]) / k * sevenths / 7
    twin = simulate(nudged, options, reference.bits, steps)
    copies = [simulate(start, options, reference.bits + 64, steps) for start in (stars, nudged)]
    if (n := departure(twin, reference, options)) is None:
        n = steps

    yield "The reference against its nudged twin:"
    stopped = [run for run in [reference, twin, *copies] if run.cause and run.overflow_step <= n]
    if stopped:
        earliest = min(stopped, key=lambda run: run.overflow_step)
        yield f"Undecided: a run {overflow(earliest, options)}."
        return

    # Separations and roundings are squared.
    separation = list(itertools.accumulate(squared_errors(twin, reference), max))
    errors = map(max, squared_errors(reference, copies[0]), squared_errors(twin, copies[1]))
    rounding = list(itertools.accumulate(errors, max))
    rows = sorted({k * n // 10 for k in range(11)})
    energy = {step: energy_change(stars, options, reference, step) for step in rows}
    yield "step t separation rounding energy change"
    for step in rows:
        distances = f"{two_digit_root(separation[step])} {two_digit_root(rounding[step])}"
        yield f"{step:,} {time_at(step, options)} {distances} {two_digits(energy[step])}"

    if any(rounding[step] >= separation[step] / 10**2 for step in rows):
        yield "Undecided: rounding is too close to the separation. Add a finer precision."
    elif max(energy.values()) > Fraction("0.01"):
        yield "Undecided: the energy changes too much. Try a shorter --dt."
    else:
        yield from verdict(separation, n, trials, reference, options)


def whole_doublings(separation, start, end):
    return max(d for d in range(500) if separation[end] >= (2**d) ** 2 * separation[start])


def verdict(separation, n, trials, reference, options):
    a = n // 10
    early, doublings = whole_doublings(separation, 0, a), whole_doublings(separation, a, n)
    times = f"from t = {time_at(a, options)} to t = {time_at(n, options)}"
    if doublings < 10 and early >= 20:
        growth = f"{early} doublings by t = {time_at(a, options)}"
        yield f"Undecided: {growth}, and few after. Try fewer --steps."
        return
    if doublings < 10:
        yield f"No sign of instability: {counted(doublings, 'doubling')} {times}."
        return

    yield f"Unstable: {doublings} doublings {times}."
    departed = departure(trials[-1], reference, options)
    if departed is None or departed < a:
        return
    if recommended(trials, reference, options) is reference:
        to_come = Fraction(doublings * (options["steps"] - departed), n - a)
        bits = math.floor(trials[-1].bits + 1 + to_come)
        yield f"The whole run may need about {counted(bits, 'fractional bit')}."


def model_report(stars, trials, reference, options):
    """Returns the report's lines, up to the rows of the final stars, with no columns lined up."""
    steps = options["steps"]
    return [
        f"{counted(len(stars), 'star')}, {counted(steps, 'step')} of {plain(options['dt'])}"
        f" to t = {time_at(steps, options)}, tolerance {plain(options['tolerance'])}",
        "",
        *precision_table(trials, reference, options),
        "",
        *digits_over_time(trials, reference, options),
        "",
        "Each run was then taken backward, which restored every starting bit.",
        "",
        *recommendation(stars, trials, reference, options),
        "",
        *([*twin_section(stars, trials, reference, options), ""] if "nudge" in options else []),
        f"The reference's stars {at_step(len(reference.history) - 1, options)}:",
        "star x y z vx vy vz",
    ]


def check_final_stars(report, stars, state, bits):
    for line, star, position, momentum in zip(report.splitlines()[-len(stars):], stars, *state):
        shown = [Fraction(cell) for cell in line.split()[1:]]
        assert [round(x * 2**bits) for x in shown[:3]] == [x * 2**bits for x in position], line
        places = math.ceil(bits / 3) + next(k for k in itertools.count() if star[0] <= 10**k)
        assert shown[3:] == [round(p / star[0], places) for p in momentum], line


def trimmed_line(run):
    vectors = [vector for positions, momenta in run.history for vector in positions + momenta]
    largest = max(abs(part) for vector in vectors + run.halfway for part in vector)
    needed = next(n for n in itertools.count() if largest < 2**n)
    bits = f"{counted(run.bits, 'fractional bit')} and {counted(needed, 'integer bit')}"
    return f"Recommended: {bits}, with a word length of {1 + needed + run.bits}."


def check_trimmed(trimmed, ran, best):
    expected = re.sub("Recommended: .*", trimmed_line(best), ran.stdout) if best else ran.stdout
    assert trimmed.stdout == expected, f"--trim gives:\n{trimmed.stdout}\nand not:\n{expected}"
    assert (trimmed.returncode, trimmed.stderr) == (ran.returncode, "")


def check(stars, precisions, options, ran, trimmed):
    """Checks a report, without and with --trim, and returns the kinds of outcome that were in it."""
    *coarser, finest = precisions
    reference = simulate(stars, options, finest, options["steps"])
    trials = [simulate(stars, options, bits, len(reference.history) - 1) for bits in coarser]

    expected = model_report(stars, trials, reference, options)
    lines = [" ".join(line.split()) for line in ran.stdout.splitlines()[:-len(stars)]]
    assert lines == expected, "the model's report is:\n" + "\n".join(expected)
    assert (ran.returncode, ran.stderr) == (1 if reference.cause else 0, "")
    check_final_stars(ran.stdout, stars, reference.history[-1], finest)
    check_trimmed(trimmed, ran, recommended(trials, reference, options))
    lines += re.findall("Recommended: .*", trimmed.stdout)
    return [outcome for outcome in OUTCOMES if any(re.search(outcome, line) for line in lines)]


def scattered_case(rng):
    rows = [
        [f"{rng.uniform(0.05, 2):.2f}"] + [f"{rng.uniform(-1, 1):.3f}" for _ in range(6)]
        for _ in range(rng.randint(1, 4))
    ]
    precisions = sorted(rng.sample([0, 1, 2, 3, 5, 8, 16, 31, 32, 63, 64, 130], 4))
    options = {
        "dt": rng.choice(["0.01", "0.125", "0.3"]),
        "steps": rng.randint(0, 15),
        "tolerance": rng.choice(["0", "1e-9", "0.01", "0.5", "100"]),
        "integer-bits": rng.choice([0, 1, 2, 15]),
        "softening": rng.choice(["0", "0.05", "1"]),
        "gravity": rng.choice(["0", "1", "4.3"]),
    }
    return rows, precisions, options


def lined_up_case(rng):
    """Round numbers on one axis bring ties, collisions, and errors that equal the tolerance."""
    axis, rows = rng.randrange(3), []
    for _ in range(rng.randint(1, 5)):
        row = [rng.choice(["0.125", "1", "2"])] + ["0"] * 6
        row[1 + axis], row[4 + axis] = str(rng.randint(-12, 12) / 8), str(rng.randint(-4, 4) / 8)
        rows.append(row)
    options = {
        "dt": rng.choice(["0.25", "1", "2"]),
        "steps": rng.choice([1, 2, 3, 7, 10, 11, 20, 21, 31]),
        "tolerance": rng.choice(["0", "0.125", "0.25", "0.5", "1", "4"]),
        "integer-bits": rng.choice([1, 2, 3, 15]),
        "softening": rng.choice(["0", "0", "0.01"]),
        "gravity": rng.choice(["0", "0.125", "1"]),
    }
    return rows, sorted(rng.sample(range(9), rng.randint(2, 4))), options


def faint_case(rng):
    """Offsets, speeds and pulls that even the reference may round away bring out the check run."""
    mass, gravity, speeds = rng.choice([
        ("1", "1e-30", ["0.0625", "-0.0625"]),
        ("100", "2e-6", ["0"]),
        ("1", "0", ["1e-18", "1e-22"]),
    ])
    axis, rows = rng.randrange(3), []
    for place in rng.sample(["-0.5", "0", "0.01", "0.5"], rng.randint(1, 3)):
        row = [mass] + ["0"] * 6
        row[1 + axis], row[4 + axis] = place, rng.choice(speeds)
        rows.append(row)
    options = {
        "dt": rng.choice(["1", "3.2", "8"]),
        "steps": rng.randint(0, 30),
        "tolerance": rng.choice(["0", "1e-17", "0.25", "4", "4"]),
        "integer-bits": rng.choice([0, 0, 15]),
        "softening": "0",
        "gravity": gravity,
    }
    return rows, sorted(rng.sample(range(4), rng.randint(2, 3))), options


def unstable_case(rng):
    """A triangle of stars breaks up, and a light star falls away from the middle of a binary."""
    rows, dt = rng.choice([
        ("1,1,0,0,0,0.76,0 1,-0.5,0.866,0,-0.658,-0.38,0 1,-0.5,-0.866,0,0.658,-0.38,0", "0.3"),
        ("1e-3,0,0,0,0,0,0 1,1,0,0,0,0.5,0 1,-1,1e-9,0,0,-0.5,0", "0.2"),
    ])
    precisions = sorted(rng.sample([8, 24, 40, 64, 90], 3))
    options = {
        "dt": dt,
        "steps": rng.randint(20, 110),
        "tolerance": rng.choice(["1e-9", "1e-5", "0.1"]),
        "integer-bits": rng.choice([1, 15]),
        "softening": rng.choice(["0", "0.1"]),
        "gravity": "1",
    }
    return [row.split(",") for row in rows.split()], precisions, options


def flung_case(rng):
    """A light star is flung out of a binary at once, and only drifts after that."""
    rows = f"1,0,0,0,0,0.5,0 1,-2,0,0,0,-0.5,0 1e-15,{rng.uniform(0.001, 0.002):.4f},0,0,0,0.5,0"
    options = {
        "dt": "0.1",
        "steps": rng.randint(5, 40),
        "tolerance": "0.1",
        "integer-bits": 30,
        "softening": "0",
        "gravity": "1",
    }
    return [row.split(",") for row in rows.split()], [8, 130], options


def turning_case(rng):
    """Two stars that part and turn back may only reach 1 halfway through a step."""
    axis, place, rows = rng.randrange(3), rng.choice(["0.7", "0.75", "0.8"]), []
    for sign in "-", "":
        row = ["1"] + ["0"] * 6
        row[1 + axis], row[4 + axis] = sign + place, sign + "0.5"
        rows.append(row)
    options = {
        "dt": "1",
        "steps": rng.randint(1, 2),
        "tolerance": "0.01",
        "integer-bits": 15,
        "softening": "0",
        "gravity": rng.choice(["3", "4"]),
    }
    return rows, sorted(rng.sample([2, 8, 16, 32], 2)), options


def try_case(make_case, rng):
    """Tries a case as it's made, and then with a nudge, if its tolerance allows one."""
    rows, precisions, options = make_case(rng)
    outcomes = try_command(rows, precisions, options, rng)
    if nudge := Decimal(options["tolerance"]) * Decimal(rng.choice(["1e-6", "7e-8", "3e-13"])):
        outcomes += try_command(rows, precisions, {**options, "nudge": nudge}, rng)
    return set(outcomes)


def try_command(rows, precisions, options, rng):
    given = precisions + rng.sample(precisions, rng.randint(0, 1))
    rng.shuffle(given)
    command = [os.environ["PROGRAM"], "-", "--final-stars", "--bits", ",".join(map(str, given))]
    command += [f"--{name}={value}" for name, value in options.items()]
    table = "mass,x,y,z,vx,vy,vz\n" + "\n".join(",".join(row) for row in rows)
    ran = subprocess.run(command, input=table, capture_output=True, text=True)
    trimmed = subprocess.run(command + ["--trim"], input=table, capture_output=True, text=True)
    stars = [[Fraction(cell) for cell in row] for row in rows]
    try:
        return check(stars, precisions, options, ran, trimmed)
    except Exception:
        print(" ".join(command), table, ran.stdout, ran.stderr, sep="\n")
        raise


if __name__ == "__main__":
    counts = {
        scattered_case: 300,
        lined_up_case: 300,
        faint_case: 300,
        unstable_case: 60,
        flung_case: 40,
        turning_case: 20,
    }
    cases = [(make, random.Random(seed)) for make, count in counts.items() for seed in range(count)]
    with multiprocessing.Pool(4) as pool:
        seen = Counter(itertools.chain(*pool.starmap(try_case, cases, chunksize=5)))
    assert len(seen) == len(OUTCOMES), f"these never came up: {set(OUTCOMES) - set(seen)}"
    print(seen)
