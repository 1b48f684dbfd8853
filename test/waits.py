#!/usr/bin/env python3
"""Checks that a run costs about what it takes to read its sequences, and to check its overlaps.

Other editors wait for a run. Each one here is held to a control that has as much to read, so the
speed of the machine doesn't matter.
"""
import collections
import itertools
import os
import random
import re
import subprocess
import sys
import time

if hasattr(sys, "set_int_max_str_digits"):
    sys.set_int_max_str_digits(0)

# Work that's repeated for each relative, or for each shift, costs far more than this.
MOST_TIMES_SLOWER = 10
# A shorter time than this is mostly noise.
LEAST_SECONDS = 0.1

rng = random.Random(1)
failures = []

Run = collections.namedtuple("Run", "seconds candidates")


def submit(sequences):
    """Returns the CPU seconds that a submission takes, and how many candidates it reports."""
    with open("lines", "w") as file:
        for name, terms in sequences.items():
            print(name, " ".join(map(str, terms)), file=file)
    before = os.times().children_user
    report = subprocess.check_output([os.environ["PROGRAM"], "submit", "lines"], text=True)
    assert not re.search("Broken|Withdrawn", report), report[:1000]
    return Run(os.times().children_user - before, report.count("holds on all"))


def start_again():
    if os.path.exists("lookalikes.index"):
        os.remove("lookalikes.index")


def expect(label, run, candidates, control_seconds):
    times = run.seconds / max(control_seconds, LEAST_SECONDS)
    print(f"{label}: {run.seconds:.1f} s, {times:.1f} times the control", flush=True)
    assert run.candidates == candidates, (label, run.candidates)
    if times > MOST_TIMES_SLOWER:
        failures.append(label)


def seconds_to_check(terms):
    """Returns how long Python takes to check that a multiple of these terms is one."""
    double = [2 * x for x in terms]
    start = time.process_time()
    for _ in range(20):
        assert all(6 * a == 3 * b for a, b in zip(terms, double))
    return (time.process_time() - start) / 20


def near_misses_of_powers():
    start_again()
    powers = {f"g{k}": [k * 2**n for n in range(3000)] for k in range(1, 101)}
    checking = 4950 * seconds_to_check(powers["g100"])
    expect("100 multiples of the powers of 2", submit(powers), 4950, checking)

    def parting(name, ratio):
        return {
            f"{name}{k}": [ratio**n + (n > 15) * rng.randint(1, 999) for n in range(33)]
            for k in range(500)
        }

    control = submit(parting("unrelated", 3))
    expect("500 near misses of them", submit(parting("near", 2)), 0, control.seconds)


def progression(top, bottom, length):
    return [top**n * bottom ** (length - 1 - n) for n in range(length)]


def multiples(name, count, terms, constant=0):
    return {f"{name}{k}": [k * x + constant * k * k for x in terms] for k in range(1, count + 1)}


def parted(family, start):
    """Makes each sequence go its own way from this position on."""
    return {
        name: terms[:start] + [x + rng.randint(1, 10**6) for x in terms[start:]]
        for name, terms in family.items()
    }


RATIOS = [(2, 1), (-3, 1), (3, 2), (1, 2)]


def families_that_fit_at_many_shifts():
    turn = [rng.randrange(1000) for _ in range(7)]
    shapes = {
        "a progression": progression(*rng.choice(RATIOS), 1500),
        "a cycle": turn * 500,
        "steps that cycle": [sum(turn) * (n // 7) + sum(turn[: n % 7]) for n in range(3500)],
    }
    for shape, terms in shapes.items():
        for constant in 0, 1:
            start_again()
            family = multiples("f", 40, terms, constant)
            checking = 780 * seconds_to_check(terms)
            label = f"a family of {shape}" + ", plus constants" * constant
            expect(label, submit(family), 780, checking)
            expect(f"{label}, again", submit(family), 0, checking)


def crowds_that_only_share_a_progression():
    for ratio in RATIOS:
        long, short = progression(*ratio, 800), progression(*ratio, 33)
        whole, parting = multiples("a", 20, long), parted(multiples("b", 300, short), 16)
        flawed = parted(whole, 799)
        shapes = {
            "short ones that part from long ones": (whole, parting, 0),
            "long ones that short ones part from": (parting, whole, 190),
            "short ones that long ones part from": (flawed, multiples("b", 40, short), 780),
        }
        for shape, (stored, sent, candidates) in shapes.items():
            start_again()
            alone = submit(sent)
            start_again()
            submit(stored)
            control_seconds = alone.seconds + submit({"unrelated": [1]}).seconds
            expect(f"{shape}, by {ratio[0]}/{ratio[1]}", submit(sent), candidates, control_seconds)


def last_term_of_the_naturals():
    naturals = list(range(1, 500_001))
    versions = {"sent": naturals, "mistyped": naturals + [500_002], "corrected": naturals + [500_001]}
    start_again()
    controls = [submit({"naturals": terms}).seconds for terms in versions.values()]

    start_again()
    submit({f"m{k}": [k * x for x in naturals[:40]] for k in range(2, 502)})
    others = submit({"unrelated": [1]}).seconds
    for (step, terms), control in zip(versions.items(), controls):
        run = submit({"naturals": terms})
        expect(f"the naturals {step}, with 500 multiples", run, 500 * (step == "sent"), control + others)


def short_relatives(terms, count):
    """Returns 40 terms in each disguise, from anywhere in a sequence."""
    views = [
        terms,
        [x + 7 for x in terms],
        [b - a for a, b in zip(terms, terms[1:])],
        list(itertools.accumulate(terms)),
        terms[::2],
        terms[1::2],
    ]
    relatives = {}
    for k, values in zip(range(1, count + 1), itertools.cycle(views)):
        start = rng.randrange(len(values) - 40)
        relatives[f"r{k}"] = [k * x for x in values[start : start + 40]]
    return relatives


def expect_relatives_cost_little(label, versions, relatives):
    """Sends each version of a long sequence after its relatives, and the relatives after it."""
    start_again()
    controls = [submit({"long": terms}).seconds for terms in versions.values()]
    after_long = submit(relatives)

    start_again()
    alone = submit(relatives)
    count = len(relatives)
    expect(f"{label}, before", after_long, alone.candidates + count, alone.seconds + controls[0])
    for (step, terms), control in zip(versions.items(), controls):
        run = submit({"long": terms})
        expect(f"{label}, {step}", run, count * (step == "sent"), alone.seconds + control)


def long_sequences_with_short_relatives():
    fibonacci = [1, 2]
    while len(fibonacci) < 3000:
        fibonacci.append(fibonacci[-2] + fibonacci[-1])
    noise = [rng.getrandbits(30) for _ in range(100_000)]
    for shape, terms in {"noise": noise, "Fibonacci": fibonacci}.items():
        versions = {"sent": terms[:-1], "mistyped": terms[:-1] + [0], "corrected": terms}
        expect_relatives_cost_little(shape, versions, short_relatives(terms[:-1], 200))

    terms = progression(3, 1, 3000)
    versions = {"sent": terms[:-1], "mistyped": terms[:-1] + [0], "corrected": terms}
    expect_relatives_cost_little("powers", versions, multiples("r", 200, terms[:40]))

    continuing = parted(multiples("r", 200, noise[-20:] + noise[:20]), 20)
    versions = {"sent": noise, "corrected": [1] + noise[1:]}
    expect_relatives_cost_little("noise that others continue", versions, continuing)


HUGE = int("7" * 30_000)


def totals_of_a_sequence_with_a_huge_term():
    small = [rng.randint(1, 9) for _ in range(100_000)]
    start_again()
    submit({"cf": small[:50] + [HUGE] + small[50:]})
    control = submit({"unrelated": [1]})
    expect("a copy of 40 terms before a huge one", submit({"copy": small[:40]}), 1, control.seconds)
    run = submit({"sums": itertools.accumulate(small[:40])})
    expect("its first 40 running totals", run, 2, control.seconds)

    start_again()
    control = submit({"line": [HUGE] + small})
    start_again()
    run = submit({"line": [HUGE] + small + [10**19, -(10**19)]})
    expect("two large terms that cancel, after a huge one", run, 0, control.seconds)


def huge_terms_anywhere():
    """Each shape is held to the same runs with a small term in the place of the huge one."""
    huge, count = int("7" * 3000), 60_000
    head = [rng.randint(1, 999) for _ in range(60)]
    digits = [rng.randint(1, 9) for _ in range(count)]
    shapes = {
        "digits": lambda big: [big] + digits,
        "zeros": lambda big: [big] + [0] * count + [1],
        "a walk, with large steps that cancel": lambda big: [big]
        + [x for at, d in enumerate(digits) for x in ([10**19, -(10**19)] if at % 99 == 0 else [d - 5])],
        "digits that are then taken back": lambda big: [big, *digits, -big, big]
        + [-d for d in reversed(digits)],
        "large terms, and then its negative": lambda big: [big, *(d * 10**20 for d in digits), -big]
        + [-sum(digits) * 10**20],
    }
    relatives = short_relatives(head, 4)
    for shape, make in shapes.items():
        seconds = {}
        for big in 10**19, huge:
            start_again()
            terms = head + make(big)
            runs = [submit(sent) for sent in ({"long": terms}, relatives, {"long": terms[:-1] + [77]})]
            seconds[big] = Run(sum(run.seconds for run in runs), runs[1].candidates)
        control = seconds[10**19]
        expect(f"a huge term, and {shape}", seconds[huge], control.candidates, control.seconds)


near_misses_of_powers()
families_that_fit_at_many_shifts()
crowds_that_only_share_a_progression()
last_term_of_the_naturals()
long_sequences_with_short_relatives()
totals_of_a_sequence_with_a_huge_term()
huge_terms_anywhere()
assert not failures, failures
