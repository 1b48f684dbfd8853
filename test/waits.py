#!/usr/bin/env python3
"""Checks that a run costs about what it takes to read its sequences, and to check its overlaps.

Other editors wait for a run. Each one here is held to a control that has as much to read, so the
speed of the machine doesn't matter.
"""
import collections
import os
import random
import re
import subprocess
import sys
import time

if hasattr(sys, "set_int_max_str_digits"):
    sys.set_int_max_str_digits(0)

# Work that's repeated for each relative, or for each shift, costs far more than this.
MOST_TIMES_SLOWER = 10
# A shorter time than this is mostly noise.
LEAST_SECONDS = 0.1

rng = random.Random(1)
failures = []

Run = collections.namedtuple("Run", "seconds candidates")


def submit(sequences):
    """Returns the CPU seconds that a submission takes, and how many candidates it reports."""
    with open("lines", "w") as file:
        for name, terms in sequences.items():
            print(name, " ".join(map(str, terms)), file=file)
    before = os.times().children_user
    report = subprocess.check_output([os.environ["PROGRAM"], "submit", "lines"], text=True)
    assert not re.search("Broken|Withdrawn", report), report[:1000]
    return Run(os.times().children_user - before, report.count("holds on all"))


def start_again():
    if os.path.exists("lookalikes.index"):
        os.remove("lookalikes.index")


def expect(label, run, candidates, control_seconds):
    times = run.seconds / max(control_seconds, LEAST_SECONDS)
    print(f"{label}: {run.seconds:.1f} s, {times:.1f} times the control", flush=True)
    assert run.candidates == candidates, (label, run.candidates)
    if times > MOST_TIMES_SLOWER:
        failures.append(label)


def seconds_to_check(one, other):
    """Returns how long Python takes to check that two lists are multiples of each other."""
    start = time.process_time()
    for _ in range(20):
        assert all(one[0] * b == other[0] * a for a, b in zip(one, other))
    return (time.process_time() - start) / 20


def near_misses_of_powers():
    start_again()
    powers = {f"g{k}": [k * 2**n for n in range(3000)] for k in range(1, 101)}
    checking = 4950 * seconds_to_check(powers["g99"], powers["g100"])
    expect("100 multiples of the powers of 2", submit(powers), 4950, checking)

    def parting(name, ratio):
        return {
            f"{name}{k}": [ratio**n + (n > 15) * rng.randint(1, 999) for n in range(33)]
            for k in range(500)
        }

    control = submit(parting("unrelated", 3))
    expect("500 near misses of them", submit(parting("near", 2)), 0, control.seconds)


near_misses_of_powers()
assert not failures, failures
