"""What the speed_of_*.py scripts share. Each tries one kind of input that could make a run slow.

Other editors wait for a run, so it should cost about what it takes to read its sequences and check
its overlaps. Its CPU time is held to a control's, so the speed of the machine doesn't matter.
"""
import collections
import functools
import itertools
import os
import random
import re
import subprocess
import sys

if hasattr(sys, "set_int_max_str_digits"):
    sys.set_int_max_str_digits(0)

# Work that grows with the square of the input, or is repeated for each relative or each shift,
# costs far more than this.
MOST_TIMES_SLOWER = 10
# A control that's measured as shorter than this is mostly noise.
LEAST_SECONDS = 0.1

rng = random.Random(1)
too_slow = []

Run = collections.namedtuple("Run", "seconds candidates")


def submit(sequences):
    """Returns the CPU seconds that a submission takes, and how many candidates it reports."""
    text = "".join(f"{name} {' '.join(map(str, terms))}\n" for name, terms in sequences.items())
    before = os.times().children_user
    report = subprocess.check_output([os.environ["PROGRAM"], "submit", "-"], input=text, text=True)
    assert not re.search("Broken|Withdrawn", report), report[:1000]
    return Run(os.times().children_user - before, report.count("holds on all"))


def start_again():
    if os.path.exists("lookalikes.index"):
        os.remove("lookalikes.index")


def import_alone(sequences):
    """Submits these to an empty index."""
    start_again()
    return submit(sequences)


def seconds_to_read_index():
    return submit({"unrelated": [1]}).seconds


def hold_to(label, run, candidates, control_seconds):
    times = run.seconds / control_seconds
    print(f"{label}: {run.seconds:.1f} s, {times:.1f} times the control", flush=True)
    assert run.candidates == candidates, (label, run.candidates)
    if times > MOST_TIMES_SLOWER:
        too_slow.append(label)


def expect(label, run, candidates, control_seconds):
    """Holds a run to a control that has as much to read or check."""
    hold_to(label, run, candidates, max(control_seconds, LEAST_SECONDS))


@functools.cache
def usual_seconds_for_a_term():
    count, length = 20_000, 36
    return import_alone({f"A{n}": noise(length) for n in range(count)}).seconds / (count * length)


def expect_usual_cost(label, sequences, candidates):
    """Holds the import of a list of sequences to that of as many unrelated terms."""
    control_seconds = usual_seconds_for_a_term() * sum(map(len, sequences))
    run = import_alone({f"A{n}": terms for n, terms in enumerate(sequences)})
    hold_to(label, run, candidates, control_seconds)


def run_checks(*checks):
    """Runs them all before it fails, to show every run that's too slow."""
    for check in checks:
        check()
    assert not too_slow, too_slow


# Sequences that more than one script uses.


def noise(count):
    return [rng.getrandbits(20) for _ in range(count)]


def small(count, low, high):
    return [rng.randint(low, high) for _ in range(count)]


def sparse(gaps):
    """Returns a 1 and then zeros for each gap."""
    return [int(n == 0) for gap in gaps for n in range(gap)]


def progression(top, bottom, length):
    return [top**n * bottom ** (length - 1 - n) for n in range(length)]


def multiples(name, count, terms, constant=0):
    return {f"{name}{k}": [k * x + constant * k * k for x in terms] for k in range(1, count + 1)}


def parted(family, start):
    """Makes each sequence go its own way from this position on."""
    return {
        name: terms[:start] + [x + rng.randint(1, 10**6) for x in terms[start:]]
        for name, terms in family.items()
    }


def short_relatives(terms, count):
    """Returns 40 terms in each disguise, from anywhere in a sequence."""
    views = [
        terms,
        [x + 7 for x in terms],
        [b - a for a, b in zip(terms, terms[1:])],
        list(itertools.accumulate(terms)),
        terms[::2],
        terms[1::2],
    ]
    relatives = {}
    for k, values in zip(range(1, count + 1), itertools.cycle(views)):
        start = rng.randrange(len(values) - 40)
        relatives[f"r{k}"] = [k * x for x in values[start : start + 40]]
    return relatives
