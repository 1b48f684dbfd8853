#!/usr/bin/env python3
"""Checks that input with little to report costs about as much as unrelated sequences of its size."""
import os
import random
import re
import subprocess

# Work that grows with the square of these inputs costs far more than this.
MOST_TIMES_SLOWER = 10

rng = random.Random(1)


def noise(count):
    return [rng.getrandbits(20) for _ in range(count)]


def small(count, low, high):
    return [rng.randint(low, high) for _ in range(count)]


def submit(sequences):
    """Returns the CPU seconds that each term takes to import, and the number of candidates."""
    text = "".join(f"A{n} {' '.join(map(str, terms))}\n" for n, terms in enumerate(sequences))
    before = os.times().children_user
    report = subprocess.check_output([os.environ["PROGRAM"], "submit", "-"], input=text, text=True)
    seconds = os.times().children_user - before
    os.remove("lookalikes.index")
    return seconds / sum(map(len, sequences)), len(re.findall("holds on all", report))


def crowd(count, make):
    return [make() for _ in range(count)]


def cycle(length):
    return [n % 10 for n in range(length)]


def sparse(gaps):
    """Returns a 1 and then zeros for each gap."""
    return [int(n == 0) for gap in gaps for n in range(gap)]


def padded(before, after):
    return [0] * before + sparse(range(1, 7)) + [1] + [0] * after


SQUARES = sparse(range(1, 1000, 2))
HUGE = "7" * 30_000
SHARED = noise(40)
SHAPES = [
    ("a crowd that begins alike", crowd(8000, lambda: [*range(1, 13), *noise(24)]), 0),
    ("two long cycles", [cycle(150_000), cycle(150_000)[3:]], 1),
    ("two cycles that end differently", [cycle(150_000) + [last] for last in (11, 12)], 0),
    ("a crowd of many lengths", crowd(8000, lambda: [*range(1, 9), *noise(rng.randint(3, 60))]), 0),
    ("a crowd that parts at its last terms", crowd(5000, lambda: SHARED + noise(2)), 0),
    (
        "a crowd whose ends begin another",
        crowd(2000, lambda: noise(60) + SHARED[:7]) + crowd(2000, lambda: SHARED[:7] + noise(60)),
        0,
    ),
    ("long runs of zeros", crowd(10, lambda: [0] * 30_000 + noise(10)), 0),
    ("two long sparse patterns", [SQUARES, SQUARES[3:]], 1),
    (
        "a sparse crowd that begins alike",
        crowd(3000, lambda: SQUARES[:49] + sparse(small(12, 9, 40))),
        0,
    ),
    (
        "two crowds that share a sparse pattern, but not the zeros around it",
        crowd(700, lambda: noise(60) + padded(5, 20))
        + crowd(700, lambda: padded(15, 10) + noise(60))
        + [padded(5, 5) + noise(60)],
        0,
    ),
    ("a huge term, and then small ones", [[HUGE] + small(100_000, 1, 9)], 0),
    ("a huge term, and then totals that repeat", [[HUGE] + small(100_000, -9, 9)], 0),
    ("two copies with huge terms here and there", [(small(20_000, 0, 9) + [HUGE]) * 3] * 2, 1),
]

usual, _ = submit(crowd(20_000, lambda: noise(36)))
too_slow = []
for label, sequences, expected_candidates in SHAPES:
    cost, candidates = submit(sequences)
    print(f"{label}: {cost / usual:.1f} times the usual cost")
    assert candidates == expected_candidates, (label, candidates)
    if cost > MOST_TIMES_SLOWER * usual:
        too_slow.append(label)
assert not too_slow, too_slow
