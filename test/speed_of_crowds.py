#!/usr/bin/env python3
"""Checks the speed of runs on many sequences that are related, or nearly so."""
import time

from timing import (
    expect, expect_usual_cost, import_alone, multiples, noise, parted, progression, rng, run_checks,
    seconds_to_read_index, small, sparse, submit,
)


def crowd(count, make):
    return [make() for _ in range(count)]


def padded(before, after):
    return [0] * before + sparse(range(1, 7)) + [1] + [0] * after


def crowds_that_share_a_stretch():
    shared, squares = noise(40), sparse(range(1, 15, 2))
    shapes = {
        "a crowd that begins alike": crowd(8000, lambda: [*range(1, 13), *noise(24)]),
        "a crowd of many lengths": crowd(8000, lambda: [*range(1, 9), *noise(rng.randint(3, 60))]),
        "a crowd that parts at its last terms": crowd(5000, lambda: shared + noise(2)),
        "a crowd whose ends begin another": crowd(2000, lambda: noise(60) + shared[:7])
        + crowd(2000, lambda: shared[:7] + noise(60)),
        "a sparse crowd that begins alike": crowd(3000, lambda: squares + sparse(small(12, 9, 40))),
        "two crowds that share a sparse pattern, but not the zeros around it": [
            *crowd(700, lambda: noise(60) + padded(5, 20)),
            *crowd(700, lambda: padded(15, 10) + noise(60)),
            padded(5, 5) + noise(60),
        ],
    }
    for shape, sequences in shapes.items():
        expect_usual_cost(shape, sequences, 0)


def seconds_to_check(terms):
    """Returns how long Python takes to check that a multiple of these terms is one."""
    double = [2 * x for x in terms]
    start = time.process_time()
    for _ in range(20):
        assert all(6 * a == 3 * b for a, b in zip(terms, double))
    return (time.process_time() - start) / 20


def near_misses_of_powers():
    powers = multiples("g", 100, progression(2, 1, 3000))
    checking = 4950 * seconds_to_check(powers["g100"])
    expect("100 multiples of the powers of 2", import_alone(powers), 4950, checking)

    def parting(name, ratio):
        return {
            f"{name}{k}": [ratio**n + (n > 15) * rng.randint(1, 999) for n in range(33)]
            for k in range(500)
        }

    control = submit(parting("unrelated", 3))
    expect("500 near misses of them", submit(parting("near", 2)), 0, control.seconds)


def families_that_fit_at_many_shifts():
    turn = [rng.randrange(1000) for _ in range(7)]
    shapes = {
        "a progression": progression(1, 2, 1500),
        "a cycle": turn * 500,
        "steps that cycle": [sum(turn) * (n // 7) + sum(turn[: n % 7]) for n in range(3500)],
    }
    for shape, terms in shapes.items():
        for constant in 0, 1:
            family = multiples("f", 40, terms, constant)
            checking = 780 * seconds_to_check(terms)
            label = f"a family of {shape}" + ", plus constants" * constant
            expect(label, import_alone(family), 780, checking)
            expect(f"{label}, again", submit(family), 0, checking)


def crowds_that_only_share_a_progression():
    for top, bottom in (2, 1), (-3, 1), (3, 2), (1, 2):
        long, short = progression(top, bottom, 800), progression(top, bottom, 33)
        whole, parting = multiples("a", 20, long), parted(multiples("b", 300, short), 16)
        flawed = parted(whole, 799)
        shapes = {
            "short ones that part from long ones": (whole, parting, 0),
            "long ones that short ones part from": (parting, whole, 190),
            "short ones that long ones part from": (flawed, multiples("b", 40, short), 780),
        }
        for shape, (stored, sent, candidates) in shapes.items():
            alone = import_alone(sent)
            import_alone(stored)
            control_seconds = alone.seconds + seconds_to_read_index()
            expect(f"{shape}, by {top}/{bottom}", submit(sent), candidates, control_seconds)


run_checks(
    crowds_that_share_a_stretch,
    near_misses_of_powers,
    families_that_fit_at_many_shifts,
    crowds_that_only_share_a_progression,
)
