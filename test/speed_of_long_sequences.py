#!/usr/bin/env python3
"""Checks the speed of runs on long sequences that repeat themselves, or have short relatives."""
from timing import (
    expect, expect_usual_cost, import_alone, multiples, noise, parted, progression, rng, run_checks,
    seconds_to_read_index, short_relatives, sparse, start_again, submit,
)


def cycles_and_runs_of_zeros():
    cycle, squares = [n % 10 for n in range(150_000)], sparse(range(1, 1000, 2))
    expect_usual_cost("two long cycles", [cycle, cycle[3:]], 1)
    expect_usual_cost("two cycles that end differently", [cycle + [11], cycle + [12]], 0)
    expect_usual_cost("long runs of zeros", [[0] * 30_000 + noise(10) for _ in range(10)], 0)
    expect_usual_cost("two long sparse patterns", [squares, squares[3:]], 1)


def expect_relatives_cost_little(label, versions, relatives):
    """Sends the relatives after a long sequence, and each version of it after its relatives."""
    start_again()
    controls = [submit({"long": terms}).seconds for terms in versions.values()]
    after_long = submit(relatives)

    alone = import_alone(relatives)
    count = len(relatives)
    expect(f"{label}, before", after_long, alone.candidates + count, alone.seconds + controls[0])

    reading = seconds_to_read_index()
    for (step, terms), control in zip(versions.items(), controls):
        run = submit({"long": terms})
        expect(f"{label}, {step}", run, count * (step == "sent"), reading + control)


def with_last_term_mistyped(terms, typo):
    """Returns the versions of a sequence whose last term comes later, and is wrong at first."""
    return {"sent": terms[:-1], "mistyped": terms[:-1] + [typo], "corrected": terms}


def multiples_of_the_first_terms():
    naturals = list(range(1, 500_002))
    relatives = {f"m{k}": [k * x for x in naturals[:40]] for k in range(2, 502)}
    expect_relatives_cost_little("the naturals", with_last_term_mistyped(naturals, 500_002), relatives)

    powers = progression(3, 1, 3000)
    relatives = multiples("r", 200, powers[:40])
    expect_relatives_cost_little("powers", with_last_term_mistyped(powers, 0), relatives)


def relatives_from_anywhere():
    fibonacci = [1, 2]
    while len(fibonacci) < 3000:
        fibonacci.append(fibonacci[-2] + fibonacci[-1])
    unrelated = [rng.getrandbits(30) for _ in range(100_000)]
    for shape, terms in {"noise": unrelated, "Fibonacci": fibonacci}.items():
        relatives = short_relatives(terms[:-1], 200)
        expect_relatives_cost_little(shape, with_last_term_mistyped(terms, 0), relatives)

    continuing = parted(multiples("r", 200, unrelated[-20:] + unrelated[:20]), 20)
    versions = {"sent": unrelated, "corrected": [1] + unrelated[1:]}
    expect_relatives_cost_little("noise that others continue", versions, continuing)


run_checks(cycles_and_runs_of_zeros, multiples_of_the_first_terms, relatives_from_anywhere)
