#!/usr/bin/env python3
"""Checks the speed of runs on sequences that have a huge term among small ones."""
import itertools

from timing import (
    Run, expect, expect_usual_cost, import_alone, run_checks, seconds_to_read_index,
    short_relatives, small, start_again, submit,
)

HUGE = int("7" * 30_000)


def importing_huge_terms():
    expect_usual_cost("a huge term, and then small ones", [[HUGE] + small(100_000, 1, 9)], 0)
    expect_usual_cost("a huge term, and then totals that repeat", [[HUGE] + small(100_000, -9, 9)], 0)
    scattered = (small(20_000, 0, 9) + [HUGE]) * 3
    expect_usual_cost("two copies with huge terms here and there", [scattered, scattered], 1)


def drafts_that_stop_before_a_huge_term():
    digits = small(100_000, 1, 9)
    import_alone({"cf": digits[:50] + [HUGE] + digits[50:]})
    reading = seconds_to_read_index()
    expect("a copy of 40 terms before a huge one", submit({"copy": digits[:40]}), 1, reading)
    expect("its first 40 running totals", submit({"sums": itertools.accumulate(digits[:40])}), 2, reading)


def large_terms_that_cancel():
    terms = [HUGE] + small(100_000, 1, 9)
    control = import_alone({"line": terms})
    run = import_alone({"line": terms + [10**19, -(10**19)]})
    expect("two large terms that cancel, after a huge one", run, 0, control.seconds)


def send_match_and_correct(terms, relatives):
    """Returns the time of all three submissions, and the candidates that the relatives bring."""
    start_again()
    runs = [submit(sent) for sent in ({"long": terms}, relatives, {"long": terms[:-1] + [77]})]
    return Run(sum(run.seconds for run in runs), runs[1].candidates)


def huge_terms_anywhere():
    """Each shape is held to the same runs with a term of 20 digits in place of one of 3,000."""
    head, digits = small(60, 1, 999), small(60_000, 1, 9)
    shapes = {
        "digits": lambda big: [big] + digits,
        "zeros": lambda big: [big] + [0] * len(digits) + [1],
        "a walk, with large steps that cancel": lambda big: [big]
        + [x for at, d in enumerate(digits) for x in ([10**19, -(10**19)] if at % 99 == 0 else [d - 5])],
        "digits that are then taken back": lambda big: [big, *digits, -big, big]
        + [-d for d in reversed(digits)],
        "large terms, and then its negative": lambda big: [big, *(d * 10**20 for d in digits), -big]
        + [-sum(digits) * 10**20],
    }
    relatives = short_relatives(head, 4)
    for shape, make in shapes.items():
        control = send_match_and_correct(head + make(10**19), relatives)
        run = send_match_and_correct(head + make(int("7" * 3000)), relatives)
        expect(f"a huge term, and {shape}", run, control.candidates, control.seconds)


run_checks(
    importing_huge_terms,
    drafts_that_stop_before_a_huge_term,
    large_terms_that_cancel,
    huge_terms_anywhere,
)
