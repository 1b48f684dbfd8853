#!/usr/bin/env python3
"""Runs the built program on a large index, and on very long and very large terms.

An argument gives the number of sequences. slow/full_size.sh passes the size of the OEIS.
Every formula that it prints is read back here, and tried with Python's own integers.
"""
import collections
import itertools
import os
import random
import re
import subprocess
import sys
import time
from fractions import Fraction

if hasattr(sys, "set_int_max_str_digits"):
    sys.set_int_max_str_digits(0)

COUNT = int(sys.argv[1]) if len(sys.argv) > 1 else 100_000
SEARCH_PRIME = 4_287_027_819_990_757_679
rng = random.Random(1)
sequences = {}
offsets = collections.defaultdict(int)


def run(label, *arguments, text=""):
    start = time.monotonic()
    command = [os.environ["PROGRAM"], *arguments]
    output = subprocess.run(command, input=text, stdout=subprocess.PIPE, text=True, check=True)
    print(f"{label}: {time.monotonic() - start:.1f} s")
    return output.stdout


class Outside(Exception):
    pass


def term(name, n):
    if not 0 <= n - offsets[name] < len(sequences[name]):
        raise Outside
    return sequences[name][n - offsets[name]]


def total(name, first, last):
    if last < first:
        raise Outside
    return sum(term(name, n) for n in range(first, last + 1))


def evaluate(target, formula):
    """Returns (n, value) for each term of the target that the formula gives a value for."""
    code = re.sub(r"(A\d+)\((-?\d+)\) \+ \.\.\. \+ \1\(", r"total('\1', \2, ", formula)
    code = re.sub(r"(A\d+)\(", r"term('\1', ", code).replace("2n", "2 * n")
    code = compile(re.sub(r"/ (\d+)$", r"/ Fraction(\1)", code), "formula", "eval")
    values = []
    for n in range(offsets[target], offsets[target] + len(sequences[target])):
        try:
            values.append((n, eval(code, globals(), {"n": n})))
        except Outside:
            pass
    return values


def check(report):
    """Checks each match in a report, and returns the pairs that hold and those that are broken."""
    holding, broken = set(), set()
    for target, formula, standing in re.findall(r"^  (A\d+)\(n\) = (.*)\n    (.*)$", report, re.M):
        pair = frozenset([target, re.search(r"A\d+", formula)[0]])
        values = evaluate(target, formula)
        wrong = [(n, value) for n, value in values if term(target, n) != value]
        if wrong:
            n, value = wrong[0]
            said = re.fullmatch(r"first disagrees at (.*), where the formula gives (.*)", standing)
            assert said and said[1] == f"{target}({n}) = {term(target, n)}", standing
            assert Fraction(said[2]) == value, standing
            broken.add(pair)
        else:
            span = f"n = {values[0][0]} to {values[-1][0]}"
            assert standing == f"holds on all {len(values)} overlapping terms, {span}", standing
            holding.add(pair)
    return holding, broken


def line(head, terms):
    return f"{head} ,{','.join(map(str, terms))},\n"


def submit(label, batch):
    sequences.update(batch)
    text = "".join(line(name, terms) for name, terms in batch.items())
    return check(run(label, "submit", "-", text=text))


def renumber(label, new_offsets):
    offsets.update(new_offsets)
    text = "".join(line(f"{name}@{offset}", sequences[name]) for name, offset in new_offsets.items())
    return check(run(label, "submit", "-", text=text))


def prepend(label, fronts):
    """Sends b-files that have these terms in front of the stored ones."""
    for name, front in fronts.items():
        sequences[name] = front + sequences[name]
        offsets[name] -= len(front)
        with open(f"b{name[1:]}.txt", "w") as file:
            file.writelines(f"{n} {x}\n" for n, x in enumerate(sequences[name], offsets[name]))
    return check(run(label, "bfiles", *(f"b{name[1:]}.txt" for name in fronts)))


def listed_formulas():
    """Checks the list of matches, and returns their formulas."""
    report = run("list", "list")
    check(report)
    return set(re.findall(r"^  A\d+\(n\) = .*$", report, re.M))


def ordinary():
    return [rng.getrandbits(4 + n) for n in range(36)]


def background(number):
    """Mostly unrelated sequences, with the crowds of near misses that a real encyclopedia has."""
    kind = number % 100
    if kind == 0:
        return [*range(1, 13), *ordinary()[12:]]
    if kind == 1:
        return [0] * 80 + [rng.randrange(9) for _ in range(4)]
    if kind < 5:
        return [rng.getrandbits(1) for _ in range(100)]
    if kind < 10:
        return [rng.randrange(10) for _ in range(100)]
    if number % 1000 == 10:
        return [2**n for n in range(10)] + ordinary()[10:]
    return ordinary()


DISGUISES = [
    lambda terms: terms[3:],
    lambda terms: [1, 1] + [-(10**40) * x for x in terms],
    lambda terms: [3 * x - 7 for x in terms],
    lambda terms: [2 * (b - a) for a, b in zip(terms, terms[1:])],
    lambda terms: list(itertools.accumulate(terms[2:])),
    lambda terms: terms[2::2],
    lambda terms: terms[1::2],
    lambda terms: [x for pair in zip(ordinary(), terms) for x in (pair[0], 5 * pair[1])],
]

unrelated = {f"A{number:06}": background(number) for number in range(COUNT)}
coincidences, _ = submit("first import", unrelated)
print(f"{len(coincidences)} coincidences")
assert len(coincidences) <= 5

planted, batch = set(), {}
for number in range(400):
    name, source = f"A{COUNT + number}", f"A{number * 100 + 50:06}"
    batch[name] = DISGUISES[number % len(DISGUISES)](sequences[source])
    planted.add(frozenset([name, source]))
assert submit("400 disguises", batch) == (planted, set())

choices = [0, 1, 1, -4, 10**15 - 1, -(10**14)]
assert renumber("renumbering all", {name: rng.choice(choices) for name in sequences}) == (set(), set())
assert check(run("list", "list")) == (planted | coincidences, set())

# Each source and its disguise get terms that have nothing to do with each other.
longer = {name: sequences[name] + ordinary()[30:] for pair in planted for name in sorted(pair)}
assert submit("800 extensions", longer) == (set(), planted)

run("dismiss", "dismiss", *min(map(sorted, planted)))
assert submit("everything again", sequences) == (set(), set())
assert len(check(run("list", "list"))[1]) == len(planted) - 1

formulas = listed_formulas()
names = [*longer, *(f"A{number * 100 + 60:06}" for number in range(min(3000, COUNT // 100)))]
fresh, broken = prepend("many b-files", {name: ordinary()[-rng.randint(1, 3) :] for name in names})
assert not fresh and len(planted) / 2 < len(broken) and broken < planted
assert listed_formulas() == formulas

# One draft has a dismissal, and the other a broken match.
(source, dismissed), (other_source, matched) = sorted(map(sorted, planted))[:2]
assert run("remove", "remove", dismissed) == f"Removed {dismissed}.\n"
assert run("remove", "remove", matched).endswith(f"(1):\n  {other_source} and {matched}\n")
assert listed_formulas() == {formula for formula in formulas if matched not in formula}
assert dismissed not in run("list", "list")
offsets.update({dismissed: 0, matched: 0})
again = {dismissed: sequences[dismissed], matched: sequences[other_source]}
assert submit("two drafts again", again) == ({frozenset([other_source, matched])}, set())
assert run("list", "list").endswith(f"Dismissed pairs (1):\n  {source} and {dismissed}\n")

os.remove("lookalikes.index")
offsets.clear()
long = [rng.getrandbits(40) for _ in range(100_000)]
huge = [rng.getrandbits(100_000) for _ in range(8)]
scale = rng.getrandbits(30_000)
extremes = {
    "A1": long,
    "A2": [3 * x for x in long[1::2]],
    "A3": huge,
    "A4": [scale * x for x in huge],
    "A5": [0] * 200_000,
    "A6": [0] * 200_000 + [1],
    "A7": [n % 10 for n in range(20_000)],
    "A8": [n % 10 for n in range(3, 20_000)],
    "A9": [3**n for n in range(2000)],
    "A10": [2 * 3**n for n in range(1500)],
    "A11": [n**3 + n % 7 for n in range(10_000)],
    "A12": [SEARCH_PRIME**2 * (n**3 + n % 7) + 1 for n in range(5, 10_000)],
}
expected = {frozenset([f"A{n}", f"A{n + 1}"]) for n in (1, 3, 7, 9, 11)}
assert submit("long sequences and huge terms", extremes) == (expected, set())

fronts = {"A1": [rng.getrandbits(40) for _ in range(100_001)], "A3": [scale], "A4": [scale**2]}
assert prepend("long b-files", fronts) == (set(), set())
assert check(run("list", "list")) == (expected, set())
