#!/usr/bin/env python3
"""Runs the built program on a large index, and on very long and very large terms.

An argument gives the number of sequences. slow/full_size.sh passes the size of the OEIS.
Every formula that it prints is read back here, and tried with Python's own integers.
"""
import collections
import itertools
import os
import random
import re
import subprocess
import sys
import time
from fractions import Fraction

if hasattr(sys, "set_int_max_str_digits"):
    sys.set_int_max_str_digits(0)

USUAL_COUNT = 100_000
SEARCH_PRIME = 4_287_027_819_990_757_679
rng = random.Random(1)


def run(label, *arguments, text=""):
    start = time.monotonic()
    command = [os.environ["PROGRAM"], *arguments]
    output = subprocess.run(command, input=text, stdout=subprocess.PIPE, text=True, check=True)
    print(f"{label}: {time.monotonic() - start:.1f} s")
    return output.stdout


class Outside(Exception):
    pass


def line(head, terms):
    return f"{head} ,{','.join(map(str, terms))},\n"


# The pairs that a report has, each as a set of two names.
Matches = collections.namedtuple("Matches", "holding broken")
NOTHING = Matches(set(), set())


class Index:
    """Starts an empty index, and keeps what was sent to it, to check the program's reports."""

    def __init__(self):
        if os.path.exists("lookalikes.index"):
            os.remove("lookalikes.index")
        self.sequences = {}
        self.offsets = collections.defaultdict(int)

    def term(self, name, n):
        if not 0 <= n - self.offsets[name] < len(self.sequences[name]):
            raise Outside
        return self.sequences[name][n - self.offsets[name]]

    def total(self, name, first, last):
        if last < first:
            raise Outside
        return sum(self.term(name, n) for n in range(first, last + 1))

    def evaluate(self, target, formula):
        """Returns (n, value) for each term of the target that the formula gives a value for."""
        code = re.sub(r"(A\d+)\((-?\d+)\) \+ \.\.\. \+ \1\(", r"total('\1', \2, ", formula)
        code = re.sub(r"(A\d+)\(", r"term('\1', ", code).replace("2n", "2 * n")
        code = compile(re.sub(r"/ (\d+)$", r"/ Fraction(\1)", code), "formula", "eval")
        functions = {"term": self.term, "total": self.total, "Fraction": Fraction}
        first, values = self.offsets[target], []
        for n in range(first, first + len(self.sequences[target])):
            try:
                values.append((n, eval(code, functions, {"n": n})))
            except Outside:
                pass
        return values

    def check(self, report):
        """Checks each match in a report, and returns the pairs that hold and those that are broken."""
        holding, broken = set(), set()
        for target, formula, standing in re.findall(r"^  (A\d+)\(n\) = (.*)\n    (.*)$", report, re.M):
            pair = frozenset([target, re.search(r"A\d+", formula)[0]])
            values = self.evaluate(target, formula)
            wrong = [(n, value) for n, value in values if self.term(target, n) != value]
            if wrong:
                n, value = wrong[0]
                said = re.fullmatch(r"first disagrees at (.*), where the formula gives (.*)", standing)
                assert said and said[1] == f"{target}({n}) = {self.term(target, n)}", standing
                assert Fraction(said[2]) == value, standing
                broken.add(pair)
            else:
                span = f"n = {values[0][0]} to {values[-1][0]}"
                assert standing == f"holds on all {len(values)} overlapping terms, {span}", standing
                holding.add(pair)
        return Matches(holding, broken)

    def submit(self, label, batch):
        self.sequences.update(batch)
        text = "".join(line(name, terms) for name, terms in batch.items())
        return self.check(run(label, "submit", "-", text=text))

    def renumber(self, label, offsets):
        self.offsets.update(offsets)
        text = "".join(line(f"{name}@{n}", self.sequences[name]) for name, n in offsets.items())
        return self.check(run(label, "submit", "-", text=text))

    def prepend(self, label, fronts):
        """Sends b-files that have these terms in front of the stored ones."""
        for name, front in fronts.items():
            self.sequences[name] = front + self.sequences[name]
            self.offsets[name] -= len(front)
            numbered = enumerate(self.sequences[name], self.offsets[name])
            with open(f"b{name[1:]}.txt", "w") as file:
                file.writelines(f"{n} {x}\n" for n, x in numbered)
        return self.check(run(label, "bfiles", *(f"b{name[1:]}.txt" for name in fronts)))

    def listed_matches(self):
        return self.check(run("list", "list"))

    def listed_formulas(self):
        """Checks the list of matches, and returns their formulas."""
        report = run("list", "list")
        self.check(report)
        return set(re.findall(r"^  A\d+\(n\) = .*$", report, re.M))


def ordinary():
    return [rng.getrandbits(4 + n) for n in range(36)]


def background(number):
    """Mostly unrelated sequences, with the crowds of near misses that a real encyclopedia has."""
    kind = number % 100
    if kind == 0:
        return [*range(1, 13), *ordinary()[12:]]
    if kind == 1:
        return [0] * 80 + [rng.randrange(9) for _ in range(4)]
    if kind < 5:
        return [rng.getrandbits(1) for _ in range(100)]
    if kind < 10:
        return [rng.randrange(10) for _ in range(100)]
    if number % 1000 == 10:
        return [2**n for n in range(10)] + ordinary()[10:]
    return ordinary()


DISGUISES = [
    lambda terms: terms[3:],
    lambda terms: [1, 1] + [-(10**40) * x for x in terms],
    lambda terms: [3 * x - 7 for x in terms],
    lambda terms: [2 * (b - a) for a, b in zip(terms, terms[1:])],
    lambda terms: list(itertools.accumulate(terms[2:])),
    lambda terms: terms[2::2],
    lambda terms: terms[1::2],
    lambda terms: [x for pair in zip(ordinary(), terms) for x in (pair[0], 5 * pair[1])],
]


def import_background(index, count):
    """Returns the few pairs that match by chance."""
    unrelated = {f"A{number:06}": background(number) for number in range(count)}
    coincidences = index.submit("first import", unrelated).holding
    print(f"{len(coincidences)} coincidences")
    assert len(coincidences) <= 5
    return coincidences


def plant_disguises(index, count):
    """Returns the pairs of a source and its disguise."""
    planted, batch = set(), {}
    for number in range(400):
        name, source = f"A{count + number}", f"A{number * 100 + 50:06}"
        batch[name] = DISGUISES[number % len(DISGUISES)](index.sequences[source])
        planted.add(frozenset([name, source]))
    assert index.submit("400 disguises", batch) == Matches(planted, set())
    return planted


def renumber_everything(index, matched):
    choices = [0, 1, 1, -4, 10**15 - 1, -(10**14)]
    offsets = {name: rng.choice(choices) for name in index.sequences}
    assert index.renumber("renumbering all", offsets) == NOTHING
    assert index.listed_matches() == Matches(matched, set())


def names_in(pairs):
    return sorted(name for pair in pairs for name in pair)


def break_by_extending(index, planted):
    """Each source and its disguise get terms that have nothing to do with each other."""
    longer = {name: index.sequences[name] + ordinary()[30:] for name in names_in(planted)}
    assert index.submit("800 extensions", longer) == Matches(set(), planted)


def dismiss_and_send_everything_again(index, planted, dismissed):
    run("dismiss", "dismiss", *dismissed)
    assert index.submit("everything again", index.sequences) == NOTHING
    assert len(index.listed_matches().broken) == len(planted) - 1


def add_terms_in_front(index, planted, count):
    """Returns the listed formulas, which this leaves as they were."""
    formulas = index.listed_formulas()
    others = [f"A{number * 100 + 60:06}" for number in range(min(3000, count // 100))]
    fronts = {name: ordinary()[-rng.randint(1, 3) :] for name in names_in(planted) + others}
    fresh, broken = index.prepend("many b-files", fronts)
    assert not fresh and len(planted) / 2 < len(broken) and broken < planted
    assert index.listed_formulas() == formulas
    return formulas


def remove_two_drafts_and_send_them_again(index, formulas, dismissed_pair, broken_pair):
    (source, dismissed), (other_source, matched) = dismissed_pair, broken_pair
    assert run("remove", "remove", dismissed) == f"Removed {dismissed}.\n"
    assert run("remove", "remove", matched).endswith(f"(1):\n  {other_source} and {matched}\n")
    assert index.listed_formulas() == {formula for formula in formulas if matched not in formula}
    assert dismissed not in run("list", "list")

    index.offsets.update({dismissed: 0, matched: 0})
    again = {dismissed: index.sequences[dismissed], matched: index.sequences[other_source]}
    assert index.submit("two drafts again", again) == Matches({frozenset(broken_pair)}, set())
    assert run("list", "list").endswith(f"Dismissed pairs (1):\n  {source} and {dismissed}\n")


def try_many_sequences(count):
    index = Index()
    coincidences = import_background(index, count)
    planted = plant_disguises(index, count)
    renumber_everything(index, planted | coincidences)
    break_by_extending(index, planted)

    dismissed_pair, broken_pair = sorted(map(sorted, planted))[:2]
    dismiss_and_send_everything_again(index, planted, dismissed_pair)
    formulas = add_terms_in_front(index, planted, count)
    remove_two_drafts_and_send_them_again(index, formulas, dismissed_pair, broken_pair)


def try_long_sequences_and_huge_terms():
    index = Index()
    long = [rng.getrandbits(40) for _ in range(100_000)]
    huge = [rng.getrandbits(100_000) for _ in range(8)]
    scale = rng.getrandbits(30_000)
    extremes = {
        "A1": long,
        "A2": [3 * x for x in long[1::2]],
        "A3": huge,
        "A4": [scale * x for x in huge],
        "A5": [0] * 200_000,
        "A6": [0] * 200_000 + [1],
        "A7": [n % 10 for n in range(20_000)],
        "A8": [n % 10 for n in range(3, 20_000)],
        "A9": [3**n for n in range(2000)],
        "A10": [2 * 3**n for n in range(1500)],
        "A11": [n**3 + n % 7 for n in range(10_000)],
        "A12": [SEARCH_PRIME**2 * (n**3 + n % 7) + 1 for n in range(5, 10_000)],
    }
    expected = {frozenset([f"A{n}", f"A{n + 1}"]) for n in (1, 3, 7, 9, 11)}
    assert index.submit("long sequences and huge terms", extremes) == Matches(expected, set())

    fronts = {"A1": [rng.getrandbits(40) for _ in range(100_001)], "A3": [scale], "A4": [scale**2]}
    assert index.prepend("long b-files", fronts) == NOTHING
    assert index.listed_matches() == Matches(expected, set())


try_many_sequences(int(sys.argv[1]) if len(sys.argv) > 1 else USUAL_COUNT)
try_long_sequences_and_huge_terms()
