#!/usr/bin/env python3
"""Reworks made-up recipes with the built command, and checks each whole report in exact fractions.

In coarse steps, it tries every batch. With ten materials, the search mustn't stop early or be slow.
"""
import itertools
import random
import time
from fractions import Fraction

from helpers.buckets import LARGEST, check_bucket
from helpers.command import cells, run, save
from helpers.minerals import MINERALS, OTHERS, OXIDES, save_catalog
from helpers.rounding import warnings

HALF = Fraction(1, 2)
rng = random.Random(1)

# Each mineral comes from three suppliers. Flint is one of them under another name.
SHELF = {
    f"{mineral} {supplier}": {oxide: f"{percent * rng.uniform(0.85, 1):.2f}" for oxide, percent in analysis.items()}
    for mineral, analysis in MINERALS.items() for supplier in "ABC"
}
SHELF |= {"Flint": SHELF["Silica A"], "Gum": {}}
MOLES = {
    name: {oxide: Fraction(percent) / Fraction(str(OXIDES[oxide])) for oxide, percent in analysis.items()}
    for name, analysis in SHELF.items()
}
BASE = ["Feldspar A", "Silica A", "Whiting A", "Kaolin A"]


def formula(recipe):
    """Returns None if there's no flux."""
    moles = dict.fromkeys(OXIDES, 0)
    for material, weight in recipe.items():
        for oxide, amount in MOLES[material].items():
            moles[oxide] += weight * amount
    flux = sum(amount for oxide, amount in moles.items() if oxide not in OTHERS)
    return {oxide: amount / flux for oxide, amount in moles.items()} if flux else None


def three_places(number):
    return f"{int(number * 1000 + HALF) / 1000:.3f}"


class Case:
    """A recipe whose swap has `size` materials, and limits that lie near it or around it."""

    def __init__(self, size, step_count):
        extras = rng.sample([name for name in SHELF if name not in BASE], size - 3)
        listed = rng.randrange(len(extras))
        self.recipe = {name: rng.randint(10, 40) for name in BASE} | {name: rng.randint(0, 9) for name in extras[:listed]}
        self.old, self.new = rng.choice(BASE), extras[listed:]
        self.swap = {name: self.recipe.get(name, 0) for name in BASE + extras if name != self.old}
        self.swap[self.new[0]] += self.recipe[self.old]
        self.step_count = step_count
        self.scaled = {name: Fraction(weight * step_count, sum(self.swap.values())) for name, weight in self.swap.items()}
        self.keep = rng.sample(list(self.swap), rng.randint(0, 2))
        self.kept = {
            name: max(int(share + HALF), 1) if share else 0
            for name, share in self.scaled.items() if name in self.keep + ["Gum"]
        }
        self.target = formula(self.recipe)
        self.limits = []
        for name in rng.sample(["K2O+Na2O", "CaO", "Al2O3", "SiO2"], rng.randint(1, 4)):
            middle = sum(self.target[oxide] for oxide in name.split("+")) * rng.uniform(0.8, 1.2)
            self.limits.append((name, f"{middle * 0.85:.3f}", f"{middle * 1.15:.3f}"))

    def passes(self, recipe):
        unity = formula(recipe)
        return unity is not None and all(
            Fraction(least) <= sum(unity[oxide] for oxide in name.split("+")) <= Fraction(most)
            for name, least, most in self.limits
        )

    def difference(self, recipe):
        return sum(abs(value - self.target[oxide]) for oxide, value in formula(recipe).items())

    def has_kept_weights(self, batch):
        return self.kept.items() <= batch.items()

    def run(self):
        save("recipes", [["recipe", "material", "weight"]] + [["Test", *line] for line in self.recipe.items()])
        save("limits", [["firing", "oxide", "min", "max"]] + [["hot", *limit] for limit in self.limits])
        self.options = [f"--batch={self.step_count}", "--step=1", f"--replace={self.old}"]
        self.options += [f"--with={name}" for name in self.new] + [f"--keep={name}" for name in self.keep]
        started = time.monotonic()
        self.ran = run("hot", *self.options)
        return time.monotonic() - started

    def check_report(self):
        """Returns the rework, if there is one, and the sentence about the batch."""
        headline, weights, oxides, remarks, caution = self.ran.stdout.split("\n\n")
        assert headline == f"Test at hot without {self.old}: " + ["reworked", "no rework"][self.ran.returncode]
        columns, rework = [self.recipe, self.swap], None
        if self.ran.returncode == 0:
            rework = {row[0]: int(row[3]) for row in cells(weights) if row[3] != "-"}
            columns.append(rework)
            assert rework.keys() == self.swap.keys() and sum(rework.values()) == self.step_count
            assert self.passes(rework) and self.has_kept_weights(rework)

        assert cells(weights) == [[name] + [str(column.get(name, "-")) for column in columns] for name in self.recipe | self.swap]
        formulas = [formula(column) for column in columns]
        present = [oxide for oxide in OXIDES if any(unity[oxide] for unity in formulas)]
        assert cells(oxides) == [[oxide] + [three_places(unity[oxide]) for unity in formulas] for oxide in present] + [
            ["Difference"] + [three_places(self.difference(column)) for column in columns],
            ["Limits"] + ["within" if self.passes(column) else "outside" for column in columns],
        ]

        sentence, *notes = remarks.splitlines()
        lost = [oxide for oxide in OXIDES if self.target[oxide] and not any(oxide in SHELF[name] for name in self.swap)]
        expected = [f"Kept: {', '.join(self.kept)}"] if self.kept else []
        expected += [f"Nothing on offer supplies {', '.join(lost)}."] if lost else []
        expected += warnings("Rework", rework, self.swap, self.step_count, 1) if rework else []
        assert notes == expected and "nothing about food safety" in caution
        return rework, sentence

    def check_buckets(self, rework):
        for size, step in [("2500", "10"), LARGEST]:
            ran = run("hot", *self.options, f"--bucket={size}", f"--bucket-step={step}")
            assert ran.returncode == self.ran.returncode
            check_bucket(ran.stdout, self.ran.stdout, {"Rework": rework} if rework else {}, self.passes, size, step)

    def check_every_batch(self, rework, sentence):
        picks = itertools.combinations_with_replacement(self.swap, self.step_count)
        passing = list(filter(self.passes, ({name: picked.count(name) for name in self.swap} for picked in picks)))
        eligible = list(filter(self.has_kept_weights, passing))
        assert bool(rework) == bool(eligible)
        assert sentence.endswith("with the kept weights.") == bool(passing and not eligible)
        if eligible:
            assert self.difference(rework) <= min(map(self.difference, eligible)) + Fraction("0.005")
        if self.scaled in eligible:
            assert self.difference(rework) <= self.difference(self.swap)


def check(case, tries_every_batch):
    seconds = case.run()
    try:
        rework, sentence = case.check_report()
        assert "may exist" not in sentence
        case.check_buckets(rework)
        if tries_every_batch:
            case.check_every_batch(rework, sentence)
    except Exception:
        print(case.ran.args, case.limits, case.ran.stdout, case.ran.stderr, sep="\n")
        raise
    return sentence, seconds


save_catalog(SHELF)
sentences = [check(Case(size, step_count), True)[0] for size, step_count in [(4, 20), (5, 10), (7, 6)] * 40]
for words in ("The rework is", "No mixture", "with the kept weights", "Try a larger batch"):
    assert any(words in sentence for sentence in sentences), words

times = [check(Case(10, step_count), False)[1] for step_count in [50, 100, 1000, 9 * 10**12] * 50]
assert sum(seconds > 1 for seconds in times) <= len(times) // 10
