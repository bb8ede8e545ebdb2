#!/usr/bin/env python3
"""Runs the built command on a large made-up studio, and checks its report in exact fractions."""
import itertools
import random
import re
from decimal import Decimal
from fractions import Fraction

from helpers.buckets import LARGEST, check_bucket
from helpers.command import cells, run, save
from helpers.rounding import warnings

FLUXES = {"Li2O": "29.8814", "Na2O": "61.9789", "K2O": "94.196", "MgO": "40.3044", "CaO": "56.0774"}
OTHERS = {"B2O3": "69.6182", "Al2O3": "101.9613", "Fe2O3": "159.6882", "SiO2": "60.0843"}
OXIDES = FLUXES | OTHERS
LIMITS = {
    "K2O+Na2O": ("0.2", "0.35"),
    "CaO": ("0.3", "0.6"),
    "MgO": ("0", "0.3"),
    "B2O3": ("0", "0.3"),
    "Al2O3": ("0.3", "0.45"),
    "SiO2": ("2.5", "3.5"),
}
COARSE = 25  # With this step, a small recipe's batches can all be tried.
rng = random.Random(1)


def make_analysis():
    analysis = {oxide: rng.uniform(0.1, 10) for oxide in rng.sample(list(OXIDES), 4)}
    analysis |= {"CaO": rng.uniform(0.1, 15), "Al2O3": rng.uniform(0, 25), "SiO2": rng.uniform(20, 70)}
    # These may add up to 150, so they're halved to leave room for an LOI.
    return {oxide: Decimal(f"{percent:.2f}") / 2 for oxide, percent in analysis.items()}


def make_loi(analysis):
    """The totals vary, so a report would be wrong if an analysis were scaled to 100."""
    return rng.randint(95, 105) - sum(analysis.values())


def make_recipe(size):
    return {name: rng.randint(1, 40) for name in rng.sample(list(MATERIALS), size)}


MATERIALS = {f"M{number}": make_analysis() for number in range(2000)}
MOLES = {
    name: {oxide: Fraction(percent) / Fraction(OXIDES[oxide]) for oxide, percent in analysis.items()}
    for name, analysis in MATERIALS.items()
}
RECIPES = [make_recipe(size) for size in list(range(2, 14)) * 25 + [20, 30]]


def save_studio():
    save("oxides", [["oxide", "molecular weight", "flux"]]
         + [[name, weight, "yes" if name in FLUXES else "no"] for name, weight in OXIDES.items()])
    save("materials", [["material", *OXIDES, "LOI"]]
         + [[name, *map(analysis.get, OXIDES), make_loi(analysis)] for name, analysis in MATERIALS.items()])
    save("recipes", [["recipe", "material", "weight"]]
         + [[at, *line] for at, recipe in enumerate(RECIPES) for line in recipe.items()])
    save("limits", [["firing", "oxide", "min", "max"]]
         + [["hot", name, *ends] for name, ends in LIMITS.items()])


def formula(recipe):
    moles = dict.fromkeys(OXIDES, 0)
    for material, weight in recipe.items():
        for oxide, amount in MOLES[material].items():
            moles[oxide] += weight * amount
    flux = sum(moles[oxide] for oxide in FLUXES)
    return {oxide: amount / flux for oxide, amount in moles.items()}


def standings(recipe):
    unity, found = formula(recipe), []
    for name, (least, most) in LIMITS.items():
        value = sum(unity[oxide] for oxide in name.split("+"))
        found.append("low" if value < Fraction(least) else "high" if value > Fraction(most) else "ok")
    return found


def passes(recipe):
    return set(standings(recipe)) == {"ok"}


def check_range(recipe, material, shown):
    if shown == "none passes":
        assert not any(passes(recipe | {material: weight}) for weight in (0, 10, 100))
        return
    least, _, most = shown.split()
    # An end is shown to four digits, so the real one is within 0.2% of it.
    for end, beyond in ((least, Fraction("0.998")), (most, Fraction("1.002"))):
        weight = 10**12 if end == "more" else Fraction(end)
        assert passes(recipe | {material: weight})
        assert end in ("0", "more") or not passes(recipe | {material: weight * beyond})


def every_batch(recipe, step):
    for picked in itertools.combinations_with_replacement(recipe, int(100 / step)):
        yield {material: picked.count(material) for material in set(picked)}


def check_tile(recipe, tile, title, step):
    assert sum(tile.values()) == 100 and passes(tile)
    assert all(weight % step == 0 for weight in tile.values())
    _, direction, material = title.split(" ", 2)
    if direction not in ("more", "less"):
        return
    share = Fraction(100 * recipe[material], sum(recipe.values()))
    assert tile[material] > share if direction == "more" else tile[material] < share
    scale = (100 - tile[material]) / (sum(recipe.values()) - recipe[material])
    assert all(abs(tile[other] - recipe[other] * scale) < step for other in recipe if other != material)


def weight_off(recipe, column):
    total = sum(recipe.values())
    return sum(abs(Fraction(shown) - Fraction(100 * weight, total)) for shown, weight in zip(column, recipe.values()))


def tile_warnings(recipe, columns, titles, step):
    adjusted = [(column, title.split(" ", 2)[2]) for column, title in zip(columns[1:], titles[1:])]
    lines = []
    for at, column in enumerate(columns):
        # The first tile may be one of the adjustments, or else it's free to change anything that it must.
        changed = [name for other, name in adjusted if other == column][:1] if at == 0 else [adjusted[at - 1][1]]
        unchanged = recipe.keys() - changed if changed or passes(recipe) else ()
        lines += warnings(f"#{at + 1}", dict(zip(recipe, column)), recipe, 100, step, unchanged)
    return lines


def check_report(recipe, report, step):
    headline, unity, findings, ranges, tiles, caution = report.split("\n\n")
    assert headline.endswith("within the limits" if passes(recipe) else "outside the limits")
    shown = dict(re.findall(r"(\w+) (\d+\.\d+)", unity))
    exact = formula(recipe)
    for oxide, value in exact.items():
        assert abs(Fraction(shown.get(oxide, 0)) - value) <= Fraction("0.0005")
    assert [row[-1] for row in cells(findings)] == standings(recipe)
    for name, found, _, _ in cells(findings):
        assert abs(Fraction(found) - sum(exact[oxide] for oxide in name.split("+"))) < Fraction("0.001")
    for material, _, span in cells(ranges):
        check_range(recipe, material, span)
    assert "nothing about food safety" in caution

    if tiles.startswith("No ") and step == COARSE and len(recipe) <= 4:
        assert not any(map(passes, every_batch(recipe, step)))
    if tiles.startswith("No mixture"):
        assert all(row[-1] == "none passes" for row in cells(ranges))
        return
    if tiles.startswith(f"No batch of 100 in steps of {COARSE} passes"):
        return
    assert tiles.startswith("Batches of 100"), tiles
    names, *columns = zip(*cells(tiles)[1:1 + len(recipe)])
    lines = tiles.splitlines()[2 + len(recipe):]
    titles, notes = lines[:len(columns)], lines[len(columns):]
    assert notes == tile_warnings(recipe, columns, titles, step)
    for column, title in zip(columns, titles, strict=True):
        check_tile(recipe, dict(zip(names, map(Fraction, column))), title, step)
    assert weight_off(recipe, columns[0]) == min(weight_off(recipe, column) for column in columns)


def all_reports(*options):
    ran = run("hot", *options, timeout=None)
    assert ran.returncode == 1
    return re.split(r"\n\n-+\n\n", ran.stdout)


def check_run(step, *options):
    reports = all_reports(*options)
    for recipe, report in zip(RECIPES, reports, strict=True):
        try:
            check_report(recipe, report, step)
        except AssertionError:
            print(report)
            raise
    return reports


def tiles_in(report):
    rows = [row for row in cells(report.split("\n\n")[4]) if len(row) > 1]
    if not rows:
        return {}
    names, *columns = zip(*rows)
    return {title: dict(zip(names[1:], map(Fraction, weights))) for title, *weights in columns}


def check_buckets(plain_reports, size, step):
    given = []
    for plain, report in zip(plain_reports, all_reports("--bucket", size, "--bucket-step", step), strict=True):
        try:
            given += check_bucket(report, plain, tiles_in(plain), passes, size, step)
        except AssertionError:
            print(report)
            raise
    return set(given)


save_studio()
fine = check_run(Fraction("0.1"))
printed = "".join(fine + check_run(COARSE, "--step", str(COARSE)))
assert all(words in printed for words in ("No mixture", "No batch", ": more", ": less", ": rounding"))
assert check_buckets(fine, "2500", "10") == check_buckets(fine, "12", "0.25") == {True, False}
assert True in check_buckets(fine, *LARGEST)
