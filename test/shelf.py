#!/usr/bin/env python3
"""Offers a whole shelf of materials at a weight of 0, and checks that the report isn't held up."""
import random

from helpers.minerals import report, rework, save_studio

rng = random.Random(1)

save_studio(rng, 100, [40, 35, 15, 10])
assert "#1: the closest" in report("narrow")
assert ": reworked" in rework("narrow")

# No tile has over twelve weights to round, so each is settled, however many materials it leaves at 0.
save_studio(rng, 200, [40, 30, 20, 10])
bucket = ("--bucket", "2500", "--bucket-step", "10")
fluid, thin = report("fluid", *bucket), report("thin", *bucket)
assert "#80: " in fluid and "no weights" not in fluid
assert "wouldn't pass after rounding" in thin and "may exist" not in thin
