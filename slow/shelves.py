#!/usr/bin/env python3
"""Does what test/shelf.py does, for shelves of many sizes and limits of any width.

Run it as PROGRAM=$PWD/tmp/glaze slow/shelves.py. It takes a minute or two.
"""
import os
import random
import sys
import tempfile
from pathlib import Path

sys.path.insert(0, str(Path(__file__).resolve().parent.parent / "test"))
from helpers.minerals import report, rework, save_studio

rng = random.Random(1)

with tempfile.TemporaryDirectory() as folder:
    os.chdir(folder)
    for size in (10, 20, 40, 80, 200):
        save_studio(rng, size, [rng.randint(30, 50), rng.randint(20, 40), rng.randint(10, 25), rng.randint(5, 15)])
        assert "#1: the closest" in report("usual")
        assert "#1: the closest" in report("narrow")
        assert "outside the limits" in report("exact")
        assert ": reworked" in rework("usual")
        assert ": reworked" in rework("narrow")
        assert "without Feldspar 0" in rework("exact")
