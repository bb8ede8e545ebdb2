"""Checks a bucket's section in exact fractions, for reference.py and reworks.py."""
import re
from fractions import Fraction

from rounding import shares_of, warnings

LARGEST = ("9223372036854.775807", "0.000001")


def scaled(tile, size, step):
    shares = shares_of(tile, size)
    weights = {name: share // step * step for name, share in shares.items()}
    by_loss = sorted(tile, key=lambda name: weights[name] - shares[name])
    for name in by_loss[:(size - sum(weights.values())) // step]:
        weights[name] += step
    return weights


def check_bucket(report, plain_report, tiles, passes, size, step):
    """`tiles` has each column's title and printed weights. Returns whether each got a bucket."""
    if not tiles:
        assert report == plain_report
        return []
    *before, section, caution = report.split("\n\n")
    assert "\n\n".join([*before, caution]) == plain_report

    heading, *lines = section.splitlines()
    assert heading == f"For a bucket of {size} in steps of {step}:"
    buckets = {title: scaled(tile, Fraction(size), Fraction(step)) for title, tile in tiles.items()}
    left_out = [title for title, bucket in buckets.items() if not passes(bucket)]
    row_count = 1 + len(next(iter(tiles.values())))
    table, notes = lines[:row_count], lines[row_count:]
    if left_out:
        assert notes.pop(0).startswith(f"{', '.join(left_out)}: no weights")

    names, *columns = zip(*(re.split(r"  +", line) for line in table), strict=True)
    expected_notes = []
    for (title, bucket), (shown_title, *shown) in zip(buckets.items(), columns, strict=True):
        assert shown_title == title and list(names[1:]) == list(bucket)
        if title in left_out:
            assert set(shown) == {"-"}
        else:
            assert list(map(Fraction, shown)) == list(bucket.values())
            assert {len(cell.partition(".")[2]) for cell in shown} == {len(step.partition(".")[2])}
            printed = dict(zip(bucket, shown))
            expected_notes += warnings(title, printed, tiles[title], Fraction(size), Fraction(step))
    assert notes == expected_notes
    return [title not in left_out for title in tiles]
