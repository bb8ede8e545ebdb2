"""Checks a bucket's section in exact fractions."""
import itertools
from fractions import Fraction

from .command import cells
from .rounding import shares_of, warnings

LARGEST = ("9223372036854.775807", "0.000001")


def scaled(tile, size, step):
    shares = shares_of(tile, size)
    weights = {name: share // step * step for name, share in shares.items()}
    by_loss = sorted(tile, key=lambda name: weights[name] - shares[name])
    for name in by_loss[:(size - sum(weights.values())) // step]:
        weights[name] += step
    return weights


def to_round(tile, size, step):
    return [name for name, share in shares_of(tile, size).items() if share % step]


def roundings(tile, size, step):
    """Yields every bucket that adds up, with each weight less than a step from its share."""
    down = {name: share // step * step for name, share in shares_of(tile, size).items()}
    for raised in itertools.combinations(to_round(tile, size, step), (size - sum(down.values())) // step):
        yield down | {name: down[name] + step for name in raised}


def check_weights(tile, bucket, passes, size, step):
    assert sum(bucket.values()) == size and passes(bucket)
    for name, share in shares_of(tile, size).items():
        assert bucket[name] % step == 0 and abs(bucket[name] - share) < step
    plain = scaled(tile, size, step)
    assert bucket == plain or not passes(plain)


def check_bucket(report, plain_report, tiles, passes, size, step):
    """`tiles` has each column's title and printed weights. Returns whether each got a bucket."""
    if not tiles:
        assert report == plain_report
        return []
    *before, section, caution = report.split("\n\n")
    assert "\n\n".join([*before, caution]) == plain_report

    heading, *lines = section.splitlines()
    assert heading == f"For a bucket of {size} in steps of {step}:"
    places, size, step = len(step.partition(".")[2]), Fraction(size), Fraction(step)
    row_count = 1 + len(next(iter(tiles.values())))
    names, *columns = zip(*cells(section)[:row_count], strict=True)
    left_out, expected_notes = [], []
    for (title, tile), (shown_title, *shown) in zip(tiles.items(), columns, strict=True):
        assert shown_title == title and list(names[1:]) == list(tile)
        if set(shown) == {"-"}:
            left_out.append(title)
            assert not any(map(passes, roundings(tile, size, step)))
        else:
            check_weights(tile, dict(zip(tile, map(Fraction, shown))), passes, size, step)
            assert {len(cell.partition(".")[2]) for cell in shown} == {places}
            expected_notes += warnings(title, dict(zip(tile, shown)), tile, size, step)

    notes = lines[row_count:]
    if left_out:
        assert notes.pop(0).startswith(f"{', '.join(left_out)}: no weights, since they wouldn't pass")
    assert notes == expected_notes
    return [title not in left_out for title in tiles]
