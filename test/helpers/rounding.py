"""Works out a report's warnings about rounding in exact fractions."""
from decimal import ROUND_HALF_UP, Context, Decimal
from fractions import Fraction


def shares_of(source, size):
    return {name: Fraction(weight) * size / sum(source.values()) for name, weight in source.items()}


def three_digits(share):
    rounded = Context(3, ROUND_HALF_UP).divide(Decimal(share.numerator), Decimal(share.denominator))
    return f"{rounded.normalize():f}"


def warnings(title, printed, source, size, step, unchanged=()):
    """`printed` has a column's cells. It wasn't meant to leave out any of those in `unchanged`."""
    lines = []
    for name, share in shares_of(source, size).items():
        weight = Fraction(printed[name])
        if share / 10 < abs(weight - share) < step or (weight == 0 < share and name in unchanged):
            lines.append(f"{title}: rounding gives {name} {printed[name]}, where its share is {three_digits(share)}.")
    return lines
