#!/usr/bin/env python3
# Runs the built program, $PROGRAM, on expressions near the default limit and far beyond it, and
# checks its answers with Python's own fractions.
import os
import subprocess
import sys
from collections import Counter
from fractions import Fraction
from itertools import combinations_with_replacement
from math import comb, factorial, prod

if hasattr(sys, "set_int_max_str_digits"):
    sys.set_int_max_str_digits(0)


def run(*arguments, seconds=120):
    command = [os.environ["PROGRAM"], *arguments]
    return subprocess.run(command, capture_output=True, text=True, timeout=seconds)


def reduced(text):
    assert str(Fraction(text)) == text, f"{text} isn't in lowest terms"
    return Fraction(text)


def odds(*arguments):
    """Returns each total's probability, after checking that they agree with each other."""
    result = run(*arguments)
    assert result.returncode == 0, result.stderr
    _, *rows, last = result.stdout.splitlines()
    chances = {int(total): reduced(chance) for total, chance in map(str.split, rows)}
    assert len(chances) == len(rows) and sum(chances.values()) == 1
    assert reduced(last.split()[1]) == sum(total * chance for total, chance in chances.items())
    return chances


def higher_equal_lower(expression):
    result = run(expression)
    assert result.returncode == 0, result.stderr
    higher, equal, lower, at_least, at_most = (
        reduced(row.split()[-1]) for row in result.stdout.splitlines()[1:]
    )
    assert (higher + equal + lower, at_least, at_most) == (1, higher + equal, lower + equal)
    return higher, equal, lower


def keep_by_listing(die, count, total_of):
    """Goes through every sorted hand of `count` dice."""
    chances = Counter()
    for hand in combinations_with_replacement(sorted(die), count):
        orders = factorial(count) // prod(map(factorial, Counter(hand).values()))
        chances[total_of(hand)] += orders * prod(die[value] for value in hand)
    return chances


coins = {2000 + twos: Fraction(comb(2000, twos), 2**2000) for twos in range(2001)}
assert odds("2000d2", "--max-states", "20000000") == coins

best = {face: Fraction(face**20000 - (face - 1) ** 20000, 6**20000) for face in range(1, 7)}
assert odds("20000d6kh1") == best

# This is a d4 that rerolls ones once and explodes once.
die = {1: Fraction(1, 16), 2: Fraction(5, 16), 3: Fraction(5, 16)}
die.update({value: Fraction(5, 64) for value in range(5, 9)})
assert odds("12d4ro1e1kh7") == keep_by_listing(die, 12, lambda hand: sum(hand[-7:]))
assert odds("12d4ro1e1kl5") == keep_by_listing(die, 12, lambda hand: sum(hand[:5]))

for expression in ["400d6", "30d100", "100d6kh95", "40d20kh35", "d6e1000"]:
    odds(expression)

# The default limit has to allow these three. Each takes about a hundredth of a second.
for expression in ["100d10e2cs8..10cf1", "20d10e2kh10cs8..10", "200d6cs5,6 vs 200d6cs5,6"]:
    assert run(expression, seconds=5).returncode == 0, expression

# A roll scores 2/10 on average, and a die has 1.11 rolls.
scores = odds("100d10e2cs8..10cf1")
assert sorted(scores) == list(range(-100, 301))
assert sum(score * chance for score, chance in scores.items()) == Fraction(222, 10)

# A die scores nothing only if it's below 8, and the ten that are kept score 3 at most.
scores = odds("20d10e2kh10cs8..10")
assert sorted(scores) == list(range(31)) and scores[0] == Fraction(7, 10) ** 20

tie = sum(Fraction(comb(200, hits) * 2 ** (200 - hits), 3**200) ** 2 for hits in range(201))
assert higher_equal_lower("200d6cs5,6 vs 200d6cs5,6") == ((1 - tie) / 2, tie, (1 - tie) / 2)

# These are about the largest of their kinds that the default limit allows.
assert odds("d4999990cs1") == {0: Fraction(4999989, 4999990), 1: Fraction(1, 4999990)}
assert odds("d4999990cs2+") == {0: Fraction(1, 4999990), 1: Fraction(4999989, 4999990)}
assert odds("300d6kh160cs6")[7] == Fraction(comb(300, 7) * 5**293, 6**300)
assert higher_equal_lower("d2230 vs d2230")[1] == Fraction(1, 2230)

# These have short numbers, however many rolls they take.
assert odds("4999998d1") == {4999998: 1}
assert odds("d1e1666665") == {1666666: 1}
assert odds("2000d1 + 100d20") == odds("2000 + 100d20")
assert odds("10000d20rr1..18kh10") == odds("10000d2kh10 + 180")

# This is the largest single die that the default limit allows.
lines = run("d1666666").stdout.splitlines()
assert lines[1:-1] == [f"{face:7}  1/1666666" for face in range(1, 1666667)]

many_terms = "+".join(["d1000"] * 20000)
many_faces = "d1000000000000rr" + ",".join(map(str, range(30000, 0, -2)))
odd, even = (",".join(map(str, range(first, 20000, 2))) for first in [1, 2])
many_scores = f"d1000000000000cs{odd}cf{even}"
many_open_ends = f"d{2**63 - 1}rr" + ",".join(f"{face}+" for face in range(15000, 1, -1))
too_large = ["d1666667", "1000000d1000000", "d2e400000", "400d6 vs 400d6", "d2e400000cs2"]
for expression in too_large + [many_terms, many_faces, many_scores, many_open_ends]:
    result = run(expression, seconds=10)
    assert (result.returncode, result.stdout) == (1, ""), expression[:40]
    assert "states, and the limit is 5,000,000" in result.stderr
