#!/usr/bin/env python3
# Compares the built program, $PROGRAM, with a model on sums and comparisons of pools that are too
# large for src/model.tests: up to 20 dice of up to 20 sides. The model rolls one die at a time, and
# holds on to the best hand so far.
import operator
import os
import random
import subprocess
from collections import Counter
from fractions import Fraction
from math import comb, lcm

MAX_HANDS = 500
SCORES = {"cs": 1, "cd": 2, "cf": -1}
rng = random.Random(1)
spelling_rng = random.Random(2)


def die_weights(sides, reroll, faces, explosions, worth):
    """Returns the chance of each pair of a value and what its rolls are worth, scaled to a whole
    number since those multiply faster."""

    def exploded(face, left):
        if face < sides or left == 0:
            return {(face, worth(face)): Fraction(1)}
        chances = Counter()
        for extra in range(1, sides + 1):
            for (value, points), chance in exploded(extra, left - 1).items():
                chances[face + value, worth(face) + points] += chance / sides
        return chances

    every_face = range(1, sides + 1)
    second_rolls = [face for face in every_face if reroll == "ro" or face not in faces]
    chances = Counter()
    for first in every_face:
        settled = second_rolls if first in faces else [first]
        for face in settled:
            for value, chance in exploded(face, explosions).items():
                chances[value] += chance / sides / len(settled)
    scale = lcm(*(chance.denominator for chance in chances.values()))
    return {value: int(chance * scale) for value, chance in chances.items()}


def combine(left, right, join):
    weights = Counter()
    for a, weight_of_a in left.items():
        for b, weight_of_b in right.items():
            weights[join(a, b)] += weight_of_a * weight_of_b
    return weights


def pool_weights(die, count, keep, kept):
    def total_of(hand):
        return sum(points for _, points in hand)

    def add_die(hand, rolled):
        if keep is None:
            return ((None, total_of(hand + (rolled,))),)
        return tuple(sorted(hand + (rolled,), reverse=keep == "kh")[:kept])

    hands = {(): 1}
    for _ in range(count):
        hands = combine(hands, die, add_die)
    return combine(hands, {0: 1}, lambda hand, _: total_of(hand))


def list_text(ranges, sides):
    """Writes ranges of faces. Those that run to the top face may be replaced by "and up"."""
    faces = {face for low, high in ranges for face in range(low, high + 1)}
    items, open_from = [], sides + 1
    for low, high in ranges:
        if low >= open_from:
            continue
        if faces.issuperset(range(low, sides + 1)) and spelling_rng.random() < 0.5:
            items.append(f"{low}+")
            open_from = low
        else:
            items.append(f"{low}..{high}" if high > low else f"{low}")
    return ",".join(items)


def random_pool(may_score):
    """Returns a pool's text, and the weight of each of its totals."""
    count, sides = rng.randint(1, 20), rng.choice([1, 2, 3, 4, 5, 6, 6, 7, 8, 10, 12, 20])
    reroll, keep = rng.choice([None, "ro", "rr"]), rng.choice([None, "kh", "kl"])
    explosions = rng.choice([0, 0, 0, 1, 2, 4])

    faces, listed = set(), []
    for _ in range(3 if reroll else 0):
        low = rng.randint(1, sides)
        high = min(low + rng.randint(0, 3), sides)
        more = faces | set(range(low, high + 1))
        if reroll == "ro" or len(more) < sides:
            faces = more
            listed.append((low, high))

    counting = rng.sample(sorted(SCORES), rng.randint(0, 3)) if may_score else []
    counted = {face: rng.choice(counting + [None]) for face in range(1, sides + 1) if counting}

    def worth(face):
        return SCORES.get(counted[face], 0) if any(counted.values()) else face

    die = die_weights(sides, reroll, faces, explosions, worth)
    kept = rng.randint(1, count)
    while comb(len(die) + kept - 1, kept) > MAX_HANDS:
        kept -= 1

    rules = [
        reroll + list_text(listed, sides) if listed else "",
        f"e{explosions}" if explosions else "",
        f"{keep}{kept}" if keep else "",
    ]
    for rule in counting:
        if rule in counted.values():
            singles = [(face, face) for face in counted if counted[face] == rule]
            rules.append(rule + list_text(singles, sides))
    rng.shuffle(rules)
    return f"{count}d{sides}" + "".join(rules), pool_weights(die, count, keep, kept)


def random_expression(max_bonus, max_pools, may_score):
    """Returns an expression's text, and the weight of each of its totals."""
    bonus = rng.randint(-max_bonus, max_bonus)
    expression, weights = f"{bonus}", {bonus: 1}
    for _ in range(rng.randint(1, max_pools)):
        text, pool = random_pool(may_score)
        sign = rng.choice([1, -1])
        expression += (" + " if sign > 0 else " - ") + text
        weights = combine(weights, pool, lambda total, value: total + sign * value)
    return expression, weights


def printed_lines(expression):
    command = [os.environ["PROGRAM"], expression, "--max-states", "50000000"]
    return subprocess.check_output(command, text=True, timeout=120).splitlines()


for may_score in [False] * 100 + [True] * 100:
    expression, weights = random_expression(50, 4, may_score)
    whole = sum(weights.values())
    expected = {total: Fraction(weight, whole) for total, weight in weights.items()}

    _, *rows, last = printed_lines(expression)
    wanted = [[f"{total}", f"{chance}"] for total, chance in sorted(expected.items())]
    assert [row.split() for row in rows] == wanted, expression
    average = sum(total * chance for total, chance in expected.items())
    assert last.split()[1] == f"{average}", expression

OUTCOMES = {
    "higher": operator.gt,
    "equal": operator.eq,
    "lower": operator.lt,
    "at least": operator.ge,
    "at most": operator.le,
}

for _ in range(60):
    first, first_weights = random_expression(3, 2, True)
    second, second_weights = random_expression(3, 2, True)
    wanted = ["outcome   probability"]
    for name, holds in OUTCOMES.items():
        weights = combine(first_weights, second_weights, holds)
        wanted.append(f"{name:10}{Fraction(weights[True], sum(weights.values()))}")
    assert printed_lines(f"{first} vs {second}") == wanted, f"{first} vs {second}"
