#!/usr/bin/env python3
"""Runs the built program on generated sheets, and audits what it prints against the spec's rules.

It shares no code with the program, and reads only the printed report, so it also covers reading the
sheet and writing the numbers.
"""
import os
import random
import re
import subprocess
from fractions import Fraction

NUMBER = r"([\d./]+)(?: \(about [\d.]+\))?"
PRICE = re.compile(rf"s(\d+) +{NUMBER} +{NUMBER}( \(nobody wants it.*\))?")
HEADING = re.compile(rf"c(\d+) spends {NUMBER} points?, at {NUMBER} usefulness per point\.")
PURCHASE = re.compile(rf"  {NUMBER} hours? of s(\d+), for {NUMBER} points?\.")
EXPLANATION = re.compile(rf"  No s(\d+): rated {NUMBER}, (.*)")
WORSE = re.compile(rf"it gives only {NUMBER} per point\. Its price would have to fall to {NUMBER}\.")


def run(hours, budgets, ratings):
    rows = [["charity", "budget", *(f"s{skill}" for skill in range(len(hours)))], ["hours", "", *hours]]
    rows += [[f"c{at}", budget, *ratings[at]] for at, budget in enumerate(budgets)]
    sheet = "".join(",".join(map(str, row)) + "\n" for row in rows)
    return subprocess.run(
        [os.environ["PROGRAM"]], input=sheet, text=True, stdout=subprocess.PIPE, check=True
    ).stdout


def audit_reason(reason, rating, price, best):
    if rating == 0:
        assert reason == "so it's of no use at any price."
    elif rating / price == best:
        assert reason == "it's just as good value, so a swap would gain nothing."
    else:
        value, break_even = map(Fraction, WORSE.fullmatch(reason).groups())
        assert value == rating / price and rating / break_even == best


def audit_charity(section, at, budget, ratings, prices):
    """Returns the hours that the charity receives, by skill."""
    heading, *lines = section.splitlines()
    best = max(rating / price for rating, price in zip(ratings, prices) if rating)
    assert list(map(Fraction, HEADING.fullmatch(heading).groups())) == [at, budget, best]
    received, explained = {}, []
    for line in lines:
        if found := PURCHASE.fullmatch(line):
            skill, amount = int(found[2]), Fraction(found[1])
            assert amount > 0 and Fraction(found[3]) == amount * prices[skill]
            assert ratings[skill] / prices[skill] == best
            received[skill] = amount
        else:
            skill, rating, reason = EXPLANATION.fullmatch(line).groups()
            skill = int(skill)
            assert Fraction(rating) == ratings[skill]
            audit_reason(reason, ratings[skill], prices[skill], best)
            explained.append(skill)
    assert len(lines) == len(prices) and sorted([*received, *explained]) == list(range(len(prices)))
    assert sum(amount * prices[skill] for skill, amount in received.items()) == budget
    return received


def audit(hours, budgets, ratings):
    """Returns the prices."""
    table, *sections = run(hours, budgets, ratings).split("\n\n")
    rows = [PRICE.fullmatch(line) for line in table.splitlines()[1:]]
    assert [(int(row[1]), Fraction(row[2])) for row in rows] == list(enumerate(hours))
    assert len(sections) == len(budgets)
    prices = [Fraction(row[3]) for row in rows]
    given = [0] * len(hours)
    for at, section in enumerate(sections):
        for skill, amount in audit_charity(section, at, budgets[at], ratings[at], prices).items():
            given[skill] += amount
    for skill, offered in enumerate(hours):
        is_wanted = any(row[skill] for row in ratings)
        assert given[skill] == (offered if is_wanted else 0)
        assert (prices[skill] > 0) == is_wanted == (rows[skill][4] is None)
    return prices


def generate(rng, charities, skills, top):
    def number(low):
        return Fraction(rng.randint(low, top), rng.choice([1, 1, 1, 2, 3]))

    ratings = [[number(0) for _ in range(skills)] for _ in range(charities)]
    for row in ratings:
        row[rng.randrange(skills)] = number(1)
    return [number(1) for _ in range(skills)], [number(1) for _ in range(charities)], ratings


def main():
    rng = random.Random(1)
    for _ in range(300):
        top = rng.choice([1, 2, 10, 10**30])
        hours, budgets, ratings = generate(rng, rng.randint(1, 7), rng.randint(1, 7), top)
        prices = audit(hours, budgets, ratings)
        who, factor = rng.randrange(len(budgets)), Fraction(rng.randint(1, 99), rng.randint(1, 99))
        ratings[who] = [rating * factor for rating in ratings[who]]
        assert audit(hours, budgets, ratings) == prices

    # Far more than a company would have: many charities, many skills, and then many ties.
    audit(*generate(rng, 1000, 20, 1000))
    audit(*generate(rng, 20, 100, 100))
    audit([7] * 20, [3] * 500, [list(range(20))] * 500)


if __name__ == "__main__":
    main()
