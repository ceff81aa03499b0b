#!/usr/bin/env python3
"""Runs the built program on generated sheets, and audits what it prints against the spec's rules.

It shares no code with the program, and reads only the printed report and bookings, so it also covers
reading the sheet and writing the numbers.
"""
import itertools
import math
import os
import random
import re
import subprocess
from collections import Counter
from fractions import Fraction

NUMBER = r"([\d./]+(?: \(about [\d.]+\))?)"
DECIMAL = re.compile(r"(0|[1-9]\d*)(\.\d*[1-9])?")
FRACTION = re.compile(r"([1-9]\d*)/([1-9]\d*) \(about ((?:0|[1-9]\d*)\.(\d\d+))\)")
PRICE = re.compile(rf"s(\d+) +{NUMBER} +{NUMBER}( \(nobody wants it.*\))?")
HEADING = re.compile(rf"c(\d+) spends {NUMBER} (points?), at {NUMBER} usefulness per point\.")
PURCHASE = re.compile(rf"  {NUMBER} (hours?) of s(\d+), for {NUMBER} (points?)\.")
EXPLANATION = re.compile(rf"  No s(\d+): rated {NUMBER}, (.*)")
WORSE = re.compile(rf"it gives only {NUMBER} per point\. Its price would have to fall to {NUMBER}\.")
BLOCK = re.compile(rf"s(\d+), in (\d+) (slots?) of {NUMBER} (hours?):")
BOOKING = re.compile(rf"  c(\d+): {NUMBER} (hours?), for a share of {NUMBER}\.")
TOTAL = re.compile(rf"c(\d+) books {NUMBER} (hours?), for {NUMBER} (points?): (.*) its budget\.")


def decimal_places(number):
    """Returns how many places the number needs, or None if its decimals never end."""
    rest, places = number.denominator, 0
    while (shared := math.gcd(rest, 10)) > 1:
        rest, places = rest // shared, places + 1
    return places if rest == 1 else None


def read(printed):
    """Returns a printed number's value, and checks its form and any rounded value beside it."""
    if DECIMAL.fullmatch(printed):
        return Fraction(printed)
    above, below, rounded, places = FRACTION.fullmatch(printed).groups()
    number = Fraction(int(above), int(below))
    assert number.denominator == int(below), f"{printed} isn't in lowest terms"
    assert decimal_places(number) is None, f"{printed} should be a decimal"
    assert abs(Fraction(rounded) - number) * 10 ** len(places) < Fraction(1, 2), printed
    assert len(rounded.replace(".", "").lstrip("0")) >= 3, f"{printed} has too few digits"
    return number


def read_with_unit(printed, unit):
    number = read(printed)
    assert unit.endswith("s") == (number != 1)
    return number


def spell(rng, number):
    """Writes a number in any of the ways that a sheet may have it, such as 7.5, 07.50 or 30/4."""
    number, places = Fraction(number), decimal_places(Fraction(number))
    if places is None or rng.random() < 0.2:
        factor = rng.choice([1, 1, 2, 30])
        return f"{number.numerator * factor}/{number.denominator * factor}"
    places += rng.choice([0, 0, 0, 2])
    digits = str(number * 10**places).zfill(places + rng.choice([0, 1, 1, 2]))
    return f"{digits[:-places]}.{digits[-places:]}" if places else digits


def run(rng, hours, budgets, ratings, *options):
    def cells(numbers):
        return [spell(rng, number) for number in numbers]

    rows = [["charity", "budget", *(f"s{skill}" for skill in range(len(hours)))]]
    rows += [["hours", "", *cells(hours)]]
    rows += [[f"c{at}", *cells([budget, *ratings[at]])] for at, budget in enumerate(budgets)]
    sheet = "".join(",".join(row) + "\n" for row in rows)
    return subprocess.run(
        [os.environ["PROGRAM"], *options], input=sheet, text=True, capture_output=True, check=True
    )


def audit_reason(reason, rating, price, best):
    if rating == 0:
        assert reason == "so it's of no use at any price."
    elif rating / price == best:
        assert reason == "it's just as good value, so a swap would gain nothing."
    else:
        value, break_even = map(read, WORSE.fullmatch(reason).groups())
        assert value == rating / price < best and rating / break_even == best


def audit_charity(section, at, budget, ratings, prices):
    """Returns the hours that the charity receives, by skill."""
    heading, *lines = section.splitlines()
    best = max(rating / price for rating, price in zip(ratings, prices) if rating)
    name, spent, unit, value = HEADING.fullmatch(heading).groups()
    assert (int(name), read_with_unit(spent, unit), read(value)) == (at, budget, best)
    received, explained = {}, []
    for line in lines:
        if found := PURCHASE.fullmatch(line):
            skill, amount = int(found[3]), read_with_unit(found[1], found[2])
            assert amount > 0 and read_with_unit(found[4], found[5]) == amount * prices[skill]
            assert not explained, "purchases come first"
            assert ratings[skill] / prices[skill] == best
            received[skill] = amount
        else:
            skill, rating, reason = EXPLANATION.fullmatch(line).groups()
            skill = int(skill)
            assert read(rating) == ratings[skill]
            audit_reason(reason, ratings[skill], prices[skill], best)
            explained.append(skill)
    assert len(lines) == len(prices) and sorted([*received, *explained]) == list(range(len(prices)))
    assert list(received) == sorted(received) and explained == sorted(explained)
    assert sum(amount * prices[skill] for skill, amount in received.items()) == budget
    return received


def audit(rng, hours, budgets, ratings):
    """Returns the prices."""
    report = run(rng, hours, budgets, ratings).stdout

    # Even in a tie, another run gives the same hours, however the numbers are spelled.
    assert run(rng, hours, budgets, ratings).stdout == report
    table, *sections = report.split("\n\n")
    rows = [PRICE.fullmatch(line) for line in table.splitlines()[1:]]
    assert [(int(row[1]), read(row[2])) for row in rows] == list(enumerate(hours))
    assert len(sections) == len(budgets)
    prices = [read(row[3]) for row in rows]
    given = [0] * len(hours)
    for at, section in enumerate(sections):
        for skill, amount in audit_charity(section, at, budgets[at], ratings[at], prices).items():
            given[skill] += amount
    for skill, offered in enumerate(hours):
        is_wanted = any(row[skill] for row in ratings)
        assert given[skill] == (offered if is_wanted else 0)
        assert (prices[skill] > 0) == is_wanted == (rows[skill][4] is None)
    return prices


def keeps_rules(slots, shares):
    """Both are by charity and skill, and are counted in slots."""
    by_charity, by_skill = Counter(), Counter()
    for (charity, skill), share in shares.items():
        change = slots[charity, skill] - share
        if abs(change) >= 1:
            return False
        by_charity[charity] += change
        by_skill[skill] += change
    return not any(by_skill.values()) and all(abs(change) < 1 for change in by_charity.values())


def served(slots):
    """Returns how many charities book something."""
    return len({charity for (charity, _), count in slots.items() if count})


def preferred_slots(shares, is_for_everyone):
    """Tries every way of rounding, in the order of preference."""
    cells = sorted(shares, key=lambda cell: (-(shares[cell] % 1), cell))
    ways = [sorted({math.ceil(shares[cell]), math.floor(shares[cell])})[::-1] for cell in cells]
    total = int(sum(shares.values()))
    tries = (dict(zip(cells, counts)) for counts in itertools.product(*ways) if sum(counts) == total)
    allowed = (slots for slots in tries if keeps_rules(slots, shares))
    return max(allowed, key=served) if is_for_everyone else next(allowed)


def read_blocks(blocks, hours, prices, shares, slot):
    """Returns the slots that are booked, and a CSV row for each booking above 0."""
    slots, rows = {}, {}
    assert len(blocks) == len(hours)
    for skill, block in enumerate(blocks):
        if not prices[skill]:
            assert block == f"s{skill}: nobody wants it."
            continue
        heading, *lines = block.split("\n")
        found = BLOCK.fullmatch(heading)
        assert int(found[1]) == skill and read_with_unit(found[4], found[5]) == slot
        assert read_with_unit(found[2], found[3]) * slot == hours[skill]
        for line, cell in zip(lines, sorted(cell for cell in shares if cell[1] == skill), strict=True):
            found = BOOKING.fullmatch(line)
            assert int(found[1]) == cell[0] and read(found[4]) == shares[cell] * slot
            slots[cell] = read_with_unit(found[2], found[3]) / slot
            assert slots[cell].denominator == 1
            if slots[cell]:
                rows[cell] = f"c{cell[0]},s{skill},{slots[cell]},{found[2].split()[0]}\n"
    return slots, [rows[cell] for cell in sorted(rows)]


def audit_bookings(rng, counts, budgets, ratings, slot, *options):
    """Each skill has that count of slots on offer. Returns the slots that are booked."""
    hours = [count * slot for count in counts]
    table, *sections = run(rng, hours, budgets, ratings).stdout.split("\n\n")
    prices = [read(PRICE.fullmatch(line)[3]) for line in table.splitlines()[1:]]
    shares = {
        (at, int(found[3])): read(found[1]) / slot
        for at, section in enumerate(sections)
        for found in PURCHASE.finditer(section)
    }
    printed = run(rng, hours, budgets, ratings, *options, "--book", spell(rng, slot))
    *blocks, totals = printed.stdout.split("\n\n")
    slots, rows = read_blocks(blocks, hours, prices, shares, slot)
    assert keeps_rules(slots, shares)
    assert len(shares) > 14 or slots == preferred_slots(shares, "--everyone" in options)
    for line, (at, budget) in zip(totals.splitlines(), enumerate(budgets), strict=True):
        booked = [slots.get((at, skill), 0) * slot for skill in range(len(hours))]
        points = sum(amount * price for amount, price in zip(booked, prices))
        found = TOTAL.fullmatch(line)
        assert int(found[1]) == at and read_with_unit(found[2], found[3]) == sum(booked)
        assert read_with_unit(found[4], found[5]) == points
        difference, _, side = found[6].rpartition(" ")
        assert side == ("under" if points < budget else "over" if points > budget else "exactly")
        assert read(difference) == abs(points - budget) if points != budget else not difference
    csv = run(rng, hours, budgets, ratings, "--csv", "--book", spell(rng, slot), *options)
    assert csv.stdout == "charity,skill,slots,hours\n" + "".join(rows)
    left_out = sorted(set(range(len(budgets))) - {at for (at, _), count in slots.items() if count})
    warnings = "".join(f"volunteer-market: no slot is left for c{at}\n" for at in left_out)
    assert printed.stderr == csv.stderr == (warnings if "--everyone" in options else "")
    return slots


def audit_everyone(rng, *market):
    """Returns how many charities book something without --everyone, and how many with it."""
    plain, slots = audit_bookings(rng, *market), audit_bookings(rng, *market, "--everyone")
    assert served(slots) > served(plain) or slots == plain
    return served(plain), served(slots)


def generate(rng, charities, skills, top, denominators=(1, 1, 1, 2, 3)):
    def number(low):
        return Fraction(rng.randint(low, top), rng.choice(denominators))

    ratings = [[number(0) for _ in range(skills)] for _ in range(charities)]
    for row in ratings:
        row[rng.randrange(skills)] = number(1)
    return [number(1) for _ in range(skills)], [number(1) for _ in range(charities)], ratings


def check_small_reports(rng):
    """Audits each market again with one charity's ratings scaled, which must change no price."""
    for _ in range(450):
        top = rng.choice([1, 2, 10, 10**30])
        denominators = rng.choice([(1, 1, 1, 2, 3), (1, 1, 1, 2, 3), (1, 7, 8, 10, 125, 10**9)])
        hours, budgets, ratings = generate(rng, rng.randint(1, 7), rng.randint(1, 7), top, denominators)
        prices = audit(rng, hours, budgets, ratings)
        who, factor = rng.randrange(len(budgets)), Fraction(rng.randint(1, 99), rng.randint(1, 99))
        ratings[who] = [rating * factor for rating in ratings[who]]
        assert audit(rng, hours, budgets, ratings) == prices


def check_large_reports(rng):
    """Far more than a company would have: many charities, many skills, and then many ties."""
    audit(rng, *generate(rng, 1000, 20, 1000))
    audit(rng, *generate(rng, 20, 100, 100))
    audit(rng, [7] * 20, [3] * 500, [list(range(20))] * 500)


def check_small_bookings(rng):
    for _ in range(400):
        _, budgets, ratings = generate(rng, rng.randint(1, 7), rng.randint(1, 7), rng.choice([1, 2, 10]))
        most = rng.choice([2, 10, 10**30])
        slot = Fraction(rng.choice([1, 2, 7]), rng.choice([1, 1, 3, 4, 10**30]))
        audit_bookings(rng, [rng.randint(1, most) for _ in ratings[0]], budgets, ratings, slot)


def check_large_bookings(rng):
    """The size that bookings have to be quick at, with a tiny slot, and then with many ties."""
    _, budgets, ratings = generate(rng, 1000, 30, 1000, [1])
    counts = [rng.randint(1, 1000) * 10**30 for _ in range(30)]
    audit_bookings(rng, counts, budgets, ratings, Fraction(1, 10**30))
    audit_bookings(rng, [17] * 30, [3] * 1000, [[1] * 30] * 1000, Fraction(2))


def check_everyone_in_small_markets(rng):
    """Uneven budgets and few slots, so that --everyone often helps, and often can't help them all."""
    seen = Counter()
    for _ in range(300):
        _, budgets, ratings = generate(rng, rng.randint(4, 9), rng.randint(1, 4), rng.choice([1, 2, 10]))
        budgets = [rng.randint(1, rng.choice([10, 100])) for _ in budgets]
        counts = [rng.randint(1, 8) for _ in ratings[0]]
        before, after = audit_everyone(rng, counts, budgets, ratings, Fraction(4, rng.choice([1, 3])))
        seen[after > before, after == len(budgets)] += 1
    assert len(seen) == 4 and min(seen.values()) >= 10, seen


def check_everyone_in_large_markets(rng):
    # 500 shares of 0.1 slots need every one of 500 shares of 1.9 to be rounded down.
    wants = [at // 2 % 30 for at in range(1000)]
    ratings = [[int(skill == wanted) for skill in range(30)] for wanted in wants]
    counts = [wants.count(skill) for skill in range(30)]
    assert audit_everyone(rng, counts, [19, 1] * 500, ratings, Fraction(2)) == (500, 1000)

    # With only 30 slots, 970 warnings have to be written.
    assert audit_everyone(rng, [1] * 30, [19, 1] * 500, ratings, Fraction(2)) == (30, 30)


def main():
    rng = random.Random(1)
    check_small_reports(rng)
    check_large_reports(rng)
    check_small_bookings(rng)
    check_large_bookings(rng)
    check_everyone_in_small_markets(rng)
    check_everyone_in_large_markets(rng)


if __name__ == "__main__":
    main()
