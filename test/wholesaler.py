#!/usr/bin/env python3
"""Runs the built program on a made-up wholesaler with 1.5 million order lines.

Each salon reorders, a little early or late, as its shelves run out. The script knows which salons
stopped or cut back, and checks that those are the ones that the program finds.
"""
import os
import random
import re
import subprocess
import time
from datetime import date, timedelta

SALONS = 4000
REPS = 20
FAMILIES = ["color", "bleach", "shampoo", "developer"]
HISTORY_DAYS = 3 * 365
PRICE = "6.50"
TODAY = date(2027, 1, 4)
LOYAL_STORIES = [
    "steady", "stocks up", "tops up", "switches", "returns", "orders little and often", "swaps",
    "gets a starter kit",
]
LAPSING_STORIES = ["stops", "returns everything", "comes back and stops"]
STORIES = LOYAL_STORIES + LAPSING_STORIES + ["keeps one shade"]

rng = random.Random(1)


def overdue(*arguments, today=TODAY):
    started = time.time()
    command = [os.environ["PROGRAM"], *arguments, "--today", str(today)]
    output = subprocess.run(command, check=True, stdout=subprocess.PIPE, text=True).stdout
    print(f"{arguments[0]}: {time.time() - started:.1f} s")
    return output


def write_csv(name, header, rows):
    with open(name, "w") as file:
        file.writelines(f"{row}\n" for row in [header, *rows])


def purchases(family, story):
    """Yields the days before today, the product, the quantity and the price of each line."""
    gap = rng.choice([14, 21, 28, 42])
    days_ago = HISTORY_DAYS - rng.randrange(gap)
    while days_ago >= 0:
        is_recent = days_ago < 150
        if is_recent and story in ("stops", "comes back and stops"):
            return
        if story == "comes back and stops" and 150 + 3 * gap < days_ago < 700:
            days_ago = 150 + 3 * gap
        if is_recent and story == "gets a starter kit":
            yield days_ago, f"{family}-new", 480, 0
            return
        if is_recent and story in ("stocks up", "tops up", "returns everything"):
            yield days_ago, f"{family}-box", 20, PRICE
            if story == "tops up":
                for week in range(1, rng.randint(3, 9)):
                    yield days_ago - 7 * week, f"{family}-dark", rng.randint(1, 2), PRICE
            if story == "returns everything":
                yield days_ago - 10, f"{family}-box", -20, PRICE
            return

        packs = rng.randint(10, 14)
        if is_recent and story == "switches":
            yield days_ago, f"{family}-new", packs * 2, PRICE
        elif is_recent and story == "keeps one shade":
            yield days_ago, f"{family}-dark", 1, PRICE
        elif is_recent and story == "orders little and often":
            packs = 4
            yield days_ago, f"{family}-light", packs, PRICE
        else:
            yield days_ago, f"{family}-light", packs // 2, PRICE
            yield days_ago, f"{family}-dark", packs - packs // 2, PRICE
        if story == "returns" and days_ago > 5 and rng.random() < 0.3:
            yield days_ago - 5, f"{family}-dark", -2, PRICE
            packs -= 2
        if story == "swaps" and days_ago > 5:
            yield days_ago - 5, f"{family}-dark", -packs, 0
            yield days_ago - 5, f"{family}-new", packs * 2, 0
        days_ago -= round(gap * packs / 12 * rng.uniform(0.85, 1.15))


def salon_codes(text):
    return re.findall(r"\bS\d+\b", text)


products = []
for family in FAMILIES:
    for kind, size in [("light", 60), ("dark", 60), ("box", 720)]:
        products.append(f"{family}-{kind},{family},{size},ml,{family}-new")
    products.append(f"{family}-new,new {family},30,ml,")
write_csv("products.csv", "sku,family,pack_size,unit,replaced_by", products)

stories = {f"S{number}": rng.choice(STORIES) for number in range(SALONS)}
salons = [f"{code},Salon,Rep {at % REPS}," for at, code in enumerate(stories)]
write_csv("salons.csv", "salon,name,rep,phone", salons)

lines = []
for code, story in stories.items():
    for family in FAMILIES:
        bought = purchases(family, story if family == "color" else "steady")
        for days_ago, sku, quantity, price in bought:
            day = TODAY - timedelta(days_ago)
            lines.append(f"{len(lines)},1,{day},{code},{sku},{quantity},{price}")

# Half of the salons that stopped have had a sample a month since.
for code in [code for code, story in stories.items() if story == "stops"][::2]:
    for days_ago in range(5, 150, 30):
        lines.append(f"{len(lines)},1,{TODAY - timedelta(days_ago)},{code},color-dark,1,0.00")
rng.shuffle(lines)
third = len(lines) // 3
header = "order,line,date,salon,sku,quantity,price"
write_csv("first.csv", header, lines[: 2 * third])
write_csv("second.csv", header, lines[third:])

overdue("products", "products.csv")
overdue("salons", "salons.csv")
overdue("orders", "first.csv")
imported = overdue("orders", "second.csv")
assert f"{len(lines) - 2 * third:,} new lines, {third:,} already known" in imported, imported

table = overdue("lapsed")
ranking = salon_codes(table)
lapsed = {code for code, story in stories.items() if story in LAPSING_STORIES}
cutting_back = {code for code, story in stories.items() if story == "keeps one shade"}
mistakes = {code: stories[code] for code in (lapsed | cutting_back) ^ set(ranking)}
assert not mistakes, mistakes
assert set(re.findall(r"\b(S\d+) .*\(cutting back\)", table)) == cutting_back

listed = salon_codes(overdue("calls"))
assert len(listed) == len(set(listed)) == REPS * 10
assert ranking[0] in listed
assert salon_codes(overdue("calls", today=TODAY + timedelta(4))) == listed

overdue("answer", ranking[0], "switched")
assert "answered" in overdue("show", ranking[0])
next_week = salon_codes(overdue("calls", today=TODAY + timedelta(7)))
assert ranking[0] not in next_week and len(next_week) == REPS * 10
print(f"{len(lines):,} lines, {len(lapsed):,} lapses, {len(cutting_back):,} cutbacks, no mistake")
