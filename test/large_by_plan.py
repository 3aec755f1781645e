#!/usr/bin/env python3
# Runs the built program with --by-plan on 2,000 apartments in 20 plans, and compares the saved
# files with the planted pattern. Each plan has just one apartment on a floor. Then it fixes a premium
# that some plans disagree with, which should leave the other plans as they were.
import csv
import os
import random
import subprocess

rng = random.Random(1)
floors = range(1, 101)


def random_bands(height):
    lows = range(1, 101, height)
    premiums = [0]
    for _ in lows[1:]:
        premiums.append(premiums[-1] + rng.randrange(1, 20) * 500)
    return [(low, min(low + height - 1, 100), premium) for low, premium in zip(lows, premiums)]


bases = {f"P{n:02}": rng.randrange(400, 1500) * 1000 for n in range(20)}
bands = {"": random_bands(10)}
bands |= {plan: random_bands(rng.randrange(7, 30)) for plan in bases if rng.random() < 0.5}
features = {}
for name in ["corner", "deck", "park", "sea"]:
    shared = rng.randrange(5, 60) * 1000
    own = {plan: rng.choice([0, -4000, shared + 9000]) for plan in bases if rng.random() < 0.2}
    features[name] = {"": shared} | own

apartments, odd_units = [], []
for floor in floors:
    for plan, base in bases.items():
        unit, has = f"{floor}-{plan}", [name for name in features if rng.random() < 0.3]
        its_bands = bands.get(plan, bands[""])
        [price] = [base + premium for low, high, premium in its_bands if low <= floor <= high]
        price += sum(features[name].get(plan, features[name][""]) for name in has)

        # An odd price at the end of a band could as well be a band itself, or move the boundary.
        is_inside = any(low < floor < high for low, high, _ in its_bands)
        if is_inside and rng.random() < 0.03:
            odd_units.append(unit)
            price = rng.choice([price * 10, price + 77_777])
        apartments.append([unit, floor, plan, "; ".join(has), price])

with open("list.csv", "w", newline="") as file:
    csv.writer(file).writerows([["unit", "floor", "plan", "features", "price"]] + apartments)

# This takes a second or two. The limit leaves room for a slow, busy machine.
command = [os.environ["PROGRAM"], "list.csv", "--by-plan", "--out", "out"]
subprocess.run(command, check=True, stdout=subprocess.DEVNULL, timeout=30)


def rows(name):
    with open(f"out/{name}.csv", newline="") as file:
        return list(csv.reader(file))[1:]


def check(name, expected):
    assert rows(name) == [[str(cell) for cell in row] for row in expected], name


check("base_prices", bases.items())
check("floor_bands", [(*band, plan) for plan in bands for band in bands[plan]])
check("feature_premiums", [(n, features[n][plan], plan) for n in features for plan in features[n]])
check("overrides", [(row[0], row[4], "exception") for row in apartments if row[0] in odd_units])


def plan_of(unit):
    return unit.split("-")[1]


def rows_apart_from(plans):
    return (
        [row for row in rows("base_prices") if row[0] not in plans],
        [row for row in rows("floor_bands") if row[3] not in plans],
        [row for row in rows("overrides") if plan_of(row[0]) not in plans],
    )


def cost(plan):
    """What NOTES.md counts for the plan's own bands, and its prices that aren't a planted slip."""
    steps = [int(row[2]) for row in rows("floor_bands") if row[3] == plan]
    missed = [row for row in rows("overrides") if plan_of(row[0]) == plan and row[0] not in odd_units]
    changes = sum(20 if upper > lower else 35 for lower, upper in zip(steps, steps[1:]))
    return 35 * bool(steps) + changes + 30 * len(missed)


# These plans may get other bands, but only if that's no worse than an exception for each sea view.
sea = features["sea"][""]
limits = {
    plan: cost(plan) + 30 * sum(row[2] == plan and "sea" in row[3] for row in apartments)
    for plan in features["sea"] if plan
}
before = rows_apart_from(limits)

command += ["--replace", "--premium", f"sea={sea}"]
subprocess.run(command, check=True, stdout=subprocess.DEVNULL, timeout=30)

features["sea"] = {"": sea}
check("feature_premiums", [(n, features[n][plan], plan) for n in features for plan in features[n]])
assert rows_apart_from(limits) == before
assert limits and all(cost(plan) <= limit for plan, limit in limits.items())
