#!/usr/bin/env python3
# Measures how often the search misses a pattern, and prints the figures in README.md. It builds
# lists from known tables, and counts a miss where the saved ones are less simple, by NOTES.md.
# It takes about five minutes: PROGRAM=tmp/main slow/measure_search.py
import csv
import os
import random
import subprocess
import tempfile
import time
from multiprocessing import Pool

LISTS = 100

# Apartments, floors, features, odd prices and plans. Then how many plans have their own bands.
SHARED = [
    (24, 6, 10, 3, 2), (24, 20, 11, 0, 2), (24, 6, 14, 3, 2), (24, 6, 14, 6, 2), (33, 20, 14, 3, 3),
    (33, 20, 14, 7, 3), (40, 10, 14, 8, 2), (40, 10, 20, 4, 2), (40, 10, 20, 8, 2),
    (60, 15, 20, 6, 3), (60, 15, 20, 15, 3), (60, 15, 30, 6, 3), (100, 25, 30, 10, 4),
    (100, 25, 40, 15, 4), (240, 30, 20, 24, 6), (240, 30, 20, 96, 6),
]
BY_PLAN = [(60, 20, 12, 0, 3, 2), (60, 20, 16, 0, 3, 2), (60, 20, 20, 0, 3, 2)]


def random_bands(rng, floors):
    """Each floor's premium, in up to four bands."""
    rises = {floor: rng.randrange(5, 25) * 1000 for floor in rng.sample(range(2, floors + 1), 3)}
    return [sum(rise for low, rise in rises.items() if low <= floor) for floor in range(floors + 1)]


def make_list(seed, size, floors, features, odd, plans, with_own_bands=0):
    """Returns the rows, and what the tables that they came from count."""
    rng = random.Random(seed)
    stacks = max(plans, -(-size // floors))
    places = rng.sample([(floor, s) for floor in range(1, floors + 1) for s in range(stacks)], size)
    bases = [rng.randrange(400, 1000) * 1000 for _ in range(plans)]
    bands = [random_bands(rng, floors) for _ in range(1 + with_own_bands)]
    premiums = {f"f{n}": rng.randrange(5, 61) * 1000 for n in range(features)}

    rows, used_features, used_bands = [], set(), set()
    for unit, (floor, stack) in enumerate(places):
        plan = stack % plans
        band_set = plan if plan <= with_own_bands else 0
        has = [name for name in premiums if rng.random() < 0.35]
        price = bases[plan] + bands[band_set][floor] + sum(premiums[name] for name in has)
        if unit < odd:
            price += rng.choice([-1000, 1000]) * rng.randrange(1, 40)
        rows.append([unit, floor, f"P{plan}", ";".join(has), price])
        used_features.update(has)
        used_bands.add((band_set, bands[band_set][floor]))

    rises = len(used_bands) - len(bands)
    return rows, 30 * odd + 20 * rises + 10 * len(used_features) + 35 * with_own_bands


def count_saved(folder):
    def rows(name):
        with open(f"{folder}/{name}.csv", newline="") as file:
            return list(csv.DictReader(file))

    total, bands = 30 * len(rows("overrides")), rows("floor_bands")
    for lower, upper in zip(bands, bands[1:]):
        is_same_set = lower.get("plan") == upper.get("plan")
        total += 20 if is_same_set and int(upper["premium"]) > int(lower["premium"]) else 35
    for row in rows("feature_premiums"):
        premium = int(row["premium"])
        total += 35 if row.get("plan") else 10 if premium > 0 else 22 if premium < 0 else 0
    return total


def try_list(seed, shape, options):
    """Returns whether the pattern was missed, and how many seconds the run took."""
    rows, planted = make_list(seed, *shape)
    with tempfile.TemporaryDirectory() as folder:
        with open(f"{folder}/list.csv", "w", newline="") as file:
            csv.writer(file).writerows([["unit", "floor", "plan", "features", "price"]] + rows)
        command = [os.environ["PROGRAM"], f"{folder}/list.csv", "--out", f"{folder}/out"]
        start = time.monotonic()
        subprocess.run(command + options, check=True, stdout=subprocess.DEVNULL)
        return count_saved(f"{folder}/out") > planted, time.monotonic() - start


if __name__ == "__main__":
    with Pool() as pool:
        for shapes, options in [(SHARED, []), (BY_PLAN, ["--by-plan"])]:
            print(f"| Apartments | Floors | Features | Odd prices | Missed, of {LISTS} | Slowest |")
            for shape in shapes:
                runs = pool.starmap(try_list, [(seed, shape, options) for seed in range(LISTS)])
                missed, slowest = sum(run[0] for run in runs), max(run[1] for run in runs)
                cells = [*shape[:4], missed, f"{slowest:.1f} s"]
                print("|", " | ".join(map(str, cells)), "|", flush=True)
