#!/usr/bin/env python3
# Runs the built program on a list larger than any real tower's. Then it plays the sales system,
# rebuilding every price from the saved files alone, and compares them with the planted pattern.
import csv
import os
import random
import subprocess

rng = random.Random(1)
bases = {f"Plan {n}": rng.randrange(400, 1500) * 1000 for n in range(20)}
premiums = {(f"feature {n}",): rng.randrange(1, 60) * 1000 for n in range(10)}
premiums["corner", "wrap balcony"] = 18_000
bands = [(low, low + 7, low // 8 * 7500) for low in range(1, 161, 8)]

apartments, odd_units = [], {}
for low, high, floor_premium in bands:
    for floor in range(low, high + 1):
        for stack in range(25):
            unit, plan = f"{floor}-{stack}", f"Plan {stack % 20}"
            groups = [group for group in premiums if rng.random() < 0.2]
            price = bases[plan] + floor_premium + sum(premiums[group] for group in groups)
            reason = rng.choices([None, "sold", "exception"], [75, 20, 5])[0]
            if reason:
                odd_units[unit] = reason
                price = rng.choice([price * 10, price - 25_000, price + rng.randrange(1, 90_000)])
            features = "; ".join(name for group in groups for name in group)
            apartments.append([unit, floor, plan, features, price, "sold" * (reason == "sold")])

with open("list.csv", "w", newline="") as file:
    header = ["unit", "floor", "plan", "features", "price", "status"]
    csv.writer(file).writerows([header] + apartments)

command = [os.environ["PROGRAM"], "list.csv", "--out", "out"]
subprocess.run(command, check=True, stdout=subprocess.DEVNULL)


def rows(name):
    with open(f"out/{name}.csv", newline="") as file:
        return list(csv.reader(file))[1:]


saved_bases = {plan: int(base) for plan, base in rows("base_prices")}
saved_bands = [tuple(map(int, row)) for row in rows("floor_bands")]
saved_premiums = {tuple(key.split("; ")): int(amount) for key, amount in rows("feature_premiums")}
overrides = {unit: int(price) for unit, price, _ in rows("overrides")}

for unit, floor, plan, features, price, _ in apartments:
    [floor_premium] = [amount for low, high, amount in saved_bands if low <= floor <= high]
    has = set(features.split("; "))
    extras = sum(amount for group, amount in saved_premiums.items() if has.issuperset(group))
    assert overrides.get(unit, saved_bases[plan] + floor_premium + extras) == price, unit

assert (saved_bases, saved_bands, saved_premiums) == (bases, bands, premiums)
assert {unit: reason for unit, _, reason in rows("overrides")} == odd_units
