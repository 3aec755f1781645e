#!/usr/bin/env python3
# Runs the built program on many small, awkward lists: cents, discounts, basements, huge prices,
# and names with quotes, separators and line breaks. For each, it plays the sales system with
# Python's own CSV reader and decimals, and then checks that the sold rows made no difference.
import csv
import os
import random
import subprocess
from decimal import Decimal
from pathlib import Path

PLANS = ["A", "a", "2B, large", 'The "Loft"', "=1+1", "É\n層", "1;2", "007", "plan", "\ufeffB"]
UNITS = ["{}", "{}, west", '"{}"', "-{}", "№\r\n{}", "0{}.00"]
# Each feature as it's typed, and as it's saved.
FEATURES = {
    "Sea  View": "sea view", "sea": "sea", "by_lift": "by lift", '9" SILL': '9" sill',
    "Café": "café", "a + b": "a + b",
}
HEADER = ["Unit", "Floor", "Plan", "Features", "View", "Price", "Status"]
TABLES = ["base_prices", "floor_bands", "feature_premiums"]


def make_list(rng):
    """Returns each apartment's row, and what that row means."""
    step = Decimal(rng.choice(["0.01", "0.05", "1", "1000", "9999999.99"]))
    bases = {plan: rng.randrange(2000, 9000) * step for plan in rng.sample(PLANS, 3)}
    floors = {floor: rng.choice([0, 0, 0, 70, -45]) * step for floor in rng.sample(range(-3, 9), 5)}
    names = rng.sample(sorted(FEATURES), 4)
    groups = [(names[a:b], rng.randrange(-99, 99) * step) for a, b in [(0, 2), (2, 3), (3, 4)]]
    views = {"": 0, "N": 0, rng.choice(["Y", "Park", "N"]): 30 * step}

    apartments = []
    for number in range(rng.randrange(1, 40)):
        unit = rng.choice(UNITS).format(number)
        plan, floor, view = (rng.choice(sorted(each)) for each in (bases, floors, views))
        has = [group for group in groups if rng.random() < 0.4]
        typed = [name for group, _ in has for name in group]
        price = bases[plan] + floors[floor] + views[view] + sum(premium for _, premium in has)
        if rng.random() < 0.15:
            price = rng.choice([price * 10, price + step, Decimal("0.01"), Decimal(10) ** 13])

        listed = rng.choice(["{:f}", "{:,.2f}", "€{:,f}"]).format(price)
        is_sold, status, contract = number > 0 and rng.random() < 0.3, "", ""
        if is_sold:
            plan, view, typed = rng.choice(PLANS), rng.choice(["Y", "Lake"]), typed[1:]
            status = "Sold"
            if rng.random() < 0.5:
                price = Decimal(rng.randrange(1, 10**8)) / 100
                status, contract = rng.choice(["Sold", ""]), f"{price:f}"

        features = rng.choice(";,|\n").join(typed)
        apartments.append({
            "row": [unit, floor, plan, features, view, listed, status, contract],
            "unit": unit, "floor": floor, "plan": plan, "view": view, "price": price,
            "features": {FEATURES[name] for name in typed}, "is_sold": is_sold,
        })

    offered = [each["view"] for each in apartments if not each["is_sold"]]
    is_north = 0 < offered.count("N") < len(offered) and "Y" not in offered
    is_yes_or_no = "Park" not in offered and not is_north
    meanings = {"Y": {"view"}} if is_yes_or_no else {"N": {"view: n"}, "Park": {"view: park"}}
    for each in apartments:
        each["features"] |= meanings.get(each["view"], set())
    return apartments


def run(apartments, folder, separator, contract_heading):
    header = HEADER + [contract_heading]
    with open("list.csv", "w", newline="", encoding="utf-8") as file:
        csv.writer(file, delimiter=separator).writerows([header] + [a["row"] for a in apartments])
    command = [os.environ["PROGRAM"], "list.csv", "--out", folder, "--replace"]
    subprocess.run(command, check=True, stdout=subprocess.DEVNULL)


def rows(name):
    with open(f"all/{name}.csv", newline="", encoding="utf-8") as file:
        return list(csv.DictReader(file, strict=True))


def check_prices(apartments):
    bases, bands, extras = map(rows, TABLES)
    overrides = []
    for each in apartments:
        if not each["is_sold"]:
            floor, has = each["floor"], each["features"]
            [base] = [row for row in bases if row["plan"] == each["plan"]]
            [band] = [r for r in bands if int(r["from_floor"]) <= floor <= int(r["to_floor"])]
            charged = [row for row in extras if has >= set(row["features"].split("; "))]
            names = [name for row in charged for name in row["features"].split("; ")]
            assert sorted(names) == sorted(has), each
            premiums = sum(Decimal(row["premium"]) for row in [band] + charged)
            if Decimal(base["base_price"]) + premiums == each["price"]:
                continue
        overrides.append((each["unit"], each["price"], "sold" if each["is_sold"] else "exception"))

    assert overrides == [(r["unit"], Decimal(r["price"]), r["reason"]) for r in rows("overrides")]
    return [Decimal(row["premium"]) for row in bands + extras]


premiums = []
for seed in range(200):
    print("seed", seed)
    rng = random.Random(seed)
    apartments = make_list(rng)
    run(apartments, "all", rng.choice(",;\t|"), rng.choice(["Contract Price", "Sold Price"]))
    premiums += check_prices(apartments)

    for_sale = [each for each in apartments if not each["is_sold"]]
    rng.shuffle(for_sale)
    run(for_sale, "unsold", ",", "Contract Price")
    for name in TABLES:
        assert Path(f"all/{name}.csv").read_bytes() == Path(f"unsold/{name}.csv").read_bytes(), name

# The lists have to keep reaching the amounts that are hardest to write.
assert any(-1 < premium < 0 for premium in premiums)
assert any(premium < -10**6 and premium % 1 for premium in premiums)
