#!/usr/bin/env python3
# Runs the built program on many small, awkward lists: cents, discounts, basements, huge prices,
# and names with quotes, separators and line breaks. For each, it plays the sales system with
# Python's own CSV reader and decimals, and then checks that the sold rows made no difference.
# It does the same with --by-plan, on lists where some plans are priced their own way.
# Then it runs each list again with some premiums fixed, mostly at amounts that don't fit.
import csv
import itertools
import os
import random
import subprocess
from decimal import Decimal
from pathlib import Path

PLANS = ["A", "a", "2B, large", 'The "Loft"', "=1+1", "É\n層", "1;2", "007", "plan", "\ufeffB"]
UNITS = ["{}", "{}, west", '"{}"', "-{}", "№\r\n{}", "0{}.00"]
# Each feature as it's typed, and as it's saved.
FEATURES = {
    "Sea  View": "sea view", "sea": "sea", "by_lift": "by lift", '9" SILL': '9" sill',
    "Café": "café", "a + b": "a + b",
}
HEADER = ["Unit", "Floor", "Plan", "Features", "View", "Price", "Status"]
TABLES = ["base_prices", "floor_bands", "feature_premiums"]


def make_list(rng, by_plan):
    """Returns each apartment's row, and what that row means."""
    step = Decimal(rng.choice(["0.01", "0.05", "1", "1000", "9999999.99"]))
    bases = {plan: rng.randrange(2000, 9000) * step for plan in rng.sample(PLANS, 3)}
    floors = {floor: rng.choice([0, 0, 0, 70, -45]) * step for floor in rng.sample(range(-3, 9), 5)}
    names = rng.sample(sorted(FEATURES), 4)
    groups = [(names[a:b], rng.randrange(-99, 99) * step) for a, b in [(0, 2), (2, 3), (3, 4)]]
    views = {"": 0, "N": 0, rng.choice(["Y", "Park", "N"]): 30 * step}

    own_floors, own_premiums = {}, {}
    for plan in bases if by_plan else []:
        if rng.random() < 0.4:
            own_floors[plan] = {floor: rng.choice([0, 0, 110, -15]) * step for floor in floors}
        for group, _ in groups:
            if rng.random() < 0.25:
                own_premiums[plan, group[0]] = rng.choice([0, -21, 120]) * step

    apartments = []
    for number in range(rng.randrange(1, 90 if by_plan else 40)):
        unit = rng.choice(UNITS).format(number)
        plan, floor, view = (rng.choice(sorted(each)) for each in (bases, floors, views))
        has = [group for group in groups if rng.random() < 0.4]
        typed = [name for group, _ in has for name in group]
        price = bases[plan] + own_floors.get(plan, floors)[floor] + views[view]
        price += sum(own_premiums.get((plan, group[0]), premium) for group, premium in has)
        if rng.random() < 0.15:
            price = rng.choice([price * 10, price + step, Decimal("0.01"), Decimal(10) ** 13])

        listed = rng.choice(["{:f}", "{:,.2f}", "€{:,f}"]).format(price)
        is_sold, status, contract = number > 0 and rng.random() < 0.3, "", ""
        if is_sold:
            plan, view, typed = rng.choice(PLANS), rng.choice(["Y", "Lake"]), typed[1:]
            status = "Sold"
            if rng.random() < 0.5:
                price = Decimal(rng.randrange(1, 10**8)) / 100
                status, contract = rng.choice(["Sold", ""]), f"{price:f}"

        features = rng.choice(";,|\n").join(typed)
        apartments.append({
            "row": [unit, floor, plan, features, view, listed, status, contract],
            "unit": unit, "floor": floor, "plan": plan, "view": view, "price": price,
            "features": {FEATURES[name] for name in typed}, "is_sold": is_sold,
        })

    offered = [each["view"] for each in apartments if not each["is_sold"]]
    is_north = 0 < offered.count("N") < len(offered) and "Y" not in offered
    is_yes_or_no = "Park" not in offered and not is_north
    meanings = {"Y": {"view"}} if is_yes_or_no else {"N": {"view: n"}, "Park": {"view: park"}}
    for each in apartments:
        each["features"] |= meanings.get(each["view"], set())
    return apartments


def run(apartments, folder, separator, contract_heading, options):
    header = HEADER + [contract_heading]
    with open("list.csv", "w", newline="", encoding="utf-8") as file:
        csv.writer(file, delimiter=separator).writerows([header] + [a["row"] for a in apartments])
    command = [os.environ["PROGRAM"], "list.csv", "--out", folder, "--replace"]
    subprocess.run(command + options, check=True, stdout=subprocess.DEVNULL)


def rows(name, folder="all"):
    with open(f"{folder}/{name}.csv", newline="", encoding="utf-8") as file:
        return list(csv.DictReader(file, strict=True))


def rows_for(plan, alternatives):
    """A plan gets its own rows if it has any, and otherwise the shared ones."""
    own = [row for row in alternatives if row.get("plan") == plan]
    return own or [row for row in alternatives if not row.get("plan")]


def bands_and_extras(plan, bands, extras):
    groups = {row["features"] for row in extras}
    return rows_for(plan, bands), [
        row for key in groups for row in rows_for(plan, [r for r in extras if r["features"] == key])
    ]


def check_prices(apartments):
    bases, bands, extras = map(rows, TABLES)
    overrides = []
    for each in apartments:
        if not each["is_sold"]:
            floor, has = each["floor"], each["features"]
            [base] = [row for row in bases if row["plan"] == each["plan"]]
            its_bands, its_extras = bands_and_extras(each["plan"], bands, extras)
            [band] = [r for r in its_bands if int(r["from_floor"]) <= floor <= int(r["to_floor"])]
            charged = [row for row in its_extras if has >= set(row["features"].split("; "))]
            names = [name for row in charged for name in row["features"].split("; ")]
            assert sorted(names) == sorted(has), each
            premiums = sum(Decimal(row["premium"]) for row in [band] + charged)
            if Decimal(base["base_price"]) + premiums == each["price"]:
                continue
        overrides.append((each["unit"], each["price"], "sold" if each["is_sold"] else "exception"))

    assert overrides == [(r["unit"], Decimal(r["price"]), r["reason"]) for r in rows("overrides")]
    return [Decimal(row["premium"]) for row in bands + extras]


def check_sharing(for_sale):
    """Checks who uses each amount, and who keeps a shared one in a tie."""
    bases, bands, extras = map(rows, TABLES)
    plans = [row["plan"] for row in bases]
    ranked = sorted(plans, key=lambda plan: -sum(each["plan"] == plan for each in for_sale))

    owners = list(dict.fromkeys(row["plan"] for row in bands))
    assert owners == [""] + [plan for plan in plans if plan in owners]
    sharing = [plan for plan in ranked if plan not in owners]
    assert len(sharing) > 1 or sharing == ranked[:1]
    for owner in owners:
        floors = [each["floor"] for each in for_sale if each["plan"] in ([owner] if owner else sharing)]
        its = [row for row in bands if row["plan"] == owner]
        covered = [n for r in its for n in range(int(r["from_floor"]), int(r["to_floor"]) + 1)]
        assert covered == list(range(min(floors), max(floors) + 1)) and its[0]["premium"] == "0"

    for key, group in itertools.groupby(extras, lambda row: row["features"]):
        paid = {row["plan"]: Decimal(row["premium"]) for row in group}
        assert list(paid) == [""] + [plan for plan in plans if plan in paid]
        users = {each["plan"] for each in for_sale if key.split("; ")[0] in each["features"]}
        assert users > set(paid) - {""}

        # No other plan's premium would be simpler to share, or as simple and its plan's by right.
        amounts = [paid.get(plan, paid[""]) for plan in ranked if plan in users]
        def cost(shared):
            others = sum(amount != shared for amount in amounts)
            return 35 * others + (10 if shared > 0 else 22 if shared < 0 else 0)
        assert paid[""] == min(amounts, key=cost) and list(paid.values()).count(paid[""]) == 1

    if all(each["price"] % 1 == 0 for each in for_sale):
        assert not any("." in row.get("premium", row.get("base_price")) for row in bases + bands + extras)
    return len(owners) > 1, any(row["plan"] for row in extras)


def check_same_tables():
    for name in TABLES:
        assert Path(f"all/{name}.csv").read_bytes() == Path(f"unsold/{name}.csv").read_bytes(), name


def check_against_shared(for_sale, options):
    """--by-plan either leaves fewer exceptions, or changes no amount."""
    run(for_sale, "shared", ",", "Contract Price", options)
    before = len(rows("overrides", "shared"))
    second_line = Path("all/report.txt").read_text(encoding="utf-8").split("\n")[1]
    assert second_line == f"Without --by-plan: {before} exception{'s' * (before != 1)}."
    if len(rows("overrides", "unsold")) >= before:
        for name in TABLES:
            assert rows(name) == [{"plan": "", **row} for row in rows(name, "shared")], name


def check_fixed(rng, apartments, for_sale, options):
    """Fixes some rows of the last run's premiums, and returns their amounts."""
    fixed, typed = {}, []
    for row in rows("feature_premiums"):
        if not row.get("plan") and rng.random() < 0.5:
            found = int(Decimal(row["premium"]))
            choices = [found, found - 3, 0, 10**13, -10**13]
            amount = fixed[row["features"]] = rng.choice([a for a in choices if abs(a) <= 10**13])
            for name in rng.choices(row["features"].split("; "), k=rng.randrange(1, 3)):
                typed.append(f"--premium={rng.choice([name, name.upper()])}={amount}")

    run(apartments, "all", ",", "Contract Price", options + typed)
    check_prices(apartments)
    saved = [row for row in rows("feature_premiums") if row["features"] in fixed]
    assert [(row["features"], row["premium"], row.get("plan", "")) for row in saved] == [
        (key, str(amount), "") for key, amount in fixed.items()
    ]

    run(for_sale, "unsold", ",", "Contract Price", typed[::-1] + options)
    check_same_tables()
    if options:
        check_against_shared(for_sale, typed)
    return list(fixed.values())


premiums, kinds, fixed_amounts = [], [], []
for by_plan, seed in itertools.product([False, True], range(200)):
    print("seed", seed, "by plan" * by_plan)
    rng, options = random.Random(seed), ["--by-plan"] * by_plan
    apartments = make_list(rng, by_plan)
    run(apartments, "all", rng.choice(",;\t|"), rng.choice(["Contract Price", "Sold Price"]), options)
    premiums += check_prices(apartments)

    for_sale = [each for each in apartments if not each["is_sold"]]
    rng.shuffle(for_sale)
    run(for_sale, "unsold", ",", "Contract Price", options)
    check_same_tables()

    if by_plan:
        check_against_shared(for_sale, [])
        kinds.append(check_sharing(for_sale))

    fixed_amounts += check_fixed(rng, apartments, for_sale, options)

# The lists have to keep reaching the amounts that are hardest to write.
assert any(-1 < premium < 0 for premium in premiums)
assert any(premium < -10**6 and premium % 1 for premium in premiums)

# They also have to reach own bands and own premiums, apart and together, and neither.
assert all(kinds.count(kind) >= 10 for kind in itertools.product([False, True], repeat=2))

# And they have to reach the largest premiums that can be fixed, and 0.
assert all(fixed_amounts.count(amount) >= 10 for amount in [-10**13, 0, 10**13])
