#!/usr/bin/env python3
"""Settles large days with the built program, and checks the spec's three promises on each."""
import json
import random
from collections import Counter
from decimal import Decimal

from markets import add_listing, add_request, new_market, run

CONDITIONS = ["poor", "fair", "good", "very_good", "near_fine", "fine", "as_new"]
rng = random.Random(1)


def random_market(sellers, buyers, listings, requests, editions, budget):
    market = new_market(sellers, buyers, budget)
    for _ in range(listings):
        add_listing(
            market,
            seller=rng.randrange(sellers),
            edition=f"e{rng.randrange(editions)}",
            condition=rng.choice(CONDITIONS),
            price=rng.randint(9, 12),
        )
    for _ in range(requests):
        add_request(
            market,
            buyer=rng.randrange(buyers),
            placed=f"2026-{rng.randint(1, 12):02}-{rng.randint(1, 28):02}",
            editions=[f"e{rng.randrange(editions)}" for _ in range(2)],
            lowest_condition=rng.choice(CONDITIONS[:4]),
            top_price=rng.randint(11, 15),
        )
    return market


def stuck_dealer(copies, requests, top_price, budget, dealers=1):
    """A buyer asks one seller for the same edition many times over, and needs shared postage."""
    market = random_market(1, dealers, copies, requests, editions=1, budget=budget)
    for listing in market["listings"]:
        listing.update(condition="fine", price=10)
    for request in market["requests"]:
        request["top_price"] = top_price

    # Meanwhile, other buyers are buying other books from that seller.
    others = random_market(1, 500, 500, 500, editions=500, budget=100)
    market["buyers"] += [{**it, "id": "x" + it["id"]} for it in others["buyers"]]
    market["listings"] += [
        {**it, "id": "x" + it["id"], "edition": "x" + it["edition"]} for it in others["listings"]
    ]
    market["requests"] += [
        {**it, "id": "x" + it["id"], "buyer": "x" + it["buyer"], "editions": ["x" + it["editions"][0]]}
        for it in others["requests"]
    ]
    return market


def dealer_with_needs(parcels, companions, waiting):
    """A dealer's oldest requests need their newest to share postage, and those between must wait."""
    market = new_market(2 * parcels, 1, budget=parcels * (14 + 11 * companions))

    def add(edition, sellers, price, requests, top_price):
        for seller in sellers:
            add_listing(market, seller=seller, edition=edition, price=price)
        for _ in range(requests):
            add_request(market, buyer=0, editions=[edition], top_price=top_price)

    for seller in range(parcels):
        add(f"old{seller}", [seller], 10, 1, 11 + Decimal(3) / (companions + 1))
    add("between", range(2 * parcels), 50, waiting, 60)
    for seller in range(parcels):
        add(f"new{seller}", [seller] * companions, 10, companions, 14)
    return market


def settled(market, *options):
    return json.loads(run(market, *options, seconds=60), parse_float=Decimal)


def check(market, *options):
    outcome = settled(market, "--print", "json", *options)
    parcels = outcome["shipments"] + outcome["held"]
    lines = [line for parcel in parcels for line in parcel["lines"]]
    held = [book["request"] for parcel in market.get("held", []) for book in parcel["books"]]
    top_prices = {request["id"]: request["top_price"] for request in market["requests"] + held}
    bills = Counter()
    for parcel in parcels:
        bills[parcel["buyer"], parcel["lines"][0]["sold"][:7]] += parcel["total"]
    buyers = {buyer["id"]: buyer for buyer in market["buyers"]}

    assert lines
    assert len({line["listing"] for line in lines}) == len(lines)
    assert sorted(each["request"] for each in lines + outcome["misses"]) == sorted(top_prices)
    assert all(it["price"] + it["postage_share"] <= top_prices[it["request"]] for it in lines)
    assert all(bill <= buyers[buyer]["monthly_budget"] for (buyer, _), bill in bills.items())
    assert all(buyers[it["buyer"]].get("back_on", "") <= market["date"] for it in outcome["shipments"])
    return lines


def check_holding(market):
    """Holds what half the copies sell for. The rest come the next day, and a held one is withdrawn."""
    for each in market["sellers"] + market["buyers"]:
        each["hold_days"] = 7
    second_day = settled({**market, "listings": market["listings"][::2]}, "--print", "leftovers")
    second_day["date"] = "2027-01-09"
    second_day["listings"] += market["listings"][1::2]

    parcels = sorted(second_day["held"], key=lambda parcel: len(parcel["books"]))
    lines = check(second_day, "--withdraw", parcels[-1]["books"][0]["listing"]["id"])
    untouched = {book["listing"]["id"] for parcel in parcels[:-1] for book in parcel["books"]}
    assert untouched <= {line["listing"] for line in lines if line["sold"] == "2027-01-08"}


def check_away(market):
    """Every other buyer is away for 60 days. Half the copies come a month later, and a held one is withdrawn."""
    for buyer in market["buyers"][::2]:
        buyer["back_on"] = "2027-03-09"
    february = settled({**market, "listings": market["listings"][::2]}, "--print", "leftovers")
    february["date"] = "2027-02-08"
    february["listings"] += market["listings"][1::2]

    first, *others = february["held"]
    lines = check(february, "--withdraw", first["books"][0]["listing"]["id"])
    untouched = {book["listing"]["id"] for parcel in others for book in parcel["books"]}
    assert untouched <= {line["listing"] for line in lines if line["sold"] == "2027-01-08"}


# A whole marketplace, then a few editions that everyone wants, first scarce and then plentiful, and
# then two dealers who ask one seller for the same editions many times over. In the last day, no two
# books are within a budget.
check(random_market(1000, 20_000, 100_000, 200_000, editions=50_000, budget=60))
check(random_market(50, 600, 1000, 2000, editions=3, budget=100))
check(random_market(50, 1000, 6000, 1500, editions=2, budget=100))
check(random_market(1, 2, 300, 300, editions=2, budget=40))
check(random_market(1, 2, 1000, 1000, editions=2, budget=13))

# A dealer can't form a parcel, for each of the reasons that there are: the budget stops a pair, or
# only a larger parcel, or the contested limit does, or there are too few copies.
check(stuck_dealer(1000, 1000, top_price=13, budget=20))
check(stuck_dealer(1000, 1000, top_price=12, budget=30))
check(stuck_dealer(700, 1400, top_price=11.5, budget=9000, dealers=2))
check(stuck_dealer(250, 2000, top_price=11.01, budget=9000))

# Thousands of requests each find that no companion in a hundred parcels can be spared.
check(dealer_with_needs(parcels=100, companions=9, waiting=3000))

# With holding: a whole marketplace, the editions that everyone wants, and two dealers' long parcels.
check_holding(random_market(1000, 20_000, 100_000, 200_000, editions=50_000, budget=60))
check_holding(random_market(50, 600, 1000, 2000, editions=3, budget=100))
check_holding(random_market(1, 2, 20_000, 20_000, editions=20_000, budget=500_000))

# With buyers away over a month's end: a whole marketplace, and the two dealers.
check_away(random_market(1000, 20_000, 100_000, 200_000, editions=50_000, budget=60))
check_away(random_market(1, 2, 20_000, 20_000, editions=20_000, budget=500_000))
