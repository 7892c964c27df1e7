#!/usr/bin/env python3
"""Times the built program on days of 4,000 requests for 2,000 copies, where postage has to be shared."""
import json
import random
from subprocess import CalledProcessError

from markets import add_listing, add_request, new_market, run

CPU_SECONDS = 10


def day(buyers, sellers, editions, limit, top_prices, budget=100, prices=(10, 13)):
    rng = random.Random(1)

    def between(low, high):
        return rng.randint(round(low * 100), round(high * 100)) / 100

    market = new_market(sellers, buyers, budget, limit)
    for n in range(2000):
        add_listing(market, seller=n % sellers, edition=f"e{rng.randrange(editions)}", price=between(*prices))
    for _ in range(4000):
        add_request(
            market,
            buyer=rng.randrange(buyers),
            editions=[f"e{rng.randrange(editions)}"],
            top_price=between(*top_prices),
        )
    return market


def printed(output, **terms):
    """The limit is on the processor's time, so that a busy machine doesn't fail the test."""
    try:
        return run(day(**terms), "--print", output, cpu_seconds=CPU_SECONDS)
    except CalledProcessError as error:
        raise AssertionError(f"{output} failed or took over {CPU_SECONDS} s, for {terms}") from error


def check_report(**terms):
    """Each request is shown with a book, or with a reason."""
    lines = [line.split() for line in printed("report", **terms).splitlines()]
    shown = [words[0] for words in lines if words[0].startswith("R") and len(words) > 2]
    assert sorted(shown) == sorted(f"R{n}" for n in range(4000))


def check_json(**terms):
    outcome = json.loads(printed("json", **terms))
    lines = [line for parcel in outcome["shipments"] for line in parcel["lines"]]
    assert sorted(it["request"] for it in lines + outcome["misses"]) == sorted(f"R{n}" for n in range(4000))
    assert all(miss["reason"]["listing"] for miss in outcome["misses"])


# Dealers, who have thousands of misses that a parcel would have filled.
for check in [check_report, check_json]:
    check(buyers=1, sellers=100, editions=1, limit=3, top_prices=(12, 12))
    check(buyers=4, sellers=100, editions=1, limit=1, top_prices=(12, 12), budget=500)

# Many buyers, who break up each other's parcels.
check_report(buyers=1000, sellers=10, editions=1, limit=3, top_prices=(12, 16))
check_report(buyers=1000, sellers=1, editions=3, limit=5, top_prices=(13, 16))

# Whoever is buying and selling, such a day is settled and explained in seconds.
draws = random.Random(2)
for buyers in [1, 4, 30, 300, 1000, 3000]:
    for sellers in [1, 10, 100]:
        check_report(
            buyers=buyers,
            sellers=sellers,
            editions=draws.choice([1, 3, 30]),
            limit=draws.choice([1, 3, 5, 1000]),
            top_prices=draws.choice([(12, 12), (11, 13), (12, 16), (13, 16)]),
            budget=draws.choice([30, 100, 500, 50_000]),
        )

# So it is if no two of a dealer's requests are alike, and whatever keeps them waiting.
for limit, budget, top_prices in [(3, 100, (11, 13)), (1, 50_000, (11, 12.5)), (1000, 50_000, (11, 11.6))]:
    for buyers, sellers in [(1, 100), (2, 10), (4, 300)]:
        check_json(buyers=buyers, sellers=sellers, editions=1, limit=limit, top_prices=top_prices, budget=budget)
