"""Builds markets for the scripts in this folder, and settles them with the built program."""
import json
import os
import resource
import subprocess


def new_market(sellers, buyers, budget, contested_limit=3):
    """It has no listings or requests yet. Its sellers and buyers are numbered from 0."""
    return {
        "date": "2027-01-08",
        "contested_limit": contested_limit,
        "sellers": [
            {"id": f"s{n}", "postage": {"first_book": 4, "each_further": 1}} for n in range(sellers)
        ],
        "buyers": [{"id": f"b{n}", "monthly_budget": budget} for n in range(buyers)],
        "listings": [],
        "requests": [],
    }


def add_listing(market, *, seller, edition, condition="good", price):
    market["listings"].append({
        "id": f"L{len(market['listings'])}",
        "seller": f"s{seller}",
        "edition": edition,
        "condition": condition,
        "price": price,
    })


def add_request(market, *, buyer, placed="2026-01-01", editions, lowest_condition="good", top_price):
    market["requests"].append({
        "id": f"R{len(market['requests'])}",
        "buyer": f"b{buyer}",
        "placed": placed,
        "editions": editions,
        "lowest_condition": lowest_condition,
        "top_price": top_price,
    })


def run(market, *options, seconds=None, cpu_seconds=None):
    """Returns what the program printed, or raises an error if it fails or passes either limit."""

    def limit_cpu():
        if cpu_seconds:
            resource.setrlimit(resource.RLIMIT_CPU, (cpu_seconds, cpu_seconds))

    return subprocess.run(
        [os.environ["PROGRAM"], *options],
        input=json.dumps(market, default=float), stdout=subprocess.PIPE, text=True,
        check=True, timeout=seconds, preexec_fn=limit_cpu,
    ).stdout
