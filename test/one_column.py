#!/usr/bin/env python3
# Counts the work of searches from one column, on tables that are too wide for a simulation.
import random

from client import Client, findings, running_server, summary


def check_less_work(client):
    rng = random.Random(4)
    lines = [",".join(f"c{n}" for n in range(30))]
    lines += [",".join(rng.choices("01", k=30)) for _ in range(1000)]

    def groupings_made(name, bounds):
        client.upload(name, lines)
        computed = client.ask("stats")[0]["computed"]
        assert findings(client.ask(f"keys {name} {bounds}")) == []
        return client.ask("stats")[0]["computed"] - computed

    assert groupings_made("part", "including=c7") == 872
    assert groupings_made("whole", "") == 4526


def check_widest_table(client):
    # A whole search would group 2,796,417 sets. The last four columns are a number's digits.
    rng = random.Random(3)
    lines = [",".join(f"c{n}" for n in range(256))]
    lines += [",".join(rng.choices("01", k=252) + list(f"{n:04}")) for n in range(1000)]
    client.upload("digits", lines)
    computed = client.ask("stats")[0]["computed"]
    found = findings(client.ask("keys digits including=c254"))
    assert summary(found, "columns") == [(["c253", "c254", "c255"],)], found

    # c252 is always 0, so no larger set has it. The cache holds only 50,000 groupings, so the
    # smaller ones that the last level is split from may be made twice.
    smaller, last_level = 1 + 256 + 254, 2 * (254 * 253 // 2)
    made = client.ask("stats")[0]["computed"] - computed
    assert smaller + last_level <= made <= 2 * smaller + last_level, made
    assert len(findings(client.ask("dependencies digits including=c254"))) == 252


with running_server():
    client = Client()
    check_less_work(client)
    check_widest_table(client)
