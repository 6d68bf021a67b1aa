#!/usr/bin/env python3
# Checks that searches cost about what they should, on tables that could lead them to waste work.
# Costs are compared in CPU time, since the other scripts are running too.
from client import cpu_seconds, findings, random_table_with_id, run_checks, summary


def found_and_cost(server, client, search):
    before = cpu_seconds(server)
    found = client.find(search)
    return found, cpu_seconds(server) - before


def check_oldest_rows_first(server, client):
    header, *rows = random_table_with_id(100_000, 30, 10)
    rows[:90_000] = [",".join(row.split(",")[:11] + [""] * 20) for row in rows[:90_000]]
    costs = []
    for name, lines in [("aged", rows), ("reversed", rows[::-1])]:
        client.upload(name, [header] + lines)
        found, cost = found_and_cost(server, client, f"dependencies {name}")
        assert summary(found, "columns", "determines") == [(["id"], f"c{n}") for n in range(30)]
        costs.append(cost)
    assert max(costs) <= 2 * min(costs), costs


def check_columns_of_one_range(_, client):
    header, *rows = random_table_with_id(1000, 36, 100, id_prefix="C")
    client.upload("s", [header] + rows)
    assert findings(client.ask_within(10, "links s s")) == []

    key = client.find("keys s")[-1]["columns"]
    first, second, third = [header.split(",").index(name) for name in key]
    cells = [row.split(",") for row in rows[:200]]
    client.upload("part", ["x,y,z"] + [f"{it[third]},{it[first]},{it[second]}" for it in cells])
    found = findings(client.ask_within(10, "links part s"))
    assert summary(found, "columns", "to_columns", "exact") == [(["y", "z", "x"], key, True)], found


def check_narrow_table(_, client):
    client.upload("pay", ["ref,owner", "P1,20001", "P2,20002", "P3,20001"])
    client.upload("cust", random_table_with_id(30_000, 120, 10))
    found, made = client.find_and_count_groupings("links pay cust", within=10)
    assert summary(found, "columns", "to_columns", "exact") == [(["owner"], ["id"], True)], found
    assert made < 10_000


run_checks(check_oldest_rows_first, check_columns_of_one_range, check_narrow_table)
