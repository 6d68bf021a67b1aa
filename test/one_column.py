#!/usr/bin/env python3
# Counts the work of searches from one column, on tables that are too wide for a simulation.
from client import random_rows, random_table, run_checks, summary, table_of


def check_less_work(_, client):
    for name in ["part", "whole"]:
        client.upload(name, random_table(1000, 30, 2, seed=4))
    assert client.find_and_count_groupings("keys part including=c7") == ([], 872)
    assert client.find_and_count_groupings("keys whole") == ([], 4526)


def check_widest_table(_, client):
    # A whole search would group 2,796,417 sets. The last four columns are a number's digits.
    rows = random_rows(1000, 252, 2, seed=3)
    client.upload("digits", table_of(row + list(f"{n:04}") for n, row in enumerate(rows)))
    found, made = client.find_and_count_groupings("keys digits including=c254")
    assert summary(found, "columns") == [(["c253", "c254", "c255"],)], found

    # c252 is always 0, so no larger set has it. The cache holds only 50,000 groupings, so the
    # smaller ones that the last level is split from may be made twice.
    smaller, last_level = 1 + 256 + 254, 2 * (254 * 253 // 2)
    assert smaller + last_level <= made <= 2 * smaller + last_level, made
    assert len(client.find("dependencies digits including=c254")) == 252


run_checks(check_less_work, check_widest_table)
