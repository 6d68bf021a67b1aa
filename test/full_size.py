#!/usr/bin/env python3
# Tries the built server at its limits, for what a simulation can't show: real sockets, threads and
# sizes. The tables have planted rules, so the right findings are known.
import functools
import random
import socket

from client import (
    Client,
    column_names,
    findings,
    random_table,
    run_checks,
    summary,
    table_of,
    wait_until_no_calls,
)

MAX_ROWS = 2_000_000
MAX_UPLOAD = 64 << 20

# The rows of the accounts that are in the wrong region, and those that have no owner.
MISPLACED = range(1000, MAX_ROWS, 1333)
ORPHANS = [7, MAX_ROWS]

PEOPLE = ["person"] + [str(n) for n in range(500_000)]
REGIONS = ["code"] + list("01234566")
WIDEST = random_table(200, 256, 10, seed=2)


@functools.cache
def accounts():
    rng = random.Random(1)

    def row(n):
        branch = n % 997
        region = "?" if n in MISPLACED else branch % 7
        owner = "none" if n in ORPHANS else rng.randrange(500_000)
        return f"{n - (n == MAX_ROWS)},{branch},{n // 997},{region},{owner}"

    return ["id,branch,number,region,owner"] + [row(n) for n in range(1, MAX_ROWS + 1)]


def check_longest_table(_, client):
    assert client.upload("accounts", accounts())["rows"] == MAX_ROWS
    client.upload("people", PEOPLE)
    client.upload("regions", REGIONS)

    # Two searches need the same groupings, and the much longer one is canceled partway through.
    leaver = Client()
    leaver.send("x links accounts accounts max_exceptions=1")
    client.send("c keys accounts max_exceptions=1")
    assert leaver.read() == {"type": "progress", "call": "x", "columns": 0}
    leaver.send("x cancel")
    assert leaver.read_call()[-1]["type"] == "canceled"
    keys = findings(client.read_call())
    assert summary(keys, "columns", "exceptions") == [
        (["id"], 1),
        (["id", "branch"], 0),
        (["id", "region"], 0),
        (["id", "owner"], 0),
        (["branch", "number"], 0),
    ], keys
    assert client.exception_rows(keys[0]) == [MAX_ROWS]

    # The same search again has nothing to compute.
    assert client.find_and_count_groupings("keys accounts max_exceptions=1") == (keys, 0)

    found = client.find("dependencies accounts max_columns=2 max_exceptions=1500")
    [rule] = [it for it in found if (it["columns"], it["determines"]) == (["branch"], "region")]
    assert rule["exceptions"] == len(MISPLACED) and client.exception_rows(rule) == list(MISPLACED)

    found = client.find("links accounts people max_exceptions=2")
    assert summary(found, "columns", "exceptions") == [
        (["branch"], 0),
        (["number"], 0),
        (["owner"], 2),
    ], found
    assert client.exception_rows(found[2]) == ORPHANS

    # A tolerance that suits the accounts is far more than this code list has rows.
    [link] = client.find("links accounts regions max_exceptions=1500")
    assert link["columns"] == ["region"] and client.exception_rows(link) == list(MISPLACED)


def check_longest_table_from_one_column(_, client):
    client.upload("accounts", accounts())
    for search in ["keys accounts max_exceptions=1", "dependencies accounts max_exceptions=1500"]:
        whole = client.find(search)
        for column in ["id", "branch", "owner"]:
            found = client.find(f"{search} including={column}")
            assert found and found == [it for it in whole if column in it["columns"]], found


def check_views_of_longest_table(_, client):
    client.upload("accounts", accounts())
    client.upload("regions", REGIONS)

    # A view of every row needs no grouping that a search of its table has made.
    keys = client.find("keys accounts max_columns=1 max_exceptions=1")
    assert client.view("slim", "accounts", without=["branch"])["rows"] == MAX_ROWS
    found, made = client.find_and_count_groupings("keys slim max_columns=1 max_exceptions=1")
    assert summary(found, "columns", "sample") == summary(keys, "columns", "sample"), found
    assert made == 0

    # This one has to copy every column. It lacks just the two accounts that have no owner.
    owned = client.view("owned", "accounts", empty={"*": ["none", "?"]}, filled=["owner"])
    assert owned["rows"] == MAX_ROWS - 2
    found = client.find("keys owned max_columns=1")
    assert summary(found, "columns", "exceptions") == [(["id"], 0)], found
    [link] = client.find("links owned regions max_exceptions=1")
    assert (link["columns"], link["blank_rows"]) == (["region"], len(MISPLACED)), link

    found = client.find("dependencies owned max_columns=1 max_exceptions=1500")
    [rule] = [it for it in found if (it["columns"], it["determines"]) == (["branch"], "region")]
    assert client.exception_rows(rule) == list(MISPLACED)
    assert rule["sample"][0]["cells"][:4] == ["1000", "3", "1", "?"]


def check_view_of_most_cells(_, client):
    every = column_names(256)
    row_count = (MAX_UPLOAD - len(",".join(every)) - 1) // 512
    client.upload("cells", table_of(["-" * 256] + ["0" * 256] * (row_count - 1)))
    view = client.view("tidy", "cells", trim=["*"], unpad=["*"], empty={"*": ["-"]}, filled=every)
    assert (view["rows"], view["columns"]) == (row_count - 1, every)
    assert len(client.find("dependencies tidy")) == 256
    assert client.drop("tidy") and client.drop("cells")


def check_widest_table(_, client):
    for name in ["wide", "twin"]:
        client.upload(name, WIDEST)
        assert client.find(f"keys {name} max_columns=2") == []
    assert client.stat("groupings") == 50_000

    # The server fills up with searches that would take hours, and still answers.
    others = [Client() for _ in range(4)]
    for other in others:
        for tag in range(16):
            other.send(f"{tag} dependencies wide max_columns=256")
        other.send("s stats")
        other.read_call()
    assert client.ask("keys wide")[0]["code"] == "busy"

    # Their searches end when they leave, even for one that was waiting to quit.
    others[0].send("q quit")
    for other in others:
        other.close()
    wait_until_no_calls(client)
    assert client.drop("wide")


def check_unused_columns(_, client):
    # Like many an old table, this one has columns that were never filled in.
    rows = [f"{n % 50},{n // 50 % 40},{n // 2000}" for n in range(100_000)]
    client.upload("batches", ["branch,day,number"] + rows)
    header = "branch,day,number" + "".join(f",spare{n}" for n in range(100))
    client.upload("entries", [header] + [row + "," * 100 for row in rows])
    found = client.find("links entries batches")
    assert [link["columns"] for link in found] == [
        ["branch", "day", "number"],
        ["number", "day", "branch"],
    ], found

    # Most suffixes are empty, so an unused column would match them.
    rows = [f"s{n % 50},{n // 50}," for n in range(100_000)]
    rows += [row + "A" for row in rows[::7]]
    client.upload("books", ["sort,no,suffix"] + rows)
    header = "sort,no,suffix" + "".join(f",spare{n}" for n in range(100))
    client.upload("payments", [header] + [row + "," * 100 for row in rows])
    found = client.find("links payments books")
    assert summary(found, "columns") == [(["sort", "no", "suffix"],)], len(found)


def check_wrong_branches(_, client):
    # Two accounts were exported twice, and two more repeat a number by chance.
    ledger = [(n % 50, n) for n in range(34_998)] + [(7, 100), (7, 200), (0, 300), (0, 400)]
    misdirected = range(1000, 21_000, 1000)
    paid = [((n + (n in misdirected)) % 50, n) for n in range(1, 30_000)]
    for name, rows in [("ledger", ledger), ("paid", paid)]:
        client.upload(name, ["sort,no"] + [f"s{sort},{no}" for sort, no in rows])
    for tolerance in [20, 1000]:
        found = client.find(f"links paid ledger max_exceptions={tolerance}")
        assert summary(found, "columns", "exceptions") == [(["no"], 0), (["sort", "no"], 20)], found
        assert client.exception_rows(found[1]) == list(misdirected)


def check_too_many_open_sets(_, client):
    # Each column marks a row of its own, so all 508,080 sets of three columns stay open.
    columns = range(146)
    client.upload("marked", table_of(["x" * (n == row) for n in columns] for row in columns))
    *progress, last = client.ask("keys marked max_columns=4")
    assert summary(progress, "type", "columns") == [("progress", size) for size in range(3)]
    assert (last["type"], last["code"]) == ("error", "too_large"), last
    assert client.drop("marked")


def check_largest_upload(_, client):
    cell = "\x01" * (MAX_UPLOAD // 64 - 2)  # JSON takes six bytes for each of these.
    assert client.upload("long", ["a"] + [cell] * 64)["rows"] == 64
    [key] = client.find("keys long max_exceptions=63")
    [page] = client.ask(f"exceptions {key['handle']} limit=1000")
    assert [row["cells"] for row in page["rows"]] == [[cell]] and page["next"] == 1
    assert client.upload("tall", ["a"] + [""] * (MAX_ROWS + 1))["code"] == "too_large"


def check_silent_search_is_abandoned(_, client):
    client.upload("wide", WIDEST)
    script = Client()
    script.send("s keys wide\nq quit")
    while script.read()["type"] != "waiting":
        pass
    script.close()
    wait_until_no_calls(client)


def check_half_close(_, client):
    client.upload("people", PEOPLE)
    script = Client()
    script.send("s keys people\nq quit")
    script.socket.shutdown(socket.SHUT_WR)
    assert summary(findings(script.read_call()), "columns") == [(["person"],)]
    assert script.read()["type"] == "bye"


def check_shutdown_during_search(server, client):
    client.upload("accounts", accounts())
    client.send("c dependencies accounts")
    server.terminate()
    assert server.wait(timeout=10) == 0, "the server didn't stop cleanly"


run_checks(
    check_longest_table,
    check_longest_table_from_one_column,
    check_views_of_longest_table,
    check_view_of_most_cells,
    check_widest_table,
    check_unused_columns,
    check_wrong_branches,
    check_too_many_open_sets,
    check_largest_upload,
    check_silent_search_is_abandoned,
    check_half_close,
    check_shutdown_during_search,
)
