#!/usr/bin/env python3
# Tries the built server under a memory limit that's smaller than its cache.
import time
from concurrent.futures import ThreadPoolExecutor

from client import Client, random_table, run_checks, wait_until_no_calls


def check_search_outgrows_memory(_, client):
    # Its 697 groupings take over 1 GB.
    lines = random_table(200_000, 16, 10)
    client.upload("digits", lines)
    assert client.find("keys digits") == []

    # The groupings that it left in the cache make way for a table.
    assert client.upload("twin", lines)["type"] == "uploaded"
    assert Client().drop("digits")


def check_replies_outgrow_memory(_, client):
    # Each page takes 12 MB as JSON, and these clients leave before they've read any.
    client.upload("long", ["a"] + ["\x01" * 1_000_000] * 2)
    [key] = client.find("keys long max_exceptions=1")
    readers = [Client() for _ in range(16)]
    for reader in readers:
        for tag in range(3):
            reader.send(f"{tag} exceptions {key['handle']}")
    time.sleep(2)
    for reader in readers:
        reader.close()

    wait_until_no_calls(client)
    assert client.drop("long")


def check_uploads_outgrow_memory(_, client):
    # Short cells that all differ take the most memory. Any one of these tables fits, but not all.
    lines = ["a,b,c,d"] + [",".join([f"{n:x}"] * 4) for n in range(250_000)]

    def outcome(name):
        uploader = Client()
        reply = uploader.upload(name, lines)
        assert uploader.ask("stats")[0]["type"] == "stats"
        return reply.get("code", reply["type"])

    names = [f"t{n}" for n in range(12)]
    outcomes = list(ThreadPoolExecutor(len(names)).map(outcome, names))
    assert set(outcomes) == {"uploaded", "full"}, outcomes
    for name, it in zip(names, outcomes):
        assert client.drop(name) == (it == "uploaded")
    assert outcome("last") == "uploaded"


def check_views_outgrow_memory(_, client):
    client.upload("t", ["a,b,c,d"] + [",".join([f" {n:x}"] * 4) for n in range(250_000)])

    # These share their table's cells, so there's room for any number.
    for n in range(100):
        assert client.view(f"slim{n}", "t", without=["a"])["type"] == "view"

    # Each of these is as large as the table.
    names = [f"v{n}" for n in range(12)]
    replies = [client.view(name, "t", trim=["*"]) for name in names]
    outcomes = [reply.get("code", reply["type"]) for reply in replies]
    assert set(outcomes) == {"view", "full"}, outcomes
    for name, it in zip(names, outcomes):
        assert client.drop(name) == (it == "view")
    assert client.view("last", "t", trim=["*"])["type"] == "view"


run_checks(
    check_search_outgrows_memory,
    check_replies_outgrow_memory,
    check_uploads_outgrow_memory,
    check_views_outgrow_memory,
    STET_MEMORY="512M",
)
