#!/usr/bin/env python3
# Times small searches while other clients keep the server busy.
import time

from client import Client, findings, random_table_with_id, running_server


def check_beside_four_long_tables(client):
    lines = random_table_with_id(1_000_000, 28, 10)
    for n in range(4):
        client.upload(f"b{n}", lines)
    client.upload("small", random_table_with_id(1000, 30, 100))

    other = Client()
    for n in range(4):
        other.send(f"{n} keys b{n}")
    time.sleep(1)
    beside = client.ask_within(5, "keys small")
    for n in range(4):
        other.send(f"{n} cancel")
        assert other.read_call()[-1]["type"] == "canceled"
    assert findings(beside) and beside == client.ask("keys small")


def check_every_kind_beside(client, lines, search, count):
    # No two of these tables share any work.
    for n in range(count):
        client.upload(f"large{n}", lines)
    for name in ["a", "b", "c"]:
        client.upload(name, random_table_with_id(1000, 24, 100))
    others = [Client() for _ in range(4)]
    for n in range(count):
        others[n % 4].send(f"{n} " + search.format(f"large{n}"))
    time.sleep(1)

    keys = findings(client.ask_within(10, "keys a"))
    assert client.ask_within(10, f"exceptions {keys[-1]['handle']}")[0]["type"] == "page"
    assert findings(client.ask_within(10, "dependencies b"))
    assert findings(client.ask_within(10, "links c a max_columns=2"))
    assert client.stat("running_calls") == count


with running_server():
    check_beside_four_long_tables(Client())

# A search can be large for its rows, its sets of columns, or the work of judging each set.
long_table = random_table_with_id(300_000, 40, 10)
for load in [
    (long_table, "keys {0}", 16),
    (long_table, "links {0} {0}", 8),
    (long_table, "dependencies {0} max_exceptions=10000", 4),
    (random_table_with_id(1000, 200, 4), "keys {0}", 60),
    (random_table_with_id(4000, 100, 10), "dependencies {0} max_exceptions=1000", 60),
]:
    with running_server():
        check_every_kind_beside(Client(), *load)
