#!/usr/bin/env python3
# Times small searches while other clients keep the server busy.
import time

from client import Client, findings, random_table, running_server


def check_beside_four_long_tables(client):
    lines = random_table(1_000_000, 28, 10)
    for n in range(4):
        client.upload(f"b{n}", lines)
    client.upload("small", random_table(1000, 30, 100))

    other = Client()
    for n in range(4):
        other.send(f"{n} keys b{n}")
    time.sleep(1)
    beside = client.ask_within(5, "keys small")
    for n in range(4):
        other.send(f"{n} cancel")
        assert other.read_call()[-1]["type"] == "canceled"
    assert findings(beside) and beside == client.ask("keys small")


with running_server():
    check_beside_four_long_tables(Client())
