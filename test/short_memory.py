#!/usr/bin/env python3
# Tries the built server under a memory limit that's smaller than its cache.
import random

from client import Client, findings, running_server


def check_search_outgrows_memory(client):
    # Its 697 groupings take over 1 GB.
    rng = random.Random(1)
    lines = [",".join(f"c{n}" for n in range(16))]
    lines += [",".join(rng.choices("0123456789", k=16)) for _ in range(200_000)]
    client.upload("digits", lines)
    assert findings(client.ask("keys digits")) == []
    assert Client().ask("drop digits")[0]["type"] == "dropped"


with running_server(STET_MEMORY="512M"):
    check_search_outgrows_memory(Client())
