# What the scripts share: starting the built server, talking to it, and drawing tables.
import contextlib
import json
import os
import random
import socket
import subprocess
import time

PORT = int(os.environ["PORT"])
TIMEOUT = 120
LAST_TYPES = {"done", "canceled", "error", "page", "uploaded", "view", "dropped", "stats", "bye"}


@contextlib.contextmanager
def running_server(**settings):
    command = [os.environ["PROGRAM"], "--port", str(PORT)]
    server = subprocess.Popen(command, stdout=subprocess.PIPE, env={**os.environ, **settings})
    try:
        assert server.stdout.readline(), "the server didn't start"
        yield server
    finally:
        server.kill()
        server.wait()


def run_checks(*checks, **settings):
    # Each gets a fresh server, so that none can rely on what another left.
    for check in checks:
        with running_server(**settings) as server:
            check(server, Client())


def cpu_seconds(server):
    with open(f"/proc/{server.pid}/stat") as stat:
        user, system = stat.read().split()[13:15]
    return (int(user) + int(system)) / os.sysconf("SC_CLK_TCK")


class Client:
    def __init__(self):
        self.socket = socket.create_connection(("127.0.0.1", PORT), timeout=TIMEOUT)
        self.lines = self.socket.makefile("rb")

    def close(self):
        self.lines.close()
        self.socket.close()

    def send(self, line, body=b""):
        self.socket.sendall(line.encode() + b"\n" + body)

    def read(self):
        return json.loads(self.lines.readline())

    def read_call(self):
        replies = [self.read()]
        while replies[-1]["type"] not in LAST_TYPES:
            replies.append(self.read())
        return replies

    def ask(self, request, body=b""):
        start = time.monotonic()
        self.send("c " + request, body)
        replies = self.read_call()
        if time.monotonic() - start > 0.2:
            print(f"{time.monotonic() - start:5.1f} s  {request[:80]}", flush=True)
        return replies

    def ask_within(self, seconds, request):
        deadline = time.monotonic() + seconds
        self.socket.settimeout(seconds)
        self.send("c " + request)
        replies = []
        while not replies or replies[-1]["type"] not in LAST_TYPES:
            replies.append(self.read())
            assert time.monotonic() < deadline, f"{request} took over {seconds} s"
        self.socket.settimeout(TIMEOUT)
        return replies

    def upload(self, name, lines):
        body = "".join(line + "\n" for line in lines).encode()
        return self.ask(f"upload {name} {len(body)}", body)[0]

    def view(self, name, table, **definition):
        return self.ask(f"view {name} {table} {json.dumps(definition)}")[0]

    def drop(self, name):
        return self.ask(f"drop {name}")[0]["type"] == "dropped"

    def stat(self, name):
        return self.ask("stats")[0][name]

    def find(self, search):
        return findings(self.ask(search))

    def find_and_count_groupings(self, search, within=None):
        before = self.stat("computed")
        replies = self.ask_within(within, search) if within else self.ask(search)
        return findings(replies), self.stat("computed") - before

    def exception_rows(self, finding):
        rows, offset = [], 0
        while offset is not None:
            [page] = self.ask(f"exceptions {finding['handle']} offset={offset} limit=1000")
            rows += [exception["row"] for exception in page["rows"]]
            offset = page.get("next")
        return rows


def column_names(count):
    return [f"c{n}" for n in range(count)]


# A table is a list of lines of CSV. This one's columns are c0, c1 and so on.
def table_of(rows):
    lines = [",".join(row) for row in rows]
    return [",".join(column_names(lines[0].count(",") + 1))] + lines


# Each cell is a number from 0 up to, but not including, `values`.
def random_rows(rows, columns, values, seed=1):
    rng, texts = random.Random(seed), [str(n) for n in range(values)]
    return (rng.choices(texts, k=columns) for _ in range(rows))


def random_table(rows, columns, values, seed=1):
    return table_of(random_rows(rows, columns, values, seed))


def random_table_with_id(rows, columns, values, id_prefix=""):
    header, *lines = random_table(rows, columns, values)
    return [f"id,{header}"] + [f"{id_prefix}{n},{line}" for n, line in enumerate(lines)]


def findings(replies):
    assert replies[-1]["type"] == "done", replies[-1]
    return [reply for reply in replies if "handle" in reply]


def summary(found, *fields):
    return [tuple(finding[field] for field in fields) for finding in found]


def wait_until_no_calls(client):
    deadline = time.monotonic() + 20
    while client.stat("running_calls") > 0:
        assert time.monotonic() < deadline, "searches outlived their connections"
        time.sleep(0.05)
