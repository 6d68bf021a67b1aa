# What the scripts share: starting the built server, and talking to it.
import contextlib
import json
import os
import random
import socket
import subprocess
import time

PORT = int(os.environ["PORT"])
TIMEOUT = 120
LAST_TYPES = {"done", "canceled", "error", "page", "uploaded", "view", "dropped", "stats", "bye"}


@contextlib.contextmanager
def running_server(**settings):
    command = [os.environ["PROGRAM"], "--port", str(PORT)]
    server = subprocess.Popen(command, stdout=subprocess.PIPE, env={**os.environ, **settings})
    try:
        assert server.stdout.readline(), "the server didn't start"
        yield server
    finally:
        server.kill()
        server.wait()


def cpu_seconds(server):
    with open(f"/proc/{server.pid}/stat") as stat:
        user, system = stat.read().split()[13:15]
    return (int(user) + int(system)) / os.sysconf("SC_CLK_TCK")


class Client:
    def __init__(self):
        self.socket = socket.create_connection(("127.0.0.1", PORT), timeout=TIMEOUT)
        self.lines = self.socket.makefile("rb")

    def send(self, line, body=b""):
        self.socket.sendall(line.encode() + b"\n" + body)

    def read(self):
        return json.loads(self.lines.readline())

    def read_call(self):
        replies = [self.read()]
        while replies[-1]["type"] not in LAST_TYPES:
            replies.append(self.read())
        return replies

    def ask(self, request, body=b""):
        start = time.monotonic()
        self.send("c " + request, body)
        replies = self.read_call()
        if time.monotonic() - start > 0.2:
            print(f"{time.monotonic() - start:5.1f} s  {request[:80]}", flush=True)
        return replies

    def ask_within(self, seconds, request):
        deadline = time.monotonic() + seconds
        self.socket.settimeout(seconds)
        self.send("c " + request)
        replies = []
        while not replies or replies[-1]["type"] not in LAST_TYPES:
            replies.append(self.read())
            assert time.monotonic() < deadline, f"{request} took over {seconds} s"
        self.socket.settimeout(TIMEOUT)
        return replies

    def upload(self, name, lines):
        body = "".join(line + "\n" for line in lines).encode()
        return self.ask(f"upload {name} {len(body)}", body)[0]

    def view(self, name, table, **definition):
        return self.ask(f"view {name} {table} {json.dumps(definition)}")[0]

    def exception_rows(self, finding):
        rows, offset = [], 0
        while offset is not None:
            [page] = self.ask(f"exceptions {finding['handle']} offset={offset} limit=1000")
            rows += [exception["row"] for exception in page["rows"]]
            offset = page.get("next")
        return rows


def random_table(rows, columns, values, id_prefix=""):
    rng, texts = random.Random(1), [str(n) for n in range(values)]
    header = "id," + ",".join(f"c{n}" for n in range(columns))
    return [header] + [
        f"{id_prefix}{n}," + ",".join(rng.choices(texts, k=columns)) for n in range(rows)
    ]


def findings(replies):
    assert replies[-1]["type"] == "done", replies[-1]
    return [reply for reply in replies if "handle" in reply]


def summary(found, *fields):
    return [tuple(finding[field] for field in fields) for finding in found]


def wait_until_no_calls(client):
    deadline = time.monotonic() + 20
    while client.ask("stats")[0]["running_calls"] > 0:
        assert time.monotonic() < deadline, "searches outlived their connections"
        time.sleep(0.05)
