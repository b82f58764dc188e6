"""Starts the built server and talks to it, for the scripts in this folder."""
import contextlib
import os
import resource
import socket
import subprocess

PORT = int(os.environ["PORT"])
TOKEN = os.urandom(16).hex()

# Untracking keys that aren't tracked changes nothing, but the log grows until a snapshot is due.
FILLER = "UNTRACK " + " ".join(["x" * 1_000] * 128)


class Client:
    def __init__(self):
        self.socket = socket.create_connection(("127.0.0.1", PORT), timeout=120)
        self.replies = self.socket.makefile("r")

    def send(self, request):
        self.socket.sendall(f"{request}\n".encode())

    def read(self):
        return self.replies.readline().rstrip("\n")

    def ask(self, request):
        self.send(request)
        return self.read()

    def close(self):
        self.replies.close()
        self.socket.close()

    def listing(self, request):
        return [self.read() for _ in range(int(self.ask(request).removeprefix("OK ")))]

    def owners(self):
        return self.ask_about_keys("OWNER")

    def routes(self):
        return self.ask_about_keys("ROUTE")

    def ask_about_keys(self, command):
        self.send("\n".join(f"{command} {i}" for i in range(200)))
        return [self.read() for _ in range(200)]


def operator():
    client = Client()
    assert client.ask(f"AUTH {TOKEN}") == "OK"
    return client


class Server:
    def __init__(self, data):
        self.data = data
        self.process = None

    def start(self, **variables):
        self.process = subprocess.Popen(
            [os.environ["PROGRAM"], "--listen", f"127.0.0.1:{PORT}", "--data", self.data],
            env={**os.environ, "OPERATOR_TOKEN": TOKEN, **variables},
            stdout=subprocess.PIPE,
        )
        assert self.process.stdout.readline().startswith(b"listening on")

    def stop(self):
        self.process.terminate()
        assert self.process.wait(60) == 0

    def kill(self):
        self.process.kill()
        assert self.process.wait(60) == -9

    def restart(self, **variables):
        self.stop()
        self.start(**variables)


@contextlib.contextmanager
def running(data="data", **variables):
    server = Server(data)
    server.start(**variables)
    try:
        yield server
    finally:
        server.process.kill()
        server.process.wait()


def counts(reply):
    fields = dict(word.split("=") for word in reply.split()[1:])
    return int(fields["moved"]), int(fields["kept"])


def track_until_full(op):
    """Tracks a million keys, or as many as the memory limit allows, and returns how many."""
    for first in range(0, 1_000_000, 2_000):
        reply = op.ask("TRACK " + " ".join(str(i) for i in range(first, first + 2_000)))
        if reply == "ERR try_later":
            return first
        assert reply == f"OK {first + 2_000}", reply
    return 1_000_000


def set_up_slowest_step(op):
    """Gives one of 1,000 nodes nearly all of a million keys, and returns the DRAIN to send."""
    assert op.ask("INIT big=1000000 " + " ".join(f"node-{i}=1" for i in range(999))) == "OK"
    for first in range(0, 1_000_000, 10_000):
        keys = " ".join(str(i) for i in range(first, first + 10_000))
        assert op.ask(f"TRACK {keys}") == f"OK {first + 10_000}"
    return "DRAIN big 1000"


def set_up_slow_fleet(op):
    """Makes a fleet in which a step on `big` takes 2 to 3 s, and one on `a`, `b` or `c` is quick."""
    small = " ".join(f"n{i}=1" for i in range(996))
    assert op.ask(f"INIT big=1000000 a=100 b=200 c=100 {small}") == "OK"
    for first in range(0, 100_000, 10_000):
        keys = " ".join(str(i) for i in range(first, first + 10_000))
        assert op.ask(f"TRACK {keys}") == f"OK {first + 10_000}"


def flood(count, requests):
    """Opens connections that never sign in or read, and sends what each will take."""
    _, most_files = resource.getrlimit(resource.RLIMIT_NOFILE)
    resource.setrlimit(resource.RLIMIT_NOFILE, (most_files, most_files))
    strangers = [socket.socket() for _ in range(count)]
    for stranger in strangers:
        stranger.setsockopt(socket.SOL_SOCKET, socket.SO_RCVBUF, 2_048)
        stranger.connect(("127.0.0.1", PORT))
        stranger.setblocking(False)
    for stranger in strangers:
        with contextlib.suppress(ConnectionError):  # It may have been turned away.
            stranger.send(requests)
    return strangers
