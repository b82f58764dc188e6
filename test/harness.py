"""Starts the built server and talks to it, for the scripts in this folder."""
import contextlib
import os
import pathlib
import re
import resource
import signal
import socket
import subprocess
import time

PORT = int(os.environ["PORT"])
TOKEN = os.urandom(16).hex()

# Untracking keys that aren't tracked changes nothing, but the log grows until a snapshot is due.
FILLER = "UNTRACK " + " ".join(["x" * 1_000] * 128)


class Client:
    def __init__(self):
        self.socket = socket.create_connection(("127.0.0.1", PORT), timeout=120)
        self.replies = self.socket.makefile("r")

    def send(self, request):
        self.socket.sendall(f"{request}\n".encode())

    def read(self):
        return self.replies.readline().rstrip("\n")

    def ask(self, request):
        self.send(request)
        return self.read()

    def close(self):
        self.replies.close()
        self.socket.close()

    def listing(self, request):
        return [self.read() for _ in range(int(self.ask(request).removeprefix("OK ")))]

    def owners(self):
        return self.ask_about_keys("OWNER")

    def routes(self):
        return self.ask_about_keys("ROUTE")

    def ask_about_keys(self, command):
        self.send("\n".join(f"{command} {i}" for i in range(200)))
        return [self.read() for _ in range(200)]


def operator():
    client = Client()
    assert client.ask(f"AUTH {TOKEN}") == "OK"
    return client


class Server:
    def __init__(self, data):
        self.data = data
        self.process = None

    def start(self, **variables):
        self.process = subprocess.Popen(
            [os.environ["PROGRAM"], "--listen", f"127.0.0.1:{PORT}", "--data", self.data],
            env={**os.environ, "OPERATOR_TOKEN": TOKEN, **variables},
            stdout=subprocess.PIPE,
        )
        assert self.process.stdout.readline().startswith(b"listening on")

    def stop(self):
        self.process.terminate()
        assert self.process.wait(60) == 0

    def kill(self):
        self.process.kill()
        assert self.process.wait(60) == -9

    def restart(self, **variables):
        self.stop()
        self.start(**variables)


@contextlib.contextmanager
def running(data="data", **variables):
    server = Server(data)
    server.start(**variables)
    try:
        yield server
    finally:
        server.process.kill()
        server.process.wait()


def soon(test):
    deadline = time.monotonic() + 60
    while not (holds := test()) and time.monotonic() < deadline:
        time.sleep(0.05)
    return holds


def counts(reply):
    fields = dict(word.split("=") for word in reply.split()[1:])
    return int(fields["moved"]), int(fields["kept"])


def keys(first, count):
    """Returns consecutive numbers as keys, for a TRACK or an UNTRACK."""
    return " ".join(str(i) for i in range(first, first + count))


def track_until_full(op, most=1_000_000, batch=2_000):
    """Tracks keys from 0 up, until there are `most` or memory is short, and returns how many."""
    for first in range(0, most, batch):
        reply = op.ask(f"TRACK {keys(first, batch)}")
        if reply == "ERR try_later":
            return first
        assert reply == f"OK {first + batch}", reply
    return most


def track(op, count):
    assert track_until_full(op, count, batch=10_000) == count


def untrack_all(op, count, batch):
    for first in range(0, count, batch):
        assert op.ask(f"UNTRACK {keys(first, batch)}") == f"OK {count - first - batch}"


def set_up_slow_fleet(op, key_count=100_000):
    """Makes a fleet of 1,000 nodes, in which `big` owns nearly all of the keys.

    A step on `big` takes 2 to 3 s for each 100,000 keys, and one on `a`, `b` or `c` is quick. The
    other nodes weigh 1,396 in all, so at that weight `big` keeps half of the keys.
    """
    small = " ".join(f"n{i}=1" for i in range(996))
    assert op.ask(f"INIT big=1000000 a=100 b=200 c=100 {small}") == "OK"
    track(op, key_count)


def flood(count, requests):
    """Opens connections that never sign in or read, and sends what each will take."""
    _, most_files = resource.getrlimit(resource.RLIMIT_NOFILE)
    resource.setrlimit(resource.RLIMIT_NOFILE, (most_files, most_files))
    strangers = [socket.socket() for _ in range(count)]
    for stranger in strangers:
        stranger.setsockopt(socket.SOL_SOCKET, socket.SO_RCVBUF, 2_048)
        stranger.connect(("127.0.0.1", PORT))
        stranger.setblocking(False)
    for stranger in strangers:
        with contextlib.suppress(ConnectionError):  # It may have been turned away.
            stranger.send(requests)
    return strangers


def readme_commands(heading=None):
    """Returns README.md's blocks of commands, or just those under a heading."""
    text = (pathlib.Path(__file__).resolve().parent.parent / "README.md").read_text()
    if heading:
        assert f"\n## {heading}\n" in text, f"README.md has no steps for {heading}"
        text = text.split(f"\n## {heading}\n")[1].split("\n## ")[0]
    return re.findall(r"(?:^    .*\n+)+", text.replace("7000", str(PORT)), re.MULTILINE)


@contextlib.contextmanager
def readme_shell():
    """Starts a shell in which the server has been built, and ends all that it started."""
    os.mkdir("tmp")
    os.symlink(os.environ["PROGRAM"], "tmp/main")
    shell = subprocess.Popen(
        ["timeout", "120", "bash"],
        env={**os.environ, "OPERATOR_TOKEN": TOKEN},
        stdin=subprocess.PIPE,
        stdout=subprocess.PIPE,
        text=True,
        start_new_session=True,
    )
    try:
        yield shell
    finally:
        with contextlib.suppress(ProcessLookupError):  # They may all have exited.
            os.killpg(shell.pid, signal.SIGKILL)
        shell.wait()
