"""Plays the built program, $PROGRAM, on pseudo-terminals, and watches the real file and its locks.

Nothing here shares code with the game: it reads the file and asks the kernel for itself.
"""
import collections
import contextlib
import fcntl
import functools
import json
import os
import pty
import re
import struct
import subprocess
import termios
import threading
import time
import zlib

PROGRAM = os.environ["PROGRAM"]
WIDTH, HEIGHT = 39, 19
CELLS = range(WIDTH * HEIGHT)
ENTRANCE = 9 * WIDTH
KEYS = {1: "l", -1: "h", WIDTH: "j", -WIDTH: "k"}


def carve(path, seed=7):
    subprocess.run([PROGRAM, "new", path, "--seed", str(seed)], check=True)
    return path


@functools.cache
def cave():
    """It stays open, since closing it would end this script's locks."""
    return os.open("cave", os.O_RDWR)


def offset(cell):
    return 40 * (cell // WIDTH + 1) + cell % WIDTH


def is_locked(cell):
    query = struct.pack("hhqqi4x", fcntl.F_WRLCK, 0, offset(cell), 1, 0)
    return struct.unpack("hhqqi4x", fcntl.fcntl(cave(), fcntl.F_GETLK, query))[0] != fcntl.F_UNLCK


@contextlib.contextmanager
def turn():
    fcntl.lockf(cave(), fcntl.LOCK_SH, 1, 0)
    yield
    fcntl.lockf(cave(), fcntl.LOCK_UN, 1, 0)


def routes_to(ground, goal):
    """For each cell that's connected to the goal, the next cell on the way there."""
    onward, queue = {goal: goal}, collections.deque([goal])
    while queue:
        cell = queue.popleft()
        for near in (cell + step for step in KEYS):
            is_beside = near in CELLS and abs(near % WIDTH - cell % WIDTH) <= 1
            if is_beside and ground[near] in ".," and near not in onward:
                onward[near] = cell
                queue.append(near)
    return onward


class Snapshot:
    """The cave at one moment, in which everyone and everything has to be connected."""

    def __init__(self):
        with turn():
            data = os.pread(cave(), 1 << 20, 0)
            self.lit = {cell for cell in CELLS if is_locked(cell)}
        self.ground = [chr(data[offset(cell)]) for cell in CELLS]
        versions = []
        for header in (data[1024:1052], data[1536:1564]):
            number, at, size, checksum = struct.unpack("<QQQI", header)
            if zlib.crc32(header[:24] + data[at : at + size]) == checksum:
                versions.append((number, data[at : at + size]))
        self.ledger = json.loads(max(versions)[1])
        self.explorers = {it["name"]: it["at"] for _, it in self.ledger["explorers"]}
        self.places = [treasure["place"] for treasure in self.ledger["treasures"]]
        self.lying = [place["lying"] for place in self.places if "lying" in place]

        connected = routes_to(self.ground, ENTRANCE)
        assert all(cell in connected for cell in [*self.explorers.values(), *self.lying])
        assert len(self.places) == 7


def wait_until(condition):
    deadline = time.monotonic() + 30
    while not condition():
        assert time.monotonic() < deadline, "it didn't happen in time"
        time.sleep(0.005)


class Terminal:
    everyone = []

    def __init__(self, command, **options):
        self.screen = b""
        self.keyboard, terminal = pty.openpty()
        fcntl.ioctl(terminal, termios.TIOCSWINSZ, struct.pack("4H", 24, 80, 0, 0))
        options.setdefault("stderr", terminal)
        self.process = subprocess.Popen(command, stdin=terminal, stdout=terminal, **options)
        Terminal.everyone.append(self)
        os.close(terminal)
        threading.Thread(target=self.read_screen, daemon=True).start()

    def read_screen(self):
        with contextlib.suppress(OSError):  # This is how Linux says that the program has ended.
            while output := os.read(self.keyboard, 65536):
                self.screen += output

    def press(self, keys):
        os.write(self.keyboard, keys.encode())


class Player(Terminal):
    def __init__(self, name, path="cave", stderr=None, options=()):
        super().__init__([PROGRAM, "play", path, "--name", name, *options], stderr=stderr)
        self.name = name
        wait_until(lambda: b"Oil" in self.screen)

    def wait_for(self, text):
        """Ctrl-L has the game draw its whole screen, on which it moves the cursor over spaces."""

        def is_shown():
            self.press("\x0c")
            time.sleep(0.1)
            return text.encode() in re.sub(rb"\x1b\[\d+;\d+H", b" ", self.screen)

        wait_until(is_shown)

    def walk_to(self, goal):
        """With a flame of low or more, the next cell is lit, so it's still open for the step."""
        while (here := (now := Snapshot()).explorers[self.name]) != goal:
            self.press(KEYS[routes_to(now.ground, goal)[here] - here])
            wait_until(lambda: Snapshot().explorers[self.name] != here)

    def kill(self):
        assert self.process.poll() is None, self.screen[-300:]
        self.process.kill()
        self.process.wait()
