#!/usr/bin/env python3
"""Plays the built program, $PROGRAM, on pseudo-terminals, and watches the real file and its locks.

Nothing here shares code with the game: it reads the file and asks the kernel for itself.
"""
import collections
import contextlib
import fcntl
import itertools
import json
import os
import pty
import random
import re
import signal
import struct
import subprocess
import termios
import threading
import time
import zlib

PROGRAM = os.environ["PROGRAM"]
WIDTH, HEIGHT = 39, 19
CELLS = range(WIDTH * HEIGHT)
ENTRANCE = 9 * WIDTH
KEYS = {1: "l", -1: "h", WIDTH: "j", -WIDTH: "k"}

subprocess.run([PROGRAM, "new", "cave", "--seed", "2"], check=True)
cave = os.open("cave", os.O_RDWR)


def offset(cell):
    return 40 * (cell // WIDTH + 1) + cell % WIDTH


def is_locked(cell):
    query = struct.pack("hhqqi4x", fcntl.F_WRLCK, 0, offset(cell), 1, 0)
    return struct.unpack("hhqqi4x", fcntl.fcntl(cave, fcntl.F_GETLK, query))[0] != fcntl.F_UNLCK


@contextlib.contextmanager
def turn():
    fcntl.lockf(cave, fcntl.LOCK_SH, 1, 0)
    yield
    fcntl.lockf(cave, fcntl.LOCK_UN, 1, 0)


def routes_to(ground, goal):
    """For each cell that's connected to the goal, the next cell on the way there."""
    onward, queue = {goal: goal}, collections.deque([goal])
    while queue:
        cell = queue.popleft()
        for near in (cell + step for step in KEYS):
            is_beside = near in CELLS and abs(near % WIDTH - cell % WIDTH) <= 1
            if is_beside and ground[near] in ".," and near not in onward:
                onward[near] = cell
                queue.append(near)
    return onward


class Snapshot:
    """The cave at one moment, in which everyone and everything has to be connected."""

    def __init__(self):
        with turn():
            data = os.pread(cave, 1 << 20, 0)
            self.lit = {cell for cell in CELLS if is_locked(cell)}
        self.ground = [chr(data[offset(cell)]) for cell in CELLS]
        versions = []
        for header in (data[1024:1052], data[1536:1564]):
            number, at, size, checksum = struct.unpack("<QQQI", header)
            if zlib.crc32(header[:24] + data[at : at + size]) == checksum:
                versions.append((number, data[at : at + size]))
        self.ledger = json.loads(max(versions)[1])
        self.explorers = {it["name"]: it["at"] for _, it in self.ledger["explorers"]}
        self.places = [treasure["place"] for treasure in self.ledger["treasures"]]
        self.lying = [place["lying"] for place in self.places if "lying" in place]

        connected = routes_to(self.ground, ENTRANCE)
        assert all(cell in connected for cell in [*self.explorers.values(), *self.lying])
        assert len(self.places) == 7


def wait_until(condition):
    deadline = time.monotonic() + 30
    while not condition():
        assert time.monotonic() < deadline, "it didn't happen in time"
        time.sleep(0.005)


class Player:
    everyone = []

    def __init__(self, name, path="cave", stderr=None, options=()):
        self.name, self.screen = name, b""
        self.keyboard, terminal = pty.openpty()
        fcntl.ioctl(terminal, termios.TIOCSWINSZ, struct.pack("4H", 24, 80, 0, 0))
        command = [PROGRAM, "play", path, "--name", name, *options]
        self.process = subprocess.Popen(command, stdin=terminal, stdout=terminal, stderr=stderr)
        Player.everyone.append(self)
        os.close(terminal)
        threading.Thread(target=self.read_screen, daemon=True).start()
        wait_until(lambda: b"Oil" in self.screen)

    def read_screen(self):
        with contextlib.suppress(OSError):  # This is how Linux says that the program has ended.
            while output := os.read(self.keyboard, 65536):
                self.screen += output

    def press(self, keys):
        os.write(self.keyboard, keys.encode())

    def wait_for(self, text):
        """Ctrl-L has the game draw its whole screen, on which it moves the cursor over spaces."""

        def is_shown():
            self.press("\x0c")
            time.sleep(0.1)
            return text.encode() in re.sub(rb"\x1b\[\d+;\d+H", b" ", self.screen)

        wait_until(is_shown)

    def walk_to(self, goal):
        """With a flame of low or more, the next cell is lit, so it's still open for the step."""
        while (here := (now := Snapshot()).explorers[self.name]) != goal:
            self.press(KEYS[routes_to(now.ground, goal)[here] - here])
            wait_until(lambda: Snapshot().explorers[self.name] != here)

    def kill(self):
        assert self.process.poll() is None, self.screen[-300:]
        self.process.kill()
        self.process.wait()


def a_killed_hauler_drops_the_treasure_once():
    ann, bob, cy = Player("ann"), Player("bob"), Player("cy")
    ann.walk_to(Snapshot().lying[0])
    ann.press("g")
    wait_until(lambda: "carried" in Snapshot().places[0])
    now = Snapshot()
    fell_at = routes_to(now.ground, ENTRANCE)[now.explorers["ann"]]
    ann.walk_to(fell_at)
    assert fell_at in Snapshot().lit

    ann.kill()
    assert fell_at not in Snapshot().lit
    bob.wait_for("The tin cup fell where ann stood")
    cy.wait_for("The tin cup fell where ann stood")
    assert Snapshot().places[0] == {"lying": fell_at}
    assert sum("dropped" in item for item in Snapshot().ledger["news"]) == 1

    bob.walk_to(fell_at)
    bob.press("g")
    wait_until(lambda: "carried" in Snapshot().places[0])
    bob.walk_to(ENTRANCE)
    assert Snapshot().ledger["scores"] == {"bob": 5}
    bob.kill()
    cy.kill()
    assert not Snapshot().lit


def a_suspended_beacon_earns_and_a_killed_one_does_not():
    dee, eve = Player("dee"), Player("eve")
    harp = Snapshot().places[2]["lying"]
    dee.walk_to(harp)
    dee.press("gc")
    eve.wait_for("dee calls for a beacon, at the !")
    eve.walk_to(harp)
    eve.press("b")
    dee.wait_for("Steps home")
    with turn():
        eve.process.send_signal(signal.SIGSTOP)
        os.waitpid(eve.process.pid, os.WUNTRACED)
    for _ in range(10):
        now = Snapshot()
        dee.walk_to(routes_to(now.ground, ENTRANCE)[now.explorers["dee"]])

    # This lock runs on past the file's end, so nobody notices the death.
    fcntl.lockf(cave, fcntl.LOCK_SH, 0, offset(CELLS[-1]))
    eve.kill()
    dee.walk_to(ENTRANCE)
    now = Snapshot()
    fcntl.lockf(cave, fcntl.LOCK_UN)
    tally = now.ledger["treasures"][2]["tally"]
    assert "eve" in now.explorers and tally["credits"] == {"eve": 10}
    assert now.ledger["scores"] == {"bob": 5, "dee": 15, "eve": 15 * 10 // tally["steps"]}
    dee.kill()


def a_player_comes_back_where_they_were_cut_off():
    fay = Player("fay", options=["--resume"])
    fay.wait_for("You start at the entrance.")
    assert Snapshot().explorers["fay"] == ENTRANCE
    for treasure, ending in ((1, signal.SIGHUP), (3, signal.SIGKILL)):
        place = Snapshot().places[treasure]["lying"]
        fay.walk_to(place)
        fay.press("g")
        wait_until(lambda: "carried" in Snapshot().places[treasure])
        fay.process.send_signal(ending)
        fay.process.wait(30)
        before = Snapshot()

        fay = Player("fay", options=["--resume"])
        fay.wait_for("fay came back into the cave.")
        now = Snapshot()
        assert now.explorers == {"fay": place} and place in now.lit
        assert now.places[treasure] == {"lying": place} and now.ground == before.ground
        assert now.ledger["scores"] == before.ledger["scores"]
    fay.kill()


def lit_cells_hold_while_a_crowd_shifts_the_rest():
    beacon = Player("beacon")
    beacon.walk_to(ENTRANCE + 21)
    bright = Snapshot().lit
    beacon.press("b")
    wait_until(lambda: Snapshot().lit > bright)

    # This script lights a row too, as any program may.
    row = range(6 * WIDTH, 7 * WIDTH)
    with turn():
        fcntl.lockf(cave, fcntl.LOCK_SH, WIDTH, offset(row[0]))
    start = Snapshot()
    held = start.lit | set(row)

    chance, changes, previous = random.Random(1), 0, start
    crowd = [Player(f"p{n}") for n in range(8)]
    for round_number in itertools.count(1):
        if round_number > 200 and changes >= 30:
            break
        assert round_number < 2000, "the dark hardly shifts"
        for member in crowd:
            member.press("-" + chance.choice("hjkl g"))
        if round_number % 20 == 0:
            crowd.pop(0).kill()
            crowd.append(Player(f"p{round_number}"))
        time.sleep(0.02)
        now = Snapshot()
        assert all(now.ground[cell] == start.ground[cell] for cell in held)
        changes += now.ground != previous.ground
        previous = now

    for member in [beacon, *crowd]:
        member.kill()


def a_stalled_cave_says_so_and_recovers():
    ann = Player("ann")
    with turn():
        ann.wait_for("holding the cave still")
    ann.walk_to(ENTRANCE + 1)
    with turn():
        ann.press("q")
        assert ann.process.wait(30) == 0


def a_player_stopped_in_line_behind_a_backup_stalls_nobody():
    ann, bob = Player("ann"), Player("bob")
    fcntl.lockf(cave, fcntl.LOCK_SH)
    bob.press("l")
    time.sleep(0.3)
    bob.process.send_signal(signal.SIGSTOP)
    os.waitpid(bob.process.pid, os.WUNTRACED)
    fcntl.lockf(cave, fcntl.LOCK_UN)
    for _ in range(10):
        ann.walk_to(ENTRANCE + 1)
        ann.walk_to(ENTRANCE)
    ann.kill()
    bob.kill()


def carve(path):
    subprocess.run([PROGRAM, "new", path, "--seed", "7"], check=True)
    return path


def a_cave_that_is_swapped_gets_one_line():
    swaps = [
        "rm cave",
        "mv cave old",
        'mv cave old; "$PROGRAM" new cave --seed 8',
        "cp cave backup; mv backup cave",
        "cp cave backup; mv -b backup cave",
        "ln cave other; rm cave",
        "ln cave other; cp cave backup; mv backup cave",
        "cp cave backup; ln -sf backup link",
        "mv cave old; ln -s link cave",
        'mv "$PWD" "$PWD.old"',
    ]
    for number, swap in enumerate(swaps):
        folder = f"swap{number}"
        os.mkdir(folder)
        path = carve(f"{folder}/cave")
        if "link" in swap:
            os.symlink("cave", path := f"{folder}/link")
        ann = Player("ann", path, stderr=subprocess.PIPE)
        harmless = "ln cave other; rm other; mv cave old; mv old cave"
        subprocess.run(harmless, shell=True, cwd=folder, check=True)
        ann.press("ll")
        ann.wait_for("Rubble can shift")
        subprocess.run(swap, shell=True, cwd=folder, check=True)
        ann.press("h")
        assert ann.process.wait(30) == 1
        errors = ann.process.stderr.read().decode()
        assert errors == "lanterns: the cave has been moved, removed or replaced\n", (swap, errors)


try:
    a_killed_hauler_drops_the_treasure_once()
    a_suspended_beacon_earns_and_a_killed_one_does_not()
    a_player_comes_back_where_they_were_cut_off()
    lit_cells_hold_while_a_crowd_shifts_the_rest()
    a_stalled_cave_says_so_and_recovers()
    a_player_stopped_in_line_behind_a_backup_stalls_nobody()
    a_cave_that_is_swapped_gets_one_line()
finally:
    for player in Player.everyone:
        player.process.kill()
