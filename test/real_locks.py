#!/usr/bin/env python3
"""Real players, who are killed, stopped and raced, under the kernel's own locks."""
import fcntl
import itertools
import os
import random
import signal
import subprocess
import time

from harness import CELLS, ENTRANCE, WIDTH, Player, Snapshot
from harness import carve, cave, offset, routes_to, turn, wait_until


def a_killed_hauler_drops_the_treasure_once():
    ann, bob, cy = Player("ann"), Player("bob"), Player("cy")
    ann.walk_to(Snapshot().lying[0])
    ann.press("g")
    wait_until(lambda: "carried" in Snapshot().places[0])
    now = Snapshot()
    fell_at = routes_to(now.ground, ENTRANCE)[now.explorers["ann"]]
    ann.walk_to(fell_at)
    assert fell_at in Snapshot().lit

    ann.kill()
    assert fell_at not in Snapshot().lit
    bob.wait_for("The tin cup fell where ann stood")
    cy.wait_for("The tin cup fell where ann stood")
    assert Snapshot().places[0] == {"lying": fell_at}
    assert sum("dropped" in item for item in Snapshot().ledger["news"]) == 1

    bob.walk_to(fell_at)
    bob.press("g")
    wait_until(lambda: "carried" in Snapshot().places[0])
    bob.walk_to(ENTRANCE)
    assert Snapshot().ledger["scores"] == {"bob": 5}
    bob.kill()
    cy.kill()
    assert not Snapshot().lit


def a_suspended_beacon_earns_and_a_killed_one_does_not():
    dee, eve = Player("dee"), Player("eve")
    harp = Snapshot().places[2]["lying"]
    dee.walk_to(harp)
    dee.press("gc")
    eve.wait_for("dee calls for a beacon, at the !")
    eve.walk_to(harp)
    eve.press("b")
    dee.wait_for("Steps home")
    with turn():
        eve.process.send_signal(signal.SIGSTOP)
        os.waitpid(eve.process.pid, os.WUNTRACED)
    for _ in range(10):
        now = Snapshot()
        dee.walk_to(routes_to(now.ground, ENTRANCE)[now.explorers["dee"]])

    # This lock runs on past the file's end, so nobody notices the death.
    fcntl.lockf(cave(), fcntl.LOCK_SH, 0, offset(CELLS[-1]))
    eve.kill()
    dee.walk_to(ENTRANCE)
    now = Snapshot()
    fcntl.lockf(cave(), fcntl.LOCK_UN)
    tally = now.ledger["treasures"][2]["tally"]
    assert "eve" in now.explorers and tally["credits"] == {"eve": 10}
    assert now.ledger["scores"] == {"bob": 5, "dee": 15, "eve": 15 * 10 // tally["steps"]}
    dee.kill()


def a_player_comes_back_where_they_were_cut_off():
    fay = Player("fay", options=["--resume"])
    fay.wait_for("You start at the entrance.")
    assert Snapshot().explorers["fay"] == ENTRANCE
    for treasure, ending in ((1, signal.SIGHUP), (3, signal.SIGKILL)):
        place = Snapshot().places[treasure]["lying"]
        fay.walk_to(place)
        fay.press("g")
        wait_until(lambda: "carried" in Snapshot().places[treasure])
        fay.process.send_signal(ending)
        fay.process.wait(30)
        before = Snapshot()

        fay = Player("fay", options=["--resume"])
        fay.wait_for("fay came back into the cave.")
        now = Snapshot()
        assert now.explorers == {"fay": place} and place in now.lit
        assert now.places[treasure] == {"lying": place} and now.ground == before.ground
        assert now.ledger["scores"] == before.ledger["scores"]
    fay.kill()


def lit_cells_hold_while_a_crowd_shifts_the_rest():
    beacon = Player("beacon")
    beacon.walk_to(ENTRANCE + 21)
    bright = Snapshot().lit
    beacon.press("b")
    wait_until(lambda: Snapshot().lit > bright)

    # This script lights a row too, as any program may.
    row = range(6 * WIDTH, 7 * WIDTH)
    with turn():
        fcntl.lockf(cave(), fcntl.LOCK_SH, WIDTH, offset(row[0]))
    start = Snapshot()
    held = start.lit | set(row)

    chance, changes, previous = random.Random(1), 0, start
    crowd = [Player(f"p{n}") for n in range(8)]
    for round_number in itertools.count(1):
        if round_number > 200 and changes >= 30:
            break
        assert round_number < 2000, "the dark hardly shifts"
        for member in crowd:
            member.press("-" + chance.choice("hjkl g"))
        if round_number % 20 == 0:
            crowd.pop(0).kill()
            crowd.append(Player(f"p{round_number}"))
        time.sleep(0.02)
        now = Snapshot()
        assert all(now.ground[cell] == start.ground[cell] for cell in held)
        changes += now.ground != previous.ground
        previous = now

    for member in [beacon, *crowd]:
        member.kill()


def a_stalled_cave_says_so_and_recovers():
    ann = Player("ann")
    with turn():
        ann.wait_for("holding the cave still")
    ann.walk_to(ENTRANCE + 1)
    with turn():
        ann.press("q")
        assert ann.process.wait(30) == 0


def a_player_stopped_in_line_behind_a_backup_stalls_nobody():
    ann, bob = Player("ann"), Player("bob")
    fcntl.lockf(cave(), fcntl.LOCK_SH)
    bob.press("l")
    time.sleep(0.3)
    bob.process.send_signal(signal.SIGSTOP)
    os.waitpid(bob.process.pid, os.WUNTRACED)
    fcntl.lockf(cave(), fcntl.LOCK_UN)
    for _ in range(10):
        ann.walk_to(ENTRANCE + 1)
        ann.walk_to(ENTRANCE)
    ann.kill()
    bob.kill()


def a_cave_that_is_swapped_gets_one_line():
    swaps = [
        "rm cave",
        "mv cave old",
        'mv cave old; "$PROGRAM" new cave --seed 8',
        "cp cave backup; mv backup cave",
        "cp cave backup; mv -b backup cave",
        "ln cave other; rm cave",
        "ln cave other; cp cave backup; mv backup cave",
        "cp cave backup; ln -sf backup link",
        "mv cave old; ln -s link cave",
        'mv "$PWD" "$PWD.old"',
    ]
    for number, swap in enumerate(swaps):
        folder = f"swap{number}"
        os.mkdir(folder)
        path = carve(f"{folder}/cave")
        if "link" in swap:
            os.symlink("cave", path := f"{folder}/link")
        ann = Player("ann", path, stderr=subprocess.PIPE)
        harmless = "ln cave other; rm other; mv cave old; mv old cave"
        subprocess.run(harmless, shell=True, cwd=folder, check=True)
        ann.press("ll")
        ann.wait_for("Rubble can shift")
        subprocess.run(swap, shell=True, cwd=folder, check=True)
        ann.press("h")
        assert ann.process.wait(30) == 1
        errors = ann.process.stderr.read().decode()
        assert errors == "lanterns: the cave has been moved, removed or replaced\n", (swap, errors)


carve("cave", seed=2)
try:
    a_killed_hauler_drops_the_treasure_once()
    a_suspended_beacon_earns_and_a_killed_one_does_not()
    a_player_comes_back_where_they_were_cut_off()
    lit_cells_hold_while_a_crowd_shifts_the_rest()
    a_stalled_cave_says_so_and_recovers()
    a_player_stopped_in_line_behind_a_backup_stalls_nobody()
    a_cave_that_is_swapped_gets_one_line()
finally:
    for player in Player.everyone:
        player.process.kill()
