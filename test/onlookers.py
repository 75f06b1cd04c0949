#!/usr/bin/env python3
"""People who only look, beside real players, in seed 7's cave."""
import contextlib
import fcntl
import glob
import os
import random
import re
import signal
import subprocess
import time

from harness import ENTRANCE, PROGRAM, Player, Snapshot, Terminal, carve, cave, offset, wait_until

WHOLE_ANSWER = re.compile(r"([ .#%@$]+\n)+\nHoard 1: 0 of 7 home\n(\w+ (is|stands) .*\.\n)+")
chance = random.Random(1)


class Shell(Terminal):
    """An interactive bash. When it's hung up, it ends its jobs."""

    def __init__(self):
        command = ["env", "PS1=ready>", "HISTFILE=", "bash", "--norc", "--noediting", "-i"]
        super().__init__(command, start_new_session=True)
        wait_until(lambda: b"ready>" in self.screen)

    def run(self, line):
        self.screen = b""
        self.press(line + "\n")
        wait_until(lambda: os.tcgetpgrp(self.keyboard) != self.process.pid)

    def suspend(self):
        self.press("\x1a")
        wait_until(lambda: re.search(rb"(?s)Stopped.*ready>", self.screen))


def loop_of_looks(log):
    look = '"$PROGRAM" look cave 2>&1; echo "exit $?"'
    return f"(while [ -e looking ]; do {look}; done; echo ended) > {log}"


def end_loops(logs):
    """Every look has to have printed its whole answer, and exited with 0."""
    os.remove("looking")
    for log in logs:
        wait_until(lambda: open(log).read().endswith("ended\n"))
        *answers, rest = open(log).read().split("exit 0\n")
        assert answers and rest == "ended\n", rest
        for answer in set(answers):
            assert WHOLE_ANSWER.fullmatch(answer), answer


def step_east_or_west(player):
    player.walk_to(ENTRANCE + (Snapshot().explorers[player.name] == ENTRANCE))


def was_told_of_a_stall(player):
    return b"holding" in player.screen


def ctrl_z_on_a_loop_of_looks_stalls_nobody():
    ann, bob, shell = Player("ann"), Player("bob"), Shell()
    bob.press("b")
    open("looking", "w").close()
    shell.run(loop_of_looks("log"))
    for _ in range(400):
        time.sleep(chance.uniform(0.005, 0.015))
        shell.suspend()
        step_east_or_west(ann)
        Player("cy").kill()
        shell.run("fg")

    end_loops(["log"])
    assert not was_told_of_a_stall(ann) and not was_told_of_a_stall(bob)
    ann.kill()
    bob.kill()


def locked_offsets(pid):
    """Where each of this process's locks begins."""
    infos = "".join(open(path).read() for path in glob.glob(f"/proc/{pid}/fdinfo/*"))
    return [int(line.split()[-2]) for line in infos.splitlines() if line.startswith("lock:")]


def ctrl_z_leaves_a_player_nothing_but_their_light():
    shell = Shell()
    shell.run('"$PROGRAM" play cave --name ann')
    pid = os.tcgetpgrp(shell.keyboard)
    for _ in range(30):
        wait_until(lambda: b"Oil" in shell.screen)
        shell.press("lh" * chance.randrange(3))
        time.sleep(chance.uniform(0, 0.005))
        shell.suspend()
        assert min(locked_offsets(pid)) >= offset(0)
        shell.run("fg")
    os.kill(pid, signal.SIGKILL)


def suspend_a_look(delay):
    """Returns the look, or None if it was over by then."""
    look = subprocess.Popen([PROGRAM, "look", "cave"], stdout=subprocess.PIPE, process_group=0)
    time.sleep(delay)
    os.killpg(look.pid, signal.SIGTSTP)
    state = os.waitid(os.P_PID, look.pid, os.WSTOPPED | os.WEXITED | os.WNOWAIT)
    if state.si_code == os.CLD_STOPPED:
        return look
    finish(look)


def finish(look):
    look.send_signal(signal.SIGCONT)
    answer = look.communicate(timeout=30)[0].decode()
    assert look.returncode == 0 and WHOLE_ANSWER.fullmatch(answer), answer


def ctrl_z_at_any_moment_leaves_a_look_no_lock():
    ann = Player("ann")
    suspended = 0
    while suspended < 300:
        ann.press(chance.choice(["", "lh"]))
        if look := suspend_a_look(chance.uniform(0, 0.005)):
            offsets = locked_offsets(look.pid)
            finish(look)
            assert offsets == [], offsets
            suspended += 1

    # This one is still waiting for its turn, and is suspended for longer than it would wait.
    fcntl.lockf(cave(), fcntl.LOCK_EX, 1, 0)
    look = suspend_a_look(0.5)
    offsets = locked_offsets(look.pid)
    time.sleep(5)
    look.send_signal(signal.SIGCONT)
    time.sleep(0.3)
    fcntl.lockf(cave(), fcntl.LOCK_UN)
    finish(look)
    assert offsets == [], offsets
    ann.kill()


@contextlib.contextmanager
def tight_loops_of_looks(count):
    open("looking", "w").close()
    logs = [f"log{number}" for number in range(count)]
    loops = [subprocess.Popen(["bash", "-c", loop_of_looks(log)]) for log in logs]
    try:
        wait_until(lambda: all(os.path.exists(log) and os.path.getsize(log) for log in logs))
        yield
        end_loops(logs)
    finally:
        for loop in loops:
            loop.kill()


def many_looks_cost_nobody_a_key():
    ann, beacons = Player("ann"), [Player(f"p{number}") for number in range(9)]
    for beacon in beacons:
        beacon.press("b")
    with tight_loops_of_looks(24):
        for _ in range(10):
            due = time.monotonic() + 2
            step_east_or_west(ann)
            time.sleep(max(due - time.monotonic(), 0))
        newcomer = Player("cy")
    for player in [ann, newcomer, *beacons]:
        assert not was_told_of_a_stall(player)
        player.kill()


def a_backup_holds_the_cave_still_for_players_and_not_for_looks():
    ann = Player("ann")
    os.chmod("cave", 0o444)
    with tight_loops_of_looks(1):
        fcntl.lockf(cave(), fcntl.LOCK_SH)
        answered, pressed = os.path.getsize("log0"), time.monotonic()
        ann.press("l")
        wait_until(lambda: was_told_of_a_stall(ann))
        assert time.monotonic() - pressed < 2
        assert open("log0").read()[answered:].count("exit 0") > 5
        ann.wait_for("Another process is holding the cave still. Nobody can move till it lets go.")

        # The key may be waiting behind a refresh, and has to be dropped before the lock ends.
        time.sleep(0.5)
        ann.screen = b""
        fcntl.lockf(cave(), fcntl.LOCK_UN)
        ann.wait_for("Treasure glints")
        step_east_or_west(ann)
    os.chmod("cave", 0o644)
    ann.kill()


carve("cave")
try:
    ctrl_z_leaves_a_player_nothing_but_their_light()
    ctrl_z_at_any_moment_leaves_a_look_no_lock()
    ctrl_z_on_a_loop_of_looks_stalls_nobody()
    many_looks_cost_nobody_a_key()
    a_backup_holds_the_cave_still_for_players_and_not_for_looks()
finally:
    for terminal in Terminal.everyone:
        terminal.process.send_signal(signal.SIGHUP)
