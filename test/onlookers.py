#!/usr/bin/env python3
"""People who only look, beside real players, in seed 7's cave."""
import os
import random
import re
import signal
import time

from harness import ENTRANCE, Player, Snapshot, Terminal, carve, wait_until

WHOLE_ANSWER = re.compile(r"([ .#%@$]+\n)+\nHoard 1: 0 of 7 home\n(\w+ (is|stands) .*\.\n)+")
chance = random.Random(1)


class Shell(Terminal):
    """An interactive bash. When it's hung up, it ends its jobs."""

    def __init__(self):
        command = ["env", "PS1=ready>", "HISTFILE=", "bash", "--norc", "--noediting", "-i"]
        super().__init__(command, start_new_session=True)
        wait_until(lambda: b"ready>" in self.screen)

    def run(self, line):
        self.screen = b""
        self.press(line + "\n")
        wait_until(lambda: os.tcgetpgrp(self.keyboard) != self.process.pid)

    def suspend(self):
        self.press("\x1a")
        wait_until(lambda: re.search(rb"(?s)Stopped.*ready>", self.screen))


def loop_of_looks(log):
    look = '"$PROGRAM" look cave 2>&1; echo "exit $?"'
    return f"(while [ -e looking ]; do {look}; done; echo ended) > {log}"


def end_loops(logs):
    """Every look has to have printed its whole answer, and exited with 0."""
    os.remove("looking")
    for log in logs:
        wait_until(lambda: open(log).read().endswith("ended\n"))
        *answers, rest = open(log).read().split("exit 0\n")
        assert answers and rest == "ended\n", rest
        for answer in set(answers):
            assert WHOLE_ANSWER.fullmatch(answer), answer


def step_east_or_west(player):
    player.walk_to(ENTRANCE + (Snapshot().explorers[player.name] == ENTRANCE))


def was_told_of_a_stall(player):
    return b"holding" in player.screen


def ctrl_z_on_a_loop_of_looks_stalls_nobody():
    ann, bob, shell = Player("ann"), Player("bob"), Shell()
    bob.press("b")
    open("looking", "w").close()
    shell.run(loop_of_looks("log"))
    for _ in range(400):
        time.sleep(chance.uniform(0.005, 0.015))
        shell.suspend()
        step_east_or_west(ann)
        Player("cy").kill()
        shell.run("fg")

    end_loops(["log"])
    assert not was_told_of_a_stall(ann) and not was_told_of_a_stall(bob)
    ann.kill()
    bob.kill()


carve("cave")
try:
    ctrl_z_on_a_loop_of_looks_stalls_nobody()
finally:
    for terminal in Terminal.everyone:
        terminal.process.send_signal(signal.SIGHUP)
