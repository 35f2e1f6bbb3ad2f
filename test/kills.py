#!/usr/bin/env python3
"""Kills the built program at random moments, often several times in a row, and checks the game."""
import os
import random
import subprocess
import time

PROGRAM = os.environ["PROGRAM"]
ROUNDS = 200


def run(game, command, batch=""):
    done = subprocess.run(
        [PROGRAM, game, *command.split()], input=batch, text=True, capture_output=True
    )
    assert done.returncode == 0, (game, command, done.stderr)
    return done.stdout


def state(game):
    return [run(game, command) for command in ("events", "players", "lineups", "score")]


def run_and_kill(command, batch, delay):
    """Returns whether any of the change was acknowledged."""
    child = subprocess.Popen(
        [PROGRAM, "game", *command.split()], stdin=subprocess.PIPE, stdout=subprocess.PIPE, text=True
    )
    child.stdin.write(batch)
    child.stdin.close()
    time.sleep(delay)
    child.kill()
    printed = child.stdout.read()
    assert child.wait() in (0, -9)
    return printed != ""


def change_both(turn, command, batch=""):
    """Makes a change in both games, and returns how many kills came before its commit."""
    before = state("twin")
    began = time.monotonic()
    run("twin", command, batch)
    delay = rng.uniform(0, time.monotonic() - began)
    after = state("twin")

    kills = 0
    while True:
        acknowledged = run_and_kill(command, batch, delay)
        run("game", "check")
        now = state("game")
        if now == after:
            return kills
        assert not acknowledged, f"round {turn}: an acknowledged change was lost"
        assert now == before, f"round {turn}: part of a change is showing"
        delay = delay * 1.5 + 0.0002
        kills += 1


# The twin gets the same changes, and is never killed.
for game in ("game", "twin"):
    run(game, "new")
    run(game, "apply", "add home lineup a b c d e\nadd away lineup v w x y z\nadd home sub f for a\n")

rng = random.Random(1)
retries = 0
for turn in range(ROUNDS):
    # A new player comes on in each correction, and 40 of them at once soon cause a compaction.
    batch = f"amend 3 home sub p{turn} for a\n" * rng.choice([0, 1, 40]) + "add home made b 2\n"
    if turn == ROUNDS // 2:
        # From here on the game has a clock, and a correction moves minutes too.
        batch += "insert 3 period 10:00\n"
    elif turn > ROUNDS // 2:
        batch += f"add 0:{rng.randrange(60):02} away made v 3\nadd end\nadd period 10:00\n"
    retries += change_both(turn, "apply", batch)
    if turn % 10 == 0:
        # These name more events each time, until each of them compacts the log.
        retries += change_both(turn, "rename home b q") + change_both(turn, "rename home q b")

for game in ("game", "twin"):
    run(game, "apply", "add home foul b\n")
assert sorted(os.listdir("game")) == sorted(os.listdir("twin")), os.listdir("game")
print(f"{retries} kills came before the commit")
