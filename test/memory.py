#!/usr/bin/env python3
# Measures the memory that long rehearsals take in the built program, $PROGRAM.
import os
import random
import subprocess
import sys

MB = 1_000_000


# Runs a show that has to pass its audit, and returns its peak memory in bytes.
def rehearse(sheet, options):
    with open("show.cues", "w") as file:
        file.write(sheet)

    with open("out", "w") as out:
        child = subprocess.Popen([os.environ["PROGRAM"], "show.cues", *options.split()], stdout=out)
        _, status, usage = os.wait4(child.pid, 0)

    assert status == 0, f"{options}: ended with status {status}"
    return usage.ru_maxrss * (1 if sys.platform == "darwin" else 1024)


# A desk knows that it lacks a cue as its cable is pulled, and asks for it for a month.
month = "--lighting 0 --standby 365d --seed 7 --unplug sound-1:0.3s-30d"
peak = rehearse("30d 1s sound Bows\n", month)
assert peak < 500 * MB, f"{month}: took {peak // MB} MB"


# Draws a show in which desks may lack cues for a long time, and stretches it to this many seconds.
def draw_show(seed, seconds):
    rng = random.Random(seed)
    time, lifetime = rng.choice([(seconds, 1), (0, seconds)])
    departments = rng.choices(["lighting", "sound", "both"], k=rng.randint(1, 20))
    sheet = "".join(f"{time}s {lifetime}s {department} Q\n" for department in departments)
    options = [
        f"--seed {seed} --standby 365d --lighting {rng.randint(0, 2)}",
        f"--loss {rng.choice([0, 50, 70, 99])} --crash {rng.choice([0, 15])}",
        f"--retry {rng.choice(['150ms', '150ms', '1m'])}",
        rng.choice(["", "--summary", "--timeline"]),
    ]
    if node := rng.choice([None, "manager", "sound-1"]):
        options.append(f"--unplug {node}:{rng.randint(200, 1500)}ms-{seconds}s")

    return sheet, " ".join(options)


# A show that goes on for longer takes no more memory, apart from what it prints.
for seed in range(300):
    brief = rehearse(*draw_show(seed, 60))
    sheet, options = draw_show(seed, 6 * 3600)
    growth = rehearse(sheet, options) - brief
    allowed = 5 * MB + 20 * os.path.getsize("out")
    assert growth < allowed, f"{options}: took {growth // MB} MB more than for a minute"
