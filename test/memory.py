#!/usr/bin/env python3
# Measures the memory that long rehearsals take in the built program, $PROGRAM.
import os
import subprocess
import sys

MB = 1_000_000


# Runs a show that has to pass its audit, and returns its peak memory in bytes.
def rehearse(sheet, options):
    with open("show.cues", "w") as file:
        file.write(sheet)

    with open("out", "w") as out:
        child = subprocess.Popen([os.environ["PROGRAM"], "show.cues", *options.split()], stdout=out)
        _, status, usage = os.wait4(child.pid, 0)

    assert status == 0, f"{options}: ended with status {status}"
    return usage.ru_maxrss * (1 if sys.platform == "darwin" else 1024)


three_hours = "".join(f"{60 + int(i * 3.6)}s 2s both Q\n" for i in range(3000))
twenty_desks = "--lighting 10 --sound 10 --standby 4h"
for sheet, options in [
    ("30d 1s sound Bows\n", "--lighting 0 --standby 365d --seed 7 --unplug sound-1:0.3s-30d"),
    (three_hours, f"{twenty_desks} --crash 0 --seed 7 --unplug manager:0.25s-4h --summary"),
    (three_hours, f"{twenty_desks} --loss 90"),
]:
    peak = rehearse(sheet, options)
    assert peak < 500 * MB, f"{options}: took {peak // MB} MB"
