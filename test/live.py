#!/usr/bin/env python3
# Diagnoses a board over and over, while a station records it and keeps being killed.
import os
import subprocess
from concurrent.futures import ThreadPoolExecutor

PROGRAM = os.environ["PROGRAM"]
LINES = [f"N{net} {net:0128b}\n" for net in range(2000)]
LINES_PER_RUN = 10


def run(*arguments, text=""):
    return subprocess.run([PROGRAM, *arguments], input=text, capture_output=True, text=True)


def record_with_kills():
    for first in range(0, len(LINES), LINES_PER_RUN):
        with subprocess.Popen(
            [PROGRAM, "record", "store", "B1"], stdin=subprocess.PIPE, stdout=subprocess.PIPE, text=True
        ) as station:
            for line in LINES[first : first + LINES_PER_RUN]:
                station.stdin.write(line)
                station.stdin.flush()
                assert station.stdout.readline() == f"saved {line.split()[0]}\n"
            if first % (2 * LINES_PER_RUN) == 0:
                station.kill()


def watch(recording):
    while not recording.done():
        result = run("diagnose", "store")
        assert result.stderr == "", result
        assert result.stdout in ("", "B1: pass\n") or result.stdout.startswith("B1: incomplete"), result


assert run("load", "store", text="".join(LINES)).returncode == 0
with ThreadPoolExecutor() as pool:
    recording = pool.submit(record_with_kills)
    for task in [recording, pool.submit(watch, recording), pool.submit(watch, recording)]:
        task.result()

assert run("show", "store", "B1").stdout == "".join(LINES)
assert run("diagnose", "store").stdout == "B1: pass\n"
