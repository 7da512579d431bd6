#!/usr/bin/env python3
# Runs boards of 100,000 nets and 128 vectors through each command, a dead board whose suspects
# number in the hundreds of thousands, and a retest of one that has 53 million.
import itertools
import os
import random
import subprocess

PROGRAM = os.environ["PROGRAM"]
NET_COUNT = 100_000


def run(*arguments, text="", exit_code=0, seconds=None):
    result = subprocess.run(
        [PROGRAM, *arguments], input=text, capture_output=True, text=True, timeout=seconds
    )
    assert result.returncode == exit_code, result.stderr
    return result.stdout


def lines(patterns, vectors):
    return "".join(f"N{net} {bits:0{vectors}b}\n" for net, bits in enumerate(patterns))


def details(store, board, captures, exit_code):
    """Records the board, and returns its report without the summary and the misreads."""
    assert run("record", store, board, text=captures).count("\n") == captures.count("\n")
    assert run("show", store, board) == captures
    report = run("diagnose", store, board, exit_code=exit_code).splitlines()
    return [line.strip() for line in report[1:] if ", expected " not in line]


random.seed(1)
codes = [random.getrandbits(128) for _ in range(NET_COUNT)]
run("load", "wide", text=lines(codes, 128))
assert details("wide", "good", lines(codes, 128), 0) == []

all_open = lines([2**128 - 1] * NET_COUNT, 128)
assert details("wide", "open", all_open, 1) == [f"suspect: open N{net}" for net in range(NET_COUNT)]

in_pairs = lines([codes[net] & codes[net ^ 1] for net in range(NET_COUNT)], 128)
assert details("wide", "pairs", in_pairs, 1) == [
    f"suspect: short N{net} N{net + 1}" for net in range(0, NET_COUNT, 2)
]

# Only one net of each of the first thousand pairs was captured.
halves = "".join(in_pairs.splitlines(keepends=True)[1:2000:2])
assert details("wide", "halves", halves, 1) == [
    f"suspect: short N{net} N{net + 1} (N{net} not captured)" for net in range(0, 2000, 2)
]

assert run("diagnose", "wide", "--net", "N1000", exit_code=1) == (
    "halves: fail, 1,000 nets misread, only 1000 of 100000 nets captured\n"
    "  suspect: short N1000 N1001 (N1000 not captured)\n"
    "open: fail, 100,000 nets misread\n"
    f"  N1000 read {'1' * 128}, expected {codes[1000]:0128b}\n"
    "  suspect: open N1000\n"
    "pairs: fail, 100,000 nets misread\n"
    f"  N1000 read {codes[1000] & codes[1001]:0128b}, expected {codes[1000]:0128b}\n"
    "  suspect: short N1000 N1001\n"
)

assert run("retest", "wide", "open") == "open: test 2 started\n"
run("record", "wide", "open", text=lines(codes, 128))
assert run("show", "wide", "open", "--test", "1") == all_open
assert run("history", "wide", "open").endswith(
    "open: pass (test 2)\n" + "".join(f"  cleared: N{net}\n" for net in range(NET_COUNT))
)

# Each net's code is its number, and every net reads as zero.
numbers = range(2**12 - 1)
run("load", "counting", text=lines(numbers, 12))
shorts = [f"short N{a} N{b}" for a, b in itertools.combinations(numbers, 2) if a & b == 0]
assert details("counting", "dead", lines([0] * len(numbers), 12), 1) == [
    f"ambiguous: {len(shorts)} suspects would each read {'0' * 12} (none is enough alone)",
    *shorts,
]

# N0 read its code, but it's in the one ambiguous finding, which is kept whole.
report = run("diagnose", "counting", "--net", "N0", exit_code=1).splitlines()
assert [line.strip() for line in report[2:]] == shorts

# Each board has a bridge of three nets, whose codes count from 1.
numbers = range(1, 501)
run("load", "bridges", text=lines(numbers, 9))
for board in range(100):
    a, b, c = bridged = random.sample(numbers, 3)
    captures = [a & b & c if code in bridged else code for code in numbers]
    report = details("bridges", f"B{board}", lines(captures, 9), 1)
    misread = {f"N{code - 1}" for code in bridged if code != a & b & c}
    is_one_enough = any(misread <= set(line.split()) for line in report if line.startswith("short"))
    for heading in [line for line in report if line.startswith("ambiguous")]:
        assert heading.endswith("(none is enough alone)") != is_one_enough, report

# Finding this board's suspects takes 20 s, and none of these commands needs them.
numbers = range(1, NET_COUNT + 1)
run("load", "huge", text=lines(numbers, 17))
run("record", "huge", "dead", text=lines([0] * NET_COUNT, 17))
misreads = "".join(f"  N{net} misread on 1 board\n" for net in range(NET_COUNT))
assert run("summary", "huge", exit_code=1, seconds=10) == (
    "1 board: 0 pass, 0 pass after failing, 1 fail, 0 incomplete\n" + misreads
)

run("retest", "huge", "dead", seconds=10)
run("record", "huge", "dead", text=lines(numbers, 17))
assert run("diagnose", "huge", seconds=10) == "dead: pass (test 2)\n"
assert run("summary", "huge", seconds=10) == (
    "1 board: 0 pass, 1 pass after failing, 0 fail, 0 incomplete\n" + misreads
)
