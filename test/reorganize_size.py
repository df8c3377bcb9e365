#!/usr/bin/env python3
# The peak memory of a takeover's preview, and the time that 10,000 transfers and leavers take.
import os
import subprocess
import sys
import tempfile

BYTES_PER_RSS_UNIT = 1 if sys.platform == "darwin" else 1024


def run(program, scenario):
    child = subprocess.Popen([program, scenario], stdout=subprocess.PIPE, text=True)
    printed = child.stdout.read().strip()
    _, status, usage = os.wait4(child.pid, 0)
    megabytes = usage.ru_maxrss * BYTES_PER_RSS_UNIT // 1_000_000
    print(f"{scenario}: {printed}, and {megabytes} MB")
    assert status == 0
    levels, _, _, milliseconds, _ = printed.split()
    return int(levels), int(milliseconds), megabytes


with tempfile.TemporaryDirectory() as work:
    program = os.path.join(work, "reorganize")
    subprocess.run(["stet", "build", "bench/reorganize.stet", "-o", program], check=True)
    levels, _, megabytes = run(program, "takeover")
    assert levels == 100_201 and megabytes < 200
    for scenario in ["turnover", "previewed_turnover", "restricted_turnover"]:
        levels, milliseconds, _ = run(program, scenario)
        assert levels == 5_450 and milliseconds < 3_000
