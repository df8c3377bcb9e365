#!/usr/bin/env python3
# The peak memory of a whole program that builds a large organization and previews a change to it.
import os
import subprocess
import sys
import tempfile

LIMITS_IN_MB = {
    "one_more": 150,
    "one_fewer": 150,
    "department_tools": 150,
    "two_editors": 150,
    "some_unique": 500,
}
BYTES_PER_RSS_UNIT = 1 if sys.platform == "darwin" else 1024

with tempfile.TemporaryDirectory() as work:
    program = os.path.join(work, "apps")
    subprocess.run(["stet", "build", "bench/apps.stet", "-o", program], check=True)
    for scenario, limit in LIMITS_IN_MB.items():
        child = subprocess.Popen([program, scenario], stdout=subprocess.PIPE, text=True)
        listed = child.stdout.read().strip()
        _, status, usage = os.wait4(child.pid, 0)
        peak = usage.ru_maxrss * BYTES_PER_RSS_UNIT // 1_000_000
        print(f"{scenario}: {listed}, in {peak} MB, which has to be under {limit}")
        assert status == 0 and listed == "50201 affected" and peak < limit
