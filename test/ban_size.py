#!/usr/bin/env python3
# The time that it takes to resolve a list of 100,000 members under a ban of 50,000.
import os
import subprocess
import tempfile

with tempfile.TemporaryDirectory() as work:
    program = os.path.join(work, "bans")
    subprocess.run(["stet", "build", "bench/bans.stet", "-o", program], check=True)
    printed = subprocess.run([program], check=True, stdout=subprocess.PIPE, text=True).stdout
    print(printed.strip())
    members, _, _, milliseconds, _ = printed.split()
    assert int(members) == 50_000 and int(milliseconds) < 1_000
