#!/usr/bin/env python3
# The answer, the time and the whole program's peak memory for each scenario in bench/rules.stet.
import os
import subprocess
import sys
import tempfile
import threading

# Each has its answer, and the most milliseconds and megabytes that it may take.
SCENARIOS = {
    "long_list": ("the right list, blaming []", 2_000, None),
    "long_list_with_one_banned": ('the right list, blaming ["Acme bans the members [m5]"]', 2_000, None),
    "own_caps": ("100000 right previews", 3_000, None),
    "own_caps_lifted": ("100000 right previews", 3_000, None),
    "rare_ban": ("1 from P7: [vim, torrent] -> [vim]", 2_000, None),
    "rare_ban_by_takeover": ("1 from P7: [vim, torrent] -> [vim]", 2_000, None),
    "old_requirement": ("nobody", 2_000, None),
    "teams_rare_ban": ("nobody", 5_000, 100),
    "teams_common_ban": ("6001 from Acme: [app0, app1] -> [app1]", 5_000, 100),
    "teams_takeover": ("nobody", 5_000, 100),
    "teams_under_long_ban": ("nobody", None, 100),
    "many_teams": ("nobody", None, 100),
    "teams_with_wishes": ("nobody", 5_000, 100),
}
BYTES_PER_RSS_UNIT = 1 if sys.platform == "darwin" else 1024
SECONDS_TO_WAIT = 20


def passes(program, scenario):
    expected, most_milliseconds, most_megabytes = SCENARIOS[scenario]
    child = subprocess.Popen([program, scenario], stdout=subprocess.PIPE, text=True)
    timer = threading.Timer(SECONDS_TO_WAIT, child.kill)
    timer.start()
    printed = child.stdout.read()
    timer.cancel()
    _, status, usage = os.wait4(child.pid, 0)
    if status != 0:
        print(f"{scenario}: failed, or was stopped after {SECONDS_TO_WAIT} s")
        return False

    answer, milliseconds = printed.splitlines()
    megabytes = usage.ru_maxrss * BYTES_PER_RSS_UNIT // 1_000_000
    print(f"{scenario}: {answer}, in {milliseconds} ms and {megabytes} MB")
    return (
        answer == expected
        and (most_milliseconds is None or int(milliseconds) < most_milliseconds)
        and (most_megabytes is None or megabytes < most_megabytes)
    )


with tempfile.TemporaryDirectory() as work:
    program = os.path.join(work, "rules")
    subprocess.run(["stet", "build", "bench/rules.stet", "-o", program], check=True)
    failed = [scenario for scenario in SCENARIOS if not passes(program, scenario)]
    assert not failed, failed
