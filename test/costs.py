#!/usr/bin/env python3
# Runs the benchmarks' scenarios at full size, and checks each one's answer, its time and the whole
# program's peak memory.
import os
import subprocess
import sys
import tempfile
import threading

# For each program in bench/, a scenario has its answer, and the milliseconds and the megabytes that
# it has to stay under, if there's a limit.
SCENARIOS = {
    "apps": {
        "one_more": ("50201 affected", None, 150),
        "one_fewer": ("50201 affected", None, 150),
        "department_tools": ("50201 affected", None, 150),
        "two_editors": ("50201 affected", None, 150),
        "some_unique": ("50201 affected", None, 500),
    },
    "reorganize": {
        "takeover": ("100201 levels", None, 200),
        "turnover": ("5450 levels", 3_000, None),
        "previewed_turnover": ("5450 levels", 3_000, None),
        "restricted_turnover": ("5450 levels", 3_000, None),
    },
    "rules": {
        "long_ban": ("50000 members", 1_000, None),
        "long_list": ("the right list, blaming []", 2_000, None),
        "long_list_with_one_banned": ('the right list, blaming ["Acme bans the members [m5]"]', 2_000, None),
        "own_caps": ("100000 right previews", 3_000, None),
        "own_caps_lifted": ("100000 right previews", 3_000, None),
        "rare_ban": ("1 from P7: [vim, torrent] -> [vim]", 2_000, None),
        "rare_ban_by_takeover": ("1 from P7: [vim, torrent] -> [vim]", 2_000, None),
        "old_requirement": ("nobody", 2_000, None),
        "teams_rare_ban": ("nobody", 5_000, 100),
        "teams_common_ban": ("6001 from Acme: [app0, app1] -> [app1]", 5_000, 100),
        "teams_takeover": ("nobody", 5_000, 100),
        "teams_under_long_ban": ("nobody", None, 100),
        "many_teams": ("nobody", None, 100),
        "teams_with_wishes": ("nobody", 5_000, 100),
        "teams_with_caps": ("nobody", None, 100),
    },
}
BYTES_PER_RSS_UNIT = 1 if sys.platform == "darwin" else 1024
SECONDS_TO_WAIT = 20


def passes(program, scenario, expected, most_milliseconds, most_megabytes):
    child = subprocess.Popen([program, scenario], stdout=subprocess.PIPE, text=True)
    timer = threading.Timer(SECONDS_TO_WAIT, child.kill)
    timer.start()
    printed = child.stdout.read().strip()
    timer.cancel()
    _, status, usage = os.wait4(child.pid, 0)
    if status != 0:
        print(f"{scenario}: failed, or was stopped after {SECONDS_TO_WAIT} s")
        return False

    answer, _, milliseconds, _ = printed.rsplit(" ", 3)
    megabytes = usage.ru_maxrss * BYTES_PER_RSS_UNIT // 1_000_000
    print(f"{scenario}: {printed} and {megabytes} MB")
    return (
        answer == expected
        and (most_milliseconds is None or int(milliseconds) < most_milliseconds)
        and (most_megabytes is None or megabytes < most_megabytes)
    )


failed = []
with tempfile.TemporaryDirectory() as work:
    for name, scenarios in SCENARIOS.items():
        program = os.path.join(work, name)
        subprocess.run(["stet", "build", f"bench/{name}.stet", "-o", program], check=True)
        failed += [one for one, limits in scenarios.items() if not passes(program, one, *limits)]

assert not failed, failed
