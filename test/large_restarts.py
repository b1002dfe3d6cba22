#!/usr/bin/env python3
# Restarts timers at full size in a built program, and checks that memory doesn't grow with them.
import os, subprocess, sys, tempfile


# Returns when the watchdog came out, and the most memory that the run held, in bytes.
def watchdog(program, heartbeats):
    with subprocess.Popen([program, str(heartbeats)], stdout=subprocess.PIPE, text=True) as child:
        printed = child.stdout.read()
        _, status, usage = os.wait4(child.pid, 0)
    assert status == 0
    return printed.strip(), usage.ru_maxrss * (1 if sys.platform == "darwin" else 1024)


with tempfile.TemporaryDirectory() as folder:
    program = f"{folder}/restarts"
    subprocess.run(["stet", "build", "bench/restarts.stet", "-o", program], check=True)
    subprocess.run([program], check=True)

    due, memory = watchdog(program, 1_000_000)
    assert due == "50003/3s", due

    # A child's peak starts from this script's own, so it takes many restarts for a leak to show.
    due, more_memory = watchdog(program, 10_000_000)
    assert due == "500003/3s", due
    assert more_memory < memory + 4_000_000, (memory, more_memory)
