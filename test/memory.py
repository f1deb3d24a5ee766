#!/usr/bin/env python3
"""Checks that many starts that wait for the same facts take little more memory than decided ones.

A test in Stet can count what a call allocates, but not what it keeps. That takes the built program.
"""

import os
import subprocess
import sys
import tempfile

SHOWN = 20 * 2_001


def peak_memory(program, layout, state):
    child = subprocess.Popen([program, layout, state], stdout=subprocess.PIPE, text=True)
    printed = child.stdout.read()
    _, status, usage = os.wait4(child.pid, 0)
    expected = f"{SHOWN} shown, {SHOWN if state == 'waiting' else 0} waiting\n"
    if status != 0 or printed != expected:
        sys.exit(f"{layout} {state}: status {status}, and printed {printed!r}")
    return usage.ru_maxrss


with tempfile.TemporaryDirectory() as folder:
    program = os.path.join(folder, "bench")
    subprocess.run(["stet", "build", "bench/main.stet", "--dev", "-o", program], check=True)
    ratios = {
        layout: peak_memory(program, layout, "waiting") / peak_memory(program, layout, "decided")
        for layout in ["federation", "copies"]
    }

for layout, ratio in ratios.items():
    print(f"{layout}: waiting takes {ratio:.2f} times the memory")
sys.exit(0 if max(ratios.values()) < 1.25 else 1)
