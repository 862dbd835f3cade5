"""Times programs on the load that make_load.py wrote in the current folder, and checks that their
reports agree. It prints each command's time over the five nights, and its peak memory.

Usage: time_load.py ROUNDS PROGRAM...
"""
import hashlib
import os
import shutil
import statistics
import subprocess
import sys
import time


def commands(night):
    inputs = f"district night{night} --as-of 2025-07-{13 + night}"
    yield f"update {inputs} --casebook book"
    yield "cases --casebook book"
    yield f"find {inputs}"
    yield f"totals {inputs}"


def run(program, command):
    """Returns the seconds, the peak megabytes and a digest of the report."""
    with open("report", "w+b") as report:
        start = time.monotonic()
        process = subprocess.Popen([program, *command.split()], stdout=report)
        _, status, usage = os.wait4(process.pid, 0)
        seconds = time.monotonic() - start
        assert status == 0, f"{program} {command} failed"
        report.seek(0)
        digest = hashlib.file_digest(report, "sha1").digest()
        os.remove("report")
    return seconds, usage.ru_maxrss / 1024, digest


rounds, programs = int(sys.argv[1]), sys.argv[2:]
seconds = {program: {} for program in programs}
peaks = {program: {} for program in programs}
digests = {}
for round_number in range(rounds):
    for program in programs:
        shutil.rmtree("book", ignore_errors=True)
        for command in (command for night in range(1, 6) for command in commands(night)):
            name = command.split()[0]
            taken, peak, digest = run(program, command)
            seconds[program].setdefault(name, [0] * rounds)[round_number] += taken
            peaks[program][name] = max(peaks[program].get(name, 0), peak)
            night = command if name != "cases" else night + " cases"
            assert digests.setdefault(night, digest) == digest, f"{program} {command} differs"

for program in programs:
    medians = {name: statistics.median(times) for name, times in seconds[program].items()}
    parts = [f"{name} {taken:.3f} s {peaks[program][name]:.0f} MB" for name, taken in medians.items()]
    print(f"{os.path.basename(program)}: {sum(medians.values()):.3f} s; {', '.join(parts)}")
