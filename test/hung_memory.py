#!/usr/bin/env python3
# Makes real reads and writes hang, with strace, and measures the memory that the run takes.
import os, shutil, subprocess, sys

if not shutil.which("strace") or subprocess.run(["strace", "-o", "trace", "true"]).returncode != 0:
    with open(os.environ["SKIP_FILE"], "w") as reason:
        reason.write("strace doesn't work here")
    sys.exit(0)

MIB = 1 << 20
OVERHEAD_MIB = 10  # for the program itself
WRITES = "pwrite64,pwritev,pwritev2"


def fill(card, files, size):
    os.mkdir(card)
    for number in range(files):
        with open(f"{card}/{number}.MP4", "wb") as movie:
            movie.write(os.urandom(size))


# Returns the verdicts and the peak memory in KiB. With -D, the program is this script's own child.
def run_hung(calls, arguments):
    hang = f"-D -f -s 0 -o trace -e trace={calls} -e inject={calls}:delay_enter=25s".split()
    command = ["strace", *hang, os.environ["PROGRAM"], *arguments.split()]
    run = subprocess.Popen(command, stdout=subprocess.PIPE, text=True)
    _, status, usage = os.wait4(run.pid, 0)
    assert os.waitstatus_to_exitcode(status) == 1, status
    return run.stdout.read().splitlines(), usage.ru_maxrss


for drive in "ab":
    os.mkdir(drive)
fill("one", 5, 20_000_000)
verdicts, peak = run_hung(WRITES, "one --to a --to b --memory 40M --timeout 1s")
assert verdicts[0] == "one: DO NOT ERASE: only 0 of 5 files verified on both drives", verdicts
assert peak // 1024 <= 40 + OVERHEAD_MIB, f"it took {peak} KiB"
