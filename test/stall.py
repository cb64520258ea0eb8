#!/usr/bin/env python3
# Makes a real call hang. While this script holds a lease on a file, nobody else can open it.
import fcntl, os, signal, subprocess
from common import skip

for folder in ["stuck", "fine", "a", "b"]:
    os.mkdir(folder)
for card in ["stuck", "fine"]:
    with open(f"{card}/A.JPG", "w") as picture:
        picture.write(card)

signal.signal(signal.SIGIO, signal.SIG_IGN)
leased = os.open("stuck/A.JPG", os.O_RDWR)
try:
    fcntl.fcntl(leased, fcntl.F_SETLEASE, fcntl.F_WRLCK)
except (AttributeError, OSError):
    skip("this file system has no leases")

command = [os.environ["PROGRAM"], *"stuck fine --to a --to b --timeout 8s --attempts 2".split()]
run = subprocess.run(command, stdout=subprocess.PIPE, text=True, timeout=40)
assert run.returncode == 1, run.returncode
assert run.stdout.splitlines() == [
    "fine: SAFE TO ERASE: 1 file verified on both drives",
    "stuck: DO NOT ERASE: only 0 of 1 file verified on both drives",
    "  can't read stuck: it timed out (A.JPG)",
], run.stdout

os.close(leased)
subprocess.run(command, stdout=subprocess.DEVNULL, check=True)
