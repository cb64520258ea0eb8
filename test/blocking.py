#!/usr/bin/env python3
# A system call that's made by the thread that runs the tasks stops them all while it hangs, time
# limits included. The simulated disk can't show every such call, so this script uses strace.
import fcntl, glob, os, re, subprocess, time
from common import skip_without_strace

skip_without_strace()

for folder in ["card", "drive-a/originals", "drive-b", "restored"]:
    os.makedirs(folder)
with open("card/A.JPG", "w") as picture:
    picture.write("cat")

command = [os.environ["PROGRAM"], *"card --to drive-a --to drive-b".split()]


# Without -f, strace sees just that thread. It must make no call on a card or a drive.
def check_run(exit_code=0, command=command):
    run = subprocess.run([*"strace -y -s 0 -e trace=!execve -o trace".split(), *command])
    assert run.returncode == exit_code, run.returncode
    on_device = re.compile(r'["/](card|drive-a|drive-b|restored)["/>]')
    with open("trace") as trace:
        calls = {line.split("(")[0] for line in trace if on_device.search(line)}
    assert not calls, f"these could hang the run: {sorted(calls)}"


check_run()
(copy,) = glob.glob("drive-a/originals/*")
with open(copy, "w") as damaged:
    damaged.write("cot")
check_run()
assert glob.glob("drive-a/set-aside/*")

# The second report sets the first aside.
for card in ["card", "./card"]:
    check_run(command=[command[0], card, *command[2:], "--report", "jobs/offload.txt"])
assert glob.glob("drive-b/set-aside/*/jobs/offload.txt")

restoring = "--restore unnamed --from drive-a --from drive-b --into restored".split()
for _ in range(2):
    check_run(command=[os.environ["PROGRAM"], *restoring])

# This one is refused when the card and the first drive are open already.
in_use = os.open("drive-b", os.O_RDONLY)
fcntl.flock(in_use, fcntl.LOCK_EX)
check_run(exit_code=2)
os.close(in_use)

# A rename that hangs times out like any other call, and the other drive gets its copy.
for copy in glob.glob("drive-?/originals/*"):
    os.remove(copy)
hang = "-f -o trace -e inject=renameat2:delay_enter=25s -P".split()
hang.append(os.path.realpath("drive-a/originals"))
start = time.monotonic()
with subprocess.Popen(
    ["strace", *hang, *command, "--timeout", "5s", "--attempts", "1"],
    stdout=subprocess.PIPE,
    text=True,
) as run:
    verdict = run.stdout.readline()
    seconds = time.monotonic() - start
    reasons = run.stdout.read()
assert seconds < 20, f"the verdict took {seconds:.0f} s"
assert verdict == "card: DO NOT ERASE: only 0 of 1 file verified on both drives\n", verdict
assert reasons == "  can't write to drive-a: it timed out (A.JPG)\n", reasons
assert len(glob.glob("drive-b/originals/*")) == 1
