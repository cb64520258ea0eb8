#!/usr/bin/env python3
# Makes real calls slow with strace, though each is answered within the time limit.
import glob, os, signal, subprocess, time
from common import run_side_by_side, skip_without_strace

skip_without_strace()

SAFE = "one: SAFE TO ERASE: 1 file verified on both drives\n"
CAT_COPY = "originals/A-77af778b51abd4a3c51c5ddd97204a9c.JPG"


def write(path, contents):
    os.makedirs(os.path.dirname(path), exist_ok=True)
    with open(path, "w") as file:
        file.write(contents)


# With -D, the program is this script's own child.
def start(tampering, options):
    command = f"strace -D -f -qq -o trace {tampering}".split()
    command += [os.environ["PROGRAM"], *f"one --to a --to b {options}".split()]
    return subprocess.Popen(command, stdout=subprocess.PIPE, stderr=subprocess.PIPE, text=True)


def wait_until(run, is_so):
    while not is_so():
        assert run.poll() is None, run.communicate()
        time.sleep(0.005)


def a_pause_while_writes_lag():
    write("one/A.MP4", "x" * (8 << 20))
    run = start("-e inject=pwrite64:delay_enter=700ms", "--timeout 3s")
    wait_until(run, lambda: any(map(os.path.getsize, glob.glob("a/.offload-drafts/*"))))
    time.sleep(0.1)
    run.send_signal(signal.SIGSTOP)
    time.sleep(4)
    run.send_signal(signal.SIGCONT)
    verdict = run.communicate()[0]
    assert verdict == SAFE, verdict


def lagging(folder, calls, delay):
    return f"-e inject={calls}:delay_enter={delay} -P {os.path.realpath(folder)}"


def check_told(run, place):
    told = run.communicate()[1]
    (kept,) = glob.glob(f"set-aside/*/{place}", root_dir="a")
    assert kept in told, told


def my_report_is_in_a_lagging_folder():
    write("one/A.JPG", "cat")
    write("a/jobs/r.txt", "mine")
    run = start(lagging("a/jobs", "renameat2,fsync", "1800ms"), "--report jobs/r.txt --timeout 3s")
    check_told(run, "jobs/r.txt")


def my_edited_copy_is_in_a_lagging_folder():
    write("one/A.JPG", "cat")
    write(f"a/{CAT_COPY}", "edited")
    check_told(start(lagging("a/originals", "renameat2,fsync", "1800ms"), "--timeout 3s"), CAT_COPY)


def report_on_a():
    try:
        with open("a/jobs/r.txt") as report:
            return report.read()
    except FileNotFoundError:
        return None


def interrupt_when_report_is(text):
    write("one/A.JPG", "cat")
    write("a/jobs/r.txt", "earlier")
    run = start(lagging("a/jobs", "renameat2,fsync", "600ms"), "--report jobs/r.txt")
    wait_until(run, lambda: report_on_a() == text)
    run.send_signal(signal.SIGINT)
    told = run.communicate()[1]
    assert "offload: interrupted." in told, told
    assert report_on_a() == SAFE and "report not saved on a" not in told, told


def ctrl_c_as_the_earlier_report_leaves():
    interrupt_when_report_is(None)


def ctrl_c_as_the_new_report_arrives():
    interrupt_when_report_is(SAFE)


def ctrl_c_while_a_rename_hangs():
    write("one/A.JPG", "cat")
    write("a/jobs/r.txt", "earlier")
    run = start(lagging("a/jobs", "renameat2", "12s"), "--report jobs/r.txt")
    wait_until(run, lambda: os.path.exists("b/jobs/r.txt"))
    time.sleep(1)
    run.send_signal(signal.SIGINT)

    # If it took 10 s, the program would be killed before it could say this.
    assert "report not saved on a: interrupted" in run.communicate()[1]


run_side_by_side(
    (case,)
    for case in [
        a_pause_while_writes_lag,
        my_report_is_in_a_lagging_folder,
        my_edited_copy_is_in_a_lagging_folder,
        ctrl_c_as_the_earlier_report_leaves,
        ctrl_c_as_the_new_report_arrives,
        ctrl_c_while_a_rename_hangs,
    ]
)
