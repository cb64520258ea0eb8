# What the scripts share. It has no #! line, so it isn't run as a test itself.
import multiprocessing, os, shutil, subprocess, sys


def skip(reason):
    with open(os.environ["SKIP_FILE"], "w") as file:
        file.write(reason)
    sys.exit(0)


def skip_without_strace():
    if not shutil.which("strace") or subprocess.run("strace -o trace true".split()).returncode != 0:
        skip("strace doesn't work here")


def run_case(case, *arguments):
    folder = "-".join([case.__name__, *map(str, arguments)])
    for drive in "ab":
        os.makedirs(f"{folder}/{drive}")
    os.chdir(folder)
    case(*arguments)


# For cases that mostly wait. Each is a function and its arguments, and runs in a folder of its own
# with the empty drives a and b.
def run_side_by_side(cases):
    fork = multiprocessing.get_context("fork")
    processes = [fork.Process(target=run_case, args=case) for case in cases]
    for process in processes:
        process.start()
    for process in processes:
        process.join()
    assert all(process.exitcode == 0 for process in processes)
