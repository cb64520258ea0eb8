#!/usr/bin/env python3
# Makes real reads and writes hang, with strace, and measures the memory that the run takes.
import glob, os, re, shutil, signal, subprocess, time
from common import run_side_by_side, skip_without_strace

skip_without_strace()

OVERHEAD_KIB = 10 * 1024  # for the program itself
READS = "pread64,preadv,preadv2"
WRITES = "pwrite64,pwritev,pwritev2"
OFFLOAD = [os.environ["PROGRAM"], *"--to a --to b".split()]


def fill(card, files, size):
    os.mkdir(card)
    for number in range(files):
        with open(f"{card}/{number}.MP4", "wb") as movie:
            movie.write(os.urandom(size))


def status_of(pid):
    with open(f"/proc/{pid}/status") as status:
        return dict(re.findall(r"(\w+):\s+(\S+)", status.read()))


# Hangs `calls` for good, on `paths` or else everywhere, and returns the verdicts. A call hangs as
# it returns, when a read has filled its buffer. With -D, the program is this script's own child.
def run_hung(calls, paths, memory_kib, arguments, job=OFFLOAD):
    hang = f"-D -f -qq -o trace -e trace={calls} -e inject={calls}:delay_exit=600s".split()
    hang += [word for path in paths for word in ["-P", os.path.realpath(path)]]
    command = ["strace", *hang, *job, "--memory", f"{memory_kib}K", *arguments.split()]
    run = subprocess.Popen(command, stdout=subprocess.PIPE, text=True)
    deadline = time.monotonic() + 120
    while (status := status_of(run.pid))["State"] != "Z" and time.monotonic() < deadline:
        if "VmHWM" in status:
            peak_kib = int(status["VmHWM"])
        time.sleep(0.05)

    # strace would keep the ended program's threads until their calls were over.
    tracer = int(status["TracerPid"])
    assert tracer != 0, "no call was left hanging"
    for pid in [run.pid, tracer]:
        os.kill(pid, signal.SIGKILL)
    assert run.wait() == 1, run.returncode
    assert peak_kib <= memory_kib + OVERHEAD_KIB, f"it took {peak_kib} KiB"
    return run.stdout.read().splitlines()


def every_write_hangs(attempts):
    fill("one", 5, 20_000_000)
    verdicts = run_hung(WRITES, [], 40 * 1024, f"one --timeout 1s --attempts {attempts}")
    assert verdicts[0] == "one: DO NOT ERASE: only 0 of 5 files verified on both drives", verdicts


def a_card_has_a_bad_patch(memory_kib):
    fill("one", 5, memory_kib * 256)
    fill("two", 2, memory_kib * 256)
    bad = [f"one/{number}.MP4" for number in range(3)]
    assert run_hung(READS, bad, memory_kib, "one two --timeout 3s --max-stalls 4") == [
        "two: SAFE TO ERASE: 2 files verified on both drives",
        "one: DO NOT ERASE: only 2 of 5 files verified on both drives",
        "  can't read one: it timed out (0.MP4 and 2 more)",
    ]


def a_drive_hangs_on_its_copies(memory_kib):
    fill("one", 3, memory_kib * 256)
    subprocess.run([*OFFLOAD, "one"], stdout=subprocess.DEVNULL, check=True)
    shutil.rmtree("b/originals")
    assert run_hung(READS, glob.glob("a/originals/*"), memory_kib, "one --timeout 3s") == [
        "one: DO NOT ERASE: only 0 of 3 files verified on both drives",
        "  can't read a: it timed out (0.MP4 and 2 more)",
    ]
    assert len(glob.glob("?/originals/*")) == 6


def a_restore_hangs_on_a_drive_and_its_folder(memory_kib):
    fill("one", 4, memory_kib * 256)
    subprocess.run([*OFFLOAD, "one"], stdout=subprocess.DEVNULL, check=True)
    (tag,) = [name.removesuffix(".sha256") for name in os.listdir("a/records/unnamed")]
    shutil.copytree("one", f"out/{tag}", ignore=shutil.ignore_patterns("[012].MP4"))
    hung = [*glob.glob("a/originals/*"), f"out/{tag}/3.MP4"]
    restore = [os.environ["PROGRAM"], *"--restore unnamed --from a --from b --into out".split()]
    assert run_hung(READS, hung, memory_kib, "--timeout 2s", restore) == [
        f"{tag}: INCOMPLETE: only 3 of 4 files verified",
        "  can't read a: it timed out (0.MP4 and 2 more)",
        "  can't read out: it timed out (3.MP4)",
    ]


# Each read ends just after it has timed out, so its room comes back, and the reads stop shrinking.
def a_card_keeps_recovering(files):
    fill("one", files, 100_000)
    late = f"-f -qq -o trace -e trace={READS} -e inject={READS}:delay_exit=700ms".split()
    late += [word for path in glob.glob("one/*") for word in ["-P", os.path.realpath(path)]]
    options = f"one --memory 320K --timeout 500ms --attempts 1 --max-stalls {files}".split()
    assert subprocess.run(["strace", *late, *OFFLOAD, *options]).returncode == 1
    with open("trace") as trace:
        sizes = [int(size) for size in re.findall(r"= (\d+) \(DELAYED\)", trace.read())]
    assert sizes[-1] >= (64 << 10) // 31 // 32, f"it's sized as if over 30 still hung: {sizes}"


run_side_by_side(
    (case, number)
    for case, numbers in [
        (every_write_hangs, [3, 6]),
        (a_card_has_a_bad_patch, [640, 40 * 1024]),
        (a_drive_hangs_on_its_copies, [320, 40 * 1024]),
        (a_restore_hangs_on_a_drive_and_its_folder, [40 * 1024]),
        (a_card_keeps_recovering, [45]),
    ]
    for number in numbers
)
