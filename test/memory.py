#!/usr/bin/env python3
# Offloads far more than fits in --memory, stops it halfway with Ctrl-C, and resumes.
import filecmp, glob, hashlib, os, resource, signal, subprocess, time

MIB = 1 << 20
MEMORY_MIB = 40
OVERHEAD_MIB = 10  # for the program itself
CARDS = ["one", "two", "three"]

for folder in CARDS + ["a", "b"]:
    os.mkdir(folder)
copies = {}
for card in CARDS:
    digest = hashlib.sha256()
    with open(f"{card}/MOVIE.MP4", "wb") as movie:
        for _ in range(150):
            piece = os.urandom(MIB)
            movie.write(piece)
            digest.update(piece)
    copies[card] = f"originals/MOVIE-{digest.hexdigest()[:32]}.MP4"

command = [os.environ["PROGRAM"], *CARDS, "--to", "a", "--to", "b", "--memory", f"{MEMORY_MIB}M"]

run = subprocess.Popen(command, stdout=subprocess.PIPE, text=True)
while not glob.glob("a/.offload-drafts/*"):
    assert run.poll() is None, "it ended before it began a draft"
    time.sleep(0.005)
run.send_signal(signal.SIGINT)
verdicts = run.communicate(timeout=20)[0]
assert run.returncode == -signal.SIGINT, run.returncode
assert verdicts.count("DO NOT ERASE") == len(CARDS), verdicts
assert not glob.glob("?/originals/*")

verdicts = subprocess.run(command, stdout=subprocess.PIPE, text=True, check=True).stdout
assert verdicts.count("SAFE TO ERASE") == len(CARDS), verdicts
assert not glob.glob("?/.offload-drafts/*")
for card, copy in copies.items():
    for drive in "ab":
        assert filecmp.cmp(f"{card}/MOVIE.MP4", f"{drive}/{copy}", shallow=False)

usage = resource.getrusage(resource.RUSAGE_CHILDREN)
assert usage.ru_maxrss // 1024 <= MEMORY_MIB + OVERHEAD_MIB, f"it took {usage.ru_maxrss} KiB"
