#!/usr/bin/env python3
# Offloads far more than fits in --memory, stops it halfway with Ctrl-C, and resumes. Then it
# restores it all, past records that are far too large to hold.
import filecmp, glob, hashlib, os, resource, signal, subprocess, time

MIB = 1 << 20
MEMORY_MIB = 40
OVERHEAD_MIB = 10  # for the program itself
CARDS = ["one", "two", "three"]

for folder in CARDS + ["a", "b"]:
    os.mkdir(folder)
copies = {}
for card in CARDS:
    digest = hashlib.sha256()
    with open(f"{card}/MOVIE.MP4", "wb") as movie:
        for _ in range(150):
            piece = os.urandom(MIB)
            movie.write(piece)
            digest.update(piece)
    copies[card] = f"originals/MOVIE-{digest.hexdigest()[:32]}.MP4"

command = [os.environ["PROGRAM"], *CARDS, "--to", "a", "--to", "b", "--memory", f"{MEMORY_MIB}M"]

run = subprocess.Popen(command, stdout=subprocess.PIPE, text=True)
while not glob.glob("a/.offload-drafts/*"):
    assert run.poll() is None, "it ended before it began a draft"
    time.sleep(0.005)
run.send_signal(signal.SIGINT)
verdicts = run.communicate(timeout=20)[0]
assert run.returncode == -signal.SIGINT, run.returncode
assert verdicts.count("DO NOT ERASE") == len(CARDS), verdicts
assert not glob.glob("?/originals/*")

verdicts = subprocess.run(command, stdout=subprocess.PIPE, text=True, check=True).stdout
assert verdicts.count("SAFE TO ERASE") == len(CARDS), verdicts
assert not glob.glob("?/.offload-drafts/*")
for card, copy in copies.items():
    for drive in "ab":
        assert filecmp.cmp(f"{card}/MOVIE.MP4", f"{drive}/{copy}", shallow=False)

os.mkdir("out")
damaged, *_ = glob.glob("a/records/unnamed/*")
os.truncate(damaged, 150 * MIB)
junk = hashlib.sha256()
with open("junk", "wb") as no_record:
    for piece in [b"x" * MIB] * 150:
        no_record.write(piece)
        junk.update(piece)
junk_tag = junk.hexdigest()[:32]
os.rename("junk", f"a/records/unnamed/{junk_tag}.sha256")

restoring = f"--restore unnamed --from a --from b --into out --memory {MEMORY_MIB}M".split()
run = subprocess.run([os.environ["PROGRAM"], *restoring], stdout=subprocess.PIPE, text=True)
assert run.returncode == 1, run.returncode
expected = [f"{junk_tag}: INCOMPLETE: no good record"]
for card in CARDS:
    line = subprocess.check_output(["sha256sum", "MOVIE.MP4"], cwd=card)
    tag = hashlib.sha256(line).hexdigest()[:32]
    expected.append(f"{tag}: RESTORED: 1 file verified")
    assert filecmp.cmp(f"{card}/MOVIE.MP4", f"out/{tag}/MOVIE.MP4", shallow=False)
assert run.stdout.splitlines() == sorted(expected), run.stdout

usage = resource.getrusage(resource.RUSAGE_CHILDREN)
assert usage.ru_maxrss // 1024 <= MEMORY_MIB + OVERHEAD_MIB, f"it took {usage.ru_maxrss} KiB"
