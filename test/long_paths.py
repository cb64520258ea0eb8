#!/usr/bin/env python3
# The simulated dd takes a path of any length, and the real one doesn't. So this tries real ones.
import os, random, subprocess

LIMIT = 2000
random.seed(1)


# A path of `size` bytes, whose names are made of `letter` and have about `name_size` bytes.
def path_of(size, letter=b"d", name_size=199):
    folder = letter * (name_size // len(letter)) + b"/"
    count = (size - 1) // len(folder)
    return folder * count + b"f" * (size - count * len(folder))


# It goes a folder at a time, since the whole path may be too long for the system.
def open_file(path, flags):
    *folders, name = path.split(b"/")
    above = os.open(".", os.O_RDONLY)
    for folder in folders:
        if not os.access(folder, os.F_OK, dir_fd=above):
            os.mkdir(folder, dir_fd=above)
        below = os.open(folder, os.O_RDONLY, dir_fd=above)
        os.close(above)
        above = below
    file = os.open(name, flags, 0o644, dir_fd=above)
    os.close(above)
    return file


def write(path, contents):
    with open(open_file(path, os.O_WRONLY | os.O_CREAT), "wb") as file:
        file.write(contents)


def read(path):
    with open(open_file(path, os.O_RDONLY), "rb") as file:
        return file.read()


def run(*arguments):
    return subprocess.run([os.environ["PROGRAM"], *arguments], capture_output=True)


# Returns whether the card was called safe. If it was, a rerun must set nothing aside, and either
# drive alone must restore it.
def is_safe(path, folder_size, letter=b"d"):
    os.mkdir("case")
    os.chdir("case")
    stem = path_of(folder_size, letter)[:-1]
    card, *drives, into = [stem + ending for ending in [b"1", b"a", b"b", b"o"]]
    for folder in [*drives, into]:
        write(folder + b"/mine", b"")
    write(card + b"/" + path, b"cat")

    offload = [card, "--to", drives[0], "--to", drives[1]]
    first = run(*offload)
    if first.returncode == 0:
        rerun = run(*offload)
        assert rerun.returncode == 0 and b"set-aside" not in rerun.stderr, rerun
        for drive in drives:
            restored = run("--restore", "unnamed", "--from", drive, "--into", into)
            assert restored.returncode == 0, restored
            tag = into + b"/" + restored.stdout[:32]
            assert read(tag + b"/" + path) == b"cat"
            subprocess.run(["rm", "-r", tag], check=True)
    else:
        assert b"too long" in first.stdout + first.stderr, first

    os.chdir("..")
    subprocess.run(["rm", "-r", "case"], check=True)
    return first.returncode == 0


assert not is_safe(path_of(4060), 1)
assert not is_safe(path_of(4000), 500)

# Whatever the names are made of, everything within the limit works, and nothing past it is safe.
for letter, name_size in [(b"d", 1), (b"d", 254), ("é".encode(), 100), (b"\xff", 199), (b"\n", 50)]:
    longest = 4000 if name_size == 1 else 9000  # Thousands of folders past that take minutes.
    for path_size in [LIMIT, LIMIT + 1, random.randint(1, LIMIT), random.randint(LIMIT, longest)]:
        for folder_size in [LIMIT, random.randint(1, LIMIT + 100)]:
            path = path_of(path_size, letter, name_size)
            case = (letter, name_size, path_size, folder_size)
            assert is_safe(path, folder_size, letter) == (max(path_size, folder_size) <= LIMIT), case
