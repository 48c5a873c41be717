#!/usr/bin/env python3
"""Overlaps runs of the built program. Those to one file take turns, and no others do."""
import contextlib
import os
import pathlib
import shutil
import subprocess

PROGRAM = os.environ["PROGRAM"]
RING = pathlib.Path(__file__).resolve().parent.parent / "examples" / "ring.txt"
DRAIN = [PROGRAM, RING, "--drain", "b:3"]
OLDER = subprocess.run([PROGRAM, RING], capture_output=True).stdout
NEWER = subprocess.run(DRAIN, capture_output=True).stdout


def read(path):
    return pathlib.Path(path).read_bytes() if os.path.exists(path) else None


def start(out, stdout=None):
    command = [PROGRAM, "--out", out]
    return subprocess.Popen(command, stdin=subprocess.PIPE, stdout=stdout, stderr=subprocess.PIPE)


@contextlib.contextmanager
def older_run(out, stdout=None):
    """Keeps a run under way for the block, by leaving its input open."""
    with start(out, stdout) as run:
        # This is more than a pipe holds, so it only returns once the run is reading.
        run.stdin.write(b"#" * 2**21 + RING.read_bytes())
        run.stdin.flush()
        yield run
        run.communicate(timeout=60)


def newer_run(out, stdout=None):
    run = subprocess.run([*DRAIN, "--out", out], stdout=stdout, stderr=subprocess.PIPE, timeout=60)
    return run.returncode


def check_take_turns(first, second):
    before = read(first)
    with older_run(first) as older, start(second) as newer:
        assert newer.wait(timeout=20) == 3  # It doesn't wait for its own wiring.
        assert b"another run" in newer.stderr.read() and read(first) == before, (first, second)
    assert older.returncode == 0 and read(first) == OLDER, first
    assert newer_run(second) == 0 and read(first) == NEWER, (first, second)


os.makedirs("d/below")
os.symlink("d/t", "link")
os.symlink("../../link", "d/below/chain")
os.symlink("d/below", "folder")
for spelling in ["d/t", "./d//t", os.path.abspath("d/t"), "link", "folder/chain", "folder/../t"]:
    for pair in [("d/t", spelling), (spelling, "d/t")]:
        check_take_turns(*pair)  # This creates the file, and the next replaces it.
        check_take_turns(*pair)
        os.remove("d/t")

names = ["t", "d/t", ".t", "t.lock", "n" * 254 + "1", "n" * 254 + "2", "\udcfe", "\udcff"]
for name in names:
    check_take_turns(name, f"./{name}")
    with older_run(name) as older:
        assert all(newer_run(other) == 0 for other in names if other != name), name
    assert older.returncode == 0
assert all(newer_run("n" * size) == 0 for size in range(220, 256))

# A save gives a hard link a file of its own.
os.link("t", "hard")
with older_run("t"):
    assert newer_run("hard") == 0
assert (read("t"), read("hard")) == (OLDER, NEWER)

with older_run("t") as older:
    older.kill()
    older.wait()
    assert newer_run("t") == 0 and read("t") == NEWER

# A stream is still a stream if it's been sent to a file.
os.symlink("/dev/stdout", "stream")
os.mkfifo("pipe")
with open("log", "ab") as log, open("pipe", "r+b", buffering=0):
    for stream in ["/dev/stdout", "/dev/fd/1", "stream", "/dev/stderr", "/dev/null", "pipe"]:
        with older_run(stream, log) as older:
            assert newer_run(stream, log) == 0, stream
        assert older.returncode == 0, stream
assert read("log") == (NEWER + OLDER) * 3

# If a newer run gets in because the path has come to lead elsewhere, the older one gives way.
with older_run("link") as older:
    os.remove("link")
    os.symlink("elsewhere", "link")
    assert newer_run("link") == 0
assert older.returncode == 3 and read("link") == NEWER

with older_run("d/t") as older:
    shutil.rmtree("d")
    os.mkdir("d")
    assert newer_run("d/t") == 0
assert older.returncode == 3 and read("d/t") == NEWER

with older_run("late/t") as older:
    os.mkdir("late")
    assert newer_run("late/t") == 0
assert older.returncode == 3 and read("late/t") == NEWER
