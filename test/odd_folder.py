#!/usr/bin/env -S python3 -B
"""Runs the built program's restore on odd names and files, on a long ring, with a shelf, and beside other runs."""
import contextlib
import fcntl
import os
import subprocess
import time
from pathlib import Path

from helpers import differing_copies, finish, labeled, run, run_checks, start


def fill(folder, files):
    os.mkdir(folder)
    for name, contents in files.items():
        Path(folder, name).write_bytes(contents)


def contents_of(folder):
    return {path.name: path.read_bytes() for path in Path(folder).iterdir()}


def check_odd_names():
    # These are in order by their bytes. As text, the one that isn't UTF-8 would come last.
    names = ["-\n.pbm", "x" * 251 + ".pbm", os.fsdecode(b"\x80.pbm"), "頁.pbm"]
    page = labeled(1, 1)
    fill("odd names", {name: page + b"%d" % i for i, name in enumerate(names)})
    assert run("restore", "odd names/") == (
        0,
        f"-\ufffd.pbm -> p001.pbm\n{names[1]} -> p001-r1-1.pbm\n"
        "\ufffd.pbm -> p001-r1-2.pbm\n頁.pbm -> p001-r1-3.pbm\npage 1: revision 1\n",
        "",
    )
    assert contents_of("odd names")["p001-r1-2.pbm"] == page + b"2"

    # On its way to the shelf, each waits under a longer name, which may have to be cut.
    names += ["頁" * 83 + ".pbm", os.fsdecode(b"\xff" * 251 + b".pbm")]
    fill("odd spares", {name: page + b"%d" % i for i, name in enumerate(names)})
    assert run("restore", "odd spares", "--shelve")[0] == 0
    assert contents_of("odd spares/spares") == {f"p001-r1-{i}.pbm": page + b"%d" % i for i in range(1, 6)}

    os.mkdir("no pages")
    assert run("restore", "no pages") == (1, "", "tonelabel: no pages: no labeled pages\n")


def check_odd_files():
    fill("files", {"a.pbm": labeled(1, 1)})
    os.chmod("files/a.pbm", 0o444)
    before = os.stat("files/a.pbm")
    os.link("files/a.pbm", "files/b.pbm")
    os.mkfifo("files/p001-r1-1.pbm")
    Path("sample.pbm").write_bytes(labeled(1, 1))
    os.symlink("../sample.pbm", "files/outside.pbm")
    os.symlink("files", "link")
    report = "a.pbm -> p001.pbm\nb.pbm -> p001-r1-2.pbm\npage 1: revision 1\n"
    assert run("restore", "link") == (0, report, "")
    assert sorted(os.listdir("files")) == ["outside.pbm", "p001-r1-1.pbm", "p001-r1-2.pbm", "p001.pbm"]
    after = os.stat("files/p001.pbm")
    assert (after.st_ino, after.st_mode, after.st_mtime_ns) == (before.st_ino, 0o100444, before.st_mtime_ns)
    assert run("restore", "files/p001-r1-1.pbm")[:2] == (2, "")


def check_ring_with_three_runs():
    pages = {f"p{page:03}.pbm": labeled(page, 1) for page in range(1, 61)}
    names = list(pages)
    fill("ring", {names[i - 1]: pages[name] for i, name in enumerate(names)})
    results = [finish(process, timeout=120) for process in [start("restore", "ring") for _ in range(3)]]
    assert sorted((code, output.count(" -> ")) for code, output, _ in results) == [(0, 0), (0, 0), (0, 60)]
    assert contents_of("ring") == pages


def check_shelving_batches():
    # Page 2's copies differ, so they stay in the folder.
    old, new = labeled(1, 1), labeled(1, 2)
    other, redrawn = differing_copies(2, 1)
    longest = "x" * 251 + ".pbm"
    fill("a chapter", {"a.pbm": old, "b.pbm": new, "c.pbm": other, longest: redrawn})
    report = (
        "a.pbm -> spares/p001-r1-1.pbm\nb.pbm -> p001.pbm\nc.pbm -> p002-r1-1.pbm\n"
        f"{longest} -> p002-r1-2.pbm\n"
        "page 1: revision 2\npage 2: revision 1, but its copies differ\n"
    )
    assert run("restore", "a chapter/", "--shelve", "--dry-run") == (1, report, "")
    assert not os.path.lexists("a chapter/spares")
    assert run("restore", "a chapter/", "--shelve") == (1, report, "")

    for i in range(200):
        Path("a chapter", f"batch {i:03}.pbm").write_bytes(old + b"%d" % i)
    results = [finish(process, timeout=120) for process in [start("restore", "a chapter", "--shelve") for _ in range(3)]]
    assert sorted((code, output.count(" -> ")) for code, output, _ in results) == [(1, 0), (1, 0), (1, 200)]
    assert sorted(os.listdir("a chapter")) == ["p001.pbm", "p002-r1-1.pbm", "p002-r1-2.pbm", "spares"]
    assert [Path("a chapter", f"p002-r1-{count}.pbm").read_bytes() for count in [1, 2]] == [other, redrawn]
    assert contents_of("a chapter/spares") == {
        "p001-r1-1.pbm": old,
        **{f"p001-r1-{i + 2}.pbm": old + b"%d" % i for i in range(200)},
    }


def check_odd_shelves():
    page = labeled(1, 1)
    for folder, make in [("a pipe", os.mkfifo), ("a link", lambda path: os.symlink("../a pipe", path))]:
        fill(folder, {"a.pbm": page, "b.pbm": page})
        make(f"{folder}/spares")
        refusal = f"tonelabel: {folder}/spares: it isn't a folder\n"
        assert run("restore", folder, "--shelve") == (2, "", refusal)
        assert sorted(os.listdir(folder)) == ["a.pbm", "b.pbm", "spares"]


def check_waiting_for_a_write():
    page = labeled(1, 1)
    fill("busy", {"a.pbm": page})
    with open("busy/a.pbm", "r+b") as file:
        fcntl.flock(file, fcntl.LOCK_EX)  # This is the lock that a write holds.
        restoring = start("restore", "busy")
        try:
            restoring.wait(0.5)
        except subprocess.TimeoutExpired:
            pass
        assert restoring.returncode is None and contents_of("busy") == {"a.pbm": page}
    assert finish(restoring)[:2] == (0, "a.pbm -> p001.pbm\npage 1: revision 1\n")


def wait_until_open(process, path):
    """Where there's no /proc to say so, this only waits a while."""
    for _ in range(1000 if os.path.isdir("/proc/self/fd") else 50):
        for file in Path(f"/proc/{process.pid}/fd").glob("*"):
            with contextlib.suppress(FileNotFoundError):  # It has just closed that one.
                if os.readlink(file) == os.path.realpath(path):
                    return
        time.sleep(0.01)


def writes_after(change, path, revisions):
    """Makes the change while some writes of page 2 have the file open, and wait for their turns."""
    with open(path, "r+b") as file:
        fcntl.flock(file, fcntl.LOCK_EX)
        writes = [start("write", path, "--page", "2", "--revision", str(n)) for n in revisions]
        for process in writes:
            wait_until_open(process, path)
        change()
    return [finish(process, timeout=120) for process in writes]


def check_waiting_writes():
    one, two = labeled(1, 1), labeled(2, 1)
    fill("swap", {"p001.pbm": two, "p002.pbm": one})

    def swap():
        for old, new in [("p001.pbm", "x"), ("p002.pbm", "p001.pbm"), ("x", "p002.pbm")]:
            os.rename(f"swap/{old}", f"swap/{new}")

    refusal = "tonelabel: swap/p001.pbm: it has changed since it was read\n"
    assert writes_after(swap, "swap/p001.pbm", [2]) == [(2, "", refusal)]
    assert contents_of("swap") == {"p001.pbm": one, "p002.pbm": two}

    # They all get a turn, though the file that they opened lives on under another name.
    results = writes_after(lambda: os.link("swap/p002.pbm", "swap/old.pbm"), "swap/p002.pbm", range(2, 32))
    assert [code for code, _, _ in results] == [0] * 30, results
    assert contents_of("swap")["old.pbm"] == two
    assert run("read", "swap/p002.pbm")[1] in [f"swap/p002.pbm: page 2, revision {n}\n" for n in range(2, 32)]


run_checks(
    check_odd_names,
    check_odd_files,
    check_ring_with_three_runs,
    check_shelving_batches,
    check_odd_shelves,
    check_waiting_for_a_write,
    check_waiting_writes,
)
