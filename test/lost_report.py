#!/usr/bin/env python3
"""Runs the built program with a standard output that can't be written."""
import os
import resource
import signal
import subprocess
import sys
from pathlib import Path

sys.dont_write_bytecode = True
sys.path.insert(0, os.path.join(os.path.dirname(os.path.abspath(__file__)), "..", "demo"))
import draw_page

FULL = "tonelabel: standard output: the disk is full\n"


def run(*arguments, output=subprocess.DEVNULL, **options):
    command = [os.environ["PROGRAM"], *arguments]
    result = subprocess.run(command, stdout=output, stderr=subprocess.PIPE, text=True, timeout=60, **options)
    return result.returncode, result.stderr


def labeled(page, revision):
    assert run("write", "page.pbm", "--page", str(page), "--revision", str(revision))[0] == 0
    return Path("page.pbm").read_bytes()


def check_work_is_kept():
    first, _, second = labeled(1, 1), labeled(1, 2), labeled(1, 1)
    os.mkdir("differing")
    Path("differing/a.pbm").write_bytes(first)
    Path("differing/b.pbm").write_bytes(second)
    with open("/dev/full", "w") as full:
        result = run("restore", "differing", output=full)
        assert result == (2, FULL), result
        assert sorted(os.listdir("differing")) == ["p001-r1-1.pbm", "p001-r1-2.pbm"]
        assert run("write", "page.pbm", "--page", "7", "--revision", "3", output=full) == (2, FULL)
    read = subprocess.check_output([os.environ["PROGRAM"], "read", "page.pbm"], timeout=60)
    assert read == b"page.pbm: page 7, revision 3\n"


def check_each_command():
    """Whatever else a run has to say, it ends with the reason, once, and exits with 2."""
    os.mkdir("whole")
    Path("whole/p001.pbm").write_bytes(labeled(1, 1))
    Path("blank.pbm").write_bytes(b"P4 1 1 \0")
    reader, closed_pipe = os.pipe()
    os.close(reader)
    for command in [
        "write page.pbm --page 1 --revision 2",
        "read page.pbm",
        "read page.pbm blank.pbm page.pbm",
        "read page.pbm missing.pbm",
        "read" + " page.pbm" * 3000,
        "prices page.pbm --out /dev/stdout",
        "restore whole",
        "restore whole --pages 2",
        "restore whole --shelve",
        "restore whole --dry-run",
        "--help",
    ]:
        _, messages = run(*command.split())
        for name, mode, reason in [
            ("/dev/full", "w", FULL),
            (os.devnull, "r", "tonelabel: standard output: the system reported an error\n"),
        ]:
            with open(name, mode) as output:
                result = run(*command.split(), output=output)
            assert result == (2, messages + reason), (command[:50], name, result)

        code, errors = run(*command.split(), output=closed_pipe)
        assert code == -signal.SIGPIPE and messages.startswith(errors), (command[:50], code, errors)

    # A run that has nothing to print loses nothing.
    with open("/dev/full", "w") as full:
        assert run("read", "blank.pbm", output=full) == run("read", "blank.pbm")


def check_report_that_is_cut_short():
    def limit_files():
        signal.signal(signal.SIGXFSZ, signal.SIG_IGN)
        resource.setrlimit(resource.RLIMIT_FSIZE, (10, 10))

    with open("report", "w") as report:
        result = run("read", "page.pbm", output=report, preexec_fn=limit_files)
    assert result == (2, "tonelabel: standard output: it's too large\n"), result


if not os.path.exists("/dev/full"):
    Path(os.environ["SKIP_FILE"]).write_text("there's no /dev/full")
    sys.exit()

sample = draw_page.draw(800, 800)
sample.save("page.pbm", (tone | lines for tone, lines in zip(sample.tone, sample.lines)))
check_each_command()
check_report_that_is_cut_short()
check_work_is_kept()
