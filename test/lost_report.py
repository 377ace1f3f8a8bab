#!/usr/bin/env -S python3 -B
"""Runs the built program with a standard output that can't be written."""
import os
import resource
import signal
import subprocess
import sys
from pathlib import Path

from helpers import differing_copies, labeled, run, run_checks, small_page

FULL = "tonelabel: standard output: the disk is full\n"


def run_into(output, *arguments, **options):
    code, _, errors = run(*arguments, stdout=output, **options)
    return code, errors


def check_work_is_kept():
    first, second = differing_copies(1, 1)
    Path("page.pbm").write_bytes(small_page())
    os.mkdir("differing")
    Path("differing/a.pbm").write_bytes(first)
    Path("differing/b.pbm").write_bytes(second)
    with open("/dev/full", "w") as full:
        result = run_into(full, "restore", "differing")
        assert result == (2, FULL), result
        assert sorted(os.listdir("differing")) == ["p001-r1-1.pbm", "p001-r1-2.pbm"]
        assert run_into(full, "write", "page.pbm", "--page", "7", "--revision", "3") == (2, FULL)
    assert run("read", "page.pbm") == (0, "page.pbm: page 7, revision 3\n", "")


def check_each_command():
    """Whatever else a run has to say, it ends with the reason, once, and exits with 2."""
    os.mkdir("whole")
    Path("whole/p001.pbm").write_bytes(labeled(1, 1))
    Path("page.pbm").write_bytes(labeled(1, 1))
    Path("blank.pbm").write_bytes(b"P4 1 1 \0")
    reader, closed_pipe = os.pipe()
    os.close(reader)
    for command in [
        "write page.pbm --page 1 --revision 2",
        "read page.pbm",
        "read page.pbm blank.pbm page.pbm",
        "read page.pbm missing.pbm",
        "read" + " page.pbm" * 3000,
        "prices page.pbm --out /dev/stdout",
        "restore whole",
        "restore whole --pages 2",
        "restore whole --shelve",
        "restore whole --dry-run",
        "--help",
    ]:
        _, messages = run_into(subprocess.DEVNULL, *command.split())
        for name, mode, reason in [
            ("/dev/full", "w", FULL),
            (os.devnull, "r", "tonelabel: standard output: the system reported an error\n"),
        ]:
            with open(name, mode) as output:
                result = run_into(output, *command.split())
            assert result == (2, messages + reason), (command[:50], name, result)

        code, errors = run_into(closed_pipe, *command.split())
        assert code == -signal.SIGPIPE and messages.startswith(errors), (command[:50], code, errors)

    # A run that has nothing to print loses nothing.
    with open("/dev/full", "w") as full:
        assert run_into(full, "read", "blank.pbm") == run_into(subprocess.DEVNULL, "read", "blank.pbm")


def check_report_that_is_cut_short():
    def limit_files():
        signal.signal(signal.SIGXFSZ, signal.SIG_IGN)
        resource.setrlimit(resource.RLIMIT_FSIZE, (10, 10))

    Path("page.pbm").write_bytes(labeled(1, 1))
    with open("report", "w") as report:
        result = run_into(report, "read", "page.pbm", preexec_fn=limit_files)
    assert result == (2, "tonelabel: standard output: it's too large\n"), result


if not os.path.exists("/dev/full"):
    Path(os.environ["SKIP_FILE"]).write_text("there's no /dev/full")
    sys.exit()

run_checks(check_each_command, check_report_that_is_cut_short, check_work_is_kept)
