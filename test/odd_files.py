#!/usr/bin/env -S python3 -B
"""Runs the built program on links, pipes, streams, a folder and a name that tries to forge a line."""
import os
from pathlib import Path

from helpers import labeled, run, run_checks, small_page

# A page of two pixels, and its picture of prices.
DOT = b"P4\n1 2\n\xc3\x80"
DOT_PRICES = "P5\n# tonelabel prices\n1 2\n255\n\0\0"


def write(name):
    return run("write", name, "--page", "4", "--revision", "1")


def draw_dot(out, **streams):
    Path("dot.pbm").write_bytes(DOT)
    return run("prices", "dot.pbm", "--out", out, **streams)


def save_with_links(page):
    Path("page.pbm").write_bytes(page)
    os.link("page.pbm", "hard link.pbm")
    os.symlink("page.pbm", "soft.pbm")


def check_write_follows_only_a_symbolic_link():
    save_with_links(small_page())
    assert write("soft.pbm")[0] == 0
    assert os.readlink("soft.pbm") == "page.pbm"
    assert run("read", "page.pbm") == (0, "page.pbm: page 4, revision 1\n", "")
    assert Path("hard link.pbm").read_bytes() == small_page()


def check_prices_keeps_its_page_under_any_name():
    page = labeled(4, 1)
    save_with_links(page)
    for out in ["soft.pbm", "./page.pbm"]:
        assert run("prices", "page.pbm", "--out", out) == (2, "", "tonelabel: --out is an input\n")
        assert Path("page.pbm").read_bytes() == page


def check_prices_keeps_another_page_under_any_name():
    page = labeled(4, 1)
    save_with_links(page)
    for out in ["page.pbm", "soft.pbm", "hard link.pbm", os.path.abspath("page.pbm")]:
        refusal = f"tonelabel: {out}: it isn't a picture of prices, so it won't be replaced\n"
        assert draw_dot(out) == (2, "", refusal)
        assert Path(out).read_bytes() == page


def check_prices_follows_a_link_to_nothing_or_to_a_picture():
    Path("page.pbm").write_bytes(labeled(4, 1))
    os.symlink("prices.pgm", "soft.pgm")
    assert run("prices", "page.pbm", "--out", "soft.pgm") == (0, "", "")
    assert draw_dot("soft.pgm") == (0, "", "")
    assert os.path.islink("soft.pgm") and Path("prices.pgm").read_text() == DOT_PRICES


def draw_with_log(out, stream):
    Path("log").write_text("earlier\n")
    with open("log", "a") as log:
        code = draw_dot(out, **{stream: log})[0]
    return code, Path("log").read_text()


def check_prices_adds_to_a_stream_that_is_a_file():
    for out, stream in [
        ("/dev/stdout", "stdout"),
        ("/dev/fd/1", "stdout"),
        ("/dev/stderr", "stderr"),
        ("/dev/fd/2", "stderr"),
    ]:
        assert draw_with_log(out, stream) == (0, "earlier\n" + DOT_PRICES), out

    # By its own name, that file is refused.
    assert draw_with_log("log", "stdout") == (2, "earlier\n")


def check_prices_writes_to_pipes_and_devices():
    assert draw_dot("/dev/stdout") == (0, DOT_PRICES, "")
    assert draw_dot(os.devnull) == (0, "", "")

    os.mkfifo("pipe")
    reader = os.open("pipe", os.O_RDONLY | os.O_NONBLOCK)
    assert draw_dot("pipe") == (0, "", "")
    assert os.read(reader, 100) == DOT_PRICES.encode()
    os.close(reader)


def check_a_folder_or_a_pipe_is_no_page():
    os.mkdir("folder")
    os.mkfifo("pipe")
    for name in ["folder", "pipe"]:
        for code, output, errors in [write(name), run("read", name)]:
            assert (code, output) == (2, "") and errors.startswith(f"tonelabel: {name}: "), (name, code, errors)


def check_a_name_forges_no_line():
    forged = "a\nb.pbm: page 9, revision 9"
    Path(forged).write_bytes(labeled(4, 1))
    code, output, _ = run("read", forged)
    assert code == 0 and output.count("\n") == 1 and output.endswith(": page 4, revision 1\n"), output


run_checks(
    check_write_follows_only_a_symbolic_link,
    check_prices_keeps_its_page_under_any_name,
    check_prices_keeps_another_page_under_any_name,
    check_prices_follows_a_link_to_nothing_or_to_a_picture,
    check_prices_adds_to_a_stream_that_is_a_file,
    check_prices_writes_to_pipes_and_devices,
    check_a_folder_or_a_pipe_is_no_page,
    check_a_name_forges_no_line,
)
