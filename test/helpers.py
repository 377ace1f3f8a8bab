"""What the scripts share. They start Python with -B, so that importing this leaves no cache behind."""
import functools
import os
import subprocess
import sys
import tempfile
from pathlib import Path

sys.path.insert(0, str(Path(__file__).resolve().parent.parent / "demo"))
import draw_page


def start(*arguments, stdout=subprocess.PIPE, stderr=subprocess.PIPE, **options):
    command = [os.environ["PROGRAM"], *arguments]
    return subprocess.Popen(command, stdout=stdout, stderr=stderr, text=True, **options)


def finish(process, timeout=60):
    """Returns its exit code, its output and its errors. A stream that was sent elsewhere is None."""
    try:
        output, errors = process.communicate(timeout=timeout)
    finally:
        process.kill()
    return process.returncode, output, errors


def run(*arguments, **options):
    return finish(start(*arguments, **options))


@functools.cache
def small_page():
    """Returns the file of an unlabeled sample page."""
    page = draw_page.draw(800, 800)
    with tempfile.NamedTemporaryFile(dir=".") as file:
        page.save(file.name, (tone | lines for tone, lines in zip(page.tone, page.lines)))
        return file.read()


def labeled(page, revision, original=None):
    """Returns the file that a write makes of this one, or else of the small page."""
    with tempfile.TemporaryDirectory(dir=".") as folder:
        path = Path(folder, "page.pbm")
        path.write_bytes(original or small_page())
        assert run("write", path, "--page", str(page), "--revision", str(revision))[0] == 0
        return path.read_bytes()


def differing_copies(page, revision):
    """Returns two files that have this label. The second also has another label's flips."""
    first = labeled(page, revision)
    return first, labeled(page, revision, labeled(page, revision + 1, first))


def run_checks(*checks):
    """Runs each in an empty folder of its own, so that none depends on what another left."""
    top = os.getcwd()
    for check in checks:
        os.mkdir(check.__name__)
        os.chdir(check.__name__)
        check()
        os.chdir(top)
