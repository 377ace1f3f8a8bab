# Notes

## Open questions about the spec
There are none.

## Rules that must always hold
I've accepted the limits that README.md states, and it has to go on stating each of them.

1. My line art is never touched: no protected pixel changes, and nor does anything in the file but
   pixels.
2. The label that I wrote is the label that I read, as long as nobody has altered the picture. A page
   that was never labeled, or was drawn on since, isn't given a made-up one.
3. The flips are the cheapest that spell the label, in each strip and over the whole page. A page is
   refused for lack of freedom only if no allowed flips spell it, and is then left as it was.
4. A full page is handled in bounded strips, so a taller page takes no more memory, even when copies
   are compared.
5. I never lose a page or any other work, even after a failure, a kill or a power cut. A `write` leaves
   the old page or the labeled one. A slip in `prices --out` costs me nothing, and a file that it
   refuses keeps every byte. `restore` never loses, replaces or alters a file, even if a `write`, another
   `restore` or another program is saving into the folder. The exception is another program's save in
   the instant that a `write` replaces its file, or that `restore` renames one on a disk such as NFS.
6. A label or a rename that's been reported survives a power cut.
7. A `write` never labels any page but the one that it opened. The one exception is that if its file is
   replaced while it waits, a copy that differs only at the edges of shading dots can pass for the page.
8. Once a `restore` has finished, each name that it gave is true to the file's label, no final has a
   newer or differing rival, and a second run renames nothing. The one exception is a page that's saved
   during the run. If a run is stopped, running it again finishes the job.
9. A dry run prints what the real run would, and changes nothing. It doesn't even make `spares`.
10. `spares` never hides work from me. Nothing goes there without `--shelve`, and whatever is there
    already stays as it is. So long as I only add files to a chapter, in any batches, the option never
    changes its finals, page lines or exit code, and a page that's saved over a spare during a run is
    found by the next one. The exceptions are rule 5's gap on disks such as NFS, and a program that keeps
    a spare open and writes to it after it has been moved.

## Other rules that a user would notice

### Any command
- A run whose report can't be written still does all its work, and says so once, at the end. That goes
  for `--help` too.
- A page has to be a regular file, and not a pipe. If a file holds several pictures, the first is the
  page.

### `write` and `read`
- All strips feed the same 64 checks, so a blank margin doesn't get a page refused.
- Writing the label that a page already has succeeds, with no flips, and leaves the file alone.
- A new label doesn't undo the old one's flips, so each revision adds a few more.
- `write` replaces the file with a new one, so another hard link keeps the old page. A symbolic link
  is followed.
- If another program saves the page during a `write`, the write fails with 2, even if it had nothing to
  flip or would have been refused.
- A `write` whose file is replaced while it waits goes on with the new one only if that's the same, apart
  from pixels that have a price or are next to one. Even then it fails with 2 if the new one has the name
  that `restore` would give it, and a page number that's neither the opened file's nor the one being
  written. So two writes don't take turns if the first renumbers a file to match its name, and the second
  wants another number.
- `read` goes on after a file that fails, and exits with the highest of the files' codes.

### `prices`
- It says `--out is an input` for the page that it's drawing, under any name. For any other file that it
  refuses, it says `OUT: it isn't a picture of prices, so it won't be replaced`, or why the file can't be
  read. An empty file that can't be read is refused too.
- A stream such as `--out /dev/stdout` is written even if the shell sends it to a file with something in
  it, as after `>>`. Any other name for that file, even a link to /dev/stdout, is judged by what the file
  holds.

### `restore`
- It works on disks such as NFS, since studios keep their chapters there.
- It waits for another `restore` of the folder. If it finds that a page has been saved since it was read,
  it stops with 2.
- A run that stops at a rename lists the files that have reached their new names, and no pages.
- A file whose name is needed before its own turn waits under a name like `p002.pbm.moving-1.pbm`, and a
  long name is cut to fit. A waiting name is never listed as a rename, though an error may name it. If a
  stopped run leaves a file there, the next run renames it if it's labeled.
- A spare's name counts as its own only if it's spelled exactly, in small letters. Its count may be
  of any size.
- On a disk that ignores capitals, `P012.PBM` takes up the name `p012.pbm`. So it's renamed if it's
  labeled, and is in the way if it isn't.
- With `--pages N`, pages 1 to N are listed as missing even if the folder has no labeled file.
- `--dry-run` doesn't foresee that a rename would fail, as in a folder that can't be written.
- With `--shelve`, a `spares` that isn't a folder, or can't be listed, is refused before any page is
  read, even if there are no spares. That's a failure, so rule 10 doesn't cover it. A name there is
  taken by anything that has it, even a broken link.
