# Notes

## Open questions about the spec
- What makes a file "the page that it opened", once another `write` has replaced that? Nothing on the
  disk records where a file came from, so for now it's judged by its bytes and its label, as below. So a
  copy that differs only at the edges of shading dots can pass for the page, but only if the opened file
  was replaced while the write waited. Refusing every new file would stop that, but then two writes of
  one page couldn't take turns.

## Rules that must always hold
1. My line art is never touched: no protected pixel changes, and nor does anything in the file but
   pixels.
2. The label that I wrote is the label that I read, as long as nobody has altered the picture.
3. The flips are the cheapest that spell the label, in each strip and over the whole page.
4. A page is refused for lack of freedom only if no allowed flips spell the label, and a refused
   page is left as it was.
5. I never lose a page. Whatever fails, the file is the old page or the labeled one.
6. A page that was never labeled, or was drawn on since, isn't given a made-up label.
7. A full page is handled in bounded strips, so a taller page takes no more memory, even when copies
   are compared.
8. A slip in `prices --out` never costs me a page, or any other work. A file that's refused keeps
   every byte.
9. `restore` never loses, replaces or alters a file, even if a `write`, another `restore` or another
   program is saving into the folder. After a failure, a kill or a power cut, every page is still
   there, and running it again finishes the job.
10. Once a `restore` has finished, each name that it gave is true to the file's label, and no final has
    a newer or differing rival. A reported rename survives a power cut, and a second run renames
    nothing. The one exception is a page that's saved during the run.
11. Whatever is in `spares` already stays as it is, and without `--shelve` nothing goes there.
12. A dry run prints what the real run would, and changes nothing. It doesn't even make `spares`.
13. So long as I only add files to a chapter, in any batches, `--shelve` never changes its finals, page
    lines or exit code.
14. A `write` never labels any page but the one that it opened.
15. A page that's saved over a spare during `--shelve` is found by the next run, as it is without the
    option. The exceptions are the gap on disks such as NFS, below, and a program that keeps the file
    open and writes to it after it has been moved. README.md has to go on stating both.

## Other rules that a user would notice
- All strips feed the same 64 checks, and the page's sums are the exclusive or of its strips' sums.
  So a blank margin doesn't get a page refused.
- Line art is judged by shape, and in doubt it's protected.
- Pages are raw PBM (`P4`). A header's line or comment may end in a line feed or a carriage return.
- The page number and the revision each run from 0 to 65,535.
- These limits are accepted, and README.md has to go on stating them: small marks in tone can be
  flipped, two flips together can change a dot, coarse or dark tone is refused, an edited page can
  keep its label, a save in the instant of the rename is lost, an editor that's left open across a
  `restore` can destroy another page, and only `--pages` shows a missing first or last page.
- Writing the label that a page already has succeeds, with no flips, and leaves the file alone.
  Like any label that's reported, it then survives a power cut.
- A new label doesn't undo the old one's flips, so each revision adds a few more.
- The file's comments, the padding of its rows and any bytes after the picture are kept, and aren't
  part of the sums. If a file holds several pictures, the first is the page.
- `write` replaces the file with a new one, so another hard link keeps the old page. A symbolic link
  is followed. A page has to be a regular file, and not a pipe.
- If another program saves the page during a `write`, the write fails with 2 and keeps their version.
  That holds even if it had nothing to flip, or would have been refused, and if the save changed only
  one of the file's size, time and identity.
- A `write` whose file is renamed before its turn fails with 2, and changes nothing. If the file was
  replaced, it goes on with the new one only if that's the same, apart from pixels that have a price or
  are next to one. Even then it fails if the new one has the name that `restore` would give it, and a
  page number that's neither the opened file's nor the one being written.
- `read` goes on after a file that fails, and exits with the highest of the files' codes.
- A run whose report can't be written still does all its work, and says so once, at the end. That goes
  for `--help` too.
- `prices` says `--out is an input` for the page that it's drawing, under any name. For any other
  file that it refuses, it says `OUT: it isn't a picture of prices, so it won't be replaced`, or why
  the file can't be read. An empty file that can't be read is refused too.
- `--out /dev/stdout` goes wherever the shell sends it, even if that's a file with something in it,
  as after `>>`. So do /dev/stderr, /dev/fd/1 and /dev/fd/2. Any other name for such a file, even a
  link to /dev/stdout, is judged by what the file holds.
- `restore` works on disks such as NFS, since studios keep their chapters there. The owner accepts
  the gap in rule 9, that another program's save in the instant of a rename can be lost there, and
  README.md has to go on stating it.
- `restore` waits for another `restore` of the folder, and for a `write` of a page that it's about to
  rename. If it finds that a page has been saved since it was read, it stops with 2.
- A `restore` that stops at a rename lists the files that have reached their new names, and no pages.
- A file whose name is needed before its own turn waits under a name like `p002.pbm.moving-1.pbm`.
  So does a spare on its way to `spares`, and a long name is cut to fit. That's never listed as a
  rename, though an error may name it. A run that's stopped can leave it there, and the next run renames
  it if it's labeled.
- A spare's name counts as its own only if it's spelled exactly, in small letters. Its count may be
  of any size.
- On a disk that ignores capitals, `P012.PBM` takes up the name `p012.pbm`. So it's renamed if it's
  labeled, and is in the way if it isn't.
- With `--pages N`, a folder that has no labeled file still has pages 1 to N listed as missing.
- `--dry-run` doesn't foresee that a rename would fail, as in a folder that can't be written.
- With `--shelve`, a `spares` that isn't a folder, or can't be listed, is refused before any page is
  read, even if there are no spares. That's a failure, so rule 13 doesn't cover it. A name there is
  taken by anything that has it, even a broken link.
