# Notes

## Open questions about the spec
- **What are a strip's parity checks?** If each strip had to spell its own part of the label, a
  blank margin would get a whole page refused. So every strip feeds the same 64 checks, and the
  page's sums are the exclusive or of its strips' sums. The search finds the cheapest flips for the
  whole page. No strip could then make its own sums more cheaply, or the page's total would fall.
- **What is line art?** The spec gives only the flattened page, so it's judged by shape, and in
  doubt it's protected. That includes dark tone whose dots have run together, since it looks like
  cross-hatching. A page that has only such tone is refused.
- **Which file format?** The spec names none. Pages are raw PBM (`P4`), which is lossless and can be
  read a strip at a time.
- **How short is the label?** The page number and the revision each run from 0 to 65,535.
- **Are the known gaps acceptable?** Small marks in tone can be flipped, two flips can together
  remove a dot, coarse tone is refused, and an edited page can keep its label. REVIEWS.md has these
  and others under "For the owner to decide", with how often each happens.

## Rules that must always hold
1. My line art is never touched: no protected pixel changes, and nor does anything in the file but
   pixels.
2. The label that I wrote is the label that I read, as long as nobody has altered the picture.
3. The flips are the cheapest that spell the label, in each strip and over the whole page.
4. A page is refused for lack of freedom only if no allowed flips spell the label, and a refused
   page is left as it was.
5. I never lose a page. Whatever fails, the file is the old page or the labeled one.
6. A page that was never labeled, or was drawn on since, isn't given a made-up label.
7. A full page is handled in bounded strips, so a taller page takes no more memory.
8. A slip in `prices --out` never costs me a page, or any other work. A file that's refused keeps
   every byte.

## Other rules that a user would notice
- Writing the label that a page already has succeeds, with no flips, and leaves the file alone.
- A new label doesn't undo the old one's flips, so each revision adds a few more.
- The file's comments, the padding of its rows and any bytes after the picture are kept, and aren't
  part of the sums. If a file holds several pictures, the first is the page.
- `write` replaces the file with a new one, so another hard link keeps the old page. A symbolic link
  is followed. A page has to be a regular file, and not a pipe.
- If another program saves the page during a `write`, the write fails with 2 and keeps their version.
  That holds even if it had nothing to flip, or would have been refused. A save in the instant
  between its last check and the rename can't be noticed, and is lost.
- `read` goes on after a file that fails, and exits with the highest of the files' codes.
- `prices` says `--out is an input` for the page that it's drawing, under any name. For any other
  file that it refuses, it says `OUT: it isn't a picture of prices, so it won't be replaced`, or why
  the file can't be read. An empty file that can't be read is refused too.
- `--out /dev/stdout` goes wherever the shell sends it, even if that's a file with something in it,
  as after `>>`. So do /dev/stderr, /dev/fd/1 and /dev/fd/2. Any other name for such a file, even a
  link to /dev/stdout, is judged by what the file holds.
