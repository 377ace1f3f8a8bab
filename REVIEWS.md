# Reviews

## 2027-01-07: independent review

### What was tried
- About 10,000 generated pages, against a separate model written from README.md: widths from 1 to
  8,300, shapes at the limits of a dot, and shading across strip edges. The prices, the refusals,
  the sums and the lowest cost all agreed.
- B4 pages at 1200 dpi of noise, specks, a checkerboard and solid ink, pages of 1 × 5,000,000 and
  2,000,000 × 64, and a `read` of 10,000 files. Each took under a second.
- Odd options, names, links and outputs, headers with comments of 0 to 599 bytes, a save by another
  program at each moment of a write, and each gap that README.md and NOTES.md name.

### Bugs, all since fixed
1. **A write can overwrite a page that was saved meanwhile.** Start `write` on the sample page, and
   rename another file over it while the new copy is being flushed to the disk. NOTES.md says that
   the write fails with 2 and keeps their version, except "in the instant" before the replacement.
   It exited with 0 and their version was gone, for 6 of 100 saves spread evenly over a write. That
   instant lasts as long as the flush does.
2. **A write can report on a page that's no longer there.** Do the same during a write that has
   nothing to flip, or that will be refused. NOTES.md says that it fails with 2. It printed "page 1,
   revision 1" for a file that had no label, and "too little shading" for one that had plenty.
3. **A label that's written through a link can be lost.** `write link`, where the link leads to
   another folder, fails at its last flush. Run again, it exits with 0, so the label should last.
   A power cut, on the simulated disk, then brought back the old page.
4. **A sound page can be refused because of the length of its comment.** The header is `P4\n#`, 245
   letters, and `\n0800 0800\n`. With 244 or 246 letters the page is read, and so it should be here.
   The program said that "its width and height have to be numbers from 1 to 2,147,483,647".

### Findings that the owner has since decided
`prices` now refuses to replace other files. The rest are accepted as limits.

- **Small marks that mean something can count as shading, and then attract the flips.** An 11-pixel
  pupil in a white clearing 48 pixels across, inside regular tone, was changed by all of 50 writes,
  by about 5 pixels each. The dots along a white stroke through tone took 39% of the flips. A page
  with nothing but two ellipses, 40 pixels apart, was labeled by 19 flips in their dots. Only a mask
  or a separate line-art layer from the artist could tell these from tone.
- **Two flips side by side can remove, split or join a dot,** since each is judged alone. The number
  of shapes changed for 13% of labels on a patch of grain 160 pixels square, and for 60% on one of
  64. On the sample page, 3 of 200 labels had flips that touch. Pricing only pixels that can't touch
  would stop it, but would leave a quarter of the choices, so more pages would be refused.
- **Some ordinary tone is refused.** At 1200 dpi, 42.5-line tone of 30% or more has dots over 16
  pixels, which count as line art. At 300 dpi, the dots of 60-line tone of 50% run together. The
  sizes could follow a `--dpi` option, since a PBM file doesn't give one.
- **An edited page can keep its label.** Cropping the blank foot of the sample page kept it. So did
  ruling a line 2 pixels thick along rows 268 and 269, which have the same groups, as about one pair
  of rows in 1,024 does. So two different pages can both say "revision 1".
- **`prices a.pbm --out b.pbm` replaces b.pbm, even if that's another page.** It could refuse to
  replace anything but a picture of prices.
- **A save that lands just as a write renames its copy is still lost.** Of 1,000 saves spread over
  0.1 s from the start of a write, 2 were lost, down from 61. Swapping the two files and checking the
  old one afterward would notice those, but needs the right to edit the whole folder, and a way to
  recover from a crash in between.
- **Other hard links keep the old label, and revisions add up.** A hundred revisions of a small page
  changed 421 pixels, none of which was protected at first. Neither seems harmful.

## 2027-01-07: independent review of `restore` and `--shelve`

### What was tried
- About 17,700 generated folders, against a separate model written from the two tickets: rings, rival
  copies, links, folders, damaged files and earlier shelves. Every report, exit code, dry run and name
  agreed, and no second run renamed anything.
- About 14,000 runs that were stopped at a rename, by a kill or an error, and then run again. Also a
  failure at each read and each sync of one run, a disk that renames as NFS does, and 300 races of a
  `write` with `--shelve`. No file was lost or altered.
- About 2,000 odd file names, odd names and paths for the folder, odd paths for `prices --out`, and file
  times from 1901 to 2446. Shelving 200 full pages, or 5,000 small ones beside 100,000, took under 2 s.
- Each gap that README.md and NOTES.md name for `--shelve`. Power cuts and disks that ignore capitals
  weren't tried, and the prices and the search weren't checked again.

### Bugs, both since fixed
1. **A revision that's saved during `--shelve` can go on the shelf for good, while an older one stays
   the final.** The folder has page 1 at revision 1 in a.pbm, and at revision 2 in p001.pbm. Start
   `restore --shelve`, and rename revision 3 over a.pbm while a.pbm is being flushed to the disk. Then
   run it again, which is README.md's remedy for a save during a run. Revision 3 should end up as
   p001.pbm, as it does without the option, or else a run should say that something is wrong. Both runs
   exited with 0 and said "page 1: revision 2", and revision 3 stayed in spares/p001-r1-1.pbm. That
   happened to 65 of 200 saves spread evenly over a run of 10 ms, on full pages that had just been
   copied in. To see it every time, run it under
   `strace -f -e inject=fsync:delay_exit=2000000:when=3`, and save after a second.
2. **After a stopped `--shelve`, no run says that the first or last page has no final.** The folder has
   page 1 at revision 3 in a.pbm and revision 2 in d.pbm, and differing copies of page 2, revision 1, in
   b.pbm and c.pbm. Stop `restore --shelve` at d.pbm's move, by a kill, Ctrl-C or a full disk, as with
   `strace -f -e inject=renameat2:signal=KILL:when=5`. Then run it again. By rule 9 that finishes the
   job, so one of the runs should say "page 2: revision 1, but its copies differ". An unbroken run does,
   with exit code 1, and so does the second run without the option. The killed run printed nothing. The
   second listed only page 1 and exited with 0, so a chapter that lacks its last page passes as whole.
   This is close to the open question in NOTES.md, but there the user has been told once.

### Findings that the owner has since decided
A page with no final now stays off the shelf, and a lost report gets a message and exit code 2. README.md
states the limit on headers.

- **The shelf isn't read, so an older revision can become a final with exit code 0.** p002.pbm was at
  revision 5, and a differing copy arrived, so both were shelved. Revision 1 came in the next batch and
  became p002.pbm. Simply running `--shelve` twice also turns exit code 1 into 0 if the page with no final
  is the first or the last, unless `--pages` is given.
- **A file that's still being copied in can send a newer page to the shelf.** Half of revision 1 was in
  p002.pbm, so it counted as damaged and in the way, and revision 5 was shelved, with exit code 2. Once
  the copy had finished, the next run kept revision 1 as the final and exited with 0.
- **Leaving out `--shelve` after a stopped `--shelve` can make a final of a differing copy.**
  p002-r1-differs.moving-1.pbm became p002.pbm with exit code 0, while its rival was on the shelf.
- **A header whose last line ends in a carriage return and a line feed shifts the picture.** The line
  feed is taken for pixels, so a labeled page under `P4\r\n800 800\r\n` has "no label". The PBM format
  allows just one byte there, so that's fair, but README.md said that such headers were tested.
- **A report that can't be written may be lost without a word.** With its output sent to a full disk, a
  `restore` that had found differing copies renamed the files and exited with 1, with no message. One that
  would have exited with 0 gave a message and 101, which isn't one of README.md's codes. So did `read`.

## 2027-01-07: second review since `--shelve`, of what the last one left out

### What was tried
- Disks that ignore capitals, on the simulated machine: 4,000 generated folders, with and without
  `--shelve`. Dry runs agreed with real ones, the option changed no final, and no second run renamed
  anything.
- Power cuts, also simulated: 100 folders, with a kill and then a cut at each file operation, some after
  a second kill or on a disk that renames as NFS does. No file was lost, and the next run always gave the
  finals of an unbroken one.
- The prices and the search, against a separate model: 1,200 pages of angled, dithered and sand tone,
  with gradients and short strokes across strip edges. Each price, refusal and lowest cost agreed.
- About 6,700 runs of all four commands with a failing system call. None lost or tore a file, or gave
  a wrong answer without an error.
- `write` on odd paths, names and links, on its own streams, with signals and 30 at once. Also `restore`
  of a shelf, and 800 races of a `write` with a `restore` that swaps two names. Pages of 800 × 4,000,000
  and 40,000 × 56,000 took under 5 s each. No real NFS disk, second user or real scan was tried.

The last review's two bugs are still open, since no code has changed.

### Bug, since fixed
1. **A `write` that's under way when `restore` renames its page can put the label on another page.** The
   folder ch has page 2, revision 1, in p001.pbm, and page 1, revision 1, in p002.pbm. Start
   `write ch/p001.pbm --page 2 --revision 2` under `strace -f -e inject=flock:delay_enter=2000000:when=1`,
   and run `restore ch` a second later. The write has page 2's file open before anything is renamed, and
   README.md says that "a `write` that's under way is waited for". So it should label that page, or fail
   with 2. Both commands exited with 0, and page 1's picture now read "page 2, revision 2". The next
   `restore --shelve` made it p002.pbm, shelved the real page 2, listed no page 1 and exited with 0.
   Without strace, it hit 123 of 300 writes that were started in the first 12 ms of the `restore`, on full
   pages of which p001.pbm had just been copied in. That counts only writes that were seen to have the
   right file open. One that starts after the renames does the same, but README.md gives that limit.

### Findings for the owner to decide
README.md now warns of the first. The other two are still open.

- **An editor that was left open can destroy a different page after a `restore`.** README.md says that
  a save under an old name "gets the page that has that name by then", but not that the page is lost.
  After the swap above, saving page 2 as p001.pbm replaced the only copy of page 1. The next `restore`
  exited with 0, since only `--pages` shows that a first or last page is missing.
- **At a width of 8,192, large edits keep the label.** A black band 100 rows deep across a blank margin
  kept it, and so did inverting a whole page of 1,000 rows. Any even number of whole rows cancels out at
  that width, which goes further than the chance cases in the first review.
- **A `write` that's stopped by Ctrl-C or a kill can leave a hidden copy of the page,** named like
  `.a.pbm.a2690bb56b855c97.saving~`. Once `restore` had renamed the page, a later `write` of it didn't
  remove that copy. README.md doesn't mention these files.
