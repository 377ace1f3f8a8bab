# Reviews

## 2027-01-07: independent review

### What was tried
- About 10,000 generated pages, against a separate model written from README.md: widths from 1 to
  8,300, shapes at the limits of a dot, and shading across strip edges. The prices, the refusals,
  the sums and the lowest cost all agreed.
- B4 pages at 1200 dpi of noise, specks, a checkerboard and solid ink, pages of 1 × 5,000,000 and
  2,000,000 × 64, and a `read` of 10,000 files. Each took under a second.
- Odd options, names, links and outputs, headers with comments of 0 to 599 bytes, a save by another
  program at each moment of a write, and each gap that README.md and NOTES.md name.

### Bugs, all since fixed
1. **A write can overwrite a page that was saved meanwhile.** Start `write` on the sample page, and
   rename another file over it while the new copy is being flushed to the disk. NOTES.md says that
   the write fails with 2 and keeps their version, except "in the instant" before the replacement.
   It exited with 0 and their version was gone, for 6 of 100 saves spread evenly over a write. That
   instant lasts as long as the flush does.
2. **A write can report on a page that's no longer there.** Do the same during a write that has
   nothing to flip, or that will be refused. NOTES.md says that it fails with 2. It printed "page 1,
   revision 1" for a file that had no label, and "too little shading" for one that had plenty.
3. **A label that's written through a link can be lost.** `write link`, where the link leads to
   another folder, fails at its last flush. Run again, it exits with 0, so the label should last.
   A power cut, on the simulated disk, then brought back the old page.
4. **A sound page can be refused because of the length of its comment.** The header is `P4\n#`, 245
   letters, and `\n0800 0800\n`. With 244 or 246 letters the page is read, and so it should be here.
   The program said that "its width and height have to be numbers from 1 to 2,147,483,647".

### Findings that the owner has since decided
`prices` now refuses to replace other files. The rest are accepted as limits.

- **Small marks that mean something can count as shading, and then attract the flips.** An 11-pixel
  pupil in a white clearing 48 pixels across, inside regular tone, was changed by all of 50 writes,
  by about 5 pixels each. The dots along a white stroke through tone took 39% of the flips. A page
  with nothing but two ellipses, 40 pixels apart, was labeled by 19 flips in their dots. Only a mask
  or a separate line-art layer from the artist could tell these from tone.
- **Two flips side by side can remove, split or join a dot,** since each is judged alone. The number
  of shapes changed for 13% of labels on a patch of grain 160 pixels square, and for 60% on one of
  64. On the sample page, 3 of 200 labels had flips that touch. Pricing only pixels that can't touch
  would stop it, but would leave a quarter of the choices, so more pages would be refused.
- **Some ordinary tone is refused.** At 1200 dpi, 42.5-line tone of 30% or more has dots over 16
  pixels, which count as line art. At 300 dpi, the dots of 60-line tone of 50% run together. The
  sizes could follow a `--dpi` option, since a PBM file doesn't give one.
- **An edited page can keep its label.** Cropping the blank foot of the sample page kept it. So did
  ruling a line 2 pixels thick along rows 268 and 269, which have the same groups, as about one pair
  of rows in 1,024 does. So two different pages can both say "revision 1".
- **`prices a.pbm --out b.pbm` replaces b.pbm, even if that's another page.** It could refuse to
  replace anything but a picture of prices.
- **A save that lands just as a write renames its copy is still lost.** Of 1,000 saves spread over
  0.1 s from the start of a write, 2 were lost, down from 61. Swapping the two files and checking the
  old one afterward would notice those, but needs the right to edit the whole folder, and a way to
  recover from a crash in between.
- **Other hard links keep the old label, and revisions add up.** A hundred revisions of a small page
  changed 421 pixels, none of which was protected at first. Neither seems harmful.
