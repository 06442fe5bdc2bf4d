# Reviews

## 2027-01-09, of commit 3823043
**No bug found.**

### What I tried
- 20,000 random small photos on four frame shapes, with turns, mirrorings, crops, tilts and labels on
  several versions. A model of my own, which tries every crop, agreed on each slide's crop, turn,
  names and need for borders. About 3,000 were upright with nobody visible. The 23 given cases match.
- Files that are empty, cut short, doubled, in UTF-16 or begin with a byte-order mark, repeated keys,
  malformed edits, albums 200,000 deep, and the program's output piped back into it.
- `--out` through a link, onto a catalog that was read from /dev/stdin, into a missing folder, and
  from eight runs at once. A failed run left the old sequence alone.
- Angles at and just past halfway, sides of 1 and 1,000,000,000 pixels, and odd names, paths and dates.
- 100,000 tilted photos, 100,000 imports of one file, 20,000 tilted versions in a chain, and 10,000
  people or remnants in one photo. None took over 2 seconds.

### For the owner to decide
Each of these follows a limit that the project states or relies on, but could hurt a user. Boxes are
(left, top, width x height). The photo is 4000x3000 and the frame is 16:10, unless it says otherwise.

1. **Straightening can bring back someone who was cropped out on purpose.** Ann is at (1800, 1200,
   300x300), and Max at (3030, 1400, 200x240). A version is turned by 10 degrees, and then cropped to
   (1000, 500, 2000x2000), which leaves Max out. The slide shows most of his box and says "Ann, Max",
   and the report mentions only the tilt. So it does after turns of 5 and -5, which cancel out.
2. **A straightened portrait can still lose its heads.** A version with no labels that's cropped to
   (550, 0, 2900x3000) is upright, and loses 296 pixels at the top. Straighten it by 3 degrees first,
   and its slivers make it wider than it's tall. So it's centered, and loses 546.
3. **A thin remnant can push a portrait's crop down to the knees.** Max is at (1900, 0, 600x1400), and
   a version is cropped to (0, 0, 2000x3000). To miss the 100 pixels that are left of him, the new
   crop begins 1400 from the top, and not 437. A crop that's 5% smaller could keep the top.
4. **A head-and-shoulders crop of a whole-body label isn't named.** On a 3000x4000 photo, Ann is at
   (1000, 400, 1000x3400), and a version is cropped to (500, 200, 2000x1500). Her face is in full
   view, but the caption is empty, and she's reported as cropped out.
5. **Two namesakes side by side can become one, with no report.** On a version that's tilted by 3
   degrees, John is labeled at (1500, 1000, 300x400), and another John at (1810, 1000, 300x400). The
   caption is "John". Without the tilt it's "John, John".
6. **One person can be named twice, with no report.** Overlapping boxes for "Ayşe Yılmaz" and "Ayşe
   YILMAZ" give both names. NOTES.md says that case doesn't count, but case follows Unicode's default
   rules, which aren't those of Turkish. "O'Neil" and "O’Neil" are two names too. An entry in the
   resident's file has to list both spellings.
7. **A wrong year is shown, with no report.** With `--resident`, a camera's unset date,
   "0000:00:00 00:00:00", gives "Whitby, 0000". The date "1970s" gives "Whitby, 1970".
8. **One photo can appear twice, with no report,** if its imports spell the path differently: `é.jpg`
   with the accent encoded in two ways, `x/A.JPG` and `x/a.jpg`, or `x\a.jpg` and `x/a.jpg`.
9. **A second import with its sides swapped costs the names and the crop.** If the photo that's shown
   is 3000x4000, and Ann is labeled on a 4000x3000 import of its file, she isn't named, and the slide
   has borders. Her label is reported, but not that it's the reason for the borders.
10. **A new crop can cut the part of a box that overhung.** Ann is labeled at (100, 1900, 900x1000)
    and Bob at (2000, 0, 300x300), on a version that's cropped to (0, 0, 4000x2000). If the original
    is preferred, its crop ends at 2500, in the middle of Ann's box as it was drawn.
11. **Hebrew and Arabic names are stored leftmost person first,** so a frame that lays the caption out
    from right to left puts each name on the wrong side. I saw the stored order, and had no frame.

## 2027-01-09, of commit d467867
**No bug found.** This second review looked where the first didn't: at the resident's captions, the
albums, the report, the options and the output streams.

### What I tried
- 8,000 random catalogs of full-size photos, with nested and chosen albums, second imports, branching
  and tilted versions, and mostly with a resident's file. A model of my own agreed on the version,
  turn, names and caption of all 14,777 slides, and on every line of the report. Each slide had the
  frame's shape, and no crop cut a box or lost anyone. It didn't look for a better crop.
- About 45 odd command lines, such as `-`, repeated options, closed streams, file names that aren't
  UTF-8, and other spellings of the catalog's path for `--out`. Odd JSON numbers, nulls and escapes.
- Readers and writers that stall for over a minute, a named pipe and a non-blocking one, a limit on
  file size, and a catalog that's replaced during the run. 100 runs that were killed while saving each
  left the whole old sequence or the whole new one. 62 also left the save's temporary file.
- 500,000 photos (281 MB) took 8 seconds and 2 GB. A million album items, 5,000 `--album` options and
  30 labels copied to each of 2,000 tilted versions took about 3 seconds at most. None of 84 patterns
  of 2,000 remnants that were meant to slow the crop's search took over 0.3 seconds.

### For the owner to decide
These go on from the list above, with the same defaults, and the worst come first. Each follows a rule
that the project states or relies on. In 13 and 14, the resident's file gives the label "John Lee" the
call "John" and the relation "your son".

12. **Someone who was cropped out is named, with no report, if their label is copied to the cropped
    version.** Ann is at (1000, 1000, 500x600) and Max at (2990, 1000, 500x600), and a version is
    cropped to (0, 0, 3000x3000). The caption is "Ann", and Max is reported. Put Max's same box on the
    version too, and it's "Ann, Max", though 2% of his box is left. A box that overhangs is trimmed
    before the half is measured, so any sliver counts as all of it.
13. **The resident can be told that her husband is her son.** Both are labeled John Lee: the husband at
    (500, 1000, 500x600), and the son at (3200, 1000, 500x600). On the original, neither gets the
    relation. On a version that's cropped to (0, 0, 3000x3000), the husband is "John (your son)". The
    report says only that John Lee was cropped out.
14. **A child on a namesake's lap isn't named, with no report.** One John Lee is at (1500, 500,
    1000x2000), and another at (1800, 1400, 400x500). The caption is "John (your son)". Unlike 5, this
    needs no tilt.
15. **`--album` can take an album that wasn't meant, with no report.** If "For Mum" and "Private" each
    have an album "Christmas", `--album Christmas` shows both. There's no way to ask for just one.
16. **Labeling one person in a portrait can cut off the others' heads.** A 3000x4000 photo's crop
    begins 531 from the top. Label just the child, at (1300, 2300, 400x400), and it begins at 1563.
    README.md's advice for a wrong crop is to "label someone in it".
17. **Someone whose head was cropped off is still named.** On a 3000x4000 photo, Max is at (1000, 400,
    1000x3400), and a version is cropped to (0, 1500, 3000x1875). The caption is "Max". This is the
    other side of 4.
18. **A quarter turn that's made in steps is lost, and the names can be reversed.** Ann is at (1500,
    1000, 300x300) and Bob at (2200, 1700, 300x300). A turn of 90 gives `rotate` 90 and "Bob, Ann". Two
    of 45, or three of 30, give `rotate` 0 and "Ann, Bob", so the picture lies on its side. The report
    says only that a tilt is left out.
19. **An empty album replaces a good sequence, with no report.** With `--album` for an album that has
    no items, `--out` is saved with no slides, and the exit code is 0.
20. **With `--album`, a second import's edits, place and date are lost, with no report,** if it isn't
    in a chosen album. Its labels do count. I gave it a half turn, "Whitby" and "1974", and with
    `--resident` the slide had none of them.
21. **Names that look alike can be two people.** Overlapping boxes for "Ann Lee", one typed with a
    no-break space or two spaces, name her twice, with no report. A label with a direction mark, as in
    "\u200eAnn", misses the entry for "Ann". The report shows that mark as U+FFFD, and not as it's
    spelled in the label.
22. **A comma in a name reads as another person.** "Lee, Ann" and "Ward, Bob" give the caption "Lee,
    Ann, Ward, Bob".
23. **One bad edit stops every album.** A crop of (1, 0, 4000x3000) is a pixel too far right. It makes
    the catalog invalid even if its photo is in no chosen album.
