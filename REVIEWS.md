# Reviews

## 2027-01-09, of commit 3823043
**No bug found.**

### What I tried
- 20,000 random small photos on four frame shapes, with turns, mirrorings, crops, tilts and labels on
  several versions. A model of my own, which tries every crop, agreed on each slide's crop, turn,
  names and need for borders. About 3,000 were upright with nobody visible. The 23 given cases match.
- Files that are empty, cut short, doubled, in UTF-16 or begin with a byte-order mark, repeated keys,
  malformed edits, albums 200,000 deep, and the program's output piped back into it.
- `--out` through a link, onto a catalog that was read from /dev/stdin, into a missing folder, and
  from eight runs at once. A failed run left the old sequence alone.
- Angles at and just past halfway, sides of 1 and 1,000,000,000 pixels, and odd names, paths and dates.
- 100,000 tilted photos, 100,000 imports of one file, 20,000 tilted versions in a chain, and 10,000
  people or remnants in one photo. None took over 2 seconds.

### For the owner to decide
Each of these follows a limit that the project states or relies on, but could hurt a user. Boxes are
(left, top, width x height). The photo is 4000x3000 and the frame is 16:10, unless it says otherwise.

1. **Straightening can bring back someone who was cropped out on purpose.** Ann is at (1800, 1200,
   300x300), and Max at (3030, 1400, 200x240). A version is turned by 10 degrees, and then cropped to
   (1000, 500, 2000x2000), which leaves Max out. The slide shows most of his box and says "Ann, Max",
   and the report mentions only the tilt. So it does after turns of 5 and -5, which cancel out.
2. **A straightened portrait can still lose its heads.** A version with no labels that's cropped to
   (550, 0, 2900x3000) is upright, and loses 296 pixels at the top. Straighten it by 3 degrees first,
   and its slivers make it wider than it's tall. So it's centered, and loses 546.
3. **A thin remnant can push a portrait's crop down to the knees.** Max is at (1900, 0, 600x1400), and
   a version is cropped to (0, 0, 2000x3000). To miss the 100 pixels that are left of him, the new
   crop begins 1400 from the top, and not 437. A crop that's 5% smaller could keep the top.
4. **A head-and-shoulders crop of a whole-body label isn't named.** On a 3000x4000 photo, Ann is at
   (1000, 400, 1000x3400), and a version is cropped to (500, 200, 2000x1500). Her face is in full
   view, but the caption is empty, and she's reported as cropped out.
5. **Two namesakes side by side can become one, with no report.** On a version that's tilted by 3
   degrees, John is labeled at (1500, 1000, 300x400), and another John at (1810, 1000, 300x400). The
   caption is "John". Without the tilt it's "John, John".
6. **One person can be named twice, with no report.** Overlapping boxes for "Ayşe Yılmaz" and "Ayşe
   YILMAZ" give both names. NOTES.md says that case doesn't count, but case follows Unicode's default
   rules, which aren't those of Turkish. "O'Neil" and "O’Neil" are two names too. An entry in the
   resident's file has to list both spellings.
7. **A wrong year is shown, with no report.** With `--resident`, a camera's unset date,
   "0000:00:00 00:00:00", gives "Whitby, 0000". The date "1970s" gives "Whitby, 1970".
8. **One photo can appear twice, with no report,** if its imports spell the path differently: `é.jpg`
   with the accent encoded in two ways, `x/A.JPG` and `x/a.jpg`, or `x\a.jpg` and `x/a.jpg`.
9. **A second import with its sides swapped costs the names and the crop.** If the photo that's shown
   is 3000x4000, and Ann is labeled on a 4000x3000 import of its file, she isn't named, and the slide
   has borders. Her label is reported, but not that it's the reason for the borders.
10. **A new crop can cut the part of a box that overhung.** Ann is labeled at (100, 1900, 900x1000)
    and Bob at (2000, 0, 300x300), on a version that's cropped to (0, 0, 4000x2000). If the original
    is preferred, its crop ends at 2500, in the middle of Ann's box as it was drawn.
11. **Hebrew and Arabic names are stored leftmost person first,** so a frame that lays the caption out
    from right to left puts each name on the wrong side. I saw the stored order, and had no frame.
