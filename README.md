# Family albums for photo frames

`frame-albums` is a command for relatives who prepare a picture frame for someone in a care home. A
photo library has albums, edited versions and hand-drawn boxes that say who is in each photo. A simple
frame wants one flat sequence of pictures, all of one shape, each with a short caption.

The command reads the library's catalog and writes the frame's. For each photo it chooses a version,
finds a crop that keeps the labeled people in view, and writes a caption that names them from left to
right. If no crop fits, it adds borders. It also reports what it had to leave out.

It works on catalog data alone, and never opens a picture. Read [the limits](#limits) before you rely
on a caption.

## Running it
Run these from the project's folder. The first builds the program, as tmp/main, and the second converts
[a catalog of three photos](examples/family.json) for a frame whose shape is 16:10.

    stet build
    tmp/main examples/family.json --shape 16:10

That prints [examples/family-16x10.json](examples/family-16x10.json), which has two slides. The picnic
is cropped and has the caption "Bob, Ann". The photo on the stairs gets borders, since no crop could
keep both of its people. The report goes to standard error:

    picnic: the adjustment "sepia" is left out
    picnic: Max isn't named: cropped out of picnic-closer
    picnic: these details are left out: title
    picnic-closer: skipped in the album New house: its original is already slide 1
    receipt: left out: it isn't in any album

To convert just one album, and save its sequence in a file, run this:

    tmp/main examples/family.json --shape 1280x800 --album "New house" --out tmp/frame.json

| Option | Meaning |
|-|-|
| `-s`, `--shape W:H` | The frame's shape. Only the proportions matter. Required |
| `-a`, `--album NAME` | Use this album, with those inside it. May be repeated. By default, all are used |
| `--caption-length N` | Report any caption of more characters than this. 60 by default |
| `--resident PATH` | Write [captions for the resident](#captions-for-the-resident), from this file of who's who |
| `-o`, `--out PATH` | Save the sequence there, all or nothing, instead of printing it |

The command exits with 0 even if something was left out. It exits with 1 if the catalog or the
resident's file is invalid, and with 2 for a wrong option, a file that can't be read or an `--out` that
is one of those two files. It exits with 3 if the sequence, or the report that follows it, couldn't be
written.

## The library's catalog
The catalog is a JSON object with a list of `photos` and a list of `albums`, as in
[examples/family.json](examples/family.json). Fields in brackets may be left out, and any other field
is refused.

| Object | Fields |
|-|-|
| photo | `id`, `file`, `width`, `height`, [`labels`], [`versions`, oldest first], [`preferred`: a version's id, or the photo's for the original], [`details`: an object of texts, such as a title] |
| version | `id`, [`based_on`: an earlier version's id, by default the original], [`edits`, in order], [`labels`, drawn on the edited picture] |
| edit | `{"rotate": 90}` in degrees clockwise from -360 to 360, `"mirror"` to swap left and right, `"flip"` to swap top and bottom, `{"crop": box}`, or `{"adjust": "sepia"}` for a change that moves nothing |
| label | `name`, `box` |
| box | `left`, `top`, `width`, `height`, in whole pixels up to 1,000,000,000, from the top left corner of the picture as it is at that step |
| album | `name`, [`items`: ids of photos and versions], [`albums` inside it] |

An item that names a version gets that version. One that names a photo gets its `preferred` version,
or else its newest, or else the original. Photos that have the same `file` are *imports* of one
original. An original is shown once, in the place and the version of the first item that asks for it.

A label counts on every version of every import, even one that's in no chosen album. Someone is
*visible* if at least half of their box is left. A box that overhangs a version is only trimmed to the
original, so its overhang counts too, for who is visible and for new crops. [NOTES.md](NOTES.md) has
the finer rules.

### Straightened photos
A rotation is its nearest quarter turn, where exactly halfway goes toward zero, and then a *tilt* by
the rest. The frame can't tilt, so a version's tilts are added up, with those of the versions that it's
based on, and the picture is turned further by the multiple of 90 degrees nearest to their sum. Again,
halfway goes toward zero. A mirror or a flip reverses the tilts before it. So two turns of 45 give 90,
and so do two of 50. The tilt is reported either way.

The names' order, the new crop, the borders and whether it's upright go by the picture as it's then
shown. Crops and labels in the catalog don't: they're measured on the picture without that further turn.

The program assumes that a tilt turns the picture about its middle, and keeps its width and height.
A box is carried back through each tilt, from the last to the first: its four corners are turned
back, and the smallest upright box of whole pixels around them is trimmed to the picture. A tilted
version shows its whole picture, carried back in the same way, and that decides who is visible, their
order and the new crop. If nothing is left of a label, it's reported as outside its picture. If
nothing is left of a version, the catalog is invalid.

## Upright photos
A crop is centered on the labeled people who are visible, or else on the picture. But if nobody
labeled is visible and the picture is *upright*, **a quarter of the height that it loses, rounded
down, comes off the top, and the rest off the bottom.** So on a 16:10 frame, a portrait of 3000x4000
loses 2125 pixels, and its crop begins 531 from the top. Any lost width is shared between left and
right.

A picture is upright if its version is taller than it's wide as it's shown, after the library's crops,
quarter turns and mirrorings. A square isn't. Its top is the one that's shown, which may be any side of
the original. If the crop would cut what's left of the box of someone who was cropped out, it takes
the nearest place that doesn't.

## Captions for the resident
With `--resident`, captions use the names that the resident knows people by. They come from a file
that says who's who, such as [examples/resident.json](examples/resident.json):

    {
      "people": [
        {"labels": ["Ann", "Mum"], "call": "you"},
        {"labels": ["Bob", "Robert Lee"], "call": "Bobby", "relation": "your son"}
      ]
    }

The list of `people` may be empty, and `relation` is optional. Try it with this command:

    tmp/main examples/family.json --shape 16:10 --resident examples/resident.json

"Bob, Ann" becomes "Bobby (your son), you", and "Ann, Cy" becomes "you, Cy". The report has one more
line:

    Cy: isn't in the resident's file

Someone whose label is among an entry's `labels` is named by its `call`. Anyone else is named as their
label spells it, and is listed at the end of the report, so that you can complete the file. If an entry
marks several people in a photo, even if some were cropped out, it isn't used for any of them.

A photo's place and year follow the names, as in "Bobby (your son), you - Whitby, 1974". The place is
the detail `place`, without outer spaces, unless that's blank or has ASCII control characters. The year
comes from the detail `date`. No other detail is shown.

No name is dropped to make room. Each relation is tried in the file's order, then the year and then the
place, and each is kept if the caption still fits `--caption-length`. So put the people whose relations
matter most first.

## The frame's catalog
The output has the frame's `shape` and a list of `slides`. To show a slide, open the original `file`,
take the `crop`, `rotate` it clockwise, `mirror` it if that's true, and add the `borders`, which are in
the picture's pixels. `names` lists the people in viewing order, and `caption` joins them with commas,
along with any relations, place and year. `photo` and `version` are the library's ids.

## Limits
The program can't see the pictures, so it can be wrong in these ways, mostly without a report.

### Names
- **Half of a box decides who is visible.** So someone with a whole-body box isn't named if they're
  cropped to the head, and is named if just the head is cropped off. Boxes around faces avoid both.
- **Namesakes whose boxes overlap are taken for one person,** such as a child on a namesake's lap. Draw
  their boxes so that they don't overlap, or give them different names that don't share an entry in
  the resident's file.
- **A box that overlaps two namesakes can stand for both,** and then has their entry's call. This can
  happen if one cousin John is labeled on the original, and both are labeled close together on a tilted
  version. Label both on the original to avoid it.
- **Case isn't ignored by Turkish rules,** so "Yılmaz" and "YILMAZ" are two names. Use one spelling, or
  list both in an entry of the resident's file.
- **Names are stored with the leftmost person first,** so a frame that lays out Hebrew or Arabic from
  right to left would reverse them. Check a caption on the frame, and use names in a left-to-right
  script if it does.
- **The year is the first run of exactly four digits (0 to 9) in the detail `date`.** So "1974-06-12"
  and "12/06/1974" give 1974, "19740612" and "June 74" give no year, and "roll 0012, 1974" gives 0012.
  Write the date in one of the first two ways.

### Tilts
- **Slivers that were cropped off around a tilt may come back,** since the upright box is larger than
  the tilted crop inside it. They grow with the angle, and **someone who was cropped out can be named
  if they're in them.** Crop before you straighten, since what was cropped off before the first tilt
  never comes back.
- **An overhang past a crop that was made before a tilt is lost,** since a box on a tilted version is
  trimmed to the picture as it was just after the last tilt. So someone who was mostly cropped out
  before that tilt is still named, if they're labeled on the tilted version. Label them only on the
  original.
- **A tilt has to keep the picture's middle and size.** If your library enlarges, trims or zooms the
  picture when it straightens, later crops and labels will be misplaced, or refused. With such a
  library, draw labels and make crops before you straighten.

### Crops
- **An upright photo's crop is a guess,** since the program can't see where the heads really are. If
  it's wrong, label everyone in the photo. Labeling just one person, such as a child, centers the crop
  on them, and can cut off the others' heads.
- **A label can't be placed if it's on an import that gives the file another size** than the one that's
  shown does. It's reported, and that person isn't named. Any crop might cut its box, so the version is
  shown whole, with borders unless it has the frame's shape. Move the label to the import that's shown.

### Albums and catalogs
- **`--album` takes every album of that name,** at any depth. If "For Mum" and "Private" each have an
  album "Christmas", it takes both. Rename one to choose just the other.
- **An empty album gives an empty sequence, which `--out` saves over the old one.** Run the command
  without `--out` first to look at the slides, or save under a new name.
- **One bad edit makes the whole catalog invalid,** even outside the chosen albums. The message says
  where it is, so mend or remove that edit, and run the command again.
- **Paths are one file only if they differ in no more than `./`, or repeated or trailing slashes.** So
  `A.JPG` and `a.jpg` are two files, and links, `..` and `\` aren't resolved. Spell each file's path in
  one way, or its photo may appear twice.
- **Both catalogs are JSON formats of this program's own,** and not those of any library or frame. You
  have to convert your library's data to the first, and the second to what your frame reads.

## What's proved, and what's tested
What's *proved* has been checked by the compiler for every input. What's *only tested* has been tried
on examples and on random catalogs. This is how the promises in [SPEC.md](SPEC.md) stand:

- **A caption names exactly the labeled people who are still visible, from left to right.** This is
  proved, where visible means that half of a box is left, and overlapping boxes with one name are one
  person. It leaves out labels that are reported as ignored.
- **A new crop never cuts through a name box.** This is proved, of whatever the library's own crop left
  of each box.
- **Borders are added when nothing else fits.** It's proved that a picture has borders only if no crop
  of at least half the largest width and height would do, or if one of its labels can't be placed.
- **Each original photo appears at most once.** This is proved for paths that are spelled alike. That
  `a.jpg` and `./a.jpg` are one original is only tested.
- **Omitted details are reported.** It's proved that each adjustment and unused detail that the program
  finds has a line in the report. Finding them is only tested.

All of these proofs take a version's turns, mirrorings, crops and tilts as the program worked them out.
**That it follows the catalog's list of edits, and so shows the picture the right way round, is only
tested.** So are reading the files and saving the sequence.

### The proofs in detail
The proofs start from the catalog and the resident's file as they were parsed, and end at the text of
the frame's JSON. They're about the runs that end with a sequence: that valid files are accepted is
only tested.

Proved of who is named:
- Each quarter turn, mirroring and crop carries a box to just the pixels that it marked.
- A box that's carried back through a tilt is the smallest around its turned corners, trimmed to the
  picture, so it loses nothing that the picture had. Where a point turns to is only tested.
- A box that reaches into a version with no tilt keeps just the original's pixels that it marks, even
  those past the version's edges. On a tilted one, it's trimmed to the picture after the last tilt.
- A box that doesn't overhang its version is wholly in what that version shows, after any number of
  tilts.
- The people who are named are exactly those with at least half of their box in the final picture.
  Each comes once, from left to right by the middles of their boxes, and then from top to bottom.
- Two labels are one person just if their boxes overlap and they have the same name, or two names of
  one entry in the resident's file. The boxes have to overlap on the original and, if both were drawn
  on one version, there too. That's judged in pairs, so a third box that overlaps two namesakes may
  stand for both. Names are compared by the library function `unicode.name_key`. It ignores outer
  spaces, an accent's encoding and case, though not by Turkish rules.

Proved of a tilted version's turn:
- It's turned further by the multiple of 90 degrees nearest to the sum of its tilts, and halfway goes
  toward zero. Adding them up is only tested, and so it's only tested that a slide is within 45 degrees
  of the way that the library shows it.

Proved of crops and borders, for any version, name boxes and frame shape:
- A new crop never cuts what's left of a name box, never changes who is visible, and brings back
  nothing from outside what the version shows. But a tilted version may itself show cropped-off
  slivers, and whoever is in them.
- A new crop is at least half as wide and half as high as the largest that the frame's shape allows.
- With its borders, a picture has the frame's shape to within a pixel.
- A picture gets the largest crop that keeps those three rules. It has borders only if there's none,
  and then the whole version is in the middle.
- No such crop of that size is better centered on the visible people, or on the picture if there are
  none. The exception is an upright picture with nobody visible.
- That one's crop is as near as it can be to losing a quarter of its lost height at the top, and as
  much on the left as on the right. Better centering would always lose more of the top. If no name
  box reaches into the picture, the quarter is exact, and the sides differ by a pixel at most.

A photo with a label that [can't be placed](#crops) gets no new crop, whatever the rules above say.
That just those photos are treated in this way is only tested.

Proved of captions:
- The caption has everyone's name, in order. It's too long only if it's the names alone. Without
  `--resident`, it's always just the labels, joined with commas.
- No two entries in the resident's file share a label, and a label finds the entry that has it.
- Someone is named by an entry's call if it has their label and that of nobody else in the photo,
  visible or cropped out. They have that entry's relation or none. Anyone else is named by their
  label, with no relation. Labels that are reported as ignored don't count.
- If the names fit, each relation, then the year and then the place is kept unless the program finds
  no room for it in its turn. That it finds all the room there is, so that nothing that would fit is
  left out, is only tested.
- The resident's file has no part in which slides there are, or in their versions and pictures.

Proved of the way from the catalog to the frame:
- Every item of a chosen album is taken, at any depth, and no other is. Each id finds its photo.
- Two paths are different originals if they differ in any step that isn't empty or `.`, or if just one
  begins with a slash.
- Each original that those items ask for has exactly one slide, which is made for its first item.
- That item gets the version that it names, or the preferred, the newest or the original.
  A tilted one shows its whole picture, carried back through every tilt.
- Every label of that original is used, whichever photo or version it was drawn on, unless it's
  outside its picture or can't be placed. No label is made up.
- The JSON holds just those slides. Each has the crop, rotation, mirroring, borders, names and caption
  that the rules above give for its version and labels.
- The report has a line for each skipped item and, without `--album`, each photo in no album. For
  each slide it has one for a tilt, an ignored label, someone who isn't named and a caption that's too
  long. It also has the adjustments and unused details that were found. Finding them is only tested.
- The only file that's saved is one that was first found not to be the library's catalog or the
  resident's file. That is checked before every save.

### What else is only tested
- Reading the options and both files, refusing an invalid one, printing, saving and exit codes.
- The order of the albums' items.
- Splitting a rotation into quarter turns and a tilt, and the tilt's direction and picture.
- Which of two equally good crops is taken, such as which side loses an odd pixel.
- That two spellings of one path are one original.
- Which of someone's overlapping boxes places them, and the order of people with the same middle.
- That copying a box from the original to a version with no tilt changes no slide.
- Finding the place and the year, the order in which relations are tried, and how they're all written
  in a caption. The report's lines on repeated entries, relations and labels that have no entry.
- The report's wording, order and slide numbers, and that it has no other lines.
- Running time. A script runs 100,000 photos, which take about a second and 350 MB, and a
  history of 100,001 tilts. It also runs a resident's file of 100,000 entries. A caption is measured
  again for each relation, so one with room for 10,000 relatives takes about 3 seconds.

The tests convert 24,000 random photos and 2,000 random catalogs from JSON to JSON, and compare them
with a model that moves real pixels and tries every crop. They have tilted and preferred versions,
shared files, nested and chosen albums and unknown items. Each is run without and with a random
resident's file. Every slide and every line of the report has to match, as do those of 3,000 upright
pictures with nobody visible, most of which have remnants of boxes at their sides.

## Changing the program
Start at src/convert.stet, which has the whole conversion, and src/slide.stet, which makes one slide.
Each module begins by saying what it's for, and most have their tests beside them. The cases in
src/cases/ run the whole command, by topic, with the photos and labels of src/helpers.tests. The model
is in src/model/, and src/convert.tests compares it with the program on the catalogs that
src/generate.tests makes. Check a change with these two commands:

    stet prove --thorough
    stet test --thorough --scripts
