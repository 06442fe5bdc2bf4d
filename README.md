# Family albums for photo frames

`frame-albums` turns a photo library's catalog into one flat sequence for a picture frame. For each
photo it chooses a version, finds a crop that keeps the labeled people in view, and writes a caption
that names them from left to right. It works on catalog data alone, and never opens a picture.

## Running it
Build it with `stet build`, which writes tmp/main. Then:

    tmp/main examples/family.json --shape 16:10
    tmp/main examples/family.json --shape 1280x800 --album "New house" --out tmp/frame.json

| Option | Meaning |
|-|-|
| `-s`, `--shape W:H` | The frame's shape. Only the proportions matter. Required |
| `-a`, `--album NAME` | Use this album, with those inside it. May be repeated. By default, all are used |
| `--caption-length N` | Report any caption of more characters than this. 60 by default |
| `-o`, `--out PATH` | Save the sequence there, all or nothing, instead of printing it |

The first command prints [examples/family-16x10.json](examples/family-16x10.json), and reports what
it omitted on standard error:

    picnic: the adjustment "sepia" is left out
    picnic: Max isn't named: cropped out of picnic-closer
    picnic: these details are left out: title
    picnic-closer: skipped in the album New house: its original is already slide 1
    receipt: left out: it isn't in any album

It exits with 0 even if something was omitted, 1 for an invalid catalog, 2 for a wrong option or a
file that can't be read, and 3 if the sequence couldn't be written.

## The library's catalog
It's a JSON object with a list of `photos` and a list of `albums`, as in
[examples/family.json](examples/family.json). Fields in brackets may be left out, and any other field
is refused.

| Object | Fields |
|-|-|
| photo | `id`, `file`, `width`, `height`, [`labels`], [`versions`, oldest first], [`preferred`: a version's id, or the photo's for the original], [`details`: an object of texts, such as a title] |
| version | `id`, [`based_on`: an earlier version's id, by default the original], [`edits`, in order], [`labels`, drawn on the edited picture] |
| edit | `{"rotate": 90}` in degrees clockwise from -360 to 360, `"mirror"` to swap left and right, `"flip"` to swap top and bottom, `{"crop": box}`, or `{"adjust": "sepia"}` for a change that moves nothing |
| label | `name`, `box` |
| box | `left`, `top`, `width`, `height`, in whole pixels up to 1,000,000,000, from the top left corner of the picture as it is at that step |
| album | `name`, [`items`: ids of photos and versions], [`albums` inside it] |

An item that names a version gets that version. One that names a photo gets its `preferred` version,
or else its newest, or else the original. A label counts on every version of its photo, and someone
is visible if at least half of their box is left. [NOTES.md](NOTES.md) has the finer rules.

## The frame's catalog
It has the `shape` and a list of `slides`. To show a slide, open the original `file`, take the `crop`,
`rotate` it clockwise, `mirror` it if that's true, and add the `borders`, which are in the picture's
pixels. `names` lists the people in viewing order, and `caption` joins them with commas. `photo` and
`version` are the library's ids.

## What's proved, and what's tested
Proved, for any version, name boxes and frame shape:
- Each quarter turn, mirroring and crop carries a box to just the pixels that it marked.
- The people found for a caption are exactly those who are visible in the final picture, each once,
  from left to right by the middles of their boxes.
- A new crop never cuts what's left of a name box, never changes who is visible, and brings back
  nothing that the version had cropped away.
- With its borders, a picture has the frame's shape to within a pixel. It has borders only if no crop
  of any size would do, and otherwise it has the largest crop that would.
- No original's file is in the sequence twice. Each original that's found for an album's item is in
  it, and no other is.

Only tested: reading the catalog, flattening albums, looking up ids, choosing a version, applying its
list of edits, gathering its labels, centering the crop, writing the slides and captions as JSON, and
the report. Thousands of random photos go from JSON to JSON, and are compared with a model that moves
real pixels and tries every crop. A script runs 100,000 photos, which take about a second and 260 MB.

Checked on every run: `--out` isn't the library's own catalog.
