# Notes

## Rules that must always hold
1. A caption names everyone who is labeled and still visible, and nobody else, even if the label was
   drawn on a tilted version. A name inside a relation or a place, as in "Max's garden", doesn't
   count as naming anyone, here or in rule 2.
2. The names read from left to right as the picture is shown, after any rotation or mirroring.
3. A new crop never cuts through a name box, and never loses someone who was visible.
4. A new crop never brings back what the chosen version had cropped away. The one exception is
   the slivers that were cropped off around a tilt.
5. Every picture has the frame's shape, and has borders only if no crop is known to fit. A crop fits
   only if it's at least half as wide and half as high as the largest crop of the frame's shape that
   the version would have with no boxes. Exactly half is enough.
6. No original photo appears twice, and no photo in a chosen album is lost.
7. The library's catalog and the resident's file are never changed.
8. No name is dropped to make room. A caption is too long only if its names alone are, and no
   relation, year or place is left out that would still fit.
9. Nobody is given another entry's call or relation.
10. `--resident` changes only `names`, `caption` and the report.
11. Within one photo, copying someone's box, in the same place, from the original to a version that
    has no tilt never changes who is named. A copy from another import of the file may.
12. Nobody gets a call or a relation while their entry marks another person in the photo, visible or
    cropped out.
13. A slide is never turned more than 45 degrees from the way that the library shows its version.

## Other rules
- Both catalogs are JSON formats of this program's own, and not those of any library or frame.
- Albums are read in the catalog's order, or in that of `--album`. An album's own items come before
  the albums inside it. `--album` takes every album with exactly that name, and forgives no other
  spelling, even an accent that's encoded another way.
- An original's first appearance decides its place and its version. Later ones are reported.
- Photos with the same `file` are one original, and the first to appear is shown. The
  others' labels count too, after its own, even if they're in no chosen album.
- Paths are one file if they differ only in `./`, or in repeated or trailing slashes. `A.JPG` and
  `a.jpg` are two files. Links, `..` and `\` aren't resolved, since they depend on the disk.
- If two photos give one file different sizes, the one that's shown is believed. The other's labels
  can't be placed, so those people are reported and aren't named.
- An item with an unknown id is reported and skipped. A photo that's in no album is left out, and is
  reported unless `--album` was given.
- A name box that's wholly outside the picture that it was drawn on is reported and ignored. One that
  reaches into a tilted version only at an empty corner still counts if its overhang has some of the
  original.
- Someone whose box is cut by the library's own crop is still visible if at least half of it is left.
  Otherwise they aren't named, and a new crop keeps or drops the whole remnant.
- A new crop never leaves a visible person out altogether. Borders are added instead.
- The report has one line for a tilt, ahead of the slide's adjustments, if the version that's shown
  is tilted or based on one that is. It names the version that's shown. Tilts that cancel out count,
  and so do those that add up to a quarter turn.
- Tilts are added up as decimals, to 16 places, so 20.1 and 24.9 are exactly halfway.
- Overlapping boxes with the same name are one person, placed and spelled by the first that's visible
  in the catalog's order. Spaces at either end and how an accent is encoded don't count. Nor does
  case, though not by Turkish rules: "Yılmaz" and "YILMAZ" are two names. Boxes with the same name
  that are apart are namesakes, and both are named. Two that were drawn on the same version, and
  don't overlap there, are apart, even if they touch. All others are compared on the original, once
  they're carried back.
- Boxes are compared in pairs, in the catalog's order, and one is dropped if it overlaps one with the
  same name that's already named. So if one box overlaps two namesakes, the name appears once if that
  box comes first in the catalog, and otherwise twice.
- People whose middles are equally far left are named from top to bottom, and then in the catalog's
  order. A photo with nobody visible has an empty caption, apart from any place or year.
- A caption that's too long still names everyone, and is reported. It never has the photo's title,
  which may name someone who was cropped out.
- Names are stored from left to right, as they were typed, so a frame that shows Hebrew or Arabic from
  right to left would reverse them. Direction marks, Unicode's line separators and invisible
  characters are passed on.
- A crop is centered on the group of visible people, as nearly as it can be. Size comes first: of the
  largest crops, it's one whose middle is nearest, in a straight line, to that of the rectangle around
  what's left of their boxes. With nobody visible, it's centered on the picture, unless that's upright.
- A picture is upright if its version is taller than it's wide, as it's shown. For a tilted version,
  that's the picture once it's carried back, with any slivers. If nobody is visible in it, a quarter
  of the height that its crop loses, rounded down, comes off the top as it's shown, and any lost width
  is shared between left and right.
- Rule 3 outranks that quarter. If the crop would cut the remnant of a box there, it keeps its size
  and takes the nearest place, in a straight line, that cuts none. It stays where centering would put
  it unless another place is nearer.
- A photo with a name box that can't be placed gets no new crop, since any crop might cut the box.
- With borders, the whole version is shown in the middle. An odd pixel goes right or below.
- A catalog is invalid if an id is used twice, `based_on` or `preferred` names the wrong thing, a crop
  reaches outside its picture, any version has nothing left once it's carried back through its tilts,
  or a name or id is blank or has ASCII control characters.

### With `--resident`
- A label matches an entry if it's the same name as one of its labels, in the sense above. An entry's
  labels count as one name in the rules above, so overlapping boxes for "Mum" and "Margaret Lee" are
  one person, whether they're visible or cropped out. Sharing a call never makes two people one.
- If an entry marks several people in a photo, counting those who are reported as cropped out, the
  visible ones are named as their labels spell them, with no relation. The report says that it's
  labeled more than once, unless none of them is visible. Ignored labels don't count, and neither
  does a second box of the same person.
- A caption starts with the names alone. Each relation is tried in the file's order, then the year,
  then the place. Each is kept if the caption then fits, and is otherwise skipped.
- Calls and relations are shown as they were typed, with any outer spaces.
- The place and the year come from the photo that's shown, and not from another import of its file.
  Their details are named exactly `place` and `date`.
- A tab or a line break at either end of a place is an outer space, so it's trimmed and the place is
  used. One inside it is a control character.
- The line on details doesn't list a `place` or `date` that the caption used, and goes if it lists
  nothing. Just ahead of its position come a line for each entry that's labeled more than once, by
  its first label, and then one with the calls whose relations didn't fit. Both follow the file's
  order. The report's other lines spell names as the labels do.
- The report ends with each named person's label that matches no entry. Each name comes once, in the
  order and spelling of its first appearance in the captions.
- The resident's file is invalid if it has an unknown field, an entry with no labels, a text that's
  blank or has ASCII control characters, or a label that two entries share. The message gives every
  shared label, as the later entry spells it. One entry may repeat a label, and a `relation` of null
  is none. It's checked before the catalog is, but after both have been read and compared with
  `--out`.
