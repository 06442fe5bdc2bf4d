# Notes

## Rules that must always hold
1. A caption names everyone who is labeled and still visible, and nobody else, even if the label was
   drawn on a tilted version. A name inside a relation or a place, as in "Max's garden", doesn't
   count as naming anyone, here or in rule 2.
2. The names read from left to right as the picture is shown, after any rotation or mirroring.
3. A new crop never cuts through a name box, and never loses someone who was visible.
4. A new crop never brings back what the chosen version had cropped away. The one exception is
   the slivers that were cropped off around a tilt.
5. Every picture has the frame's shape, and has borders only if no crop is known to fit. A crop fits
   only if it's at least half as wide and half as high as the largest crop of the frame's shape that
   the version would have with no boxes. Exactly half is enough.
6. No original photo appears twice, and no photo in a chosen album is lost.
7. The library's catalog and the resident's file are never changed.
8. No name is dropped to make room. A caption is too long only if its names alone are, and no
   relation, year or place is left out that would still fit.
9. Nobody is given another entry's call or relation, or their own while their entry marks another
   person in the photo, visible or cropped out.
10. `--resident` changes only `names`, `caption` and the report.
11. Within one photo, copying someone's box, in the same place, from the original to a version that
    has no tilt never changes who is named. A copy from another import of the file may.
12. A slide is never turned more than 45 degrees from the way that the library shows its version.

## Other rules
These are the ones that neither SPEC.md nor README.md gives.

### Albums and catalogs
- Albums are read in the catalog's order, or in that of `--album`. An album's own items come before
  the albums inside it.
- `--album` forgives no other spelling of a name, even an accent that's encoded another way.
- An item with an unknown id is reported and skipped.
- A catalog is invalid if an id is used twice, `based_on` or `preferred` names the wrong thing, a crop
  reaches outside its picture, or a name or id is blank or has ASCII control characters.

### Names
- A name box that's wholly outside the picture that it was drawn on is reported and ignored. One that
  reaches into a tilted version only at an empty corner still counts if its overhang has some of the
  original.
- Boxes are compared in pairs, in the catalog's order. The import that's shown comes before the others.
  A visible box is dropped if it's the same person as one that's already named, so the first one places
  and spells them. If one box overlaps two namesakes, the name appears once if that box comes first,
  and otherwise twice. Boxes that only touch don't overlap.
- People whose boxes have the same middle are named in the catalog's order.
- A photo with nobody visible has an empty caption, apart from any place or year.
- Direction marks, Unicode's line separators and invisible characters in a name are passed on.

### Crops, borders and tilts
- Of the largest crops, the one that's taken has its middle nearest, in a straight line, to that of the
  rectangle around what's left of the visible people's boxes.
- If a remnant is in the way of an upright picture's crop, the nearest place is measured in a straight
  line too. Of places that are equally near, the one that centering would give is kept.
- Whether a tilted version is upright goes by its picture once that's carried back, with any slivers.
- A border's odd pixel goes right or below.
- Tilts are added up as decimals, to 16 places, so 20.1 and 24.9 are exactly halfway.
- The report has one line for a tilt, ahead of the slide's adjustments, if the version that's shown
  is tilted or based on one that is, even if the tilts cancel out. It names the version that's shown.

### With `--resident`
- A label matches an entry as one name matches another. Outer spaces and an accent's encoding don't
  count. Nor does case, though not by Turkish rules, so "YILMAZ" doesn't match "Yılmaz".
- If an entry marks several people in a photo, the report says that it's labeled more than once, unless
  none of them is visible. A second box of the same person, visible or cropped out, doesn't count.
- Calls and relations are shown as they were typed, with any outer spaces.
- The place and the year come from the photo that's shown, and not from another import of its file.
  Their details are named exactly `place` and `date`.
- A tab or a line break at either end of a place is an outer space, so it's trimmed and the place is
  used. One inside it is a control character.
- The line on details doesn't list a `place` or `date` that the caption used, and goes if it lists
  nothing. Just ahead of its position come a line for each entry that's labeled more than once, by
  its first label, and then one with the calls whose relations didn't fit. Both follow the file's
  order. The report's other lines spell names as the labels do.
- At the end of the report, each name that matches no entry comes once, in the order and spelling of
  its first appearance in the captions.
- The resident's file is invalid if it has an unknown field, an entry with no labels, a text that's
  blank or has ASCII control characters, or a label that two entries share. The message gives every
  shared label, as the later entry spells it. One entry may repeat a label, and a `relation` of null
  is none. It's checked before the catalog is, but after both have been read and compared with
  `--out`.
