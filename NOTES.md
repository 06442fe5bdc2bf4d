# Notes

## Open questions
SPEC.md leaves these to the owner. Each says what the program does today.

- **Which library does the catalog come from, and which frame reads the result?** None is named, so
  both are JSON formats of this program's own.
- **Is someone "still visible" if the library's own crop cuts their name box?** Yes, if at least half
  of the box is left. Otherwise they aren't named, and a new crop keeps or drops the whole remnant.
- **May a new crop leave a visible person out altogether?** No. Borders are added instead.
- **What if the names don't fit in a short caption?** Naming everyone wins, and the caption is
  reported as too long.
- **May a caption have a photo's title?** No, since a title may name someone who was cropped out.

## Rules that must always hold
1. A caption names everyone who is labeled and still visible, and nobody else.
2. The names read from left to right as the picture is shown, after any rotation or mirroring.
3. A new crop never cuts through a name box, and never loses someone who was visible.
4. A new crop never brings back what the chosen version had cropped away.
5. Every picture has the frame's shape, and has borders only if no crop fits.
6. No original photo appears twice, and no photo in a chosen album is lost.
7. The library's catalog is never changed.
