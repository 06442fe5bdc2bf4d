// Who is named: boxes that overhang a version, and people who share a name.
import server/scenarios
import ../catalog { Label, Offset, Photo, Version }
import ../helpers { area, edited, label_at, photo_of, whos_who }
import ../shape { Borders }
import ./harness { expect_sequence, run_on, slide_of, tilt_line }

with scenarios

test "someone who was cropped out isn't named because their label was copied" {
  ann = label_at("Ann", area(1000, 1000, 500, 575))
  max = label_at("Max", area(2990, 1000, 500, 600))
  closer = Version { id: "party-closer", edits: [:crop(area(0, 0, 3000, 3000))], labels: [max] }
  expect_sequence(
    run_on([photo_of("party", 4000, 3000, [ann, max], [closer])]),
    [slide_of("party", "party-closer", area(0, 350, 3000, 1875), ["Ann"])],
    ["party: Max isn't named: cropped out of party-closer"],
  )
}

// Of a photo of 3200x1000.
const left_half = area(0, 0, 1600, 1000)

test "a box that overhangs a version is only trimmed to the original" {
  ann = label_at("Ann", area(1500, 300, 200, 200))
  bob = label_at("Bob", area(1501, 300, 200, 200))
  cy = label_at("Cy", area(-190, 300, 200, 200))
  di = label_at("Di", area(-190, 300, 200, 200))
  ed = label_at("Ed", area(1590, 300, 200, 200))
  flo = label_at("Flo", area(1600, 300, 200, 200))
  beyond = [
    Version { id: "beyond-v", edits: [:crop(left_half)], labels: [flo] },
    Version { id: "beyond-wide", edits: [:crop(area(800, 0, 1600, 1000))] },
  ]

  wider = edited(
    photo_of("wider", 4000, 3000),
    [:crop(area(0, 0, 4000, 2000))],
    [label_at("Gus", area(100, 1900, 900, 1000)), label_at("Hal", area(2000, 0, 300, 300))],
  )

  photos = [
    edited(photo_of("half", 3200, 1000), [:crop(left_half)], [ann]),
    edited(photo_of("less", 3200, 1000), [:crop(left_half)], [bob]),
    edited(photo_of("edge", 3200, 1000), [:crop(left_half)], [cy]),
    edited(photo_of("mirrored", 3200, 1000), [:crop(left_half), :mirror], [di, ed]),
    Photo { ..photo_of("beyond", 3200, 1000, versions: beyond), preferred: "beyond-wide" },
    Photo { ..wider, preferred: "wider" },
  ]

  at_the_sides = Borders { left: 400, right: 400 }
  expect_sequence(
    run_on(photos),
    [
      slide_of("half", "half-v", left_half, ["Ann"]),
      slide_of("less", "less-v", left_half),
      slide_of("edge", "edge-v", left_half, ["Cy"]),
      slide_of("mirrored", "mirrored-v", left_half, ["Ed"], mirror: true),
      slide_of("beyond", "beyond-wide", area(800, 0, 1600, 1000)),
      slide_of("wider", "wider", area(0, 0, 4000, 3000), ["Gus", "Hal"], borders: at_the_sides),
    ],
    [
      "less: Bob isn't named: cropped out of less-v",
      "mirrored: Di isn't named: cropped out of mirrored-v",
      "beyond: the label for Flo is ignored: its box is outside the picture of beyond-v",
    ],
  )
}

test "an overhang counts past a crop after the last tilt, and not one before it" {
  ann = label_at("Ann", area(800, 901, 500, 600))
  max = label_at("Max", area(2790, 900, 500, 600))
  bob = label_at("Bob", area(1590, 400, 200, 200))
  closer = area(200, 200, 2800, 2400)
  photos = [
    edited(photo_of("level", 4000, 3000), [:rotate(2.0), :crop(closer)], [ann, max]),
    edited(photo_of("late", 3200, 1000), [:crop(left_half), :rotate(2.0)], [bob]),
  ]

  expect_sequence(
    run_on(photos),
    [
      slide_of("level", "level-v", area(155, 526, 2883, 1802), ["Ann"]),
      slide_of("late", "late-v", left_half, ["Bob"]),
    ],
    [tilt_line("level"), "level: Max isn't named: cropped out of level-v", tilt_line("late")],
  )
}

test "two people who share a first name are both named, though their boxes overlap" {
  labels = [
    label_at("Ann Ward", area(1900, 1200, 500, 600)),
    label_at("Ann Lee", area(1500, 1200, 500, 600)),
  ]

  expect_sequence(run_on([photo_of("hug", 4000, 3000, labels)]), [
    slide_of("hug", "hug", area(0, 250, 4000, 2500), ["Ann Lee", "Ann Ward"]),
  ])
}

// Two Johns side by side. The first one ends at 1800.
fn cousins(second_left: Offset) -> List<Label> {
  [1500, second_left].map(left => label_at("John", area(left, 1300, 300, 400)))
}

test "namesakes on a tilted version are both named, unless their boxes overlap there" {
  on_the_original = [
    label_at("John", area(1500, 1310, 300, 400)),
    label_at("John", area(1810, 1300, 300, 400)),
  ]

  photos = [
    edited(photo_of("cousins", 4000, 3000), [:rotate(3.0)], cousins(1810)),
    edited(photo_of("touching", 4000, 2500), [:rotate(3.0)], cousins(1800)),
    edited(photo_of("twice", 4000, 2500), [:rotate(3.0)], cousins(1799)),
    edited(photo_of("copied", 4000, 2500, on_the_original), [:rotate(3.0)], cousins(1810)),
  ]

  whole = area(0, 0, 4000, 2500)
  expect_sequence(
    run_on(photos),
    [
      slide_of("cousins", "cousins-v", area(0, 260, 4000, 2500), ["John", "John"]),
      slide_of("touching", "touching-v", whole, ["John", "John"]),
      slide_of("twice", "twice-v", whole, ["John"]),
      slide_of("copied", "copied-v", whole, ["John", "John"]),
    ],
    photos.map(photo => tilt_line(photo.id)),
  )
}

const jack = `{"labels": ["John"], "call": "Jack", "relation": "your son"}`

test "a box that overlaps two namesakes stands for both, unless both are on the original" {
  johns = [1500, 1810].map(left => label_at("John", area(left, 700, 300, 400)))
  photos = [
    edited(photo_of("one", 4000, 2500, johns[..1]), [:rotate(3.0)], johns),
    edited(photo_of("both", 4000, 2500, johns), [:rotate(3.0)], johns),
  ]

  whole = area(0, 0, 4000, 2500)
  both = slide_of("both", "both-v", whole, ["John", "John"])
  tilts = [tilt_line("one"), tilt_line("both")]
  expect_sequence(run_on(photos), [slide_of("one", "one-v", whole, ["John"]), both], tilts)
  expect_sequence(
    run_on(photos, resident: whos_who([jack])),
    [slide_of("one", "one-v", whole, ["Jack"], "Jack (your son)"), both],
    tilts + ["both: John is labeled more than once, so the labels are shown as typed"],
  )
}

test "a namesake on a tilted version is reported once cropped out, and withholds the call" {
  versions = [
    Version { id: "cousins-v", edits: [:rotate(3.0)], labels: cousins(1810) },
    Version { id: "cousins-left", edits: [:crop(area(240, 800, 1600, 1000))] },
  ]

  expect_sequence(
    run_on([photo_of("cousins", 4000, 2500, versions: versions)], resident: whos_who([jack])),
    [slide_of("cousins", "cousins-left", area(240, 800, 1600, 1000), ["John"])],
    [
      "cousins: John isn't named: cropped out of cousins-left",
      "cousins: John is labeled more than once, so the labels are shown as typed",
    ],
  )
}
