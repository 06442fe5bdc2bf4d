// Photos that were straightened, or turned in steps.
import server/scenarios
import ../catalog { Version }
import ../helpers { area, edited, label_at, photo_of }
import ../main { failure }
import ../shape { Borders }
import ./harness { expect_sequence, run_on, slide_of, tilt_line }

with scenarios

test "a straightened scan keeps its turn, its crop and its names" {
  straight = Version {
    id: "scan-straight",
    edits: [:rotate(90.0), :crop(area(0, 0, 3000, 3600)), :rotate(1.2)],
    labels: [
      label_at("Bob", area(1900, 1301, 400, 500)),
      label_at("Ann", area(600, 1100, 400, 500)),
    ],
  }

  expect_sequence(
    run_on([photo_of("scan", 4000, 3000, versions: [straight])]),
    [slide_of("scan", "scan-straight", area(514, 0, 1875, 3000), ["Ann", "Bob"], rotate: 90)],
    [tilt_line("scan", "straight")],
  )
}

test "a version that's based on a tilted one is shown with the edits of both" {
  labels = [label_at("Max", area(3500, 900, 400, 500)), label_at("Cy", area(500, 1000, 400, 500))]
  level = Version { id: "beach-level", edits: [:rotate(-3.0), :crop(area(200, 300, 3000, 2400))] }
  mirrored = Version {
    id: "beach-mirrored",
    based_on: "beach-level",
    edits: [:mirror],
    labels: [label_at("Di", area(300, 700, 400, 500))],
  }

  expect_sequence(
    run_on([photo_of("beach", 4000, 3000, labels, [level, mirrored])]),
    [slide_of("beach", "beach-mirrored", area(139, 298, 3123, 1952), ["Di", "Cy"], mirror: true)],
    [tilt_line("beach", "mirrored"), "beach: Max isn't named: cropped out of beach-mirrored"],
  )
}

test "the nearest quarter turn is made, and a box in an empty corner is reported" {
  ann = label_at("Ann", area(200, 1500, 400, 500))
  bob = label_at("Bob", area(1800, 1001, 400, 500))
  ed = label_at("Ed", area(0, 0, 100, 100))
  photos = [
    edited(photo_of("near", 4000, 3000), [:rotate(268.5)], [ann]),
    edited(photo_of("half", 4000, 3000), [:rotate(-45.0)], [bob, ed]),
  ]

  expect_sequence(
    run_on(photos),
    [
      slide_of("near", "near-v", area(1341, 0, 1875, 3000), ["Ann"], rotate: 270),
      slide_of("half", "half-v", area(0, 74, 4000, 2500), ["Bob"]),
    ],
    [
      tilt_line("near"),
      tilt_line("half"),
      "half: the label for Ed is ignored: its box is outside the picture of half-v",
    ],
  )
}

test "boxes that only fit in a crop while they're tilted get borders" {
  labels = [label_at("Ann", area(300, 260, 400, 500)), label_at("Bob", area(3300, 2240, 400, 500))]
  borders = Borders { left: 400, right: 400 }
  expect_sequence(
    run_on([edited(photo_of("steps", 4000, 3000), [:rotate(-2.0)], labels)]),
    [slide_of("steps", "steps-v", area(0, 0, 4000, 3000), ["Ann", "Bob"], borders: borders)],
    [tilt_line("steps")],
  )
}

test "a crop after a tilt is checked like any other" {
  wide = edited(photo_of("wide", 4000, 3000), [:rotate(2.0), :crop(area(0, 0, 4001, 3000))])
  expect run_on([wide])
    == failure(1, "wide-v: a crop reaches outside the picture, which is 4000x3000 at that step")
}

// Ann is above and to the left of Bob.
const couple = [
  label_at("Ann", area(1500, 1000, 300, 300)),
  label_at("Bob", area(2200, 1600, 301, 300)),
]

// The crops that are centered on them, for a picture that's shown as it was taken or on its side.
const level_crop = area(0, 200, 4000, 2500)
const sideways_crop = area(1063, 0, 1875, 3000)

test "a photo that was turned in steps is turned by their sum" {
  thirds = [
    Version { id: "thirds-a", edits: [:rotate(-30.0), :rotate(-30.0)] },
    Version { id: "thirds-b", based_on: "thirds-a", edits: [:rotate(-30.0)] },
  ]

  photos = [
    edited(photo_of("halves", 4000, 3000, couple), [:rotate(45.0), :rotate(45.0)]),
    photo_of("thirds", 4000, 3000, couple, thirds),
    edited(photo_of("over", 4000, 3000, couple), [:rotate(50.0), :rotate(50.0)]),
  ]

  expect_sequence(
    run_on(photos),
    [
      slide_of("halves", "halves-v", sideways_crop, ["Bob", "Ann"], rotate: 90),
      slide_of("thirds", "thirds-b", sideways_crop, ["Ann", "Bob"], rotate: 270),
      slide_of("over", "over-v", sideways_crop, ["Bob", "Ann"], rotate: 90),
    ],
    [tilt_line("halves"), tilt_line("thirds", "b"), tilt_line("over")],
  )
}

test "a mirror reverses the tilts before it, and a sum of 45 makes no turn" {
  photos = [
    edited(photo_of("undone", 4000, 3000, couple), [:rotate(30.0), :mirror, :rotate(30.0)]),
    edited(photo_of("behind", 4000, 3000, couple), [:rotate(40.0), :mirror, :rotate(-40.0)]),
    edited(photo_of("halfway", 4000, 3000, couple), [:rotate(20.0), :rotate(25.0)]),
    edited(photo_of("past", 4000, 3000, couple), [:rotate(20.0), :rotate(26.0)]),
  ]

  expect_sequence(
    run_on(photos),
    [
      slide_of("undone", "undone-v", level_crop, ["Bob", "Ann"], mirror: true),
      slide_of("behind", "behind-v", sideways_crop, ["Ann", "Bob"], rotate: 90, mirror: true),
      slide_of("halfway", "halfway-v", level_crop, ["Ann", "Bob"]),
      slide_of("past", "past-v", sideways_crop, ["Bob", "Ann"], rotate: 90),
    ],
    photos.map(photo => tilt_line(photo.id)),
  )
}

test "tilts are added up as they're written, though floats would pass halfway" {
  photos = [
    edited(photo_of("halfway", 1600, 1600), [:rotate(16.1), :rotate(16.3), :rotate(12.6)]),
    edited(photo_of("past", 1600, 1600), [:rotate(16.1), :rotate(16.3), :rotate(12.61)]),
  ]

  expect_sequence(
    run_on(photos),
    [
      slide_of("halfway", "halfway-v", area(0, 300, 1600, 1000)),
      slide_of("past", "past-v", area(300, 0, 1000, 1600), rotate: 90),
    ],
    [tilt_line("halfway"), tilt_line("past")],
  )
}

test "a photo that's stood upright in steps keeps its top" {
  expect_sequence(
    run_on([edited(photo_of("steps", 4000, 3000), [:rotate(-45.0), :rotate(-45.0)])]),
    [slide_of("steps", "steps-v", area(1594, 0, 1875, 3000), rotate: 270)],
    [tilt_line("steps")],
  )
}
