// Where a new crop lies, and when there are borders instead.
import server/scenarios
import ../catalog { Area, Label, Name, Photo }
import ../helpers { area, edited, label_at, photo_of }
import ../shape { Borders }
import ./harness { expect_sequence, run_on, slide_of, tilt_line }

with scenarios

const strip = area(1200, 0, 1600, 3000)

// The version keeps the strip, and less than half of Ann's and Bob's boxes.
fn strip_between(id: Name, ann: Area, bob: Area, between: [Label]) -> Photo {
  labels = [label_at("Ann", ann)] + between + [label_at("Bob", bob)]
  edited(photo_of(id, 4000, 3000, labels), [:crop(strip)])
}

test "a crop under half of the largest gives way to borders, and exactly half doesn't" {
  cy = label_at("Cy", area(1850, 600, 300, 400))
  photos = [
    strip_between("gap", area(0, 0, 1900, 3000), area(1950, 0, 2050, 3000), []),
    strip_between("half", area(0, 0, 1600, 3000), area(2400, 0, 1600, 3000), [cy]),
    strip_between("less", area(0, 0, 1600, 3000), area(2399, 0, 1600, 3000), [cy]),
  ]

  at_the_sides = Borders { left: 1600, right: 1600 }
  expect_sequence(
    run_on(photos),
    [
      slide_of("gap", "gap-v", strip, borders: at_the_sides),
      slide_of("half", "half-v", area(1600, 550, 800, 500), ["Cy"]),
      slide_of("less", "less-v", strip, ["Cy"], borders: at_the_sides),
    ],
    [
      "gap: Ann isn't named: cropped out of gap-v",
      "gap: Bob isn't named: cropped out of gap-v",
      "half: Ann isn't named: cropped out of half-v",
      "half: Bob isn't named: cropped out of half-v",
      "less: Ann isn't named: cropped out of less-v",
      "less: Bob isn't named: cropped out of less-v",
    ],
  )
}

test "an unlabeled portrait loses most of its height at the bottom" {
  expect_sequence(run_on([photo_of("portrait", 3000, 4000)]), [
    slide_of("portrait", "portrait", area(0, 531, 3000, 1875)),
  ])
}

test "a square isn't upright, and one more row makes it so" {
  photos = [
    photo_of("wide", 4000, 3000),
    photo_of("square", 3200, 3200),
    photo_of("barely", 3200, 3201),
  ]

  expect_sequence(run_on(photos), [
    slide_of("wide", "wide", area(0, 250, 4000, 2500)),
    slide_of("square", "square", area(0, 600, 3200, 2000)),
    slide_of("barely", "barely", area(0, 300, 3200, 2000)),
  ])
}

test "a quarter turn stands a picture upright, or lays it down" {
  photos = [
    edited(photo_of("right", 4000, 3000), [:rotate(90.0)]),
    edited(photo_of("left", 4000, 3000), [:rotate(-90.0)]),
    edited(photo_of("laid-down", 3000, 4000), [:rotate(90.0)]),
  ]

  expect_sequence(run_on(photos), [
    slide_of("right", "right-v", area(531, 0, 1875, 3000), rotate: 90),
    slide_of("left", "left-v", area(1594, 0, 1875, 3000), rotate: 270),
    slide_of("laid-down", "laid-down-v", area(250, 0, 2500, 4000), rotate: 90),
  ])
}

test "an upright picture's top is the one that's shown" {
  photos = [
    edited(photo_of("mirrored", 3000, 4000), [:mirror]),
    edited(photo_of("flipped", 3000, 4000), [:flip]),
    edited(photo_of("half-turn", 3000, 4000), [:rotate(180.0)]),
    edited(photo_of("turn-flip", 4000, 3000), [:rotate(90.0), :flip]),
  ]

  expect_sequence(run_on(photos), [
    slide_of("mirrored", "mirrored-v", area(0, 531, 3000, 1875), mirror: true),
    slide_of("flipped", "flipped-v", area(0, 1594, 3000, 1875), rotate: 180, mirror: true),
    slide_of("half-turn", "half-turn-v", area(0, 1594, 3000, 1875), rotate: 180),
    slide_of("turn-flip", "turn-flip-v", area(1594, 0, 1875, 3000), rotate: 270, mirror: true),
  ])
}

test "it's the cropped or straightened version that is upright or not" {
  max = label_at("Max", area(3200, 500, 400, 400))
  photos = [
    edited(photo_of("closer", 4000, 3000, [max]), [:crop(area(1000, 200, 1600, 2400))]),
    edited(photo_of("strip", 3200, 4000), [:crop(area(0, 1000, 3200, 2400))]),
    edited(photo_of("straightened", 3000, 4000), [:rotate(2.0)]),
  ]

  expect_sequence(
    run_on(photos),
    [
      slide_of("closer", "closer-v", area(1000, 550, 1600, 1000)),
      slide_of("strip", "strip-v", area(0, 1200, 3200, 2000)),
      slide_of("straightened", "straightened-v", area(0, 531, 3000, 1875)),
    ],
    ["closer: Max isn't named: cropped out of closer-v", tilt_line("straightened")],
  )
}

test "a portrait with a label is still centered on it" {
  ann = label_at("Ann", area(1200, 2000, 500, 475))
  photos = [photo_of("seated", 3000, 4000, [ann]), photo_of("unlabeled", 3000, 4000)]
  expect_sequence(run_on(photos), [
    slide_of("seated", "seated", area(0, 1300, 3000, 1875), ["Ann"]),
    slide_of("unlabeled", "unlabeled", area(0, 531, 3000, 1875)),
  ])
}

test "on an upright frame, lost width is shared and the quarter is rounded down" {
  photos = [
    photo_of("broad", 3000, 4000),
    photo_of("exact", 1800, 3200),
    photo_of("three-over", 1800, 3203),
    photo_of("seven-over", 1800, 3207),
    edited(photo_of("seven-flipped", 1800, 3207), [:flip]),
  ]

  expect_sequence(run_on(photos, shape: "9:16"), [
    slide_of("broad", "broad", area(375, 0, 2250, 4000)),
    slide_of("exact", "exact", area(0, 0, 1800, 3200)),
    slide_of("three-over", "three-over", area(0, 0, 1800, 3200)),
    slide_of("seven-over", "seven-over", area(0, 1, 1800, 3200)),
    slide_of("seven-flipped", "seven-flipped-v", area(0, 6, 1800, 3200), rotate: 180, mirror: true),
  ])
}
