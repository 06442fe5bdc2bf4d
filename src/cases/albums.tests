// Which photos the albums ask for, and in which versions.
import server/scenarios
import ../catalog { Album, Catalog, Name, Photo, Version }
import ../helpers { area, edited, label_at, photo_of, with_album }
import ../main { failure }
import ../shape { Borders }
import ../slide { Slide }
import ./harness { expect_sequence, run_on, run_on_catalog, slide_of }

with scenarios

// Most of these photos are 1600x1000, which is the frame's shape, and so aren't cropped.
const whole = area(0, 0, 1600, 1000)

fn with_two_versions(id: Name) -> Photo {
  labels = [label_at("Ann", area(100, 300, 200, 200)), label_at("Bob", area(900, 300, 200, 200))]
  photo_of(id, 1600, 1000, labels, [
    Version { id: "{id}-sepia", edits: [:adjust("sepia")] },
    Version { id: "{id}-mirrored", edits: [:mirror] },
  ])
}

test "an original's first item gets the version that it names, the preferred or the newest" {
  photos = [
    with_two_versions("newest"),
    Photo { ..with_two_versions("liked"), preferred: "liked-sepia" },
    Photo { ..with_two_versions("named"), preferred: "named" },
    photo_of("loose", 1600, 1000),
  ]

  summer = Album { name: "Summer", items: ["named-mirrored", "gone"] }
  albums = [
    Album { name: "2019", items: ["liked"], albums: [summer] },
    Album { name: "Wedding", items: ["named", "newest"] },
  ]

  expect_sequence(
    run_on_catalog(Catalog { photos, albums }),
    [
      slide_of("liked", "liked-sepia", whole, ["Ann", "Bob"]),
      slide_of("named", "named-mirrored", whole, ["Bob", "Ann"], mirror: true),
      slide_of("newest", "newest-mirrored", whole, ["Bob", "Ann"], mirror: true),
    ],
    [
      `liked: the adjustment "sepia" is left out`,
      "gone: skipped in the album Summer: the catalog has no such photo or version",
      "named: skipped in the album Wedding: its original is already slide 2",
      "loose: left out: it isn't in any album",
    ],
  )
}

fn two_christmases() -> Catalog {
  boxing_day = Album { name: "Boxing Day", items: ["cake"] }
  for_mum = Album { name: "Christmas", items: ["tree"], albums: [boxing_day] }
  Catalog {
    photos: ["tree", "cake", "party", "vows", "other"].map(id => photo_of(id, 1600, 1000)),
    albums: [
      Album { name: "For Mum", items: ["other"], albums: [for_mum] },
      Album { name: "Private", albums: [Album { name: "Christmas", items: ["party"] }] },
      Album { name: "Wedding", items: ["vows"] },
      Album { name: "Next year" },
    ],
  }
}

test "--album takes every album of that name, in the options' order" {
  expect_sequence(
    run_on_catalog(two_christmases(), "--album Wedding --album Christmas"),
    ["vows", "tree", "cake", "party"].map(id => slide_of(id, id, whole)),
  )
}

test "an empty album gives an empty sequence" {
  expect_sequence(run_on_catalog(two_christmases(), `--album "Next year"`), [])
}

test "an album's name has to be spelled exactly" {
  expect run_on_catalog(two_christmases(), "--album Wedding --album christmas")
    == failure(2, "the catalog has no album named christmas")
}

test "one bad edit makes the catalog invalid, even outside the chosen albums" {
  photos = [
    photo_of("good", 1600, 1000),
    edited(photo_of("bad", 1600, 1000), [:crop(area(1, 0, 1600, 1000))]),
  ]

  albums = [Album { name: "For Mum", items: ["good"] }, Album { name: "Private", items: ["bad"] }]
  expect run_on_catalog(Catalog { photos, albums }, `--album "For Mum"`)
    == failure(1, "bad-v: a crop reaches outside the picture, which is 1600x1000 at that step")
}

test "a label on an import of another size isn't named, and the photo gets no new crop" {
  small = photo_of("beach-small", 2000, 1500, [label_at("Ann", area(200, 600, 200, 300))])
  photos = [
    photo_of("beach", 4000, 3000, [label_at("Bob", area(1800, 1200, 400, 600))]),
    Photo { ..small, file: "./beach.jpg" },
  ]

  at_the_sides = Borders { left: 400, right: 400 }
  expect_sequence(
    run_on_catalog(with_album(photos, ["beach"])),
    [slide_of("beach", "beach", area(0, 0, 4000, 3000), ["Bob"], borders: at_the_sides)],
    [
      "beach: the label for Ann is ignored: it belongs to beach-small, which gives the file another size",
      "beach-small: left out: it isn't in any album",
    ],
  )
}

test "a photo in a hidden folder isn't its namesake outside" {
  photos = [photo_of("a", 4000, 3000), Photo { ..photo_of("b", 4000, 3000), file: ".old/a.jpg" }]
  crop = area(0, 250, 4000, 2500)
  expect_sequence(run_on(photos), [
    slide_of("a", "a", crop),
    Slide { ..slide_of("b", "b", crop), file: ".old/a.jpg" },
  ])
}
