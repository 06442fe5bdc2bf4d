// Captions for the resident: calls, relations, the place and the year.
import server/scenarios
import ../catalog { Label, Name, Photo, Version }
import ../helpers { area, edited, label_at, photo_of, whos_who, with_album }
import ./harness { expect_sequence, run_on, run_on_catalog, slide_of }

with scenarios

// Most of these photos are 1600x1000, which is the frame's shape, and so aren't cropped.
const whole = area(0, 0, 1600, 1000)

// Of a photo of 3200x1000.
const left_half = area(0, 0, 1600, 1000)

const whitby: List<(Name, Text)> = [("place", "Whitby"), ("date", "1974-06-12")]
const john = `{"labels": ["John Lee"], "call": "John", "relation": "your son"}`

fn in_a_row(names: [Name]) -> List<Label> {
  List.filled_by(names.size, at => label_at(names[at], area(100 + 300 * at, 300, 200, 200)))
}

test "a caption has the resident's calls, their relations, the place and the year" {
  labels = [
    label_at("Ann Ward", area(400, 1100, 500, 600)),
    label_at("Margaret Lee", area(1300, 1100, 500, 600)),
    label_at("Robert Lee", area(2200, 1100, 500, 600)),
    label_at("Max", area(3300, 1100, 500, 600)),
  ]

  closer = Version { id: "picnic-closer", edits: [:crop(area(0, 0, 3200, 3000)), :mirror] }
  title: List<(Name, Text)> = [("title", "Picnic with Max")]
  photos = [
    photo_of("picnic", 4000, 3000, labels, [closer], title + whitby),
    photo_of("harbor", 1600, 1000, details: whitby),
    photo_of("tea", 1600, 1000, in_a_row(["Sue Hart", "ANN LEE "]), details: [("date", "1981")]),
    photo_of("roses", 1600, 1000),
  ]

  expect_sequence(
    run_on(photos, resident: whos_who()),
    [
      slide_of(
        "picnic",
        "picnic-closer",
        area(0, 400, 3200, 2000),
        ["Bob", "you", "Ann"],
        "Bob (your son), you, Ann (your daughter) - Whitby, 1974",
        mirror: true,
      ),
      slide_of("harbor", "harbor", whole, [], "Whitby, 1974"),
      slide_of("tea", "tea", whole, ["Sue Hart", "Ann"], "Sue Hart, Ann (your daughter) - 1981"),
      slide_of("roses", "roses", whole, [], ""),
    ],
    [
      "picnic: Max isn't named: cropped out of picnic-closer",
      "picnic: these details are left out: title",
      "Sue Hart: isn't in the resident's file",
    ],
  )
}

test "relations are tried in the file's order, then the year, then the place" {
  ayr: List<(Name, Text)> = [("place", "Ayr"), ("date", "1974")]
  bath: List<(Name, Text)> = [("place", "Bath"), ("date", "1974")]
  three = in_a_row(["Robert Lee", "Ann Ward", "Sue Hart"])
  photos = [
    photo_of("exact", 1600, 1000, in_a_row(["Ann Ward"]), details: ayr),
    photo_of("over", 1600, 1000, in_a_row(["Ann Ward"]), details: bath),
    photo_of("first", 1600, 1000, in_a_row(["Robert Lee", "Ann Ward"]), details: whitby),
    photo_of("later", 1600, 1000, three, details: whitby),
    photo_of("place", 1600, 1000, in_a_row(["Ann Ward", "Gwen"]), details: ayr),
  ]

  expect_sequence(
    run_on(photos, "--caption-length 31", resident: whos_who()),
    [
      slide_of("exact", "exact", whole, ["Ann"], "Ann (your daughter) - Ayr, 1974"),
      slide_of("over", "over", whole, ["Ann"], "Ann (your daughter) - 1974"),
      slide_of("first", "first", whole, ["Bob", "Ann"], "Bob, Ann (your daughter) - 1974"),
      slide_of(
        "later",
        "later",
        whole,
        ["Bob", "Ann", "Sue Hart"],
        "Bob (your son), Ann, Sue Hart",
      ),
      slide_of("place", "place", whole, ["Ann", "Gwen"], "Ann (your daughter), Gwen - Ayr"),
    ],
    [
      "over: these details are left out: place",
      "first: these relations are left out: Bob",
      "first: these details are left out: place",
      "later: these relations are left out: Ann",
      "later: these details are left out: place, date",
      "place: these details are left out: date",
      "Sue Hart: isn't in the resident's file",
      "Gwen: isn't in the resident's file",
    ],
  )
}

test "no name is dropped to make room, and an accent takes none" {
  zoe = `{"labels": ["Zoe\u0308 Hart"], "call": "Zoe\u0308", "relation": "Bob's wife"}`
  photos = [
    photo_of("crowd", 1600, 1000, in_a_row(["Robert Lee", "Mum", "Ann Ward"]), details: whitby),
    photo_of("accent", 1600, 1000, in_a_row(["Zoë Hart"]), details: [("date", "2001")]),
    photo_of("harbor", 1600, 1000, details: whitby),
  ]

  expect_sequence(
    run_on(photos, "--caption-length 10", resident: whos_who([zoe])),
    [
      slide_of("crowd", "crowd", whole, ["Bob", "you", "Ann"], "Bob, you, Ann"),
      slide_of("accent", "accent", whole, ["Zoe\u{308}"], "Zoe\u{308} - 2001"),
      slide_of("harbor", "harbor", whole, [], "1974"),
    ],
    [
      "crowd: the caption takes 13 characters to name everyone, and the frame shows 10",
      "crowd: these relations are left out: Ann, Bob",
      "crowd: these details are left out: place, date",
      "accent: these relations are left out: Zoe\u{308}",
      "harbor: these details are left out: place",
    ],
  )
}

test "one entry's overlapping labels are one person, and two with one call are two" {
  niece = `{"labels": ["Ann Hart"], "call": "Ann", "relation": "your niece"}`
  bob = label_at("Robert Lee", area(900, 300, 200, 200))
  mirrored_mum = label_at("margaret lee", area(1200, 300, 200, 200))
  anns = [
    label_at("Ann Ward", area(100, 300, 200, 200)),
    label_at("Ann Hart", area(200, 300, 200, 200)),
    label_at("Ann", area(100, 400, 400, 200)),
  ]

  again = [label_at("Ann Ward", area(200, 300, 200, 200)), bob]
  photos = [
    edited(photo_of("twice", 1600, 1000, in_a_row(["Mum"]) + [bob]), [:mirror], [mirrored_mum]),
    photo_of("anns", 1600, 1000, anns),
    photo_of("scan", 1600, 1000, in_a_row(["Ann Lee"]), details: [("date", "1960")]),
    Photo { ..photo_of("scan-again", 1600, 1000, again, details: whitby), file: "./scan.jpg" },
  ]

  three_anns = "Ann (your daughter), Ann (your niece), Ann"
  expect_sequence(
    run_on_catalog(with_album(photos, ["twice", "anns", "scan"]), resident: whos_who([niece])),
    [
      slide_of("twice", "twice-v", whole, ["Bob", "you"], "Bob (your son), you", mirror: true),
      slide_of("anns", "anns", whole, ["Ann", "Ann", "Ann"], three_anns),
      slide_of("scan", "scan", whole, ["Ann", "Bob"], "Ann (your daughter), Bob (your son) - 1960"),
    ],
    ["scan-again: left out: it isn't in any album", "Ann: isn't in the resident's file"],
  )
}

test "an entry that marks two people is named as its labels spell it" {
  jack = `{"labels": ["John Lee", "Dad"], "call": "Jack", "relation": "your husband"}`
  guests = in_a_row(["John Lee", "Mum", "Dad"])
  apart = in_a_row(["Dad"]) + [label_at("John Lee", area(2500, 300, 200, 200))]
  photos = [
    photo_of("wedding", 1600, 1000, guests, details: [("date", "1998")]),
    photo_of("porch", 3200, 1000, apart, [Version { id: "porch-left", edits: [:crop(left_half)] }]),
  ]

  expect_sequence(
    run_on(photos, resident: whos_who([jack])),
    [
      slide_of(
        "wedding",
        "wedding",
        whole,
        ["John Lee", "you", "Dad"],
        "John Lee, you, Dad - 1998",
      ),
      slide_of("porch", "porch-left", left_half, ["Dad"], "Dad"),
    ],
    [
      "wedding: John Lee is labeled more than once, so the labels are shown as typed",
      "porch: John Lee isn't named: cropped out of porch-left",
      "porch: John Lee is labeled more than once, so the labels are shown as typed",
    ],
  )
}

test "a namesake who was cropped out counts, and a second or ignored box doesn't" {
  near = label_at("John Lee", area(100, 300, 200, 200))
  far = label_at("John Lee", area(2500, 300, 200, 200))
  ann = label_at("Ann Ward", area(700, 300, 200, 200))
  face = label_at("John Lee", area(1300, 100, 200, 200))
  body = label_at("John Lee", area(1300, 100, 900, 800))
  photos = [
    edited(photo_of("porch", 3200, 1000, [near, ann, far]), [:crop(left_half)]),
    edited(photo_of("body", 3200, 1000, [face, body]), [:crop(left_half)]),
    photo_of("stray", 1600, 1000, [near, far]),
  ]

  expect_sequence(
    run_on(photos, resident: whos_who([john])),
    [
      slide_of("porch", "porch-v", left_half, ["John Lee", "Ann"], "John Lee, Ann (your daughter)"),
      slide_of("body", "body-v", left_half, ["John"], "John (your son)"),
      slide_of("stray", "stray", whole, ["John"], "John (your son)"),
    ],
    [
      "porch: John Lee isn't named: cropped out of porch-v",
      "porch: John Lee is labeled more than once, so the labels are shown as typed",
      "stray: the label for John Lee is ignored: its box is outside the picture of stray",
    ],
  )
}

test "an entry isn't reported as repeated if all of its people were cropped out" {
  johns = [2000, 2500].map(left => label_at("John Lee", area(left, 300, 200, 200)))
  gone = edited(photo_of("gone", 3200, 1000, johns), [:crop(left_half)])
  line = "gone: John Lee isn't named: cropped out of gone-v"
  expect_sequence(
    run_on([gone], resident: whos_who([john])),
    [slide_of("gone", "gone-v", left_half)],
    [line, line],
  )
}

test "a file that lists nobody still adds each place and year that can be used" {
  photos = [
    photo_of("a", 1600, 1000, details: [("place", "  Leeds "), ("date", "12/06/1974")]),
    photo_of("b", 1600, 1000, details: [("place", "Max's garden"), ("date", "19740612")]),
    photo_of("c", 1600, 1000, details: [
      ("place", " "),
      ("date", "roll 00123, 1974:06:12 or 1975"),
    ]),
    photo_of("d", 1600, 1000, details: [
      ("place", "York\nMinster"),
      ("Date", "1974"),
      ("title", "Easter"),
    ]),
    photo_of("e", 1600, 1000, in_a_row(["Mum"]), details: [
      ("place", "Whitby"),
      ("date", "June 74"),
    ]),
  ]

  expect_sequence(
    run_on(photos, resident: `{"people": []}`),
    [
      slide_of("a", "a", whole, [], "Leeds, 1974"),
      slide_of("b", "b", whole, [], "Max's garden"),
      slide_of("c", "c", whole, [], "1974"),
      slide_of("d", "d", whole, [], ""),
      slide_of("e", "e", whole, ["Mum"], "Mum - Whitby"),
    ],
    [
      "b: these details are left out: date",
      "c: these details are left out: place",
      "d: these details are left out: place, Date, title",
      "e: these details are left out: date",
      "Mum: isn't in the resident's file",
    ],
  )
}
