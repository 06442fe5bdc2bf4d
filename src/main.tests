// These tests run the real main on a simulated machine.
import json
import server/scenarios {
  CommandResult, check_all_or_nothing, check_concurrent, read_file, run_command, write_file,
}
import ./catalog { Area, Label, Name, Offset, Photo, Version }
import ./geometry { Length }
import ./helpers { area, label_at, whos_who }
import ./shape { Borders }
import ./slide { Slide }

const family_bytes: [u8] = embed "../examples/family.json"
const expected_bytes: [u8] = embed "../examples/family-16x10.json"

fn family() -> Text { family_bytes.utf8_lossy() }
fn expected() -> Text { expected_bytes.utf8_lossy() }

const report = """
  picnic: the adjustment "sepia" is left out
  picnic: Max isn't named: cropped out of picnic-closer
  picnic: these details are left out: title
  picnic-closer: skipped in the album New house: its original is already slide 1
  receipt: left out: it isn't in any album

  """

// The file "in" has the example catalog, and "out" is an earlier run's.
pub fn with_tool(scene: fn()) {
  scenarios.run(main, autostart: false, files: [("in", family()), ("out", "old")], scene)
}

pub fn failure(exit_code: u8, message: Str) -> CommandResult {
  CommandResult { exit_code, stderr: "frame-albums: {message}\n" }
}

test "the sequence is printed or saved, and the report goes to standard error" with scenarios {
  with_tool(() => {
    printed = CommandResult { stdout: expected(), stderr: report }
    expect run_command("in --shape 16:10") == printed
    expect run_command("in --shape 16x10") == printed
    expect run_command("in --shape 16:10 --out out") == CommandResult { stderr: report }
    expect read_file("out") == expected()
  })
}

test "choosing an album leaves the other photos out without a report" with scenarios {
  with_tool(() => {
    write_file("in", family().replace("New house", "House"))
    outcome = run_command("in -s 4:3 -a House --caption-length 7")
    slides = json.decode<convert.FrameCatalog>(outcome.stdout).slides
    expect slides.map(slide => slide.caption) == ["Ann, Cy", "Bob, Ann"]
    expect outcome.stderr == """
      picnic: the adjustment "sepia" is left out
      picnic: Max isn't named: cropped out of picnic-closer
      picnic: the caption takes 8 characters to name everyone, and the frame shows 7
      picnic: these details are left out: title

      """
  })
}

test "a tilted version, a stray box and an unknown item are each reported" with scenarios {
  with_tool(() => {
    write_file(
      "in",
      family()
        .replace(`"rotate": 90`, `"rotate": 88.5`)
        .replace(`"left": 3300`, `"left": 4000`)
        .replace(`"picnic-closer"]`, `"gone", "receipt"]`),
    )
    expect run_command("in -s 4:3 -o out") == CommandResult {
      stderr: """
        picnic: the adjustment "sepia" is left out
        picnic: the label for Max is ignored: its box is outside the picture of picnic
        picnic: these details are left out: title
        stairs: the tilt of stairs-upright is left out: the frame only makes quarter turns
        gone: skipped in the album New house: the catalog has no such photo or version

        """,
    }
  })
}

test "each failure has its exit code, and changes no file" with scenarios {
  with_tool(() => {
    write_file("bad", family().replace("receipt", "picnic"))
    expect run_command("bad -s 4:3 -o out") == failure(1, "the id picnic is used twice")
    expect run_command("gone -s 4:3 -o out") == failure(2, `"gone": no such file or folder`)
    expect run_command("in -s 4:3 -a Work -o out")
      == failure(2, "the catalog has no album named Work")
    expect run_command("in -s 4:3 -o ./in") == failure(2, "--out is the library's own catalog")
    expect run_command("in -s wide -o out").exit_code == 2
    expect run_command("in -s 4:3 -o gone/out")
      == failure(3, `couldn't write the sequence: "gone/out": no such file or folder`)
    expect read_file("in") == family()
    expect read_file("out") == "old"
  })
}

test "whatever fails, the saved sequence is the old one or the new one" with scenarios {
  with_tool(() => check_all_or_nothing("in -s 4:3 -o out"))
}

test "two runs that save to one file act as if one ran after the other" with scenarios {
  with_tool(() => check_concurrent("in -s 4:3 -o out", "in -s 16:10 -o out"))
}

fn snapshot(id: Name, labels: [Label], versions: [Version] = []) -> Photo {
  Photo { id, file: "{id}.jpg", width: 4000, height: 3000, labels, versions }
}

// Runs the command on one album of these photos.
fn run_on(photos: [Photo], options: Str = "", shape: Str = "16:10") -> CommandResult {
  album = catalog.Album { name: "Family", items: photos.map(photo => photo.id) }
  write_file("in", json.encode_deep(catalog.Catalog { photos, albums: [album] }))
  run_command("in --shape {shape}{options}")
}

fn slide_of(photo: Str, version: Str, crop: Area, names: [Text]) -> Slide {
  Slide {
    photo,
    version,
    file: "{photo}.jpg",
    crop,
    rotate: 0,
    mirror: false,
    borders: Borders {},
    names,
    caption: names.join(", "),
  }
}

fn expect_sequence(photos: [Photo], slides: [Slide], report_lines: [Str]) {
  expect_outcome(run_on(photos), slides, report_lines)
}

fn expect_outcome(outcome: CommandResult, slides: [Slide], report_lines: [Str]) {
  expect outcome.exit_code == 0
  expect json.decode<convert.FrameCatalog>(outcome.stdout).slides == slides
  expect outcome.stderr == report_lines.map(line => "{line}\n").join("")
}

test "a photo in a hidden folder isn't its namesake outside" with scenarios {
  photos = [snapshot("a", []), Photo { ..snapshot("b", []), file: ".old/a.jpg" }]
  crop = area(0, 250, 4000, 2500)
  slides = [
    slide_of("a", "a", crop, []),
    Slide { ..slide_of("b", "b", crop, []), file: ".old/a.jpg" },
  ]
  with_tool(() => expect_sequence(photos, slides, []))
}

// A photo with no labels. If there are edits, it has one version, whose id ends in "-v".
fn unlabeled(id: Name, width: Length, height: Length, edits: [catalog.Edit] = []) -> Photo {
  var photo = Photo { ..snapshot(id, []), width, height }
  if not edits.is_empty() { photo.versions.push(Version { id: "{id}-v", edits }) }
  photo
}

test "a resident's file that's wrong or missing is refused, and nothing is written" with scenarios {
  with_tool(() => {
    command = "in -s 16:10 --resident who" + each("", " -o out")
    expect run_command(command) == failure(2, `"who": no such file or folder`)

    write_file("who", whos_who([`{"labels": ["Joan Hart", "Mum"], "call": "Nan"}`]))
    expect run_command(command)
      == failure(1, "the resident's file: these labels are in more than one entry: Mum")

    write_file("who", `{"people": [`)
    expect run_command(command)
      == failure(1, "the resident's file: line 1: must be JSON, but ends too soon")
    expect read_file("out") == "old"
  })
}

test "the resident's file is never written over, even if it's invalid" with scenarios {
  with_tool(() => {
    contents = each(whos_who(), "notes")
    write_file("who", contents)
    expect run_command("in -s 16:10 --resident who --out ./who")
      == failure(2, "--out is the resident's file")
    expect read_file("who") == contents
  })
}

// A photo that has the frame's shape, with these people side by side.
fn group(id: Name, names: [Name], details: [(Name, Text)] = []) -> Photo {
  labels =
    List.filled_by(names.size, at => label_at(names[at], area(100 + 300 * at, 300, 200, 200)))
  Photo { ..snapshot(id, labels), width: 1600, height: 1000, details: Map.of_pairs(details) }
}

fn captioned(id: Str, names: [Text], caption: Str) -> Slide {
  Slide { ..slide_of(id, id, area(0, 0, 1600, 1000), names), caption }
}

fn run_for(resident_file: Str, photos: [Photo], options: Str = "") -> CommandResult {
  write_file("who", resident_file)
  run_on(photos, " --resident who{options}")
}

const whitby: List<(Name, Text)> = [("place", "Whitby"), ("date", "1974-06-12")]

test "a caption has the resident's calls, their relations, the place and the year" with scenarios {
  labels = [
    label_at("Ann Ward", area(400, 1100, 500, 600)),
    label_at("Margaret Lee", area(1300, 1100, 500, 600)),
    label_at("Robert Lee", area(2200, 1100, 500, 600)),
    label_at("Max", area(3300, 1100, 500, 600)),
  ]

  closer = Version { id: "picnic-closer", edits: [:crop(area(0, 0, 3200, 3000)), :mirror] }
  details: List<(Name, Text)> = [("title", "Picnic with Max")]
  photos = [
    Photo { ..snapshot("picnic", labels, [closer]), details: Map.of_pairs(details + whitby) },
    group("harbor", [], whitby),
    group("tea", ["Sue Hart", "ANN LEE "], [("date", "1981")]),
    group("roses", []),
  ]

  picnic = Slide {
    ..slide_of("picnic", "picnic-closer", area(0, 400, 3200, 2000), ["Bob", "you", "Ann"]),
    mirror: true,
    caption: "Bob (your son), you, Ann (your daughter) - Whitby, 1974",
  }

  with_tool(
    () => expect_outcome(
      run_for(whos_who(), photos),
      [
        picnic,
        captioned("harbor", [], "Whitby, 1974"),
        captioned("tea", ["Sue Hart", "Ann"], "Sue Hart, Ann (your daughter) - 1981"),
        captioned("roses", [], ""),
      ],
      [
        "picnic: Max isn't named: cropped out of picnic-closer",
        "picnic: these details are left out: title",
        "Sue Hart: isn't in the resident's file",
      ],
    )
  )
}

test "relations are tried in the file's order, then the year, then the place" with scenarios {
  photos = [
    group("exact", ["Ann Ward"], [("place", "Ayr"), ("date", "1974")]),
    group("over", ["Ann Ward"], [("place", "Bath"), ("date", "1974")]),
    group("first", ["Robert Lee", "Ann Ward"], whitby),
    group("later", ["Robert Lee", "Ann Ward", "Sue Hart"], whitby),
    group("place", ["Ann Ward", "Gwen"], [("place", "Ayr"), ("date", "1974")]),
  ]

  with_tool(
    () => expect_outcome(
      run_for(whos_who(), photos, " --caption-length 31"),
      [
        captioned("exact", ["Ann"], "Ann (your daughter) - Ayr, 1974"),
        captioned("over", ["Ann"], "Ann (your daughter) - 1974"),
        captioned("first", ["Bob", "Ann"], "Bob, Ann (your daughter) - 1974"),
        captioned("later", ["Bob", "Ann", "Sue Hart"], "Bob (your son), Ann, Sue Hart"),
        captioned("place", ["Ann", "Gwen"], "Ann (your daughter), Gwen - Ayr"),
      ],
      [
        "over: these details are left out: place",
        "first: these relations are left out: Bob",
        "first: these details are left out: place",
        "later: these relations are left out: Ann",
        "later: these details are left out: place, date",
        "place: these details are left out: date",
        "Sue Hart: isn't in the resident's file",
        "Gwen: isn't in the resident's file",
      ],
    )
  )
}

test "no name is dropped to make room, and an accent takes none" with scenarios {
  zoe = `{"labels": ["Zoe\u0308 Hart"], "call": "Zoe\u0308", "relation": "Bob's wife"}`
  photos = [
    group("crowd", ["Robert Lee", "Mum", "Ann Ward"], whitby),
    group("accent", ["Zoë Hart"], [("date", "2001")]),
    group("harbor", [], whitby),
  ]

  with_tool(
    () => expect_outcome(
      run_for(whos_who([zoe]), photos, " --caption-length 10"),
      [
        captioned("crowd", ["Bob", "you", "Ann"], "Bob, you, Ann"),
        captioned("accent", ["Zoe\u{308}"], "Zoe\u{308} - 2001"),
        captioned("harbor", [], "1974"),
      ],
      [
        "crowd: the caption takes 13 characters to name everyone, and the frame shows 10",
        "crowd: these relations are left out: Ann, Bob",
        "crowd: these details are left out: place, date",
        "accent: these relations are left out: Zoe\u{308}",
        "harbor: these details are left out: place",
      ],
    )
  )
}

test "one entry's overlapping labels are one person, and two with one call are two" with scenarios {
  bob = label_at("Robert Lee", area(900, 300, 200, 200))
  var twice = group("twice", ["Mum"])
  twice.labels.push(bob)
  twice.versions.push(Version {
    id: "twice-v",
    edits: [:mirror],
    labels: [label_at("margaret lee", area(1200, 300, 200, 200))],
  })

  var anns = group("anns", ["Ann Ward"])
  anns.labels += [
    label_at("Ann Hart", area(200, 300, 200, 200)),
    label_at("Ann", area(100, 400, 400, 200)),
  ]
  scan = group("scan", ["Ann Lee"], [("date", "1960")])
  again = Photo {
    ..group("scan-again", [], whitby),
    file: "./scan.jpg",
    labels: [label_at("Ann Ward", area(200, 300, 200, 200)), bob],
  }

  album = catalog.Album { name: "Family", items: ["twice", "anns", "scan"] }
  library = catalog.Catalog { photos: [twice, anns, scan, again], albums: [album] }
  mirrored = captioned("twice", ["Bob", "you"], "Bob (your son), you")
  with_tool(() => {
    write_file("in", json.encode_deep(library))
    write_file("who", whos_who([
      `{"labels": ["Ann Hart"], "call": "Ann", "relation": "your niece"}`,
    ]))
    expect_outcome(
      run_command("in --shape 16:10 --resident who"),
      [
        Slide { ..mirrored, version: "twice-v", mirror: true },
        captioned("anns", ["Ann", "Ann", "Ann"], "Ann (your daughter), Ann (your niece), Ann"),
        captioned("scan", ["Ann", "Bob"], "Ann (your daughter), Bob (your son) - 1960"),
      ],
      ["scan-again: left out: it isn't in any album", "Ann: isn't in the resident's file"],
    )
  })
}

test "an entry that marks two people is named as its labels spell it" with scenarios {
  jack = `{"labels": ["John Lee", "Dad"], "call": "Jack", "relation": "your husband"}`
  wedding = group("wedding", ["John Lee", "Mum", "Dad"], [("date", "1998")])
  var porch = Photo { ..group("porch", ["Dad"]), width: 3200 }
  porch.labels.push(label_at("John Lee", area(2500, 300, 200, 200)))
  porch.versions.push(Version { id: "porch-left", edits: [:crop(area(0, 0, 1600, 1000))] })
  with_tool(
    () => expect_outcome(
      run_for(whos_who([jack]), [wedding, porch]),
      [
        captioned("wedding", ["John Lee", "you", "Dad"], "John Lee, you, Dad - 1998"),
        Slide { ..captioned("porch", ["Dad"], "Dad"), version: "porch-left" },
      ],
      [
        "wedding: John Lee is labeled more than once, so the labels are shown as typed",
        "porch: John Lee isn't named: cropped out of porch-left",
        "porch: John Lee is labeled more than once, so the labels are shown as typed",
      ],
    )
  )
}

test "a file that lists nobody still adds each place and year that can be used" with scenarios {
  photos = [
    group("a", [], [("place", "  Leeds "), ("date", "12/06/1974")]),
    group("b", [], [("place", "Max's garden"), ("date", "19740612")]),
    group("c", [], [("place", " "), ("date", "roll 00123, 1974:06:12 or 1975")]),
    group("d", [], [("place", "York\nMinster"), ("Date", "1974"), ("title", "Easter")]),
    group("e", ["Mum"], [("place", "Whitby"), ("date", "June 74")]),
  ]

  with_tool(
    () => expect_outcome(
      run_for(`{"people": []}`, photos),
      [
        captioned("a", [], "Leeds, 1974"),
        captioned("b", [], "Max's garden"),
        captioned("c", [], "1974"),
        captioned("d", [], ""),
        captioned("e", ["Mum"], "Mum - Whitby"),
      ],
      [
        "b: these details are left out: date",
        "c: these details are left out: place",
        "d: these details are left out: place, Date, title",
        "e: these details are left out: date",
        "Mum: isn't in the resident's file",
      ],
    )
  )
}

// A photo of 3200x1000, whose version keeps the left half and then has any other edits.
fn left_half(id: Name, labels: [Label], later: [catalog.Edit] = []) -> Photo {
  first: List<catalog.Edit> = [:crop(area(0, 0, 1600, 1000))]
  var photo = unlabeled(id, 3200, 1000, first + later)
  photo.versions[0].labels = labels
  photo
}

fn left_slide(id: Str, names: [Text]) -> Slide {
  slide_of(id, "{id}-v", area(0, 0, 1600, 1000), names)
}

const john = `{"labels": ["John Lee"], "call": "John", "relation": "your son"}`

// The labels are on the original, and the version keeps its left half.
fn cropped_group(id: Name, labels: [Label]) -> Photo { Photo { ..left_half(id, []), labels } }

test "a namesake who was cropped out counts, and a second or ignored box doesn't" with scenarios {
  (near, far) = (area(100, 300, 200, 200), area(2500, 300, 200, 200))
  johns = [label_at("John Lee", near), label_at("John Lee", far)]
  ann = label_at("Ann Ward", area(700, 300, 200, 200))
  face = label_at("John Lee", area(1300, 100, 200, 200))
  photos = [
    cropped_group("porch", [johns[0], ann, johns[1]]),
    cropped_group("body", [face, label_at("John Lee", area(1300, 100, 900, 800))]),
    Photo { ..group("stray", []), labels: johns },
  ]

  with_tool(
    () => expect_outcome(
      run_for(whos_who([john]), photos),
      [
        Slide {
          ..left_slide("porch", ["John Lee", "Ann"]),
          caption: "John Lee, Ann (your daughter)",
        },
        Slide { ..left_slide("body", ["John"]), caption: "John (your son)" },
        captioned("stray", ["John"], "John (your son)"),
      ],
      [
        "porch: John Lee isn't named: cropped out of porch-v",
        "porch: John Lee is labeled more than once, so the labels are shown as typed",
        "stray: the label for John Lee is ignored: its box is outside the picture of stray",
      ],
    )
  )
}

test "an entry isn't reported as repeated if all of its people were cropped out" with scenarios {
  johns = [2000, 2500].map(left => label_at("John Lee", area(left, 300, 200, 200)))
  line = "gone: John Lee isn't named: cropped out of gone-v"
  with_tool(
    () => expect_outcome(
      run_for(whos_who([john]), [cropped_group("gone", johns)]),
      [left_slide("gone", [])],
      [line, line],
    )
  )
}
