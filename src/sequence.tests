import ./catalog
import ./helpers { area, label_at, photo_of }
import ./shape

const frame = Frame { shape: shape.Shape { width: 4, height: 3 }, caption_length: 60 }

fn photos() -> Library {
  plain = photo_of("a", 40, 30)
  versions: List<catalog.Version> = [catalog.Version { id: "b1" }, catalog.Version { id: "b2" }]
  Library([
    plain,
    catalog.Photo { ..plain, id: "a-again" },
    photo_of("b", 40, 30, versions: versions),
  ])
}

fn entries(items: [Str]) -> List<Entry> { items.map(item => Entry { album: "Trip", item }) }

test "an original appears once, at its first place and in the version asked for there" {
  sequence = build(photos(), entries(["b1", "a", "b", "b2", "a", "a-again"]), frame)
  expect sequence.slides.map(shown => shown.version) == ["b1", "a"]
  expect sequence.notes.map(note => note.line()) == [
    "b: skipped in the album Trip: its original is already slide 1",
    "b2: skipped in the album Trip: its original is already slide 1",
    "a: skipped in the album Trip: its original is already slide 2",
    "a-again: skipped in the album Trip: its original is already slide 2",
  ]
}

test "an item that the catalog doesn't have is reported and skipped" {
  sequence = build(photos(), entries(["gone", "a"]), frame)
  expect sequence.slides.map(shown => shown.version) == ["a"]
  expect sequence.notes == [Note { id: "gone", omission: :unknown_item("Trip") }]
}

test "a photo is in an album if any of its versions is" {
  expect photos_in_no_album(photos(), entries(["b1", "a-again"]))
    == [Note { id: "a", omission: :in_no_album }]
}

test "someone who is labeled only on a second import of the file is named, and isn't cut" {
  ann = label_at("Ann", area(5, 5, 10, 10))
  first = photo_of("a", 60, 30)
  library = Library([first, catalog.Photo { ..first, id: "a-again", labels: [ann] }])
  shown = build(library, entries(["a", "a-again"].first_items(each(2, 1))), frame).slides[0]
  expect shown.crop.left == 0
  expect shown.caption == "Ann"
}

test "an original appears once, however its path is spelled" {
  first = catalog.Photo { id: "a", file: "2019/a.jpg", width: 40, height: 30 }
  second = catalog.Photo { ..first, id: "b", file: each("./2019/a.jpg", "2019//a.jpg") }
  sequence = build(Library([first, second]), entries(["a", "b"]), frame)
  expect sequence.slides.map(shown => shown.file) == ["2019/a.jpg"]
}
