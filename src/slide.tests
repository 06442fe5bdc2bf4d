import random
import ./geometry { Length }

const square = Frame { shape: Shape { width: 1, height: 1 }, caption_length: 8 }

fn label(name: catalog.Name, left: u8) -> catalog.Label {
  catalog.Label { name, box: Area { left, top: 10, width: 10, height: 10 } }
}

fn picnic() -> Photo {
  Photo(catalog.Photo {
    id: "picnic",
    file: "picnic.jpg",
    width: 200,
    height: 100,
    details: Map.of_pairs([("title", "Max's picnic")]),
    labels: [label("Zoe\u{308}", 10), label("Bob", 50), label("Max", 180), label("Max", 182)],
    versions: [
      catalog.Version { id: "whole" },
      catalog.Version {
        id: "closer",
        edits: [:crop(Area { left: 0, top: 0, width: 150, height: 100 }), :mirror],
      },
    ],
  })
}

test "a slide says how to show the original, and who is in it" {
  Prepared { slide, omissions, .. } = prepare(picnic(), "picnic", square)
  expect slide == Slide {
    photo: "picnic",
    version: "closer",
    file: "picnic.jpg",
    crop: Area { left: 0, top: 0, width: 100, height: 100 },
    rotate: 0,
    mirror: true,
    borders: Borders {},
    names: ["Bob", "Zoe\u{308}"],
    caption: "Bob, Zoe\u{308}",
  }

  // The caption just fits, since an accent takes no room of its own.
  expect omissions == [:cropped_out("Max", "closer"), :details(["title"])]
}

test "a caption that's too long still names everyone, and is reported" {
  Prepared { slide, omissions, .. } = prepare(picnic(), "whole", square)
  expect slide.caption == "Zoe\u{308}, Bob, Max"
  expect omissions == [:long_caption(13, 8), :details(["title"])]
}

test "a box that was drawn on a tilted version isn't cut" {
  tilted = catalog.Version { id: "level", edits: [:rotate(0.5)], labels: [label("Ann", 45)] }
  entry = catalog.Photo {
    id: "beach",
    file: "beach.jpg",
    width: 200,
    height: 100,
    versions: [tilted],
  }

  // A crop to the middle would start at 50, halfway through Ann.
  slide = prepare(Photo(entry), "beach", square).slide
  expect slide.crop == Area { left: 0, top: 0, width: 100, height: 100 }
  expect slide.borders == Borders {}
  expect slide.caption == "Ann"
}

// Ann is labeled on another import, which gives the file another size.
fn with_unplaced_box(width: Length) -> Photo {
  entry = catalog.Photo { id: "beach", file: "beach.jpg", width, height: 100 }
  var photo = Photo(entry)
  photo.add_labels_of(Photo(catalog.Photo {
    ..entry,
    id: "small",
    height: 50,
    labels: [label("Ann", 45)],
  }))

  photo
}

test "a box that has no known place isn't cut" {
  slide = prepare(with_unplaced_box(200), "beach", square).slide
  expect slide.crop == Area { left: 0, top: 0, width: 200, height: 100 }
  expect slide.borders == Borders { top: 50, bottom: 50 }
}

test "a photo that can't be cropped needs no borders if it's within a pixel of the frame's shape" {
  frame = Frame { ..square, shape: Shape { width: 4, height: 3 } }
  slide = prepare(with_unplaced_box(each(133, 134)), "beach", frame).slide
  expect slide.borders == Borders {}
}

// The names that a slide has for these labels, in alphabetical order, if they're drawn after the
// edits.
fn names_after(edits: [catalog.Edit], labels: [catalog.Label]) -> List<Text> {
  version = catalog.Version { id: "v", edits, labels }
  entry = catalog.Photo { id: "p", file: "p.jpg", width: 400, height: 400, versions: [version] }
  prepare(Photo(entry), "p", square).slide.names.sorted()
}

test "tilts don't change who is named in a group that's labeled in the middle of the picture" {
  var rng = random.new(1)
  for _ in 0..2000 {
    labels = List.filled_by(2 + rng.below(6), _ => {
      (left, top) = (180 + rng.below(30), 180 + rng.below(30))
      box = Area { left, top, width: 1 + rng.below(15), height: 1 + rng.below(15) }
      catalog.Label { name: ["John", "Ann"][rng.below(2)], box }
    })

    tilts = List.filled_by(1 + rng.below(3), _ => catalog.Edit.rotate(F64(rng.below(721) - 360)))
    expect names_after(tilts, labels) == names_after([], labels)
  }
}
