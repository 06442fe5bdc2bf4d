import random
import ./geometry { Length }
import ./helpers { area, edited, label_at, photo_of }

const square = Frame { shape: Shape { width: 1, height: 1 }, caption_length: 8 }

fn picnic() -> Photo {
  labels = [
    label_at("Zoe\u{308}", area(10, 10, 10, 10)),
    label_at("Bob", area(50, 10, 10, 10)),
    label_at("Max", area(180, 10, 10, 10)),
    label_at("Max", area(182, 10, 10, 10)),
  ]

  versions = [
    catalog.Version { id: "whole" },
    catalog.Version { id: "closer", edits: [:crop(area(0, 0, 150, 100)), :mirror] },
  ]

  Photo(photo_of("picnic", 200, 100, labels, versions, [("title", "Max's picnic")]))
}

test "a slide says how to show the original, and who is in it" {
  Prepared { slide, omissions, .. } = prepare(picnic(), "picnic", square)
  expect slide == Slide {
    photo: "picnic",
    version: "closer",
    file: "picnic.jpg",
    crop: area(0, 0, 100, 100),
    rotate: 0,
    mirror: true,
    borders: Borders {},
    names: ["Bob", "Zoe\u{308}"],
    caption: "Bob, Zoe\u{308}",
  }

  // The caption just fits, since an accent takes no room of its own.
  expect omissions == [:cropped_out("Max", "closer"), :details(["title"])]
}

test "a caption that's too long still names everyone, and is reported" {
  Prepared { slide, omissions, .. } = prepare(picnic(), "whole", square)
  expect slide.caption == "Zoe\u{308}, Bob, Max"
  expect omissions == [:long_caption(13, 8), :details(["title"])]
}

const ann = label_at("Ann", area(45, 10, 10, 10))

test "a box that was drawn on a tilted version isn't cut" {
  entry = edited(photo_of("beach", 200, 100), [:rotate(0.5)], [ann])

  // A crop to the middle would start at 50, halfway through Ann.
  slide = prepare(Photo(entry), "beach", square).slide
  expect slide.crop == area(0, 0, 100, 100)
  expect slide.borders == Borders {}
  expect slide.caption == "Ann"
}

// Ann is labeled on another import, which gives the file another size.
fn with_unplaced_box(width: Length) -> Photo {
  var photo = Photo(photo_of("beach", width, 100))
  small = catalog.Photo { ..photo_of("small", width, 50, [ann]), file: "beach.jpg" }
  photo.add_labels_of(Photo(small))
  photo
}

test "a box that has no known place isn't cut" {
  slide = prepare(with_unplaced_box(200), "beach", square).slide
  expect slide.crop == area(0, 0, 200, 100)
  expect slide.borders == Borders { top: 50, bottom: 50 }
}

test "a photo that can't be cropped needs no borders if it's within a pixel of the frame's shape" {
  frame = Frame { ..square, shape: Shape { width: 4, height: 3 } }
  slide = prepare(with_unplaced_box(each(133, 134)), "beach", frame).slide
  expect slide.borders == Borders {}
}

// The names that a slide has for these labels, in alphabetical order, if they're drawn after the
// edits.
fn names_after(edits: [catalog.Edit], labels: [catalog.Label]) -> List<Text> {
  entry = edited(photo_of("p", 400, 400), edits, labels)
  prepare(Photo(entry), "p", square).slide.names.sorted()
}

test "tilts don't change who is named in a group that's labeled in the middle of the picture" {
  var rng = random.new(1)
  for _ in 0..2000 {
    labels = List.filled_by(2 + rng.below(6), _ => {
      box = area(180 + rng.below(30), 180 + rng.below(30), 1 + rng.below(15), 1 + rng.below(15))
      label_at(["John", "Ann"][rng.below(2)], box)
    })

    tilts = List.filled_by(1 + rng.below(3), _ => catalog.Edit.rotate(F64(rng.below(721) - 360)))
    expect names_after(tilts, labels) == names_after([], labels)
  }
}
