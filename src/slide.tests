import ./geometry { Length }

const square = Frame { shape: Shape { width: 1, height: 1 }, caption_length: 8 }

fn label(name: catalog.Name, left: u8) -> catalog.Label {
  catalog.Label { name, box: Area { left, top: 10, width: 10, height: 10 } }
}

fn picnic() -> Photo {
  Photo(catalog.Photo {
    id: "picnic",
    file: "picnic.jpg",
    width: 200,
    height: 100,
    details: Map.of_pairs([("title", "Max's picnic")]),
    labels: [label("Zoe\u{308}", 10), label("Bob", 50), label("Max", 180), label("Max", 182)],
    versions: [
      catalog.Version { id: "whole" },
      catalog.Version {
        id: "closer",
        edits: [:crop(Area { left: 0, top: 0, width: 150, height: 100 }), :mirror],
      },
    ],
  })
}

test "a slide says how to show the original, and who is in it" {
  (slide, omissions) = prepare(picnic(), "picnic", square)
  expect slide == Slide {
    photo: "picnic",
    version: "closer",
    file: "picnic.jpg",
    crop: Area { left: 0, top: 0, width: 100, height: 100 },
    rotate: 0,
    mirror: true,
    borders: Borders {},
    names: ["Bob", "Zoe\u{308}"],
    caption: "Bob, Zoe\u{308}",
  }

  // The caption just fits, since an accent takes no room of its own.
  expect omissions == [:cropped_out("Max", "closer"), :details(["title"])]
}

test "a caption that's too long still names everyone, and is reported" {
  (slide, omissions) = prepare(picnic(), "whole", square)
  expect slide.caption == "Zoe\u{308}, Bob, Max"
  expect omissions == [:long_caption(13, 8), :details(["title"])]
}

fn straightened(width: Length) -> Photo {
  tilted = catalog.Version { id: "level", edits: [:rotate(0.5)], labels: [label("Ann", 45)] }
  Photo(catalog.Photo { id: "beach", file: "beach.jpg", width, height: 100, versions: [tilted] })
}

test "a box that was drawn on a tilted version isn't cut" {
  // A crop to the middle would start at 50, halfway through Ann.
  (slide, _) = prepare(straightened(200), "beach", square)
  expect slide.crop == Area { left: 0, top: 0, width: 200, height: 100 }
  expect slide.borders == Borders { top: 50, bottom: 50 }
}

test "a photo that can't be cropped needs no borders if it's within a pixel of the frame's shape" {
  frame = Frame { ..square, shape: Shape { width: 4, height: 3 } }
  (slide, _) = prepare(straightened(each(133, 134)), "beach", frame)
  expect slide.borders == Borders {}
}
