import ./catalog { Area }

fn entry_with(versions: [catalog.Version]) -> catalog.Photo {
  catalog.Photo { id: "p", file: "p.jpg", width: 40, height: 30, versions }
}

const corner = Area { left: 0, top: 0, width: 10, height: 20 }
const ann = catalog.Label { name: "Ann", box: Area { left: -5, top: 0, width: 7, height: 3 } }
const turned = catalog.Version { id: "turned", edits: [:rotate(90.0), :adjust("sepia")] }
const closer = catalog.Version { id: "closer", based_on: "turned", edits: [:crop(corner)] }

test "an item gets the version that it names, or else the preferred, the newest or the original" {
  entry = entry_with([turned, closer])
  expect Photo(entry).choose("turned").version == "turned"
  expect Photo(entry).choose("p").version == "closer"
  expect Photo(catalog.Photo { ..entry, preferred: "turned" }).choose("p").version == "turned"
  expect Photo(catalog.Photo { ..entry, preferred: "turned" }).choose("closer").version == "closer"
  expect Photo(catalog.Photo { ..entry, preferred: "p" }).choose("p").version == "p"
  expect Photo(entry_with([])).choose("p").version == "p"
}

test "a version has the edits of the one that it's based on" {
  expect Photo(entry_with([turned, closer])).choose("closer") == Choice {
    version: "closer",
    view: View { region: Rect(0, 20, 20, 30), rotation: :quarter },
    omissions: [:adjustment("sepia")],
  }
}

test "a box that's drawn on a version is carried back and trimmed to the original" {
  stray = catalog.Label { name: "Bob", box: Area { ..corner, left: 10 } }
  photo = Photo(entry_with([turned, catalog.Version { ..closer, labels: [ann, stray] }]))
  expect photo.labels == [Label("Ann", Rect(0, 28, 3, 30))]
  expect photo.ignored_labels == [:box_outside_picture("Bob", "closer")]
}

test "a version that's based on a tilted one is chosen, and its labels are carried back" {
  tilted = catalog.Version { id: "tilted", based_on: "turned", edits: [:rotate(1.5)] }
  photo = Photo(entry_with([
    turned,
    tilted,
    catalog.Version { ..closer, based_on: "tilted", labels: [ann] },
  ]))
  expect photo.choose("p") == Choice {
    version: "closer",
    view: View { region: Rect(0, 19, 21, 30), rotation: :quarter },
    omissions: [:tilt("closer"), :adjustment("sepia")],
  }

  expect photo.labels == [Label("Ann", Rect(0, 28, 4, 30))]
  expect photo.ignored_labels == []
  expect photo.choose("turned").omissions == [:adjustment("sepia")]
}

test "a tilt brings back nothing that was cropped off before it" {
  version = catalog.Version { id: "v", edits: [:crop(corner), :rotate(each(-10.0, 1.5))] }
  expect Photo(entry_with([version])).choose("v").view == View { region: Rect(0, 0, 10, 20) }
}

fn refusal(entry: catalog.Photo) -> Text {
  _ = Photo(entry) catch e { return e.message }
  "accepted"
}

test "a photo that contradicts itself is refused" {
  expect refusal(entry_with([turned, turned])) == "the id turned is used twice"
  expect refusal(entry_with([closer, turned]))
    == "closer: it's based on turned, which isn't an earlier version of p"
  expect refusal(entry_with([catalog.Version { id: "loop", based_on: "loop" }]))
    == "loop: it's based on loop, which isn't an earlier version of p"
  expect refusal(catalog.Photo { ..entry_with([]), preferred: "gone" })
    == "p: it prefers gone, which isn't one of its versions"

  too_wide = catalog.Version { ..closer, edits: [:crop(Area { ..corner, width: 31 })] }
  expect refusal(entry_with([turned, too_wide]))
    == "closer: a crop reaches outside the picture, which is 30x40 at that step"
}

test "a crop may not overhang any edge" {
  (left, top) = each((-1, 0), (0, -1), (31, 0), (0, 11))
  version = catalog.Version { id: "v", edits: [:crop(Area { ..corner, left, top })] }
  expect refusal(entry_with([version]))
    == "v: a crop reaches outside the picture, which is 40x30 at that step"
}

test "a crop after a tilt is checked against the size that the picture had" {
  version = catalog.Version { id: "v", edits: [:rotate(45.0), :crop(Area { ..corner, left: 35 })] }
  expect refusal(entry_with([version]))
    == "v: a crop reaches outside the picture, which is 40x30 at that step"
}

test "a version with nothing of the original in it is refused, even if it isn't chosen" {
  speck = Area { left: 0, top: 0, width: 2, height: 2 }
  version = catalog.Version { id: "v", edits: [:rotate(45.0), :crop(speck)] }
  expect refusal(entry_with([version, turned]))
    == "v: it's cropped to a corner that a tilt left empty"
}
