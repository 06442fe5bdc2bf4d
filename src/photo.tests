import random
import ./catalog { Area }
import ./helpers { area, label_at, photo_of }

fn entry_with(versions: [catalog.Version]) -> catalog.Photo {
  photo_of("p", 40, 30, versions: versions)
}

const corner = area(0, 0, 10, 20)
const ann = label_at("Ann", area(-5, 0, 7, 3))
const turned = catalog.Version { id: "turned", edits: [:rotate(90.0), :adjust("sepia")] }
const closer = catalog.Version { id: "closer", based_on: "turned", edits: [:crop(corner)] }

test "an item gets the version that it names, or else the preferred, the newest or the original" {
  entry = entry_with([turned, closer])
  expect Photo(entry).choose("turned").version == "turned"
  expect Photo(entry).choose("p").version == "closer"
  expect Photo(catalog.Photo { ..entry, preferred: "turned" }).choose("p").version == "turned"
  expect Photo(catalog.Photo { ..entry, preferred: "turned" }).choose("closer").version == "closer"
  expect Photo(catalog.Photo { ..entry, preferred: "p" }).choose("p").version == "p"
  expect Photo(entry_with([])).choose("p").version == "p"
}

test "a version has the edits of the one that it's based on" {
  expect Photo(entry_with([turned, closer])).choose("closer") == Choice {
    version: "closer",
    view: View { region: Rect(0, 20, 20, 30), rotation: :quarter },
    omissions: [:adjustment("sepia")],
  }
}

test "a box that's drawn on a version is carried back and trimmed to the original" {
  stray = label_at("Bob", Area { ..corner, left: 10 })
  photo = Photo(entry_with([turned, catalog.Version { ..closer, labels: [ann, stray] }]))
  expect photo.labels
    == [Label("Ann", Rect(0, 28, 3, 30), Drawing { version: "closer", outline: ann.box.outline() })]
  expect photo.ignored_labels == [:box_outside_picture("Bob", "closer")]
}

test "a version that's based on a tilted one is chosen, and its labels are carried back" {
  tilted = catalog.Version { id: "tilted", based_on: "turned", edits: [:rotate(1.5)] }
  photo = Photo(entry_with([
    turned,
    tilted,
    catalog.Version { ..closer, based_on: "tilted", labels: [ann] },
  ]))
  expect photo.choose("p") == Choice {
    version: "closer",
    view: View { region: Rect(0, 19, 21, 30), rotation: :quarter },
    omissions: [:tilt("closer"), :adjustment("sepia")],
  }

  expect photo.labels
    == [Label("Ann", Rect(0, 28, 4, 30), Drawing { version: "closer", outline: ann.box.outline() })]
  expect photo.ignored_labels == []
  expect photo.choose("turned").omissions == [:adjustment("sepia")]
}

test "a tilt brings back nothing that was cropped off before it" {
  version = catalog.Version { id: "v", edits: [:crop(corner), :rotate(each(-10.0, 1.5))] }
  expect Photo(entry_with([version])).choose("v").view == View { region: Rect(0, 0, 10, 20) }
}

fn refusal(entry: catalog.Photo) -> Text {
  _ = Photo(entry) catch e { return e.message }
  "accepted"
}

test "a photo that contradicts itself is refused" {
  expect refusal(entry_with([turned, turned])) == "the id turned is used twice"
  expect refusal(entry_with([closer, turned]))
    == "closer: it's based on turned, which isn't an earlier version of p"
  expect refusal(entry_with([catalog.Version { id: "loop", based_on: "loop" }]))
    == "loop: it's based on loop, which isn't an earlier version of p"
  expect refusal(catalog.Photo { ..entry_with([]), preferred: "gone" })
    == "p: it prefers gone, which isn't one of its versions"

  too_wide = catalog.Version { ..closer, edits: [:crop(Area { ..corner, width: 31 })] }
  expect refusal(entry_with([turned, too_wide]))
    == "closer: a crop reaches outside the picture, which is 30x40 at that step"
}

test "a crop may not overhang any edge" {
  (left, top) = each((-1, 0), (0, -1), (31, 0), (0, 11))
  version = catalog.Version { id: "v", edits: [:crop(Area { ..corner, left, top })] }
  expect refusal(entry_with([version]))
    == "v: a crop reaches outside the picture, which is 40x30 at that step"
}

test "a crop after a tilt is checked against the size that the picture had" {
  version = catalog.Version { id: "v", edits: [:rotate(45.0), :crop(Area { ..corner, left: 35 })] }
  expect refusal(entry_with([version]))
    == "v: a crop reaches outside the picture, which is 40x30 at that step"
}

test "a version with nothing of the original in it is refused, even if it isn't chosen" {
  speck = area(0, 0, 2, 2)
  version = catalog.Version { id: "v", edits: [:rotate(45.0), :crop(speck)] }
  expect refusal(entry_with([version, turned]))
    == "v: it's cropped to a corner that a tilt left empty"
}

// What the frame shows for a chain of versions, each of which makes one of the edits.
fn view_after(edits: [catalog.Edit]) -> View {
  versions = List.filled_by(edits.size, at => {
    catalog.Version {
      id: "v{at}",
      based_on: if at == 0 { "p" } else { "v{at - 1}" },
      edits: [edits[at]],
    }
  })

  Photo(entry_with(versions)).choose("p").view
}

fn rotate_by(hundredths: Int) -> catalog.Edit { :rotate(F64(hundredths) / 100.0) }

test "a slide is never turned more than 45 degrees from the way that the library shows it" {
  var rng = random.new(1)
  for _ in 0..3000 {
    // The library's picture is the original, perhaps mirrored, and then turned by this many
    // hundredths of a degree.
    var edits = List<catalog.Edit>(), is_mirrored = false, angle = 0
    for _ in 0..rng.below(30) {
      if rng.below(4) == 0 {
        is_flip = rng.below(2) == 0
        edits.push(if is_flip { :flip } else { :mirror })
        is_mirrored = not is_mirrored
        angle = if is_flip { 18_000 - angle } else { -angle }
      } else {
        step = rng.below(72_001) - 36_000
        edits.push(rotate_by(step))
        angle += step
      }
    }

    view = view_after(edits)
    expect view.is_mirrored == is_mirrored
    shown = view.rotation.degrees * if is_mirrored { -100 } else { 100 }
    expect (angle - shown).floor_mod(36_000) is 0..=4500 | 31_500..=35_999
  }
}

test "tilts that add up to exactly halfway go toward zero, though floats can't hold them" {
  (sign, turns, excess) = (each(1, -1), each(0..6), each(0, 1))
  var rng = random.new(1)
  for _ in 0..100 {
    var edits = List<catalog.Edit>(), rest = 4500 + 9000 * turns + excess, quarters = 0
    while rest > 0 {
      (slant, quarter) = (min(rest, 1 + rng.below(4499)), rng.below(4))
      edits.push(rotate_by(sign * (9000 * quarter + slant)))
      rest -= slant
      quarters += quarter
    }

    expect view_after(edits).rotation.degrees
      == (sign * 90 * (quarters + turns + excess)).floor_mod(360)
  }
}

test "the slightest tilt takes a sum past halfway" {
  expect view_after([:rotate(45.0), :rotate(1e-14)]).rotation == :quarter
}
