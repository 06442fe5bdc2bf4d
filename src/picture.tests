import ./helpers { labeled }
import ./people { People }

const frame = Shape { width: 2, height: 1 }
const original = View { region: Rect(0, 0, 400, 300) }
const ann = labeled("Ann", Rect(20, 10, 80, 70))
const bob = labeled("Bob", Rect(300, 220, 360, 280))

fn Picture.names(self, labels: [Label]) -> Text {
  People.of(@view, labels).visible.map(person => person.label.name).join(" ")
}

test "the crop moves to keep someone near an edge" {
  picture = fit(original, [bob], frame)
  expect picture.view.region == Rect(0, 100, 400, 300)
  expect picture.borders == Borders {}
  expect picture.names([bob]) == "Bob"
}

test "a turned photo is cropped to the shape that it will be shown in" {
  picture = fit(original.turned(), [ann], frame)
  expect picture.view.region == Rect(0, 0, 150, 300)
  expect (picture.view.width(), picture.view.height()) == (300, 150)
}

test "people who are too far apart get borders" {
  picture = fit(original.turned(), [ann, bob], frame)
  expect picture.view == original.turned()
  expect picture.borders == Borders { left: 250, right: 250 }
  expect picture.names([ann, bob]) == "Bob Ann"
}

test "someone who was cropped out isn't named, and doesn't force borders" {
  picture = fit(original.cropped(Rect(0, 0, 310, 300)), [ann, bob], frame)
  expect picture.view.region == Rect(0, 0, 310, 155)
  expect picture.names([ann, bob]) == "Ann"
}

test "a crop that has to avoid a remnant takes the side that is nearer to the people" {
  labels = [labeled("Ann", Rect(1900, 200, 2100, 400)), labeled("Max", Rect(700, 800, 1300, 1500))]

  version = View { region: Rect(0, 0, 4000, 1000) }
  expect fit(version, labels, Shape { width: 16, height: 10 }).view.region
    == Rect(1300, 0, 2900, 1000)
}

const portrait = View { region: Rect(0, 0, 200, 500) }

// Where the crop is in the version, as that's shown.
fn shown_crop(version: View, labels: [Label], shape: Shape = frame) -> Rect {
  version.to_shown(fit(version, labels, shape).view.region)
}

test "an upright picture loses a quarter at its top, whichever side of the original that is" {
  on_its_side = View { region: Rect(7, 3, 510, 203), rotation: each(:quarter, :three_quarters) }
  standing = each(on_its_side, View { region: Rect(3, 7, 203, 510) })
  version = each(standing, standing.mirrored(), standing.flipped(), standing.turned().turned())
  expect shown_crop(version, []) == Rect(0, 100, 200, 200)
}

test "a label overrides the guess if half of its box is left" {
  expect shown_crop(portrait, [labeled("Ann", Rect(190, 400, 210, 420))]) == Rect(0, 360, 200, 460)
  expect shown_crop(portrait, [labeled("Ann", Rect(190, 400, 211, 420))]) == Rect(0, 100, 200, 200)
}

test "an upright picture's crop keeps or misses a remnant, whichever is nearer" {
  expect shown_crop(portrait, [labeled("Max", Rect(190, 90, 300, 130))]) == Rect(0, 90, 200, 190)
  expect shown_crop(portrait, [labeled("Max", Rect(190, 70, 300, 110))]) == Rect(0, 110, 200, 210)
}

test "a crop that shrinks past a remnant loses a quarter of that greater height at the top" {
  expect shown_crop(portrait, [labeled("Max", Rect(160, 0, 300, 500))]) == Rect(0, 105, 160, 185)
}

test "an odd pixel of lost width goes where it does in a picture that isn't upright" {
  tall = Shape { width: 1, height: 5 }
  left = each(0, 1)
  version = View { region: Rect(left, 0, left + 201, 500), is_mirrored: each(false, true) }
  square = View { ..version, region: Rect(left, 0, left + 201, 201) }
  expect shown_crop(version, [], tall).left
    == shown_crop(square, [], Shape { width: 100, height: 201 }).left
}
