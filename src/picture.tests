const frame = Shape { width: 2, height: 1 }
const original = View { region: Rect(0, 0, 400, 300) }
const ann = Label("Ann", Rect(20, 10, 80, 70))
const bob = Label("Bob", Rect(300, 220, 360, 280))

fn Picture.names(self, labels: [Label]) -> Text {
  caption.people_in(@view, labels).map(person => person.label.name).join(" ")
}

test "the crop moves to keep someone near an edge" {
  picture = fit(original, [bob], frame)
  expect picture.view.region == Rect(0, 100, 400, 300)
  expect picture.borders == Borders {}
  expect picture.names([bob]) == "Bob"
}

test "a turned photo is cropped to the shape that it will be shown in" {
  picture = fit(original.turned(), [ann], frame)
  expect picture.view.region == Rect(0, 0, 150, 300)
  expect (picture.view.width(), picture.view.height()) == (300, 150)
}

test "people who are too far apart get borders" {
  picture = fit(original.turned(), [ann, bob], frame)
  expect picture.view == original.turned()
  expect picture.borders == Borders { left: 250, right: 250 }
  expect picture.names([ann, bob]) == "Bob Ann"
}

test "someone who was cropped out isn't named, and doesn't force borders" {
  picture = fit(original.cropped(Rect(0, 0, 310, 300)), [ann, bob], frame)
  expect picture.view.region == Rect(0, 0, 310, 155)
  expect picture.names([ann, bob]) == "Ann"
}

test "a crop that has to avoid a remnant takes the side that is nearer to the people" {
  labels = [Label("Ann", Rect(1900, 200, 2100, 400)), Label("Max", Rect(700, 800, 1300, 1500))]

  version = View { region: Rect(0, 0, 4000, 1000) }
  expect fit(version, labels, Shape { width: 16, height: 10 }).view.region
    == Rect(1300, 0, 2900, 1000)
}
