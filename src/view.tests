const original = View { region: Rect(0, 0, 40, 30) }
const corner = Rect(0, 0, 4, 3)

test "the top left corner follows each turn and mirroring" {
  expect original.turned().to_shown(corner) == Rect(27, 0, 30, 4)
  expect original.turned().turned().to_shown(corner) == Rect(36, 27, 40, 30)
  expect original.turned().turned().turned().to_shown(corner) == Rect(0, 36, 3, 40)
  expect original.mirrored().to_shown(corner) == Rect(36, 0, 40, 3)
  expect original.flipped().to_shown(corner) == Rect(0, 27, 4, 30)
}

test "the order of a turn and a mirroring matters" {
  expect original.turned().mirrored().to_shown(corner) == Rect(0, 0, 3, 4)
  expect original.mirrored().turned().to_shown(corner) == Rect(27, 36, 30, 40)
}

test "a crop is measured on the picture as it was then" {
  expect original.turned().cropped(Rect(0, 0, 10, 20)).region == Rect(0, 20, 20, 30)
  expect original.cropped(Rect(5, 5, 35, 25)).mirrored().cropped(corner).region
    == Rect(31, 5, 35, 8)
}

test "a box that is carried to a view and back is the same box" {
  view = View {
    region: Rect(3, 5, 40, 30),
    rotation: each(Rotation.all),
    is_mirrored: each(false, true),
  }

  box = Rect(4, 9, 11, 12)
  expect view.to_original(view.to_shown(box)) == box
}
