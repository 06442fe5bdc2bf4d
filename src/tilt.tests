import ./geometry { max_pixels }

fn in_degrees(angle: Degrees) -> (Int, F64) {
  (turns, slant) = split(angle)
  (turns, slant.degrees)
}

test "an angle is its nearest quarter turn, and the rest" {
  expect in_degrees(each(0.0, 360.0, -360.0)) == (0, 0.0)
  expect in_degrees(each(270.0, -90.0)) == (3, 0.0)
  expect in_degrees(90.25) == (1, 0.25)
  expect in_degrees(45.25) == (1, -44.75)
  expect in_degrees(268.5) == (3, -1.5)
  expect in_degrees(-359.0) == (0, 1.0)
}

test "exactly halfway goes toward zero" {
  turns = each(0..4)
  halfway = F64(turns * 90 + 45)
  expect in_degrees(halfway) == (turns, 45.0)
  expect in_degrees(-halfway) == ((4 - turns) % 4, -45.0)
}

test "the next float past halfway makes the turn, and the smallest makes none" {
  turns = each(0..4)
  past = F64(turns * 90 + 45).nextafter(360.0)
  expect in_degrees(past).0 == (turns + 1) % 4 and in_degrees(-past).0 == 3 - turns
  tiny = each(5e-324, -1e-300, 1e-20)
  expect in_degrees(tiny) == (0, tiny)
}

test "the exact rest of any angle is the one that it's split into" (angle: Degrees) {
  (_, slant) = split(angle)
  expect (F64(slant.exact) / 1e16 - slant.degrees).abs() < 1e-13
}

test "a reversed slant is that of the opposite angle" (angle: Degrees) {
  expect split(angle).1.reversed() == split(-angle).1
}

fn tilted(whole: Rect, degrees: Degrees) -> Tilt { Tilt(whole, split(degrees).1) }

const picture = Rect(0, 0, 4000, 3000)

test "a box to the right of the middle was higher before a clockwise tilt" {
  box = Rect(3000, 1450, 3100, 1550)
  expect tilted(picture, 10.0).carry_back(box) == Rect(2976, 1259, 3092, 1376)
  expect tilted(picture, -10.0).carry_back(box) == Rect(2976, 1624, 3092, 1741)
}

test "a box is trimmed to the picture, and one in an empty corner has nothing left" {
  expect tilted(picture, 2.0).carry_back(picture) == picture
  expect tilted(picture, 2.0).carry_back(Rect(0, 0, 100, 100)) == Rect(0, 67, 53, 171)
  expect tilted(picture, 2.0).carry_back(Rect(0, 0, 10, 10)) is none
}

test "a corner that lands exactly on a pixel's edge adds no pixel" {
  // The top left corner is straight below the middle, and then on a diagonal through it.
  size = each(1..500)
  below = Rect(2000, 1500 + 2 * size, 2010, 2600)
  expect tilted(picture, 30.0).carry_back(below)?.left == 2000 + size
  diagonal = Rect(2000 - size, 1500 + size, 2010, 2600)
  expect tilted(picture, 45.0).carry_back(diagonal)?.left == 2000
}

test "the slightest tilt adds a pixel all round, even to a box in the largest picture" {
  vast = Rect(0, 0, max_pixels, max_pixels)
  expect tilted(vast, 1e-14).carry_back(Rect(10, 10, max_pixels - 10, max_pixels - 10))
    == Rect(9, 9, max_pixels - 9, max_pixels - 9)
  expect tilted(vast, each(-45.0, 45.0)).carry_back(vast) == vast
}
