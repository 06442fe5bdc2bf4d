const wide = Shape { width: 16, height: 10 }

test "a picture is trimmed on one side only" {
  expect wide.largest_within(4000, 3000) == (4000, 2500)
  expect wide.largest_within(6000, 3000) == (4800, 3000)
  expect wide.largest_within(1600, 1000) == (1600, 1000)
}

test "an awkward shape is rounded to the pixel" {
  expect Shape { width: 1366, height: 768 }.largest_within(4000, 3000) == (4000, 2249)
}

test "borders go on two opposite sides" {
  expect wide.borders_around(3000, 4000) == Borders { left: 1700, right: 1700 }
  expect wide.borders_around(4000, 1001) == Borders { top: 749, bottom: 750 }
  expect wide.borders_around(1600, 1000) == Borders {}
}

test "a shape is two whole numbers above zero" {
  expect Shape.parse("16:10") == wide
  expect Shape.parse("16x10") == wide
  expect Shape.parse(each("", "16", "16:", "0:10", "-16:10", "1.6:1", "1:2:3", "1000000001x1"))
    is none
}
