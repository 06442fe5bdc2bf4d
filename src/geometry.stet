// Rectangles of whole pixels. The origin is a picture's top left corner, and y grows downward.

// Far above any real picture, and low enough that an area fits in an Int.
pub const max_pixels = 1_000_000_000

pub type Position = Int where 0 <= it <= max_pixels
pub type Length = Int where 1 <= it <= max_pixels

// A box that's drawn by hand may start before its picture, or end after it.
pub type Edge = Int where -max_pixels <= it <= 2 * max_pixels

// Holds the pixels from (left, top) up to, but not including, (right, bottom).
pub data Outline { left: Edge, top: Edge, right: Edge, bottom: Edge }
  where left < right, top < bottom

// An outline that's wholly on a picture.
pub type Rect = Outline
  where 0 <= it.left and 0 <= it.top and it.right <= max_pixels and it.bottom <= max_pixels

pub fn Rect.new(left: Position, top: Position, right: Position, bottom: Position) -> Rect {
  require left < right, top < bottom

  Outline { left, top, right, bottom }
}

pub fn Rect.width(self) -> Length { @right - @left }
pub fn Rect.height(self) -> Length { @bottom - @top }
pub fn Rect.area(self) -> Int { @width() * @height() }

pub spec fn Rect.has_size_of(self, other: Rect) -> Bool {
  @width() == other.width() and @height() == other.height()
}

pub spec fn Outline.has_pixel(self, x: Int, y: Int) -> Bool {
  @left <= x < @right and @top <= y < @bottom
}

pub fn Rect.contains(self, other: Outline) -> Bool {
  claim result == every x: Int, y: Int {
    if other.has_pixel(x, y) { @has_pixel(x, y) }
  }

  // If any pixel is outside, one of these two corners is.
  prove other.has_pixel(other.left, other.top)
    and other.has_pixel(other.right - 1, other.bottom - 1)
  @left <= other.left and other.right <= @right and @top <= other.top and other.bottom <= @bottom
}

// Rectangles that only touch don't overlap.
pub fn Outline.overlaps(self, other: Outline) -> Bool {
  claim result == any x: Int, y: Int { @has_pixel(x, y) and other.has_pixel(x, y) }

  // If they share any pixel, they share this one.
  spec x = max(@left, other.left)
  spec y = max(@top, other.top)
  prove if @left < other.right
      and other.left < @right
      and @top < other.bottom
      and other.top < @bottom {
    @has_pixel(x, y) and other.has_pixel(x, y)
  }

  @left < other.right and other.left < @right and @top < other.bottom and other.top < @bottom
}

// Whether cropping to this rectangle would keep some of `box` and lose the rest.
pub fn Rect.cuts(self, box: Rect) -> Bool { @overlaps(box) and not @contains(box) }

pub fn Rect.intersection(self, other: Outline) -> Rect? {
  claim every x: Int, y: Int {
    (@has_pixel(x, y) and other.has_pixel(x, y))
      == (result is some(shared) and shared.has_pixel(x, y))
  }

  if not @overlaps(other) { return none }
  Rect(
    max(@left, other.left),
    max(@top, other.top),
    min(@right, other.right),
    min(@bottom, other.bottom),
  )
}

pub fn Outline.moved(self, across: Position, down: Position) -> Outline {
  Outline { left: @left + across, top: @top + down, right: @right + across, bottom: @bottom + down }
}

// Whether this is the smallest rectangle that contains all the boxes.
pub spec fn Rect.is_tight_around(self, boxes: [Rect]) -> Bool {
  (every box in boxes { @contains(box) })
    and (any box in boxes { box.left == @left })
    and (any box in boxes { box.top == @top })
    and (any box in boxes { box.right == @right })
    and (any box in boxes { box.bottom == @bottom })
}

// Returns the smallest rectangle that contains both.
pub fn Rect.joined(self, other: Rect) -> Rect {
  Rect(
    min(@left, other.left),
    min(@top, other.top),
    max(@right, other.right),
    max(@bottom, other.bottom),
  )
}

// The square of the distance between the two middles, in half pixels so that it's exact.
pub fn Rect.off_center(self, other: Rect) -> Int {
  claim result == @offset_across(other).power(2) + @offset_down(other).power(2)

  across = (@left + @right) - (other.left + other.right)
  down = (@top + @bottom) - (other.top + other.bottom)
  across * across + down * down
}

spec fn Rect.offset_across(self, other: Rect) -> Int { @left + @right - other.left - other.right }
spec fn Rect.offset_down(self, other: Rect) -> Int { @top + @bottom - other.top - other.bottom }

// So a crop can be centered one axis at a time.
pub proof fn nearer_on_both_axes(near: Rect, far: Rect, aim: Rect) {
  require near.offset_across(aim).abs() <= far.offset_across(aim).abs()
  require near.offset_down(aim).abs() <= far.offset_down(aim).abs()
  claim near.off_center(aim) <= far.off_center(aim)

  squares_keep_order(near.offset_across(aim), far.offset_across(aim))
  squares_keep_order(near.offset_down(aim), far.offset_down(aim))
}

// Turning and mirroring only swap the offsets and their signs, which leaves the distance alone.
pub proof fn is_as_far_turned(box: Rect, aim: Rect, across: Int, down: Int) {
  spec offsets = (box.offset_across(aim).abs(), box.offset_down(aim).abs())

  require offsets == (across.abs(), down.abs()) or offsets == (down.abs(), across.abs())

  claim box.off_center(aim) == across * across + down * down
}

proof fn squares_keep_order(small: Int, large: Int) {
  require small.abs() <= large.abs()
  claim small * small <= large * large
}

test "the distance between middles is a straight line, and fits in an Int at any size" {
  expect Rect(0, 0, 2, 2).off_center(Rect(3, 4, 5, 6)) == 10 * 10
  far_corner = Rect(max_pixels - 1, max_pixels - 1, max_pixels, max_pixels)
  expect Rect(0, 0, 1, 1).off_center(far_corner) == 8 * (max_pixels - 1).pow(2)
}

test "a crop cuts a box only if it keeps some of it and loses some" {
  crop = Rect(10, 10, 20, 20)
  expect crop.cuts(Rect(19, 12, 21, 14))
  expect crop.cuts(Rect(0, 0, 30, 30))
  expect not crop.cuts(crop)
  expect not crop.cuts(Rect(20, 12, 25, 14))
}

test "the intersection is the part that two rectangles share" {
  expect Rect(0, 0, 10, 10).intersection(Rect(5, 8, 20, 9)) == Rect(5, 8, 10, 9)
  expect Rect(0, 0, 10, 10).intersection(Rect(10, 0, 20, 10)) is none
}
