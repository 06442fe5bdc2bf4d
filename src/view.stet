// What a version shows of its original. Any chain of quarter turns, mirrorings and crops comes down
// to one crop of the original, then one rotation, and then perhaps one mirroring.
import ./geometry { Length, Outline, Rect }

// Clockwise.
pub table Rotation | degrees: Int | is_sideways: Bool {
  upright          | 0            | false
  quarter          | 90           | true
  half             | 180          | false
  three_quarters   | 270          | true
}

table turned(rotation: Rotation, is_clockwise: Bool) -> Rotation {
  :upright        | true  => :quarter
  :quarter        | true  => :half
  :half           | true  => :three_quarters
  :three_quarters | true  => :upright
  :upright        | false => :three_quarters
  :quarter        | false => :upright
  :half           | false => :quarter
  :three_quarters | false => :half
}

pub data View {
  region: Rect,  // in the original's pixels
  rotation: Rotation = :upright,
  is_mirrored: Bool = false,  // from left to right, after the rotation
}

pub fn View.width(self) -> Length {
  if @rotation.is_sideways { @region.height() } else { @region.width() }
}

pub fn View.height(self) -> Length {
  if @rotation.is_sideways { @region.width() } else { @region.height() }
}

// The whole picture, in the pixels that are shown.
pub fn View.bounds(self) -> Rect { Rect(0, 0, @width(), @height()) }

// The original's pixel that is shown at (x, y). This is what a View means.
pub spec fn View.source(self, x: Int, y: Int) -> (Int, Int) {
  column = if @is_mirrored { @width() - 1 - x } else { x }
  match @rotation {
    :upright => (@region.left + column, @region.top + y)
    :quarter => (@region.left + y, @region.bottom - 1 - column)
    :half => (@region.right - 1 - column, @region.bottom - 1 - y)
    :three_quarters => (@region.right - 1 - y, @region.top + column)
  }
}

// Turns the picture a quarter clockwise.
pub fn View.turned(self) -> View {
  claim result.width() == @height() and result.height() == @width()
  claim every x: Int, y: Int { result.source(x, y) == @source(y, @height() - 1 - x) }

  // Behind a mirror, a clockwise turn goes the other way.
  View { ..self, rotation: turned(@rotation, not @is_mirrored) }
}

// Makes this many quarter turns, which are counterclockwise if it's negative.
pub fn View.turned_by(self, turns: Int) -> View {
  claim result.region == @region and result.is_mirrored == @is_mirrored
  claim (result.degrees_shown() - @degrees_shown() - 90 * turns) % 360 == 0

  match turns.floor_mod(4) {
    0 => self
    1 => @turned()
    2 => @turned().turned()
    else => @turned().turned().turned()
  }
}

// How far clockwise the picture is turned, if any mirroring is taken to come first.
pub spec fn View.degrees_shown(self) -> Int {
  if @is_mirrored { -@rotation.degrees } else { @rotation.degrees }
}

// Swaps left and right.
pub fn View.mirrored(self) -> View {
  claim result.bounds() == @bounds()
  claim every x: Int, y: Int { result.source(x, y) == @source(@width() - 1 - x, y) }

  View { ..self, is_mirrored: not @is_mirrored }
}

// Swaps top and bottom.
pub fn View.flipped(self) -> View {
  claim result.bounds() == @bounds()
  claim every x: Int, y: Int { result.source(x, y) == @source(x, @height() - 1 - y) }

  @turned().turned().mirrored()
}

// Keeps only `part`, which is given in the pixels that are shown.
pub fn View.cropped(self, part: Rect) -> View {
  require @bounds().contains(part)
  claim result.width() == part.width() and result.height() == part.height()
  claim every x: Int, y: Int { result.source(x, y) == @source(part.left + x, part.top + y) }

  View { ..self, region: @to_original(part) }
}

// Carries a box that was drawn on this view back to the original.
pub fn View.to_original(self, shown: Rect) -> Rect {
  require @bounds().contains(shown)
  claim every x: Int, y: Int {
    shown.has_pixel(x, y) == result.has_pixel(@source(x, y).0, @source(x, y).1)
  }

  start = if @is_mirrored { @width() - shown.right } else { shown.left }
  end = start + shown.width()
  Outline { left, top, right, bottom } = @region
  match @rotation {
    :upright => Rect(left + start, top + shown.top, left + end, top + shown.bottom)
    :quarter => Rect(left + shown.top, bottom - end, left + shown.bottom, bottom - start)
    :half => Rect(right - end, bottom - shown.bottom, right - start, bottom - shown.top)
    :three_quarters => Rect(right - shown.bottom, top + start, right - shown.top, top + end)
  }
}

// The same for a box that may hang over this view's edges. It's trimmed to `limit`, which is in the
// original's pixels. Returns none if the box is wholly outside the view.
pub fn View.to_original_within(self, shown: Outline, limit: Rect) -> Rect? {
  proved require limit.contains(@region)
  claim (result is none) == (@bounds().intersection(shown) is none)
  claim if result is some(box) {
    every x: Int, y: Int {
      (column, row) = @source(x, y)
      box.has_pixel(column, row) == (shown.has_pixel(x, y) and limit.has_pixel(column, row))
    }
  }

  if @bounds().intersection(shown) is none { return none }
  wider = View { ..self, region: limit }
  inset = wider.to_shown(@region)

  // The box reaches into the view, and is no larger than a picture may be, so its edges still fit.
  wider.to_original(try wider.bounds().intersection(shown.moved(inset.left, inset.top)))
}

// Carries a box on the original to where this view shows it.
pub fn View.to_shown(self, box: Rect) -> Rect {
  require @region.contains(box)
  claim every x: Int, y: Int {
    result.has_pixel(x, y) == box.has_pixel(@source(x, y).0, @source(x, y).1)
  }

  // The box's distance from the edges of the region that end up at the left and at the top.
  (before, above) = match @rotation {
    :upright => (box.left - @region.left, box.top - @region.top)
    :quarter => (@region.bottom - box.bottom, box.left - @region.left)
    :half => (@region.right - box.right, @region.bottom - box.bottom)
    :three_quarters => (box.top - @region.top, @region.right - box.right)
  }

  turned_box = View { ..self, region: box }
  left = if @is_mirrored { @width() - before - turned_box.width() } else { before }
  Rect(left, above, left + turned_box.width(), above + turned_box.height())
}
