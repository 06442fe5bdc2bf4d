// The frame's picture shape, and the two ways to give a picture that shape: trimming and borders.
import ./geometry { Length }

// Only the proportions matter, so 16:10 and 1280x800 are the same shape.
pub data Shape { width: Length, height: Length }

// Reads a text such as "16:10" or "1280x800".
pub fn Shape.parse(text: Str) -> Shape? {
  (width, height) = text.cut(if text.has(':') { ':' } else { 'x' })
  Shape { width: try parse_length(width), height: try parse_length(try height) }
}

fn parse_length(digits: Str) -> Length? { Length.of(try digits.parse_digits(10)) }

pub fn Shape.sideways(self) -> Shape { Shape { width: @height, height: @width } }

// Whether neither side is a whole pixel too long for the other. Exact proportions would be too much
// to ask: for a frame of 1366x768, they would only allow widths that are multiples of 683.
pub spec fn Shape.matches(self, width: Int, height: Int) -> Bool {
  (width - 1) * @height < height * @width and (height - 1) * @width < width * @height
}

// Returns the largest width and height of this shape that fit in the given ones.
pub fn Shape.largest_within(self, width: Length, height: Length) -> (Length, Length) {
  claim @matches(result.0, result.1) and result.0 <= width and result.1 <= height
  claim every w: Int, h: Int {
    if w <= width and h <= height and @matches(w, h) { w <= result.0 and h <= result.1 }
  }

  (min(width, (height * @width).ceil_div(@height)), min(height, (width * @height).ceil_div(@width)))
}

// In pixels of the picture.
pub data Borders { left: Int = 0, top: Int = 0, right: Int = 0, bottom: Int = 0 }

pub spec fn Borders.are_empty(self) -> Bool { self == Borders {} }

// Whether they're on just one pair of opposite sides, and any odd pixel is right or below.
pub spec fn Borders.are_even(self) -> Bool {
  0 <= @left <= @right <= @left + 1
    and 0 <= @top <= @bottom <= @top + 1
    and (@right == 0 or @bottom == 0)
}

// Returns the borders that bring a picture to this shape, with the picture in the middle.
pub fn Shape.borders_around(self, width: Length, height: Length) -> Borders {
  claim @matches(result.left + width + result.right, result.top + height + result.bottom)
  claim result.are_empty() == @matches(width, height)
  claim result.are_even()

  if @largest_within(width, height) == (width, height) { return Borders {} }
  extra_width = max((height * @width).ceil_div(@height) - width, 0)
  extra_height = max((width * @height).ceil_div(@width) - height, 0)
  Borders {
    left: extra_width / 2,
    top: extra_height / 2,
    right: extra_width.ceil_div(2),
    bottom: extra_height.ceil_div(2),
  }
}
