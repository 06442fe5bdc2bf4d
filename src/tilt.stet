// The part of a rotation that a frame can't make, and how a box is carried back through it.
import ./catalog { Degrees }
import ./geometry { Position, Rect }

// In units of the 16th decimal place of a degree. Angles are added up in these, as they're written,
// since a sum of floats that should be exactly halfway may fall on either side.
pub type ExactAngle = i128
type Written = Decimal(16)
pub const quarter_turn: ExactAngle = 900_000_000_000_000_000

fn exact(angle: Degrees) -> ExactAngle {
  written = Written.from_float(angle, :half_even) else panic("a whole turn fits in 16 places")
  written.units
}

// Exactly halfway goes toward zero.
pub fn nearest_turns(angle: ExactAngle) -> Int {
  spec miss = (angle - result * quarter_turn).abs()
  claim 2 * miss <= quarter_turn
  claim if 2 * miss == quarter_turn { (result * quarter_turn).abs() < angle.abs() }

  count = Int((angle.abs() + quarter_turn / 2 - 1) / quarter_turn)
  if angle < 0 { -count } else { count }
}

// What's left of a rotation after its nearest quarter turns, clockwise. Neither field can be worked
// out from the other: a float can't be added up exactly, and a tilt of 1e-20 degrees is still one.
pub type Slant { degrees: SlantDegrees, pub readonly exact: ExactAngle }
type SlantDegrees = F64 where -45.0 <= it <= 45.0

pub fn Slant.is_level(self) -> Bool { @degrees == 0.0 }
pub fn Slant.reversed(self) -> Slant { Slant { degrees: -@degrees, exact: -@exact } }

// Splits an angle into its nearest number of clockwise quarter turns, from 0 to 3, and the rest.
pub fn split(angle: Degrees) -> (Int, Slant) {
  whole = exact(angle)
  turns = nearest_turns(whole)
  rest = Slant { degrees: angle - F64(turns * 90), exact: whole - turns * quarter_turn }
  (turns.floor_mod(4), rest)
}

// Sines are whole numbers of this scale, so that nothing else is rounded before the pixel is.
const one = 1 << 60
const pixel = 2 * one  // A picture's middle may be at half a pixel.
type Sine = Int where -one <= it <= one

fn sine_of(degrees: F64) -> Sine {
  // A float would fall just short of a half, and so add a pixel to a corner that lands on an edge.
  sine = if degrees.abs() == 30.0 { degrees / 60.0 } else { degrees.to_radians().sin() }
  (sine * F64(one)).to_int(-one, one) else panic("a sine is from -1 to 1")
}

// Turns `picture` about its middle, and keeps its width and height.
pub type Tilt { pub readonly picture: Rect, sine: Sine, cosine: Sine } where cosine > 0

pub fn Tilt.new(picture: Rect, slant: Slant) -> Tilt {
  // At 45 degrees the two have to be equal, and a float's sin and cos aren't.
  Tilt { picture, sine: sine_of(slant.degrees), cosine: sine_of(90.0 - slant.degrees.abs()) }
}

// In fractions of a pixel, of which `pixel` make one.
data Point { x: i128, y: i128 }

spec fn Point.is_inside(self, box: Rect) -> Bool {
  box.left * pixel < @x < box.right * pixel and box.top * pixel < @y < box.bottom * pixel
}

// Inside it, or on its edge.
spec fn Point.is_on(self, box: Rect) -> Bool {
  box.left * pixel <= @x <= box.right * pixel and box.top * pixel <= @y <= box.bottom * pixel
}

// Where the point at (x, y) was before the tilt.
fn Tilt.turn_back(self, x: Position, y: Position) -> Point {
  middle_x = i128(@picture.left + @picture.right)
  middle_y = i128(@picture.top + @picture.bottom)
  across = 2 * x - middle_x
  down = 2 * y - middle_y
  Point {
    x: middle_x * one + across * @cosine + down * @sine,
    y: middle_y * one + down * @cosine - across * @sine,
  }
}

fn Tilt.corners_of(self, box: Rect) -> [Point; 4] {
  [
    @turn_back(box.left, box.top),
    @turn_back(box.right, box.top),
    @turn_back(box.left, box.bottom),
    @turn_back(box.right, box.bottom),
  ]
}

proof fn stays_among_corners(tilt: Tilt, box: Rect, x: Position, y: Position) {
  require box.left <= x <= box.right, box.top <= y <= box.bottom

  spec point = tilt.turn_back(x, y)
  spec corners = tilt.corners_of(box)
  claim (any corner in corners { corner.x <= point.x })
    and (any corner in corners { corner.x >= point.x })
  claim (any corner in corners { corner.y <= point.y })
    and (any corner in corners { corner.y >= point.y })
  claim corners[0].x < corners[1].x and corners[0].y < corners[2].y
}

// Returns the smallest box around the corners once they're turned back, trimmed to the picture.
pub fn Tilt.carry_back(self, box: Rect) -> Rect? {
  // A pixel is in it just if the corners reach as far as that pixel in all four directions.
  spec corners = @corners_of(box)
  claim every x: Int, y: Int {
    (result is some(carried) and carried.has_pixel(x, y))
      == (@picture.has_pixel(x, y)
        and (any corner in corners { corner.x < (x + 1) * pixel })
        and (any corner in corners { corner.x > x * pixel })
        and (any corner in corners { corner.y < (y + 1) * pixel })
        and (any corner in corners { corner.y > y * pixel }))
  }

  // So nothing that the box marked is left out, unless the picture never had it.
  claim every x: Position, y: Position {
    if box.left <= x <= box.right and box.top <= y <= box.bottom {
      point = @turn_back(x, y)
      if point.is_inside(@picture) { result is some(carried) and point.is_on(carried) }
    }
  } by {
    stays_among_corners(self, box, x, y)
  }

  [a, b, c, d] = @corners_of(box)
  left = max(min(min(a.x, b.x), min(c.x, d.x)).floor_div(pixel), @picture.left)
  top = max(min(min(a.y, b.y), min(c.y, d.y)).floor_div(pixel), @picture.top)
  right = min(round_up(max(max(a.x, b.x), max(c.x, d.x))), @picture.right)
  bottom = min(round_up(max(max(a.y, b.y), max(c.y, d.y))), @picture.bottom)
  if left >= right or top >= bottom { return none }
  Rect(Int(left), Int(top), Int(right), Int(bottom))
}

// A box that's inside another is still inside it once both are carried back.
pub proof fn keeps_inside(tilt: Tilt, inner: Rect, outer: Rect) {
  require outer.contains(inner)
  claim if tilt.carry_back(inner) is some(part) {
    tilt.carry_back(outer) is some(whole) and whole.contains(part)
  }

  stays_among_corners(tilt, outer, inner.left, inner.top)
  stays_among_corners(tilt, outer, inner.right, inner.top)
  stays_among_corners(tilt, outer, inner.left, inner.bottom)
  stays_among_corners(tilt, outer, inner.right, inner.bottom)
}

fn round_up(fractions: i128) -> i128 { (fractions + pixel - 1).floor_div(pixel) }
