// A version's picture as the library draws it, tilts and all. Boxes and crops are given on this.
import ./catalog { Degrees }
import ./geometry { Outline, Rect }
import ./tilt { ExactAngle, Tilt }
import ./view { View }

// A tilt keeps the picture's middle and size, so it can be told in the original's pixels, as a turn
// of the view's region. The view then goes on as if there had been none.
pub type Canvas {
  pub readonly original: Rect,
  pub readonly view: View,
  tilts: Frozen<Tilts>? = none,
}
  // Crops only narrow the view, and each tilt starts again from it.
  claim @box_limit().contains(@view.region)

// Versions share their earlier tilts, so a long history takes little memory.
type Tilts {
  last: Tilt,
  earlier: Frozen<Tilts>?,

  // The whole picture that the last tilt turned, carried back through the earlier ones.
  picture_on_original: Rect?,
  sum: ExactAngle,  // of the last and all the earlier ones, clockwise on the original
}
  claim @picture_on_original == carried_through(@earlier, @last.picture)

pub fn Canvas.new(original: Rect) -> Canvas { Canvas { original, view: View { region: original } } }

// What a name box is trimmed to: the picture just after the last tilt, or else the original.
fn Canvas.box_limit(self) -> Rect { @tilts?.last.picture else @original }

pub fn Canvas.is_tilted(self) -> Bool { @tilts is not none }

// Clockwise on the original.
fn Canvas.sum_of_tilts(self) -> ExactAngle { @tilts?.sum else 0 }

// The sum of the tilts, clockwise as the picture is now. A mirroring reverses those before it.
fn Canvas.total_tilt(self) -> ExactAngle {
  if @view.is_mirrored { -@sum_of_tilts() } else { @sum_of_tilts() }
}

pub fn Canvas.mirror(edit self) { @view = @view.mirrored() }
pub fn Canvas.flip(edit self) { @view = @view.flipped() }

// `part` is in the pixels of the picture as it is now.
pub fn Canvas.crop(edit self, part: Rect) {
  require @view.bounds().contains(part)

  @view = @view.cropped(part)
}

pub fn Canvas.rotate(edit self, angle: Degrees) {
  (turns, slant) = tilt.split(angle)
  @view = @view.turned_by(turns)
  if slant.is_level() { return }

  // Behind a mirror, a clockwise tilt goes the other way.
  on_original = if @view.is_mirrored { slant.reversed() } else { slant }
  @tilts = Frozen.of(Tilts {
    last: Tilt(@view.region, on_original),
    earlier: @tilts,
    picture_on_original: carry_back(@tilts, @view.region),
    sum: @sum_of_tilts() + on_original.exact,
  })
}

// What's left of a box once it's carried back through each tilt, from the last to the first.
spec fn carried_through(tilts: Frozen<Tilts>?, box: Rect) -> Rect? {
  history = tilts else return box
  carried_through(history.earlier, try history.last.carry_back(box))
}

proof fn all_keep_inside(tilts: Frozen<Tilts>?, inner: Rect, outer: Rect) {
  require outer.contains(inner)
  claim if carried_through(tilts, inner) is some(part) {
    carried_through(tilts, outer) is some(whole) and whole.contains(part)
  }

  if tilts is some(history) {
    tilt.keeps_inside(history.last, inner, outer)
    if history.last.carry_back(inner) is some(part)
        and history.last.carry_back(outer) is some(whole) {
      all_keep_inside(history.earlier, part, whole)
    }
  }
}

fn carry_back(tilts: Frozen<Tilts>?, box: Rect) -> Rect? {
  claim result == carried_through(tilts, box)

  var rest = tilts, carried = box
  while rest is some(history) {
    invariant carried_through(rest, carried) == carried_through(tilts, box)

    carried = try history.last.carry_back(carried)

    // A box grows at each tilt, and soon fills the picture. Without this shortcut, every version of
    // a long history would go through all of it.
    if carried == history.last.picture { return history.picture_on_original }
    rest = history.earlier
  }

  carried
}

// Carries a name box that was drawn on this canvas back to the original. Returns none if it's
// wholly outside the canvas, or is all in a corner that a tilt left empty.
pub fn Canvas.to_original(self, drawn: Outline) -> Rect? {
  claim result == match @view.to_original_within(drawn, @box_limit()) {
    some(box) => carried_through(@tilts, box)
    none => none
  }

  // With no tilt, it keeps every pixel of the original that it marks, whatever was cropped off.
  claim if not @is_tilted() and @view.bounds().intersection(drawn) is not none {
    result is some(box) and every x: Int, y: Int {
      (column, row) = @view.source(x, y)
      box.has_pixel(column, row) == (drawn.has_pixel(x, y) and @original.has_pixel(column, row))
    }
  }

  carry_back(@tilts, try @view.to_original_within(drawn, @box_limit()))
}

// What a frame shows for it: the whole picture, carried back as a box is, and with the nearest
// quarter turns in place of its tilts.
pub fn Canvas.shown(self) -> View? {
  claim result?.region == carried_through(@tilts, @view.region)
  claim if result is some(shown) {
    further = shown.degrees_shown() - @view.degrees_shown()
    shown.is_mirrored == @view.is_mirrored
      and (further - 90 * tilt.nearest_turns(@total_tilt())) % 360 == 0
  }

  claim if not @is_tilted() { result == @view }

  whole = View { ..@view, region: try carry_back(@tilts, @view.region) }
  whole.turned_by(tilt.nearest_turns(@total_tilt()))
}

// A box that doesn't overhang a version is wholly in what the frame shows for it, whatever its
// tilts.
pub proof fn shows_what_is_drawn(canvas: Canvas, drawn: Outline) {
  require canvas.view.bounds().contains(drawn)
  claim if canvas.to_original(drawn) is some(box) and canvas.shown() returns shown {
    shown is some(view) and view.region.contains(box)
  }

  if canvas.view.to_original_within(drawn, canvas.box_limit()) is some(box) {
    all_keep_inside(canvas.tilts, box, canvas.view.region)
  }
}
