// A version's picture as the library draws it, tilts and all. Boxes and crops are given on this.
import ./catalog { Degrees }
import ./geometry { Rect }
import ./tilt { Tilt }
import ./view { View }

// A tilt keeps the picture's middle and size, so it can be told in the original's pixels, as a turn
// of the view's region. The view then goes on as if there had been none.
pub data Canvas { view: View, tilts: Frozen<Tilts>? = none }

// Versions share their earlier tilts, so a long history takes little memory.
pub type Tilts { last: Tilt, earlier: Frozen<Tilts>?, shown_before: Rect? }
  claim @shown_before == carried_through(@earlier, @last.picture)

pub fn Canvas.is_tilted(self) -> Bool { @tilts is not none }

pub fn Canvas.rotate(edit self, angle: Degrees) {
  (turns, slant) = tilt.split(angle)
  for _ in 0..turns { @view = @view.turned() }
  if slant == 0.0 { return }

  // Behind a mirror, a clockwise tilt goes the other way.
  last = Tilt(@view.region, if @view.is_mirrored { -slant } else { slant })
  @tilts =
    Frozen.of(Tilts { last, earlier: @tilts, shown_before: carry_back(@tilts, @view.region) })
}

// What's left of a box once it's carried back through each tilt, from the last to the first.
spec fn carried_through(tilts: Frozen<Tilts>?, box: Rect) -> Rect? {
  history = tilts else return box
  carried_through(history.earlier, try history.last.carry_back(box))
}

proof fn all_keep_inside(tilts: Frozen<Tilts>?, inner: Rect, outer: Rect) {
  require outer.contains(inner)
  claim if carried_through(tilts, inner) is some(part) {
    carried_through(tilts, outer) is some(whole) and whole.contains(part)
  }

  if tilts is some(history) {
    tilt.keeps_inside(history.last, inner, outer)
    if history.last.carry_back(inner) is some(part)
        and history.last.carry_back(outer) is some(whole) {
      all_keep_inside(history.earlier, part, whole)
    }
  }
}

fn carry_back(tilts: Frozen<Tilts>?, box: Rect) -> Rect? {
  claim result == carried_through(tilts, box)

  var rest = tilts, carried = box
  while rest is some(history) {
    invariant carried_through(rest, carried) == carried_through(tilts, box)

    carried = try history.last.carry_back(carried)

    // A box grows at each tilt, and soon fills the picture. Without this shortcut, every version of
    // a long history would go through all of it.
    if carried == history.last.picture { return history.shown_before }
    rest = history.earlier
  }

  carried
}

// Carries a box that was drawn on this canvas back to the original. Returns none if it's all in a
// corner that a tilt left empty.
pub fn Canvas.to_original(self, drawn: Rect) -> Rect? {
  require @view.bounds().contains(drawn)
  claim result == carried_through(@tilts, @view.to_original(drawn))

  carry_back(@tilts, @view.to_original(drawn))
}

// What a frame shows for it: the whole picture, carried back as a box is, and with no tilt.
pub fn Canvas.shown(self) -> View? {
  claim result?.region == @to_original(@view.bounds())
  claim if result is some(shown) {
    shown.rotation == @view.rotation and shown.is_mirrored == @view.is_mirrored
  }

  claim if not @is_tilted() { result == @view }

  View { ..@view, region: try carry_back(@tilts, @view.region) }
}

// Whoever is labeled on a version is wholly in what the frame shows for it, whatever its tilts.
pub proof fn shows_what_is_drawn(canvas: Canvas, drawn: Rect) {
  require canvas.view.bounds().contains(drawn)
  claim if canvas.to_original(drawn) is some(box) {
    canvas.shown() is some(view) and view.region.contains(box)
  }

  all_keep_inside(canvas.tilts, canvas.view.to_original(drawn), canvas.view.region)
}
