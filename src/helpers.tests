import ./catalog { Area }
import ./geometry { Rect }
import ./label { Drawing, Label }

// A label that was drawn on the original.
pub fn labeled(name: Str, box: Rect) -> Label {
  area = Area { left: box.left, top: box.top, width: box.width(), height: box.height() }
  Label(name, box, Drawing { version: "original", area })
}
