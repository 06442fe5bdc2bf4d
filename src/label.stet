// A name and its box: when that counts as visible, and when two labels mark one person.
import unicode
import ./geometry { Outline, Rect }
import ./resident { Resident }

// A box as the catalog gives it, on a version or on the original.
pub data Drawing { version: Text, outline: Outline }

pub type Label {
  pub readonly name: Text,
  name_key: Text,          // the same however the name was typed
  pub readonly box: Rect,  // in the original's pixels
  pub readonly drawing: Drawing,
  pub readonly entry: Size? = none,  // in the resident's file, once it has been matched there
}
  claim @name_key == unicode.name_key(@name)

pub fn Label.new(name: Str, box: Rect, take drawing: Drawing) -> Label {
  Label { name, name_key: unicode.name_key(name), box, drawing }
}

// Whether `entry` is the one that has this label, and is none if no entry does.
pub spec fn Label.is_matched_in(self, resident: Resident) -> Bool {
  (if @entry is some(at) { at < resident.entries.size })
    and every at, entry in resident.entries { (@entry == at) == entry.has_label(@name) }
}

pub fn Label.matched_in(self, resident: Resident) -> Label {
  claim result.name == @name and result.box == @box and result.drawing == @drawing
  claim result.is_matched_in(resident)

  Label { ..self, entry: resident.entry_for(@name) }
}

// Someone is visible if at least half of their box is. Boxes are drawn by hand, with room to spare,
// so a thin remnant of one usually belongs to someone who was cropped out on purpose.
pub fn Label.is_visible_in(self, region: Rect) -> Bool {
  claim if region.contains(@box) { result }
  claim if not region.overlaps(@box) { not result }
  claim if region.intersection(@box) is some(part) {
    result == (2 * pixel_count(part) >= pixel_count(@box))
  }

  region.intersection(@box) is some(part) and 2 * part.area() >= @box.area()
}

spec fn pixel_count(box: Rect) -> Int { (box.right - box.left) * (box.bottom - box.top) }

// Someone may be labeled twice, such as on the original and again on a version. Two relatives may
// also share a name, but then their boxes are apart.
pub fn Label.is_same_person(self, other: Label) -> Bool {
  // Different names are different people, even where their boxes overlap, unless one entry has
  // both.
  spec has_same_name = unicode.name_key(@name) == unicode.name_key(other.name)
  spec has_same_entry = @entry is some(entry) and other.entry == entry
  claim result
    == ((has_same_name or has_same_entry)
      and @box.overlaps(other.box)
      and not @drawing.is_apart_from(other.drawing))

  (@name_key == other.name_key or (@entry is not none and @entry == other.entry))
    and @box.overlaps(other.box)
    and not @drawing.is_apart_from(other.drawing)
}

// Boxes grow as they're carried back through a tilt, so two that overlap on the original may have
// been drawn apart.
fn Drawing.is_apart_from(self, other: Drawing) -> Bool {
  claim result
    == (@version == other.version and every x: Int, y: Int {
      not (@outline.has_pixel(x, y) and other.outline.has_pixel(x, y))
    })

  not @outline.overlaps(other.outline) and @version == other.version
}
