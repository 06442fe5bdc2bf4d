// Who is visible in a view, and in what order a caption names them.
import unicode
import ./catalog { Area }
import ./geometry { Rect }
import ./resident { Resident }
import ./view { View }

// A box as the catalog gives it, on a version or on the original.
pub data Drawing { version: Text, area: Area }

pub type Label {
  pub readonly name: Text,
  name_key: Text,          // the same however the name was typed
  pub readonly box: Rect,  // in the original's pixels
  pub readonly drawing: Drawing,
  pub readonly entry: Size? = none,  // in the resident's file, once it has been matched there
}
  claim @name_key == unicode.name_key(@name)

pub fn Label.new(name: Str, box: Rect, take drawing: Drawing) -> Label {
  Label { name, name_key: unicode.name_key(name), box, drawing }
}

// Whether `entry` is the one that has this label, and is none if no entry does.
pub spec fn Label.is_matched_in(self, resident: Resident) -> Bool {
  (if @entry is some(at) { at < resident.entries.size })
    and every at, entry in resident.entries { (@entry == at) == entry.has_label(@name) }
}

pub fn Label.matched_in(self, resident: Resident) -> Label {
  claim result.name == @name and result.box == @box and result.drawing == @drawing
  claim result.is_matched_in(resident)

  Label { ..self, entry: resident.entry_for(@name) }
}

// Someone is visible if at least half of their box is. Boxes are drawn by hand, with room to spare,
// so a thin remnant of one usually belongs to someone who was cropped out on purpose.
pub fn Label.is_visible_in(self, region: Rect) -> Bool {
  claim if region.contains(@box) { result }
  claim if not region.overlaps(@box) { not result }
  claim if region.intersection(@box) is some(part) {
    result == (2 * pixel_count(part) >= pixel_count(@box))
  }

  region.intersection(@box) is some(part) and 2 * part.area() >= @box.area()
}

spec fn pixel_count(box: Rect) -> Int { (box.right - box.left) * (box.bottom - box.top) }

// Someone may be labeled twice, such as on the original and again on a version. Two relatives may
// also share a name, but then their boxes are apart.
pub fn Label.is_same_person(self, other: Label) -> Bool {
  // Different names are different people, even where their boxes overlap, unless one entry has
  // both.
  spec has_same_name = unicode.name_key(@name) == unicode.name_key(other.name)
  spec has_same_entry = @entry is some(entry) and other.entry == entry
  claim result
    == ((has_same_name or has_same_entry)
      and @box.overlaps(other.box)
      and not @drawing.is_apart_from(other.drawing))

  (@name_key == other.name_key or (@entry is not none and @entry == other.entry))
    and @box.overlaps(other.box)
    and not @drawing.is_apart_from(other.drawing)
}

// Boxes grow as they're carried back through a tilt, so two that overlap on the original may have
// been drawn apart.
fn Drawing.is_apart_from(self, other: Drawing) -> Bool {
  claim result
    == (@version == other.version
      and every x: Int, y: Int { not (@area.has_pixel(x, y) and other.area.has_pixel(x, y)) })

  not @area.overlaps(other.area) and @version == other.version
}

pub data Sighting {
  label: Label,
  shown: Rect,  // what's left of the box, in the pixels that are shown
}

fn Label.sighting_in(self, view: View) -> Sighting? {
  claim (result is not none) == @is_visible_in(view.region)
  claim if result is some(sighting) { sighting.label == self and sighting.is_true_of(view) }

  if not @is_visible_in(view.region) { return none }
  Sighting { label: self, shown: view.to_shown(try view.region.intersection(@box)) }
}

// Whether `shown` is just those pixels of the picture that come from the label's box.
pub spec fn Sighting.is_true_of(self, view: View) -> Bool {
  every x: Int, y: Int {
    @shown.has_pixel(x, y)
      == (view.bounds().has_pixel(x, y)
        and @label.box.has_pixel(view.source(x, y).0, view.source(x, y).1))
  }
}

// By the middles of the boxes: from left to right, and then from top to bottom.
fn Sighting.viewing_order(self) -> (Int, Int) {
  (@shown.left + @shown.right, @shown.top + @shown.bottom)
}

spec fn names_the_visible(people: [Sighting], view: View, labels: [Label]) -> Bool {
  names_only_the_visible = every person in people {
    labels.has(person.label) and person.label.is_visible_in(view.region) and person.is_true_of(view)
  }

  names_all_the_visible = every label in labels {
    if label.is_visible_in(view.region) {
      any person in people { person.label.is_same_person(label) }
    }
  }

  names_each_once = every later in 0..people.size {
    every earlier in 0..later {
      not people[earlier].label.is_same_person(people[later].label)
    }
  }

  names_only_the_visible and names_all_the_visible and names_each_once
}

// Whether a caption for this view may name these people, in this order.
pub spec fn is_right_caption(people: [Sighting], view: View, labels: [Label]) -> Bool {
  reads_left_to_right = every at in 1..people.size {
    people[at - 1].shown.left + people[at - 1].shown.right
      <= people[at].shown.left + people[at].shown.right
  }

  ties_read_downward = every at in 1..people.size {
    before = people[at - 1].shown
    after = people[at].shown
    if before.left + before.right == after.left + after.right {
      before.top + before.bottom <= after.top + after.bottom
    }
  }

  names_the_visible(people, view, labels) and reads_left_to_right and ties_read_downward
}

pub fn people_in(view: View, labels: [Label]) -> List<Sighting> {
  claim is_right_caption(result, view, labels)

  var people = List<Sighting>()
  for at, label in labels {
    // Apart from its order, the caption is right for the labels so far.
    invariant names_the_visible(people, view, labels[..at])

    sighting = label.sighting_in(view) else continue
    if not people.any(person => person.label.is_same_person(label)) { people.push(sighting) }
  }

  people.sort_by(person => person.viewing_order())
  people
}
