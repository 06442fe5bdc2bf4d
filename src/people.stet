// Who is in a picture, in viewing order, and who was cropped out of it.
import ./geometry { Rect }
import ./label { Label }
import ./resident { Resident }
import ./view { View }

// Everyone who is labeled in a photo, with one label for each.
pub data People {
  visible: List<Sighting>,   // in viewing order
  cropped_out: List<Label>,  // in the catalog's order
}

pub data Sighting {
  label: Label,
  shown: Rect,  // what's left of the box, in the pixels that are shown
}

fn Sighting.of(label: Label, view: View) -> Sighting? {
  claim (result is not none) == label.is_visible_in(view.region)
  claim if result is some(sighting) { sighting.label == label and sighting.is_true_of(view) }

  if not label.is_visible_in(view.region) { return none }
  Sighting { label, shown: view.to_shown(try view.region.intersection(label.box)) }
}

// Whether `shown` is just those pixels of the picture that come from the label's box.
spec fn Sighting.is_true_of(self, view: View) -> Bool {
  every x: Int, y: Int {
    @shown.has_pixel(x, y)
      == (view.bounds().has_pixel(x, y)
        and @label.box.has_pixel(view.source(x, y).0, view.source(x, y).1))
  }
}

// By the middles of the boxes: from left to right, and then from top to bottom.
fn Sighting.viewing_order(self) -> (Int, Int) {
  (@shown.left + @shown.right, @shown.top + @shown.bottom)
}

spec fn names_the_visible(visible: [Sighting], view: View, labels: [Label]) -> Bool {
  names_only_the_visible = every person in visible {
    labels.has(person.label) and person.label.is_visible_in(view.region) and person.is_true_of(view)
  }

  names_all_the_visible = every label in labels {
    if label.is_visible_in(view.region) {
      any person in visible { person.label.is_same_person(label) }
    }
  }

  names_each_once = every later in 0..visible.size {
    every earlier in 0..later {
      not visible[earlier].label.is_same_person(visible[later].label)
    }
  }

  names_only_the_visible and names_all_the_visible and names_each_once
}

// Whether a caption for this view may name these people, in this order.
pub spec fn is_right_caption(visible: [Sighting], view: View, labels: [Label]) -> Bool {
  reads_left_to_right = every at in 1..visible.size {
    visible[at - 1].shown.left + visible[at - 1].shown.right
      <= visible[at].shown.left + visible[at].shown.right
  }

  ties_read_downward = every at in 1..visible.size {
    before = visible[at - 1].shown
    after = visible[at].shown
    if before.left + before.right == after.left + after.right {
      before.top + before.bottom <= after.top + after.bottom
    }
  }

  names_the_visible(visible, view, labels) and reads_left_to_right and ties_read_downward
}

fn visible_in(view: View, labels: [Label]) -> List<Sighting> {
  claim is_right_caption(result, view, labels)

  var visible = List<Sighting>()
  for at, label in labels {
    // Apart from its order, the list is right for the labels so far.
    invariant names_the_visible(visible, view, labels[..at])

    sighting = Sighting.of(label, view) else continue
    if not visible.any(person => person.label.is_same_person(label)) { visible.push(sighting) }
  }

  visible.sort_by(person => person.viewing_order())
  visible
}

// Whether each label is somebody's, visible or cropped out, and nobody is made up.
pub spec fn People.accounts_for(self, labels: [Label]) -> Bool {
  (every label in labels {
    (any person in @visible { person.label.is_same_person(label) })
      or any other in @cropped_out { other.is_same_person(label) }
  })
    and (every person in @visible { labels.has(person.label) })
    and every label in @cropped_out { labels.has(label) }
}

pub spec fn People.are_matched_in(self, resident: Resident) -> Bool {
  (every person in @visible { person.label.is_matched_in(resident) })
    and every label in @cropped_out { label.is_matched_in(resident) }
}

pub fn People.of(view: View, labels: [Label]) -> People {
  claim is_right_caption(result.visible, view, labels)
  claim result.accounts_for(labels)

  // Nobody is both.
  claim every label in result.cropped_out {
    every person in result.visible { not person.label.is_same_person(label) }
  }

  visible = visible_in(view, labels)
  var cropped_out = List<Label>()
  for label in labels {
    is_named = visible.any(person => person.label.is_same_person(label))
    if not is_named and not cropped_out.any(other => other.is_same_person(label)) {
      cropped_out.push(label)
    }
  }

  People { visible, cropped_out }
}
