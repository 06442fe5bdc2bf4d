// Works out what each version of a photo shows, and which one the frame gets.
import ./caption { Label }
import ./catalog { Degrees, Invalid }
import ./geometry { Rect }
import ./report { Omission }
import ./view { View }

// The original counts as a version, and has the photo's id.
type Version {
  parent: Text?,
  view: View?,              // none if it or a version that it's based on is tilted
  adjustments: List<Text>,  // its own, without its parent's
}

pub type Photo {
  pub readonly id: Text,
  pub readonly file: Text,
  pub readonly detail_names: List<Text>,

  // From every version, since a box that's drawn on one marks the same person on all of them.
  pub readonly labels: List<Label> = [],
  pub readonly ignored_labels: List<Omission> = [],
  versions: Map<Text, Version> = Map(),
  preferred: Text,
}

// Returns how many clockwise quarter turns make this angle, or none if it leaves the picture
// tilted.
fn quarter_turns(angle: Degrees) -> Int? {
  for turns in -4..=4 {
    if F64(turns * 90) == angle { return turns.floor_mod(4) }
  }

  none
}

// Returns none if an edit tilts the picture, which a frame can't do.
fn apply_edits(start: View, version: catalog.Version) -> View? {
  var view = start
  for step in version.edits {
    match step {
      :rotate(angle) => for _ in 0..(try quarter_turns(angle)) { view = view.turned() }
      :mirror => view = view.mirrored()
      :flip => view = view.flipped()
      :adjust(_) => {}
      :crop(area) => view = view.cropped(crop_within(view, area, version.id))
    }
  }

  view
}

// Unlike a name box, a crop that overhangs isn't trimmed. The boxes that were drawn on its result
// would be misplaced.
fn crop_within(view: View, area: catalog.Area, version_id: Str) -> Rect {
  if area.within(view.bounds()) is some(part) and part.area() == area.width * area.height {
    return part
  }

  fail Invalid {
    message: "{version_id}: a crop reaches outside the picture, which is {view.width()}x{view.height()} at that step",
  }
}

fn Photo.add_version(edit self, id: Str, take version: Version, labels: [catalog.Label]) {
  if @versions.has(id) { fail Invalid { message: "the id {id} is used twice" } }
  for label in labels {
    view = version.view else {
      @ignored_labels.push(:box_not_carried(label.name, id))
      continue
    }

    match label.box.within(view.bounds()) {
      some(shown) => @labels.push(Label { name: label.name, box: view.to_original(shown) })
      none => @ignored_labels.push(:box_outside_picture(label.name, id))
    }
  }

  @versions[id] = version
}

pub fn Photo.new(entry: catalog.Photo) -> Photo {
  preferred = entry.preferred else entry.versions.last()?.id else entry.id
  detail_names = entry.details.map((name, _) => Text(name))
  var photo = Photo { id: entry.id, file: entry.file, detail_names, preferred }
  original = View { region: Rect(0, 0, entry.width, entry.height) }
  photo.add_version(
    entry.id,
    Version { parent: none, view: original, adjustments: [] },
    entry.labels,
  )

  for version in entry.versions {
    parent_id = version.based_on else entry.id
    parent = photo.versions.get(parent_id) else fail Invalid {
      message: "{version.id}: it's based on {parent_id}, which isn't an earlier version of {entry.id}",
    }

    view = if parent.view is some(start) { apply_edits(start, version) } else { none }
    adjustments =
      version.edits.filter_map(step => if step is :adjust(name) { Text(name) } else { none })
    photo.add_version(version.id, Version { parent: parent_id, view, adjustments }, version.labels)
  }

  if not photo.versions.has(preferred) {
    fail Invalid { message: "{entry.id}: it prefers {preferred}, which isn't one of its versions" }
  }

  photo
}

// The photo's own id, and those of its versions.
pub fn Photo.ids(self) -> List<Text> {
  claim every id: Text { result.has(id) == @has_id(id) }

  @versions.keys()
}

pub spec fn Photo.has_id(self, id: Str) -> Bool { @versions.has(id) }

pub data Choice { version: Text, view: View, omissions: List<Omission> }

// Returns the version with this id and those that it's based on, back to the original.
fn Photo.ancestry(self, id: Str) -> List<Text> {
  var ids: List<Text> = [id]
  while @versions[ids[ids.size - 1]].parent is some(parent) { ids.push(parent) }
  ids
}

// Chooses the version for an album's item. An item that names a version asks for that one, and an
// item that names the photo asks for its preferred version. A tilted version gives way to the
// nearest one that it's based on and that the frame can show.
pub fn Photo.choose(self, item: Str) -> Choice {
  wanted = if item == @id { @preferred[..] } else { item }
  ancestry = @ancestry(wanted)
  var omissions = List<Omission>()
  for at, id in ancestry {
    view = @versions[id].view else continue
    if id != wanted { omissions.push(:tilted_version(wanted, id)) }
    for ancestor in reverse ancestry[at..] {
      for name in @versions[ancestor].adjustments { omissions.push(:adjustment(name)) }
    }

    return Choice { version: id, view, omissions }
  }

  panic("an original is never tilted")
}
