// Works out what each version of a photo shows, and which one the frame gets.
import ./canvas { Canvas }
import ./catalog { Invalid }
import ./geometry { Rect }
import ./label { Drawing, Label }
import ./occasion { Occasion }
import ./report { Omission }
import ./view { View }

// The original counts as a version, and has the photo's id.
type Version {
  parent: Text?,
  canvas: Canvas,
  view: View,               // what the frame shows for it
  adjustments: List<Text>,  // its own, without its parent's
}

pub type Photo {
  pub readonly id: Text,
  pub readonly file: Text,
  pub readonly bounds: Rect,  // of the original
  pub readonly detail_names: List<Text>,
  pub readonly occasion: Occasion,

  // From every version, since a box that's drawn on one marks the same person on all of them.
  pub readonly labels: List<Label> = [],
  pub readonly ignored_labels: List<Omission> = [],
  versions: Map<Text, Version> = Map(),
  preferred: Text,
}

fn apply_edits(start: Canvas, version: catalog.Version) -> Canvas {
  var canvas = start
  for step in version.edits {
    match step {
      :rotate(angle) => canvas.rotate(angle)
      :mirror => canvas.mirror()
      :flip => canvas.flip()
      :adjust(_) => {}
      :crop(area) => canvas.crop(crop_within(canvas.view, area, version.id))
    }
  }

  canvas
}

// Unlike a name box, a crop that overhangs isn't trimmed. The boxes that were drawn on its result
// would be misplaced.
fn crop_within(view: View, area: catalog.Area, version_id: Str) -> Rect {
  outline = area.outline()
  if view.bounds().intersection(outline) is some(part) and part == outline { return part }

  fail Invalid {
    message: "{version_id}: a crop reaches outside the picture, which is {view.width()}x{view.height()} at that step",
  }
}

// What the version with this id shows. It's none if there's no such id.
pub spec fn Photo.view_of(self, id: Str) -> View? { (try @versions.get(id)).view }

spec fn Photo.canvas_of(self, id: Str) -> Canvas? { (try @versions.get(id)).canvas }

spec fn Photo.parent_of(self, id: Str) -> Text? { (try @versions.get(id)).parent }

// Whether `label` is the one that was drawn on this version's canvas, trimmed and carried back.
spec fn is_carried(label: Label, drawn: catalog.Label, id: Str, canvas: Canvas) -> Bool {
  label.name == drawn.name
    and label.entry is none
    and canvas.to_original(drawn.box.outline()) == label.box
    and label.drawing.version == id
    and label.drawing.outline == drawn.box.outline()
}

// Whether each label that was drawn on this version is kept, or else is outside it and is reported.
spec fn Photo.accounts_for(self, id: Str, labels: [catalog.Label]) -> Bool {
  @canvas_of(id) is some(canvas) and every drawn in labels {
    if canvas.to_original(drawn.box.outline()) is none {
      @ignored_labels.has(:box_outside_picture(drawn.name, id))
    } else {
      any label in @labels { is_carried(label, drawn, id, canvas) }
    }
  }
}

spec fn Photo.is_drawn_on(self, label: Label, id: Str, labels: [catalog.Label]) -> Bool {
  @canvas_of(id) is some(canvas) and any drawn in labels { is_carried(label, drawn, id, canvas) }
}

spec fn Photo.derives(self, version: catalog.Version) -> Bool {
  @parent_of(version.id) is some(parent)
    and parent == (version.based_on else @id)
    and @canvas_of(parent) is some(start)
    and apply_edits(start, version) returns canvas
    and @canvas_of(version.id) == canvas
    and @view_of(version.id) == canvas.shown()
}

fn Photo.add_version(edit self, id: Str, take version: Version, labels: [catalog.Label]) {
  claim identical(self, Photo {
    ..old self,
    labels: @labels,
    ignored_labels: @ignored_labels,
    versions: @versions,
  })

  claim (old @labels).is_prefix_of(@labels) and (old @ignored_labels).is_prefix_of(@ignored_labels)
  claim every omission in @ignored_labels {
    (old @ignored_labels).has(omission) or omission is :box_outside_picture(_, _)
  }

  claim fails == (old self).has_id(id)
  claim if succeeds {
    @versions.get(id) == old version
      and (every other: Text {
        other == id or @versions.get(other) == (old @versions).get(other)
      })
      and @accounts_for(id, labels)
      and every label in @labels { (old @labels).has(label) or @is_drawn_on(label, id, labels) }
  }

  if @versions.has(id) { fail Invalid { message: "the id {id} is used twice" } }
  for label in labels {
    invariant every kept in @labels {
      (old @labels).has(kept) or any drawn in labels { is_carried(kept, drawn, id, version.canvas) }
    }

    outline = label.box.outline()
    if version.canvas.to_original(outline) is some(box) {
      @labels.push(Label(label.name, box, Drawing { version: id, outline }))
    } else {
      @ignored_labels.push(:box_outside_picture(label.name, id))
    }
  }

  @versions[id] = version
}

pub fn Photo.new(entry: catalog.Photo) -> Photo {
  claim if succeeds { result.id == entry.id and result.file == entry.file }
  claim if succeeds { result.occasion == Occasion.of(entry.details) }
  claim if succeeds { result.bounds == Rect(0, 0, entry.width, entry.height) }
  claim if succeeds {
    every id: Text {
      result.has_id(id) == (id == entry.id or any version in entry.versions { version.id == id })
    }
  }

  claim if succeeds {
    result.preferred == match entry.preferred {
      some(id) => id
      none => if entry.versions.last() is some(newest) { newest.id } else { entry.id }
    }
  }

  // The original is shown whole, and each version starts from the one that it's based on.
  claim if succeeds {
    whole = View { region: Rect(0, 0, entry.width, entry.height) }
    result.view_of(entry.id) == whole
      and result.canvas_of(entry.id) is some(canvas)
      and canvas.original == whole.region
      and canvas.view == whole
      and not canvas.is_tilted()
  }

  claim if succeeds {
    every version in entry.versions { result.derives(version) }
  }

  // No label is lost, whichever version it was drawn on, and none is made up.
  claim if succeeds {
    result.accounts_for(entry.id, entry.labels)
      and every version in entry.versions { result.accounts_for(version.id, version.labels) }
  }

  // The only reason to ignore one is that its box is outside the picture.
  claim if succeeds {
    every omission in result.ignored_labels { omission is :box_outside_picture(_, _) }
  }

  claim if succeeds {
    every label in result.labels {
      result.is_drawn_on(label, entry.id, entry.labels)
        or any version in entry.versions { result.is_drawn_on(label, version.id, version.labels) }
    }
  }

  preferred = entry.preferred else entry.versions.last()?.id else entry.id
  detail_names = entry.details.map((name, _) => Text(name))
  bounds = Rect(0, 0, entry.width, entry.height)
  occasion = Occasion.of(entry.details)
  var photo = Photo { id: entry.id, file: entry.file, bounds, detail_names, occasion, preferred }
  original = View { region: bounds }
  photo.add_version(
    entry.id,
    Version { parent: none, canvas: Canvas(bounds), view: original, adjustments: [] },
    entry.labels,
  )

  for at, version in entry.versions {
    invariant every id: Text {
      photo.has_id(id) == (id == entry.id or any done in entry.versions[..at] { done.id == id })
    }

    invariant photo.id == entry.id and photo.view_of(entry.id) == original
    invariant photo.canvas_of(entry.id) == Canvas(bounds)
    invariant every done in entry.versions[..at] { photo.derives(done) }
    invariant photo.accounts_for(entry.id, entry.labels)
    invariant every done in entry.versions[..at] { photo.accounts_for(done.id, done.labels) }
    invariant every label in photo.labels {
      photo.is_drawn_on(label, entry.id, entry.labels)
        or any done in entry.versions[..at] { photo.is_drawn_on(label, done.id, done.labels) }
    }

    parent_id = version.based_on else entry.id
    parent = photo.versions.get(parent_id) else fail Invalid {
      message: "{version.id}: it's based on {parent_id}, which isn't an earlier version of {entry.id}",
    }

    canvas = apply_edits(parent.canvas, version)
    view = canvas.shown()
      else fail Invalid { message: "{version.id}: it's cropped to a corner that a tilt left empty" }

    adjustments =
      version.edits.filter_map(step => if step is :adjust(name) { Text(name) } else { none })
    photo.add_version(
      version.id,
      Version { parent: parent_id, canvas, view, adjustments },
      version.labels,
    )
  }

  if not photo.versions.has(preferred) {
    fail Invalid { message: "{entry.id}: it prefers {preferred}, which isn't one of its versions" }
  }

  photo
}

// The photo's own id, and those of its versions.
pub fn Photo.ids(self) -> List<Text> {
  claim every id: Text { result.has(id) == @has_id(id) }

  @versions.keys()
}

pub spec fn Photo.has_id(self, id: Str) -> Bool { @versions.has(id) }

// Whether each label of `other` is used, or else can't be and is reported.
pub spec fn Photo.has_labels_of(self, other: Photo) -> Bool {
  (every omission in other.ignored_labels { @ignored_labels.has(omission) })
    and every label in other.labels {
      if other.bounds == @bounds {
        @labels.has(label)
      } else {
        @ignored_labels.has(:box_of_other_size(label.name, other.id))
      }
    }
}

pub spec fn Photo.differs_only_in_labels(self, other: Photo) -> Bool {
  identical(self, Photo { ..other, labels: @labels, ignored_labels: @ignored_labels })
}

// `other` is another import of the same file.
pub fn Photo.add_labels_of(edit self, other: Photo) {
  claim @differs_only_in_labels(old self) and @has_labels_of(other)
  claim (old @labels).is_prefix_of(@labels) and (old @ignored_labels).is_prefix_of(@ignored_labels)
  claim every label in @labels {
    (old @labels).has(label) or (other.bounds == @bounds and other.labels.has(label))
  }

  if other.bounds == @bounds {
    @labels += other.labels
  } else {
    for label in other.labels {
      @ignored_labels.push(:box_of_other_size(label.name, other.id))
    }
  }

  @ignored_labels += other.ignored_labels
}

// Whether someone is labeled who may be anywhere in the picture.
pub fn Photo.has_unplaced_box(self) -> Bool {
  @ignored_labels.any(omission => omission is :box_of_other_size(_, _))
}

pub data Choice { version: Text, view: View, omissions: List<Omission> }

// Returns the version with this id and those that it's based on, back to the original.
fn Photo.ancestry(self, id: Str) -> List<Text> {
  claim result.first() == id
  claim every at in 1..result.size { @parent_of(result[at - 1]) == result[at] }

  var ids: List<Text> = [id]
  while @versions[ids[ids.size - 1]].parent is some(parent) { ids.push(parent) }
  ids
}

// Chooses the version for an album's item. An item that names a version asks for that one, and an
// item that names the photo asks for its preferred version.
pub fn Photo.choose(self, item: Str) -> Choice {
  spec asked = if item == @id { @preferred[..] } else { item }
  claim result.version == asked
  claim @view_of(result.version) == result.view

  // A tilt is reported, and ahead of the adjustments.
  claim @canvas_of(asked) is some(canvas)
    and canvas.is_tilted() == (result.omissions.first() == :tilt(asked))

  wanted = if item == @id { @preferred[..] } else { item }
  version = @versions[wanted]
  var omissions = List<Omission>()
  if version.canvas.is_tilted() { omissions.push(:tilt(wanted)) }
  for ancestor in reverse @ancestry(wanted) {
    for name in @versions[ancestor].adjustments { omissions.push(:adjustment(name)) }
  }

  Choice { version: wanted, view: version.view, omissions }
}
