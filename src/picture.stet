// Fits one version of a photo to the frame. It looks at the labels' boxes, and not their names.
import ./crop { Scene }
import ./geometry { Rect }
import ./label { Label }
import ./shape { Borders, Shape }
import ./view { View }

pub data Picture { view: View, borders: Borders }

spec fn Picture.fills(self, frame: Shape) -> Bool {
  frame.matches(
    @borders.left + @view.width() + @borders.right,
    @borders.top + @view.height() + @borders.bottom,
  )
}

// Whether cropping `region` down to `crop` leaves a label as it was: it doesn't cut what's left of
// the box, and it keeps the box of anyone who is visible.
pub spec fn spares(crop: Rect, region: Rect, label: Label) -> Bool {
  if region.intersection(label.box) is some(part) {
    crop.contains(part) or (not crop.overlaps(part) and not label.is_visible_in(region))
  }
}

// Whether `crop`, in the original's pixels, would fill the frame with no harm done.
pub spec fn would_fit(crop: Rect, version: View, labels: [Label], frame: Shape) -> Bool {
  cropped = View { ..version, region: crop }
  (full_width, full_height) = frame.largest_within(version.width(), version.height())
  version.region.contains(crop)
    and frame.matches(cropped.width(), cropped.height())
    and 2 * cropped.width() >= full_width
    and 2 * cropped.height() >= full_height
    and every label in labels { spares(crop, version.region, label) }
}

// Whether `focus` is the smallest rectangle around what's left of the visible people's boxes, or is
// the whole region if nobody is visible.
pub spec fn is_focus(focus: Rect, region: Rect, labels: [Label]) -> Bool {
  parts = visible_parts(region, labels)
  if parts.is_empty() { focus == region } else { focus.is_tight_around(parts) }
}

spec fn visible_parts(region: Rect, labels: [Label]) -> [Rect] {
  labels
    .filter(label => label.is_visible_in(region))
    .map(label => region.intersection(label.box) else label.box)
}

// Whether the version is taller than it's wide as it's shown, and nobody labeled is visible in it.
spec fn is_upright_with_nobody(version: View, labels: [Label]) -> Bool {
  version.height() > version.width()
    and every label in labels { not label.is_visible_in(version.region) }
}

// What a crop takes off the version's top, and off its top and bottom together, as it's shown.
spec fn lost_above(version: View, crop: Rect) -> Int {
  require version.region.contains(crop)

  version.to_shown(crop).top
}

spec fn lost_height(version: View, crop: Rect) -> Int {
  version.height() - View { ..version, region: crop }.height()
}

// How much more it takes off the left than off the right.
spec fn lean(version: View, crop: Rect) -> Int {
  require version.region.contains(crop)

  version.to_shown(crop).left - (version.width() - version.to_shown(crop).right)
}

// The square of the distance, in half pixels, from a crop to where it wouldn't lean, and a quarter
// of the lost height, rounded down, would come off the top.
spec fn off_quarter(version: View, crop: Rect) -> Int {
  require version.region.contains(crop)

  down = 2 * (lost_above(version, crop) - lost_height(version, crop) / 4)
  lean(version, crop) * lean(version, crop) + down * down
}

// Whether a crop is as near to that as whole pixels allow.
spec fn is_at_quarter(version: View, crop: Rect) -> Bool {
  require version.region.contains(crop)
  claim result == (off_quarter(version, crop) <= 1)

  lean(version, crop).abs() <= 1 and lost_above(version, crop) == lost_height(version, crop) / 4
}

// One such crop, of the largest size that the frame's shape allows.
spec fn largest_at_quarter(version: View, frame: Shape) -> Rect {
  (width, height) = frame.largest_within(version.width(), version.height())
  left = (version.width() - width) / 2
  top = (version.height() - height) / 4
  version.to_original(Rect(left, top, left + width, top + height))
}

// Of two crops of one size, one that's as near to the quarter and is worse centered is higher.
proof fn is_higher(version: View, crop: Rect, other: Rect) {
  require version.region.contains(crop), version.region.contains(other), other.has_size_of(crop)
  require off_quarter(version, crop) <= off_quarter(version, other)
  require other.off_center(version.region) < crop.off_center(version.region)
  claim lost_above(version, crop) < lost_above(version, other)

  spec lost = lost_height(version, crop)
  spec top = lost_above(version, crop)
  spec other_top = lost_above(version, other)
  geometry.is_as_far_turned(crop, version.region, lean(version, crop), 2 * top - lost)
  geometry.is_as_far_turned(other, version.region, lean(version, other), 2 * other_top - lost)
  prove (top - other_top) * (lost - 2 * (lost / 4)) < 0
}

// The search works in the original's pixels, so it's the frame that is turned.
fn scene_of(version: View, labels: [Label], frame: Shape) -> Scene {
  claim every crop: Rect {
    result.accepts(crop) == would_fit(crop, version, labels, frame)
  }

  claim every focus: Rect {
    result.has_focus(focus) == is_focus(focus, version.region, labels)
  }

  claim result.people.is_empty()
    == every label in labels { not label.is_visible_in(version.region) }

  var people = List<Rect>(), remnants = List<Rect>()
  for at, label in labels {
    invariant people == visible_parts(version.region, labels[..at])

    part = version.region.intersection(label.box) else continue
    if label.is_visible_in(version.region) { people.push(part) } else { remnants.push(part) }
  }

  shape = if version.rotation.is_sideways { frame.sideways() } else { frame }
  Scene { picture: version.region, shape, people, remnants }
}

// Where a crop of this size should lie in an upright version, if no label says where the heads are.
// The band has the version's whole width, so a crop that's centered on it shares any lost width.
fn band_with_heads(version: View, crop: Rect) -> Rect {
  require version.region.contains(crop)
  claim every other: Rect {
    if version.region.contains(other) and other.has_size_of(crop) {
      other.off_center(result) == off_quarter(version, other)
    }
  } by {
    spec down = 2 * (lost_above(version, other) - lost_height(version, other) / 4)
    geometry.is_as_far_turned(other, result, lean(version, other), down)
  }

  height = View { ..version, region: crop }.height()
  top = (version.height() - height) / 4
  version.to_original(Rect(0, top, version.width(), top + height))
}

// Shows all of the version, with borders unless it has the frame's shape already.
pub fn uncropped(version: View, frame: Shape) -> Picture {
  claim result.view == version
  claim result.fills(frame) and result.borders.are_even()
  claim result.borders.are_empty() == frame.matches(version.width(), version.height())

  Picture { view: version, borders: frame.borders_around(version.width(), version.height()) }
}

pub fn fit(version: View, labels: [Label], frame: Shape) -> Picture {
  // Only the crop changes, and it brings nothing back.
  claim result.view.rotation == version.rotation and result.view.is_mirrored == version.is_mirrored
  claim version.region.contains(result.view.region)

  // No box is cut, and nobody is lost.
  claim every label in labels { spares(result.view.region, version.region, label) }
  claim every label in labels {
    label.is_visible_in(result.view.region) == label.is_visible_in(version.region)
  }

  claim result.fills(frame)
  claim result.borders.are_even()

  // What's shown is at least half as wide and as high as anything of the frame's shape could be.
  claim every width: Int, height: Int {
    if width <= version.width() and height <= version.height() and frame.matches(width, height) {
      2 * result.view.width() >= width and 2 * result.view.height() >= height
    }
  }

  // Borders are the last resort, and no more is cropped than has to be.
  claim result.borders.are_empty() or result.view == version
  claim every other: Rect {
    if would_fit(other, version, labels, frame) {
      result.borders.are_empty()
        and other.width() <= result.view.region.width()
        and other.height() <= result.view.region.height()
    }
  }

  // No crop of that size is better centered, unless the heads have to be guessed at.
  claim every other: Rect, focus: Rect {
    if not is_upright_with_nobody(version, labels)
        and would_fit(other, version, labels, frame)
        and other.has_size_of(result.view.region)
        and is_focus(focus, version.region, labels) {
      result.view.region.off_center(focus) <= other.off_center(focus)
    }
  }

  // If they do, none is nearer to losing a quarter at the top. With no box in the way, it's exact.
  claim every other: Rect {
    if is_upright_with_nobody(version, labels)
        and would_fit(other, version, labels, frame)
        and other.has_size_of(result.view.region) {
      off_quarter(version, result.view.region) <= off_quarter(version, other)
    }
  }

  claim if version.height() > version.width()
      and every label in labels { not label.box.overlaps(version.region) } {
    is_at_quarter(version, result.view.region)
  } by {
    spec ideal = largest_at_quarter(version, frame)
    prove would_fit(ideal, version, labels, frame) and is_at_quarter(version, ideal)
    prove ideal.has_size_of(result.view.region)
  }

  // The guess never does the top any harm: a crop that's better centered would lose more of it.
  claim every other: Rect {
    if is_upright_with_nobody(version, labels)
        and would_fit(other, version, labels, frame)
        and other.has_size_of(result.view.region)
        and other.off_center(version.region) < result.view.region.off_center(version.region) {
      lost_above(version, result.view.region) < lost_above(version, other)
    }
  } by {
    is_higher(version, result.view.region, other)
  }

  scene = scene_of(version, labels, frame)
  var region = scene.best_crop() else return uncropped(version, frame)
  if scene.people.is_empty() and version.height() > version.width() {
    region = scene.moved_toward(region, band_with_heads(version, region))
  }

  Picture { view: View { ..version, region }, borders: Borders {} }
}
