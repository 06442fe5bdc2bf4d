// Finds the largest crop that has the frame's shape, keeps everyone and cuts no name box. Among
// crops of that size, it finds the best centered. One that's too small is no crop at all.
import ./geometry { Length, Position, Rect }
import ./shape { Shape }

// Everything that a crop has to respect.
pub data Scene {
  picture: Rect,
  shape: Shape,
  people: List<Rect>,    // A crop keeps all of each.
  remnants: List<Rect>,  // A crop keeps all of each, or none of it.
}

pub spec fn Scene.accepts(self, crop: Rect) -> Bool {
  @picture.contains(crop)
    and @shape.matches(crop.width(), crop.height())
    and @is_large_enough(crop)
    and (every person in @people { crop.contains(person) })
    and (every remnant in @remnants { not crop.cuts(remnant) })
}

// Whether it's at least half as wide and half as high as the largest crop would be with no boxes.
// Anything smaller would be a blur on the frame.
fn Scene.is_large_enough(self, crop: Rect) -> Bool {
  (width, height) = @shape.largest_within(@picture.width(), @picture.height())
  2 * crop.width() >= width and 2 * crop.height() >= height
}

// Of two crops with one shape, the one with the greater size is the larger.
fn size(crop: Rect) -> Int { crop.width() + crop.height() }

// What a crop is centered on: the box around the group of people, or else the whole picture.
pub spec fn Scene.has_focus(self, focus: Rect) -> Bool {
  if @people.is_empty() { focus == @picture } else { focus.is_tight_around(@people) }
}

fn Scene.focus(self) -> Rect {
  claim every focus: Rect { @has_focus(focus) == (focus == result) }

  var group: Rect = @people.first() else return @picture
  for at, person in @people {
    invariant if at == 0 { group == @people[0] } else { group.is_tight_around(@people[..at]) }

    group = group.joined(person)
  }

  group
}

// Whether `crop` is larger than `other`, or is as large and is centered at least as well.
fn is_as_good(crop: Rect, other: Rect, focus: Rect) -> Bool {
  size(crop) > size(other)
    or (size(crop) == size(other) and crop.off_center(focus) <= other.off_center(focus))
}

spec fn is_no_worse(best: Rect?, other: Rect, focus: Rect) -> Bool {
  best is some(crop) and is_as_good(crop, other, focus)
}

// Where a crop's two edges may lie along one axis.
data Axis { min_start: Position, max_start: Position, min_end: Position, max_end: Position }

spec fn Axis.allows(self, start: Int, end: Int) -> Bool {
  @min_start <= start <= @max_start and @min_end <= end <= @max_end
}

fn Axis.across(start: Position, end: Position) -> Axis {
  Axis { min_start: start, max_start: end, min_end: start, max_end: end }
}

fn Axis.ending_by(self, end: Position) -> Axis { Axis { ..self, max_end: min(@max_end, end) } }

fn Axis.starting_from(self, start: Position) -> Axis {
  Axis { ..self, min_start: max(@min_start, start) }
}

// The crop starts at or before `start`, and ends at or after `end`.
fn Axis.covering(self, start: Position, end: Position) -> Axis {
  Axis { ..self, max_start: min(@max_start, start), min_end: max(@min_end, end) }
}

fn Axis.room(self) -> Length? { Length.of(@max_end - @min_start) }

// Returns where a crop of this length starts, if it's moved as near to `middle` as it may be.
fn Axis.place(self, length: Length, middle: Position) -> Position? {
  earliest = max(@min_start, @min_end - length)
  latest = min(@max_start, @max_end - length)
  if earliest <= latest { (middle - length / 2).clamp(earliest, latest) } else { none }
}

data Limits { x: Axis, y: Axis }

spec fn Limits.allows(self, crop: Rect) -> Bool {
  @x.allows(crop.left, crop.right) and @y.allows(crop.top, crop.bottom)
}

fn Limits.keeping(self, box: Rect) -> Limits {
  Limits { x: @x.covering(box.left, box.right), y: @y.covering(box.top, box.bottom) }
}

// The limits of the crops that keep everyone.
fn Scene.limits(self) -> Limits {
  claim every crop: Rect {
    result.allows(crop) == (@picture.contains(crop) and @people.all(box => crop.contains(box)))
  }

  var limits = Limits {
    x: Axis.across(@picture.left, @picture.right),
    y: Axis.across(@picture.top, @picture.bottom),
  }

  for person in @people { limits = limits.keeping(person) }
  limits
}

// Returns the best crop of this shape within the limits, whatever it cuts.
fn Limits.best_crop(self, shape: Shape, focus: Rect) -> Rect? {
  claim if result is some(crop) { @allows(crop) and shape.matches(crop.width(), crop.height()) }
  claim every other: Rect {
    if @allows(other) and shape.matches(other.width(), other.height()) {
      is_no_worse(result, other, focus)
    }
  }

  (width, height) = shape.largest_within(try @x.room(), try @y.room())
  left = try @x.place(width, (focus.left + focus.right) / 2)
  top = try @y.place(height, (focus.top + focus.bottom) / 2)
  placed = Rect(left, top, left + width, top + height)
  prove every other: Rect {
    if @allows(other) and other.has_size_of(placed) {
      placed.off_center(focus) <= other.off_center(focus)
    }
  } by {
    geometry.nearer_on_both_axes(placed, other, focus)
  }

  placed
}

// Divides the limits into the five ways of not cutting `box`: keeping it, or passing to its left,
// to its right, above it or below it. No crop is in two of them, which is what keeps the search
// from taking exponential time.
fn Limits.split_at(self, box: Rect) -> [Limits; 5] {
  claim every part in result {
    every crop: Rect {
      if part.allows(crop) { @allows(crop) and not crop.cuts(box) }
    }
  }

  claim every crop: Rect {
    if @allows(crop) and not crop.cuts(box) {
      any part in result { part.allows(crop) }
    }
  }

  in_line = @x.covering(box.right - 1, box.left + 1)
  [
    @keeping(box),
    Limits { ..self, x: @x.ending_by(box.left) },
    Limits { ..self, x: @x.starting_from(box.right) },
    Limits { x: in_line, y: @y.ending_by(box.top) },
    Limits { x: in_line, y: @y.starting_from(box.bottom) },
  ]
}

// Returns `best`, unless there's a better crop within the limits that cuts no remnant.
fn Scene.search(self, limits: Limits, focus: Rect, best: Rect?) -> Rect? {
  proved require every crop: Rect {
    if limits.allows(crop) { @limits().allows(crop) }
  }

  proved require if best is some(crop) { @accepts(crop) }
  claim if result is some(crop) { @accepts(crop) }
  claim if best is some(crop) { is_no_worse(result, crop, focus) }
  claim every other: Rect {
    if limits.allows(other) and @accepts(other) { is_no_worse(result, other, focus) }
  }

  candidate = limits.best_crop(@shape, focus) else return best
  if not @is_large_enough(candidate) { return best }
  if best is some(crop) and is_as_good(crop, candidate, focus) { return best }

  // The largest remnant goes first, because it narrows the limits most.
  obstacle =
    @remnants.filter(box => candidate.cuts(box)).max_by(box => box.area()) else return candidate

  var found = best
  for part in limits.split_at(obstacle) { found = @search(part, focus, found) }
  found
}

// Returns none only if no crop at all would do.
pub fn Scene.best_crop(self) -> Rect? {
  claim if result is some(crop) { @accepts(crop) }
  claim every other: Rect {
    if @accepts(other) {
      result is some(crop) and other.width() <= crop.width() and other.height() <= crop.height()
    }
  }

  claim every other: Rect, focus: Rect {
    if result is some(crop) and @accepts(other) and other.has_size_of(crop) and @has_focus(focus) {
      crop.off_center(focus) <= other.off_center(focus)
    }
  }

  @search(@limits(), @focus(), none)
}

// Moves the best crop as near to another focus as it may go. It stays unless some place is nearer.
pub fn Scene.moved_toward(self, best: Rect, focus: Rect) -> Rect {
  proved require @accepts(best)
  proved require every other: Rect {
    if @accepts(other) {
      other.width() <= best.width() and other.height() <= best.height()
    }
  }

  claim @accepts(result) and result.has_size_of(best)
  claim every other: Rect {
    if @accepts(other) and other.has_size_of(best) {
      result.off_center(focus) <= other.off_center(focus)
    }
  }

  @search(@limits(), focus, best) else panic("a search keeps its crop until it finds a better one")
}
