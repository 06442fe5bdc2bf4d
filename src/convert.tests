// Compares the whole conversion with a model that has real pixels, moves them one at a time and
// tries every crop. The model uses none of the program's geometry.
import random { Rng }
import ./catalog { Area }
import ./shape { Borders }

// Rows of pixels. Each pixel holds a number that no other pixel of its original has.
type Grid = List<List<Int>>

fn numbered_grid(width: Int, height: Int) -> Grid {
  List.filled_by(height, y => List.filled_by(width, x => y * width + x))
}

fn turn(grid: Grid) -> Grid {
  List.filled_by(grid[0].size, x => grid.reversed().map(row => row[x]))
}

fn mirror(grid: Grid) -> Grid { grid.map(row => row.reversed()) }

// Keeps the part of `area` that is on the grid.
fn cut_out(grid: Grid, area: Area) -> Grid {
  rows = grid.first_items(max(area.top + area.height, 0))
  rows.last_items(max(rows.size - max(area.top, 0), 0)).map(row => {
    cells = row.first_items(max(area.left + area.width, 0))
    copy cells.last_items(max(cells.size - max(area.left, 0), 0))
  })
}

fn pixels(grid: Grid) -> Set<Int> { Set.of(grid.flat_map(row => row)) }

fn every_window(grid: Grid) -> List<Grid> {
  var windows = List<Grid>()
  for top in 0..grid.size {
    for left in 0..grid[0].size {
      for height in 1..=grid.size - top {
        for width in 1..=grid[0].size - left {
          windows.push(cut_out(grid, Area { left, top, width, height }))
        }
      }
    }
  }

  windows
}

data Mark { name: Text, pixels: Set<Int> }

fn Mark.count_in(self, shown: Set<Int>) -> Int { @pixels.count(pixel => shown.has(pixel)) }

fn Mark.is_visible(self, shown: Set<Int>) -> Bool { 2 * @count_in(shown) >= @pixels.size }

// The mean column and row of the mark's pixels.
fn Mark.middle(self, grid: Grid) -> (F64, F64) {
  var columns = 0, rows = 0
  for y, row in grid {
    for x, pixel in row {
      if @pixels.has(pixel) {
        columns += x
        rows += y
      }
    }
  }

  count = F64(@count_in(pixels(grid)))
  (F64(columns) / count, F64(rows) / count)
}

fn expected_names(grid: Grid, marks: [Mark]) -> List<Text> {
  var named = List<Mark>()
  for mark in marks.filter(mark => mark.is_visible(pixels(grid))) {
    if not named.any(other => other.name == mark.name and other.pixels.has_any(mark.pixels)) {
      named.push(mark)
    }
  }

  named.sorted_by(mark => mark.middle(grid)).map(mark => mark.name)
}

// Whether taking less than a pixel off one side would give the exact shape.
fn has_shape(width: Int, height: Int, shape: Shape) -> Bool {
  exact_width = F64(height * shape.width) / F64(shape.height)
  exact_height = F64(width * shape.height) / F64(shape.width)
  F64(width) - exact_width < 1.0 and F64(height) - exact_height < 1.0
}

fn allowed_crops(grid: Grid, marks: [Mark], shape: Shape) -> List<Grid> {
  before = pixels(grid)
  every_window(grid).filter(window => {
    has_shape(window[0].size, window.size, shape) and marks.all(mark => {
      kept = mark.count_in(pixels(window))
      kept == mark.count_in(before) or (kept == 0 and not mark.is_visible(before))
    })
  })
}

// The point halfway between the outermost columns and rows that have any of these pixels.
fn center_of(grid: Grid, chosen: Set<Int>) -> (F64, F64) {
  var columns = List<Int>(), rows = List<Int>()
  for y, row in grid {
    for x, pixel in row {
      if chosen.has(pixel) {
        columns.push(x)
        rows.push(y)
      }
    }
  }

  (halfway(columns.sorted()), halfway(rows.sorted()))
}

fn halfway(sorted: [Int]) -> F64 { F64(sorted[0] + sorted[sorted.size - 1]) / 2.0 }

// The square of the distance from a window's center to that of the visible people, or of the grid.
fn off_center(window: Grid, grid: Grid, marks: [Mark]) -> F64 {
  var group = Set<Int>()
  for mark in marks.filter(mark => mark.is_visible(pixels(grid))) { group.add_all(mark.pixels) }
  (aim_x, aim_y) = center_of(grid, if group.is_empty() { pixels(grid) } else { group })
  (x, y) = center_of(grid, pixels(window))
  (x - aim_x).powi(2) + (y - aim_y).powi(2)
}

// Does what a frame does with a slide, apart from its borders.
fn display(original: Grid, shown: Slide) -> Grid {
  var grid = cut_out(original, shown.crop)
  for _ in 0..shown.rotate / 90 { grid = turn(grid) }
  if shown.mirror { mirror(grid) } else { grid }
}

// A random photo, as a catalog has it and as pixels. `grids` has the original and then each
// version.
data Sample { entry: catalog.Photo, grids: List<Grid>, marks: List<Mark> }

fn random_labels(edit rng: Rng, grid: Grid, edit marks: List<Mark>) -> List<catalog.Label> {
  var labels = List<catalog.Label>()
  for _ in 0..rng.below(3) {
    name = ["Ann", "Bob", "Cy", "Di"][rng.below(4)]
    box = Area {
      left: rng.below(grid[0].size + 1) - 1,
      top: rng.below(grid.size + 1) - 1,
      width: 1 + rng.below(5),
      height: 1 + rng.below(5),
    }

    labels.push(catalog.Label { name, box })
    covered = pixels(cut_out(grid, box))
    if not covered.is_empty() { marks.push(Mark { name, pixels: covered }) }
  }

  labels
}

fn random_edit(edit rng: Rng, edit grid: Grid) -> catalog.Edit {
  match rng.below(5) {
    0 => {
      turns = rng.below(9) - 4
      for _ in 0..turns + 4 { grid = turn(grid) }
      :rotate(F64(turns * 90))
    }
    1 => {
      grid = mirror(grid)
      :mirror
    }
    2 => {
      grid.reverse()
      :flip
    }
    else => {
      left = rng.below(grid[0].size) / 2
      top = rng.below(grid.size) / 2
      width = grid[0].size - left - rng.below(grid[0].size - left) / 2
      height = grid.size - top - rng.below(grid.size - top) / 2
      area = Area { left, top, width, height }
      grid = cut_out(grid, area)
      :crop(area)
    }
  }
}

fn random_sample(edit rng: Rng) -> Sample {
  width = 1 + rng.below(10)
  height = 1 + rng.below(10)
  var grids: List<Grid> = [numbered_grid(width, height)], marks = List<Mark>()
  labels = random_labels(edit rng, grids[0], edit marks)

  var versions = List<catalog.Version>()
  for number in 1..=rng.below(4) {
    parent = rng.below(number)
    var grid = grids[parent], edits = List<catalog.Edit>()
    for _ in 0..rng.below(4) { edits.push(random_edit(edit rng, edit grid)) }
    drawn = random_labels(edit rng, grid, edit marks)
    versions.push(catalog.Version { id: "v{number}", based_on: "v{parent}", edits, labels: drawn })
    grids.push(grid)
  }

  Sample {
    entry: catalog.Photo { id: "v0", file: "p.jpg", width, height, labels, versions },
    grids,
    marks,
  }
}

// Returns what kind of slide it was.
fn check_random_photo(edit rng: Rng) -> Text {
  sample = random_sample(edit rng)
  shape = Shape { width: 1 + rng.below(4), height: 1 + rng.below(4) }
  asked = rng.below(sample.grids.size)
  album = catalog.Album { name: "All", items: ["v{asked}", "v{rng.below(sample.grids.size)}"] }
  source = json.encode_deep(catalog.Catalog { photos: [sample.entry], albums: [album] })
  output = convert(source, [], Frame { shape, caption_length: 60 }).frame_catalog
  slides = json.decode<FrameCatalog>(output).slides
  expect slides.size == 1

  version = sample.grids[if asked == 0 { sample.grids.size - 1 } else { asked }]
  shown = display(sample.grids[0], slides[0])
  expect slides[0].names == expected_names(shown, sample.marks)
  expect slides[0].caption == expected_names(version, sample.marks).join(", ")

  Borders { left, top, right, bottom } = slides[0].borders
  expect has_shape(left + shown[0].size + right, top + shown.size + bottom, shape)

  allowed = allowed_crops(version, sample.marks, shape)
  if allowed.is_empty() {
    expect shown == version
    return "bordered"
  }

  expect slides[0].borders == Borders {}
  expect allowed.has(shown)
  expect allowed.all(other => pixels(other).size <= pixels(shown).size)
  for other in allowed.filter(other => pixels(other).size == pixels(shown).size) {
    expect off_center(shown, version, sample.marks) <= off_center(other, version, sample.marks)
  }

  if shown.size < version.size and shown[0].size < version[0].size { "shrunk" } else { "cropped" }
}

test "matches the model" (seed: u32) {
  var rng = random.new(seed)
  _ = check_random_photo(edit rng)
}

test "matches the model on a long run that has every kind of slide" {
  set_time_limit(120s)

  // A crop that has to shrink past a remnant is rare, so it takes many photos to meet some.
  var rng = random.new(1), kinds = Map<Text, Int>()
  for _ in 0..10_000 { kinds.increment(check_random_photo(edit rng)) }
  expect kinds.size == 3 and kinds.all((_, count) => count >= 10)
}
