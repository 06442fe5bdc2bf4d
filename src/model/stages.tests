// What each edit does to a picture's pixels, and which of the original's a box then stands for.
import ../catalog { Area, Edit }
import ./grid { Grid, cut_out, mirror, pixels, places_of, turn }
import ./marks { Mark }

// A tilt leaves the grid as it is. After one, a number marks a place, until it's carried back.
pub data Tilt { grid: Grid, degrees: F64 }

// Returns the smallest run of whole pixels around these points, as its start and its length.
fn run_around(points: [F64]) -> (Int, Int) {
  sorted = points.map(point => point.round_to(9)).sorted_by(point => point)
  start = sorted[0].floor().to_int_clamped()
  (start, sorted[sorted.size - 1].ceil().to_int_clamped() - start)
}

fn Tilt.carry_back(self, box: Set<Int>) -> Set<Int> {
  if box.is_empty() { return box }
  (columns, rows) = places_of(@grid, box)
  (middle_x, middle_y) = (F64(@grid[0].size) / 2.0, F64(@grid.size) / 2.0)
  var xs = List<F64>(), ys = List<F64>()
  for x in [columns[0], columns[columns.size - 1] + 1] {
    for y in [rows[0], rows[rows.size - 1] + 1] {
      (across, down) = (F64(x) - middle_x, F64(y) - middle_y)
      bearing = down.atan2(across) - @degrees.to_radians()
      xs.push(middle_x + across.hypot(down) * bearing.cos())
      ys.push(middle_y + across.hypot(down) * bearing.sin())
    }
  }

  (left, width) = run_around(xs)
  (top, height) = run_around(ys)
  pixels(cut_out(@grid, Area { left, top, width, height }))
}

// The original or one of its versions. Its lists include those of the stages that it's based on.
pub data Stage {
  id: Text,
  grid: Grid,          // what its labels and its next edit are drawn on
  uncropped: Grid,     // the original, with just the quarter turns and mirrorings
  surroundings: Grid,  // the grid, without the crops that follow the last tilt
  tilts: List<Tilt> = [],
  lean: F64 = 0.0,  // the sum of the tilts as they're now seen. Quarters of a degree add up exactly
  adjustments: List<Text> = [],
}

pub fn Stage.original(id: Str, grid: Grid) -> Stage {
  Stage { id, grid, uncropped: grid, surroundings: grid }
}

// The original's pixels that a part of the stage's grid stands for.
fn Stage.carry_back(self, part: Grid) -> Set<Int> {
  var box = pixels(part)
  for tilt in reverse @tilts { box = tilt.carry_back(box) }
  box
}

// What a label that's drawn on this stage marks. It's none if that's nothing of the original.
pub fn Stage.mark(self, name: Str, box: Area) -> Mark? {
  drawn = pixels(cut_out(@grid, box))
  if drawn.is_empty() { return none }
  (columns, rows) = places_of(@surroundings, pixels(@grid))
  moved = Area { ..box, left: box.left + columns[0], top: box.top + rows[0] }
  covered = @carry_back(cut_out(@surroundings, moved))
  if covered.is_empty() { none } else { Mark { name, pixels: covered, stage: @id, drawn } }
}

pub fn Stage.shown(self) -> Grid {
  kept = @carry_back(@grid)
  var whole = @uncropped
  for _ in 0..nearest_quarter_turns(@lean).floor_mod(4) { whole = turn(whole) }
  whole.map(row => row.filter(pixel => kept.has(pixel))).filter(row => not row.is_empty())
}

fn Stage.move(edit self, how: fn(Grid) -> Grid) {
  @grid = how(@grid)
  @uncropped = how(@uncropped)
  @surroundings = how(@surroundings)
}

// Of two that are equally near, the first is taken.
fn nearest_quarter_turns(degrees: F64) -> Int {
  [0, 1, -1, 2, -2, 3, -3, 4, -4, 5, -5, 6, -6].min_by(turns => (degrees - F64(turns * 90)).abs())
    else panic("the list isn't empty")
}

fn Stage.rotate(edit self, degrees: F64) {
  turns = nearest_quarter_turns(degrees)
  for _ in 0..turns + 4 { @move(turn) }
  rest = degrees - F64(turns * 90)
  if rest != 0.0 {
    @tilts.push(Tilt { grid: @grid, degrees: rest })
    @surroundings = @grid
    @lean += rest
  }
}

pub fn Stage.apply(edit self, step: Edit) {
  match step {
    :rotate(degrees) => @rotate(degrees)
    :mirror => {
      @move(mirror)
      @lean = -@lean
    }
    :flip => {
      @move(grid => grid.reversed())
      @lean = -@lean
    }
    :crop(area) => @grid = cut_out(@grid, area)
    :adjust(name) => @adjustments.push(name)
  }
}

// Where these pixels of the original are on a stage that has no tilt. They may be past its edges.
pub fn Stage.box_around(self, marked: Set<Int>) -> Area {
  (columns, rows) = places_of(@uncropped, marked)
  (own_columns, own_rows) = places_of(@uncropped, pixels(@grid))
  Area {
    left: columns[0] - own_columns[0],
    top: rows[0] - own_rows[0],
    width: columns[columns.size - 1] + 1 - columns[0],
    height: rows[rows.size - 1] + 1 - rows[0],
  }
}
