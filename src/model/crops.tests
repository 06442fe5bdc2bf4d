// Which crops would do, and how well each one is placed.
import ../shape { Shape }
import ./grid { Grid, center_of, every_window, pixels, places_of }
import ./marks { Mark }

// Whether taking less than a pixel off one side would give the exact shape.
pub fn has_shape(width: Int, height: Int, shape: Shape) -> Bool {
  exact_width = F64(height * shape.width) / F64(shape.height)
  exact_height = F64(width * shape.height) / F64(shape.width)
  F64(width) - exact_width < 1.0 and F64(height) - exact_height < 1.0
}

// The crops of this shape that keep everyone and cut no box, however small they are.
pub fn harmless_crops(grid: Grid, marks: [Mark], shape: Shape) -> List<Grid> {
  before = pixels(grid)
  every_window(grid).filter(window => {
    has_shape(window[0].size, window.size, shape) and marks.all(mark => {
      kept = mark.count_in(pixels(window))
      kept == mark.count_in(before) or (kept == 0 and not mark.is_visible(before))
    })
  })
}

// Those that are at least half as wide and half as high as the largest would be with no boxes.
pub fn large_enough(crops: [Grid], grid: Grid, shape: Shape) -> List<Grid> {
  largest = harmless_crops(grid, [], shape).max_by(window => window[0].size * window.size)
    else panic("a single pixel has every shape")
  crops.filter(window => 2 * window[0].size >= largest[0].size and 2 * window.size >= largest.size)
}

// The square of the distance from a window's center to that of the visible people, or of the grid.
fn off_center(window: Grid, grid: Grid, marks: [Mark]) -> F64 {
  var group = Set<Int>()
  for mark in marks.filter(mark => mark.is_visible(pixels(grid))) { group.add_all(mark.pixels) }
  (aim_x, aim_y) = center_of(grid, if group.is_empty() { pixels(grid) } else { group })
  (x, y) = center_of(grid, pixels(window))
  (x - aim_x).powi(2) + (y - aim_y).powi(2)
}

pub fn is_upright_with_nobody(grid: Grid, marks: [Mark]) -> Bool {
  grid.size > grid[0].size and not marks.any(mark => mark.is_visible(pixels(grid)))
}

// How many more rows a window loses at the top than a quarter of all that it loses, rounded down.
pub fn rows_too_low(window: Grid, grid: Grid) -> Int {
  (_, rows) = places_of(grid, pixels(window))
  rows[0] - (grid.size - window.size) / 4
}

// The square of the distance from a window to where it would be if no box were in its way.
pub fn out_of_place(window: Grid, grid: Grid, marks: [Mark]) -> F64 {
  if not is_upright_with_nobody(grid, marks) { return off_center(window, grid, marks) }
  across = center_of(grid, pixels(window)).0 - center_of(grid, pixels(grid)).0
  across.powi(2) + F64(rows_too_low(window, grid)).powi(2)
}
