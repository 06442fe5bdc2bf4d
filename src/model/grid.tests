// The model in this folder has real pixels, moves them one at a time and tries every crop. It uses
// none of the program's geometry, so that a slip there can't be in both.
import ../catalog { Area }
import ../slide { Slide }

// Rows of pixels. Each pixel holds a number that no other pixel of its original has.
pub type Grid = List<List<Int>>

pub fn numbered_grid(width: Int, height: Int) -> Grid {
  List.filled_by(height, y => List.filled_by(width, x => y * width + x))
}

pub fn turn(grid: Grid) -> Grid {
  List.filled_by(grid[0].size, x => grid.reversed().map(row => row[x]))
}

pub fn mirror(grid: Grid) -> Grid { grid.map(row => row.reversed()) }

// Keeps the part of `area` that is on the grid.
pub fn cut_out(grid: Grid, area: Area) -> Grid {
  rows = grid.first_items(max(area.top + area.height, 0))
  rows.last_items(max(rows.size - max(area.top, 0), 0)).map(row => {
    cells = row.first_items(max(area.left + area.width, 0))
    copy cells.last_items(max(cells.size - max(area.left, 0), 0))
  })
}

pub fn pixels(grid: Grid) -> Set<Int> { Set.of(grid.flat_map(row => row)) }

pub fn every_window(grid: Grid) -> List<Grid> {
  var windows = List<Grid>()
  for top in 0..grid.size {
    for left in 0..grid[0].size {
      for height in 1..=grid.size - top {
        for width in 1..=grid[0].size - left {
          windows.push(cut_out(grid, Area { left, top, width, height }))
        }
      }
    }
  }

  windows
}

// The columns and the rows that have any of these pixels, in order.
pub fn places_of(grid: Grid, chosen: Set<Int>) -> (List<Int>, List<Int>) {
  var columns = List<Int>(), rows = List<Int>()
  for y, row in grid {
    for x, pixel in row {
      if chosen.has(pixel) {
        columns.push(x)
        rows.push(y)
      }
    }
  }

  (columns.sorted(), rows.sorted())
}

// The point halfway between the outermost columns and rows that have any of these pixels.
pub fn center_of(grid: Grid, chosen: Set<Int>) -> (F64, F64) {
  (columns, rows) = places_of(grid, chosen)
  (halfway(columns), halfway(rows))
}

fn halfway(sorted: [Int]) -> F64 { F64(sorted[0] + sorted[sorted.size - 1]) / 2.0 }

// Does what a frame does with a slide, apart from its borders.
pub fn display(original: Grid, shown: Slide) -> Grid {
  var grid = cut_out(original, shown.crop)
  for _ in 0..shown.rotate / 90 { grid = turn(grid) }
  if shown.mirror { mirror(grid) } else { grid }
}
