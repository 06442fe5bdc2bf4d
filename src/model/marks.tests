// A label as the pixels that it marks, and who is named.
import ../resident { Entry }
import ./grid { Grid, pixels }

pub data Mark {
  name: Text,
  pixels: Set<Int>,  // of the original
  stage: Text,       // the one that it was drawn on
  drawn: Set<Int>,   // the places that it covers on that stage's grid
}

fn Mark.overlaps(self, other: Mark) -> Bool {
  if @stage == other.stage and not @drawn.has_any(other.drawn) { return false }
  @pixels.has_any(other.pixels)
}

pub fn Mark.count_in(self, shown: Set<Int>) -> Int { @pixels.count(pixel => shown.has(pixel)) }

pub fn Mark.is_visible(self, shown: Set<Int>) -> Bool { 2 * @count_in(shown) >= @pixels.size }

// The mean column and row of the mark's pixels.
fn Mark.middle(self, grid: Grid) -> (F64, F64) {
  var columns = 0, rows = 0
  for y, row in grid {
    for x, pixel in row {
      if @pixels.has(pixel) {
        columns += x
        rows += y
      }
    }
  }

  count = F64(@count_in(pixels(grid)))
  (F64(columns) / count, F64(rows) / count)
}

// The model's names are in ASCII.
pub fn is_same_name(first: Str, second: Str) -> Bool {
  first.trim().equals_no_case_ascii(second.trim())
}

pub fn lists(entry: Entry, mark: Mark) -> Bool {
  entry.labels.any(label => is_same_name(label, mark.name))
}

fn Mark.is_namesake(self, other: Mark, entries: [Entry]) -> Bool {
  is_same_name(@name, other.name)
    or entries.any(entry => lists(entry, self) and lists(entry, other))
}

// Returns the first mark of each person.
fn distinct(marks: [Mark], entries: [Entry]) -> List<Mark> {
  var people = List<Mark>()
  for mark in marks {
    if not people.any(other => other.is_namesake(mark, entries) and other.overlaps(mark)) {
      people.push(mark)
    }
  }

  people
}

// In viewing order.
pub fn visible_people(grid: Grid, marks: [Mark], entries: [Entry]) -> List<Mark> {
  distinct(marks.filter(mark => mark.is_visible(pixels(grid))), entries)
    .sorted_by(mark => mark.middle(grid))
}

pub fn expected_names(grid: Grid, marks: [Mark]) -> List<Text> {
  visible_people(grid, marks, []).map(mark => mark.name)
}

pub fn cropped_out_people(grid: Grid, marks: [Mark], entries: [Entry]) -> List<Mark> {
  named = visible_people(grid, marks, entries)
  copy distinct(named + marks, entries)[named.size..]
}
