// Where and when a photo was taken, as far as its details say.
import unicode
import ./catalog { Name }

pub data Occasion { place: Text? = none, year: Text? = none }

pub fn Occasion.of(details: Map<Name, Text>) -> Occasion {
  Occasion {
    place: if details.get("place") is some(detail) { place_in(detail) } else { none },
    year: if details.get("date") is some(detail) { year_in(detail) } else { none },
  }
}

fn place_in(detail: Str) -> Text? {
  place = unicode.trim(detail)
  if catalog.is_name(place) { place } else { none }
}

// Dates are written in many ways, so this only looks for a run of exactly four digits.
fn year_in(date: Str) -> Text? {
  runs = date.bytes.split_where(byte => not byte.is_digit())
  (try runs.first_where(run => run.size == 4)).utf8_lossy()
}

// Returns what there is of "Whitby, 1974".
pub fn Occasion.text(self) -> Text? {
  place = @place else return @year
  if @year is some(year) { "{place}, {year}" } else { place }
}

// Whether part of it comes from the detail with this name.
pub fn Occasion.has_detail(self, name: Str) -> Bool {
  (name == "place" and @place is not none) or (name == "date" and @year is not none)
}
