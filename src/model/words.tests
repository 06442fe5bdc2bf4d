// What the captions and the report should say.
import ../resident { Entry }
import ../slide { Frame }
import ./marks { cropped_out_people, is_same_name, lists, visible_people }
import ./photos { PhotoModel }

fn resident_entries(frame: Frame) -> List<Entry> { frame.resident?.entries else [] }

// Each part has a separator before it, unless it's the first.
fn punctuated(names: [Text], place: Text?, year: Text?) -> Text {
  var caption = names.join(", "), separator = if names.is_empty() { "" } else { " - " }
  for part in [place, year] {
    text = part else continue
    caption += separator + text
    separator = ", "
  }

  caption
}

// What a slide says, and the report's lines about the resident's file and the details.
pub data Words { names: List<Text>, caption: Text, lines: List<Text> }

pub fn expected_words(model: PhotoModel, item: Str, frame: Frame) -> Words {
  grid = model.wanted(item).shown()
  people = visible_people(grid, model.marks, resident_entries(frame))
  everyone = people + cropped_out_people(grid, model.marks, resident_entries(frame))
  var names = people.map(mark => mark.name), lines = List<Text>()
  for entry in resident_entries(frame) {
    at = people.find_where(mark => lists(entry, mark)) else continue
    if everyone.find_last_where(mark => lists(entry, mark)) == at {
      names[at] = entry.call
    } else {
      lines.push("{entry.labels[0]} is labeled more than once, so the labels are shown as typed")
    }
  }

  var parts = copy names, calls = List<Text>()
  for entry in resident_entries(frame)
      .filter(entry => everyone.count(mark => lists(entry, mark)) == 1) {
    relation = entry.relation else continue
    at = people.find_where(mark => lists(entry, mark)) else continue
    if parts.join(", ").size + relation.size + 3 <= frame.caption_length {
      parts[at] += " ({relation})"
    } else {
      calls.push(entry.call)
    }
  }

  if not calls.is_empty() {
    lines.push("these relations are left out: {calls.join(", ")}")
  }

  var place: Text? = none, year: Text? = none
  if frame.resident is not none {
    year = model.meaning_of("date").1
    if punctuated(parts, none, year).size > frame.caption_length { year = none }
    place = model.meaning_of("place").0
    if punctuated(parts, place, year).size > frame.caption_length { place = none }
  }

  var details = model.entry.details.keys()
  if place is not none { details.retain(name => name != "place") }
  if year is not none { details.retain(name => name != "date") }
  if not details.is_empty() {
    lines.push("these details are left out: {details.join(", ")}")
  }

  Words { names, caption: punctuated(parts, place, year), lines }
}

// The labels of the people who are named for an item, and whom no entry lists.
pub fn strangers_in(model: PhotoModel, item: Str, frame: Frame) -> List<Text> {
  entries = frame.resident?.entries else return []
  visible_people(model.wanted(item).shown(), model.marks, entries)
    .filter(mark => not entries.any(entry => lists(entry, mark)))
    .map(mark => mark.name)
}

pub fn closing_lines(strangers: [Text]) -> List<Text> {
  var lines = List<Text>()
  for at, name in strangers {
    if not strangers[..at].any(earlier => is_same_name(earlier, name)) {
      lines.push("{name}: isn't in the resident's file")
    }
  }

  lines
}

// The report's lines about the slide for an item.
pub fn expected_report(model: PhotoModel, item: Str, frame: Frame) -> List<Text> {
  used = model.wanted(item)
  grid = used.shown()
  var lines = List<Text>()
  if not used.tilts.is_empty() {
    lines.push("the tilt of {used.id} is left out: the frame only makes quarter turns")
  }

  lines += used.adjustments.map(name => "the adjustment \"{name}\" is left out") + model.ignored
  lines += cropped_out_people(grid, model.marks, resident_entries(frame))
    .map(mark => "{mark.name} isn't named: cropped out of {used.id}")

  words = expected_words(model, item, frame)
  length = words.caption.size
  if length > frame.caption_length {
    lines.push(
      "the caption takes {length} characters to name everyone, and the frame shows {frame.caption_length}"
    )
  }

  (lines + words.lines).map(line => "{model.entry.id}: {line}")
}
