// Compares the whole conversion with the model in model/, on random catalogs.
import random { Rng }
import ./catalog { Area }
import ./helpers { area }
import ./model/crops {
  harmless_crops, has_shape, is_upright_with_nobody, large_enough, out_of_place, rows_too_low,
}
import ./model/grid { Grid, cut_out, mirror, numbered_grid, pixels, turn }
import ./model/marks {
  Mark, cropped_out_people, expected_names, is_same_name, lists, visible_people,
}
import ./model/stages { Stage }
import ./resident { Entry, Resident }
import ./shape { Borders }

// Does what a frame does with a slide, apart from its borders.
fn display(original: Grid, shown: Slide) -> Grid {
  var grid = cut_out(original, shown.crop)
  for _ in 0..shown.rotate / 90 { grid = turn(grid) }
  if shown.mirror { mirror(grid) } else { grid }
}

const label_names: List<Text> = ["Ann", "Ann Lee", "Ann Ward", "Bob Lee"]

// What a detail may say, with the place and the year that it stands for.
const detail_texts: List<(Text, Text?, Text?)> = [
  ("Picnic with Max", "Picnic with Max", none),
  (" Ayr ", "Ayr", none),
  ("12/06/1974", "12/06/1974", "1974"),
  ("00123\n1981", none, "1981"),
  (" ", none, none),
]

// A random photo, as a catalog has it and as pixels.
data Sample {
  entry: catalog.Photo,
  file: Int = 0,             // which one it really is, however the entry spells it
  stages: List<Stage> = [],  // the original comes first
  marks: List<Mark> = [],
  ignored: List<Text> = [],  // what the report says of the labels that have no mark
  has_unplaced_box: Bool = false,
}

fn random_typing(edit rng: Rng, name: Str) -> catalog.Name {
  if rng.below(5) == 0 { "{name.upper_ascii()} " } else { Text(name) }
}

// Adds the stage, and returns the random labels that were drawn on it.
fn Sample.add_stage(
  edit self,
  edit rng: Rng,
  stage: Stage,
  max_labels: Int = 2,
) -> List<catalog.Label> {
  (width, height) = (stage.grid[0].size, stage.grid.size)
  var labels = List<catalog.Label>()
  for _ in 0..rng.below(max_labels + 1) {
    name = random_typing(edit rng, label_names[rng.below(label_names.size)])
    box = Area {
      left: rng.below(width + 1) - 1,
      top: rng.below(height + 1) - 1,
      width: 1 + rng.below(5),
      height: 1 + rng.below(5),
    }

    labels.push(catalog.Label { name, box })
    if stage.mark(name, box) is some(mark) {
      @marks.push(mark)
    } else {
      @ignored.push("the label for {name} is ignored: its box is outside the picture of {stage.id}")
    }
  }

  @stages.push(stage)
  labels
}

// A crop stays within the stage's grid.
fn random_edit(edit rng: Rng, stage: Stage) -> catalog.Edit {
  match rng.below(20) {
    // Multiples of 15 degrees are where ties happen, and where corners land on whole pixels.
    0 => :rotate(F64(rng.below(49) - 24) * 15.0)
    1 => :rotate(F64(rng.below(2881) - 1440) / 4.0)
    2..=4 => :rotate(F64(rng.below(9) - 4) * 90.0)
    5 | 6 => :adjust(["sepia", "brighter"][rng.below(2)])
    7..=9 => :mirror
    10..=12 => :flip

    // A tilt may have left this corner empty.
    13 if not stage.tilts.is_empty() => :crop(area(0, 0, 1, 1))
    else => {
      (width, height) = (stage.grid[0].size, stage.grid.size)
      left = rng.below(width) / 2
      top = rng.below(height) / 2
      right = width - rng.below(width - left) / 2
      bottom = height - rng.below(height - top) / 2
      :crop(area(left, top, right - left, bottom - top))
    }
  }
}

fn Sample.add_version(edit self, edit rng: Rng) {
  parent = rng.below(@stages.size)
  id = "{@entry.id}-v{@stages.size}"
  var stage = Stage { ..@stages[parent], id }, edits = List<catalog.Edit>()
  for _ in 0..rng.below(5) {
    step = random_edit(edit rng, stage)
    stage.apply(step)
    edits.push(step)
  }

  var version = catalog.Version { id, edits, labels: @add_stage(edit rng, stage) }
  if parent > 0 or rng.below(2) == 0 { version.based_on = catalog.Name(@stages[parent].id) }
  @entry.versions.push(version)
}

fn Sample.random_id(self, edit rng: Rng) -> catalog.Name { @stages[rng.below(@stages.size)].id }

fn random_size(edit rng: Rng) -> (Int, Int) { (1 + rng.below(10), 1 + rng.below(10)) }

fn random_sample(edit rng: Rng, id: Str, file: Str, size: (Int, Int)) -> Sample {
  (width, height) = size
  var sample = Sample { entry: catalog.Photo { id, file, width, height } }
  grid = numbered_grid(width, height)
  labels = sample.add_stage(edit rng, Stage.original(id, grid))
  sample.entry.labels = labels
  for _ in 0..rng.below(4) { sample.add_version(edit rng) }
  if rng.below(3) == 0 { sample.entry.preferred = sample.random_id(edit rng) }
  for name in ["place", "title", "date"] {
    (text, _, _) = detail_texts[rng.below(detail_texts.size)]
    if rng.below(3) == 0 { sample.entry.details[name] = text }
  }

  sample
}

// A crowd that's cropped to its middle, which leaves remnants on every side.
fn crowded_sample(edit rng: Rng) -> Sample {
  var sample = Sample { entry: catalog.Photo { id: "p", file: "p.jpg", width: 14, height: 14 } }
  grid = numbered_grid(14, 14)
  original = Stage.original("p", grid)
  labels = sample.add_stage(edit rng, original, max_labels: 12)
  sample.entry.labels = labels
  middle = Area { left: 4, top: 4, width: 3 + rng.below(4), height: 3 + rng.below(4) }
  sample.stages.push(Stage { ..original, id: "p-v1", grid: cut_out(grid, middle) })
  sample.entry.versions.push(catalog.Version { id: "p-v1", edits: [:crop(middle)] })
  sample
}

fn random_frame(edit rng: Rng) -> Frame {
  shape = Shape { width: 1 + rng.below(4), height: 1 + rng.below(4) }
  Frame { shape, caption_length: 1 + rng.below(25) }
}

// Some labels share an entry and some have none. A call may be another entry's, or somebody's
// label.
fn with_random_resident(edit rng: Rng, frame: Frame) -> Frame {
  var names = label_names, entries = List<Entry>()
  rng.shuffle(edit names)
  for name in names.first_items(rng.below(8)) {
    label = random_typing(edit rng, name)
    if rng.below(4) == 0 and not entries.is_empty() {
      entries[rng.below(entries.size)].labels.push(label)
    } else {
      var entry = Entry { labels: [label], call: ["you", "Ann", "Bo"][rng.below(3)] }
      if rng.below(4) > 0 {
        entry.relation = ["son", "niece", "Ann's aunt"][rng.below(3)]
      }

      entries.push(entry)
    }
  }

  Frame { ..frame, caption_length: 1 + rng.below(40), resident: Resident(entries) }
}

fn entries_of(frame: Frame) -> List<Entry> { frame.resident?.entries else [] }

fn Sample.meaning_of(self, detail: Str) -> (Text?, Text?) {
  text = @entry.details.get(detail) else return (none, none)
  (_, place, year) = detail_texts.first_where(row => row.0 == text) else panic("it came from there")
  (place, year)
}

// Each part has a separator before it, unless it's the first.
fn punctuated(names: [Text], place: Text?, year: Text?) -> Text {
  var caption = names.join(", "), separator = if names.is_empty() { "" } else { " - " }
  for part in [place, year] {
    text = part else continue
    caption += separator + text
    separator = ", "
  }

  caption
}

// What a slide says, and the report's lines about the resident's file and the details.
data Words { names: List<Text>, caption: Text, lines: List<Text> }

fn Sample.expected_words(self, item: Str, frame: Frame) -> Words {
  people = visible_people(@wanted(item).shown(), @marks, entries_of(frame))
  everyone = people + cropped_out_people(@wanted(item).shown(), @marks, entries_of(frame))
  var names = people.map(mark => mark.name), lines = List<Text>()
  for entry in entries_of(frame) {
    at = people.find_where(mark => lists(entry, mark)) else continue
    if everyone.find_last_where(mark => lists(entry, mark)) == at {
      names[at] = entry.call
    } else {
      lines.push("{entry.labels[0]} is labeled more than once, so the labels are shown as typed")
    }
  }

  var parts = copy names, calls = List<Text>()
  for entry in entries_of(frame).filter(entry => everyone.count(mark => lists(entry, mark)) == 1) {
    relation = entry.relation else continue
    at = people.find_where(mark => lists(entry, mark)) else continue
    if parts.join(", ").size + relation.size + 3 <= frame.caption_length {
      parts[at] += " ({relation})"
    } else {
      calls.push(entry.call)
    }
  }

  if not calls.is_empty() {
    lines.push("these relations are left out: {calls.join(", ")}")
  }

  var place: Text? = none, year: Text? = none
  if frame.resident is not none {
    year = @meaning_of("date").1
    if punctuated(parts, none, year).size > frame.caption_length { year = none }
    place = @meaning_of("place").0
    if punctuated(parts, place, year).size > frame.caption_length { place = none }
  }

  var details = @entry.details.keys()
  if place is not none { details.retain(name => name != "place") }
  if year is not none { details.retain(name => name != "date") }
  if not details.is_empty() {
    lines.push("these details are left out: {details.join(", ")}")
  }

  Words { names, caption: punctuated(parts, place, year), lines }
}

// The stage that an album's item asks for.
fn Sample.wanted(self, item: Str) -> Stage {
  if item == @entry.id and @entry.preferred is none { return @stages[@stages.size - 1] }
  id = if item == @entry.id and @entry.preferred is some(preferred) { preferred[..] } else { item }
  @stages.first_where(stage => stage.id == id) else panic("the item is one of this photo's")
}

// Why the catalog is invalid, if this photo makes it so.
fn Sample.refusal(self) -> Text? {
  stage = try @stages.first_where(stage => stage.shown().is_empty())
  "{stage.id}: it's cropped to a corner that a tilt left empty"
}

// The labels of the people who are named for an item, and whom no entry lists.
fn Sample.strangers(self, item: Str, frame: Frame) -> List<Text> {
  entries = frame.resident?.entries else return []
  visible_people(@wanted(item).shown(), @marks, entries)
    .filter(mark => not entries.any(entry => lists(entry, mark)))
    .map(mark => mark.name)
}

fn closing_lines(strangers: [Text]) -> List<Text> {
  var lines = List<Text>()
  for at, name in strangers {
    if not strangers[..at].any(earlier => is_same_name(earlier, name)) {
      lines.push("{name}: isn't in the resident's file")
    }
  }

  lines
}

// The report's lines about the slide for an item.
fn Sample.expected_report(self, item: Str, frame: Frame) -> List<Text> {
  used = @wanted(item)
  grid = used.shown()
  var lines = List<Text>()
  if not used.tilts.is_empty() {
    lines.push("the tilt of {used.id} is left out: the frame only makes quarter turns")
  }

  lines += used.adjustments.map(name => "the adjustment \"{name}\" is left out") + @ignored
  lines += cropped_out_people(grid, @marks, entries_of(frame))
    .map(mark => "{mark.name} isn't named: cropped out of {used.id}")

  words = @expected_words(item, frame)
  length = words.caption.size
  if length > frame.caption_length {
    lines.push(
      "the caption takes {length} characters to name everyone, and the frame shows {frame.caption_length}"
    )
  }

  (lines + words.lines).map(line => "{@entry.id}: {line}")
}

// Checks the slide for an item, and returns what kind of slide it was.
fn Sample.check_slide(self, item: Str, shape: Shape, actual: Slide) -> Text {
  used = @wanted(item)
  version = used.shown()
  expect actual.photo == @entry.id and actual.file == @entry.file and actual.version == used.id

  shown = display(numbered_grid(@entry.width, @entry.height), actual)
  expect actual.names == expected_names(shown, @marks)
  expect actual.caption == expected_names(version, @marks).join(", ")

  Borders { left, top, right, bottom } = actual.borders
  expect has_shape(left + shown[0].size + right, top + shown.size + bottom, shape)

  // Any pixel may belong to a box that has no known place.
  harmless = harmless_crops(version, @marks, shape)
    .filter(window => not @has_unplaced_box or window == version)
  allowed = large_enough(harmless, version, shape)
  if allowed.is_empty() {
    expect shown == version
    expect right - left is 0 | 1 and bottom - top is 0 | 1 and min(right, bottom) == 0
    return if harmless.is_empty() { "bordered" } else { "too small" }
  }

  expect actual.borders == Borders {}
  expect allowed.has(shown)
  expect allowed.all(other => pixels(other).size <= pixels(shown).size)
  for other in allowed.filter(other => pixels(other).size == pixels(shown).size) {
    expect out_of_place(shown, version, @marks) <= out_of_place(other, version, @marks)
  }

  if shown.size < version.size and shown[0].size < version[0].size { "shrunk" } else { "cropped" }
}

// Only its words may differ from those of the slide that's made without the resident's file.
fn Sample.check_words(self, item: Str, frame: Frame, plain: Slide, actual: Slide) {
  words = @expected_words(item, frame)
  expect actual == Slide { ..plain, names: words.names, caption: words.caption }
}

fn slides_of(conversion: Conversion) -> List<Slide> {
  json.decode<FrameCatalog>(conversion.frame_catalog).slides
}

// Returns what kind of slide it was.
fn check_random_photo(edit rng: Rng) -> Text {
  size = random_size(edit rng)
  sample = if rng.below(6) == 0 {
    crowded_sample(edit rng)
  } else {
    random_sample(edit rng, "p", "p.jpg", size)
  }

  frame = random_frame(edit rng)
  (asked, again) = (sample.random_id(edit rng), sample.random_id(edit rng))
  album = catalog.Album { name: "All", items: [asked, again] }
  source = json.encode_deep(catalog.Catalog { photos: [sample.entry], albums: [album] })
  if sample.refusal() is some(reason) {
    expect convert(source, [], frame) fails catalog.Invalid { message } and message == reason
    return "refused"
  }

  conversion = convert(source, [], frame)
  skipped = "{again}: skipped in the album All: its original is already slide 1"
  expect conversion.report == sample.expected_report(asked, frame) + [skipped]

  slides = slides_of(conversion)
  expect slides.size == 1

  personal = with_random_resident(edit rng, frame)
  reworded = convert(source, [], personal)
  expect reworded.report
    == sample.expected_report(asked, personal)
      + [skipped]
      + closing_lines(sample.strangers(asked, personal))
  sample.check_words(asked, personal, slides[0], slides_of(reworded)[0])

  sample.check_slide(asked, frame.shape, slides[0])
}

test "matches the model" (seed: u32) {
  var rng = random.new(seed)
  _ = check_random_photo(edit rng)
}

test "matches the model on a long run that has every kind of slide" {
  set_time_limit(120s)

  // A crop that has to shrink past a remnant is rare, so it takes many photos to meet some.
  var rng = random.new(1), kinds = Map<Text, Int>()
  for _ in 0..24_000 { kinds.increment(check_random_photo(edit rng)) }
  expect kinds.size == 5 and kinds.all((_, count) => count >= 10)
}

// The slide for each of a photo's stages.
fn Sample.every_slide(self, frame: Frame) -> List<Slide> {
  @stages.flat_map(stage => {
    album = catalog.Album { name: "All", items: [stage.id] }
    source = json.encode_deep(catalog.Catalog { photos: [@entry], albums: [album] })
    slides_of(convert(source, [], frame))
  })
}

// Copies each of the original's labels to each version with no tilt, one at a time. Returns how
// many of the copies were mostly, but not wholly, outside their version.
fn check_copied_labels(edit rng: Rng) -> Int {
  sample = if rng.below(6) == 0 {
    crowded_sample(edit rng)
  } else {
    random_sample(edit rng, "p", "p.jpg", random_size(edit rng))
  }

  if sample.refusal() is not none { return 0 }
  frame = with_random_resident(edit rng, random_frame(edit rng))
  before = sample.every_slide(frame)
  var slivers = 0
  for label in sample.entry.labels {
    mark = sample.stages[0].mark(label.name, label.box) else continue
    for at, stage in sample.stages[1..] {
      if not stage.tilts.is_empty() { continue }
      var copied = copy sample
      copied.entry.versions[at].labels.push(catalog.Label {
        ..label,
        box: stage.box_around(mark.pixels),
      })

      expect copied.every_slide(frame) == before

      shown = pixels(stage.grid)
      if mark.count_in(shown) > 0 and not mark.is_visible(shown) { slivers += 1 }
    }
  }

  slivers
}

test "copying a box from the original to a version with no tilt changes no slide" {
  set_time_limit(120s)

  var rng = random.new(1), slivers = 0
  for _ in 0..3000 { slivers += check_copied_labels(edit rng) }
  expect slivers >= 100
}

// An upright strip, with any side of the original at its top. A column or two of each person who
// stood beside it is left.
fn upright_sample(edit rng: Rng) -> Sample {
  var sample = Sample { entry: catalog.Photo { id: "p", file: "p.jpg", width: 14, height: 14 } }
  grid = numbered_grid(14, 14)
  original = Stage.original("p", grid)
  var stage = Stage { ..original, id: "p-v1" }
  var turned = catalog.Version { id: "p-v1", edits: [:rotate(F64(rng.below(4)) * 90.0)] }
  if rng.below(2) == 0 { turned.edits.push(:mirror) }
  for step in turned.edits { stage.apply(step) }

  strip = Area { left: 4, top: 1, width: 3 + rng.below(4), height: 7 + rng.below(6) }
  for name in label_names.first_items(rng.below(5)) {
    depth = 1 + rng.below(2)
    left = if rng.below(2) == 0 { strip.left + depth - 5 } else { strip.left + strip.width - depth }
    box = Area { left, top: rng.below(8), width: 5, height: 1 + rng.below(12) }
    turned.labels.push(catalog.Label { name, box })
    sample.marks.push(stage.mark(name, box) else panic("the box reaches into the strip"))
  }

  cropped = catalog.Version { id: "p-v2", based_on: "p-v1", edits: [:crop(strip)] }
  sample.entry.versions = [turned, cropped]
  sample.stages = [original, stage, Stage { ..stage, id: "p-v2", grid: cut_out(stage.grid, strip) }]
  sample
}

test "upright pictures match the model, with and without remnants in the way" {
  set_time_limit(120s)

  var rng = random.new(1), kinds = Map<(Text, Int), Int>()
  for _ in 0..3000 {
    sample = upright_sample(edit rng)
    frame = random_frame(edit rng)
    album = catalog.Album { name: "All", items: ["p"] }
    source = json.encode_deep(catalog.Catalog { photos: [sample.entry], albums: [album] })
    conversion = convert(source, [], frame)
    expect conversion.report == sample.expected_report("p", frame)

    actual = slides_of(conversion)[0]
    kind = sample.check_slide("p", frame.shape, actual)
    version = sample.wanted("p").shown()
    if is_upright_with_nobody(version, sample.marks) {
      shown = display(sample.stages[0].grid, actual)
      kinds.increment((kind, rows_too_low(shown, version).sign()))
    }
  }

  // Crops of the full size and smaller ones each lay above the quarter, at it and below it.
  for kind in ["cropped", "shrunk"] {
    for side in -1..=1 { expect (kinds.get((kind, side)) else 0) >= 100 }
  }
}

// These are four different files.
const file_paths: List<Text> = ["old/a.jpg", "/old/a.jpg", "../old/a.jpg", "old/.a.jpg"]

fn random_spelling(edit rng: Rng, path: Str) -> Text {
  slash = ["/", "//", "/./"][rng.below(3)]
  start = if not path.starts_with("/") and rng.below(2) == 0 { "./" } else { "" }
  "{start}{path}".replace("/", slash)
}

const album_names: List<Text> = ["Family", "Trips", "Summer"]

// An item, with the names of the albums around it from the outermost in.
data Mention { item: Text, path: List<Text> }

// Adds each item to `mentions` as it's drawn, which is the order that the frame should have.
fn random_albums(
  edit rng: Rng,
  samples: [Sample],
  outer: [Text],
  edit mentions: List<Mention>,
) -> List<catalog.Album> {
  var shelf = List<catalog.Album>()
  for _ in 0..rng.below(4 - outer.size) {
    name = album_names[rng.below(album_names.size)]
    path: List<Text> = outer + [name]
    var items = List<catalog.Name>()
    for _ in 0..rng.below(3) {
      item: catalog.Name = if samples.get(rng.below(samples.size + 1)) is some(sample) {
        sample.random_id(edit rng)
      } else {
        "gone"
      }

      items.push(item)
      mentions.push(Mention { item, path })
    }

    shelf.push(catalog.Album {
      name,
      items,
      albums: random_albums(edit rng, samples, path, edit mentions),
    })
  }

  shelf
}

fn has_album(shelf: [catalog.Album], name: Str) -> Bool {
  shelf.any(album => album.name == name or has_album(album.albums, name))
}

fn Sample.has_id(self, id: Str) -> Bool { @stages.any(stage => stage.id == id) }

// Adds everyone who is labeled on another photo of the same file.
fn Sample.among(self, samples: [Sample]) -> Sample {
  var pooled = self
  for other in samples {
    if other.file != @file or other.entry.id == @entry.id { continue }
    if other.stages[0].grid == @stages[0].grid {
      pooled.marks += other.marks
    } else {
      for mark in other.marks {
        pooled.has_unplaced_box = true
        pooled.ignored.push(
          "the label for {mark.name} is ignored: it belongs to {other.entry.id}, which gives the file another size"
        )
      }
    }

    pooled.ignored += other.ignored
  }

  pooled
}

// Checks every slide and the whole report, given the mentions in the chosen albums. `plain` has
// the slides that are made without a resident's file.
fn check_sequence(
  conversion: Conversion,
  plain: [Slide],
  samples: [Sample],
  mentions: [Mention],
  is_every_album: Bool,
  frame: Frame,
) {
  written = json.decode<FrameCatalog>(conversion.frame_catalog)
  expect written.shape == frame.shape

  var files = List<Int>(), lines = List<Text>(), strangers = List<Text>()
  for mention in mentions {
    skipped = "{mention.item}: skipped in the album {mention.path[mention.path.size - 1]}"
    sample = samples.first_where(sample => sample.has_id(mention.item)) else {
      lines.push("{skipped}: the catalog has no such photo or version")
      continue
    }

    if files.find(sample.file) is some(at) {
      lines.push("{skipped}: its original is already slide {at + 1}")
      continue
    }

    expect files.size < written.slides.size
    pooled = sample.among(samples)
    _ = pooled.check_slide(mention.item, frame.shape, plain[files.size])
    pooled.check_words(mention.item, frame, plain[files.size], written.slides[files.size])
    files.push(sample.file)
    lines += pooled.expected_report(mention.item, frame)
    strangers += pooled.strangers(mention.item, frame)
  }

  for sample in samples {
    if is_every_album and not mentions.any(mention => sample.has_id(mention.item)) {
      lines.push("{sample.entry.id}: left out: it isn't in any album")
    }
  }

  expect written.slides.size == files.size
  expect conversion.report == lines + closing_lines(strangers)
}

// Returns the reports without and with a resident's file. There are none if the command was
// refused.
fn check_random_catalog(edit rng: Rng) -> List<Text> {
  // With four files among up to five photos, two often share one. Some disagree about its size.
  sizes = List.filled_by(file_paths.size, _ => random_size(edit rng))
  var samples = List<Sample>(), mentions = List<Mention>(), chosen = List<Text>()
  for number in 0..rng.below(6) {
    file = rng.below(sizes.size)
    size = if rng.below(4) == 0 { random_size(edit rng) } else { sizes[file] }
    spelling = random_spelling(edit rng, file_paths[file])
    samples.push(Sample { ..random_sample(edit rng, "p{number}", spelling, size), file })
  }

  shelf = random_albums(edit rng, samples, [], edit mentions)
  for _ in 0..rng.below(3) { chosen.push(album_names[rng.below(album_names.size)]) }
  frame = random_frame(edit rng)

  source =
    json.encode_deep(catalog.Catalog { photos: samples.map(sample => sample.entry), albums: shelf })
  if samples.filter_map(sample => sample.refusal()).first() is some(reason) {
    expect convert(source, chosen, frame) fails catalog.Invalid { message } and message == reason
    return []
  }

  if chosen.first_where(name => not has_album(shelf, name)) is some(name) {
    expect convert(source, chosen, frame) fails albums.NoSuchAlbum { name: missing }
      and missing == name
    return []
  }

  if not chosen.is_empty() {
    mentions = chosen.flat_map(name => mentions.filter(mention => mention.path.has(name)))
  }

  conversion = convert(source, chosen, frame)
  plain = slides_of(conversion)
  check_sequence(conversion, plain, samples, mentions, chosen.is_empty(), frame)

  personal = with_random_resident(edit rng, frame)
  reworded = convert(source, chosen, personal)
  check_sequence(reworded, plain, samples, mentions, chosen.is_empty(), personal)
  conversion.report + reworded.report
}

test "a whole catalog matches the model" (seed: u32) {
  var rng = random.new(seed)
  _ = check_random_catalog(edit rng)
}

test "whole catalogs match the model on a long run that has every kind of report line" {
  set_time_limit(120s)

  var rng = random.new(1), lines = List<Text>()
  for _ in 0..2000 { lines += check_random_catalog(edit rng) }
  for phrase in [
    "outside the picture",
    "another size",
    "the tilt of",
    "the adjustment",
    "these details",
    "cropped out",
    "the caption takes",
    "already slide",
    "no such photo",
    "in any album",
    "more than once",
    "these relations",
    "resident's file",
  ] {
    expect lines.count(line => line.contains(phrase)) >= 40
  }
}
