// Compares the whole conversion with the model in model/, on the catalogs from generate.tests.
import random { Rng }
import ./generate {
  crowded_photo, random_album_names, random_catalog, random_frame, random_id, random_photo,
  random_size, upright_photo, with_random_resident,
}
import ./helpers { label_at, with_album }
import ./model/crops {
  harmless_crops, has_shape, is_upright_with_nobody, large_enough, out_of_place, rows_too_low,
}
import ./model/grid { display, numbered_grid, pixels }
import ./model/listings { Listing, chosen_listings, has_album }
import ./model/marks { expected_names }
import ./model/photos { PhotoModel }
import ./model/words { closing_lines, expected_report, expected_words, strangers_in }
import ./shape { Borders }

// Checks the slide for an item, and returns what kind of slide it was.
fn PhotoModel.check_slide(self, item: Str, shape: Shape, actual: Slide) -> Text {
  used = @wanted(item)
  version = used.shown()
  expect actual.photo == @entry.id and actual.file == @entry.file and actual.version == used.id

  shown = display(numbered_grid(@entry.width, @entry.height), actual)
  expect actual.names == expected_names(shown, @marks)
  expect actual.caption == expected_names(version, @marks).join(", ")

  Borders { left, top, right, bottom } = actual.borders
  expect has_shape(left + shown[0].size + right, top + shown.size + bottom, shape)

  // Any pixel may belong to a box that has no known place.
  harmless = harmless_crops(version, @marks, shape)
    .filter(window => not @has_unplaced_box or window == version)
  allowed = large_enough(harmless, version, shape)
  if allowed.is_empty() {
    expect shown == version
    expect right - left is 0 | 1 and bottom - top is 0 | 1 and min(right, bottom) == 0
    return if harmless.is_empty() { "bordered" } else { "too small" }
  }

  expect actual.borders == Borders {}
  expect allowed.has(shown)
  expect allowed.all(other => pixels(other).size <= pixels(shown).size)
  for other in allowed.filter(other => pixels(other).size == pixels(shown).size) {
    expect out_of_place(shown, version, @marks) <= out_of_place(other, version, @marks)
  }

  if shown.size < version.size and shown[0].size < version[0].size { "shrunk" } else { "cropped" }
}

// Only its words may differ from those of the slide that's made without the resident's file.
fn PhotoModel.check_words(self, item: Str, frame: Frame, plain: Slide, actual: Slide) {
  words = expected_words(self, item, frame)
  expect actual == Slide { ..plain, names: words.names, caption: words.caption }
}

fn slides_of(conversion: Conversion) -> List<Slide> {
  json.decode<FrameCatalog>(conversion.frame_catalog).slides
}

// A catalog of one photo, whose one album has these items.
fn source_with(photo: catalog.Photo, items: [catalog.Name]) -> Text {
  json.encode_deep(with_album([photo], items))
}

// Returns what kind of slide it was.
fn check_random_photo(edit rng: Rng) -> Text {
  size = random_size(edit rng)
  photo = if rng.below(6) == 0 {
    crowded_photo(edit rng)
  } else {
    random_photo(edit rng, "p", size)
  }

  model = PhotoModel.of(photo)
  frame = random_frame(edit rng)
  (asked, again) = (random_id(edit rng, photo), random_id(edit rng, photo))
  source = source_with(photo, [asked, again])
  if model.refusal() is some(reason) {
    expect convert(source, [], frame) fails catalog.Invalid { message } and message == reason
    return "refused"
  }

  conversion = convert(source, [], frame)
  skipped = "{again}: skipped in the album All: its original is already slide 1"
  expect conversion.report == expected_report(model, asked, frame) + [skipped]

  slides = slides_of(conversion)
  expect slides.size == 1

  personal = with_random_resident(edit rng, frame)
  reworded = convert(source, [], personal)
  expect reworded.report
    == expected_report(model, asked, personal)
      + [skipped]
      + closing_lines(strangers_in(model, asked, personal))
  model.check_words(asked, personal, slides[0], slides_of(reworded)[0])

  model.check_slide(asked, frame.shape, slides[0])
}

test "matches the model" (seed: u32) {
  var rng = random.new(seed)
  _ = check_random_photo(edit rng)
}

test "matches the model on a long run that has every kind of slide" {
  set_time_limit(120s)

  // A crop that has to shrink past a remnant is rare, so it takes many photos to meet some.
  var rng = random.new(1), kinds = Map<Text, Int>()
  for _ in 0..24_000 { kinds.increment(check_random_photo(edit rng)) }
  expect kinds.size == 5 and kinds.all((_, count) => count >= 10)
}

// The slide for the original and for each version.
fn every_slide(photo: catalog.Photo, frame: Frame) -> List<Slide> {
  ids: List<catalog.Name> = [photo.id] + photo.versions.map(version => version.id)
  ids.flat_map(id => slides_of(convert(source_with(photo, [id]), [], frame)))
}

// Copies each of the original's labels to each version with no tilt, one at a time. Returns how
// many of the copies were mostly, but not wholly, outside their version.
fn check_copied_labels(edit rng: Rng) -> Int {
  photo = if rng.below(6) == 0 {
    crowded_photo(edit rng)
  } else {
    random_photo(edit rng, "p", random_size(edit rng))
  }

  model = PhotoModel.of(photo)
  if model.refusal() is not none { return 0 }
  frame = with_random_resident(edit rng, random_frame(edit rng))
  before = every_slide(photo, frame)
  var slivers = 0
  for label in photo.labels {
    mark = model.stages[0].mark(label.name, label.box) else continue
    for at, stage in model.stages[1..] {
      if not stage.tilts.is_empty() { continue }
      var copied = copy photo
      copied.versions[at].labels.push(label_at(label.name, stage.box_around(mark.pixels)))
      expect every_slide(copied, frame) == before

      shown = pixels(stage.grid)
      if mark.count_in(shown) > 0 and not mark.is_visible(shown) { slivers += 1 }
    }
  }

  slivers
}

test "copying a box from the original to a version with no tilt changes no slide" {
  set_time_limit(120s)

  var rng = random.new(1), slivers = 0
  for _ in 0..3000 { slivers += check_copied_labels(edit rng) }
  expect slivers >= 100
}

test "upright pictures match the model, with and without remnants in the way" {
  set_time_limit(120s)

  var rng = random.new(1), kinds = Map<(Text, Int), Int>()
  for _ in 0..3000 {
    model = PhotoModel.of(upright_photo(edit rng))
    frame = random_frame(edit rng)
    conversion = convert(source_with(model.entry, ["p"]), [], frame)
    expect conversion.report == expected_report(model, "p", frame)

    actual = slides_of(conversion)[0]
    kind = model.check_slide("p", frame.shape, actual)
    version = model.wanted("p").shown()
    if is_upright_with_nobody(version, model.marks) {
      shown = display(model.stages[0].grid, actual)
      kinds.increment((kind, rows_too_low(shown, version).sign()))
    }
  }

  // Crops of the full size and smaller ones each lay above the quarter, at it and below it.
  for kind in ["cropped", "shrunk"] {
    for side in -1..=1 { expect (kinds.get((kind, side)) else 0) >= 100 }
  }
}

// Checks every slide and the whole report, given the listings in the chosen albums. `plain` has
// the slides that are made without a resident's file.
fn check_sequence(
  conversion: Conversion,
  plain: [Slide],
  models: [PhotoModel],
  listings: [Listing],
  is_every_album: Bool,
  frame: Frame,
) {
  written = json.decode<FrameCatalog>(conversion.frame_catalog)
  expect written.shape == frame.shape

  var files = List<Int>(), lines = List<Text>(), strangers = List<Text>()
  for listing in listings {
    skipped = "{listing.item}: skipped in the album {listing.path[listing.path.size - 1]}"
    model = models.first_where(model => model.has_id(listing.item)) else {
      lines.push("{skipped}: the catalog has no such photo or version")
      continue
    }

    if files.find(model.file) is some(at) {
      lines.push("{skipped}: its original is already slide {at + 1}")
      continue
    }

    expect files.size < written.slides.size
    pooled = model.among(models)
    _ = pooled.check_slide(listing.item, frame.shape, plain[files.size])
    pooled.check_words(listing.item, frame, plain[files.size], written.slides[files.size])
    files.push(model.file)
    lines += expected_report(pooled, listing.item, frame)
    strangers += strangers_in(pooled, listing.item, frame)
  }

  for model in models {
    if is_every_album and not listings.any(listing => model.has_id(listing.item)) {
      lines.push("{model.entry.id}: left out: it isn't in any album")
    }
  }

  expect written.slides.size == files.size
  expect conversion.report == lines + closing_lines(strangers)
}

// Returns the reports without and with a resident's file. There are none if the command was
// refused.
fn check_random_catalog(edit rng: Rng) -> List<Text> {
  drawn = random_catalog(edit rng)
  chosen = random_album_names(edit rng)
  frame = random_frame(edit rng)

  (photos, shelf) = (drawn.catalog.photos, drawn.catalog.albums)
  models = List.filled_by(photos.size, at => PhotoModel.of(photos[at], drawn.files[at]))
  source = json.encode_deep(drawn.catalog)
  if models.filter_map(model => model.refusal()).first() is some(reason) {
    expect convert(source, chosen, frame) fails catalog.Invalid { message } and message == reason
    return []
  }

  if chosen.first_where(name => not has_album(shelf, name)) is some(name) {
    expect convert(source, chosen, frame) fails albums.NoSuchAlbum { name: missing }
      and missing == name
    return []
  }

  listings = chosen_listings(shelf, chosen)
  conversion = convert(source, chosen, frame)
  plain = slides_of(conversion)
  check_sequence(conversion, plain, models, listings, chosen.is_empty(), frame)

  personal = with_random_resident(edit rng, frame)
  reworded = convert(source, chosen, personal)
  check_sequence(reworded, plain, models, listings, chosen.is_empty(), personal)
  conversion.report + reworded.report
}

test "a whole catalog matches the model" (seed: u32) {
  var rng = random.new(seed)
  _ = check_random_catalog(edit rng)
}

test "whole catalogs match the model on a long run that has every kind of report line" {
  set_time_limit(120s)

  var rng = random.new(1), lines = List<Text>()
  for _ in 0..2000 { lines += check_random_catalog(edit rng) }
  for phrase in [
    "outside the picture",
    "another size",
    "the tilt of",
    "the adjustment",
    "these details",
    "cropped out",
    "the caption takes",
    "already slide",
    "no such photo",
    "in any album",
    "more than once",
    "these relations",
    "resident's file",
  ] {
    expect lines.count(line => line.contains(phrase)) >= 40
  }
}
