// Random catalogs and frames, small enough for the model. Nothing here says what the answer is.
import random { Rng }
import ./catalog { Album, Catalog, Edit, Label, Name, Photo, Version }
import ./helpers { area, label_at, photo_of }
import ./model/grid { numbered_grid }
import ./model/photos { detail_texts }
import ./model/stages { Stage }
import ./resident { Entry, Resident }
import ./shape { Shape }
import ./slide { Frame }

const label_names: List<Text> = ["Ann", "Ann Lee", "Ann Ward", "Bob Lee"]

fn random_typing(edit rng: Rng, name: Str) -> Name {
  if rng.below(5) == 0 { "{name.upper_ascii()} " } else { Text(name) }
}

fn random_labels(edit rng: Rng, width: Int, height: Int, most: Int = 2) -> List<Label> {
  List.filled_by(rng.below(most + 1), _ => {
    name = random_typing(edit rng, label_names[rng.below(label_names.size)])
    (left, top) = (rng.below(width + 1) - 1, rng.below(height + 1) - 1)
    label_at(name, area(left, top, 1 + rng.below(5), 1 + rng.below(5)))
  })
}

// A crop stays within the stage's grid.
fn random_edit(edit rng: Rng, stage: Stage) -> Edit {
  match rng.below(20) {
    // Multiples of 15 degrees are where ties happen, and where corners land on whole pixels.
    0 => :rotate(F64(rng.below(49) - 24) * 15.0)
    1 => :rotate(F64(rng.below(2881) - 1440) / 4.0)
    2..=4 => :rotate(F64(rng.below(9) - 4) * 90.0)
    5 | 6 => :adjust(["sepia", "brighter"][rng.below(2)])
    7..=9 => :mirror
    10..=12 => :flip

    // A tilt may have left this corner empty.
    13 if not stage.tilts.is_empty() => :crop(area(0, 0, 1, 1))
    else => {
      (width, height) = (stage.grid[0].size, stage.grid.size)
      left = rng.below(width) / 2
      top = rng.below(height) / 2
      right = width - rng.below(width - left) / 2
      bottom = height - rng.below(height - top) / 2
      :crop(area(left, top, right - left, bottom - top))
    }
  }
}

// The model's stages only tell it each picture's size, and whether that's tilted.
fn random_versions(edit rng: Rng, photo: Photo) -> List<Version> {
  var stages: List<Stage> = [Stage.original(photo.id, numbered_grid(photo.width, photo.height))]
  var versions = List<Version>()
  for _ in 0..rng.below(4) {
    parent = rng.below(stages.size)
    var version = Version { id: "{photo.id}-v{stages.size}" }
    var stage = Stage { ..stages[parent], id: version.id }
    for _ in 0..rng.below(5) {
      step = random_edit(edit rng, stage)
      stage.apply(step)
      version.edits.push(step)
    }

    version.labels = random_labels(edit rng, stage.grid[0].size, stage.grid.size)
    if parent > 0 or rng.below(2) == 0 { version.based_on = Name(stages[parent].id) }
    versions.push(version)
    stages.push(stage)
  }

  versions
}

// The photo's own, or that of one of its versions.
pub fn random_id(edit rng: Rng, photo: Photo) -> Name {
  at = rng.below(photo.versions.size + 1)
  if at == 0 { photo.id } else { photo.versions[at - 1].id }
}

pub fn random_size(edit rng: Rng) -> (Int, Int) { (1 + rng.below(10), 1 + rng.below(10)) }

pub fn random_photo(edit rng: Rng, id: Name, size: (Int, Int)) -> Photo {
  (width, height) = size
  var photo = photo_of(id, width, height, random_labels(edit rng, width, height))
  photo.versions = random_versions(edit rng, photo)
  if rng.below(3) == 0 { photo.preferred = random_id(edit rng, photo) }
  for name in ["place", "title", "date"] {
    (text, _, _) = detail_texts[rng.below(detail_texts.size)]
    if rng.below(3) == 0 { photo.details[name] = text }
  }

  photo
}

// A crowd that's cropped to its middle, which leaves remnants on every side.
pub fn crowded_photo(edit rng: Rng) -> Photo {
  labels = random_labels(edit rng, 14, 14, most: 12)
  middle = area(4, 4, 3 + rng.below(4), 3 + rng.below(4))
  photo_of("p", 14, 14, labels, [Version { id: "p-v1", edits: [:crop(middle)] }])
}

// An upright strip, with any side of the original at its top. A column or two of each person who
// stood beside it is left.
pub fn upright_photo(edit rng: Rng) -> Photo {
  var turned = Version { id: "p-v1", edits: [:rotate(F64(rng.below(4)) * 90.0)] }
  if rng.below(2) == 0 { turned.edits.push(:mirror) }

  strip = area(4, 1, 3 + rng.below(4), 7 + rng.below(6))
  for name in label_names.first_items(rng.below(5)) {
    depth = 1 + rng.below(2)
    left = if rng.below(2) == 0 { strip.left + depth - 5 } else { strip.left + strip.width - depth }
    turned.labels.push(label_at(name, area(left, rng.below(8), 5, 1 + rng.below(12))))
  }

  cropped = Version { id: "p-v2", based_on: "p-v1", edits: [:crop(strip)] }
  photo_of("p", 14, 14, versions: [turned, cropped])
}

// These are four different files.
const file_paths: List<Text> = ["old/a.jpg", "/old/a.jpg", "../old/a.jpg", "old/.a.jpg"]

fn random_spelling(edit rng: Rng, path: Str) -> Text {
  slash = ["/", "//", "/./"][rng.below(3)]
  start = if not path.starts_with("/") and rng.below(2) == 0 { "./" } else { "" }
  "{start}{path}".replace("/", slash)
}

const album_names: List<Text> = ["Family", "Trips", "Summer"]

fn random_albums(edit rng: Rng, photos: [Photo], depth: Int = 0) -> List<Album> {
  var shelf = List<Album>()
  for _ in 0..rng.below(4 - depth) {
    var album = Album { name: album_names[rng.below(album_names.size)] }
    for _ in 0..rng.below(3) {
      at = rng.below(photos.size + 1)
      album.items.push(if at < photos.size { random_id(edit rng, photos[at]) } else { "gone" })
    }

    album.albums = random_albums(edit rng, photos, depth + 1)
    shelf.push(album)
  }

  shelf
}

pub data RandomCatalog {
  catalog: Catalog,
  files: List<Int>,  // which file each photo really has, however it's spelled
}

pub fn random_catalog(edit rng: Rng) -> RandomCatalog {
  // With four files among up to five photos, two often share one. Some disagree about its size.
  sizes = List.filled_by(file_paths.size, _ => random_size(edit rng))
  var photos = List<Photo>(), files = List<Int>()
  for number in 0..rng.below(6) {
    file = rng.below(sizes.size)
    size = if rng.below(4) == 0 { random_size(edit rng) } else { sizes[file] }
    spelling = random_spelling(edit rng, file_paths[file])
    photos.push(Photo { ..random_photo(edit rng, "p{number}", size), file: spelling })
    files.push(file)
  }

  albums = random_albums(edit rng, photos)
  RandomCatalog { catalog: Catalog { photos, albums }, files }
}

// What `--album` might be given.
pub fn random_album_names(edit rng: Rng) -> List<Text> {
  List.filled_by(rng.below(3), _ => album_names[rng.below(album_names.size)])
}

pub fn random_frame(edit rng: Rng) -> Frame {
  shape = Shape { width: 1 + rng.below(4), height: 1 + rng.below(4) }
  Frame { shape, caption_length: 1 + rng.below(25) }
}

// Some labels share an entry and some have none. A call may be another entry's, or somebody's
// label.
pub fn with_random_resident(edit rng: Rng, frame: Frame) -> Frame {
  var names = label_names, entries = List<Entry>()
  rng.shuffle(edit names)
  for name in names.first_items(rng.below(8)) {
    label = random_typing(edit rng, name)
    if rng.below(4) == 0 and not entries.is_empty() {
      entries[rng.below(entries.size)].labels.push(label)
    } else {
      var entry = Entry { labels: [label], call: ["you", "Ann", "Bo"][rng.below(3)] }
      if rng.below(4) > 0 {
        entry.relation = ["son", "niece", "Ann's aunt"][rng.below(3)]
      }

      entries.push(entry)
    }
  }

  Frame { ..frame, caption_length: 1 + rng.below(40), resident: Resident(entries) }
}
