// All the catalog's photos, found by their own ids or by those of their versions.
import ./catalog { Invalid }
import ./label { Label }
import ./originals { Original, original_of }
import ./photo { Photo }

pub type Library {
  pub readonly photos: List<Photo>,
  positions: Map<Text, Size>,
  imports: Map<Original, List<Size>>,  // the positions of the photos that have each file
}
  claim is_index_of(@positions, @photos)
  claim are_imports_of(@imports, @photos)

// Whether each id leads to the photo that has it. So no two photos share one.
spec fn is_index_of(positions: Map<Text, Size>, photos: [Photo]) -> Bool {
  (every id, at in positions { at < photos.size and photos[at].has_id(id) })
    and every at, photo in photos {
      every id: Text {
        if photo.has_id(id) { positions.get(id) == at }
      }
    }
}

spec fn are_imports_of(imports: Map<Original, List<Size>>, photos: [Photo]) -> Bool {
  (every at, photo in photos {
    imports.get(original_of(photo.file)) is some(found) and found.has(at)
  })
    and every original, found in imports {
      every at in found {
        at < photos.size and original_of(photos[at].file) == original
      }
    }
}

fn imports_of(photos: [Photo]) -> Map<Original, List<Size>> {
  claim are_imports_of(result, photos)

  var imports = Map<Original, List<Size>>()
  for at, photo in photos {
    invariant are_imports_of(imports, photos[..at])

    imports.get_or_insert(original_of(photo.file), []).push(at)
  }

  imports
}

pub fn Library.new(entries: [catalog.Photo]) -> Library {
  claim if succeeds { result.photos.size == entries.size }
  claim if succeeds {
    every at, entry in entries { identical(result.photos[at], Photo(entry)) }
  }

  var photos = List<Photo>(), positions = Map<Text, Size>()
  for position, entry in entries {
    invariant photos.size == position and is_index_of(positions, photos)

    photo = Photo(entry)
    ids = photo.ids()
    spec before = positions
    for done, id in ids {
      invariant every other: Text {
        positions.get(other) == if ids[..done].has(other) { position } else { before.get(other) }
      }

      invariant every other in ids[..done] { not before.has(other) }

      if positions.has(id) { fail Invalid { message: "the id {id} is used twice" } }
      positions[id] = position
    }

    photos.push(photo)
  }

  imports = imports_of(photos)
  Library { photos, positions, imports }
}

pub fn Library.photo_for(self, id: Str) -> read Photo? {
  claim never panics
  claim (result is none) == every photo in @photos { not photo.has_id(id) }
  claim every photo in @photos {
    if photo.has_id(id) { result is some(found) and identical(found, photo) }
  }

  @photos[try @positions.get(id)]
}

// Returns the photo with the labels of every import of its file, its own first.
pub fn Library.with_all_labels(self, photo: Photo) -> Photo {
  claim result.differs_only_in_labels(photo) and result.has_labels_of(photo)
  claim every other in @photos {
    if is_other_import(other, photo) { result.has_labels_of(other) }
  }

  claim every label in result.labels { @is_label_of(label, photo) }

  var pooled = photo
  found = @imports[original_of(photo.file)]
  for done, at in found {
    invariant every earlier in found[..done] {
      @photos[earlier].id == photo.id or pooled.has_labels_of(@photos[earlier])
    }

    if @photos[at].id != photo.id { pooled.add_labels_of(@photos[at]) }
  }

  pooled
}

spec fn is_other_import(other: Photo, photo: Photo) -> Bool {
  original_of(other.file) == original_of(photo.file) and other.id != photo.id
}

spec fn Library.is_label_of(self, label: Label, photo: Photo) -> Bool {
  photo.labels.has(label) or any other in @photos {
    is_other_import(other, photo) and other.bounds == photo.bounds and other.labels.has(label)
  }
}

test "no id may belong to two photos" {
  first = catalog.Photo { id: "a", file: "a.jpg", width: 1, height: 1 }
  second = catalog.Photo { ..first, id: "b", versions: [catalog.Version { id: "a" }] }
  expect Library([first, second]) fails Invalid { message: "the id a is used twice" }
}
