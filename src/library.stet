// All the catalog's photos, found by their own ids or by those of their versions.
import ./catalog { Invalid }
import ./photo { Photo }

pub type Library { pub readonly photos: List<Photo>, positions: Map<Text, Size> }
  claim is_index_of(@positions, @photos)

// Whether each id leads to the photo that has it. So no two photos share one.
spec fn is_index_of(positions: Map<Text, Size>, photos: [Photo]) -> Bool {
  (every id, at in positions { at < photos.size and photos[at].has_id(id) })
    and every at, photo in photos {
      every id: Text {
        if photo.has_id(id) { positions.get(id) == at }
      }
    }
}

pub fn Library.new(entries: [catalog.Photo]) -> Library {
  claim if succeeds { result.photos.size == entries.size }
  claim if succeeds {
    every at, entry in entries { identical(result.photos[at], Photo(entry)) }
  }

  var photos = List<Photo>(), positions = Map<Text, Size>()
  for position, entry in entries {
    invariant photos.size == position and is_index_of(positions, photos)

    photo = Photo(entry)
    ids = photo.ids()
    spec before = positions
    for done, id in ids {
      invariant every other: Text {
        positions.get(other) == if ids[..done].has(other) { position } else { before.get(other) }
      }

      invariant every other in ids[..done] { not before.has(other) }

      if positions.has(id) { fail Invalid { message: "the id {id} is used twice" } }
      positions[id] = position
    }

    photos.push(photo)
  }

  Library { photos, positions }
}

pub fn Library.photo_for(self, id: Str) -> read Photo? {
  claim never panics
  claim (result is none) == every photo in @photos { not photo.has_id(id) }
  claim every photo in @photos {
    if photo.has_id(id) { result is some(found) and identical(found, photo) }
  }

  @photos[try @positions.get(id)]
}

test "no id may belong to two photos" {
  first = catalog.Photo { id: "a", file: "a.jpg", width: 1, height: 1 }
  second = catalog.Photo { ..first, id: "b", versions: [catalog.Version { id: "a" }] }
  expect Library([first, second]) fails Invalid { message: "the id a is used twice" }
}
