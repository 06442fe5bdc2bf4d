// All the catalog's photos, found by their own ids or by those of their versions.
import ./catalog { Invalid }
import ./photo { Photo }

pub type Library { pub readonly photos: List<Photo> = [], positions: Map<Text, Size> = Map() }

pub fn Library.new(entries: [catalog.Photo]) -> Library {
  var library = Library {}
  for position, entry in entries {
    photo = Photo(entry)
    for id in photo.ids() {
      if library.positions.has(id) { fail Invalid { message: "the id {id} is used twice" } }
      library.positions[id] = position
    }

    library.photos.push(photo)
  }

  library
}

pub fn Library.photo_for(self, id: Str) -> read Photo? { @photos[try @positions.get(id)] }

test "no id may belong to two photos" {
  first = catalog.Photo { id: "a", file: "a.jpg", width: 1, height: 1 }
  second = catalog.Photo { ..first, id: "b", versions: [catalog.Version { id: "a" }] }
  expect Library([first, second]) fails Invalid { message: "the id a is used twice" }
}
