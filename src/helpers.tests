// The boxes, labels, photos, catalogs and residents' files that tests are made of.
import ./catalog { Album, Area, Catalog, Edit, Name, Offset, Photo, Version }
import ./geometry { Length, Rect }
import ./label { Drawing, Label }

pub fn area(left: Offset, top: Offset, width: Length, height: Length) -> Area {
  Area { left, top, width, height }
}

// A label as the catalog gives it.
pub fn label_at(name: Name, box: Area) -> catalog.Label { catalog.Label { name, box } }

// A label as the program keeps it, once it has been drawn on the original.
pub fn labeled(name: Str, box: Rect) -> Label {
  Label(name, box, Drawing { version: "original", outline: box })
}

// Its file is named after its id.
pub fn photo_of(
  id: Name,
  width: Length,
  height: Length,
  labels: [catalog.Label] = [],
  versions: [Version] = [],
  details: [(Name, Text)] = [],
) -> Photo {
  Photo { id, file: "{id}.jpg", width, height, labels, versions, details: Map.of_pairs(details) }
}

// Adds a version, whose id is the photo's with "-v". The labels are drawn after its edits.
pub fn edited(take photo: Photo, edits: [Edit], labels: [catalog.Label] = []) -> Photo {
  photo.versions.push(Version { id: "{photo.id}-v", edits, labels })
  photo
}

// A catalog with one album, All, which has these items.
pub fn with_album(photos: [Photo], items: [Name]) -> Catalog {
  Catalog { photos, albums: [Album { name: "All", items }] }
}

const margaret = `{"labels": ["Margaret Lee", "Mum"], "call": "you"}`
const daughter = `{"labels": ["Ann Ward", "Ann Lee"], "call": "Ann", "relation": "your daughter"}`
const son = `{"labels": ["Robert Lee"], "call": "Bob", "relation": "your son"}`

// Margaret's file, with any other entries after those of her children.
pub fn whos_who(others: [Text] = []) -> Text {
  entries: List<Text> = [margaret, daughter, son]
  "\{\"people\": [{(entries + others).join(", ")}]}"
}
