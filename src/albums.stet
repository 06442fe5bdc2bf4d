// Flattens the tree of albums into one list.
import ./catalog { Album }

// One mention of a photo or a version in an album.
pub data Entry { album: Text, item: Text }

pub data NoSuchAlbum { name: Text }

// An album's own items come before those of the albums inside it.
fn entries_of(album: Album) -> List<Entry> {
  album.items.map(item => Entry { album: album.name, item }) + album.albums.flat_map(entries_of)
}

// Returns the outermost albums that have this name.
fn albums_named(albums: [Album], name: Str) -> List<Album> {
  albums.flat_map(album => if album.name == name {
    [album]
  } else {
    albums_named(album.albums, name)
  })
}

// Returns the entries of the named albums in the order of `names`, or of all if there are no names.
pub fn flatten(albums: [Album], names: [Text]) -> List<Entry> {
  if names.is_empty() { return albums.flat_map(entries_of) }
  names.flat_map(name => {
    found = albums_named(albums, name)
    if found.is_empty() { fail NoSuchAlbum { name } }
    found.flat_map(entries_of)
  })
}
