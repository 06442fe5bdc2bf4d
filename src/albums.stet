// Flattens the tree of albums into one list.
import ./catalog { Album }

// One mention of a photo or a version in an album.
pub data Entry { album: Text, item: Text }

pub data NoSuchAlbum { name: Text }

// Whether the entry is an item of this album, or of one inside it at any depth.
spec fn holds(album: Album, entry: Entry) -> Bool {
  (entry.album == album.name and any item in album.items { item == entry.item })
    or any inner in album.albums { holds(inner, entry) }
}

// Whether it's held by an album with this name, which is this one or one inside it.
spec fn holds_under(album: Album, name: Str, entry: Entry) -> Bool {
  (album.name == name and holds(album, entry))
    or any inner in album.albums { holds_under(inner, name, entry) }
}

// An album's own items come before those of the albums inside it.
fn entries_of(album: Album) -> List<Entry> {
  claim every entry: Entry { result.has(entry) == holds(album, entry) }

  album.items.map(item => Entry { album: album.name, item }) + album.albums.flat_map(entries_of)
}

// Returns the outermost albums that have this name.
fn albums_named(albums: [Album], name: Str) -> List<Album> {
  claim every entry: Entry {
    (any found in result { holds(found, entry) })
      == any album in albums { holds_under(album, name, entry) }
  }

  var outermost = List<Album>()
  for album in albums {
    if album.name == name {
      prove every entry: Entry {
        if holds_under(album, name, entry) { holds(album, entry) }
      } by {
        holds_all_under_it(album, name, entry)
      }

      outermost.push(album)
    } else {
      outermost += albums_named(album.albums, name)
    }
  }

  outermost
}

proof fn holds_all_under_it(album: Album, name: Str, entry: Entry) {
  claim if holds_under(album, name, entry) { holds(album, entry) }

  prove every inner in album.albums {
    if holds_under(inner, name, entry) { holds(inner, entry) }
  } by {
    holds_all_under_it(inner, name, entry)
  }
}

fn entries_under(albums: [Album], name: Str) -> List<Entry> {
  claim if succeeds {
    every entry: Entry {
      result.has(entry) == any album in albums { holds_under(album, name, entry) }
    }
  }

  found = albums_named(albums, name)
  if found.is_empty() { fail NoSuchAlbum { name } }
  found.flat_map(entries_of)
}

// Returns the entries of the named albums in the order of `names`, or of all if there are no names.
pub fn flatten(albums: [Album], names: [Text]) -> List<Entry> {
  // No item of a chosen album is lost, and no other is taken.
  claim if succeeds {
    every entry: Entry {
      result.has(entry)
        == if names.is_empty() {
          any album in albums { holds(album, entry) }
        } else {
          any name in names {
            any album in albums { holds_under(album, name, entry) }
          }
        }
    }
  }

  if names.is_empty() { return albums.flat_map(entries_of) }
  names.flat_map(name => entries_under(albums, name))
}
