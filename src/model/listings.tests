// Which items the chosen albums have.
import ../catalog { Album }

// An item, with the names of the albums around it from the outermost in.
pub data Listing { item: Text, path: List<Text> }

// In the order that the frame should have.
fn listings_in(shelf: [Album], outer: [Text] = []) -> List<Listing> {
  var listings = List<Listing>()
  for album in shelf {
    path: List<Text> = outer + [album.name]
    for item in album.items { listings.push(Listing { item, path }) }
    listings += listings_in(album.albums, path)
  }

  listings
}

pub fn has_album(shelf: [Album], name: Str) -> Bool {
  shelf.any(album => album.name == name or has_album(album.albums, name))
}

// With no names, every album is chosen.
pub fn chosen_listings(shelf: [Album], names: [Text]) -> List<Listing> {
  listings = listings_in(shelf)
  if names.is_empty() { return listings }
  names.flat_map(name => listings.filter(listing => listing.path.has(name)))
}
