// The whole conversion, from the library's JSON to the frame's. It uses no ports.
import json { Json }
import ./albums
import ./catalog
import ./library { Library }
import ./sequence
import ./shape { Shape }
import ./slide { Frame, Slide }

pub data FrameCatalog { shape: Shape, slides: List<Slide> }

FrameCatalog is Json

pub data Conversion { frame_catalog: Text, report: List<Text> }

// With no album names, it converts every album.
pub fn convert(source: [u8], album_names: [Text], frame: Frame) -> Conversion uses nothing {
  parsed = catalog.parse(source)
  library = Library(parsed.photos)
  entries = albums.flatten(parsed.albums, album_names)
  built = sequence.build(library, entries, frame)

  // Someone who names albums means to leave the other photos out, so those aren't reported.
  var notes = built.notes
  if album_names.is_empty() { notes += sequence.photos_in_no_album(library, entries) }

  Conversion {
    frame_catalog: json.pretty(json.encode(FrameCatalog {
      shape: frame.shape,
      slides: built.slides,
    })) + "\n",
    report: notes.map(note => note.line()),
  }
}
