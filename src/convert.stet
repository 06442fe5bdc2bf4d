// The whole conversion, from the library's JSON to the frame's. It uses no ports.
import json { Json }
import ./albums
import ./catalog
import ./library { Library }
import ./sequence
import ./shape { Shape }
import ./slide { Frame, Slide }

pub data FrameCatalog { shape: Shape, slides: List<Slide> }

FrameCatalog is Json

pub data Conversion { frame_catalog: Text, report: List<Text> }

// With no album names, it converts every album.
pub fn convert(source: [u8], album_names: [Text], frame: Frame) -> Conversion uses nothing {
  // What's written is the sequence of the chosen albums, and each of its notes has a line.
  claim if succeeds {
    given = catalog.parse(source)
    photos = Library(given.photos)
    chosen = albums.flatten(given.albums, album_names)
    wanted = sequence.build(photos, chosen, frame)
    unused = sequence.photos_in_no_album(photos, chosen)
    json.means(result.frame_catalog, FrameCatalog { shape: frame.shape, slides: wanted.slides })
      and (every note in wanted.notes { result.report.has(note.line()) })
      and if album_names.is_empty() {
        every note in unused { result.report.has(note.line()) }
      }
  }

  parsed = catalog.parse(source)
  library = Library(parsed.photos)
  entries = albums.flatten(parsed.albums, album_names)
  built = sequence.build(library, entries, frame)
  unmatched = built.unmatched_labels()

  // Someone who names albums means to leave the other photos out, so those aren't reported.
  var notes = built.notes
  if album_names.is_empty() { notes += sequence.photos_in_no_album(library, entries) }
  notes += unmatched

  Conversion {
    frame_catalog: json.pretty(json.encode(FrameCatalog {
      shape: frame.shape,
      slides: built.slides,
    })) + "\n",
    report: notes.map(note => note.line()),
  }
}
