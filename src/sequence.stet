// The flat sequence of slides that the frame shows.
import ./albums { Entry }
import ./library { Library }
import ./report { Note }
import ./slide { Frame, Slide }

// An original is known by its file, so one that was imported twice under two ids is still shown
// once.
pub type Sequence {
  pub readonly slides: List<Slide> = [],
  pub readonly notes: List<Note> = [],
  positions: Map<Text, Size> = Map(),  // of each file's slide
}
  // No original appears twice.
  claim every later in 0..@slides.size {
    every earlier in 0..later { @slides[earlier].file != @slides[later].file }
  }

  claim every at, slide in @slides { @positions.get(slide.file) == at }
  claim every file, at in @positions { at < @slides.size and @slides[at].file == file }

spec fn Sequence.shows(self, file: Text) -> Bool {
  any slide in @slides { slide.file == file }
}

// The first entry for an original decides its place and its version.
fn Sequence.add(edit self, library: Library, entry: Entry, frame: Frame) {
  photo = library.photo_for(entry.item)
    else return @notes.push(Note { id: entry.item, omission: :unknown_item(entry.album) })

  if @positions.get(photo.file) is some(at) {
    return @notes.push(Note { id: entry.item, omission: :repeat(entry.album, at + 1) })
  }

  (prepared, omissions) = slide.prepare(photo, entry.item, frame)
  @positions[photo.file] = @slides.size
  @slides.push(prepared)
  for omission in omissions { @notes.push(Note { id: photo.id, omission }) }
}

pub fn build(library: Library, entries: [Entry], frame: Frame) -> Sequence {
  // Every original that an entry asks for appears, and no other does.
  claim every entry in entries {
    if library.photo_for(entry.item) is some(photo) { result.shows(photo.file) }
  }

  claim every shown in result.slides {
    any entry in entries {
      library.photo_for(entry.item) is some(photo) and photo.file == shown.file
    }
  }

  var sequence = Sequence {}
  for entry in entries { sequence.add(library, entry, frame) }
  sequence
}

// Returns a note for each photo that no entry asks for, given the entries of all the albums.
pub fn photos_in_no_album(library: Library, entries: [Entry]) -> List<Note> {
  in_albums = Set.of(entries.filter_map(entry => library.photo_for(entry.item)?.id))
  library.photos.filter_map(photo => {
    if in_albums.has(photo.id) { none } else { Note { id: photo.id, omission: :in_no_album } }
  })
}
