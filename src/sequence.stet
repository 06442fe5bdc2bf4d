// The flat sequence of slides that the frame shows.
import unicode
import ./albums { Entry }
import ./library { Library }
import ./originals { Original, original_of }
import ./report { Note }
import ./slide { Frame, Prepared, Slide }

// An original is known by its file, so one that was imported twice under two ids is still shown
// once.
pub type Sequence {
  pub readonly slides: List<Slide> = [],
  pub readonly notes: List<Note> = [],
  positions: Map<Original, Size> = Map(),  // of each one's slide
  unmatched: Map<Text, Text> = Map(),      // each label that has no entry, by its name_key
}
  // No original appears twice.
  claim every later in 0..@slides.size {
    every earlier in 0..later {
      original_of(@slides[earlier].file) != original_of(@slides[later].file)
    }
  }

  claim every at, slide in @slides { @positions.get(original_of(slide.file)) == at }
  claim every original, at in @positions {
    at < @slides.size and original_of(@slides[at].file) == original
  }

spec fn Sequence.shows(self, original: Original) -> Bool {
  any slide in @slides { original_of(slide.file) == original }
}

spec fn original_for(library: Library, entry: Entry) -> Original? {
  original_of((try library.photo_for(entry.item)).file)
}

// Whether `entry` asks for an original that no earlier one does.
spec fn is_first(library: Library, earlier: [Entry], entry: Entry) -> Bool {
  original_for(library, entry) is some(original)
    and every other in earlier { original_for(library, other) != original }
}

// The first entry for each original, in the entries' order.
pub spec fn firsts(library: Library, entries: [Entry]) -> [Entry] {
  last = entries.last() else return []
  earlier = entries[..entries.size - 1]
  if is_first(library, earlier, last) {
    firsts(library, earlier) + [last]
  } else {
    firsts(library, earlier)
  }
}

// Whether `shown` is the slide that is prepared for this entry, and the notes have all that it
// omits.
pub spec fn presents(
  shown: Slide,
  notes: [Note],
  library: Library,
  entry: Entry,
  frame: Frame,
) -> Bool {
  opaque
  photo = library.photo_for(entry.item) else return false

  // A spec function has to say that the code it calls returns.
  if not (library.with_all_labels(photo) returns _) { return false }
  pooled = library.with_all_labels(photo)
  if not (slide.prepare(pooled, entry.item, frame) returns _) { return false }
  prepared = slide.prepare(pooled, entry.item, frame)

  shown == prepared.slide
    and every omission in prepared.omissions { notes.has(Note { id: photo.id, omission }) }
}

proof fn more_notes_still_present(
  shown: Slide,
  notes: [Note],
  more: [Note],
  library: Library,
  entry: Entry,
  frame: Frame,
) {
  require presents(shown, notes, library, entry, frame)
  require every note in notes { more.has(note) }
  claim presents(shown, more, library, entry, frame)
}

spec fn is_reported_skipped(notes: [Note], entry: Entry) -> Bool {
  any note in notes {
    note.id == entry.item
      and note.omission is :repeat(album, _) | :unknown_item(album)
      and album == entry.album
  }
}

// The first entry for an original decides its place and its version.
fn Sequence.add(edit self, library: Library, entry: Entry, frame: Frame) {
  claim (old @notes).is_prefix_of(@notes)
  claim if original_for(library, entry) is some(original) and not (old self).shows(original) {
    @slides.last() is some(added)
      and @slides == old @slides + [added]
      and original_of(added.file) == original
      and presents(added, @notes, library, entry, frame)
  } else {
    @slides == old @slides and is_reported_skipped(@notes, entry)
  }

  photo = library.photo_for(entry.item)
    else return @notes.push(Note { id: entry.item, omission: :unknown_item(entry.album) })

  original = original_of(photo.file)
  if @positions.get(original) is some(at) {
    return @notes.push(Note { id: entry.item, omission: :repeat(entry.album, at + 1) })
  }

  Prepared { slide: shown, omissions, unmatched_labels } =
    slide.prepare(library.with_all_labels(photo), entry.item, frame)
  @positions[original] = @slides.size
  @slides.push(shown)
  for omission in omissions { @notes.push(Note { id: photo.id, omission }) }
  for name in unmatched_labels { _ = @unmatched.get_or_insert(unicode.name_key(name), name) }
}

// Returns a note for each name in the captions that the resident's file lacks, as it first appears.
pub fn Sequence.unmatched_labels(self) -> List<Note> {
  @unmatched.map((_, name) => Note { id: name, omission: :no_entry })
}

pub fn build(library: Library, entries: [Entry], frame: Frame) -> Sequence {
  // Every original that an entry asks for appears, and no other does.
  claim every entry in entries {
    if library.photo_for(entry.item) is some(photo) { result.shows(original_of(photo.file)) }
  }

  claim every shown in result.slides {
    any entry in entries {
      library.photo_for(entry.item) is some(photo)
        and original_of(photo.file) == original_of(shown.file)
    }
  }

  // The slides are those of each original's first entry, in order. Every other entry is reported.
  claim result.slides.size == firsts(library, entries).size
  claim every at, entry in firsts(library, entries) {
    presents(result.slides[at], result.notes, library, entry, frame)
  }

  claim every at, entry in entries {
    is_first(library, entries[..at], entry) or is_reported_skipped(result.notes, entry)
  }

  var sequence = Sequence {}
  for done, entry in entries {
    invariant every other in entries[..done] {
      if original_for(library, other) is some(original) { sequence.shows(original) }
    }

    invariant every shown in sequence.slides {
      any other in entries[..done] { original_for(library, other) == original_of(shown.file) }
    }

    invariant sequence.slides.size == firsts(library, entries[..done]).size
    invariant every at, first in firsts(library, entries[..done]) {
      presents(sequence.slides[at], sequence.notes, library, first, frame)
    }

    prove if original_for(library, entry) is some(original) {
      sequence.shows(original) != is_first(library, entries[..done], entry)
    }

    spec before = sequence
    sequence.add(library, entry, frame)
    prove every shown in sequence.slides {
      before.slides.has(shown) or original_for(library, entry) == original_of(shown.file)
    }

    prove entries[..done + 1].has(entry)
    prove every at, first in firsts(library, entries[..done]) {
      presents(sequence.slides[at], sequence.notes, library, first, frame)
    } by {
      more_notes_still_present(
        before.slides[at],
        before.notes,
        sequence.notes,
        library,
        first,
        frame,
      )
    }
  }

  sequence
}

// Returns a note for each photo that no entry asks for, given the entries of all the albums.
pub fn photos_in_no_album(library: Library, entries: [Entry]) -> List<Note> {
  claim every note: Note {
    result.has(note)
      == (note.omission is :in_no_album
        and (any photo in library.photos { photo.id == note.id })
        and every entry in entries { library.photo_for(entry.item)?.id != note.id })
  }

  in_albums = Set.of(entries.filter_map(entry => library.photo_for(entry.item)?.id))
  library.photos.filter_map(photo => {
    if in_albums.has(photo.id) { none } else { Note { id: photo.id, omission: :in_no_album } }
  })
}
