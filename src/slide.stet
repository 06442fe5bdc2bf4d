// One entry in the frame's catalog, and what had to be left out of it.
import json { Json }
import unicode
import ./catalog { Area }
import ./label { Label }
import ./people { People, is_right_caption }
import ./photo { Photo }
import ./picture { Picture }
import ./report { Omission }
import ./resident { Resident }
import ./shape { Borders, Shape }
import ./view { View }
import ./wording { Wording }

pub type CaptionLength = Int where it >= 1

pub data Frame {
  shape: Shape,
  caption_length: CaptionLength,
  resident: Resident? = none,  // who the captions are written for
}

// The frame opens `file`, and then crops, rotates, mirrors and adds borders, in that order.
pub data Slide {
  photo: Text,
  version: Text,
  file: Text,
  crop: Area,
  rotate: Int,
  mirror: Bool,
  borders: Borders,
  names: List<Text>,
  caption: Text,
}

Slide is Json

// The original's pixel that a frame puts at (x, y), inside the borders. It undoes the steps that
// README.md gives, and reads nothing but the slide.
spec fn Slide.source(self, x: Int, y: Int) -> (Int, Int) {
  Area { left, top, width, height } = @crop
  shown_width = if @rotate == 90 or @rotate == 270 { height } else { width }
  column = if @mirror { shown_width - 1 - x } else { x }
  match @rotate {
    90 => (left + y, top + height - 1 - column)
    180 => (left + width - 1 - column, top + height - 1 - y)
    270 => (left + width - 1 - y, top + column)
    else => (left + column, top + y)
  }
}

// Whether a frame that follows this slide shows just that picture, with just those words.
pub spec fn Slide.shows(self, picture: Picture, words: Wording) -> Bool {
  view = picture.view
  has_its_pixels = @crop.width == view.region.width()
    and @crop.height == view.region.height()
    and @rotate is 0 | 90 | 180 | 270
    and every x: Int, y: Int { @source(x, y) == view.source(x, y) }

  has_its_words = @names == words.names() and @caption == words.caption()
  has_its_pixels and @borders == picture.borders and has_its_words
}

fn Slide.of(photo: Photo, version: Str, picture: Picture, words: Wording) -> Slide {
  claim result.shows(picture, words)

  Slide {
    photo: photo.id,
    version,
    file: photo.file,
    crop: Area.of(picture.view.region),
    rotate: picture.view.rotation.degrees,
    mirror: picture.view.is_mirrored,
    borders: picture.borders,
    names: words.names(),
    caption: words.caption(),
  }
}

// A photo isn't cropped if one of its name boxes has no known place, since any crop might cut it.
fn picture_of(photo: Photo, version: View, shape: Shape) -> Picture {
  // Such a box isn't cut, wherever it is.
  claim if photo.has_unplaced_box() {
    result == picture.uncropped(version, shape)
      and every label: Label { picture.spares(result.view.region, version.region, label) }
  } else {
    result == picture.fit(version, photo.labels, shape)
  }

  if photo.has_unplaced_box() { return picture.uncropped(version, shape) }
  picture.fit(version, photo.labels, shape)
}

// The photo's labels, each with its entry in the resident's file if it has one.
fn labels_of(photo: Photo, frame: Frame) -> List<Label> {
  claim result.size == photo.labels.size
  claim every at, label in photo.labels {
    result[at].name == label.name
      and result[at].box == label.box
      and result[at].drawing == label.drawing
      and match frame.resident {
        some(resident) => result[at].is_matched_in(resident)
        none => result[at] == label
      }
  }

  resident = frame.resident else return photo.labels
  photo.labels.map(label => label.matched_in(resident))
}

fn words_for(photo: Photo, people: People, frame: Frame) -> Wording {
  proved require if frame.resident is some(resident) { people.are_matched_in(resident) }

  claim match frame.resident {
    some(resident) =>
      result == wording.for_resident(people, resident, photo.occasion, frame.caption_length)
    none => result == wording.as_typed(people)
  }

  resident = frame.resident else return wording.as_typed(people)
  wording.for_resident(people, resident, photo.occasion, frame.caption_length)
}

fn unmatched_labels(people: People, frame: Frame) -> List<Text> {
  if frame.resident is none { return [] }
  people.visible.filter(person => person.label.entry is none).map(person => person.label.name)
}

pub data Prepared {
  slide: Slide,
  omissions: List<Omission>,     // what the slide leaves out
  unmatched_labels: List<Text>,  // those in its caption that aren't in the resident's file
}

// `item` is the id by which an album asks for the photo.
pub fn prepare(photo: Photo, item: Str, frame: Frame) -> Prepared {
  spec chosen = photo.choose(item)
  spec shown = picture_of(photo, chosen.view, frame.shape)
  spec labeled = labels_of(photo, frame)
  spec found = People.of(shown.view, labeled)
  spec worded = words_for(photo, found, frame)
  claim result.slide.photo == photo.id and result.slide.file == photo.file
  claim result.slide.version == chosen.version and result.slide.shows(shown, worded)
  claim is_right_caption(found.visible, shown.view, labeled)

  // Without a resident's file, the caption is just the labels. With one, it's only too long if its
  // names alone are, and nobody has another's call or relation.
  spec caption_length = unicode.grapheme_count(result.slide.caption)
  spec is_just_names = result.slide.caption == result.slide.names.join(", ")
  claim match frame.resident {
    none => is_just_names and result.slide.names == found.visible.map(person => person.label.name)
    some(resident) => worded.is_right_for(found, resident)
      and (is_just_names or caption_length <= frame.caption_length)
  }

  // Nobody has a call or a relation while their entry marks someone else, visible or not.
  claim every at, person in found.visible {
    (worded.mentions[at].name == person.label.name and worded.mentions[at].relation is none)
      or every label in labeled {
        if label.entry == person.label.entry { person.label.is_same_person(label) }
      }
  } by {
    if frame.resident is some(resident) {
      wording.calls_are_unambiguous(worded, at, found, labeled, resident)
    }
  }

  // Whoever isn't named is reported.
  claim every label in labeled {
    (any person in found.visible { person.label.is_same_person(label) }) or any other in labeled {
      other.is_same_person(label) and result.omissions.has(:cropped_out(other.name, chosen.version))
    }
  }

  // So is everything else that the slide leaves out.
  claim every omission in chosen.omissions { result.omissions.has(omission) }
  claim every omission in photo.ignored_labels { result.omissions.has(omission) }
  spec unused = photo.detail_names.filter(name => not worded.occasion.has_detail(name))
  claim unused.is_empty() or result.omissions.has(:details(unused))
  claim caption_length <= frame.caption_length
    or result.omissions.has(:long_caption(caption_length, frame.caption_length))

  // Nothing is reported that isn't so.
  claim every omission in result.omissions {
    chosen.omissions.has(omission) or photo.ignored_labels.has(omission) or match omission {
      :cropped_out(name, version) => version == chosen.version and any label in photo.labels {
        label.name == name and not label.is_visible_in(chosen.view.region)
      }
      :long_caption(length, limit) =>
        length == caption_length and frame.caption_length == limit < length
      :details(names) => names == unused and not names.is_empty()
      :labeled_twice(_) | :relations(_) =>
        frame.resident is some(resident) and worded.omissions(found, resident).has(omission)
      else => false
    }
  }

  choice = photo.choose(item)
  fitted = picture_of(photo, choice.view, frame.shape)
  labels = labels_of(photo, frame)
  people = People.of(fitted.view, labels)
  words = words_for(photo, people, frame)
  slide = Slide.of(photo, choice.version, fitted, words)

  var omissions = choice.omissions + photo.ignored_labels
  for label in people.cropped_out { omissions.push(:cropped_out(label.name, choice.version)) }

  length = unicode.grapheme_count(slide.caption)
  if length > frame.caption_length { omissions.push(:long_caption(length, frame.caption_length)) }
  if frame.resident is some(resident) { omissions += words.omissions(people, resident) }

  details = photo.detail_names.filter(name => not words.occasion.has_detail(name))
  prove details == unused
  if not details.is_empty() { omissions.push(:details(details)) }

  prove every label in people.cropped_out {
    omissions.has(:cropped_out(label.name, chosen.version))
  }

  Prepared { slide, omissions, unmatched_labels: unmatched_labels(people, frame) }
}
