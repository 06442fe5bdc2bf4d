// One entry in the frame's catalog, and what had to be left out of it.
import json { Json }
import unicode
import ./caption { Label }
import ./catalog { Area }
import ./photo { Photo }
import ./picture { Picture }
import ./report { Omission }
import ./shape { Borders, Shape }

pub type CaptionLength = Int where it >= 1
pub data Frame { shape: Shape, caption_length: CaptionLength }

// The frame opens `file`, and then crops, rotates, mirrors and adds borders, in that order.
pub data Slide {
  photo: Text,
  version: Text,
  file: Text,
  crop: Area,
  rotate: Int,
  mirror: Bool,
  borders: Borders,
  names: List<Text>,
  caption: Text,
}

Slide is Json

fn Slide.of(photo: Photo, version: Str, picture: Picture) -> Slide {
  region = picture.view.region
  names = picture.people.map(person => person.label.name)
  Slide {
    photo: photo.id,
    version,
    file: photo.file,
    crop: Area {
      left: region.left,
      top: region.top,
      width: region.width(),
      height: region.height(),
    },
    rotate: picture.view.rotation.degrees,
    mirror: picture.view.is_mirrored,
    borders: picture.borders,
    names,
    caption: names.join(", "),
  }
}

// Returns one label for each person who is labeled in the photo and isn't in the picture.
fn missing_people(photo: Photo, picture: Picture) -> List<Label> {
  var missing = List<Label>()
  for label in photo.labels {
    is_named = picture.people.any(person => person.label.is_same_person(label))
    if not is_named and not missing.any(other => other.is_same_person(label)) {
      missing.push(label)
    }
  }

  missing
}

// `item` is the id by which an album asks for the photo.
pub fn prepare(photo: Photo, item: Str, frame: Frame) -> (Slide, List<Omission>) {
  claim result.0.file == photo.file

  choice = photo.choose(item)
  fitted = picture.fit(choice.view, photo.labels, frame.shape)
  slide = Slide.of(photo, choice.version, fitted)

  var omissions = choice.omissions + photo.ignored_labels
  for label in missing_people(photo, fitted) {
    omissions.push(:cropped_out(label.name, choice.version))
  }

  length = unicode.grapheme_count(slide.caption)
  if length > frame.caption_length { omissions.push(:long_caption(length, frame.caption_length)) }
  if not photo.detail_names.is_empty() { omissions.push(:details(photo.detail_names)) }

  (slide, omissions)
}
