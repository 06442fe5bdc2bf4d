// The details that didn't reach the frame, in words for the person who runs the command.

pub type Omission =
  | box_outside_picture(name: Text, drawn_on: Text)
  | box_of_other_size(name: Text, photo: Text)
  | tilt(version: Text)
  | adjustment(Text)
  | details(List<Text>)
  | cropped_out(name: Text, version: Text)
  | long_caption(length: Int, limit: Int)
  | labeled_twice(name: Text)
  | relations(calls: List<Text>)
  | repeat(album: Text, slide_number: Int)
  | unknown_item(album: Text)
  | in_no_album
  | no_entry

fn Omission.message(self) -> Text {
  match self {
    :box_outside_picture(name, drawn_on) =>
      "the label for {name} is ignored: its box is outside the picture of {drawn_on}"
    :box_of_other_size(name, photo) =>
      "the label for {name} is ignored: it belongs to {photo}, which gives the file another size"
    :tilt(version) => "the tilt of {version} is left out: the frame only makes quarter turns"
    :adjustment(name) => "the adjustment \"{name}\" is left out"
    :details(names) => "these details are left out: {names.join(", ")}"
    :cropped_out(name, version) => "{name} isn't named: cropped out of {version}"
    :long_caption(length, limit) =>
      "the caption takes {length} characters to name everyone, and the frame shows {limit}"
    :labeled_twice(name) => "{name} is labeled more than once, so the labels are shown as typed"
    :relations(calls) => "these relations are left out: {calls.join(", ")}"
    :repeat(album, slide_number) =>
      "skipped in the album {album}: its original is already slide {slide_number}"
    :unknown_item(album) => "skipped in the album {album}: the catalog has no such photo or version"
    :in_no_album => "left out: it isn't in any album"
    :no_entry => "isn't in the resident's file"
  }
}

pub data Note {
  id: Text,  // of the photo or version that it's about, or else a label's name
  omission: Omission,
}

pub fn Note.line(self) -> Text { "{@id}: {@omission.message()}" }
