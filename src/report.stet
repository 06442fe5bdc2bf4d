// The details that didn't reach the frame, in words for the person who runs the command.

pub type Omission =
  | box_outside_picture(name: Text, drawn_on: Text)
  | box_not_carried(name: Text, drawn_on: Text)
  | tilted_version(wanted: Text, used: Text)
  | adjustment(Text)
  | details(List<Text>)
  | cropped_out(name: Text, version: Text)
  | long_caption(length: Int, limit: Int)

pub fn Omission.message(self) -> Text {
  match self {
    :box_outside_picture(name, drawn_on) =>
      "the label for {name} is ignored: its box is outside the picture of {drawn_on}"
    :box_not_carried(name, drawn_on) =>
      "the label for {name} is ignored: it was drawn on {drawn_on}, which is tilted"
    :tilted_version(wanted, used) =>
      "{used} is shown instead of {wanted}, which is tilted: the frame only makes quarter turns"
    :adjustment(name) => "the adjustment \"{name}\" is left out"
    :details(names) => "these details are left out: {names.join(", ")}"
    :cropped_out(name, version) => "{name} isn't named: cropped out of {version}"
    :long_caption(length, limit) =>
      "the caption takes {length} characters to name everyone, and the frame shows {limit}"
  }
}
