// The cases in this folder run the whole command, and compare all of its slides and its report.
import json
import server/scenarios { CommandResult, run_command, write_file }
import ../catalog { Area, Catalog, Photo }
import ../convert { FrameCatalog }
import ../helpers { with_album }
import ../main { with_tool }
import ../shape { Borders }
import ../slide { Slide }

// `resident` is the text of the resident's file.
pub fn run_on_catalog(
  catalog: Catalog,
  options: Str = "",
  shape: Str = "16:10",
  resident: Str? = none,
) -> CommandResult {
  var outcome = CommandResult {}
  with_tool(() => {
    write_file("in", json.encode_deep(catalog))
    var command = "in --shape {shape}"
    if resident is some(contents) {
      write_file("who", contents)
      command.add(" --resident who")
    }

    outcome = run_command("{command} {options}".trim())
  })

  outcome
}

// The same, for one album of these photos.
pub fn run_on(
  photos: [Photo],
  options: Str = "",
  shape: Str = "16:10",
  resident: Str? = none,
) -> CommandResult {
  run_on_catalog(with_album(photos, photos.map(photo => photo.id)), options, shape, resident)
}

// Unless a caption is given, it's just the names.
pub fn slide_of(
  photo: Str,
  version: Str,
  crop: Area,
  names: [Text] = [],
  caption: Str? = none,
  rotate: Int = 0,
  mirror: Bool = false,
  borders: Borders = Borders {},
) -> Slide {
  Slide {
    photo,
    version,
    file: "{photo}.jpg",
    crop,
    rotate,
    mirror,
    borders,
    names,
    caption: caption else names.join(", "),
  }
}

// The report's line for a tilted version, whose id is the photo's with this ending.
pub fn tilt_line(photo: Str, ending: Str = "v") -> Text {
  "{photo}: the tilt of {photo}-{ending} is left out: the frame only makes quarter turns"
}

pub fn expect_sequence(outcome: CommandResult, slides: [Slide], report: [Text] = []) {
  expect outcome.exit_code == 0
  expect json.decode<FrameCatalog>(outcome.stdout).slides == slides
  expect outcome.stderr == report.map(line => "{line}\n").join("")
}
