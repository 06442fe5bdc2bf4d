// A catalog's photo as pixels: each of its versions, and everyone who is labeled on them.
import ../catalog { Label, Photo }
import ./grid { numbered_grid }
import ./marks { Mark }
import ./stages { Stage }

// What a detail may say, with the place and the year that it stands for.
pub const detail_texts: List<(Text, Text?, Text?)> = [
  ("Picnic with Max", "Picnic with Max", none),
  (" Ayr ", "Ayr", none),
  ("12/06/1974", "12/06/1974", "1974"),
  ("00123\n1981", none, "1981"),
  (" ", none, none),
]

pub data PhotoModel {
  entry: Photo,
  file: Int,                 // which one it really is, however the entry spells it
  stages: List<Stage> = [],  // the original comes first
  marks: List<Mark> = [],
  ignored: List<Text> = [],  // what the report says of the labels that have no mark
  has_unplaced_box: Bool = false,
}

pub fn PhotoModel.of(entry: Photo, file: Int = 0) -> PhotoModel {
  var model = PhotoModel { entry, file }
  model.add_stage(Stage.original(entry.id, numbered_grid(entry.width, entry.height)), entry.labels)
  for version in entry.versions {
    var stage = Stage { ..model.stage(version.based_on else entry.id), id: version.id }
    for step in version.edits { stage.apply(step) }
    model.add_stage(stage, version.labels)
  }

  model
}

fn PhotoModel.add_stage(edit self, take stage: Stage, labels: [Label]) {
  for Label { name, box } in labels {
    if stage.mark(name, box) is some(mark) {
      @marks.push(mark)
    } else {
      @ignored.push("the label for {name} is ignored: its box is outside the picture of {stage.id}")
    }
  }

  @stages.push(stage)
}

fn PhotoModel.stage(self, id: Str) -> Stage {
  @stages.first_where(stage => stage.id == id) else panic("the id is one of this photo's")
}

// The stage that an album's item asks for.
pub fn PhotoModel.wanted(self, item: Str) -> Stage {
  if item == @entry.id and @entry.preferred is none { return @stages[@stages.size - 1] }
  if item == @entry.id and @entry.preferred is some(preferred) { return @stage(preferred) }
  @stage(item)
}

// Why the catalog is invalid, if this photo makes it so.
pub fn PhotoModel.refusal(self) -> Text? {
  stage = try @stages.first_where(stage => stage.shown().is_empty())
  "{stage.id}: it's cropped to a corner that a tilt left empty"
}

// The place and the year that the detail with this name stands for.
pub fn PhotoModel.meaning_of(self, detail: Str) -> (Text?, Text?) {
  text = @entry.details.get(detail) else return (none, none)
  (_, place, year) = detail_texts.first_where(row => row.0 == text) else panic("it came from there")
  (place, year)
}

pub fn PhotoModel.has_id(self, id: Str) -> Bool { @stages.any(stage => stage.id == id) }

// Adds everyone who is labeled on another photo of the same file.
pub fn PhotoModel.among(self, photos: [PhotoModel]) -> PhotoModel {
  var pooled = self
  for other in photos {
    if other.file != @file or other.entry.id == @entry.id { continue }
    if other.stages[0].grid == @stages[0].grid {
      pooled.marks += other.marks
    } else {
      for mark in other.marks {
        pooled.has_unplaced_box = true
        pooled.ignored.push(
          "the label for {mark.name} is ignored: it belongs to {other.entry.id}, which gives the file another size"
        )
      }
    }

    pooled.ignored += other.ignored
  }

  pooled
}
