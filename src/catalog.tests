import ./helpers { area }

const sample = `
  {
    "photos": [{
      "id": "p", "file": "p.jpg", "width": 40, "height": 30,
      "details": {"title": "Picnic"},
      "labels": [{"name": "Zoë", "box": {"left": -2, "top": 1, "width": 5, "height": 6}}],
      "preferred": "v",
      "versions": [{"id": "v", "based_on": "p", "edits": [
        {"rotate": -90}, "mirror", "flip", {"adjust": "sepia"},
        {"crop": {"left": 1, "top": 2, "width": 3, "height": 4}}
      ]}]
    }],
    "albums": [{"name": "All", "albums": [{"name": "Summer", "items": ["v"]}]}]
  }
  `

fn refusal(source: Str) -> Text {
  _ = parse(source) catch e { return e.message }
  "accepted"
}

test "every part of the format is read" {
  catalog = parse(sample)
  expect catalog.albums[0].albums[0].items == ["v"]
  expect catalog.photos[0].labels[0].box == area(-2, 1, 5, 6)
  expect catalog.photos[0].versions[0].edits
    == [:rotate(-90.0), :mirror, :flip, :adjust("sepia"), :crop(area(1, 2, 3, 4))]
}

test "a mistake is refused with its place" {
  expect refusal(sample.replace("labels", "lables"))
    == `line 5: "photos[0].lables": lables isn't allowed here. Did you mean labels?`
  expect refusal(sample.replace("40", "0")) == `line 3: "photos[0].width": must be 1 to 1000000000`
  expect refusal(sample.replace("Zoë", " "))
    == `line 5: "photos[0].labels[0].name": can't be blank or have control characters`
  expect refusal(sample.replace("Zoë", `Zo\ne`))
    == `line 5: "photos[0].labels[0].name": can't be blank or have control characters`
  expect refusal(sample.replace("-90", `"NaN"`))
    == `line 8: "photos[0].versions[0].edits[0].rotate": must be -360 to 360`
  expect refusal(sample.replace("flip", "warp"))
    == `line 8: "photos[0].versions[0].edits[2]": must be rotate, mirror, flip, crop or adjust`
  expect refusal(sample[..20]) == `line 3: must be JSON, but ends too soon`
}

test "a box is trimmed to its picture" {
  bounds = Rect(0, 0, 40, 30)
  expect bounds.intersection(area(-2, 28, 5, 6).outline()) == Rect(0, 28, 3, 30)
  expect bounds.intersection(area(40, 0, 5, 6).outline()) is none
}

test "every name and id is refused if it's blank or has a control character" {
  spot = each(
    `"id": "p`,
    `"file": "p.jpg`,
    `"title`,
    `"name": "Zoë`,
    `"preferred": "v`,
    `"id": "v`,
    `"based_on": "p`,
    `"adjust": "sepia`,
    `"name": "Summer`,
    `["v`,
  )
  (start, _) = spot.cut_last('"')
  bad = each("", `\u00a0`, `a\u001f`, `a\u007f`)
  expect refusal(sample.replace(spot, "{start}\"{bad}"))
    .ends_with("can't be blank or have control characters")
}
