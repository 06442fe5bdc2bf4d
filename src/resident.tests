const sample = `
  {"people": [
    {"labels": ["Margaret Lee", "Mum"], "call": "you"},
    {"labels": ["Zoë Ward"], "call": "Zo", "relation": "your daughter"}]}
  `

fn refusal(source: Str) -> Text {
  _ = parse(source) catch e { return e.message }
  "accepted"
}

test "every part of the file is read, and it may list nobody" {
  expect parse(sample).entries == [
    Entry { labels: ["Margaret Lee", "Mum"], call: "you" },
    Entry { labels: ["Zoë Ward"], call: "Zo", relation: "your daughter" },
  ]

  expect parse(`{"people": []}`).entries == []
}

test "a label matches whatever its case, outer spaces and accents' encoding" {
  resident = parse(sample)
  expect resident.entry_for(each("Mum", " MUM\u{a0}", "margaret lee")) == 0
  expect resident.entry_for("Zoe\u{308} Ward") == 1
  expect resident.entry_for(each("Zoe Ward", "Margaret", "Margaret  Lee", "you", "Zo")) is none
}

test "a mistake is refused with its place" {
  expect refusal(sample.replace("relation", "relaton"))
    == `line 3: "people[1].relaton": relaton isn't allowed here. Did you mean relation?`
  expect refusal(sample.replace(`"Zoë Ward"`, "")) == `line 3: "people[1].labels": can't be empty`
  expect refusal(each("", "[]", "\{}", `{"people": null}`, `{"people": [], "home": "Ayr"}`))
    != "accepted"
  expect refusal(sample.replace(`, "call": "you"`, "")) != "accepted"
}

test "every text is refused if it's blank or has a control character" {
  spot = each(`"Mum"`, `"you"`, `"your daughter"`)
  bad = each("", " ", `\u00a0`, `a\n`, `a\u007f`)
  expect refusal(sample.replace(spot, "\"{bad}\""))
    .ends_with("can't be blank or have control characters")
}

test "two entries may share a call but not a label, which one entry may repeat" {
  expect refusal(sample.replace(`"Zo"`, `"you"`)) == "accepted"
  expect refusal(sample.replace(`"Mum"`, `"Mum", "MUM"`)) == "accepted"
  expect refusal(sample.replace(`"Zoë Ward"`, `"MUM", "Zoë", "Margaret Lee"`))
    == "these labels are in more than one entry: MUM, Margaret Lee"
}
