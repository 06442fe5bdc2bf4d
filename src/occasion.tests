test "the year is the first run of exactly four digits" {
  date = each(
    "1974",
    "1974-06-12",
    "12/06/1974",
    "c1974s",
    "é1974é",
    "roll 00123, 1974:06:12 or 1975",
    "June\n1974",
  )

  expect year_in(date) == "1974"
  expect year_in("0012 of 1974") == "0012"
  expect year_in(each("", "June 74", "19740612", "197 4", "١٩٧٤", "１９７４")) is none
}

test "the place is trimmed, and isn't used if that leaves it blank or with a control character" {
  expect place_in(each("St Ives", "  St Ives ", "\u{a0}St Ives\r\n")) == "St Ives"
  expect place_in(each("", " ", "\u{3000}", "York\nMinster", "York\u{7f}", "\u{1b}York")) is none
}

test "only the details that are named place and date are used" {
  details: Map<Name, Text> = Map.of_pairs([("Place", "Ayr"), ("date ", "1974"), ("title", "1974")])
  expect Occasion.of(details) == Occasion {}
}
