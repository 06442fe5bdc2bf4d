const shelf: List<Album> = [
  Album {
    name: "2019",
    items: ["a"],
    albums: [Album { name: "Summer", items: ["b", "c"] }, Album { name: "Empty" }],
  },
  Album { name: "Wedding", items: ["d"], albums: [Album { name: "Summer", items: ["e"] }] },
]

fn items(names: [Text]) -> Text { flatten(shelf, names).map(entry => entry.item).join(" ") }

test "all albums are read in the catalog's order" { expect items([]) == "a b c d e" }

test "named albums are read in the order given, from any depth" {
  expect items(["Wedding", "2019"]) == "d e a b c"
  expect items(["Summer"]) == "b c e"
  expect items(["Empty"]) == ""
  expect items(["2019", "Winter"]) fails NoSuchAlbum { name: "Winter" }
}
