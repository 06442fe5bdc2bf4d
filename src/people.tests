import ./helpers { labeled }

const whole = View { region: Rect(0, 0, 100, 100) }

const family: List<Label> = [
  labeled("Cy", Rect(70, 40, 90, 60)),
  labeled("Ann", Rect(10, 70, 30, 90)),
  labeled("Bob", Rect(40, 10, 60, 30)),
]

fn names(view: View, labels: [Label]) -> Text {
  People.of(view, labels).visible.map(person => person.label.name).join(" ")
}

test "names read from left to right after any turn or mirroring" {
  expect names(whole, family) == "Ann Bob Cy"
  expect names(whole.mirrored(), family) == "Cy Bob Ann"
  expect names(whole.flipped(), family) == "Ann Bob Cy"
  expect names(whole.turned(), family) == "Ann Cy Bob"
  expect names(whole.turned().mirrored(), family) == "Bob Cy Ann"
}

test "someone is named while at least half of their box is left" {
  expect names(whole.cropped(Rect(20, 0, 100, 100)), family) == "Ann Bob Cy"
  expect names(whole.cropped(Rect(21, 0, 100, 100)), family) == "Bob Cy"
  expect names(whole.cropped(Rect(0, 0, 5, 5)), family) == ""
}

test "a box is placed by its middle, and a tie goes to the higher one" {
  labels = [
    labeled("Mother", Rect(10, 10, 90, 90)),
    labeled("Dog", Rect(45, 80, 55, 90)),
    labeled("Baby", Rect(20, 40, 40, 60)),
  ]

  expect names(whole, labels) == "Baby Mother Dog"
  expect names(whole.flipped(), labels) == "Baby Dog Mother"
}

test "someone who is labeled twice is named once, but a namesake is named too" {
  expect names(whole, family + [labeled("Ann", Rect(12, 72, 33, 88))]) == "Ann Bob Cy"
  expect names(whole, family + [labeled("Ann", Rect(90, 0, 99, 9))]) == "Ann Bob Cy Ann"
}

test "a box that overlaps two namesakes stands for both only if it comes first" {
  left = labeled("Ann", Rect(0, 0, 20, 20))
  between = labeled("Ann", Rect(15, 0, 35, 20))
  right = labeled("Ann", Rect(30, 0, 50, 20))
  expect names(whole, [left, between, right]) == "Ann Ann"
  expect names(whole, [between, left, right]) == "Ann"
}

test "an entry's labels are one person where they overlap, and a shared call isn't" {
  whos_who = Resident([
    resident.Entry { labels: ["Ann Ward", "Mum"], call: "Ann" },
    resident.Entry { labels: ["Ann Hart"], call: "Ann" },
  ])

  labels =
    ["Mum", "Ann Hart", "Ann Ward", "Ann", "Sue"].map(name => labeled(name, Rect(0, 0, 9, 9)))
  expect names(whole, labels.map(label => label.matched_in(whos_who))) == "Mum Ann Hart Ann Sue"
}

test "someone is named once even if their second label was typed differently" {
  first = labeled("Zoë", Rect(10, 10, 30, 30))
  expect names(whole, [first, labeled("Zoe", first.box)]) == "Zoë Zoe"
  again = labeled(each("Zoe\u{308}", "Zoë ", "zoë"), first.box)
  expect names(whole, [first, again]) == "Zoë"
}
