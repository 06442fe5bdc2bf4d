import random { Rng }
import ./geometry { Rect }
import ./helpers { labeled }
import ./resident { Entry }

// Each of these may join the character before or after it, such as a space or a parenthesis.
const joiners: List<Text> = [
  "a",
  "\u{308}",    // an accent
  "\u{600}",    // a sign that goes before a number
  "\u{200d}",   // the joiner
  "\u{1f469}",  // an emoji
  "\u{1f1ec}",  // half of a flag
  "\u{1100}",   // the start of a Korean syllable
]

fn odd_text(edit rng: Rng) -> Text {
  List.filled_by(1 + rng.below(3), _ => joiners[rng.below(joiners.size)]).join("")
}

// Checks a caption at each limit, up to one that has room for all of its extras.
fn check_odd_caption(edit rng: Rng) {
  var entries = List.filled_by(rng.below(4), at => {
    Entry { labels: ["Person {at}"], call: odd_text(edit rng), relation: odd_text(edit rng) }
  })

  box = Rect(0, 0, 1, 1)
  labels = entries.map(entry => labeled(entry.labels[0], box))
  relations = entries.map(entry => entry.relation)
  rng.shuffle(edit entries)
  whos_who = Resident(entries)
  visible = labels.map(label => Sighting { label: label.matched_in(whos_who), shown: box })
  people = People { visible, cropped_out: [] }
  occasion = Occasion { place: odd_text(edit rng), year: "1974" }
  for limit in 1..50 {
    words = for_resident(people, whos_who, occasion, limit)
    var fuller = [words, words] + List.filled(relations.size, words)
    fuller[0].occasion.year = occasion.year
    fuller[1].occasion.place = occasion.place
    for at, relation in relations { fuller[2 + at].mentions[at].relation = relation }
    expect fuller.all(other => other == words or unicode.grapheme_count(other.caption()) > limit)
  }
}

test "no extra is left out that would still fit, however characters join" {
  var rng = random.new(1)
  for _ in 0..2000 { check_odd_caption(edit rng) }
}
