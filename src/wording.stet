// What a caption says about a picture and the people in it.
import unicode
import ./caption { Sighting }
import ./occasion { Occasion }
import ./report { Omission }
import ./resident { Resident }

pub data Mention {
  name: Text,
  entry: Size? = none,  // the one in the resident's file whose call that is
  relation: Text? = none,
}

fn Mention.text(self) -> Text {
  if @relation is some(relation) { "{@name} ({relation})" } else { @name }
}

pub data Wording { mentions: List<Mention>, occasion: Occasion = Occasion {} }

pub fn Wording.names(self) -> List<Text> { @mentions.map(mention => mention.name) }

pub fn Wording.caption(self) -> Text {
  people = @mentions.map(mention => mention.text()).join(", ")
  ending = @occasion.text() else return people
  if @mentions.is_empty() { ending } else { "{people} - {ending}" }
}

fn Wording.fits(self, limit: Int) -> Bool { unicode.grapheme_count(@caption()) <= limit }

fn Wording.keep_if_it_fits(edit self, take longer: Wording, limit: Int) {
  if longer.fits(limit) { self = longer }
}

fn Wording.with_relation(self, entry: Size, relation: Str) -> Wording {
  mentions = @mentions.map(mention => {
    if mention.entry == entry { Mention { ..mention, relation } } else { mention }
  })

  Wording { mentions, occasion: @occasion }
}

// Names everyone as their label spells them.
pub fn as_typed(people: [Sighting]) -> Wording {
  Wording { mentions: people.map(person => Mention { name: person.label.name }) }
}

// Returns each entry that matches any of the people, in the file's order.
fn entries_of(people: [Sighting]) -> List<Size> {
  var entries = people.filter_map(person => person.label.entry).sorted()
  entries.dedup()
  entries
}

// If an entry matches several people, there's no telling which of them it means.
fn is_repeated(entry: Size, people: [Sighting]) -> Bool {
  people.count(person => person.label.entry == entry) > 1
}

fn mention_of(person: Sighting, people: [Sighting], resident: Resident) -> Mention {
  if person.label.entry is some(entry) and not is_repeated(entry, people) {
    return Mention { name: resident.entries[entry].call, entry }
  }

  Mention { name: person.label.name }
}

// The people's labels have been matched in the resident's file.
pub fn for_resident(
  people: [Sighting],
  resident: Resident,
  occasion: Occasion,
  limit: Int,
) -> Wording {
  var words = Wording { mentions: people.map(person => mention_of(person, people, resident)) }

  // An extra only lengthens a caption, so a crowd's needn't be measured again for each one.
  if not words.fits(limit) { return words }
  for entry in entries_of(people) {
    relation = resident.entries[entry].relation else continue
    words.keep_if_it_fits(words.with_relation(entry, relation), limit)
  }

  if occasion.year is some(year) {
    words.keep_if_it_fits(Wording { ..words, occasion: Occasion { year } }, limit)
  }

  if occasion.place is some(place) {
    with_place = Occasion { ..words.occasion, place }
    words.keep_if_it_fits(Wording { ..words, occasion: with_place }, limit)
  }

  words
}

// Returns what the resident's file has for these people that their wording doesn't say.
pub fn Wording.omissions(self, people: [Sighting], resident: Resident) -> List<Omission> {
  var omissions = List<Omission>(), calls = List<Text>()
  for at in entries_of(people) {
    entry = resident.entries[at]
    if is_repeated(at, people) {
      omissions.push(:labeled_twice(entry.labels[0]))
    } else if entry.relation is not none and not @has_relation_of(at) {
      calls.push(entry.call)
    }
  }

  if not calls.is_empty() { omissions.push(:relations(calls)) }
  omissions
}

fn Wording.has_relation_of(self, entry: Size) -> Bool {
  @mentions.any(mention => mention.entry == entry and mention.relation is not none)
}
