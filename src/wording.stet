// What a caption says about the people in a picture.
import ./caption { Sighting }
import ./report { Omission }
import ./resident { Resident }

pub data Mention {
  name: Text,
  entry: Size? = none,  // the one in the resident's file whose call that is
}

pub data Wording { mentions: List<Mention> }

pub fn Wording.names(self) -> List<Text> { @mentions.map(mention => mention.name) }

pub fn Wording.caption(self) -> Text { @names().join(", ") }

// Names everyone as their label spells them.
pub fn as_typed(people: [Sighting]) -> Wording {
  Wording { mentions: people.map(person => Mention { name: person.label.name }) }
}

// If an entry matches several people, there's no telling which of them it means.
fn is_repeated(entry: Size, people: [Sighting]) -> Bool {
  people.count(person => person.label.entry == entry) > 1
}

fn mention_of(person: Sighting, people: [Sighting], resident: Resident) -> Mention {
  if person.label.entry is some(entry) and not is_repeated(entry, people) {
    return Mention { name: resident.entries[entry].call, entry }
  }

  Mention { name: person.label.name }
}

// The people's labels have been matched in the resident's file.
pub fn for_resident(people: [Sighting], resident: Resident) -> Wording {
  Wording { mentions: people.map(person => mention_of(person, people, resident)) }
}

// Returns what the resident's file has for these people that their wording doesn't say.
pub fn omissions(people: [Sighting], resident: Resident) -> List<Omission> {
  var entries = people.filter_map(person => person.label.entry).sorted()
  entries.dedup()
  entries
    .filter(entry => is_repeated(entry, people))
    .map(entry => Omission.labeled_twice(resident.entries[entry].labels[0]))
}
