// The resident's file, which says who's who.
import json { Json }
import unicode
import ./catalog { Invalid, Name }

pub data Entry {
  labels: Labels,  // the names that the library has for this person
  call: Name,      // what the resident calls them
  relation: Name? = none,
}

pub type Labels = List<Name> where not it.is_empty(), "can't be empty"

data Contents { people: List<Entry> }

Contents is Json

pub spec fn Entry.has_label(self, name: Str) -> Bool {
  any label in @labels { unicode.name_key(label) == unicode.name_key(name) }
}

pub type Resident {
  pub readonly entries: List<Entry>,
  positions: Map<Text, Size>,  // of the entry that has each label, by the label's name_key
}
  claim is_index_of(@positions, @entries)

// Whether each label leads to the entry that has it. So no two entries share one.
spec fn is_index_of(positions: Map<Text, Size>, entries: [Entry]) -> Bool {
  (every key, at in positions {
    at < entries.size and any label in entries[at].labels { unicode.name_key(label) == key }
  })
    and every at, entry in entries {
      every label in entry.labels { positions.get(unicode.name_key(label)) == at }
    }
}

pub fn Resident.new(entries: [Entry]) -> Resident {
  claim if succeeds { result.entries == entries }

  var positions = Map<Text, Size>(), shared = List<Text>()
  for at, entry in entries {
    invariant if shared.is_empty() { is_index_of(positions, entries[..at]) }

    spec before = positions
    for done, label in entry.labels {
      invariant every key, owner in before { positions.get(key) == owner }
      invariant every key, owner in positions {
        before.get(key) == owner
          or (owner == at and any own in entry.labels { unicode.name_key(own) == key })
      }

      invariant if shared.is_empty() {
        every earlier in entry.labels[..done] { positions.get(unicode.name_key(earlier)) == at }
      }

      if positions.get_or_insert(unicode.name_key(label), at) != at { shared.push_unique(label) }
    }
  }

  if not shared.is_empty() {
    fail Invalid { message: "these labels are in more than one entry: {shared.join(", ")}" }
  }

  Resident { entries, positions }
}

// Returns the position of the entry that has this label.
pub fn Resident.entry_for(self, label: Str) -> Size? {
  claim if result is some(at) { at < @entries.size }
  claim every at, entry in @entries { (result == at) == entry.has_label(label) }

  @positions.get(unicode.name_key(label))
}

pub fn parse(source: [u8]) -> Resident {
  contents = json.decode_strict<Contents>(source) catch e { fail Invalid.of(e, source) }
  Resident(contents.people)
}
