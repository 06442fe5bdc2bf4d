// What a caption says about a picture and the people in it.
import unicode
import ./label { Label }
import ./occasion { Occasion }
import ./people { People, Sighting }
import ./report { Omission }
import ./resident { Resident }

pub data Mention {
  name: Text,
  entry: Size? = none,  // the one in the resident's file whose call that is
  relation: Text? = none,
}

fn Mention.text(self) -> Text {
  claim result.starts_with(@name)

  if @relation is some(relation) { "{@name} ({relation})" } else { @name }
}

pub data Wording { mentions: List<Mention>, occasion: Occasion = Occasion {} }

pub fn Wording.names(self) -> List<Text> {
  claim result.size == @mentions.size and every at, name in result { name == @mentions[at].name }

  @mentions.map(mention => mention.name)
}

spec fn Wording.has_no_extras(self) -> Bool {
  @occasion == Occasion {} and every mention in @mentions { mention.relation is none }
}

pub fn Wording.caption(self) -> Text {
  // Everyone is in it, in order.
  claim result.starts_with(@mentions.map(mention => mention.text()).join(", "))
  claim if @has_no_extras() { result == @names().join(", ") }

  people = @mentions.map(mention => mention.text()).join(", ")
  ending = @occasion.text() else return people
  if @mentions.is_empty() { ending } else { "{people} - {ending}" }
}

fn Wording.fits(self, limit: Int) -> Bool { unicode.grapheme_count(@caption()) <= limit }

fn Wording.keep_if_it_fits(edit self, take longer: Wording, limit: Int) {
  if longer.fits(limit) { self = longer }
}

fn Wording.with_relation(self, entry: Size, relation: Str) -> Wording {
  mentions = @mentions.map(mention => {
    if mention.entry == entry { Mention { ..mention, relation } } else { mention }
  })

  Wording { mentions, occasion: @occasion }
}

fn Wording.with_occasion(self, place: Text?, year: Text?) -> Wording {
  Wording { mentions: @mentions, occasion: Occasion { place, year } }
}

// Names everyone visible as their label spells them.
pub fn as_typed(people: People) -> Wording {
  claim result.names() == people.visible.map(person => person.label.name) and result.has_no_extras()

  Wording { mentions: people.visible.map(person => Mention { name: person.label.name }) }
}

// Returns each entry that matches anyone visible, in the file's order.
fn entries_of(people: People) -> List<Size> {
  claim every entry: Size {
    result.has(entry) == any person in people.visible { person.label.entry == entry }
  }

  claim every later in 0..result.size {
    every earlier in 0..later { result[earlier] < result[later] }
  }

  var entries = people.visible.filter_map(person => person.label.entry).sorted()
  entries.dedup()
  entries
}

// Whether the entry of someone visible also matches someone else, who may be cropped out. If so,
// there's no telling which of them it means.
fn is_repeated(entry: Size, people: People) -> Bool {
  spec is_visible_twice = any later in 0..people.visible.size {
    people.visible[later].label.entry == entry
      and any earlier in 0..later { people.visible[earlier].label.entry == entry }
  }

  claim result == (is_visible_twice or any label in people.cropped_out { label.entry == entry })

  people.visible.count(person => person.label.entry == entry) > 1
    or people.cropped_out.any(label => label.entry == entry)
}

fn mention_of(person: Sighting, people: People, resident: Resident) -> Mention {
  if person.label.entry is some(entry) and not is_repeated(entry, people) {
    return Mention { name: resident.entries[entry].call, entry }
  }

  Mention { name: person.label.name }
}

// Whether the entry has the label of the visible person at this position, and of nobody else.
spec fn means_only(entry: resident.Entry, at: Int, people: People) -> Bool {
  (every other, person in people.visible { entry.has_label(person.label.name) == (other == at) })
    and every label in people.cropped_out { not entry.has_label(label.name) }
}

// Whether each visible person has the call of the entry that means just them, and no relation but
// its own. Anyone else has their label, and no relation.
pub spec fn Wording.is_right_for(self, people: People, resident: Resident) -> Bool {
  @mentions.size == people.visible.size and every at, mention in @mentions {
    (every position, entry in resident.entries {
      if means_only(entry, at, people) {
        mention.entry == position
          and mention.name == entry.call
          and (mention.relation is none or mention.relation == entry.relation)
      }
    })
      and ((any entry in resident.entries { means_only(entry, at, people) })
        or (mention.name == people.visible[at].label.name and mention.relation is none))
  }
}

// The same rule as `is_right_for`, by the entries' positions.
spec fn Wording.follows(self, people: People, resident: Resident) -> Bool {
  @mentions.size == people.visible.size and every at, mention in @mentions {
    if people.visible[at].label.entry is some(entry) and not is_repeated(entry, people) {
      entry < resident.entries.size
        and mention.entry == entry
        and mention.name == resident.entries[entry].call
        and (mention.relation is none or mention.relation == resident.entries[entry].relation)
    } else {
      mention == Mention { name: people.visible[at].label.name }
    }
  }
}

proof fn positions_stand_for_labels(words: Wording, people: People, resident: Resident) {
  require people.are_matched_in(resident)
  require words.follows(people, resident)
  claim words.is_right_for(people, resident)
}

// If each label is someone's, visible or cropped out, then an entry that's used has only one
// person's.
pub proof fn calls_are_unambiguous(
  words: Wording,
  at: Int,
  people: People,
  labels: [Label],
  resident: Resident,
) {
  require 0 <= at < people.visible.size, words.is_right_for(people, resident)
  require every label in labels { label.is_matched_in(resident) }
  require people.accounts_for(labels)

  spec own = people.visible[at].label
  claim (words.mentions[at].name == own.name and words.mentions[at].relation is none)
    or every label in labels {
      if label.entry == own.entry { own.is_same_person(label) }
    }
}

// Whether these are the same names as `mentions`, with no relation that those don't have.
spec fn Wording.is_part_of(self, mentions: [Mention]) -> Bool {
  @occasion == Occasion {} and @mentions.size == mentions.size and every at, mention in @mentions {
    mention == Mention { ..mentions[at], relation: mention.relation }
      and (mention.relation is none or mention.relation == mentions[at].relation)
  }
}

// Whether the relation wouldn't fit, even with no occasion and maybe fewer of the other relations.
spec fn lack_room(mentions: [Mention], entry: Size, relation: Str, limit: Int) -> Bool {
  any part: Wording {
    part.is_part_of(mentions) and not part.with_relation(entry, relation).fits(limit)
  }
}

pub fn for_resident(people: People, resident: Resident, occasion: Occasion, limit: Int) -> Wording {
  proved require people.are_matched_in(resident)
  claim result.is_right_for(people, resident) by {
    positions_stand_for_labels(result, people, resident)
  }

  // A caption is too long only if its names alone are.
  claim result.fits(limit) or result.has_no_extras()

  // Otherwise, an extra is left out only if there was no room for it in its turn.
  claim if result.fits(limit) {
    every mention in result.mentions {
      if mention.entry is some(entry) and resident.entries[entry].relation is some(relation) {
        mention.relation == relation or lack_room(result.mentions, entry, relation, limit)
      }
    }
  }

  spec has_room_for_year =
    result.fits(limit) and result.with_occasion(none, occasion.year).fits(limit)
  claim result.occasion.year == if has_room_for_year { occasion.year } else { none }
  spec has_room_for_place =
    result.fits(limit) and result.with_occasion(occasion.place, result.occasion.year).fits(limit)
  claim result.occasion.place == if has_room_for_place { occasion.place } else { none }

  var words = Wording {
    mentions: people.visible.map(person => mention_of(person, people, resident)),
  }

  // An extra only lengthens a caption, so a crowd's needn't be measured again for each one.
  if not words.fits(limit) { return words }
  entries = entries_of(people)
  for done, entry in entries {
    invariant words.follows(people, resident)
      and words.occasion == Occasion {}
      and words.fits(limit)
    invariant every mention in words.mentions {
      if mention.entry is some(tried)
          and entries[..done].has(tried)
          and resident.entries[tried].relation is some(relation) {
        mention.relation == relation or lack_room(words.mentions, tried, relation, limit)
      }
    }

    relation = resident.entries[entry].relation else continue
    spec before = words
    words.keep_if_it_fits(words.with_relation(entry, relation), limit)
    prove before.is_part_of(words.mentions)
    prove every part: Wording {
      if part.is_part_of(before.mentions) { part.is_part_of(words.mentions) }
    }
  }

  words.keep_if_it_fits(words.with_occasion(none, occasion.year), limit)
  words.keep_if_it_fits(words.with_occasion(occasion.place, words.occasion.year), limit)
  words
}

// Returns what the resident's file has for these people that their wording doesn't say.
pub fn Wording.omissions(self, people: People, resident: Resident) -> List<Omission> {
  claim every omission in result { omission is :labeled_twice(_) | :relations(_) }

  var omissions = List<Omission>(), calls = List<Text>()
  for at in entries_of(people) {
    entry = resident.entries[at]
    if is_repeated(at, people) {
      omissions.push(:labeled_twice(entry.labels[0]))
    } else if entry.relation is not none and not @has_relation_of(at) {
      calls.push(entry.call)
    }
  }

  if not calls.is_empty() { omissions.push(:relations(calls)) }
  omissions
}

fn Wording.has_relation_of(self, entry: Size) -> Bool {
  @mentions.any(mention => mention.entry == entry and mention.relation is not none)
}
