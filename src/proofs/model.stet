// Lemmas about the model's indexes.

part of model

pub proof fn Model.has_room_for(self, records: [Record]) {
  require has_no_repeats(records)
    and every record in records { @start_of(record.number) is not none }
  claim records.size <= @record_count()

  pigeonhole(records, record => record.number, @places.all.map(place => place.number))
}

// Looking through the labels finds each record that has an identifier, and finds it once.
pub proof fn Model.labels_are_ids(self) {
  claim @labels.all_distinct(label => label.number)
  claim every label in @labels { label.span.start <= label.span.end <= @text.size }
  claim every number: Int, id: List<u8> {
    @has_id(number, id) == any label in @labels {
      label.number == number and @text.slice(label.span.start, label.span.end) == id
    }
  }
}

// The catalog knows just what the records say.
pub proof fn Model.has_mentions_cataloged(self) {
  claim every target: Int, relationship: Int, position: Position {
    @catalog.mentions.all().has(Filed { key: target, item: Mention { relationship, position } })
      == (@positions(relationship, :member).has(position)
        and @targets(relationship, position).has(target))
  } by {
    @states_just(:mention(Filed { key: target, item: Mention { relationship, position } }))
  }
}

pub proof fn Model.has_always_cataloged(self) {
  claim every number: Int { @catalog.always.has(number) == @always_comes(number) } by {
    @states_just(:always(number))
  }
}

pub proof fn Model.has_marks_cataloged(self) {
  claim @catalog.is_of(@text)
  claim every number: Int, mark: List<u8> {
    @catalog.has(:mark(number, mark), @text) == @has_mark(number, mark)
  }
}

pub proof fn Model.has_properties_cataloged(self) {
  claim @catalog.is_of(@text)
  claim every number: Int, property: Property {
    @catalog.has(:property(number, property), @text) == @is_property(number, property)
  }

  claim every property: Int, set: Int {
    @catalog.has(:link(:set, property, set), @text) == points_at(self, set, :set, property)
  }
}

pub proof fn Model.has_givers_cataloged(self) {
  claim every set: Int, giver: Int {
    has_link(@catalog.givers.all(), set, giver) == points_at(self, giver, :gives, set)
  } by {
    @states_just(:link(:giver, set, giver))
  }
}

pub proof fn Model.has_receivers_cataloged(self) {
  claim every giver: Int, member: Int {
    has_link(@catalog.receivers.all(), giver, member)
      == (@positions(giver, :gives).size > 0 and points_at(self, giver, :member, member))
  } by {
    @states_just(:link(:receiver, giver, member))
  }
}

// The model has noted a gap just if it has one.
pub proof fn Model.has_gap_noted(self) {
  claim if @gap is some(gap) { is_gap(self, gap.from, gap.to) }
  claim if @gap is none {
    every from: Int, to: Int { not is_gap(self, from, to) }
  }

  @has_givers_cataloged()
  @has_properties_cataloged()
  @numbers_are_records()
  prove every number: Int { @places.has(number) == @numbers().has(number) }

  prove every from: Int, to: Int {
    has_gap(@catalog, @places, from, to) == is_gap(self, from, to)
  }
}

pub proof fn Model.has_parts_cataloged(self) {
  claim every whole: Int, part: Int {
    has_part(@catalog.parts.all(), whole, part) == is_part_of(self, part, whole)
  }

  @has_listings_cataloged()
  prove every filed in @catalog.parts.all() {
    points_at(self, filed.item.relationship, :whole, filed.key)
      and points_at(self, filed.item.relationship, :member, filed.item.part)
  }
}

proof fn Model.has_listings_cataloged(self) {
  claim every whole: Int, relationship: Int, part: Int {
    @catalog.parts.all().has(Filed { key: whole, item: Listing { relationship, part } })
      == (points_at(self, relationship, :whole, whole)
        and points_at(self, relationship, :member, part))
  } by {
    @states_just(:listing(Filed { key: whole, item: Listing { relationship, part } }))
  }
}

proof fn Model.states_just(self, fact: Fact) {
  claim @catalog.has(fact, @text) == any number: Int {
    @outline(number) is some(outline)
      and rule_of(outline, @text, @rules) is some(rule)
      and states(fact, number, outline, rule, @text)
  }
}

// No two records start at one place, so some records can only be put in the model's order one way.
pub proof fn Model.has_one_order(self, ours: List<Int>, theirs: List<Int>) {
  require every number in ours {
    Int.min_value() <= number <= Int.max_value()
      and @start_of(number) is not none
      and theirs.has(number)
  }

  require every number in theirs { ours.has(number) }
  require ours.all_distinct(number => number) and ours.sorted((a, b) => @is_before(a, b))
  require theirs.all_distinct(number => number) and theirs.sorted((a, b) => @is_before(a, b))
  claim ours == theirs

  prove every a in ours {
    every b in ours { a == b or @start_of(a) != @start_of(b) }
  }

  same_members_sorted(ours, theirs, (a, b) => @is_before(a, b))
}

pub proof fn Model.numbers_are_records(self) {
  claim @numbers().strictly_sorted((a, b) => a < b)
  claim every number: Int { @numbers().has(number) == (@start_of(number) is not none) }
}
