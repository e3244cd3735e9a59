// The terms in which claims speak of a model and its records. None of this is compiled.

part of model

// What a rule says an attribute is: one of its `members`, or its `whole`, `hardware`, `set` or
// `gives`.
pub spec type Role = member | whole | hardware | set | gives

// Whether it was made from just this file, up to its first NUL, and this table.
pub spec fn Model.is_of(self, file: [u8], rules: Table) -> Bool {
  @text == file[..file.find_where(byte => byte == 0) else file.size] and identical(@rules, rules)
}

// An extract copies the header and the sections' headings, which have no reference to renumber.
pub spec fn Model.has_plain_headings(self) -> Bool { are_plain(@text, @header, @sections) }

// The number of each record, from the lowest up.
pub spec fn Model.numbers(self) -> [Int] { @places.all.map(place => place.number) }

// Whether one record is written before another.
pub spec fn Model.is_before(self, first: Int, second: Int) -> Bool {
  (@start_of(first) else @text.size) < (@start_of(second) else @text.size)
}

// Whether this is the text between the quotes of a record's first attribute.
pub spec fn Model.has_id(self, number: Int, id: [u8]) -> Bool {
  @start_of(number) is some(start)
    and label_at(@text, start) is some(span)
    and @text.slice(span.start, span.end) == id
}

// Whether this is the value of the attribute that the table's `mark` names for a record.
pub spec fn Model.has_mark(self, number: Int, mark: [u8]) -> Bool {
  @outline(number) is some(outline)
    and rule_of(outline, @text, @rules) is some(rule)
    and states_mark(outline, rule, @text, mark)
}

// The same for the two attributes that the table's `property` names.
pub spec fn Model.is_property(self, number: Int, property: Property) -> Bool {
  @outline(number) is some(outline)
    and rule_of(outline, @text, @rules) is some(rule)
    and states_property(outline, rule, @text, property)
}

// The attributes that the table gives this role, in the record with this number.
pub spec fn Model.positions(self, number: Int, role: Role) -> [Position] {
  outline = @outline(number) else return []
  positions_of(outline, @text, @rules, role)
}

// This is false just if the table's rule for the record has `ends=any`.
pub spec fn Model.needs_every_end(self, number: Int) -> Bool {
  outline = @outline(number) else return true
  rule_of(outline, @text, @rules)?.needs_every_end else true
}

// Whether the table's rule for the record has `whole` or `hardware`.
pub spec fn Model.needs_firm_member(self, number: Int) -> Bool {
  @positions(number, :whole).size > 0 or @positions(number, :hardware).size > 0
}

// Whether the model has this record, and the table's rule for it says `always`.
pub spec fn Model.always_comes(self, number: Int) -> Bool {
  @start_of(number) is some(start) and always_comes_at(@text, @rules, start)
}

// The numbers that one attribute of a record refers to.
pub spec fn Model.targets(self, number: Int, position: Int) -> [Int] {
  outline = @outline(number) else return []
  outline.targets(position)
}

// Whether a record's number and parts account for its text, from its # to its semicolon.
pub spec fn Model.is_all_of(self, record: Record) -> Bool {
  record.start <= @text.size
    and outline_at(@text, record.start) is some(outline)
    and has_number_at(@text, Place { number: record.number, start: record.start })
    and covers(
      record.parts,
      @text,
      Span { start: tokens.next(@text, record.start).end, end: outline.span.end },
      outline.attributes_at(@positions(record.number, :member)),
    )
}

// A record depends on all that it refers to, other than a relationship's members.
pub spec fn Model.depends_on(self, from: Int, to: Int) -> Bool {
  any position: Position {
    not @positions(from, :member).has(position) and @targets(from, position).has(to)
  }
}

// The same, through an attribute that doesn't hold hardware.
pub spec fn Model.depends_firmly_on(self, from: Int, to: Int) -> Bool {
  any position: Position {
    not @positions(from, :member).has(position)
      and not @positions(from, :hardware).has(position)
      and @targets(from, position).has(to)
  }
}

// Whether a record's needs are what it depends on, and its ends are those that the table names.
pub spec fn Model.follows_table(self, record: Record) -> Bool {
  ends = @positions(record.number, :member)
  record.needs_every_end == @needs_every_end(record.number)
    and record.needs_firm_member == @needs_firm_member(record.number)
    and (every to: Int { has_need(record, to) == @depends_on(record.number, to) })
    and (every to: Int {
      record.parts.has(:need(to, :firm)) == @depends_firmly_on(record.number, to)
    })
    and (every part in record.parts {
      if is_end(part) {
        any end in ends { members_of(part) == @targets(record.number, end) }
      }
    })
    and every end in ends {
      any part in record.parts {
        is_end(part) and members_of(part) == @targets(record.number, end)
      }
    }
}

// Each is none just if the record has none.
pub spec fn Model.has_id_and_mark(self, number: Int, id: List<u8>?, mark: List<u8>?) -> Bool {
  opaque

  every text: List<u8> {
    @has_id(number, text) == (id == text) and @has_mark(number, text) == (mark == text)
  }
}

spec fn positions_of(outline: Outline, text: [u8], rules: Table, role: Role) -> [Position] {
  rule = rule_of(outline, text, rules) else return []
  match role {
    :member => rule.members
    :whole => rule.whole
    :hardware => rule.hardware
    :set => if rule.set is some(position) { [position] } else { [] }
    :gives => if rule.gives is some(position) { [position] } else { [] }
  }
}

spec fn always_comes_at(text: [u8], rules: Table, start: Size) -> Bool {
  outline_at(text, start) is some(outline)
    and rule_of(outline, text, rules) is some(rule)
    and rule.always_comes
}

spec fn Model.outline(self, number: Int) -> Outline? { outline_at(@text, try @start_of(number)) }
