// The supplied table, which says which records are relationships, which come with every lift, and
// where a search looks. Each line is a rule, such as
//
//     IFCSTYLEDITEM  members=1  follow=2  # A comment.
//     IFCPROJECT     always
//     IFCBEAM        mark=8

must only panic explicitly

import ./outline { Outline }
import ./reader { line_at }

// An attribute's place in its record, counted from 1, as a schema's documentation does.
pub type Position = Int where it >= 1

// A relationship is taken once each of its `members` attributes points at something in the
// extract, or with `ends=any` once one of them does, and those are trimmed. Its other references
// are followed, but it may only have a list of them where `follow` says so. If the record at
// `whole` is a chosen piece, so are the members. `hardware` is followed as `follow` is, but what
// only comes that way isn't enough to bring a relationship that has `whole` or `hardware`.
//
// A rule that says `always` has no other setting. Its records aren't relationships, and they come
// with every lift that has a piece.
//
// `mark`, `property` and `set` stand alone too, and make no relationship. A relationship's members
// have the properties of the sets at `gives`. No record has to fit those four settings.
pub data Rule {
  members: List<Position> = [],
  follow: List<Position> = [],
  hardware: List<Position> = [],
  whole: List<Position> = [],
  needs_every_end: Bool = true,
  always_comes: Bool = false,
  mark: Position? = none,
  property: PropertyPositions? = none,
  set: Position? = none,
  gives: Position? = none,
}

pub data PropertyPositions { name: Position, value: Position }

// The last attribute that a record has to have.
pub fn Rule.last_position(self) -> Int {
  followed = max(@follow.max() else 0, @hardware.max() else 0)
  max(followed, max(@members.max() else 0, @whole.max() else 0))
}

pub fn Rule.is_relationship(self) -> Bool { not @members.is_empty() }

// Whether the relationship only comes for a member that isn't hardware. Otherwise a bolt would
// bring the beam that it's a part of, that beam its joints, and so on through the stadium.
pub fn Rule.needs_firm_member(self) -> Bool { not @whole.is_empty() or not @hardware.is_empty() }

// Says why a rule doesn't fit a relationship, if it doesn't. A rule that's off by one attribute
// would otherwise lose the relationship, or follow its list to every piece in the stadium.
pub fn Rule.misfit(self, outline: Outline) -> Text? {
  claim if result is none { outline.can_have_ends(@members) }

  if @last_position() > outline.attributes.size { return "it has no attribute {@last_position()}" }

  if not @is_relationship() { return none }
  for index, attribute in outline.attributes {
    position = index + 1
    if @members.has(position) {
      if attribute.shape is :string | :other {
        return "attribute {position} isn't a reference or a list of references"
      }
    } else if @whole.has(position) {
      if attribute.shape is not (:reference | :unset) {
        return "attribute {position} isn't a reference"
      }
    } else if attribute.shape is not :reference
        and not @follow.has(position)
        and not @hardware.has(position) {
      if not outline.references_in(attribute).is_empty() {
        return "attribute {position} lists records, and isn't in members= or follow="
      }
    }
  }

  none
}

pub data TableError { line: Int, reason: Text }

TableError is Shown {
  fn text(self) -> Text { "line {@line} of the table: {@reason}" }
}

// The keys are entities' names, in upper case.
pub type Table { rules: Map<List<u8>, Rule> }
  // With no rules, a truss would come without its parts or its units.
  claim not @rules.is_empty()

pub fn Table.new(text: [u8]) -> Table fails TableError {
  // A block of zeros that began in a comment would otherwise hide the rules that it wiped out.
  if text.find(0) is some(at) {
    fail TableError { line: line_at(text, at), reason: "there's a NUL, so the table is damaged" }
  }

  var rules = Map<List<u8>, Rule>()
  lines = (text.strip_prefix("\u{FEFF}") else text).replace("\r\n", "\n").replace("\r", "\n")
  for index, row in lines.split('\n').list() {
    line = index + 1
    words = row.cut('#').0.words().list()
    [entity, ..] = words else continue
    if not is_name(entity) {
      fail TableError { line, reason: "expected an entity's name" }
    }

    if rules.put(entity.upper_ascii(), parse_rule(words[1..], line)) is not none {
      fail TableError { line, reason: "there's already a rule for {entity.utf8_lossy()}" }
    }
  }

  if rules.is_empty() { fail TableError { line: 1, reason: "it names no entity" } }
  Table { rules }
}

pub fn Table.rule_for(self, entity: [u8]) -> read Rule? {
  // This runs for each of the model's records, whose names are nearly always in upper case already.
  if entity.any(c => c is 'a'..='z') {
    @rules.get(entity.upper_ascii())
  } else {
    @rules.get(entity)
  }
}

// Returns none if the table has no line for the record's entity.
pub inline fn rule_of(outline: Outline, text: [u8], rules: Table) -> read Rule? {
  rules.rule_for((try outline.entity).of(text))
}

fn is_name(word: [u8]) -> Bool {
  word.all(c => c.is_letter() or c.is_digit() or c is '_' | '-' | '!')
}

fn parse_rule(settings: [[u8]], line: Int) -> Rule fails TableError {
  for setting in settings {
    rule = parse_lone_setting(setting) else continue
    if settings.size > 1 {
      fail TableError { line, reason: "{setting.cut('=').0.utf8_lossy()} takes no other setting" }
    }

    return rule
  }

  parse_relationship(settings, line)
}

// Returns the rule that a setting makes, if it's one that stands alone.
fn parse_lone_setting(setting: [u8]) -> Rule? {
  if setting == "always" { return Rule { always_comes: true } }

  (word, text) = setting.cut('=')
  positions = try parse_positions(try text)
  match (try word.utf8(), positions[..]) {
    ("mark", [mark]) => Rule { mark }
    ("set", [set]) => Rule { set }
    ("property", [name, value]) if name != value => Rule {
      property: PropertyPositions { name, value },
    }
    else => none
  }
}

fn parse_relationship(settings: [[u8]], line: Int) -> Rule fails TableError {
  var rule = Rule {}
  for setting in settings {
    (name, value) = setting.cut('=')
    match (name.utf8(), parse_positions(value else "")) {
      (some("members"), some(positions)) => rule.members.append(positions)
      (some("follow"), some(positions)) => rule.follow.append(positions)
      (some("hardware"), some(positions)) => rule.hardware.append(positions)
      (some("whole"), some(positions)) => rule.whole.append(positions)
      (some("gives"), some([position])) => {
        if rule.gives is not none { fail TableError { line, reason: "gives is there twice" } }
        rule.gives = position
      }
      (some("ends"), _) if value == "any" => rule.needs_every_end = false
      else => fail TableError { line, reason: "can't read {setting.utf8_lossy()}" }
    }
  }

  positions = rule.members + rule.follow + rule.hardware + rule.whole
  if rule.members.is_empty() { fail TableError { line, reason: "a rule needs members=" } }
  if Set.of(positions).size != positions.size {
    fail TableError { line, reason: "an attribute is named twice" }
  }

  if rule.gives is some(gives) and (rule.members.has(gives) or rule.whole.has(gives)) {
    fail TableError { line, reason: "gives names a member or a whole" }
  }

  rule
}

fn parse_positions(text: [u8]) -> List<Position>? {
  var positions = List<Position>()
  for digits in text.split(',') { positions.push(try Position.of(try digits.parse_digits(10))) }
  positions
}
