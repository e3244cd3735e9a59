test "a table has a rule on each line, and ignores case in names" {
  rules =
    Table.new("# Joints\r\n\r\n  IfcJoins\tmembers=6,7 # Both ends\r\nSTYLE follow=2 members=1")
  expect rules.rule_for(each("IFCJOINS", "ifcjoins")) == Rule { members: [6, 7] }
  expect rules.rule_for("STYLE") == Rule { members: [1], follow: [2] }
  expect rules.rule_for("IFC") is none
}

test "a rule may name the attribute that holds an assembly" {
  expect Table.new("A members=6 whole=5").rule_for("A") == Rule { members: [6], whole: [5] }
}

test "a rule may name the attributes that hold its hardware, as it would with follow" {
  expect Table.new("R members=6,7 hardware=8,9 hardware=3").rule_for("R")
    == Rule { members: [6, 7], hardware: [8, 9, 3] }

  (text, reason) = each(
    ("R hardware=8", "a rule needs members="),
    ("R members=6,7 follow=8 hardware=8", "an attribute is named twice"),
    ("R members=6,7 hardware=7", "an attribute is named twice"),
    ("R members=6 whole=5 hardware=5", "an attribute is named twice"),
    ("R members=6,7 hardware=0", "can't read hardware=0"),
    ("R always hardware=8", "always takes no other setting"),
  )
  expect complaint(text) == "line 1 of the table: {reason}"
}

test "a rule may be content with any one of its ends" {
  expect Table.new("A members=8,9 ends=any").rule_for("A")
    == Rule { members: [8, 9], needs_every_end: false }
}

test "a rule may say that its entity always comes" {
  expect Table.new("IfcProject always # Units").rule_for("IFCPROJECT")
    == Rule { always_comes: true }
}

test "always takes no other setting, before it or after" {
  other = each("members=8", "follow=8", "whole=8", "ends=any", "always")
  text = each("IFCPROJECT always {other}", "IFCPROJECT {other} always")
  expect complaint(text) == "line 1 of the table: always takes no other setting"
}

test "an entity that always comes has no second line" {
  lines = each(("always", "always"), ("always", "members=1"), ("members=1", "always"))
  expect complaint("IFCPROJECT {lines.0}\nifcproject {lines.1}")
    == "line 2 of the table: there's already a rule for ifcproject"
}

test "a rule may say where a mark, a property or a set's properties are" {
  rules = Table.new("BEAM mark=8\nVALUE property=3,1\nSET set=5")
  expect rules.rule_for("BEAM") == Rule { mark: 8 }
  expect rules.rule_for("VALUE") == Rule { property: PropertyPositions { name: 3, value: 1 } }
  expect rules.rule_for("SET") == Rule { set: 5 }
}

test "a relationship may give properties, from an attribute that it follows or not" {
  expect Table.new("R members=5 follow=6 gives=6").rule_for("R")
    == Rule { members: [5], follow: [6], gives: 6 }
  expect Table.new("R gives=6 members=5").rule_for("R") == Rule { members: [5], gives: 6 }
}

test "mark, property and set take no other setting, before them or after" {
  lone = each("mark=8", "property=1,3", "set=5")
  other =
    each("always", "members=2", "follow=2", "whole=2", "ends=any", "gives=2", "mark=8", "set=2")
  expect complaint(each("A {lone} {other}", "A {other} {lone}")).ends_with("takes no other setting")
}

test "a table is refused for a search's setting that's wrong" {
  (text, reason) = each(
    ("IFCBEAM mark=8 always", "mark takes no other setting"),
    ("IFCBEAM mark=8,3", "can't read mark=8,3"),
    ("IFCBEAM mark=0", "can't read mark=0"),
    ("IFCBEAM mark", "can't read mark"),
    ("P property=1", "can't read property=1"),
    ("P property=1,1", "can't read property=1,1"),
    ("P property=1,2,3", "can't read property=1,2,3"),
    ("S set=5,6", "can't read set=5,6"),
    ("R gives=6", "a rule needs members="),
    ("R always gives=6", "always takes no other setting"),
    ("R members=5 gives=5", "gives names a member or a whole"),
    ("R gives=4 members=5 whole=4", "gives names a member or a whole"),
    ("R members=5 gives=6,7", "can't read gives=6,7"),
    ("R members=5 gives=6 gives=6", "gives is there twice"),
  )
  expect complaint(text) == "line 1 of the table: {reason}"
}

test "a setting that's given twice names both of its attributes" {
  expect Table.new("A members=6 members=7").rule_for("A") == Rule { members: [6, 7] }
}

test "a rule may be for a vendor's own entity" {
  expect Table.new("!Acme_Joint-2 members=1").rule_for("!ACME_JOINT-2") == Rule { members: [1] }
}

test "a table may begin with a byte order mark, as Windows editors write" {
  expect Table.new("\u{FEFF}A members=1").rule_for("A") == Rule { members: [1] }
}

test "each line of a table is read and counted, however it ends" {
  lines = ["# Joints", "A members=1 # One", "B members=2"]
  text = lines.map(line => line + each("\n", "\r\n", "\r")).join("")
  rules = Table.new(text)
  expect rules.rule_for("A") == Rule { members: [1] }
  expect rules.rule_for("B") == Rule { members: [2] }
  expect Table.new(text + "C") fails TableError { line: 4, .. }
}

fn complaint(text: Str) -> Text {
  _ = Table.new(text) catch error { return "{error}" }
  "none"
}

test complaint {
  "members=1"                => "line 1 of the table: expected an entity's name"
  "\nA"                      => "line 2 of the table: a rule needs members="
  "A follow=1"               => "line 1 of the table: a rule needs members="
  "A members"                => "line 1 of the table: can't read members"
  "A members=0"              => "line 1 of the table: can't read members=0"
  "A members=1,"             => "line 1 of the table: can't read members=1,"
  "A member=1"               => "line 1 of the table: can't read member=1"
  "A members=1 ends=2"       => "line 1 of the table: can't read ends=2"
  "A always=1"               => "line 1 of the table: can't read always=1"
  "A members=1 follow=1"     => "line 1 of the table: an attribute is named twice"
  "A members=1 whole=1"      => "line 1 of the table: an attribute is named twice"
  "A members=1\na members=2" => "line 2 of the table: there's already a rule for a"
}
