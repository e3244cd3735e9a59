import ./samples { closing, file_of, opening }

fn parse(text: [u8]) -> Model {
  Model.new(text, Table.new("GROUP members=2\nSTYLE members=1 follow=2\nPARTS members=2 whole=1"))
}

test "records are found by number, in whatever order they were written" {
  text = file_of(["#30=A(#7);", "#7 = B('#8=C();');", "/* #9=D(); */ #9000000000=E();"])
  model = parse(text)
  expect model.record_count() == 3
  for number in [7, 30, 9000000000] {
    expect model.start_of(number) is some(start) and text.bytes[start..].starts_with("#{number}")
  }

  expect model.start_of(each(-1, 0, 8, 9, 31, 9000000001)) is none
}

test "harmless departures from the standard are accepted" {
  text = file_of(["#1=A(#404);"])
  variant = each("\u{FEFF}" + text, text + "\u{1A}", text.lower_ascii(), text.replace("\n", "\r\n"))
  expect parse(variant).record_count() == 1
}

test "a model may have several sections, and they may be empty" {
  model = parse("{opening}ENDSEC;DATA('steel',('IFC4'));#1=A();{closing}")
  headings = model.sections.map(section => section.heading.of(model.text).utf8_lossy())
  expect headings == ["DATA;", "DATA('steel',('IFC4'));"]
  expect model.record_count() == 1
}

test "a model that's cut short anywhere is refused for that" {
  text = file_of(["#1=A('x',(#2,1.5));", "#2=(B()C(.T.));"]).trim_end()
  for size in 0..text.size {
    expect parse(text.bytes[..size]) fails :syntax(SyntaxError { is_cut_short: true, .. })
  }
}

test "a whole model that's malformed isn't said to be cut short" {
  value = each("#", "-", "1.E", ".T", `"0F`, "/", "B", "@1", "1 'a'", "1 /* a */ 2")
  expect parse(file_of(["#1=A({value});"])) fails :syntax(SyntaxError { is_cut_short: false, .. })
}

test "a model that ends inside a string is said to end there" {
  expect complaint("{opening}#1=BEAM('1Beam$00") == "line 6: expected a value, but the model ends"
}

test "a record's relationships are found by its number" {
  model = parse(file_of(["#1=GROUP(#9,(#8,#7));", "#2=OTHER($,#7);", "#3=Style(#7,(#8));"]))
  mentions = model.catalog.mentions
  expect mentions.at(7).map(filed => (filed.key, filed.item)) == [
    (7, Mention { relationship: 1, position: 2 }),
    (7, Mention { relationship: 3, position: 1 }),
  ]
  expect mentions.at(8).size == 1 and mentions.at(9).is_empty()
}

fn misfit_of(record: Str) -> Text {
  complaint(file_of([record])).trim_prefix("line 6: the table doesn't fit #1: ")
}

test misfit_of {
  "#1=GROUP((1,2),$);"     => "none"
  "#1=GROUP(#2);"          => "it has no attribute 2"
  "#1=STYLE(#2);"          => "it has no attribute 2"
  "#1=GROUP($,'a');"       => "attribute 2 isn't a reference or a list of references"
  "#1=GROUP($,(#2,1.5));"  => "attribute 2 isn't a reference or a list of references"
  "#1=PARTS((#2),#3);"     => "attribute 1 isn't a reference"
  "#1=GROUP((#2,#3),#4);"  => "attribute 1 lists records, and isn't in members= or follow="
  "#1=GROUP(SET((#2)),$);" => "attribute 1 lists records, and isn't in members= or follow="
}

test "a rule doesn't fit a record that's too short to have its whole or its hardware" {
  rules = Table.new("A members=1 {each("whole", "hardware")}=2")
  expect Model.new(file_of(["#1=A(#2);"]), rules) fails :misfit(_)
}

test "a search's settings refuse no record, whatever it has or lacks" {
  rules = Table.new(each("A mark=2", "A property=2,3", "A set=2", "A members=1 gives=2"))
  rest = each("", ",$", ",'a'", ",#9", ",(1,2),*")
  expect Model.new(file_of(["#1=A(#2{rest});"]), rules).record_count() == 1
}

test "a record with a mark, a property or a set may list records anywhere" {
  rules = Table.new(each("A mark=2", "A property=2,3", "A set=2"))
  expect Model.new(file_of(["#1=A((#2),(#3),(#4),(#5));"]), rules).record_count() == 1
}

test "a list of sets still has to be followed" {
  expect Model.new(file_of(["#1=A(#2,(#3));"]), Table.new("A members=1 gives=2")) fails :misfit(_)
}

test "a model's lines are counted, however they end" {
  lines = ["ISO-10303-21;", "HEADER;ENDSEC;DATA;", "#1=A(); /* One", "*/"]
  text = lines.map(line => line + each("\n", "\r\n", "\r")).join("")
  expect parse(text + "?" + closing) fails :syntax(SyntaxError { line: 5, .. })
}

fn complaint(text: Str) -> Text {
  _ = parse(text) catch error { return "{error}" }
  "none"
}

test complaint {
  ""                                        => "line 1: expected ISO-10303-21, but the model ends"
  "<ifcXML>"                                => "line 1: expected ISO-10303-21"
  "ISO-10303-210;"                          => "line 1: expected ISO-10303-21"
  file_of(["#2=A();", "#1=B();", "#02=C();"]) => "line 8: there's already a record #2"
  file_of(["#1 A();"])                      => "line 6: expected '='"
  file_of(["A();"]) + "\u{0}"               => "line 6: expected a record's number"
  file_of(["#1=A('\n\u{0}');"])             => "line 7: there's a NUL, so the model is damaged"
  opening + "\u{0}"                         => "line 6: there's a NUL, so the model is damaged"
  file_of(["A();"])                         => "line 6: expected a record's number"
  opening.replace("'IFC4'", "#1") + closing => "line 3: expected a heading without references"
  opening.replace("DATA", "ANCHOR") + closing => "line 5: expected DATA"
}
