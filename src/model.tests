import ./samples { closing, file_of, opening }

test "records are found by number, in whatever order they were written" {
  text = file_of(["#30=A(#7);", "#7 = B('#8=C();');", "/* #9=D(); */ #9000000000=E();"])
  model = Model.new(text)
  expect model.record_count() == 3
  for number in [7, 30, 9000000000] {
    expect model.start_of(number) is some(start) and text.bytes[start..].starts_with("#{number}")
  }

  expect model.start_of(each(-1, 0, 8, 9, 31, 9000000001)) is none
}

test "harmless departures from the standard are accepted" {
  text = file_of(["#1=A(#404);"])
  variant = each("\u{FEFF}" + text, text + "\u{1A}", text.lower_ascii(), text.replace("\n", "\r\n"))
  expect Model.new(variant).record_count() == 1
}

test "a model may have several sections, and they may be empty" {
  model = Model.new("{opening}ENDSEC;DATA('steel',('IFC4'));#1=A();{closing}")
  headings = model.sections.map(section => section.heading.of(model.text).utf8_lossy())
  expect headings == ["DATA;", "DATA('steel',('IFC4'));"]
  expect model.record_count() == 1
}

test "a model that's cut short anywhere is refused" {
  text = file_of(["#1=A('x',(#2,1.5));", "#2=(B()C(.T.));"]).trim_end()
  for size in 0..text.size { expect Model.new(text.bytes[..size]) fails :syntax(_) }
}

fn complaint(text: Str) -> Text {
  _ = Model.new(text) catch error { return "{error}" }
  "none"
}

test complaint {
  ""                                        => "line 1: expected ISO-10303-21, but the model ends"
  "<ifcXML>"                                => "line 1: expected ISO-10303-21"
  file_of(["#2=A();", "#1=B();", "#02=C();"]) => "line 8: there's already a record #2"
  file_of(["#1 A();"])                      => "line 6: expected '='"
  file_of(["A();"])                         => "line 6: expected a record's number"
  opening.replace("'IFC4'", "#1") + closing => "line 3: expected a heading without references"
  opening.replace("DATA", "ANCHOR") + closing => "line 5: expected DATA"
}
