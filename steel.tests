import ./src/lift_error { DanglingReference }
import ./src/samples { closing, file_of, opening }
import ./src/search { Search }

const sample_table = """
  GROUP members=1
  JOINT members=1,2
  GRID members=1,2 ends=any
  PARTS members=2 whole=1
  STYLE members=1 follow=2
  PROJECT always
  BEAM mark=2
  """

fn parse(text: [u8]) -> Model { parse_model(text, parse_table(sample_table)) }

fn lift(model: Model, numbers: [Int]) -> Extract {
  extract(model, numbers.map(number => Piece.number(number)))
}

fn cut(text: Str, pieces: [Int]) -> Text {
  lift(parse(text), pieces).text.into_text() else panic("the sample is UTF-8")
}

test "an extract is renumbered from 1, in the model's order" {
  text = file_of(["#90=POINT(0.);", "#15=OTHER(#90);", "#40=BEAM(#090,(#7,#90));", "#7=A(#40);"])
  expect cut(text, [40]) == file_of(["#1=POINT(0.);", "#2=BEAM(#1,(#3,#1));", "#3=A(#2);"])
  expect lift(parse(text), [40]).sources == [90, 40, 7]
}

test "everything in a record but its references keeps its text" {
  values = each(
    "1.10,-0.,+1.500E-03,007,123456789012345678901234567890.000000000000000001",
    `'2O2Fr$t4X7Zf8NOew3FLOH','bolt #50','12'' 6"','\X2\00E4\X0\\S\''`,
    `IFCLENGTHMEASURE( 2.50 ) /* was #50 */ ,.T.,"0FF",$,*`,
    "'two\r\nlines',\r\n  ((1.,2.),())",
  )
  text = file_of(["#50 = Beam({values},#60) ;", "#60=A();"])
  expect cut(text, [50]) == file_of(["#1 = Beam({values},#2) ;", "#2=A();"])
}

test "text that isn't UTF-8 is kept too" {
  model = parse(concat([opening, "#5=A('Tr", [0xE4], "ger');\n", closing]))
  expect lift(model, [5]).text == concat([opening, "#1=A('Tr", [0xE4], "ger');\n", closing])
}

test "nothing that stands before the header or after the end is copied" {
  text = file_of(["#1=A();"])
  expect cut("\u{FEFF}/* #1 */\n{text}#2=B(#1);", [1]) == text
}

test "a record stays in its section" {
  between = "ENDSEC;\nDATA('steel',('IFC4'));\n"
  text = "{opening}#8=A();\n#9=B();\n{between}#5=C(#9);\n{closing}"
  expect cut(text, [5]) == "{opening}#1=B();\n{between}#2=C(#1);\n{closing}"
}

test "a lift of nothing is a file with no records" {
  expect cut(file_of(["#1=A();"]), []) == file_of([])
}

test "a shared relationship is trimmed to the lift, and keeps its order" {
  text = file_of([
    "#10=BEAM('a');",
    "#20=BEAM('b');",
    "#30=BEAM('c');",
    "#40=GROUP( (#30, /* b */ #20, #404, #10) ,#50,1.50);",
    "#50=STOREY();",
    "#60=GROUP((#20),#50,1.50);",
    "#70=NOT_IN_THE_TABLE((#10));",
  ])
  expect cut(text, [10, 30])
    == file_of(["#1=BEAM('a');", "#2=BEAM('c');", "#3=GROUP( (#2,#1) ,#4,1.50);", "#4=STOREY();"])
}

test "what a relationship needs brings its own relationships, trimmed in the same way" {
  text = file_of([
    "#1=BEAM();",
    "#2=STOREY('ours');",
    "#3=STOREY('theirs');",
    "#4=BUILDING();",
    "#5=GROUP((#2,#3),#4);",
    "#6=GROUP((#1),#2);",
  ])
  expect lift(parse(text), [1]).sources == [1, 2, 4, 5, 6]
}

test "a joint comes only if the lift has both of its ends" {
  model = parse(file_of([
    "#1=BEAM();",
    "#2=BEAM();",
    "#3=BEAM();",
    "#4=JOINT(#1,#2);",
    "#5=JOINT(#2,(#3));",
    "#6=JOINT(#2,$);",
  ]))
  expect lift(model, [2]).sources == [2]
  expect lift(model, [1, 2]).sources == [1, 2, 4]
  expect lift(model, [3, 2]).sources == [2, 3, 5]
}

test "a relationship with ends=any comes for one of its ends, and brings none of the others" {
  text = file_of(["#1=AXIS();", "#2=AXIS();", "#3=AXIS();", "#4=GRID((#1),(#2),#3);"])
  expect cut(text, [1]) == file_of(["#1=AXIS();", "#2=AXIS();", "#3=GRID((#1),(),#2);"])
  expect cut(text, [2]) == file_of(["#1=AXIS();", "#2=AXIS();", "#3=GRID((),(#1),#2);"])
  expect cut(text, [1, 2]) == text
  expect lift(parse(text), [3]).sources == [3]
}

test "a relationship's list is followed where the table says so" {
  text = file_of(["#1=SOLID();", "#2=RED();", "#3=MATT();", "#4=STYLE(#1,(#2,#3));"])
  expect cut(text, [1]) == text
}

test "a relationship that a piece depends on is still trimmed, even to nothing" {
  text = file_of(["#1=BEAM(#2,#3);", "#2=GROUP((#4));", "#3=GROUP(#4);", "#4=BEAM();"])
  expect cut(text, [1]) == file_of(["#1=BEAM(#2,#3);", "#2=GROUP(());", "#3=GROUP($);"])
}

test "a piece can be chosen by its permanent identifier" {
  model = parse(file_of(["#5=BEAM('a');", "#6=BEAM('b');"]))
  expect extract(model, [:id(['b'])]).text == file_of(["#1=BEAM('b');"]).bytes
}

fn truss() -> Model {
  parse(file_of([
    "#1=TRUSS();",
    "#2=CHORD();",
    "#3=BRACE();",
    "#4=PLATE();",
    "#5=PARTS(#1,(#2,#3));",
    "#6=PARTS(#2,(#4));",
  ]))
}

test "an assembly brings its parts, and theirs" {
  expect lift(truss(), [1]).sources == [1, 2, 3, 4, 5, 6]
}

test "a part brings the assemblies that it's in, but not their other parts" {
  expect lift(truss(), [4]).sources == [1, 2, 4, 5, 6]
  expect lift(truss(), [3]).sources == [1, 3, 5]
}

test "an assembly that has lost a part is refused" {
  model = parse(file_of(["#1=TRUSS();", "#2=PARTS(#1,(#1,#404));"]))
  expect lift(model, [1]) fails :dangling(DanglingReference { from: 2, to: 404 })
}

test "of several missing parts, the error names the first that's written, whatever the table says" {
  text = file_of(["#1=TRUSS();", "#3=PARTS(#1,(#403,#402),#401);", "#2=PARTS(#1,#400,$);"])
  model = parse_model(text, parse_table("PARTS members=3,2 whole=1"))
  expect lift(model, [1]) fails :dangling(DanglingReference { from: 3, to: 403 })
}

test "a piece that isn't in the model is named as missing, though a relationship lists its parts" {
  model = parse(file_of(["#1=PARTS(#404,(#405));"]))
  expect lift(model, [404]) fails :unknown_record(404)
}

fn projects() -> Model {
  parse(file_of([
    "#1=BEAM();",
    "#2=PROJECT((#3));",
    "#3=UNIT();",
    "#4=BUILDING();",
    "#5=PARTS(#2,(#4));",
    "#6=project();",
    "#7=GROUP((#4,#6));",
  ]))
}

test "each record that always comes brings its needs and relationships, but not its parts" {
  expect lift(projects(), [1]).sources == [1, 2, 3, 6, 7]
}

test "a record that always comes still brings its parts if it's chosen" {
  expect lift(projects(), [2]).sources == [2, 3, 4, 5, 6, 7]
}

fn parts_listed(model: Model, pieces: [Int]) -> List<(Int, Bool)> {
  found = lift(model, pieces)
  found.pieces.map(entry => (found.sources[entry.number - 1], entry.is_part))
}

test "the list has each chosen record once, in the extract's order, and says which are parts" {
  expect parts_listed(truss(), [4, 1, 4]) == [(1, false), (2, true), (3, true), (4, true)]
  expect parts_listed(truss(), [2]) == [(2, false), (4, true)]
}

test "the list has nothing that only came along" {
  expect parts_listed(truss(), [4]) == [(4, false)]
  expect parts_listed(projects(), [1]) == [(1, false)]
  expect parts_listed(projects(), []).is_empty()
}

test "a record isn't listed as a part just for being a part of itself" {
  model = parse(file_of(["#1=A();", "#2=A();", "#3=PARTS(#1,(#1));", "#4=PARTS(#2,(#1,#2));"]))
  expect parts_listed(model, [1]) == [(1, false)]
  expect parts_listed(model, [2]) == [(1, true), (2, false)]
}

test "an entry has its number in the extract, and its identifier and mark if it has them" {
  model = parse(file_of([
    "#9=BEAM('a',TAG(5));",
    "#8=BEAM($,'');",
    "#7=BEAM('');",
    "#6=OTHER('d','B5');",
    "#5=(BEAM('e','B5'));",
  ]))
  expect lift(model, [5, 6, 7, 8, 9]).pieces == [
    Entry { number: 1, id: ['a'], mark: ['5'], is_part: false },
    Entry { number: 2, id: none, mark: [], is_part: false },
    Entry { number: 3, id: [], mark: none, is_part: false },
    Entry { number: 4, id: ['d'], mark: none, is_part: false },
    Entry { number: 5, id: none, mark: none, is_part: false },
  ]
}

fn marked(mark: Str) -> Piece {
  :search(Search { expected: none, conditions: [:mark(copy mark.bytes)] })
}

test "what a search finds is chosen as if it had been named, beside the other pieces" {
  model = parse(file_of([
    "#1=BEAM($,'B5');",
    "#2=BEAM($,'B6');",
    "#3=BEAM($,'B5');",
    "#4=PLATE();",
    "#5=PARTS(#3,(#4));",
    "#6=PLATE();",
  ]))
  expect extract(model, [marked("B5"), :number(6), marked("B5")]) == lift(model, [1, 3, 6])
}

test "a missing piece is reported before a refused search, and that before a missing record" {
  model = parse(file_of(["#1=BEAM(#404,'B5');"]))
  expect extract(model, [marked("B5"), marked("B6"), :number(2)]) fails :unknown_record(2)
  expect extract(model, [marked("B5"), marked("B6")]) fails :search(_)
  expect extract(model, [marked("B5")]) fails :dangling(_)
}
