import ./reader { SyntaxError }

fn outline_of(text: Str) -> Outline {
  var outline = Outline.new(), reader = Reader.new(text, 0)
  outline.fill(edit reader)
  outline
}

// Each attribute's shape, text and references.
fn attributes(text: Str) -> List<Text> {
  outline = outline_of(text)
  outline.attributes.map(attribute => {
    numbers = outline.references_in(attribute).map(reference => reference.number)
    "{attribute.shape.name} {attribute.span.of(text).utf8_lossy()} {numbers}"
  })
}

test attributes {
  "A();"                     => []
  "A('#1', $, #20);"         => ["string '#1' []", "unset $ []", "reference #20 [20]"]
  "A( (#1 /* #2 */, #3) );"  => ["reference_list (#1 /* #2 */, #3) [1, 3]"]
  "A((), *);"                => ["reference_list () []", "other * []"]
  "A((#1, 2.), ((#3), ()));" => ["other (#1, 2.) [1]", "other ((#3), ()) [3]"]
  "A(SET((#1)), B(.T.));"    => ["other SET((#1)) [1]", "other B(.T.) []"]
  "(A(#1) B() C(#2));"       => ["reference #1 [1]", "reference #2 [2]"]
  "A(#9223372036854775807);" => ["reference #9223372036854775807 [9223372036854775807]"]
}

fn first_value(text: Str) -> Text? {
  outline_of(text).value_at(1, text).map(span => span.of(text).utf8_lossy())
}

test "a value is compared as it's written, with or without one type around it" {
  (written, value) = each(
    ("'B5'", "B5"),
    ("''", ""),
    (`' a''b\X\61'`, ` a''b\X\61`),
    ("+12.70E0", "+12.70E0"),
    (".T.", ".T."),
    (`"0F"`, `"0F"`),
  )
  attribute = each(written, "LABEL({written})", " label /* 1 */ ( {written} /* 2 */ ) ")
  expect first_value("A({attribute}{each("", ",2")});") == value
}

test "anything else has no value" {
  other =
    each("", "$", "*", "#1", "()", "(1)", "T()", "T($)", "T(#1)", "T(1,2)", "T((1))", "T(U(1))")
  expect first_value("A({other});") is none
}

test "only a simple record has an entity" {
  expect outline_of(" BEAM (1);").entity == Span { start: 1, end: 5 }
  expect outline_of("(A()B());").entity is none
}

fn complaint(text: Str) -> Text {
  _ = outline_of(text) catch error { return "{error}" }
  "none"
}

test complaint {
  "A(1,);"                   => "line 1: expected a value"
  "A((1,));"                 => "line 1: expected a value"
  "A(1\n\n2);"               => "line 3: expected ',' or ')'"
  "A((1 2));"                => "line 1: expected ',' or ')'"
  "A(B);"                    => "line 1: expected '('"
  "A(1));"                   => "line 1: expected ';'"
  "();"                      => "line 1: expected an entity's name"
  "A('open);"                => "line 1: expected a value, but the model ends"
  "A(#9223372036854775808);" => "line 1: expected a record's number below 2^63"
  "A((1,\n"                  => "line 2: expected a value, but the model ends"
}

test "values can nest to any depth" {
  outline = outline_of("A({"(".repeat(200_000)}#7{")".repeat(200_000)});")
  expect outline.references.map(reference => reference.number) == [7]
}
