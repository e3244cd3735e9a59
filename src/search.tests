import ./rules { Table }
import ./samples { file_of }

const sample_table = """
  BEAM mark=2
  PLATE mark=1
  PARTS members=2 whole=1
  VALUE property=2,1
  SET set=1
  GIVES members=1,2 follow=3 gives=3
  """

fn model_of(records: [Str]) -> Model { Model.new(file_of(records), Table.new(sample_table)) }

fn mark(text: Str) -> Condition { :mark(copy text.bytes) }

fn find(model: Model, conditions: [Condition], expected: Int? = none) -> List<Int> {
  Matches.new(model, conditions).find(model, Search { expected, conditions: copy conditions })
}

fn complaint(model: Model, conditions: [Condition], expected: Int? = none) -> Text {
  _ = find(model, conditions, expected) catch error { return "{error}" }
  "none"
}

fn marked() -> Model {
  model_of([
    "#9=BEAM('a','B5');",
    "#2=plate(TAG('B5'));",
    "#3=BEAM('B5','B50');",
    "#4=OTHER('B5','B5');",
    "#5=(BEAM('b','B5'));",
    "#6=BEAM('B5');",
    "#7=BEAM('c',('B5'));",
    "#8=PARTS(#9,(#4));",
    "#10=BEAM('d',7);",
    "#11=BEAM('e','7');",
    "#12=BEAM('f','');",
    "#13=BEAM('g',$);",
  ])
}

test "a search finds each record that has the mark itself, where the table says" {
  expect find(marked(), [mark("B5")]) == [2, 9]
  expect find(marked(), [mark("7")]) == [10, 11]
  expect find(marked(), [mark("")]) == [12]
}

test "a mark is compared byte for byte" {
  text = each("b5", "B", "B5 ", "'B5'", "TAG('B5')", "('B5')", "07", "$")
  expect complaint(marked(), [mark(text)]) == "the search for all with mark '{text}' finds nothing"
}

test "two marks aren't mixed up because their hashes are the same" {
  model = model_of(["#1=BEAM($,'costarring');", "#2=BEAM($,'liquid');"])
  expect find(model, [mark("liquid")]) == [2]
}

test "a record has to meet every condition" {
  expect find(marked(), [mark("B5"), mark("B5")]) == [2, 9]
  expect complaint(marked(), [mark("B5"), mark("7")])
    == "the search for all with mark 'B5' and mark '7' finds nothing"
}

test "a search with no condition is refused" {
  expect complaint(marked(), []) == "the search for all has no condition"
}

test "a part that isn't counted is still found" {
  model = model_of(["#1=BEAM($,'B5');", "#2=BEAM($,'B5');", "#3=PARTS(#2,(#1));"])
  expect find(model, [mark("B5")], 1) == [1, 2]
  expect complaint(model, [mark("B5")], 2)
    == "the search for 2 with mark 'B5' expected 2 and counted 1: #2"
}

test "any other count is refused, with the records in the model's order" {
  count = each(-1, 0, 1, 3)
  expect complaint(marked(), [mark("B5")], count)
    == "the search for {count} with mark 'B5' expected {count} and counted 2: #9, #2"
}

test "a wrong count names the first ten records" {
  (size, ending) = each((10, ""), (11, " and more"))
  records = List.filled_by(size, i => "#{20 - i}=BEAM($,'B5');")
  expect complaint(model_of(records.map(record => record[..])), [mark("B5")], 2)
    .ends_with("counted {size}: #20, #19, #18, #17, #16, #15, #14, #13, #12, #11{ending}")
}

test "records that are parts of each other are found, though none is counted" {
  model = model_of(["#1=PLATE(5);", "#2=PLATE(5);", "#3=PARTS(#1,#2);", "#4=PARTS(#2,#1);"])
  expect find(model, [mark("5")]) == [1, 2]
  expect complaint(model, [mark("5")], 1).ends_with("expected 1 and counted 0")
}

fn property(name: Str, value: Str) -> Condition {
  :property(Property { name: copy name.bytes, value: copy value.bytes })
}

fn with_properties(more: [Str]) -> Model {
  records: List<Str> = [
    "#1=BEAM($,'B5');",
    "#2=BEAM($,'B6');",
    "#3=(A()B());",
    "#4=OTHER();",
    "#10=VALUE(7,'Lift');",
    "#11=VALUE(LABEL('7'),'Lift');",
    "#12=VALUE(7,'Phase');",
    "#13=VALUE($,'Lift');",
    "#20=SET((#10,#13));",
    "#21=SET((#11,#12));",
  ]
  model_of(records + more)
}

test "each of a relationship's members has the properties of each of its sets" {
  model = with_properties(["#30=GIVES((#3,#1),#2,SETS((#20,#21)));", "#31=GIVES(#1,#4,#20);"])
  expect find(model, [property("Lift", "7")], 4) == [1, 2, 3, 4]
  expect find(model, [property("Lift", "7"), property("Phase", "7")]) == [1, 2, 3]
  expect find(model, [property("Lift", "7"), mark("B6")]) == [2]
}

test "a property's name and value are both compared" {
  (name, value) = each(("Phase", "7"), ("lift", "7"), ("Lift", "7."), ("Lift", "$"), ("7", "Lift"))
  expect complaint(with_properties(["#30=GIVES(#1,$,#20);"]), [property(name, value)])
    == "the search for all with property '{name}={value}' finds nothing"
}

test "two properties aren't mixed up because their hashes are the same" {
  model = with_properties(["#30=GIVES(#1,$,#20);"])
  expect complaint(model, [property("Lif", "t7")]).ends_with("finds nothing")
}

test "a part doesn't have its assembly's properties" {
  model = with_properties(["#30=GIVES(#1,$,#20);", "#31=PARTS(#1,(#2));"])
  expect find(model, [property("Lift", "7")]) == [1]
}

test "nothing is given by a set that's missing, empty, inside another or not a set" {
  other = each("#22=A();", "#22=SET();", "#22=SET((#404));", "#22=SET((#20));", "#22=A((#10));")
  model = with_properties([other, "#30=GIVES(#1,#405,(#22,#404,#10));", "#31=GIVES(#2,$,#20);"])
  expect find(model, [property("Lift", "7")], 1) == [2]
}

test "a search for all is only refused for a set or a property that's given and missing" {
  (record, reason) = each(
    ("#22=SET((#404));", "none"),
    ("#22=GIVES(#2,$,#23);#23=A((#404));", "none"),
    ("#22=GIVES(#2,$,#23);#23=SET((#24),#404);#24=SET((#404));", "none"),
    ("#22=GIVES($,$,(#21,#404));", "#22 refers to #404, which isn't in the model"),
    ("#22=GIVES(#405,$,#23);#23=SET((#10,#404));", "#23 refers to #404, which isn't in the model"),
  )
  model = with_properties([record, "#30=GIVES(#1,$,#20);"])
  expect complaint(model, [property("Lift", "7")])
      .trim_prefix("the search for all with property 'Lift=7' could miss a piece: ")
    == reason
}

test "a property that's given to a missing record refuses just the searches that ask for it" {
  model = with_properties(["#30=GIVES(#1,$,#21);", "#31=GIVES(#2,#404,#20);"])
  expect find(model, [property("Phase", "7")]) == [1]
  expect complaint(model, [mark(each("B5", "none")), property("Lift", "7")], each(1, 2))
    .ends_with("'Lift=7' is refused: #31 gives its property to #404, which isn't in the model")
}
