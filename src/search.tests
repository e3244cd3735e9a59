import ./rules { Table }
import ./samples { file_of }

const sample_table = """
  BEAM mark=2
  PLATE mark=1
  PARTS members=2 whole=1
  """

fn model_of(records: [Str]) -> Model { Model.new(file_of(records), Table.new(sample_table)) }

fn mark(text: Str) -> Condition { :mark(copy text.bytes) }

fn find(model: Model, conditions: [Condition], expected: Int? = none) -> List<Int> {
  var matches = Matches.new()
  matches.find(model, Search { expected, conditions: copy conditions })
}

fn complaint(model: Model, conditions: [Condition], expected: Int? = none) -> Text {
  _ = find(model, conditions, expected) catch error { return "{error}" }
  "none"
}

fn marked() -> Model {
  model_of([
    "#9=BEAM('a','B5');",
    "#2=plate(TAG('B5'));",
    "#3=BEAM('B5','B50');",
    "#4=OTHER('B5','B5');",
    "#5=(BEAM('b','B5'));",
    "#6=BEAM('B5');",
    "#7=BEAM('c',('B5'));",
    "#8=PARTS(#9,(#4));",
    "#10=BEAM('d',7);",
    "#11=BEAM('e','7');",
    "#12=BEAM('f','');",
    "#13=BEAM('g',$);",
  ])
}

test "a search finds each record that has the mark itself, where the table says" {
  expect find(marked(), [mark("B5")]) == [2, 9]
  expect find(marked(), [mark("7")]) == [10, 11]
  expect find(marked(), [mark("")]) == [12]
}

test "a mark is compared byte for byte" {
  text = each("b5", "B", "B5 ", "'B5'", "TAG('B5')", "('B5')", "07", "$")
  expect complaint(marked(), [mark(text)]) == "the search for all with mark '{text}' finds nothing"
}

test "two marks aren't mixed up because their hashes are the same" {
  model = model_of(["#1=BEAM($,'costarring');", "#2=BEAM($,'liquid');"])
  expect find(model, [mark("liquid")]) == [2]
}

test "a record has to meet every condition" {
  expect find(marked(), [mark("B5"), mark("B5")]) == [2, 9]
  expect complaint(marked(), [mark("B5"), mark("7")])
    == "the search for all with mark 'B5' and mark '7' finds nothing"
}

test "a search with no condition is refused" {
  expect complaint(marked(), []) == "the search for all has no condition"
}

test "a part that isn't counted is still found" {
  model = model_of(["#1=BEAM($,'B5');", "#2=BEAM($,'B5');", "#3=PARTS(#2,(#1));"])
  expect find(model, [mark("B5")], 1) == [1, 2]
  expect complaint(model, [mark("B5")], 2)
    == "the search for 2 with mark 'B5' expected 2 and counted 1: #2"
}

test "any other count is refused, with the records in the model's order" {
  count = each(-1, 0, 1, 3)
  expect complaint(marked(), [mark("B5")], count)
    == "the search for {count} with mark 'B5' expected {count} and counted 2: #9, #2"
}

test "a wrong count names the first ten records" {
  (size, ending) = each((10, ""), (11, " and more"))
  records = List.filled_by(size, i => "#{20 - i}=BEAM($,'B5');")
  expect complaint(model_of(records.map(record => record[..])), [mark("B5")], 2)
    .ends_with("counted {size}: #20, #19, #18, #17, #16, #15, #14, #13, #12, #11{ending}")
}

test "records that are parts of each other are found, though none is counted" {
  model = model_of(["#1=PLATE(5);", "#2=PLATE(5);", "#3=PARTS(#1,#2);", "#4=PARTS(#2,#1);"])
  expect find(model, [mark("5")]) == [1, 2]
  expect complaint(model, [mark("5")], 1).ends_with("expected 1 and counted 0")
}
