import ./rules { Table }
import ./samples { file_of }

const sample_table = """
  BEAM mark=2
  PLATE mark=1
  PARTS members=2 whole=1
  """

fn model_of(records: [Str]) -> Model { Model.new(file_of(records), Table.new(sample_table)) }

fn mark(text: Str) -> Condition { :mark(copy text.bytes) }

fn find(model: Model, conditions: [Condition]) -> List<Int> {
  var matches = Matches.new()
  matches.find(model, Search { conditions: copy conditions })
}

fn complaint(model: Model, conditions: [Condition]) -> Text {
  _ = find(model, conditions) catch error { return "{error}" }
  "none"
}

fn marked() -> Model {
  model_of([
    "#9=BEAM('a','B5');",
    "#2=plate(TAG('B5'));",
    "#3=BEAM('B5','B50');",
    "#4=OTHER('B5','B5');",
    "#5=(BEAM('b','B5'));",
    "#6=BEAM('B5');",
    "#7=BEAM('c',('B5'));",
    "#8=PARTS(#9,(#4));",
    "#10=BEAM('d',7);",
    "#11=BEAM('e','7');",
    "#12=BEAM('f','');",
    "#13=BEAM('g',$);",
  ])
}

test "a search finds each record that has the mark itself, where the table says" {
  expect find(marked(), [mark("B5")]) == [2, 9]
  expect find(marked(), [mark("7")]) == [10, 11]
  expect find(marked(), [mark("")]) == [12]
}

test "a mark is compared byte for byte" {
  text = each("b5", "B", "B5 ", "'B5'", "TAG('B5')", "('B5')", "07", "$")
  expect complaint(marked(), [mark(text)]) == "the search with mark '{text}' finds nothing"
}

test "two marks aren't mixed up because their hashes are the same" {
  model = model_of(["#1=BEAM($,'costarring');", "#2=BEAM($,'liquid');"])
  expect find(model, [mark("liquid")]) == [2]
}

test "a record has to meet every condition" {
  expect find(marked(), [mark("B5"), mark("B5")]) == [2, 9]
  expect complaint(marked(), [mark("B5"), mark("7")])
    == "the search with mark 'B5' and mark '7' finds nothing"
}

test "a search with no condition is refused" {
  expect complaint(marked(), []) == "the search has no condition"
}
