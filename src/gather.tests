import ./rules { Table }
import ./samples { file_of, idle_table }

fn gathered(records: [Str], pieces: [Int]) -> List<Int> {
  gather(Model.new(file_of(records), Table.new(idle_table)), pieces)
    .map(record => record.number)
    .sorted()
}

test "a piece brings what it depends on, however deep, and nothing that only points at it" {
  records: List<Str> = [
    "#1=BEAM('#5',#2);",
    "#2=SHAPE(((#3)),SET((#4)));",
    "#3=POINT();",
    "#4=(A()B(#6));",
    "#5=BEAM('other',#2,#1);",
    "#6=UNIT();",
  ]
  expect gathered(records, [1]) == [1, 2, 3, 4, 6]
}

test "a record is taken once, despite cycles and repeats" {
  expect gathered(["#1=A(#1,#2,#2);", "#2=B(#1);"], [2, 1, 2]) == [1, 2]
}

test "a dangling reference stops only the lifts that need it" {
  records: List<Str> = ["#1=A(#2);", "#2=B(#404);", "#3=C();"]
  expect gathered(records, [3]) == [3]
  expect gathered(records, [1]) fails LiftError.dangling(DanglingReference { from: 2, to: 404 })
}

// A lift's error is about the first fault that's found, so a caller can see this order.
test "hardware that turns out to be firm brings its relationships before newer records do" {
  text = file_of([
    "#1=JOINT($,(#2,#3),#4);",
    "#2=BOLT();",
    "#3=BOLT();",
    "#4=NOTE(#5,#2,#3);",
    "#5=A();",
    "#12=PARTS($,#2);",
    "#13=PARTS($,#3);",
    "#14=PARTS($,#4);",
    "#15=PARTS($,#5);",
  ])
  model = Model.new(text, Table.new("JOINT members=1 hardware=2\nPARTS members=2 whole=1"))
  expect gather(model, [1]).map(record => record.number) == [1, 2, 3, 4, 5, 14, 13, 12, 15]
}
