import ./lift_error { AmbiguousId }
import ./rules { Table }
import ./samples { file_of, idle_table }

fn by_id(id: Str) -> Piece { :id(copy id.bytes) }

fn beams() -> Model {
  records: List<Str> = [
    "#1=BEAM('3vB2$a','B1');",
    "#2=BEAM( /* id */ '3vb2$a','B2');",
    "#3=BEAM('twin');",
    "#4=BEAM('twin');",
    "#5=NOTE(('3vB2$a'),'3vB2$a');",
    "#6=(A('complex')B());",
    "#7=A();",
  ]
  Model.new(file_of(records), Table.new(idle_table))
}

test "pieces are named by number or by identifier, in which case matters" {
  pieces = [by_id("3vb2$a"), :number(3), by_id("3vB2$a"), by_id("3vb2$a")]
  expect numbers_of(beams(), pieces) == [2, 3, 1, 2]
}

test "a piece that isn't in the model is refused" {
  expect numbers_of(beams(), [:number(1), :number(8)]) fails LiftError.unknown_record(8)
}

test "only a simple record's whole first attribute is its identifier" {
  id = each("B1", "3vB2", "'3vB2$a'", "complex", "")
  expect numbers_of(beams(), [by_id(id)]) fails :unknown_id(_)
}

test "an identifier that two records have is refused" {
  expect numbers_of(beams(), [by_id("twin")]) fails :ambiguous_id(AmbiguousId {
    first: 3,
    second: 4,
    ..,
  })
}
