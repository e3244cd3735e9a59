// Leaves pieces out of lifts from the sample model, with the table that comes with the library.

import ../src/choose { Piece }
import ./helpers {
  base, erection, find, lift, lift_error, lift_records, listed, mark, pieces, planned, property,
  stand, stand_with,
}

test "a truss goes up without its brace" {
  found = lift(planned, pieces("#300"), "2Brace0000000000000001")
  expect found.sources
    == [10, 11, 12, 13, 14, 15, 20, 21, 23, 30, 300, 310, 500, 501, 502, 511, 520, 730, 731, 732]
  expect found.text.contains("\n#15=IFCRELAGGREGATES('3Rel000000000000000003',$,$,$,#11,(#12));\n")
  expect listed(found)
    == ["#11 | 2Truss0000000000000001 | - | piece", "#12 | 2Chord0000000000000001 | - | part"]
}

test "lift 7 loses a beam with its joint and its bolt, but the search still counts that beam" {
  seven = property("Lift", "7")
  found = lift(planned, [find(3, [seven])], "beam3")
  expect found == lift_records(planned, [300, 700])
    and not found.sources.has(740)
    and not found.sources.has(741)
  expect lift_error(planned, [find(2, [seven])], "beam3")
    == "the search for 2 with property 'Lift=7' expected 2 and counted 3: #300, #700, #711"
}

test "an assembly's parts are left out with it, even those that were found or named" {
  expect lift_records(planned, [710]).sources == base + [710]
  expect lift(planned, [find(2, [mark("B5")])], "#700") == lift_records(planned, [710])
  expect lift(planned, pieces("#710 plate1"), "asm1") == lift_records(planned, [710])
}

test "an assembly stays when all of its parts are left out" {
  found = lift(planned, pieces("asm1"), each("#701 #702", "#702 main1"))
  expect found.sources == base + [700, 720, 721, 722]
  expect listed(found) == ["#8 | asm1 | B5 | piece"]
}

test "leaving out a piece that wouldn't have come changes nothing" {
  expect lift(planned, pieces("#100"), each("#200", "#200 #200", "#300 asm1 bolt1"))
    == lift_records(planned, [100])
}

test "if nothing chosen remains, it's a lift of no pieces" {
  found = lift(planned, pieces(each("#100", "#100 #310", "")), "#100 #300")
  expect found == lift_records(planned, []) and found.sources.is_empty() and found.pieces.is_empty()
  expect lift(planned, pieces("#100"), "#100") == lift_records(planned, [])
}

test "a name that fits no record or several is refused, and before any search is" {
  chosen = each(Piece.number(100), find(9, [mark("B5")]))
  expect lift_error(planned, [chosen], "#999") == "the model has no record #999"
  expect lift_error(planned, [chosen], "B5") == "the model has no piece 'B5'"
  expect lift_error(stand_with(erection.replace("beam3", "beam2")), [chosen], "beam2")
    == "both #710 and #711 are 'beam2'"
}

test "parts are left out at any depth, even of a ring, and even if another assembly has them" {
  records = erection + """
    #750=IFCPLATE('stiffener');
    #751=IFCRELAGGREGATES('r4',$,$,$,#701,(#750));
    #752=IFCRELAGGREGATES('r5',$,$,$,#750,(#701));
    #753=IFCRELAGGREGATES('r6',$,$,$,#710,(#750));
    """
  expect lift(stand_with(records), pieces("#710 #750"), "asm1") == lift_records(planned, [710])
}

test "a missing record doesn't stop a lift if only what's left out needs it" {
  records = erection.replace("(#701,#702)", "(#701,#702,#999)").replace("#21,$,'B50'", "#998,$,$")
  expect lift(stand_with(records), pieces(each("#710", "#710 asm1 beam3")), "asm1 beam3")
    == lift_records(planned, [710])
  expect lift_error(stand_with(records), pieces("asm1"), "plate1")
    == "#703 needs #999, which isn't in the model"
}

test "a bolt can't be left out of a joint that comes, but it can go along with one of the beams" {
  expect lift_error(planned, pieces("main1 beam3"), "bolt1") == "#740 needs #741, which is left out"
  expect lift(planned, pieces("main1 beam3 bolt1"), "bolt1 beam3") == lift_records(planned, [701])
}

test "a lift is refused if the rest of it needs what's left out, or one of its parts" {
  (without, message) = each(
    ("#101", "#100 needs #101"),      // Its placement.
    ("#110", "#530 needs #110"),      // Its hole.
    ("#20", "#510 needs #22"),        // The building that its storey is a part of.
    ("#521", "the lift needs #521"),  // A relationship.
    ("#10", "the lift needs #10"),    // The project.
  )
  expect lift_error(planned, pieces("#100"), without) == "{message}, which is left out"
}

const beside_an_axis = """
  #901=IFCBEAM('e',$,$,$,$,#21,$,'B5',$);
  #902=IFCBEAM('f',$,$,$,$,#21,$,'B5',$);
  #930=IFCGRIDAXIS('B5',$,.T.);
  """

test "an identifier that's also another record's mark is refused, to choose or to leave out" {
  message = "'B5' is both the identifier of #930 and the mark of #901"
  expect lift_error(stand_with(beside_an_axis), [find(2, [mark("B5")])], "B5") == message
  expect lift_error(stand_with(beside_an_axis), pieces("B5")) == message
}

test "those records can still be named by their numbers, or found by that mark" {
  expect lift(stand_with(beside_an_axis), pieces("#930")).sources == [10, 11, 12, 13, 14, 15, 930]
  expect lift(stand_with(beside_an_axis), [find(2, [mark("B5")])], "f").sources == base + [901]
}

test "a piece's identifier may be its own mark, unless another has that mark too" {
  records = beside_an_axis.replace("'f',$,$,$,$,#21,$,'B5'", "'f',$,$,$,$,#21,$,'f'")
  expect lift(stand_with(records), pieces("f")).sources == base + [902]
  expect lift_error(stand_with(beside_an_axis.replace("$,'B5'", "$,'e'")), pieces("e"))
    == "'e' is both the identifier of #901 and the mark of #902"
}

// The chord has a part that the model lacks, and the brace is a part of the truss twice over.
const nested = """
  #600=IFCRELNESTS('n1',$,$,$,#300,(#320));
  #601=IFCRELNESTS('n2',$,$,$,#310,(#999));
  """

test "a missing part refuses the truss, unless it's left out with the chord that it's in" {
  expect lift_error(stand_with(nested), pieces("#300"))
    == "#601 needs #999, which isn't in the model"

  found = lift(stand_with(nested), pieces("#300"), "#310")
  expect found.sources
    == [10, 11, 12, 13, 14, 15, 20, 21, 23, 30, 300, 320, 500, 501, 502, 511, 520, 600]
  expect listed(found)
    == ["#11 | 2Truss0000000000000001 | - | piece", "#12 | 2Brace0000000000000001 | - | part"]
}

test "if a name to leave out is wrong, that's reported before one to choose" {
  expect lift_error(stand, pieces("#998"), "#999") == "the model has no record #999"
}
