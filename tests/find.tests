// Searches the sample model, with the table that comes with the library.

import ./helpers {
  base, erection, find, lift, lift_error, lift_records, listed, mark, pieces, planned, property,
  stand, stand_with,
}

test "lift 7 is three pieces and their parts, and its bolt comes along without being listed" {
  found = lift(planned, [find(each(none, some(3)), [property("Lift", "7")])])
  expect found == lift_records(planned, [300, 700, 711]) and found.sources.has(741)
  expect listed(found) == [
    "#11 | 2Truss0000000000000001 | - | piece",
    "#12 | 2Chord0000000000000001 | - | part",
    "#13 | 2Brace0000000000000001 | - | part",
    "#19 | asm1 | B5 | piece",
    "#20 | main1 | B5 | part",
    "#21 | plate1 | p1 | part",
    "#23 | beam3 | B50 | piece",
  ]
}

const two_of_b5 = [10, 11, 12, 13, 14, 15, 21, 700, 701, 702, 703, 710, 720, 721, 722]

test "an assembly and its main part count as one of B5" {
  expect lift(planned, [find(2, [mark("B5")])]).sources == two_of_b5

  count = each(1, 3)
  expect lift_error(planned, [find(count, [mark("B5")])])
    == "the search for {count} with mark 'B5' expected {count} and counted 2: #700, #710"
}

test "a search has all of its conditions, and stands among pieces that are named" {
  search = find(1, [mark("B5"), property("Lift", "7")])
  expect lift(planned, [search]) == lift_records(planned, [700])

  found = lift(planned, [search].list() + pieces("plate1 #100"))
  expect found == lift_records(planned, [700, 100])
  expect listed(found) == [
    "#13 | 1Beam$0000000000000001 | - | piece",
    "#34 | asm1 | B5 | piece",
    "#35 | main1 | B5 | part",
    "#36 | plate1 | p1 | part",
  ]
}

test "a part that's chosen alone is listed as a piece, without its assembly" {
  found = lift(planned, [find(1, [mark("p1")])])
  expect found.sources == base + [700, 702, 703, 720, 721, 722]
  expect listed(found) == ["#9 | plate1 | p1 | piece"] and found == lift_records(planned, [702])
  expect lift(planned, []).pieces.is_empty()
}

test "a measurement is found as it's written, and a name isn't a mark" {
  expect lift(planned, [find(2, [property("Camber", "12.70")])])
    == lift_records(planned, [100, 200])

  condition = each(property("Camber", "12.7"), mark("b5"), mark("B1"))
  expect lift_error(planned, [find(none, [condition])])
    == "the search for all with {condition} finds nothing"
}

test "a search with no condition is refused, even beside a piece" {
  expect lift_error(planned, [:number(100), find(none, [])])
    == "the search for all has no condition"
}

test "a lift number that's given to a missing record only stops the searches for it" {
  records = erection.replace("(#711,#300)", "(#711,#300,#999)")
  seven = property("Lift", "7")
  reason = "is refused: #732 gives its property to #999, which isn't in the model"
  expect lift_error(stand_with(records), [find(none, [seven])])
    == "the search for all with property 'Lift=7' {reason}"
  expect lift_error(stand_with(records), [find(1, [mark("B5"), seven])])
    == "the search for 1 with mark 'B5' and property 'Lift=7' {reason}"
  expect lift(stand_with(records), [find(2, [mark("B5")])]).sources == two_of_b5
  expect lift_records(stand_with(records), [711]) == lift_records(planned, [711])
}

// Beam f's lift number, #920, is missing.
const half_planned = """
  #901=IFCBEAM('e',$,$,$,$,#21,$,'B5',$);
  #902=IFCBEAM('f',$,$,$,$,#21,$,'B5',$);
  #910=IFCPROPERTYSINGLEVALUE('Lift',$,IFCLABEL('7'),$);
  #911=IFCPROPERTYSET('s1',$,'Erection',$,(#910));
  #912=IFCRELDEFINESBYPROPERTIES('r1',$,$,$,(#901),#911);
  #921=IFCPROPERTYSET('s2',$,'Erection',$,(#920));
  #922=IFCRELDEFINESBYPROPERTIES('r2',$,$,$,(#902),#921);
  """

fn deleted(records: Str, number: Int) -> Text {
  records.lines().filter(line => not line.starts_with("#{number}=")).join("\n")
}

test "a search for all with a property is refused if a property or a set is missing" {
  (records, from, to) = each((copy half_planned, 921, 920), (deleted(half_planned, 921), 922, 921))
  reason = "could miss a piece: #{from} refers to #{to}, which isn't in the model"
  expect lift_error(stand_with(records), [find(none, [property("Lift", "7")])])
    == "the search for all with property 'Lift=7' {reason}"
  expect lift_error(stand_with(records), [find(none, [mark("none"), property("Phase", "1")])])
    == "the search for all with mark 'none' and property 'Phase=1' {reason}"
}

test "a missing property doesn't stop a search that has a count, or one by mark alone" {
  seven = property("Lift", "7")
  expect lift_error(stand_with(half_planned), [find(2, [seven])])
    == "the search for 2 with property 'Lift=7' expected 2 and counted 1: #901"
  expect lift(stand_with(half_planned), [each(find(1, [seven]), :id(['e']))]).sources
    == base + [901, 910, 911, 912]

  records = half_planned.replace("(#902),#921", "(#100),#921")
  expect lift(stand_with(records), [find(none, [mark("B5")])])
    == lift_records(stand_with(records), [901, 902])
}

test "a set that no relationship gives may lack a property" {
  records = deleted(half_planned, 922)
  expect lift(stand_with(records), [find(none, [property("Lift", "7")])])
    == lift_records(stand_with(records), [901])
}

test "a beam that's too short to have a mark is lifted as before" {
  found = lift_records(
    stand_with(erection.replace("'beam3',$,$,$,$,#21,$,'B50',$", "'beam3',(#21,#16)")),
    [711],
  )
  expect found.sources == [10, 11, 12, 13, 14, 15, 16, 21, 711, 730, 731, 732]
  expect listed(found) == ["#9 | beam3 | - | piece"]
}

const far_apart = """
  #9000000000=IFCPROPERTYSINGLEVALUE('Camber',$,IFCLENGTHMEASURE(12.70),$);
  #1=IFCPROPERTYSET('s',$,'Site',$,(#9000000000));
  #2=IFCRELDEFINESBYPROPERTIES('r',$,$,$,(#320),#1);
  """

test "a property is found or missed, however high its number is" {
  search = find(none, [property("Camber", "12.70")])
  found = lift(stand_with(far_apart), [search])
  expect found == lift_records(stand_with(far_apart), [100, 200, 320])
  expect found.sources.ends_with([560, 9000000000, 1, 2])

  reason = "could miss a piece: #1 refers to #9000000000, which isn't in the model"
  expect lift_error(stand_with(deleted(far_apart, 9000000000)), [search])
    == "the search for all with property 'Camber=12.70' {reason}"
}

test "if two searches are refused, the error is about the first" {
  miscounted = find(1, [property("Camber", "12.70")])
  fruitless = find(none, [mark("B9")])
  expect lift_error(stand, [miscounted, fruitless])
    == "the search for 1 with property 'Camber=12.70' expected 1 and counted 2: #100, #200"
  expect lift_error(stand, [fruitless, miscounted])
    == "the search for all with mark 'B9' finds nothing"
}

test "a shared mark is blamed on the lowest number, but counted in the model's order" {
  records = """
    #902=IFCBEAM('f',$,$,$,$,#21,$,'B5',$);
    #901=IFCBEAM('e',$,$,$,$,#21,$,'B5',$);
    #930=IFCGRIDAXIS('B5',$,.T.);
    """
  expect lift_error(stand_with(records), pieces("B5"))
    == "'B5' is both the identifier of #930 and the mark of #901"
  expect lift_error(stand_with(records), [find(1, [mark("B5")])])
    == "the search for 1 with mark 'B5' expected 1 and counted 2: #902, #901"
}
