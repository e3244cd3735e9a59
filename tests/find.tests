// Searches the sample model, with the table that comes with the library.

import ../steel { Extract, extract, parse_model, parse_table }
import ../src/choose { Piece }
import ../src/model { Model }
import ../src/samples { closing }
import ../src/search { Condition, Property, Search }

pub const ifc_table: Str = embed "../tables/ifc.txt"
const stand: Str = embed "../examples/stand.ifc"

pub const erection = """
  #700=IFCELEMENTASSEMBLY('asm1',$,$,$,$,#21,$,'B5',$,$);
  #701=IFCBEAM('main1',$,$,$,$,#21,$,'B5',$);
  #702=IFCPLATE('plate1',$,$,$,$,#21,$,'p1',$);
  #703=IFCRELAGGREGATES('r1',$,$,$,#700,(#701,#702));
  #710=IFCBEAM('beam2',$,$,$,$,#21,$,'B5',$);
  #711=IFCBEAM('beam3',$,$,$,$,#21,$,'B50',$);
  #720=IFCPROPERTYSINGLEVALUE('Lift',$,IFCLABEL('7'),$);
  #721=IFCPROPERTYSET('s1',$,'Erection',$,(#720));
  #722=IFCRELDEFINESBYPROPERTIES('r2',$,$,$,(#700,#702),#721);
  #730=IFCPROPERTYSINGLEVALUE('Lift',$,IFCINTEGER(7),$);
  #731=IFCPROPERTYSET('s2',$,'Site',$,(#730));
  #732=IFCRELDEFINESBYPROPERTIES('r3',$,$,$,(#711,#300),IFCPROPERTYSETDEFINITIONSET((#731)));
  #740=IFCRELCONNECTSWITHREALIZINGELEMENTS('j1',$,$,$,$,#701,#711,(#741),$);
  #741=IFCMECHANICALFASTENER('bolt1',$,$,$,$,#21,$,'M20',20.,60.,.BOLT.);
  """

pub fn stand_with(records: Str, rules: Str = ifc_table) -> Model {
  parse_model(stand.replace(closing, "{records}\n{closing}"), parse_table(rules))
}

fn lift(pieces: [Piece], records: Str = erection) -> Extract {
  extract(stand_with(records), pieces)
}

pub fn named(numbers: [Int], records: Str = erection) -> Extract {
  lift(numbers.map(number => Piece.number(number)), records)
}

fn complaint(pieces: [Piece], records: Str = erection) -> Text {
  _ = lift(pieces, records) catch error { return "{error}" }
  "none"
}

pub fn find(expected: Int?, conditions: [Condition]) -> Piece {
  :search(Search { expected, conditions: copy conditions })
}

pub fn mark(text: Str) -> Condition { :mark(copy text.bytes) }

pub fn property(name: Str, value: Str) -> Condition {
  :property(Property { name: copy name.bytes, value: copy value.bytes })
}

pub fn listed(found: Extract) -> List<Text> {
  found.pieces.map(entry => {
    id = entry.id?.utf8_lossy() else "-"
    tag = entry.mark?.utf8_lossy() else "-"
    "#{entry.number} | {id} | {tag} | {if entry.is_part { "part" } else { "piece" }}"
  })
}

test "lift 7 is three pieces and their parts, and its bolt comes along without being listed" {
  found = lift([find(each(none, some(3)), [property("Lift", "7")])])
  expect found == named([300, 700, 711]) and found.sources.has(741)
  expect listed(found) == [
    "#11 | 2Truss0000000000000001 | - | piece",
    "#12 | 2Chord0000000000000001 | - | part",
    "#13 | 2Brace0000000000000001 | - | part",
    "#19 | asm1 | B5 | piece",
    "#20 | main1 | B5 | part",
    "#21 | plate1 | p1 | part",
    "#23 | beam3 | B50 | piece",
  ]
}

const two_of_b5 = [10, 11, 12, 13, 14, 15, 21, 700, 701, 702, 703, 710, 720, 721, 722]

test "an assembly and its main part count as one of B5" {
  expect lift([find(2, [mark("B5")])]).sources == two_of_b5

  count = each(1, 3)
  expect complaint([find(count, [mark("B5")])])
    == "the search for {count} with mark 'B5' expected {count} and counted 2: #700, #710"
}

test "a search has all of its conditions, and stands among pieces that are named" {
  search = find(1, [mark("B5"), property("Lift", "7")])
  expect lift([search]) == named([700])

  found = lift([search, :id(copy "plate1".bytes), :number(100)])
  expect found == named([700, 100])
  expect listed(found) == [
    "#13 | 1Beam$0000000000000001 | - | piece",
    "#34 | asm1 | B5 | piece",
    "#35 | main1 | B5 | part",
    "#36 | plate1 | p1 | part",
  ]
}

test "a part that's chosen alone is listed as a piece, without its assembly" {
  found = lift([find(1, [mark("p1")])])
  expect found.sources == [10, 11, 12, 13, 14, 15, 21, 700, 702, 703, 720, 721, 722]
  expect listed(found) == ["#9 | plate1 | p1 | piece"] and found == named([702])
  expect lift([]).pieces.is_empty()
}

test "a measurement is found as it's written, and a name isn't a mark" {
  expect lift([find(2, [property("Camber", "12.70")])]) == named([100, 200])

  condition = each(property("Camber", "12.7"), mark("b5"), mark("B1"))
  expect complaint([find(none, [condition])]) == "the search for all with {condition} finds nothing"
}

test "a search with no condition is refused, even beside a piece" {
  expect complaint([:number(100), find(none, [])]) == "the search for all has no condition"
}

test "a lift number that's given to a missing record only stops the searches for it" {
  records = erection.replace("(#711,#300)", "(#711,#300,#999)")
  seven = property("Lift", "7")
  reason = "is refused: #732 gives its property to #999, which isn't in the model"
  expect complaint([find(none, [seven])], records)
    == "the search for all with property 'Lift=7' {reason}"
  expect complaint([find(1, [mark("B5"), seven])], records)
    == "the search for 1 with mark 'B5' and property 'Lift=7' {reason}"
  expect lift([find(2, [mark("B5")])], records).sources == two_of_b5
  expect named([711], records) == named([711])
}

const base: List<Int> = [10, 11, 12, 13, 14, 15, 21]

// Beam f's lift number, #920, is missing.
const half_planned = """
  #901=IFCBEAM('e',$,$,$,$,#21,$,'B5',$);
  #902=IFCBEAM('f',$,$,$,$,#21,$,'B5',$);
  #910=IFCPROPERTYSINGLEVALUE('Lift',$,IFCLABEL('7'),$);
  #911=IFCPROPERTYSET('s1',$,'Erection',$,(#910));
  #912=IFCRELDEFINESBYPROPERTIES('r1',$,$,$,(#901),#911);
  #921=IFCPROPERTYSET('s2',$,'Erection',$,(#920));
  #922=IFCRELDEFINESBYPROPERTIES('r2',$,$,$,(#902),#921);
  """

fn deleted(records: Str, number: Int) -> Text {
  records.lines().filter(line => not line.starts_with("#{number}=")).join("\n")
}

test "a search for all with a property is refused if a property or a set is missing" {
  (records, from, to) = each((copy half_planned, 921, 920), (deleted(half_planned, 921), 922, 921))
  reason = "could miss a piece: #{from} refers to #{to}, which isn't in the model"
  expect complaint([find(none, [property("Lift", "7")])], records)
    == "the search for all with property 'Lift=7' {reason}"
  expect complaint([find(none, [mark("none"), property("Phase", "1")])], records)
    == "the search for all with mark 'none' and property 'Phase=1' {reason}"
}

test "a missing property doesn't stop a search that has a count, or one by mark alone" {
  seven = property("Lift", "7")
  expect complaint([find(2, [seven])], half_planned)
    == "the search for 2 with property 'Lift=7' expected 2 and counted 1: #901"
  expect lift([each(find(1, [seven]), :id(['e']))], half_planned).sources
    == base + [901, 910, 911, 912]

  records = half_planned.replace("(#902),#921", "(#100),#921")
  expect lift([find(none, [mark("B5")])], records) == named([901, 902], records)
}

test "a set that no relationship gives may lack a property" {
  records = deleted(half_planned, 922)
  expect lift([find(none, [property("Lift", "7")])], records) == named([901], records)
}

test "a beam that's too short to have a mark is lifted as before" {
  found = named([711], erection.replace("'beam3',$,$,$,$,#21,$,'B50',$", "'beam3',(#21,#16)"))
  expect found.sources == [10, 11, 12, 13, 14, 15, 16, 21, 711, 730, 731, 732]
  expect listed(found) == ["#9 | beam3 | - | piece"]
}

const far_apart = """
  #9000000000=IFCPROPERTYSINGLEVALUE('Camber',$,IFCLENGTHMEASURE(12.70),$);
  #1=IFCPROPERTYSET('s',$,'Site',$,(#9000000000));
  #2=IFCRELDEFINESBYPROPERTIES('r',$,$,$,(#320),#1);
  """

test "a property is found or missed, however high its number is" {
  search = find(none, [property("Camber", "12.70")])
  found = lift([search], far_apart)
  expect found == named([100, 200, 320], far_apart)
  expect found.sources.ends_with([560, 9000000000, 1, 2])

  reason = "could miss a piece: #1 refers to #9000000000, which isn't in the model"
  expect complaint([search], deleted(far_apart, 9000000000))
    == "the search for all with property 'Camber=12.70' {reason}"
}

test "if two searches are refused, the error is about the first" {
  miscounted = find(1, [property("Camber", "12.70")])
  fruitless = find(none, [mark("B9")])
  expect complaint([miscounted, fruitless], "")
    == "the search for 1 with property 'Camber=12.70' expected 1 and counted 2: #100, #200"
  expect complaint([fruitless, miscounted], "") == "the search for all with mark 'B9' finds nothing"
}

test "a shared mark is blamed on the lowest number, but counted in the model's order" {
  records = """
    #902=IFCBEAM('f',$,$,$,$,#21,$,'B5',$);
    #901=IFCBEAM('e',$,$,$,$,#21,$,'B5',$);
    #930=IFCGRIDAXIS('B5',$,.T.);
    """
  expect complaint([:id(copy "B5".bytes)], records)
    == "'B5' is both the identifier of #930 and the mark of #901"
  expect complaint([find(1, [mark("B5")])], records)
    == "the search for 1 with mark 'B5' expected 1 and counted 2: #902, #901"
}

test "a project that's chosen brings its building and storeys as parts, but no steel" {
  found = named([10], "")
  expect found.sources == [10, 11, 12, 13, 14, 15, 20, 21, 22, 23, 500, 501]
  expect listed(found) == [
    "#1 | 0Project00000000000001 | - | piece",
    "#7 | 0Building0000000000001 | - | part",
    "#9 | 0Storey000000000000001 | - | part",
    "#10 | 0Storey000000000000002 | - | part",
  ]
}
