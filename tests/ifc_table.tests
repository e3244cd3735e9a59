// Tries each rule of tables/ifc.txt on a record that's laid out as the IFC schema has it.

import ../steel { Extract }
import ../src/samples { file_of }
import ./helpers { find, ifc_table, lift, lift_records, mark }

// A reference's number says what it is to the relationship. Each end has one of `ours`, and if it's
// a list then also `theirs`, which stands for the rest of the stadium.
const ours = [11, 12]
const needed = [21, 22, 23, 24]
const whole = 31
const theirs = 41
const relationship = 50

const layouts: List<Text> = [
  "IFCRELCONTAINEDINSPATIALSTRUCTURE('id',#21,$,$,(#11,#41),#22)",
  "IFCRELREFERENCEDINSPATIALSTRUCTURE('id',#21,$,$,(#11,#41),#22)",
  "IFCRELAGGREGATES('id',#21,$,$,#31,(#11,#41))",
  "IFCRELNESTS('id',#21,$,$,#31,(#11,#41))",
  "IFCRELASSIGNSTOGROUP('id',#21,$,$,(#11,#41),.PRODUCT.,#22)",
  "IFCRELASSIGNSTOGROUPBYFACTOR('id',#21,$,$,(#11,#41),.PRODUCT.,#22,0.50)",
  "IFCRELDECLARES('id',#21,$,$,#22,(#11,#41))",
  "IFCMAPCONVERSION(#11,#21,3458715.92,5439966.65,113.7,0.27,0.96,$)",
  "IFCMAPCONVERSIONSCALED(#11,#21,3458715.92,5439966.65,113.7,0.27,0.96,$,0.9996,0.9996,1.)",
  "IFCRELDEFINESBYTYPE('id',#21,$,$,(#11,#41),#22)",
  "IFCRELDEFINESBYPROPERTIES('id',#21,$,$,(#11,#41),#22)",
  "IFCRELDEFINESBYPROPERTIES('id',#21,$,$,(#11,#41),IFCPROPERTYSETDEFINITIONSET((#22,#23)))",
  "IFCRELASSOCIATESMATERIAL('id',#21,$,$,(#11,#41),#22)",
  "IFCRELASSOCIATESCLASSIFICATION('id',#21,$,$,(#11,#41),#22)",
  "IFCRELASSOCIATESDOCUMENT('id',#21,$,$,(#11,#41),#22)",
  "IFCRELASSOCIATESPROFILEPROPERTIES('id',#21,$,$,(#11,#41),#22,#23,#24)",
  "IFCMATERIALPROPERTIES('Steel',$,(#21,#22),#11)",
  "IFCPROFILEPROPERTIES('Section',$,(#21,#22),#11)",
  "IFCGENERALMATERIALPROPERTIES(#11,$,$,7850.)",
  "IFCMECHANICALMATERIALPROPERTIES(#11,$,2.1E+11,8.1E+10,0.30,1.2E-05)",
  "IFCMECHANICALSTEELMATERIALPROPERTIES(#11,$,2.1E+11,$,0.30,$,355.0,490.0,$,$,$,$,(#21,#22))",
  "IFCEXTENDEDMATERIALPROPERTIES(#11,(#21,#22),$,'Steel')",
  "IFCRELVOIDSELEMENT('id',#21,$,$,#11,#22)",
  "IFCRELPROJECTSELEMENT('id',#21,$,$,#11,#22)",
  "IFCRELADHERESTOELEMENT('id',#21,$,$,#11,(#22,#23))",
  "IFCRELCONNECTSELEMENTS('id',#21,$,$,#22,#11,#12)",
  "IFCRELCONNECTSPATHELEMENTS('id',#21,$,$,#22,#11,#12,(1,2),(),.ATSTART.,.ATEND.)",
  "IFCRELCONNECTSWITHREALIZINGELEMENTS('id',#21,$,$,#22,#11,#12,(#23,#24),'Bolted')",
  "IFCSTYLEDITEM(#11,(#21,#22),$)",
  "IFCINDEXEDCOLOURMAP(#11,0.5,#21,(1,1,2))",
  "IFCMATERIALDEFINITIONREPRESENTATION($,$,(#21,#22),#11)",
  "IFCPRESENTATIONLAYERASSIGNMENT('Steel',$,(#11,#41),$)",
  "IFCPRESENTATIONLAYERWITHSTYLE('Steel',$,(#11,#41),$,.T.,.F.,.F.,(#21,#22))",
  "IFCGRID('id',#21,$,$,$,#22,#23,(#11,#41),(#12,#41),(#24),.TRIANGULAR.)",
]

const marked: List<Text> = [
  "IFCELEMENTASSEMBLY",
  "IFCBEAM",
  "IFCBEAMSTANDARDCASE",
  "IFCCOLUMN",
  "IFCCOLUMNSTANDARDCASE",
  "IFCMEMBER",
  "IFCMEMBERSTANDARDCASE",
  "IFCPLATE",
  "IFCPLATESTANDARDCASE",
  "IFCDISCRETEACCESSORY",
  "IFCMECHANICALFASTENER",
  "IFCRAILING",
  "IFCSTAIR",
  "IFCSTAIRFLIGHT",
  "IFCBUILDINGELEMENTPROXY",
]

// Returns those of the numbers that a layout refers to.
fn used(layout: Str, numbers: [Int]) -> List<Int> {
  numbers.filter(number => layout.contains("#{number}"))
}

fn others() -> List<Int> { copy ours[..] + needed + [whole, theirs] }

// Writes a file that has a record for each of the numbers, and then the layout.
fn file_with(layout: Str, numbers: [Int]) -> Text {
  lines = numbers.map(number => "#{number}=A();") + ["#{relationship}={layout};"]
  file_of(lines.map(line => line[..]))
}

fn lift_beside(layout: Str, pieces: [Int]) -> Extract {
  lift_records(file_with(layout, others()), pieces)
}

test "the layouts are of just the relationships that the table has" {
  entities = ifc_table.lines().filter_map(line => line.cut('#').0.words().first())
  unrelated = marked + ["IFCPROJECT", "IFCPROPERTYSINGLEVALUE", "IFCPROPERTYSET"]
  expect Set.of(entities.map(name => copy name))
    == Set.of(layouts.map(layout => copy layout.cut('(').0) + unrelated)
}

test "a relationship comes trimmed, with what it needs, once the lift has each of its ends" {
  layout = each(layouts)
  kept = used(layout, others()).filter(number => number != theirs)
  var expected = file_with(layout.replace(",#{theirs}", ""), kept)
  for at, number in kept + [relationship] { expected = expected.replace("#{number}", "#{at + 1}") }

  expect lift_beside(layout, used(layout, ours)).text.utf8_lossy() == expected
}

test "a relationship brings nothing if the lift lacks any one of its ends" {
  layout = each(layouts.filter(text => not text.starts_with("IFCGRID(")))  // One end is enough.
  for absent in used(layout, ours) {
    pieces = used(layout, ours).filter(number => number != absent) + used(layout, needed)
    expect lift_beside(layout, pieces).sources == pieces
  }
}

test "only an assembly brings a relationship's members" {
  layout = each(layouts)
  if layout.contains("#{whole}") {
    expect lift_beside(layout, [whole]).sources == used(layout, others()) + [relationship]
  }

  expect lift_beside(layout, needed).sources == needed
}

test "each kind of piece is found by its tag, and not by its name" {
  entity = each(marked)
  text = file_of([
    "#1={entity}('a',$,'B5','B5','B5',$,$,'B6',$);",
    "#2={entity}('b',$,'B6','B6','B6',$,$,'B5',$);",
  ])
  expect lift(text, [find(1, [mark("B5")])]).sources == [2]
}
