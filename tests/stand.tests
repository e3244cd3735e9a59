// Lifts the sample model's beams and truss, with the table that comes with the library.

import ../steel { extract }
import ./helpers { ifc_table, lift, lift_b1, lift_records, parse, pieces, stand, stand_with }

const b1 = "1Beam$0000000000000001"
const b2 = "1Beam$0000000000000002"

test "one beam comes with its units, storey, material, properties, hole and color" {
  expect lift(stand, pieces(b1)).text == lift_b1
}

test "an extract is a model too, and the same lift takes all of it" {
  expect lift(lift_b1, pieces(b1)).text == lift_b1
}

test "two beams keep the joint between them, but not the one to the truss" {
  sources = lift(stand, pieces("{b2} {b1}")).sources
  expect sources.has(540) and not sources.has(541) and not sources.has(310)
}

test "a truss brings its members and the roof, but no beam and no other storey" {
  sources = lift(stand, pieces("2Truss0000000000000001")).sources
  expect sources == [10, 11, 12, 13, 14, 15, 20, 21, 23, 30, 300, 310, 320, 500, 501, 502, 511, 520]
}

test "the table still works if its lines end in a carriage return alone" {
  model = parse(stand, ifc_table.replace("\n", "\r"))
  expect extract(model, [:number(100)]).text == lift_b1
}

const properties = """
  #620=IFCPROPERTYSINGLEVALUE('YieldStress',$,IFCPRESSUREMEASURE(355.0),$);
  #621=IFCMATERIALPROPERTIES('Steel',$,(#620),#30);
  #622=IFCPROPERTYSINGLEVALUE('MassPerLength',$,IFCMASSPERLENGTHMEASURE(96.80),$);
  #623=IFCPROFILEPROPERTIES('Section',$,(#622),#31);
  """

test "a beam has its steel's strength and its section's mass per metre, as they were written" {
  found = lift_records(stand_with(properties), [100])
  expect found.sources == lift_records(stand, [100]).sources + [620, 621, 622, 623]
  expect found.text.contains("MEASURE(355.0)") and found.text.contains("MEASURE(96.80)")
}

test "a truss has its steel's properties, but not those of a profile that it doesn't use" {
  expect lift_records(stand_with(properties), [300]).sources
    == lift_records(stand, [300]).sources + [620, 621]
}
