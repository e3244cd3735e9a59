// Lifts from the sample model, with the table that comes with the library.

import random
import ../steel { extract }
import ../src/lift_error { DanglingReference }
import ../src/samples { file_of }
import ./helpers {
  ifc_table, lift, lift_b1, lift_records, parse, parse_error, pieces, stand, stand_with,
}

const b1 = "1Beam$0000000000000001"
const b2 = "1Beam$0000000000000002"

test "one beam comes with its units, storey, material, properties, hole and color" {
  expect lift(stand, pieces(b1)).text == lift_b1
}

test "an extract is a model too, and the same lift takes all of it" {
  expect lift(lift_b1, pieces(b1)).text == lift_b1
}

test "two beams keep the joint between them, but not the one to the truss" {
  sources = lift(stand, pieces("{b2} {b1}")).sources
  expect sources.has(540) and not sources.has(541) and not sources.has(310)
}

test "a truss brings its members and the roof, but no beam and no other storey" {
  sources = lift(stand, pieces("2Truss0000000000000001")).sources
  expect sources == [10, 11, 12, 13, 14, 15, 20, 21, 23, 30, 300, 310, 320, 500, 501, 502, 511, 520]
}

test "a piece on a grid brings the grid, with just its own axes" {
  text = file_of([
    "#1=IFCCOLUMN('c',$,$,$,$,#2,$,$,$);",
    "#2=IFCGRIDPLACEMENT(#3,$);",
    "#3=IFCVIRTUALGRIDINTERSECTION((#4,#5),(0.,0.));",
    "#4=IFCGRIDAXIS('A',$,.T.);",
    "#5=IFCGRIDAXIS('1',$,.T.);",
    "#6=IFCGRIDAXIS('2',$,.T.);",
    "#7=IFCGRID('g',$,$,$,$,$,$,(#4),(#5,#6),$,$);",
  ])
  expect lift(text, pieces("c")).sources == [1, 2, 3, 4, 5, 7]
}

test "a piece on a triangular grid's V and W axes brings the grid" {
  text = file_of([
    "#1=IFCCOLUMN('c',$,$,$,$,#2,$,$,$);",
    "#2=IFCGRIDPLACEMENT(#3,$);",
    "#3=IFCVIRTUALGRIDINTERSECTION((#5,#6),(0.,0.));",
    "#4=IFCGRIDAXIS('U',$,.T.);",
    "#5=IFCGRIDAXIS('V',$,.T.);",
    "#6=IFCGRIDAXIS('W',$,.T.);",
    "#7=IFCGRID('g',$,$,$,$,#8,$,(#4),(#5),(#6),.TRIANGULAR.);",
    "#8=IFCLOCALPLACEMENT($,$);",
  ])
  expect lift(text, pieces("c")).sources == [1, 2, 3, 5, 6, 7, 8]
}

test "wherever two of a grid's axes cross, a piece brings that grid's placement and no other's" {
  axes = [[11, 12], [13, 14], [15, 16]]
  rows = each((0, 1), (0, 2), (1, 0), (1, 2), (2, 0), (2, 1))
  first = axes[rows.0][each(0..2)]
  second = axes[rows.1][each(0..2)]
  lines = [11, 12, 13, 14, 15, 16, 21, 22, 23].map(axis => "#{axis}=IFCGRIDAXIS($,$,.T.);") + [
    "#1=IFCCOLUMN('c',$,$,$,$,#2,$,$,$);",
    "#2=IFCGRIDPLACEMENT(#3,$);",
    "#3=IFCVIRTUALGRIDINTERSECTION((#{first},#{second}),(0.,0.));",
    "#18=IFCLOCALPLACEMENT($,$);",
    "#19=IFCGRID('ours',$,$,$,$,#18,$,(#11,#12),(#13,#14),(#15,#16),.TRIANGULAR.);",
    "#28=IFCLOCALPLACEMENT($,$);",
    "#29=IFCGRID('theirs',$,$,$,$,#28,$,(#21),(#22),(#23),.TRIANGULAR.);",
  ]
  sources = lift(file_of(lines.map(line => line[..])), pieces("c")).sources
  expect [first, second, 18, 19].all(number => sources.has(number))
  expect sources.all(number => number < 20)
}

test "the table still works if its lines end in a carriage return alone" {
  model = parse(stand, ifc_table.replace("\n", "\r"))
  expect extract(model, [:number(100)]).text == lift_b1
}

const loose_beam = "#600=IFCBEAM('loose',$,'B9',$,$,#21,#204,$,$);"

test "a piece that's in no storey or assembly has the project and its units, but no building" {
  expect lift_records(stand_with(loose_beam), [600]).sources
    == [10, 11, 12, 13, 14, 15, 16, 21, 31, 204, 205, 206, 410, 411, 412, 551, 560, 600]
}

test "a lift of no pieces doesn't even have the project" {
  expect lift_records(stand_with(loose_beam), []).sources.is_empty()
}

test "a lift is refused if the project has lost its units" {
  text = stand_with(loose_beam).replace("#11=IFCUNITASSIGNMENT((#12));", "")
  expect lift_records(text, [600]) fails :dangling(DanglingReference { from: 10, to: 11 })
}

test "a lift is made without a project if the model has none" {
  text = stand_with(loose_beam).replace("IFCPROJECT", "IFCOTHER")
  expect lift_records(text, [600]).sources
    == [13, 14, 15, 16, 21, 31, 204, 205, 206, 410, 411, 412, 551, 560, 600]
}

test "any lift has the units or says what's missing, whatever else the model lacks" (seed: Int) {
  var rng = random.new(seed)
  records = stand.lines().filter(line => line.starts_with("#")).filter(record => {
    is_lost = rng.below(if record.contains("=IFCREL") { 2 } else { 20 }) == 0
    record.contains("=IFCPROJECT") or not is_lost
  })

  numbers = records.filter_map(record => record[1..].cut('=').0.to_int())
  model = parse(file_of(records))
  for number in numbers {
    found = extract(model, [:number(number)]) catch error {
      expect error is :dangling(reference) and not numbers.has(reference.to)
      continue
    }

    expect [10, 11, 12].all(unit => found.sources.has(unit))
    expect found.text.contains(".LENGTHUNIT.,.MILLI.,.METRE.")
  }
}

const bolted_joints = """
  #610=IFCMECHANICALFASTENER('bolt1',$,$,$,$,#21,$,$,20.,60.,.BOLT.);
  #611=IFCMECHANICALFASTENER('bolt2',$,$,$,$,#21,$,$,20.,60.,.BOLT.);
  #612=IFCRELCONNECTSWITHREALIZINGELEMENTS('j1',$,$,$,$,#100,#200,(#610,#611),$);
  #613=IFCRELCONNECTSWITHREALIZINGELEMENTS('j2',$,$,$,$,#200,#310,(#611),$);
  """

test "two beams bring their bolted joint and its bolts, but not the joint to the truss" {
  expect lift_records(stand_with(bolted_joints), [100, 200]).sources
    == lift_records(stand, [100, 200]).sources + [610, 611, 612]
}

test "one beam doesn't bring a bolted joint, even with one of its bolts" {
  text = stand_with(bolted_joints)
  expect lift_records(text, [100]).text == lift_b1
  expect lift_records(text, [100, 610]).sources == lift_records(stand, [100]).sources + [610]
}

data Joint { number: Int, beams: List<Int>, bolts: List<Int> }

fn Joint.record(self) -> Text {
  ends = @beams.map(beam => "#{beam}").join(",")
  bolts = @bolts.map(bolt => "#{bolt}").join(",")
  "#{@number}=IFCRELCONNECTSWITHREALIZINGELEMENTS('j',$,$,$,$,{ends},({bolts}),$);"
}

fn some_of(edit rng: random.Rng, numbers: [Int], count: Int) -> List<Int> {
  List.filled_by(count, _ => numbers[rng.below(numbers.size)])
}

test "in any frame, a lift has the joints between its beams, their bolts and no more" (seed: Int) {
  var rng = random.new(seed)
  beams = List.filled_by(6, i => 10 + i)
  bolts = List.filled_by(8, i => 20 + i)
  joints = List.filled_by(8, i => Joint {
    number: 30 + i,
    beams: some_of(edit rng, beams, 2),
    bolts: some_of(edit rng, bolts, rng.below(4)),
  })

  records = beams.map(beam => "#{beam}=IFCBEAM('b');")
    + bolts.map(bolt => "#{bolt}=IFCMECHANICALFASTENER('f');")
    + joints.map(joint => joint.record())

  chosen = some_of(edit rng, beams + bolts, rng.below(10))
  ours = joints.filter(joint => joint.beams.all(beam => chosen.has(beam)))
  expect Set.of(lift_records(file_of(records.map(record => record[..])), chosen).sources)
    == Set.of(chosen + ours.flat_map(joint => joint.bolts + [joint.number]))
}

test "whatever its bolts are parts of, a joint is at a piece of mine and brings just them" (
  seed: Int,
) {
  var rng = random.new(seed)
  beams = List.filled_by(6, i => 10 + i)
  bolts = List.filled_by(8, i => 20 + i)
  joints = List.filled_by(16, i => Joint {
    number: 30 + i,
    beams: some_of(edit rng, beams + beams + bolts, 2),
    bolts: some_of(edit rng, bolts, rng.below(4)),
  })

  unjoined = beams.map(beam => "#{beam}=IFCBEAM('b');")
    + bolts.map(bolt => "#{bolt}=IFCMECHANICALFASTENER('f');")
    + List.filled_by(8, i => {
      entity = if rng.below(2) == 0 { "IFCRELNESTS" } else { "IFCRELAGGREGATES" }
      whole = some_of(edit rng, beams + beams + bolts, 1)[0]
      "#{50 + i}={entity}('n',$,$,$,#{whole},(#{some_of(edit rng, bolts, 1)[0]}));"
    })

  // `mine` is what the lift would have if the model had no joints.
  chosen = some_of(edit rng, beams + bolts, rng.below(5))
  mine = lift_records(file_of(unjoined.map(record => record[..])), chosen).sources
  records = unjoined + joints.map(joint => joint.record())
  sources = lift_records(file_of(records.map(record => record[..])), chosen).sources

  ours = joints.filter(joint => {
    joint.beams.all(beam => sources.has(beam)) and joint.beams.any(beam => mine.has(beam))
  })

  expect Set.of(sources) == Set.of(mine + ours.flat_map(joint => joint.bolts + [joint.number]))
}

const properties = """
  #620=IFCPROPERTYSINGLEVALUE('YieldStress',$,IFCPRESSUREMEASURE(355.0),$);
  #621=IFCMATERIALPROPERTIES('Steel',$,(#620),#30);
  #622=IFCPROPERTYSINGLEVALUE('MassPerLength',$,IFCMASSPERLENGTHMEASURE(96.80),$);
  #623=IFCPROFILEPROPERTIES('Section',$,(#622),#31);
  """

test "a beam has its steel's strength and its section's mass per metre, as they were written" {
  found = lift_records(stand_with(properties), [100])
  expect found.sources == lift_records(stand, [100]).sources + [620, 621, 622, 623]
  expect found.text.contains("MEASURE(355.0)") and found.text.contains("MEASURE(96.80)")
}

test "a truss has its steel's properties, but not those of a profile that it doesn't use" {
  expect lift_records(stand_with(properties), [300]).sources
    == lift_records(stand, [300]).sources + [620, 621]
}

test "a model that's followed by its revision is refused" {
  revision = stand.replace("6096.", "6100.")
  expect parse_error(stand + revision)
    == "line 64: the file holds a second model, which begins here"
  expect parse_error("{stand}/* again */\n\u{FEFF}{revision}")
    == "line 65: the file holds a second model, which begins here"
}

test "a note after the model is ignored" {
  expect lift_records(stand + "Sent by the detailer", [100]).text == lift_b1
}

fn zeroed(text: [u8], start: Int, size: Int) -> List<u8> {
  concat([text[..start], List.filled(size, u8(0)), text[start + size..]])
}

test "a model with a block of zeros in it is refused at that line" {
  expect parse_error(zeroed(stand, 2028, 512)) == "line 45: there's a NUL, so the model is damaged"
  expect parse_error(stand.replace("Beam B2", "Beam\u{0}B2"))
    == "line 32: there's a NUL, so the model is damaged"
}

test "zeros after the model are ignored" {
  expect lift_records(concat([stand, List.filled(512, u8(0))]), [100]).text == lift_b1
}

test "a table with a block of zeros in it is refused at that line" {
  start = ifc_table.find_bytes("Where a piece stands") else panic("the table has that comment")
  expect parse_error(stand, zeroed(ifc_table, start, 512))
    == "line 28 of the table: there's a NUL, so the table is damaged"
}

test "a table that names no entity is refused" {
  expect parse_error(stand, each("", "\u{FEFF}", "# Steel\r\n\n \t\n#IFCPROJECT always"))
    == "line 1 of the table: it names no entity"
}

test "a table of one line is enough" {
  model = parse(stand, "IFCPROJECT always")
  expect extract(model, [:number(300)]).sources == [10, 11, 12, 13, 14, 15, 21, 300]
}
