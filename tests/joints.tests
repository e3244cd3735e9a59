// Lifts beams that are bolted together, with the table that comes with the library.

import random
import ../src/samples { file_of }
import ./helpers { lift_b1, lift_records, stand, stand_with }

const bolted_joints = """
  #610=IFCMECHANICALFASTENER('bolt1',$,$,$,$,#21,$,$,20.,60.,.BOLT.);
  #611=IFCMECHANICALFASTENER('bolt2',$,$,$,$,#21,$,$,20.,60.,.BOLT.);
  #612=IFCRELCONNECTSWITHREALIZINGELEMENTS('j1',$,$,$,$,#100,#200,(#610,#611),$);
  #613=IFCRELCONNECTSWITHREALIZINGELEMENTS('j2',$,$,$,$,#200,#310,(#611),$);
  """

test "two beams bring their bolted joint and its bolts, but not the joint to the truss" {
  expect lift_records(stand_with(bolted_joints), [100, 200]).sources
    == lift_records(stand, [100, 200]).sources + [610, 611, 612]
}

test "one beam doesn't bring a bolted joint, even with one of its bolts" {
  text = stand_with(bolted_joints)
  expect lift_records(text, [100]).text == lift_b1
  expect lift_records(text, [100, 610]).sources == lift_records(stand, [100]).sources + [610]
}

data Joint { number: Int, beams: List<Int>, bolts: List<Int> }

fn Joint.record(self) -> Text {
  ends = @beams.map(beam => "#{beam}").join(",")
  bolts = @bolts.map(bolt => "#{bolt}").join(",")
  "#{@number}=IFCRELCONNECTSWITHREALIZINGELEMENTS('j',$,$,$,$,{ends},({bolts}),$);"
}

fn some_of(edit rng: random.Rng, numbers: [Int], count: Int) -> List<Int> {
  List.filled_by(count, _ => numbers[rng.below(numbers.size)])
}

test "in any frame, a lift has the joints between its beams, their bolts and no more" (seed: Int) {
  var rng = random.new(seed)
  beams = List.filled_by(6, i => 10 + i)
  bolts = List.filled_by(8, i => 20 + i)
  joints = List.filled_by(8, i => Joint {
    number: 30 + i,
    beams: some_of(edit rng, beams, 2),
    bolts: some_of(edit rng, bolts, rng.below(4)),
  })

  records = beams.map(beam => "#{beam}=IFCBEAM('b');")
    + bolts.map(bolt => "#{bolt}=IFCMECHANICALFASTENER('f');")
    + joints.map(joint => joint.record())

  chosen = some_of(edit rng, beams + bolts, rng.below(10))
  ours = joints.filter(joint => joint.beams.all(beam => chosen.has(beam)))
  expect Set.of(lift_records(file_of(records.map(record => record[..])), chosen).sources)
    == Set.of(chosen + ours.flat_map(joint => joint.bolts + [joint.number]))
}

test "whatever its bolts are parts of, a joint is at a piece of mine and brings just them" (
  seed: Int,
) {
  var rng = random.new(seed)
  beams = List.filled_by(6, i => 10 + i)
  bolts = List.filled_by(8, i => 20 + i)
  joints = List.filled_by(16, i => Joint {
    number: 30 + i,
    beams: some_of(edit rng, beams + beams + bolts, 2),
    bolts: some_of(edit rng, bolts, rng.below(4)),
  })

  unjoined = beams.map(beam => "#{beam}=IFCBEAM('b');")
    + bolts.map(bolt => "#{bolt}=IFCMECHANICALFASTENER('f');")
    + List.filled_by(8, i => {
      entity = if rng.below(2) == 0 { "IFCRELNESTS" } else { "IFCRELAGGREGATES" }
      whole = some_of(edit rng, beams + beams + bolts, 1)[0]
      "#{50 + i}={entity}('n',$,$,$,#{whole},(#{some_of(edit rng, bolts, 1)[0]}));"
    })

  // `mine` is what the lift would have if the model had no joints.
  chosen = some_of(edit rng, beams + bolts, rng.below(5))
  mine = lift_records(file_of(unjoined.map(record => record[..])), chosen).sources
  records = unjoined + joints.map(joint => joint.record())
  sources = lift_records(file_of(records.map(record => record[..])), chosen).sources

  ours = joints.filter(joint => {
    joint.beams.all(beam => sources.has(beam)) and joint.beams.any(beam => mine.has(beam))
  })

  expect Set.of(sources) == Set.of(mine + ours.flat_map(joint => joint.bolts + [joint.number]))
}
