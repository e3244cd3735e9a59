// Lifts beams whose joints' bolts and plates are parts of other pieces, with the table that comes
// with the library.

import ../steel { extract }
import ./helpers { base, ifc_table, lift, lift_error, listed, parse, pieces, stand_with }

const bolted = """
  #801=IFCBEAM('a',$,$,$,$,#21,$,$,$);
  #802=IFCBEAM('b',$,$,$,$,#21,$,$,$);
  #803=IFCBEAM('c',$,$,$,$,#21,$,$,$);
  #804=IFCBEAM('d',$,$,$,$,#21,$,$,$);
  #811=IFCMECHANICALFASTENER('bolt-c',$,$,$,$,#21,$,$,20.,60.,.BOLT.);
  #812=IFCMECHANICALFASTENER('bolt-d',$,$,$,$,#21,$,$,20.,60.,.BOLT.);
  #821=IFCRELNESTS('n1',$,$,$,#803,(#811));
  #822=IFCRELNESTS('n2',$,$,$,#804,(#812));
  #831=IFCRELCONNECTSWITHREALIZINGELEMENTS('j1',$,$,$,$,#801,#802,(#811),$);
  #832=IFCRELCONNECTSWITHREALIZINGELEMENTS('j2',$,$,$,$,#802,#803,(#812),$);
  """

const gusseted = """
  #841=IFCPLATE('gusset',$,$,$,$,#21,$,$,$);
  #842=IFCPLATE('cleat',$,$,$,$,#21,$,$,$);
  #843=IFCPLATE('shim',$,$,$,$,#21,$,$,$);
  #851=IFCRELCONNECTSWITHREALIZINGELEMENTS('j3',$,$,$,$,#801,#802,(#841),$);
  #852=IFCRELCONNECTSWITHREALIZINGELEMENTS('j4',$,$,$,$,#802,#841,(#842),$);
  #853=IFCRELCONNECTSWITHREALIZINGELEMENTS('j5',$,$,$,$,#841,#842,(#843),$);
  #860=IFCRELCONTAINEDINSPATIALSTRUCTURE('in',$,$,$,(#841),#23);
  """

fn sources(records: Str, chosen: Str, without: Str = "") -> List<Int> {
  lift(stand_with(records), pieces(chosen), without).sources
}

test "two beams bring their joint and its bolt, but not the beam that the bolt is a part of" {
  expect sources(bolted, "a b", each("", "d")) == base + [801, 802, 811, 831]
}

test "a table without hardware follows the bolts on from beam to beam" {
  model = parse(stand_with(bolted), ifc_table.replace("hardware=8", "follow=8"))
  expect extract(model, [:number(801), :number(802)]).sources
    == base + [801, 802, 803, 804, 811, 812, 821, 822, 831, 832]
}

test "a joint's bolt still can't be left out along with the beam that it's a part of" {
  expect sources(bolted, "a b", "c") fails :still_needed(needed)
    and needed.by == 831
    and needed.number == 811
}

test "a bolt that's chosen isn't hardware, so it brings what it's a part of" {
  expect sources(bolted, each("a b c", "a b bolt-c"))
    == base + [801, 802, 803, 811, 812, 821, 831, 832]
}

test "a gusset brings its storey and its joint with a beam, but not its joint with a cleat" {
  records = "{bolted}\n{gusseted}"
  before = [10, 11, 12, 13, 14, 15, 20, 21, 23, 500, 501, 801, 802, 811, 831].list()
  expect sources(records, "a b") == before + [841, 842, 851, 852, 860]
  expect sources(records, "a b gusset") == before + [841, 842, 843, 851, 852, 853, 860]
}

test "a joint that's chosen comes without its beams, and its bolt is still hardware" {
  expect sources(bolted, "j1") == base + [811, 831]
}

test "a bolt isn't hardware if something else depends on it, however late that's found" {
  records = bolted + """
    #870=IFCRELASSOCIATESDOCUMENT('doc',$,$,$,(#811),#871);
    #871=NOTE(#811);
    """
  expect sources(records, "a b") == base + [801, 802, 803, 811, 812, 821, 831, 832, 870, 871]
}

// The joint's hardware is a gusset, and a kit that has a part of its own.
const kitted = """
  #801=IFCBEAM('a',$,$,$,$,#21,$,$,$);
  #802=IFCBEAM('b',$,$,$,$,#21,$,$,$);
  #803=IFCBEAM('c',$,$,$,$,#21,$,$,$);
  #811=IFCELEMENTASSEMBLY('kit',$,$,$,$,#21,$,$,$,$);
  #812=IFCPLATE('gusset',$,$,$,$,#21,$,$,$);
  #813=IFCPLATE('shim',$,$,$,$,#21,$,$,$);
  #821=IFCRELAGGREGATES('k',$,$,$,#811,(#813));
  #822=IFCRELCONNECTSELEMENTS('w',$,$,$,$,#811,#812);
  #831=IFCRELCONNECTSWITHREALIZINGELEMENTS('j',$,$,$,$,#801,#802,(#811,#812),$);
  """

test "hardware comes without its parts, but with a joint between it that isn't bolted" {
  expect sources(kitted, "a b") == base + [801, 802, 811, 812, 822, 831]
}

test "a joint's kit brings its parts if it's chosen" {
  found = lift(stand_with(kitted), pieces("a b kit"))
  expect found.sources == base + [801, 802, 811, 812, 813, 821, 822, 831]
  expect listed(found) == [
    "#8 | a | - | piece",
    "#9 | b | - | piece",
    "#10 | kit | - | piece",
    "#12 | shim | - | part",
  ]
}

// This is the limit that README.md gives under Joints.
test "a gusset's hole isn't hardware, so it brings a beam that it's a part of" {
  records = kitted + """
    #841=IFCOPENINGELEMENT('hole',$,$,$,$,#21,$,$,$);
    #842=IFCRELVOIDSELEMENT('v',$,$,$,#812,#841);
    #843=IFCRELNESTS('n',$,$,$,#803,(#841));
    """
  found = lift(stand_with(records), pieces("a b"))
  expect found.sources == base + [801, 802, 803, 811, 812, 822, 831, 841, 842, 843]
  expect listed(found) == ["#8 | a | - | piece", "#9 | b | - | piece"]
  expect lift_error(stand_with(records), pieces("a b"), "c") == "#842 needs #841, which is left out"
}
