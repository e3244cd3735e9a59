# Steel model extracts
Steel erectors need the few beams in tomorrow's crane lift, but the model of a stadium has millions
of records. This library cuts one lift out of such a model, and writes it as a small file that's
complete in itself. It reads and writes STEP text (ISO 10303-21), which is the format of IFC files.

It's written in Stet, and a viewer calls it from C++. The viewer opens the files and draws the
steel, since the library opens no files and knows no geometry.

## The words that it uses
- A **model** is a list of numbered **records**, such as `#200=IFCBEAM('1Beam…',$,'B2',…,#204,…);`.
  A record's kind is its **entity**, and its values are its **attributes**. An attribute such as
  `#204` is a **reference**, which makes the beam depend on the record that has its shape.
- A **piece** is a record that you choose, such as a beam or a truss. A **lift** is the pieces that
  go up together, and its **extract** is the file that the library writes for them.
- A piece's **identifier** is the string in its first attribute, which IFC calls its GlobalId. It's
  permanent, whereas the record gets a new number in an extract.
- A **mark** is the label that the shop puts on a piece, such as B5. Identical pieces share one. In
  IFC it's the Tag attribute, and not the Name.
- A **relationship** is a record that points at other records, which are its **members**, to say
  something about them. One may put a thousand beams on a storey, give them a **property** such as a
  camber, or join two of them. The beams don't refer back to it.
- A **part** is a record that a relationship lists as belonging to an **assembly**, as a chord
  belongs to a truss. If you choose an assembly, its parts are chosen too, and so are theirs.
- The **table** is a text that you supply with the model. It says which entities are relationships,
  and where the marks and properties are. [tables/ifc.txt](tables/ifc.txt) is a table for IFC.

An extract has the chosen pieces, all that they depend on, and the relationships that point at
those. Each relationship is trimmed to the members that are in the extract. The records are
renumbered from #1, and their measurements and identifiers keep their exact text.

## Make an extract
The examples use [examples/stand.ifc](examples/stand.ifc), which has two beams (#100 and #200) and a
truss (#300) whose parts are a chord and a brace. Run the commands from the top of this project.
First build the library. For one that you'll ship, write `release` in place of `build`, which also
checks the proofs and takes a few minutes.

```sh
stet build steel.stet --lib c -o dist
(cd dist && cc -O2 -c steel_rt.c steel_try.c && ar rs libsteel.a steel_rt.o steel_try.o)
```

### With the small caller
The small caller is a command that takes a model, a table and some pieces, and prints their extract.
This builds it, and lifts one beam by its identifier. The file that it writes is the same as
[examples/lift-b1.ifc](examples/lift-b1.ifc).

```sh
c++ -std=c++17 -O2 -Idist hosts/cpp/lift.cpp dist/libsteel.a -pthread -o dist/lift
dist/lift examples/stand.ifc tables/ifc.txt '1Beam$0000000000000001' > dist/b1.ifc
```

You can also name a piece by its number, leave one out, or search for pieces. With `--list`, it
prints the list of pieces in place of the extract. These list the truss without its brace, and then
the two beams that have a camber of 12.70.

```sh
dist/lift examples/stand.ifc tables/ifc.txt '#300' --without '#320' --list
dist/lift examples/stand.ifc tables/ifc.txt --find 2 --property Camber=12.70 --list
```

```output
#11	2Truss0000000000000001		piece
#12	2Chord0000000000000001		part
#13	1Beam$0000000000000001		piece
#21	1Beam$0000000000000002		piece
```

Each line has the number in the extract, the identifier, the mark, and `piece` or `part`, with tabs
between them. The stand's pieces have no marks, so that field is empty. If an identifier or a mark
in the list holds a tab, a CR or an LF, the caller prints nothing and exits with 1, and its error
gives that record's number in the model.

`--find` begins a search, and takes a count or `all`. Its conditions follow it, and each is
`--mark MARK` or `--property NAME=VALUE`, which is split at the first `=`. `--without` leaves out
one piece, by its number or identifier, and may be repeated. A malformed option, a count below 1, or
a command with no piece or search to choose prints the usage and exits with 2.

### From C++
Include [hosts/cpp/steel.hpp](hosts/cpp/steel.hpp). This whole program is
[examples/first_lift.cpp](examples/first_lift.cpp). It saves an extract, and prints its pieces.

```cpp
#include <fstream>
#include <iostream>
#include <iterator>

#include "steel.hpp"

std::string read_file(const char *path) {
  std::ifstream file(path, std::ios::binary);
  if (!file) throw std::runtime_error(std::string("can't open ") + path);
  return {std::istreambuf_iterator<char>(file), {}};
}

int main() try {
  // Parse the model once, and take as many lifts from it as you like.
  const steel::Model model(read_file("examples/stand.ifc"), read_file("tables/ifc.txt"));

  // Choose both of the cambered beams and the truss, but leave out the truss's brace.
  const steel::Search cambered{2, {steel::Property{"Camber", "12.70"}}};
  const steel::Extract lift = model.extract_without({cambered, 300}, {"2Brace0000000000000001"});

  std::ofstream("dist/first_lift.ifc", std::ios::binary) << lift.text;
  for (const steel::Entry &entry : lift.pieces) {
    std::cout << (entry.is_part ? "part " : "piece ") << entry.id.value_or("") << " was #"
              << lift.sources[entry.number - 1] << " and is now #" << entry.number << "\n";
  }
} catch (const std::exception &error) {
  std::cerr << error.what() << "\n";
  return 1;
}
```

```sh
c++ -std=c++17 -O2 -Idist -Ihosts/cpp examples/first_lift.cpp dist/libsteel.a -pthread -o dist/first
dist/first
```

```output
piece 1Beam$0000000000000001 was #100 and is now #14
piece 1Beam$0000000000000002 was #200 and is now #22
piece 2Truss0000000000000001 was #300 and is now #26
part 2Chord0000000000000001 was #310 and is now #27
```

A `Model` keeps its own copy of both texts, and several threads may extract from it at once. If you
have nothing to leave out, call `model.extract(pieces)`. An extract has three fields:
- `text` is the STEP file.
- `sources` has the model's number for each of its records, so record #n was `sources[n - 1]`.
- `pieces` lists all that's chosen, parts included, once each, in the extract's order. An entry has
  the record's `number` in the extract, its `id` and `mark` if it has them, and `is_part`, which
  says whether it's a part of another chosen record.

## Choosing pieces
You name a piece by its record's number, in any integer type, or by its identifier. An identifier
that's also another record's mark is ambiguous, so it's refused, whether you choose it or leave it
out.

### Searches
A search can stand wherever a piece to choose does. Each of its conditions is a `steel::Mark` or a
`steel::Property`. It finds every record that itself meets all of them, with nothing inherited from
an assembly or a type, and those records are chosen as if you had named them. It says how many
pieces you expect, or else `steel::Search::all`. A record isn't counted if it's a part, at any
depth, of another that the same search finds.

Marks, names and values are compared byte for byte as they're written. That means a string's text
between its quotes, or else the number, enumeration or binary itself, so `12.7` doesn't find
`12.70`. One type around a value, such as `IFCLABEL(…)`, is ignored. Anything else, such as `$` or a
list, matches nothing.

A relationship gives its members their properties in sets. A search for `all` that has a property
condition is refused if the model lacks a set that's given, or a property that such a set lists,
since that might be the very one that you want. A search that has a count still works.

### Leaving pieces out
`extract_without` also takes pieces to leave out, each by its number or identifier. They're in
neither the extract nor the list, however they were chosen, and nor are their parts, at any depth,
or anything that came only for them. The rest of their assemblies stay. A search is counted before
anything is left out. If nothing chosen remains, it's a lift of no pieces. If the rest of the lift
needs a record that's left out, as a joint between two of its beams needs its bolts, it's refused.

## When something is wrong
The library throws an exception whose `what()` says why. The small caller prints that, and exits
with 1.
- It throws `steel::TableError` if the table can't be read, holds a NUL or names no entity.
- It throws `steel::ModelError` if the model is malformed or cut short, has a NUL anywhere before
  its end, has a number twice, doesn't fit the table, or has a second model straight after it.
- It throws `steel::LiftError` if a piece is unknown, two records have its identifier, or another
  has that as its mark. So it does if the lift needs a record that's missing or left out.
- It also throws `steel::LiftError` for a search that's given to be left out, has no condition,
  finds nothing, or counts other than you expected. The same goes for one that asks for a property
  that's given to a missing record, and for a search for `all` that could miss a piece, as above.
- It throws `std::bad_alloc` if memory runs out, or passes the limit in bytes that you may give as a
  last argument. So `extract({300}, {320})` sets a limit, and leaves nothing out.

Damage that leaves a well-formed model or table can't be seen. If a model has lost a whole
relationship or had a digit changed, or a table has lost its last lines, you can get a wrong extract
with no error. Giving a search a count guards against some of that.

## How long it takes
A model of 1 GB and 15 million records takes 3 to 4 seconds to parse and about 2 GB to keep, and
then a lift of a few beams takes a tenth to a quarter of a second. So does a search for them, and
one whose condition fits a million pieces takes under a second. Lifting it all takes about 30
seconds. Leaving pieces out by identifier adds about a tenth of a second to a small lift.

## The table
You only need this section to change the table, or to write one for another schema. Each line is a
rule for one entity, which has no other line. Its settings name attributes, counted from 1.

```text
IFCRELAGGREGATES        members=6  whole=5  # A comment.
IFCRELCONNECTSELEMENTS  members=6,7
IFCSTYLEDITEM           members=1  follow=2
IFCPROJECT              always

IFCBEAM                    mark=8
IFCPROPERTYSINGLEVALUE     property=1,3
IFCPROPERTYSET             set=5
IFCRELDEFINESBYPROPERTIES  members=5  follow=6  gives=6
```

- `members` makes the entity a relationship, and names its *ends*, which are the attributes that
  hold its members. It's included once *each* end points at something in the extract, or with
  `ends=any` once one of them does. The ends are trimmed to the extract, and bring nothing in.
- Its other references are followed, as any record's are. A *list* of them has to be named in
  `follow`, or the model is refused, so that a miscounted rule can't follow a list of every beam.
- `hardware` is written, checked and followed as `follow` is. A record is *hardware* if it's in the
  extract only because such attributes refer to it, and not if it's chosen or comes for any other
  reason. A relationship that has `whole` or `hardware` also needs a member in the extract that
  isn't hardware, unless that relationship is chosen or depended on.
- If the record at `whole` is a chosen piece, the members are chosen too. So a truss brings its
  chords, but one chord doesn't bring the others.
- `always` takes no other setting. Every lift of at least one piece has every record of that entity,
  as if a piece depended on it. That doesn't choose it, so a project brings its units but not its
  buildings. If the model has no such record, the lift is made without.
- `mark`, `property` and `set` say where a search looks. Each stands alone, and makes no
  relationship. `property` is the name's attribute and then the value's, and `set` is the one that
  refers to a set's properties.
- `gives` goes once on a relationship, and isn't one of its members or its whole. It refers to one
  or more sets, whose properties all of the members have. A missing set or property gives nothing
  to a search that has a count. A record that lacks the attribute for one of these four settings
  just has nothing there. They never get a model refused, and change no extract of pieces that are
  named by number or by identifier, except that `mark` can make an identifier ambiguous.

The library trusts the table to know its schema. If a joint had `members=6` alone, its other end
would be followed, from beam to beam. A rule matches one entity's name, and not its subtypes, and a
misspelled entity matches nothing. So a relationship or a project that the table leaves out or
misspells can be left out of the extract, with no error.

### Joints
With tables/ifc.txt, a bolted joint (IFCRELCONNECTSWITHREALIZINGELEMENTS) comes once both of the
pieces that it joins are in the extract. It brings all of its bolts and plates, which are whatever
its attribute 8 lists, as hardware. Those bring their shapes, materials, properties and storeys, but
not what they're parts of, and two of them bring no bolted joint between them. With only one of the
joined pieces a joint stays out, even if a bolt is in the lift.

That has a limit. A plate's hole isn't hardware, since a relationship brings it and no joint lists
it. So a model that makes that hole a part of another beam brings that beam, and can lead on from
there through the stadium. That beam isn't in the piece list, and the lift is refused if you leave
it out. The same goes for anything else that a relationship brings for a bolt or a plate.

### Materials and profiles
A material's or a profile's own properties, such as the steel's strength and a section's mass per
metre, come once that material or profile is in the extract. That holds for the entities that
tables/ifc.txt names, and any other subtype needs a line of its own.

## What's proved
Stet's prover checks the statements below for every model, table and lift, and not just for some
examples. They're written as *claims* in [steel.stet](steel.stet), and run from the pieces that you
name to the text and `sources` that you get. [src/meaning.stet](src/meaning.stet) defines a lift,
and [src/layout.stet](src/layout.stet) defines its text. They hold of the records and the table as
the parser reads them, and that reading is only tested.
- **You get the right pieces.** The extract has each piece that you named, unless it's left out. One
  that's named by identifier is the only record that has it, and no other has it as its mark. That
  goes for a piece to leave out too. An assembly brings its parts, and theirs.
- **A search is the same as naming.** It chooses every record that meets all of its conditions, and
  no other. Unless it's refused, the text and `sources` are those that you'd get by naming them. All
  that's said here of the pieces that you name holds for those that a search finds. It only sees the
  marks and properties that the table points to, so `all` can miss a piece with no error.
- **A search is refused just when** it has no condition, finds nothing, counts other than you
  expected, or asks for a property that's given to a missing record, or when it's for `all` with a
  property and a set that's given, or a property of one, is missing. An error that blames a search
  gives that search and a true reason, with the right two counts or two records.
- **What's left out never comes.** Neither the extract nor the list has a piece that you left out,
  or any of its parts, at any depth. That's checked on every call: if the rest of the lift needs one
  of them, such as a joint's bolt, the lift is refused.
- **Your other pieces stay.** The extract and the list have all of the other pieces and parts that
  you chose. Below, "chosen" means just those. Searches are counted and refused as if nothing were
  left out.
- **Order and repeats don't matter** among the pieces that you leave out. And if the model has those
  pieces, but neither they nor their parts would have come, leaving them out changes nothing.
- **The piece list is exact.** It has each chosen record once and no other, in the extract's order.
  Each entry has the right number, identifier and mark, and says whether it's a part of another
  chosen record.
- **The extract has all that its pieces need.** If anything is chosen, it has every record that the
  table marks `always`. It has all that its records depend on, and every relationship in the table
  that has a member in the extract at each end (at one, for `ends=any`), and one that isn't hardware
  if it has `whole` or `hardware`. If the table has no `hardware`, that last condition holds none
  back. Each record is there once, and `sources` is in the model's order.
- **It has nothing else.** No record could be dropped without breaking those rules, so nothing comes
  only for a piece that's left out. In particular, being listed as a member is never a reason,
  except for the parts of an assembly that's chosen, and `always` chooses nothing. If nothing is
  chosen, the lift has no records.
- **Hardware alone brings no assembly or bolted joint.** A relationship that has `whole` or
  `hardware` is only in the extract if it has a member there that isn't hardware, or is itself
  chosen or depended on.
- **Every reference resolves,** to the record that it meant in the model. A relationship keeps
  exactly those of its members that are in the extract, in their order. The text that's copied, in
  the header, the headings and the records, holds no reference.
- **The text is exact.** Each record is the model's, byte for byte, but for its number, its
  references and its attributes that hold members. What's written anew holds no measurement,
  identifier or other value.
- **A lift is refused just when it can't be made:** a name fits no record or several, an identifier
  is another record's mark, a search is refused, or the lift needs a record that the model lacks or
  that's left out. An error only blames a search once every number and identifier has been found,
  even those to leave out. It only blames a record that the lift needs once every search has passed
  too.
- **No record is read from beyond a NUL.** A model is just its file's text before the first one.
  That it's refused if it hasn't ended by then is only tested.
- **A table is refused** if it holds a NUL or has no rule.
- **Parsing and extracting always end, and never panic,** whatever the input. They can still run out
  of memory.

## What's only tested
The proofs stop at the parser. They show that the model's indexes agree with what it reads, and that
it misses no reference in a record that it has read. The rest is checked only by tests.
- Tests check where a string, a comment or another token ends, and what kind it is. The claims use
  the same tokenizer as the code to tell a reference from a value.
- They check that the parser finds every record, and where each attribute, record, section and
  header ends. That includes taking an identifier from the first attribute, and telling a list from
  one reference.
- They check how a mark, a name or a value is taken from its attribute, without its quotes or its
  one type. The claims use the same function as the code.
- They check that a good model is accepted, and that one that's malformed, cut short, has a number
  twice or is followed by a second model is refused.
- They check that the table is read rightly, that a record's rule is found by its entity, and that a
  rule that doesn't fit is refused. That includes that a search's four settings refuse no model, and
  change no extract of pieces that are named by number.
- They check the rest of what an error says. That includes its wording, which identifier it calls
  unknown or ambiguous and for which records, which record it says the lift lacks, which record
  needs one that's missing or left out, the line of a NUL, and the ten records that a wrong count
  names.
- They check the C++ wrapper and the small caller. That includes handing over your pieces, your
  searches and the pieces that you leave out, and printing the list or refusing to.
- They check the IFC table, and so that a lift has its units, its joints' bolts and its steel's
  properties, and that a joint and its bolts bring no beam, within the limit under
  [Joints](#joints). Each rule is tried on a record in IFC's layout, but neither those records nor
  the table have been checked against the schema. No test model came from a real exporter.

The tests compare the library with a slow, plain version on random models, which have identifiers,
several sections, comments, nested values, complex records and relationships with up to three ends.
They compare searches, piece lists, hardware and lifts that leave pieces out in the same way. They
also damage such models, zero runs of their bytes, take their properties out, and join them end to
end.

test/hosts.sh lifts from and searches a bolted stadium of 200,000 beams, from C++, and lifts from a
chain of as many whose bolts are parts of the next beam along. It prints how long each call takes,
and nothing about speed is proved. test/readme.sh runs the examples on this page.

To check it all, run `stet prove --thorough`, and then `stet test --thorough --scripts`.
