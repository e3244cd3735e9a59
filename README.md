# Steel model extracts
A library for C++ that cuts the pieces of one crane lift out of a building model in STEP text
(ISO 10303-21, as IFC uses). The extract is a whole STEP file, renumbered from #1. It has the chosen
pieces, all that they depend on, and the relationships that point at those, trimmed to the lift. The
library opens no files and knows no geometry.

## Try it
Build the library, and then the small caller:

```sh
stet release steel.stet --lib c -o dist
(cd dist && cc -O2 -c steel_rt.c steel_try.c && ar rs libsteel.a steel_rt.o steel_try.o)
c++ -std=c++17 -O2 -Idist hosts/cpp/lift.cpp dist/libsteel.a -pthread -o dist/lift

dist/lift examples/stand.ifc tables/ifc.txt '1Beam$0000000000000001'  # Prints examples/lift-b1.ifc.
dist/lift examples/stand.ifc tables/ifc.txt '#200' '#300'             # A beam and a whole truss.
dist/lift examples/stand.ifc tables/ifc.txt --find 2 --property Camber=12.70 --list
dist/lift examples/stand.ifc tables/ifc.txt '#300' --without '#320'   # The truss, less its brace.
```

Among the pieces, `--find 2` or `--find all` begins a search, and its conditions follow it:
`--mark B5`, or `--property Lift=7`, which is split at the first `=`. `--without PIECE` leaves out
one piece, by its number or identifier, and may be repeated. A malformed option, a count below 1, or
a command with no piece or search to choose gives the usage and exit 2.

`--list` prints the piece list in place of the extract, with tabs between the number, the
identifier, the mark, and `piece` or `part`. If an identifier or a mark in the list holds a tab, a
CR or an LF, it prints nothing and exits 1, with an error that gives that record's number in the
model.

## Call it
Include [hosts/cpp/steel.hpp](hosts/cpp/steel.hpp), and link as above.

```cpp
steel::Model model(model_text, table_text);  // Parse once. It keeps its own copy.
steel::Extract lift = model.extract({"1Beam$0000000000000001", 200});
std::cout << lift.text;                      // Its record #n was the model's lift.sources[n - 1].
```

A piece is a record's number, in any integer type, or its permanent identifier, which is the string
in its first attribute (an IFC GlobalId). An identifier that's also another record's mark is
ambiguous, so it's refused, whether you choose it or leave it out. Several threads may extract from
one model at once.

```cpp
using steel::Mark, steel::Property, steel::Search;
model.extract({Search{2, {Mark{"B5"}}}, 200});                 // Two of B5, and #200.
model.extract({Search{Search::all, {Property{"Lift", "7"}}}});  // All of lift 7.
```

A search can stand wherever a piece does. It finds every record that itself meets all of its
conditions, with nothing inherited from an assembly or a type, and those are chosen as if you had
named them. It says how many pieces you expect, or `all`. A record that's a part, at any depth, of
another that the same search finds isn't counted.

A search for `all` that has a property condition is refused if any relationship gives a set that the
model lacks, or any set that's given lists a property that the model lacks. That might be the very
one that you want. A search that has a count still works.

Marks, names and values are compared byte for byte as they're written: a string's text between its
quotes, or else the number, enumeration or binary itself. So `12.7` doesn't find `12.70`. One type
around it, such as `IFCLABEL(…)`, is ignored. Anything else, such as `$` or a list, matches nothing.

`lift.pieces` lists all that's chosen, parts included, once each, in the extract's order. An entry
has the record's `number` in the extract, its `id` and `mark` if it has them, and `is_part`, which
says whether it's a part of another chosen record.

```cpp
model.extract_without({300}, {"2Brace0000000000000001"});  // The truss, without its brace.
```

`extract_without` also takes pieces to leave out, each by its number or identifier. They're in
neither the extract nor the list, however they were chosen, and nor are their parts, at any depth,
or anything that came only for them. The rest of their assemblies stay. A search is counted before
anything is left out. If nothing chosen remains, it's a lift of no pieces. If the rest of the lift
needs a record that's left out, as a joint between two of its beams needs its bolts, it's refused.

| It throws | When |
|-|-|
| `steel::TableError` | The table can't be read, holds a NUL or names no entity. |
| `steel::ModelError` | The model is malformed or cut short, has a NUL anywhere before its end, has a number twice, doesn't fit the table, or has a second model straight after it. |
| `steel::LiftError` | A piece is unknown, two records have its identifier, another has that as its mark, or the lift needs a record that the model lacks or that's left out. Or a search is given to be left out, has no condition, finds nothing, counts other than you expected, or asks for a property that's given to a record that the model lacks. Or it's for `all`, has a property condition, and the model lacks a set that's given or a property of one. |
| `std::bad_alloc` | Memory runs out, or passes the limit that you may give as a last argument. |

Damage that leaves a well-formed model or table can't be seen. If a model has lost a whole
relationship or had a digit changed, or a table has lost its last lines, you can get a wrong extract
with no error. Giving a search a count guards against some of that.

A model of 1 GB and 15 million records takes 3 to 4 seconds to parse and about 2 GB to keep, and
then a lift of a few beams takes a tenth to a quarter of a second. So does a search for them, and
one whose condition fits a million pieces takes under a second. Lifting it all takes about 30
seconds. Leaving pieces out by identifier adds about a tenth of a second to a small lift.

## The table
Each line names an entity, which has no other line. For a relationship it says what its attributes
are, counted from 1. [tables/ifc.txt](tables/ifc.txt) is a table for IFC.

```text
IFCRELAGGREGATES        members=6  whole=5  # A comment.
IFCRELCONNECTSELEMENTS  members=6,7
IFCSTYLEDITEM           members=1  follow=2
IFCPROJECT              always

IFCBEAM                    mark=8
IFCPROPERTYSINGLEVALUE     property=1,3
IFCPROPERTYSET             set=5
IFCRELDEFINESBYPROPERTIES  members=5  follow=6  gives=6
```

- `members` are the attributes that point at pieces. The relationship is included once *each* of
  them points at something in the extract, or with `ends=any` once one of them does. They're
  trimmed to the extract, and bring nothing in.
- Its other references are followed, as any record's are. A *list* of them has to be named in
  `follow`, or the model is refused, so that a miscounted rule can't follow a list of every beam.
- `hardware` is written, checked and followed as `follow` is. A record is *hardware* if it's in the
  extract only because such attributes refer to it, and not if it's chosen or comes for any other
  reason. A relationship that has `whole` or `hardware` also needs a member in the extract that
  isn't hardware, unless that relationship is chosen or depended on.
- If the record at `whole` is a chosen piece, the members are chosen too. So a truss brings its
  chords, but one chord doesn't bring the others.
- `always` takes no other setting. Every lift of at least one piece has every record of that entity,
  as if a piece depended on it. That doesn't choose it, so a project brings its units but not its
  buildings. If the model has no such record, the lift is made without.
- `mark`, `property` and `set` say where a search looks. Each stands alone, and makes no
  relationship. `property` is the name's attribute and then the value's, and `set` is the one that
  refers to a set's properties.
- `gives` goes once on a relationship, and isn't one of its members or its whole. It refers to one
  or more sets, whose properties all of the members have. A missing set or property gives nothing
  to a search that has a count. A record that lacks the attribute for one of these four settings
  just has nothing there. They never get a model refused, and change no extract of pieces that are
  named by number or by identifier, except that `mark` can make an identifier ambiguous.

The library trusts the table to know its schema. If a joint had `members=6` alone, its other end
would be followed, from beam to beam. A rule matches one entity's name, and not its subtypes, and a
misspelled entity matches nothing. So a relationship or a project that the table leaves out or
misspells can be left out of the extract, with no error.

A material's or a profile's own properties, such as the steel's strength and a section's mass per
metre, come once that material or profile is in the extract. That holds for the entities that
tables/ifc.txt names, and any other subtype needs a line of its own.

### Joints
With tables/ifc.txt, a bolted joint (IFCRELCONNECTSWITHREALIZINGELEMENTS) comes once both of the
pieces that it joins are in the extract. It brings all of its bolts and plates, which are whatever
its attribute 8 lists, as hardware. Those bring their shapes, materials, properties and storeys, but
not what they're parts of, and two of them bring no bolted joint between them. With only one of the
joined pieces a joint stays out, even if a bolt is in the lift.

That has a limit. A plate's hole isn't hardware, since a relationship brings it and no joint lists
it. So a model that makes that hole a part of another beam brings that beam, and can lead on from
there through the stadium. That beam isn't in the piece list, and the lift is refused if you leave
it out. The same goes for anything else that a relationship brings for a bolt or a plate.

## What's proved
The claims are on the exports in [steel.stet](steel.stet), so they run from the pieces that you name
to the text and `sources` that you get. [src/meaning.stet](src/meaning.stet) defines a lift, and
[src/layout.stet](src/layout.stet) its text. They hold of the records and the table as the parser
reads them:
- **The right pieces.** The extract has each piece that you named, unless it's left out. One that's
  named by identifier is the only record that has it, and no other has it as its mark. That goes for
  a piece to leave out too. An assembly brings its parts, and theirs.
- **A search is the same as naming.** It chooses every record that meets all of its conditions, and
  no other. Unless it's refused, the text and `sources` are those that you'd get by naming them. All
  that's said here of the pieces that you name holds for those that a search finds. It only sees the
  marks and properties that the table points to, so `all` can miss a piece with no error.
- **A search is refused just when** it has no condition, finds nothing, counts other than you
  expected, or asks for a property that's given to a missing record, or when it's for `all` with a
  property and a set that's given, or a property of one, is missing. An error that blames a search
  gives that search and a true reason, with the right two counts or two records.
- **What's left out never comes.** Neither the extract nor the list has a piece that you left out,
  or any of its parts, at any depth. That's checked on every call: if the rest of the lift needs one
  of them, such as a joint's bolt, the lift is refused.
- **Your other pieces stay.** The extract and the list have all of the other pieces and parts that
  you chose. Below, "chosen" means just those. Searches are counted and refused as if nothing were
  left out.
- **Order and repeats don't matter** among the pieces that you leave out. And if the model has those
  pieces, but neither they nor their parts would have come, leaving them out changes nothing.
- **The piece list** has each chosen record once and no other, in the extract's order. Each entry
  has the right number, identifier and mark, and says whether it's a part of another chosen record.
- **All that they need.** If anything is chosen, it has every record that the table marks `always`.
  It has all that its records depend on, and every relationship in the table that has a member in
  the extract at each end (at one, for `ends=any`), and one that isn't hardware if it has `whole` or
  `hardware`. If the table has no `hardware`, that last condition holds none back. Each record is
  there once, and `sources` is in the model's order.
- **Nothing else.** No record could be dropped without breaking those rules, so nothing comes only
  for a piece that's left out. In particular, being listed as a member is never a reason, except for
  the parts of an assembly that's chosen, and `always` chooses nothing. If nothing is chosen, the
  lift has no records.
- **Hardware brings no assembly or joint.** A relationship that has `whole` or `hardware` is only in
  the extract if it has a member there that isn't hardware, or is itself chosen or depended on.
- **Every reference resolves,** to the record that it meant in the model. A relationship keeps
  exactly those of its members that are in the extract, in their order. The text that's copied, in
  the header, the headings and the records, holds no reference.
- **Exact text.** Each record is the model's, byte for byte, but for its number, its references and
  its attributes that hold members. What's written anew holds no measurement, identifier or other
  value.
- **A lift is refused just when it can't be made:** a name fits no record or several, an identifier
  is another record's mark, a search is refused, or the lift needs a record that the model lacks or
  that's left out. An error only blames a search once every number and identifier has been found,
  even those to leave out. It only blames a record that the lift needs once every search has passed
  too.
- **No record is read from beyond a NUL.** A model is just its file's text before the first one.
  That it's refused if it hasn't ended by then is only tested.
- **A table is refused** if it holds a NUL or has no rule.
- **Parsing and extracting always end, and never panic,** whatever the input. They can still run out
  of memory.

## What's only tested
The proofs stop at the parser. They show that the model's indexes agree with what it reads, and that
it misses no reference in a record that it has read. These are only tested:
- Where a string, a comment or another token ends, and what kind it is. The claims use the same
  tokenizer as the code to tell a reference from a value.
- That the parser finds every record, and where each attribute, record, section and header ends.
  That includes taking an identifier from the first attribute, and telling a list from one
  reference.
- Taking a mark, a name or a value from its attribute, without its quotes or its one type. The
  claims use the same function as the code.
- That a good model is accepted, and that one that's malformed, cut short, has a number twice or is
  followed by a second model is refused.
- Reading the table, finding a record's rule by its entity, and refusing a rule that doesn't fit.
  That includes that a search's four settings refuse no model, and change no extract of pieces that
  are named by number.
- The rest of what an error says. That includes its wording, which identifier it calls unknown or
  ambiguous and for which records, which record it says the lift lacks, which record needs one
  that's missing or left out, the line of a NUL, and the ten records that a wrong count names.
- How long a call takes.
- The C++ wrapper and caller, which includes handing over the pieces and searches that you give and
  the pieces that you leave out, and printing the list or refusing to.
- The IFC table, and so that a lift has its units, its joints' bolts and its steel's properties, and
  that a joint and its bolts bring no beam. Each rule is tried on a record in IFC's layout, but
  neither those nor the table have been checked against the schema. No test model came from a real
  exporter.

The tests compare the library with a plain version on random models, which have identifiers, several
sections, comments, nested values, complex records and relationships with up to three ends. They
compare searches, piece lists, hardware and lifts that leave pieces out in the same way. They also
damage such models, zero runs of their bytes, take their properties out, and join them end to end.
test/hosts.sh lifts from and searches a bolted stadium of 200,000 beams, from C++, and lifts from a
chain of as many whose bolts are parts of the next beam along.
