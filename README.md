# Steel model extracts
A library for C++ that cuts the pieces of one crane lift out of a building model in STEP text
(ISO 10303-21, as IFC uses). The extract is a whole STEP file, renumbered from #1. It has the chosen
pieces, all that they depend on, and the relationships that point at those, trimmed to the lift. The
library opens no files and knows no geometry.

## Try it
Build the library, and then the small caller:

```sh
stet release steel.stet --lib c -o dist
(cd dist && cc -O2 -c steel_rt.c steel_try.c && ar rs libsteel.a steel_rt.o steel_try.o)
c++ -std=c++17 -O2 -Idist hosts/cpp/lift.cpp dist/libsteel.a -pthread -o dist/lift

dist/lift examples/stand.ifc tables/ifc.txt '1Beam$0000000000000001'  # Prints examples/lift-b1.ifc.
dist/lift examples/stand.ifc tables/ifc.txt '#200' '#300'             # A beam and a whole truss.
```

## Call it
Include [hosts/cpp/steel.hpp](hosts/cpp/steel.hpp), and link as above.

```cpp
steel::Model model(model_text, table_text);  // Parse once. It keeps its own copy.
steel::Extract lift = model.extract({"1Beam$0000000000000001", 200});
std::cout << lift.text;                      // Its record #n was the model's lift.sources[n - 1].
```

A piece is a record's number, or its permanent identifier, which is the string in its first
attribute (an IFC GlobalId). Several threads may extract from one model at once.

| It throws | When |
|-|-|
| `steel::TableError` | The table can't be read. |
| `steel::ModelError` | The model is malformed or cut short, has a number twice, or doesn't fit the table. |
| `steel::LiftError` | A piece is unknown, two records have its identifier, or the lift needs a record that the model lacks. |
| `std::bad_alloc` | Memory runs out, or passes the limit that you may give as a last argument. |

A model of 1 GB and 14 million records takes 2 to 3 seconds to parse and about 1.5 GB to keep, and
then a lift of a few beams takes about a tenth of a second. A lift of all of it takes about 20 seconds.

## The table
Each line names an entity that's a relationship, and says what its attributes are, counted from 1.
[tables/ifc.txt](tables/ifc.txt) is a table for IFC.

```text
IFCRELAGGREGATES        members=6  whole=5  # A comment.
IFCRELCONNECTSELEMENTS  members=6,7
IFCSTYLEDITEM           members=1  follow=2
```

- `members` are the attributes that point at pieces. The relationship is included once *each* of
  them points at something in the extract. They're trimmed to the extract, and bring nothing in.
- Its other references are followed, as any record's are. A *list* of them has to be named in
  `follow`, or the model is refused, so that a miscounted rule can't follow a list of every beam.
- If the record at `whole` is a chosen piece, the members are chosen too. So a truss brings its
  chords, but one chord doesn't bring the others.

The library trusts the table to know its schema. If a joint had `members=6` alone, its other end
would be followed, from beam to beam.

## What's proved
These hold for every extract that's returned, of the records as the parser reads them:
- It has each piece that was chosen by number, and all that its records depend on, each just once.
- Each reference leads to a record in the extract, and to the one that it led to in the model.
- A relationship keeps exactly those of its members that are in the extract, in their order.
- Each record is there because it was found to be a piece, or another depends on it, or it's a
  relationship that has a member in the extract at each end. Beyond finding the pieces, which is only
  tested, being listed as a member is never a reason.
- Renumbering and trimming leave the text between the references alone.

## What's only tested
- Parsing, which includes telling a reference from text and a member from a dependency, and printing.
  So it's tests that show that measurements and identifiers arrive byte for byte.
- Finding a piece by its identifier, and finding an assembly's parts.
- That *every* relationship that points into the lift is found, that a good lift isn't refused, and
  that each call ends.
- The C++ wrapper and caller, and the IFC table. The test models are written by hand or generated,
  and none came from a real exporter.

The tests compare the library with a plain version on random models, and test/hosts.sh runs a stadium
of 200,000 beams through it from C++. A few internal assumptions, such as that a record parses the
same way twice, are checked at run time, and one that failed would throw `std::logic_error`.
