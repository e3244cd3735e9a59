# Reviews

## 2027-01-09, at c3e67d1: no bug found
What I tried, through the small caller and through C++ callers that aren't committed:
- The ticket's seven cases, `--without` in each position, and a tab, a CR or an LF in a mark or an
  identifier, in a piece that's listed and in one that's left out.
- 48,000 lifts from random models, with searches and pieces left out, against a version in Python.
  The models had rings of assemblies, shared parts, missing records, repeated identifiers, and
  strings and comments that look like references. Every extract and list matched byte for byte, and
  both refused the same lifts.
- The stand cut at every byte, alone and with a second model after it, an extract piped back in, and
  a model of over 4 GB.
- Seven million records, with half a million assemblies left out, 5,000 searches in one lift, and
  assemblies a million deep. Time grew in step with size, and the slowest lift, of everything, took
  46 seconds.
- In C++, mixed lists of numbers and identifiers to leave out, some 4,000 memory limits, and eight
  threads on one model, under the address, undefined-behaviour and thread sanitizers.

### For the owner to decide
Each of these follows the notes or a ticket, but could hurt an erector. The model is the stand with
the ticket's #700 to #741, and the table is tables/ifc.txt.

1. **An undelivered beam can't be left out if another joint uses one of its bolts.** This is the
   open question in NOTES.md, but it also stops a lift that never names a bolt. Add these:
   ```
   #800=IFCCOLUMN('col',$,$,$,$,#21,$,'C1',$);
   #803=IFCMECHANICALFASTENER('bolt',$,$,$,$,#21,$,'M20',20.,60.,.BOLT.);
   #804=IFCRELNESTS('n',$,$,$,#711,(#803));
   #805=IFCRELCONNECTSWITHREALIZINGELEMENTS('j2',$,$,$,$,#800,#710,(#803),$);
   ```
   `col beam2 beam3 --without beam3` is refused: "#805 needs #803, which is left out". `col beam2`
   is accepted, but beam3 is in its extract, as the bolt's whole. So no extract has just those two
   pieces. Should the joint come without its bolt?
2. **A mark that's given to `--without` can be taken for something else, with no error.** Any
   record's first string is an identifier, even the name of a grid axis or a layer. Add
   `#810=IFCGRIDAXIS('B5',$,.T.);`. Now `--find 2 --mark B5 --without B5` succeeds and lists both
   pieces, since it leaves out the axis. Without that record it's refused, as in the ticket's case 6.
   `B5` alone lifts the axis. Should only some entities have identifiers?
3. **`--find all` can miss a piece, with no error.** Giving a count would catch each of these.
   - With #720 or #721 deleted, `--find all --property Lift=7` loses asm1. A missing property or set
     gives nothing, though a missing member refuses the search.
   - The same search misses a piece whose `Lift` is an IFCPROPERTYENUMERATEDVALUE.
   - `--find all --mark B5` misses an IFCSLAB with that tag, since the table has no line for it, and
     misses #710 if a line break falls inside its `'B5'`.
4. **A part of two wholes goes with either.** Add `#810=IFCRELNESTS('n',$,$,$,#710,(#702));`. Then
   `asm1 --without beam2` gives asm1 without plate1, with no error, though beam2 was never chosen.
5. **Two joined models can still give an extract,** though rule 8 says never. Take the stand, and
   then a copy in which `6096.` is `6100.`. With a NUL, a Ctrl-Z or a signature between them, `#200`
   gives the old beam, since other text after the end is ignored. So it does if the first is cut
   just after its `END-`. If the first is cut inside `/* Beam B1 */`, the two read as one model.
