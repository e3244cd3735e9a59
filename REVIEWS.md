# Reviews

## 2027-01-09, at c3e67d1: no bug found
What I tried, through the small caller and through C++ callers that aren't committed:
- The ticket's seven cases, `--without` in each position, and a tab, a CR or an LF in a mark or an
  identifier, in a piece that's listed and in one that's left out.
- 48,000 lifts from random models, with searches and pieces left out, against a version in Python.
  The models had rings of assemblies, shared parts, missing records, repeated identifiers, and
  strings and comments that look like references. Every extract and list matched byte for byte, and
  both refused the same lifts.
- The stand cut at every byte, alone and with a second model after it, an extract piped back in, and
  a model of over 4 GB.
- Seven million records, with half a million assemblies left out, 5,000 searches in one lift, and
  assemblies a million deep. Time grew in step with size, and the slowest lift, of everything, took
  46 seconds.
- In C++, mixed lists of numbers and identifiers to leave out, some 4,000 memory limits, and eight
  threads on one model, under the address, undefined-behaviour and thread sanitizers.

### For the owner to decide
Each of these follows the notes or a ticket, but could hurt an erector. The model is the stand with
the ticket's #700 to #741, and the table is tables/ifc.txt.

1. **An undelivered beam can't be left out if another joint uses one of its bolts.** This is the
   open question in NOTES.md, but it also stops a lift that never names a bolt. Add these:
   ```
   #800=IFCCOLUMN('col',$,$,$,$,#21,$,'C1',$);
   #803=IFCMECHANICALFASTENER('bolt',$,$,$,$,#21,$,'M20',20.,60.,.BOLT.);
   #804=IFCRELNESTS('n',$,$,$,#711,(#803));
   #805=IFCRELCONNECTSWITHREALIZINGELEMENTS('j2',$,$,$,$,#800,#710,(#803),$);
   ```
   `col beam2 beam3 --without beam3` is refused: "#805 needs #803, which is left out". `col beam2`
   is accepted, but beam3 is in its extract, as the bolt's whole. So no extract has just those two
   pieces. Should the joint come without its bolt?
2. **A mark that's given to `--without` can be taken for something else, with no error.** Any
   record's first string is an identifier, even the name of a grid axis or a layer. Add
   `#810=IFCGRIDAXIS('B5',$,.T.);`. Now `--find 2 --mark B5 --without B5` succeeds and lists both
   pieces, since it leaves out the axis. Without that record it's refused, as in the ticket's case 6.
   `B5` alone lifts the axis. Should only some entities have identifiers?
3. **`--find all` can miss a piece, with no error.** Giving a count would catch each of these.
   - With #720 or #721 deleted, `--find all --property Lift=7` loses asm1. A missing property or set
     gives nothing, though a missing member refuses the search.
   - The same search misses a piece whose `Lift` is an IFCPROPERTYENUMERATEDVALUE.
   - `--find all --mark B5` misses an IFCSLAB with that tag, since the table has no line for it, and
     misses #710 if a line break falls inside its `'B5'`.
4. **A part of two wholes goes with either.** Add `#810=IFCRELNESTS('n',$,$,$,#710,(#702));`. Then
   `asm1 --without beam2` gives asm1 without plate1, with no error, though beam2 was never chosen.
5. **Two joined models can still give an extract,** though rule 8 says never. Take the stand, and
   then a copy in which `6096.` is `6100.`. With a NUL, a Ctrl-Z or a signature between them, `#200`
   gives the old beam, since other text after the end is ignored. So it does if the first is cut
   just after its `END-`. If the first is cut inside `/* Beam B1 */`, the two read as one model.

## 2027-01-09, at 074fece: two bugs
I looked where the first review didn't, through the small caller and C++ callers that aren't
committed. Apart from what's listed below, I found nothing wrong in these:
- 54,000 strings built from the standard's escapes, and 410,000 short runs of tokens as a record,
  against a grammar in Python.
- The stand with a line break or a run of zeros at every byte, and the table cut at every byte.
- Joints whose bolts and plates are parts of other pieces.
- A viewer's long life: 150,000 lifts and 30,000 reloads with no growth in memory, 50,000 models at
  once, a model that outlives its thread, a 32 KB stack, a fork, and the system refusing memory.
  Also odd arguments, as C++17 and C++23.
- Awkward shapes, which each took five seconds at most: record numbers far apart, half a million
  sections, joints on one column or sets in one relationship, values 20 million deep, and 10,000
  searches that each cross two common properties.

### Bugs
**1. A model with a block of zeros in it can give a partial extract, with no error.** A broken
download or a power cut can leave such a file.
```sh
cp examples/stand.ifc hole.ifc
dd if=/dev/zero of=hole.ifc bs=1 seek=2028 count=512 conv=notrunc
dist/lift hole.ifc tables/ifc.txt '#300' --list
dist/lift hole.ifc tables/ifc.txt '#200'
```
- *The right answer* is a ModelError. Records have been wiped out, and 512 NULs aren't STEP text.
  README.md says that a malformed model is refused, and rule 5 that I never get a partial extract.
  The notes allow bytes that aren't ASCII, and the ticket a tab or a line break, but nothing allows
  NULs.
- *What it did:* both exit 0. The list has the truss alone, without its chord and its brace, and
  nothing in that truss's extract shows any damage. The extract of #200 also has beam B1, the chord
  and the brace.
- It takes a block that begins in one string and ends in another. In a model of 2,000 trusses, I
  zeroed each of 196 aligned blocks of 4 KB in turn, and lifted every truss, each by its mark with a
  count of 1. Four of those lifts were accepted, and each had lost 141 or 150 parts.

**2. Bolted joints can drag in the rest of the stadium,** if their bolts or plates are parts of
other pieces. Add these to the stand, and lift `a b` with tables/ifc.txt:
```
#801=IFCBEAM('a',$,$,$,$,#21,$,$,$);
#802=IFCBEAM('b',$,$,$,$,#21,$,$,$);
#803=IFCBEAM('c',$,$,$,$,#21,$,$,$);
#804=IFCBEAM('d',$,$,$,$,#21,$,$,$);
#811=IFCMECHANICALFASTENER('bolt-c',$,$,$,$,#21,$,$,20.,60.,.BOLT.);
#812=IFCMECHANICALFASTENER('bolt-d',$,$,$,$,#21,$,$,20.,60.,.BOLT.);
#821=IFCRELNESTS('n1',$,$,$,#803,(#811));
#822=IFCRELNESTS('n2',$,$,$,#804,(#812));
#831=IFCRELCONNECTSWITHREALIZINGELEMENTS('j1',$,$,$,$,#801,#802,(#811),$);
#832=IFCRELCONNECTSWITHREALIZINGELEMENTS('j2',$,$,$,$,#802,#803,(#812),$);
```
- *The right answer* has a, b, their joint and its bolt, and at most c, as that bolt's whole. It
  doesn't go on to d. Rule 7 says that a joint never drags in the rest of the stadium, and SPEC.md
  says so of every shared relationship.
- *What it did:* it exits 0 with all four beams, and the list shows just a and b. `--without d` is
  refused. With the pattern carried on to 100,000 beams, `a b` brings every one.
- It also happens in a Warren truss, where each node's gusset is nested in the chord that leaves
  it, its bolts are nested in the diagonal, and each two members at a node have a joint that lists
  both. A lift of the first triangle's three members has all 2,000 members in its extract.
- Each step follows a rule in NOTES.md, and the first review saw one such step, in its point 1. But
  together they break rule 7, which must always hold, so one of those rules has to give.

### For the owner to decide
These are numbered on from the first review's.

6. **A table that's empty or cut short is trusted, if the cut leaves whole settings.** With
   an empty file for the table, `#300` gives the truss with no parts and no units, and exits 0. With
   tables/ifc.txt cut after its first 29 lines, it still has no parts. Cut just before its first
   `,7`, `#100` brings beam B2 and the truss's chord. README.md says that the table is trusted.
   Should an empty one be refused, or a table have a last line that marks its end?
7. **`extract({300}, {1500320})` compiles, and leaves nothing out.** A programmer who forgets the
   `_without` has given a memory limit. A small record number throws `std::bad_alloc`, but one of
   the size that a large model has gives the whole truss, with no error. Should the limit have a
   type of its own? That would change today's callers.
