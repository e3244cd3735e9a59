# Notes

## Rules that must always hold
1. Every reference in my extract resolves within it, to the record that it meant in the model.
2. My extract has the pieces that I chose and didn't leave out, all that they depend on, and every
   relationship in the table that points at them. One that has `whole` or `hardware` also needs a
   member that isn't hardware. If the model has a project, my lift has its units, or I'm told
   what's missing.
3. No shared relationship, project, joint or bolt drags in the rest of the stadium. A relationship
   is trimmed to my lift, and a joint never brings a beam just because it's joined to mine. The
   limit to this is a plate's hole that's a part of another beam, which README.md gives under
   [Joints](README.md#joints).
4. Measurements and permanent piece identifiers keep their original text exactly.
5. Damage never gives me a guess or a partial extract, and never crashes the viewer. I'm told if the
   model is cut short or zeroed, if it's whole and has a second model straight after it, if the
   table is zeroed or empty, if a piece is missing, or if a missing property could lose me one.
6. If a piece's name is ambiguous, I'm told so. A mark is never taken for another record's
   identifier.
7. A search gives exactly the extract that I'd get by naming every record that fits, or I'm told why
   not. It never picks among identical pieces.
8. The piece list has all that I chose and didn't leave out, and nothing that only came along.
9. Leaving out a piece keeps it and its parts out of my extract and my list, and never loses me
   another that I chose. A lift that needs what I left out is refused, even if that's a joint's
   bolt.

## Other rules
### What an extract holds
- Relationships come for all that the extract holds, and not just for the chosen pieces. So a beam's
  storey brings its building, whose list of storeys is trimmed to those in the extract.
- A piece that's given twice counts once, and each record stays in its DATA section.
- The header is copied as it is, including the model's file name. A record keeps even its spacing
  and comments. Comments between records, or inside a trimmed list, go, and so does whatever is
  before the header or after the end.
- A relationship that's chosen, or that another record depends on, is always included and still
  trimmed. That can leave it with `()` or `$`, even where the schema wants a member.
- Apart from searches, a reference to a missing record only stops the lifts that need it, as it does
  for a joint's bolt. A missing member is trimmed like any other, but a chosen assembly that has
  lost a part is refused, unless that part is left out along with an assembly that it's in.
- A part of two assemblies is left out if either of them is.
- With tables/ifc.txt, a piece that stands on a grid brings that grid, with all of its W axes and
  just the U and V axes that the lift uses. If it uses no U axis or no V axis, that list is `()`,
  which a strict viewer may refuse.
- With tables/ifc.txt, a project that needs a missing record stops every lift that has a piece. A
  project that names no units is taken as it is. One that's chosen brings its buildings and storeys.

### Hardware
- A joint's bolts and plates aren't chosen, so one that's an assembly comes without its parts.
  They're hardware even if the joint itself is chosen.
- A record isn't hardware if anything in the extract depends on it through another attribute, even
  something that only came for that record.
- It's the table's line that gives a relationship `whole` or `hardware`, even if that attribute is
  `$` or `()`. So with tables/ifc.txt, a joint that isn't bolted still comes between two plates that
  are hardware.

### Searches
- Each search is counted by itself, so two searches may find the same piece. A record that's only a
  part of itself is counted. Two that are parts of each other aren't, though `all` takes them.
- A search for `7` finds both `7` and `'7'`. An enumeration is written with its dots and a binary
  with its double quotes. A mark of `''` is a mark, which the empty text finds.
- A set inside a set gives nothing.
- `gives` doesn't stand in for `follow` or `hardware`, so a list of sets needs one of those too.

### Which fault an error names
- If several of a lift's names are wrong, the error is about one that's left out, if any is.
- If several records have an identifier as their mark, the error names the one with the lowest
  number. A text that's a mark, but no record's identifier, is just an unknown piece.
- If several of a lift's searches are refused, the error is about the first. A search for `all` is
  refused for a missing set or property before any other reason. The error names one such record.
- If a lift needs what's left out, the error names that record, and one that depends on it if there
  is one.
- If several entries hold a tab, a CR or an LF, `--list` names the first in the list.
- A NUL's error gives the line of the first one. If the model is malformed before that, the error
  may be about that instead.
- A model that ends inside a string or a comment counts as cut short, whatever left that open.

### Reading a model and a table
- Identifiers are compared byte for byte as they're written, with no escapes decoded. Entity names
  and section keywords ignore case.
- A line of the table or the model may end in LF, CR LF or CR. A model is refused if a line break
  splits a number, a reference or a name. One in an identifier is part of that identifier.
- A complex record, such as `(A(1)B(2))`, matches no rule, so all of its references are followed. It
  has no identifier and no mark, but a relationship can give it properties.
- As in the standard, the quote in `\S\'` doesn't end a string. Other stray backslashes, bytes that
  aren't ASCII, and a byte order mark are accepted.
- A second model begins at the word `ISO-10303-21`, in any case, if only blanks, comments and byte
  order marks stand between it and the first one's end. It needn't be whole. Anything else after
  the end is ignored, along with all that follows it, even another model.
- A model is refused if it has a reference in its header, a record's number of 2^63 or more, or the
  third edition's ANCHOR and REFERENCE sections or `@` values.

### The small caller
- It takes each word that begins with `--` for an option, unless it's a condition's value, so a
  piece whose identifier begins that way is named by its number, even after `--without`. `--list`
  and `--without` may stand anywhere after the table, even among a search's conditions.
