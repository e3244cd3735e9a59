# Notes

## Open question
- Should a hole or a feature of a joint's plate bring what it's a part of? It does, since it comes
  through the plate's relationship and so isn't hardware itself. If each plate's hole were nested in
  the next beam along, that would still lead through the stadium, against rule 7. It takes a model
  that cuts a hole from one piece and makes it a part of another, or something as odd.

## Rules that must always hold
1. Every reference in my extract resolves within it, to the record that it meant in the model.
2. My extract has the pieces that I chose and didn't leave out, all that they depend on, and every
   relationship in the table that points at them. One that has `whole` or `hardware` also needs a
   member that isn't hardware.
3. A shared relationship is trimmed to my lift, and never drags in the rest of the stadium.
4. Measurements and permanent piece identifiers keep their original text exactly.
5. If the model is cut short, or a piece is missing or ambiguous, I'm told so. I never get a guess
   or a partial extract, and the viewer doesn't crash.
6. If the model has a project, my lift has its units, or I'm told what's missing. The project never
   drags in the rest of the stadium.
7. A joint never brings a beam just because it's joined to mine. Joints and their bolts never drag
   in the rest of the stadium.
8. I never get an extract from a whole model that has a second model straight after it.
9. A search gives exactly the extract that I'd get by naming every record that fits, or I'm told why
   not. It never picks among identical pieces.
10. The piece list has all that I chose and didn't leave out, and nothing that only came along.
11. `mark`, `property`, `set` and `gives` change no extract, and never get a model refused. `mark`
    only affects a lift that has no search by refusing it under rule 16.
12. An extract or a list never has a piece that I left out, or one of its parts.
13. Leaving out one piece never loses me another that I chose, except its own parts.
14. A lift that needs what I left out is refused, even if that's a joint's bolt.
15. A zeroed file, an empty table or a missing property never silently loses me a piece.
16. A piece's mark is never taken for another record's identifier.

## Other rules
- Relationships come for all that the extract holds, and not just for the chosen pieces. So a beam's
  storey brings its building, whose list of storeys is trimmed to those in the extract.
- Records keep the model's order and their DATA section, whatever order the pieces are given in.
- The header is copied as it is, including the model's file name. So is all of a record but its
  references, even its spacing and comments. Comments between records, or inside a trimmed list, go,
  and so does whatever is before the header or after the end.
- A relationship that's chosen, or that another record depends on, is always included and still
  trimmed. That can leave it with `()` or `$`, even where the schema wants a member.
- Apart from searches, a reference to a missing record only stops the lifts that need it. A missing
  member is trimmed like any other, but an assembly that has lost a part is refused, unless that
  part is left out along with an assembly that it's in.
- With tables/ifc.txt, a piece that stands on a grid brings that grid, with all of its W axes and
  just the U and V axes that the lift uses. If it uses no U axis or no V axis, that list is `()`,
  which a strict viewer may refuse.
- With tables/ifc.txt, a project that needs a missing record stops every lift that has a piece. A
  project that names no units is taken as it is. One that's chosen brings its buildings and storeys.
- A joint's bolts and plates aren't chosen, so one that's an assembly comes without its parts. A
  missing one stops the lift. They're hardware even if the joint itself is chosen.
- A record isn't hardware if anything in the extract depends on it through another attribute, even
  something that only came for that record.
- It's the table's line that gives a relationship `whole` or `hardware`, even if that attribute is
  `$` or `()`. So with tables/ifc.txt, a joint that isn't bolted still comes between two plates that
  are hardware.
- If a lift needs what's left out, the error names that record, and one that depends on it if there
  is one.
- A lift of no pieces is a file with no records. A piece that's given twice counts once.
- A part of two assemblies is left out if either of them is.
- If several of a lift's names are wrong, the error is about one that's left out, if any is.
- Each search is counted by itself, so two searches may find the same piece. A record that's only a
  part of itself is counted. Two that are parts of each other aren't, though `all` takes them.
- If several of a lift's searches are refused, the error is about the first. A search for `all` is
  refused for a missing set or property before any other reason. The error names one such record.
- A search for `7` finds both `7` and `'7'`. An enumeration is written with its dots and a binary
  with its double quotes. A mark of `''` is a mark, which the empty text finds.
- A complex record has no mark, but a relationship can give it properties. A set inside a set gives
  nothing.
- `gives` doesn't stand in for `follow` or `hardware`, so a list of sets needs one of those too.
- The small caller takes each word that begins with `--` for an option, unless it's a condition's
  value, so a piece whose identifier begins that way is named by its number, even after
  `--without`. `--list` and `--without` may stand anywhere after the table, even among a search's
  conditions, and still need a piece or a search.
- If several entries hold a tab, a CR or an LF, `--list` names the first in the list.
- If several records have an identifier as their mark, the error names the one with the lowest
  number. A text that's a mark, but no record's identifier, is just an unknown piece.
- Identifiers are compared byte for byte as they're written, with no escapes decoded. Entity names
  and section keywords ignore case.
- A line of the table or the model may end in LF, CR LF or CR.
- A rule matches one entity's name, and not its subtypes. A complex record, such as `(A(1)B(2))`,
  matches no rule and has no identifier, so all of its references are followed.
- As in the standard, the quote in `\S\'` doesn't end a string. Other stray backslashes, bytes that
  aren't ASCII, and a byte order mark are accepted.
- A second model begins at the word `ISO-10303-21`, in any case, if only blanks, comments and byte
  order marks stand between it and the first one's end. It needn't be whole. Anything else after
  the end is ignored, along with all that follows it, even another model.
- A NUL's error gives the line of the first one. If the model is malformed before that, the error
  may be about that instead.
- A model that ends inside a string or a comment counts as cut short, whatever left that open.
- A model is refused if a line break splits a number, a reference or a name. One in an identifier is
  part of that identifier.
- A model is refused if it has a reference in its header, a record's number of 2^63 or more, or the
  third edition's ANCHOR and REFERENCE sections or `@` values.
