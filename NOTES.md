# Notes

## Open questions about the spec
- **Do relationships come only for the chosen pieces, or for all that the extract holds?** For all
  that it holds. Otherwise a beam would get its storey, but not the building and the project above
  it, and the project is what says that its measurements are millimetres. So a trimmed list keeps
  the chosen pieces and any other member that's in the extract for a reason of its own, such as the
  beam's storey in the building's list of storeys.
- **Does choosing an assembly choose its parts?** Yes, where the table says so, since an assembly
  usually has no geometry of its own. Choosing one part never chooses the others.

## Rules that must always hold
1. Every reference in my extract resolves within it, to the record that it meant in the model.
2. My extract has the pieces that I chose, all that they depend on, and every relationship in the
   table that points at them.
3. A shared relationship is trimmed to my lift, and never drags in the rest of the stadium.
4. Measurements and permanent piece identifiers keep their original text exactly.
5. If the model is cut short, or a piece is missing or ambiguous, I'm told so. I never get a guess
   or a partial extract, and the viewer doesn't crash.
