// Helpers for the tests that need a whole file.

pub const opening = "ISO-10303-21;\nHEADER;\nFILE_SCHEMA(('IFC4'));\nENDSEC;\nDATA;\n"
pub const closing = "ENDSEC;\nEND-ISO-10303-21;\n"

// A table has to name an entity, and no sample has this one.
pub const idle_table = "UNUSED always"

// Returns a file that has one record on each line, from line 6 on.
pub fn file_of(records: [Str]) -> Text {
  opening + records.map(record => "{record}\n").join("") + closing
}
