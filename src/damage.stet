// Catches the files that read as a model, but have been zeroed in part or joined to another.

must only panic explicitly

import ./model_error { ModelError, Nul, SecondModel }
import ./reader { Reader, SyntaxError, line_at }
import ./survey { byte_order_mark }

// A model has to end before its file's first NUL. Otherwise a block of zeros that began in one
// string and ended in another would hide the records that it wiped out.
pub inline fn before_any_nul(file: [u8]) -> [u8] { file[..file.find_or_end(0)] }

// If the text ran out because a NUL came first, the NUL is what's wrong.
pub fn blame(error: SyntaxError, file: [u8]) -> ModelError {
  end = before_any_nul(file).size
  if error.is_cut_short and end < file.size { return :nul(Nul { line: line_at(file, end) }) }
  :syntax(error)
}

// A second model may be a later revision, so the first one's pieces would be a guess. Files that
// are joined keep their byte order marks, which may then stand among the blanks and comments.
pub fn refuse_second_model(file: [u8], model_end: Size) {
  proved require model_end <= file.size

  var reader = Reader.new(file, model_end)
  while file[reader.token.start..].starts_with(byte_order_mark) {
    decreases file.size - reader.position

    reader = Reader.new(file, reader.token.start + byte_order_mark.size)
  }

  if reader.is_at("ISO-10303-21") {
    fail ModelError.second_model(SecondModel { line: line_at(file, reader.token.start) })
  }
}
