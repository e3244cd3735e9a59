// The reasons that a model can be refused.

import ./reader { SyntaxError }

pub data DuplicateRecord { number: Int, line: Int }
pub data Misfit { number: Int, line: Int, reason: Text }
pub data SecondModel { line: Int }
pub data Nul { line: Int }

pub type ModelError =
  | syntax(SyntaxError)
  | duplicate(DuplicateRecord)
  | misfit(Misfit)
  | second_model(SecondModel)
  | nul(Nul)

ModelError is Shown {
  fn text(self) -> Text {
    match self {
      :syntax(error) => "{error}"
      :duplicate(record) => "line {record.line}: there's already a record #{record.number}"
      :misfit(record) =>
        "line {record.line}: the table doesn't fit #{record.number}: {record.reason}"
      :second_model(model) => "line {model.line}: the file holds a second model, which begins here"
      :nul(nul) => "line {nul.line}: there's a NUL, so the model is damaged"
    }
  }
}
