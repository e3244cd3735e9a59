// The reasons that a lift can be refused.

import ./search { Search }

pub data DanglingReference { from: Int, to: Int }

// `first` and `second` are the first two records that have the identifier.
pub data AmbiguousId { id: Text, first: Int, second: Int }

// The text is the identifier of `owner`, and the mark of `marked`, which is another record.
pub data IdOrMark { text: Text, owner: Int, marked: Int }

// `first` are the first ten records that were counted, in the model's order.
pub data Miscount { expected: Int, counted: Int, first: List<Int> }

pub type Refusal =
  | no_condition
  | nothing_found
  | miscount(Miscount)
  | lost_member(DanglingReference)
  | gap(DanglingReference)

pub data RefusedSearch { search: Search, reason: Refusal }

// A record that's left out, though the rest of the lift needs it. `by` depends on it. If that's
// none, it's a relationship that points into the lift, or a record that always comes.
pub data StillNeeded { number: Int, by: Int? }

pub type LiftError =
  | unknown_record(Int)
  | unknown_id(Text)
  | ambiguous_id(AmbiguousId)
  | dangling(DanglingReference)
  | search(RefusedSearch)
  | still_needed(StillNeeded)
  | id_or_mark(IdOrMark)

LiftError is Shown {
  fn text(self) -> Text {
    match self {
      :unknown_record(number) => "the model has no record #{number}"
      :unknown_id(id) => "the model has no piece '{id}'"
      :ambiguous_id(both) => "both #{both.first} and #{both.second} are '{both.id}'"
      :id_or_mark(both) =>
        "'{both.text}' is both the identifier of #{both.owner} and the mark of #{both.marked}"
      :dangling(reference) => "#{reference.from} needs #{reference.to}, which isn't in the model"
      :search(refused) => "{refused.search} {refused.reason}"
      :still_needed(needed) => {
        user = if needed.by is some(number) { "#{number}" } else { "the lift" }
        "{user} needs #{needed.number}, which is left out"
      }
    }
  }
}

Refusal is Shown {
  fn text(self) -> Text {
    match self {
      :no_condition => "has no condition"
      :nothing_found => "finds nothing"
      :miscount(count) => {
        var text = "expected {count.expected} and counted {count.counted}"
        for at, number in count.first { text.add("{if at == 0 { ":" } else { "," }} #{number}") }
        if count.counted > count.first.size { text + " and more" } else { text }
      }
      :lost_member(lost) =>
        "is refused: #{lost.from} gives its property to #{lost.to}, which isn't in the model"
      :gap(gap) => "could miss a piece: #{gap.from} refers to #{gap.to}, which isn't in the model"
    }
  }
}
