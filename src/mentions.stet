// An index from each record to the relationships that point at it.

must only panic explicitly

import ./outline { Outline }
import ./rules { Position, Rule }

// A relationship points at `target` from the attribute at `position`.
pub data Mention { target: Int, relationship: Int, position: Position }

pub type Mentions { by_target: List<Mention> }
  claim @by_target.sorted((a, b) => a.target < b.target)

pub spec fn Mentions.all(self) -> [Mention] { @by_target }

pub fn Mentions.new(take all: List<Mention>) -> Mentions {
  claim every mention: Mention { result.all().has(mention) == (old all).has(mention) }

  all.sort_by_int(mention => mention.target)
  Mentions { by_target: all }
}

pub fn Mentions.of(self, target: Int) -> [Mention] {
  claim every mention in result { mention.target == target and @all().has(mention) }
  claim every mention in @all() { mention.target != target or result.has(mention) }

  rest = @by_target[@by_target.partition_point(mention => mention.target < target)..]
  rest[..rest.find_where(mention => mention.target != target) else rest.size]
}

// Adds a mention for each reference in a relationship's attributes at these positions.
pub fn add_mentions(
  edit all: List<Mention>,
  relationship: Int,
  outline: Outline,
  positions: [Position],
) {
  claim every mention: Mention {
    all.has(mention)
      == ((old all).has(mention) or is_made_by(mention, relationship, outline, positions))
  }

  for position in positions {
    attribute = outline.attributes.get(position - 1) else panic("the rule fits the relationship")
    for reference in outline.references_in(attribute) {
      all.push(Mention { target: reference.number, relationship, position })
    }
  }
}

pub spec fn is_made_by(
  mention: Mention,
  relationship: Int,
  outline: Outline,
  positions: [Position],
) -> Bool {
  mention.relationship == relationship
    and positions.has(mention.position)
    and outline.targets(mention.position).has(mention.target)
}

// Says why a rule doesn't fit a relationship, if it doesn't. A rule that's off by one attribute
// would otherwise lose the relationship, or follow its list to every piece in the stadium.
pub fn misfit(rule: Rule, outline: Outline) -> Text? {
  claim if result is none { outline.can_have_ends(rule.members) }

  if rule.last_position() > outline.attributes.size {
    return "it has no attribute {rule.last_position()}"
  }

  if not rule.is_relationship() { return none }
  for index, attribute in outline.attributes {
    position = index + 1
    if rule.members.has(position) {
      if attribute.shape is :string | :other {
        return "attribute {position} isn't a reference or a list of references"
      }
    } else if rule.whole.has(position) {
      if attribute.shape is not (:reference | :unset) {
        return "attribute {position} isn't a reference"
      }
    } else if attribute.shape is not :reference
        and not rule.follow.has(position)
        and not rule.hardware.has(position) {
      if not outline.references_in(attribute).is_empty() {
        return "attribute {position} lists records, and isn't in members= or follow="
      }
    }
  }

  none
}
