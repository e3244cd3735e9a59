// What an outline holds while it's read.

part of outline

spec fn Outline.is_read_up_to(self, text: [u8], position: Size) -> Bool {
  (if @entity is some(name) { name.start <= name.end <= text.size })
    and @attributes.size <= position
    and @references.size <= position
    and has_none(text, @end_of_attributes(@attributes.size), position, :reference)
    and every i, attribute in @attributes {
      has_none(text, @end_of_attributes(i), attribute.span.start, :reference)
        and is_attribute(text, attribute, @references)
    }
}

// Where the first `count` attributes end.
pub spec fn Outline.end_of_attributes(self, count: Int) -> Size {
  if 0 < count <= @attributes.size { @attributes[count - 1].span.end } else { @span.start }
}

pub spec fn is_attribute(text: [u8], attribute: Attribute, all: [Reference]) -> Bool {
  all.slice(attribute.first_reference, attribute.end_reference) is some(references)
    and are_references_in(text, attribute.span, references)
    and has_shape(text, attribute.span, attribute.shape, references.size)
}

spec fn has_shape(text: [u8], span: Span, shape: Shape, reference_count: Int) -> Bool {
  match shape {
    :unset => has_none(text, span.start, span.end, :value) and reference_count == 0
    :reference => has_none(text, span.start, span.end, :value) and reference_count == 1
    :reference_list => has_none(text, span.start, span.end, :value)
    :string => span.end - span.start >= 2
    :other => true
  }
}

// Whether these are all of the references in a span, in their order.
pub spec fn are_references_in(text: [u8], span: Span, references: [Reference]) -> Bool {
  has_none(text, end_of(references, references.size, span.start), span.end, :reference)
    and every i, reference in references {
      has_none(text, end_of(references, i, span.start), reference.span.start, :reference)
        and is_reference(text, reference.span, reference.number)
    }
}

// Where the first `count` references end.
pub spec fn end_of(references: [Reference], count: Int, start: Size) -> Size {
  if 0 < count <= references.size { references[count - 1].span.end } else { start }
}

pub spec fn Outline.is_read_from(self, reader: Reader) -> Bool {
  Outline.of(reader) is some(outline) and outline == self
}
