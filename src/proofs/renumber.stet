// Lemmas that lead from the renumbered records to an extract's text.

part of renumber

// Printing the renumbered records as they stand gives the text that's promised for the model's.
pub proof fn prints_as_promised(model: Model, records: [Record], renumbered: [Record]) {
  require is_self_contained(records) and has_no_repeats(records)
  require every record in records { model.record(record.number) == record }
  require renumbered.size == records.size
  require every i in 0..records.size { is_same_record(records[i], renumbered[i], records) }
  require every record in records { model.is_all_of(record) }
  claim every record in renumbered { is_within(model, record) }
  claim numbers_in(renumbered) == numbers_in(records)
  claim every i, record in renumbered {
    printed_record(model, i + 1, record) == record_text(model, numbers_in(records), record.number)
  } by {
    prove every j in 0..record.parts.size {
      printed(model, record.parts[j]) == part_text(model, numbers_in(records), records[i].parts[j])
    } by {
      part_prints_as_promised(model, records[i].parts[j], record.parts[j], records)
    }

    flat_map_same(
      record.parts,
      part => printed(model, part),
      records[i].parts,
      part => part_text(model, numbers_in(records), part),
    )
    prove reference_to(numbers_in(records), record.number) == printed_reference(i + 1)
  }
}

proof fn part_prints_as_promised(model: Model, before: Part, after: Part, records: [Record]) {
  require has_no_repeats(records) and means_the_same(before, after, records)
  claim printed(model, after) == part_text(model, numbers_in(records), before)

  sources = numbers_in(records)
  prove every i in 0..records.size {
    reference_to(sources, records[i].number) == printed_reference(i + 1)
  }

  if before is :members(was) and after is :members(now) {
    kept = was.filter(number => sources.has(number))
    prove now.map(number => printed_reference(number))
      == kept.map(number => reference_to(sources, number))
  }
}
