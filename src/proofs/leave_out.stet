// Lemmas about what's left out.

part of leave_out

proof fn pieces_name_the_same(model: Model, without: [Name], pieces: [Piece]) {
  require pieces.size == without.size and every i, name in without {
    match name {
      :number(number) => pieces[i] == :number(number)
      :id(id) => pieces[i] is :id(same) and same == id
    }
  }

  claim every i, name in without {
    every number: Int {
      names(model, pieces[i], number) == is_name_of(model, name, number)
    }
  }

  claim every number: Int {
    is_named(model, pieces, number) == is_named_in(model, without, number)
  }
}
