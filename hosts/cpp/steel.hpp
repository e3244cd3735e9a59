// The library's interface for C++17. It wraps the generated steel.h, frees what that allocates, and
// turns its failures into exceptions.
#pragma once

#include <cstdint>
#include <deque>
#include <memory>
#include <new>
#include <optional>
#include <stdexcept>
#include <string>
#include <string_view>
#include <type_traits>
#include <utility>
#include <variant>
#include <vector>

// Otherwise the C types are hidden, and GCC warns about each class that holds one.
#ifndef STET_HIDES_NOTHING
#define STET_HIDES_NOTHING
#endif
#include "steel.h"

namespace steel {

// The library refused its input. `what()` is a message for a person.
struct Error : std::runtime_error { using std::runtime_error::runtime_error; };
struct TableError : Error { using Error::Error; };
struct ModelError : Error { using Error::Error; };
struct LiftError : Error { using Error::Error; };

// These are compared byte for byte with the model's text, without its quotes or its type.
struct Mark { std::string text; };
struct Property { std::string name, value; };
using Condition = std::variant<Mark, Property>;

// Finds every record that meets all of the conditions, as in `Search{2, {Mark{"B5"}}}`.
struct Search {
  static constexpr std::nullopt_t all = std::nullopt;

  std::optional<std::int64_t> expected;  // How many of them aren't a part of another, or `all`.
  std::vector<Condition> conditions;
};

// A record's number, a permanent identifier such as an IFC GlobalId, or a search.
struct Piece : std::variant<std::int64_t, std::string, Search> {
  using variant::variant;

  // This matches whatever could be a count and isn't a variant already, such as a size_t. Without
  // it, C++ would read `{number, id}` as a vector of `number` copies of `id`.
  template <class Number, std::enable_if_t<std::is_convertible_v<Number, std::size_t> &&
                                           !std::is_constructible_v<variant, Number>, int> = 0>
  Piece(Number &&number) : variant(static_cast<std::int64_t>(number)) {
    static_assert(std::is_unsigned_v<std::decay_t<Number>>, "a record's number is an integer");
    if (number > INT64_MAX) throw LiftError("the model has no record #" + std::to_string(number));
  }
};

// A piece to leave out, by its record's number or its permanent identifier.
class PieceName {
 public:
  template <class From, std::enable_if_t<std::is_convertible_v<From, Piece>, int> = 0>
  PieceName(From &&from) : piece_(std::forward<From>(from)) {
    if (std::holds_alternative<Search>(piece_)) throw LiftError("a search can't be left out");
  }

  const Piece &piece() const { return piece_; }

 private:
  Piece piece_;
};

// A record that was chosen.
struct Entry {
  std::int64_t number;  // In the extract.
  std::optional<std::string> id, mark;
  bool is_part;  // Of another record that was chosen.
};

struct Extract {
  std::string text;                   // A whole STEP file.
  std::vector<std::int64_t> sources;  // Its record #n was the model's record sources[n - 1].
  std::vector<Entry> pieces = {};     // All that was chosen, parts included, in the extract's order.

  // Callers write `auto [text, sources] = model.extract(...)`, so that binds just those two.
  template <std::size_t n> auto &get() & { return member<n>(*this); }
  template <std::size_t n> auto &get() const & { return member<n>(*this); }
  template <std::size_t n> auto &&get() && { return std::move(member<n>(*this)); }

 private:
  template <std::size_t n, class Self>
  static auto &member(Self &self) {
    if constexpr (n == 0) return self.text; else return self.sources;
  }
};

namespace detail {

// Owns all that the library allocates in the calls that are given it. It's behind a pointer because
// a heap mustn't move.
class Heap {
 public:
  explicit Heap(std::size_t limit = 0) : heap_(new steel_Heap{}) { heap_->limit = limit; }

  template <class Result, class Function, class... Arguments>
  Result call(Function function, Arguments... arguments) {
    Result result;
    steel_TryStatus status = function(heap_.get(), arguments..., &result);
    if (status == steel_OUT_OF_MEMORY) throw std::bad_alloc();
    if (status != steel_RETURNED) throw std::logic_error(steel_stopped());
    return result;
  }

  template <class Function, class Failure>
  std::string describe(Function function, const Failure &failure) {
    auto text = call<steel_Text>(function, &failure);
    return {text.data, text.size};
  }

 private:
  struct Free {
    void operator()(steel_Heap *heap) const {
      steel_free_heap(heap);
      delete heap;
    }
  };
  std::unique_ptr<steel_Heap, Free> heap_;
};

inline steel_Bytes bytes(std::string_view text) {
  return {reinterpret_cast<const std::uint8_t *>(text.data()), text.size()};
}

// A capacity of 0 tells the library that a list is only lent.
inline steel_U8List lend_text(const std::string &text) {
  return {const_cast<std::uint8_t *>(bytes(text).data), text.size(), 0};
}

inline steel_Condition lend_condition(const Condition &condition) {
  steel_Condition lent{};
  if (auto mark = std::get_if<Mark>(&condition)) {
    lent.kind = steel_Condition_mark;
    lent.mark = lend_text(mark->text);
  } else {
    const auto &[name, value] = std::get<Property>(condition);
    lent.kind = steel_Condition_property;
    lent.property = {lend_text(name), lend_text(value)};
  }
  return lent;
}

// Lends a number or an identifier as a steel_Name or a steel_Piece, which both have those cases.
template <class Lent, int number_kind, int id_kind>
Lent lend_number_or_id(const Piece &piece) {
  Lent lent{};
  if (auto id = std::get_if<std::string>(&piece)) {
    lent.kind = id_kind;
    lent.id = lend_text(*id);
  } else {
    lent.kind = number_kind;
    lent.number = std::get<std::int64_t>(piece);
  }
  return lent;
}

inline steel_Name lend_name(const PieceName &name) {
  return lend_number_or_id<steel_Name, steel_Name_number, steel_Name_id>(name.piece());
}

// The result borrows the piece's texts, and a list of conditions that this adds to `lists`.
inline steel_Piece lend(const Piece &piece, std::deque<std::vector<steel_Condition>> &lists) {
  auto search = std::get_if<Search>(&piece);
  if (!search) return lend_number_or_id<steel_Piece, steel_Piece_number, steel_Piece_id>(piece);

  auto &list = lists.emplace_back();
  for (const Condition &condition : search->conditions) list.push_back(lend_condition(condition));
  steel_Piece lent{};
  lent.kind = steel_Piece_search;
  lent.search.expected = {search->expected.has_value(), search->expected.value_or(0)};
  lent.search.conditions = {list.data(), list.size(), 0};
  return lent;
}

inline std::optional<std::string> copy_text(const steel_U8ListOrNone &text) {
  if (!text.is_some) return std::nullopt;
  return std::string(reinterpret_cast<const char *>(text.value.data), text.value.size);
}

}  // namespace detail

// A parsed model. It can be moved but not copied, and several threads may extract from it at once.
//
// A call throws std::bad_alloc if it runs out of memory, or would use more than `memory_limit`
// bytes, where that isn't 0. It throws std::logic_error for a bug in the library. Whatever `extract`
// throws, the model can still be used.
class Model {
 public:
  // Keeps its own copy of both texts. Throws TableError or ModelError.
  Model(std::string_view text, std::string_view table, std::size_t memory_limit = 0)
      : heap_(memory_limit) {
    auto rules = heap_.call<steel_TableOrTableError>(steel_try_parse_table, detail::bytes(table));
    if (rules.kind == steel_TableOrTableError_failed) {
      throw TableError(heap_.describe(steel_try_describe_table_error, rules.failed));
    }

    auto model =
        heap_.call<steel_ModelOrModelError>(steel_try_parse_model, detail::bytes(text), &rules.ok);
    if (model.kind == steel_ModelOrModelError_failed) {
      throw ModelError(heap_.describe(steel_try_describe_model_error, model.failed));
    }
    model_ = std::make_unique<steel_Model>(model.ok);
  }

  // Throws LiftError.
  Extract extract(const std::vector<Piece> &pieces, std::size_t memory_limit = 0) const {
    return extract_without(pieces, {}, memory_limit);
  }

  // The same, but leaves out the pieces in `without`, their parts and all that came only for them.
  // This is no overload, since `extract({100}, {200})` would take 200 for the memory limit.
  Extract extract_without(const std::vector<Piece> &pieces,
                          const std::vector<PieceName> &without,
                          std::size_t memory_limit = 0) const {
    if (!model_) throw std::logic_error("this model was moved from");

    std::vector<steel_Piece> lent;
    std::deque<std::vector<steel_Condition>> conditions;
    for (const Piece &piece : pieces) lent.push_back(detail::lend(piece, conditions));
    std::vector<steel_Name> names;
    for (const PieceName &name : without) names.push_back(detail::lend_name(name));

    // A call that stops loses its whole heap, so it mustn't use the model's.
    detail::Heap heap(memory_limit);
    auto result = heap.call<steel_ExtractOrLiftError>(steel_try_extract_without, model_.get(),
                                                      steel_PieceSlice{lent.data(), lent.size()},
                                                      steel_NameSlice{names.data(), names.size()});
    if (result.kind == steel_ExtractOrLiftError_failed) {
      throw LiftError(heap.describe(steel_try_describe_lift_error, result.failed));
    }

    const auto &[text, sources, entries] = result.ok;
    Extract extract{{reinterpret_cast<const char *>(text.data), text.size},
                    {sources.data, sources.data + sources.size}};
    for (std::size_t i = 0; i < entries.size; i++) {
      const steel_Entry &entry = entries.data[i];
      extract.pieces.push_back(
          {entry.number, detail::copy_text(entry.id), detail::copy_text(entry.mark), entry.is_part});
    }
    return extract;
  }

 private:
  detail::Heap heap_;
  std::unique_ptr<steel_Model> model_;
};

}  // namespace steel

template <>
struct std::tuple_size<steel::Extract> : std::integral_constant<std::size_t, 2> {};

template <std::size_t n>
struct std::tuple_element<n, steel::Extract>
    : std::conditional<n == 0, std::string, std::vector<std::int64_t>> {};
