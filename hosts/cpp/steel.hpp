// The library's interface for C++17. It wraps the generated steel.h, frees what that allocates, and
// turns its failures into exceptions.
#pragma once

#include <cstdint>
#include <memory>
#include <new>
#include <stdexcept>
#include <string>
#include <string_view>
#include <type_traits>
#include <variant>
#include <vector>

// Otherwise the C types are hidden, and GCC warns about each class that holds one.
#ifndef STET_HIDES_NOTHING
#define STET_HIDES_NOTHING
#endif
#include "steel.h"

namespace steel {

// The library refused its input. `what()` is a message for a person.
struct Error : std::runtime_error { using std::runtime_error::runtime_error; };
struct TableError : Error { using Error::Error; };
struct ModelError : Error { using Error::Error; };
struct LiftError : Error { using Error::Error; };

// A record's number, or a permanent identifier such as an IFC GlobalId.
struct Piece : std::variant<std::int64_t, std::string> {
  using variant::variant;

  // This matches whatever could be a count and isn't a variant already, such as a size_t. Without
  // it, C++ would read `{number, id}` as a vector of `number` copies of `id`.
  template <class Number, std::enable_if_t<std::is_convertible_v<Number, std::size_t> &&
                                           !std::is_constructible_v<variant, Number>, int> = 0>
  Piece(Number &&number) : variant(static_cast<std::int64_t>(number)) {
    static_assert(std::is_unsigned_v<std::decay_t<Number>>, "a record's number is an integer");
    if (number > INT64_MAX) throw LiftError("the model has no record #" + std::to_string(number));
  }
};

struct Extract {
  std::string text;                   // A whole STEP file.
  std::vector<std::int64_t> sources;  // Its record #n was the model's record sources[n - 1].
};

namespace detail {

// Owns all that the library allocates in the calls that are given it. It's behind a pointer because
// a heap mustn't move.
class Heap {
 public:
  explicit Heap(std::size_t limit = 0) : heap_(new steel_Heap{}) { heap_->limit = limit; }

  template <class Result, class Function, class... Arguments>
  Result call(Function function, Arguments... arguments) {
    Result result;
    steel_TryStatus status = function(heap_.get(), arguments..., &result);
    if (status == steel_OUT_OF_MEMORY) throw std::bad_alloc();
    if (status != steel_RETURNED) throw std::logic_error(steel_stopped());
    return result;
  }

  template <class Function, class Failure>
  std::string describe(Function function, const Failure &failure) {
    auto text = call<steel_Text>(function, &failure);
    return {text.data, text.size};
  }

 private:
  struct Free {
    void operator()(steel_Heap *heap) const {
      steel_free_heap(heap);
      delete heap;
    }
  };
  std::unique_ptr<steel_Heap, Free> heap_;
};

inline steel_Bytes bytes(std::string_view text) {
  return {reinterpret_cast<const std::uint8_t *>(text.data()), text.size()};
}

// The result borrows the piece's identifier. A capacity of 0 tells the library that it's only lent.
inline steel_Piece lend(const Piece &piece) {
  steel_Piece lent{};
  if (auto id = std::get_if<std::string>(&piece)) {
    lent.kind = steel_Piece_id;
    lent.id = {const_cast<std::uint8_t *>(bytes(*id).data), id->size(), 0};
  } else {
    lent.kind = steel_Piece_number;
    lent.number = std::get<std::int64_t>(piece);
  }
  return lent;
}

}  // namespace detail

// A parsed model. It can be moved but not copied, and several threads may extract from it at once.
//
// A call throws std::bad_alloc if it runs out of memory, or would use more than `memory_limit`
// bytes, where that isn't 0. It throws std::logic_error for a bug in the library. Whatever `extract`
// throws, the model can still be used.
class Model {
 public:
  // Keeps its own copy of both texts. Throws TableError or ModelError.
  Model(std::string_view text, std::string_view table, std::size_t memory_limit = 0)
      : heap_(memory_limit) {
    auto rules = heap_.call<steel_TableOrTableError>(steel_try_parse_table, detail::bytes(table));
    if (rules.kind == steel_TableOrTableError_failed) {
      throw TableError(heap_.describe(steel_try_describe_table_error, rules.failed));
    }

    auto model =
        heap_.call<steel_ModelOrModelError>(steel_try_parse_model, detail::bytes(text), &rules.ok);
    if (model.kind == steel_ModelOrModelError_failed) {
      throw ModelError(heap_.describe(steel_try_describe_model_error, model.failed));
    }
    model_ = std::make_unique<steel_Model>(model.ok);
  }

  // Throws LiftError.
  Extract extract(const std::vector<Piece> &pieces, std::size_t memory_limit = 0) const {
    if (!model_) throw std::logic_error("this model was moved from");

    std::vector<steel_Piece> lent;
    for (const Piece &piece : pieces) lent.push_back(detail::lend(piece));

    // A call that stops loses its whole heap, so it mustn't use the model's.
    detail::Heap heap(memory_limit);
    auto result = heap.call<steel_ExtractOrLiftError>(steel_try_extract, model_.get(),
                                                      steel_PieceSlice{lent.data(), lent.size()});
    if (result.kind == steel_ExtractOrLiftError_failed) {
      throw LiftError(heap.describe(steel_try_describe_lift_error, result.failed));
    }

    const auto &[text, sources] = result.ok;
    return {{reinterpret_cast<const char *>(text.data), text.size},
            {sources.data, sources.data + sources.size}};
  }

 private:
  detail::Heap heap_;
  std::unique_ptr<steel_Model> model_;
};

}  // namespace steel
