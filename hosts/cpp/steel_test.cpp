// Tests the C++ interface. It runs in the package's folder.
#include "steel.hpp"

#include <limits>
#include <thread>

#include "check.hpp"

namespace {

const std::string table = contents("tables/ifc.txt");
const std::string stand = contents("examples/stand.ifc");
const std::string lift_b1 = contents("examples/lift-b1.ifc");
const std::string b1 = "1Beam$0000000000000001";

template <class Exception, class Action>
std::string thrown(Action action) {
  try {
    action();
  } catch (const Exception &exception) {
    return exception.what();
  }
  return "";
}

void pieces_are_chosen_by_id_or_number() {
  steel::Model model(stand, table);
  steel::Extract extract = model.extract({b1});
  CHECK(extract.text == lift_b1);
  CHECK(extract.sources.size() == 33 && extract.sources[12] == 100);
  CHECK(model.extract({100}).text == lift_b1);
  CHECK(model.extract({}).sources.empty());
}

void a_size_t_names_a_piece() {
  steel::Model model(stand, table);
  std::size_t b2 = 200;
  CHECK(model.extract({b2, b1}).sources == model.extract({200, b1}).sources);
}

// Braces that begin with a number are a list of pieces, whatever type the viewer keeps it in.
template <class Number>
void numbers_are_pieces(const steel::Model &model) {
  const Number b1_number = 100, hole = 110;
  CHECK(model.extract({b1_number}).text == lift_b1);
  CHECK(model.extract({b1_number, hole}).text == lift_b1);
  CHECK(model.extract({b1_number, 200}).text == model.extract({100, 200}).text);
  CHECK(model.extract({200, b1_number}).text == model.extract({100, 200}).text);
  CHECK(model.extract(std::vector<steel::Piece>{b1_number, 200}).text ==
        model.extract({100, 200}).text);
  CHECK(model.extract_without({100, 200, 300}, {b1_number, 300}).text ==
        model.extract({200}).text);

  const Number largest = std::numeric_limits<Number>::max();
  CHECK(thrown<steel::LiftError>([&] { model.extract({largest, b1}); }) ==
        "the model has no record #" + std::to_string(largest));
}

template <class... Numbers>
void numbers_of_each_type_are_pieces() {
  const steel::Model model(stand, table);
  (numbers_are_pieces<Numbers>(model), ...);
}

void searches_stand_among_the_pieces() {
  using steel::Mark, steel::Property, steel::Search;
  const steel::Model model("ISO-10303-21;HEADER;ENDSEC;DATA;#1=B('a','B5');#2=B('b','B5');"
                           "#3=B('c','B6');#4=B('d');#5=P('Lift',7);#6=S(#5);#7=R((#2,#3),#6);"
                           "ENDSEC;END-ISO-10303-21;",
                           "B mark=2\nP property=1,2\nS set=1\nR members=1 gives=2");
  const Property seven{"Lift", "7"};
  CHECK(model.extract({Search{2, {Mark{"B5"}}}}).text == model.extract({1, 2}).text);
  CHECK(model.extract({Search{Search::all, {seven}}}).text == model.extract({2, 3}).text);
  CHECK(model.extract({4, Search{1, {Mark{"B5"}, seven}}, Search{1, {Mark{"B6"}}}, "d"}).text ==
        model.extract({2, 3, 4}).text);

  CHECK(thrown<steel::LiftError>([&] { model.extract({Search{0, {seven}}}); }) ==
        "the search for 0 with property 'Lift=7' expected 0 and counted 2: #2, #3");
  CHECK(thrown<steel::LiftError>([&] { model.extract({1, Search{Search::all, {}}}); }) ==
        "the search for all has no condition");
}

void pieces_are_left_out_by_id_or_number() {
  using steel::LiftError, steel::Property, steel::Search;
  const steel::Model model(stand, table);
  const Search cambered{2, {Property{"Camber", "12.70"}}};
  CHECK(model.extract_without({cambered}, {200}).text == lift_b1);
  CHECK(model.extract_without({100, 200, 300}, {"1Beam$0000000000000002", 300}).text == lift_b1);
  CHECK(model.extract_without({100}, {}).text == lift_b1);
  CHECK(model.extract_without({100}, {b1}).sources.empty());

  CHECK(thrown<LiftError>([&] { model.extract_without({100}, {"B5"}); }) ==
        "the model has no piece 'B5'");
  CHECK(thrown<LiftError>([&] { model.extract_without({100}, {110}); }) ==
        "#530 needs #110, which is left out");
  CHECK(thrown<LiftError>([&] { model.extract_without({100}, {cambered}); }) ==
        "a search can't be left out");
}

void an_extract_lists_its_pieces() {
  const steel::Model model("ISO-10303-21;HEADER;ENDSEC;DATA;#5=A();#6=B('a',$,#5);#7=B($,'');"
                           "#8=R(#6,(#7));ENDSEC;END-ISO-10303-21;",
                           "B mark=2\nR members=2 whole=1");
  const auto list = model.extract({6}).pieces;
  CHECK(list.size() == 2);
  CHECK(list[0].number == 2 && list[0].id == "a" && !list[0].mark && !list[0].is_part);
  CHECK(list[1].number == 3 && !list[1].id && list[1].mark == "" && list[1].is_part);
  CHECK(model.extract({}).pieces.empty());
}

void the_list_keeps_tabs_and_line_breaks() {
  const steel::Model model("ISO-10303-21;HEADER;ENDSEC;DATA;#711=B('beam\r\n3','B\t50');"
                           "ENDSEC;END-ISO-10303-21;",
                           "B mark=2");
  const auto list = model.extract({711}).pieces;
  CHECK(list.size() == 1 && list[0].id == "beam\r\n3" && list[0].mark == "B\t50");
}

void an_extract_is_still_made_of_its_text_and_sources() {
  auto [text, sources] = steel::Model(stand, table).extract({b1});
  steel::Extract kept{text, sources};
  auto &[kept_text, kept_sources] = kept;
  const auto &[same_text, same_sources] = kept;
  CHECK(&kept_text == &kept.text && &kept_sources == &kept.sources);
  CHECK(same_text == lift_b1 && same_sources.size() == 33);
}

void a_model_outlives_its_text_and_can_be_moved() {
  steel::Model first{std::string(stand), std::string(table)};
  steel::Model second(lift_b1, table);
  second = std::move(first);
  CHECK(second.extract({b1}).text == lift_b1);
  CHECK(thrown<std::logic_error>([&] { first.extract({b1}); }) == "this model was moved from");
}

void refusals_say_why() {
  using steel::LiftError, steel::Model, steel::ModelError, steel::TableError;
  CHECK(thrown<TableError>([] { Model(stand, "\nA"); }) ==
        "line 2 of the table: a rule needs members=");
  CHECK(thrown<TableError>([] { Model(stand, {}); }) == "line 1 of the table: it names no entity");
  CHECK(thrown<ModelError>([] { Model({}, table); }) ==
        "line 1: expected ISO-10303-21, but the model ends");
  CHECK(thrown<ModelError>([] { Model(stand, "IFCRELASSOCIATESMATERIAL members=6"); }) ==
        "line 54: the table doesn't fit #520: "
        "attribute 5 lists records, and isn't in members= or follow=");
  CHECK(thrown<ModelError>([] { Model(stand + stand, table); }) ==
        "line 64: the file holds a second model, which begins here");
  CHECK(thrown<ModelError>([] { Model(std::string(stand).replace(2028, 512, 512, '\0'), table); }) ==
        "line 45: there's a NUL, so the model is damaged");

  Model model("ISO-10303-21;HEADER;ENDSEC;DATA;#1=A('a',#9);#2=A('a');ENDSEC;END-ISO-10303-21;",
              table);
  CHECK(thrown<LiftError>([&] { model.extract({-1}); }) == "the model has no record #-1");
  CHECK(thrown<LiftError>([&] { model.extract({"\xFF"}); }) == "the model has no piece '\uFFFD'");
  CHECK(thrown<LiftError>([&] { model.extract({"a"}); }) == "both #1 and #2 are 'a'");
  CHECK(thrown<LiftError>([&] { model.extract({1}); }) == "#1 needs #9, which isn't in the model");
  CHECK(model.extract({2}).sources.size() == 1);
}

void running_out_of_memory_is_survived() {
  CHECK(!thrown<std::bad_alloc>([] { steel::Model(stand, table, 1000); }).empty());

  steel::Model model(stand, table);
  CHECK(!thrown<std::bad_alloc>([&] { model.extract({b1}, 1000); }).empty());
  CHECK(model.extract({b1}).text == lift_b1);
}

void threads_share_a_model() {
  const steel::Model model(stand, table);
  std::vector<std::thread> threads;
  const steel::Search cambered{2, {steel::Property{"Camber", "12.70"}}};
  for (steel::Piece piece : std::vector<steel::Piece>{100, 200, 300, 310, cambered, cambered}) {
    threads.emplace_back([&model, piece, alone = model.extract({piece}).text] {
      for (int round = 0; round < 200; round++) CHECK(model.extract({piece}).text == alone);
    });
  }
  threads.emplace_back([&] {
    for (int round = 0; round < 200; round++) {
      CHECK(model.extract_without({cambered, 300}, {200, 300}).text == lift_b1);
    }
  });
  for (std::thread &thread : threads) thread.join();
}

}  // namespace

int main() {
  pieces_are_chosen_by_id_or_number();
  a_size_t_names_a_piece();
  numbers_of_each_type_are_pieces<signed char, unsigned char, short, unsigned short, int, unsigned,
                                  long, unsigned long, long long, unsigned long long>();
  searches_stand_among_the_pieces();
  pieces_are_left_out_by_id_or_number();
  an_extract_lists_its_pieces();
  the_list_keeps_tabs_and_line_breaks();
  an_extract_is_still_made_of_its_text_and_sources();
  a_model_outlives_its_text_and_can_be_moved();
  refusals_say_why();
  running_out_of_memory_is_survived();
  threads_share_a_model();
}
