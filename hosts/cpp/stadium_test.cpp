// Runs models of a real size through the library, and prints how long each call takes. It runs in
// the package's folder, and takes the number of beams.
#include <chrono>
#include <numeric>

#include "check.hpp"
#include "steel.hpp"

namespace {

const std::string opening = "ISO-10303-21;\nHEADER;\nFILE_SCHEMA(('IFC4'));\nENDSEC;\nDATA;\n";
const std::string closing = "ENDSEC;\nEND-ISO-10303-21;\n";

std::string ref(std::int64_t number) { return "#" + std::to_string(number); }

std::string id_of(std::int64_t beam) {
  std::string digits = std::to_string(beam);
  return "1Beam$" + std::string(16 - digits.size(), '0') + digits;
}

// Writes a stadium that has just these beams, numbered from 1 with no gaps. So the stadium for a
// lift's beams is exactly what their extract should be. Each beam is joined to the one before it,
// and every other joint is bolted. Nothing leads to the project. Each beam has a mark and a mass
// of its own, and its own record that says it's in phase 1.
std::string stadium(const std::vector<std::int64_t> &beams) {
  std::string text = opening, all;
  std::int64_t count = 0;
  auto add = [&](const std::string &record) {
    text += ref(++count) + "=" + record + ";\n";
    return ref(count);
  };

  auto units = add("IFCUNITASSIGNMENT((" + add("IFCSIUNIT(*,.LENGTHUNIT.,.MILLI.,.METRE.)") + "))");
  add("IFCPROJECT('0Project00000000000001',$,'Stadium',$,$,$,$,$," + units + ")");
  auto up = add("IFCDIRECTION((0.,0.,1.))");
  auto profile = add("IFCISHAPEPROFILEDEF(.AREA.,'W310x97',$,305.00,308.00,9.910,15.40,$,$,$)");
  auto storey = add("IFCBUILDINGSTOREY('0Storey000000000000001',$,'Roof',$,$,$,$,$,.ELEMENT.,0.)");
  auto steel = add("IFCMATERIAL('S355',$,'Steel')");
  auto strength = add("IFCPROPERTYSINGLEVALUE('YieldStress',$,IFCPRESSUREMEASURE(355.0),$)");
  add("IFCMATERIALPROPERTIES('Steel',$,(" + strength + ")," + steel + ")");
  std::string previous;
  for (std::size_t i = 0; i < beams.size(); i++) {
    auto n = std::to_string(beams[i]), tail = id_of(beams[i]).substr(5) + "',$,";
    auto point = add("IFCCARTESIANPOINT((" + n + ".50,-0.,4.200000000000001E+03))");
    auto axes = add("IFCAXIS2PLACEMENT3D(" + point + "," + up + ",$)");
    auto place = add("IFCLOCALPLACEMENT($," + axes + ")");
    auto solid = add("IFCEXTRUDEDAREASOLID(" + profile + ",$," + up + "," + n + ".250)");
    auto body = add("IFCSHAPEREPRESENTATION($,'Body','SweptSolid',(" + solid + "))");
    auto shape = add("IFCPRODUCTDEFINITIONSHAPE($,$,(" + body + "))");
    auto mark = "'B" + n + "'";
    auto beam = add("IFCBEAM('1Beam" + tail + mark + ",$,$," + place + "," + shape + "," + mark + ",$)");
    auto mass = add("IFCPROPERTYSINGLEVALUE('Mass',$,IFCMASSMEASURE(" + n + ".10),$)");
    auto phase = add("IFCPROPERTYSINGLEVALUE('Phase',$,IFCLABEL('1'),$)");
    auto set = add("IFCPROPERTYSET('2Pset" + tail + "'Erection',$,(" + mass + "," + phase + "))");
    add("IFCRELDEFINESBYPROPERTIES('3Defs" + tail + "$,$,(" + beam + ")," + set + ")");
    if (i > 0 && beams[i - 1] == beams[i] - 1) {
      auto joint = "('3Join" + tail + "$,$,$," + previous + "," + beam;
      if (beams[i] % 2 == 0) {
        add("IFCRELCONNECTSELEMENTS" + joint + ")");
      } else {
        auto bolt = add("IFCMECHANICALFASTENER('1Bolt" + tail + "$,$,$," + place + ",$,$,20.,60.,$)");
        add("IFCRELCONNECTSWITHREALIZINGELEMENTS" + joint + ",(" + bolt + "),$)");
      }
    }
    all += (i > 0 ? "," : "") + beam;
    previous = beam;
  }

  add("IFCRELCONTAINEDINSPATIALSTRUCTURE('3Rel000000000000000001',$,$,$,(" + all + ")," + storey + ")");
  add("IFCRELASSOCIATESMATERIAL('3Rel000000000000000002',$,$,$,(" + all + ")," + steel + ")");
  return text + closing;
}

template <class Action>
auto timed(const std::string &what, Action action) {
  auto start = std::chrono::steady_clock::now();
  auto result = action();
  std::chrono::duration<double> time = std::chrono::steady_clock::now() - start;
  std::printf("%7.3f s  %s\n", time.count(), what.c_str());
  return result;
}

std::string refusal(const steel::Model &model, const steel::Search &search) {
  try {
    model.extract({search});
  } catch (const steel::LiftError &error) {
    return error.what();
  }
  return "";
}

bool has(const std::string &text, const std::string &part) { return text.find(part) != text.npos; }

void searches_of_a_stadium(const steel::Model &model, std::int64_t size) {
  using steel::Mark, steel::Property, steel::Search;
  auto one = timed("find a beam by its mass",
                   [&] { return model.extract({Search{1, {Property{"Mass", "7.10"}}}}); });
  CHECK(one.text == stadium({7}));

  auto all = timed("find all with that mass",
                   [&] { return model.extract({Search{Search::all, {Property{"Mass", "7.10"}}}}); });
  CHECK(all.text == one.text);

  const Property phase{"Phase", "1"};
  std::vector<std::int64_t> lift;
  std::vector<steel::Piece> searches;
  for (std::int64_t i = 0; i < 1000; i++) {
    lift.push_back(i * size / 1000);
    searches.push_back(Search{1, {phase, Mark{"B" + std::to_string(lift.back())}}});
  }
  auto many = timed("find 1000 marks in phase 1", [&] { return model.extract(searches); });
  CHECK(many.text == stadium(lift));

  auto message = timed("count all of phase 1", [&] { return refusal(model, Search{1, {phase}}); });
  CHECK(has(message, "expected 1 and counted " + std::to_string(size) + ": #16, "));
}

// Every third beam is left out, and its joints and their bolts go with it.
void a_stadium_with_beams_left_out(const steel::Model &model, std::int64_t size) {
  std::vector<std::int64_t> lift;
  std::vector<steel::PieceName> without;
  for (std::int64_t beam = 0; beam < size; beam++) {
    if (beam % 3 == 0) without.push_back(id_of(beam)); else lift.push_back(beam);
  }

  auto few = timed("lift 3 beams without one", [&] {
    return model.extract_without({id_of(1), id_of(2), id_of(3)}, {id_of(3)});
  });
  CHECK(few.text == stadium({1, 2}));

  const steel::Search all{size, {steel::Property{"Phase", "1"}}};
  auto most = timed("lift phase 1 without " + std::to_string(without.size()) + " beams",
                    [&] { return model.extract_without({all}, without); });
  CHECK(most.text == stadium(lift) && most.pieces.size() == lift.size());
}

void lifts_from_a_stadium(std::int64_t size) {
  std::vector<std::int64_t> beams(size);
  std::iota(beams.begin(), beams.end(), 0);
  const std::string text = stadium(beams);
  auto model = timed("parse " + std::to_string(text.size() / 1000000) + " MB",
                     [&] { return steel::Model(text, contents("tables/ifc.txt")); });

  for (auto lift : {std::vector<std::int64_t>{0, size / 2, size / 2 + 1, size - 1}, beams}) {
    std::vector<steel::Piece> pieces;
    for (std::int64_t beam : lift) pieces.push_back(id_of(beam));
    auto extract = timed("lift " + std::to_string(lift.size()) + " beams",
                         [&] { return model.extract(pieces); });
    CHECK(extract.text == stadium(lift));
    CHECK(extract.pieces.size() == lift.size() && extract.pieces.back().id == id_of(lift.back()));
  }
  searches_of_a_stadium(model, size);
  a_stadium_with_beams_left_out(model, size);
}

// Each level is only found from the one below it, and comes before it in the file. The last record
// lists every level, and never qualifies. Either would be quadratic in a simpler search.
void a_deep_chain_of_relationships(std::int64_t depth) {
  std::string text = opening, all = "#1";
  for (std::int64_t level = 1; level < 2 * depth; level += 2) {
    text += ref(level) + "=A();\n" + ref(level + 1) + "=IN(" + ref(level + 2) + "," + ref(level) + ");\n";
    all += "," + ref(level);
  }
  text += ref(2 * depth + 1) + "=A();\n";

  steel::Model model(text + "#0=JOINT((" + all + "),$);" + closing, "IN members=1\nJOINT members=1,2");
  auto extract = timed("climb " + std::to_string(depth) + " levels",
                       [&] { return model.extract({2 * depth + 1}); });
  CHECK(extract.text == text + closing);
}

// Each assembly is a part of the next, and they all have one mark. Counting them or leaving them out
// would be quadratic if it started again from each.
void a_deep_chain_of_assemblies(std::int64_t depth) {
  std::string text = opening + "#1=A('B5');\n";
  for (std::int64_t level = 3; level < 2 * depth; level += 2) {
    text += ref(level - 1) + "=IN(" + ref(level) + "," + ref(level - 2) + ");\n";
    text += ref(level) + "=A('B5');\n";
  }

  steel::Model model(text + closing, "A mark=1\nIN members=2 whole=1");
  auto message = timed("count " + std::to_string(depth) + " levels",
                       [&] { return refusal(model, {2, {steel::Mark{"B5"}}}); });
  CHECK(has(message, "expected 2 and counted 1: " + ref(2 * depth - 1)));

  const std::int64_t top = 2 * depth - 1;
  std::vector<steel::PieceName> lower;
  for (std::int64_t level = 3; level < top; level += 2) lower.push_back(level);
  auto extract = timed("leave out " + std::to_string(lower.size()) + " levels",
                       [&] { return model.extract_without({1, top}, lower); });
  CHECK(extract.sources == std::vector<std::int64_t>{top});
}

// Each joint's bolt is a part of the next beam along, whose own joint would then come too.
void a_long_chain_of_bolted_joints(std::int64_t size) {
  std::string text = opening;
  std::vector<steel::Piece> beams;
  for (std::int64_t beam = 1; beam < 4 * size; beam += 4) {
    beams.push_back(beam);
    text += ref(beam) + "=IFCBEAM();\n";
    if (beam + 8 > 4 * size) continue;

    auto bolts = ",(" + ref(beam + 1) + ")";
    text += ref(beam + 1) + "=IFCMECHANICALFASTENER();\n";
    text += ref(beam + 2) + "=IFCRELNESTS($,$,$,$," + ref(beam + 8) + bolts + ");\n";
    text += ref(beam + 3) + "=IFCRELCONNECTSWITHREALIZINGELEMENTS($,$,$,$,$," + ref(beam) + "," +
            ref(beam + 4) + bolts + ",$);\n";
  }

  steel::Model model(text + closing, contents("tables/ifc.txt"));
  auto two = timed("lift 2 of " + std::to_string(size) + " bolted beams",
                   [&] { return model.extract({1, 5}); });
  CHECK(two.sources == (std::vector<std::int64_t>{1, 2, 4, 5}));

  auto all = timed("lift all of them", [&] { return model.extract(beams); });
  CHECK(all.sources.size() == static_cast<std::size_t>(4 * size - 6));
}

}  // namespace

int main(int argc, char **argv) {
  CHECK(argc == 2);
  std::int64_t size = std::stoll(argv[1]);
  lifts_from_a_stadium(size);
  a_deep_chain_of_relationships(size);
  a_deep_chain_of_assemblies(size);
  a_long_chain_of_bolted_joints(size);
}
