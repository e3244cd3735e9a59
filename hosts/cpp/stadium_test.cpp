// Runs models of a real size through the library, and prints how long each call takes. It runs in
// the package's folder, and takes the number of beams.
#include <chrono>
#include <numeric>

#include "check.hpp"
#include "steel.hpp"

namespace {

const std::string opening = "ISO-10303-21;\nHEADER;\nFILE_SCHEMA(('IFC4'));\nENDSEC;\nDATA;\n";
const std::string closing = "ENDSEC;\nEND-ISO-10303-21;\n";

std::string ref(std::int64_t number) { return "#" + std::to_string(number); }

std::string id_of(std::int64_t beam) {
  std::string digits = std::to_string(beam);
  return "1Beam$" + std::string(16 - digits.size(), '0') + digits;
}

// Writes a stadium that has just these beams, numbered from 1 with no gaps. So the stadium for a
// lift's beams is exactly what their extract should be. Each beam is joined to the one before it,
// and every other joint is bolted. Nothing leads to the project.
std::string stadium(const std::vector<std::int64_t> &beams) {
  std::string text = opening, all;
  std::int64_t count = 0;
  auto add = [&](const std::string &record) {
    text += ref(++count) + "=" + record + ";\n";
    return ref(count);
  };

  auto units = add("IFCUNITASSIGNMENT((" + add("IFCSIUNIT(*,.LENGTHUNIT.,.MILLI.,.METRE.)") + "))");
  add("IFCPROJECT('0Project00000000000001',$,'Stadium',$,$,$,$,$," + units + ")");
  auto up = add("IFCDIRECTION((0.,0.,1.))");
  auto profile = add("IFCISHAPEPROFILEDEF(.AREA.,'W310x97',$,305.00,308.00,9.910,15.40,$,$,$)");
  auto storey = add("IFCBUILDINGSTOREY('0Storey000000000000001',$,'Roof',$,$,$,$,$,.ELEMENT.,0.)");
  auto steel = add("IFCMATERIAL('S355',$,'Steel')");
  auto strength = add("IFCPROPERTYSINGLEVALUE('YieldStress',$,IFCPRESSUREMEASURE(355.0),$)");
  add("IFCMATERIALPROPERTIES('Steel',$,(" + strength + ")," + steel + ")");
  std::string previous;
  for (std::size_t i = 0; i < beams.size(); i++) {
    auto n = std::to_string(beams[i]), tail = id_of(beams[i]).substr(5) + "',$,";
    auto point = add("IFCCARTESIANPOINT((" + n + ".50,-0.,4.200000000000001E+03))");
    auto axes = add("IFCAXIS2PLACEMENT3D(" + point + "," + up + ",$)");
    auto place = add("IFCLOCALPLACEMENT($," + axes + ")");
    auto solid = add("IFCEXTRUDEDAREASOLID(" + profile + ",$," + up + "," + n + ".250)");
    auto body = add("IFCSHAPEREPRESENTATION($,'Body','SweptSolid',(" + solid + "))");
    auto shape = add("IFCPRODUCTDEFINITIONSHAPE($,$,(" + body + "))");
    auto beam = add("IFCBEAM('1Beam" + tail + "'B" + n + "',$,$," + place + "," + shape + ",$,$)");
    auto mass = add("IFCPROPERTYSINGLEVALUE('Mass',$,IFCMASSMEASURE(" + n + ".10),$)");
    auto set = add("IFCPROPERTYSET('2Pset" + tail + "'Erection',$,(" + mass + "))");
    add("IFCRELDEFINESBYPROPERTIES('3Defs" + tail + "$,$,(" + beam + ")," + set + ")");
    if (i > 0 && beams[i - 1] == beams[i] - 1) {
      auto joint = "('3Join" + tail + "$,$,$," + previous + "," + beam;
      if (beams[i] % 2 == 0) {
        add("IFCRELCONNECTSELEMENTS" + joint + ")");
      } else {
        auto bolt = add("IFCMECHANICALFASTENER('1Bolt" + tail + "$,$,$," + place + ",$,$,20.,60.,$)");
        add("IFCRELCONNECTSWITHREALIZINGELEMENTS" + joint + ",(" + bolt + "),$)");
      }
    }
    all += (i > 0 ? "," : "") + beam;
    previous = beam;
  }

  add("IFCRELCONTAINEDINSPATIALSTRUCTURE('3Rel000000000000000001',$,$,$,(" + all + ")," + storey + ")");
  add("IFCRELASSOCIATESMATERIAL('3Rel000000000000000002',$,$,$,(" + all + ")," + steel + ")");
  return text + closing;
}

template <class Action>
auto timed(const std::string &what, Action action) {
  auto start = std::chrono::steady_clock::now();
  auto result = action();
  std::chrono::duration<double> time = std::chrono::steady_clock::now() - start;
  std::printf("%7.3f s  %s\n", time.count(), what.c_str());
  return result;
}

void lifts_from_a_stadium(std::int64_t size) {
  std::vector<std::int64_t> beams(size);
  std::iota(beams.begin(), beams.end(), 0);
  const std::string text = stadium(beams);
  auto model = timed("parse " + std::to_string(text.size() / 1000000) + " MB",
                     [&] { return steel::Model(text, contents("tables/ifc.txt")); });

  for (auto lift : {std::vector<std::int64_t>{0, size / 2, size / 2 + 1, size - 1}, beams}) {
    std::vector<steel::Piece> pieces;
    for (std::int64_t beam : lift) pieces.push_back(id_of(beam));
    auto extract = timed("lift " + std::to_string(lift.size()) + " beams",
                         [&] { return model.extract(pieces); });
    CHECK(extract.text == stadium(lift));
  }
}

// Each level is only found from the one below it, and comes before it in the file. The last record
// lists every level, and never qualifies. Either would be quadratic in a simpler search.
void a_deep_chain_of_relationships(std::int64_t depth) {
  std::string text = opening, all = "#1";
  for (std::int64_t level = 1; level < 2 * depth; level += 2) {
    text += ref(level) + "=A();\n" + ref(level + 1) + "=IN(" + ref(level + 2) + "," + ref(level) + ");\n";
    all += "," + ref(level);
  }
  text += ref(2 * depth + 1) + "=A();\n";

  steel::Model model(text + "#0=JOINT((" + all + "),$);" + closing, "IN members=1\nJOINT members=1,2");
  auto extract = timed("climb " + std::to_string(depth) + " levels",
                       [&] { return model.extract({2 * depth + 1}); });
  CHECK(extract.text == text + closing);
}

}  // namespace

int main(int argc, char **argv) {
  CHECK(argc == 2);
  std::int64_t size = std::stoll(argv[1]);
  lifts_from_a_stadium(size);
  a_deep_chain_of_relationships(size);
}
