#include <fstream>
#include <iostream>
#include <iterator>

#include "steel.hpp"

std::string read_file(const char *path) {
  std::ifstream file(path, std::ios::binary);
  if (!file) throw std::runtime_error(std::string("can't open ") + path);
  return {std::istreambuf_iterator<char>(file), {}};
}

int main() try {
  // Parse the model once, and take as many lifts from it as you like.
  const steel::Model model(read_file("examples/stand.ifc"), read_file("tables/ifc.txt"));

  // Choose both of the cambered beams and the truss, but leave out the truss's brace.
  const steel::Search cambered{2, {steel::Property{"Camber", "12.70"}}};
  const steel::Extract lift = model.extract_without({cambered, 300}, {"2Brace0000000000000001"});

  std::ofstream("dist/first_lift.ifc", std::ios::binary) << lift.text;
  for (const steel::Entry &entry : lift.pieces) {
    std::cout << (entry.is_part ? "part " : "piece ") << entry.id.value_or("") << " was #"
              << lift.sources[entry.number - 1] << " and is now #" << entry.number << "\n";
  }
} catch (const std::exception &error) {
  std::cerr << error.what() << "\n";
  return 1;
}
