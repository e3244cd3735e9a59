// A small caller, which stands in for the viewer. It reads the files, and prints one lift's extract.
#include <cerrno>
#include <charconv>
#include <cstdio>
#include <filesystem>
#include <system_error>

#include "steel.hpp"

namespace {

std::string read_file(const char *path) {
  std::unique_ptr<std::FILE, int (*)(std::FILE *)> file(std::fopen(path, "rb"), std::fclose);
  if (!file) throw std::system_error(errno, std::generic_category(), path);

  std::string text;
  if (std::filesystem::is_regular_file(path)) text.reserve(std::filesystem::file_size(path));
  char chunk[1 << 16];
  while (std::size_t size = std::fread(chunk, 1, sizeof chunk, file.get())) text.append(chunk, size);
  if (std::ferror(file.get())) throw std::system_error(errno, std::generic_category(), path);
  return text;
}

// "#12" is a record's number, and anything else is a permanent identifier.
steel::Piece parse_piece(const std::string &word) {
  if (word.empty() || word[0] != '#') return word;

  std::int64_t number = 0;
  const char *end = word.data() + word.size();
  auto [stop, error] = std::from_chars(word.data() + 1, end, number);
  if (error != std::errc() || stop != end) throw std::runtime_error(word + " isn't a record's number");
  return number;
}

}  // namespace

int main(int argc, char **argv) try {
  if (argc < 4) {
    std::fputs("usage: lift MODEL TABLE PIECE... > EXTRACT\n", stderr);
    return 2;
  }

  std::vector<steel::Piece> pieces;
  for (int i = 3; i < argc; i++) pieces.push_back(parse_piece(argv[i]));

  const steel::Model model(read_file(argv[1]), read_file(argv[2]));
  const std::string text = model.extract(pieces).text;
  if (std::fwrite(text.data(), 1, text.size(), stdout) != text.size() || std::fflush(stdout) != 0) {
    throw std::system_error(errno, std::generic_category(), "can't write the extract");
  }
} catch (const std::exception &exception) {
  std::fprintf(stderr, "lift: %s\n", exception.what());
  return 1;
}
