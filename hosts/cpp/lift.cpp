// A small caller, which stands in for the viewer. It reads the files, and prints one lift's extract
// or its piece list.
#include <cerrno>
#include <charconv>
#include <cstdio>
#include <filesystem>
#include <system_error>

#include "steel.hpp"

namespace {

constexpr char usage[] =
    "usage: lift MODEL TABLE PIECE... > EXTRACT\n"
    "  PIECE      '#NUMBER', an identifier, --find COUNT CONDITION... or --find all CONDITION...\n"
    "  CONDITION  --mark MARK or --property NAME=VALUE\n"
    "  --without  followed by '#NUMBER' or an identifier, leaves that piece and its parts out\n"
    "  --list     prints the piece list in place of the extract\n";

struct BadUsage {};

std::string read_file(const char *path) {
  std::unique_ptr<std::FILE, int (*)(std::FILE *)> file(std::fopen(path, "rb"), std::fclose);
  if (!file) throw std::system_error(errno, std::generic_category(), path);

  std::string text;
  if (std::filesystem::is_regular_file(path)) text.reserve(std::filesystem::file_size(path));
  char chunk[1 << 16];
  while (std::size_t size = std::fread(chunk, 1, sizeof chunk, file.get())) text.append(chunk, size);
  if (std::ferror(file.get())) throw std::system_error(errno, std::generic_category(), path);
  return text;
}

std::optional<std::int64_t> parse_number(std::string_view digits) {
  std::int64_t number = 0;
  const char *end = digits.data() + digits.size();
  auto [stop, error] = std::from_chars(digits.data(), end, number);
  if (error != std::errc() || stop != end) return std::nullopt;
  return number;
}

// "#12" is a record's number, and anything else is a permanent identifier.
steel::Piece parse_piece(const std::string &word) {
  if (word.empty() || word[0] != '#') return word;
  if (auto number = parse_number(word.substr(1))) return *number;
  throw std::runtime_error(word + " isn't a record's number");
}

steel::Search parse_search(const std::string &count) {
  if (count == "all") return {steel::Search::all, {}};

  auto expected = parse_number(count);
  if (!expected || *expected < 1) throw BadUsage{};
  return {expected, {}};
}

steel::Condition parse_condition(const std::string &option, const std::string &value) {
  if (option == "--mark") return steel::Mark{value};

  std::size_t equals = value.find('=');
  if (option != "--property" || equals == std::string::npos) throw BadUsage{};
  return steel::Property{value.substr(0, equals), value.substr(equals + 1)};
}

struct Request {
  std::vector<steel::Piece> pieces;
  std::vector<steel::PieceName> without;
  bool wants_list = false;
};

bool is_option(const std::string &word) { return word.rfind("--", 0) == 0; }

// Reads the arguments that follow the model and the table.
Request parse_request(int argc, char **argv) {
  Request request;
  auto &pieces = request.pieces;
  for (int i = 3; i < argc; i++) {
    const std::string word = argv[i];
    if (!is_option(word)) {
      pieces.push_back(parse_piece(word));
    } else if (word == "--list") {
      request.wants_list = true;
    } else if (++i == argc) {
      throw BadUsage{};
    } else if (word == "--without") {
      if (is_option(argv[i])) throw BadUsage{};
      request.without.push_back(parse_piece(argv[i]));
    } else if (word == "--find") {
      pieces.push_back(parse_search(argv[i]));
    } else {
      auto search = pieces.empty() ? nullptr : std::get_if<steel::Search>(&pieces.back());
      if (!search) throw BadUsage{};
      search->conditions.push_back(parse_condition(word, argv[i]));
    }
  }

  if (pieces.empty()) throw BadUsage{};
  for (const steel::Piece &piece : pieces) {
    auto search = std::get_if<steel::Search>(&piece);
    if (search && search->conditions.empty()) throw BadUsage{};
  }
  return request;
}

bool would_split_a_line(const std::optional<std::string> &field) {
  return field && field->find_first_of("\t\r\n") != std::string::npos;
}

std::string list_text(const steel::Extract &extract) {
  std::string text;
  for (const auto &[number, id, mark, is_part] : extract.pieces) {
    if (would_split_a_line(id) || would_split_a_line(mark)) {
      throw std::runtime_error("can't list #" + std::to_string(extract.sources[number - 1]) +
                               ": its identifier or mark holds a tab or a line break");
    }
    text += "#" + std::to_string(number) + "\t" + id.value_or("") + "\t" + mark.value_or("");
    text += is_part ? "\tpart\n" : "\tpiece\n";
  }
  return text;
}

}  // namespace

int main(int argc, char **argv) try {
  const Request request = parse_request(argc, argv);
  const steel::Model model(read_file(argv[1]), read_file(argv[2]));
  steel::Extract extract = model.extract_without(request.pieces, request.without);
  const std::string text = request.wants_list ? list_text(extract) : std::move(extract.text);
  if (std::fwrite(text.data(), 1, text.size(), stdout) != text.size() || std::fflush(stdout) != 0) {
    throw std::system_error(errno, std::generic_category(), "can't write the extract");
  }
} catch (BadUsage) {
  std::fputs(usage, stderr);
  return 2;
} catch (const std::exception &exception) {
  std::fprintf(stderr, "lift: %s\n", exception.what());
  return 1;
}
