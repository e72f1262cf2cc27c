// A small caller: prints a list's gaps and overlaps, and writes a list for each reel.
#include <algorithm>
#include <cerrno>
#include <cstdio>
#include <cstdlib>
#include <filesystem>
#include <fstream>
#include <iostream>
#include <map>

#include "dubbing.hpp"

using namespace dubbing;
namespace fs = std::filesystem;

namespace {

const char usage[] =
    "usage: cut_reels RATE LIST FOLDER [TIMECODE...]\n"
    "       cut_reels RATE LIST FOLDER --longest FRAMES\n"
    "  RATE is 24, 25, 30, 30df, 50, 60 or 60df. Each TIMECODE begins a new reel.\n"
    "  FRAMES is a whole number, the longest that a reel may be.\n";

const std::map<std::string, Timebase> rates = {
    {"24", Timebase::fps24},        {"25", Timebase::fps25}, {"30", Timebase::fps30},
    {"30df", Timebase::fps30_drop}, {"50", Timebase::fps50}, {"60", Timebase::fps60},
    {"60df", Timebase::fps60_drop},
};

// One that's beyond 64 bits becomes the nearest that isn't, which cuts any episode the same way.
std::optional<int64_t> whole_number(const char *text) {
  char *end;
  int64_t number = std::strtoll(text, &end, 10);
  return end != text && *end == '\0' ? std::optional(number) : std::nullopt;
}

std::string read_file(const fs::path &path) {
  std::ifstream file(path, std::ios::binary);
  std::string contents;
  char block[65536];
  while (file.read(block, sizeof block).gcount() > 0) contents.append(block, file.gcount());

  // A file that opens may still fail before its end, as a folder does.
  if (!file.eof()) throw std::runtime_error("can't read " + path.string());
  return contents;
}

// Returns false, and changes nothing, if the file is already there.
bool write_new_file(const fs::path &path, std::string_view contents) {
  std::FILE *file = std::fopen(path.string().c_str(), "wbx");
  if (!file && errno == EEXIST) return false;

  if (file) {
    size_t written = std::fwrite(contents.data(), 1, contents.size(), file);
    if (std::fclose(file) == 0 && written == contents.size()) return true;
  }
  throw std::runtime_error("can't write " + path.string());
}

std::string range(int64_t start, int64_t end, Timebase timebase) {
  return to_timecode(start, timebase) + " to " + to_timecode(end, timebase);
}

void print_flaws(const EditList &list) {
  for (const Finding &finding : list.find_flaws()) {
    bool is_gap = finding.flaw.kind == dubbing_Flaw_gap;
    bool is_video = finding.track.kind == dubbing_Track_video;
    std::cout << (is_gap ? "gap on " : "overlap on ")
              << (is_video ? "V" : "A" + std::to_string(finding.track.audio)) << ": "
              << range(finding.start, finding.end, list.timebase());
    if (!is_gap) {
      std::cout << ", events " << list.events()[finding.flaw.overlap.earlier].number << " and "
                << list.events()[finding.flaw.overlap.later].number;
    }
    std::cout << '\n';
  }
}

// `wanted` has the boundaries that were asked for, and so none if the reels were cut by length.
void write_reels(const std::vector<Reel> &reels, const std::vector<int64_t> &wanted,
                 const fs::path &folder) {
  // A reel that's left from an earlier cut would repeat some of the frames.
  std::runtime_error not_empty(folder.string() + " isn't empty");
  fs::create_directories(folder);
  if (!fs::is_empty(folder)) throw not_empty;

  for (size_t at = 0; at < reels.size(); at++) {
    const Reel &reel = reels[at];
    std::string name = "reel-" + std::to_string(at + 1) + ".edl";

    // Another run may have found the folder empty too. Every run begins with reel-1.edl, so only
    // the one that creates that file goes on.
    if (!write_new_file(folder / name, reel.edits.write())) throw not_empty;

    std::cout << name << ": " << range(reel.start, reel.end, reel.edits.timebase());
    if (at > 0 && !wanted.empty() && reel.start != wanted[at - 1]) {
      std::cout << ", start moved from " << to_timecode(wanted[at - 1], reel.edits.timebase());
    }
    std::cout << (reel.edits.events().empty() ? ", empty\n" : "\n");
  }
}

}  // namespace

int main(int argc, char **argv) try {
  constexpr std::string_view flag = "--longest";
  bool has_flag = std::find(argv, argv + argc, flag) != argv + argc;
  auto longest = argc == 6 && argv[4] == flag ? whole_number(argv[5]) : std::nullopt;
  if (argc < 4 || !rates.contains(argv[1]) || (has_flag && !longest)) {
    std::cerr << usage;
    return 2;
  }

  auto list = EditList::parse(read_file(argv[2]), rates.at(argv[1]));
  std::vector<int64_t> wanted;
  if (!longest) {
    for (int at = 4; at < argc; at++) wanted.push_back(to_frames(argv[at], list.timebase()));
  }

  print_flaws(list);
  write_reels(longest ? list.split_by_length(*longest) : list.split(wanted), wanted, argv[3]);
  if (!std::cout.flush()) throw std::runtime_error("can't write the report");
} catch (const std::exception &error) {
  std::cerr << "cut_reels: " << error.what() << '\n';
  return 1;
}
