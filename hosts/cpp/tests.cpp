// Tests the library as a C++ program sees it.
#include <cstdlib>
#include <iostream>
#include <source_location>
#include <thread>

#include "dubbing.hpp"

using namespace dubbing;

namespace {

void expect(bool is_true, std::source_location where = std::source_location::current()) {
  if (is_true) return;
  std::cerr << where.file_name() << ':' << where.line() << ": failed\n";
  std::exit(1);
}

template <class Call>
std::string error_of(Call call) {
  try {
    call();
  } catch (const Error &error) {
    return error.what();
  }
  return "no error";
}

constexpr int64_t one_hour = 107892;

constexpr std::string_view sample =
    "TITLE: Ni\xf1os\r\n"
    "FCM: DROP FRAME\r\n"
    "* nota\r\n"
    "\r\n"
    "001  UNO      B     C        00:00:00;00 00:00:10;00 01:00:00;00 01:00:10;00\r\n"
    "\r\n"
    "002  UNO      V     C        00:00:10;00 00:00:10;00 01:00:10;00 01:00:10;00\r\n"
    "002  DOS      V     D    030 00:00:55;00 00:01:05;02 01:00:10;00 01:00:20;00\r\n"
    "* toma 2\r\n"
    "* FROM CLIP NAME: calle.mov\r\n"
    "* TO CLIP NAME: ba\xf1o.mov\r\n";

void converts_timecodes() {
  expect(to_frames("01:00:00;00", Timebase::fps30_drop) == one_hour);
  expect(to_timecode(1800, Timebase::fps30_drop) == "00:01:00;02");
  expect(error_of([] { to_frames("00:01:00;01", Timebase::fps30_drop); }) ==
         "00:01:00;01: drop-frame timecode skips this frame number");
  expect(error_of([] { to_frames("\xff", Timebase::fps24); }) ==
         "\xff: a timecode has to look like 01:00:00:00");
  for (int64_t frames : {INT64_MIN, int64_t{-1}, 24 * one_hour, INT64_MAX}) {
    expect(error_of([&] { to_timecode(frames, Timebase::fps30_drop); }) ==
           "a day at this frame rate has no such frame");
  }
}

// Each timebase gives the first hour a different number of frames.
void tells_timebases_apart() {
  constexpr std::string_view line = "1 X V C 00:00:00:00 01:00:00:00 00:00:00:00 01:00:00:00";
  struct Hour {
    Timebase timebase;
    int64_t frames;
    std::string_view timecode;
  };
  for (Hour hour : std::initializer_list<Hour>{
           {Timebase::fps24, 86400, "01:00:00:00"},
           {Timebase::fps25, 90000, "01:00:00:00"},
           {Timebase::fps30, 108000, "01:00:00:00"},
           {Timebase::fps30_drop, 107892, "01:00:00;00"},
           {Timebase::fps50, 180000, "01:00:00:00"},
           {Timebase::fps60, 216000, "01:00:00:00"},
           {Timebase::fps60_drop, 215784, "01:00:00;00"},
       }) {
    expect(to_frames(hour.timecode, hour.timebase) == hour.frames);
    expect(to_timecode(hour.frames, hour.timebase) == hour.timecode);

    auto list = EditList::parse(line, hour.timebase);
    expect(list.timebase() == hour.timebase && list.events()[0].end == hour.frames);
  }
}

void reads_and_writes() {
  auto list = EditList::parse(sample, Timebase::fps30);
  expect(list.title() == "Ni\xf1os" && list.timebase() == Timebase::fps30_drop);
  expect(list.comments().size() == 1 && text(list.comments()[0]) == "* nota");
  expect(list.events().size() == 2 && items(list.events()[0].tracks)[1].audio == 1);

  const Event &event = list.events()[1];
  expect(event.start == one_hour + 300 && text(event.source.name) == "DOS");
  expect(event.dissolve.is_some && text(event.dissolve.value.outgoing.name) == "UNO");
  expect(text(items(event.comments)[0]) == "* toma 2");
  expect(list.write() == sample);
}

void says_which_frames_play() {
  auto list = EditList::parse(sample, Timebase::fps30);
  const Event &event = list.events()[1];
  expect(event.source.speed == 300 && event.dissolve.value.outgoing.speed == 300);
  expect(frame_played(event, event.start + 29) == 1679);
  expect(frame_faded(event, event.start + 29) == 329 && !frame_faded(event, event.start + 30));
  expect(error_of([&] { frame_played(event, event.end); }) ==
         "record frame 108492 isn't inside the event");
  expect(error_of([&] { frame_faded(event, -1); }) == "record frame -1 isn't inside the event");
}

void says_that_a_cut_fades_nothing_out() {
  auto list = EditList::parse("001 CALLE V C 00:00:10:00 00:00:20:00 01:00:00:00 01:00:10:00",
                              Timebase::fps24);
  const Event &event = list.events()[0];
  expect(!frame_faded(event, 86639));
  expect(error_of([&] { frame_faded(event, 86640); }) ==
         "record frame 86640 isn't inside the event");
}

void sees_both_speeds_of_a_dissolve() {
  auto list = EditList::parse(
      "002 AX V C     00:00:15:00 00:00:15:00 01:00:10:00 01:00:10:00\n"
      "002 AX V D 025 00:01:00:00 00:01:10:00 01:00:10:00 01:00:20:00\n"
      "M2 AX -047.6 00:00:15:00\n"
      "M2 AX 012.0 00:01:00:00\n",
      Timebase::fps24);
  const Event &event = list.events()[0];
  expect(event.source.speed == 120 && event.dissolve.value.outgoing.speed == -476);
  expect(frame_played(event, event.start + 5) == 1442);
  expect(frame_faded(event, event.start + 5) == 351);
  expect(list.split({event.start + 20}).at(1).start == event.start + 26);
}

void refuses_bad_lists() {
  expect(error_of([] { EditList::parse(sample, Timebase::fps24); }) ==
         "line 2: this frame rate has no drop-frame timecode");
  expect(error_of([] { EditList::parse({}, Timebase::fps24); }) ==
         "line 1: there's no title, FCM line or event");
  expect(error_of([] { EditList::parse({"TITLE: T\n\0", 10}, Timebase::fps24); }) ==
         "line 2: there's a zero byte, so this isn't plain text (is it UTF-16?)");
  expect(error_of([] { EditList::parse("TITLE: T\naud 3", Timebase::fps24); }) ==
         "line 2: this seems to be a damaged AUD line, "
         "but if it's a comment, put an asterisk before it");
}

void reports_gaps() {
  auto findings = EditList::parse(sample, Timebase::fps30).find_flaws();
  expect(findings.size() == 1 && findings[0].flaw.kind == dubbing_Flaw_gap);
  expect(findings[0].track.kind == dubbing_Track_audio && findings[0].track.audio == 1);
  expect(findings[0].start == one_hour + 300 && findings[0].end == one_hour + 600);
}

void cuts_reels_that_outlive_their_list() {
  Reel reel = EditList::parse(sample, Timebase::fps30).split({one_hour + 320}).at(1);
  expect(reel.start == one_hour + 330 && reel.end == one_hour + 600);
  expect(reel.edits.title() == "Ni\xf1os REEL 2" && reel.edits.events().size() == 1);

  const Event &rest = reel.edits.events()[0];
  expect(!rest.dissolve.is_some);
  expect(to_timecode(rest.source.frame, Timebase(rest.source.timebase)) == "00:00:56;00");
  expect(rest.comments.size == 2);
  expect(text(items(rest.comments)[1]) == "* FROM CLIP NAME: ba\xf1o.mov");
  expect(reel.edits.write().ends_with(";00\r\n* toma 2\r\n* FROM CLIP NAME: ba\xf1o.mov\r\n"));
}

void refuses_bad_boundaries() {
  auto list = EditList::parse(sample, Timebase::fps30);
  expect(list.split({}).size() == 1);
  expect(error_of([&] { list.split({INT64_MIN}); }) == "boundary 1 isn't inside the episode");
  expect(error_of([&] { list.split({one_hour + 9, one_hour + 8}); }) ==
         "boundary 2 isn't later than the one before it");
  expect(error_of([] { EditList::parse("TITLE: T", Timebase::fps24).split({}); }) ==
         "the list has no events");
}

void cuts_by_length() {
  auto list = EditList::parse(sample, Timebase::fps30);
  std::vector<Reel> reels = list.split_by_length(320);
  expect(reels.size() == 2 && reels[0].end == one_hour + 300);
  expect(reels[1].edits.write() == list.split({one_hour + 300}).at(1).edits.write());
  expect(list.split_by_length(INT64_MAX).size() == 1);
  expect(error_of([&] { list.split_by_length(INT64_MIN); }) ==
         "the length has to be at least 1 frame");
  expect(error_of([&] { list.split_by_length(29); }) ==
         "the length has to be at least 30 frames, "
         "since dissolves or speed changes allow no cut between 01:00:10;00 and 01:00:11;00");
}

// This would take minutes if each reel looked through every event.
void cuts_an_hour_into_single_frames() {
  std::string lines;
  for (int64_t frame = 0; frame < 216000; frame++) {
    std::string times =
        " " + to_timecode(frame, Timebase::fps60) + " " + to_timecode(frame + 1, Timebase::fps60);
    lines += std::to_string(frame) + " X V C" + times + times + "\n";
  }

  std::vector<Reel> reels = EditList::parse(lines, Timebase::fps60).split_by_length(1);
  expect(reels.size() == 216000);
  for (const Reel &reel : reels) {
    expect(reel.edits.events().size() == 1 && reel.edits.events()[0].number == reel.start);
  }
}

// Copies share one list, and the last thread to finish frees it.
void shares_a_list_between_threads() {
  std::vector<std::jthread> threads;
  auto list = EditList::parse(sample, Timebase::fps30);
  std::string second_reel = list.split({one_hour + 320}).at(1).edits.write();
  for (int count = 0; count < 4; count++) {
    threads.emplace_back([list, second_reel] {
      for (int pass = 0; pass < 500; pass++) {
        expect(list.write() == sample && list.find_flaws().size() == 1);
        expect(list.split({one_hour + 320}).at(1).edits.write() == second_reel);
        expect(list.split_by_length(330).at(1).edits.write() == second_reel);
      }
    });
  }
}

}  // namespace

int main() {
  converts_timecodes();
  tells_timebases_apart();
  reads_and_writes();
  says_which_frames_play();
  says_that_a_cut_fades_nothing_out();
  sees_both_speeds_of_a_dissolve();
  refuses_bad_lists();
  reports_gaps();
  cuts_reels_that_outlive_their_list();
  refuses_bad_boundaries();
  cuts_by_length();
  cuts_an_hour_into_single_frames();
  shares_a_list_between_threads();
}
