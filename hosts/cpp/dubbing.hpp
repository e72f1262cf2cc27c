// A C++20 face for the library: values free themselves, and failures become exceptions.
#pragma once

#include <memory>
#include <optional>
#include <span>
#include <stdexcept>
#include <string>
#include <string_view>
#include <vector>

// Otherwise the C types are hidden, and GCC warns of every class that holds one.
#ifndef STET_HIDES_NOTHING
#define STET_HIDES_NOTHING
#endif
#include "dubbing.h"

namespace dubbing {

enum class Timebase : dubbing_Timebase {
  fps24 = dubbing_Timebase_fps24,
  fps25 = dubbing_Timebase_fps25,
  fps30 = dubbing_Timebase_fps30,
  fps30_drop = dubbing_Timebase_fps30_drop,
  fps50 = dubbing_Timebase_fps50,
  fps60 = dubbing_Timebase_fps60,
  fps60_drop = dubbing_Timebase_fps60_drop,
};

using Event = dubbing_Event;
using Finding = dubbing_Finding;

struct Error : std::runtime_error {
  using std::runtime_error::runtime_error;
};

// Views one of the library's texts, such as a source's name or a comment.
template <class Bytes>
std::string_view text(const Bytes &bytes) {
  return {reinterpret_cast<const char *>(bytes.data), bytes.size};
}

// Views one of the library's lists, such as an event's tracks.
template <class List>
auto items(const List &list) {
  return std::span{list.data, list.size};
}

namespace detail {

template <class T>
std::shared_ptr<const T> own(T value, void (*drop)(T *)) {
  return std::shared_ptr<T>(new T(value), [drop](T *owned) {
    drop(owned);
    delete owned;
  });
}

inline std::string take(dubbing_Text value) {
  return std::string(text(*own(value, dubbing_drop_Text)));
}

inline dubbing_Bytes bytes(std::string_view value) {
  return {reinterpret_cast<const uint8_t *>(value.data()), value.size()};
}

}  // namespace detail

inline int64_t to_frames(std::string_view timecode, Timebase timebase) {
  auto result = dubbing_timecode_to_frames(detail::bytes(timecode), dubbing_Timebase(timebase));
  if (result.kind == dubbing_IntOrTimecodeProblem_ok) return result.ok;
  throw Error(std::string(timecode) + ": " + detail::take(dubbing_explain_timecode(result.failed)));
}

inline std::string to_timecode(int64_t frames, Timebase timebase) {
  auto result = dubbing_frames_to_timecode(frames, dubbing_Timebase(timebase));
  if (result.kind == dubbing_TextOrTimecodeProblem_ok) return detail::take(result.ok);
  throw Error(detail::take(dubbing_explain_timecode(result.failed)));
}

// The frame of the event's source that plays at one of its record frames.
inline int64_t frame_played(const Event &event, int64_t record_frame) {
  auto result = dubbing_frame_played(&event, record_frame);
  if (result.kind == dubbing_IntOrOutsideEvent_ok) return result.ok;
  throw Error(detail::take(dubbing_explain_frame(&result.failed)));
}

// The frame of the outgoing source that fades out there, if that's in a dissolve.
inline std::optional<int64_t> frame_faded(const Event &event, int64_t record_frame) {
  auto result = dubbing_frame_faded(&event, record_frame);
  if (result.kind == dubbing_IntOrNoneOrOutsideEvent_failed) {
    throw Error(detail::take(dubbing_explain_frame(&result.failed)));
  }
  return result.ok.is_some ? std::optional(result.ok.value) : std::nullopt;
}

struct Reel;

// A list never changes, so copies share it. What its methods view lasts as long as a copy does.
class EditList {
 public:
  static EditList parse(std::string_view contents, Timebase timebase) {
    auto result = dubbing_parse(detail::bytes(contents), dubbing_Timebase(timebase));
    if (result.kind == dubbing_EditListOrBadList_failed) {
      throw Error(detail::take(dubbing_explain_list(&result.failed)));
    }
    return EditList(detail::own(result.ok, dubbing_drop_EditList));
  }

  std::string_view title() const { return text(dubbing_title(list_.get())); }
  Timebase timebase() const { return Timebase(dubbing_timebase(list_.get())); }
  std::span<const dubbing_U8List> comments() const { return items(dubbing_comments(list_.get())); }
  std::span<const Event> events() const { return items(dubbing_events(list_.get())); }

  std::string write() const {
    return std::string(text(*detail::own(dubbing_write(list_.get()), dubbing_drop_U8List)));
  }

  std::vector<Finding> find_flaws() const {
    auto found = detail::own(dubbing_find_flaws(list_.get()), dubbing_drop_FindingList);
    return {found->data, found->data + found->size};
  }

  // Each boundary is the record frame at which a reel should begin.
  std::vector<Reel> split(const std::vector<int64_t> &boundaries) const;

  // Gives as few reels as it can, of at most `longest` record frames each.
  std::vector<Reel> split_by_length(int64_t longest) const;

 private:
  static std::vector<Reel> take_reels(dubbing_ReelListOrBadSplit result);

  explicit EditList(std::shared_ptr<const dubbing_EditList> list) : list_(std::move(list)) {}

  std::shared_ptr<const dubbing_EditList> list_;
};

// The episode's frames from `start` up to but not including `end`, after any boundary has moved.
struct Reel {
  int64_t start;
  int64_t end;
  EditList edits;
};

inline std::vector<Reel> EditList::split(const std::vector<int64_t> &boundaries) const {
  return take_reels(dubbing_split(list_.get(), {boundaries.data(), boundaries.size()}));
}

inline std::vector<Reel> EditList::split_by_length(int64_t longest) const {
  return take_reels(dubbing_split_by_length(list_.get(), longest));
}

inline std::vector<Reel> EditList::take_reels(dubbing_ReelListOrBadSplit result) {
  if (result.kind == dubbing_ReelListOrBadSplit_failed) {
    throw Error(detail::take(dubbing_explain_split(&result.failed)));
  }

  // The library frees the reels together, so each keeps them all alive.
  auto all = detail::own(result.ok, dubbing_drop_ReelList);
  std::vector<Reel> reels;
  for (const dubbing_Reel &reel : items(*all)) {
    reels.push_back({reel.start, reel.end, EditList({all, &reel.edits})});
  }
  return reels;
}

}  // namespace dubbing
