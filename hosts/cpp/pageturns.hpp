// The C++17 interface of the page planner. It only converts values, and the generated pageturns.h
// documents each field. Lines and marks are named by their indexes, from 0.
#pragma once

#include <cstdint>
#include <new>
#include <optional>
#include <stdexcept>
#include <string>
#include <tuple>
#include <vector>

#include "pageturns.h"

namespace pageturns {

using Int = std::int64_t;

struct Book {
  Int page_count = 0;
  Int first_page = 1;
  Int page_height = 0;
  Int min_art_height = 0;
};

struct Line {
  Int height = 0;
  Int words = 0;
  bool starts_scene = false;
};

// The lines from `start` up to `end`, which isn't included.
struct Span {
  Int start = 0;
  Int end = 0;
};

// The last line of the `setup`, and the first line of the `payoff`.
struct Surprise {
  Int setup = 0;
  Int payoff = 0;
};

enum class Placement : pageturns_Placement {
  anywhere = pageturns_Placement_anywhere,
  top_of_page = pageturns_Placement_top_of_page,
  end_of_page = pageturns_Placement_end_of_page,
  own_page = pageturns_Placement_own_page,
  before_turn = pageturns_Placement_before_turn,
};

struct Refrain {
  std::vector<Span> occurrences;
  Placement placement = Placement::anywhere;
};

struct Picture {
  enum class Kind : std::uint8_t {
    facing_page = pageturns_PictureKind_facing_page,
    full_page = pageturns_PictureKind_full_page,
    spread = pageturns_PictureKind_spread,
  };

  Int line = 0;
  Kind kind = Kind::facing_page;
  // The most text that may be printed over each page of a full_page or a spread.
  Int text_room = 0;
  bool is_optional = false;
};

inline Picture facing_page(Int line) { return {line, Picture::Kind::facing_page}; }
inline Picture full_page(Int line, Int room) { return {line, Picture::Kind::full_page, room}; }
inline Picture spread(Int line, Int room) { return {line, Picture::Kind::spread, room}; }

// Lets the plan leave the picture out, as a compromise.
inline Picture if_room(Picture picture) {
  picture.is_optional = true;
  return picture;
}

struct Pin {
  enum class Kind : std::uint8_t {
    has = pageturns_PinKind_has,
    has_only = pageturns_PinKind_has_only,
    has_no_lines = pageturns_PinKind_has_no_lines,
  };

  // The page's number in the plan.
  Int page = 0;
  Kind kind = Kind::has;
  // The run that the page is to have, unless it's to have no lines.
  Span lines = {};
  bool is_optional = false;
};

inline Pin page_has(Int page, Span lines) { return {page, Pin::Kind::has, lines}; }
inline Pin page_has_only(Int page, Span lines) { return {page, Pin::Kind::has_only, lines}; }
inline Pin page_has_no_lines(Int page) { return {page, Pin::Kind::has_no_lines}; }

// Lets the plan miss the pin, as a compromise.
inline Pin preferably(Pin pin) {
  pin.is_optional = true;
  return pin;
}

struct Manuscript {
  std::vector<Line> lines;
  std::vector<Surprise> surprises;
  std::vector<Refrain> refrains;
  std::vector<Picture> pictures;
  // The initializer spares a warning to callers that list only the other four fields.
  std::vector<Pin> pins = {};
};

struct Page {
  Int number;
  Span lines;
  Int art_height;
  std::optional<Int> picture;
  // The line to draw on a spare page. The initializer spares a warning, as that of `pins` does.
  std::optional<Int> subject = {};

  // A structured binding leaves out the subject, so that callers that bind four names still build.
  template <std::size_t at> auto &get() {
    return std::get<at>(std::tie(number, lines, art_height, picture));
  }
  template <std::size_t at> const auto &get() const {
    return std::get<at>(std::tie(number, lines, art_height, picture));
  }
};

struct Compromise {
  enum class Kind : pageturns_CompromiseKind {
    wordy_opening = pageturns_CompromiseKind_wordy_opening,
    sparse_opening = pageturns_CompromiseKind_sparse_opening,
    empty_opening = pageturns_CompromiseKind_empty_opening,
    crowded_page = pageturns_CompromiseKind_crowded_page,
    scene_starts_mid_page = pageturns_CompromiseKind_scene_starts_mid_page,
    scene_shares_spread = pageturns_CompromiseKind_scene_shares_spread,
    surprise_shown_early = pageturns_CompromiseKind_surprise_shown_early,
    refrain_split = pageturns_CompromiseKind_refrain_split,
    refrain_misplaced = pageturns_CompromiseKind_refrain_misplaced,
    picture_dropped = pageturns_CompromiseKind_picture_dropped,
    pin_missed = pageturns_CompromiseKind_pin_missed,
  };

  Kind kind;
  Int page;
  Span lines;
  std::string explanation;
};

struct Plan {
  std::vector<Page> pages;
  std::vector<Compromise> compromises;
};

// The book can't be planned. what() is a sentence for the author.
struct Refusal : std::runtime_error {
  enum class Kind : std::uint8_t {
    bad_surprise = pageturns_Refusal_bad_surprise,
    bad_refrain = pageturns_Refusal_bad_refrain,
    bad_picture = pageturns_Refusal_bad_picture,
    line_too_tall = pageturns_Refusal_line_too_tall,
    pictures_dont_fit = pageturns_Refusal_pictures_dont_fit,
    too_few_pages = pageturns_Refusal_too_few_pages,
    bad_pin = pageturns_Refusal_bad_pin,
    impossible_pin = pageturns_Refusal_impossible_pin,
    conflicting_pin = pageturns_Refusal_conflicting_pin,
  };

  Refusal(Kind why, Int number, const std::string &message)
      : std::runtime_error(message), kind(why), value(number) {}

  Kind kind;
  // The index of the mark or line at fault, or for too_few_pages, the least page count that works.
  Int value;
};

namespace detail {

// Owns all that the library allocates for one plan, so that nothing leaks if copying it throws.
// It's hidden because its base is, and gcc warns if they differ.
struct __attribute__((visibility("hidden"))) Heap : pageturns_Heap {
  Heap() : pageturns_Heap{} {}
  Heap(const Heap &) = delete;
  Heap &operator=(const Heap &) = delete;
  ~Heap() { pageturns_free_heap(this); }
};

inline void throw_if_stopped(pageturns_TryStatus status) {
  if (status == pageturns_OUT_OF_MEMORY) throw std::bad_alloc();
  if (status != pageturns_RETURNED) throw std::logic_error(pageturns_stopped());
}

inline pageturns_Line to_c(Line line) { return {line.height, line.words, line.starts_scene}; }
inline pageturns_Span to_c(Span lines) { return {lines.start, lines.end}; }
inline pageturns_Surprise to_c(Surprise surprise) { return {surprise.setup, surprise.payoff}; }

inline pageturns_Book to_c(Book book) {
  return {book.page_count, book.first_page, book.page_height, book.min_art_height};
}

inline pageturns_Picture to_c(Picture picture) {
  pageturns_PictureKind kind{static_cast<std::uint8_t>(picture.kind), {}};
  if (picture.kind == Picture::Kind::full_page) kind.full_page = picture.text_room;
  if (picture.kind == Picture::Kind::spread) kind.spread = picture.text_room;
  return {picture.line, kind, picture.is_optional};
}

inline pageturns_Pin to_c(Pin pin) {
  pageturns_PinKind kind{static_cast<std::uint8_t>(pin.kind), {}};
  if (pin.kind == Pin::Kind::has) kind.has = to_c(pin.lines);
  if (pin.kind == Pin::Kind::has_only) kind.has_only = to_c(pin.lines);
  return {pin.page, kind, pin.is_optional};
}

template <class Item> auto to_c(const std::vector<Item> &items) {
  std::vector<decltype(to_c(items[0]))> converted;
  for (const Item &item : items) converted.push_back(to_c(item));
  return converted;
}

// A capacity of 0 tells the library that it may only read the items.
template <class List, class Item> List lend(std::vector<Item> &items) {
  return {items.data(), items.size(), 0};
}

inline Span copy_span(pageturns_Span lines) { return {lines.start, lines.end}; }

inline std::optional<Int> copy_index(pageturns_IntOrNone index) {
  return index.is_some ? std::optional(index.value) : std::nullopt;
}

inline Int value_of(const pageturns_Refusal &refusal) {
  switch (Refusal::Kind{refusal.kind}) {
  case Refusal::Kind::bad_surprise: return refusal.bad_surprise;
  case Refusal::Kind::bad_refrain: return refusal.bad_refrain;
  case Refusal::Kind::bad_picture: return refusal.bad_picture;
  case Refusal::Kind::line_too_tall: return refusal.line_too_tall;
  case Refusal::Kind::pictures_dont_fit: return refusal.pictures_dont_fit;
  case Refusal::Kind::too_few_pages: return refusal.too_few_pages;
  case Refusal::Kind::bad_pin: return refusal.bad_pin;
  case Refusal::Kind::impossible_pin: return refusal.impossible_pin;
  case Refusal::Kind::conflicting_pin: return refusal.conflicting_pin;
  }
  throw std::logic_error("pageturns.hpp is older than the library");
}

inline Refusal copy_refusal(Heap &heap, const pageturns_Refusal &refusal) {
  pageturns_Text text;
  throw_if_stopped(pageturns_try_explain_refusal(&heap, &refusal, &text));
  return {Refusal::Kind{refusal.kind}, value_of(refusal), std::string(text.data, text.size)};
}

inline Plan copy_plan(const pageturns_Plan &source) {
  Plan copy;
  for (std::size_t at = 0; at < source.pages.size; ++at) {
    const pageturns_Page &page = source.pages.data[at];
    copy.pages.push_back({page.number, copy_span(page.lines), page.art_height,
                          copy_index(page.picture), copy_index(page.subject)});
  }
  for (std::size_t at = 0; at < source.compromises.size; ++at) {
    const pageturns_Compromise &each = source.compromises.data[at];
    copy.compromises.push_back({Compromise::Kind{each.kind}, each.page, copy_span(each.lines),
                                std::string(each.explanation.data, each.explanation.size)});
  }
  return copy;
}

} // namespace detail

// Returns a plan that gives up least of the marks and the room for art. An even reading pace only
// decides among the plans that tie for that. Throws Refusal if the book can't be planned, and
// std::logic_error if a number is out of range. Any thread may call it.
inline Plan plan(const Manuscript &manuscript, const Book &book) {
  using detail::lend, detail::to_c;

  auto lines = to_c(manuscript.lines);
  auto surprises = to_c(manuscript.surprises);
  auto pictures = to_c(manuscript.pictures);
  auto pins = to_c(manuscript.pins);
  std::vector<std::vector<pageturns_Span>> occurrences(manuscript.refrains.size());
  std::vector<pageturns_Refrain> refrains;
  for (std::size_t at = 0; at < manuscript.refrains.size(); ++at) {
    occurrences[at] = to_c(manuscript.refrains[at].occurrences);
    refrains.push_back({lend<pageturns_SpanList>(occurrences[at]),
                        static_cast<pageturns_Placement>(manuscript.refrains[at].placement)});
  }
  const pageturns_Manuscript c_manuscript{
      lend<pageturns_LineList>(lines), lend<pageturns_SurpriseList>(surprises),
      lend<pageturns_RefrainList>(refrains), lend<pageturns_PictureList>(pictures),
      lend<pageturns_PinList>(pins)};
  const pageturns_Book c_book = to_c(book);

  detail::Heap heap;
  pageturns_PlanOrRefusal result;
  detail::throw_if_stopped(pageturns_try_plan(&heap, &c_manuscript, &c_book, &result));
  if (result.kind != pageturns_PlanOrRefusal_ok) throw detail::copy_refusal(heap, result.failed);
  return detail::copy_plan(result.ok);
}

} // namespace pageturns

// These make structured bindings use Page::get.
template <> struct std::tuple_size<pageturns::Page> : std::integral_constant<std::size_t, 4> {};
template <std::size_t at> struct std::tuple_element<at, pageturns::Page> {
  using type = std::remove_reference_t<decltype(std::declval<pageturns::Page &>().get<at>())>;
};
