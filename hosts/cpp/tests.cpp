// Tests the built library from C++: that every field crosses intact, and errors, threads and size.
#include <cstdlib>
#include <iostream>
#include <thread>

#include "pageturns.hpp"

using namespace pageturns;

#define CHECK(...) check((__VA_ARGS__), #__VA_ARGS__, __LINE__)

namespace {

void check(bool holds, const char *condition, int line) {
  if (holds) return;
  std::cerr << "tests.cpp:" << line << ": failed: " << condition << "\n";
  std::abort();
}

// Its pages hold ten plain lines each, and it starts on a left page.
Book book_of(Int page_count) { return {page_count, 2, 100, 0}; }

Book demo_book(Int page_count) { return {page_count, 4, 480, 300}; }

Manuscript plain_story(std::size_t line_count) {
  Manuscript manuscript;
  manuscript.lines.assign(line_count, {10, 5});
  return manuscript;
}

// Has every kind of mark in each run of 20 lines.
Manuscript marked_story(Int line_count) {
  Manuscript manuscript;
  manuscript.refrains.push_back({{}, Placement::end_of_page});
  for (Int line = 0; line < line_count; ++line) {
    manuscript.lines.push_back({6 + line % 5, 3 + line * 7 % 9, line % 10 == 0});
    if (line % 20 == 5) manuscript.refrains[0].occurrences.push_back({line - 2, line});
    if (line % 20 == 9) manuscript.pictures.push_back(if_room(facing_page(line)));
    if (line % 20 == 17) {
      manuscript.surprises.push_back({line - 1, line});
      manuscript.pictures.push_back(spread(line, 20));
    }
  }
  return manuscript;
}

std::vector<Int> page_of_each_line(const Plan &planned) {
  std::vector<Int> numbers;
  for (const Page &page : planned.pages) {
    CHECK(page.lines.start == Int(numbers.size()) && page.lines.start <= page.lines.end);
    numbers.resize(page.lines.end, page.number);
  }
  return numbers;
}

template <class Error> std::optional<Error> error_from(const Manuscript &manuscript, Book book) {
  try {
    plan(manuscript, book);
  } catch (const Error &error) {
    return error;
  }
  return std::nullopt;
}

bool is_refused(const Manuscript &manuscript, Refusal::Kind kind, Int value) {
  const auto refusal = error_from<Refusal>(manuscript, book_of(2));
  return refusal && refusal->kind == kind && refusal->value == value;
}

bool reports(const Plan &planned, Compromise::Kind kind, const std::string &phrase) {
  for (const Compromise &each : planned.compromises) {
    if (each.kind == kind && each.explanation.find(phrase) != std::string::npos) return true;
  }
  return false;
}

void pages_arrive_with_their_pictures() {
  Manuscript manuscript = plain_story(3);
  manuscript.pictures = {spread(1, 10), facing_page(0), full_page(2, 10)};
  const Plan planned = plan(manuscript, {6, 5, 100, 0});

  CHECK(page_of_each_line(planned) == std::vector<Int>{6, 8, 10});
  std::vector<std::optional<Int>> pictures;
  for (const Page &page : planned.pages) pictures.push_back(page.picture);
  CHECK(pictures == std::vector<std::optional<Int>>{std::nullopt, std::nullopt, 1, 0, 0, 2});
  CHECK(planned.pages[0].art_height == 100 && planned.pages[1].art_height == 90);
}

void spare_pages_arrive_with_their_subjects() {
  Manuscript manuscript = plain_story(2);
  manuscript.pictures = {facing_page(1)};
  manuscript.pins = {page_has(3, {0, 1}), page_has(6, {1, 2})};

  std::vector<std::optional<Int>> subjects;
  for (const Page &page : plan(manuscript, book_of(7)).pages) subjects.push_back(page.subject);
  const auto none = std::nullopt;
  CHECK(subjects == std::vector<std::optional<Int>>{0, none, 1, 1, none, none, 1});
}

void compromises_arrive_explained() {
  Manuscript manuscript = plain_story(4);
  manuscript.lines[1].starts_scene = true;
  manuscript.refrains.push_back({{{2, 4}}, Placement::top_of_page});
  manuscript.pictures = {if_room(spread(0, 100))};
  const Plan planned = plan(manuscript, {1, 7, 100, 75});

  using Kind = Compromise::Kind;
  std::vector<Kind> kinds;
  for (const Compromise &compromise : planned.compromises) kinds.push_back(compromise.kind);
  CHECK(kinds == std::vector{Kind::crowded_page, Kind::scene_starts_mid_page,
                             Kind::refrain_misplaced, Kind::picture_dropped});

  const Compromise &refrain = planned.compromises[2];
  CHECK(refrain.page == 7 && refrain.lines.start == 2 && refrain.lines.end == 4);
  CHECK(refrain.explanation == "The refrain at line 3, on page 7, isn't at the top of its page.");
}

void placements_keep_their_meaning() {
  const auto plan_with = [](Placement placement) {
    Manuscript manuscript = plain_story(3);
    manuscript.refrains.push_back({{{1, 2}}, placement});
    return plan(manuscript, book_of(1));
  };

  const auto misplaced = Compromise::Kind::refrain_misplaced;
  CHECK(plan_with(Placement::anywhere).compromises.empty());
  CHECK(reports(plan_with(Placement::top_of_page), misplaced, "at the top"));
  CHECK(reports(plan_with(Placement::end_of_page), misplaced, "at the end"));
  CHECK(reports(plan_with(Placement::own_page), misplaced, "alone"));
  CHECK(reports(plan_with(Placement::before_turn), misplaced, "before a turn"));
}

void the_other_compromises_keep_their_kinds() {
  using Kind = Compromise::Kind;
  CHECK(reports(plan({}, book_of(2)), Kind::empty_opening, "No line falls"));

  Manuscript uneven = plain_story(8);
  uneven.surprises = {{0, 1}};
  CHECK(reports(plan(uneven, book_of(4)), Kind::sparse_opening, "hurries"));
  CHECK(reports(plan(uneven, book_of(4)), Kind::wordy_opening, "lingers"));

  Manuscript full = plain_story(40);
  full.lines[10].starts_scene = true;
  full.pictures = {spread(0, 100)};
  full.surprises = {{0, 25}};
  full.refrains = {{{{0, 2}}, Placement::anywhere}, {{{29, 31}}, Placement::anywhere}};
  const Plan planned = plan(full, book_of(4));
  CHECK(reports(planned, Kind::scene_shares_spread, "shares the picture"));
  CHECK(reports(planned, Kind::surprise_shown_early, "can be seen"));
  CHECK(reports(planned, Kind::refrain_split, "lines 30-31"));
}

void pins_keep_their_meaning() {
  Manuscript manuscript = plain_story(4);
  manuscript.pins = {preferably(page_has(3, {0, 2})), preferably(page_has_no_lines(2)),
                     preferably(page_has_only(3, {3, 4})), page_has_only(2, {0, 1})};
  const Plan planned = plan(manuscript, book_of(2));
  CHECK(page_of_each_line(planned) == std::vector<Int>{2, 3, 3, 3});

  const auto missed = Compromise::Kind::pin_missed;
  CHECK(planned.compromises.size() == 3);
  CHECK(reports(planned, missed, "Page 2 was to have no lines, but has line 1."));
  CHECK(reports(planned, missed, "Page 3 was to have lines 1-2, but has lines 2-4."));
  CHECK(reports(planned, missed, "Page 3 was to have only line 4, but has lines 2-4."));
}

void refusals_are_thrown() {
  Manuscript manuscript = plain_story(41);
  CHECK(is_refused(manuscript, Refusal::Kind::too_few_pages, 5));
  CHECK(error_from<Refusal>(manuscript, book_of(2))->what() ==
        std::string("The story needs at least 5 pages."));

  // Each new fault is one that's noticed before the others.
  manuscript.pins = {page_has(2, {0, 1}), page_has(2, {1, 2}), page_has_no_lines(2)};
  CHECK(is_refused(manuscript, Refusal::Kind::conflicting_pin, 2));
  manuscript.pins[1] = page_has_only(2, {1, 2});
  CHECK(is_refused(manuscript, Refusal::Kind::impossible_pin, 1));
  manuscript.pictures = {spread(7, 9)};
  CHECK(is_refused(manuscript, Refusal::Kind::pictures_dont_fit, 7));
  manuscript.lines[3].height = 101;
  CHECK(is_refused(manuscript, Refusal::Kind::line_too_tall, 3));
  manuscript.pins = {page_has(2, {0, 1}), page_has_no_lines(-1)};
  CHECK(is_refused(manuscript, Refusal::Kind::bad_pin, 1));
  manuscript.pictures.push_back(facing_page(41));
  CHECK(is_refused(manuscript, Refusal::Kind::bad_picture, 1));
  manuscript.refrains.push_back({{{40, 42}}, Placement::anywhere});
  CHECK(is_refused(manuscript, Refusal::Kind::bad_refrain, 0));
  manuscript.surprises = {{0, 1}, {1, 2}, {2, 2}};
  CHECK(is_refused(manuscript, Refusal::Kind::bad_surprise, 2));
}

void numbers_out_of_range_are_thrown() {
  for (Book book : {book_of(0), book_of(1'000'001), Book{2, 0, 100, 0}, Book{2, 2, -1, 0},
                    Book{2, 2, 100, 101}}) {
    CHECK(error_from<std::logic_error>(plain_story(1), book).has_value());
  }

  std::vector<Manuscript> bad(6, plain_story(2));
  bad[0].lines[0].height = -1;
  bad[1].lines[0].words = INT64_MAX;
  bad[2].surprises = {{-1, 1}};
  bad[3].pictures = {spread(0, -1)};
  bad[4].refrains.push_back({{}, Placement{99}});
  bad[5].pins = {page_has(2, {-1, 1})};
  for (const Manuscript &manuscript : bad) {
    CHECK(error_from<std::logic_error>(manuscript, book_of(2)).has_value());
  }
}

// This is built with warnings as errors.
void a_caller_need_not_mention_pins() {
  const Manuscript manuscript{{{10, 5}}, {}, {}, {}};
  CHECK(plan(manuscript, book_of(1)).compromises.empty());
}

void a_caller_need_not_mention_subjects() {
  Page page{4, {1, 2}, 90, 3};
  const auto [number, lines, art_height, picture] = page;
  CHECK(number == 4 && lines.end == 2 && art_height == 90 && picture == 3);

  auto &[its_number, its_lines, its_art_height, its_picture] = page;
  its_number = 5;
  CHECK(page.number == 5 && !page.subject);
}

void the_ends_of_the_ranges_work() {
  CHECK(plan({}, {1, 1, 0, 0}).pages.size() == 1);

  Manuscript manuscript;
  manuscript.lines = {{INT32_MAX, INT32_MAX}, {INT32_MAX, 0}};
  const Plan planned = plan(manuscript, {1'000'000, INT32_MAX, INT32_MAX, INT32_MAX});
  CHECK(planned.pages.size() == 1'000'000 && page_of_each_line(planned).size() == 2);
  for (const Page &page : planned.pages) {
    CHECK(page.subject.has_value() == (page.lines.start == page.lines.end));
  }
}

// Splitting the refrain would gain over 10^17 in pace.
void a_mark_outranks_the_pace_of_the_longest_book() {
  Manuscript manuscript;
  manuscript.lines.assign(2, {10, INT32_MAX});
  manuscript.refrains.push_back({{{0, 2}}, Placement::anywhere});
  const std::vector<Int> page_of = page_of_each_line(plan(manuscript, book_of(1'000'000)));
  CHECK(page_of.at(0) == page_of.at(1));
}

void a_long_anthology_keeps_the_rules() {
  const Manuscript manuscript = marked_story(3000);
  const Plan planned = plan(manuscript, {800, 5, 100, 50});
  const std::vector<Int> page_of = page_of_each_line(planned);
  CHECK(planned.pages.size() == 800 && page_of.size() == 3000);

  for (const Surprise &surprise : manuscript.surprises) {
    const Int left = page_of[surprise.payoff] / 2 * 2;
    CHECK(page_of[surprise.setup] < left);
    const std::optional<Int> picture = planned.pages.at(left - 5).picture;
    CHECK(picture && manuscript.pictures[*picture].line == surprise.payoff);
    CHECK(planned.pages.at(left - 4).picture == picture);
  }
}

// This is as in README.md.
void hold_opening(pageturns::Manuscript &story, const pageturns::Plan &earlier, int number) {
  for (const auto &page : earlier.pages) {
    if (page.number / 2 != number / 2) continue;
    story.pins.push_back(page.lines.start == page.lines.end
                             ? pageturns::page_has_no_lines(page.number)
                             : pageturns::page_has_only(page.number, page.lines));
    if (page.picture) story.pictures[*page.picture].is_optional = false;
  }
}

bool are_alike(const Page &page, const Page &other) {
  return page.lines.start == other.lines.start && page.lines.end == other.lines.end &&
         page.picture == other.picture;
}

void a_held_opening_survives_a_revision() {
  Manuscript story = plain_story(80);
  story.pictures = {if_room(facing_page(20)), spread(50, 20)};
  const Plan earlier = plan(story, book_of(32));
  story.lines.push_back({24, 60});
  const Plan free = plan(story, book_of(32));

  int moved = 0;
  for (int at = 0; at < 32; ++at) {
    Manuscript held = story;
    hold_opening(held, earlier, at + 2);
    if (at >= 30) {
      // With the last opening held, the new line has nowhere to go.
      const auto refusal = error_from<Refusal>(held, book_of(32));
      CHECK(refusal && refusal->kind == Refusal::Kind::too_few_pages && refusal->value == 33);
      continue;
    }

    const Plan later = plan(held, book_of(32));
    CHECK(are_alike(later.pages[at], earlier.pages[at]));
    CHECK(are_alike(later.pages[at ^ 1], earlier.pages[at ^ 1]));
    moved += !are_alike(free.pages[at], earlier.pages[at]);
  }
  CHECK(moved > 10);
}

void a_held_spare_page_may_get_another_subject() {
  Manuscript story;
  story.lines.assign(2, {24, 5});
  const Plan earlier = plan(story, demo_book(4));
  CHECK(earlier.pages[3].subject == 1);

  hold_opening(story, earlier, 6);
  story.lines.push_back({24, 5});
  const Plan later = plan(story, demo_book(6));
  CHECK(page_of_each_line(later) == std::vector<Int>{4, 6, 8});
  CHECK(later.pages[3].subject == 2 && later.compromises.empty());
}

void a_held_last_page_may_become_half_of_a_spread() {
  Manuscript story;
  story.lines.assign(3, {24, 5});
  const Plan earlier = plan(story, demo_book(3));
  CHECK(page_of_each_line(earlier) == std::vector<Int>{4, 5, 6} && !earlier.pages[2].picture);

  hold_opening(story, earlier, 6);
  story.lines.push_back({24, 5});
  story.pictures = {spread(3, 48)};
  const Plan later = plan(story, demo_book(4));
  CHECK(page_of_each_line(later) == std::vector<Int>{4, 5, 6, 7});
  CHECK(later.pages[2].picture == 0 && later.pages[3].picture == 0 && later.compromises.empty());
}

void every_page_of_a_long_anthology_can_be_pinned() {
  Manuscript story = marked_story(3000);
  const Plan earlier = plan(story, book_of(800));
  for (int number = 2; number < 802; number += 2) hold_opening(story, earlier, number);
  story.lines[0].words = 5000;
  CHECK(page_of_each_line(plan(story, book_of(800))) == page_of_each_line(earlier));

  story.pins.push_back(page_has(800, {2000, 2001}));
  const auto refusal = error_from<Refusal>(story, book_of(800));
  CHECK(refusal && refusal->kind == Refusal::Kind::conflicting_pin && refusal->value == 800);
}

void threads_can_plan_at_once() {
  const Manuscript manuscript = marked_story(100);
  const std::vector<Int> expected = page_of_each_line(plan(manuscript, book_of(28)));
  std::vector<std::thread> threads;
  for (int thread = 0; thread < 4; ++thread) {
    threads.emplace_back([&] {
      for (int round = 0; round < 20; ++round) {
        CHECK(page_of_each_line(plan(manuscript, book_of(28))) == expected);
        CHECK(error_from<std::logic_error>(manuscript, book_of(0)).has_value());
      }
    });
  }
  for (std::thread &thread : threads) thread.join();
}

} // namespace

int main() {
  pages_arrive_with_their_pictures();
  spare_pages_arrive_with_their_subjects();
  compromises_arrive_explained();
  placements_keep_their_meaning();
  the_other_compromises_keep_their_kinds();
  pins_keep_their_meaning();
  refusals_are_thrown();
  numbers_out_of_range_are_thrown();
  a_caller_need_not_mention_pins();
  a_caller_need_not_mention_subjects();
  the_ends_of_the_ranges_work();
  a_mark_outranks_the_pace_of_the_longest_book();
  a_long_anthology_keeps_the_rules();
  a_held_opening_survives_a_revision();
  a_held_spare_page_may_get_another_subject();
  a_held_last_page_may_become_half_of_a_spread();
  every_page_of_a_long_anthology_can_be_pinned();
  threads_can_plan_at_once();
}
