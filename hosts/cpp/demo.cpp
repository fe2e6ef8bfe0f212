// A small layout tool: it measures a story, asks for a plan, and prints it as a storyboard.
#include <algorithm>
#include <charconv>
#include <iostream>
#include <string_view>

#include "pageturns.hpp"

using pageturns::Int;

namespace {

struct Story {
  std::vector<std::string> texts;
  pageturns::Manuscript manuscript;

  // Adds a line and returns its index. A real tool would measure it with its fonts.
  Int line(const std::string &text) {
    constexpr Int letters_per_row = 32, row_height = 24;
    const Int rows = (Int(text.size()) + letters_per_row - 1) / letters_per_row;
    const Int words = std::count(text.begin(), text.end(), ' ') + 1;
    return add(text, {rows * row_height, words});
  }

  void scene(const std::string &text) { manuscript.lines[line(text)].starts_scene = true; }

  // A note isn't printed or read. It holds a wordless picture's place in the story.
  Int art_note(const std::string &text) { return add("[" + text + "]", {0, 0}); }

  Int add(const std::string &text, pageturns::Line measured) {
    texts.push_back(text);
    manuscript.lines.push_back(measured);
    return Int(texts.size()) - 1;
  }
};

Story the_missing_boot() {
  Story story;
  pageturns::Refrain refrain{{}, pageturns::Placement::before_turn};
  const auto hop_on = [&] {
    const Int first = story.line("Stomp, squish. Stomp, squish.");
    refrain.occurrences.push_back({first, story.line("\"Who has got my boot?\"") + 1});
  };

  story.scene("On the wettest day of spring, Mabel had one red boot.");
  story.line("She also had two feet.");
  hop_on();

  story.scene("She asked the goat.");
  story.manuscript.pictures.push_back(
      if_room(pageturns::facing_page(story.line("\"Not me,\" he said. \"This is your hat.\""))));
  hop_on();

  story.scene("She asked the pig.");
  story.line("\"Not me,\" she said. \"I like the squish.\"");
  hop_on();

  story.scene("Mabel sat down by the pond.");
  story.line("The reeds began to rustle.");
  const Int setup = story.line("And round the bend came...");
  const Int payoff = story.line("SEVEN PIRATE MICE in a fine red ship!");
  story.manuscript.surprises.push_back({setup, payoff});
  story.manuscript.pictures.push_back(pageturns::spread(payoff, 48));

  story.scene("\"It's a bit of a squeeze,\" said the captain.");
  story.line("Mabel looked at the mice.");
  story.line("Mabel looked at her feet.");
  const Int home = story.line("Squish, squish. Squish, squish. All the way home.");
  const Int fleet = story.art_note("Two red ships sail away.");
  story.manuscript.surprises.push_back({home, fleet});
  story.manuscript.pictures.push_back(pageturns::full_page(fleet, 0));

  story.manuscript.refrains.push_back(refrain);
  return story;
}

void print(const Story &story, const pageturns::Plan &plan) {
  for (const pageturns::Page &page : plan.pages) {
    if (page.number % 2 == 0 && page.number != plan.pages[0].number) std::cout << "--- turn ---\n";
    std::cout << "Page " << page.number;
    if (page.picture) {
      std::cout << " (picture " << *page.picture + 1 << ")\n";
    } else {
      std::cout << " (" << page.art_height << " pt for art)\n";
    }
    for (Int line = page.lines.start; line < page.lines.end; ++line) {
      std::cout << "    " << story.texts[line] << "\n";
    }
    if (page.subject) std::cout << "    Draw: " << story.texts[*page.subject] << "\n";
  }

  std::cout << "\nCompromises: " << plan.compromises.size() << "\n";
  for (const pageturns::Compromise &compromise : plan.compromises) {
    std::cout << "    " << compromise.explanation << "\n";
  }
}

bool parse(std::string_view text, Int &number) {
  const auto [end, error] = std::from_chars(text.data(), text.data() + text.size(), number);
  return error == std::errc() && end == text.data() + text.size();
}

} // namespace

int main(int argc, char **argv) {
  pageturns::Book book;
  book.page_count = 13;
  book.first_page = 4;
  book.page_height = 480;
  book.min_art_height = 300;
  if (argc > 2 || (argc == 2 && !parse(argv[1], book.page_count))) {
    std::cerr << "usage: demo [PAGE_COUNT]\n";
    return 2;
  }

  try {
    const Story story = the_missing_boot();
    print(story, pageturns::plan(story.manuscript, book));
  } catch (const std::exception &error) {
    std::cerr << error.what() << "\n";
    return 1;
  }
}
