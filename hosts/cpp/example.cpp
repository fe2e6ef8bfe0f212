#include <iostream>

#include "pageturns.hpp"

int main() {
  pageturns::Manuscript story;
  story.lines = {{48, 11}, {24, 5}, {24, 6}, {200, 9}}; // Each line has a height and a word count.
  story.surprises = {{1, 2}};                           // The line at index 1 sets up the next.
  story.pictures = {pageturns::spread(0, 48)};          // The first line's picture spans two pages.

  pageturns::Book book;
  book.page_count = 4;       // This counts only the story's pages, and not the title page.
  book.first_page = 4;       // The story starts on page 4, which is on the left.
  book.page_height = 480;    // A page can hold this much text.
  book.min_art_height = 300; // Each page should leave this much of its height for art.

  try {
    const pageturns::Plan plan = pageturns::plan(story, book);
    for (const auto &page : plan.pages) {
      std::cout << page.number << ": [" << page.lines.start << ", " << page.lines.end << ")\n";
    }
    for (const auto &compromise : plan.compromises) std::cout << compromise.explanation << "\n";
  } catch (const pageturns::Refusal &refusal) {
    std::cerr << refusal.what() << "\n"; // It may say "The story needs at least 7 pages."
    return 1;
  }
}
