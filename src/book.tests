fn openings(first_page: FirstPage, page_count: PageCount) -> List<Sides> {
  book = Book { page_count, first_page, page_height: 100 }
  List.filled_by(book.opening_count(), opening => book.sides(opening))
}

test openings {
  1, 1 => [:right_only]
  2, 1 => [:left_only]
  1, 2 => [:right_only, :left_only]
  4, 2 => [:both]
  4, 5 => [:both, :both, :left_only]
  5, 5 => [:right_only, :both, :both]
}
