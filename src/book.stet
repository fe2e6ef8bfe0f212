// The pages that a story has to fill, and which of them face each other.

// A height, in any unit that the caller likes. The bound keeps sums within 64 bits.
pub type Length = Int where 0 <= it <= 2_147_483_647

// The cost of a plan grows with the square of its page count. The bound keeps it within 64 bits.
pub type PageCount = Int where 1 <= it <= 1_000_000

pub type FirstPage = Int where 1 <= it <= 2_147_483_647

pub data Book {
  // How many pages the story gets, without the title page and the like.
  page_count: PageCount,
  // The number of the story's first page. An even page faces the odd page after it.
  first_page: FirstPage,
  // The most text that a page can hold.
  page_height: Length,
  // How much of that height each page should leave for art.
  min_art_height: Length = 0,
} where min_art_height <= page_height

// Which pages of an opening belong to the story. Only its first and last can lack one.
pub type Sides = both | left_only | right_only

// Returns how many turns a reader makes between the story's first page and the given page.
pub fn Book.opening_of(self, number: Int) -> Int { number / 2 - @first_page / 2 }

pub fn Book.last_page(self) -> Int { @first_page + @page_count - 1 }

pub fn Book.has_page(self, number: Int) -> Bool { @first_page <= number <= @last_page() }

pub fn Book.opening_count(self) -> Size { @opening_of(@last_page()) + 1 }

// Returns the number of an opening's left page, which may come just before the story.
pub fn Book.left_page(self, opening: Size) -> Int { (@first_page / 2 + opening) * 2 }

pub fn Book.pages_before(self, opening: Size) -> Int { max(@left_page(opening) - @first_page, 0) }

pub fn Book.sides(self, opening: Size) -> Sides {
  left = @left_page(opening)
  if left < @first_page { :right_only } else if left == @last_page() { :left_only } else { :both }
}

// Returns the sides that an opening would have if pages were added to the book without end.
pub fn Book.endless_sides(self, opening: Size) -> Sides {
  if @left_page(opening) < @first_page { :right_only } else { :both }
}

pub fn Sides.page_count(self) -> Int {
  if self is :both { 2 } else { 1 }
}
