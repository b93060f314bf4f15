// A machine's memory is a list of pages, and a page is a few words.

pub const words_per_page = 8

pub type Page = [Int; words_per_page]
pub type PageNumber = Size
pub type WordNumber = Int where 0 <= it < words_per_page

pub data Address { page: PageNumber, word: WordNumber }

// Returns the memory as it is when the move begins. Word 3 of page 12 holds 1203. No two words are
// equal, so a read from the wrong page or from an empty one shows.
pub fn initial(page_count: Size) -> List<Page> {
  claim result.size == page_count

  List.filled_by(page_count, number => initial_page(number))
}

fn initial_page(number: Int) -> Page {
  var page = [0; words_per_page]
  for word in 0..words_per_page { page[word] = number * 100 + word }
  page
}

expect initial(13)[12][3] == 1203
