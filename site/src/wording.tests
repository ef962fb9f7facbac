import ../../src/books { About }

// The names of a list of books that have these titles.
pub fn titles_of(titles: [Str]) -> Titles {
  Titles(titles.map(title => Book {
    id: title,
    title,
    about: About { author: "Anon", pages: none, pitch: "" },
  }))
}
