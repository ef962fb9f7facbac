import ../../src/books { About }

const listed: List<(Text, Text)> = [
  ("Poems", "Eliot"),
  ("poems!", "Byron"),
  ("Emma", "Austen"),
  ("?", "Anon"),
  ("?", "Bo"),
  ("!", "Anon"),
  ("!", "Bo"),
  ("Stand by Me", "King"),
  ("Stand by Me", "Abby"),
  ("Stand", "Me"),
  ("Stand", "King"),
  ("\u{2800}", "Anon"),
]

fn found(search: Str) -> List<Int> {
  books = listed.map(((title, author)) => Book {
    id: "",
    title,
    about: About { author, pages: none, pitch: "" },
  })

  books_called(search, books, books.map(book => spelling.key(book.title)))
}

test found {
  "POEMS"               => [0, 1]
  "Poems, BY Byron"     => [1]
  "stand by me by abby" => [8]
  "? by Anon"           => [3]

  // A whole title comes before a title and an author.
  "Stand by Me"         => [7, 8]

  // These are left to the table, even though an earlier version saved a title with nothing in it.
  "Emma by Austen"      => []
  "Poems by"            => []
  ""                    => []
  " "                   => []
}
