// What holds of writing a book and reading it, taken together.

part of control_book

pub proof fn reads_back(book: Book) { claim Book.parse(book.text()) returns book }

pub proof fn reads_only_what_is_written(text: [u8]) {
  claim if Book.parse(text) returns book { book.text() == text }

  if Book.parse(text) returns book {
    spec entries = parse_entries(text)
    one_listing(book, entries, book.entries())
    one_spelling(text, book.text(), entries)
  }
}

pub proof fn refuses_text_cut_short(book: Book, size: Size) {
  require size < book.text().size
  claim Book.parse(book.text().bytes[..size]) fails _

  if parse_entries(book.text().bytes[..size]) returns entries {
    no_book_extends_another(book.text(), size, book.entries(), entries)
  }
}

proof fn one_listing(book: Book, a: [Entry], b: [Entry]) {
  require book.holds_exactly(a), is_ascending(a), book.holds_exactly(b), is_ascending(b)
  claim a == b

  same_members_sorted(a, b, (x, y) => x.record.id < y.record.id)
}

proof fn one_spelling(a: [u8], b: [u8], entries: [Entry]) {
  require spells(a.parts('\n'), entries), spells(b.parts('\n'), entries)
  claim a == b

  prove a.parts('\n') == b.parts('\n')

  parts_rejoin(a, a.parts('\n'), "\n")
}

// The shorter book's last line would be one of the longer book's lines, and not its last.
proof fn no_book_extends_another(text: [u8], size: Int, entries: [Entry], fewer: [Entry]) {
  require 0 <= size < text.size, spells(text.parts('\n'), entries)
  claim not spells(text[..size].parts('\n'), fewer)

  if spells(text[..size].parts('\n'), fewer) { lines_are_kept(text[..size], text[size..]) }
}

proof fn lines_are_kept(text: [u8], more: [u8]) {
  spec lines = text.parts('\n')

  require lines.size > 0 and lines[lines.size - 1].is_empty()

  claim (text + more).parts('\n') == lines[..lines.size - 1] + more.parts('\n')
}

proof fn is_one_line(entry: Entry) {
  claim not entry.line().bytes.has('\n')

  // These steps keep the search short.
  record.line_has_no_line_feed(entry.record)
  prove not time.date_text(entry.fetched_on).has('\n')
}

proof fn line_is_added(text: [u8], line: [u8]) {
  spec lines = text.parts('\n')

  require lines.size > 0 and lines[lines.size - 1].is_empty(), not line.has('\n')

  claim (text + line + "\n").parts('\n') == lines[..lines.size - 1] + [line, ""]
}
