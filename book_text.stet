// The text that a book is saved as. The last line shows that none of the text is missing.
//
//     control-book 1
//     HV1041 RVD2011 2011-06-15 12345678 2000 -13690 550 2027-01-07
//     end 1

part of control_book

const header: Str = "control-book 1"

// The line is the first that's wrong, unfinished or missing, counting from 1.
pub data BookError { line: Int, flaw: Flaw }

pub type Flaw =
  | missing     // The text stops before this line.
  | unfinished  // The line has no line feed.
  | bad_header
  | not_text  // The line isn't UTF-8.
  | bad_fetch_day
  | bad_record(record.ParseError)  // What comes before the fetch day isn't a record.
  | out_of_order(Name)             // This id doesn't come after the one above it.
  | wrong_count(Int)               // The last line should have given this number.
  | after_end

pub BookError is Shown {
  fn text(self) -> Text {
    why = match @flaw {
      :missing => "it's missing"
      :unfinished => "it doesn't end in a line feed"
      :bad_header => "it isn't `{header}`"
      :not_text => "it isn't text"
      :bad_fetch_day => "it doesn't end in a valid fetch day"
      :bad_record(problem) => "its record can't be read: {problem}"
      :out_of_order(id) => "{id} is repeated or out of order"
      :wrong_count(count) => "it isn't `{end_line(count)}`"
      :after_end => "it comes after the end of the book"
    }

    "can't read line {@line} of the control book: {why}"
  }
}

// Writes the book, for the program to store.
pub fn Book.text(self) -> Text {
  claim spells(result.parts('\n'), @entries())

  entries = @entries()
  var text = "{header}\n"
  for at, entry in entries {
    invariant text.parts('\n').size == at + 2 and text.parts('\n')[at + 1].is_empty()
    invariant starts_to_spell(text.parts('\n'), entries[..at])

    proof is_one_line(entry)
    text.add("{entry.line()}\n")
  }

  proof line_is_added(text, end_line(entries.size))
  text.add("{end_line(entries.size)}\n")
  text
}

// Reads what `text` wrote, and nothing else. It takes a Text, or a file's bytes as they are.
pub fn Book.parse(text: [u8]) -> Book fails BookError { book_of_entries(parse_entries(text)) }

fn book_of_entries(take entries: List<Entry>) -> Book {
  proved require is_ascending(entries)
  claim result.holds_exactly(entries)

  spec all = entries
  var book = Book.new()
  for at, entry in take entries {
    invariant book.holds_exactly(all[..at])

    book.put(entry)
  }

  book
}

fn parse_entries(text: [u8]) -> List<Entry> fails BookError {
  claim if succeeds { spells(text.parts('\n'), result) and is_ascending(result) }
  claim every written: [Entry] {
    if spells(text.parts('\n'), written) and is_ascending(written) {
      succeeds and result == written
    }
  }

  lines = text.split('\n').list()
  if finished_line(lines, 0) != header { fail BookError { line: 1, flaw: :bad_header } }

  var entries = List<Entry>(), at = 1
  while not finished_line(lines, at).starts_with("end") {
    invariant at == entries.size + 1 and at < lines.size
    invariant starts_to_spell(lines, entries) and is_ascending(entries)
    invariant every written: [Entry] {
      if spells(lines, written) {
        entries.size <= written.size and entries == written[..entries.size]
      }
    }

    entry = Entry.parse(lines[at]) catch flaw { fail BookError { line: at + 1, flaw } }
    if entries.last() is some(above) and entry.record.id <= above.record.id {
      fail BookError { line: at + 1, flaw: :out_of_order(entry.record.id) }
    }

    entries.push(entry)
    at += 1
  }

  if lines[at] != end_line(entries.size) {
    fail BookError { line: at + 1, flaw: :wrong_count(entries.size) }
  }

  if lines.size > at + 2 or not lines[at + 1].is_empty() {
    fail BookError { line: at + 2, flaw: :after_end }
  }

  entries
}

// The format, in terms of the pieces between its line feeds. Nothing follows the last of those.
spec fn spells(lines: [[u8]], entries: [Entry]) -> Bool {
  lines.size == entries.size + 3
    and starts_to_spell(lines, entries)
    and lines[entries.size + 1] == "end " + signed_decimal(entries.size)
    and lines[entries.size + 2].is_empty()
}

spec fn starts_to_spell(lines: [[u8]], entries: [Entry]) -> Bool {
  lines.size > entries.size
    and lines[0] == "control-book 1"
    and every i in 0..entries.size { lines[i + 1] == entries[i].line() }
}

// The last of the lines is whatever follows the last line feed, so it's never a finished one.
fn finished_line(lines: [[u8]], at: Size) -> [u8] fails BookError {
  require at < lines.size

  if at == lines.size - 1 {
    fail BookError { line: at + 1, flaw: if lines[at].is_empty() { :missing } else { :unfinished } }
  }

  lines[at]
}

fn end_line(count: Int) -> Text { "end {count}" }

fn Entry.line(self) -> Text {
  claim result == @record.line() + " " + time.date_text(@fetched_on)
  claim not result.bytes.starts_with("end")

  "{@record.line()} {@fetched_on}"
}

fn Entry.parse(line: [u8]) -> Entry fails Flaw {
  claim if succeeds { result.line() == line }
  claim every written: Entry {
    if written.line() == line { succeeds and result == written }
  } by {
    record.line_parses_back(written.record)
    time.date_text_round_trip(written.fetched_on, time.date_text(written.fetched_on))
  }

  text = line.utf8() else fail :not_text
  (published, day) = text.cut_last(' ')
  fetched_on = Date.parse(day else fail :bad_fetch_day) else fail :bad_fetch_day
  Entry { record: Record.parse(published) catch problem { fail :bad_record(problem) }, fetched_on }
}
