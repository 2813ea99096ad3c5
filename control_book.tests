const line_a = "A R1 2027-01-01 5000000 2000 -10000 0 2027-01-07"
const line_b = "B R1 2026-01-01 1000000 300 -500 1000 2027-01-07"
const sample = "control-book 1\n{line_a}\n{line_b}\nend 2\n"
const today = Date { year: 2027, month: 1, day: 7 }

fn book_of(entries: [Entry]) -> Book {
  var book = Book.new()
  for entry in entries { book.put(entry) }
  book
}

fn level(id: Str) -> Entry {
  Entry { record: Record.parse("{id} R1 2020-01-01 0 0 0 0"), fetched_on: today }
}

fn text_of(lines: [Str]) -> Text { lines.map(line => "{line}\n").join("") }

test "an empty book is two lines" {
  expect Book.new().text() == "control-book 1\nend 0\n"
  expect Book.parse("control-book 1\nend 0\n") == Book.new()
}

test "a book is listed and written in order of id, and reads back the same" {
  a = Entry { record: Record.parse("A R1 2027-01-01 5000000 2000 -10000 0"), fetched_on: today }
  b = Entry { record: Record.parse("B R1 2026-01-01 1000000 300 -500 1000"), fetched_on: today }
  book = book_of([b, a])
  expect book.entries() == [a, b]
  expect book.text() == sample
  expect Book.parse(sample) == book
}

test "the order is that of the ids' bytes" {
  book = book_of(["END", "A9", "A10", "A-1", "A", "9", "-"].map(id => level(id)))
  expect book.entries().map(entry => entry.record.id) == ["-", "9", "A", "A-1", "A10", "A9", "END"]
  expect Book.parse(book.text()) == book
}

test "books that differ only in a fetch day aren't the same" {
  expect Book.parse(sample) != Book.parse(sample.replace("0 2027-01-07", "0 2027-01-08"))
}

test "a book of 50,000 records reads back the same" {
  book = book_of(List.filled_by(50_000, n => level("B{n}")))
  text = book.text()
  expect text.ends_with("\nend 50000\n")
  expect Book.parse(text) == book
}

test "text that's cut short is refused at the line where it stops" {
  for size in 0..sample.size {
    left = sample.first_bytes(size)
    flaw: Flaw = if size == 0 or left.ends_with("\n") { :missing } else { :unfinished }
    expect Book.parse(left) fails BookError { line: left.count("\n") + 1, flaw }
  }

  expect Book.parse("") fails BookError { line: 1, flaw: :missing }
  expect Book.parse(sample.trim_suffix("\n")) fails BookError { line: 4, flaw: :unfinished }
  expect Book.parse(sample.trim_suffix("end 2\n")) fails BookError { line: 4, flaw: :missing }
}

test "records that are swapped, repeated or removed are refused" {
  expect Book.parse(text_of([header, line_b, line_a, "end 2"])) fails BookError {
    line: 3,
    flaw: :out_of_order("A"),
  }

  expect Book.parse(text_of([
    header,
    line_a,
    line_a,
    line_b,
    each("end 2", "end 3"),
  ])) fails BookError { line: 3, flaw: :out_of_order("A") }
  expect Book.parse(text_of([header, line_a, "end 2"])) fails BookError {
    line: 3,
    flaw: :wrong_count(1),
  }
}

test "the first line is exact" {
  first = each("", "control-book 2", "control-book 1 ", "control-book 1\r", "\u{feff}{header}")
  expect Book.parse(text_of([first, "end 0"])) fails BookError { line: 1, flaw: :bad_header }
}

test "a record's line is its register line, a space and a real day" {
  (line, flaw) = each(
    (line_a.replace("2027-01-07", "2027-02-30"), Flaw.bad_fetch_day),
    (line_a.replace("2027-01-07", "2027-1-7"), Flaw.bad_fetch_day),
    (line_a.replace(" 2027-01-07", ""), Flaw.bad_fetch_day),
    ("{line_a}\r", Flaw.bad_fetch_day),
    ("", Flaw.bad_fetch_day),
    (line_a.replace(" 0 ", " 0  "), Flaw.bad_record(:field_count(8))),
    (line_a.replace(" 2000 ", " 02000 "), Flaw.bad_record(:invalid(:height_sigma))),
    (line_a.replace("A ", "a "), Flaw.bad_record(:invalid(:id))),
  )
  expect Book.parse(text_of([header, line, line_b, "end 2"])) fails BookError { line: 2, flaw }
}

test "a saved book needs capitals" {
  expect Book.parse(sample.replace("B R1", "b R1")) fails BookError {
    line: 3,
    flaw: :bad_record(:invalid(:id)),
  }
}

test "a byte that isn't text is refused at its line" {
  var bytes = copy sample.bytes
  bytes[20] = 0xff
  expect Book.parse(bytes) fails BookError { line: 2, flaw: :not_text }
}

test "the count has one spelling" {
  last = each("end", "end ", "end 02", "end +2", "end  2", "end 2 ", "end 3", "end 2\r")
  expect Book.parse(text_of([header, line_a, line_b, last])) fails BookError {
    line: 4,
    flaw: :wrong_count(2),
  }
}

test "nothing may follow the last line" {
  extra = each("\n", " ", "end 2\n", sample)
  expect Book.parse("{sample}{extra}") fails BookError { line: 5, flaw: :after_end }
}

test "a refusal is for the first line that's wrong" {
  expect Book.parse("{header}\n{line_b}\n{line_a}\noops\nend") fails BookError {
    line: 3,
    flaw: :out_of_order("A"),
  }
}

test "a refusal says which line is wrong, and how" {
  a = "A RVD2011 2027-01-01 5000000 2000 -10000 0"
  (text, line, why) = each(
    (text_of([]), 1, "it's missing"),
    (text_of(["control-book 2", "end 0"]), 1, "it isn't `control-book 1`"),
    ("control-book 1\nend 0", 2, "it doesn't end in a line feed"),
    (text_of([header, "{a} 2027-02-30", "end 1"]), 2, "it doesn't end in a valid fetch day"),
    (
      text_of([header, "{a} 2027-01-07", "{a} 2027-01-07", "end 2"]),
      3,
      "A is repeated or out of order",
    ),
    (text_of([header, "end 0", ""]), 3, "it comes after the end of the book"),
  )
  message = Book.parse(text).text() catch refusal { "{refusal}" }
  expect message == "can't read line {line} of the control book: {why}"
}

expect "{BookError { line: 3, flaw: :wrong_count(1) }}"
  == "can't read line 3 of the control book: it isn't `end 1`"

expect "{BookError { line: 2, flaw: :bad_record(:invalid(:id)) }}"
  == "can't read line 2 of the control book: its record can't be read: its id field isn't valid"
