// Takes heights from a book as an importing program would. No register is lent, so nothing can be
// sent.

import benchmarks { Book, MixedRealizations, Name, NotInBook, Record }
import time { Date }
import ./helpers { a, b, book_of, c, today }

const february = Date { year: 2027, month: 2, day: 1 }

fn job() -> Book {
  book_of(["{a} 2027-01-05", "{b} 2027-01-06", "{c} 2027-01-07"])
}

test "each pair gets its own day's height, with its record and fetch day" {
  heights = job().heights([("A", today), ("B", today), ("A", february)])
  expect heights.map(height => (height.carried.height_um, height.carried.sigma_um))
    == [(4_999_940, 2000), (999_815, 478), (4_999_690, 2000)]
  expect heights.map(height => height.record) == [a, b, a].map(line => Record.parse(line))
  expect heights.map(height => "{height.fetched_on}") == ["2027-01-05", "2027-01-06", "2027-01-05"]
}

test "records that mix realizations are refused, even on different days" {
  ids_by_realization: Map<Name, Set<Name>> =
    Map.of_pairs([("R1", Set.of(["A"])), ("R2", Set.of(["C"]))])
  expect job().heights([("A", today), ("C", february)]) fails MixedRealizations {
    ids_by_realization,
  }
}

test "ids that the book lacks are each named once, in order, before any mix is" {
  observations = ["Z", "A", "C", "Y", "Z"].map(id => ("{id}", today))
  expect job().heights(observations) fails NotInBook { ids: ["Z", "Y"] }
}

test "an invalid id is one that the book lacks" {
  expect job().heights([("a!", today), ("A", today), ("", today)]) fails NotInBook {
    ids: ["a!", ""],
  }
}

test "no pairs give no heights" {
  expect job().heights([]) == []
  expect Book.new().heights([]) == []
}

expect "{NotInBook { ids: ["Z", "Y"] }}" == "the control book lacks Z, Y"
