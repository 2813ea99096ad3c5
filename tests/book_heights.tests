// Takes heights from a book as an importing program would. No register is lent, so nothing can be
// sent.

import benchmarks { Book, MixedRealizations, Name, NotInBook, Record }
import time { Date }
import ./helpers { a, b, book_of, c, hv1041, old_88, pl_7, today }

const february = Date { year: 2027, month: 2, day: 1 }

fn job() -> Book {
  book_of(["{a} 2027-01-05", "{b} 2027-01-06", "{c} 2027-01-07"])
}

// Pairs each id with today.
fn pairs(ids: [Str]) -> List<(Text, Date)> { ids.map(id => ("{id}", today)) }

test "each pair gets its own day's height, with its record and fetch day" {
  heights = job().heights([("A", today), ("B", today), ("A", february)])
  expect heights.map(height => (height.carried.height_um, height.carried.sigma_um))
    == [(4_999_940, 2000), (999_815, 478), (4_999_690, 2000)]
  expect heights.map(height => height.record) == [a, b, a].map(line => Record.parse(line))
  expect heights.map(height => "{height.fetched_on}") == ["2027-01-05", "2027-01-06", "2027-01-05"]
}

test "records that mix realizations are refused, even on different days" {
  ids_by_realization: Map<Name, Set<Name>> =
    Map.of_pairs([("R1", Set.of(["A"])), ("R2", Set.of(["C"]))])
  expect job().heights([("A", today), ("C", february)]) fails MixedRealizations {
    ids_by_realization,
  }
}

test "ids that the book lacks are each named once, in order, before any mix is" {
  expect job().heights(pairs(["Z", "A", "C", "Y", "Z"])) fails NotInBook { ids: ["Z", "Y"] }
}

test "an invalid id is one that the book lacks" {
  expect job().heights(pairs(["a!", "A", ""])) fails NotInBook { ids: ["a!", ""] }
}

test "no pairs give no heights" {
  expect job().heights([]) == []
  expect Book.new().heights([]) == []
}

expect "{NotInBook { ids: ["Z", "Y"] }}" == "the control book lacks Z, Y"

test "heights from a book keep the register's spelling" {
  book = book_of(["{hv1041} 2027-01-07", "{pl_7} 2027-01-07"])
  heights = book.heights([("hv1041", february), ("pL-7", today)])
  expect heights.map(height => height.carried.id) == ["HV1041", "PL-7"]
  expect heights.map(height => (height.carried.height_um, height.carried.sigma_um))
    == [(4_999_690, 2000), (999_815, 478)]
  expect heights.map(height => height.record.line()) == [hv1041, pl_7]
  expect heights.map(height => height.fetched_on) == [today, today]
}

test "each id that a book lacks is named once, as it was first typed" {
  book = book_of(["{hv1041} 2027-01-07", "{pl_7} 2027-01-07"])
  expect book.heights(pairs(["z-9", "hv1041", "Yy"])) fails NotInBook { ids: ["z-9", "Yy"] }
  expect book.heights(pairs(["Yy", "b!", "YY", "B!", "yy"])) fails NotInBook { ids: ["Yy", "b!"] }
}

test "a book's refusal for mixed realizations keeps the register's spelling" {
  book = book_of(["{hv1041} 2027-01-07", "{old_88} 2027-01-07"])
  ids_by_realization: Map<Name, Set<Name>> =
    Map.of_pairs([("R1", Set.of(["HV1041"])), ("R2", Set.of(["OLD-88"]))])
  expect book.heights(pairs(["hv1041", "old-88", "Hv1041"])) fails MixedRealizations {
    ids_by_realization,
  }
}

test "a letter from outside the English alphabet finds nothing in a book" {
  book = book_of(["SS-I R1 2020-01-01 0 0 0 0 2027-01-07"])
  expect book.heights(pairs(["ss-i", "ß-i", "ſs-i", "ss-ı"])) fails NotInBook {
    ids: ["ß-i", "ſs-i", "ss-ı"],
  }
}
