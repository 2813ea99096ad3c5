// Fills a control book from the register, and reports whatever it couldn't fetch.

part of benchmarks

import grants
import tasks
import ./typed_id { DistinctIds, TypedId }

pub data Filled { book: Book, report: Report }

// Each list is in the order in which the ids were first mentioned.
pub data Report {
  problems: List<Problem> = [],
  revised: List<Revision> = [],  // The held records that the register has changed.
  withdrawn: List<Record> = [],  // The held records that a 404 removed.
}

pub data Revision { previous: Record, current: Record }

// The id is as the caller first typed it.
pub data Problem { id: Text, cause: Cause }

pub type Cause =
  | failed(Reason)  // The id is invalid, or its fetch failed.
  | not_tried       // It needed a fetch, but fetching had stopped.

pub Problem is Shown {
  fn text(self) -> Text {
    match @cause {
      :failed(reason) => "{FetchError { id: @id, reason }}"
      :not_tried => "benchmark {@id} wasn't tried, since fetching had stopped"
    }
  }
}

// Fetches the benchmarks that the book lacks, or that it fetched before `fresh_since`, and goes on
// past those that fail. It stops fetching if the register is busy or down, or no turn comes in
// time. Fill the book again to get the rest. A 404 removes its record, unless the fill fetches no
// record and would remove several. In an id, a to z stand for their capitals.
pub fn fill(take book: Book, ids: [Text], fresh_since: Date? = none) -> Filled
    uses grants.Site, Pace, Clock, tasks {
  // No id is dropped, and no record goes or changes, without a word in the report.
  claim every typed in ids {
    is_accounted_for(typed.upper_ascii(), result, book, fresh_since)
  }

  claim every capitals: Text { is_as_reported(capitals, result, book) }

  // A fill that fetches no record removes one at most.
  claim if fetch never returned _ { loses_one_at_most(result.book, book) }

  // Each good answer is kept.
  claim every fetch(name) returned answer { result.book.get(name)?.record == answer }

  // The report makes nothing up, and only a 404 withdraws a record.
  claim every problem in result.report.problems {
    ids.has(problem.id) and has_its_real_cause(problem)
  }

  claim every gone in result.report.withdrawn {
    was_unknown(gone.id) and is_lost(gone.id, result.book, book)
  }

  claim before fetch(name) { is_asked_for(name, ids) and not fetch(name) called }
  claim before fetch(name) { not needs_no_fetch(name, book, fresh_since) }
  claim before fetch(_) { not was_told_to_stop() }
  claim before grants.Site.send(_, path, _) { is_first_request_for_one_of(ids, path) }
  claim before grants.Site.send(_, _, _) { last Pace.take_turn returned :allowed(_) }

  // It sets no deadline of its own, and only a fetch takes a turn, ends one or starts a pause.
  claim never uses tasks except [fetch]
  claim never uses Pace except [fetch]

  answers = fetch_each(ids_to_fetch(ids, book, fresh_since))
  gone = believed_404s(answers, book)

  var filled = Filled { book, report: Report { problems: answers.problems } }
  filled.keep(answers.fetched)
  filled.withdraw(gone)
  filled
}

fn ids_to_fetch(ids: [Text], book: Book, fresh_since: Date?) -> DistinctIds {
  claim are_the_ids_to_fetch(result, ids, book, fresh_since)

  var wanted = DistinctIds.new()
  for at, typed in ids {
    invariant are_the_ids_to_fetch(wanted, ids[..at], book, fresh_since)

    id = TypedId.new(typed)
    if not wanted.has(id.capitals) and needs_a_fetch(id, book, fresh_since) { wanted.add(id) }
  }

  wanted
}

fn needs_a_fetch(id: TypedId, book: Book, fresh_since: Date?) -> Bool {
  held = book.get(id.capitals) else return true
  fresh_since is some(day) and held.fetched_on < day
}

// Returns the ids whose records the fill removes. A server at a wrong address answers 404 to
// everything, and that mustn't empty the book.
fn believed_404s(answers: Answers, book: Book) -> List<Text> {
  held = answers.unknown.filter(name => book.get(name) is not none)
  if answers.fetched.is_empty() and held.size > 1 { [] } else { held }
}

fn Filled.keep(edit self, fetched: Map<Text, Entry>) {
  proved require every name, entry in fetched { entry.record.id == name }
  claim @has_kept(fetched, old self)

  for name, entry in fetched {
    invariant every other: Text {
      if fetched.get(other) is some(kept) and not _rest.has(other) {
        @has_put(kept, old self)
      } else {
        @book.get(other) == (old self).book.get(other)
      }
    }

    if @book.get(name) is some(held) and held.record != entry.record {
      @report.revised.push(Revision { previous: held.record, current: entry.record })
    }

    @book.put(entry)
  }
}

fn Filled.withdraw(edit self, names: [Text]) {
  claim @has_withdrawn(names, old self)

  for at, name in names {
    invariant @has_withdrawn(names[..at], old self)

    if @book.remove(name) is some(held) { @report.withdrawn.push(held.record) }
  }
}

spec fn is_accounted_for(capitals: Text, filled: Filled, book: Book, fresh_since: Date?) -> Bool {
  is_kept =
    needs_no_fetch(capitals, book, fresh_since) and filled.book.get(capitals) == book.get(capitals)
  is_new = filled.book.get(capitals) is some(held) and was_fetched(held.record)
  is_kept or is_new or is_listed(capitals, filled.report.problems)
}

spec fn are_the_ids_to_fetch(
  wanted: DistinctIds,
  ids: [Text],
  book: Book,
  fresh_since: Date?,
) -> Bool {
  omits_none = every typed in ids {
    needs_no_fetch(typed.upper_ascii(), book, fresh_since) or wanted.has(typed.upper_ascii())
  }

  invents_none = every capitals, typed in wanted.spellings {
    ids.has(typed) and not needs_no_fetch(capitals, book, fresh_since)
  }

  omits_none and invents_none
}

spec fn needs_no_fetch(capitals: Text, book: Book, fresh_since: Date?) -> Bool {
  book.get(capitals) is some(held) and not (fresh_since is some(day) and held.fetched_on < day)
}

// What the book has for this id is as it was, or came from the register. The report has any record
// that's no longer there.
spec fn is_as_reported(capitals: Text, filled: Filled, book: Book) -> Bool {
  if filled.book.get(capitals) == book.get(capitals) {
    true
  } else if filled.book.get(capitals) is some(held) {
    was_fetched(held.record)
      and if book.get(capitals) is some(lost) and lost.record != held.record {
        filled.report.revised.has(Revision { previous: lost.record, current: held.record })
      } else {
        true
      }
  } else {
    book.get(capitals) is some(lost) and filled.report.withdrawn.has(lost.record)
  }
}

spec fn loses_one_at_most(later: Book, earlier: Book) -> Bool {
  every a: Text {
    every b: Text {
      if is_lost(a, later, earlier) and is_lost(b, later, earlier) { a == b } else { true }
    }
  }
}

spec fn is_lost(capitals: Text, later: Book, earlier: Book) -> Bool {
  earlier.get(capitals) is not none and later.get(capitals) is none
}

// The book has these entries, and `revised` has any record that they replaced. The rest of the book
// and the other lists are as they were.
spec fn Filled.has_kept(self, fetched: Map<Text, Entry>, earlier: Filled) -> Bool {
  omits_none = every name: Text {
    if fetched.get(name) is some(entry) {
      @has_put(entry, earlier)
    } else {
      @book.get(name) == earlier.book.get(name)
    }
  }

  omits_none
    and @report.problems == earlier.report.problems
    and @report.withdrawn == earlier.report.withdrawn
}

spec fn Filled.has_put(self, entry: Entry, earlier: Filled) -> Bool {
  @book.get(entry.record.id) == entry
    and if earlier.book.get(entry.record.id) is some(lost) and lost.record != entry.record {
      @report.revised.has(Revision { previous: lost.record, current: entry.record })
    } else {
      true
    }
}

// These ids' records have moved from the book to the report, and nothing else has changed.
spec fn Filled.has_withdrawn(self, names: [Text], earlier: Filled) -> Bool {
  omits_none = every name: Text {
    if names.has(name) and earlier.book.get(name) is some(held) {
      @book.get(name) is none and @report.withdrawn.has(held.record)
    } else {
      @book.get(name) == earlier.book.get(name)
    }
  }

  invents_none = every gone in @report.withdrawn {
    earlier.report.withdrawn.has(gone)
      or (names.has(gone.id) and is_lost(gone.id, @book, earlier.book))
  }

  omits_none
    and invents_none
    and @report.problems == earlier.report.problems
    and @report.revised == earlier.report.revised
}
