// Carries the records of a control book to their days of observation, with no network.

part of control_book

// A height, with the record that it came from and that record's fetch day.
pub data BookHeight { carried: Carried, record: Record, fetched_on: Date }

// Each id that the book lacks is named once, as it was first typed, in the order of first mention.
pub data NotInBook { ids: List<Text> }

pub NotInBook is Shown {
  fn text(self) -> Text { "the control book lacks {@ids.join(", ")}" }
}

// Returns a height for each pair of an id and its day of observation, in the same order. In an id,
// a to z stand for their capitals.
pub fn Book.heights(self, observations: [(Text, Date)]) -> List<BookHeight>
    fails NotInBook | MixedRealizations {
  claim (fails NotInBook { .. }) == any pair in observations { not @holds(pair.0) }
  claim if fails NotInBook(refusal) { @lacks_exactly(refusal.ids, observations) }

  claim if fails MixedRealizations(mixed) {
    records = observations.map(pair => @by_id[pair.0.upper_ascii()].record)
    not datum.share_a_realization(records)
      and datum.names_exactly(mixed.ids_by_realization, records)
  }

  claim if succeeds {
    result.size == observations.size
      and every i in 0..result.size { @gives(result[i], observations[i].0, observations[i].1) }
  }

  // Heights that can't be compared never end up in one answer.
  claim if succeeds {
    every a in result {
      every b in result { a.carried.realization == b.carried.realization }
    }
  }

  entries = @entries_for(observations)
  datum.require_one_realization(entries.map(entry => entry.record))
  List.filled_by(entries.size, at => entries[at].height_at(observations[at].1))
}

fn Book.entries_for(self, observations: [(Text, Date)]) -> List<read Entry> fails NotInBook {
  claim fails == any pair in observations { not @holds(pair.0) }
  claim if fails NotInBook(refusal) { @lacks_exactly(refusal.ids, observations) }
  claim if succeeds { @are_entries_for(result, observations) }

  var entries = List<read Entry>(), lacking = DistinctIds.new()
  for at, pair in observations {
    invariant if lacking.spellings.is_empty() { @are_entries_for(entries, observations[..at]) }
    invariant every capitals, typed in lacking.spellings {
      not @by_id.has(capitals) and any earlier in observations { earlier.0 == typed }
    }

    invariant every earlier in observations[..at] {
      @holds(earlier.0) or lacking.has(earlier.0.upper_ascii())
    }

    id = TypedId.new(pair.0)
    if @by_id.get(id.capitals) is some(entry) { entries.push(entry) } else { lacking.add(id) }
  }

  if not lacking.spellings.is_empty() { fail NotInBook { ids: lacking.as_typed() } }
  entries
}

// However an id is typed, it gets the height and uncertainty that its capitals get.
pub proof fn spelling_is_ignored(book: Book, typed: [(Text, Date)], capitals: [(Text, Date)]) {
  require typed.size == capitals.size
  require every i in 0..typed.size {
    capitals[i].0 == typed[i].0.upper_ascii() and capitals[i].1 == typed[i].1
  }

  claim if book.heights(capitals) returns heights { book.heights(typed) returns heights }

  prove every i in 0..typed.size { capitals[i].0.upper_ascii() == typed[i].0.upper_ascii() }

  if book.heights(capitals) returns wanted {
    if book.heights(typed) returns got {
      prove every i in 0..got.size { got[i] == wanted[i] } by {
        carry.has_one_answer(got[i].carried, wanted[i].carried, got[i].record, typed[i].1)
      }
    }
  }
}

spec fn Book.holds(self, typed: Text) -> Bool { @by_id.has(typed.upper_ascii()) }

spec fn Book.are_entries_for(self, entries: [read Entry], observations: [(Text, Date)]) -> Bool {
  entries.size == observations.size
    and every i in 0..entries.size { @by_id.get(observations[i].0.upper_ascii()) == entries[i] }
}

spec fn Book.lacks_exactly(self, ids: [Text], observations: [(Text, Date)]) -> Bool {
  omits_none = every pair in observations {
    @holds(pair.0) or any typed in ids { typed.upper_ascii() == pair.0.upper_ascii() }
  }

  invents_none = every typed in ids {
    not @holds(typed) and any pair in observations { pair.0 == typed }
  }

  omits_none and invents_none
}

// The height is for this id, and is carried from the very record and fetch day that it names.
spec fn Book.gives(self, height: BookHeight, typed: Text, observed: Date) -> Bool {
  height.carried.id == typed.upper_ascii()
    and @by_id.get(typed.upper_ascii()) is some(held)
    and held.record == height.record
    and held.fetched_on == height.fetched_on
    and carry.is_carried(height.carried, height.record, observed)
}

fn Entry.height_at(self, observed: Date) -> BookHeight {
  BookHeight { carried: carry.carry(@record, observed), record: @record, fetched_on: @fetched_on }
}
