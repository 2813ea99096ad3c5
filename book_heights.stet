// Carries the records of a control book to their days of observation, with no network.

part of control_book

// A height, with the record that it came from and that record's fetch day.
pub data BookHeight { carried: Carried, record: Record, fetched_on: Date }

// Each id that the book lacks is named once, as it was first typed, in the order of first mention.
pub data NotInBook { ids: List<Text> }

pub NotInBook is Shown {
  fn text(self) -> Text { "the control book lacks {@ids.join(", ")}" }
}

// Returns a height for each pair of an id and its day of observation, in the same order. In an id,
// a to z stand for their capitals.
pub fn Book.heights(self, observations: [(Text, Date)]) -> List<BookHeight>
    fails NotInBook | MixedRealizations {
  claim (fails NotInBook { .. }) == any pair in observations { not @holds(pair.0) }
  claim if fails NotInBook(refusal) { @lacks_exactly(refusal.ids, observations) }

  claim if fails MixedRealizations(mixed) {
    records = @records_for(observations)
    not datum.share_a_realization(records)
      and datum.names_exactly(mixed.ids_by_realization, records)
  }

  claim if succeeds {
    result.size == observations.size
      and every i in 0..result.size { @gives(result[i], observations[i].0, observations[i].1) }
  }

  // Heights that can't be compared never end up in one answer.
  claim if succeeds {
    every a in result {
      every b in result { a.carried.realization == b.carried.realization }
    }
  }

  // This maps each id's capitals to its first spelling.
  var lacking = Map<Text, Text>()
  for at, (typed, _) in observations {
    invariant every id, named in lacking {
      id == named.upper_ascii()
        and not @holds(named)
        and any pair in observations { pair.0 == named }
    }

    invariant every pair in observations[..at] {
      @holds(pair.0) or lacking.has(pair.0.upper_ascii())
    }

    id = typed.upper_ascii()
    if not @by_id.has(id) and not lacking.has(id) { lacking[id] = typed }
  }

  if not lacking.is_empty() { fail NotInBook { ids: lacking.values() } }

  datum.require_one_realization(@records_for(observations))
  observations.map(((id, observed)) => @by_id[id.upper_ascii()].height_at(observed))
}

fn Book.records_for(self, observations: [(Text, Date)]) -> List<Record> {
  require every pair in observations { @by_id.has(pair.0.upper_ascii()) }
  claim result.size == observations.size
  claim every i in 0..result.size { result[i] == @by_id[observations[i].0.upper_ascii()].record }

  observations.map(((id, _)) => @by_id[id.upper_ascii()].record)
}

spec fn Book.holds(self, typed: Text) -> Bool { @by_id.has(typed.upper_ascii()) }

spec fn Book.lacks_exactly(self, ids: [Text], observations: [(Text, Date)]) -> Bool {
  omits_none = every pair in observations {
    @holds(pair.0) or any id in ids { id.upper_ascii() == pair.0.upper_ascii() }
  }

  invents_none = every id in ids {
    not @holds(id) and any pair in observations { pair.0 == id }
  }

  omits_none and invents_none
}

// The height is for this id, and is carried from the very record and fetch day that it names.
spec fn Book.gives(self, height: BookHeight, id: Text, observed: Date) -> Bool {
  height.carried.id == id.upper_ascii()
    and @by_id.get(id.upper_ascii()) is some(held)
    and held.record == height.record
    and held.fetched_on == height.fetched_on
    and carry.is_carried(height.carried, height.record, observed)
}

fn Entry.height_at(self, observed: Date) -> BookHeight {
  BookHeight { carried: carry.carry(@record, observed), record: @record, fetched_on: @fetched_on }
}
