// Carries the records of a control book to their days of observation, with no network.

part of control_book

// A height, with the record that it came from and that record's fetch day.
pub data BookHeight { carried: Carried, record: Record, fetched_on: Date }

// Each id that the book lacks is named once, in the order of first mention.
pub data NotInBook { ids: List<Text> }

pub NotInBook is Shown {
  fn text(self) -> Text { "the control book lacks {@ids.join(", ")}" }
}

// Returns a height for each pair of an id and its day of observation, in the same order.
pub fn Book.heights(self, observations: [(Text, Date)]) -> List<BookHeight>
    fails NotInBook | MixedRealizations {
  var lacking = Set<Text>()
  for (id, _) in observations {
    if not @by_id.has(id) { lacking.add(id) }
  }

  if not lacking.is_empty() { fail NotInBook { ids: lacking.keys() } }

  datum.require_one_realization(observations.map(((id, _)) => @by_id[id].record))
  observations.map(((id, observed)) => @by_id[id].height_at(observed))
}

fn Entry.height_at(self, observed: Date) -> BookHeight {
  BookHeight { carried: carry.carry(@record, observed), record: @record, fetched_on: @fetched_on }
}
