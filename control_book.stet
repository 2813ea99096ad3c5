// A control book: a job's records, each with the day on which it was fetched.

must only panic explicitly

part book_heights, book_text, book_text_laws

import time { Date }
import ./carry { Carried }
import ./datum { MixedRealizations }
import ./record { Name, Record }
import ./typed_id { DistinctIds, TypedId }

pub data Entry {
  record: Record,
  fetched_on: Date,  // The UTC day on which the register's answer came.
}

// It holds at most one record for each id, and may hold several realizations.
pub type Book { by_id: Map<Text, Entry> }
  claim every id, entry in @by_id { entry.record.id == id }

pub Book is Equal

pub fn Book.new() -> Book { Book { by_id: Map() } }

// Lists the records with their fetch days, in byte order of id.
pub fn Book.entries(self) -> List<Entry> {
  claim is_ascending(result) and @holds_exactly(result)

  @by_id.values().sorted_by(entry => entry.record.id[..])
}

spec fn is_ascending(entries: [Entry]) -> Bool {
  every j in 0..entries.size {
    every i in 0..j { entries[i].record.id < entries[j].record.id }
  }
}

spec fn Book.holds_exactly(self, entries: [Entry]) -> Bool {
  invents_none = every entry in entries { @by_id.get(entry.record.id) == entry }
  omits_none = every _, entry in @by_id { entries.has(entry) }
  invents_none and omits_none
}

internal fn Book.get(self, capitals: Str) -> read Entry? { @by_id.get(capitals) }

internal fn Book.put(edit self, take entry: Entry) { @by_id[entry.record.id] = entry }

internal fn Book.remove(edit self, capitals: Str) -> Entry? { @by_id.swap_remove(capitals) }
