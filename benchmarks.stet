// Fetches benchmark heights of record, and carries them to the day of observation.

pub module

must only panic explicitly

part fetch, fetch_answer, fetch_error, fetch_records, fetch_specs, fill_fetches, filling, pace

import grants
import time { Date }
import ./carry
import ./control_book
import ./datum
import ./record

// Every request to the register goes through the one function that waits for a turn.
claim never uses grants.Site except [fetch]

// Every fetch goes through a function that remembers what it has fetched.
claim never uses fetch except [fetch_records, fill]

pub type Name = record.Name
pub type Height = record.Height
pub type HeightSigma = record.HeightSigma
pub type Rate = record.Rate
pub type RateSigma = record.RateSigma
pub type Record = record.Record
pub type Field = record.Field
pub type ParseError = record.ParseError
pub type Carried = carry.Carried
pub type MixedRealizations = datum.MixedRealizations
pub type Book = control_book.Book
pub type Entry = control_book.Entry
pub type BookHeight = control_book.BookHeight
pub type NotInBook = control_book.NotInBook
pub type BookError = control_book.BookError
pub type Flaw = control_book.Flaw

// Fetches these benchmarks, and returns each as it stands on the day of observation. There's one
// height for each id, in the same order, though an id that's repeated is fetched only once. In an
// id, a to z stand for their capitals.
pub fn heights_at(ids: [Text], observed: Date) -> List<Carried> fails FetchError | MixedRealizations
    uses grants.Site, Pace, Clock, tasks {
  claim if succeeds {
    result.size == ids.size and every i in 0..ids.size { result[i].id == ids[i].upper_ascii() }
  }

  claim if succeeds {
    every a in result {
      every b in result { a.realization == b.realization }
    }
  }

  claim if succeeds {
    any fetch_records(_) returned records { are_carried(result, records, observed) }
  }

  claim if fails MixedRealizations(mixed) {
    any fetch_records(_) returned records {
      are_records_of(records, ids)
        and not datum.share_a_realization(records)
        and datum.names_exactly(mixed.ids_by_realization, records)
    }
  }

  claim if fails FetchError(error) { is_to_blame(error, ids) and has_paused_if_busy(error.reason) }

  claim fetch_records.calls.size <= 1
  claim before fetch_records(asked) { asked == ids }
  claim before grants.Site.send(_, path, _) { is_first_request_for_one_of(ids, path) }
  claim before grants.Site.send(_, _, _) { last Pace.take_turn returned :allowed(_) }
  claim never uses tasks except [fetch_records]
  claim never uses Pace except [fetch_records]

  carry_all(fetch_records(ids), observed)
}

// Carries records that you already have to the day of observation, and returns them in the same
// order.
pub fn carry_all(records: [Record], observed: Date) -> List<Carried> fails MixedRealizations {
  claim succeeds == datum.share_a_realization(records)
  claim if fails MixedRealizations(mixed) { datum.names_exactly(mixed.ids_by_realization, records) }
  claim if succeeds { are_carried(result, records, observed) }

  // Heights that can't be compared never end up in one answer.
  claim if succeeds {
    every a in result {
      every b in result { a.realization == b.realization }
    }
  }

  datum.require_one_realization(records)
  records.map(published => carry.carry(published, observed))
}

spec fn are_carried(heights: [Carried], records: [Record], observed: Date) -> Bool {
  heights.size == records.size
    and every i in 0..records.size { carry.is_carried(heights[i], records[i], observed) }
}
