// A whole request, which gives a record for each of its ids or else fails.

part of benchmarks

import grants
import tasks
import ./typed_id { TypedId }

// Returns the published record for each id, in order, whatever their realizations. It stops at the
// first that can't be fetched. Use it with `carry_all` to carry the same records to several days.
// In an id, a to z stand for their capitals.
pub fn fetch_records(ids: [Text]) -> List<Record> fails FetchError
    uses grants.Site, Pace, Clock, tasks {
  claim if succeeds { are_records_of(result, ids) }
  claim if succeeds {
    every published in result { was_fetched(published) }
  }

  claim if fails FetchError(error) { is_to_blame(error, ids) and has_paused_if_busy(error.reason) }

  // Nothing is fetched for a request that has an invalid id, or after a fetch has failed.
  claim before fetch(_) {
    fetch never failed and every typed in ids { record.is_name(typed.upper_ascii()) }
  }

  claim before fetch(name) { is_asked_for(name, ids) and not fetch(name) called }
  claim before grants.Site.send(_, path, _) { is_first_request_for_one_of(ids, path) }
  claim before grants.Site.send(_, _, _) { last Pace.take_turn returned :allowed(_) }

  // It sets no deadline of its own, which would refuse a long request.
  claim never uses tasks except [fetch]

  // Only a fetch takes a turn, ends one or starts a pause.
  claim never uses Pace except [fetch]

  // A mistyped id is found before any of the rate is spent.
  names = ids.map(typed => name_of(typed))

  var fetched = Map<Name, Record>()
  for at, name in names {
    invariant every fetch(earlier) returned _ { fetched.has(earlier) }
    invariant fetch never failed
    invariant every grants.Site.send(_, path, _) returned _ {
      any earlier, _ in fetched { path == "/benchmarks/" + earlier }
    }

    invariant every _, published in fetched { was_fetched(published) }

    // These mention no calls, so that a project that adds this package can prove the result's ids.
    invariant every earlier, published in fetched { published.id == earlier }
    invariant every earlier in names[..at] { fetched.has(earlier) }

    if not fetched.has(name) {
      fetched[name] = fetch(name) catch reason { fail FetchError { id: ids[at], reason } }
    }
  }

  names.map(name => fetched[name])
}

fn name_of(typed: Str) -> Name fails FetchError {
  Name.of(TypedId.new(typed).capitals) else fail FetchError { id: typed, reason: :invalid_id }
}

spec fn are_records_of(records: [Record], ids: [Text]) -> Bool {
  records.size == ids.size and every i in 0..ids.size { records[i].id == ids[i].upper_ascii() }
}

// The error names an id as it was typed, which is invalid or else failed for that very reason.
spec fn is_to_blame(error: FetchError, ids: [Text]) -> Bool {
  capitals = error.id.upper_ascii()
  has_failed = any fetch(name) failed reason { name == capitals and reason == error.reason }
  ids.has(error.id)
    and if error.reason is :invalid_id { not record.is_name(capitals) } else { has_failed }
}
