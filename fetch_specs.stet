// The terms that the claims about a fetch, a request and a fill share.

part of benchmarks

import grants

spec fn is_asked_for(name: Text, ids: [Text]) -> Bool {
  any typed in ids { typed.upper_ascii() == name }
}

// This is about what the register sees, whichever function sends it.
spec fn is_first_request_for_one_of(ids: [Text], path: Str) -> Bool {
  is_wanted = any typed in ids { path == "/benchmarks/" + typed.upper_ascii() }
  is_wanted and grants.Site.send(_, path, _) never called
}

spec fn was_fetched(published: Record) -> Bool {
  any fetch(_) returned answer { answer == published }
}

// A program that's told :busy can't go straight back to the register, from any of its tasks.
spec fn has_paused_if_busy(reason: Reason) -> Bool {
  if reason is :busy(wait) { wait > 0s and Pace.pause(wait) returned _ } else { true }
}
