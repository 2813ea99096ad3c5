// Makes a fill's fetches, and decides when to stop making them. It knows nothing of the book.

part of benchmarks

import grants
import tasks
import ./typed_id { TypedId, are_distinct, is_among }

// What came of a fill's fetches. Each part is in the order of its ids.
type Answers {
  fetched: Map<Text, Entry> = Map(),
  problems: List<Problem> = [],
  unknown: List<Text> = [],  // The capitals of those problems' ids that got a 404.
}

// This many fetches in a row that find the register down stop a fill.
const max_outages = 3

// How many of the latest fetches, in a row, found the register down.
type Outages = Int where 0 <= it < max_outages
type Progress = going(Outages) | stopped

// Fetches these ids in order, and goes on past those that fail until it has to stop.
fn fetch_each(ids: [TypedId]) -> Answers {
  proved require are_distinct(ids)
  claim result.omit_nothing(ids) and result.invent_nothing(ids)

  claim before fetch(name) { is_among(name, ids) and not fetch(name) called }
  claim before fetch(_) { not was_told_to_stop() }
  claim before grants.Site.send(_, path, _) {
    is_path_of_one_of(ids, path) and grants.Site.send(_, path, _) never called
  }

  claim before grants.Site.send(_, _, _) { last Pace.take_turn returned :allowed(_) }

  var answers = Answers {}, progress = Progress.going(0)
  for at, id in ids {
    invariant answers.omit_nothing(ids[..at]) and answers.invent_nothing(ids[..at])
    invariant has_asked_only_for(ids[..at])
    invariant if progress is :stopped { has_cause_to_stop() } else { not was_told_to_stop() }

    name = id.name() else {
      answers.note_problem(id, :failed(:invalid_id))
      continue
    }

    :going(outages) = progress else {
      answers.note_problem(id, :not_tried)
      continue
    }

    published = fetch(name) catch error {
      answers.note_problem(id, :failed(error.reason))
      progress = after_failure(outages, error.reason)
      continue
    }

    answers.fetched[name] = Entry { record: published, fetched_on: time.date(Clock.now()) }
    progress = :going(0)
  }

  answers
}

fn Answers.note_problem(edit self, id: TypedId, take cause: Cause) {
  if cause is :failed(:unknown) { @unknown.push(id.capitals) }
  @problems.push(Problem { id: id.typed, cause })
}

fn after_failure(outages: Outages, reason: Reason) -> Progress {
  if reason is :busy(_) | :no_turn(_) { return :stopped }
  if not is_outage(reason) { return :going(0) }
  if outages + 1 < max_outages { :going(outages + 1) } else { :stopped }
}

// A 500 is about its one benchmark.
fn is_outage(reason: Reason) -> Bool {
  reason is :no_answer(_) or (reason is :status(status) and status > 500)
}

// Each id was fetched or is listed, and each good answer is kept.
spec fn Answers.omit_nothing(self, ids: [TypedId]) -> Bool {
  omits_no_id = every id in ids {
    @fetched.has(id.capitals) or is_listed(id.capitals, @problems)
  }

  omits_no_record = every fetch(name) returned answer { @fetched.get(name)?.record == answer }
  omits_no_id and omits_no_record
}

spec fn Answers.invent_nothing(self, ids: [TypedId]) -> Bool {
  invents_no_record = every name, entry in @fetched {
    entry.record.id == name and was_fetched(entry.record) and is_among(name, ids)
  }

  invents_no_problem = every problem in @problems {
    has_its_real_cause(problem) and any id in ids { id.typed == problem.id }
  }

  invents_no_404 = every name in @unknown {
    was_unknown(name) and is_listed(name, @problems) and not @fetched.has(name)
  }

  invents_no_record and invents_no_problem and invents_no_404
}

spec fn has_asked_only_for(ids: [TypedId]) -> Bool {
  every fetch(name) returned _ { is_among(name, ids) }
    and every fetch(name) failed _ { is_among(name, ids) }
    and every grants.Site.send(_, path, _) returned _ { is_path_of_one_of(ids, path) }
}

spec fn is_path_of_one_of(ids: [TypedId], path: Str) -> Bool {
  any id in ids { path == "/benchmarks/" + id.capitals }
}

spec fn is_listed(capitals: Text, problems: [Problem]) -> Bool {
  any problem in problems { problem.id.upper_ascii() == capitals }
}

spec fn has_its_real_cause(problem: Problem) -> Bool {
  capitals = problem.id.upper_ascii()
  match problem.cause {
    :failed(:invalid_id) => not record.is_name(capitals)
    :failed(reason) => any fetch(name) failed error { name == capitals and error.reason == reason }
    :not_tried => has_cause_to_stop()
  }
}

spec fn was_unknown(capitals: Text) -> Bool {
  any fetch(name) failed error { name == capitals and error.reason is :unknown }
}

spec fn has_cause_to_stop() -> Bool { was_told_to_stop() or has_met_an_outage() }

spec fn was_told_to_stop() -> Bool {
  any fetch(_) failed error { error.reason is :busy(_) | :no_turn(_) }
}

// Any other failure is about its own benchmark, and is no reason to leave another untried.
spec fn has_met_an_outage() -> Bool {
  any fetch(_) failed error {
    error.reason is :no_answer(_) or (error.reason is :status(status) and status >= 501)
  }
}
