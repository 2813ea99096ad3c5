// Makes a fill's fetches, and decides when to stop making them. It knows nothing of the book.

part of benchmarks

import grants
import tasks
import ./typed_id { DistinctIds }

// What came of a fill's fetches. Each part is in the order of its ids.
type Answers {
  fetched: Map<Text, Entry> = Map(),
  problems: List<Problem> = [],
  unknown: List<Text> = [],  // The capitals of those problems' ids that got a 404.
}

// This many fetches in a row that find the register down stop a fill.
const max_outages = 3

// How many of the latest fetches, in a row, found the register down.
type Outages = Int where 0 <= it < max_outages
type Progress = going(Outages) | stopped

// Fetches these ids in order, and goes on past those that fail until it has to stop.
fn fetch_each(ids: DistinctIds) -> Answers {
  claim every capitals, _ in ids.spellings { result.account_for(capitals) }
  claim result.keep_each_record() and result.invent_nothing(ids)

  claim before fetch(name) { ids.has(name) and not fetch(name) called }
  claim before fetch(_) { not was_told_to_stop() }
  claim before grants.Site.send(_, path, _) {
    is_path_of_one_of(ids, path) and grants.Site.send(_, path, _) never called
  }

  claim before grants.Site.send(_, _, _) { last Pace.take_turn returned :allowed(_) }

  var answers = Answers {}, progress = Progress.going(0)
  for capitals, typed in ids.spellings {
    invariant every other, _ in ids.spellings { _rest.has(other) or answers.account_for(other) }
    invariant answers.keep_each_record() and answers.invent_nothing(ids)
    invariant every other, _ in _rest { is_untouched(other) }
    invariant if progress is :stopped { has_cause_to_stop() } else { not was_told_to_stop() }

    name = Name.of(capitals) else {
      answers.note_problem(typed, :failed(:invalid_id))
      continue
    }

    :going(outages) = progress else {
      answers.note_problem(typed, :not_tried)
      continue
    }

    published = fetch(name) catch reason {
      answers.note_problem(typed, :failed(reason))
      if reason is :unknown { answers.unknown.push(name) }
      progress = after_failure(outages, reason)
      continue
    }

    answers.fetched[name] = Entry { record: published, fetched_on: time.date(Clock.now()) }
    progress = :going(0)
  }

  answers
}

fn Answers.note_problem(edit self, typed: Str, take cause: Cause) {
  @problems.push(Problem { id: typed, cause })
}

fn after_failure(outages: Outages, reason: Reason) -> Progress {
  if reason is :busy(_) | :no_turn(_) { return :stopped }
  if not is_outage(reason) { return :going(0) }
  if outages + 1 < max_outages { :going(outages + 1) } else { :stopped }
}

// A 500 is about its one benchmark.
fn is_outage(reason: Reason) -> Bool {
  reason is :no_answer(_) or (reason is :status(status) and status > 500)
}

spec fn Answers.account_for(self, capitals: Text) -> Bool {
  @fetched.has(capitals) or is_listed(capitals, @problems)
}

spec fn Answers.keep_each_record(self) -> Bool {
  every fetch(name) returned answer { @fetched.get(name)?.record == answer }
}

spec fn Answers.invent_nothing(self, ids: DistinctIds) -> Bool {
  invents_no_record = every name, entry in @fetched {
    entry.record.id == name and was_fetched(entry.record) and ids.has(name)
  }

  invents_no_problem = every problem in @problems {
    has_its_real_cause(problem) and ids.spellings.get(problem.id.upper_ascii()) == problem.id[..]
  }

  invents_no_404 = every name in @unknown {
    was_unknown(name) and is_listed(name, @problems) and not @fetched.has(name)
  }

  invents_no_record and invents_no_problem and invents_no_404
}

spec fn is_untouched(name: Text) -> Bool {
  fetch(name) never called
    and every grants.Site.send(_, path, _) returned _ { path != "/benchmarks/" + name }
}

spec fn is_path_of_one_of(ids: DistinctIds, path: Str) -> Bool {
  any capitals, _ in ids.spellings { path == "/benchmarks/" + capitals }
}

spec fn is_listed(capitals: Text, problems: [Problem]) -> Bool {
  any problem in problems { problem.id.upper_ascii() == capitals }
}

spec fn has_its_real_cause(problem: Problem) -> Bool {
  capitals = problem.id.upper_ascii()
  match problem.cause {
    :failed(:invalid_id) => not record.is_name(capitals)
    :failed(reason) => any fetch(name) failed why { name == capitals and why == reason }
    :not_tried => has_cause_to_stop()
  }
}

spec fn was_unknown(capitals: Text) -> Bool {
  any fetch(name) failed reason { name == capitals and reason is :unknown }
}

spec fn has_cause_to_stop() -> Bool { was_told_to_stop() or has_met_an_outage() }

spec fn was_told_to_stop() -> Bool {
  any fetch(_) failed reason { reason is :busy(_) | :no_turn(_) }
}

// Any other failure is about its own benchmark, and is no reason to leave another untried.
spec fn has_met_an_outage() -> Bool {
  any fetch(_) failed reason {
    reason is :no_answer(_) or (reason is :status(status) and status >= 501)
  }
}
