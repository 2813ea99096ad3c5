// Refuses records that come from more than one datum realization.

must only panic explicitly

import ./record { Name, Record }

// Every benchmark of the request is named, since only the surveyor knows which realization is the
// one that they want. The realizations, and the ids in each, are in the order of first mention.
pub data MixedRealizations { ids_by_realization: Map<Name, Set<Name>> }

pub MixedRealizations is Shown {
  fn text(self) -> Text {
    groups =
      @ids_by_realization.map((realization, ids) => "{realization} has {ids.keys().join(", ")}")
    "the benchmarks come from different datum realizations: {groups.join("; ")}"
  }
}

pub fn require_one_realization(records: [Record]) fails MixedRealizations {
  claim succeeds == share_a_realization(records)
  claim if fails MixedRealizations(mixed) { names_exactly(mixed.ids_by_realization, records) }

  if records.any(record => record.realization != records[0].realization) {
    fail MixedRealizations { ids_by_realization: group_by_realization(records) }
  }
}

fn group_by_realization(records: [Record]) -> Map<Name, Set<Name>> {
  claim names_exactly(result, records)

  var groups = Map<Name, Set<Name>>()
  for at, record in records {
    invariant names_exactly(groups, records[..at])

    groups.get_or_insert(record.realization, Set()).add(record.id)
  }

  groups
}

pub spec fn share_a_realization(records: [Record]) -> Bool {
  every a in records {
    every b in records { a.realization == b.realization }
  }
}

// Each benchmark is listed under its own realization, and nothing else is listed.
pub spec fn names_exactly(groups: Map<Name, Set<Name>>, records: [Record]) -> Bool {
  omits_none = every record in records {
    groups.get(record.realization) is some(ids) and ids.has(record.id)
  }

  invents_none = every realization, ids in groups {
    every id in ids {
      any record in records { record.id == id and record.realization == realization }
    }
  }

  has_no_empty_group = every realization, _ in groups {
    any record in records { record.realization == realization }
  }

  omits_none and invents_none and has_no_empty_group
}
