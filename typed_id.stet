// Turns the ids that a caller typed into the capitals that they stand for.

must only panic explicitly

import ./record { Name }

// The register and a book go by an id's capitals, and an error names it as it was typed.
pub type TypedId { pub readonly typed: Str, pub readonly capitals: Text }
  claim @capitals == @typed.upper_ascii()

pub fn TypedId.new(typed: Str) -> TypedId { TypedId { typed, capitals: typed.upper_ascii() } }

// Returns none if no benchmark could have this id.
pub fn TypedId.name(self) -> Name? { Name.of(@capitals) }

// Holds each id once, in its first spelling and in order of first mention.
pub type DistinctIds { pub readonly list: List<TypedId>, seen: Set<Text> }
  claim are_distinct(@list)
  claim every capitals: Text { @seen.has(capitals) == is_among(capitals, @list) }

pub fn DistinctIds.new() -> DistinctIds { DistinctIds { list: [], seen: Set() } }

pub fn DistinctIds.add(edit self, take id: TypedId) {
  if @seen.add(id.capitals) { @list.push(id) }
}

pub spec fn are_distinct(ids: [TypedId]) -> Bool {
  every j in 0..ids.size {
    every i in 0..j { ids[i].capitals != ids[j].capitals }
  }
}

pub spec fn is_among(capitals: Text, ids: [TypedId]) -> Bool {
  any id in ids { id.capitals == capitals }
}
