// Turns the ids that a caller typed into the capitals that they stand for.
//
// Throughout the package, `typed` is an id as the caller gave it, `capitals` is what that stands
// for, and `name` is capitals that are known to be valid. The public calls' `ids`, and the ids in
// their errors, are as typed.

must only panic explicitly

// The register and a book go by an id's capitals, and an error names it as it was typed.
pub type TypedId { pub readonly typed: Str, pub readonly capitals: Text }
  claim @capitals == @typed.upper_ascii()

pub fn TypedId.new(typed: Str) -> TypedId { TypedId { typed, capitals: typed.upper_ascii() } }

// Maps each id's capitals to its first spelling, in order of first mention.
pub type DistinctIds { pub readonly spellings: Map<Text, Str> }
  claim every capitals, typed in @spellings { capitals == typed.upper_ascii() }

pub fn DistinctIds.new() -> DistinctIds { DistinctIds { spellings: Map() } }

pub fn DistinctIds.has(self, capitals: Str) -> Bool { @spellings.has(capitals) }

pub fn DistinctIds.add(edit self, take id: TypedId) {
  if not @has(id.capitals) { @spellings[id.capitals] = id.typed }
}

pub fn DistinctIds.as_typed(self) -> List<Text> { @spellings.map((_, typed) => copy typed) }
