// What can be wrong with markup, and where.

pub type ProblemKind =
  // A tag is malformed, or a `<` starts no tag.
  | syntax
  | repeated_attribute

// A problem as it's first found. `at` is a byte offset in the markup, and `related` has the offsets
// of the other tags that are involved.
pub data Finding { kind: ProblemKind, message: Text, at: Size, related: List<Size> = [] }
