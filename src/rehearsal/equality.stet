// Whether two values are the same, for a cache's keys and for the choice of a subcommand.
part of rehearsal

// By identity, an instance's __eq__ has no say.
type Matching = by_equality | by_identity

// Returns none if only a real run could tell.
fn Rehearsal.are_same(self, first: Value, second: Value, matching: Matching) -> Bool? {
  if first.is_true() is some(truth) and second.is_true() == (not truth) { return false }
  if is_definite(first) and first == second { return true }
  if @matches_only_itself(first, matching) and @matches_only_itself(second, matching) {
    false
  } else {
    none
  }
}

// Whether it stands for just one value.
fn is_definite(value: Value) -> Bool {
  value is :nothing
    | :constant(_, _)
    | :text(_)
    | :module(_)
    | :outside(_)
    | :decorator(_)
    | :function(_)
    | :object(:class(_) | :instance(_, some(_)))
}

fn Rehearsal.matches_only_itself(self, value: Value, matching: Matching) -> Bool {
  match value {
    :constant("True" | "False", _) => false  // They're equal to 1 and 0.
    :outside(_) | :decorator(_) => false
    :object(:instance(class, some(_))) =>
      matching is :by_identity or @find_member(class, "__eq__") is none
    else => is_definite(value)
  }
}
