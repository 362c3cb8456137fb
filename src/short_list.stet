// Finds the exceptions that the whole family can do without.
part of redundancy

// An exception that's redundant in every weight that has it.
pub data Dispensable {
  rule: Rule,
  weight_indexes: List<Size>,  // The weights that have it, in order.
  reason: Reason?,             // This is none if it varies by weight.
}

// Returns the family's dispensable exceptions, sorted by name.
pub fn short_list(weights: [Weight]) -> List<Dispensable> {
  dispensable_exceptions(weights).sorted_by(rule => "{rule}").map(rule => {
    weight_indexes = weights_with(weights, rule)
    reasons = weight_indexes.map(at => reason_for(weights[at], rule))
    Dispensable { rule, weight_indexes, reason: common_reason(reasons) }
  })
}

fn dispensable_exceptions(weights: [Weight]) -> List<Rule> {
  var rules = Set<Rule>()
  for weight in weights { rules.extend(weight.rules.keys()) }
  rules.keys().filter(rule => rule.is_exception() and changes_no_weight(weights, rule))
}

fn changes_no_weight(weights: [Weight], rule: Rule) -> Bool {
  weights.all(weight => not weight.rules.has(rule) or changes_nothing(weight, rule))
}

fn weights_with(weights: [Weight], rule: Rule) -> List<Size> {
  var found = List<Size>()
  for at, weight in weights {
    if weight.rules.has(rule) { found.push(at) }
  }

  found
}

fn common_reason(reasons: [Reason]) -> Reason? {
  first = try reasons.first()
  if reasons.all(other => other.is_same_as(first)) { first } else { none }
}

// The order of the rules that would take over only shows how a weight lists a group's letters.
fn Reason.is_same_as(self, other: Reason) -> Bool {
  if self is :repeats(ours) and other is :repeats(theirs) {
    Set.of(ours) == Set.of(theirs)
  } else {
    self == other
  }
}
