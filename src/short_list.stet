// Finds the exceptions that the whole family can do without.
part of redundancy

// An exception that's redundant in every weight that has it.
pub data Dispensable {
  rule: Rule,
  weight_indexes: List<Size>,  // The weights that have it, in order.
  reason: Reason?,             // This is none if it varies by weight.
  // These are like a Redundant's marks, but are for removing the short list's exceptions, each from
  // every weight. A weight's own marks won't do, since they count on others going too.
  is_needed_without_others: Bool,
  must_go_first: Bool,
}

// Returns the family's dispensable exceptions, sorted by name.
pub fn short_list(weights: [Weight]) -> List<Dispensable> {
  exceptions = dispensable_exceptions(weights).sorted_by(rule => "{rule}")
  tidy = tidied_together(weights, exceptions)
  exceptions.map(rule => Dispensable.new(weights, tidy, rule))
}

fn Dispensable.new(weights: [Weight], tidy: [Weight], rule: Rule) -> Dispensable {
  weight_indexes = weights_with(weights, rule)
  Dispensable {
    rule,
    weight_indexes,
    reason: common_reason(weight_indexes.map(at => reason_for(weights[at], rule))),
    is_needed_without_others: tidy.any(weight => weight.rules.has(rule)),
    must_go_first: weight_indexes.any(
      at => would_take_effect(tidy[at], rule, weights[at].rules[rule])
    ),
  }
}

fn dispensable_exceptions(weights: [Weight]) -> List<Rule> {
  var rules = Set<Rule>()
  for weight in weights { rules.extend(weight.rules.keys()) }
  rules.keys().filter(rule => rule.is_exception() and changes_no_weight(weights, rule))
}

fn changes_no_weight(weights: [Weight], rule: Rule) -> Bool {
  weights.all(weight => not weight.rules.has(rule) or changes_nothing(weight, rule))
}

// This is like `tidied`, but a candidate goes from all the weights or from none.
fn tidied_together(weights: [Weight], candidates: [Rule]) -> List<Weight> {
  var tidy = copy weights
  for rule in candidates.sorted_by(rule => rule.strength()) {
    remove_if_dispensable(edit tidy, rule)
  }

  tidy
}

fn remove_if_dispensable(edit weights: [Weight], rule: Rule) {
  if not changes_no_weight(weights, rule) { return }
  for edit weight in weights { _ = weight.rules.swap_remove(rule) }
}

fn weights_with(weights: [Weight], rule: Rule) -> List<Size> {
  var found = List<Size>()
  for at, weight in weights {
    if weight.rules.has(rule) { found.push(at) }
  }

  found
}

fn common_reason(reasons: [Reason]) -> Reason? {
  first = try reasons.first()
  if reasons.all(other => other.is_same_as(first)) { first } else { none }
}

// The order of the rules that would take over only shows how a weight lists a group's letters.
fn Reason.is_same_as(self, other: Reason) -> Bool {
  if self is :repeats(ours) and other is :repeats(theirs) {
    Set.of(ours) == Set.of(theirs)
  } else {
    self == other
  }
}
