// Finds the exceptions that the whole family can do without.
part of redundancy

// An exception that's redundant in every weight that has it.
pub data ShortListRow {
  rule: Rule,
  weight_indexes: List<Size>,  // The weights that have it, in order.
  reason: Reason?,             // This is none if it varies by weight.
  // A weight's own marks won't do here, since they count on its other exceptions going too.
  mark: Mark,
}

spec fn ShortListRow.marked(self) -> Marked { Marked { rule: @rule, mark: @mark } }

spec fn is_redundant_in_all(weights: [Weight], rule: Rule) -> Bool {
  rule.letter_count() > 0
    and any weight in weights { weight.rules.has(rule) }
    and every weight in weights {
      if weight.rules.has(rule) { not is_needed(weight, rule) }
    }
}

// True if `indexes` are those of the weights that have the rule, in order.
spec fn are_weights_with(indexes: [Size], weights: [Weight], rule: Rule) -> Bool {
  every at: Size {
    indexes.has(at) == (at < weights.size and weights[at].rules.has(rule))
  }
    and every later in 0..indexes.size {
      every at in 0..later { indexes[at] < indexes[later] }
    }
}

spec fn Reason.is_true_in_all(self, weights: [Weight], rule: Rule) -> Bool {
  every weight in weights {
    if weight.rules.has(rule) { @is_true_of(weight, rule) }
  }
}

// A row only says that its reason varies if no one reason is true in all the weights that have it.
spec fn is_common_reason(given: Reason?, weights: [Weight], rule: Rule) -> Bool {
  if given is some(reason) {
    reason.is_true_in_all(weights, rule)
  } else {
    every other: Reason { not other.is_true_in_all(weights, rule) }
  }
}

// Returns a row for each exception that's redundant in every weight that has it, sorted by name.
pub fn short_list(weights: [Weight]) -> List<ShortListRow> {
  claim every rule: Rule {
    result.any(row => row.rule == rule) == is_redundant_in_all(weights, rule)
  }

  claim result.all_distinct(row => row.rule)
  claim every row in result { row.weight_indexes.size > 0 }
  claim every row in result { are_weights_with(row.weight_indexes, weights, row.rule) }
  claim every row in result { is_common_reason(row.reason, weights, row.rule) }

  // A designer who deletes any one row from every weight changes no pair.
  claim every row in result {
    every weight in weights {
      every after: Weight {
        if is_removal(weight, row.rule, after) {
          every pair: Pair { after.spacing(pair) == weight.spacing(pair) }
        }
      }
    }
  } by {
    removing_is_safe(weight, row.rule, after)
  }

  // Nor does one who deletes several and heeds the marks.
  claim every weight in weights { are_safe_marks(weight, result.map(row => row.marked())) }

  listed = with_marks(weights, redundant_in_all(weights))
  listed.map(one => ShortListRow.new(weights, one))
}

fn ShortListRow.new(weights: [Weight], one: Marked) -> ShortListRow {
  claim result.marked() == one and are_weights_with(result.weight_indexes, weights, one.rule)
  claim if is_redundant_in_all(weights, one.rule) {
    is_common_reason(result.reason, weights, one.rule)
  }

  weight_indexes = weights_with(weights, one.rule)
  reason = common_reason(weights, weight_indexes, one.rule)
  ShortListRow { rule: one.rule, weight_indexes, reason, mark: one.mark }
}

fn redundant_in_all(weights: [Weight]) -> List<Rule> {
  claim every rule: Rule { result.has(rule) == is_redundant_in_all(weights, rule) }
  claim result.all_distinct(rule => rule)

  var rules = Set<Rule>()
  for at, weight in weights {
    invariant every rule: Rule {
      rules.has(rule) == any done in weights[..at] { done.rules.has(rule) }
    }

    rules.extend(weight.rules.keys())
  }

  rules.keys().filter(rule => rule.is_exception() and changes_no_weight(weights, rule))
}

fn weights_with(weights: [Weight], rule: Rule) -> List<Size> {
  claim are_weights_with(result, weights, rule)

  var found = List<Size>()
  for at, weight in weights {
    if weight.rules.has(rule) { found.push(at) }
  }

  found
}

fn common_reason(weights: [Weight], weight_indexes: [Size], rule: Rule) -> Reason? {
  claim if are_weights_with(weight_indexes, weights, rule) and is_redundant_in_all(weights, rule) {
    is_common_reason(result, weights, rule)
  }

  reasons = weight_indexes.map(at => reason_for(weights[at], rule))
  first = try reasons.first()
  prove if are_weights_with(weight_indexes, weights, rule) and is_redundant_in_all(weights, rule) {
    every n, at in weight_indexes { reasons[n].is_true_of(weights[at], rule) }
  }

  prove every n, at in weight_indexes {
    every other: Reason {
      if reasons[n].is_true_of(weights[at], rule) {
        other.is_true_of(weights[at], rule)
          == (other.has_no_duplicates() and other.says_same(reasons[n]))
      }
    }
  } by {
    one_reason_is_true(weights[at], rule, reasons[n], other)
  }

  if reasons.all(other => other.is_same_as(first)) { first } else { none }
}

// The order of the rules that would take over only shows how a weight lists a group's letters.
fn Reason.is_same_as(self, other: Reason) -> Bool {
  claim result == @says_same(other)

  if self is :repeats(ours) and other is :repeats(theirs) {
    Set.of(ours) == Set.of(theirs)
  } else {
    self == other
  }
}

spec fn Reason.says_same(self, other: Reason) -> Bool {
  if self is :repeats(ours) and other is :repeats(theirs) {
    every rule: Rule { ours.has(rule) == theirs.has(rule) }
  } else {
    self == other
  }
}

spec fn Reason.has_no_duplicates(self) -> Bool {
  if self is :repeats(rules) { rules.all_distinct(rule => rule) }
}

// Only one reason is true of an exception in a weight, though its rules may come in any order.
proof fn one_reason_is_true(weight: Weight, rule: Rule, given: Reason, other: Reason) {
  require given.is_true_of(weight, rule)

  claim other.is_true_of(weight, rule) == (other.has_no_duplicates() and other.says_same(given))
}

proof fn removing_is_safe(before: Weight, removed: Rule, after: Weight) {
  require is_removal(before, removed, after)
  require if before.rules.has(removed) { not is_needed(before, removed) }

  claim every pair: Pair { after.spacing(pair) == before.spacing(pair) }

  redundant_means_removable(before, removed, after)
}
