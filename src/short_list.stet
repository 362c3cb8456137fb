// Finds the exceptions that the whole family can do without.
part of redundancy

// An exception that's redundant in every weight that has it.
pub data Dispensable {
  rule: Rule,
  weight_indexes: List<Size>,  // The weights that have it, in order.
  reason: Reason?,             // This is none if it varies by weight.
  // These are like a Redundant's marks, but are for removing the short list's exceptions, each from
  // every weight. A weight's own marks won't do, since they count on others going too.
  is_needed_without_others: Bool,
  must_go_first: Bool,
}

spec fn is_dispensable(weights: [Weight], rule: Rule) -> Bool {
  rule.letter_count() > 0
    and any weight in weights { weight.rules.has(rule) }
    and every weight in weights {
      if weight.rules.has(rule) { not is_needed(weight, rule) }
    }
}

// True if `indexes` are those of the weights that have the rule, in order.
spec fn are_weights_with(indexes: [Size], weights: [Weight], rule: Rule) -> Bool {
  every at: Size {
    indexes.has(at) == (at < weights.size and weights[at].rules.has(rule))
  }
    and every later in 0..indexes.size {
      every at in 0..later { indexes[at] < indexes[later] }
    }
}

spec fn Reason.is_true_in_all(self, weights: [Weight], rule: Rule) -> Bool {
  every weight in weights {
    if weight.rules.has(rule) { @is_true_of(weight, rule) }
  }
}

// A row only says that its reason varies if no one reason is true in all the weights that have it.
spec fn is_common_reason(given: Reason?, weights: [Weight], rule: Rule) -> Bool {
  if given is some(reason) {
    reason.is_true_in_all(weights, rule)
  } else {
    every other: Reason { not other.is_true_in_all(weights, rule) }
  }
}

// True if `after` is what's left of a weight when a designer removes the rows that must go first,
// and then any of the unmarked ones.
spec fn heeds_marks(before: Weight, listed: [Dispensable], after: Weight) -> Bool {
  has_same_groups(after, before)
    and listed.all(one => not (one.must_go_first and after.rules.has(one.rule)))
    and every rule: Rule {
      after.rules.get(rule) == before.rules.get(rule)
        or (not after.rules.has(rule)
          and listed.any(one => one.rule == rule and not one.is_needed_without_others))
    }
}

// Returns the family's dispensable exceptions, sorted by name.
pub fn short_list(weights: [Weight]) -> List<Dispensable> {
  claim every rule: Rule {
    result.any(one => one.rule == rule) == is_dispensable(weights, rule)
  }

  claim result.all_distinct(one => one.rule)
  claim every one in result { one.weight_indexes.size > 0 }
  claim every one in result { are_weights_with(one.weight_indexes, weights, one.rule) }
  claim every one in result { is_common_reason(one.reason, weights, one.rule) }

  // A designer who deletes any one row from every weight changes no pair.
  claim every one in result {
    every weight in weights {
      every after: Weight {
        if is_removal(weight, one.rule, after) {
          every pair: Pair { after.spacing(pair) == weight.spacing(pair) }
        }
      }
    }
  } by {
    removing_is_safe(weight, one.rule, after)
  }

  // Nor does one who deletes several and heeds the marks, which never contradict each other.
  claim every one in result { not (one.is_needed_without_others and one.must_go_first) }
  claim every weight in weights {
    every after: Weight {
      if heeds_marks(weight, result, after) {
        every pair: Pair { after.spacing(pair) == weight.spacing(pair) }
      }
    }
  }

  exceptions = dispensable_exceptions(weights).sorted_by(rule => "{rule}")
  tidy = tidied_together(weights, exceptions)
  listed = exceptions.map(rule => Dispensable.new(weights, tidy, rule))
  prove every one in listed { not (one.is_needed_without_others and one.must_go_first) }
  prove every at, weight in weights {
    every after: Weight {
      if heeds_marks(weight, listed, after) {
        every pair: Pair { after.spacing(pair) == tidy[at].spacing(pair) }
      }
    }
  } by {
    heeding_marks_is_safe(weight, listed, tidy[at], after)
  }

  listed
}

fn Dispensable.new(weights: [Weight], tidy: [Weight], rule: Rule) -> Dispensable {
  claim result.rule == rule and are_weights_with(result.weight_indexes, weights, rule)
  claim if is_dispensable(weights, rule) { is_common_reason(result.reason, weights, rule) }
  claim result.is_needed_without_others == any weight in tidy { weight.rules.has(rule) }
  claim if tidy.size == weights.size {
    result.must_go_first == any at, weight in weights {
      weight.rules.get(rule) is some(amount) and not is_idle(tidy[at], rule, amount)
    }
  }

  weight_indexes = weights_with(weights, rule)
  Dispensable {
    rule,
    weight_indexes,
    reason: common_reason(weights, weight_indexes, rule),
    is_needed_without_others: tidy.any(weight => weight.rules.has(rule)),
    must_go_first: weight_indexes.any(
      at => would_take_effect(tidy[at], rule, weights[at].rules[rule])
    ),
  }
}

fn dispensable_exceptions(weights: [Weight]) -> List<Rule> {
  claim every rule: Rule { result.has(rule) == is_dispensable(weights, rule) }
  claim result.all_distinct(rule => rule)

  var rules = Set<Rule>()
  for at, weight in weights {
    invariant every rule: Rule {
      rules.has(rule) == any done in weights[..at] { done.rules.has(rule) }
    }

    rules.extend(weight.rules.keys())
  }

  rules.keys().filter(rule => rule.is_exception() and changes_no_weight(weights, rule))
}

fn changes_no_weight(weights: [Weight], rule: Rule) -> Bool {
  claim result == every weight in weights {
    if weight.rules.has(rule) { not is_needed(weight, rule) }
  }

  weights.all(weight => not weight.rules.has(rule) or changes_nothing(weight, rule))
}

// True if `tidy` is the weights without some of the candidates, each of which is gone from them
// all, and no pair has changed.
spec fn is_tidying(weights: [Weight], candidates: [Rule], tidy: [Weight]) -> Bool {
  tidy.size == weights.size and every at, weight in weights {
    has_same_groups(tidy[at], weight)
      and every pair: Pair { tidy[at].spacing(pair) == weight.spacing(pair) }
      and every rule: Rule {
        tidy[at].rules.get(rule) == weight.rules.get(rule)
          or (candidates.has(rule) and every other in tidy { not other.rules.has(rule) })
      }
  }
}

// This is like `tidied`, but a candidate goes from all the weights or from none.
fn tidied_together(weights: [Weight], candidates: [Rule]) -> List<Weight> {
  claim is_tidying(weights, candidates, result)

  var tidy = copy weights
  for rule in candidates.sorted_by(rule => rule.strength()) {
    remove_if_dispensable(edit tidy, rule)
  }

  tidy
}

fn remove_if_dispensable(edit weights: [Weight], rule: Rule) {
  claim is_tidying(old weights, [rule], weights)

  if not changes_no_weight(weights, rule) { return }
  for edit weight in weights { _ = weight.rules.swap_remove(rule) }
}

fn weights_with(weights: [Weight], rule: Rule) -> List<Size> {
  claim are_weights_with(result, weights, rule)

  var found = List<Size>()
  for at, weight in weights {
    if weight.rules.has(rule) { found.push(at) }
  }

  found
}

fn common_reason(weights: [Weight], weight_indexes: [Size], rule: Rule) -> Reason? {
  claim if are_weights_with(weight_indexes, weights, rule) and is_dispensable(weights, rule) {
    is_common_reason(result, weights, rule)
  }

  reasons = weight_indexes.map(at => reason_for(weights[at], rule))
  first = try reasons.first()
  prove if are_weights_with(weight_indexes, weights, rule) and is_dispensable(weights, rule) {
    every n, at in weight_indexes { reasons[n].is_true_of(weights[at], rule) }
  }

  prove every n, at in weight_indexes {
    every other: Reason {
      if reasons[n].is_true_of(weights[at], rule) {
        other.is_true_of(weights[at], rule)
          == (other.has_no_duplicates() and other.says_same(reasons[n]))
      }
    }
  } by {
    one_reason_is_true(weights[at], rule, reasons[n], other)
  }

  if reasons.all(other => other.is_same_as(first)) { first } else { none }
}

// The order of the rules that would take over only shows how a weight lists a group's letters.
fn Reason.is_same_as(self, other: Reason) -> Bool {
  claim result == @says_same(other)

  if self is :repeats(ours) and other is :repeats(theirs) {
    Set.of(ours) == Set.of(theirs)
  } else {
    self == other
  }
}

spec fn Reason.says_same(self, other: Reason) -> Bool {
  if self is :repeats(ours) and other is :repeats(theirs) {
    every rule: Rule { ours.has(rule) == theirs.has(rule) }
  } else {
    self == other
  }
}

spec fn Reason.has_no_duplicates(self) -> Bool {
  if self is :repeats(rules) { rules.all_distinct(rule => rule) }
}

// Only one reason is true of an exception in a weight, though its rules may come in any order.
proof fn one_reason_is_true(weight: Weight, rule: Rule, given: Reason, other: Reason) {
  require given.is_true_of(weight, rule)

  claim other.is_true_of(weight, rule) == (other.has_no_duplicates() and other.says_same(given))
}

proof fn removing_is_safe(before: Weight, removed: Rule, after: Weight) {
  require is_removal(before, removed, after)
  require if before.rules.has(removed) { not is_needed(before, removed) }

  claim every pair: Pair { after.spacing(pair) == before.spacing(pair) }

  redundant_means_removable(before, removed, after)
}

// Heeding the marks leaves the tidied weight's rules, and some more that have no effect.
proof fn heeding_marks_is_safe(weight: Weight, listed: [Dispensable], tidy: Weight, after: Weight) {
  require heeds_marks(weight, listed, after) and has_same_groups(tidy, weight)
  require every rule: Rule {
    if listed.any(one => one.rule == rule and not one.is_needed_without_others) {
      not tidy.rules.has(rule)
    } else {
      tidy.rules.get(rule) == weight.rules.get(rule)
    }
  }

  require every one in listed {
    if weight.rules.get(one.rule) is some(amount) {
      one.must_go_first or is_idle(tidy, one.rule, amount)
    }
  }

  claim every pair: Pair { after.spacing(pair) == tidy.spacing(pair) }
}
