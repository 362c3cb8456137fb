// Finds the exceptions that change nothing.
import ./kerning { Amount, Pair, Rule, Weight }

part short_list

pub data Redundant {
  rule: Rule,
  reason: Reason,
  // Two exceptions can each be redundant only because of the other. This marks the ones to keep if
  // the rest of the weight's redundant exceptions are removed.
  is_needed_without_others: Bool,
  // This marks one that would take effect if it were left, and the unmarked ones were removed.
  must_go_first: Bool,
}

pub type Reason =
  | covers_no_pair
  | always_overridden
  | zero_overrides_nothing
  | repeats(List<Rule>)  // The rules that would take over.

// Returns the rule that would win if `removed` weren't there.
fn winner_without(weight: Weight, removed: Rule, pair: Pair) -> Rule? {
  claim if result is some(best) { best != removed and weight.applies(best, pair) }
  claim every rule: Rule {
    if rule != removed and weight.applies(rule, pair) {
      result is some(best) and (best == rule or best.beats(rule))
    }
  }

  weight.rules_for(pair).first_where(rule => rule != removed)
}

fn spacing_without(weight: Weight, removed: Rule, pair: Pair) -> Amount {
  if winner_without(weight, removed, pair) is some(rule) { weight.rules[rule] } else { 0.0 }
}

spec fn is_needed(weight: Weight, rule: Rule) -> Bool {
  any pair: Pair { spacing_without(weight, rule, pair) != weight.spacing(pair) }
}

pub fn changes_nothing(weight: Weight, rule: Rule) -> Bool {
  claim result == not is_needed(weight, rule)

  weight.covered_pairs(rule)
    .all(pair => spacing_without(weight, rule, pair) == weight.spacing(pair))
}

pub spec fn has_same_groups(one: Weight, other: Weight) -> Bool {
  identical(one.first_groups, other.first_groups)
    and identical(one.second_groups, other.second_groups)
}

pub spec fn is_removal(before: Weight, removed: Rule, after: Weight) -> Bool {
  has_same_groups(after, before) and not after.rules.has(removed) and every rule: Rule {
    rule == removed or after.rules.get(rule) == before.rules.get(rule)
  }
}

// SPEC.md's definition, in terms of a weight from which the rule has really been removed.
pub proof fn redundant_means_removable(before: Weight, removed: Rule, after: Weight) {
  require is_removal(before, removed, after)

  claim changes_nothing(before, removed)
    == every pair: Pair { after.spacing(pair) == before.spacing(pair) }

  prove every pair: Pair {
    after.spacing(pair) == spacing_without(before, removed, pair)
  }
}

pub fn redundant_exceptions(weight: Weight) -> List<Rule> {
  claim every rule: Rule {
    result.has(rule)
      == (weight.rules.has(rule) and rule.letter_count() > 0 and changes_nothing(weight, rule))
  }

  claim result.all_distinct(rule => rule)

  weight.rules.keys().filter(rule => rule.is_exception() and changes_nothing(weight, rule))
}

// Returns a copy of the weight without each candidate that still changes nothing when its turn
// comes. The weakest go first, so that none is kept for the sake of hiding one that goes later.
fn tidied(weight: Weight, candidates: [Rule]) -> Weight {
  claim has_same_groups(result, weight)
  claim every rule: Rule {
    result.rules.get(rule) == weight.rules.get(rule)
      or (candidates.has(rule) and not result.rules.has(rule))
  }

  claim every pair: Pair { result.spacing(pair) == weight.spacing(pair) }
  claim every rule in candidates {
    if result.rules.has(rule) { is_needed(result, rule) }
  }

  weakest_first = candidates.sorted_by(rule => rule.strength())
  var tidy = weight
  for at, rule in weakest_first {
    invariant every other: Rule {
      tidy.rules.get(other) == weight.rules.get(other)
        or (candidates.has(other) and not tidy.rules.has(other))
    }

    invariant every pair: Pair { tidy.spacing(pair) == weight.spacing(pair) }
    invariant every done in weakest_first[..at] {
      if tidy.rules.has(done) { is_needed(tidy, done) }
    }

    remove_if_redundant(edit tidy, rule)
  }

  tidy
}

fn remove_if_redundant(edit weight: Weight, rule: Rule) {
  claim if changes_nothing(old weight, rule) {
    is_removal(old weight, rule, weight)
  } else {
    identical(weight, old weight)
  }

  claim every pair: Pair { weight.spacing(pair) == (old weight).spacing(pair) }
  claim every weaker: Rule {
    if weaker.strength() <= rule.strength() and is_needed(old weight, weaker) {
      is_needed(weight, weaker)
    }
  }

  if not changes_nothing(weight, rule) { return }
  _ = weight.rules.swap_remove(rule)
}

// True if adding this rule would change a pair. It's false for one that the weight already has.
fn would_take_effect(weight: Weight, rule: Rule, amount: Amount) -> Bool {
  claim result == not is_idle(weight, rule, amount)

  weight.covered_pairs(rule).any(pair => {
    amount != weight.spacing(pair)
      and weight.rules_for(pair).all(kept => kept.strength() < rule.strength())
  })
}

spec fn is_idle(weight: Weight, rule: Rule, amount: Amount) -> Bool {
  every pair: Pair {
    if weight.covers(rule, pair) {
      amount == weight.spacing(pair) or (weight.winner(pair) is some(best) and not rule.beats(best))
    }
  }
}

// True if `successor` would win for a pair that `rule` wins for now.
spec fn takes_over(weight: Weight, rule: Rule, successor: Rule) -> Bool {
  any pair: Pair {
    weight.winner(pair) == rule and winner_without(weight, rule, pair) == successor
  }
}

// What each reason tells a designer.
pub spec fn Reason.is_true_of(self, weight: Weight, rule: Rule) -> Bool {
  has_pair = any pair: Pair { weight.covers(rule, pair) }
  ever_wins = any pair: Pair { weight.winner(pair) == rule }
  match self {
    :covers_no_pair => not has_pair
    :always_overridden => has_pair and not ever_wins
    :zero_overrides_nothing => ever_wins
      and weight.rules.get(rule) == 0.0
      and every other: Rule { not takes_over(weight, rule, other) }
    :repeats(others) => others.size > 0
      and others.all_distinct(other => other)
      and every other: Rule { others.has(other) == takes_over(weight, rule, other) }
      and every other in others { weight.rules.get(other) == weight.rules.get(rule) }
  }
}

fn reason_for(weight: Weight, rule: Rule) -> Reason {
  claim if not is_needed(weight, rule) { result.is_true_of(weight, rule) }

  governed = weight.governed_pairs(rule)
  if governed.is_empty() {
    return if weight.covered_pairs(rule).is_empty() { :covers_no_pair } else { :always_overridden }
  }

  successors = Set.of(governed.filter_map(pair => winner_without(weight, rule, pair))).keys()
  if successors.is_empty() { :zero_overrides_nothing } else { :repeats(successors) }
}

// True if `after` is what's left when a designer removes all that's found and isn't marked to keep.
pub spec fn is_cleanup(before: Weight, found: [Redundant], after: Weight) -> Bool {
  has_same_groups(after, before) and every rule: Rule {
    if found.any(one => one.rule == rule and not one.is_needed_without_others) {
      not after.rules.has(rule)
    } else {
      after.rules.get(rule) == before.rules.get(rule)
    }
  }
}

// True if `after` is what's left when a designer removes those that must go first, and then any of
// the unmarked ones.
pub spec fn is_partial_cleanup(before: Weight, found: [Redundant], after: Weight) -> Bool {
  has_same_groups(after, before)
    and found.all(one => not (one.must_go_first and after.rules.has(one.rule)))
    and every rule: Rule {
      after.rules.get(rule) == before.rules.get(rule)
        or (not after.rules.has(rule)
          and found.any(one => one.rule == rule and not one.is_needed_without_others))
    }
}

// Returns the weight's redundant exceptions, sorted by name.
pub fn find(weight: Weight) -> List<Redundant> {
  claim every rule: Rule {
    result.any(found => found.rule == rule) == redundant_exceptions(weight).has(rule)
  }

  claim result.all_distinct(found => found.rule)
  claim every found in result { found.reason.is_true_of(weight, found.rule) }

  // Those that aren't marked to keep can all go together, and then each of the rest is needed.
  claim every after: Weight {
    if is_cleanup(weight, result, after) {
      every pair: Pair { after.spacing(pair) == weight.spacing(pair) }
    }
  }

  claim every after: Weight {
    if is_cleanup(weight, result, after) {
      every found in result {
        if found.is_needed_without_others { not changes_nothing(after, found.rule) }
      }
    }
  }

  // A designer who heeds the marks changes no pair, wherever they stop.
  claim every after: Weight {
    if is_partial_cleanup(weight, result, after) {
      every pair: Pair { after.spacing(pair) == weight.spacing(pair) }
    }
  }

  exceptions = redundant_exceptions(weight).sorted_by(rule => "{rule}")
  tidy = tidied(weight, exceptions)
  report = exceptions.map(rule => Redundant {
    rule,
    reason: reason_for(weight, rule),
    is_needed_without_others: tidy.rules.has(rule),
    must_go_first: would_take_effect(tidy, rule, weight.rules[rule]),
  })

  // The tidied weight is one such cleanup, and any other has the same groups and rules.
  prove is_cleanup(weight, report, tidy)
  prove every after: Weight {
    if is_cleanup(weight, report, after) { kerns_alike(after, tidy) }
  } by {
    order_is_ignored(after, tidy)
  }

  proof stopping_early_is_safe(weight, report, tidy)
  report
}

spec fn kerns_alike(one: Weight, other: Weight) -> Bool {
  every pair: Pair { one.spacing(pair) == other.spacing(pair) }
    and every rule: Rule { is_needed(one, rule) == is_needed(other, rule) }
}

proof fn order_is_ignored(one: Weight, other: Weight) {
  require has_same_groups(one, other)
  require every rule: Rule { one.rules.get(rule) == other.rules.get(rule) }

  claim kerns_alike(one, other)

  prove every pair: Pair { one.rules_for(pair) == other.rules_for(pair) }
  prove every rule: Rule {
    every pair: Pair {
      spacing_without(one, rule, pair) == spacing_without(other, rule, pair)
    }
  }
}

// A partial cleanup leaves the full one's rules, and some more that have no effect.
proof fn stopping_early_is_safe(weight: Weight, found: [Redundant], tidy: Weight) {
  require is_cleanup(weight, found, tidy)
  require every one in found {
    weight.rules.get(one.rule) is some(amount)
      and (one.must_go_first or is_idle(tidy, one.rule, amount))
  }

  claim every after: Weight {
    if is_partial_cleanup(weight, found, after) {
      every pair: Pair { after.spacing(pair) == tidy.spacing(pair) }
    }
  }
}
