// Finds the exceptions that change nothing.
import ./kerning { Amount, Pair, Rule, Weight }

pub data Redundant {
  rule: Rule,
  reason: Reason,
  // Two exceptions can each be redundant only because of the other. This marks the ones to keep if
  // the rest of the weight's redundant exceptions are removed.
  is_needed_without_others: Bool,
}

pub type Reason =
  | covers_no_pair
  | always_overridden
  | zero_overrides_nothing
  | repeats(List<Rule>)  // The rules that would take over.

// Returns the rule that would win if `removed` weren't there.
fn winner_without(weight: Weight, removed: Rule, pair: Pair) -> Rule? {
  claim if result is some(best) { best != removed and weight.applies(best, pair) }
  claim every rule: Rule {
    if rule != removed and weight.applies(rule, pair) {
      result is some(best) and (best == rule or best.beats(rule))
    }
  }

  weight.rules_for(pair).first_where(rule => rule != removed)
}

fn spacing_without(weight: Weight, removed: Rule, pair: Pair) -> Amount {
  if winner_without(weight, removed, pair) is some(rule) { weight.rules[rule] } else { 0.0 }
}

pub fn changes_nothing(weight: Weight, rule: Rule) -> Bool {
  claim result == every pair: Pair { spacing_without(weight, rule, pair) == weight.spacing(pair) }

  weight.covered_pairs(rule)
    .all(pair => spacing_without(weight, rule, pair) == weight.spacing(pair))
}

pub spec fn is_removal(before: Weight, removed: Rule, after: Weight) -> Bool {
  identical(after.first_groups, before.first_groups)
    and identical(after.second_groups, before.second_groups)
    and not after.rules.has(removed)
    and every rule: Rule {
      rule == removed or after.rules.get(rule) == before.rules.get(rule)
    }
}

// SPEC.md's definition, in terms of a weight from which the rule has really been removed.
pub proof fn redundant_means_removable(before: Weight, removed: Rule, after: Weight) {
  require is_removal(before, removed, after)

  claim changes_nothing(before, removed)
    == every pair: Pair { after.spacing(pair) == before.spacing(pair) }

  prove every pair: Pair {
    after.spacing(pair) == spacing_without(before, removed, pair)
  }
}

pub fn redundant_exceptions(weight: Weight) -> List<Rule> {
  claim every rule: Rule {
    result.has(rule)
      == (weight.rules.has(rule) and rule.letter_count() > 0 and changes_nothing(weight, rule))
  }

  weight.rules.keys().filter(rule => rule.is_exception() and changes_nothing(weight, rule))
}

// Returns a copy of the weight without each candidate that still changes nothing when its turn
// comes.
fn tidied(weight: Weight, candidates: [Rule]) -> Weight {
  claim every pair: Pair { result.spacing(pair) == weight.spacing(pair) }

  var tidy = weight
  for rule in candidates { remove_if_redundant(edit tidy, rule) }

  tidy
}

fn remove_if_redundant(edit weight: Weight, rule: Rule) {
  claim every pair: Pair { weight.spacing(pair) == (old weight).spacing(pair) }

  if not changes_nothing(weight, rule) { return }
  _ = weight.rules.swap_remove(rule)
}

fn strength(rule: Rule) -> Int {
  (if rule.first is :letter(_) { 2 } else { 0 }) + (if rule.second is :letter(_) { 1 } else { 0 })
}

fn reason_for(weight: Weight, rule: Rule) -> Reason {
  governed = weight.governed_pairs(rule)
  if governed.is_empty() {
    return if weight.covered_pairs(rule).is_empty() { :covers_no_pair } else { :always_overridden }
  }

  successors = Set.of(governed.filter_map(pair => winner_without(weight, rule, pair))).keys()
  if successors.is_empty() { :zero_overrides_nothing } else { :repeats(successors) }
}

// Returns the weight's redundant exceptions, sorted by name.
pub fn find(weight: Weight) -> List<Redundant> {
  claim every rule: Rule {
    result.any(found => found.rule == rule) == redundant_exceptions(weight).has(rule)
  }

  exceptions = redundant_exceptions(weight).sorted_by(rule => "{rule}")

  // The weakest go first, so that no rule is kept for the sake of hiding one that's removed later.
  tidy = tidied(weight, exceptions.sorted_by(rule => strength(rule)))
  exceptions.map(rule => Redundant {
    rule,
    reason: reason_for(weight, rule),
    is_needed_without_others: tidy.rules.has(rule),
  })
}
