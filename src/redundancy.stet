// Says whether an exception changes nothing, and why. Its parts list and mark such exceptions.
import ./kerning { Amount, Pair, Rule, Weight }

part full_list, marks, short_list

pub type Reason =
  | covers_no_pair
  | always_overridden
  | zero_overrides_nothing
  | repeats(List<Rule>)  // The rules that would take over.

// Returns the rule that would win if `removed` weren't there.
fn winner_without(weight: Weight, removed: Rule, pair: Pair) -> Rule? {
  claim if result is some(best) { best != removed and weight.applies(best, pair) }
  claim every rule: Rule {
    if rule != removed and weight.applies(rule, pair) {
      result is some(best) and (best == rule or best.beats(rule))
    }
  }

  weight.rules_for(pair).first_where(rule => rule != removed)
}

fn spacing_without(weight: Weight, removed: Rule, pair: Pair) -> Amount {
  if winner_without(weight, removed, pair) is some(rule) { weight.rules[rule] } else { 0.0 }
}

spec fn is_needed(weight: Weight, rule: Rule) -> Bool {
  any pair: Pair { spacing_without(weight, rule, pair) != weight.spacing(pair) }
}

pub fn changes_nothing(weight: Weight, rule: Rule) -> Bool {
  claim result == not is_needed(weight, rule)

  weight.covered_pairs(rule)
    .all(pair => spacing_without(weight, rule, pair) == weight.spacing(pair))
}

fn changes_no_weight(weights: [Weight], rule: Rule) -> Bool {
  claim result == every weight in weights {
    if weight.rules.has(rule) { not is_needed(weight, rule) }
  }

  weights.all(weight => not weight.rules.has(rule) or changes_nothing(weight, rule))
}

pub spec fn has_same_groups(one: Weight, other: Weight) -> Bool {
  identical(one.first_groups, other.first_groups)
    and identical(one.second_groups, other.second_groups)
}

pub spec fn is_removal(before: Weight, removed: Rule, after: Weight) -> Bool {
  has_same_groups(after, before) and not after.rules.has(removed) and every rule: Rule {
    rule == removed or after.rules.get(rule) == before.rules.get(rule)
  }
}

// SPEC.md's definition, in terms of a weight from which the rule has really been removed.
pub proof fn redundant_means_removable(before: Weight, removed: Rule, after: Weight) {
  require is_removal(before, removed, after)

  claim changes_nothing(before, removed)
    == every pair: Pair { after.spacing(pair) == before.spacing(pair) }

  prove every pair: Pair {
    after.spacing(pair) == spacing_without(before, removed, pair)
  }
}

// True if `successor` would win for a pair that `rule` wins for now.
spec fn takes_over(weight: Weight, rule: Rule, successor: Rule) -> Bool {
  any pair: Pair {
    weight.winner(pair) == rule and winner_without(weight, rule, pair) == successor
  }
}

// What each reason tells a designer.
pub spec fn Reason.is_true_of(self, weight: Weight, rule: Rule) -> Bool {
  has_pair = any pair: Pair { weight.covers(rule, pair) }
  ever_wins = any pair: Pair { weight.winner(pair) == rule }
  match self {
    :covers_no_pair => not has_pair
    :always_overridden => has_pair and not ever_wins
    :zero_overrides_nothing => ever_wins
      and weight.rules.get(rule) == 0.0
      and every other: Rule { not takes_over(weight, rule, other) }
    :repeats(others) => others.size > 0
      and others.all_distinct(other => other)
      and every other: Rule { others.has(other) == takes_over(weight, rule, other) }
      and every other in others { weight.rules.get(other) == weight.rules.get(rule) }
  }
}

fn reason_for(weight: Weight, rule: Rule) -> Reason {
  claim if not is_needed(weight, rule) { result.is_true_of(weight, rule) }

  governed = weight.governed_pairs(rule)
  if governed.is_empty() {
    return if weight.covered_pairs(rule).is_empty() { :covers_no_pair } else { :always_overridden }
  }

  successors = Set.of(governed.filter_map(pair => winner_without(weight, rule, pair))).keys()
  if successors.is_empty() { :zero_overrides_nothing } else { :repeats(successors) }
}
