// Works out how several redundant exceptions can be removed safely, since two can each be redundant
// only because of the other. An exception is removed from all the given weights at once. The full
// list gives one weight at a time, and the short list gives them all.
part of redundancy

// What a row tells a designer who removes the rest of its list.
pub type Mark =
  | unmarked
  | keep          // It's needed once those that aren't marked to keep are gone.
  | remove_first  // It would take effect if it were left, and the unmarked ones were removed.

data Marked { rule: Rule, mark: Mark }

spec fn is_removable(listed: [Marked], rule: Rule) -> Bool {
  listed.any(one => one.rule == rule and one.mark is not :keep)
}

// True if `after` is what's left when a designer removes all that's listed and isn't marked to
// keep.
spec fn is_cleanup(before: Weight, listed: [Marked], after: Weight) -> Bool {
  has_same_groups(after, before) and every rule: Rule {
    if is_removable(listed, rule) {
      not after.rules.has(rule)
    } else {
      after.rules.get(rule) == before.rules.get(rule)
    }
  }
}

// True if `after` is what's left when a designer removes those that must go first, and then any of
// the unmarked ones.
spec fn is_partial_cleanup(before: Weight, listed: [Marked], after: Weight) -> Bool {
  has_same_groups(after, before)
    and listed.all(one => not (one.mark is :remove_first and after.rules.has(one.rule)))
    and every rule: Rule {
      after.rules.get(rule) == before.rules.get(rule)
        or (not after.rules.has(rule) and is_removable(listed, rule))
    }
}

// True if no pair changes, whether a designer finishes the cleanup or stops partway.
spec fn are_safe_marks(weight: Weight, listed: [Marked]) -> Bool {
  every after: Weight {
    if is_cleanup(weight, listed, after) or is_partial_cleanup(weight, listed, after) {
      every pair: Pair { after.spacing(pair) == weight.spacing(pair) }
    }
  }
}

// True if, after the cleanup, removing any one that's marked to keep would change a pair.
spec fn are_kept_ones_needed(weight: Weight, listed: [Marked]) -> Bool {
  every after: Weight {
    if is_cleanup(weight, listed, after) {
      every one in listed {
        if one.mark is :keep { is_needed(after, one.rule) }
      }
    }
  }
}

// Returns the exceptions, sorted by name, each with its mark.
fn with_marks(weights: [Weight], exceptions: [Rule]) -> List<Marked> {
  claim every rule: Rule { result.any(one => one.rule == rule) == exceptions.has(rule) }
  claim if exceptions.all_distinct(rule => rule) { result.all_distinct(one => one.rule) }
  claim every weight in weights { are_safe_marks(weight, result) }
  claim if weights.size == 1 { are_kept_ones_needed(weights[0], result) }

  by_name = exceptions.sorted_by(rule => "{rule}")
  tidy = tidied(weights, by_name)
  listed = by_name.map(rule => Marked { rule, mark: mark_for(weights, tidy, rule) })

  // Each tidied weight is one cleanup, and any other has the same groups and rules.
  prove every at, weight in weights { is_cleanup(weight, listed, tidy[at]) }
  prove every at, weight in weights { are_safe_marks(weight, listed) } by {
    stopping_early_is_safe(weight, listed, tidy[at])
  }

  prove every after: Weight {
    if weights.size == 1 and is_cleanup(weights[0], listed, after) { kerns_alike(after, tidy[0]) }
  } by {
    order_is_ignored(after, tidy[0])
  }

  listed
}

fn mark_for(weights: [Weight], tidy: [Weight], rule: Rule) -> Mark {
  claim (result is :keep) == any weight in tidy { weight.rules.has(rule) }
  claim if result is not :keep and tidy.size == weights.size {
    (result is :remove_first) == any at, weight in weights {
      weight.rules.get(rule) is some(amount) and not is_idle(tidy[at], rule, amount)
    }
  }

  if tidy.any(weight => weight.rules.has(rule)) { return :keep }
  for at, weight in weights {
    if weight.rules.get(rule) is some(amount) and would_take_effect(tidy[at], rule, amount) {
      return :remove_first
    }
  }

  :unmarked
}

// True if adding this rule would change a pair. It's false for one that the weight already has.
fn would_take_effect(weight: Weight, rule: Rule, amount: Amount) -> Bool {
  claim result == not is_idle(weight, rule, amount)

  weight.covered_pairs(rule).any(pair => {
    amount != weight.spacing(pair)
      and weight.rules_for(pair).all(kept => kept.strength() < rule.strength())
  })
}

spec fn is_idle(weight: Weight, rule: Rule, amount: Amount) -> Bool {
  every pair: Pair {
    if weight.covers(rule, pair) {
      amount == weight.spacing(pair) or (weight.winner(pair) is some(best) and not rule.beats(best))
    }
  }
}

// True if `tidy` is the weights without some of the candidates, each of which is gone from them
// all, and no pair has changed.
spec fn is_tidying(weights: [Weight], candidates: [Rule], tidy: [Weight]) -> Bool {
  tidy.size == weights.size and every at, weight in weights {
    has_same_groups(tidy[at], weight)
      and every pair: Pair { tidy[at].spacing(pair) == weight.spacing(pair) }
      and every rule: Rule {
        tidy[at].rules.get(rule) == weight.rules.get(rule)
          or (candidates.has(rule) and every other in tidy { not other.rules.has(rule) })
      }
  }
}

// True if the rule is gone from all the weights, or else one of them needs it.
spec fn is_gone_or_needed(weights: [Weight], rule: Rule) -> Bool {
  every weight in weights { not weight.rules.has(rule) }
    or any weight in weights { is_needed(weight, rule) }
}

// Returns a copy of the weights without each candidate that still changes nothing when its turn
// comes. The weakest go first, so that none is kept for the sake of hiding one that goes later.
fn tidied(weights: [Weight], candidates: [Rule]) -> List<Weight> {
  claim is_tidying(weights, candidates, result)
  claim every rule in candidates { is_gone_or_needed(result, rule) }

  weakest_first = candidates.sorted_by(rule => rule.strength())
  var tidy = copy weights
  for at, rule in weakest_first {
    invariant is_tidying(weights, candidates, tidy)
    invariant every done in weakest_first[..at] { is_gone_or_needed(tidy, done) }

    remove_if_redundant(edit tidy, rule)
  }

  tidy
}

fn remove_if_redundant(edit weights: [Weight], rule: Rule) {
  claim is_tidying(old weights, [rule], weights)
  claim is_gone_or_needed(weights, rule)
  claim every weaker: Rule {
    if weaker.strength() <= rule.strength() and is_gone_or_needed(old weights, weaker) {
      is_gone_or_needed(weights, weaker)
    }
  }

  if not changes_no_weight(weights, rule) { return }
  for edit weight in weights { _ = weight.rules.swap_remove(rule) }
}

spec fn kerns_alike(one: Weight, other: Weight) -> Bool {
  every pair: Pair { one.spacing(pair) == other.spacing(pair) }
    and every rule: Rule { is_needed(one, rule) == is_needed(other, rule) }
}

proof fn order_is_ignored(one: Weight, other: Weight) {
  require has_same_groups(one, other)
  require every rule: Rule { one.rules.get(rule) == other.rules.get(rule) }

  claim kerns_alike(one, other)

  prove every pair: Pair { one.rules_for(pair) == other.rules_for(pair) }
  prove every rule: Rule {
    every pair: Pair {
      spacing_without(one, rule, pair) == spacing_without(other, rule, pair)
    }
  }
}

// A partial cleanup leaves the full one's rules, and some more that have no effect.
proof fn stopping_early_is_safe(weight: Weight, listed: [Marked], tidy: Weight) {
  require is_cleanup(weight, listed, tidy)
  require every one in listed {
    if one.mark is :unmarked and weight.rules.get(one.rule) is some(amount) {
      is_idle(tidy, one.rule, amount)
    }
  }

  claim every after: Weight {
    if is_cleanup(weight, listed, after) or is_partial_cleanup(weight, listed, after) {
      every pair: Pair { after.spacing(pair) == tidy.spacing(pair) }
    }
  }
}
