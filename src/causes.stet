// Gathers the flipping pairs by the rules that make them flip, since it's rules that get mended.
import ./family { Family, PairId, is_flipping, is_in_order }
import ./kerning { Amount, Pair, Rule, Weight }

// The rule that wins for a pair in each weight, if there is one.
pub type Winners = List<Rule?>

// All the flipping pairs that have the same winners, in order of name.
pub data Cause { winners: Winners, pairs: List<PairId>, flip: Flip }

// How a cause's pairs flip. This is worked out from their winners alone, so it holds for them all.
pub data Flip {
  strip: List<Direction>,
  tightest: Extreme,
  loosest: Extreme,
  swing: Swing,
  reason: Reason,
}

// This is infinite if the spacings are too far apart for a float.
pub type Swing = F64 where not it.is_nan()

// What a weight does to a pair.
pub type Direction = tightens | loosens | zero_rule | no_rule

// The weight in which a cause is tightest, or loosest.
pub data Extreme { weight_index: Size, rule: Rule, spacing: Amount }

pub type Reason = changes_sign(Rule) | lacks(weight_index: Size, Rule) | groups_differ

spec fn are_winners(winners: [Rule?], weights: [Weight], pair: Pair) -> Bool {
  winners.size == weights.size
    and every at, weight in weights { winners[at] == weight.winner(pair) }
}

spec fn Direction.is_true_of(self, weight: Weight, pair: Pair) -> Bool {
  match self {
    :tightens => weight.spacing(pair) < 0.0
    :loosens => weight.spacing(pair) > 0.0
    :zero_rule => weight.winner(pair) is not none and weight.spacing(pair) == 0.0
    :no_rule => weight.winner(pair) is none
  }
}

spec fn Extreme.is_true_of(self, weights: [Weight], pair: Pair) -> Bool {
  @weight_index < weights.size
    and weights[@weight_index].winner(pair) == @rule
    and weights[@weight_index].spacing(pair) == @spacing
}

// What each reason tells a designer about a pair, in its tightest weight and its loosest.
spec fn Reason.is_true_of(self, weights: [Weight], tight: Size, loose: Size, pair: Pair) -> Bool {
  tight < weights.size and loose < weights.size and match self {
    :changes_sign(rule) => weights[tight].rules.get(rule) is some(low)
      and weights[loose].rules.get(rule) is some(high)
      and low < 0.0 < high
      and (weights[tight].winner(pair) == rule or weights[loose].winner(pair) == rule)
    :lacks(at, rule) => (at == tight or at == loose)
      and not weights[at].rules.has(rule)
      and weights[if at == tight { loose } else { tight }].winner(pair) == rule
      and weights[at].winner(pair) is some(weaker)
      and rule.beats(weaker)
    :groups_differ => not groups_alike(weights[tight], weights[loose], pair)
  }
}

spec fn groups_alike(one: Weight, other: Weight, pair: Pair) -> Bool {
  one.first_groups.group_of.get(pair.first) == other.first_groups.group_of.get(pair.first)
    and one.second_groups.group_of.get(pair.second) == other.second_groups.group_of.get(pair.second)
}

spec fn Flip.is_true_of(self, weights: [Weight], pair: Pair) -> Bool {
  @strip.size == weights.size
    and every at, weight in weights { @strip[at].is_true_of(weight, pair) }
    and @tightest.is_true_of(weights, pair)
    and @loosest.is_true_of(weights, pair)
    and every weight in weights {
      @tightest.spacing <= weight.spacing(pair) <= @loosest.spacing
    }
    and every weight in weights[..@tightest.weight_index] {
      weight.spacing(pair) > @tightest.spacing
    }
    and every weight in weights[..@loosest.weight_index] { weight.spacing(pair) < @loosest.spacing }
    and @swing == swing_between(@tightest.spacing, @loosest.spacing)
    and @reason.is_true_of(weights, @tightest.weight_index, @loosest.weight_index, pair)
}

spec fn Cause.is_true_in(self, within: Family) -> Bool {
  every id in @pairs {
    id.is_within(within.letters)
      and are_winners(@winners, within.weights, id.pair(within.letters))
      and @flip.is_true_of(within.weights, id.pair(within.letters))
  }
}

spec fn Cause.is_before(self, other: Cause) -> Bool {
  if @flip.swing != other.flip.swing { return @flip.swing > other.flip.swing }
  if @pairs.size != other.pairs.size { return @pairs.size > other.pairs.size }
  @pairs.size > 0 and @pairs[0].is_before(other.pairs[0].first, other.pairs[0].second)
}

// Returns the family's causes, biggest first.
pub fn find(within: Family) -> List<Frozen<Cause>> {
  // Every pair in Flips belongs to exactly one cause, and no other pair belongs to any.
  claim every id: PairId {
    within.flipping.has(id) == any cause in result { cause.pairs.has(id) }
  }

  claim every later in 0..result.size {
    every at in 0..later {
      result[at].winners != result[later].winners
        and every id in result[at].pairs { not result[later].pairs.has(id) }
    }
  }

  claim every cause in result { cause.pairs.size > 0 and is_in_order(cause.pairs) }

  // What a cause says is true of every one of its pairs.
  claim every cause in result { cause.is_true_in(within) }
  claim every later in 0..result.size {
    every at in 0..later { result[at].is_before(result[later].value) }
  }

  var found = List<Frozen<Cause>>()
  by_winners = gather(within)
  for winners, pairs in by_winners {
    invariant every cause in found {
      by_winners.get(cause.winners) == cause.pairs
        and not _rest.has(cause.winners)
        and cause.is_true_in(within)
    }

    invariant every done, _ in by_winners {
      _rest.has(done) or any cause in found { cause.winners == done }
    }

    invariant found.all_distinct(cause => cause.winners)

    found.push(Frozen.of(Cause.new(within, winners, pairs)))
  }

  found.sort_by(
    cause => (-cause.flip.swing, -cause.pairs.size, cause.pairs[0].first, cause.pairs[0].second)
  )
  found
}

// True if the pairs all flip, and all have these winners.
spec fn flip_by(ids: [PairId], winners: [Rule?], within: Family) -> Bool {
  every id in ids {
    within.flipping.has(id)
      and id.is_within(within.letters)
      and are_winners(winners, within.weights, id.pair(within.letters))
  }
}

fn gather(within: Family) -> Map<Winners, List<PairId>> {
  claim every winners, ids in result {
    ids.size > 0 and is_in_order(ids) and flip_by(ids, winners, within)
  }

  claim every id in within.flipping {
    any _, ids in result { ids.has(id) }
  }

  var by_winners = Map<Winners, List<PairId>>()
  for at, id in within.flipping {
    invariant every winners, ids in by_winners {
      ids.size > 0 and is_in_order(ids) and flip_by(ids, winners, within)
    }

    invariant every _, ids in by_winners {
      every done in ids { within.flipping[..at].has(done) }
    }

    invariant every done in within.flipping[..at] {
      any _, ids in by_winners { ids.has(done) }
    }

    by_winners.get_or_insert(winners_for(within.weights, within.pair(id)), []).push(id)
  }

  by_winners
}

fn Cause.new(within: Family, winners: Winners, pairs: List<PairId>) -> Cause {
  claim result.winners == winners and result.pairs == pairs
  claim if flip_by(pairs, winners, within) { result.is_true_in(within) }

  Cause { winners, pairs, flip: Flip.new(within.weights, winners) }
}

fn winners_for(weights: [Weight], pair: Pair) -> Winners {
  claim are_winners(result, weights, pair)

  weights.map(weight => weight.winner(pair))
}

fn Flip.new(weights: [Weight], winners: Winners) -> Flip {
  claim every pair: Pair {
    if are_winners(winners, weights, pair) and is_flipping(weights, pair) {
      result.is_true_of(weights, pair)
    }
  }

  spacings = List.filled_by(weights.size, at => amount_of(weights[at], winners[at]))
  tightest = Extreme.new(winners, spacings, spacings.find_min_by(spacing => spacing))
  loosest = Extreme.new(winners, spacings, spacings.find_max_by(spacing => spacing))
  Flip {
    strip: List.filled_by(weights.size, at => direction_of(winners[at], spacings[at])),
    tightest,
    loosest,
    swing: swing_between(tightest.spacing, loosest.spacing),
    reason: reason_for(weights, tightest, loosest),
  }
}

// Returns the weight that most likely has to be mended, which is the one that goes against the
// rest.
pub fn Flip.suspect(self) -> Size {
  tightening = @strip.count(direction => direction is :tightens)
  loosening = @strip.count(direction => direction is :loosens)
  if tightening < loosening { @tightest.weight_index } else { @loosest.weight_index }
}

fn direction_of(winner: Rule?, spacing: Amount) -> Direction {
  if winner is none { return :no_rule }
  if spacing < 0.0 { :tightens } else if spacing > 0.0 { :loosens } else { :zero_rule }
}

fn amount_of(weight: Weight, winner: Rule?) -> Amount {
  if winner is some(rule) { weight.rules[rule] } else { 0.0 }
}

fn Extreme.new(winners: Winners, spacings: [Amount], position: Int?) -> Extreme {
  at = position else panic("a pair that flips has weights")
  rule = winners[at] else panic("only a rule can tighten or loosen a pair")
  Extreme { weight_index: at, rule, spacing: spacings[at] }
}

// Rounds to two decimal places. The float's own error is dropped first, or 1.005 would round down.
fn swing_between(lowest: Amount, highest: Amount) -> Swing {
  hundredths = (highest - lowest) * 100.0
  hundredths.round_to(8).round() / 100.0
}

fn reason_for(weights: [Weight], tightest: Extreme, loosest: Extreme) -> Reason {
  claim every pair: Pair {
    if tightest.is_true_of(weights, pair)
        and loosest.is_true_of(weights, pair)
        and tightest.spacing < 0.0 < loosest.spacing {
      result.is_true_of(weights, tightest.weight_index, loosest.weight_index, pair)
    }
  }

  if tightest.rule == loosest.rule { return :changes_sign(tightest.rule) }
  if tightest.rule.strength() == loosest.rule.strength() { return :groups_differ }

  (specific, general) = if tightest.rule.strength() > loosest.rule.strength() {
    (tightest, loosest)
  } else {
    (loosest, tightest)
  }

  if weights[tightest.weight_index].rules.get(general.rule) is some(low)
      and weights[loosest.weight_index].rules.get(general.rule) is some(high)
      and low < 0.0 < high {
    return :changes_sign(general.rule)
  }

  if weights[general.weight_index].rules.has(specific.rule) { return :groups_differ }
  :lacks(general.weight_index, specific.rule)
}
