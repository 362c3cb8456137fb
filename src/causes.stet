// Gathers the flipping pairs by the rules that make them flip, since it's rules that get mended.
import ./family { Family, PairId }
import ./kerning { Amount, Pair, Rule, Weight }

// The rule that wins for a pair in each weight, if there is one.
pub type Winners = List<Rule?>

// All the flipping pairs that have the same winners, in order of name.
pub data Cause { winners: Winners, pairs: List<PairId>, flip: Flip }

// How a cause's pairs flip. This is worked out from their winners alone, so it holds for them all.
pub data Flip {
  strip: List<Direction>,
  tightest: Extreme,
  loosest: Extreme,
  // This is infinite if the spacings are too far apart for a float.
  swing: F64,
  reason: Reason,
}

// What a weight does to a pair.
pub type Direction = tightens | loosens | zero_rule | no_rule

// The weight in which a cause is tightest, or loosest.
pub data Extreme { weight_index: Size, rule: Rule, spacing: Amount }

pub type Reason = changes_sign(Rule) | lacks(weight_index: Size, Rule) | groups_differ

// Returns the family's causes, biggest first.
pub fn find(within: Family) -> List<Frozen<Cause>> {
  weights = within.weights
  by_winners = within.flipping.group_by(id => winners_for(weights, within.pair(id)))
  var found = by_winners.map((winners, pairs) => {
    Frozen.of(Cause { winners, pairs, flip: Flip.new(weights, winners) })
  })

  found.sort_with((one, other) => one.is_before(other.value))
  found
}

fn winners_for(weights: [Weight], pair: Pair) -> Winners {
  weights.map(weight => weight.winner(pair))
}

fn Cause.is_before(self, other: Cause) -> Bool {
  if @flip.swing != other.flip.swing { return @flip.swing > other.flip.swing }
  if @pairs.size != other.pairs.size { return @pairs.size > other.pairs.size }
  (@pairs[0].first, @pairs[0].second) < (other.pairs[0].first, other.pairs[0].second)
}

fn Flip.new(weights: [Weight], winners: Winners) -> Flip {
  spacings = List.filled_by(weights.size, at => amount_of(weights[at], winners[at]))
  tightest = Extreme.new(winners, spacings, spacings.find_min_by(spacing => spacing))
  loosest = Extreme.new(winners, spacings, spacings.find_max_by(spacing => spacing))
  Flip {
    strip: List.filled_by(weights.size, at => direction_of(winners[at], spacings[at])),
    tightest,
    loosest,
    swing: swing_between(tightest.spacing, loosest.spacing),
    reason: reason_for(weights, tightest, loosest),
  }
}

// Returns the weight that most likely has to be mended, which is the one that goes against the
// rest.
pub fn Flip.suspect(self) -> Size {
  tightening = @strip.count(direction => direction is :tightens)
  loosening = @strip.count(direction => direction is :loosens)
  if tightening < loosening { @tightest.weight_index } else { @loosest.weight_index }
}

fn direction_of(winner: Rule?, spacing: Amount) -> Direction {
  if winner is none { return :no_rule }
  if spacing < 0.0 { :tightens } else if spacing > 0.0 { :loosens } else { :zero_rule }
}

fn amount_of(weight: Weight, winner: Rule?) -> Amount {
  if winner is some(rule) { weight.rules[rule] } else { 0.0 }
}

fn Extreme.new(winners: Winners, spacings: [Amount], position: Int?) -> Extreme {
  at = position else panic("a pair that flips has weights")
  rule = winners[at] else panic("only a rule can tighten or loosen a pair")
  Extreme { weight_index: at, rule, spacing: spacings[at] }
}

// Rounds to two decimal places. The float's own error is dropped first, or 1.005 would round down.
fn swing_between(lowest: Amount, highest: Amount) -> F64 {
  hundredths = (highest - lowest) * 100.0
  hundredths.round_to(8).round() / 100.0
}

fn reason_for(weights: [Weight], tightest: Extreme, loosest: Extreme) -> Reason {
  if tightest.rule == loosest.rule { return :changes_sign(tightest.rule) }
  if tightest.rule.strength() == loosest.rule.strength() { return :groups_differ }

  (specific, general) = if tightest.rule.strength() > loosest.rule.strength() {
    (tightest, loosest)
  } else {
    (loosest, tightest)
  }

  if weights[tightest.weight_index].rules.get(general.rule) is some(low)
      and weights[loosest.weight_index].rules.get(general.rule) is some(high)
      and low < 0.0 < high {
    return :changes_sign(general.rule)
  }

  if weights[general.weight_index].rules.has(specific.rule) { return :groups_differ }
  :lacks(general.weight_index, specific.rule)
}
