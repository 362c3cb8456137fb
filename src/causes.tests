import ./fixtures {
  SmallWeight, all_pairs, plain_spacing, plain_winner, rule_of, small_letters, three_weights,
  ungrouped, weight_of, wide_letters, wide_weights,
}

// Returns each cause's swing and pairs.
fn listed(take weights: List<Weight>) -> List<Text> {
  loaded = Family.new(weights)
  find(loaded).map(cause => {
    "{cause.flip.swing}: {cause.pairs.map(id => "{loaded.pair(id)}").join(", ")}"
  })
}

fn flips_of(take weights: List<Weight>) -> List<Flip> {
  find(Family.new(weights)).map(cause => cause.flip)
}

fn Extreme.parts(self) -> (Int, F64, Text) { (@weight_index, @spacing, "{@rule}") }

test "an exception makes a cause of its own, even if it changes nothing" {
  expect listed(fixtures.lost_minus_sign()) == ["90: T odieresis, Tcaron odieresis", "90: Tcaron o"]
  expect flips_of(fixtures.lost_minus_sign())[1].tightest.parts() == (1, -50.0, "Tcaron o")
}

test "a zero rule differs from no rule" {
  expect listed(fixtures.zero_and_no_rule())
    == ["40: T odieresis, Tcaron o, Tcaron odieresis", "40: T o"]
}

test "causes go by swing, and then by first pair" {
  expect listed(fixtures.large_and_small_swings()) == ["85: T o", "60: A T", "60: L A", "0.3: A V"]
}

test "swings are rounded before they're compared, and none is too small to list" {
  expect listed(
    ungrouped(
      "A A -0.001, B B -0.15, C C -0.1, D D -0.5",
      "A A 0.001, B B 0.146, C C 0.2, D D 0.505",
    )
  ) == ["1.01: D D", "0.3: B B", "0.3: C C", "0: A A"]
}

type Thousandths = Int where 0 < it <= 32_768_000

test "a swing is what whole thousandths would give" (below: Thousandths, above: Thousandths) {
  expect swing_between(F64(-below) / 1000.0, F64(above) / 1000.0)
    == F64((below + above + 5) / 10) / 100.0
}

test "of two weights that tie, the earlier is the tightest or the loosest" {
  expect flips_of(three_weights("A V 5", "A V -5", "A V -5"))[0].tightest.weight_index == 1
  expect flips_of(three_weights("A V -5", "A V 5", "A V 5"))[0].loosest.weight_index == 1
}

fn reasons_of(take weights: List<Weight>) -> List<Reason> {
  flips_of(weights).map(flip => flip.reason)
}

fn f_weights(light: Str, regular: Str, bold: Str) -> List<Weight> {
  three_weights(light, regular, bold, firsts: "f", seconds: "i idieresis, n")
}

test "a strip tells a zero of either sign from no rule" {
  weights = ["A V -5", "A V 0", "A V -0.0", "", "A V 0.001"].map(rules => weight_of(rules))
  expect flips_of(weights)[0].strip == [:tightens, :zero_rule, :zero_rule, :no_rule, :loosens]
}

test "a rule that changes sign is blamed, even where an exception hides it" {
  expect reasons_of(fixtures.lost_minus_sign())
    == List.filled(2, Reason.changes_sign(rule_of("@T @o")))
}

test "a weight lacks an exception, whether that tightens or loosens" {
  expect reasons_of(fixtures.forgotten_exception()) == [:lacks(2, rule_of("f idieresis"))]
  expect reasons_of(f_weights("@f @i 10", "", "f i -5")) == [:lacks(0, rule_of("f i"))]
}

test "a hidden rule doesn't change sign if it's zero, or loosens in both weights" {
  rules = each("@f @n 0, f n -5", "@f @n 20, f n -5")
  expect reasons_of(f_weights(rules, "", "@f @n 10")) == [:lacks(2, rule_of("f n"))]
  expect reasons_of(f_weights("@f @n 20, f n -5", "", "@f @n -20, f @n 10"))
    == [:lacks(2, rule_of("f n"))]
}

test "a letter and a group is more specific than a group and a letter" {
  expect reasons_of(f_weights("f @n -5", "", "@f n 5")) == [:lacks(2, rule_of("f @n"))]
}

test "groups differ if the rules are of one kind, or the more specific is in both weights" {
  expect reasons_of(fixtures.misplaced_letter()) == [:groups_differ]
  rules = "T @o -60, @T @n 10"
  weights = [weight_of(rules, "Light", seconds: "o c"), weight_of(rules, "Bold", seconds: "o, n c")]
  expect reasons_of(weights) == [:groups_differ]
}

test "the suspect is the tightest weight only if fewer weights tighten than loosen" {
  for (amounts, suspect) in [
    ("5 -5 9", 1),
    ("-5 5 -9", 1),
    ("-5 5", 1),
    ("5 -5", 0),
    ("-5 0 0 5", 3),
    ("0 -5 0 0 5 9", 1),
    ("-5 -9 1 2 3", 1),
  ] {
    weights = amounts.words().map(amount => weight_of("A V {amount}"))
    expect flips_of(weights + [weight_of("", "Unkerned")])[0].suspect() == suspect
  }
}

// The kinds of rule, from the most specific to the least.
const kinds = ["letter letter", "letter group", "group letter", "group group"]

fn is_more_specific(one: Rule, other: Rule) -> Bool {
  places = [one, other].map(rule => {
    kind = [rule.first, rule.second].map(side => if side is :group(_) { "group" } else { "letter" })
    kinds.find(kind.join(" ")) else panic("those are all the kinds")
  })

  places[0] < places[1]
}

// The three reasons, tried in the order that README.md gives them.
fn plain_reason(weights: [Weight], tightest: Extreme, loosest: Extreme) -> Reason {
  both_ways = [(tightest, loosest), (loosest, tightest)]
  for (one, other) in both_ways {
    in_tightest = weights[tightest.weight_index].rules.get(one.rule) else 0.0
    in_loosest = weights[loosest.weight_index].rules.get(one.rule) else 0.0
    if one.rule == other.rule
        or (is_more_specific(other.rule, one.rule) and in_tightest < 0.0 and in_loosest > 0.0) {
      return :changes_sign(one.rule)
    }
  }

  for (one, other) in both_ways {
    if is_more_specific(one.rule, other.rule)
        and not weights[other.weight_index].rules.has(one.rule) {
      return :lacks(other.weight_index, one.rule)
    }
  }

  :groups_differ
}

fn plain_direction(weight: Weight, pair: Pair) -> Direction {
  spacing = plain_spacing(weight, pair)
  if spacing > 0.0 { return :loosens }
  if spacing < 0.0 { return :tightens }
  if plain_winner(weight, pair) is none { :no_rule } else { :zero_rule }
}

// The model: what the designer would say of one pair, from its spacing in each weight.
fn plain_flip(weights: [Weight], pair: Pair) -> Flip {
  var low = 0, high = 0
  spacings = weights.map(weight => plain_spacing(weight, pair))
  for at, spacing in spacings {
    if spacing < spacings[low] { low = at }
    if spacing > spacings[high] { high = at }
  }

  [tightest, loosest] = [low, high].map(at => Extreme {
    weight_index: at,
    rule: plain_winner(weights[at], pair) else panic("the pair flips"),
    spacing: spacings[at],
  }) else panic("there are two")

  swing = (spacings[high] - spacings[low]).to_fixed(2).to_float() else panic("it's a number")
  strip = weights.map(weight => plain_direction(weight, pair))
  Flip { strip, tightest, loosest, swing, reason: plain_reason(weights, tightest, loosest) }
}

fn expect_plain_causes(weights: [Weight], letters: [Text]) {
  flipping = all_pairs(letters).filter(pair => {
    amounts = weights.map(weight => plain_spacing(weight, pair))
    amounts.any(one => amounts.any(other => one * other < 0.0))
  })

  var expected = List<List<Pair>>()
  for pair in flipping {
    at = expected.find_where(pairs => {
      weights.all(weight => plain_winner(weight, pairs[0]) == plain_winner(weight, pair))
    })

    if at is some(known) { expected[known].push(pair) } else { expected.push([pair]) }
  }

  // The sort is stable, so ties stay in order of first pair.
  expected.sort_by(pairs => (-plain_flip(weights, pairs[0]).swing, -pairs.size))

  loaded = Family.new(weights)
  found = find(loaded)
  expect found.map(cause => cause.pairs.map(id => loaded.pair(id))) == expected
  for at, cause in found {
    for pair in expected[at] {
      expect cause.winners == weights.map(weight => plain_winner(weight, pair))
      expect cause.flip == plain_flip(weights, pair)
    }
  }
}

test "causes agree with judging each pair alone, though groups differ by weight" (
  smalls: List<SmallWeight>,
) {
  expect_plain_causes(smalls.map(small => small.build()), small_letters)
}

test "causes agree with judging each pair alone, though letters differ by weight" (seed: u32) {
  expect_plain_causes(wide_weights(seed), wide_letters)
}
