import ./fixtures {
  SmallWeight, pair_of, plain_spacing, plain_winner, rule_of, small_pairs, weight_of,
}

test "two letters beat a letter and a group, which beat two groups" {
  weight = weight_of("@T @o -80, T @o -60, T e -40")
  expect weight.spacing(pair_of("T e")) == -40.0
  expect weight.spacing(pair_of("T o")) == -60.0
  expect weight.spacing(pair_of("Tcaron o")) == -80.0
  expect weight.rules_for(pair_of("T e")) == ["T e", "T @o", "@T @o"].map(rule_of)
}

test "a tie goes to the rule that names the first letter" {
  weight = weight_of(each("@T e -10, T @o -20", "T @o -20, @T e -10"))
  expect weight.spacing(pair_of("T e")) == -20.0
}

test "an explicit zero is a rule" {
  weight = weight_of("@T @o -80, T e 0")
  expect weight.winner(pair_of("T e")) == rule_of("T e")
  expect weight.spacing(pair_of("T e")) == 0.0
}

test "a group counts only on its own side of a pair" {
  expect weight_of("@T @o -80, @o @T -70").winner(pair_of("o T")) is none
}

test "a rule doesn't govern the pairs where it's overridden" {
  weight = weight_of("@T @o -80, Tcaron @o -80, T e 0")
  expect weight.governed_pairs(rule_of("@T @o")) == ["T o", "T c"].map(pair_of)
}

test "lookups agree with the model" (small: SmallWeight) {
  weight = small.build()
  for pair in small_pairs() {
    expect weight.winner(pair) == plain_winner(weight, pair)
    expect weight.spacing(pair) == plain_spacing(weight, pair)
  }

  for rule, _ in weight.rules {
    expect weight.governed_pairs(rule)
      == small_pairs().filter(pair => plain_winner(weight, pair) == rule)
  }
}
