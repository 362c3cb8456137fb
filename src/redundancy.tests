import ./fixtures { SmallWeight, plain_spacing, plain_winner, rule_of, small_pairs, weight_of }

fn reasons(rules: Str) -> List<(Text, Reason)> {
  find(weight_of(rules)).map(found => ("{found.rule}", found.reason))
}

test "an exception that repeats its group rule is redundant" {
  expect reasons("@T @o -80, T e -80, T c -79.5") == [("T e", :repeats([rule_of("@T @o")]))]
}

test "each rule that would take over is named once, and no other" {
  expect reasons("T @o -80, @T @o -80, @T e -80, Tcaron e 1").last()
    == ("T @o", :repeats(["@T @o", "@T e"].map(rule_of)))

  // T c would still hide @T c, and @T e would still hide @T @o.
  expect reasons("T @o -80, @T o -80, @T e -80, @T c -9, T c -1, @T @o -5")
    == [("T @o", :repeats(["@T o", "@T e"].map(rule_of)))]
}

test "a zero repeats another, even if that takes over only some of its pairs" {
  expect reasons("T @o 0, @T e 0")
    == [("@T e", :zero_overrides_nothing), ("T @o", :repeats([rule_of("@T e")]))]
}

test "a zero is redundant only if it cancels nothing" {
  expect reasons("@T @o -80, T e 0").is_empty()
  expect reasons(each("T e 0", "T e -0.0")) == [("T e", :zero_overrides_nothing)]
}

test "an exception that matches the group rule may be undoing another exception" {
  expect reasons("@T @o -80, T @o -60, T e -80").is_empty()
}

test "an exception for a group is needed if just one of its pairs needs it" {
  expect reasons("@T @o -80, T @o -80, @T e -10").is_empty()
}

test "an exception that never wins is redundant, whatever its amount" {
  expect reasons("T @v -30, T v -50") == [("T @v", :always_overridden)]
  expect reasons("T @deleted -30") == [("T @deleted", :covers_no_pair)]
}

test "a rule for two groups isn't an exception" { expect reasons("@T @o 0").is_empty() }

test "of two exceptions that stand in for each other, one is marked to keep" {
  found = find(weight_of("@T @v -80, T @v -50, T v -50"))
  expect found.map(one => one.is_needed_without_others) == [false, true]
}

test "an exception isn't marked for hiding one that goes too, whatever its letter is called" {
  letter = each("V", ".notdef", "1")
  var weight = weight_of("@T @v -50, @T v -70, Tcaron v 1, T v 2, {letter} @v -50, {letter} v -50")
  weight.first_groups.add("T", letter)
  expect find(weight).map(one => one.is_needed_without_others) == [false, false, false]
}

fn without(take weight: Weight, removed: [Rule]) -> Weight {
  weight.rules.retain((rule, _) => not removed.has(rule))
  weight
}

fn is_same_without(weight: Weight, removed: [Rule]) -> Bool {
  after = without(weight, removed)
  small_pairs().all(pair => plain_spacing(after, pair) == plain_spacing(weight, pair))
}

fn expect_true_reason(weight: Weight, found: Redundant) {
  rule = found.rule
  after = without(weight, [rule])
  alone = without(weight, after.rules.keys())
  covered = small_pairs().filter(pair => plain_winner(alone, pair) == rule)
  governed = covered.filter(pair => plain_winner(weight, pair) == rule)
  successors = Set.of(governed.filter_map(pair => plain_winner(after, pair)))
  match found.reason {
    :covers_no_pair => { expect covered.is_empty() }
    :always_overridden => { expect covered.size > 0 and governed.is_empty() }
    :zero_overrides_nothing => {
      expect governed.size > 0 and successors.is_empty() and weight.rules[rule] == 0.0
    }
    :repeats(named) => {
      expect named.size > 0 and named.size == successors.size and Set.of(named) == successors
      expect named.all(other => weight.rules[other] == weight.rules[rule])
    }
  }
}

fn expect_as_if_removed(weight: Weight) {
  found = find(weight)
  for rule, _ in weight.rules {
    is_for_groups = rule.first is :group(_) and rule.second is :group(_)
    expect found.any(one => one.rule == rule)
      == (not is_for_groups and is_same_without(weight, [rule]))
  }

  removable = found.filter(one => not one.is_needed_without_others).map(one => one.rule)
  expect is_same_without(weight, removable)
  for one in found {
    expect one.is_needed_without_others == not is_same_without(weight, removable + [one.rule])
    expect one.must_go_first
      == not is_same_without(weight, removable.filter(rule => rule != one.rule))
    expect_true_reason(weight, one)
  }
}

test "the list agrees with really removing the rules" (small: SmallWeight) {
  expect_as_if_removed(small.build())
}

test "the list agrees with really removing the rules, for every stack of rules on one pair" {
  first = each(".notdef", "a")
  second = each(".notdef", "a")
  var weight = Weight { name: "Stack" }
  weight.first_groups.add("a", first)
  weight.second_groups.add("a", second)
  for names in ["{first} {second}", "{first} @a", "@a {second}", "@a @a"] {
    if each(true, false) { weight.rules[rule_of(names)] = each(-1.0, 0.0, 1.0) }
  }

  expect_as_if_removed(weight)
}
