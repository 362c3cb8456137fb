import ./fixtures { SmallWeight, plain_spacing, plain_winner, rule_of, small_pairs, weight_of }

fn reasons(rules: Str) -> List<(Text, Reason)> {
  full_list([weight_of(rules)]).map(found => ("{found.rule}", found.reason))
}

test "an exception that repeats its group rule is redundant" {
  expect reasons("@T @o -80, T e -80, T c -79.5") == [("T e", :repeats([rule_of("@T @o")]))]
}

test "each rule that would take over is named once, and no other" {
  expect reasons("T @o -80, @T @o -80, @T e -80, Tcaron e 1").last()
    == ("T @o", :repeats(["@T @o", "@T e"].map(rule_of)))

  // T c would still hide @T c, and @T e would still hide @T @o.
  expect reasons("T @o -80, @T o -80, @T e -80, @T c -9, T c -1, @T @o -5")
    == [("T @o", :repeats(["@T o", "@T e"].map(rule_of)))]
}

test "a zero repeats another, even if that takes over only some of its pairs" {
  expect reasons("T @o 0, @T e 0")
    == [("@T e", :zero_overrides_nothing), ("T @o", :repeats([rule_of("@T e")]))]
}

test "a zero is redundant only if it cancels nothing" {
  expect reasons("@T @o -80, T e 0").is_empty()
  expect reasons(each("T e 0", "T e -0.0")) == [("T e", :zero_overrides_nothing)]
}

test "an exception that matches the group rule may be undoing another exception" {
  expect reasons("@T @o -80, T @o -60, T e -80").is_empty()
}

test "an exception for a group is needed if just one of its pairs needs it" {
  expect reasons("@T @o -80, T @o -80, @T e -10").is_empty()
}

test "an exception that never wins is redundant, whatever its amount" {
  expect reasons("T @v -30, T v -50") == [("T @v", :always_overridden)]
  expect reasons("T @deleted -30") == [("T @deleted", :covers_no_pair)]
}

test "a rule for two groups isn't an exception" { expect reasons("@T @o 0").is_empty() }

test "of two exceptions that stand in for each other, one is marked to keep" {
  found = full_list([weight_of("@T @v -80, T @v -50, T v -50")])
  expect found.map(one => one.mark) == [:unmarked, :keep]
}

test "an exception isn't marked for hiding one that goes too, whatever its letter is called" {
  letter = each("V", ".notdef", "1")
  var weight = weight_of("@T @v -50, @T v -70, Tcaron v 1, T v 2, {letter} @v -50, {letter} v -50")
  weight.first_groups.add("T", letter)
  expect full_list([weight]).map(one => one.mark is :keep) == [false, false, false]
}

fn without(take weight: Weight, removed: [Rule]) -> Weight {
  weight.rules.retain((rule, _) => not removed.has(rule))
  weight
}

fn is_same_without(weight: Weight, removed: [Rule]) -> Bool {
  after = without(weight, removed)
  small_pairs().all(pair => plain_spacing(after, pair) == plain_spacing(weight, pair))
}

fn expect_true_reason(weight: Weight, found: FullListRow) {
  rule = found.rule
  after = without(weight, [rule])
  alone = without(weight, after.rules.keys())
  covered = small_pairs().filter(pair => plain_winner(alone, pair) == rule)
  governed = covered.filter(pair => plain_winner(weight, pair) == rule)
  successors = Set.of(governed.filter_map(pair => plain_winner(after, pair)))
  match found.reason {
    :covers_no_pair => { expect covered.is_empty() }
    :always_overridden => { expect covered.size > 0 and governed.is_empty() }
    :zero_overrides_nothing => {
      expect governed.size > 0 and successors.is_empty() and weight.rules[rule] == 0.0
    }
    :repeats(named) => {
      expect named.size > 0 and named.size == successors.size and Set.of(named) == successors
      expect named.all(other => weight.rules[other] == weight.rules[rule])
    }
  }
}

fn expect_as_if_removed(weight: Weight) {
  found = full_list([weight])
  for rule, _ in weight.rules {
    is_for_groups = rule.first is :group(_) and rule.second is :group(_)
    expect found.any(one => one.rule == rule)
      == (not is_for_groups and is_same_without(weight, [rule]))
  }

  removable = found.filter(one => one.mark is not :keep).map(one => one.rule)
  expect is_same_without(weight, removable)
  for one in found {
    expect (one.mark is :keep) == not is_same_without(weight, removable + [one.rule])
    expect (one.mark is :remove_first)
      == not is_same_without(weight, removable.filter(rule => rule != one.rule))
    expect_true_reason(weight, one)
  }
}

test "the list agrees with really removing the rules" (small: SmallWeight) {
  expect_as_if_removed(small.build())
}

test "the list agrees with really removing the rules, for every stack of rules on one pair" {
  first = each(".notdef", "a")
  second = each(".notdef", "a")
  var weight = Weight { name: "Stack" }
  weight.first_groups.add("a", first)
  weight.second_groups.add("a", second)
  for names in ["{first} {second}", "{first} @a", "@a {second}", "@a @a"] {
    if each(true, false) { weight.rules[rule_of(names)] = each(-1.0, 0.0, 1.0) }
  }

  expect_as_if_removed(weight)
}

fn short_rows(weights: [Weight]) -> List<(Text, List<Size>, Reason?)> {
  short_list(weights).map(one => ("{one.rule}", one.weight_indexes, one.reason))
}

fn same_as(rules: [Str]) -> Reason { :repeats(rules.map(rule_of)) }

test "the short list leaves out an exception that one weight needs" {
  expect short_rows(fixtures.one_that_bold_needs()) == [("T o", [0, 1, 2], same_as(["@T @o"]))]
}

test "the short list goes by name, and only asks the weights that have an exception" {
  expect short_rows(fixtures.not_in_every_weight())
    == [("A V", [2], Reason.zero_overrides_nothing), ("T o", [1, 2], same_as(["@T @o"]))]
}

test "a reason varies if its kind does, or the rules that it names" {
  expect short_rows(fixtures.different_reasons()) == [("T o", [0, 1, 2], none)]
  weights = [weight_of("@T @o -5, T o -5"), weight_of("@T o -5, T o -5")]
  expect short_rows(weights) == [("T o", [0, 1], none)]
}

test "a reason doesn't vary with the order of a group's letters" {
  rules = "T @o -8, @T o -8, @T odieresis -8"
  light = weight_of(rules, "Light", seconds: "o odieresis")
  var bold = weight_of(rules, "Bold", seconds: "")
  for letter in ["odieresis", "o"] { bold.second_groups.add("o", letter) }
  expect full_list([bold])[0].reason == same_as(["@T odieresis", "@T o"])
  expect short_rows([light, bold]) == [("T @o", [0, 1], same_as(["@T o", "@T odieresis"]))]
}

test "two exceptions whose names read alike are two rows" {
  var weight = Weight { name: "Spaced" }
  weight.rules[Rule { first: :letter("a b"), second: :letter("c") }] = 0.0
  weight.rules[Rule { first: :letter("a"), second: :letter("b c") }] = 0.0
  expect short_list([weight, weight]).map(one => one.weight_indexes.size) == [2, 2]
}

fn in_name_order(reason: Reason) -> Reason {
  if reason is :repeats(rules) { :repeats(rules.sorted_by(rule => "{rule}")) } else { reason }
}

// The model: an exception is in the short list if it has a row in the full list for each weight
// that has it.
fn expect_as_by_hand(weights: [Weight]) {
  var rows = Map<Rule, List<(Size, Reason)>>()
  for one in full_list(weights) {
    rows.get_or_insert(one.rule, []).push((one.weight_index, one.reason))
  }

  rows.retain((rule, own) => own.size == weights.count(weight => weight.rules.has(rule)))
  listed = short_list(weights)
  expect listed.size == rows.size and Set.of(listed.map(one => one.rule)) == Set.of(rows.keys())
  expect listed.map(one => "{one.rule}").is_sorted()
  for one in listed {
    own = rows[one.rule]
    expect one.weight_indexes == own.map(row => row.0)
    varies = own.any(row => in_name_order(row.1) != in_name_order(own[0].1))
    expect one.reason == if varies { none } else { own[0].1 }
  }
}

test "the short list agrees with checking the full list by hand" (
  smalls: List<SmallWeight>,
  seed: u32,
) {
  expect_as_by_hand(smalls.first_items(4).map(small => small.build()))
  expect_as_by_hand(fixtures.wide_weights(seed))
}

fn short_marks(weights: [Weight]) -> List<Text> {
  short_list(weights).map(one => match one.mark {
    :unmarked => "{one.rule}"
    :keep => "!{one.rule}"
    :remove_first => "^{one.rule}"
  })
}

test "the short list keeps an exception that hides one that another weight needs" {
  weights = fixtures.hiding_one_that_stays()
  expect full_list([weights[0]]).all(one => one.mark is not :keep)
  expect short_marks(weights) == ["T @v", "!T v"]
  expect short_marks(weights[..1]) == ["^@T v", "T @v", "T v"]
}

test "the short list doesn't keep an exception whose stand-in has to stay anyway" {
  twins = weight_of("@T @v -80, T @v -50, T v -50")
  expect short_marks([twins, weight_of("")]) == ["T @v", "!T v"]
  expect short_marks([twins, weight_of("T @v -50")]) == ["T v"]
}

fn expect_safe_marks(weights: [Weight]) {
  listed = short_list(weights)
  removable = listed.filter(one => one.mark is not :keep).map(one => one.rule)
  expect weights.all(weight => is_same_without(weight, removable))
  for one in listed {
    expect (one.mark is :keep)
      == weights.any(weight => not is_same_without(weight, removable + [one.rule]))
    expect (one.mark is :remove_first) == weights.any(
      weight => not is_same_without(weight, removable.filter(rule => rule != one.rule))
    )
  }
}

test "the short list's marks agree with really removing the rules" (smalls: [SmallWeight; 3]) {
  expect_safe_marks(smalls.map(small => small.build()))
}

// Returns a weight with these amounts for the four rules on the pair a a, from the strongest.
fn stack_of(amounts: [F64?]) -> Weight {
  var weight = Weight { name: "Stack" }
  weight.first_groups.add("a", "a")
  weight.second_groups.add("a", "a")
  for at, names in ["a a", "a @a", "@a a", "@a @a"] {
    if amounts[at] is some(amount) { weight.rules[rule_of(names)] = amount }
  }

  weight
}

test "the short list's marks agree with really removing the rules, for every two stacks on one pair" {
  choices: List<F64?> = [none, 0.0, 1.0]
  stacks = List.filled_by(81, n => { stack_of([1, 3, 9, 27].map(place => choices[n / place % 3])) })
  for one in stacks {
    for other in stacks { expect_safe_marks([one, other]) }
  }
}
