import ./fixtures {
  SmallWeight, all_pairs, glyph_of, plain_spacing, plain_winner, small_letters, weight_of,
  wide_letters, wide_weights,
}

fn flipping_in(weights: [Str]) -> List<Text> {
  family = Family.new(weights.map(rules => weight_of(rules)))
  family.flipping.map(id => "{family.pair(id)}")
}

test "a pair flips even if the weights between are zero or have no rule" {
  expect flipping_in(["r v -10", "r v 0", "", "r @v 0.5"]) == ["r v"]
}

test "zero is no direction" {
  expect flipping_in([each("r v -10", "r v 10"), "r v 0", ""]).is_empty()
}

test "only the winning rule gives a pair its direction" {
  expect flipping_in(["@T @v -20", "@T @v 20, T v -5"]) == ["Tcaron v"]
  expect flipping_in(["@T @v -20, T v 5"]).is_empty()
}

test "the letters come from the font, its groups and its rules" {
  family = Family.new([weight_of("r y 5")], ["n", "T"].map(name => glyph_of(name)))
  expect family.letters == ["T", "Tcaron", "c", "e", "n", "o", "r", "v", "y"]
  expect family.position("c") == 2 and family.position(each("", "d", "z")) is none
}

fn expect_plain_lists(weights: [Weight], letters: [Text]) {
  family = Family.new(weights)
  pairs = all_pairs(letters)
  kerned = pairs.filter(pair => weights.any(weight => plain_winner(weight, pair) is not none))
  flipping = pairs.filter(pair => {
    amounts = weights.map(weight => plain_spacing(weight, pair))
    amounts.any(one => amounts.any(other => one * other < 0.0))
  })

  expect family.kerned.map(id => family.pair(id)) == kerned
  expect family.flipping.map(id => family.pair(id)) == flipping
}

test "the lists agree with trying every pair, though groups differ by weight" (
  smalls: List<SmallWeight>,
) {
  expect_plain_lists(smalls.map(small => small.build()), small_letters)
}

test "the lists agree with trying every pair, though letters differ by weight" (seed: u32) {
  expect_plain_lists(wide_weights(seed), wide_letters)
}
