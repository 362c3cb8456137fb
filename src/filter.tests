import ./fixtures { rule_of, weight_of, wide_weights }

fn found(query: Str) -> Text {
  sample = Family.new([weight_of("@T v -30, L T -90, T T 10, t v -5")])
  look_up(sample, read_query(query)).map(id => "{sample.pair(id)}").join(", ")
}

test "no filter lists every kerned pair" {
  expect found(each("", " ", "*", "* *")) == "L T, T T, T v, Tcaron v, t v"
}

test "one term matches the start of either name, in its own case" {
  expect found("T") == "T T, T v, Tcaron v, L T"
  expect found("caron") == ""
  expect found("*caron") == "Tcaron v"
}

test "two terms match the two letters in order" {
  expect found("T v") == "T v, Tcaron v"
  expect found("* T") == "L T, T T"
  expect found("T v v") == ""
}

// Each term, with the letters of a wide weight that it should match.
const terms: List<(Text, List<Text>)> = [
  ("T", ["T", "T.sc", "Tcaron"]),
  ("a", ["a", "a.alt"]),
  ("*.", [".notdef", "T.sc", "a.alt", "public.kern1"]),
  ("é", ["é"]),
]

test "a filter keeps each pair that matches, once" (seed: u32) {
  sample = Family.new(wide_weights(seed))
  for among in [sample.kerned, sample.flipping] {
    whole = among.map(id => sample.pair(id))
    for (term, names) in terms {
      expect kept_pairs(sample, among, read_query(term)).map(id => sample.pair(id))
        == whole
          .filter(pair => names.has(pair.first) or names.has(pair.second))
          .sorted_by(pair => not names.has(pair.first))
      for (second_term, seconds) in terms {
        expect kept_pairs(sample, among, read_query("{term} {second_term}"))
            .map(id => sample.pair(id))
          == whole.filter(pair => names.has(pair.first) and seconds.has(pair.second))
      }
    }
  }
}

test "any two of the family's letters can be looked up" {
  expect found("o e") == "o e"
  expect found("o z") == ""
}

test "a rule matches by its groups and their letters" {
  (weight, rule) = (weight_of(""), rule_of("T @o"))
  expect accepts_rule(weight, rule, read_query(each("", "T", "e", "T e", "T @o")))
  expect not accepts_rule(weight, rule, read_query(each("Tcaron", "e T", "T v", "T e e")))
}

// Returns the first pair of each cause that's kept.
fn causes_for(take weights: List<Weight>, query: Str) -> List<Text> {
  sample = Family.new(weights)
  kept_causes(sample, causes.find(sample), read_query(query))
    .map(cause => "{sample.pair(cause.pairs[0])}")
}

test "a cause matches by any rule that wins for it, but not by one that's only overridden" {
  weights = fixtures.three_weights("T n -5, @T @n -9", "T @n 0", "T n 5, Tcaron n 0", seconds: "n")
  expect causes_for(weights, each("T @n", "@n", "* @", "*@")) == ["T n"]
  expect causes_for(weights, each("@T", "@T @n", "@n T", "T @n n")).is_empty()
}

test "a cause doesn't match by its rule's other letters, or by half a pair and half a rule" {
  expect causes_for(fixtures.lost_minus_sign(), "odieresis") == ["T odieresis"]
  expect causes_for(fixtures.lost_minus_sign(), "@T odieresis").is_empty()
}

test "a filter keeps the causes that have a pair that it keeps, or a rule that it names" (
  seed: u32,
) {
  sample = Family.new(wide_weights(seed))
  all = causes.find(sample)
  for typed in ["", " ", "T", "@", "@T", "*.", "a T", "@ @", "T @", "@a *", "T T T"] {
    query = read_query(typed)
    in_flips = kept_pairs(sample, sample.flipping, query)
    expected = all.filter(cause => {
      // A rule matches as a pair would whose letters had its names.
      names = cause.winners.filter_map(rule => rule).map(rule => "{rule}")
      cause.pairs.any(id => in_flips.has(id)) or names.any(rule => {
        pair = fixtures.pair_of(rule)
        var weight = Weight { name: "Names" }
        weight.rules[Rule { first: :letter(pair.first), second: :letter(pair.second) }] = 1.0
        named = Family.new([weight])
        not kept_pairs(named, named.kerned, query).is_empty()
      })
    })

    expect kept_causes(sample, all, query) == expected
  }
}
