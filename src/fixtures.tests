// Short ways to write kerning in a test, weights to generate, and the plain models that tests
// share.
import random { Rng }
import ./family { Glyph }
import ./groups { Groups, Side }
import ./kerning { Pair, Rule, Weight }

fn side(name: Str) -> Side {
  if name.strip_prefix("@") is some(group) { :group(group) } else { :letter(name) }
}

// Reads "T o".
pub fn pair_of(text: Str) -> Pair {
  [first, second] = text.words().list() else panic("a pair has two letters")
  Pair { first, second }
}

// Reads "T @o".
pub fn rule_of(text: Str) -> Rule {
  names = pair_of(text)
  Rule { first: side(names.first), second: side(names.second) }
}

// A glyph that the first weight draws, for each of these characters.
pub fn glyph_of(name: Str, chars: Str = "") -> Glyph {
  Glyph { name, chars: chars.char_list(), weight_index: 0 }
}

// Reads groups such as "T Tcaron, f". Each is called by its first letter.
fn groups_of(text: Str) -> Groups {
  var built = Groups.new()
  for group in text.split(',') {
    letters = group.words().list()
    for letter in letters { built.add(letters[0], letter) }
  }

  built
}

// The groups that a weight has for each side of a pair, unless its test gives others.
const usual_firsts = "T Tcaron"
const usual_seconds = "o e c, v"

// Reads rules such as "@T @o -80, T e 0".
pub fn weight_of(
  rules: Str,
  name: Str = "Regular",
  firsts: Str = usual_firsts,
  seconds: Str = usual_seconds,
) -> Weight {
  var weight = Weight { name, first_groups: groups_of(firsts), second_groups: groups_of(seconds) }
  for entry in rules.split(',') {
    (names, some(amount)) = entry.cut_last(' ') else continue
    weight.rules[rule_of(names)] = amount.to_float() else panic("a rule ends with its amount")
  }

  weight
}

pub fn three_weights(
  light: Str,
  regular: Str,
  bold: Str,
  firsts: Str = usual_firsts,
  seconds: Str = usual_seconds,
) -> List<Weight> {
  [("Light", light), ("Regular", regular), ("Bold", bold)].map(
    ((name, rules)) => weight_of(rules, name, firsts, seconds)
  )
}

// Light and Bold, with no groups.
pub fn ungrouped(light: Str, bold: Str) -> List<Weight> {
  [weight_of(light, "Light", "", ""), weight_of(bold, "Bold", "", "")]
}

// Bold lacks an exception that the others have.
pub fn forgotten_exception() -> List<Weight> {
  three_weights(
    "@f @i -10, f idieresis 40",
    "@f @i -10, f idieresis 50",
    "@f @i -10",
    firsts: "f",
    seconds: "i idieresis",
  )
}

// Bold has odieresis in another group.
pub fn misplaced_letter() -> List<Weight> {
  rules = "@T @o -60, @T @n 10"
  [
    weight_of(rules, "Light", seconds: "o odieresis, n"),
    weight_of(rules, "Regular", seconds: "o odieresis, n"),
    weight_of(rules, "Bold", seconds: "o, n odieresis"),
  ]
}

// Bold's rule has lost its minus sign, and exceptions take two of its pairs.
pub fn lost_minus_sign() -> List<Weight> {
  three_weights("@T @o -40", "@T @o -50, Tcaron o -50", "@T @o 40, T o 0", seconds: "o odieresis")
}

// Regular has a zero for one pair, and no rule for the rest.
pub fn zero_and_no_rule() -> List<Weight> {
  three_weights("@T @o -20", "T o 0", "@T @o 20", seconds: "o odieresis")
}

// T o repeats its group's rule in each weight. Tcaron odieresis does too, except in Bold.
pub fn one_that_bold_needs() -> List<Weight> {
  three_weights(
    "@T @o -60, T o -60, Tcaron odieresis -60",
    "@T @o -50, T o -50, Tcaron odieresis -50",
    "@T @o -40, T o -40, Tcaron odieresis -10",
    seconds: "o odieresis",
  )
}

// Light has no T o, and only Bold has A V.
pub fn not_in_every_weight() -> List<Weight> {
  three_weights("@T @o -60", "@T @o -50, T o -50", "@T @o -40, T o -40, A V 0")
}

// T o repeats its group's rule, except in Bold, which has none.
pub fn different_reasons() -> List<Weight> {
  three_weights("@T @o -60, T o -60", "@T @o -50, T o -50", "T o 0")
}

// In Light, T v and T @v stand in for each other, and hide @T v. That's redundant too, but Bold
// needs it.
pub fn hiding_one_that_stays() -> List<Weight> {
  [
    weight_of("@T @v -50, @T v -70, T @v -50, T v -50, Tcaron v 1", "Light"),
    weight_of("@T v -70", "Bold"),
  ]
}

pub fn large_and_small_swings() -> List<Weight> {
  ungrouped("A V -0.1, L A 30, A T -30, T o -80, V a -90", "A V 0.2, L A -30, A T 30, T o 5, V a 0")
}

// A weight to generate. It has few names and amounts, so that rules often meet, and its groups have
// the names of letters, as in real fonts.
pub data SmallWeight {
  first_groups: [SmallGroup?; 3],
  second_groups: [SmallGroup?; 3],
  rules: List<(SmallSide, SmallSide, SmallAmount)>,
}

pub type SmallGroup = a | b
pub type SmallSide = Int where 0 <= it < 5
pub type SmallAmount = Int where -1 <= it <= 1

// A letter's name may sort before the @ of a group, or after it.
pub const small_letters: List<Text> = [".notdef", "a", "b"]
const small_sides = [".notdef", "a", "b", "@a", "@b"]

pub fn all_pairs(letters: [Text]) -> List<Pair> {
  letters.flat_map(first => letters.map(second => Pair { first, second }))
}

pub fn small_pairs() -> List<Pair> { all_pairs(small_letters) }

fn small_groups(choices: [SmallGroup?; 3]) -> Groups {
  var built = Groups.new()
  for at, choice in choices {
    if choice is some(group) { built.add(group.name, small_letters[at]) }
  }

  built
}

pub fn SmallWeight.build(self) -> Weight {
  var weight = Weight {
    name: "Small",
    first_groups: small_groups(@first_groups),
    second_groups: small_groups(@second_groups),
  }

  for (first, second, amount) in @rules {
    weight.rules[rule_of("{small_sides[first]} {small_sides[second]}")] = F64(amount)
  }

  weight
}

// Sorted. Some begin with others, differ only in case, look like groups or need escaping in XML.
pub const wide_letters: List<Text> = [
  "&", ".notdef", "1", "<'\">", "@", "@T", "A", "AE", "T", "T.sc", "Tcaron", "V", "a", "a.alt",
  "f_f", "o", "public.kern1", "t", "v", "é", "Я",
]

const wide_amounts = [0.0, -0.0, -80.0, 80.0, -12.5, 0.1, -0.001, 0.30000000000000004, -32768.0]

// A weight with more names than a SmallWeight. It may be nearly empty or crowded, and its rules may
// name letters that are in no group, and groups that have no letters.
fn wide_weight(edit rng: Rng, name: Str) -> Weight {
  letters = rng.sample(wide_letters, rng.between(1, wide_letters.size))
  group_names = rng.sample(wide_letters, rng.between(1, 5))
  var weight = Weight {
    name,
    first_groups: wide_groups(edit rng, letters, group_names),
    second_groups: wide_groups(edit rng, letters, group_names),
  }

  for _ in 0..rng.below(40) {
    first = wide_side(edit rng, letters, group_names)
    second = wide_side(edit rng, letters, group_names)
    weight.rules[Rule { first, second }] = wide_amounts[rng.below(wide_amounts.size)]
  }

  weight
}

// Returns one to five weights, called W0, W1 and so on.
pub fn wide_weights(seed: u32) -> List<Weight> {
  var rng = random.new(seed)
  count = rng.between(1, 5)
  List.filled_by(count, n => wide_weight(edit rng, "W{n}"))
}

fn pick(edit rng: Rng, names: [Text]) -> Text { names[rng.below(names.size)] }

fn wide_groups(edit rng: Rng, letters: [Text], group_names: [Text]) -> Groups {
  var built = Groups.new()
  for letter in letters {
    if rng.chance(0.7) { built.add(pick(edit rng, group_names), letter) }
  }

  built
}

fn wide_side(edit rng: Rng, letters: [Text], group_names: [Text]) -> Side {
  if rng.chance(0.5) {
    :letter(pick(edit rng, letters))
  } else {
    :group(pick(edit rng, group_names))
  }
}

// The model of SPEC.md's precedence: score every rule, and keep the best.
pub fn plain_winner(weight: Weight, pair: Pair) -> Rule? {
  var best: Rule? = none, best_score = -1
  for rule, _ in weight.rules {
    first = score(weight.first_groups, rule.first, pair.first, 11) else continue
    second = score(weight.second_groups, rule.second, pair.second, 10) else continue
    if first + second > best_score { (best, best_score) = (rule, first + second) }
  }

  best
}

fn score(within: Groups, named: Side, letter: Str, points: Int) -> Int? {
  match named {
    :letter(name) if name == letter => points
    :group(name) if within.group_of.get(letter) == name => 0
    else => none
  }
}

pub fn plain_spacing(weight: Weight, pair: Pair) -> F64 {
  if plain_winner(weight, pair) is some(rule) { weight.rules[rule] } else { 0.0 }
}

pub fn plain_others(letters: [Text], weight: Weight, pair: Pair) -> List<Pair> {
  rule = plain_winner(weight, pair) else return []
  all_pairs(letters).filter(other => other != pair and plain_winner(weight, other) == rule)
}
