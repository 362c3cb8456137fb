// The kerning of one weight, and which of its rules supplies the spacing of a pair.
import ./groups { Groups, Side }

// In font units. A negative amount tightens a pair. Fonts store fractions as floats, and amounts
// are only ever compared, so nothing is rounded.
pub type Amount = F64 where it.is_finite()

// Two letters, by name.
pub data Pair { first: Text, second: Text }

// A rule is known by what it names. Each weight that has it gives it an amount.
pub data Rule { first: Side, second: Side }

pub Pair is Shown {
  fn text(self) -> Text { "{@first} {@second}" }
}

pub Rule is Shown {
  fn text(self) -> Text { "{@first} {@second}" }
}

pub fn Rule.is_exception(self) -> Bool { @first is :letter(_) or @second is :letter(_) }

pub fn Rule.names_group(self) -> Bool { @first is :group(_) or @second is :group(_) }

pub data Weight {
  name: Text,
  first_groups: Groups = Groups.new(),
  second_groups: Groups = Groups.new(),
  rules: Map<Rule, Amount> = Map(),
}

pub spec fn Rule.letter_count(self) -> Int {
  (if @first is :letter(_) { 1 } else { 0 }) + (if @second is :letter(_) { 1 } else { 0 })
}

// The rule that names more letters wins. A tie goes to the one that names the first letter.
pub spec fn Rule.beats(self, other: Rule) -> Bool {
  if @letter_count() != other.letter_count() { return @letter_count() > other.letter_count() }
  @first is :letter(_) and other.first is :group(_)
}

// Of two rules that apply to a pair, the stronger wins. Rules of the same kind are equally strong.
pub fn Rule.strength(self) -> Int {
  (if @first is :letter(_) { 2 } else { 0 }) + (if @second is :letter(_) { 1 } else { 0 })
}

pub spec fn Weight.covers(self, rule: Rule, pair: Pair) -> Bool {
  @first_groups.includes(rule.first, pair.first)
    and @second_groups.includes(rule.second, pair.second)
}

// A rule's amount plays no part in this, so an explicit zero counts.
pub spec fn Weight.applies(self, rule: Rule, pair: Pair) -> Bool {
  @rules.has(rule) and @covers(rule, pair)
}

// Returns the rules that apply to a pair: the winner, and then those that it overrides.
pub fn Weight.rules_for(self, pair: Pair) -> List<Rule> {
  claim every rule: Rule { result.has(rule) == @applies(rule, pair) }
  claim every later in 0..result.size {
    every at in 0..later { result[at].beats(result[later]) }
  }

  var found = List<Rule>()
  first_group = @first_groups.group_of.get(pair.first)
  second_group = @second_groups.group_of.get(pair.second)
  @collect(edit found, :letter(pair.first), :letter(pair.second))
  if second_group is some(second) { @collect(edit found, :letter(pair.first), :group(second)) }
  if first_group is some(first) {
    @collect(edit found, :group(first), :letter(pair.second))
    if second_group is some(second) { @collect(edit found, :group(first), :group(second)) }
  }

  found
}

fn Weight.collect(self, edit found: List<Rule>, take first: Side, take second: Side) {
  rule = Rule { first, second }
  if @rules.has(rule) { found.push(rule) }
}

pub fn Weight.winner(self, pair: Pair) -> Rule? {
  claim if result is some(best) { @applies(best, pair) }
  claim every rule: Rule {
    if @applies(rule, pair) { result is some(best) and (best == rule or best.beats(rule)) }
  }

  @rules_for(pair).first()
}

pub fn Weight.spacing(self, pair: Pair) -> Amount {
  claim result == if @winner(pair) is some(best) { @rules[best] } else { 0.0 }

  // What a designer wrote for these very letters is never lost to a group, even if it's zero.
  claim if @rules.get(Rule { first: :letter(pair.first), second: :letter(pair.second) })
      is some(own) {
    result == own
  }

  if @winner(pair) is some(rule) { @rules[rule] } else { 0.0 }
}

// Returns the pairs that a rule names, whether or not it wins for them.
pub fn Weight.covered_pairs(self, rule: Rule) -> List<Pair> {
  claim every pair: Pair { result.has(pair) == @covers(rule, pair) }
  claim result.all_distinct(pair => pair)

  firsts = @first_groups.letters(rule.first)
  seconds = @second_groups.letters(rule.second)
  var pairs = List<Pair>()
  for at, first in firsts {
    invariant every pair: Pair {
      pairs.has(pair) == (firsts[..at].has(pair.first) and seconds.has(pair.second))
    }

    pairs.append(seconds.map(second => Pair { first, second }))
  }

  pairs
}

pub fn Weight.governed_pairs(self, rule: Rule) -> List<Pair> {
  claim every pair: Pair { result.has(pair) == (@winner(pair) == rule) }
  claim result.all_distinct(pair => pair)

  @covered_pairs(rule).filter(pair => @winner(pair) == rule)
}
