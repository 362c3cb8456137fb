// Lists a family's kerned pairs, and those that flip. Looking up every pair in every weight would
// be slow. So this works outward from the rules, and only asks whether a pair flips if rules of
// both signs cover it.
part of family

// A rule, with the letters of its second side spelled out.
type Reach { seconds: Frozen<List<u32>>, amount: Amount }

// A weight's rules, filed by their first side.
type Reaches = Map<Side, List<Reach>>

// True if `seconds` are the positions of the letters that a rule's second side stands for.
spec fn spells(seconds: [u32], weight: Weight, letters: [Text], side: Side) -> Bool {
  every second: u32 {
    seconds.has(second)
      == (second < letters.size and weight.second_groups.includes(side, letters[second]))
  }
}

spec fn Reach.is_of(self, weight: Weight, letters: [Text], rule: Rule) -> Bool {
  weight.rules.get(rule) == @amount and spells(@seconds.value, weight, letters, rule.second)
}

spec fn has_only_rules(filed: Reaches, weight: Weight, letters: [Text]) -> Bool {
  every side, reaches in filed {
    every reach in reaches {
      any rule: Rule { rule.first == side and reach.is_of(weight, letters, rule) }
    }
  }
}

spec fn has_rule(filed: Reaches, weight: Weight, letters: [Text], rule: Rule) -> Bool {
  filed.get(rule.first) is some(reaches)
    and any reach in reaches { reach.is_of(weight, letters, rule) }
}

// True if each of the weight's rules is filed, and nothing else is.
spec fn files(filed: Reaches, weight: Weight, letters: [Text]) -> Bool {
  has_only_rules(filed, weight, letters)
    and every rule, _ in weight.rules { has_rule(filed, weight, letters, rule) }
}

fn spell(weight: Weight, letters: [Text], side: Side) -> Frozen<List<u32>> {
  proved require is_alphabet(letters)
  claim spells(result.value, weight, letters, side)

  Frozen.of(weight.second_groups.letters(side).map(name => known_position(letters, name)))
}

fn reaches_of(weight: Weight, letters: [Text]) -> Reaches {
  proved require is_alphabet(letters)
  claim files(result, weight, letters)

  var spelled = Map<Side, Frozen<List<u32>>>(), filed = Map<Side, List<Reach>>()
  for rule, amount in weight.rules {
    invariant every side, seconds in spelled { spells(seconds.value, weight, letters, side) }
    invariant has_only_rules(filed, weight, letters)
    invariant every done, _ in weight.rules {
      _rest.has(done) or has_rule(filed, weight, letters, done)
    }

    seconds = spelled.get_or_insert_by(rule.second, () => spell(weight, letters, rule.second))
    reach = Reach { seconds, amount }
    prove reach.is_of(weight, letters, rule)
    filed.get_or_insert(rule.first, []).push(reach)
  }

  filed
}

// What the rules that cover a pair are like, whether or not they win.
type Coverage { has_rule: Bool = false, has_negative: Bool = false, has_positive: Bool = false }

// A kind of amount that a Coverage keeps track of.
type Kind = whatever | negative | positive

spec fn Kind.fits(self, amount: Amount) -> Bool {
  match self {
    :whatever => true
    :negative => amount < 0.0
    :positive => amount > 0.0
  }
}

spec fn is_marked(row: [Coverage], second: u32, kind: Kind) -> Bool {
  second < row.size and match kind {
    :whatever => row[second].has_rule
    :negative => row[second].has_negative
    :positive => row[second].has_positive
  }
}

spec fn Reach.marks(self, second: u32, kind: Kind) -> Bool {
  @seconds.value.has(second) and kind.fits(@amount)
}

// True if a rule with that kind of amount covers the pair.
spec fn is_covered(weight: Weight, letters: [Text], first: Text, second: u32, kind: Kind) -> Bool {
  second < letters.size and any rule, amount in weight.rules {
    weight.first_groups.includes(rule.first, first)
      and weight.second_groups.includes(rule.second, letters[second])
      and kind.fits(amount)
  }
}

fn mark(edit row: [Coverage], reach: Reach) {
  claim every second: u32 {
    every kind: Kind {
      is_marked(row, second, kind)
        == (is_marked(old row, second, kind) or reach.marks(second, kind))
    }
  }

  for at, second in reach.seconds.value {
    invariant every other: u32 {
      every kind: Kind {
        is_marked(row, other, kind)
          == (is_marked(old row, other, kind)
            or (reach.seconds.value[..at].has(other) and kind.fits(reach.amount)))
      }
    }

    edit coverage = row[second]
    coverage.has_rule = true
    if reach.amount < 0.0 { coverage.has_negative = true }
    if reach.amount > 0.0 { coverage.has_positive = true }
  }
}

fn mark_all(edit row: List<Coverage>, reaches: [Reach], letter_count: Size) {
  claim row.size == max(old row.size, letter_count)
  claim every second: u32 {
    every kind: Kind {
      is_marked(row, second, kind)
        == (is_marked(old row, second, kind) or any reach in reaches { reach.marks(second, kind) })
    }
  }

  row.grow_to(letter_count, Coverage {})
  for reach in reaches { mark(edit row, reach) }
}

spec fn is_reached(filed: Reaches, side: Side, second: u32, kind: Kind) -> Bool {
  filed.get(side) is some(reaches) and any reach in reaches { reach.marks(second, kind) }
}

fn mark_weight(
  edit row: List<Coverage>,
  weight: Weight,
  filed: Reaches,
  letters: [Text],
  first: Text,
) {
  proved require files(filed, weight, letters)
  claim every second: u32 {
    every kind: Kind {
      is_marked(row, second, kind)
        == (is_marked(old row, second, kind) or is_covered(weight, letters, first, second, kind))
    }
  }

  sides = weight.first_groups.sides_for(first)
  for at, side in sides {
    invariant every second: u32 {
      every kind: Kind {
        is_marked(row, second, kind)
          == (is_marked(old row, second, kind)
            or any done in sides[..at] { is_reached(filed, done, second, kind) })
      }
    }

    if filed.get(side) is some(reaches) { mark_all(edit row, reaches, letters.size) }
  }
}

// Returns the coverage of each pair that begins with `first`. It's empty if no rule names that.
fn row_for(weights: [Weight], reaches: [Reaches], letters: [Text], first: Text) -> List<Coverage> {
  proved require reaches.size == weights.size
  proved require every at, weight in weights { files(reaches[at], weight, letters) }
  claim every second: u32 {
    every kind: Kind {
      is_marked(result, second, kind)
        == any weight in weights { is_covered(weight, letters, first, second, kind) }
    }
  }

  var row = List<Coverage>()
  for at, weight in weights { mark_weight(edit row, weight, reaches[at], letters, first) }

  row
}

// Why the shortcut is safe: a winner is one of the rules that cover its pair.
proof fn coverage_is_enough(weights: [Weight], letters: [Text], row: [Coverage], id: PairId) {
  require letters.size <= 1 << 48, id.first < letters.size
  require every kind: Kind {
    is_marked(row, id.second, kind) == any weight in weights {
      is_covered(weight, letters, letters[id.first], id.second, kind)
    }
  }

  claim is_marked(row, id.second, :whatever)
    == (id.is_within(letters) and is_kerned(weights, id.pair(letters)))
  claim if id.is_within(letters) and is_flipping(weights, id.pair(letters)) {
    is_marked(row, id.second, :negative) and is_marked(row, id.second, :positive)
  }
}

// Returns the kerned pairs and the flipping ones.
fn list_pairs(weights: [Weight], letters: [Text]) -> (List<PairId>, List<PairId>) {
  proved require is_alphabet(letters)
  claim every id: PairId {
    result.0.has(id) == (id.is_within(letters) and is_kerned(weights, id.pair(letters)))
  }

  claim every id: PairId {
    result.1.has(id) == (id.is_within(letters) and is_flipping(weights, id.pair(letters)))
  }

  claim is_in_order(result.0) and is_in_order(result.1)

  reaches = weights.map(weight => reaches_of(weight, letters))
  var kerned = List<PairId>(), flipping = List<PairId>()
  for first, letter in letters {
    row = row_for(weights, reaches, letters, letter)
    prove every id: PairId {
      if id.first == first {
        is_marked(row, id.second, :whatever)
            == (id.is_within(letters) and is_kerned(weights, id.pair(letters)))
          and if id.is_within(letters) and is_flipping(weights, id.pair(letters)) {
            is_marked(row, id.second, :negative) and is_marked(row, id.second, :positive)
          }
      }
    } by {
      coverage_is_enough(weights, letters, row, id)
    }

    for second, coverage in row {
      invariant every id: PairId {
        kerned.has(id)
          == (id.is_before(first, second)
            and id.is_within(letters)
            and is_kerned(weights, id.pair(letters)))
      }

      invariant every id: PairId {
        flipping.has(id)
          == (id.is_before(first, second)
            and id.is_within(letters)
            and is_flipping(weights, id.pair(letters)))
      }

      invariant is_in_order(kerned) and is_in_order(flipping)

      id = PairId { first: u32(first), second: u32(second) }
      if coverage.has_rule { kerned.push(id) }
      if coverage.has_negative and coverage.has_positive and flips(weights, id.pair(letters)) {
        flipping.push(id)
      }
    }
  }

  (kerned, flipping)
}
