// The weights of a family, its letters, and the pairs that are kerned or flip.
import ./groups { Side }
import ./kerning { Amount, Pair, Weight }

// A pair, as positions in `Family.letters`. A large family kerns millions of pairs, so lists of
// them don't hold names.
pub data PairId { first: u32, second: u32 }

// A letter that a font has drawn, and the characters that it stands for.
pub data Glyph { name: Text, chars: List<Char> = [] }

// The lists of letters and pairs are sorted by name.
pub type Family {
  pub readonly weights: List<Weight>,
  pub readonly letters: List<Text>,
  pub readonly letter_by_char: Map<Char, Text>,
  // The pairs that have a rule in some weight.
  pub readonly kerned: List<PairId> = [],
  pub readonly flipping: List<PairId> = [],
}

// Zero has no direction, so a pair that's only kerned in some weights doesn't flip.
pub fn flips(weights: [Weight], pair: Pair) -> Bool {
  claim result == any tight in weights {
    any loose in weights { tight.spacing(pair) < 0.0 < loose.spacing(pair) }
  }

  weights.any(weight => weight.spacing(pair) > 0.0)
    and weights.any(weight => weight.spacing(pair) < 0.0)
}

// The family's letters are `drawn`, along with any others that a group or a rule names.
pub fn Family.new(take weights: List<Weight>, drawn: [Glyph] = []) -> Family {
  var letters = Set<Text>(), letter_by_char = Map<Char, Text>()
  for glyph in drawn {
    letters.add(glyph.name)
    for char in glyph.chars {
      if not letter_by_char.has(char) { letter_by_char[char] = glyph.name }
    }
  }

  for weight in weights {
    letters.extend(weight.first_groups.group_of.keys())
    letters.extend(weight.second_groups.group_of.keys())
    for rule, _ in weight.rules {
      if rule.first is :letter(name) { letters.add(name) }
      if rule.second is :letter(name) { letters.add(name) }
    }
  }

  var family = Family { weights, letters: letters.keys().sorted(), letter_by_char }
  family.list_pairs()
  family
}

pub fn Family.position(self, letter: Str) -> u32? {
  at = @letters.partition_point(name => name < letter)
  if @letters.get(at) == letter { u32(at) } else { none }
}

pub fn Family.pair(self, id: PairId) -> Pair {
  Pair { first: @letters[id.first], second: @letters[id.second] }
}

pub spec fn PairId.is_within(self, letters: [Text]) -> Bool {
  @first < letters.size and @second < letters.size
}

pub spec fn PairId.stands_for(self, letters: [Text], pair: Pair) -> Bool {
  @is_within(letters) and letters[@first] == pair.first and letters[@second] == pair.second
}

pub fn Family.id_of(self, pair: Pair) -> PairId {
  claim result.stands_for(@letters, pair)

  PairId { first: @known_position(pair.first), second: @known_position(pair.second) }
}

fn Family.known_position(self, letter: Str) -> u32 {
  @position(letter) else panic("the letter is one of the family's")
}

// A rule, with the letters of its second side spelled out.
type Reach { seconds: Frozen<List<u32>>, amount: Amount }

// Returns the rules of every weight, filed by the weight and their first side.
fn Family.reaches(self) -> List<Map<Side, List<Reach>>> {
  @weights.map(weight => {
    var spelled = Map<Side, Frozen<List<u32>>>(), by_first = Map<Side, List<Reach>>()
    for rule, amount in weight.rules {
      seconds = spelled.get_or_insert_by(rule.second, () => {
        names = weight.second_groups.letters(rule.second)
        Frozen.of(names.map(name => @known_position(name)))
      })

      by_first.get_or_insert(rule.first, []).push(Reach { seconds, amount })
    }

    by_first
  })
}

// What the rules that cover a pair are like, whether or not they win.
type Coverage { has_rule: Bool = false, has_negative: Bool = false, has_positive: Bool = false }

// Looking up every pair in every weight would be slow. So this works outward from the rules, and
// only asks whether a pair flips if rules of both signs cover it.
fn Family.list_pairs(edit self) {
  reaches = @reaches()
  for first, letter in @letters {
    var row = List<Coverage>()
    for at, weight in @weights {
      for side in weight.first_groups.sides_for(letter) {
        rules = reaches[at].get(side) else continue
        row.grow_to(@letters.size, Coverage {})
        for reach in rules { mark(edit row, reach) }
      }
    }

    for second, coverage in row {
      id = PairId { first: u32(first), second: u32(second) }
      if coverage.has_rule { @kerned.push(id) }
      if coverage.has_negative and coverage.has_positive and flips(@weights, @pair(id)) {
        @flipping.push(id)
      }
    }
  }
}

fn mark(edit row: [Coverage], reach: Reach) {
  for second in reach.seconds.value {
    edit coverage = row[second]
    coverage.has_rule = true
    if reach.amount < 0.0 { coverage.has_negative = true }
    if reach.amount > 0.0 { coverage.has_positive = true }
  }
}
