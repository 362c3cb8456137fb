// The weights of a family, its letters, and the pairs that are kerned or flip.
import ./groups { Side }
import ./kerning { Amount, Pair, Rule, Weight }

part pair_lists

// A pair, as positions in `Family.letters`. A large family kerns millions of pairs, so lists of
// them don't hold names.
pub data PairId { first: u32, second: u32 }

pub spec fn PairId.is_within(self, letters: [Text]) -> Bool {
  @first < letters.size and @second < letters.size
}

pub spec fn PairId.stands_for(self, letters: [Text], pair: Pair) -> Bool {
  @is_within(letters) and letters[@first] == pair.first and letters[@second] == pair.second
}

pub spec fn PairId.is_before(self, first: Int, second: Int) -> Bool {
  @first < first or (@first == first and @second < second)
}

pub fn PairId.pair(self, letters: [Text]) -> Pair {
  require @first < letters.size and @second < letters.size

  claim never panics

  Pair { first: letters[@first], second: letters[@second] }
}

// A letter that a weight has drawn, and the characters that it stands for there.
pub data Glyph { name: Text, chars: List<Char>, weight_index: Size }

// The lists of letters and pairs are sorted by name.
pub type Family {
  pub readonly weights: List<Weight>,
  pub readonly letters: List<Text>,
  pub readonly letter_by_char: Map<Char, Text>,
  // The characters that some weight gives only to letters other than `letter_by_char`'s.
  pub readonly disputed: Set<Char>,
  // The letters that have a Unicode value in some weight, even one that an earlier letter has too.
  pub readonly encoded: Set<Text>,
  // The pairs that have a rule in some weight.
  pub readonly kerned: List<PairId>,
  pub readonly flipping: List<PairId>,
}
  claim is_alphabet(@letters)

  // Every pair that has a rule has an id, so the lists can't miss one for lack of a letter.
  claim every weight in @weights { is_spelled_by(weight, @letters) }
  claim every id: PairId {
    @kerned.has(id) == (id.is_within(@letters) and is_kerned(@weights, id.pair(@letters)))
  }
  claim every id: PairId {
    @flipping.has(id) == (id.is_within(@letters) and is_flipping(@weights, id.pair(@letters)))
  }
  claim is_in_order(@kerned) and is_in_order(@flipping)

// True if the letters are sorted, and none is there twice.
pub spec fn is_alphabet(letters: [Text]) -> Bool {
  every later in 0..letters.size {
    every at in 0..later { letters[at] < letters[later] }
  }
}

// True if the pairs are sorted, and none is there twice.
pub spec fn is_in_order(ids: [PairId]) -> Bool {
  every later in 0..ids.size {
    every at in 0..later { ids[at].is_before(ids[later].first, ids[later].second) }
  }
}

// True if `letters` has both letters of each pair that the weight has a rule for.
pub spec fn is_spelled_by(weight: Weight, letters: [Text]) -> Bool {
  every pair: Pair {
    if weight.winner(pair) is not none { letters.has(pair.first) and letters.has(pair.second) }
  }
}

pub spec fn is_kerned(weights: [Weight], pair: Pair) -> Bool {
  any weight in weights { weight.winner(pair) is not none }
}

pub spec fn is_flipping(weights: [Weight], pair: Pair) -> Bool {
  any tight in weights {
    any loose in weights { tight.spacing(pair) < 0.0 < loose.spacing(pair) }
  }
}

// Zero has no direction, so a pair that's only kerned in some weights doesn't flip.
pub fn flips(weights: [Weight], pair: Pair) -> Bool {
  claim result == is_flipping(weights, pair)

  weights.any(weight => weight.spacing(pair) > 0.0)
    and weights.any(weight => weight.spacing(pair) < 0.0)
}

// True if some weight gives the character to a letter, but doesn't give it to the chosen one.
spec fn is_disputed(drawn: [Glyph], char: Char, chosen: Text?) -> Bool {
  any glyph in drawn {
    glyph.chars.has(char) and every other in drawn {
      if other.weight_index == glyph.weight_index and other.chars.has(char) { other.name != chosen }
    }
  }
}

pub fn Family.new(take weights: List<Weight>, drawn: [Glyph] = []) -> Family {
  claim identical(result.weights, old weights)
  claim every char: Char {
    result.disputed.has(char) == is_disputed(drawn, char, result.letter_by_char.get(char))
  }

  var letter_by_char = Map<Char, Text>()
  for glyph in drawn {
    for char in glyph.chars {
      if not letter_by_char.has(char) { letter_by_char[char] = glyph.name }
    }
  }

  disputed = find_disputed(drawn, letter_by_char)
  encoded = Set.of(drawn.filter(glyph => glyph.chars.size > 0).map(glyph => glyph.name))
  letters = list_letters(weights, drawn)
  (kerned, flipping) = list_pairs(weights, letters)
  Family { weights, letters, letter_by_char, disputed, encoded, kerned, flipping }
}

fn find_disputed(drawn: [Glyph], letter_by_char: Map<Char, Text>) -> Set<Char> {
  claim every char: Char {
    result.has(char) == is_disputed(drawn, char, letter_by_char.get(char))
  }

  // A weight agrees on a character if it gives it to the chosen letter, even among others.
  agreed = Set.of(drawn.flat_map(glyph => {
    chosen_for = glyph.chars.filter(char => letter_by_char.get(char) == glyph.name)
    chosen_for.map(char => (glyph.weight_index, char))
  }))

  Set.of(
    drawn.flat_map(glyph => glyph.chars.filter(char => not agreed.has((glyph.weight_index, char))))
  )
}

// The family's letters are `drawn`, along with any others that a group or a rule names.
fn list_letters(weights: [Weight], drawn: [Glyph]) -> List<Text> {
  claim is_alphabet(result)
  claim every weight in weights { is_spelled_by(weight, result) }

  var letters = Set.of(drawn.map(glyph => glyph.name))
  for at, weight in weights {
    invariant every done in weights[..at] { is_spelled_by(done, letters.keys()) }

    add_letters(edit letters, weight)
  }

  letters.keys().sorted()
}

fn add_letters(edit letters: Set<Text>, weight: Weight) {
  claim every letter in old letters { letters.has(letter) }
  claim is_spelled_by(weight, letters.keys())

  letters.extend(weight.first_groups.group_of.keys())
  letters.extend(weight.second_groups.group_of.keys())
  spec grouped = letters
  for rule, _ in weight.rules {
    invariant every letter in grouped { letters.has(letter) }
    invariant every done, _ in weight.rules {
      if not _rest.has(done) {
        (if done.first is :letter(name) { letters.has(name) })
          and (if done.second is :letter(name) { letters.has(name) })
      }
    }

    if rule.first is :letter(name) { letters.add(name) }
    if rule.second is :letter(name) { letters.add(name) }
  }
}

pub fn Family.position(self, letter: Str) -> u32? { position_in(@letters, letter) }

pub fn Family.pair(self, id: PairId) -> Pair {
  claim id.stands_for(@letters, result)

  id.pair(@letters)
}

pub fn Family.id_of(self, pair: Pair) -> PairId {
  claim result.stands_for(@letters, pair)

  PairId {
    first: known_position(@letters, pair.first),
    second: known_position(@letters, pair.second),
  }
}

fn position_in(letters: [Text], letter: Str) -> u32? {
  at = letters.partition_point(name => name < letter)
  if letters.get(at) == letter { u32(at) } else { none }
}

fn known_position(letters: [Text], letter: Str) -> u32 {
  claim result < letters.size and letters[result] == letter

  position_in(letters, letter) else panic("the letter is one of the family's")
}
