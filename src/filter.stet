// Filters each list by the names of its letters.
import ./causes { Cause }
import ./family { Family, PairId }
import ./groups { Groups, Side }
import ./kerning { Rule, Weight }
import ./redundancy { FullListRow, ShortListRow }

// T is a term as it was typed, or something that's been worked out from one.
pub type Terms<T> = no_terms | one(T) | two(T, T) | too_many

pub type Query = Terms<Text>

pub fn read_query(typed: Str) -> Query {
  claim if typed.is_empty() { result is :no_terms }

  match typed.words().list() {
    [] => :no_terms
    [either] => :one(either)
    [first, second] => :two(first, second)
    else => :too_many
  }
}

// One term has to match either side of a pair or a rule, and two have to match its sides in order.
fn Terms.accepts(self, matches_first: fn(T) -> Bool, matches_second: fn(T) -> Bool) -> Bool {
  match self {
    :no_terms => true
    :one(either) => matches_first(either) or matches_second(either)
    :two(first, second) => matches_first(first) and matches_second(second)
    :too_many => false
  }
}

// A term matches the names that begin with it, or after a *, those that contain it. Case matters,
// since A and a are different letters.
fn matches(term: Str, letter: Str) -> Bool {
  if term.strip_prefix("*") is some(part) {
    letter.contains(part)
  } else {
    letter.starts_with(term)
  }
}

// Says for each term which of the family's letters it matches, so that millions of pairs can be
// tested without comparing names.
fn matching_letters(within: Family, query: Query) -> Terms<List<Bool>> {
  match query {
    :no_terms => :no_terms
    :one(either) => :one(match_each(either, within.letters))
    :two(first, second) =>
      :two(match_each(first, within.letters), match_each(second, within.letters))
    :too_many => :too_many
  }
}

fn match_each(term: Str, letters: [Text]) -> List<Bool> {
  letters.map(letter => matches(term, letter))
}

fn accepts_pair(matching: Terms<List<Bool>>, id: PairId) -> Bool {
  matching.accepts(is_match => is_match[id.first], is_match => is_match[id.second])
}

// A group matches by its own name, or by that of any of its letters.
fn accepts_rule(weight: Weight, rule: Rule, query: Query) -> Bool {
  query.accepts(
    term => matches_side(term, weight.first_groups, rule.first),
    term => matches_side(term, weight.second_groups, rule.second),
  )
}

fn matches_side(term: Str, within: Groups, side: Side) -> Bool {
  matches(term, "{side}") or within.letters(side).any(letter => matches(term, letter))
}

// A group matches only by its own name.
fn accepts_names(rule: Rule, query: Query) -> Bool {
  query.accepts(term => matches(term, "{rule.first}"), term => matches(term, "{rule.second}"))
}

// This doesn't go through the rows if the query's answer is the same for them all.
fn kept<T: Copy>(among: [T], query: Query, is_accepted: fn(T) -> Bool) -> List<T> {
  match query {
    :no_terms => among
    :too_many => []
    else => among.filter(is_accepted)
  }
}

// With one term, the pairs whose first letter matches come first.
pub fn kept_pairs(within: Family, among: [PairId], query: Query) -> List<PairId> {
  claim every id in result { among.has(id) }
  claim if query is :no_terms { result == among }

  matching = matching_letters(within, query)
  :one(is_match) = matching else return kept(among, query, id => accepts_pair(matching, id))
  among.filter(id => is_match[id.first])
    + among.filter(id => is_match[id.second] and not is_match[id.first])
}

// Returns the kerned pairs that match. Two full names find their pair even if it isn't kerned.
pub fn look_up(within: Family, query: Query) -> List<PairId> {
  claim if query is :no_terms { result == within.kerned }

  var found = kept_pairs(within, within.kerned, query)
  if named_pair(within, query) is some(id) and not found.has(id) { found.insert(0, id) }
  found
}

fn named_pair(within: Family, query: Query) -> PairId? {
  :two(first, second) = query else return none
  PairId { first: try within.position(first), second: try within.position(second) }
}

pub fn kept_in_full_list(
  weights: [Weight],
  among: [FullListRow],
  query: Query,
) -> List<FullListRow> {
  claim every row in result { among.has(row) }
  claim if query is :no_terms { result == among }

  kept(among, query, row => accepts_rule(weights[row.weight_index], row.rule, query))
}

// Keeps an exception if it matches in any weight that has it, since their groups may differ.
pub fn kept_in_short_list(
  weights: [Weight],
  among: [ShortListRow],
  query: Query,
) -> List<ShortListRow> {
  claim every row in result { among.has(row) }
  claim if query is :no_terms { result == among }

  kept(
    among,
    query,
    row => row.weight_indexes.any(at => accepts_rule(weights[at], row.rule, query)),
  )
}

// Keeps a cause whole if one of its pairs matches, or one of its winners does by its own names.
pub fn kept_causes(within: Family, among: [Frozen<Cause>], query: Query) -> List<Frozen<Cause>> {
  claim every cause in result { among.has(cause) }
  claim if query is :no_terms { result == among }

  matching = matching_letters(within, query)
  kept(among, query, cause => {
    cause.pairs.any(id => accepts_pair(matching, id))
      or cause.winners.any(winner => winner is some(rule) and accepts_names(rule, query))
  })
}
