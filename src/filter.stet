// Filters pairs by their letters' names. One term matches either letter, and two terms match the
// first letter and the second.
import ./causes { Cause }
import ./family { Family, PairId }
import ./groups { Groups, Side }
import ./kerning { Rule, Weight }
import ./redundancy { ShortListRow }

// A term matches the names that begin with it, or after a *, those that contain it. Case matters,
// since A and a are different letters.
fn matches(term: Str, letter: Str) -> Bool {
  if term.strip_prefix("*") is some(part) {
    letter.contains(part)
  } else {
    letter.starts_with(term)
  }
}

fn matching_letters(within: Family, term: Str) -> List<Bool> {
  within.letters.map(letter => matches(term, letter))
}

pub fn has_too_many_terms(query: Str) -> Bool { query.words().count() > 2 }

// With one term, the pairs whose first letter matches come first.
pub fn pairs(within: Family, among: [PairId], query: Str) -> List<PairId> {
  claim every id in result { among.has(id) }
  claim if query.is_empty() { result == among }

  match query.words().map(term => matching_letters(within, term)) {
    [] => among
    [either] => among.filter(id => either[id.first])
      + among.filter(id => either[id.second] and not either[id.first])
    [firsts, seconds] => among.filter(id => firsts[id.first] and seconds[id.second])
    else => []
  }
}

// Returns the kerned pairs that match. Two full names find their pair even if it isn't kerned.
pub fn look_up(within: Family, query: Str) -> List<PairId> {
  claim if query.is_empty() { result == within.kerned }

  var found = pairs(within, within.kerned, query)
  if named_pair(within, query) is some(id) and not found.has(id) { found.insert(0, id) }
  found
}

fn named_pair(within: Family, query: Str) -> PairId? {
  [first, second] = query.words().list() else return none
  PairId { first: try within.position(first), second: try within.position(second) }
}

// A group matches by its own name, or by that of any of its letters.
pub fn accepts_rule(weight: Weight, rule: Rule, query: Str) -> Bool {
  claim if query.is_empty() { result }

  match query.words().list() {
    [] => true
    [either] => matches_side(either, weight.first_groups, rule.first)
      or matches_side(either, weight.second_groups, rule.second)
    [first, second] => matches_side(first, weight.first_groups, rule.first)
      and matches_side(second, weight.second_groups, rule.second)
    else => false
  }
}

// Keeps an exception if it matches in any weight that has it, since their groups may differ.
pub fn kept_exceptions(weights: [Weight], among: [ShortListRow], query: Str) -> List<ShortListRow> {
  claim every one in result { among.has(one) }
  claim if query.is_empty() and among.all(one => one.weight_indexes.size > 0) { result == among }

  among.filter(one => one.weight_indexes.any(at => accepts_rule(weights[at], one.rule, query)))
}

fn matches_side(term: Str, within: Groups, side: Side) -> Bool {
  matches_name(term, side) or within.letters(side).any(letter => matches(term, letter))
}

// Keeps a cause whole if one of its pairs matches, or one of its winners does by its own names.
pub fn kept_causes(within: Family, among: [Frozen<Cause>], query: Str) -> List<Frozen<Cause>> {
  claim every cause in result { among.has(cause) }
  claim if query.is_empty() { result == among }

  terms = query.words().list()
  match terms.map(term => matching_letters(within, term)) {
    [] => among
    [either] => among.filter(cause => {
      cause.pairs.any(id => either[id.first] or either[id.second])
        or has_winner(
          cause.value,
          rule => matches_name(terms[0], rule.first) or matches_name(terms[0], rule.second),
        )
    })
    [firsts, seconds] => among.filter(cause => {
      cause.pairs.any(id => firsts[id.first] and seconds[id.second])
        or has_winner(
          cause.value,
          rule => matches_name(terms[0], rule.first) and matches_name(terms[1], rule.second),
        )
    })
    else => []
  }
}

fn has_winner(cause: Cause, is_wanted: fn(Rule) -> Bool) -> Bool {
  cause.winners.any(winner => winner is some(rule) and is_wanted(rule))
}

fn matches_name(term: Str, side: Side) -> Bool { matches(term, "{side}") }
