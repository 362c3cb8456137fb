// Lists each weight's redundant exceptions, whether or not another weight needs them.
part of redundancy

// An exception that's redundant in one weight.
pub data FullListRow { weight_index: Size, rule: Rule, reason: Reason, mark: Mark }

spec fn FullListRow.marked(self) -> Marked { Marked { rule: @rule, mark: @mark } }

// Returns the rows of each weight in turn.
pub fn full_list(weights: [Weight]) -> List<FullListRow> {
  claim every row: FullListRow {
    result.has(row)
      == (row.weight_index < weights.size and rows_for_weight(weights, row.weight_index).has(row))
  }

  claim result.all_distinct(row => (row.weight_index, row.rule))

  var rows = List<FullListRow>()
  for at in 0..weights.size { rows.append(rows_for_weight(weights, at)) }
  rows
}

// Returns a row for each of the weight's redundant exceptions, sorted by name.
fn rows_for_weight(weights: [Weight], weight_index: Size) -> List<FullListRow> {
  require weight_index < weights.size

  claim every rule: Rule {
    result.any(row => row.rule == rule) == redundant_exceptions(weights[weight_index]).has(rule)
  }

  claim result.all_distinct(row => row.rule)
  claim every row in result {
    row.weight_index == weight_index and row.reason.is_true_of(weights[weight_index], row.rule)
  }

  // A designer who heeds the marks changes no pair, and is never told to keep one for nothing.
  claim are_safe_marks(weights[weight_index], result.map(row => row.marked()))
  claim are_kept_ones_needed(weights[weight_index], result.map(row => row.marked()))

  weight = weights[weight_index]
  listed = with_marks(weights[weight_index..weight_index + 1], redundant_exceptions(weight))
  listed.map(one => FullListRow {
    weight_index,
    rule: one.rule,
    reason: reason_for(weight, one.rule),
    mark: one.mark,
  })
}

fn redundant_exceptions(weight: Weight) -> List<Rule> {
  claim every rule: Rule {
    result.has(rule)
      == (weight.rules.has(rule) and rule.letter_count() > 0 and changes_nothing(weight, rule))
  }

  claim result.all_distinct(rule => rule)

  weight.rules.keys().filter(rule => rule.is_exception() and changes_nothing(weight, rule))
}
