// The two tables of redundant exceptions, each with the reason why it changes nothing.
import extra/term_ui as ui
import ./app { App, Finding }
import ./pair_table { amount_style, fitted_amount, muted, warning }
import ./redundancy { Dispensable, Mark, Reason }

const amount_width = 6

// Returns the selected row.
pub fn show(state: App, findings: [Finding], screen_width: Size) -> Size {
  titles = pair_table.weight_titles(state.family.weights, screen_width)
  columns = [
    ui.TableColumn { title: "", width: :fixed(1) },
    ui.TableColumn { title: "Weight", width: :fit },
    ui.TableColumn { title: "Exception" },
    ui.TableColumn { title: "Value ", width: :fixed(amount_width + 1), align: :right },
    ui.TableColumn { title: "Why it changes nothing" },
  ]
  selected = ui.table_list(
    "exceptions",
    columns,
    findings.size,
    state.selected,
    takes_focus: not state.is_typing,
    (row, column) => cell(state, titles, findings[row], column),
  )
  explain_marks(
    "the weight's other redundant exceptions",
    mark => findings.any(finding => finding.exception.mark == mark),
  )
  selected
}

// Returns the selected row.
pub fn show_short_list(state: App, listed: [Dispensable]) -> Size {
  columns = [
    ui.TableColumn { title: "", width: :fixed(1) },
    ui.TableColumn { title: "Exception" },
    ui.TableColumn { title: "Weights", width: :fit },
    ui.TableColumn { title: "Why it changes nothing" },
  ]
  selected = ui.table_list(
    "short list",
    columns,
    listed.size,
    state.selected,
    takes_focus: not state.is_typing,
    (row, column) => short_cell(listed[row], state.family.weights.size, column),
  )
  explain_marks("the short list's other exceptions", mark => listed.any(one => one.mark == mark))
  selected
}

fn explain_marks(others: Str, is_listed: fn(Mark) -> Bool) {
  if is_listed(:keep) {
    ui.label("! Keep this one if you remove {others}.", style: warning)
  }

  if is_listed(:remove_first) {
    ui.label(
      "^ Remove this one first, or removing others could put it into effect.",
      style: warning,
    )
  }
}

fn cell(state: App, weight_titles: [Text], finding: Finding, column: Size) {
  weight = state.family.weights[finding.weight_index]
  exception = finding.exception
  amount = weight.rules[exception.rule]
  match column {
    0 => ui.label(symbol(exception.mark), style: warning)
    1 => ui.label(weight_titles[finding.weight_index])
    2 => ui.label("{exception.rule}")
    3 => ui.label(
      "{fitted_amount(amount, amount_width)} ",
      style: amount_style(amount),
      align: :right,
    )
    else => ui.label(describe(exception.reason), style: muted)
  }
}

fn short_cell(exception: Dispensable, weight_count: Size, column: Size) {
  match column {
    0 => ui.label(symbol(exception.mark), style: warning)
    1 => ui.label("{exception.rule}")
    2 => ui.label("{exception.weight_indexes.size} of {weight_count}")
    else => ui.label(exception.reason.map(describe) else "varies by weight", style: muted)
  }
}

table symbol(mark: Mark) -> Str {
  :unmarked     => ""
  :keep         => "!"
  :remove_first => "^"
}

fn describe(reason: Reason) -> Text {
  match reason {
    :covers_no_pair => "its group has no letters"
    :always_overridden => "overridden for every pair"
    :zero_overrides_nothing => "a zero that cancels nothing"
    :repeats(rules) => "same as {rules.map(rule => "{rule}").join(", ")}"
  }
}
