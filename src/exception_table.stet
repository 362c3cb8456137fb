// The two tables of redundant exceptions, each with the reason why it changes nothing.
import extra/term_ui as ui
import ./app { App, Finding }
import ./pair_table { amount_style, fitted_amount, muted, warning }
import ./redundancy { Dispensable, Reason }

const amount_width = 6

// Returns the selected row.
pub fn show(state: App, findings: [Finding], screen_width: Size) -> Size {
  titles = pair_table.weight_titles(state.family.weights, screen_width)
  columns = [
    ui.TableColumn { title: "", width: :fixed(1) },
    ui.TableColumn { title: "Weight", width: :fit },
    ui.TableColumn { title: "Exception" },
    ui.TableColumn { title: "Value ", width: :fixed(amount_width + 1), align: :right },
    ui.TableColumn { title: "Why it changes nothing" },
  ]
  selected = ui.table_list(
    "exceptions",
    columns,
    findings.size,
    state.selected,
    takes_focus: not state.is_typing,
    (row, column) => cell(state, titles, findings[row], column),
  )
  if findings.any(finding => finding.exception.is_needed_without_others) {
    ui.label(
      "! Keep this one if you remove the weight's other redundant exceptions.",
      style: warning,
    )
  }

  if findings.any(finding => finding.exception.must_go_first) { explain_going_first() }
  selected
}

// Returns the selected row.
pub fn show_short_list(state: App, listed: [Dispensable]) -> Size {
  columns = [
    ui.TableColumn { title: "", width: :fixed(1) },
    ui.TableColumn { title: "Exception" },
    ui.TableColumn { title: "Weights", width: :fit },
    ui.TableColumn { title: "Why it changes nothing" },
  ]
  selected = ui.table_list(
    "short list",
    columns,
    listed.size,
    state.selected,
    takes_focus: not state.is_typing,
    (row, column) => short_cell(listed[row], state.family.weights.size, column),
  )
  if listed.any(exception => exception.is_needed_without_others) {
    ui.label("! Keep this one if you remove the short list's other exceptions.", style: warning)
  }

  if listed.any(exception => exception.must_go_first) { explain_going_first() }
  selected
}

fn explain_going_first() {
  ui.label("^ Remove this one first, or removing others could put it into effect.", style: warning)
}

fn cell(state: App, weight_titles: [Text], finding: Finding, column: Size) {
  weight = state.family.weights[finding.weight_index]
  exception = finding.exception
  amount = weight.rules[exception.rule]
  match column {
    0 => mark(exception.is_needed_without_others, exception.must_go_first)
    1 => ui.label(weight_titles[finding.weight_index])
    2 => ui.label("{exception.rule}")
    3 => ui.label(
      "{fitted_amount(amount, amount_width)} ",
      style: amount_style(amount),
      align: :right,
    )
    else => ui.label(describe(exception.reason), style: muted)
  }
}

fn short_cell(exception: Dispensable, weight_count: Size, column: Size) {
  match column {
    0 => mark(exception.is_needed_without_others, exception.must_go_first)
    1 => ui.label("{exception.rule}")
    2 => ui.label("{exception.weight_indexes.size} of {weight_count}")
    else => ui.label(exception.reason.map(describe) else "varies by weight", style: muted)
  }
}

fn mark(must_stay: Bool, must_go_first: Bool) {
  ui.label(if must_stay { "!" } else if must_go_first { "^" } else { "" }, style: warning)
}

fn describe(reason: Reason) -> Text {
  match reason {
    :covers_no_pair => "its group has no letters"
    :always_overridden => "overridden for every pair"
    :zero_overrides_nothing => "a zero that cancels nothing"
    :repeats(rules) => "same as {rules.map(rule => "{rule}").join(", ")}"
  }
}
