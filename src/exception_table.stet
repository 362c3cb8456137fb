// A table of redundant exceptions, each with the reason why it changes nothing.
import extra/term_ui as ui
import ./app { App, Finding }
import ./pair_table { amount_style, fitted_amount, muted, warning }
import ./redundancy { Reason, Redundant }

const amount_width = 6

// Returns the selected row.
pub fn show(state: App, findings: [Finding], screen_width: Size) -> Size {
  titles = pair_table.weight_titles(state.family.weights, screen_width)
  columns = [
    ui.TableColumn { title: "", width: :fixed(1) },
    ui.TableColumn { title: "Weight", width: :fit },
    ui.TableColumn { title: "Exception" },
    ui.TableColumn { title: "Value ", width: :fixed(amount_width + 1), align: :right },
    ui.TableColumn { title: "Why it changes nothing" },
  ]
  selected = ui.table_list(
    "exceptions",
    columns,
    findings.size,
    state.selected,
    takes_focus: not state.is_typing,
    (row, column) => cell(state, titles, findings[row], column),
  )
  if findings.any(finding => finding.exception.is_needed_without_others) {
    ui.label(
      "! Keep this one if you remove the weight's other redundant exceptions.",
      style: warning,
    )
  }

  if findings.any(finding => finding.exception.must_go_first) {
    ui.label(
      "^ Remove this one first, or removing others could put it into effect.",
      style: warning,
    )
  }

  selected
}

fn cell(state: App, weight_titles: [Text], finding: Finding, column: Size) {
  weight = state.family.weights[finding.weight_index]
  exception = finding.exception
  amount = weight.rules[exception.rule]
  match column {
    0 => ui.label(mark(exception), style: warning)
    1 => ui.label(weight_titles[finding.weight_index])
    2 => ui.label("{exception.rule}")
    3 => ui.label(
      "{fitted_amount(amount, amount_width)} ",
      style: amount_style(amount),
      align: :right,
    )
    else => ui.label(describe(exception.reason), style: muted)
  }
}

fn mark(exception: Redundant) -> Str {
  if exception.is_needed_without_others { "!" } else if exception.must_go_first { "^" } else { "" }
}

fn describe(reason: Reason) -> Text {
  match reason {
    :covers_no_pair => "its group has no letters"
    :always_overridden => "overridden for every pair"
    :zero_overrides_nothing => "a zero that cancels nothing"
    :repeats(rules) => "same as {rules.map(rule => "{rule}").join(", ")}"
  }
}
