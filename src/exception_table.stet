// The two tables of redundant exceptions, each with the reason why it changes nothing.
import extra/term_ui as ui
import ./amounts { amount_style, fitted_amount }
import ./app { App }
import ./redundancy { FullListRow, Mark, Reason, ShortListRow }
import ./styles { muted, warning }
import ./weight_titles

const amount_width = 6

// Returns the selected row.
pub fn show_full_list(state: App, listed: [FullListRow], screen_width: Size) -> Size {
  titles = weight_titles.fitted(state.family.weights, screen_width)
  columns = [
    ui.TableColumn { title: "", width: :fixed(1) },
    ui.TableColumn { title: "Weight", width: :fit },
    ui.TableColumn { title: "Exception" },
    ui.TableColumn { title: "Value ", width: :fixed(amount_width + 1), align: :right },
    ui.TableColumn { title: "Why it changes nothing" },
  ]
  selected = ui.table_list(
    "exceptions",
    columns,
    listed.size,
    state.selected,
    takes_focus: not state.is_typing,
    (row, column) => full_cell(state, titles, listed[row], column),
  )
  explain_marks(
    "the weight's other redundant exceptions",
    mark => listed.any(row => row.mark == mark),
  )
  selected
}

// Returns the selected row.
pub fn show_short_list(state: App, listed: [ShortListRow]) -> Size {
  columns = [
    ui.TableColumn { title: "", width: :fixed(1) },
    ui.TableColumn { title: "Exception" },
    ui.TableColumn { title: "Weights", width: :fit },
    ui.TableColumn { title: "Why it changes nothing" },
  ]
  selected = ui.table_list(
    "short list",
    columns,
    listed.size,
    state.selected,
    takes_focus: not state.is_typing,
    (row, column) => short_cell(listed[row], state.family.weights.size, column),
  )
  explain_marks("the short list's other exceptions", mark => listed.any(row => row.mark == mark))
  selected
}

fn explain_marks(others: Str, is_listed: fn(Mark) -> Bool) {
  if is_listed(:keep) {
    ui.label("! Keep this one if you remove {others}.", style: warning)
  }

  if is_listed(:remove_first) {
    ui.label(
      "^ Remove this one first, or removing others could put it into effect.",
      style: warning,
    )
  }
}

fn full_cell(state: App, titles: [Text], row: FullListRow, column: Size) {
  weight = state.family.weights[row.weight_index]
  amount = weight.rules[row.rule]
  match column {
    0 => ui.label(symbol(row.mark), style: warning)
    1 => ui.label(titles[row.weight_index])
    2 => ui.label("{row.rule}")
    3 => ui.label(
      "{fitted_amount(amount, amount_width)} ",
      style: amount_style(amount),
      align: :right,
    )
    else => ui.label(describe(row.reason), style: muted)
  }
}

fn short_cell(row: ShortListRow, weight_count: Size, column: Size) {
  match column {
    0 => ui.label(symbol(row.mark), style: warning)
    1 => ui.label("{row.rule}")
    2 => ui.label("{row.weight_indexes.size} of {weight_count}")
    else => ui.label(row.reason.map(describe) else "varies by weight", style: muted)
  }
}

table symbol(mark: Mark) -> Str {
  :unmarked     => ""
  :keep         => "!"
  :remove_first => "^"
}

fn describe(reason: Reason) -> Text {
  match reason {
    :covers_no_pair => "its group has no letters"
    :always_overridden => "overridden for every pair"
    :zero_overrides_nothing => "a zero that cancels nothing"
    :repeats(rules) => "same as {rules.map(rule => "{rule}").join(", ")}"
  }
}
