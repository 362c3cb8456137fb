// What the screen shows, and what each key does.
import extra/term_ui as ui
import extra/tui { Style }
import ./app { App, Tab }
import ./exception_table
import ./filter
import ./pair_page
import ./pair_table { muted }

const filter_hint = "a letter's name, or two names, as in T o"

// This runs again after every key, so it changes the state only in answer to one.
pub fn show(edit state: App) {
  ui.with_size((width, height) => {
    pair = state.opened.last()?.pair else return lists(edit state, width)
    ui.component("page {state.opened.size}", () => pair_page.show(edit state, pair, width, height))
    if ui.is_pressed(:escape, help: "back") { state.go_back() }
  })

  if state.is_typing { return ui.label("enter done  escape clear", style: muted) }

  for tab in Tab.all {
    if ui.is_pressed(:char(tab.key)) { state.choose_tab(tab) }
  }

  if ui.is_pressed(:left) { state.step_weight(-1) }
  if ui.is_pressed(:right) { state.step_weight(1) }
  if ui.is_pressed(:char('/'), help: "filter") { state.start_filter() }
  if ui.is_pressed(:char('q'), help: "quit") { ui.quit() }
  ui.key_help()
}

fn lists(edit state: App, width: Size) {
  ui.row(gap: 1, () => {
    for tab in Tab.all { tab_label(edit state, tab) }
    ui.spacer()
    weight_label(state)
  })

  ui.row(gap: 1, () => {
    state.set_query(input_line(edit state.is_typing, "Filter:", state.query, filter_hint))
    ui.label(row_count(state), style: muted)
  })

  ui.separator()
  state.selected = match state.rows.value {
    :pairs([]) | :exceptions([]) => return ui.text(why_empty(state), style: muted)
    :pairs(pairs) => pair_table.show("pairs", state, pairs, state.selected, width)
    :exceptions(findings) => exception_table.show(state, findings)
  }

  if state.selected_pair() is not none and ui.is_pressed(:enter, help: "open") {
    state.open_selected()
  }
}

fn row_count(state: App) -> Text {
  match state.rows.value {
    :pairs(pairs) => pairs.size.with_noun("pair", "pairs")
    :exceptions(findings) => findings.size.with_noun("exception", "exceptions")
  }
}

fn tab_label(edit state: App, tab: Tab) {
  ui.row(() => {
    is_current = tab == state.tab
    ui.label(" {tab.key} {tab.title} ", style: Style { bold: is_current, reverse: is_current })
    if ui.is_clicked() { state.choose_tab(tab) }
  })
}

fn weight_label(state: App) {
  ui.label("← {state.weight().name} {state.weight_index + 1}/{state.family.weights.size} →")
}

// Returns the text, as the designer has left it.
fn input_line(edit is_typing: Bool, title: Str, text: Str, hint: Str) -> Text {
  var typed = copy text
  ui.label(title)
  if is_typing {
    ui.autofocus(title)
    if ui.text_input(title, edit typed, placeholder: hint) { is_typing = false }
  } else if typed.is_empty() {
    ui.label(hint, style: muted, width: :fill)
  } else {
    ui.label(typed, style: Style { bold: true }, width: :fill)
  }

  if (is_typing or not typed.is_empty()) and ui.is_pressed(:escape, help: "clear") {
    (typed, is_typing) = ("", false)
  }

  typed
}

fn why_empty(state: App) -> Str {
  if filter.has_too_many_terms(state.query) { return "A filter is one name or two." }
  if state.query.is_blank() { state.tab.when_empty } else { "Nothing here matches the filter." }
}
