// What the screen shows, and what each key does.
import extra/term_ui as ui
import extra/tui { Style }
import ./app { App }
import ./cause_page
import ./cause_table
import ./exception_table
import ./filter
import ./help
import ./lists { ListChoice, Tab }
import ./pair_page
import ./pair_table
import ./styles { muted, warning }
import ./words

// The lines that the designer types on. `key` starts the typing.
table Input | title: Str | key: Char | hint: Str {
  query     | "Filter:"  | '/'       | "a letter's name, or two as in T o"
  word      | "Word:"    | 'w'       | "a word, such as Toward"
}

// This runs again after every key, so it changes the state only in answer to one.
pub fn show(edit state: App) {
  ui.with_size((width, height) => {
    if state.opened.last()?.pair is some(pair) {
      ui.component(
        "page {state.opened.size}",
        () => pair_page.show(edit state, pair, width, height),
      )
    } else if state.opened_cause is not none {
      ui.component("cause", () => cause_page.show(edit state, width))
    } else {
      return list_screen(edit state, width)
    }

    if ui.is_pressed(:escape, help: "back") { state.go_back() }
  })

  if state.is_typing { return ui.label("enter done  escape clear", style: muted) }

  for tab in Tab.all {
    if ui.is_pressed(:char(tab.key)) { state.choose_tab(tab) }
  }

  if ui.is_pressed(:left) { state.step_weight(-1) }
  if ui.is_pressed(:right) { state.step_weight(1) }
  if ui.is_pressed(:char(Input.query.key), help: "filter") { state.start_filter() }
  if ui.is_pressed(:char(Input.word.key), help: "word") { state.start_word() }
  if ui.is_pressed(:char('?'), help: "help") { state.is_help_open = true }
  if ui.is_pressed(:char('q'), help: "quit") { ui.quit() }
  if state.is_help_open { help.show(edit state.is_help_open) } else { ui.key_help() }
}

fn list_screen(edit state: App, width: Size) {
  ui.row(gap: 1, () => {
    // These have no gap besides their own padding, so that the weight fits on a narrow screen.
    ui.row(() => for tab in Tab.all { tab_label(edit state, tab) })

    // The redundant exceptions of every weight are listed together.
    if state.choice.tab is :redundant { list_label(state) } else { weight_label(state) }
  })

  ui.row(gap: 1, () => {
    if state.choice.tab is :word {
      state.set_word(input_line(edit state.is_typing, :word, state.choice.word))
    } else {
      state.set_query(input_line(edit state.is_typing, :query, state.choice.query))
    }

    ui.label(row_count(state), style: muted)
  })

  if state.choice.tab is :word { word_warnings(state) }
  if state.choice.tab is :redundant and not state.is_typing { switch_key(edit state) }
  ui.separator()
  state.selected = match state.rows.value {
    :pairs([]) | :full_list([]) | :short_list([]) | :causes([]) =>
      return ui.text(why_empty(state.choice), style: muted)
    :pairs(pairs) => pair_table.show("pairs", state, pairs, state.selected, width)
    :full_list(listed) => exception_table.show_full_list(state, listed, width)
    :short_list(listed) => exception_table.show_short_list(state, listed)
    :causes(listed) => cause_table.show(state, listed, width)
  }

  if state.can_open_selected() and ui.is_pressed(:enter, help: "open") { state.open_selected() }
}

fn switch_key(edit state: App) {
  other = if state.choice.wants_short_list { "full list" } else { "short list" }
  if ui.is_pressed(:char('a'), help: other) { state.switch_redundant_list() }
}

fn word_warnings(state: App) {
  missing = words.missing_chars(state.family.value, state.choice.word)
  if not missing.is_empty() {
    ui.label("This family has no letter for {quoted(missing)}", style: warning)
  }

  // This one wraps, since nothing else shows which of the pairs can't be trusted.
  disputed = words.disputed_chars(state.family.value, state.choice.word)
  if not disputed.is_empty() {
    ui.text("Weights differ on the letter for {quoted(disputed)}", style: warning)
  }
}

fn quoted(chars: [Char]) -> Text { chars.map(char => "‘{char}’").join(" ") }

fn row_count(state: App) -> Text {
  match state.rows.value {
    :pairs(pairs) => pairs.size.with_noun("pair", "pairs")
    :full_list(listed) => listed.size.with_noun("exception", "exceptions")
    :short_list(listed) => listed.size.with_noun("exception", "exceptions")
    :causes(listed) => listed.size.with_noun("cause", "causes")
  }
}

fn tab_label(edit state: App, tab: Tab) {
  ui.row(() => {
    is_current = tab == state.choice.tab
    ui.label(" {tab.key} {tab.title} ", style: Style { bold: is_current, reverse: is_current })
    if ui.is_clicked() { state.choose_tab(tab) }
  })
}

fn list_label(state: App) {
  title = if state.choice.wants_short_list {
    "Short list: whole family"
  } else {
    "Full list: by weight"
  }

  ui.label(title, align: :right, width: :fill)
}

fn weight_label(state: App) {
  ui.label("← {state.weight().name}", align: :right, width: :fill)
  ui.label("{state.weight_index + 1}/{state.family.weights.size} →")
}

// Returns the text, as the designer has left it.
fn input_line(edit is_typing: Bool, input: Input, text: Str) -> Text {
  var typed = copy text
  ui.label(input.title)
  if is_typing {
    ui.autofocus(input.name)
    if ui.text_input(input.name, edit typed, placeholder: input.hint) { is_typing = false }
  } else if typed.is_empty() {
    ui.label("press {input.key} and type {input.hint}", style: muted, width: :fill)
  } else {
    ui.label(typed, style: Style { bold: true }, width: :fill)
  }

  if (is_typing or not typed.is_empty()) and ui.is_pressed(:escape, help: "clear") {
    (typed, is_typing) = ("", false)
  }

  typed
}

fn why_empty(choice: ListChoice) -> Str {
  if choice.tab is :word or choice.query.is_blank() { return choice.kind().when_empty }
  if filter.read_query(choice.query) is :too_many { return "A filter is one name or two." }
  "Nothing here matches the filter."
}
