// An opened cause: its pairs, as Flips shows them.
import extra/term_ui as ui
import extra/tui { Style }
import ./app { App }
import ./cause_table
import ./pair_table
import ./styles { muted }

pub fn show(edit state: App, width: Size) {
  page = state.opened_cause else panic("a cause is open")
  pairs = page.cause.pairs
  ui.row(gap: 1, () => {
    reason = cause_table.full_reason(page.cause.value, state.family.weights)
    ui.label(reason, style: Style { bold: true }, width: :fill)
    ui.label(pairs.size.with_noun("pair", "pairs"), style: muted)
  })

  ui.separator()
  state.select_in_cause(pair_table.show("pairs", state, pairs, page.selected, width))
  if ui.is_pressed(:enter, help: "open") { state.open_in_cause() }
}
