// The dialog that explains the keys and the marks.
import extra/term_ui as ui
import extra/tui { Style }

const keys = [
  ("1 2 3 4", "choose a list"),
  ("↑ ↓", "move, as do Page Up, Page Down, Home and End"),
  ("← →", "choose a weight"),
  ("Enter", "open a pair, where Tab goes to its other pairs"),
  ("Esc", "go back, or clear what you typed"),
  ("w", "type a word"),
  ("/", "filter by the start of a name: T, T o, * o or *caron"),
]

const marks = [
  ("-80", "a rule for two groups supplies the spacing"),
  ("-80*", "an exception supplies it"),
  ("·", "no rule applies, so it's 0"),
  ("@T", "the group called T"),
]

pub fn show(edit is_open: Bool) {
  ui.dialog("help", "Keys and marks", width: :fixed(68), gap: 1, () => {
    definitions(keys)
    definitions(marks)
    if ui.is_pressed(:escape, help: "close") or ui.is_pressed(:char('?')) { is_open = false }
    if ui.is_pressed(:char('q'), help: "quit") { ui.quit() }
    ui.key_help()
  })
}

fn definitions(entries: [(Str, Str)]) {
  ui.column(
    () => for (term, meaning) in entries {
      ui.row(() => {
        ui.label(term, style: Style { bold: true }, width: :fixed(10))
        ui.label(meaning)
      })
    }
  )
}
