// The dialog that explains the keys and the marks.
import extra/term_ui as ui
import extra/tui { Style }

const keys = [
  ("1 2 3 4 5", "choose a list"),
  ("↑ ↓", "move, as do Page Up, Page Down, Home and End"),
  ("← →", "choose a weight"),
  ("Enter", "open a cause or a pair; Tab goes to a pair's others"),
  ("Esc", "go back, or clear what you typed"),
  ("a", "on Redundant: only what no weight needs, or all again"),
  ("w", "type a word"),
  ("/", "filter by the start of a name: T, T o, * o or *caron"),
]

const marks = [
  ("-80", "a rule for two groups supplies the spacing"),
  ("-80*", "an exception supplies it"),
  ("·", "no rule applies, so it's 0"),
  ("@T", "the group called T"),
]

const about_causes = "Causes gathers the flips that share their winning rules, by swing: "
  + "the loosest weight's spacing less the tightest's."

const strip_and_reasons = [
  ("strip: - + 0 ·", "by weight: tightens, loosens, zero rule, no rule"),
  ("changes sign", "a rule tightens in one, and loosens in the other"),
  ("lacks", "one doesn't have the other's more specific rule"),
  ("groups differ", "a letter isn't in the same group in both"),
]

pub fn show(edit is_open: Bool) {
  ui.dialog("help", "Keys and marks", width: :fixed(68), gap: 1, () => {
    definitions(keys)
    definitions(marks)
    ui.column(() => {
      ui.text(about_causes)
      definitions(strip_and_reasons, term_width: 15)
    })

    if ui.is_pressed(:escape, help: "close") or ui.is_pressed(:char('?')) { is_open = false }
    if ui.is_pressed(:char('q'), help: "quit") { ui.quit() }
    ui.key_help()
  })
}

fn definitions(entries: [(Str, Str)], term_width: Size = 10) {
  ui.column(
    () => for (term, meaning) in entries {
      ui.row(() => {
        ui.label(term, style: Style { bold: true }, width: :fixed(term_width))
        ui.label(meaning)
      })
    }
  )
}
