// An opened pair: its winning rule in each weight, the rules that it overrides, and the other pairs
// that it governs.
import extra/term_ui as ui
import extra/tui { Style }
import ./amounts { amount_style, amount_text, fitted_amount }
import ./app { App }
import ./family
import ./kerning { Pair, Rule, Weight }
import ./pair_table
import ./styles { muted, warning }
import ./weight_titles

// What the page needs besides its weights, to show four rules or a few other pairs.
const reserved_rows = 14

const max_amount_width = 23

const weight_columns = [
  ui.TableColumn { title: "Weight", width: :fit },
  ui.TableColumn { title: "Spacing ", width: :fit, align: :right },
  ui.TableColumn { title: "Winning rule" },
]

pub fn show(edit state: App, pair: Pair, width: Size, height: Size) {
  ui.row(gap: 2, () => {
    ui.label("{pair}", style: Style { bold: true })
    if family.flips(state.family.weights, pair) {
      ui.label("flips between weights", style: warning)
    }
  })

  ui.separator()
  weight_table(edit state, pair, width, max_rows: max(height - reserved_rows, 2))
  rules = state.weight().rules_for(pair)
  ui.panel("Rules in {state.weight().name}", () => rule_list(state.weight(), rules))
  if rules.first() is some(winner) { other_pairs(edit state, winner, width) }
}

fn weight_table(edit state: App, pair: Pair, screen_width: Size, max_rows: Size) {
  weights = state.family.weights
  titles = weight_titles.fitted(weights, screen_width)
  height: ui.Length = :fixed(1 + min(weights.size, max_rows))
  chosen = ui.table_list(
    "weights",
    weight_columns,
    weights.size,
    state.weight_index,
    height: height,
    (row, column) => weight_cell(weights[row], titles[row], pair, column),
  )
  state.choose_weight(chosen)
}

fn weight_cell(weight: Weight, title: Str, pair: Pair, column: Size) {
  amount = weight.spacing(pair)
  match column {
    0 => ui.label(title)
    1 => ui.label(
      "{fitted_amount(amount, max_amount_width)} ",
      style: amount_style(amount),
      align: :right,
    )
    else => pair_table.winner_label(weight, pair)
  }
}

fn kind_of(rule: Rule) -> Str {
  match (rule.first, rule.second) {
    (:letter(_), :letter(_)) => "two letters"
    (:letter(_), :group(_)) => "letter and group"
    (:group(_), :letter(_)) => "group and letter"
    (:group(_), :group(_)) => "two groups"
  }
}

fn names_one_letter(rule: Rule) -> Bool {
  (rule.first is :letter(_)) != (rule.second is :letter(_))
}

fn rule_list(weight: Weight, rules: [Rule]) {
  if rules.is_empty() {
    ui.label("No rule applies, so the spacing is 0.", style: muted)
  }

  for at, rule in rules {
    amount = weight.rules[rule]
    style = if at == 0 { Style { bold: true } } else { muted }
    ui.row(gap: 2, style: style, () => {
      ui.label(if at == 0 { "wins" } else { "overridden" }, width: :fixed(10))
      ui.label(amount_text(amount).pad_start(6), style: amount_style(amount))
      ui.label("{rule}", width: :fill)
      ui.label(kind_of(rule))
    })
  }

  if rules is [best, next, ..] and names_one_letter(best) and names_one_letter(next) {
    ui.label("The top two tie, so the one that names the first letter wins.", style: warning)
  }
}

fn other_pairs(edit state: App, winner: Rule, width: Size) {
  page = state.opened.last() else panic("a pair is open")
  if page.others.is_empty() {
    return ui.label("{winner} governs no other pair.", style: muted)
  }

  ui.panel("{winner} governs {page.others.size.with_noun("other pair", "other pairs")}", () => {
    state.select_other(pair_table.show("others", state, page.others.value, page.selected, width))
    if ui.is_pressed(:enter, help: "open") { state.open_other() }
  })

  if not ui.has_focus("others") and ui.is_pressed(:tab, help: "other pairs") { ui.focus("others") }
}
