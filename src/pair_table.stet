// A table of pairs with their spacing in each weight.
import unicode
import extra/term_ui as ui
import ./amounts { amount_style, fitted_amount }
import ./app { App }
import ./family { PairId }
import ./kerning { Pair, Weight }
import ./styles { muted }
import ./weight_titles

const max_name_width = 28
const min_rule_width = 18
const min_weight_width = 7
const column_gap = 1

// Returns the selected row. If the weights don't all fit, it shows those around the chosen one.
pub fn show(name: Str, state: App, pairs: [PairId], selected: Size, screen_width: Size) -> Size {
  weights = state.family.weights
  name_width = min(screen_width / 6, max_name_width)
  names = weight_titles.fitted(weights, screen_width)
  longest_name = names.map(title => unicode.display_width(title)).max() else 0
  weight_width = max(longest_name + 1, min_weight_width)
  room = screen_width - 2 * (name_width + column_gap) - min_rule_width
  count = (room / (weight_width + column_gap)).clamp(1, weights.size)
  start = (state.weight_index - count / 2).clamp(0, weights.size - count)
  shown = weights[start..start + count]

  // The space lines a title up with the digits below it, which are followed by a mark.
  titles = names[start..start + count].map(title => "{title} ")
  rule_title = "{names[state.weight_index]} rule"
  var columns =
    ["First", "Second"].map(title => ui.TableColumn { title, width: :fixed(name_width) })
  for title in titles {
    columns.push(ui.TableColumn { title, width: :fixed(weight_width), align: :right })
  }

  columns.push(ui.TableColumn { title: rule_title })

  ui.table_list(
    name,
    columns,
    pairs.size,
    selected,
    takes_focus: not state.is_typing,
    (row, column) => {
      pair = state.family.pair(pairs[row])
      if column < 2 {
        ui.label(if column == 0 { pair.first } else { pair.second })
      } else if shown.get(column - 2) is some(weight) {
        spacing_cell(weight, pair, weight_width)
      } else {
        winner_label(state.weight(), pair)
      }
    },
  )
}

pub fn winner_label(weight: Weight, pair: Pair) {
  rule = weight.winner(pair) else return ui.label("no rule", style: muted)
  ui.label("{rule}")
}

fn spacing_cell(weight: Weight, pair: Pair, width: Int) {
  rule = weight.winner(pair) else return ui.label("· ", style: muted, align: :right)
  amount = weight.spacing(pair)
  mark = if rule.is_exception() { "*" } else { " " }
  ui.label(fitted_amount(amount, width - 1) + mark, style: amount_style(amount), align: :right)
}
