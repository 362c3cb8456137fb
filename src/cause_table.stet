// A table of the causes of flips, with the selected one in full below it.
import unicode
import extra/term_ui as ui
import extra/tui { Run, Style }
import ./amounts { amount_style, amount_text, fitted_digits }
import ./app { App }
import ./causes { Cause, Direction, Extreme, Reason }
import ./kerning { Weight }
import ./styles { muted }
import ./weight_titles

const swing_width = 7
const min_width = 5  // for the titles Pairs and Strip

// The strip leaves this much of a wide screen to the other columns.
const width_beside_strip = 60

// Four gaps and a scrollbar.
const spare_width = 5

// Returns the selected row.
pub fn show(state: App, listed: [Frozen<Cause>], screen_width: Size) -> Size {
  weights = state.family.weights
  titles = weight_titles.fitted(weights, screen_width)
  count_width = max(state.family.flipping.size.with_commas().size, min_width)
  strip_room = max(screen_width - width_beside_strip, screen_width / 4)
  strip_width = max(min(weights.size, strip_room), min_width)
  room = max(screen_width - swing_width - count_width - strip_width - spare_width, 0)
  pair_width = room * 2 / 5
  columns = [
    ui.TableColumn { title: "Swing", width: :fixed(swing_width), align: :right },
    ui.TableColumn { title: "Pairs", width: :fixed(count_width), align: :right },
    ui.TableColumn { title: "First pair", width: :fixed(pair_width) },
    ui.TableColumn { title: "Strip", width: :fixed(strip_width) },
    ui.TableColumn { title: "Reason" },
  ]
  selected = ui.table_list(
    "causes",
    columns,
    listed.size,
    state.selected,
    takes_focus: not state.is_typing,
    (row, column) => {
      cause = listed[row]
      match column {
        0 => ui.label(fitted_digits(cause.flip.swing, swing_width), align: :right)
        1 => ui.label(cause.pairs.size.with_commas(), align: :right)
        2 => ui.label("{state.family.pair(cause.pairs[0])}")
        3 => strip_label(cause.flip.strip, state.weight_index, strip_width)
        else => ui.label(fitted_reason(cause.flip.reason, titles, room - pair_width))
      }
    },
  )
  details(weights, listed[selected].value)
  selected
}

// If the weights don't all fit, it shows those around the chosen one, and marks each end that's
// cut.
fn strip_label(strip: [Direction], chosen: Size, width: Size) {
  count = min(strip.size, width)
  start = (chosen - count / 2).clamp(0, strip.size - count)
  var runs = strip[start..start + count].map(direction => mark(direction))
  edit style = runs[chosen - start].style
  style = Style { color: style.color, bold: true, underline: true }
  if start > 0 { runs[0] = Run { text: "…" } }
  if start + count < strip.size { runs[count - 1] = Run { text: "…" } }
  ui.styled_text(runs, wraps: false)
}

fn mark(direction: Direction) -> Run {
  match direction {
    :tightens => Run { text: "-", style: amount_style(-1.0) }
    :loosens => Run { text: "+", style: amount_style(1.0) }
    :zero_rule => Run { text: "0" }
    :no_rule => Run { text: "·", style: muted }
  }
}

// Returns the name that a reason begins with, if it has one, and the rest of its wording.
fn wording(reason: Reason, weight_names: [Text]) -> (Text, Text) {
  match reason {
    :changes_sign(rule) => ("{rule}", " changes sign")
    :lacks(weight_index, rule) => (weight_names[weight_index], " lacks {rule}")
    :groups_differ => ("", "groups differ")
  }
}

pub fn full_reason(cause: Cause, weights: [Weight]) -> Text {
  (name, rest) = wording(cause.flip.reason, weights.map(weight => weight.name))
  name + rest
}

// Cuts the name and not the words, which tell one kind of reason from another.
fn fitted_reason(reason: Reason, titles: [Text], width: Int) -> Text {
  (name, rest) = wording(reason, titles)
  whole = name + rest
  if unicode.display_width(whole) <= width { return whole }
  match reason {
    :changes_sign(_) => unicode.truncate(name, width - rest.size) + rest
    :lacks(_, _) => unicode.truncate_start(name, width / 2) + rest
    :groups_differ => whole
  }
}

fn details(weights: [Weight], cause: Cause) {
  ui.separator()
  extreme_line("Tightest", weights, cause.flip.tightest)
  extreme_line("Loosest", weights, cause.flip.loosest)
  detail_line("Reason", [Run { text: full_reason(cause, weights) }])
}

fn extreme_line(title: Str, weights: [Weight], extreme: Extreme) {
  detail_line(title, [
    Run { text: "{weights[extreme.weight_index].name}  " },
    Run { text: amount_text(extreme.spacing), style: amount_style(extreme.spacing) },
    Run { text: "  {extreme.rule}" },
  ])
}

fn detail_line(title: Str, take runs: List<Run>) {
  ui.row(() => {
    ui.label(title, style: muted, width: :fixed(10))
    ui.styled_text(runs, width: :fill)
  })
}
