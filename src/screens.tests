// Types keys into the view, with no terminal, and reads back what it draws.
import extra/term_ui as ui
import extra/tui
import ./app { App }
import ./family { Family, Glyph }
import ./fixtures { weight_of }
import ./kerning { Weight }
import ./loading
import ./ufo_writer
import ./view

pub const down = "\x1b[B"
pub const right = "\x1b[C"
pub const left = "\x1b[D"
pub const home = "\x1b[H"
pub const end = "\x1b[F"
pub const escape = "\x1b"

pub type NameLength = Int where 0 <= it <= 40
pub type ScreenWidth = Int where 60 <= it <= 200

pub fn app_of(take weights: List<Weight>, drawn: [Glyph] = []) -> App {
  App.new(Family.new(weights, drawn))
}

// The test needs a FakeDisk.
pub fn sample_app(source: Path = "sample") -> App {
  ufo_writer.write_sample()
  App.new(loading.load([source]))
}

pub fn two_weights() -> App {
  light = weight_of("@T @o -80, T @o -60, @T e -70, T e 0, r v -5", "Light")
  bold = weight_of("@T @o -50, T c -50, r @v 12.5, q o -10", "Bold")
  app_of([light, bold])
}

pub const long_rule = "ocircumflex.ss01 guillemotright.case"

pub fn nine_weights() -> App {
  names = "Thin ExtraLight Light Regular Medium SemiBold Bold ExtraBold Black".words()
  app_of(
    names.map(name => weight_of("{long_rule} {if name == "ExtraBold" { 30 } else { -30 }}", name))
  )
}

pub fn render(edit session: ui.Session, edit state: App) -> tui.Frame {
  session.render((edit provider) => with ui.View = edit provider { view.show(edit state) })
}

pub fn frame_after(keys: Str, take state: App, width: Size = 80) -> tui.Frame {
  var session = ui.Session.new((width, 24))
  session.send_keys(keys, uses_alt: false)
  render(edit session, edit state)
}

// Returns the screen's rows after these keys, without borders, and with one space between words.
pub fn rows_after(keys: Str, take state: App = two_weights(), width: Size = 80) -> List<Text> {
  screen = frame_after(keys, state, width).text().replace("│", " ").replace("─", " ")
  screen.lines().map(line => line.words().list().join(" "))
}

pub fn selected_after(keys: Str, take state: App) -> Text {
  rows = ui.highlighted_text(frame_after(keys, state)).lines()
  (rows.last() else "").words().list().join(" ")
}

// Returns the rows of the table, which begin below its header and end at a blank or a separator.
pub fn table_of(rows: [Text]) -> List<Text> { rows[4..].split_where(row => row.is_empty())[0] }

pub fn shows(rows: [Text], text: Str) -> Bool { rows.any(row => row.contains(text)) }
