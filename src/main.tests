// These tests run the real main on a fake terminal. Time is simulated, so waiting takes no time.
import file_details
import sockets { FakeSignals }
import system { FakeDisk, FakeEnv, FakeLog, FakeStdin, FakeStdout }
import unix { FakeTerminal }
import ./fixtures { glyph_of, weight_of }
import ./ufo_writer {
  glyph_entry, group_entry, rule_entry, write_file, write_glyphs, write_light_and_bold, write_plist,
  write_sample, write_ufo, write_weight,
}

with Env = FakeEnv { vars: Map(), arguments: ["A.ufo"] },
  Fs, Disk, FileInfo, FileControl = FakeDisk.new(),
  Log = FakeLog.new(),
  Signals = FakeSignals.new(),
  Stdin = FakeStdin { input: [], stays_open: true },
  Stdout, Console = FakeStdout.new(),
  Terminal = FakeTerminal.new()

fn write_small_font(folder: Str = "A.ufo") { write_weight(folder, weight_of("Thorn o -80")) }

test "q quits, and the terminal is put back" {
  // If the q were lost, the program would rightly keep running.
  run_as_written()
  write_small_font()
  Stdin.after(2s, "q")
  expect main() == 0 and Terminal.mode is :normal
  expect Stdout.out.contains("Thorn")
}

test "q quits from the help" {
  run_as_written()  // If the q were lost, the program would rightly keep running.
  write_sample()
  Env.arguments = ["sample"]
  Stdin.after(1s, "?")
  Stdin.after(2s, "q")
  expect main() == 0 and Stdout.out.contains("Keys and marks")
}

test "Ctrl-C isn't a success" {
  run_as_written()
  write_small_font()
  Stdin.after(1s, "\x03")
  expect main() == 130
}

test "the terminal is put back after SIGTERM" {
  run_as_written()  // If the signal were lost, the program would rightly keep running.
  write_small_font()
  Signals.after(1s, :term)
  _ = main()
  expect Terminal.mode is :normal and Signals.exit_signal == :term
}

test "it says so if there's no terminal" {
  write_small_font()
  Terminal.attached = false
  expect main() == 1 and Log.lines.any(line => line.contains("can't use the terminal"))
}

test "a damaged font is reported with its line, and nothing is drawn" {
  write_small_font()
  write_file("A.ufo/kerning.plist", "<plist>\n<dict>")
  expect main() == 1 and Stdout.out.is_empty()
  expect Log.lines == ["kerning: A.ufo/kerning.plist:2: <dict> is never closed"]
}

test "a glyph's Unicode value has to be given, and has to be a character" {
  (element, message) = each(
    (`<unicode hex="D800"/>`, "D800 isn't a character"),
    ("<unicode/>", "expected a hex attribute"),
  )
  write_light_and_bold()
  write_glyphs("fonts/Light.ufo", [glyph_of("T")])
  write_file("fonts/Light.ufo/glyphs/T.glif", "<glyph>{element}</glyph>")
  Env.arguments = ["fonts"]
  expect main() == 1 and Log.lines == ["kerning: fonts/Light.ufo/glyphs/T.glif:1: {message}"]
}

test "a font has to be named, and has to exist" {
  Env.arguments = []
  expect main() == 2
  Env.arguments = ["B.ufo"]
  expect main() == 1 and Log.lines.last() == "kerning: B.ufo: no such file or folder"
}

test "a zipped weight is refused, beside another, alone in its folder or named" {
  name = each("Bold.ufoz", "Bold.UFOZ", "Bold.ufo.zip", "Bold.zip", "Bold.ZIP", "Archive.zip")
  write_file("fonts/{name}", "PK")
  if each(true, false) { write_small_font("fonts/Light.ufo") }
  Env.arguments = [each("fonts", "fonts/{name}")]
  Terminal.attached = false
  expect main() == 1
  expect Log.lines
    == ["kerning: fonts/{name}: is zipped, so unzip it, or name just the weights that you want"]
}

test "of a zip and a UFO 2, the first by name is refused, and a zip comes before damaged kerning" {
  zipped = "is zipped, so unzip it, or name just the weights that you want"
  too_old = "only UFO 3 can be read, so save the font as that"
  (version, zip, message) = each(
    (2, "Archive.zip", "Archive.zip: {zipped}"),
    (2, "proofs.zip", "Bold.ufo/metainfo.plist:2: {too_old}"),
    (3, "proofs.zip", "proofs.zip: {zipped}"),
  )
  write_light_and_bold()
  write_ufo("fonts/Bold.ufo", version: version)
  if version == 3 { write_file("fonts/Bold.ufo/kerning.plist", "") }
  write_file("fonts/{zip}", "PK")
  Env.arguments = ["fonts"]
  expect main() == 1 and Log.lines == ["kerning: fonts/{message}"]
}

test "kerning that names groups is refused without its groups.plist" {
  Terminal.attached = false
  Env.arguments = ["Light.ufo"]
  write_weight("Light.ufo", weight_of("@T @o -40, T @o -70, T o 0"))
  _ = Fs.files.swap_remove("Light.ufo/groups.plist")
  expect main() == 1
  expect Log.lines == ["kerning: Light.ufo/groups.plist: is missing, but the kerning names groups"]

  // @o is left undefined.
  write_plist("Light.ufo/groups.plist", group_entry("public.kern1.T", "T"))
  expect main() == 1 and Log.lines[1].contains("can't use the terminal")
}

test "a file that's shared by a link is refused as a link" {
  for name in ["Light", "Bold"] { write_ufo("fonts/{name}.ufo") }
  write_plist("fonts/Light.ufo/groups.plist", "")
  file_details.make_symlink("../Light.ufo/groups.plist", "fonts/Bold.ufo/groups.plist")
  Env.arguments = ["fonts"]
  expect main() == 1
  expect Log.lines.last()
    == "kerning: fonts/Bold.ufo/groups.plist: "
      + "a link isn't followed out of its folder, so put a copy in its place"
}

const plist_header = """
  <?xml version='1.0' encoding='UTF-8'?>
  <!DOCTYPE plist PUBLIC "-//Apple//DTD PLIST 1.0//EN" "PropertyList-1.0.dtd">
  <plist version="1.0">
  """

const full_info = """
  <key>copyright</key> <string>© Type &amp; Co</string>
  <key>guidelines</key> <array><dict><key>y</key><real>-12.5</real></dict></array>
  <key>openTypeOS2WeightClass</key> <integer>300</integer>
  <key>postscriptIsFixedPitch</key> <false/>
  <key>styleName</key> <string>Light</string>
  """

const full_glyph = """
  <?xml version='1.0' encoding='UTF-8'?>
  <glyph name="Te-cy" format="2">
    <advance width="560"/>
    <unicode hex="0422"/>
    <note>Wider than T &#x2014; see proofs</note>
    <anchor x="280" y="700" name="top"/>
    <outline>
      <!-- <unicode hex="0054"/> -->
      <component base="T" xScale="1.02"/>
      <contour><point x="0" y="0" type="line"/><point x="9" y="4"/></contour>
    </outline>
    <lib><dict><key>saved</key><date>2020-01-01T00:00:00Z</date></dict></lib>
  </glyph>
  """

// Writes every kind of file, with the header, spacing and other keys that an editor would add.
fn write_full_font() {
  write_ufo("A.ufo")
  for (name, entries) in [
    ("fontinfo", full_info),
    ("groups", "<key>public.kern1.T</key>\r\n<array>\r\n\t<string>Te-cy</string></array>"),
    ("kerning", rule_entry("public.kern1.T", "o", "-72.5")),
    ("glyphs/contents", glyph_entry("Te-cy", "T_e-cy.glif")),
  ] {
    write_file("A.ufo/{name}.plist", "{plist_header}\n<dict>{entries}</dict></plist>\n")
  }

  write_file("A.ufo/glyphs/T_e-cy.glif", full_glyph)
}

// A thorough run also tries this with each file damaged.
test "a font that has every kind of file gets as far as the terminal" {
  write_full_font()
  Terminal.attached = false
  expect main() == 1 and Log.lines.any(line => line.contains("can't use the terminal"))
}

test "a word is kerned by a font that has every kind of file, with all that editors put in them" {
  run_as_written()  // If the q were lost, the program would rightly keep running.
  write_full_font()
  Stdin.after(1s, "w\u{422}o\r\r")
  Stdin.after(2s, "q")
  expect main() == 0
  expect ["Te-cy o", "Rules in Light", "-72.5"].all(text => Stdout.out.contains(text))
}
