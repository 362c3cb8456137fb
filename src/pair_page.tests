import ./fixtures {
  SmallWeight, glyph_of, plain_others, plain_winner, small_letters, small_pairs, weight_of,
}
import ./screens { app_of, down, escape, left, right, rows_after, shows }

test "an opened pair shows the winner in each weight, and what it overrides" {
  rows = rows_after("/T e\r\r")
  expect rows[..10] == [
    "T e",
    "",
    "Weight Spacing Winning rule",
    "Light 0 T e",
    "Bold -50 @T @o",
    "╭ Rules in Light ╮",
    "wins 0 T e two letters",
    "overridden -60 T @o letter and group",
    "overridden -70 @T e group and letter",
    "overridden -80 @T @o two groups",
  ]
  expect rows.has("T e governs no other pair.") and not shows(rows, "tie")
}

test "an opened pair says if a tie decided it, if it flips, or if it has no rule" {
  tied = app_of([weight_of("T @o -60, @T e -70")])
  expect shows(rows_after("/T e\r\r", tied), "The top two tie")
  expect rows_after("/r v\r\r")[0] == "r v flips between weights"
  expect shows(rows_after("/o T\r\r"), "No rule applies")
}

test "the other pairs follow the weight, and leave out those that an exception takes" {
  rows = rows_after("/T e\r\r{each(down, right)}")
  expect shows(rows, "@T @o governs 4 other pairs")
  expect shows(rows, "T o -60* -50") and shows(rows, "Tcaron c") and not shows(rows, "T c ")
}

test "an opened pair counts and lists each other pair that its rule wins for" (
  smalls: [SmallWeight; 2],
  choice: u8,
) {
  weights = smalls.map(small => small.build())
  state = app_of(weights, small_letters.map(name => glyph_of(name)))
  pair = small_pairs()[choice % small_pairs().size]
  for steps, weight in weights {
    rows = rows_after("/{pair}\r\r{right.repeat(steps)}", state)
    rule = plain_winner(weight, pair) else {
      expect shows(rows, "No rule applies") and not shows(rows, "governs")
      continue
    }

    others = plain_others(state.family.letters, weight, pair)
    if others.is_empty() {
      expect rows.has("{rule} governs no other pair.")
      continue
    }

    title = "╭ {rule} governs {others.size} other pair{if others.size > 1 { "s" } else { "" }} ╮"
    top = rows.find(title) else panic("{title} isn't in {rows}")
    listed = rows[top + 2..].filter(row => small_pairs().any(one => row.starts_with("{one} ")))
    expect listed.map(row => row.words().list()[..2].join(" ")) == others.map(other => "{other}")
  }
}

test "the other pairs are in order of name, however their group lists them" {
  rows = rows_after("/Tcaron o\r\r", app_of([weight_of("@T @o -8")]))
  expect rows.filter(row => row.starts_with("T") and row.ends_with("@o"))
    == ["T c", "T e", "T o", "Tcaron c", "Tcaron e"].map(pair => "{pair} -8 @T @o")
}

test "another pair can be opened from there, and Esc retraces the steps" {
  to_page = "/T e\r\r{right}"
  expect rows_after("{to_page}\t{down}\r")[0] == "Tcaron c"
  expect rows_after("{to_page}\t\r{left}{escape}") == rows_after(to_page)
  expect rows_after("/T e\r\r{escape}") == rows_after("/T e\r")
}
