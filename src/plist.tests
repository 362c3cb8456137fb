fn numbers(entries: Str) -> List<(Text, F64)> {
  root = xml_tree.parse("<plist><dict>{entries}</dict></plist>")
  dict(top(root)).map(entry => (copy entry.key, number(entry.value)))
}

test "a dictionary's integers and reals are read" {
  entries = "<key>a</key> <integer>-5</integer> <key>b</key> <real> 0.30000000000000004 </real>"
  expect numbers(entries) == [("a", -5.0), ("b", 0.1 + 0.2)]
}

test "a number has to be finite" {
  text = each("", "nan", "inf", "1e999", "12px")
  expect numbers("<key>a</key><real>{text}</real>") fails xml_tree.Invalid {
    message: "expected a number",
    ..,
  }
}

test "a dictionary whose meaning is unclear is refused" {
  rest = each("<key>a</key><real>2</real>", "<key>b</key>", "<real>2</real><real>3</real>", "b")
  expect numbers("<key>a</key><real>1</real>{rest}") fails xml_tree.Invalid { .. }
}
