test "a file's preamble and comments are skipped" {
  root =
    parse("\u{feff}<?xml version='1.0'?>\n<!DOCTYPE a PUBLIC 'x'>\n<a><!-- <b/> --><c/></a >\n")
  expect root.name == "a" and root.children.map(child => child.name) == ["c"]
}

test "entities and CDATA are decoded" {
  root = parse(`<a x = "1 &lt; 2" y='"'>&amp;&#228;&#x1F600;é<![CDATA[<&>]]></a>`)
  expect root.text == "&ä😀é<&>"
  expect root.attribute("x") == "1 < 2" and root.attribute("y") == `"`
  expect root.attribute("z") is none
}

test "damaged XML is refused" {
  source = each("<a></b>", "<a/><a/>", "<a x=1/>", "<a>&nbsp;</a>", "<a>&#xD800;</a>", "bplist00")
  expect parse(source) fails Invalid { .. }
  expect parse("<a>".repeat(1000)) fails Invalid { .. }
}

test "a file that's cut short is refused, wherever that is" {
  whole = `<?xml version="1.0"?><a x="&amp;"><!-- b --><c>&lt;<![CDATA[d]]></c><e/></a>`
  expect parse(whole).children.size == 2
  for size in 0..whole.size { expect parse(whole[..size]) fails Invalid { .. } }
}

test "no jumble of markup causes a panic" (choices: List<u8>) {
  pieces = ["<a", "</a", ">", "/>", " x=", "'", "&", "#x", "41", ";", "é", "<!--", "-->", "<?"]
  source = choices.map(choice => pieces[choice % pieces.size]).join("")
  _ = parse(source) catch problem { expect problem.offset <= source.size }
}
