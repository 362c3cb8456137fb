# Reviews

## 2027-01-08, of fb5532d

### Bug: a weight that's zipped as a `.zip` is left out without a word
**Input.** A folder has two weights, in which `@T` is T and `@o` is o.

| Weight | `@T @o` | `T o` |
|-|-|-|
| Light.ufo | -40 | -40 |
| Bold.ufo | -10 | +20 |

Zip Bold.ufo as Bold.ufo.zip, which is what the Finder's Compress calls it, and remove Bold.ufo. Run
the program on the folder, and press `3`, and then `4` and `a`.

**The right answer** is to refuse the folder, name Bold.ufo.zip and say to unzip it, as happens when
the same zip is called Bold.ufoz. Rule 7 in NOTES.md is "A weight in my folder is never silently left
out because it's zipped." The detailed rules only name `.ufoz`, but none says that a `.zip` is skipped.

**What it did.** It loaded Light alone, and gave no warning. Flips says "No pair is tightened in one
weight and loosened in another.", though T o flips. The short list, headed "whole family", has `T o`,
"1 of 1", "same as @T @o". Deleting that from every weight takes Bold's T o from +20 to -10. With Bold
unzipped, Flips has T o and the short list is empty. The name Bold.zip is skipped in the same way.

### For the owner to decide
I saw each of these. None breaks a written rule, but each could hurt.

1. **Should a rule that names a missing group get a warning?** With `@T @o` -40, `T @o` -70 and `T o` 0,
   and groups.plist lost, the font loads. The short list offers `T @o` ("its group has no letters") and
   `T o` ("a zero that cancels nothing"), and `@T @o` is shown nowhere. Delete the two and restore the
   groups, and T o goes from 0 to -40. It's the harm for which `@MMK_L_T` is refused. An old-style group
   with no `@`, such as `MMK_L_T`, is still taken for a letter, and the zero is offered there too.
2. **Should a UFO in a subfolder be mentioned?** With Light.ufo and more/Bold.ufo, the folder loads as
   Light alone, and Flips says that nothing flips.
3. **Should it notice that a font has been saved since it started?** The short list is for working
   down, with an editor open. I changed `@T @o` from -40 to -70 on disk, and then pressed `4` and `a`.
   `T o` -40 was still offered as "same as @T @o". Nothing says that it has to be restarted.
4. **Should a redundant exception's whole name always be readable?** At 80 columns, `guillemotright.case
   @MMK_R_Ocircumflex.ss03` is cut to `guillemotright.case @MMK_R_Ocircu…`, which also fits a needed
   `.ss02`. If its group has no letters, it can't be opened, so only a wider window tells which to delete.
5. **Should Enter on the short list go on to a later weight?** If `@o` is missing from Light alone,
   `T @o` is "2 of 2", "varies by weight", and Enter does nothing, though Bold has a pair to show.
   That is what the ticket asks for.
6. **Should a UFO that's named twice count once?** `fonts fonts/Bold.ufo` loads Bold twice, under one
   name, so a strip of `-+` becomes `-++`.

### What I tried, with no fault found
All of it was on the built program.
- 300 generated families of one to three weights, dense in zeros and ties, some with groups that differ
  by weight, against a model written for this review. I compared the rows and order of Pairs, Flips,
  Causes and both Redundant lists, with Redundant's reasons, and tried Enter and Esc on the short list.
  Deleting by the marks, in a random order, changed no pair at any step, and no `!` was needless.
- A kerning.plist cut at every byte, doubled, with a merge conflict, in binary, in UTF-16, and with a
  BOM or CR LF. Odd numbers, names with spaces and control characters, and dead links.
- Words with accents, ohm and omega, Cyrillic, an emoji and a pasted newline. Odd filters.
- 37,500 random keys, clicks and resizes, and screens down to 1 by 1. Nothing panicked.
- 18 weights of 2,500 glyphs and 39,000 rules each, with 1.3 million kerned pairs and 729,000 flips. It
  starts in 8 s. The first `5` takes 9 s and the first `a` 3 s, with no sign of work meanwhile. The other
  keys that I timed took under 0.3 s, and it held 330 MB.

## 2027-01-08, of 280aa05
A second look at the same code, where the review above didn't go.

### Bug 1: a UFO whose name doesn't end in `.ufo` is left out without a word
**Input.** A folder has the two weights of the table above, both unzipped and both UFO 3, but the second
is called Bold.ufo3. (As I recall, FontForge gives a UFO 3 that ending. I couldn't check that here.) Run
the program on the folder, and press `3`, and then `4` and `a`.

**The right answer** is two weights, with T o in Flips and an empty short list. README.md and NOTES.md
both say "Every UFO in a folder is a weight", and the only names that they say are skipped are hidden
ones and zipped backups. The program does take Bold.ufo3 for a UFO: name the two on the command line,
and it gives that answer.

**What it did.** It loaded Light alone, and gave no warning. Flips says that nothing flips. The short list
has `T o`, "1 of 1", "same as @T @o", though deleting that takes Bold's T o from +20 to -10. A UFO called
just `Bold` is skipped too. The harm is that of the `.zip` above, but nothing here is zipped, so mending
that bug alone would leave this one.

### Bug 2, a small one: a word can't find Euro, sterling, degree or dcroat by name
**Input.** A UFO has no glyphs folder, like the sample's. Its rules are `T dollar` -15, `T Euro` -20,
`T sterling` -10, `T degree` +10 and `T dcroat` -40. Press `w`, and type `T$T€T£T°Tđ`.

**The right answer** is 9 pairs, with those five spacings among them. NOTES.md says that a typed character
is otherwise "a letter that has no value and the usual name", and these are the standard names.

**What it did.** It listed T dollar and dollar T, and said "This family has no letter for ‘€’ ‘£’ ‘°’ ‘đ’",
though Pairs has all four. `registered`, `scommaaccent` and `gcommaaccent` aren't found either. This only
matters where no weight gives the letter a Unicode value.

### For the owner to decide
I saw each of these. None breaks a written rule, but each could hurt.

1. **Should it warn if two weights give one character to different letters?** Я is `Ya-cy` in Light and
   `uni042F` in Bold, and T before it is -40 and +20. The word `TЯ` shows Bold as `·`, and Flips is empty.
   And if Bold gives a's Unicode value to `a.alt`, the word `Ta` shows Bold's spacing for T a, -40, where
   Bold would set T a.alt, +20.
2. **Should a weight with no rules, beside others that have some, get a warning?** With the table's
   Bold.ufo/kerning.plist lost, Flips is empty, and the short list offers `T o`, "1 of 2", which Bold needs
   once the file is back. Neither of those lists shows that Bold is empty.
3. **Should it say that kerning in features.fea isn't read?** A `kern` feature with `pos T o -40;` is
   ignored, and neither the screen nor README.md mentions that.
4. **Should an opened pair wrap its rules' names?** NOTES.md says that long names "can look alike until
   opened", but they're cut there too. At 80 columns, an overridden rule is shown only as
   `alefHamzaabove-ar.fina.short @guillemo…`, so it takes a wider window to tell which group it names.

### What I tried, with no fault found
All of it was on the built program.
- 30,000 random keys on 100 generated families, with the screen compared with a new model after each key.
  That covered the selected row and the count of all five lists, filters and words as they're typed, an
  opened pair's weights, rules and other pairs, opened causes, Tab, the help, and Esc back through them all.
- UFOs' names with a newline, a backslash, a leading dash, Japanese, or bytes that aren't UTF-8. Paths with
  `.`, `..` and extra slashes, absolute links that stay in the folder, and the order of 60 weights with ties.
- SIGTERM, SIGINT, SIGHUP and SIGQUIT, which all put the terminal back. Ctrl-Z while typing, a closed
  terminal, piped input or output, NO_COLOR, the wheel, keys that aren't UTF-8, and a pasted word of 90,000
  characters. An opened pair of 18 weights, on screens down to 60 by 14 and 40 by 20.
- 6 weights with every group rule also written out as letter pairs, for 1.5 million redundant exceptions.
  It starts in 8 s, the first `a` takes 7 s, a filter on the full list takes 0.3 s a key, and it held 1.2 GB.
- 7 weights of 20,000 glyph files, all in one group, for 8 million pairs. It starts in 16 s, the first `a`
  takes 11 s, and a pair whose rule governs 3 million others opens in 2 s.
