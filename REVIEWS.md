# Reviews

## 2027-01-08, of fb5532d

### Bug: a weight that's zipped as a `.zip` is left out without a word
**Input.** A folder has two weights, in which `@T` is T and `@o` is o.

| Weight | `@T @o` | `T o` |
|-|-|-|
| Light.ufo | -40 | -40 |
| Bold.ufo | -10 | +20 |

Zip Bold.ufo as Bold.ufo.zip, which is what the Finder's Compress calls it, and remove Bold.ufo. Run
the program on the folder, and press `3`, and then `4` and `a`.

**The right answer** is to refuse the folder, name Bold.ufo.zip and say to unzip it, as happens when
the same zip is called Bold.ufoz. Rule 7 in NOTES.md is "A weight in my folder is never silently left
out because it's zipped." The detailed rules only name `.ufoz`, but none says that a `.zip` is skipped.

**What it did.** It loaded Light alone, and gave no warning. Flips says "No pair is tightened in one
weight and loosened in another.", though T o flips. The short list, headed "whole family", has `T o`,
"1 of 1", "same as @T @o". Deleting that from every weight takes Bold's T o from +20 to -10. With Bold
unzipped, Flips has T o and the short list is empty. The name Bold.zip is skipped in the same way.

### For the owner to decide
I saw each of these. None breaks a written rule, but each could hurt.

1. **Should a rule that names a missing group get a warning?** With `@T @o` -40, `T @o` -70 and `T o` 0,
   and groups.plist lost, the font loads. The short list offers `T @o` ("its group has no letters") and
   `T o` ("a zero that cancels nothing"), and `@T @o` is shown nowhere. Delete the two and restore the
   groups, and T o goes from 0 to -40. It's the harm for which `@MMK_L_T` is refused. An old-style group
   with no `@`, such as `MMK_L_T`, is still taken for a letter, and the zero is offered there too.
2. **Should a UFO in a subfolder be mentioned?** With Light.ufo and more/Bold.ufo, the folder loads as
   Light alone, and Flips says that nothing flips.
3. **Should it notice that a font has been saved since it started?** The short list is for working
   down, with an editor open. I changed `@T @o` from -40 to -70 on disk, and then pressed `4` and `a`.
   `T o` -40 was still offered as "same as @T @o". Nothing says that it has to be restarted.
4. **Should a redundant exception's whole name always be readable?** At 80 columns, `guillemotright.case
   @MMK_R_Ocircumflex.ss03` is cut to `guillemotright.case @MMK_R_Ocircu…`, which also fits a needed
   `.ss02`. If its group has no letters, it can't be opened, so only a wider window tells which to delete.
5. **Should Enter on the short list go on to a later weight?** If `@o` is missing from Light alone,
   `T @o` is "2 of 2", "varies by weight", and Enter does nothing, though Bold has a pair to show.
   That is what the ticket asks for.
6. **Should a UFO that's named twice count once?** `fonts fonts/Bold.ufo` loads Bold twice, under one
   name, so a strip of `-+` becomes `-++`.

### What I tried, with no fault found
All of it was on the built program.
- 300 generated families of one to three weights, dense in zeros and ties, some with groups that differ
  by weight, against a model written for this review. I compared the rows and order of Pairs, Flips,
  Causes and both Redundant lists, with Redundant's reasons, and tried Enter and Esc on the short list.
  Deleting by the marks, in a random order, changed no pair at any step, and no `!` was needless.
- A kerning.plist cut at every byte, doubled, with a merge conflict, in binary, in UTF-16, and with a
  BOM or CR LF. Odd numbers, names with spaces and control characters, and dead links.
- Words with accents, ohm and omega, Cyrillic, an emoji and a pasted newline. Odd filters.
- 37,500 random keys, clicks and resizes, and screens down to 1 by 1. Nothing panicked.
- 18 weights of 2,500 glyphs and 39,000 rules each, with 1.3 million kerned pairs and 729,000 flips. It
  starts in 8 s. The first `5` takes 9 s and the first `a` 3 s, with no sign of work meanwhile. The other
  keys that I timed took under 0.3 s, and it held 330 MB.
