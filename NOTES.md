# Notes

## What must always hold
1. The spacing that I see comes from the most specific rule: two letters, then a letter and a group,
   then two groups.
2. A zero that I wrote is a rule, and overrides others as any value would.
3. If I delete an exception that's called redundant, no pair's spacing changes. Every such exception
   is listed, and I'm told which ones can't all go together, and which have to go first.
4. A pair is listed as flipping exactly when one weight tightens it and another loosens it.
5. The pairs that a rule is said to govern are exactly those for which it wins.
6. My font's files are never changed, and kerning that's damaged or ambiguous is refused.
7. A weight directly in my folder is never silently left out because it's a `.zip` or `.ufoz`, or
   because of how its folder's name ends.
8. A rule that's shown as a group's really is a group's.
9. Every pair in Flips belongs to exactly one cause, and no other pair belongs to any.
10. A cause's swing, strip, rules and reason are true of every one of its pairs.
11. With no filter, an exception is in the short list exactly when it's redundant in every weight that
    has it, and it's there once.
12. Kerning that names groups is never loaded without its groups.plist.
13. A word warns that weights differ exactly when some weight gives one of its characters only to
    letters other than the chosen one.

## Other rules
These are the ones that neither SPEC.md nor README.md gives.

### Finding and naming weights
- In a folder, whatever is called `.ufo` has to be a sound UFO. Anything else is skipped if it can't be
  looked into, and so is a name that begins with a dot. `.ufo`, `.ufoz` and `.zip` may be in any case.
- A zip is known by its ending, whatever it holds, and is refused if it's named, even if it's a backup. A
  folder is never taken for one, but a link is, unless it leads to a weight. Up to its last ending, a
  backup's name has to match its folder's exactly, so Bold.zip is no backup of bold.ufo, and Bold.ufo.zip is
  none of Bold.UFO.
- A link to a UFO inside my folder is a weight, whatever the link's ending, and a link that's named on the
  command line is followed. A link is refused by name if it leads out of its UFO, or is a `.ufo` that leads
  out of my folder. So is a glyph's file that leads out of the glyphs folder, and a contents.plist that does,
  unless its UFO is named on the command line. A link into a subfolder that I can't enter counts as leading
  out. The runtime may first print a line of advice, even for a link that's skipped.
- Weights keep the order in which they're named. Those in a folder go by weight class, which is 400 if a
  font gives none, and then by file name.
- A weight is called by its style name, or by its folder if that's missing or shared. If two would still
  have the same name, every weight is called by its path.

### Reading a UFO
- A refusal has exit code 1, and reports one fault. A folder's zips, and faults in a metainfo.plist or a
  fontinfo.plist, come first, in order of name. Faults in groups, kerning and glyphs come after those.
- These are refused with the file and the line: a letter in two groups for one side, a group on the wrong
  side of a rule, a key that's given twice, a letter or group with a blank name, a glyph's Unicode value
  that's missing its digits or isn't a character, and a UFO that isn't version 3.
- An old-style name is an `@` with more after it, so a lone `@` is a letter. It's accepted after a
  `public.kern` prefix, and anywhere in groups.plist.
- A name in kerning.plist that has no rules under it may be old-style, and needs no groups.plist.
- A UFO needs no glyphs folder, and no groups.plist unless a rule names a group. But groups.plist,
  kerning.plist, or a glyphs folder with its contents.plist and each glyph that's listed there, is refused
  if it's there and can't be read, or is a link to one that's gone.
- A fraction in an `<integer>` is read as written.
- Each weight has its own groups, with one set for first letters and one for second letters. A rule may name
  one that groups.plist doesn't define.
- The family's letters are all that any weight draws, groups or kerns, and a weight's rules apply to a letter
  whether or not it draws it. So a deleted letter that's left in a group has pairs, and can keep an
  exception from being called redundant.

### Words and filters
- A typed character that no letter has as its Unicode value is a letter that has no value and a usual name:
  first the character itself, then one such as comma, Euro, dcroat or gcommaaccent, then one such as
  adieresis or gcedilla, and then one such as uni042F. Failing that, it's reported, and makes no pairs.
- A word is read in the order typed, with no ligatures or alternates. A combining accent joins its letter,
  unless the family only has the two apart.
- The warning that weights differ comes below the one for missing letters, and wraps if it's long. It lists
  the characters in the order typed, after their accents have been joined to them.
- The filter is case-sensitive, applies to every list but the word's, and stays when `a` switches lists. It
  changes nothing in a row of Redundant, nor the order of causes or of their pairs.
- An exception matches the filter by its letters, its group's letters, or its group's name with the @. A
  cause's rule doesn't match by its group's letters.

### Redundant exceptions
- For the marks, a list's exceptions are tried for removal from the weakest to the strongest: in the full
  list from their own weight, and in the short list from every weight at once. One that's needed once the
  earlier ones are gone is marked `!`, so of two that stand in for each other, the one that wins is kept.
  One that would take effect if it were left, and the rest without a `!` were removed, is marked `^`.
- A redundant zero is "same as" the rules that would take over, even if some of its pairs would be left with
  no rule.
- In the short list, weights have the same exception if it has the same names, whatever its values and its
  group's letters. They have the same reason if it names the same rules, in any order, and the row has the
  first weight's order.

### Causes
- In a cause's winning rules, no rule differs from any rule, even a zero.
- Of two weights that are equally tight, or equally loose, a cause names the earlier.
- A swing is worked out from the spacings as they're shown, and half a hundredth rounds up. A cause is listed
  even if its swing rounds to 0. Of two with the same swing, the one with more pairs comes first.
- In a reason, neither of two rules of the same kind is more specific. The less specific rule "changes sign"
  by its own values, even if groups differ as well.

### The screen
- An opened pair says if its spacing was decided by a letter and a group beating a group and a letter.
- Esc from a pair to a list or to an opened cause keeps the weight that's chosen.
- In a table, a weight's name gets up to a third of the screen. A longer one is shown by the weight's number
  and the end of the name, as in `#2…SemiCondensed ExtraBold`.
- An amount that's too long for its column loses decimal places, and ends in `…`. If even its whole part
  doesn't fit, it's shown as `####`. An opened pair has it in full.
- At 80 columns, a strip is whole for up to 20 weights. A longer one shows those around the chosen weight.
- The short list and the causes are found when they're first shown, so they don't slow the start.
