# Notes

## What must always hold
1. The spacing that I see comes from the most specific rule: two letters, then a letter and a group,
   then two groups.
2. A zero that I wrote is a rule, and overrides others as any value would.
3. If I delete an exception that's called redundant, no pair's spacing changes. Every such exception
   is listed, and I'm told which ones can't all go together, and which have to go first.
4. A pair is listed as flipping exactly when one weight tightens it and another loosens it.
5. The pairs that a rule is said to govern are exactly those for which it wins.
6. My font's files are never changed, and kerning that's damaged or ambiguous is refused.
7. A weight directly in my folder is never silently left out because it's a `.zip` or `.ufoz`, or
   because of how its folder's name ends.
8. A rule that's shown as a group's really is a group's.
9. Every pair in Flips belongs to exactly one cause, and no other pair belongs to any.
10. A cause's swing, strip, rules and reason are true of every one of its pairs.
11. With no filter, an exception is in the short list exactly when it's redundant in every weight that
    has it, and it's there once.
12. Kerning that names groups is never loaded without its groups.plist.
13. A word warns that weights differ exactly when some weight gives one of its characters only to
    letters other than the chosen one.

## Other rules
- A letter and a group beats a group and a letter. An opened pair says when this decided its spacing.
- The format is UFO 3, with one UFO for each weight.
- An exception is any rule that names a letter, even one that is in no group. A rule for two groups
  is never listed as redundant.
- Redundancy is judged by weight, so the full list can have an exception for Light while Bold needs it.
- A letter that no weight draws still counts. So a deleted letter that's left in a group has pairs,
  and can keep an exception from being called redundant.
- A link to a UFO inside my folder is a weight, whatever the link's ending.
- In a folder, whatever is called `.ufo` has to be a sound UFO, or it's refused. A folder or a link
  with another name is skipped if it can't be looked into. For a link that leads out, a line of the
  runtime's advice is printed all the same.
- Weights keep the order in which they're named. Those in a folder go by weight class, which is 400
  if a font gives none, and then by file name.
- `.ufo`, `.ufoz` and `.zip` may be in any case. In a folder, names that begin with a dot are skipped.
- A `.ufoz` or a `.zip` is refused as zipped, with exit code 1, whatever it holds, and whether it's
  named or is in a folder. If a folder has several, the message names the first.
- Up to its last ending, a backup's name has to match its folder's exactly. So Bold.zip is no backup
  of bold.ufo, and Bold.ufo.zip is none of Bold.UFO.
- A folder is never taken for a zip, whatever its name. A link that has a zip's name is, unless it's
  found to be a weight.
- A weight is called by its style name, or by its folder if that's missing or shared. If two would
  still have the same name, every weight is called by its path.
- In a table, a weight's name gets up to a third of the screen. A longer one is shown by the weight's
  number and the end of the name, as in `#2…ed ExtraBold`.
- Each weight has its own groups, with one set for first letters and one for second letters.
- These are refused, with the file, the line and exit code 1: a letter in two groups for one side, a
  group on the wrong side of a rule, a key that's given twice, a letter or group with a blank name,
  and a UFO that isn't version 3.
- So is a rule in which either name, as the file has it, is an `@` with more after it, such as UFO 2's
  `@MMK_L_T`. That name is still accepted after a `public.kern` prefix, anywhere in groups.plist, and
  in kerning.plist if it has no rules under it. A lone `@` is a letter.
- A fraction in an `<integer>` is read as written.
- A UFO with no groups.plist is refused with exit code 1 if a rule names a group, and otherwise has no
  groups. A group in kerning.plist with no rules under it doesn't count.
- If groups.plist or kerning.plist is there and can't be read, or is a link to one that's gone, that's
  refused with exit code 1.
- A UFO needs no glyphs folder. If it has one, its contents.plist and each glyph that's listed there
  have to be readable, or it's refused.
- A link that leads out of its UFO is refused with exit code 1, and so is a UFO that's a link out of
  the folder that's named. The last line names the link, and says to put a copy in its place. A line
  of the runtime's advice may come before it. A link that's named on the command line is followed.
- A glyph's file can't be a link out of the glyphs folder either. Nor can contents.plist, unless its
  UFO is named on the command line.
- A link into a subfolder that I have no permission to enter is reported as one that leads out.
- Where there's a groups.plist, a rule may name a group that it doesn't define.
- The family's letters are all that any weight draws, groups or kerns. A weight's rules apply to a
  letter whether or not that weight draws it.
- A typed character is the first letter that has its Unicode value, in any weight. Failing that,
  it's a letter that has no value and a usual name: first the character itself, then one such as comma,
  Euro, dcroat or gcommaaccent, then one such as adieresis or gcedilla, and then one such as uni042F.
  Failing that, it's reported, and makes no pairs.
- A word is read in the order typed, with no ligatures or alternates. A combining accent joins its
  letter, unless the family only has the two apart.
- The warning that weights differ comes below the one for missing letters, and wraps if it's long. It
  lists each character once, in the order typed, and after its accents have been joined to it.
- An amount that's too long for its column loses decimal places, and ends in `…`. If even its whole
  part doesn't fit, it's shown as `####`. An opened pair has it in full.
- The filter is case-sensitive, and applies to every list but the word's. An exception matches by its
  letters, its group's letters, or its group's name with the @.
- A weight's redundant exceptions are listed by name, and tried for removal from the weakest to the
  strongest. One that's needed once the earlier ones are gone is marked `!`. So of two that stand in
  for each other, the one that wins is kept. One that would take effect if it were left, and
  the rest without a `!` were removed, is marked `^`.
- A redundant zero is "same as" the rules that would take over, even if some of its pairs would be
  left with no rule.
- Weights have the same exception if it has the same names, whatever its values and its group's letters.
- In the short list, two reasons are the same if they name the same rules, in any order. The row has
  the first weight's order.
- The short list's marks are worked out in the same way as a weight's, but for removing just its own
  exceptions, each from every weight at once. So they can differ from the full list's.
- The filter keeps a row of the short list if the exception matches in any weight that has it. It never
  changes a row's count, reason or mark, and it stays when `a` switches lists.
- The short list is found when it's first shown, so it doesn't slow the start.
- A cause is all the flipping pairs that share their winning rules, weight for weight. No rule differs
  from any rule, even a zero. No cause is too small to list, even if its swing rounds to 0.
- Of two weights that are equally tight, or equally loose, a cause names the earlier.
- A swing is worked out from the spacings as they're shown, and half a hundredth rounds up.
- Causes go by swing, then by number of pairs, both largest first, and then by first pair. A filter
  changes neither their order, nor that of their pairs.
- A reason is the first of the three that fits. Of two rules of the same kind, neither is more
  specific. The less specific rule "changes sign" by its own values, even if groups differ as well.
- At 80 columns, a strip is whole for up to 20 weights. A longer one shows those around the chosen
  weight, with `…` at each end that's cut.
- Enter on a cause chooses its tightest weight if fewer weights tighten than loosen, and otherwise its
  loosest. Esc from one of its pairs keeps the weight that's chosen, as it does on the way to any list.
- The filter keeps a whole cause if it would keep one of its pairs in Flips, or if a rule that wins
  for it in some weight matches by its own names, with their @. A group's letters don't count for that.
- Causes are found when their list is first shown, so they don't slow the start.
