# Notes

## Open questions
- **Which wins, a letter and a group, or a group and a letter?** SPEC.md gives them one rank, and
  both can cover a pair. The one that names the first letter wins, as in the UFO format. An opened
  pair says when this decided its spacing.
- **What does a designer load?** SPEC.md names no format. The program reads UFO 3, which font
  editors save or export, with one UFO for each weight.
- **What is an exception?** Here it's any rule that names a letter, even one that is in no group.
  A rule for two groups is never listed as redundant.

## What must always hold
1. The spacing that I see comes from the most specific rule: two letters, then a letter and a group,
   then two groups.
2. A zero that I wrote is a rule, and overrides others as any value would.
3. If I delete an exception that's called redundant, no pair's spacing changes. Every such exception
   is listed, and I'm told which ones can't all go together.
4. A pair is listed as flipping exactly when one weight tightens it and another loosens it.
5. The pairs that a rule is said to govern are exactly those for which it wins.
6. My font's files are never changed, and one that's damaged or ambiguous is refused, not guessed at.
