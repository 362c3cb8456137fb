# Kerning Pair Explorer

This is a terminal program for type designers. It looks up the spacing between any two letters of a font
family, and shows which rule supplies it in each weight, such as Light or Bold. It also finds rules that
change nothing, and pairs that one weight tightens and another loosens. It never changes your fonts.

## Kerning, groups and exceptions
*Kerning* adjusts the space between a pair of letters. A *rule* gives the amount, which tightens the pair
if it's negative and loosens it if it's positive.

A *group* is a set of letters with similar shapes, and is written with an `@`. If `@o` has c, e and o, then
the rule `T @o` covers T before each of them. Most kerning is between two groups, as in `@T @o`.

An *exception* is a rule that names a letter on either side, such as `T @o` or `T e`, even if that letter
is in no group. Where several rules cover a pair, the most specific wins: two letters, then a letter and a
group, then a group and a letter, and then two groups. A zero counts as a rule.

## Try it
Build the program, and open the sample family that comes with it:

    stet build
    tmp/main sample

Press `/`, type `T odieresis` and press Enter twice. That opens the pair Tö:

    T odieresis
    ────────────────────────────────────────────────────────────────────────────────
    Weight  Spacing  Winning rule
    Light       -55  T odieresis
    Regular     -45  T odieresis
    Bold          0  T odieresis
    ╭ Rules in Light ──────────────────────────────────────────────────────────────╮
    │wins           -55  T odieresis                                    two letters│
    │overridden    -100  T @o                                      letter and group│
    │overridden     -60  @T odieresis                              group and letter│
    │overridden     -95  @T @o                                           two groups│
    ╰──────────────────────────────────────────────────────────────────────────────╯
    T odieresis governs no other pair.

In Light, four rules cover this pair, and the exception for its two letters wins. A rule *governs* the
pairs for which it wins. Press `q` to quit.

## The lists and the keys
| Key | List | What it has |
|-|-|-|
| `1` | Pairs | It has every pair that has a rule in some weight. |
| `2` | Word | It has the pairs of a word that you type. |
| `3` | Flips | It has the pairs that *flip*, which means that one weight tightens them and another loosens them. |
| `4` | Redundant | It has the exceptions that you could remove without changing any pair. |
| `5` | Causes | It gathers the flipping pairs by the rules that make them flip. |

| Key | What it does |
|-|-|
| Up, Down | These move through a list, as do Page Up, Page Down, Home and End. |
| Left, Right | These choose a weight. |
| Enter | This finishes typing, or opens a cause or a pair. In a pair, Tab goes to the other pairs that its rule governs. |
| Esc | This goes back, or clears what you typed. |
| `/` | This filters by the start of a name: `T` for either letter, or `T o` for the first and the second. `*` is any name, and `*caron` is any that contains caron. Two full names find a pair even if it isn't kerned. |
| `w` | This lets you type a word. |
| `a` | On Redundant, this switches between the full list and the short list. |
| `?`, `q` | These show the help, and quit. |

In a list of pairs, `*` marks a spacing that an exception supplies, and `·` means that there's no rule.

A word uses the first letter that has each character's Unicode value, in any weight. If some weight gives
that value only to other letters, it wouldn't set the pairs that are shown, so the word says "Weights differ
on the letter for ‘Я’".

## Redundant exceptions
The *full list* has a row for each weight in which an exception changes nothing, though another weight may
need it. The *short list* has one row for each exception that's redundant in every weight that has it, so
you can delete it from them all. In the sample, press `4` for the full list, and then `a` for the short one:

      Exception                          Weights Why it changes nothing
      T r                                1 of 3  same as @T @n

If the reason isn't the same in all of those weights, it says "varies by weight". Enter opens the
exception in the first weight that has it. The filter keeps a row if it would keep any of that
exception's rows in the full list.

You can remove any one redundant exception. But two may stand in for each other, so to remove several,
keep those marked `!`, and begin with those marked `^`. Each list's marks are for removing just its own
exceptions, so go by the marks of the list that you're working down.

## Causes
A cause is all the flipping pairs that have the same winning rule in each weight, so mending its rule
moves them all. Its swing is its highest spacing, in its loosest weight, less its lowest, in its
tightest. The biggest swing comes first. In the sample, press `5`:

      Swing Pairs First pair              Strip Reason
         20     3 r v                     -0+   r @v changes sign
         15     3 L A                     ++-   L @A changes sign

The selected cause is shown in full at the bottom of the screen:

    Tightest  Light  -5  r @v
    Loosest   Bold  +15  r @v
    Reason    r @v changes sign

The strip has a character for each weight, in order: `-` tightens, `+` loosens, `0` is a zero rule
and `·` is no rule. So `-----+---` looks like a slip, and `---0+++++` like a design. The chosen
weight's is bold and underlined, and `…` shows where a strip is cut.

The reason compares the rules that win in the tightest weight and the loosest. It's the first that fits:

| Reason | What it means |
|-|-|
| `@V @a` changes sign | That rule wins in both. Or it's the less specific of the two, and is itself negative in the tightest weight and positive in the loosest. |
| Bold lacks `f idieresis` | That's the more specific of the two, and Bold, the other weight, has no such rule. |
| groups differ | One of the pair's letters isn't in the same group in both weights. |

Enter lists a cause's pairs, in the weight that most likely needs mending: the tightest if fewer
weights tighten than loosen, and otherwise the loosest. The filter keeps a whole cause if one of its
pairs matches, or one of its winning rules does by its own names, as in `@T @o`.

## Opening your own family
Each weight has to be a UFO 3, which is a folder that font editors can save or export. Name a folder of
them, as in the example above, or name the weights that you want:

    tmp/main sample/Sample-Light.ufo sample/Sample-Bold.ufo

Every folder directly inside yours that has a metainfo.plist is a weight, however its name ends, unless
it's hidden. So if the italics are there too, or a copy such as Bold.ufo.bak, name just the weights that
you want.

A family that can only be partly read is refused, with a message that says where the trouble is.
- If there's a `.ufoz` or a `.zip`, unzip it, or name just the weights that you want. In a folder, one
  that's named for a weight's folder beside it, as Bold.zip and Bold.ufo.zip are for Bold.ufo, is a backup,
  and is skipped.
- If the kerning names groups and groups.plist is missing, restore that file.
- If a rule names an old-style group, such as `@MMK_L_T`, begin that name with `public.kern1.` or
  `public.kern2.`, in both groups.plist and kerning.plist.
- If a link leads out of its folder, put a copy in its place.

## Limits
- Other archives, such as `.tar.gz`, and UFOs in deeper folders aren't noticed.
- Kerning in features.fea isn't read, and a UFO with no kerning.plist has no rules.
- An undefined group covers no pair, so restore a lost one before deleting exceptions.
- Fonts are read once, so restart after saving.
- Weights' letters are matched by name. Without Unicode values, a word finds only common names.
- Long names may be cut, even in an opened pair, until the window is widened.

## What's proved
The command `stet prove` proves the following for any groups and rules. The proofs are about the weights
that were loaded, as their files were when the program started, and they stop short of drawing the screen.
They don't rule out a crash or running out of memory. What's said of a whole list is for when there's no
filter.

### Pairs
- A pair's spacing is that of the most specific rule that covers it, even if that's zero, and is 0
  if there's none. The rules that it overrides are all found, in order.
- An opened pair's other pairs are exactly those for which its rule also wins, each once, in the
  weight that's chosen.
- Pairs has exactly the pairs that have a rule in some weight, and Flips exactly those that one weight
  tightens and another loosens. Each is there once, in order of name.

### Redundant exceptions
- The full list has an exception, once for a weight, exactly when removing it leaves every pair in
  that weight unchanged.
- The short list has an exception, once, exactly when it's redundant in every weight that has it.
  Deleting any one from every weight changes no pair. A row counts exactly the weights that have it.
- In either list, removing all that have a `^`, and then any of the unmarked ones, changes no pair.
- In the full list, removing all of a weight's exceptions that have no `!` changes no pair. After that,
  removing any one that has a `!` would change a pair.
- The reason given is true. "Same as" names exactly the rules that would take over the exception's
  pairs, and they all have its value. In the short list, the reason is true in every weight that has
  the exception, and it's "varies by weight" only if no one reason is.
- The pair that's chosen to show an exception is one that it governs, or failing that, one that it
  covers. The short list looks only in the first weight that has it. If it covers no pair in that
  weight, there's none to show.

### Causes
- Every pair in Flips is in exactly one cause, and no other pair is in any. Two flipping pairs share
  a cause exactly when they have the same winning rules.
- Causes go by swing, then by number of pairs, then by first pair. A cause's pairs go by name.
- A cause's strip, its reason, and its tightest and loosest weights, with their spacings and rules, are
  true of every one of its pairs.

### Words, filters and loading
- Of the characters that a word is read as, it warns of exactly those that some weight gives only to
  letters other than the chosen one, each once.
- A filter never brings anything into Flips, Redundant or Causes that doesn't belong there, and never
  changes a cause.
- A name that a rule shows as a group's, such as `@T`, really is a group's, and never a letter's.
- A UFO whose rules name a group is never accepted unless its own groups.plist was read.

The program also can't change a file. package.stet lets it only read what you name, and that's enforced as
it runs.

## What's only tested
The command `stet test --scripts` runs the tests, which check the rest on examples and on generated input.
- The rest of reading UFOs is only tested. Generated families are written out, and have to come back with
  the same groups and rules in each weight, zeros and fractions included. Examples show that damaged ones
  are refused, and that one whose rules name no group needs no groups.plist. Links are tried on the built
  program. The test fonts are made up, and none came from a font editor.
- Generated folders check that a weight is never silently left out because it's a `.ufoz` or a `.zip`, or
  because of how its folder's name ends.
- A plain model checks how a swing is worked out from its two spacings, and which reason a cause gives if
  more than one is true. Examples check the weight that Enter chooses for a cause.
- Which rows a filter keeps is only tested. For pairs and causes, that's compared with a plain model on
  generated families.
- Tests check that no `^` is needless in either list, that no `!` is needless in the short list, and that
  both of Redundant's lists go by name.
- Reading a word and each weight's Unicode values, choosing its letters and the order of its warning are
  only tested.
- What each key does is only tested, including that Enter opens the chosen pair or cause, and so is all
  that's drawn. The count and the rows of an opened pair's other pairs are compared with a plain model.
