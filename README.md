# Kerning Pair Explorer

Looks up the spacing between any two letters of a font family, and shows which group rule or
exception supplies it in each weight. It also lists the exceptions that change nothing, the pairs
whose direction flips between weights, and the causes of those flips.

    stet build
    tmp/main sample                                            # a folder of UFOs
    tmp/main sample/Sample-Light.ufo sample/Sample-Bold.ufo    # or the weights that you choose

Each weight is a UFO 3 folder, as font editors save or export. Every folder directly inside yours that
has a metainfo.plist is a weight, however its name ends, unless it's hidden. So if the italics are there
too, or a copy such as Bold.ufo.bak, name just the weights that you want.

A family that can only be partly read is refused, with a message that says where:
- Unzip a `.ufoz` or a `.zip`, or name just the weights that you want. In a folder, one that's named
  for a weight's folder beside it, as Bold.zip and Bold.ufo.zip are for Bold.ufo, is a backup, and is
  skipped.
- If the kerning names groups and groups.plist is missing, restore that file.
- If a rule names an old-style group, such as `@MMK_L_T`, begin that name with `public.kern1.` or
  `public.kern2.`, in both groups.plist and kerning.plist.
- If a link leads out of its folder, put a copy in its place.

In the sample, press `/`, type `T odieresis` and press Enter twice:

    T odieresis
    ────────────────────────────────────────────────────────────
    Weight  Spacing  Winning rule
    Light       -55  T odieresis
    Regular     -45  T odieresis
    Bold          0  T odieresis
    ╭ Rules in Light ──────────────────────────────────────────╮
    │wins           -55  T odieresis                two letters│
    │overridden    -100  T @o                  letter and group│
    │overridden     -60  @T odieresis          group and letter│
    │overridden     -95  @T @o                       two groups│
    ╰──────────────────────────────────────────────────────────╯
    T odieresis governs no other pair.

| Key | What it does |
|-|-|
| `1` `2` `3` `4` `5` | Lists the kerned pairs, your word's pairs, the flips, the redundant exceptions or the causes of flips |
| `a` | On Redundant, switches to the short list of exceptions that the whole family can do without, and back |
| `w` | Type a word |
| `/` | Filter by the start of a name: `T` for either letter, or `T o` for the first and the second. `*` is any name, and `*caron` any that contains caron. Two full names find a pair even if it isn't kerned |
| Up, Down | Move, as do Page Up, Page Down, Home and End |
| Left, Right | Choose a weight |
| Enter | Finish typing, or open a cause or a pair. In a pair, Tab goes to the other pairs that its rule governs |
| Esc | Go back, or clear what you typed |
| `?`, `q` | Help, and quit |

In a list, `@T` is a group, `*` marks a spacing that an exception supplies, and `·` means no rule.
Any one redundant exception can be removed. To remove several, keep those marked `!`, and begin with
those marked `^`.

A word uses the first letter that has each character's Unicode value. If some weight gives that value
only to other letters, it wouldn't set the pairs that are shown, so the word says "Weights differ on the
letter for ‘Я’".

## The short list
Redundant's full list has a row for each weight in which an exception changes nothing, though another
weight may need it. The short list has one row for each exception that's redundant in every weight that
has it, so you can delete it from them all. In the sample, press `4` and then `a`:

      Exception                Weights Why it changes nothing
      T r                      1 of 3  same as @T @n

If the reason isn't the same in all of those weights, it says "varies by weight". Enter opens the
exception in the first weight that has it. The filter keeps a row if it would keep any of that
exception's rows in the full list.

Here, `!` and `^` are for removing just the short list's exceptions, so they can differ from the full
list's. Go by the marks of the list that you're working down.

## Causes
A cause is all the flipping pairs that have the same winning rule in each weight, so mending its rule
moves them all. Its swing is its highest spacing, in its loosest weight, less its lowest, in its
tightest. The biggest swing comes first. In the sample, press `5`:

      Swing Pairs First pair              Strip Reason
         20     3 r v                     -0+   r @v changes sign
         15     3 L A                     ++-   L @A changes sign
    ─────────────────────────────────────────────────────────────
    Tightest  Light  -5  r @v
    Loosest   Bold  +15  r @v
    Reason    r @v changes sign

The strip has a character for each weight, in order: `-` tightens, `+` loosens, `0` is a zero rule
and `·` is no rule. So `-----+---` looks like a slip, and `---0+++++` like a design. The chosen
weight's is bold and underlined, and `…` shows where a strip is cut.

The reason compares the rules that win in the tightest weight and the loosest. It's the first that fits:

| Reason | What it means |
|-|-|
| `@V @a` changes sign | That rule wins in both. Or it's the less specific of the two, and is itself negative in the tightest weight and positive in the loosest |
| Bold lacks `f idieresis` | That's the more specific of the two, and Bold, the other weight, has no such rule |
| groups differ | One of the pair's letters isn't in the same group in both weights |

Enter lists a cause's pairs, in the weight that most likely needs mending: the tightest if fewer
weights tighten than loosen, and otherwise the loosest. The filter keeps a whole cause if one of its
pairs matches, or one of its winning rules does by its own names, as in `@T @o`.

## Limits
- Other archives, such as `.tar.gz`, and UFOs in deeper folders aren't noticed.
- Kerning in features.fea isn't read, and a UFO with no kerning.plist has no rules.
- An undefined group covers no pair, so restore a lost one before deleting exceptions.
- Fonts are read once, so restart after saving.
- Weights' letters are matched by name. Without Unicode values, a word finds only common names.
- Long names may be cut, even in an opened pair, until the window is widened.

## What's proved
These hold for any groups and rules. They're about the weights that were loaded, as their files were
when the program started, and they stop short of drawing the screen. They don't rule out a crash or
running out of memory. What's said of a whole list is for when there's no filter.

Pairs:
- A pair's spacing is that of the most specific rule that covers it, even if that's zero, and is 0
  if there's none. The rules that it overrides are all found, in order.
- An opened pair's other pairs are exactly those for which its rule also wins, each once, in the
  weight that's chosen.
- Pairs has exactly the pairs that have a rule in some weight, and Flips exactly those that one weight
  tightens and another loosens. Each is there once, in order of name.

Redundant exceptions:
- The full list has an exception, once for a weight, exactly when removing it leaves every pair in
  that weight unchanged.
- The short list has an exception, once, exactly when it's redundant in every weight that has it.
  Deleting any one from every weight changes no pair. A row counts exactly the weights that have it.
- In either list, removing all that have a `^`, and then any of the unmarked ones, changes no pair.
- In the full list, removing all of a weight's exceptions that have no `!` changes no pair. After that,
  removing any one that has a `!` would change a pair.
- The reason given is true. "Same as" names exactly the rules that would take over the exception's
  pairs, and they all have its value. In the short list, the reason is true in every weight that has
  the exception, and it's "varies by weight" only if no one reason is.
- The pair that's chosen to show an exception is one that it governs, or failing that, one that it
  covers. The short list looks only in the first weight that has it. If it covers no pair in that
  weight, there's none to show.

Causes:
- Every pair in Flips is in exactly one cause, and no other pair is in any. Two flipping pairs share
  a cause exactly when they have the same winning rules.
- Causes go by swing, then by number of pairs, then by first pair. A cause's pairs go by name.
- A cause's strip, its reason, and its tightest and loosest weights, with their spacings and rules, are
  true of every one of its pairs.

Of the characters that a word is read as, it warns of exactly those that some weight gives only to letters
other than the chosen one, each once. Reading the word and each weight's Unicode values, choosing the
letters and the warning's order are only tested.

A filter never brings anything into Flips, Redundant or Causes that doesn't belong there, and never
changes a cause.

Just two things are proved of loading:
- A name that a rule shows as a group's, such as `@T`, really is a group's, and never a letter's.
- A UFO whose rules name a group is never accepted unless its own groups.plist was read. That other
  UFOs are accepted without one is only tested.

## What's only tested
- Reading UFOs. Generated families are written out, and have to come back with the same groups and
  rules in each weight, zeros and fractions included. Refusing damaged ones is tested by examples.
  Which links are refused, and what's said of them, is tested on the built program. The test fonts
  are made up, and none came from a font editor.
- That a weight is never silently left out because it's a `.ufoz` or a `.zip`, or because of how its
  folder's name ends. This is tested on generated folders.
- Working out a swing from its two spacings, which reason is given if more than one is true, and the
  weight that Enter chooses for a cause. The first two are compared with a plain model.
- Which rows a filter keeps. For pairs and causes, that's compared with a plain model on generated families.
- That no `^` is needless in either list, and no `!` in the short list.
- That both of Redundant's lists go by name.
- Spelling a word, what each key does, including that Enter opens the chosen pair or cause, and all
  that's drawn. The count and the rows of an opened pair's other pairs are compared with a plain model.

The program can't change a file: package.stet lets it only read what you name, which is enforced as
it runs.
