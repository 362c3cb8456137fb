# Kerning Pair Explorer

Looks up the spacing between any two letters of a font family, and shows which group rule or
exception supplies it in each weight. It also lists the exceptions that change nothing, and the pairs
whose direction flips between weights.

    stet build
    tmp/main sample                                            # a folder of UFOs
    tmp/main sample/Sample-Light.ufo sample/Sample-Bold.ufo    # or the weights that you choose

Each weight is a UFO 3 folder, as font editors save or export. In the sample, press `/`, type
`T odieresis` and press Enter twice:

    T odieresis
    ────────────────────────────────────────────────────────────
    Weight  Spacing  Winning rule
    Light       -55  T odieresis
    Regular     -45  T odieresis
    Bold          0  T odieresis
    ╭ Rules in Light ──────────────────────────────────────────╮
    │wins           -55  T odieresis                two letters│
    │overridden    -100  T @o                  letter and group│
    │overridden     -60  @T odieresis          group and letter│
    │overridden     -95  @T @o                       two groups│
    ╰──────────────────────────────────────────────────────────╯
    T odieresis governs no other pair.

| Key | What it does |
|-|-|
| `1` `2` `3` `4` | Lists the kerned pairs, your word's pairs, the flips or the redundant exceptions |
| `w` | Type a word |
| `/` | Filter by the start of a name: `T` for either letter, or `T o` for the first and the second. `*` is any name, and `*caron` any that contains caron. Two full names find a pair even if it isn't kerned |
| Up, Down | Move, as do Page Up, Page Down, Home and End |
| Left, Right | Choose a weight |
| Enter | Finish typing, or open a pair. There, Tab goes to the other pairs that its rule governs |
| Esc | Go back, or clear what you typed |
| `?`, `q` | Help, and quit |

In a list, `@T` is a group, `*` marks a spacing that an exception supplies, and `·` means no rule.

## What's proved
For any groups and rules, once they're loaded:
- A pair's spacing is that of the most specific rule that covers it, even if that's zero, and is 0
  if there's none. The rules that it overrides are all found, in order.
- The pairs found for a rule are exactly those for which it wins.
- An exception is found redundant exactly when removing it leaves every pair in its weight unchanged.
- The check of one pair says that it flips exactly when one weight tightens it and another loosens it.

## What's only tested
- Collecting all of a family's kerned and flipping pairs, and that the redundant exceptions without
  a `!` can be removed together. These are compared with a plain model, on generated fonts.
- Reading UFOs, the filter, spelling a word, the reason given for a redundant exception, and all
  that's on the screen. The test fonts are made up, and none came from a font editor.

The program can't change a file: package.stet lets it only read what you name, which is enforced as
it runs.
