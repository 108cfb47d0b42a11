# Isolate

A drill for engine control testers, in choosing test cases that show each condition changes a
decision by itself (unique-cause MC/DC). It's a web page with no server, written in Stet. Stet's
pages are experimental, and this one has only been tried in Chromium. Its engine rules are made up.

    stet run --watch    # serves the page, and prints its address
    stet test           # needs Node 22.15 or later, and Chromium
    stet prove
    stet release        # writes the site to site/dist

## Using it

Read the rule, set the switches for two cases, and run them. A logic diagram shows how far the
change got. If another condition masked it, that condition and its gate turn red.

- **Your misses come back.** The nesting that stopped your change goes on a list, and each new rule
  is built around the one there that has waited longest. It's cleared once you get through it at
  the first try, with no hint, in two later rules.
- **The course** has five stages of two rules, and then endless practice. You can jump to any stage.
- **In a handover,** you find the gaps in a colleague's test set and then fill them. Finding them
  isn't scored. You can build on the colleague's rows, or write both cases yourself.
- **Later rules repeat a condition,** which can cancel itself out, or leave a condition with no
  pair at all. The page says so, and doesn't ask about that one.

The ⓘ button lists the keys and lets you start over. Progress is kept in the browser.

## The rules that it keeps

These are **proved**, for every rule of up to six conditions.

| Rule | Claims in site/src/logic |
|-|-|
| A pair counts when exactly one condition differs and the outcome changes, and only then. It doesn't matter which case is first. | `judge`, `order_makes_no_difference`, `Rule.outcome` |
| Every condition that's asked about has such a pair in the truth table. Every condition that has one is asked about, unless the colleague's set already shows it. | `Round`, `Round.new` |
| Any valid pair for a condition that's still open earns one point, whatever misses or hints came before. No other run earns any, and pressing Run again on the cases that were just run earns nothing. | `Round.submit`, `Drill.run` |
| No mask is ever found in a pair that counts. | `masks` |
| A miss that's recorded puts its nesting on the list, and takes no other off. While any there is uncleared, the list offers an uncleared one for the next rule. | `WatchList.record_miss`, `WatchList.deal` |

These are **only tested**.

- A pair that fails is blamed on the right conditions, and the right nesting is recorded. That a mask
  is found at all is tried on the whole truth tables of generated rules.
- A new rule really has the nesting that it's built around, and asks about a condition in it. All 144
  nestings are tried at each size. The writer drafts rules until one will do, and it isn't proved
  to stop.
- Nestings take turns and get cleared, a colleague's set has gaps, and following a hint works.
- The switches feed the rules above, and the page shows what those work out: the verdicts, the
  diagram, the tables and the score. Page tests read these back, play the whole course, and try
  reloads, two tabs, full or damaged storage, and a phone's width.

## The code

site/src/logic has the rules, with no vars or views. site/src/session.stet holds the one saved
value, and site/src/views draws it.

The page uses Stet's look, icons, dialogs, shortcuts and extra/data_table. It leaves out tabs for the
stages, since their arrow keys select as they move, and selecting a stage deals a new rule. It
leaves out toasts for the verdicts, since a verdict has to stay beside the diagram that it explains.
