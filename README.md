# Isolate

Isolate is a drill for people who test aircraft engine controls. They have to show that each
condition in a decision matters by itself, which the trade calls unique-cause MC/DC. The page writes
a small made-up *rule*, such as `A and (B or C)`, and you choose the test cases that show it.

A *case* sets each condition to true or false. It's written here as FTT, which gives A, B and C in
order. Two cases are a *valid pair* for a condition when that condition is the only one that
differs, and the rule's outcome changes. Running such a pair *shows* the condition.

## Starting it

It's a web page with no server, written in Stet. You need Node 22.15 or later, and the tests also
need Chromium.

    stet run --watch    # serves the page, and prints the address to visit
    stet test
    stet prove
    stet release        # writes the site to site/dist

To publish it, put site/dist on a plain file host. It doesn't run from a file on disk.

## Playing a rule

You'll need five words.

- The **bench** is the dark panel where you set the switches for two cases, and run them.
- A condition is **open** if the page asks about it, and you haven't shown it yet.
- A **miss** is a pair in which just one condition differs, and yet the outcome stays the same.
- A **mask** is another part of the rule that stops the change at a *gate*, which is an "and" or an
  "or". One false input settles an "and", and one true input settles an "or".
- A **nesting** is the shape of the place where a mask stopped you, without its letters. One example
  is "Inside an “and”, an “or” masks a condition."

A new drill starts on one of four rules, and asks you to show A. Find your rule in this table. Each
pair gives case 1 first.

| If your rule is | Run this miss | The page says | Then run this valid pair |
|-|-|-|-|
| `A and (B or C)` | FFF with TFF | B and C masked A | FTF with TTF |
| `(A or B) and C` | FFF with TFF | C masked A | FFT with TFT |
| `A or (B and C)` | FTT with TTT | B and C masked A | FFT with TFT |
| `(A and B) or C` | FFF with TFF | B masked A | FTF with TTF |

1. Set the switches under "Case 1" and "Case 2" for the miss. They all start false, and the button
   under "Both" flips a condition in both cases.
2. Press "Run both cases". A logic diagram shows how far the change in A got, and the mask's
   switches and its gate turn red. Its nesting is added to "Nestings that fooled you".
3. Set the valid pair, and run it. The page says "A matters by itself". You earn a point, and the
   two cases become the first rows of your *test set*.
4. Press "Next condition", and find a pair for B, and then for C. "Hint" says what to hold the other
   conditions at. The rule is then *finished*, and "Next rule" deals one that's built around your
   miss.

The ⓘ button lists the keys, and lets you start over.

## How the drill works

### Points and the course

- **Any valid pair for an open condition earns one point.** It's also a *first try*, unless you've
  taken a hint for that condition or missed it. A run with no difference, or with several, costs the
  first try of the condition that the bench is asking for.
- **You run a pair for each condition that's asked,** even if your rows already hold one. Picking it
  out is the skill.
- **The course has five stages of two rules,** and then endless practice. You can jump to any stage.
- **A jump asks first if you've begun an unfinished rule.** You've begun it if you've run cases or
  taken a hint in it, have a condition ticked in its review, or have checked that review. Moving
  switches or choosing a condition doesn't count. Cancelling changes nothing.
- **In a handover, you review a colleague's test set for gaps,** and then fill them. Finding them
  isn't scored. You can build on the colleague's rows, or write both cases yourself.
- **Later rules repeat a condition,** which can leave a condition with no valid pair at all. The
  page says so, and doesn't ask about that one.
- **A row keeps its number.** New rows go at the end, case 1 first, and no number is used twice in a
  rule.
- **"Shows" marks every valid pair in a test set.** Once a condition is shown, by you or the
  colleague, it's marked on each row that has a valid partner for it in the set. An open condition
  is never marked, and nothing is marked before a review is checked.
- **The truth table closes with its rule,** and appears only when you ask for it in the next.

### What a miss is blamed on

A switch *helps* if flipping it in both cases, alone or with others, makes your pair valid, and no
smaller part of those flips would. The verdict on a run and the review of a handover go by the same
rules. What's blamed turns red. In a high-contrast theme it's filled in instead, and the mask and
its switch are ringed.

- **Only switches that help are blamed.** A mask is blamed on those of them that give it its value,
  and a mask with no such switch isn't blamed. The verdict still quotes the whole mask, as in "(C
  and A) is true in both cases".
- **Nothing helps a condition that has no pair,** so its masks are blamed on all the switches that
  give them their values.
- **A repeated condition needs only one of its two paths** to the outcome, so a mask on the other
  isn't blamed.
- **A repeated condition cancels itself out** when one path goes true and the other false where they
  join, and no other input holds that gate. That's then the verdict, even for a condition with no
  pair. A mask further out still turns red, and the verdict mentions it. A review names only what
  stopped the change first.
- **If no mask is blamed, and the condition didn't cancel itself out,** all the switches that help
  are blamed. The verdict says how they stand, and no gate turns red.

This has limits. A red switch may help only along with others, and those needn't be red. So you can
flip it and miss again, at another mask or by cancelling out. Where several are red, one may be
enough, and flipping them all may be too much. Nor is every switch that helps marked. If a mask is
blamed, or the condition cancelled itself out, only those that give a blamed mask its value are red.

### Nestings that fooled you

- **A miss on an open condition lists the nesting of its first blamed mask,** and adds to its count
  of misses. Nothing else counts against a nesting. So a later mask doesn't count, and nor does a
  miss that cancels itself out, is blamed on no mask, is on a shown condition, or repeats the run
  that you've just made.
- **Two clean passes clear a nesting.** You earn a *clean pass* when you show a condition through it
  at the first try, in a rule that hasn't yet given it a miss or a pass. A condition that's written
  twice doesn't earn one. A miss that counts against a nesting takes its passes away.
- **Each new rule is built around an uncleared nesting,** if there is one. It's one that hasn't come
  back yet, or else the one that came back longest ago.
- **A nesting comes back in a rule that you don't know it from.** That's never the rule where it
  last fooled you, one where you've passed it since, or the one just before. Two rules are the same
  if they read the same in letters. If the usual size has no other, the rule gets more conditions,
  up to six. It also avoids such rules of your other uncleared nestings, but won't grow to do that.
  This holds across reloads and jumps.

### Trimming a finished set

A set is *complete* when it holds a valid pair for every condition that has one, and *lean* when no
complete set is smaller. A colleague's rows always stay, so a handover is compared only with sets
that hold them all. Once a rule is finished, and not before, the page names the fewest cases. While
your set could be smaller, it also says so by "Next rule". Trimming is optional, and never changes
your points, your first tries or your nestings.

- **Running a valid pair adds whichever of its cases the set lacks,** even if you've just run it.
  Any other run gets its usual verdict, and adds nothing.
- **Each row of your own can be dropped,** unless a condition would lose its last pair. The row then
  stays, and the page names each such condition, until your next run or drop. "Shows" follows the
  set as it stands, and every condition stays shown.
- **"Use only this pair for A"** drops the other rows that are marked A, with one press, and
  likewise for every condition. That's called a *swap*. It's offered by the verdict while the
  switches are as you last ran them, that pair is valid for A, both of its cases are in the set, and
  a press would drop a row. The page names the rows that went, until your next run or drop. It isn't
  help, so it doesn't cost the lean set.
- **That button drops no row that "Drop row" wouldn't.** It tries the marked rows from the top, and
  leaves any that's a colleague's, or that another condition needs by then. The button goes after a
  press, even if some marked rows had to stay.
- **"Show a smallest set"** is offered while the set isn't lean. It picks a lean set that keeps as
  many of your rows as any does, and says what to add and to drop. It changes nothing, and stays in
  view and up to date until your set is lean. If you then add rows, it's offered again.
- **The score counts lean sets.** A rule counts once, as soon as it's finished and its set is lean,
  unless you've asked for a smallest set in it by then. Misses and hints don't matter. Only starting
  over lowers the count. A rule that's dealt again later, under a new number, can count again.

### Saving

Your progress is kept in the browser, and tabs share one drill. If a tab is still showing a rule
that another has left, a move there only brings it up to date. So does "Use only this pair", if the
pair that the tab shows is no longer on offer. It's still the same pair if its cases have changed
places. After starting over, rule 1 is a new rule, even if it reads the same.

A save that can't be read gives way to a new drill, and the page says so until your first move. The
old text then stays in the browser under "drill.unread", but the page can't bring it back.

As a save is read, its answers are played again. It's refused if its count of conditions doesn't fit
its rule, or its bench is turned to a condition that isn't asked about. It's also refused if its set
lacks a colleague's row or a pair for a shown condition, or could use a row number twice. A saved
verdict is shown only if the rule still gives it.

The rest is taken on trust, such as the score, the lean sets, the list and the switches. So a save
that's edited by hand can show a negative score, list a nesting twice, or have a rule number too
large to go on from. If its cases differ in a switch that the rule hasn't got, valid pairs are
refused until you pick another condition or a row. If its rows set such a switch, the fewest that's
named may be wrong. If it holds both a refused drop and a swap's dropped rows, only those rows are
named.

### Older saves and older builds

- **A save from before nestings remembered their rules** avoids only the rule that it was saved in,
  and later ones, when a nesting comes back.
- **A save from before trimming** keeps its progress, and its rows with their numbers. Only its rule
  in hand and later ones can count as lean. If that rule is finished and lean, it counts at once.
- **A save whose last swap dropped no rows** loads with no message under the set.
- **Going back to an older build can lose the lean sets.** One from before trimming drops them from
  the save at your first move, with no warning.

### Known limits

- Stet's pages are experimental, and this one has only been tried in Chromium.
- With large text, such as 24 px, the switches cover the numbers in "Case 1" and "Case 2".
- The letter keys do nothing on a Russian keyboard layout.

## What's proved, and what's only tested

In these tables, the first column says what's **proved**, for every rule of up to six conditions.
The second says what's **only tested** beside it, and the third names the claims. These gaps are
shared:

- Each proof is about one step of the logic, such as a run, a drop, a swap or dealing a rule. It's
  only tested that a button takes the right step, that the page shows the result, and that the
  result outlasts a reload.
- No proof says that a step finishes, or how soon. That matters for writing a new rule, which tries
  drafts until one will do, and for finding the smallest set.
- The proofs about the fewest cases and lean sets assume that rows set only the rule's own switches.
  That they do is only tested.
- It's only tested that older saves load as they should.

### Pairs and points

| Proved | Only tested | Claims in site/src/logic |
|-|-|-|
| A pair is called valid just when exactly one condition differs and the outcome changes. Either case can be first. | The rule that you read is the one that's judged. | `judge`, `order_makes_no_difference`, `Rule.outcome` |
| Every condition that you're asked about has a valid pair. The bench only turns to one that's open. | It turns to the right one. | `Round`, `Exercise`, `focus_has_a_pair` |
| Every condition that has a pair is asked about once, unless the colleague's set shows it. You're told that one can't be shown just when it has no pair. | A colleague's set has gaps. | `Round`, `Round.new`, `Round.standing`, `Exercise` |
| Any valid pair for an open condition shows it and earns one point, whatever misses or hints came before. Nothing else changes a drill's points. | First tries and progress through the stages are counted correctly. | `Round.submit`, `Drill.run`, `Drill` |
| No move makes the two cases differ in a condition that the rule hasn't got. | Each switch moves its own case. | `Exercise` |
| For a condition that's written once, any pair that follows the hint is valid. | A hint can be followed. Hints for a repeated condition work. | `needs` |
| A row of the truth table lists just the conditions that it can show. | The table has every row. | `Round.could_show` |

### Masks and nestings

| Proved | Only tested | Claims in site/src/logic |
|-|-|-|
| A valid pair has no mask. A miss on a condition that's written once always has one. A mask settles its gate in both cases, and never contains the tested condition. | All masks are found, at the right gates, and the innermost first. | `masks` |
| The conditions that are found to give a mask its value are in it, and you can't lift it without flipping one. | No others in it are found. Those that help are the ones that are blamed for it. | `causes` |
| When a condition has a pair, every switch that's blamed for a miss on it helps. At least one is named, unless the condition cancelled itself out. | The verdict's words, the review and the red switches follow that. The right switches are blamed when the condition has no pair. | `blame`, `helping_switches` |
| When switches are blamed with no mask, no valid pair leaves them all as they are. | That happens only when it should, and they're all the switches that help. | `blame` |
| A condition that's written once, and has a pair, never cancels itself out. All of its masks are blamed, and the first is named. | A repeated condition is found to cancel itself out just when it does, and the right ones of its masks are left out. In a rule with no repeat, every switch that gives a mask its value is blamed. | `blame`, `masks_in_the_way`, `cancels_out` |
| Each miss that should list a nesting does, and leaves it with no passes. Nothing else lists a nesting, adds a miss or takes passes away. No nesting leaves the list. | A mask's nesting is worked out correctly, and so is whether you've just run the cases. | `Drill.run`, `Drill`, `blame`, `WatchList.record_miss` |
| An uncleared nesting gains a pass just when you've earned one, and two of them clear it. A hint or a miss costs a condition's first try. | The nestings that a condition goes through are all found. A run with no difference, or several, costs the first try too, and nothing else does. | `Drill.run`, `Drill`, `WatchList.record_pass`, `Exercise`, `Exercise.run`, `Exercise.take_hint` |
| While any nesting is uncleared, one of those is chosen for the next rule, in turn. | The rule really has that nesting, and asks about a condition in it. All 144 nestings are tried at each size. | `Drill.start_round`, `WatchList.deal` |
| A new rule is never the one just before, or one that's remembered for its nesting. As you leave a rule, each nesting that had a miss or a pass there remembers it. A miss makes it forget the earlier ones. | Other moves forget no rule. Rules that read the same count as the same. Other nestings' rules are avoided. A rule grows only after 200 drafts in a row that you know. | `Drill.start_round`, `WatchList.leave_rule`, `write_new_rule`, `Drill.run` |

### Test sets and trimming

| Proved | Only tested | Claims in site/src/logic |
|-|-|-|
| A row is marked with a condition just when that isn't open, and the set has the row's valid partner for it. | Nothing is marked before a review is checked. | `Round.shown_by` |
| A pair that earns a point joins the set. Once the rule is finished, any valid pair does. No other case is added. | Case 1 goes first, and rows are listed in order. | `Round.submit`, `Round.add`, `Exercise.run` |
| No two rows share a number. | A row keeps its number, and no number is used again. That's proved of adding or removing one row, but not of a whole move. | `Rows` |
| A finished set stays complete, and keeps the colleague's rows. A case can be dropped just when the rule is finished and that would still be so. A case is "needed for" just the conditions that would lose their last pair. | "Drop row" picks that row's case. | `Round`, `finished_set_is_complete`, `Round.drop`, `Round.needing` |
| "Use only this pair" is offered just when the rule is finished, the bench holds your last run, that's a valid pair in the set, and another row that's marked with its condition could be dropped. A press then drops at least one row, and a press for any other pair changes nothing. | Your last run is remembered. | `Exercise.swap_on_offer`, `Round.rivals_of`, `Exercise.use_only` |
| That swap adds no case, and keeps your pair and every row that isn't marked with its condition. A marked row stays only if it's a colleague's, or the set would be incomplete without it. Just the rows that went are named. | The upper of two rows goes, if only one can. The message names the rows in order, and stays as long as it should. | `Round.use_only`, `Exercise.use_only` |
| The fewest cases that's named is the true fewest, counting the colleague's rows. A set is called the fewest possible just when it's lean. | | `Round.fewer_cases`, `Round.smallest_set` |
| The smallest set is lean, and no lean set keeps more of your rows. Each case that you'd have to add is in a valid pair. Asking for it leaves your set alone. | Following the steps gets you there. They're in view just when they should be. | `Round.smallest_set`, `Round.ask_for_smallest` |
| A rule begins to count as lean just when your last answer, a drop or a swap leaves a lean set, and the rule isn't noted as helped. No move takes that back, and a new rule leaves the count as it was. | Asking for a smallest set notes the rule as helped, and nothing else does. Each rule that counts adds one to the score's lean sets. | `Round`, `Round.submit`, `Round.drop`, `Round.use_only`, `Exercise`, `Drill.run`, `Drill.start_round` |
| Trimming changes no points, first tries, stage progress or nestings. A run in a finished rule leaves them alone, and the other steps can't reach them. | | `Drill.run` |

### Other checks

Two things are **checked at run time**. A save is checked as it's read, as "Saving" describes, and a
new exercise is checked to have at least one question.

The page itself is **only tested**. Page tests read back the verdicts, what turns red, the diagram,
the tables and the score. They play the whole course, and try reloads, two tabs, a tab that's out of
date, full, edited or older storage, a phone's width and a laptop's height. They also check when a
jump asks first, the message about a lost save, each step of trimming, and the example under
"Playing a rule". Below the page, generated sittings are compared with a plain model of the score,
the list and the remembered rules, and masks with a plain search of the rule and with its truth
table. Every miss in a drawn rule is compared with a plain model of what's blamed. Trimming is
compared with a plain model too, and the smallest set with a search of every set, for up to four
conditions.

test/forced_colors.mjs opens the built page with forced colors, light and dark, and checks by its
pixels that the marks, the nestings' dots and the diagram's words stand out. Run it with
`stet test --scripts`. It uses Chromium's stand-ins for those themes, and not Windows' own.

## The code

site/src/logic has the rules, with no vars or views. site/src/session.stet holds the one saved
value, and site/src/views draws it. A file's tests are beside it. The page tests of trimming are in
site/src/views/trimming, and those of older saves are in site/src/older_saves.tests.

The code has its own names for some things on the page.

| The page says | The code says | In site/src/logic |
|-|-|-|
| the formula, such as `A and (B or C)` | `Rule` | rule.stet |
| a rule, with its questions, points and test set | `Round` | round.stet, and its parts in round/ |
| the bench, and the rule that's on it | `Exercise` | exercise.stet |
| "Rule 2" | a `round_number` of 2 | drill.stet |
| "Nestings that fooled you" | `WatchList` | watch_list.stet |
| one nesting on that list | `Trap` | watch_list.stet |
| a mask | a `Meeting` that blocks the pair | masking.stet finds them, and blame.stet blames them |
| a red switch | a culprit | blame.stet |
| a colleague's rows | `inherited` | round.stet |
| a row that "Use only this pair" may drop | a rival | round/swap.stet |

The page uses Stet's look, icons, dialogs, shortcuts and extra/data_table. It leaves out tabs for
the stages, since their arrow keys select as they move, and selecting a stage deals a new rule. It
leaves out toasts for the verdicts, since a verdict has to stay beside the diagram that it explains,
and for the message about a lost save, since a move can't take a toast away. The same goes for a
refused drop and for the list of dropped rows, which stay under the set until your next run or drop.
