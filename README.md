# Isolate

A drill for engine control testers, in choosing test cases that show each condition changes a
decision by itself (unique-cause MC/DC). It's a web page with no server, written in Stet. Stet's
pages are experimental, and this one has only been tried in Chromium. Its engine rules are made up.

    stet run --watch    # serves the page, and prints its address
    stet test           # needs Node 22.15 or later, and Chromium
    stet prove
    stet release        # writes the site to site/dist

The page needs a plain file host to serve site/dist. It doesn't run from a file on disk.

## Using it

Read the rule, set the switches for two cases, and run them. A logic diagram shows how far the
change got. If another condition masked it, that condition and its gate turn red. In a high-contrast
theme they're filled in instead, and the mask and its switch are ringed.

- **Your misses come back.** The nesting that stopped your change goes on a list, and each new rule
  is built around one from there: one that hasn't come back yet, or else the one that came back
  longest ago. It's cleared once you show a condition through it at the first try, with no hint, in
  two later rules. A condition that's written twice doesn't count for that.
- **Only a masked miss on an open condition counts against a nesting,** and only against that of the
  first mask that's blamed. It adds a miss there, and takes that nesting's passes away. A miss that
  cancels itself out, one that's blamed on no mask, a miss on a shown condition, and a miss's second
  mask list no nesting.
- **A nesting comes back in a new rule.** A rule that's built around a nesting is never the one
  where that nesting last fooled you, one where you've passed it since, or the one just before. Two
  rules are the same if they read the same in letters. If the usual size has no other, the rule gets
  more conditions, up to six. It also avoids such rules of your other uncleared nestings, but won't
  grow to do that. This holds across reloads and jumps. A save from before old rules were kept
  avoids only the rule that it was saved in, and later ones.
- **The course** has five stages of two rules, and then endless practice. You can jump to any stage.
- **A jump asks first if you've begun an unfinished rule:** you've run cases or taken a hint in it,
  have a condition ticked in its review, or have checked that review. Moving switches or choosing a
  condition doesn't count. Cancelling changes nothing.
- **In a handover,** you find the gaps in a colleague's test set and then fill them. Finding them
  isn't scored. You can build on the colleague's rows, or write both cases yourself.
- **You run a pair for each condition that's asked,** even if your rows already hold one. Picking it
  out is the skill.
- **"Shows" marks every valid pair in a test set.** Once a condition is shown, by you or the
  colleague, it's marked on each row that has a valid partner for it in the set. An open condition
  is never marked, and nothing is marked before a review is checked.
- **Later rules repeat a condition,** which can cancel itself out, or leave a condition with no
  pair at all. The page says so, and doesn't ask about that one. A repeated condition needs only one
  of its two paths, so a mask on the other isn't blamed.
- **A row keeps its number.** New rows go at the end, case 1 first, and no number is used twice in a
  rule.

### What a miss is blamed on

A switch *helps* if flipping it in both cases, alone or with others, makes your pair valid, and no
smaller part of those flips would. Verdicts and reviews go by the same rules.

- **Only switches that help are blamed, or turn red.** A mask is blamed on those of them that give it
  its value. The verdict still quotes the whole mask, as in "(C and A) is true in both cases".
- **A mask with no such switch isn't blamed,** and its nesting is left alone.
- **If that leaves no mask,** and the condition didn't cancel itself out, all the switches that help
  are blamed. The verdict says how they stand, and no gate turns red. That miss lists no nesting, and
  takes no passes away. It still costs the first try.
- **Nothing helps a condition that has no pair,** so its masks are blamed on all the switches that
  give them their values.
- **A condition cancels itself out** when one path goes true and the other false where they join, and
  no other input holds that gate. That's then the verdict, even for a condition with no pair, and no
  nesting is listed or loses passes. A mask further out still turns red, and the verdict mentions it.
  A review names only what stopped the change first.

The rule has limits. A red switch may help only along with others, and those needn't be red. So you
can flip it and miss again, at another mask or by cancelling out. Where several are red, one may be
enough, and flipping them all may be too much. Nor is every switch that helps marked. If a mask is
blamed, or the condition cancelled itself out, only those that give a blamed mask its value are red.

### Trimming a finished set

A set is *complete* when it holds a valid pair for every condition that has one, and *lean* when no
complete set is smaller. A colleague's rows always stay, so a handover is compared only with sets
that hold them all. Once a rule is finished, and not before, the page names the fewest cases. While
your set could be smaller, it also says so by "Next rule". Trimming is optional, and never changes
your points, your first tries or your nestings.

- **Running a valid pair adds whichever of its cases the set lacks,** even if you've just run it.
  Any other run gets its usual verdict, and adds nothing.
- **Each row of your own can be dropped,** unless a condition would lose its last pair. The row then
  stays, and the page names each such condition, until your next run or drop. "Shows" follows the
  set as it stands, and every condition stays shown.
- **"Use only this pair for A"** drops the other rows that are marked A, with one press, and likewise
  for every condition. It's offered by the verdict while the switches are as you last ran them, that
  pair is valid for A, both of its cases are in the set, and a press would drop a row. The page names
  the rows that went, until your next run or drop. It isn't help, so it doesn't cost the lean set.
- **That button drops no row that "Drop row" wouldn't.** It tries the marked rows from the top, and
  leaves any that's a colleague's, or that another condition needs by then. The button goes after a
  press, even if some marked rows had to stay.
- **"Show a smallest set"** is offered while the set isn't lean. It picks a lean set that keeps as
  many of your rows as any does, and says what to add and to drop. It changes nothing, and stays in
  view and up to date until your set is lean. If you then add rows, it's offered again.
- **The score counts lean sets.** A rule counts once, as soon as it's finished and its set is lean,
  unless you've asked for a smallest set in it by then. Misses and hints don't matter. Only starting
  over lowers the count. A rule that's dealt again later, under a new number, can count again.
- **A save from before trimming** keeps its progress, and its rows with their numbers. Only its rule
  in hand and later ones can count as lean. If that rule is finished and lean, it counts at once.

### Saving

The ⓘ button lists the keys and lets you start over. Progress is kept in the browser. Tabs share one
drill. If a tab is still showing a rule that another has left, a move there only brings it up to
date. So does "Use only this pair", if the pair that the tab shows is no longer on offer. It's still
the same pair if its cases have changed places. After starting over, rule 1 is a new rule, even if it
reads the same. The truth table closes with its rule, and opens only when you ask for it in the next.

A save that can't be read gives way to a new drill, and the page says so until your first move. The
old text then stays in the browser under "drill.unread", but the page can't bring it back.

Going back to an older build can lose the lean sets. One from before trimming drops them from the save
at your first move, with no warning.

A hand-edited save that can be read is taken on trust, apart from the checks listed below. It can
show a negative score, list a nesting twice, or have a rule number too large to go on from. If its
cases differ in a switch that the rule hasn't got, valid pairs are refused until you pick another
condition or a row. If its rows set such a switch, the fewest that's named may be wrong.

## The rules that it keeps

The tables say what's **proved**, for every rule of up to six conditions, and what's **only tested**
beside it. The *bench* is where you set the two cases. A condition is *open* if it's asked about and
you haven't shown it yet. A *miss* is a pair where just one condition differs, and yet the outcome
stays the same. A *mask* is a part of the rule that stops that change at a gate.

These gaps are shared:

- Each proof is about one step of the logic, such as a run, a drop, a swap or dealing a rule. It's
  only tested that a button takes the right step, that the page shows the result, and that the
  result outlasts a reload.
- No proof says that a step finishes, or how soon. That matters for writing a new rule, which tries
  drafts until one will do, and for finding the smallest set.
- The proofs about the fewest cases and lean sets assume that rows set only the rule's own switches.
  That they do is only tested.

### Pairs and points

| Proved | Only tested | Claims in site/src/logic |
|-|-|-|
| A pair counts just when exactly one condition differs and the outcome changes. Either case can be first. | The rule that you read is the one that's judged. | `judge`, `order_makes_no_difference`, `Rule.outcome` |
| Every condition that you're asked about has a valid pair. The bench only turns to one that's open. | Which open one it turns to. | `Round`, `Exercise`, `focus_has_a_pair` |
| Every condition that has a pair is asked about once, unless the colleague's set shows it. You're told that one can't be shown just when it has no pair. | A colleague's set has gaps. | `Round`, `Round.new`, `Round.standing`, `Exercise` |
| Any valid pair for an open condition shows it and earns one point, whatever misses or hints came before. Nothing else changes a drill's points. | The count of first tries, and progress through the stages. | `Round.submit`, `Drill.run`, `Drill` |
| No move makes the two cases differ in a condition that the rule hasn't got. | Each switch moves its own case. | `Exercise` |
| For a condition that's written once, any pair that follows the hint counts. | A hint can be followed. Hints for a repeated condition work. | `needs` |
| A row of the truth table lists just the conditions that it can show. | The table has every row. | `Round.could_show` |

### Masks and nestings

| Proved | Only tested | Claims in site/src/logic |
|-|-|-|
| A pair that counts has no mask. A miss on a condition that's written once always has one. A mask settles its gate in both cases, and never contains the tested condition. | All masks are found, at the right gates, and the innermost first. Which of a repeated condition's masks are in its way. | `masks` |
| The conditions that are found to give a mask its value are in it, and you can't lift it without flipping one. | No others in it are found. Those that help are the ones that are blamed for it. | `causes` |
| When a condition has a pair, every switch that's blamed for a miss on it helps. At least one is named, unless the miss is put down to cancelling out. | The verdict's words, the review and the red switches follow that. What's blamed when the condition has no pair. | `blame`, `helping_switches` |
| When switches are blamed with no mask, no valid pair leaves them all as they are. | When that happens, and that they're all the switches that help. | `blame` |
| A condition that's written once, and has a pair, never cancels itself out. All of its masks are blamed, and the first is named. | When a repeated condition cancels itself out, and which of its masks are left out. In a rule with no repeat, every switch that gives a mask its value is blamed. | `blame`, `cancels_out` |
| A miss on an open condition that's put down to a mask lists the first blamed mask's nesting, with no passes, unless you've just run those cases. Nothing else lists a nesting, adds a miss or takes passes away. No nesting leaves the list. | Working out a mask's nesting, and whether you've just run the cases. | `Drill.run`, `Drill`, `blame`, `WatchList.record_miss` |
| Two passes clear a nesting. It gains one just when you show a condition through it at the first try, and it has had no miss or pass in this rule. A repeated condition doesn't count. A hint or a miss costs a condition's first try. | Which nestings a condition goes through. A run with no difference, or several, costs the first try too, and nothing else does. | `Drill.run`, `Drill`, `WatchList.record_pass`, `Exercise`, `Exercise.run`, `Exercise.take_hint` |
| While any nesting is uncleared, one of those is chosen for the next rule, in turn. | The rule really has that nesting, and asks about a condition in it. All 144 nestings are tried at each size. | `Drill.start_round`, `WatchList.deal` |
| A new rule is never the one just before, or one that's remembered for its nesting. As you leave a rule, each nesting that had a miss or a pass there remembers it. A miss makes it forget the earlier ones. | Other moves forget no rule. Rules that read the same count as the same. Other nestings' rules are avoided. A rule grows only after 200 drafts in a row that you know. | `Drill.start_round`, `WatchList.leave_rule`, `write_new_rule`, `Drill.run` |

### Test sets and trimming

| Proved | Only tested | Claims in site/src/logic |
|-|-|-|
| A row is marked with a condition just when that isn't open, and the set has the row's valid partner for it. | Nothing is marked before a review is checked. | `Round.shown_by` |
| A pair that earns a point joins the set. Once the rule is finished, any valid pair does. No other case is added. | Case 1 goes first, and rows are listed in order. | `Round.submit`, `Round.add`, `Exercise.run` |
| No two rows share a number. | A row keeps its number, and no number is used again. That's proved of adding or removing one row, but not of a whole move. | `Rows` |
| A finished set stays complete, and keeps the colleague's rows. A case can be dropped just when the rule is finished and that would still be so. A case is "needed for" just the conditions that would lose their last pair. | "Drop row" picks that row's case. | `Round`, `finished_set_is_complete`, `Round.drop`, `Round.needing` |
| "Use only this pair" is offered just when the rule is finished, the bench holds your last run, that's a valid pair in the set, and another row that's marked with its condition could be dropped. A press then drops at least one row, and a press for any other pair changes nothing. | Your last run is remembered. | `Exercise.swap_on_offer`, `Round.rivals_of`, `Exercise.use_only` |
| That swap adds no case, and keeps your pair and every row that isn't marked with its condition. A marked row stays only if it's a colleague's, or the set would be incomplete without it. Just the rows that went are named. | Which of two rows goes, if only one can. The message's order, and how long it stays. | `Round.use_only`, `Exercise.use_only` |
| The fewest cases that's named is the true fewest, counting the colleague's rows. A set is called the fewest possible just when it's lean. | | `Round.fewer_cases`, `Round.smallest_set` |
| The smallest set is lean, and no lean set keeps more of your rows. Each case that you'd have to add is in a valid pair. Asking for it leaves your set alone. | Following the steps gets you there. When they're in view. | `Round.smallest_set`, `Round.ask_for_smallest` |
| A rule begins to count as lean just when your last answer, a drop or a swap leaves a lean set, and the rule isn't noted as helped. No move takes that back, and a new rule leaves the count as it was. | Asking for a smallest set notes the rule as helped, and nothing else does. Each rule that counts adds one to the score's lean sets. An older save's rule in hand can count. | `Round`, `Round.submit`, `Round.drop`, `Round.use_only`, `Exercise`, `Drill.run`, `Drill.start_round` |
| Trimming changes no points, first tries, stage progress or nestings. A run in a finished rule leaves them alone, and the other steps can't reach them. | | `Drill.run` |

### Other checks

These are **checked at run time**.

- As a save is read, its answers are played again. It's refused if its count of conditions doesn't
  fit its rule, or its bench is turned to a condition that isn't asked about. It's also refused if
  its set lacks a colleague's row or a pair for a shown condition, or could use a row number twice. A
  saved verdict is shown only if the rule still gives it. The rest is taken on trust, such as the
  score, the lean sets, the list and the switches.
- A new exercise has at least one question.

The page itself is **only tested**. Page tests read back the verdicts, what turns red, the diagram,
the tables and the score. They play the whole course, and try reloads, two tabs, a tab that's out of
date, full, edited or older storage, a phone's width and a laptop's height. They also check when a
jump asks first, the message about a lost save, and each step of trimming. Below the page, generated
sittings are compared with a plain model of the score, the list and the remembered rules, and masks
with a plain search of the rule and with its truth table. Every miss in a drawn rule is compared
with a plain model of what's blamed. Trimming is compared with a plain model too, and the smallest
set with a search of every set, for up to four conditions.

test/forced_colors.mjs opens the built page with forced colors, light and dark, and checks by its
pixels that the marks, the nestings' dots and the diagram's words stand out. Run it with
`stet test --scripts`. It uses Chromium's stand-ins for those themes, and not Windows' own.

## The code

site/src/logic has the rules, with no vars or views. site/src/session.stet holds the one saved
value, and site/src/views draws it.

The page uses Stet's look, icons, dialogs, shortcuts and extra/data_table. It leaves out tabs for the
stages, since their arrow keys select as they move, and selecting a stage deals a new rule. It
leaves out toasts for the verdicts, since a verdict has to stay beside the diagram that it explains,
and for the message about a lost save, since a move can't take a toast away. The same goes for a
refused drop and for the list of dropped rows, which stay under the set until her next run or drop.
