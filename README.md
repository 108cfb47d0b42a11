# Isolate

A drill for engine control testers, in choosing test cases that show each condition changes a
decision by itself (unique-cause MC/DC). It's a web page with no server, written in Stet. Stet's
pages are experimental, and this one has only been tried in Chromium. Its engine rules are made up.

    stet run --watch    # serves the page, and prints its address
    stet test           # needs Node 22.15 or later, and Chromium
    stet prove
    stet release        # writes the site to site/dist

## Using it

Read the rule, set the switches for two cases, and run them. A logic diagram shows how far the
change got. If another condition masked it, that condition and its gate turn red.

- **Your misses come back.** The nesting that stopped your change goes on a list, and each new rule
  is built around one from there: one that hasn't come back yet, or else the one that came back
  longest ago. It's cleared once you show a condition through it at the first try, with no hint, in
  two later rules. A condition that's written twice doesn't count for that.
- **Only a masked miss on an open condition counts against a nesting,** and only against its first
  mask's. It adds a miss there, and takes that nesting's passes away. A miss that cancels itself
  out, a miss on a shown condition, and a miss's second mask list no nesting.
- **A nesting comes back in a new rule.** A rule that's built around a nesting is never the one
  where that nesting last fooled you, one where you've passed it since, or the one just before. Two
  rules are the same if they read the same in letters. If the usual size has no other, the rule gets
  more conditions, up to six. It also avoids such rules of your other uncleared nestings, but won't
  grow to do that. This holds across reloads and jumps. A save from before old rules were kept
  avoids only the rule that it was saved in, and later ones.
- **The course** has five stages of two rules, and then endless practice. You can jump to any stage.
- **A jump asks first if you've begun an unfinished rule:** you've run cases or taken a hint in it,
  have a condition ticked in its review, or have checked that review. Moving switches or choosing a
  condition doesn't count. Cancelling changes nothing.
- **In a handover,** you find the gaps in a colleague's test set and then fill them. Finding them
  isn't scored. You can build on the colleague's rows, or write both cases yourself.
- **You run a pair for each condition that's asked,** even if your rows already hold one. Picking it
  out is the skill.
- **"Shows" marks every valid pair in a test set.** Once a condition is shown, by you or the
  colleague, it's marked on each row that has a valid partner for it in the set. An open condition
  is never marked, and nothing is marked before a review is checked.
- **Later rules repeat a condition,** which can cancel itself out, or leave a condition with no
  pair at all. The page says so, and doesn't ask about that one. A repeated condition needs only one
  of its two paths, so a mask on the other isn't blamed.
- **A row keeps its number.** New rows go at the end, case 1 first, and no number is used twice in a
  rule.

### Trimming a finished set

A set is *complete* when it holds a valid pair for every condition that has one, and *lean* when no
complete set is smaller. A colleague's rows always stay, so a handover is compared only with sets
that hold them all. Once a rule is finished, and not before, the page names the fewest cases. While
your set could be smaller, it also says so by "Next rule". Trimming is optional, and never changes
your points, your first tries or your nestings.

- **Running a valid pair adds whichever of its cases the set lacks,** even if you've just run it.
  Any other run gets its usual verdict, and adds nothing.
- **Each row of your own can be dropped,** unless a condition would lose its last pair. The row then
  stays, and the page names each such condition, until your next run or drop. "Shows" follows the
  set as it stands, and every condition stays shown.
- **"Use only this pair for A"** drops the other rows that are marked A, with one press, and likewise
  for every condition. It's offered by the verdict while the switches are as you last ran them, that
  pair is valid for A, both of its cases are in the set, and another row is marked A. The page names
  the rows that went, until your next run or drop. It isn't help, so it doesn't cost the lean set.
- **That button drops no row that "Drop row" wouldn't.** It tries the marked rows from the top, and
  leaves any that's a colleague's, or that another condition needs by then. If none can go, the
  button is still offered, and a press says that none went.
- **"Show a smallest set"** is offered while the set isn't lean. It picks a lean set that keeps as
  many of your rows as any does, and says what to add and to drop. It changes nothing, and stays in
  view and up to date until your set is lean. If you then add rows, it's offered again.
- **The score counts lean sets.** A rule counts once, as soon as it's finished and its set is lean,
  unless you've asked for a smallest set in it by then. Misses and hints don't matter. Only starting
  over lowers the count. A rule that's dealt again later, under a new number, can count again.
- **A save from before trimming** keeps its progress, and its rows with their numbers. Only its rule
  in hand and later ones can count as lean. If that rule is finished and lean, it counts at once.

### Saving

The ⓘ button lists the keys and lets you start over. Progress is kept in the browser. Tabs share one
drill. If a tab is still showing a rule that another has left, a move there only brings it up to
date. So does "Use only this pair", if the pair that the tab shows is no longer on offer. It's still
the same pair if its cases have changed places.

A save that can't be read gives way to a new drill, and the page says so until your first move. The
old text then stays in the browser under "drill.unread", but the page can't bring it back.

A hand-edited save that can be read is taken on trust, apart from the checks listed below. It can
show a negative score, list a nesting twice, or have a rule number too large to go on from. If its
cases differ in a switch that the rule hasn't got, valid pairs are refused until you pick another
condition or a row. If its rows set such a switch, the fewest that's named may be wrong.

## The rules that it keeps

These are **proved**, for every rule of up to six conditions. A proof covers the calls that return,
and none says what the page draws. What's in the last column is only tested.

| Proved | Claims in site/src/logic | Where it stops |
|-|-|-|
| A pair counts when exactly one condition differs and the outcome changes, and only then. It doesn't matter which case is first. | `judge`, `order_makes_no_difference`, `Rule.outcome` | That the rule is written out, and read back, as it's judged. |
| Every condition that's asked about has such a pair in the truth table, including the one that the bench is turned to. The bench only turns to one that's still open. | `Round`, `Exercise`, `focus_has_a_pair` | Which open one it turns to. |
| Every condition in the rule that has a pair is asked about once, unless the colleague's set already shows it. One is called impossible just when it has no pair. | `Round`, `Round.new`, `Round.standing`, `Exercise` | That a colleague's set has gaps. |
| Any valid pair for a condition that's still open earns one point, whatever misses or hints came before, and closes that condition. Nothing else changes a drill's points. | `Round.submit`, `Drill.run`, `Drill` | The count of first tries, and progress through the stages. |
| No move makes the two cases differ in a condition that the rule hasn't got. | `Exercise` | That each switch moves its own case. |
| A pair that counts has no mask. If only one condition differs, it's written once, and the outcome stays the same, there's a mask. A mask never has that condition in it, and has the value that settles its gate in both cases. | `masks` | That all masks are found, the innermost first, and at the right gates. Which of a repeated condition's masks are to blame. |
| The conditions blamed for a mask are in it, and it can't be lifted without flipping one. | `causes` | That no more of its conditions are blamed than give it its value. |
| A masked miss on an open condition puts its first mask's nesting on the list with no passes, unless those cases were just run. No nesting leaves the list. | `Drill.run`, `WatchList.record_miss`, `Drill` | Working out a mask's nesting, and whether the cases were just run. |
| Nothing else lists a nesting, adds a miss to one or takes its passes away. | `Drill.run`, `Drill` | The same. |
| A nesting needs two passes. It gains one just when a condition that's written once is shown through it, with no hint or masked miss on that condition, and it has had no miss or pass in this rule. | `Drill.run`, `Drill`, `WatchList.record_pass`, `Exercise`, `Exercise.run`, `Exercise.take_hint` | Which nestings a condition goes through. That a run with no difference, or several, costs the first try too, and that nothing else does. |
| While any nesting is uncleared, an uncleared one is chosen for the next rule, in turn. | `Drill.start_round`, `WatchList.deal` | That the rule really has it, and asks about a condition in it. All 144 nestings are tried at each size. The writer drafts rules until one will do, and isn't proved to stop. |
| A new rule is never the one just before, or one that's noted for its nesting. Leaving a rule notes it for each nesting that had a miss or a pass there. A miss's rule replaces the earlier ones, and a pass's is added. | `Drill.start_round`, `WatchList.leave_rule`, `write_new_rule`, `Drill.run` | That a rule grows only when its size is used up, which the writer takes to be so after 200 drafts that she knows. That rules which read the same are equal, that the notes outlast reloads and other moves, and that other nestings' rules are avoided. |
| For a condition that's written once, any pair that follows the hint counts. | `needs` | That a hint can be followed, its wording, and hints for a repeated condition. |
| A row of the truth table lists just the conditions that it can show. | `Round.could_show` | That the table has every row. |
| A row of a test set is marked with a condition just when that isn't open, and the set holds the row's valid partner for it. | `Round.shown_by` | That nothing is marked before a review is checked. |
| The pair that earns a point joins the set. After that pair has finished the rule, any valid pair does. No other case is added. A row keeps its number, and a new row gets a higher one than any before. | `Round.submit`, `Round.add`, `Exercise.run`, `Rows` | That case 1 goes first, and that rows are listed in order and outlast a reload. An older save's numbers. |
| A finished set is complete, and has the colleague's rows, whatever she adds or drops. A case is dropped just when the rule is finished and the rest would do. The conditions that need a case are just those that would lose their last pair. | `Round`, `finished_set_is_complete`, `Round.drop`, `Round.needing` | Finding a row's case from its number, and wording the refusal. |
| "Use only this pair" is on offer just when the rule is finished, the bench holds her last run, that's a valid pair in the set, and another row is marked with its condition. A press for any other pair changes nothing. | `Exercise.swap_on_offer`, `Round.rivals_of`, `Exercise.use_only` | That a run is remembered until she runs again, and that the page sends the pair that it shows. |
| That button adds no case, and keeps her pair and every row that isn't marked with its condition. A marked row stays only if it's a colleague's, or the set would be incomplete without it. The numbers to report are just those of the rows that went. If any went, the rule counts as lean as after any drop. | `Round.use_only`, `Exercise.use_only` | That a press on offer makes that swap. Which of two rows goes if only one can. The message's order and wording, and how long it stays. |
| The number that's named is the true fewest: a complete set with the colleague's rows has that many cases, and none that the switches could make has fewer. A finished set is called the fewest possible just when it's lean. | `Round.fewer_cases`, `Round.smallest_set` | That the search stops, and how soon. |
| The smallest set is lean, and no lean set keeps more of her rows. Each case that she lacks is in a valid pair, so she can add it. Asking for it leaves her set alone. | `Round.smallest_set`, `Round.ask_for_smallest` | Turning it into rows to drop and cases to add, that following those gets her there, and when it's in view. |
| A rule begins to count as lean just when her last answer or a drop leaves a lean set, and she hasn't asked for a smallest one. No move takes that back, and going on to a new rule leaves the count as it was. | `Round`, `Round.submit`, `Round.drop`, `Exercise`, `Drill.run`, `Drill.start_round` | That the count outlasts a reload, and that an older save's rule in hand counts. |
| A run in a finished rule changes no points, first tries, stage progress or nestings. Dropping a row, using only one pair and asking for a smallest set can't reach those. | `Drill.run` | That the page's buttons call just those. |

These are **checked at run time**.

- As a save is read, its answers are played again. It's refused if its count of conditions doesn't
  fit its rule, or its bench is turned to a condition that isn't asked about. It's also refused if
  its set lacks a colleague's row or a pair for a shown condition, or could use a row number twice. A
  saved verdict is shown only if the rule still gives it. The rest is taken on trust, such as the
  score, the lean sets, the list and the switches.
- A new exercise has at least one question.

The page itself is **only tested**. Page tests read back the verdicts, what turns red, the diagram,
the tables and the score. They play the whole course, and try reloads, two tabs, a tab that's out of
date, full, edited or older storage, a phone's width and a laptop's height. They also check when a
jump asks first, the message about a lost save, and each step of trimming. Below the page, generated
sittings are compared with a plain model of the score, the list and the rules that she knows, and
masks with a plain search of the rule and with its truth table. Trimming is compared with a plain
model too, and the smallest set with a search of every set, for up to four conditions.

## The code

site/src/logic has the rules, with no vars or views. site/src/session.stet holds the one saved
value, and site/src/views draws it.

The page uses Stet's look, icons, dialogs, shortcuts and extra/data_table. It leaves out tabs for the
stages, since their arrow keys select as they move, and selecting a stage deals a new rule. It
leaves out toasts for the verdicts, since a verdict has to stay beside the diagram that it explains,
and for the message about a lost save, since a move can't take a toast away. The same goes for a
refused drop and for the list of dropped rows, which stay under the set until her next run or drop.
