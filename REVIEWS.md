# Reviews

## 2027-01-08, at 99e25ae

A case such as FTT gives A, B and C in order.

### Bug: a miss is blamed on a switch that makes no difference

- **Input.** Crosswind deals `A or (B and (C or not A))`, and says "C can’t be shown … In no row of
  the truth table does flipping it change the outcome." She runs FTT with TTT, to show A. To get
  this rule, set the seed in a new drill's save to 211, and jump to Crosswind.
- **Right answer.** B is what's in her way. A's valid pairs are just those with B false, whatever C
  is, so FFT with TFT counts with C left alone. C is on the one of A's two paths that she doesn't
  need, and README.md says that "a mask on the other isn't blamed".
- **What the page did.** It said "C masked A", and C was the only red switch. She flips C, as it
  suggests, and misses again with "A cancelled itself out". Neither verdict names B. The first miss
  also listed C's nesting, to come back in new rules. If she had cleared that nesting, it lost both
  of its passes.
- **How often.** Of 240 rules that Crosswind dealt, 14 have a miss like this. Another is
  `A and ((B and (C or D)) or not C)`, where TTFT with TTTT gets "D masked C", though only B helps.

### For the owner to decide

README.md names each of these, and each did what it says.

- **Should "Use only this pair" be hidden when no row can go?** On `(A and B) or (C and D)`, run
  FTFT with TTFT, TFFT with TTFT, FTFT with FTTT, FTTF with FTTT, and FTFF with TTFF. The button
  drops nothing, and stays. That was so for 149 of 581 presses in random play. In 244 more, some
  marked rows stayed, and the message doesn't say why. The ticket has them all go.
- **Should she be able to get back a save that can't be read?** One that's cut short gives a new
  drill, with a warning. Its text is kept, but the page can't restore any of her progress.
- **Should more hand-edited saves be refused?** With the largest rule number, a jump only says
  "Something went wrong". A switch that the rule hasn't got turns a valid pair into "A and G
  differ". It takes an edit to cause either.

### What I tried

All of it was on the built page, in Chromium. Nothing else went wrong.

- **Random play** of 879 dealt rules, at 1366 and 320 px wide, with jumps and reloads. After each of
  some 15,800 moves, I compared the page with a model of my own: verdicts, red switches, hints,
  reviews, rows, "Shows", drops, swaps, the fewest cases, advice, the score and returning nestings.
- **Doing things twice:** double clicks on the buttons at six widths, a held Enter, and shortcuts
  while a dialog is open.
- **Saves:** two tabs, a frozen tab, the Back button, and storage that's full, cleared, cut short or
  edited.
- **The largest sets:** seven six-condition rules, with every valid pair added. The slowest swap
  took 0.4 s. With the swap's button showing, the tallest bench that was dealt ended at 734 of
  768 px.

## 2027-01-08, a second review, at 61d71d9

This looked where the review above didn't. It found no new wrong verdict or score, and one small bug.

### The bug above is in handovers too

Cruise dealt `A and (B or not (C and (D or A)))`, with the rows FFTT, TFFT, TTFT and TFTT. The checked
review says of A, "Rows 1 and 4 differ only in A, but D masked it", and of D, "No pair can show it".
Only flipping B or C helps. Of 125 handovers with a repeated condition, 2 did this.

### Small bug: the truth table opens by itself

- **Input.** She finishes rule 1, and leaves "See every valid pair" open. In a second tab she starts
  over. Back in the first, she finishes the new rule 1.
- **Right answer.** She sees her verdict. The table closed at the new start, and she hasn't asked for
  it since.
- **What the page did.** The table opened over the bench. She can close it, and nothing is lost.

### For the owner to decide

- **Should a switch turn red if she has to leave it alone?** Crosswind deals
  `(A and not B) or (C and A)` (set a new drill's seed to 55, and jump there). TFT with TTT gets "A
  and C masked B", with both red. That's true of the gate, but B's only pair has A true. Flipping A
  gives a second miss, "A masked B", and lists a second nesting. 92 of 182 Crosswind rules have such a
  miss on a condition that's written once. Another red switch always had to move.
- **Should the page work in a high-contrast theme?** With forced colors, a nesting loses its dots, so
  it reads "not or", and nothing turns red in the rule or on the switches. In a light theme, the
  diagram's gates are labeled in black on near black. The verdict can still be read.
- **Should lean sets outlast a rollback?** With 3 lean sets, I moved one switch in the build from
  before trimming (2687969). Today's build then showed 0, with no warning. The old text stays under
  "drill.replaced". A rollback to before the swap (a6fb143) kept the score.
- **Should the page open from a file?** The spec says "no server". Opened from disk, the release says
  "This page doesn't run from a file. Put it on a web server."

### What I tried

All of it was on the built or released page, in Chromium. There's no other browser here.

- **Upgrades:** 150 saves made by playing five earlier builds. Each kept its rule, score, rows,
  switches and nestings in today's, and could be played on.
- **Dealing:** 1,776 rules, around each of the 64 nestings that a dealt rule can have, and around
  none. The 888 handovers among them each had two to four gaps, and named the right rows.
- **Blame:** every miss in 182 Crosswind rules, against their truth tables.
- **Six conditions:** the truth table of 115 rules, and following the advice to a smallest set. No
  step took 0.1 s. Nor did dealing, in a sitting of 300 rules.
- **Other ways to use it:** the keyboard alone, Caps Lock, modifier keys, other keyboard layouts,
  double taps on a touch screen, dark mode, large text, blocked storage, and 101 rules at 13 window
  sizes. With 24 px text, the switches cover the numbers in "Case 1" and "Case 2". The letter keys do
  nothing on a Russian layout.
