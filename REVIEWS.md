# Reviews

## 2027-01-08, at 99e25ae

A case such as FTT gives A, B and C in order.

### Bug: a miss is blamed on a switch that makes no difference

- **Input.** Crosswind deals `A or (B and (C or not A))`, and says "C can’t be shown … In no row of
  the truth table does flipping it change the outcome." She runs FTT with TTT, to show A. To get
  this rule, set the seed in a new drill's save to 211, and jump to Crosswind.
- **Right answer.** B is what's in her way. A's valid pairs are just those with B false, whatever C
  is, so FFT with TFT counts with C left alone. C is on the one of A's two paths that she doesn't
  need, and README.md says that "a mask on the other isn't blamed".
- **What the page did.** It said "C masked A", and C was the only red switch. She flips C, as it
  suggests, and misses again with "A cancelled itself out". Neither verdict names B. The first miss
  also listed C's nesting, to come back in new rules. If she had cleared that nesting, it lost both
  of its passes.
- **How often.** Of 240 rules that Crosswind dealt, 14 have a miss like this. Another is
  `A and ((B and (C or D)) or not C)`, where TTFT with TTTT gets "D masked C", though only B helps.

### For the owner to decide

README.md names each of these, and each did what it says.

- **Should "Use only this pair" be hidden when no row can go?** On `(A and B) or (C and D)`, run
  FTFT with TTFT, TFFT with TTFT, FTFT with FTTT, FTTF with FTTT, and FTFF with TTFF. The button
  drops nothing, and stays. That was so for 149 of 581 presses in random play. In 244 more, some
  marked rows stayed, and the message doesn't say why. The ticket has them all go.
- **Should she be able to get back a save that can't be read?** One that's cut short gives a new
  drill, with a warning. Its text is kept, but the page can't restore any of her progress.
- **Should more hand-edited saves be refused?** With the largest rule number, a jump only says
  "Something went wrong". A switch that the rule hasn't got turns a valid pair into "A and G
  differ". It takes an edit to cause either.

### What I tried

All of it was on the built page, in Chromium. Nothing else went wrong.

- **Random play** of 879 dealt rules, at 1366 and 320 px wide, with jumps and reloads. After each of
  some 15,800 moves, I compared the page with a model of my own: verdicts, red switches, hints,
  reviews, rows, "Shows", drops, swaps, the fewest cases, advice, the score and returning nestings.
- **Doing things twice:** double clicks on the buttons at six widths, a held Enter, and shortcuts
  while a dialog is open.
- **Saves:** two tabs, a frozen tab, the Back button, and storage that's full, cleared, cut short or
  edited.
- **The largest sets:** seven six-condition rules, with every valid pair added. The slowest swap
  took 0.4 s. With the swap's button showing, the tallest bench that was dealt ended at 734 of
  768 px.
