# Reviews

## 2027-01-08, at 566b30a
**No bug found.**

### What I tried
All of it was in the built program, on a terminal.
- **100 whole weeks** (seeds 100 to 199), against a separate account of the rules that read only the screens. They
  had 486 paid challenges, 897 walkouts, 959 bluffs and pools of up to 25. The funds, reviews, warnings, tickets,
  forecasts, verdicts and printed charts all agreed, and every cited ruling had reached its guest. At 80 by 24, each
  complaint, challenge and verdict fitted, and moving at the pool brought the selected guest into view.
- **Taking back:** the ticket's seven cases on the screen, and 689 slips in those weeks, some taken back after
  boarding, scrolling, reading the policy or the rules, or starting to resign. Each brought back the same desk.
- **Odd keys:** twelve runs of 700 or more random keys, including keys meant for other screens and keys pressed while
  asked to confirm resigning. Each printed the same policy whether it was typed singly, in bursts, or while the
  terminal changed size, between 1 and 300 columns and 1 and 100 rows.
- **Starting and stopping:** the least and greatest seeds, bad seeds, piped input, Ctrl-Z and `fg`, and signals.

### For the owner to decide
NOTES.md gives each of these rules, so they aren't bugs, but they could hurt a player. Keys follow `--seed 9` and Enter.
1. **Should Ctrl-C print the policy, or at least the seed?** Start with no `--seed`, finish the week, and press Ctrl-C
   on the policy. Nothing is printed. No screen shows the seed, so that week can't be played again.
2. **Should one Enter too many be final?** Enter closes the policy and the rules, and also leaves the pool.
   `5 1 1 1 1 p` Enter Enter skips the chance to use the boat, which would have saved $400, and `u` then does nothing.
   It's final on a quiet evening too: `3 3 3 3 5` Enter `u` says "Nothing to take back." That's the first open
   question in NOTES.md.
3. **Should a winner who can't be paid take something cheaper?** After `5 5 5 5 5` Enter `5 5 5 5 5` Enter
   `1 1 1 1 1` Enter `g` Enter `g` Enter `g`, Ms. Dubois walks out with no stars while the desk still has $100. The
   rules page and the forecast both warn of it.

### What README.md calls proved
I read each rule against its claims, corrected two, and reworded the list to be plainer.
- It called the pool's opening at the *fifth* complaint proved, but the claim takes that number from the code. A copy
  with four complaints a day, a $2,000 budget and a $120 upgrade still proves all 115 claims. README.md now says that
  those numbers are only tested.
- It said "Your reply decides the challenge". What's proved is that the verdict is the same whatever you reply.

## 2027-01-08, second review, at a4b1f4d
**No bug found.**

### What I tried
I looked where the first review didn't, in the built program, on a terminal.
- **240 whole weeks** (seeds 1200 to 1439), played in six styles that reached all five endings, against a separate
  account of the rules that read only the screens. These all agreed:
  - the desk's advice on gaps and forgotten rulings, and that each of 2,747 aimed complaints fell in a widest gap
  - 22,866 guests' cards, and every group's remark, including groups that the boat had emptied
  - who bluffs, that the dearest is heard first, that no evening ends early, and "they'll remember"
  - the printed clauses read back as words, their citations, the open cases, and the list of who's still owed.
- **Input that isn't a plain key,** on every kind of screen: clicks, pasted keys, function keys, Ctrl and Alt with the
  game's letters, capitals and invalid UTF-8. None changed the screen. Nor did a mouse report that arrived in two
  pieces make an offer.
- **Sunday's pool at 23 and 24 rows.** After any mix of the wheel, paging, Tab, resizing, the other pages, `b` and
  `u`, each of 720 arrow presses brought the selected guest into view.
- **Running it:** replaying unseeded weeks from the seed that they print, `NO_COLOR`, odd values of `TERM`, a terminal
  with no size, and closing the terminal. Sunday's pool uses no processor time while it waits, answers a key in about
  10 ms, and is still under 4 MB after 1,000 offers taken back.

### For the owner to decide
These follow the rules as written, so they aren't bugs. The first review's three questions are still open.
1. **Should giving in cost a star when the policy says that the guest is owed that very remedy?** With `--seed 1236`,
   after Enter `5 4 4 3 5` Enter `3 5 1 5 4` Enter `s` Enter, Mr. Underhill asks for a free night. `p` says that he
   "is owed a free night, and hasn't collected". Yet `g` is dismissed and costs a star, since he cites the wrong ruling
   and hasn't heard of the right one. Rule 8 in NOTES.md covers only rulings that a guest has heard. The policy owed
   the guest at least what they asked in 393 of the 1,479 bluffs in those weeks.
2. **Should the dearest winner go first when money is short?** The player can't choose whom to pay. On one evening
   with $285 left, a free night was paid and two guests who had won upgrades walked out, where paying those two would
   have lost only one. That order cost an extra walkout on 4 evenings in the 240 weeks.
3. **Should one ruling be able to end the search for gaps?** With `--seed 9`, Enter `5` gives the weakest case a free
   night, so no case is open and the rest of the week's complaints are random. NOTES.md says so, but README.md promises
   two aimed complaints a day. There was no gap to aim at for 613 of 3,360 such complaints, in 117 of the 240 weeks.
