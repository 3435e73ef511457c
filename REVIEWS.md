# Reviews

## 2027-01-08, at 566b30a
**No bug found.**

### What I tried
All of it was in the built program, on a terminal.
- **100 whole weeks** (seeds 100 to 199), against a separate account of the rules that read only the screens. They
  had 486 paid challenges, 897 walkouts, 959 bluffs and pools of up to 25. The funds, reviews, warnings, tickets,
  forecasts, verdicts and printed charts all agreed, and every cited ruling had reached its guest. At 80 by 24, each
  complaint, challenge and verdict fitted, and moving at the pool brought the selected guest into view.
- **Taking back:** the ticket's seven cases on the screen, and 689 slips in those weeks, some taken back after
  boarding, scrolling, reading the policy or the rules, or starting to resign. Each brought back the same desk.
- **Odd keys:** twelve runs of 700 or more random keys, including keys meant for other screens and keys pressed while
  asked to confirm resigning. Each printed the same policy whether it was typed singly, in bursts, or while the
  terminal changed size, between 1 and 300 columns and 1 and 100 rows.
- **Starting and stopping:** the least and greatest seeds, bad seeds, piped input, Ctrl-Z and `fg`, and signals.

### For the owner to decide
NOTES.md gives each of these rules, so they aren't bugs, but they could hurt a player. Keys follow `--seed 9` and Enter.
1. **Should Ctrl-C print the policy, or at least the seed?** Start with no `--seed`, finish the week, and press Ctrl-C
   on the policy. Nothing is printed. No screen shows the seed, so that week can't be played again.
2. **Should one Enter too many be final?** Enter closes the policy and the rules, and also leaves the pool.
   `5 1 1 1 1 p` Enter Enter skips the chance to use the boat, which would have saved $400, and `u` then does nothing.
   It's final on a quiet evening too: `3 3 3 3 5` Enter `u` says "Nothing to take back." That's the first open
   question in NOTES.md.
3. **Should a winner who can't be paid take something cheaper?** After `5 5 5 5 5` Enter `5 5 5 5 5` Enter
   `1 1 1 1 1` Enter `g` Enter `g` Enter `g`, Ms. Dubois walks out with no stars while the desk still has $100. The
   rules page and the forecast both warn of it.

### What README.md calls proved
I read each rule against its claims, corrected two, and reworded the list to be plainer.
- It called the pool's opening at the *fifth* complaint proved, but the claim takes that number from the code. A copy
  with four complaints a day, a $2,000 budget and a $120 upgrade still proves all 115 claims. README.md now says that
  those numbers are only tested.
- It said "Your reply decides the challenge". What's proved is that the verdict is the same whatever you reply.
