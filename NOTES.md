# Notes

## Open questions
- **Earlier than what?** A guest may cite "a real earlier ruling". This is taken to mean earlier than
  the challenge, since "anyone treated worse" comes back. So Monday's guest can cite Tuesday's ruling.
- **Does a guest who wins get the difference, or the whole remedy?** The whole remedy, at its listed
  price. What they had before isn't refunded.
- **What if a challenge succeeds and the budget can't cover it?** Nothing is paid, and the guest
  walks out and leaves a review with no stars.

## Rules that must always hold
1. Each remedy costs me exactly its listed price, and nothing else costs me anything.
2. I never spend more than my budget.
3. A guest only quotes a ruling that I really made, and that reached them through other guests.
4. I only lose a challenge to a guest whose case is at least as strong on every count, and who got less.
5. A guest who hears that a case no stronger than theirs got more does come back.
6. The printed policy says just what my rulings commit me to: no more, and no less.
