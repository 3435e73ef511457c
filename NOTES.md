# Notes

## Open questions
None.

## Rules that must always hold
1. Each remedy costs me exactly its listed price, and nothing else costs me anything.
2. I never spend more than my budget.
3. A guest only quotes a ruling that I really made, and that reached them through other guests.
4. I only lose a challenge to a guest whose case is at least as strong on every count, and who got less.
5. A guest who's still here and hears that a case no stronger than theirs got more does come back.
6. The printed policy says just what my rulings commit me to: no more, and no less.
7. I get head office's verdict, on the screen or in print, only for a week that I played to its end.
8. A guest never loses a challenge for a remedy that another ruling they've heard would have won them.
9. The forecast when I press Enter is exact. The guests it names win that evening, for those remedies and
   citing those rulings, and nobody else wins.
10. No story passes between boat and shore that afternoon, and I never send more than two guests in a day or
    seven in a week.
11. I can pass a seed on. With the same keys, it gives the same guests, groups, verdicts and spending in every
    version. Putting guests aboard and taking them off again changes none of those.
12. Once an offer is taken back, the week goes on exactly as if I'd never made it: the same later keys give the
    same guests, groups, verdicts and printed policy. A `u` that's refused changes nothing in the game.
13. My reply costs me a star only if it's wrong: an untrue excuse, or giving in to more than my policy owes that
    guest at that moment. Every ruling counts toward what's owed, whoever has heard or forgotten it, and no later
    ruling gives a star back. A winner takes off a star of their own for having to ask, whatever I reply.
14. Whether I quit or press Ctrl-C, I get the same policy and seed in print. Ctrl-C exits with 130, and before the
    week has closed it's a resignation. A signal from outside, or the end of the input, prints no policy.

## Other rules

### The desk
- A case's gap is the number of steps from the least that it's owed to the most that it can get without
  doing better than a guest whose case was as strong.
- While there are no rulings, the desk's advice begins "You've made no rulings yet."
- "Nobody here remembers" appears when a forgotten ruling is dearer than any remembered one that the guest
  could cite, even if the desk can't afford it.
- "You snatch back …" or "Nothing to take back." stays under the offers until an offer is accepted. One that's
  over budget leaves it there.
- Running out of money doesn't end the week.

### The pool
- A guest complains on the first day of their stay. They're at the pool, and can come back to the
  desk, on as many days as they have nights.
- At the pool, guests fall into random groups of two or three. When the player leaves it, they share every
  ruling that they know of with those of their group who are ashore, or with the other passenger.
- A guest knows their own rulings, including those that they won, and the ones that they've been told. Someone
  who has walked out isn't staying, so they keep no ruling from being forgotten.
- The Boat group is only listed while someone is aboard. A selected passenger is bracketed in their own place
  in the list, and not under Boat. The heads in the water are those of the guests ashore, and the water is
  left out on a terminal of fewer than 24 rows.
- A refusal to board stays on the card until the selection moves or the pool is left.
- Anyone may board while there's a seat and a ticket, and anyone may get off, which returns their ticket.
- Reading the policy or the rules keeps the selection and the passengers. Resigning at the pool sails no boat.
- `u` is never refused at the pool, and always is on a new morning, even if nobody came back the evening before.

### Challenges
- An "earlier" ruling is one that's earlier than the challenge, so Monday's guest may cite Tuesday's.
- A guest cites the dearest remedy that they can, and among equals the one that they heard of first.
- The dearest winner goes first, even when money is short and that means more walkouts.
- A winner costs the whole listed price, with no refund of what they had, and can't collect on that story again.
- A winner who can't be paid walks out with no stars, and takes no cheaper remedy.
- A challenge that's paid is a new ruling, and can be cited too. But the ruling behind it is always heard
  first, so that's the one that guests quote.
- A guest whose case is one level short in all (two, if they're pushy) bluffs, until they've lost once.
  Mild guests never bluff. Nobody bluffs for a remedy that a ruling they've heard would win them, but they
  may for a dearer one.
- Giving in to a bluff pays nothing.
- A guest who's owed what they ask for, but cites the wrong ruling, is dismissed and has lost once. If the
  player gave in, the verdict says "They're owed it, but cited the wrong ruling. No payout, and no star off."

### Reviews and the policy
- A guest gives 5 stars for the remedy that they hoped for or better, and 3, 2 or 1 as it falls short.
  Their hope depends on their case and their temper. An influencer's review counts three times.
- Each win and each wrong reply takes off a star, but a review never goes below 1 unless the guest walks out.
  A star that this minimum hides still counts if they later win something better, and the verdict that takes
  it says that they'll remember. A walkout doesn't say so.
- Where rulings contradict each other, the policy follows the more generous, and lists who got less.
- Head office fires a player below 2.5 stars, moves one to towels below 3.3, and adopts the policy from 4.5.
- The week ends when Sunday's pool and last verdict have been left. Until then the policy page gives the
  rating so far, and a player who resigns is told their rating and the day that they resigned.
