# But You Gave Them One

A guest services game for the terminal, in which every favor you grant becomes a precedent.

You have a resort's front desk for a week, $2,500, and orders to get four stars. Each complaint has an
inconvenience, a length of stay and a loyalty level. Guests compare stories at the pool, and anyone
who got less with at least as strong a case comes back to quote you. So do some whose case is only
nearly as strong. Two of each day's five complaints are aimed at the widest gap in your precedents,
and at the end the game prints the policy that you accidentally created:

    §1  Upgrade for anyone, over anything serious or worse.
          See Mrs. Finch, Monday: “The air conditioner is making snow.”

## Playing

    stet build
    tmp/main             # a new week
    tmp/main --seed 7    # the same seed and the same keys replay the same week

| Key | What it does |
|-|-|
| `1` to `5` | Offer an apology ($0), breakfast ($25), dinner ($60), an upgrade ($110) or a free night ($200) |
| `g` | Give in to a challenge |
| `i`, `s`, `l` | Tell a challenger that their case is weaker on inconvenience, stay or loyalty |
| Enter | Go on |
| `p`, `?` | See the policy so far, or the rules |
| ↑, ↓ | Scroll |
| `q` | Quit and print the policy. Before the week is over, `y` confirms |

It's laid out for a terminal of at least 80 by 24. Nothing is saved.

## What's proved
- Your funds are always the budget less the listed price of each remedy given, and never below zero.
- A guest only cites a ruling that's already in the books, and that reached them by an unbroken
  chain of guests from the one who got it. No ruling is ever changed or withdrawn.
- A challenge succeeds exactly when the guest's case is at least as strong on all three counts and
  everything that they've had is less. They get the remedy that they cited, if you can pay for it, and
  can't collect on that story again. Any other challenge costs no money.
- An evening doesn't end while a guest who's staying has heard of a ruling that they could win with.
  Who's still staying, and who tells what to whom, are only tested.
- The policy's clauses are real rulings, and promise every possible case just what all your rulings
  do. Putting them into words and drawing the chart are only tested.

## What's only tested
Finding the gaps, bluffs, reviews and the rating, the desk's warnings, and all the screens and keys.
Whole weeks are checked against a separate account of the rules, and scripted players check that
minding your precedents beats simpler ways to play.
