# But You Gave Them One

A guest services game for the terminal, in which every favor you grant becomes a precedent.

You have a resort's front desk for a week, $2,500, and orders to get four stars. Each complaint has an
inconvenience, a length of stay and a loyalty level. Guests compare stories at the pool, and anyone
who got less with at least as strong a case comes back to quote you. So do some whose case is only
nearly as strong. While your precedents leave a gap, two of each day's five complaints are aimed at the
widest. While no case has a gap, complaints are all random. At the end, the game prints the policy that
you accidentally created:

    §1  Upgrade for anyone, over anything serious or worse.
          See Mrs. Finch, Monday: “The air conditioner is making snow.”

Each afternoon the pool forecasts who will win that evening, and waits. You can send up to two guests
out on the glass-bottom boat, where they only talk to each other, but you have seven tickets for the
week. A ruling that nobody who's staying knows is forgotten, though it stays in your policy.

## Playing

    stet build
    tmp/main             # a new week
    tmp/main --seed 7    # the same seed and the same keys replay the same week

| Key | What it does |
|-|-|
| `1` to `5` | Offer an apology ($0), breakfast ($25), dinner ($60), an upgrade ($110) or a free night ($200) |
| `u` | Take back your last offer, at a complaint or at the pool. It's free, but goes back one step only, and leaving the pool makes the offer final |
| `g` | Give in to a challenge |
| `i`, `s`, `l` | Tell a challenger that their case is weaker on inconvenience, stay or loyalty |
| ←, → | Select a guest at the pool |
| `b` | Put the selected guest aboard the boat, or take them off |
| Enter | Go on. At the pool, that sails the boat and lets the stories pass |
| `p`, `?` | See the policy so far, or the rules |
| ↑, ↓ | Scroll |
| `q` | Quit and print the policy. Before the week is over, that's resigning: `y` confirms, and head office gives no verdict |
| Ctrl-C | Stop at once, on any screen, without asking. It prints the same policy and seed as quitting would |

It's laid out for a terminal of at least 80 by 24, and won't start if its input or output is
redirected. Nothing is saved.

## What's proved
**Money and offers**
- Your funds are always the budget less the listed price of each remedy given, and never below zero.
- An offer that you can afford is always accepted, and that very remedy is recorded for the guest at
  the desk. One that you can't afford changes nothing.

**Taking back**
- You can take back an offer at the next complaint that morning, or at the pool, even with guests aboard
  the boat. The game is then as it was before the offer, with the same guest at the desk, funds, rulings,
  boat tickets and random draws to come.
- You can't take back before the week's first offer, twice running, or between leaving the pool and your
  next offer. Trying changes nothing in the game.
- Taking back never undoes a story, a verdict, a day or a boat that has sailed.

**The week**
- The week starts on Monday, skips no day, and doesn't close until you've left Sunday's pool and last
  verdict. The pool opens when the day's last complaint is settled, and no sooner.
- Head office chooses no ending, for the screen or for print, until the week has closed. Which ending
  you then get, and what you're told before that, are only tested.
- A guest stays for as many days as they have nights, starting on the day of their complaint. They only
  leave sooner if they win a challenge that you can't pay for.

**The pool and the boat**
- Everyone who's staying is at the pool, and nobody else is. That the groups are twos and threes, with
  nobody in two of them, is only tested.
- Stories pass only when you leave the pool, and only between guests who are together, in a group ashore
  or on the boat. None passes between boat and shore.
- Each guest learns every ruling that anyone with them knew, and never forgets one. No ruling is changed
  or withdrawn once anyone has been told of it.
- No more than two guests sail in a day, or seven in a week. Within those limits anyone may board, and
  anyone may get off.
- Boarding and getting off change only who's aboard, and leave the rulings, the groups and the random
  draws alone. If a guest is refused a seat, nothing in the game changes.
- The forecast is exact. Everyone that it names wins that evening, citing the ruling that it gives, and
  nobody else wins. Putting it into words and adding it up are only tested.

**Challenges**
- A challenger is still staying, and cites a ruling that you've already made. It reached them by an
  unbroken chain of guests from the one who got it.
- Whatever you reply, a guest wins if their case is at least as strong on all three counts, and each
  remedy that they've had is less than the one that they cite. Otherwise they lose.
- A winner gets the remedy that they cited, if you can pay for it, and can't collect on that story again.
  No other challenge costs you money.
- An evening doesn't end while a guest who's staying has heard of a ruling that they could win with.
  Nobody who wants a cheaper remedy is heard before them.
- Whoever comes back got less than they cite, and once they've lost they only come back to win. How
  close a case has to be for a bluff is only tested.
- A guest never loses a challenge for a remedy that another ruling they've heard would have won them.
  That they may still bluff for a dearer one, and who goes first among equals, are only tested.

**Giving in**
- Giving in to a bluff leaves the guest's review as it was if your policy, at that moment, owes them the remedy
  that they ask for or a dearer one. Giving in to any other bluff counts one star against you, and a winner
  who's paid counts just the one for having to ask.
- No later ruling changes how many stars a challenge counted. Turning that count into a review and a rating is
  only tested, and so is the star for an untrue excuse.

**The policy**
- Its clauses are real rulings. Together they promise every possible case the same as all your rulings
  do, no more and no less. Putting them in order and into words, and drawing the chart, are only tested.

**What the proofs leave out.** The $2,500 budget, the prices and the five complaints a day are only tested:
the proofs use whatever numbers the game has. They don't say what's drawn, or what each key does. Nor do
they say that the game never crashes, or that a week comes to an end.

## What's only tested
- **The screens and keys.** Whole weeks are played by random keys. The desk, the pool, the challenges
  and the verdicts are compared with the books word for word, and each key with what it then did.
  On a short terminal, each scene and page is checked to open at its top. The rules page is checked to
  fit, and to cover each way that a challenge can end.
- **The pool.** The forecast on the screen at Enter, and its total, are compared with that evening's
  verdicts, and each guest's card with the books. A pool of 30 is gone through at 80 by 24.
- **The `u` key:** where it works, what the desk then says, and the selection when the pool reopens.
  Weeks full of slips are compared with weeks without, screen by screen and in print.
- **Forgotten rulings.** The desk's warnings and advice are compared with a plain account of who
  remembers what.
- **Seeds replay as they did before the boat,** if none sails. Forty weeks' guests, groups and verdicts
  are compared with a record from then, with and without guests boarding and getting off.
- **The printed policy.** Its clauses and chart are read back, and compared with the rulings for all
  140 cases, after each possible single ruling and after generated weeks. The screen shows the same text,
  except that only the printout says that you resigned. The count of boat tickets is checked on examples.
- **Gaps and bluffs** are compared with plain accounts of their rules, for all 140 cases.
- **The amounts on the price list, the reviews and the rating** are checked on examples. Over whole
  weeks, a verdict is checked to say that they'll remember just when it takes more stars than the review
  can lose.
- **Ctrl-C.** What it prints is compared with what quitting prints, at every scene, on every page and after
  random keys. Signals from outside are checked to print nothing.
- **Starting without a terminal** is tried for input, output and both, and piped input in the built
  program too.
- **Whole weeks** are checked against a separate account of the rules, and one is played in the built
  program. Scripted players check that minding your precedents beats simpler ways to play.

## What's checked as it runs
That a guest, a ruling or a story that's looked up exists, that there's a name left for each new
guest, that whoever boards the boat is staying, and that a forecast is only asked for at the pool.
