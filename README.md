# But You Gave Them One

This is a guest services game for the terminal, in which every favor you grant becomes a precedent.
You have a resort's front desk for a week, $2,500, and orders to get four stars. At the end, the game
prints the policy that you accidentally created.

## How to play

    stet build
    tmp/main             # a new week
    tmp/main --seed 9    # the same seed and the same keys replay the same week

The game is laid out for a terminal of at least 80 by 24, and won't start if its input or output is
redirected. Nothing is saved.

**In the morning,** five guests complain, and you offer each a remedy. A case has three counts:
inconvenience, length of stay and loyalty. While your precedents leave a gap, two of the five complaints
are aimed at the widest. While no case has a gap, complaints are all random.

**In the afternoon,** guests compare stories at the pool, which forecasts who will win that evening. You
can send up to two guests out on the glass-bottom boat, where they only talk to each other, but you have
seven tickets for the week. A ruling that nobody who's staying knows is forgotten, though it stays in
your policy.

**In the evening,** guests come back to quote what they've heard. Anyone who got less with a case that's
at least as strong on every count wins the same remedy, and takes a star off their review. Some whose
case is only nearly as strong will bluff, and you should tell them where it's weaker.

**On Sunday night,** head office judges your rating. You keep your job with 3.3 stars, and are promoted
with 4.

| Key | What it does |
|-|-|
| `1` to `5` | Offer an apology ($0), breakfast ($25), dinner ($60), an upgrade ($110) or a free night ($200) |
| `u` | Take back your last offer, at a complaint or at the pool. It's free, but goes back one step only, and leaving the pool makes the offer final |
| ←, → | Select a guest at the pool |
| `b` | Put the selected guest aboard the boat, or take them off |
| `g` | Give in to a challenge |
| `i`, `s`, `l` | Tell a challenger that their case is weaker on inconvenience, stay or loyalty |
| Enter | Go on from a verdict or the pool, or close the policy or the rules. Leaving the pool sails the boat and lets the stories pass |
| `p`, `?` | See the policy so far, or the rules |
| Esc | Close the policy, the rules or the question about resigning |
| ↑, ↓ | Scroll |
| `q` | Quit and print the policy. Before the week is over, that's resigning: `y` confirms, `n` stays, and head office gives no verdict |
| Ctrl-C | Stop at once, on any screen, without asking. It prints the same policy and seed as quitting would |

### A first day to try

1. Run `tmp/main --seed 9`, and press Enter to put the rules away.
2. Press `5` to give Mrs. Kowalski a free night, and then `1` four times to apologize to everyone else.
   She's about to tell the hot tub, so the pool says "Tonight: 2 winners, $400."
3. Press → and `b` to put her on the boat. The pool now says "Tonight: no winners."
4. Press Enter to end the day, and then `q` and `y` to resign. The policy that's printed includes this:

```
§1  Free night for anyone, over any complaint at all.
      See Mrs. Kowalski, Monday: “The ocean is louder than it was in the
      brochure.”
§2  An apology is no longer enough for anyone.
```

## What's proved

`stet prove` shows that these rules hold for every seed and every way of playing.

- **Money.** Your funds are the budget less the listed price of each remedy given, and never go below
  zero. An offer is accepted if you can afford it, and otherwise changes nothing.
- **Taking back** an offer leaves the game as it was before, with the same guests to come. It works until
  your next offer or until you leave the pool, but not twice running. It never undoes a story, a verdict,
  a day or a boat that has sailed.
- **Stories** pass only when you leave the pool. Each guest then learns all that their companions knew, and
  nothing passes between boat and shore. No more than two guests sail in a day, or seven in a week.
- **A challenger** is still staying, and cites a real ruling that reached them through other guests. They
  win just if their case is at least as strong on every count and they got less, whatever you reply.
- **An evening** doesn't end while a guest who's staying has heard of a ruling that they could win with. Nobody
  loses a challenge for a remedy that another ruling they've heard would have won them.
- **The forecast** is exact. The guests that it picks win that evening, citing the rulings that it picks,
  and nobody else wins.
- **Giving in** counts a star against you just if your policy didn't owe the guest that much at that moment,
  apart from a paid winner's star for having to ask. No later ruling changes that count.
- **The policy's clauses** are real rulings, and promise every case the same as all your rulings do.
- **The week** skips no day, and head office gives no verdict until it's over.

## What's only tested

`stet test --scripts` tries the rest on examples and on whole weeks of random play.

- **What you see and press** is compared with a separate account of the rules. That covers the screens, the
  keys, the desk's advice, the forecast's words and total, and the printed policy and its chart.
- **The numbers** are checked on examples, since the proofs take the budget, the prices and the five
  complaints a day as the game gives them. So are the reviews, the rating, the star for an untrue excuse
  and which ending you get.
- **Who turns up** is tested too: the aim at gaps, the groups of two or three, who bluffs, and who goes first
  among equals. Forty seeds, played with no boat sailing, are compared with a record of the weeks that
  they've always given.
- **Starting and stopping** are tried with Ctrl-C, with signals and with no terminal, and one whole week is
  played in the built program.

It isn't proved that a week comes to an end, or that the game never crashes. As it runs, it checks its own
assumptions, such as that a guest who's looked up exists.
