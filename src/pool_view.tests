import ./screens { play_weeks }

fn expected_gossip(resort: Resort, chat: Chat) -> Text {
  told = chat.best_story else return "Nothing new. They discuss the weather."
  ruling = resort.ledger.rulings[told.ruling]
  name = resort.stays[ruling.guest].guest.name
  match ruling.remedy {
    :apology => "“All {name} got was an apology.”"
    :breakfast => "“So {name} got breakfast out of them?”"
    :dinner => "“They gave {name} dinner? With dessert?”"
    :upgrade => "“An upgrade? For {name}? Go on.”"
    :free_night => "“A whole free night for {name}! Where are my shoes?”"
  }
}

test "the pool shows each group, talking about a ruling that was made" {
  // A crowded pool scrolls at 24 rows.
  for turn in play_weeks(4, rows: 32) {
    if turn.game.scene is not :pool(_) { continue }
    resort = turn.game.resort
    for chat in turn.game.forecast().chats {
      names = chat.guests.map(id => resort.stays[id].guest.name).join(", ")
      expect turn.body.contains("{names} {expected_gossip(resort, chat)}")
    }
  }
}
