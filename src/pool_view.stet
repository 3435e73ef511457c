// Who is with whom this afternoon, what's about to get out, and who will win by it.
import extra/term_ui as ui
import extra/tui { Style }
import ./game { Game }
import ./ledger { GuestId }
import ./pool { Chat, Outcome }
import ./resort { Resort, Telling }
import ./widgets { bad, faint, run, speech, strong }

const spots: List<Text> = [
  "Hot tub", "Swim-up bar", "Loungers", "Deep end", "Towel line", "Cabana", "Shallow end",
  "Flamingo", "Lazy river", "Waterslide",
]

pub fn show(edit game: Game) {
  Outcome { chats, evening } = game.forecast()
  ui.panel("Meanwhile, at the pool", height: :fill, padding: (1, 0), () => {
    water(chats)
    ui.scroll(
      "chats",
      () => for at, chat in chats { show_chat(evening, spots[at % spots.size], chat) },
    )
    show_total(evening)
  })

  if ui.is_pressed(:enter, help: "back to the desk") { game.move_on() }
}

// Each group bobs in the water, a head for each guest.
fn water(chats: [Chat]) {
  ui.canvas(height: :fixed(2), (edit frame) => {
    frame.put(0, 1, "~".repeat(frame.columns), Style { color: :blue })
    for at, chat in chats {
      column = frame.columns * (2 * at + 1) / (2 * chats.size) - chat.guests.size
      for head in 0..chat.guests.size { frame.put(column + 2 * head, 1, "o", strong) }
      if chat.best_story is not none { frame.put(column + 1, 0, "?!", speech) }
    }
  })
}

fn show_chat(resort: Resort, spot: Str, chat: Chat) {
  names = chat.guests.map(id => resort.guest(id).name).join(", ")
  ui.row(() => {
    ui.label(spot, style: strong, width: :fixed(13))
    ui.column(width: :fill, () => {
      ui.text(names)
      if chat.best_story is some(told) {
        ui.text("“{gossip(resort, told)}”", style: speech)
      } else {
        ui.text("Nothing new. They discuss the weather.", style: faint)
      }

      for id in chat.guests { show_win(resort, id) }
    })
  })
}

fn show_win(resort: Resort, id: GuestId) {
  cited = resort.cited(resort.coming_win(id) else return)
  (winner, rival) = (resort.guest(id).name, resort.guest(cited.guest).name)
  ui.text("{winner} will win {cited.remedy.phrase}, citing {rival}.", style: bad)
}

fn show_total(resort: Resort) {
  wins = resort.guest_ids().filter_map(id => resort.coming_win(id))
  if wins.is_empty() { return ui.text("Tonight: no winners.", style: strong) }
  cost = wins.sum(story => resort.cited(story).remedy.price)
  ui.styled_text([
    run("Tonight: {wins.size.with_noun("winner")}, ${cost.with_commas()}.", strong),
    run(if cost > resort.ledger.funds { " That's more than you have." } else { "" }, bad),
  ])
}

fn gossip(resort: Resort, told: Telling) -> Text {
  ruling = resort.ruling(told.ruling)
  name = resort.guest(ruling.guest).name
  match ruling.remedy {
    :apology => "All {name} got was an apology."
    :breakfast => "So {name} got breakfast out of them?"
    :dinner => "They gave {name} dinner? With dessert?"
    :upgrade => "An upgrade? For {name}? Go on."
    :free_night => "A whole free night for {name}! Where are my shoes?"
  }
}
