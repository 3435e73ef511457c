// Who is with whom this afternoon, what's about to get out, and who will win by it.
import extra/term_ui as ui
import extra/tui { Style }
import ./app { Selection }
import ./game { Game, Refusal }
import ./ledger { GuestId }
import ./pool { Afternoon, Chat, Outcome }
import ./resort { Resort, Telling }
import ./widgets { bad, case_rows, faint, run, speech, strong }

const spots: List<Text> = [
  "Hot tub", "Swim-up bar", "Loungers", "Deep end", "Towel line", "Cabana", "Shallow end",
  "Flamingo", "Lazy river", "Waterslide",
]

// What a terminal of 24 rows leaves for the scene. With less, the list needs the water's room.
const full_rows = 22

pub fn show(game: Game, afternoon: Afternoon, selection: Selection) {
  forecast = game.forecast()
  selected = selection.guest(afternoon)
  ui.row(height: :fill, () => {
    ui.with_size((_, rows) => {
      ui.panel("Meanwhile, at the pool", height: :fill, padding: (1, 0), () => {
        if rows >= full_rows { water(forecast.ashore) }
        show_groups(afternoon, forecast, selected)
        ui.row(gap: 1, () => {
          ui.column(width: :fill, () => show_total(forecast.evening))
          ui.label("Boat tickets: {game.tickets_left()}")
        })
      })

      show_card(game.resort, selected, selection.refusal)
    })

    // The other scenes leave this column for their scroll bar.
    ui.label("", width: :fixed(1))
  })
}

// Each group bobs in the water, a head for each guest.
fn water(chats: [Chat]) {
  ui.canvas(height: :fixed(2), (edit frame) => {
    frame.put(0, 1, "~".repeat(frame.columns), Style { color: :blue })
    for at, chat in chats {
      column = frame.columns * (2 * at + 1) / (2 * chats.size) - chat.guests.size
      for head in 0..chat.guests.size { frame.put(column + 2 * head, 1, "o", strong) }
      if chat.best_news is not none { frame.put(column + 1, 0, "?!", speech) }
    }
  })
}

fn show_groups(afternoon: Afternoon, forecast: Outcome, selected: GuestId) {
  Outcome { ashore, boat, evening } = forecast
  list = "groups {evening.today}"

  // The boat is listed below the groups ashore, while anyone is aboard.
  ui.scroll_list(list, ashore.size + if boat.guests.is_empty() { 0 } else { 1 }, at => {
    if ashore.get(at) is some(chat) {
      names = afternoon.groups[at].map(
        id => listed_name(evening.guest(id).name, id == selected, afternoon.aboard.has(id))
      )
      show_chat(evening, spots[at % spots.size], names, chat)
    } else {
      show_chat(evening, "Boat", boat.guests.map(id => evening.guest(id).name), boat)
    }
  })

  // The list goes to the selected guest when they're chosen, board or get off, and when it's drawn
  // anew after the rules or the policy. In between, the player may scroll it anywhere.
  is_drawn = ui.visible_items(list) != (0, 0)
  if ui.has_changed("selection", "{selected} {afternoon.aboard} {is_drawn}") {
    group = afternoon.groups.find_where(each => each.has(selected)) else panic("they're in a group")
    ui.scroll_to(list, group)
  }
}

fn listed_name(name: Str, is_selected: Bool, is_aboard: Bool) -> Text {
  mark = if is_aboard { " (boat)" } else { "" }
  if is_selected { "[{name}]{mark}" } else { "{name}{mark}" }
}

fn show_chat(resort: Resort, spot: Str, names: [Text], chat: Chat) {
  ui.row(() => {
    ui.label(spot, style: strong, width: :fixed(13))
    ui.column(width: :fill, () => {
      ui.text(names.join(", "))
      if chat.best_news is some(told) {
        ui.text("“{gossip(resort, told)}”", style: speech)
      } else if chat.guests.size < 2 {
        ui.text("Nobody to talk to.", style: faint)
      } else {
        ui.text("Nothing new. They discuss the weather.", style: faint)
      }

      for id in chat.guests { show_win(resort, id) }
    })
  })
}

fn show_win(resort: Resort, id: GuestId) {
  cited = resort.cited(resort.coming_win(id) else return)
  (winner, rival) = (resort.guest(id).name, resort.guest(cited.guest).name)
  ui.text("{winner} will win {cited.remedy.phrase}, citing {rival}.", style: bad)
}

fn show_total(resort: Resort) {
  wins = resort.guest_ids().filter_map(id => resort.coming_win(id))
  if wins.is_empty() { return ui.text("Tonight: no winners.", style: strong) }
  cost = wins.sum(story => resort.cited(story).remedy.price)
  ui.styled_text([
    run("Tonight: {wins.size.with_noun("winner")}, ${cost.with_commas()}.", strong),
    run(if cost > resort.ledger.funds { " That's more than you have." } else { "" }, bad),
  ])
}

// `resort` is the books before this afternoon's stories have passed.
fn show_card(resort: Resort, id: GuestId, refusal: Refusal?) {
  guest = resort.guest(id)
  ui.panel(guest.name, padding: (1, 0), () => {
    ui.row(() => {
      ui.column(width: :fill, () => case_rows(guest.case))
      ui.column(width: :fill, () => {
        ui.label("Was given  {resort.received(id).title}")
        ui.label("Last day   {resort.last_day(id).title}")
        if refusal is some(why) { ui.label(explain(why), style: Style { ..bad, bold: true }) }
      })
    })

    if resort.best_story(id) is some(ruling) {
      ui.text("Best story: {ruling.remedy.phrase} for {resort.guest(ruling.guest).name}.")
    } else {
      ui.text("Best story: none.")
    }
  })
}

table explain(refusal: Refusal) -> Text {
  :boat_full  => "The boat is full."
  :no_tickets => "No tickets left."
}

fn gossip(resort: Resort, told: Telling) -> Text {
  ruling = resort.ruling(told.ruling)
  name = resort.guest(ruling.guest).name
  match ruling.remedy {
    :apology => "All {name} got was an apology."
    :breakfast => "So {name} got breakfast out of them?"
    :dinner => "They gave {name} dinner? With dessert?"
    :upgrade => "An upgrade? For {name}? Go on."
    :free_night => "A whole free night for {name}! Where are my shoes?"
  }
}
