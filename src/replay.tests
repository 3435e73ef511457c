// A seed gives the same week in every version.
import codec
import random
import sha256
import ./cases { Remedy }
import ./game { Game }

// Every guest, group and verdict of a week in which the offers are random. Each afternoon, the
// player tries to put this many guests aboard, and then takes them all off.
fn transcript(seed: u32, boarders: Size) -> Text {
  var game = Game.new(seed), rng = random.new(seed), lines = List<Text>()
  loop {
    match copy game.scene {
      :complaint(guest) => {
        lines.push("{guest.name} {guest.complaint} {guest.case} {guest.temper}")
        game.offer(Remedy.all[rng.below(Remedy.all.size)])
      }
      :pool(afternoon) => {
        lines.push("{afternoon.groups}")
        tried = afternoon.guests().first_items(boarders)
        for id in tried { _ = game.toggle_boat(id) }
        for id in tried.first_items(2) { _ = game.toggle_boat(id) }
        game.move_on()
      }
      :challenge(_) => game.reply(:concede)
      :verdict(hearing) => {
        ruling = game.resort.tellings[hearing.story].ruling
        lines.push("{ruling} {game.resort.route(hearing.story)} {hearing.verdict}")
        game.move_on()
      }
      :closed => return lines.join("\n")
    }
  }
}

// Players pass seeds on. This digest was recorded before the pool had a forecast or a boat.
test "if no boat sails, a seed gives the guests, groups and verdicts that it always has" {
  boarders = each(0, 3)
  weeks = List.filled_by(40, seed => transcript(u32(seed), boarders)).join("\n")
  expect codec.hex(sha256.sha256(weeks))
    == "4cfcce5734ab3eaf69f492fc4f4a043963e814c75c32ab5e6b8490eb73febf1a"
}
