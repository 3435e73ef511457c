// The game, and what the screen remembers beside it. keys.stet changes it, and the views read it.
import ./cases { Remedy }
import ./game { Game, Offer, Refusal }
import ./ledger { GuestId }
import ./pool { Afternoon }
import ./resort { Reply }

pub type Page = rules | scene | draft_policy

// What came of trying to take back an offer.
pub type Notice = taken_back(Offer) | nothing_to_take_back

// `place` is the selected guest's position in the list, and `refusal` is why they couldn't board.
pub data Selection { place: Size = 0, refusal: Refusal? = none }

pub fn Selection.guest(self, afternoon: Afternoon) -> GuestId { afternoon.guests()[@place] }

pub type App {
  pub readonly game: Game,
  pub page: Page = :rules,
  pub readonly notice: Notice? = none,               // at the desk
  pub readonly selection: Selection = Selection {},  // at the pool
  pub is_resigning: Bool = false,
  pub has_quit_by_ctrl_c: Bool = false,
}

pub fn App.new(seed: u32) -> App { App { game: Game.new(seed) } }

// An offer that's accepted ends the notice. Only an offer opens the pool, so this is also where the
// selection goes back to the first guest.
pub fn App.offer(edit self, remedy: Remedy) {
  if not @game.resort.ledger.can_afford(remedy) { return }
  @game.offer(remedy)
  (@notice, @selection) = (none, Selection {})
}

pub fn App.take_back(edit self) {
  @notice = if @game.take_back() is some(offer) {
    :taken_back(offer)
  } else {
    :nothing_to_take_back
  }
}

// Selects the guest who's this many places on, and wraps round at either end.
pub fn App.move_selection(edit self, steps: Int) {
  :pool(afternoon) = @game.scene else return
  @selection = Selection { place: (@selection.place + steps).floor_mod(afternoon.guests().size) }
}

pub fn App.toggle_boat(edit self) {
  :pool(afternoon) = @game.scene else return
  id = @selection.guest(afternoon)

  // allow(slow-guard): it only runs when the key is pressed.
  @selection.refusal = @game.toggle_boat(id)
}

pub fn App.reply(edit self, reply: Reply) { @game.reply(reply) }

pub fn App.move_on(edit self) { @game.move_on() }
