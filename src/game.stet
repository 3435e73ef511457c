// The order of play. This module knows nothing about the screen.
import random
import ./cases { Case, Remedy, all_cases }
import ./ledger { Ledger, Ruling }

pub const budget = 2000

pub type Game { pub readonly ledger: Ledger, pub readonly waiting: Case, rng: random.Rng }

pub fn Game.new(seed: u32) -> Game {
  var rng = random.new(seed)
  waiting = all_cases[rng.below(all_cases.size)]
  Game { ledger: Ledger.new(budget), waiting, rng }
}

// Settles the complaint at the desk, unless the remedy costs more than is left.
pub fn Game.offer(edit self, remedy: Remedy) {
  if @ledger.grant(Ruling { case: @waiting, remedy }) {
    @waiting = all_cases[@rng.below(all_cases.size)]
  }
}
