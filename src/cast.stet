// The names, tempers and complaints that turn a case into a guest.
import random
import ./cases { Case, Inconvenience }
import ./guests { Guest, Temper }

const names: List<Text> = [
  "Mrs. Abara", "Mr. Bellamy", "Dr. Castillo", "Ms. Dubois", "Col. Egerton", "Mrs. Finch",
  "Mr. Gupta", "Ms. Haddad", "Prof. Ito", "Mr. Jansen", "Mrs. Kowalski", "Ms. Lindqvist",
  "Rev. Mbeki", "Mr. Novak", "Dr. Okafor", "Mrs. Pruitt", "Mr. Quill", "Ms. Rossi",
  "Capt. Silva", "Mrs. Tanaka", "Mr. Underhill", "Ms. Vargas", "Judge Wexler", "Dr. Xu",
  "Mr. Yilmaz", "Mrs. Zamora", "Lady Ashby", "Mr. Boateng", "Ms. Cho", "Mrs. Delgado",
  "Mr. Eriksen", "Ms. Farouk", "Dr. Grimm", "Mr. Huang", "Mrs. Ivanova", "Ms. Jolly",
  "Mr. Kaplan", "Mrs. Lovelace", "Mr. Moreau", "Ms. Nair",
]

const tempers: List<Temper> = [:mild, :mild, :fair, :fair, :pushy, :pushy, :influencer]

fn complaints(inconvenience: Inconvenience) -> List<Text> {
  match inconvenience {
    :trifling => [
      "The towel swan was looking at me.",
      "The ocean is louder than it was in the brochure.",
      "My ice has melted. I only left it an hour.",
      "The sunset was on the wrong side of the building.",
      "My cocktail umbrella won't close.",
      "The sand is a different beige from the website.",
      "There are nine pillows and no instructions.",
      "The lobby parrot greeted everyone but me.",
    ]
    :annoying => [
      "A seagull took my sandwich, and your waiter clapped.",
      "My key card only works if I say please.",
      "I got a wake-up call at four. It was for someone called Glenn.",
      "The Wi-Fi only reaches the inside of the wardrobe.",
      "The steel band under my window knows one song.",
      "The minibar charges me whenever I walk past it.",
      "My shower has two settings: glacier and soup.",
      "The elevator takes me wherever it thinks best.",
    ]
    :serious => [
      "There's an iguana in my bath, and it has been given a robe.",
      "My ocean view is a painting of the ocean.",
      "The laundry has returned my suit in a child's size.",
      "Your conga line goes through my room. Twice a night.",
      "The air conditioner is making snow.",
      "The spa wrapped me in seaweed and went to lunch.",
      "Your pool has turned my hair green, and I'm giving a speech.",
      "The safe has my passport and won't discuss it.",
    ]
    :dreadful => [
      "Your porter put my luggage on a cruise ship.",
      "I spent the night in the elevator with the steel band.",
      "The snorkeling boat went home without me.",
      "The ceiling fan came down, and it was still going.",
      "I had the oysters. I've seen nothing since but tile.",
      "There's a wedding in my room. I've been asked to move.",
      "The bed folded into the wall while I was using it.",
      "Four hundred crabs are migrating through my suite.",
    ]
    :ruinous => [
      "The tide has taken my bungalow.",
      "Your valet parked my car in the lagoon.",
      "The fire dancer has burned down everything I brought.",
      "My room was demolished while I was at lunch.",
      "The hot tub from upstairs is now downstairs, on my bed.",
      "Your parasail let go of me over a different island.",
      "A coconut hit me, and I'm told I had a lovely honeymoon.",
      "You've given my room to some bees, and they have my medication.",
    ]
  }
}

// Makes up a guest with this case. They share no name with anyone in `met`, and no complaint until
// all those of its kind have been made.
pub fn new_guest(case: Case, met: [Guest], edit rng: random.Rng) -> Guest {
  free_names = names.filter(name => not met.any(guest => guest.name == name))
  suitable = complaints(case.inconvenience)
  fresh = suitable.filter(complaint => not met.any(guest => guest.complaint == complaint))
  choices = if fresh.is_empty() { suitable } else { fresh }
  Guest {
    name: rng.choice(free_names) else panic("there are more names than guests in a week"),
    complaint: choices[rng.below(choices.size)],
    case,
    temper: tempers[rng.below(tempers.size)],
  }
}

test "names don't repeat, and complaints only when they run out" (case: Case, seed: u32) {
  var rng = random.new(seed), met = List<Guest>()
  for _ in names { met.push(new_guest(case, met, edit rng)) }
  expect Set.of(met.map(guest => guest.name)).size == names.size
  expect Set.of(met[..8].map(guest => guest.complaint)).size == 8
}

test "a guest has the case that was asked for, and a complaint to match" (case: Case, seed: u32) {
  var rng = random.new(seed)
  guest = new_guest(case, [], edit rng)
  expect guest.case == case and complaints(case.inconvenience).has(guest.complaint)
}
