// What the tests of the parts, in resort/, share.
import ./fixtures { visitor }

const ann = 0
const bob = 1
const cat = 2

// The three have the same case, but only Ann got dinner. Hers is ruling 0.
fn three_guests(budget: Size = 500) -> Resort {
  var resort = Resort.new(budget)
  expect resort.settle(visitor("Ann"), :dinner)
  expect resort.settle(visitor("Bob"), :breakfast)
  expect resort.settle(visitor("Cat"), :apology)
  resort
}
