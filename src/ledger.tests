test "each remedy costs its listed price" (ruling: Ruling) {
  for at, price in [0, 25, 60, 110, 200] {
    var ledger = Ledger.new(500)
    expect ledger.grant(Ruling { ..ruling, remedy: Remedy.all[at] })
    expect ledger.funds == 500 - price
  }
}

test "the last dollar can be spent, and then only apologies are left" (ruling: Ruling) {
  var ledger = Ledger.new(60)
  expect ledger.grant(Ruling { ..ruling, remedy: :dinner })
  expect not ledger.grant(Ruling { ..ruling, remedy: :breakfast })
  expect ledger.grant(Ruling { ..ruling, remedy: :apology })
  expect ledger.funds == 0 and ledger.rulings.size == 2
}
