import ../fixtures { middling, visitor }

test "a guest is here on as many days as they have nights" {
  (nights, expected) = each((1, "Tue"), (2, "Tue Wed"), (7, "Tue Wed Thu Fri Sat Sun"))
  var resort = Resort.new(0), days = List<Text>()
  expect resort.start_next_day()
  expect resort.settle(visitor("Ann", Case { ..middling, nights }), :apology)
  loop {
    if resort.is_staying(ann) { days.push(resort.today.title.first_bytes(3)) }
    if not resort.start_next_day() { break }
  }

  expect days.join(" ") == expected
}
