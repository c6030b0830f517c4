const records = [Window { first: 12, last: 20 }, Window { first: 10, last: 15 }]

fn chosen(from: time.DayNumber?, to: time.DayNumber?) -> Window? {
  Dates { from: from.map(time.Date.from_day_number), to: to.map(time.Date.from_day_number) }.window(
    records
  )
}

test "a missing end is the first or last day of any station" {
  expect chosen(none, none) == Window { first: 10, last: 20 }
  expect chosen(5, none) == Window { first: 5, last: 20 }
  expect chosen(none, 11) == Window { first: 10, last: 11 }
  expect chosen(14, 30) == Window { first: 14, last: 30 }
}

test "a missing end is the given one if that would leave no days" {
  expect chosen(21, none) == Window { first: 21, last: 21 }
  expect chosen(none, -3) == Window { first: -3, last: -3 }
}

expect Dates {}.window([]) is none
