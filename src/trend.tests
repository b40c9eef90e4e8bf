fn first_days(count: time.DayNumber) -> Period {
  Period { first: Date.from_day_number(1), last: Date.from_day_number(count) }
}

fn point_on(day: time.DayNumber) -> Amount {
  Amount { day: Date.from_day_number(day), units: fair.weight(:small) }
}

test "each day adds its amounts, whatever order they come in" {
  expect running_totals([point_on(3), point_on(1), point_on(3)], first_days(3))
    == [0.0, 1.0, 1.0, 3.0]
  expect running_totals([], first_days(1)) == [0.0, 0.0]
}

test "an amount that's dated tomorrow counts today" {
  expect running_totals([point_on(2)], first_days(1)) == [0.0, 1.0]
}

test "a long period has several days to a step" {
  totals = running_totals([point_on(3), point_on(4), point_on(360)], first_days(360))
  expect totals.size == 121 and totals[..3] == [0.0, 1.0, 2.0] and totals[119..] == [2.0, 3.0]
}
