// The proofs take this for granted. An alarm that's set for the wrong moment leaves reviews with
// people who are away.
test "a day ends just when the date changes, in every zone" (day_of_decade: u16) {
  new_year = Date.of(2027, 1, 1) else panic("that's a date")
  day = new_year.plus_days(day_of_decade % 3653) else panic("so is that")
  for name in tzdata.names() {
    midnight = end_of(name, day)
    expect day_at(name, midnight - 1ms) == day and day_at(name, midnight) == day.plus_days(1)
  }
}

test "leave can run on to the last day that there is" {
  (first, end) = (
    Date.of(2027, 3, 1) else panic("that's a date"),
    Date.of(9999, 12, 31) else panic("so is that"),
  )
  var db = State {}
  db.absences.put(("bo", "a"), Period { first: first.plus_days(1) else first, last: end })
  db.absences.put(("bo", "b"), Period { first, last: first })
  expect away_through(db, "bo", each(first, end)) == end and away_through(db, "cy", first) is none
}
