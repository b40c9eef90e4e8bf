fn order(candidates: [(Str, Int, Int)]) -> Text {
  line =
    line_up(candidates.map(((id, standing, last_turn)) => Candidate { id, standing, last_turn }))
  line.map(it => it.id).join(" ")
}

test "whoever is furthest below their share is first, however recent their last turn" {
  expect order([("ann", -4, 1), ("bo", 3, 9), ("cy", 1, 0)]) == "bo cy ann"
  expect order([("ann", -4, 1), ("bo", -2, 9)]) == "bo ann"
  expect order([]) == ""
}

test "a tie goes to whoever has waited longest" {
  expect order([("ann", 2, 7), ("bo", 2, 3), ("cy", 2, 0)]) == "cy bo ann"
  expect order([("cy", 0, 0), ("ann", 0, 0)]) == "cy ann"
}

test "a weight divides exactly among up to 22 people" {
  (size, count) = (each(ChangeSize.all), each(1..=22))
  expect divide(weight(size), count).all(part => part * count == weight(size))
}

expect divide(11, 3) == [5, 3, 3]
expect ChangeSize.all.map(size => to_points(weight(size))) == [1.0, 3.0, 8.0]
