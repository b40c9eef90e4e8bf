// How figures are put into words, so that every screen says them the same way.

pub fn points(amount: F64) -> Text {
  text = amount.to_fixed(1)
  text.strip_suffix(".0") else text
}

// `shortfall` is someone's share less the work that they've taken, in points.
pub fn standing(shortfall: F64) -> Text {
  gap = points(shortfall.abs())
  if gap == "0" { return "Even" }
  if shortfall > 0.0 { "{gap} below" } else { "{gap} above" }
}

expect [points(8.0), points(10.0), points(2.6667)] == ["8", "10", "2.7"]
expect [standing(1.5), standing(-4.0), standing(-0.04)] == ["1.5 below", "4 above", "Even"]
