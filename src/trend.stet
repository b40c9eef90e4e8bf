// Running totals, for drawing as a line.
import time { Date }
import ../share/period { Period }
import ./fair

pub data Amount { day: Date, units: Int }

const max_steps = 120  // A small chart can't show more.

// The total in points at the period's start, and then after each of its days. A long period has
// several days to a step.
pub fn running_totals(amounts: [Amount], period: Period) -> List<F64> {
  day_count = period.day_count()
  var steps = List.filled(min(day_count, max_steps), 0)
  for amount in amounts {
    // An amount can be dated tomorrow, if the team has just moved its time zone west.
    days_in = time.days_between(period.first, min(amount.day, period.last))
    steps[days_in * steps.size / day_count] += amount.units
  }

  var totals: List<F64> = [0.0], total = 0
  for units in steps {
    total += units
    totals.push(fair.to_points(total))
  }

  totals
}
