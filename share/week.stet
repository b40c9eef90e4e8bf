// The weekdays that someone works.
import json { Json }
import time { Date }

// `number` is as in `Date.weekday`.
pub table Weekday | number: Int | label: Str {
  monday          | 1           | "Monday"
  tuesday         | 2           | "Tuesday"
  wednesday       | 3           | "Wednesday"
  thursday        | 4           | "Thursday"
  friday          | 5           | "Friday"
  saturday        | 6           | "Saturday"
  sunday          | 7           | "Sunday"
}

pub data Week { days: List<Weekday> } where 1 <= days.size <= 7, "Choose from one to seven days."

// The page may be sent all of a saved week.
pub Weekday is Json
pub Week is Json

pub const all_seven = Week {
  days: [:monday, :tuesday, :wednesday, :thursday, :friday, :saturday, :sunday],
}

pub fn Week.covers(self, day: Date) -> Bool { @days.any(it => it.number == day.weekday()) }

// How many days after `day` the next one that's worked comes, from 1 to 7.
pub fn Week.days_to_next(self, day: Date) -> Int {
  for ahead in 1..7 {
    if @days.any(it => it.number % 7 == (day.weekday() + ahead) % 7) { return ahead }
  }

  7
}

pub fn Week.next_after(self, day: Date) -> Date? { day.plus_days(@days_to_next(day)) }
