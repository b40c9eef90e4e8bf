// The weekdays that someone works.
import json { Json }
import time { Date }

// `number` is as in `Date.weekday`.
pub table Weekday | number: Int | label: Str {
  monday          | 1           | "Monday"
  tuesday         | 2           | "Tuesday"
  wednesday       | 3           | "Wednesday"
  thursday        | 4           | "Thursday"
  friday          | 5           | "Friday"
  saturday        | 6           | "Saturday"
  sunday          | 7           | "Sunday"
}

pub data Week { days: List<Weekday> } where 1 <= days.size <= 7, "Choose from one to seven days."

// The page may be sent all of a saved week.
pub Weekday is Json
pub Week is Json

pub const all_seven = Week {
  days: [:monday, :tuesday, :wednesday, :thursday, :friday, :saturday, :sunday],
}

// Whether a day is worked, given its number. Day 0 was a Thursday.
pub spec fn is_worked(week: Week, day_number: Int) -> Bool {
  opaque

  any it in week.days { it.number == (day_number + 3).floor_mod(7) + 1 }
}

pub fn Week.covers(self, day: Date) -> Bool {
  claim result == is_worked(self, day.day_number())

  @days.any(it => it.number == day.weekday())
}

// How many days after `day` the next one that's worked comes, from 1 to 7.
pub fn Week.days_to_next(self, day: Date) -> Int {
  spec today = Int(day.day_number())
  claim 1 <= result <= 7 and is_worked(self, today + result)
  claim every between in today + 1..today + result { not is_worked(self, between) }

  weekday = day.weekday()
  prove weekday == (today + 3).floor_mod(7) + 1

  waits =
    @days.map(it => if it.number > weekday { it.number - weekday } else { it.number + 7 - weekday })
  waits.min() else panic("a week has a day")
}

pub fn Week.next_after(self, day: Date) -> Date? { day.plus_days(@days_to_next(day)) }
