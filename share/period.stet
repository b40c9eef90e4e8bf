// A run of whole days, including its first and its last.
import json { Json }
import time { Date }

pub data Period { first: Date, last: Date } where first <= last

pub Period is Json  // The page may be sent all of a saved one.

pub fn Period.covers(self, day: Date) -> Bool { @first <= day and day <= @last }

pub fn Period.overlaps(self, other: Period) -> Bool {
  @first <= other.last and other.first <= @last
}

pub fn Period.day_count(self) -> Int { time.days_between(@first, @last) + 1 }
pub fn Period.days(self) -> List<Date> { @first.through(@last) }

// The days that are in both periods, if there are any.
pub fn Period.within(self, other: Period) -> Period? {
  if not @overlaps(other) { return none }
  Period { first: max(@first, other.first), last: min(@last, other.last) }
}
