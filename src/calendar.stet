// What day it is for the team, and who is at work on it.
import time { Date }
import tzdata
import zone { Zone }
import ../share/period { Period }
import ./promises
import ./state { State }

fn load_zone(name: Str) -> Zone { tzdata.load(name) else panic("only a known zone is saved") }

pub fn day_at(zone_name: Str, moment: Moment) -> Date { load_zone(zone_name).to_local(moment).date }

pub fn start_of(zone_name: Str, day: Date) -> Moment { load_zone(zone_name).start_of_day(day) }

pub fn end_of(zone_name: Str, day: Date) -> Moment {
  start_of(zone_name, day.plus_days(1) else panic("the year 9999 is over"))
}

pub fn absences_of(db: State, person_id: Str) -> List<Period> {
  db.absences.all().under(person_id).values()
}

pub fn is_away(db: State, person_id: Str, day: Date) -> Bool {
  claim result == promises.is_absent(db.absences, person_id, day)

  db.absences.all().under(person_id).to_list().any(((_, period)) => period.covers(day))
}

pub fn is_day_off(db: State, person_id: Str, day: Date) -> Bool {
  claim result == promises.is_off(db.teammates, person_id, day)

  db.teammates.get(person_id) is some(teammate) and not teammate.week.covers(day)
}

// The first day of the leave that this person is winding down for, if they are.
pub fn leave_ahead(db: State, person_id: Str, day: Date) -> Date? {
  claim (result is not none) == promises.is_winding_down(db.teammates, db.absences, person_id, day)

  reach = (try db.teammates.get(person_id)).week.days_to_next(day)
  starts = db.absences.all().under(person_id).to_list().map(((_, period)) => period.first)
  starts.filter(first => 0 < time.days_between(day, first) <= reach).min()
}

pub fn is_paused(db: State, person_id: Str, day: Date) -> Bool {
  claim result == promises.is_paused(db.pauses, person_id, day)

  db.pauses.get((person_id, day)) is some(pause) and not pause.is_resumed
}

// The next day of this person's week that isn't in an absence. It's none if they're away for good.
pub fn next_working_day(db: State, person_id: Str, today: Date) -> Date? {
  week = (try db.teammates.get(person_id)).week
  var day = try week.next_after(today)
  for absence in absences_of(db, person_id).sorted_by(it => it.first) {
    if absence.covers(day) { day = try week.next_after(absence.last) }
  }

  day
}
