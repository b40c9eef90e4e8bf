// What day it is for the team, and who is at work on it.
import time { Date }
import tzdata
import zone { Zone }
import ../share/period { Period }
import ../share/week { Week }
import ./promises
import ./state { State }

fn load_zone(name: Str) -> Zone { tzdata.load(name) else panic("only a known zone is saved") }

pub fn day_at(zone_name: Str, moment: Moment) -> Date { load_zone(zone_name).to_local(moment).date }

pub fn start_of(zone_name: Str, day: Date) -> Moment { load_zone(zone_name).start_of_day(day) }

pub fn end_of(zone_name: Str, day: Date) -> Moment {
  start_of(zone_name, day.plus_days(1) else panic("the year 9999 is over"))
}

pub fn absences_of(db: State, person_id: Str) -> List<Period> {
  db.absences.all().under(person_id).values()
}

pub fn is_away(db: State, person_id: Str, day: Date) -> Bool {
  claim result == promises.is_away(db.absences, person_id, day)

  absences_of(db, person_id).any(it => it.covers(day))
}

// The last of the unbroken run of days away that includes today, which may span several absences.
pub fn away_through(db: State, person_id: Str, today: Date) -> Date? {
  claim promises.ends_leave(db.absences, person_id, today, result)

  periods = absences_of(db, person_id).sorted_by(it => it.first)
  prove every day: Date {
    promises.is_away(db.absences, person_id, day) == periods.any(it => it.covers(day))
  }

  var last: Date? = none
  for done, period in periods {
    invariant if last is some(end) {
      today <= end and every day: Date {
        if today <= day and day <= end { promises.is_away(db.absences, person_id, day) }
      }
    }

    invariant every i in 0..done { not goes_on(periods[i], last, today) }

    if goes_on(period, last, today) { last = period.last }
  }

  last
}

// Whether a period covers the day after `last`, or today if there's no `last` yet.
fn goes_on(period: Period, last: Date?, today: Date) -> Bool {
  end = last else return period.covers(today)
  time.days_between(end, period.first) <= 1 and end < period.last
}

pub fn is_day_off(db: State, person_id: Str, day: Date) -> Bool {
  claim result == promises.is_day_off(db.teammates, person_id, day)

  db.teammates.get(person_id) is some(teammate) and not teammate.week.covers(day)
}

pub fn is_winding_down(db: State, person_id: Str, day: Date) -> Bool {
  claim result == promises.is_winding_down(db.teammates, db.absences, person_id, day)

  leave_ahead(db, person_id, day) is not none
}

// The first day of the leave that this person is winding down for, if they are.
pub fn leave_ahead(db: State, person_id: Str, day: Date) -> Date? {
  claim (result is not none) == promises.is_winding_down(db.teammates, db.absences, person_id, day)

  week = (try db.teammates.get(person_id)).week
  absences = db.absences.all().under(person_id).to_list()
  coming = absences.filter(((_, period)) => comes_next(week, day, period.first))
  prove every key: (Text, Text) {
    if key.0 == person_id
        and db.absences.row(key) is some(it)
        and promises.comes_next(week, day, it.first) {
      coming.has((key, it))
    }
  }

  prove coming.is_empty()
    or (coming[0].0.0 == person_id
      and db.absences.row(coming[0].0) is some(it)
      and promises.comes_next(week, day, it.first))
  prove coming.is_empty() != promises.is_winding_down(db.teammates, db.absences, person_id, day)

  coming.map(((_, period)) => period.first).min()
}

// Whether `later` is after `day`, and no later than the week's next day.
fn comes_next(week: Week, day: Date, later: Date) -> Bool {
  claim result == promises.comes_next(week, day, later)

  0 < time.days_between(day, later) <= week.days_to_next(day)
}

pub fn is_paused(db: State, person_id: Str, day: Date) -> Bool {
  claim result == promises.is_paused(db.pauses, person_id, day)

  db.pauses.get((person_id, day)) is some(pause) and not pause.is_resumed
}

// The next day of this person's week that isn't in an absence. It's none if they're away for good.
pub fn next_working_day(db: State, person_id: Str, today: Date) -> Date? {
  week = (try db.teammates.get(person_id)).week
  var day = try week.next_after(today)
  for absence in absences_of(db, person_id).sorted_by(it => it.first) {
    if absence.covers(day) { day = try week.next_after(absence.last) }
  }

  day
}
