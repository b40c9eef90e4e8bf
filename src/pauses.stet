// Pausing for the rest of today. Nothing here takes a person from the page, so people can only
// pause and resume themselves.
import calls
import time { Date }
import zone
import server/backend { Tx }
import ./calendar
import ./dealing
import ./promises
import ./state { State }
import ./teammate { Pause }

export mutation pause(edit db: State, edit tx: Tx) {
  begin(edit db, tx.user_id, calendar.day_at(db.zone, tx.now))
  dealing.settle(edit db, tx.now)
}

// The day still counts toward the limit.
export mutation resume(edit db: State, edit tx: Tx) {
  today = calendar.day_at(db.zone, tx.now)
  _ = db.pauses.update((tx.user_id, today), it => { it.is_resumed = true })
  dealing.settle(edit db, tx.now)
}

pub fn begin(edit db: State, id: Str, today: Date) {
  // The rules on saved data would be kept by refusing everyone, so this says who gets through too.
  claim succeeds == promises.may_pause(old db, id, today)
  claim identical(db, State { ..old db, pauses: db.pauses })
  claim db.pauses.differs_only_at(old db.pauses, (id, today))
  claim if succeeds {
    promises.is_paused(db.pauses, id, today)
      and ((old db).pauses.row((id, today)) is not none
        or not promises.is_third_pause(db.pauses, id, today))
  } else {
    identical(db, old db)
  }

  if refusal(db, id, today) is some(reason) { fail calls.invalid(reason) }
  db.pauses.put((id, today), Pause {})
  prove every key: (Text, Date) {
    promises.is_near(db.pauses, key, id, today) == promises.is_near(old db.pauses, key, id, today)
  }
}

// Returns why this person can't pause today, or none if they can.
pub fn refusal(db: State, id: Str, today: Date) -> Text? {
  claim (result is none) == promises.may_pause(db, id, today)

  if calendar.is_away(db, id, today) { return "You can't pause while you're away." }
  if db.teammates.get(id)?.is_on_rota != true {
    return "You can't pause while you're off the rota."
  }

  if calendar.is_day_off(db, id, today) { return "You can't pause on your day off." }
  if limit_allows(db, id, today) { return none }
  date = zone.format("%b %-d, %Y", first_allowed(db, id, today).start_of_day())
  "Nobody may pause on more than two of any seven days. You can pause again on {date}."
}

// A day only counts once.
fn limit_allows(db: State, id: Str, day: Date) -> Bool {
  claim result == promises.limit_allows(db.pauses, id, day)

  db.pauses.has((id, day)) or not is_third_pause(db, id, day)
}

// Later days count too, since a new time zone can move the date back.
pub fn is_third_pause(db: State, id: Str, day: Date) -> Bool {
  claim result == promises.is_third_pause(db.pauses, id, day)

  keys = db.pauses.keys_in(:under(id))
  prove every key: (Text, Date) {
    keys.has(key) == (key.0 == id and db.pauses.row(key) is not none)
  }

  near = keys.filter(key => are_close(key.1, day))
  prove every key: (Text, Date) { near.has(key) == promises.is_near(db.pauses, key, id, day) }
  prove every key in near { promises.is_near(db.pauses, key, id, day) }

  near.any(one => near.any(other => are_close(one.1, other.1)))
}

fn are_close(one: Date, other: Date) -> Bool {
  claim result == promises.are_close(one, other)

  0 < time.days_between(one, other).abs() < 7
}

fn first_allowed(db: State, id: Str, today: Date) -> Date {
  claim today <= result and promises.limit_allows(db.pauses, id, result)
  claim every day: Date {
    if today <= day and day < result { not promises.limit_allows(db.pauses, id, day) }
  }

  var day = today
  while not limit_allows(db, id, day) { day = day.plus_days(1) else panic("the year 9999 is over") }
  day
}
