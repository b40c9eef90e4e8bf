// Pausing for the rest of today. Nothing here takes a person from the page, so people can only
// pause and resume themselves.
import calls
import time { Date }
import zone
import server/backend { Tx }
import ./calendar
import ./dealing
import ./promises
import ./state { State }
import ./teammate { Pause }

export mutation pause(edit db: State, edit tx: Tx) {
  begin(edit db, tx.user_id, calendar.day_at(db.zone, tx.now))
  dealing.settle(edit db, tx.now)
}

// The day still counts toward the limit.
export mutation resume(edit db: State, edit tx: Tx) {
  today = calendar.day_at(db.zone, tx.now)
  _ = db.pauses.update((tx.user_id, today), it => { it.is_resumed = true })
  dealing.settle(edit db, tx.now)
}

pub fn begin(edit db: State, id: Str, today: Date) {
  // The rules on saved data would be kept by refusing everyone, so this says who gets through too.
  claim succeeds == promises.may_pause(old db, id, today)
  claim if succeeds { promises.is_paused(db.pauses, id, today) }

  if refusal(db, id, today) is some(reason) { fail calls.invalid(reason) }
  db.pauses.put((id, today), Pause {})
}

// Returns why this person can't pause today, or none if they can.
pub fn refusal(db: State, id: Str, today: Date) -> Text? {
  claim (result is none) == promises.may_pause(db, id, today)

  if calendar.is_away(db, id, today) { return "You can't pause while you're away." }
  if db.teammates.get(id)?.is_on_rota != true {
    return "You can't pause while you're off the rota."
  }

  if calendar.is_day_off(db, id, today) { return "You can't pause on your day off." }
  if limit_allows(db, id, today) { return none }
  date = zone.format("%b %-d, %Y", first_allowed(db, id, today).start_of_day())
  "Nobody may pause on more than two of any seven days. You can pause again on {date}."
}

// Later days count too, since a new time zone can move the date back.
fn limit_allows(db: State, id: Str, day: Date) -> Bool {
  claim result == promises.limit_allows(db.pauses, id, day)

  if db.pauses.has((id, day)) { return true }
  offsets = db.pauses.keys_in(:under(id)).map(key => time.days_between(day, key.1))
  near = offsets.filter(it => -7 < it < 7)
  not near.any(one => near.any(other => one < other and max(other, 0) - min(one, 0) < 7))
}

fn first_allowed(db: State, id: Str, today: Date) -> Date {
  claim today <= result and promises.limit_allows(db.pauses, id, result)
  claim every day: Date {
    if today <= day and day < result { not promises.limit_allows(db.pauses, id, day) }
  }

  var day = today
  while not limit_allows(db, id, day) { day = day.plus_days(1) else panic("the year 9999 is over") }
  day
}
