// Gives changes their reviewers. No mutation does that itself: each records what has happened, and
// then calls `settle`.
import time { Date }
import server/saved_state { Tx }
import ./calendar
import ./change { Change, Division, Turn }
import ./fair { Candidate }
import ./ledger
import ./state { State }

// Brings every open change up to date with who is here, oldest first. This also runs at midnight,
// when absences begin and end.
pub fn settle(edit db: State, now: Moment) {
  today = calendar.day_at(db.zone, now)
  open = db.changes.all_by(it => it.open).keys()
  for id in open { release_if_gone(edit db, id, now, today) }
  for id in open { deal(edit db, id, now, today) }
  db.alarms.put("midnight", calendar.end_of(db.zone, today))
}

pub fn settle_at_alarm(edit db: State, edit tx: Tx, _name: Str) { settle(edit db, tx.now) }

// Nobody should come back to a pile of reviews, or have an author wait until they do.
fn release_if_gone(edit db: State, id: Int, now: Moment, today: Date) {
  change = db.changes.get(id) else return
  reviewer_id = change.reviewer_id() else return
  has_left = db.teammates.get(reviewer_id)?.has_left == true
  if not has_left and not calendar.is_away(db, reviewer_id, today) { return }

  ledger.save(edit db, id, Change { ..change, status: :waiting, turn: none })
  db.record(
    id,
    now,
    if has_left { :reviewer_left(reviewer_id) } else { :reviewer_away(reviewer_id) },
  )
}

// Whether this person is present and eligible.
pub fn can_take(db: State, id: Str, change: Change, today: Date) -> Bool {
  db.teammates.get(id) is some(teammate)
    and teammate.takes_reviews()
    and id != change.author_id
    and not change.handed_back_by.has(id)
    and not calendar.is_away(db, id, today)
}

// Everyone who can take the change, in the order that they're due.
fn line_for(db: State, change: Change, today: Date) -> List<Candidate> {
  able = db.teammates.all().keys().filter(id => can_take(db, id, change, today))
  by_seniority = able.sorted_by(id => db.teammates.get(id)?.invited_at else Moment.epoch())
  fair.line_up(by_seniority.map(id => candidate(db, id)))
}

fn candidate(db: State, id: Str) -> Candidate {
  Candidate { id, shortfall: ledger.shortfall(db, id), last_turn: ledger.last_turn(db, id) }
}

// Divides a change's weight, unless that was done when it was dealt before, and then assigns it.
fn deal(edit db: State, id: Int, now: Moment, today: Date) {
  change = db.changes.get(id) else return
  if change.status is not :waiting { return }
  if db.shares.count_under(id) == 0 {
    sharer_ids = line_for(db, change, today).map(it => it.id)
    if sharer_ids.is_empty() { return }
    db.divisions.put(id, Division { day: today, sharer_ids })
    ledger.reshare(edit db, id)
  }

  assign(edit db, id, change, now, today)
}

fn assign(edit db: State, id: Int, change: Change, now: Moment, today: Date) {
  line = line_for(db, change, today)
  first = line.first() else return
  db.turns_dealt += 1
  turn = Turn { number: db.turns_dealt, reviewer_id: first.id, dealt_at: now, day: today }
  ledger.save(edit db, id, Change { ..change, status: :in_review, turn })
  db.record(id, now, :dealt(line))
}
