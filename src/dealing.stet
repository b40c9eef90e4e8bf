// Gives changes their reviewers. No mutation does that itself: each records what has happened, and
// then calls `settle`.
import time { Date }
import ./change { Change, Turn }
import ./fair { Candidate }
import ./ledger
import ./state { State }

// Deals every waiting change that someone can take, oldest first.
pub fn settle(edit db: State, now: Moment) {
  today = db.day_at(now)
  for id in db.changes.all_by(it => it.open).keys() { deal(edit db, id, now, today) }
}

// Whether this person is present and eligible.
pub fn can_take(db: State, id: Str, change: Change) -> Bool {
  db.teammates.get(id) is some(teammate)
    and teammate.takes_reviews()
    and id != change.author_id
    and not change.handed_back_by.has(id)
}

// Everyone who can take the change, in the order that they're due.
fn line_for(db: State, change: Change) -> List<Candidate> {
  able = db.teammates.all().keys().filter(id => can_take(db, id, change))
  by_seniority = able.sorted_by(id => db.teammates.get(id)?.invited_at else Moment.epoch())
  fair.line_up(by_seniority.map(id => candidate(db, id)))
}

fn candidate(db: State, id: Str) -> Candidate {
  shortfall = ledger.share_of(db, id) - ledger.taken_by(db, id)
  Candidate { id, shortfall, last_turn: ledger.last_turn(db, id) }
}

// Divides a change's weight, unless that was done when it was dealt before, and then assigns it.
fn deal(edit db: State, id: Int, now: Moment, today: Date) {
  change = db.changes.get(id) else return
  if change.status is not :waiting { return }
  if db.shares.count_under(id) == 0 {
    ledger.share_out(edit db, id, change, line_for(db, change).map(it => it.id), today)
  }

  assign(edit db, id, change, now, today)
}

fn assign(edit db: State, id: Int, change: Change, now: Moment, today: Date) {
  line = line_for(db, change)
  first = line.first() else return
  db.turns_dealt += 1
  turn = Turn { number: db.turns_dealt, reviewer_id: first.id, dealt_at: now, day: today }
  ledger.save(edit db, id, Change { ..change, status: :in_review, turn })
  db.record(id, now, :dealt(line))
}
