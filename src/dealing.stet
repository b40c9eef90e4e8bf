// Gives changes their reviewers. No mutation does that itself: each records what has happened, and
// then calls `settle`.
import time { Date }
import server/saved_state { Tx }
import ./calendar
import ./change { Change, Division, Happening, Turn }
import ./fair { Candidate }
import ./ledger
import ./state { State }

// Brings every open change up to date with who is here, oldest first. This also runs at midnight,
// when absences begin and end.
pub fn settle(edit db: State, now: Moment) {
  today = calendar.day_at(db.zone, now)
  open = db.changes.all_by(it => it.open).keys()
  for id in open { release_if_gone(edit db, id, now, today) }
  for id in open { deal(edit db, id, now, today) }
  db.alarms.put("midnight", calendar.end_of(db.zone, today))
}

pub fn settle_at_alarm(edit db: State, edit tx: Tx, _name: Str) { settle(edit db, tx.now) }

// Nobody should come back to a pile of reviews, or have an author wait until they do.
fn release_if_gone(edit db: State, id: Int, now: Moment, today: Date) {
  change = db.changes.get(id) else return
  reviewer_id = change.reviewer_id() else return
  if not is_gone(db, reviewer_id, today) { return }

  ledger.save(edit db, id, Change { ..change, status: :waiting, turn: none })
  cause: Happening = if db.teammates.get(reviewer_id)?.has_left == true {
    :reviewer_left(reviewer_id)
  } else {
    :reviewer_away(reviewer_id)
  }

  db.record(id, now, cause)
}

pub fn is_gone(db: State, id: Str, today: Date) -> Bool {
  spec has_left = db.teammates.row(id) is some(it) and it.has_left
  claim result == (has_left or calendar.is_away(db, id, today))

  db.teammates.get(id)?.has_left == true or calendar.is_away(db, id, today)
}

// Whether this person is present and eligible.
pub fn can_take(db: State, id: Str, change: Change, today: Date) -> Bool {
  spec is_active =
    db.teammates.row(id) is some(it) and it.is_on_rota and it.has_accepted and not it.has_left
  spec is_barred = id == change.author_id or change.handed_back_by.has(id)
  claim result == (is_active and not is_barred and not calendar.is_away(db, id, today))

  db.teammates.get(id) is some(teammate)
    and teammate.takes_reviews()
    and id != change.author_id
    and not change.handed_back_by.has(id)
    and not calendar.is_away(db, id, today)
}

// Everyone who can take the change, in the order that they were invited.
fn able_to_take(db: State, change: Change, today: Date) -> List<Text> {
  claim every id: Text { result.has(id) == can_take(db, id, change, today) }

  able = db.teammates.all().keys().filter(id => can_take(db, id, change, today))
  able.sorted_by(id => db.teammates.get(id)?.invited_at else Moment.epoch())
}

// These people, in the order that they're due.
fn line_of(db: State, ids: [Text]) -> List<Candidate> {
  claim result.size == ids.size
  claim every it in result { ids.has(it.id) }
  claim every other in ids { is_due_before(db, result[0].id, other) }

  fair.line_up(ids.map(id => candidate(db, id)))
}

fn candidate(db: State, id: Str) -> Candidate {
  Candidate { id, shortfall: ledger.shortfall(db, id), last_turn: ledger.last_turn(db, id) }
}

// Divides a change's weight, unless that was done when it was dealt before, and then assigns it.
fn deal(edit db: State, id: Int, now: Moment, today: Date) {
  change = db.changes.get(id) else return
  if change.status is not :waiting { return }
  if db.shares.count_under(id) == 0 {
    sharer_ids = able_to_take(db, change, today)
    if sharer_ids.is_empty() { return }
    db.divisions.put(id, Division { day: today, sharer_ids })
    ledger.reshare(edit db, id)
  }

  assign(edit db, id, change, now, today)
}

fn assign(edit db: State, id: Int, change: Change, now: Moment, today: Date) {
  // If anyone can take it, it goes to someone who can, and nobody who can was due before them.
  claim every other: Text {
    if can_take(old db, other, change, today) {
      db.changes.row(id)?.turn is some(turn)
        and can_take(old db, turn.reviewer_id, change, today)
        and is_due_before(old db, turn.reviewer_id, other)
    }
  }

  line = line_of(db, able_to_take(db, change, today))
  first = line.first() else return
  db.turns_dealt += 1
  turn = Turn { number: db.turns_dealt, reviewer_id: first.id, dealt_at: now, day: today }
  ledger.save(edit db, id, Change { ..change, status: :in_review, turn })
  db.record(id, now, :dealt(line))
}

// Whether `id` is further below their share than `other`, or is tied and has waited as long.
spec fn is_due_before(db: State, id: Str, other: Str) -> Bool {
  below = (db.share_totals.row(id) else 0) - (db.taken_totals.row(id) else 0)
  other_below = (db.share_totals.row(other) else 0) - (db.taken_totals.row(other) else 0)
  below > other_below
    or (below == other_below and ledger.last_turn(db, id) <= ledger.last_turn(db, other))
}
