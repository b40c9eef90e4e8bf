// How a review leaves its reviewer, to be dealt again.
import time { Date }
import ./calendar
import ./change { Change, Excusal, HandBack, Happening, Reason, Turn }
import ./dealing_promises {
  has_kept_history, has_moved_on, has_only_dealt, is_excusal_due, is_kept_or_moved_on,
  leave_keeps_standings, standings_need_a_deal,
}
import ./fair
import ./ledger
import ./promises { excused_error, must_move_on, standing, work_error }
import ./state { State }

// Why a review moves on. It's handed back, or else has lapsed as its reviewer is away or has left.
pub type Cause = handed_back(by_id: Text, reason: Reason) | away | left

// An illness may only be recorded once it's over, so the day of the deal counts as well as today.
pub fn has_lapsed(db: State, turn: Turn, today: Date) -> Bool {
  claim result == promises.has_lapsed(db, turn, today)

  db.teammates.get(turn.reviewer_id)?.has_left == true
    or calendar.is_away(db, turn.reviewer_id, today)
    or calendar.is_away(db, turn.reviewer_id, turn.day)
}

// Nobody should come back to a pile of reviews, or have an author wait until they do.
pub fn move_on_if_lapsed(edit db: State, id: Int, now: Moment, today: Date) {
  proved require db.changes.row(id) is some(it) and it.is_open()
  claim has_only_dealt(old db, db, today)
  claim db.changes.differs_only_at(old db.changes, id)
  claim identical(db.divisions, old db.divisions) and is_kept_or_moved_on(old db, db, id)
  claim not must_move_on(db, id, today)
  claim leave_keeps_standings(old db, db, today)
  claim standings_need_a_deal(old db, db, today)

  change = db.changes.get(id) else return
  turn = change.turn else return
  if not has_lapsed(db, turn, today) { return }

  has_left = db.teammates.get(turn.reviewer_id)?.has_left == true
  move_on(edit db, id, change, if has_left { :left } else { :away }, now, today)
}

// Does all that it takes for a review to leave its reviewer, and leaves it waiting.
pub fn move_on(edit db: State, id: Int, change: Change, cause: Cause, now: Moment, today: Date) {
  spec ended = (id, change.round)
  spec is_due = is_excusal_due(old db, change, cause, today)
  proved require identical(db.changes.row(id), some(change))
  claim identical(db, State {
    ..old db,
    changes: db.changes,
    taken_totals: db.taken_totals,
    excusals: db.excusals,
    excused_totals: db.excused_totals,
    history: db.history,
  })

  claim db.changes.differs_only_at(old db.changes, id)
    and db.excusals.differs_only_at(old db.excusals, ended)
    and has_kept_history(old db, db)
  claim db.changes.row(id) is some(it) and has_moved_on(change, it, cause, is_due)
  claim change.turn is some(held)
    and if is_due {
      (old db).excusals.row(ended) is none
        and db.excusals.row(ended) is some(it)
        and it.person_id == held.reviewer_id
        and it.units == fair.weight(change.size)
        and it.day == held.day
    } else {
      identical(db.excusals, old db.excusals)
    }

  claim if promises.shares_are_fair(old db) { promises.shares_are_fair(db) }
  claim every person: Text {
    work_error(db, person) == work_error(old db, person)
      and excused_error(db, person) == excused_error(old db, person)
  }

  claim every person: Text {
    standing(db, person) == standing(old db, person)
      or (not is_due and change.turn?.reviewer_id == person)
  }

  turn = change.turn else panic("only a review moves on")
  is_excused = match cause {
    :handed_back(_, _) => excuses_hand_back(db, turn, today)
    :away => not calendar.is_away(db, turn.reviewer_id, turn.day)
    :left => false
  }

  var waiting = Change { ..change, status: :waiting, turn: none }
  if cause is :handed_back(_, _) { waiting.handed_back_by.push(turn.reviewer_id) }

  // This keeps the reviews of someone who goes from all passing to one colleague.
  if is_excused or cause is (:away | :left) { waiting.is_delayed = true }

  // A new round has the weight divided once more.
  if is_excused {
    units = fair.weight(change.size)
    excusal = Excusal { person_id: turn.reviewer_id, units, day: turn.day }
    ledger.excuse(edit db, (id, change.round), excusal)
    waiting.round += 1
  }

  ledger.save(edit db, id, waiting)
  db.record(id, now, happening(cause, turn.reviewer_id))
}

// Whether this review would be excused if it were handed back today.
pub fn excuses_hand_back(db: State, turn: Turn, today: Date) -> Bool {
  calendar.is_winding_down(db, turn.reviewer_id, today)
}

fn happening(cause: Cause, reviewer_id: Str) -> Happening {
  match cause {
    :handed_back(by_id, reason) => :handed_back(HandBack { reviewer_id, by_id, reason })
    :away => :reviewer_away(reviewer_id)
    :left => :reviewer_left(reviewer_id)
  }
}
