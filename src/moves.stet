// How a review leaves its reviewer, to be dealt again.
import time { Date }
import ./calendar
import ./change { Change, Excusal, Turn }
import ./dealing_promises {
  has_only_dealt, is_kept_or_moved_on, leave_keeps_standings, standings_need_a_deal,
}
import ./fair
import ./ledger
import ./promises { excused_error, must_move_on, standing, work_error }
import ./state { State }

// An illness may only be recorded once it's over, so the day of the deal counts as well as today.
pub fn has_lapsed(db: State, turn: Turn, today: Date) -> Bool {
  claim result == promises.has_lapsed(db, turn, today)

  db.teammates.get(turn.reviewer_id)?.has_left == true
    or calendar.is_away(db, turn.reviewer_id, today)
    or calendar.is_away(db, turn.reviewer_id, turn.day)
}

// Whether this review would be excused if it were handed back today.
pub fn excuses_hand_back(db: State, change: Change, today: Date) -> Bool {
  change.turn is some(turn) and calendar.is_winding_down(db, turn.reviewer_id, today)
}

// Nobody should come back to a pile of reviews, or have an author wait until they do. The change is
// delayed, so that the pile doesn't just pass to a colleague.
pub fn move_on_if_lapsed(edit db: State, id: Int, now: Moment, today: Date) {
  proved require db.changes.row(id) is some(it) and it.is_open()
  claim has_only_dealt(old db, db, today)
  claim db.changes.differs_only_at(old db.changes, id)
  claim identical(db.divisions, old db.divisions) and is_kept_or_moved_on(old db, db, id)
  claim not must_move_on(db, id, today)
  claim leave_keeps_standings(old db, db, today)
  claim standings_need_a_deal(old db, db, today)

  change = db.changes.get(id) else return
  turn = change.turn else return
  if not has_lapsed(db, turn, today) { return }

  person_id = turn.reviewer_id
  has_left = db.teammates.get(person_id)?.has_left == true
  is_excused = not has_left and not calendar.is_away(db, person_id, turn.day)
  move_on(edit db, id, Change { ..change, is_delayed: true }, is_excused)
  db.record(id, now, if has_left { :reviewer_left(person_id) } else { :reviewer_away(person_id) })
}

// Takes a review from its reviewer, and leaves it waiting. Excusing them begins a new round.
pub fn move_on(edit db: State, id: Int, change: Change, is_excused: Bool) {
  spec ended = (id, change.round)
  proved require db.changes.row(id) is some(it) and identical(it, Change {
    ..change,
    handed_back_by: it.handed_back_by,
    is_delayed: it.is_delayed,
  })

  claim identical(db, State {
    ..old db,
    changes: db.changes,
    taken_totals: db.taken_totals,
    excusals: db.excusals,
    excused_totals: db.excused_totals,
  })

  claim db.changes.differs_only_at(old db.changes, id)
    and db.excusals.differs_only_at(old db.excusals, ended)
  claim db.changes.row(id) is some(it)
    and identical(it, Change { ..change, status: :waiting, turn: none, round: it.round })
    and it.round == change.round + (if is_excused { 1 } else { 0 })
  claim change.turn is some(held)
    and if is_excused {
      (old db).excusals.row(ended) is none
        and db.excusals.row(ended) is some(it)
        and it.person_id == held.reviewer_id
        and it.units == fair.weight(change.size)
        and it.day == held.day
    } else {
      identical(db.excusals, old db.excusals)
    }

  claim if promises.shares_are_fair(old db) { promises.shares_are_fair(db) }
  claim every person: Text {
    work_error(db, person) == work_error(old db, person)
      and excused_error(db, person) == excused_error(old db, person)
  }

  claim every person: Text {
    standing(db, person) == standing(old db, person)
      or (not is_excused and change.turn?.reviewer_id == person)
  }

  turn = change.turn else panic("only a review moves on")
  var moved = Change { ..change, status: :waiting, turn: none }
  if is_excused {
    units = fair.weight(change.size)
    excusal = Excusal { person_id: turn.reviewer_id, units, day: turn.day }
    ledger.excuse(edit db, (id, change.round), excusal)
    moved.round += 1
  }

  ledger.save(edit db, id, moved)
}
