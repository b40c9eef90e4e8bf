// What dealing and moving on claim to do to the tables. None of this runs, and it's written apart
// from the code that it judges, in the terms of promises.stet.
import time { Date }
import ./change { Change, Division, DivisionKey }
import ./fair
import ./moves { Cause }
import ./promises {
  delayed_count, excused_error, has_no_deal_coming, is_excusable, is_on_leave, is_passed_over,
  is_shared_fairly, leaves_nobody_out, share_error, standing, work_error,
}
import ./state { State }

// All that dealing may do to the tables. The proofs of `State.rules` rest on this.
pub spec fn has_only_dealt(was: State, db: State, today: Date) -> Bool {
  has_same_team = identical(db.teammates, was.teammates)
    and identical(db.absences, was.absences)
    and identical(db.absence_notes, was.absence_notes)
    and identical(db.pauses, was.pauses)
    and db.zone == was.zone
  is_same_transaction = db.changes.has_same_origin(was.changes)
    and db.divisions.has_same_origin(was.divisions)
    and db.shares.has_same_origin(was.shares)
    and db.excusals.has_same_origin(was.excusals)
  moves_are_fair = every id: Int {
    has_moved_fairly(was, was.changes.row(id), db.changes.row(id), today)
  }

  divisions_are_fair = every key: DivisionKey { was_divided_fairly(was, db, key, today) }
  shares_follow = every key: DivisionKey {
    if is_shared_fairly(was, key) {
      is_shared_fairly(db, key) and was_divided_when_dealt(was, db, key)
    }
  }

  excusals_follow = every key: DivisionKey { was_excused_fairly(was, db, key) }
  totals_follow = every id: Text {
    share_error(db, id) == share_error(was, id)
      and work_error(db, id) == work_error(was, id)
      and excused_error(db, id) == excused_error(was, id)
  }

  has_same_team
    and is_same_transaction
    and moves_are_fair
    and divisions_are_fair
    and shares_follow
    and excusals_follow
    and totals_follow
    and has_kept_history(was, db)
}

pub spec fn has_kept_history(was: State, db: State) -> Bool {
  db.history.has_same_origin(was.history) and every key: (Int, Int) {
    was.history.row(key) is none or identical(db.history.row(key), was.history.row(key))
  }
}

// Whether a change is untouched, or has only lapsed and so been delayed, gone to someone who could
// take it with room, or been delayed because nobody could.
spec fn has_moved_fairly(team: State, was: Change?, now: Change?, today: Date) -> Bool {
  if identical(now, was) { return true }
  (some(earlier), some(change)) = (was, now) else return false
  is_excused = earlier.turn is some(lapsed) and is_excusable(team, lapsed)
  earlier.is_open()
    and change.is_open()
    and change.author_id == earlier.author_id
    and change.title == earlier.title
    and change.link == earlier.link
    and change.size == earlier.size
    and change.handed_back_by == earlier.handed_back_by
    and change.round == earlier.round + (if is_excused { 1 } else { 0 })
    and (if earlier.turn is some(turn) {
      promises.has_lapsed(team, turn, today) and change.turn != turn
    })
    and (if change.turn is some(turn) {
      turn.day == today and promises.could_take_with_room(team, turn.reviewer_id, change, today)
    })
    and (if earlier.turn is not none {
      change.is_delayed
    } else if change.is_delayed != earlier.is_delayed {
      change.is_delayed
        and every id: Text { not promises.could_take_with_room(team, id, change, today) }
    })
}

// Whether an excusal is untouched, or is for the review whose move has just ended its round.
spec fn was_excused_fairly(was: State, db: State, key: DivisionKey) -> Bool {
  if was.changes.row(key.0) is some(earlier)
      and earlier.round == key.1
      and db.changes.row(key.0)?.round != key.1 {
    (some(turn), some(excusal)) = (earlier.turn, db.excusals.row(key)) else return false
    was.excusals.row(key) is none
      and excusal.person_id == turn.reviewer_id
      and excusal.units == fair.weight(earlier.size)
      and excusal.day == turn.day
  } else {
    identical(db.excusals.row(key), was.excusals.row(key))
  }
}

// Whether a division is untouched, or is only among those who could take it today with room.
spec fn was_divided_fairly(was: State, db: State, key: DivisionKey, today: Date) -> Bool {
  if identical(db.divisions.row(key), was.divisions.row(key)) { return true }
  (some(division), some(change)) = (db.divisions.row(key), was.changes.row(key.0)) else return false
  division.day == today
    and every id in division.sharer_ids { promises.could_take_with_room(was, id, change, today) }
}

// A change that's dealt ends up with sharers for its round. It's only divided then, and only if
// that round had none.
spec fn was_divided_when_dealt(was: State, db: State, key: DivisionKey) -> Bool {
  is_untouched = identical(db.divisions.row(key), was.divisions.row(key))
  is_dealt = db.changes.row(key.0)?.turn is some(turn) and was.changes.row(key.0)?.turn != turn
  if is_dealt and db.changes.row(key.0)?.round == key.1 {
    promises.has_sharers(was.absences, db.divisions.row(key))
      and (is_untouched or not promises.has_sharers(was.absences, was.divisions.row(key)))
  } else {
    is_untouched
  }
}

pub spec fn is_excusal_due(db: State, change: Change, cause: Cause, today: Date) -> Bool {
  turn = change.turn else return false
  if cause is :handed_back(_, _) {
    promises.is_winding_down(db.teammates, db.absences, turn.reviewer_id, today)
  } else {
    cause is :away and not promises.is_away(db.absences, turn.reviewer_id, turn.day)
  }
}

// Whether a review now waits, and is ruled out, delayed and in a new round just as its move calls
// for.
pub spec fn has_moved_on(was: Change, now: Change, cause: Cause, is_excused: Bool) -> Bool {
  turn = was.turn else return false
  is_handed_back = cause is :handed_back(_, _)
  identical(now, Change {
    ..was,
    status: :waiting,
    turn: none,
    handed_back_by: now.handed_back_by,
    round: now.round,
    is_delayed: was.is_delayed or is_excused or not is_handed_back,
  })
    and now.round == was.round + (if is_excused { 1 } else { 0 })
    and if is_handed_back {
      now.handed_back_by == was.handed_back_by + [turn.reviewer_id]
    } else {
      identical(now.handed_back_by, was.handed_back_by)
    }
}

pub spec fn is_kept_or_moved_on(was: State, db: State, id: Int) -> Bool {
  identical(db.changes.row(id), was.changes.row(id)) or db.changes.row(id)?.turn is none
}

// Nobody was dealt a delayed change beyond the limit, and nobody who still has room was left out of
// a division, unless they were winding down for it and someone in it wasn't.
pub spec fn has_minded_the_limit(was: State, db: State) -> Bool {
  is_within_limit = every id: Int {
    if db.changes.row(id) is some(change) and change.is_delayed and change.turn is some(turn) {
      identical(db.changes.row(id), was.changes.row(id)) or delayed_count(db, turn.reviewer_id) <= 3
    }
  }

  is_within_limit and every key: DivisionKey {
    if db.divisions.row(key) is some(division) and db.changes.row(key.0) is some(change) {
      identical(db.divisions.row(key), was.divisions.row(key))
        or leaves_nobody_out(db, change, division)
    }
  }
}

// No new review or share went to someone who would still be passed over for that change.
pub spec fn has_minded_winding_down(was: State, db: State, today: Date) -> Bool {
  opaque

  reviewers_fit = every id: Int {
    if db.changes.row(id) is some(change) and change.turn is some(turn) {
      identical(db.changes.row(id), was.changes.row(id))
        or not is_passed_over(db, turn.reviewer_id, change, today)
    }
  }

  reviewers_fit and every key: DivisionKey {
    if db.divisions.row(key) is some(division) and db.changes.row(key.0) is some(change) {
      identical(db.divisions.row(key), was.divisions.row(key))
        or every id in division.sharer_ids { not is_passed_over(db, id, change, today) }
    }
  }
}

// Whatever moves on, leave puts nobody further from their share, or nearer to it.
pub spec fn leave_keeps_standings(was: State, db: State, today: Date) -> Bool {
  every id: Text {
    if is_on_leave(was, id, today) { standing(db, id) == standing(was, id) }
  }
}

// Dealing makes no difference to someone who can take none of the changes that need it.
pub spec fn standings_need_a_deal(was: State, db: State, today: Date) -> Bool {
  opaque

  every id: Text {
    if has_no_deal_coming(was, id, today) {
      has_no_deal_coming(db, id, today) and standing(db, id) == standing(was, id)
    }
  }
}

// Whether no review was handed back or withdrawn, and the changes that have become delayed are just
// those that left their reviewers, or that nobody could take even with room.
pub spec fn has_delayed_fairly(was: State, db: State, day: Date) -> Bool {
  every change_id: Int {
    is_delayed_fairly(db, was.changes.row(change_id), db.changes.row(change_id), day)
  }
}

spec fn is_delayed_fairly(db: State, was: Change?, now: Change?, day: Date) -> Bool {
  change = now else return true
  earlier = was else return false
  if earlier.turn is some(turn) and change.turn != turn {
    return change.is_delayed
      and change.is_open()
      and change.handed_back_by == earlier.handed_back_by
  }

  if earlier.is_delayed { return change.is_delayed }
  if change.status is not :waiting { return not change.is_delayed }
  change.is_delayed and every id: Text { not promises.could_take_with_room(db, id, change, day) }
}

// A deal only ever takes up room, so those who were eligible for it still fit afterward.
pub proof fn eligibility_lasts(
  was: State,
  db: State,
  change: Change,
  dealt: Change,
  division: Division,
) {
  spec day = division.day

  require identical(db.teammates, was.teammates), identical(db.absences, was.absences)
  require identical(db.pauses, was.pauses)
  require every id: Text { delayed_count(was, id) <= delayed_count(db, id) }
  require identical(dealt, Change { ..change, status: dealt.status, turn: dealt.turn })
  require every id in division.sharer_ids { not is_passed_over(was, id, change, day) }
  require leaves_nobody_out(was, change, division)

  claim every id in division.sharer_ids { not is_passed_over(db, id, dealt, day) }
  claim leaves_nobody_out(db, dealt, division)

  // This step is only here to steady the proof.
  prove every id: Text {
    if promises.can_take(db, id, dealt, day) { promises.can_take(was, id, change, day) }
  }
}

// For the same reason, a later deal leaves nobody passed over who wasn't already.
pub proof fn winding_down_stays_minded(first: State, was: State, db: State, day: Date) {
  require has_only_dealt(was, db, day)
  require every id: Text { delayed_count(was, id) <= delayed_count(db, id) }
  require has_minded_winding_down(first, was, day), has_minded_winding_down(was, db, day)

  claim has_minded_winding_down(first, db, day)

  // This step is only here to steady the proof.
  prove every change_id: Int {
    if db.changes.row(change_id) is some(change) {
      was.changes.row(change_id) is some(earlier)
        and earlier.size == change.size
        and every id: Text {
          if promises.can_take(db, id, change, day) { promises.can_take(was, id, earlier, day) }
        }
    }
  }

  prove every change_id: Int {
    if db.changes.row(change_id) is some(change) and was.changes.row(change_id) is some(earlier) {
      every id: Text {
        if is_passed_over(db, id, change, day) { is_passed_over(was, id, earlier, day) }
      }
    }
  }
}

// Unless a hand-back has made room for a change that waits, or a deal was already due, what's dealt
// next can't affect its reviewer. They may have paused as well.
pub proof fn hand_back_brings_no_deal(was: State, db: State, id: Int, held: Change, day: Date) {
  spec person = held.turn?.reviewer_id else ""

  require identical(db.teammates, was.teammates), identical(db.absences, was.absences)
  require if promises.is_paused(was.pauses, person, day) {
    promises.is_paused(db.pauses, person, day)
  }

  require identical(was.changes.row(id), some(held)), held.status is :in_review
  require db.changes.differs_only_at(was.changes, id)
  require db.changes.row(id) is some(it) and it.status is :waiting and it.handed_back_by.has(person)

  claim if promises.is_all_settled(was, day)
      and not (held.is_delayed and promises.could_take_a_waiting_change(was, person, day)) {
    promises.has_no_deal_coming(db, person, day)
  }

  prove if not held.is_delayed { delayed_count(db, person) == delayed_count(was, person) }

  // This step is only here to steady the proof.
  prove every other: Change {
    if promises.could_take_with_room(db, person, other, day) {
      promises.could_take_with_room(was, person, other, day)
    }
  }
}
