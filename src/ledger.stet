// Each person's share, and the work that they've taken or been excused. These functions keep the
// totals in step with the rows that they add up.
import time { Date }
import ../share/period { Period }
import ./calendar
import ./change { Change, DivisionKey, Excusal, Share }
import ./fair
import ./promises {
  has_no_shares, is_share, equal_part, excused_error, is_shared_fairly, share_error, work_error,
}
import ./state { State }

pub fn share_of(db: State, id: Str) -> Int { db.share_totals.get(id) else 0 }
pub fn taken_by(db: State, id: Str) -> Int { db.taken_totals.get(id) else 0 }
pub fn excused_of(db: State, id: Str) -> Int { db.excused_totals.get(id) else 0 }

pub fn standing(db: State, id: Str) -> Int {
  share_of(db, id) - taken_by(db, id) - excused_of(db, id)
}

// The number of the latest turn that still counts for this person, or 0 if there's none.
pub fn last_turn(db: State, id: Str) -> Int {
  claim every change_id: Int {
    if turn_of(db, change_id, id) is some(number) { number <= result }
  }

  claim (any change_id: Int { turn_of(db, change_id, id) == result })
    or (result == 0 and every change_id: Int { turn_of(db, change_id, id) is none })

  latest = db.changes.all_by(it => it.turns).under(id).reversed().limit(1).values()
  latest.first()?.turn?.number else 0
}

// The number of a change's turn, if that's this person's.
spec fn turn_of(db: State, change_id: Int, id: Str) -> Int? {
  turn = try db.changes.row(change_id)?.turn
  if turn.reviewer_id == id { turn.number } else { none }
}

// Works out a division's shares afresh. That leaves out anyone who has since been recorded as away
// on its day.
pub fn reshare(edit db: State, key: DivisionKey) {
  claim is_shared_fairly(db, key)
  claim has_only_reshared(old db, db, key)
  claim every id: Text {
    if has_no_shares(old db, key)
        and db.divisions.row(key) is some(it)
        and not it.sharer_ids.has(id) {
      db.share_totals.row(id) == old db.share_totals.row(id)
    }
  }

  take_back_shares(edit db, key)
  division = db.divisions.get(key) else return
  change = db.changes.get(key.0) else panic("a change is never removed")
  present = division.sharer_ids.filter(id => not calendar.is_away(db, id, division.day))
  share_out(edit db, key, fair.weight(change.size), present, division.day)
}

// Removes each of a change's divisions, with its shares.
pub fn take_back_divisions(edit db: State, change_id: Int) {
  claim identical(db, State {
    ..old db,
    divisions: db.divisions,
    shares: db.shares,
    share_totals: db.share_totals,
  })

  claim db.divisions.has_same_origin(old db.divisions) and db.shares.has_same_origin(old db.shares)
  claim every key: DivisionKey {
    if key.0 == change_id {
      db.divisions.row(key) is none
    } else {
      identical(db.divisions.row(key), old db.divisions.row(key))
    }
  }

  claim every key: DivisionKey {
    if is_shared_fairly(old db, key) { is_shared_fairly(db, key) }
  }

  claim every id: Text { share_error(db, id) == share_error(old db, id) }

  for key in db.divisions.keys_in(:under(change_id)) {
    invariant every other: DivisionKey {
      other.0 == change_id or identical(db.divisions.row(other), old db.divisions.row(other))
    }

    db.divisions.remove(key)
    take_back_shares(edit db, key)
  }
}

// The divisions that were made on these days.
pub fn divided_during(db: State, period: Period) -> List<DivisionKey> {
  claim every key in result { db.divisions.row(key) is some(it) and period.covers(it.day) }
  claim every key: DivisionKey {
    if db.divisions.row(key) is some(it) and period.covers(it.day) { result.has(key) }
  }

  (first, last) = (Int(period.first.day_number()), Int(period.last.day_number()))
  db.divisions.all_by(it => it.day).from(first).through(last).keys()
}

fn share_out(edit db: State, key: DivisionKey, weight: Size, sharer_ids: [Text], day: Date) {
  proved require has_no_shares(db, key)
  claim sharer_ids.all_distinct(id => id)  // `insert` panics otherwise.
  claim every id: Text {
    is_share(db.shares.row((key.0, key.1, id)), id, equal_part(weight, sharer_ids, id), day)
  }

  claim has_only_reshared(old db, db, key)
  claim every id: Text {
    sharer_ids.has(id) or db.share_totals.row(id) == old db.share_totals.row(id)
  }

  if sharer_ids.is_empty() { return }
  parts = fair.divide(weight, sharer_ids.size)
  for i, id in sharer_ids {
    db.shares.insert((key.0, key.1, id), Share { person_id: id, units: parts[i], day })
    db.share_totals.put(id, share_of(db, id) + parts[i])
  }
}

fn take_back_shares(edit db: State, key: DivisionKey) {
  claim has_no_shares(db, key)
  claim has_only_reshared(old db, db, key)
  claim if has_no_shares(old db, key) { identical(db.share_totals, old db.share_totals) }

  for share_key in db.shares.all().under(key).keys() {
    share = db.shares.get(share_key) else continue
    db.shares.remove(share_key)
    db.share_totals.put(share.person_id, share_of(db, share.person_id) - share.units)
  }
}

// Whether only this division's shares are different, and the totals have followed them.
spec fn has_only_reshared(was: State, db: State, key: DivisionKey) -> Bool {
  identical(db, State { ..was, shares: db.shares, share_totals: db.share_totals })
    and db.shares.has_same_origin(was.shares)
    and (every other: (Int, Int, Text) {
      (other.0, other.1) == key or db.shares.row(other) == was.shares.row(other)
    })
    and (every id: Text { share_error(db, id) == share_error(was, id) })
}

pub fn excuse(edit db: State, key: DivisionKey, excusal: Excusal) {
  claim every id: Text { excused_error(db, id) == excused_error(old db, id) }

  db.excusals.insert(key, excusal)
  db.excused_totals.put(excusal.person_id, excused_of(db, excusal.person_id) + excusal.units)
}

pub fn take_back_excusals(edit db: State, change_id: Int) {
  claim identical(db, State { ..old db, excusals: db.excusals, excused_totals: db.excused_totals })
  claim db.excusals.has_same_origin(old db.excusals)
  claim every key: DivisionKey {
    if key.0 == change_id {
      db.excusals.row(key) is none
    } else {
      identical(db.excusals.row(key), old db.excusals.row(key))
    }
  }

  claim every id: Text { excused_error(db, id) == excused_error(old db, id) }

  for key in db.excusals.keys_in(:under(change_id)) {
    invariant every other: DivisionKey {
      other.0 == change_id or identical(db.excusals.row(other), old db.excusals.row(other))
    }

    excusal = db.excusals.get(key) else continue
    db.excusals.remove(key)
    db.excused_totals.put(excusal.person_id, excused_of(db, excusal.person_id) - excusal.units)
  }
}

// Saves a change, and moves the credit for it if its reviewer is different.
pub fn save(edit db: State, change_id: Int, change: Change) {
  // Whoever calls this, a new turn goes to someone who is eligible at that moment, and was due
  // before everyone else who is.
  proved require if change.turn is some(turn) and db.changes.row(change_id)?.turn != turn {
    promises.is_eligible(db, turn.reviewer_id, change, turn.day) and every other: Text {
      if promises.is_eligible(db, other, change, turn.day) {
        promises.is_due_before(db, turn.reviewer_id, other)
      }
    }
  }

  claim identical(db, State { ..old db, changes: db.changes, taken_totals: db.taken_totals })
  claim db.changes.differs_only_at(old db.changes, change_id)
    and identical(db.changes.row(change_id), some(change))
  claim every id: Text { work_error(db, id) == work_error(old db, id) }

  if db.changes.get(change_id) is some(saved) and saved.reviewer_id() is some(id) {
    db.taken_totals.put(id, taken_by(db, id) - fair.weight(saved.size))
  }

  if change.reviewer_id() is some(id) {
    db.taken_totals.put(id, taken_by(db, id) + fair.weight(change.size))
  }

  db.changes.put(change_id, change)
}
