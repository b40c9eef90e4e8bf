// Gives changes their reviewers. No mutation does that itself: each records what has happened, and
// then calls `settle`.
import time { Date }
import server/saved_state { Tx }
import ./calendar
import ./change { Change, Division, DivisionKey, Turn }
import ./dealing_promises {
  eligibility_lasts, has_kept_history, has_minded_the_limit, has_minded_winding_down,
  has_only_dealt, is_kept_or_moved_on, leave_keeps_standings, standings_need_a_deal,
  winding_down_stays_minded,
}
import ./eligibility { eligible_for, is_winding_down_for }
import ./fair { Candidate }
import ./ledger
import ./moves
import ./promises {
  delayed_count, is_due_before, is_eligible, is_shared_fairly, must_be_dealt, must_be_delayed,
  must_move_on, share_error, standing, work_error,
}
import ./state { State }

// Brings every open change up to date with who is here, oldest first. This also runs at midnight,
// when absences and days off begin and end, and pauses end.
pub fn settle(edit db: State, now: Moment) {
  spec day = calendar.day_at(old db.zone, now)
  claim has_only_dealt(old db, db, day)
  claim has_minded_the_limit(old db, db)
  claim has_minded_winding_down(old db, db, day)
  claim every id: Int {
    not must_move_on(db, id, day) and not must_be_dealt(db, id, day) and not must_be_delayed(db, id)
  }

  claim leave_keeps_standings(old db, db, day)
  claim standings_need_a_deal(old db, db, day)
  claim db.alarms.row("midnight") == calendar.end_of(db.zone, day)

  today = calendar.day_at(db.zone, now)
  open = db.changes.all_by(it => it.open).keys()
  prove every i in 0..open.size {
    every j in i..open.size { open[i] <= open[j] }
  }

  prove every id: Int {
    if db.changes.row(id) is some(it) and it.is_open() { open.has(id) }
  }

  for done, id in open {
    invariant has_only_dealt(old db, db, today)
    invariant every other: Int {
      if must_move_on(db, other, today) { open[done..].has(other) }
    }

    invariant every other: Int {
      if db.changes.row(other)?.status == :waiting { open.has(other) }
    }

    invariant identical(db.divisions, old db.divisions)
    invariant every other: Int { is_kept_or_moved_on(old db, db, other) }

    invariant leave_keeps_standings(old db, db, today)
    invariant standings_need_a_deal(old db, db, today)

    moves.move_on_if_lapsed(edit db, id, now, today)
  }

  for done, id in open {
    invariant has_only_dealt(old db, db, today)
    invariant has_minded_the_limit(old db, db)
    invariant has_minded_winding_down(old db, db, today)
    invariant every other: Int { not must_move_on(db, other, today) }
    invariant every other: Int {
      if must_be_dealt(db, other, today) or must_be_delayed(db, other) { open[done..].has(other) }
    }

    invariant leave_keeps_standings(old db, db, today)
    invariant standings_need_a_deal(old db, db, today)

    prove every later in open[done..] { id <= later }
    spec undealt = db
    deal(edit db, id, now, today)

    // This is only here to steady the proof, which otherwise needs the longest search.
    proof winding_down_stays_minded(old db, undealt, db, today)
  }

  db.alarms.put("midnight", calendar.end_of(db.zone, today))
}

pub fn settle_at_alarm(edit db: State, edit tx: Tx, _name: Str) { settle(edit db, tx.now) }

// These people, in the order that they're due.
fn line_of(db: State, ids: [Text]) -> List<Candidate> {
  claim result.size == ids.size
  claim every it in result { ids.has(it.id) }
  claim every other in ids { is_due_before(db, result[0].id, other) }

  fair.line_up(ids.map(id => candidate(db, id)))
}

fn candidate(db: State, id: Str) -> Candidate {
  Candidate { id, standing: ledger.standing(db, id), last_turn: ledger.last_turn(db, id) }
}

// Divides a change's weight, unless that has been done in this round, and then assigns it. If
// nobody can take it, it's delayed.
fn deal(edit db: State, id: Int, now: Moment, today: Date) {
  // No change takes the room that an older one is waiting for.
  proved require every older: Int {
    if older < id { not must_be_dealt(db, older, today) }
  }

  claim has_only_dealt(old db, db, today)
  claim db.changes.differs_only_at(old db.changes, id)
  claim has_minded_the_limit(old db, db)
  claim has_minded_winding_down(old db, db, today)
  claim every person: Text {
    delayed_count(old db, person)
      <= delayed_count(db, person)
      <= max(delayed_count(old db, person), 3)
  }

  claim not must_be_dealt(db, id, today) and not must_be_delayed(db, id)
  claim if must_move_on(db, id, today) { must_move_on(old db, id, today) }
  claim standings_need_a_deal(old db, db, today)

  // It makes no difference to anyone who isn't eligible, as when they're away or have no room.
  claim every person: Text {
    standing(db, person) == standing(old db, person)
      or (old db.changes.row(id) is some(it) and is_eligible(old db, person, it, today))
  }

  change = db.changes.get(id) else return
  if change.status is not :waiting { return }
  sharer_ids = eligible_for(db, change, today)
  if sharer_ids.is_empty() {
    if not change.is_delayed {
      ledger.save(edit db, id, Change { ..change, is_delayed: true })
    }

    return
  }

  prove is_eligible(db, sharer_ids[0], change, today)
  spec division = Division { day: today, sharer_ids }
  divide_if_unshared(edit db, (id, change.round), Division { day: today, sharer_ids })
  assign(edit db, id, change, now, today)
  proof eligibility_lasts(old db, db, change, db.changes.row(id) else change, division)
}

// Makes this round's division, unless it has one that someone still has a share from.
fn divide_if_unshared(edit db: State, key: DivisionKey, division: Division) {
  claim identical(db, State {
    ..old db,
    divisions: db.divisions,
    shares: db.shares,
    share_totals: db.share_totals,
  })

  claim db.divisions.differs_only_at(old db.divisions, key)
    and db.shares.has_same_origin(old db.shares)
  spec earlier = (old db).divisions.row(key)
  claim identical(db.divisions.row(key), earlier)
    or identical(db.divisions.row(key), some(division))
  claim if is_shared_fairly(old db, key) {
    identical(
      db.divisions.row(key),
      if promises.has_sharers(db.absences, earlier) { earlier } else { some(division) },
    )
  }

  claim every other: DivisionKey {
    if is_shared_fairly(old db, other) { is_shared_fairly(db, other) }
  }

  claim every id: Text { share_error(db, id) == share_error(old db, id) }
  claim every id: Text {
    division.sharer_ids.has(id) or db.share_totals.row(id) == old db.share_totals.row(id)
  }

  proof promises.sharers_have_shares(db, key)
  if db.shares.count_under(key) > 0 { return }
  db.divisions.put(key, division)
  ledger.reshare(edit db, key)
}

fn assign(edit db: State, id: Int, change: Change, now: Moment, today: Date) {
  proved require identical(db.changes.row(id), some(change)) and change.status is :waiting
  proved require any person: Text { is_eligible(db, person, change, today) }
  claim identical(db, State {
    ..old db,
    changes: db.changes,
    taken_totals: db.taken_totals,
    turns_dealt: db.turns_dealt,
    history: db.history,
  })

  claim db.changes.differs_only_at(old db.changes, id) and has_kept_history(old db, db)
  claim db.changes.row(id) is some(dealt)
    and dealt.turn is some(turn)
    and turn.day == today
    and identical(dealt, Change { ..change, status: :in_review, turn })
    and is_eligible(old db, turn.reviewer_id, change, today)
  claim every person: Text {
    is_theirs = db.changes.row(id)?.turn?.reviewer_id == person
    work_error(db, person) == work_error(old db, person)
      and (is_theirs or standing(db, person) == standing(old db, person))
  }

  claim every person: Text {
    delayed_count(old db, person)
      <= delayed_count(db, person)
      <= max(delayed_count(old db, person), 3)
  }

  // If anyone is eligible, it goes to someone who is, and nobody who is was due before them.
  claim every other: Text {
    if is_eligible(old db, other, change, today) {
      db.changes.row(id)?.turn is some(turn)
        and is_eligible(old db, turn.reviewer_id, change, today)
        and is_due_before(old db, turn.reviewer_id, other)
    }
  }

  line = line_of(db, eligible_for(db, change, today))
  first = line.first() else return
  db.turns_dealt += 1
  turn = Turn { number: db.turns_dealt, reviewer_id: first.id, dealt_at: now, day: today }
  ledger.save(edit db, id, Change { ..change, status: :in_review, turn })
  is_winding_down = is_winding_down_for(db, first.id, change, today)
  db.record(id, now, if is_winding_down { :dealt_while_winding_down(line) } else { :dealt(line) })
}
