// Gives changes their reviewers. No mutation does that itself: each records what has happened, and
// then calls `settle`.
import time { Date }
import server/saved_state { Tx }
import ../share/delays { max_delayed }
import ./calendar
import ./change { Change, Division, DivisionKey, Excusal, Turn }
import ./fair { Candidate }
import ./ledger
import ./promises {
  delayed_count, excused_error, has_no_deal_coming, is_due_before, is_eligible, is_excusable,
  is_on_leave, must_be_dealt, is_shared_fairly, is_passed_over, must_move_on, must_be_delayed,
  leaves_nobody_out, share_error, standing, work_error,
}
import ./state { State }

// Brings every open change up to date with who is here, oldest first. This also runs at midnight,
// when absences and days off begin and end, and pauses end.
pub fn settle(edit db: State, now: Moment) {
  spec day = calendar.day_at(old db.zone, now)
  claim has_only_dealt(old db, db, day)
  claim has_minded_the_limit(old db, db)
  claim has_minded_winding_down(old db, db, day)
  claim every id: Int {
    not must_move_on(db, id, day) and not must_be_dealt(db, id, day) and not must_be_delayed(db, id)
  }

  claim leave_keeps_standings(old db, db, day)
  claim standings_need_a_deal(old db, db, day)
  claim db.alarms.row("midnight") == calendar.end_of(db.zone, day)

  today = calendar.day_at(db.zone, now)
  open = db.changes.all_by(it => it.open).keys()
  prove every i in 0..open.size {
    every j in i..open.size { open[i] <= open[j] }
  }

  prove every id: Int {
    if db.changes.row(id) is some(it) and it.is_open() { open.has(id) }
  }

  for done, id in open {
    invariant has_only_dealt(old db, db, today)
    invariant every other: Int {
      if must_move_on(db, other, today) { open[done..].has(other) }
    }

    invariant every other: Int {
      if db.changes.row(other)?.status == :waiting { open.has(other) }
    }

    invariant identical(db.divisions, old db.divisions)
    invariant every other: Int { is_kept_or_moved_on(old db, db, other) }

    invariant leave_keeps_standings(old db, db, today)
    invariant standings_need_a_deal(old db, db, today)

    move_on_if_lapsed(edit db, id, now, today)
  }

  for done, id in open {
    invariant has_only_dealt(old db, db, today)
    invariant has_minded_the_limit(old db, db)
    invariant has_minded_winding_down(old db, db, today)
    invariant every other: Int { not must_move_on(db, other, today) }
    invariant every other: Int {
      if must_be_dealt(db, other, today) or must_be_delayed(db, other) { open[done..].has(other) }
    }

    invariant leave_keeps_standings(old db, db, today)
    invariant standings_need_a_deal(old db, db, today)

    prove every later in open[done..] { id <= later }
    deal(edit db, id, now, today)
  }

  db.alarms.put("midnight", calendar.end_of(db.zone, today))
}

pub fn settle_at_alarm(edit db: State, edit tx: Tx, _name: Str) { settle(edit db, tx.now) }

// Nobody should come back to a pile of reviews, or have an author wait until they do. The change is
// delayed, so that the pile doesn't just pass to a colleague.
fn move_on_if_lapsed(edit db: State, id: Int, now: Moment, today: Date) {
  proved require db.changes.row(id) is some(it) and it.is_open()
  claim has_only_dealt(old db, db, today)
  claim db.changes.differs_only_at(old db.changes, id)
  claim identical(db.divisions, old db.divisions) and is_kept_or_moved_on(old db, db, id)
  claim not must_move_on(db, id, today)
  claim leave_keeps_standings(old db, db, today)
  claim standings_need_a_deal(old db, db, today)

  change = db.changes.get(id) else return
  turn = change.turn else return
  if not has_lapsed(db, turn, today) { return }

  person_id = turn.reviewer_id
  has_left = db.teammates.get(person_id)?.has_left == true
  is_excused = not has_left and not calendar.is_away(db, person_id, turn.day)
  move_on(edit db, id, Change { ..change, is_delayed: true }, is_excused)
  db.record(id, now, if has_left { :reviewer_left(person_id) } else { :reviewer_away(person_id) })
}

// Takes a review from its reviewer, and leaves it waiting. Excusing them begins a new round.
pub fn move_on(edit db: State, id: Int, change: Change, is_excused: Bool) {
  spec ended = (id, change.round)
  proved require db.changes.row(id) is some(it) and identical(it, Change {
    ..change,
    handed_back_by: it.handed_back_by,
    is_delayed: it.is_delayed,
  })

  claim identical(db, State {
    ..old db,
    changes: db.changes,
    taken_totals: db.taken_totals,
    excusals: db.excusals,
    excused_totals: db.excused_totals,
  })

  claim db.changes.differs_only_at(old db.changes, id)
    and db.excusals.differs_only_at(old db.excusals, ended)
  claim db.changes.row(id) is some(it)
    and identical(it, Change { ..change, status: :waiting, turn: none, round: it.round })
    and it.round == change.round + (if is_excused { 1 } else { 0 })
  claim change.turn is some(held)
    and if is_excused {
      (old db).excusals.row(ended) is none
        and db.excusals.row(ended) is some(it)
        and it.person_id == held.reviewer_id
        and it.units == fair.weight(change.size)
        and it.day == held.day
    } else {
      identical(db.excusals, old db.excusals)
    }

  claim if promises.shares_are_fair(old db) { promises.shares_are_fair(db) }
  claim every person: Text {
    work_error(db, person) == work_error(old db, person)
      and excused_error(db, person) == excused_error(old db, person)
  }

  claim every person: Text {
    standing(db, person) == standing(old db, person)
      or (not is_excused and change.turn?.reviewer_id == person)
  }

  turn = change.turn else panic("only a review moves on")
  var moved = Change { ..change, status: :waiting, turn: none }
  if is_excused {
    units = fair.weight(change.size)
    excusal = Excusal { person_id: turn.reviewer_id, units, day: turn.day }
    ledger.excuse(edit db, (id, change.round), excusal)
    moved.round += 1
  }

  ledger.save(edit db, id, moved)
}

// Whether this review would be excused if it were handed back today.
pub fn excuses_hand_back(db: State, change: Change, today: Date) -> Bool {
  change.turn is some(turn) and calendar.is_winding_down(db, turn.reviewer_id, today)
}

// An illness may only be recorded once it's over, so the day of the deal counts as well as today.
pub fn has_lapsed(db: State, turn: Turn, today: Date) -> Bool {
  claim result == promises.has_lapsed(db, turn, today)

  db.teammates.get(turn.reviewer_id)?.has_left == true
    or calendar.is_away(db, turn.reviewer_id, today)
    or calendar.is_away(db, turn.reviewer_id, turn.day)
}

// Whether this person can take the change, even if they would be passed over for it.
pub fn can_take(db: State, id: Str, change: Change, today: Date) -> Bool {
  claim result == promises.can_take(db, id, change, today)

  has_room(db, id, change) and could_take_with_room(db, id, change, today)
}

fn has_room(db: State, id: Str, change: Change) -> Bool {
  not change.is_delayed or db.changes.count_by(it => it.delayed, id) < max_delayed
}

// The same as `can_take`, but for the limit on delayed changes.
pub fn could_take_with_room(db: State, id: Str, change: Change, today: Date) -> Bool {
  claim result == promises.could_take_with_room(db, id, change, today)

  db.teammates.get(id) is some(teammate)
    and teammate.takes_reviews()
    and id != change.author_id
    and not change.handed_back_by.has(id)
    and not calendar.is_away(db, id, today)
    and not calendar.is_day_off(db, id, today)
    and not calendar.is_paused(db, id, today)
}

// Whether a change only waits because those who could take it hold too many delayed ones.
pub fn waits_for_room(db: State, change: Change, today: Date) -> Bool {
  change.status is :waiting and db.teammates.all().keys().any(id => {
    not has_room(db, id, change) and could_take_with_room(db, id, change, today)
  })
}

// Winding down only counts for a medium or large change.
pub fn is_winding_down_for(db: State, id: Str, change: Change, today: Date) -> Bool {
  claim result == promises.is_winding_down_for(db, id, change, today)

  change.size is not :small and calendar.is_winding_down(db, id, today)
}

// Everyone who is present and eligible, in the order that they were invited.
fn eligible_for(db: State, change: Change, today: Date) -> List<Text> {
  claim every id: Text { result.has(id) == is_eligible(db, id, change, today) }
  claim leaves_nobody_out(db, change, Division { day: today, sharer_ids: result })

  // Winding down never makes a change wait.
  claim result.is_empty() == every id: Text { not promises.can_take(db, id, change, today) }

  takers = db.teammates.all().keys().filter(id => can_take(db, id, change, today))
  preferred = takers.filter(id => not is_winding_down_for(db, id, change, today))
  prove every id: Text { takers.has(id) == promises.can_take(db, id, change, today) }
  prove every id: Text {
    preferred.has(id)
      == (takers.has(id) and not promises.is_winding_down_for(db, id, change, today))
  }

  prove preferred.is_empty() or preferred.has(preferred[0])
  prove takers.is_empty() or takers.has(takers[0])

  eligible = if preferred.is_empty() { takers } else { preferred }
  eligible.sorted_by(id => db.teammates.get(id)?.invited_at else Moment.epoch())
}

// These people, in the order that they're due.
fn line_of(db: State, ids: [Text]) -> List<Candidate> {
  claim result.size == ids.size
  claim every it in result { ids.has(it.id) }
  claim every other in ids { is_due_before(db, result[0].id, other) }

  fair.line_up(ids.map(id => candidate(db, id)))
}

fn candidate(db: State, id: Str) -> Candidate {
  Candidate { id, standing: ledger.standing(db, id), last_turn: ledger.last_turn(db, id) }
}

// Divides a change's weight, unless that has been done in this round, and then assigns it. If
// nobody can take it, it's delayed.
fn deal(edit db: State, id: Int, now: Moment, today: Date) {
  // No change takes the room that an older one is waiting for.
  proved require every older: Int {
    if older < id { not must_be_dealt(db, older, today) }
  }

  claim has_only_dealt(old db, db, today)
  claim db.changes.differs_only_at(old db.changes, id)
  claim has_minded_the_limit(old db, db)
  claim has_minded_winding_down(old db, db, today)
  claim every person: Text {
    delayed_count(old db, person)
      <= delayed_count(db, person)
      <= max(delayed_count(old db, person), 3)
  }

  claim not must_be_dealt(db, id, today) and not must_be_delayed(db, id)
  claim if must_move_on(db, id, today) { must_move_on(old db, id, today) }
  claim standings_need_a_deal(old db, db, today)

  // It makes no difference to anyone who isn't eligible, as when they're away or have no room.
  claim every person: Text {
    standing(db, person) == standing(old db, person)
      or (old db.changes.row(id) is some(it) and is_eligible(old db, person, it, today))
  }

  change = db.changes.get(id) else return
  if change.status is not :waiting { return }
  sharer_ids = eligible_for(db, change, today)
  if sharer_ids.is_empty() {
    if not change.is_delayed {
      ledger.save(edit db, id, Change { ..change, is_delayed: true })
    }

    return
  }

  prove is_eligible(db, sharer_ids[0], change, today)
  spec division = Division { day: today, sharer_ids }
  divide_if_unshared(edit db, (id, change.round), Division { day: today, sharer_ids })
  assign(edit db, id, change, now, today)
  proof eligibility_lasts(old db, db, change, db.changes.row(id) else change, division)
}

// A deal only ever takes up room, so those who were eligible for it still fit afterward.
proof fn eligibility_lasts(
  was: State,
  db: State,
  change: Change,
  dealt: Change,
  division: Division,
) {
  spec day = division.day

  require identical(db.teammates, was.teammates), identical(db.absences, was.absences)
  require identical(db.pauses, was.pauses)
  require every id: Text { delayed_count(was, id) <= delayed_count(db, id) }
  require identical(dealt, Change { ..change, status: dealt.status, turn: dealt.turn })
  require every id in division.sharer_ids { not is_passed_over(was, id, change, day) }
  require leaves_nobody_out(was, change, division)

  claim every id in division.sharer_ids { not is_passed_over(db, id, dealt, day) }
  claim leaves_nobody_out(db, dealt, division)

  prove every id: Text {
    if promises.can_take(db, id, dealt, day) { promises.can_take(was, id, change, day) }
  }
}

// Makes this round's division, unless it has one that someone still has a share from.
fn divide_if_unshared(edit db: State, key: DivisionKey, division: Division) {
  claim identical(db, State {
    ..old db,
    divisions: db.divisions,
    shares: db.shares,
    share_totals: db.share_totals,
  })

  claim db.divisions.differs_only_at(old db.divisions, key)
    and db.shares.has_same_origin(old db.shares)
  spec earlier = (old db).divisions.row(key)
  claim identical(db.divisions.row(key), earlier)
    or identical(db.divisions.row(key), some(division))
  claim if is_shared_fairly(old db, key) {
    identical(
      db.divisions.row(key),
      if promises.has_sharers(db.absences, earlier) { earlier } else { some(division) },
    )
  }

  claim every other: DivisionKey {
    if is_shared_fairly(old db, other) { is_shared_fairly(db, other) }
  }

  claim every id: Text { share_error(db, id) == share_error(old db, id) }
  claim every id: Text {
    division.sharer_ids.has(id) or db.share_totals.row(id) == old db.share_totals.row(id)
  }

  proof promises.sharers_have_shares(db, key)
  if db.shares.count_under(key) > 0 { return }
  db.divisions.put(key, division)
  ledger.reshare(edit db, key)
}

fn assign(edit db: State, id: Int, change: Change, now: Moment, today: Date) {
  proved require identical(db.changes.row(id), some(change)) and change.status is :waiting
  proved require any person: Text { is_eligible(db, person, change, today) }
  claim identical(db, State {
    ..old db,
    changes: db.changes,
    taken_totals: db.taken_totals,
    turns_dealt: db.turns_dealt,
    history: db.history,
  })

  claim db.changes.differs_only_at(old db.changes, id) and has_kept_history(old db, db)
  claim db.changes.row(id) is some(dealt)
    and dealt.turn is some(turn)
    and turn.day == today
    and identical(dealt, Change { ..change, status: :in_review, turn })
    and is_eligible(old db, turn.reviewer_id, change, today)
  claim every person: Text {
    is_theirs = db.changes.row(id)?.turn?.reviewer_id == person
    work_error(db, person) == work_error(old db, person)
      and (is_theirs or standing(db, person) == standing(old db, person))
  }

  claim every person: Text {
    delayed_count(old db, person)
      <= delayed_count(db, person)
      <= max(delayed_count(old db, person), 3)
  }

  // If anyone is eligible, it goes to someone who is, and nobody who is was due before them.
  claim every other: Text {
    if is_eligible(old db, other, change, today) {
      db.changes.row(id)?.turn is some(turn)
        and is_eligible(old db, turn.reviewer_id, change, today)
        and is_due_before(old db, turn.reviewer_id, other)
    }
  }

  line = line_of(db, eligible_for(db, change, today))
  first = line.first() else return
  db.turns_dealt += 1
  turn = Turn { number: db.turns_dealt, reviewer_id: first.id, dealt_at: now, day: today }
  ledger.save(edit db, id, Change { ..change, status: :in_review, turn })
  is_winding_down = is_winding_down_for(db, first.id, change, today)
  db.record(id, now, if is_winding_down { :dealt_while_winding_down(line) } else { :dealt(line) })
}

// Whatever moves on, leave puts nobody further from their share, or nearer to it.
spec fn leave_keeps_standings(was: State, db: State, today: Date) -> Bool {
  every id: Text {
    if is_on_leave(was, id, today) { standing(db, id) == standing(was, id) }
  }
}

// Dealing makes no difference to someone who can take none of the changes that need it.
spec fn standings_need_a_deal(was: State, db: State, today: Date) -> Bool {
  opaque

  every id: Text {
    if has_no_deal_coming(was, id, today) {
      has_no_deal_coming(db, id, today) and standing(db, id) == standing(was, id)
    }
  }
}

// All that dealing may do to the tables. The proofs of `State.rules` rest on this.
spec fn has_only_dealt(was: State, db: State, today: Date) -> Bool {
  has_same_team = identical(db.teammates, was.teammates)
    and identical(db.absences, was.absences)
    and identical(db.absence_notes, was.absence_notes)
    and identical(db.pauses, was.pauses)
    and db.zone == was.zone
  is_same_transaction = db.changes.has_same_origin(was.changes)
    and db.divisions.has_same_origin(was.divisions)
    and db.shares.has_same_origin(was.shares)
    and db.excusals.has_same_origin(was.excusals)
  moves_are_fair = every id: Int {
    has_moved_fairly(was, was.changes.row(id), db.changes.row(id), today)
  }

  divisions_are_fair = every key: DivisionKey { was_divided_fairly(was, db, key, today) }
  shares_follow = every key: DivisionKey {
    if is_shared_fairly(was, key) {
      is_shared_fairly(db, key) and was_divided_when_dealt(was, db, key)
    }
  }

  excusals_follow = every key: DivisionKey { was_excused_fairly(was, db, key) }
  totals_follow = every id: Text {
    share_error(db, id) == share_error(was, id)
      and work_error(db, id) == work_error(was, id)
      and excused_error(db, id) == excused_error(was, id)
  }

  has_same_team
    and is_same_transaction
    and moves_are_fair
    and divisions_are_fair
    and shares_follow
    and excusals_follow
    and totals_follow
    and has_kept_history(was, db)
}

spec fn has_kept_history(was: State, db: State) -> Bool {
  db.history.has_same_origin(was.history) and every key: (Int, Int) {
    was.history.row(key) is none or identical(db.history.row(key), was.history.row(key))
  }
}

// Whether a change is untouched, or has only lapsed and so been delayed, gone to someone who could
// take it with room, or been delayed because nobody could.
spec fn has_moved_fairly(team: State, was: Change?, now: Change?, today: Date) -> Bool {
  if identical(now, was) { return true }
  (some(earlier), some(change)) = (was, now) else return false
  is_excused = earlier.turn is some(lapsed) and is_excusable(team, lapsed)
  earlier.is_open()
    and change.is_open()
    and change.author_id == earlier.author_id
    and change.title == earlier.title
    and change.link == earlier.link
    and change.size == earlier.size
    and change.handed_back_by == earlier.handed_back_by
    and change.round == earlier.round + (if is_excused { 1 } else { 0 })
    and (if earlier.turn is some(turn) {
      promises.has_lapsed(team, turn, today) and change.turn != turn
    })
    and (if change.turn is some(turn) {
      turn.day == today and promises.could_take_with_room(team, turn.reviewer_id, change, today)
    })
    and (if earlier.turn is not none {
      change.is_delayed
    } else if change.is_delayed != earlier.is_delayed {
      change.is_delayed
        and every id: Text { not promises.could_take_with_room(team, id, change, today) }
    })
}

spec fn is_kept_or_moved_on(was: State, db: State, id: Int) -> Bool {
  identical(db.changes.row(id), was.changes.row(id)) or db.changes.row(id)?.turn is none
}

// Nobody was dealt a delayed change beyond the limit, and nobody who still has room was left out of
// a division, unless they were winding down for it and someone in it wasn't.
spec fn has_minded_the_limit(was: State, db: State) -> Bool {
  is_within_limit = every id: Int {
    if db.changes.row(id) is some(change) and change.is_delayed and change.turn is some(turn) {
      identical(db.changes.row(id), was.changes.row(id)) or delayed_count(db, turn.reviewer_id) <= 3
    }
  }

  is_within_limit and every key: DivisionKey {
    if db.divisions.row(key) is some(division) and db.changes.row(key.0) is some(change) {
      identical(db.divisions.row(key), was.divisions.row(key))
        or leaves_nobody_out(db, change, division)
    }
  }
}

// No new review or share went to someone who would still be passed over for that change.
spec fn has_minded_winding_down(was: State, db: State, today: Date) -> Bool {
  opaque

  reviewers_fit = every id: Int {
    if db.changes.row(id) is some(change) and change.turn is some(turn) {
      identical(db.changes.row(id), was.changes.row(id))
        or not is_passed_over(db, turn.reviewer_id, change, today)
    }
  }

  reviewers_fit and every key: DivisionKey {
    if db.divisions.row(key) is some(division) and db.changes.row(key.0) is some(change) {
      identical(db.divisions.row(key), was.divisions.row(key))
        or every id in division.sharer_ids { not is_passed_over(db, id, change, today) }
    }
  }
}

// Whether an excusal is untouched, or is for the review whose move has just ended its round.
spec fn was_excused_fairly(was: State, db: State, key: DivisionKey) -> Bool {
  if was.changes.row(key.0) is some(earlier)
      and earlier.round == key.1
      and db.changes.row(key.0)?.round != key.1 {
    (some(turn), some(excusal)) = (earlier.turn, db.excusals.row(key)) else return false
    was.excusals.row(key) is none
      and excusal.person_id == turn.reviewer_id
      and excusal.units == fair.weight(earlier.size)
      and excusal.day == turn.day
  } else {
    identical(db.excusals.row(key), was.excusals.row(key))
  }
}

// Whether a division is untouched, or is only among those who could take it today with room.
spec fn was_divided_fairly(was: State, db: State, key: DivisionKey, today: Date) -> Bool {
  if identical(db.divisions.row(key), was.divisions.row(key)) { return true }
  (some(division), some(change)) = (db.divisions.row(key), was.changes.row(key.0)) else return false
  division.day == today
    and every id in division.sharer_ids { promises.could_take_with_room(was, id, change, today) }
}

// A change that's dealt ends up with sharers for its round. It's only divided then, and only if
// that round had none.
spec fn was_divided_when_dealt(was: State, db: State, key: DivisionKey) -> Bool {
  is_untouched = identical(db.divisions.row(key), was.divisions.row(key))
  is_dealt = db.changes.row(key.0)?.turn is some(turn) and was.changes.row(key.0)?.turn != turn
  if is_dealt and db.changes.row(key.0)?.round == key.1 {
    promises.has_sharers(was.absences, db.divisions.row(key))
      and (is_untouched or not promises.has_sharers(was.absences, was.divisions.row(key)))
  } else {
    is_untouched
  }
}
