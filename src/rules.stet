// What every transaction has to obey, whichever mutation or job made it. `State.rules` and
// `State.invariants` apply these, and state.tests breaks them, in the same groups and the same
// order.
import time { Date }
import server/saved_state { Tx }
import ../share/week { all_seven }
import ./calendar
import ./change { Change, Division, DivisionKey, Excusal, Share, Turn }
import ./eligibility
import ./fair
import ./ledger
import ./moves
import ./pauses
import ./promises
import ./roles
import ./state { State }

// ## Who may do what

// Anyone else can only rename themselves, or accept their own invitation.
pub fn leads_run_the_rota(before: State, after: State, tx: Tx) -> Bool {
  roles.is_lead(tx.role) or after.teammates.all_changes(before.teammates, (id, was, now) => {
    teammate = now else return false
    id == tx.user_id
      and teammate.is_on_rota == (was?.is_on_rota else false)
      and teammate.has_left == (was?.has_left else false)
      and teammate.week == (was?.week else all_seven)
      and teammate.invited_at == (was?.invited_at else tx.now)
      and (teammate.has_accepted or was?.has_accepted == false)
  })
}

pub fn leads_keep_the_calendar(before: State, after: State, tx: Tx) -> Bool {
  is_unchanged = after.zone == before.zone
    and after.absences.all_changes(before.absences, (_, _, _) => false)
    and after.absence_notes.all_changes(before.absence_notes, (_, _, _) => false)
  is_unchanged or roles.is_lead(tx.role)
}

// People only pause themselves, on a day when they're at work, and may resume wherever they are. A
// paused day is never removed.
pub fn pauses_are_own(before: State, after: State, tx: Tx) -> Bool {
  after.pauses.all_changes(before.pauses, ((id, day), was, now) => {
    pause = now else return false
    if id != tx.user_id or day != calendar.day_at(after.zone, tx.now) { return false }
    if pause.is_resumed { return was is not none }
    after.teammates.get(id)?.is_on_rota == true
      and not calendar.is_away(after, id, day)
      and not calendar.is_day_off(after, id, day)
  })
}

// A change is entered in its author's own name, and is never edited or removed.
pub fn entries_are_fixed(before: State, after: State, tx: Tx) -> Bool {
  after.changes.all_changes(before.changes, (_, was, now) => {
    change = now else return false
    earlier = was else return change.author_id == tx.user_id
    change.author_id == earlier.author_id
      and change.title == earlier.title
      and change.link == earlier.link
      and change.size == earlier.size
  })
}

// Its reviewer may finish it. They or a lead may withdraw it, and so may its author while it waits.
pub fn closing_is_allowed(before: State, after: State, tx: Tx) -> Bool {
  after.changes.all_changes(before.changes, (_, was, now) => {
    change = now else return false
    earlier = was else return change.is_open()
    earlier.is_open() and match change.status {
      :finished => earlier.reviewer_id() == tx.user_id and change.turn == earlier.turn
      :withdrawn =>
        (earlier.reviewer_id() else earlier.author_id) == tx.user_id or roles.is_lead(tx.role)
      :waiting | :in_review => true
    }
  })
}

// Whatever their role, an author who could do that could keep just the reviewer that they wanted.
pub fn authors_keep_their_reviewers(before: State, after: State, tx: Tx) -> Bool {
  after.changes.all_changes(before.changes, (_, was, now) => {
    (some(earlier), some(change)) = (was, now) else return true
    earlier.author_id != tx.user_id or earlier.turn is none or change.status is not :withdrawn
  })
}

// Only its reviewer is ruled out by that, since ruling out others would choose the next one.
pub fn handing_back_is_allowed(before: State, after: State, tx: Tx) -> Bool {
  after.changes.all_changes(before.changes, (_, was, now) => {
    change = now else return true
    earlier = was else return change.handed_back_by.is_empty()
    turn = turn_handed_back(earlier, change) else return true
    earlier.author_id != tx.user_id
      and (turn.reviewer_id == tx.user_id or roles.is_lead(tx.role))
      and change.handed_back_by == earlier.handed_back_by + [turn.reviewer_id]
      and change.reviewer_id() != turn.reviewer_id
  })
}

// Any edit to who is ruled out is judged as a hand-back if the change had a reviewer, and as asking
// someone again if it had none.
fn turn_handed_back(earlier: Change, change: Change) -> Turn? {
  if change.handed_back_by == earlier.handed_back_by { none } else { earlier.turn }
}

// A waiting change loses one person's hand-back at a time, and its history says who asked whom.
pub fn asking_again_is_allowed(before: State, after: State, tx: Tx) -> Bool {
  after.changes.all_changes(before.changes, (id, was, now) => {
    (some(earlier), some(change)) = (was, now) else return true
    if earlier.turn is not none or change.handed_back_by == earlier.handed_back_by { return true }
    event = after.history.get((id, before.history.count_under(id))) else return false
    :asked_again(asking) = event.what else return false
    earlier.status is :waiting
      and roles.is_lead(tx.role)
      and earlier.author_id != tx.user_id
      and asking.by_id == tx.user_id
      and change.handed_back_by == earlier.handed_back_by.filter(it => it != asking.person_id)
  })
}

pub fn history_is_fixed(before: State, after: State) -> Bool {
  after.history.all_old_rows(before.history, _ => false)
}

// ## Who is dealt a change, and who shares it

// Someone who had room for a delayed change may have none by the end of the transaction. So this
// rule and the next don't ask about that, and turn_order.stet checks it for each deal.
pub fn reviewers_are_eligible(before: State, after: State, tx: Tx) -> Bool {
  after.changes.all_changes(before.changes, (_, was, now) => {
    change = now else return true
    turn = change.turn else return true
    was?.turn == turn
      or eligibility.could_take_with_room(
        after,
        turn.reviewer_id,
        change,
        calendar.day_at(after.zone, tx.now),
      )
  })
}

pub fn sharers_are_eligible(before: State, after: State, tx: Tx) -> Bool {
  after.divisions.all_changes(before.divisions, ((change_id, _), _, now) => {
    division = now else return true
    change = after.changes.get(change_id) else return false
    division.day == calendar.day_at(after.zone, tx.now)
      and division.sharer_ids.all(
        id => eligibility.could_take_with_room(after, id, change, division.day)
      )
  })
}

// This goes by who can still take the change at the end of the transaction.
pub fn winding_down_comes_last(before: State, after: State, tx: Tx) -> Bool {
  reviewers_fit = after.changes.all_changes(before.changes, (_, was, now) => {
    change = now else return true
    turn = change.turn else return true
    was?.turn == turn
      or not is_passed_over(after, turn.reviewer_id, change, calendar.day_at(after.zone, tx.now))
  })

  reviewers_fit and after.divisions.all_changes(before.divisions, ((change_id, _), _, now) => {
    division = now else return true
    change = after.changes.get(change_id) else return false
    division.sharer_ids.all(id => not is_passed_over(after, id, change, division.day))
  })
}

fn is_passed_over(db: State, id: Str, change: Change, day: Date) -> Bool {
  claim result == promises.is_passed_over(db, id, change, day)

  eligibility.is_winding_down_for(db, id, change, day) and db.teammates.all().keys().any(other => {
    eligibility.can_take(db, other, change, day)
      and not eligibility.is_winding_down_for(db, other, change, day)
  })
}

pub fn nobody_is_left_out(before: State, after: State) -> Bool {
  after.divisions.all_changes(before.divisions, ((change_id, _), _, now) => {
    division = now else return true
    change = after.changes.get(change_id) else return false
    leaves_nobody_out(after, change, division)
  })
}

// Someone who is winding down may be left out, if the weight went to someone who isn't.
fn leaves_nobody_out(db: State, change: Change, division: Division) -> Bool {
  claim result == promises.leaves_nobody_out(db, change, division)

  db.teammates.all().keys().all(id => {
    division.sharer_ids.has(id)
      or not eligibility.can_take(db, id, change, division.day)
      or (eligibility.is_winding_down_for(db, id, change, division.day)
        and has_sharer_not_winding_down(db, division))
  })
}

fn has_sharer_not_winding_down(db: State, division: Division) -> Bool {
  claim result == promises.has_sharer_not_winding_down(db.teammates, db.absences, division)

  division.sharer_ids.any(id => not calendar.is_winding_down(db, id, division.day))
}

// A change has shares for its round once it's dealt. They only go when it's withdrawn. Only that
// round is ever divided afresh, and only if it's dealt again after absences have taken them all.
pub fn weights_are_divided_when_dealt(before: State, after: State) -> Bool {
  dealt_have_shares = after.changes.all_changes(before.changes, (id, was, now) => {
    change = now else return true
    change.turn is none
      or change.turn == was?.turn
      or has_sharers(after, after.divisions.get((id, change.round)))
  })

  dealt_have_shares and after.divisions.all_changes(before.divisions, ((id, round), was, now) => {
    change = after.changes.get(id) else return false
    if now is none { return change.status is :withdrawn }
    is_dealt = change.turn is not none and change.turn != before.changes.get(id)?.turn
    is_dealt and round == change.round and not has_sharers(after, was)
  })
}

fn has_sharers(db: State, division: Division?) -> Bool {
  claim result == promises.has_sharers(db.absences, division)

  division is some(it) and it.sharer_ids.any(id => not calendar.is_away(db, id, it.day))
}

// ## Moving on and being excused

// Each way in which a review can move on, and what has to follow from it.
table Move                       | is_excused: Bool | is_delayed: Bool {
  handed_back                    | false            | false
  handed_back_while_winding_down | true             | true
  reviewer_left                  | false            | true
  away_when_dealt                | false            | true
  away_today                     | true             | true
}

// Why a review has moved on, or none if it hasn't. A move that has no other cause is put down to
// the last. This doesn't go through moves.stet, whose work it checks.
fn move_of(db: State, earlier: Change, change: Change, now: Moment) -> Move? {
  turn = try earlier.turn
  if change.turn == turn or change.status is :withdrawn { return none }
  id = turn.reviewer_id
  if turn_handed_back(earlier, change) is not none {
    is_winding_down = calendar.is_winding_down(db, id, calendar.day_at(db.zone, now))
    return if is_winding_down { :handed_back_while_winding_down } else { :handed_back }
  }

  if db.teammates.get(id)?.has_left == true { return :reviewer_left }
  if calendar.is_away(db, id, turn.day) { :away_when_dealt } else { :away_today }
}

// So a review that moves for no other cause has to have a reviewer who really is away today.
pub fn reviews_move_for_a_cause(before: State, after: State, tx: Tx) -> Bool {
  after.changes.all_changes(before.changes, (_, was, now) => {
    (some(earlier), some(change)) = (was, now) else return true
    turn = earlier.turn else return true
    move_of(after, earlier, change, tx.now) != :away_today
      or calendar.is_away(after, turn.reviewer_id, calendar.day_at(after.zone, tx.now))
  })
}

// Each excusal ends a round, so that the weight is divided once more. Nothing else does.
pub fn excusals_have_a_cause(before: State, after: State, tx: Tx) -> Bool {
  none_is_missed = after.changes.all_changes(before.changes, (id, was, now) => {
    change = now else return true
    earlier = was else return change.round == 0
    is_excused = move_of(after, earlier, change, tx.now)?.is_excused == true
    (true, some(turn)) = (is_excused, earlier.turn) else return change.round == earlier.round
    due = Excusal { person_id: turn.reviewer_id, units: fair.weight(earlier.size), day: turn.day }
    change.round == earlier.round + 1 and after.excusals.get((id, earlier.round)) == due
  })

  none_is_missed and after.excusals.all_changes(before.excusals, ((id, round), was, _) => {
    was is not none
      or (before.changes.get(id)?.round == round and after.changes.get(id)?.round != round)
  })
}

// A hand-back while winding down puts its reviewer no further from their share, and no nearer.
pub fn excused_hand_backs_keep_standings(before: State, after: State, tx: Tx) -> Bool {
  after.changes.all_changes(before.changes, (_, was, now) => {
    (some(earlier), some(change)) = (was, now) else return true
    id = turn_handed_back(earlier, change)?.reviewer_id else return true
    today = calendar.day_at(after.zone, tx.now)
    not calendar.is_winding_down(after, id, today)
      or ledger.standing(after, id) == ledger.standing(before, id)
      or brings_another_deal(before, earlier, id, today)
  })
}

// That's one that's overdue, or one that has been waiting for the room that this hand-back makes.
fn brings_another_deal(db: State, held: Change, id: Str, today: Date) -> Bool {
  claim result
    == (not promises.is_all_settled(db, today)
      or (held.is_delayed and promises.could_take_a_waiting_change(db, id, today)))

  db.changes.all_by(it => it.open).to_list().any(((_, change)) => {
    not is_settled(db, change, today)
      or (held.is_delayed
        and change.status is :waiting
        and eligibility.could_take_with_room(db, id, change, today))
  })
}

pub fn excusals_last_until_withdrawal(before: State, after: State) -> Bool {
  are_kept = after.excusals.all_changes(before.excusals, ((id, _), was, _) => {
    was is none or after.changes.get(id)?.status == :withdrawn
  })

  are_kept and after.changes.all_changes(before.changes, (id, _, now) => {
    now?.status != :withdrawn or after.excusals.count_under(id) == 0
  })
}

// ## Keeping every change settled

// turn_order.stet has the first rule of this group, that each review goes to whoever is due.

// This catches a mutation that forgets `dealing.settle`. Between midnight and the alarm's job, a
// change may be unsettled through nobody's fault, and other transactions may leave it so.
pub fn open_changes_are_settled(before: State, after: State, tx: Tx) -> Bool {
  edits_are_settled = after.changes.all_changes(before.changes, (_, _, now) => {
    change = now else return true
    not change.is_open() or is_settled(after, change, calendar.day_at(after.zone, tx.now))
  })

  if not edits_are_settled { return false }
  has_same_alarm = after.alarms.get("midnight") == before.alarms.get("midnight")
  has_same_team = after.zone == before.zone
    and after.teammates.all_changes(before.teammates, (_, _, _) => false)
    and after.absences.all_changes(before.absences, (_, _, _) => false)
    and after.pauses.all_changes(before.pauses, (_, _, _) => false)
  made_no_room = after.changes.all_changes(before.changes, (_, was, now) => {
    was?.delayed_with() is none or now?.delayed_with() == was?.delayed_with()
  })

  if has_same_alarm and has_same_team and made_no_room { return true }

  (day_before, today) = (calendar.day_at(before.zone, tx.now), calendar.day_at(after.zone, tx.now))
  after.changes.all_by(it => it.open).to_list().all(((_, change)) => {
    is_settled(after, change, today)
      or (has_same_alarm and not is_settled(before, change, day_before))
  })
}

fn is_settled(db: State, change: Change, today: Date) -> Bool {
  claim result == match change.status {
    :waiting => every id: Text { not promises.can_take(db, id, change, today) }
    :in_review => change.turn is some(turn) and not promises.has_lapsed(db, turn, today)
    :finished | :withdrawn => true
  }

  if not change.is_open() { return true }
  if change.turn is some(turn) { return not moves.has_lapsed(db, turn, today) }
  not db.teammates.all().keys().any(id => eligibility.can_take(db, id, change, today))
}

pub fn delays_have_a_cause(before: State, after: State, tx: Tx) -> Bool {
  after.changes.all_changes(before.changes, (_, was, now) => {
    change = now else return true
    if was is some(earlier)
        and (earlier.is_delayed or move_of(after, earlier, change, tx.now)?.is_delayed == true) {
      return change.is_delayed
    }

    if change.status is not :waiting { return not change.is_delayed }
    today = calendar.day_at(after.zone, tx.now)
    change.is_delayed
      and not after.teammates.all()
        .keys()
        .any(id => eligibility.could_take_with_room(after, id, change, today))
  })
}

pub fn alarm_is_set(before: State, after: State, tx: Tx) -> Bool {
  alarm = after.alarms.get("midnight")
  is_undisturbed = alarm == before.alarms.get("midnight")
    and after.zone == before.zone
    and after.changes.all_changes(before.changes, (_, was, _) => was is not none)
  is_undisturbed or alarm == calendar.end_of(after.zone, calendar.day_at(after.zone, tx.now))
}

// ## Limits on each person

// This doesn't go through `can_take`, so that one mistake there couldn't hide it.
pub fn nobody_reviews_their_own(before: State, after: State) -> Bool {
  after.changes.all_new_values(
    before.changes,
    it => it.reviewer_id() == it.author_id,
    is_own => not is_own,
  )
}

// This doesn't go through `can_take` or its limit, so that one mistake there couldn't hide it.
pub fn nobody_holds_a_backlog(before: State, after: State) -> Bool {
  after.changes.all_new_values(
    before.changes,
    it => it.delayed_with(),
    holder => {
      id = holder else return true
      after.changes.count_by(it => it.delayed, id) <= 3
    },
  )
}

pub fn pauses_are_few(before: State, after: State) -> Bool {
  after.pauses.all_changes(before.pauses, ((id, day), was, now) => {
    was is not none or now is none or not pauses.is_third_pause(after, id, day)
  })
}

// ## The books

// A division has no shares, or else they make up the weight, and none of them is the author's.
pub fn weights_are_whole(before: State, after: State) -> Bool {
  after.shares.all_changes(before.shares, ((change_id, round, _), _, _) => {
    change = after.changes.get(change_id) else return false
    shares = after.shares.all().under((change_id, round)).values()
    (shares.is_empty() or shares.sum(it => it.units) == fair.weight(change.size))
      and not after.shares.has((change_id, round, change.author_id))
  })
}

// This could be broken by a new share, or by an absence that's recorded late.
pub fn no_share_while_away(before: State, after: State) -> Bool {
  shares_fit = after.shares.all_changes(before.shares, (_, _, now) => {
    share = now else return true
    not calendar.is_away(after, share.person_id, share.day)
  })

  shares_fit and after.absences.all_changes(before.absences, ((person_id, _), _, now) => {
    period = now else return true
    ledger.divided_during(after, period)
      .all(((id, round)) => not after.shares.has((id, round, person_id)))
  })
}

// This could be broken by an edit to a change, its division, its shares, or an absence on its day.
pub fn shares_are_equal(before: State, after: State) -> Bool {
  // A release starts from an empty `before`.
  claim if result and before.changes.size() == 0 { promises.shares_are_fair(after) }

  if before.changes.size() == 0 { return all_are_divided_equally(after) }
  divisions_touched(before, after).all(key => is_divided_equally(after, key))
}

fn all_are_divided_equally(db: State) -> Bool {
  claim if result { promises.shares_are_fair(db) }

  db.changes.all().to_list().all(((id, change)) => is_divided_equally(db, (id, change.round)))
    and db.divisions.all().keys().all(key => is_divided_equally(db, key))
    and db.shares.all().keys().all(key => db.divisions.has((key.0, key.1)))
}

fn divisions_touched(before: State, after: State) -> Set<DivisionKey> {
  var keys = Set<DivisionKey>()
  _ = after.changes.all_changes(before.changes, (id, _, now) => {
    if now is some(change) { keys.add((id, change.round)) }
    include(edit keys, after.divisions.keys_in(:under(id)))
  })

  _ = after.divisions.all_changes(before.divisions, (key, _, _) => include(edit keys, [key]))
  _ = after.shares.all_changes(before.shares, (key, _, _) => include(edit keys, [(key.0, key.1)]))
  _ = after.absences.all_changes(before.absences, (_, was, now) => {
    periods = [was, now].filter_map(it => it)
    include(edit keys, periods.flat_map(it => ledger.divided_during(after, it)))
  })

  keys
}

// Returns true, so that `all_changes` goes on to the next row.
fn include(edit keys: Set<DivisionKey>, more: [DivisionKey]) -> Bool {
  for key in more { keys.add(key) }
  true
}

// This doesn't go through `fair.divide` or the ledger, whose work it checks.
fn is_divided_equally(db: State, key: DivisionKey) -> Bool {
  claim if result {
    promises.is_shared_fairly(db, key) and promises.division_fits(db, key)
  }

  change = db.changes.get(key.0) else return false
  holders = db.shares.keys_in(:under(key))
  is_needed = change.turn is not none and key.1 == change.round
  division = db.divisions.get(key) else return not is_needed and holders.is_empty()
  if change.status is :withdrawn or key.1 > change.round { return false }
  if division.sharer_ids.has(change.author_id) { return false }
  present = division.sharer_ids.filter(id => not calendar.is_away(db, id, division.day))
  is_counted_twice = present.any(id => present.count(other => other == id) > 1)
  if is_counted_twice or not holders.all(it => present.has(it.2)) { return false }

  prove every id: Text { present.has(id) or db.shares.row((key.0, key.1, id)) is none }

  weight = fair.weight(change.size)
  present.all(id => {
    units = weight / present.size + if id == present[0] { weight % present.size } else { 0 }
    db.shares.get((key.0, key.1, id)) == Share { person_id: id, units, day: division.day }
  })
}

pub fn shares_add_up(before: State, after: State) -> Bool {
  after.shares.totals_match(
    before.shares,
    key: share => share.person_id,
    amount: share => share.units,
    totals: after.share_totals,
    totals_before: before.share_totals,
    total: total => total,
  )
}

pub fn work_adds_up(before: State, after: State) -> Bool {
  after.changes.totals_match(
    before.changes,
    key: change => change.reviewer_id() else "",
    amount: change => if change.turn is none { 0 } else { fair.weight(change.size) },
    totals: after.taken_totals,
    totals_before: before.taken_totals,
    total: total => total,
  )
}

pub fn excusals_add_up(before: State, after: State) -> Bool {
  after.excusals.totals_match(
    before.excusals,
    key: excusal => excusal.person_id,
    amount: excusal => excusal.units,
    totals: after.excused_totals,
    totals_before: before.excused_totals,
    total: total => total,
  )
}
