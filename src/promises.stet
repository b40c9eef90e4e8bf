// What the proofs mean by present, eligible, settled and fairly shared. None of this runs, and it's
// written apart from the code that it judges. Where the code works out the same thing, the two have
// the same name, and the code claims to agree.
import time { Date }
import server/store
import ../share/period { Period }
import ../share/week { Week, is_worked }
import ./change { Change, Division, DivisionKey, Share, Turn }
import ./fair
import ./ledger
import ./state { State }
import ./teammate { Pause, Teammate }

// ## Who can take a review

pub type Absences = store.Table<(Text, Text), Period>
pub type Teammates = store.Table<Text, Teammate>
pub type Pauses = store.Table<(Text, Date), Pause>

pub spec fn is_away(absences: Absences, id: Str, day: Date) -> Bool {
  opaque

  any key: (Text, Text) {
    key.0 == id and absences.row(key) is some(away) and away.first <= day and day <= away.last
  }
}

// Whether `last` ends the unbroken run of days away that includes `today`, or is none as they're
// here.
pub spec fn ends_leave(absences: Absences, id: Str, today: Date, last: Date?) -> Bool {
  end = last else return not is_away(absences, id, today)
  today <= end and every day: Date {
    (if today <= day and day <= end { is_away(absences, id, day) })
      and (if time.days_between(end, day) == 1 { not is_away(absences, id, day) })
  }
}

// Whether this is one of their days off.
pub spec fn is_day_off(teammates: Teammates, id: Str, day: Date) -> Bool {
  teammates.row(id) is some(it) and not is_worked(it.week, day.day_number())
}

pub spec fn is_paused(pauses: Pauses, id: Str, day: Date) -> Bool {
  opaque

  pauses.row((id, day))?.is_resumed == false
}

// Whether an absence of theirs is still to come, with only days off before it.
pub spec fn is_winding_down(teammates: Teammates, absences: Absences, id: Str, day: Date) -> Bool {
  opaque

  teammates.row(id) is some(it) and any key: (Text, Text) {
    key.0 == id and absences.row(key) is some(away) and comes_next(it.week, day, away.first)
  }
}

pub spec fn comes_next(week: Week, day: Date, later: Date) -> Bool {
  opaque

  (from, to) = (Int(day.day_number()), Int(later.day_number()))
  from < to and every between in from + 1..to { not is_worked(week, between) }
}

// Whether this person is winding down, and the change is medium or large.
pub spec fn is_winding_down_for(db: State, id: Str, change: Change, day: Date) -> Bool {
  change.size is (:medium | :large) and is_winding_down(db.teammates, db.absences, id, day)
}

// Whether they're winding down for this change, and someone who isn't can take the change.
pub spec fn is_passed_over(db: State, id: Str, change: Change, day: Date) -> Bool {
  opaque

  is_winding_down_for(db, id, change, day) and any other: Text {
    can_take(db, other, change, day) and not is_winding_down_for(db, other, change, day)
  }
}

// Whether a division has everyone who can take its change. It may leave out those who are winding
// down for it, if it has someone who isn't.
pub spec fn leaves_nobody_out(db: State, change: Change, division: Division) -> Bool {
  opaque

  every id: Text {
    if can_take(db, id, change, division.day) and not division.sharer_ids.has(id) {
      is_winding_down_for(db, id, change, division.day)
        and has_sharer_not_winding_down(db.teammates, db.absences, division)
    }
  }
}

pub spec fn has_sharer_not_winding_down(
  teammates: Teammates,
  absences: Absences,
  division: Division,
) -> Bool {
  opaque

  any id in division.sharer_ids { not is_winding_down(teammates, absences, id, division.day) }
}

// Whether this person is present and eligible.
pub spec fn is_eligible(db: State, id: Str, change: Change, day: Date) -> Bool {
  can_take(db, id, change, day) and not is_passed_over(db, id, change, day)
}

// Whether this person can take the change, even if they would be passed over for it.
pub spec fn can_take(db: State, id: Str, change: Change, day: Date) -> Bool {
  could_take_with_room(db, id, change, day)
    and not (change.is_delayed and delayed_count(db, id) >= 3)
}

// How many open delayed changes this person holds.
pub spec fn delayed_count(db: State, id: Str) -> Int {
  db.changes.rows_with(it => it.delayed, id).size()
}

// That count comes from an index, so this gives the limit in terms of the rows alone.
pub proof fn no_fourth_delayed_change(db: State, id: Text, a: Int, b: Int, c: Int, d: Int) {
  require db.changes.count_by(it => it.delayed, id) <= 3, a < b < c < d
  require holds_delayed(db, id, a), holds_delayed(db, id, b), holds_delayed(db, id, c)
  claim not holds_delayed(db, id, d)
}

spec fn holds_delayed(db: State, id: Str, change_id: Int) -> Bool {
  db.changes.row(change_id) is some(it)
    and it.is_delayed
    and it.is_open()
    and it.turn?.reviewer_id == id
}

// Whether this person could take the change, if they held no delayed changes.
pub spec fn could_take_with_room(db: State, id: Str, change: Change, day: Date) -> Bool {
  is_active =
    db.teammates.row(id) is some(it) and it.is_on_rota and it.has_accepted and not it.has_left
  is_barred = id == change.author_id or change.handed_back_by.has(id)
  is_at_work = not is_away(db.absences, id, day) and not is_day_off(db.teammates, id, day)
  is_active and not is_barred and is_at_work and not is_paused(db.pauses, id, day)
}

// Whether this person has handed that change back, and hasn't been asked again since.
pub spec fn is_ruled_out(db: State, change_id: Int, id: Str) -> Bool {
  db.changes.row(change_id) is some(it) and it.handed_back_by.has(id)
}

// How far this person is below their share.
pub spec fn standing(db: State, id: Str) -> Int {
  (db.share_totals.row(id) else 0)
    - (db.taken_totals.row(id) else 0)
    - (db.excused_totals.row(id) else 0)
}

// Whether `id` is further below their share than `other`, or is tied and has waited as long.
pub spec fn is_due_before(db: State, id: Str, other: Str) -> Bool {
  (below, other_below) = (standing(db, id), standing(db, other))
  below > other_below
    or (below == other_below and ledger.last_turn(db, id) <= ledger.last_turn(db, other))
}

// Whether a turn's reviewer has left, is away, or was away when it was dealt.
pub spec fn has_lapsed(db: State, turn: Turn, day: Date) -> Bool {
  (db.teammates.row(turn.reviewer_id) is some(it) and it.has_left)
    or is_away(db.absences, turn.reviewer_id, day)
    or is_away(db.absences, turn.reviewer_id, turn.day)
}

// Whether a turn's reviewer is still on the team, and was here when it was dealt.
pub spec fn is_excusable(db: State, turn: Turn) -> Bool {
  db.teammates.row(turn.reviewer_id)?.has_left != true
    and not is_away(db.absences, turn.reviewer_id, turn.day)
}

// Whether this person is away and hasn't left, and was here for the deal of each open review.
pub spec fn is_on_leave(db: State, id: Str, day: Date) -> Bool {
  is_away(db.absences, id, day)
    and db.teammates.row(id)?.has_left != true
    and every change_id: Int {
      if db.changes.row(change_id) is some(it) and it.is_open() and it.turn is some(turn) {
        turn.reviewer_id != id or not is_away(db.absences, id, turn.day)
      }
    }
}

// Whether an open review has lapsed, and is still with its reviewer.
pub spec fn must_move_on(db: State, change_id: Int, day: Date) -> Bool {
  change = db.changes.row(change_id) else return false
  change.status is :in_review and change.turn is some(turn) and has_lapsed(db, turn, day)
}

// Whether a change waits, though someone could take it.
pub spec fn must_be_dealt(db: State, change_id: Int, day: Date) -> Bool {
  change = db.changes.row(change_id) else return false
  change.status is :waiting and any id: Text { can_take(db, id, change, day) }
}

// This can only be false just after midnight, until the alarm's job has run.
pub spec fn is_all_settled(db: State, day: Date) -> Bool {
  every change_id: Int {
    not must_move_on(db, change_id, day) and not must_be_dealt(db, change_id, day)
  }
}

// Whether some change waits that this person could take, if they had room.
pub spec fn could_take_a_waiting_change(db: State, id: Str, day: Date) -> Bool {
  any change_id: Int {
    db.changes.row(change_id) is some(it)
      and it.status is :waiting
      and could_take_with_room(db, id, it, day)
  }
}

// Whether no review is about to move on, and this person can take none of the changes that wait.
pub spec fn has_no_deal_coming(db: State, id: Str, day: Date) -> Bool {
  opaque

  every change_id: Int {
    not must_move_on(db, change_id, day)
      and not (db.changes.row(change_id) is some(it)
        and it.status is :waiting
        and can_take(db, id, it, day))
  }
}

// Whether a change waits, and isn't yet marked as delayed.
pub spec fn must_be_delayed(db: State, change_id: Int) -> Bool {
  db.changes.row(change_id) is some(it) and it.status is :waiting and not it.is_delayed
}

// ## Who may pause

pub spec fn may_pause(db: State, id: Str, day: Date) -> Bool {
  db.teammates.row(id)?.is_on_rota == true
    and not is_away(db.absences, id, day)
    and not is_day_off(db.teammates, id, day)
    and limit_allows(db.pauses, id, day)
}

// Whether this day has been counted already, or else wouldn't be the third of any seven in a row.
pub spec fn limit_allows(pauses: Pauses, id: Str, day: Date) -> Bool {
  pauses.row((id, day)) is not none or not is_third_pause(pauses, id, day)
}

// Whether this person has paused on two other days, in some seven that include this one.
pub spec fn is_third_pause(pauses: Pauses, id: Str, day: Date) -> Bool {
  opaque

  any one: (Text, Date) {
    is_near(pauses, one, id, day) and any other: (Text, Date) {
      is_near(pauses, other, id, day) and are_close(one.1, other.1)
    }
  }
}

pub spec fn is_near(pauses: Pauses, key: (Text, Date), id: Str, day: Date) -> Bool {
  opaque

  key.0 == id and pauses.row(key) is not none and are_close(key.1, day)
}

// Whether these are different days of some seven in a row.
pub spec fn are_close(one: Date, other: Date) -> Bool {
  opaque

  0 < time.days_between(one, other).abs() < 7
}

// What `is_third_pause` rules out, in terms of the rows alone. Whichever of three paused days was
// saved last, the first and the last of them are at least a week apart.
pub proof fn no_three_pauses_in_seven_days(pauses: Pauses, id: Text, a: Date, b: Date, c: Date) {
  require time.days_between(a, b) > 0, time.days_between(b, c) > 0
  require pauses.row((id, a)) is not none,
    pauses.row((id, b)) is not none,
    pauses.row((id, c)) is not none
  require not (is_third_pause(pauses, id, a)
    and is_third_pause(pauses, id, b)
    and is_third_pause(pauses, id, c))
  claim time.days_between(a, c) >= 7

  if time.days_between(a, c) < 7 {
    prove are_close(a, b) and are_close(a, c) and are_close(b, c)
    prove is_near(pauses, (id, b), id, a) and is_near(pauses, (id, c), id, a)
    prove is_near(pauses, (id, a), id, b) and is_near(pauses, (id, c), id, b)
    prove is_near(pauses, (id, a), id, c) and is_near(pauses, (id, b), id, c)
  }
}

// ## The books

// `State.rules` has it proved that every transaction keeps these two true.
pub spec fn shares_are_fair(db: State) -> Bool {
  every key: DivisionKey { is_shared_fairly(db, key) and division_fits(db, key) }
}

pub spec fn totals_are_right(db: State) -> Bool {
  (every id: Text { share_error(db, id) == 0 })
    and (every id: Text { work_error(db, id) == 0 })
    and (every id: Text { excused_error(db, id) == 0 })
}

pub proof fn new_books_are_right() {
  claim shares_are_fair(State {}) and totals_are_right(State {})
}

// The brief's main promise, in terms of the rows alone.
pub proof fn no_share_while_away_or_from_own_change(
  db: State,
  change_id: Int,
  round: Int,
  id: Text,
  share: Share,
) {
  require shares_are_fair(db), db.shares.row((change_id, round, id)) == share
  claim share.person_id == id
  claim db.changes.row(change_id) is some(change) and change.author_id != id
  claim every absence_id: Text {
    if db.absences.row((id, absence_id)) is some(away) {
      share.day < away.first or away.last < share.day
    }
  }

  prove is_shared_fairly(db, (change_id, round)) and division_fits(db, (change_id, round))
}

// Whether each of a division's sharers has an equal part of the weight, and nobody else has any.
// Nobody is counted twice, which would lose a part.
pub spec fn is_shared_fairly(db: State, key: DivisionKey) -> Bool {
  division = db.divisions.row(key) else return has_no_shares(db, key)
  change = db.changes.row(key.0) else return false
  sharer_ids = sharers(db.absences, division)
  sharer_ids.all_distinct(id => id) and every id: Text {
    units = equal_part(fair.weight(change.size), sharer_ids, id)
    is_share(db.shares.row((key.0, key.1, id)), id, units, division.day)
  }
}

pub spec fn has_no_shares(db: State, key: DivisionKey) -> Bool {
  every id: Text { db.shares.row((key.0, key.1, id)) is none }
}

// This leaves out anyone whose absence was recorded after the division.
pub spec fn sharers(absences: Absences, division: Division) -> [Text] {
  division.sharer_ids.filter(id => not is_away(absences, id, division.day))
}

pub spec fn has_sharers(absences: Absences, division: Division?) -> Bool {
  division is some(it) and any id in it.sharer_ids { not is_away(absences, id, it.day) }
}

pub proof fn sharers_have_shares(db: State, key: DivisionKey) {
  claim if is_shared_fairly(db, key) {
    has_sharers(db.absences, db.divisions.row(key)) == (db.shares.count_in(:under(key)) > 0)
  }

  prove (db.shares.count_in(:under(key)) == 0) == has_no_shares(db, key)

  if is_shared_fairly(db, key) and db.divisions.row(key) is some(division) {
    prove every id: Text {
      (db.shares.row((key.0, key.1, id)) is not none) == sharers(db.absences, division).has(id)
    }

    prove every id in division.sharer_ids {
      is_away(db.absences, id, division.day) or db.shares.row((key.0, key.1, id)) is not none
    }
  }
}

// The first of them also gets whatever doesn't divide.
pub spec fn equal_part(weight: Int, sharer_ids: [Text], id: Str) -> Int? {
  if not sharer_ids.has(id) { return none }
  weight / sharer_ids.size + if id == sharer_ids[0] { weight % sharer_ids.size } else { 0 }
}

// Whether `row` has just these values, or is none if `units` is.
pub spec fn is_share(row: Share?, id: Str, units: Int?, day: Date) -> Bool {
  share = row else return units is none
  share.person_id == id and units == share.units and share.day == day
}

// A change that has a reviewer has a division for its round. It has none for a later round, or once
// it's withdrawn, and its author is in none.
pub spec fn division_fits(db: State, key: DivisionKey) -> Bool {
  change = db.changes.row(key.0) else return db.divisions.row(key) is none
  division = db.divisions.row(key) else return change.turn is none or key.1 != change.round
  change.status is not :withdrawn
    and key.1 <= change.round
    and not division.sharer_ids.has(change.author_id)
}

// How far this person's saved total is from the sum of their shares.
pub spec fn share_error(db: State, id: Str) -> Int {
  (db.share_totals.row(id) else 0)
    - db.shares.sum(it => if it.person_id == id { it.units } else { 0 })
}

// The same, for the reviews that they hold or have finished.
pub spec fn work_error(db: State, id: Str) -> Int {
  (db.taken_totals.row(id) else 0)
    - db.changes.sum(it => if it.turn?.reviewer_id == id { fair.weight(it.size) } else { 0 })
}

// The same, for the reviews that they've been excused.
pub spec fn excused_error(db: State, id: Str) -> Int {
  (db.excused_totals.row(id) else 0)
    - db.excusals.sum(it => if it.person_id == id { it.units } else { 0 })
}
