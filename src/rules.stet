// What every transaction has to obey, whichever mutation or job made it. state.stet applies these.
import server/saved_state { Tx }
import ./calendar
import ./dealing
import ./fair
import ./ledger
import ./roles
import ./state { State }

// Anyone else can only rename themselves, or accept their own invitation.
pub fn leads_run_the_rota(before: State, after: State, tx: Tx) -> Bool {
  roles.is_lead(tx.role) or after.teammates.all_changes(before.teammates, (id, was, now) => {
    teammate = now else return false
    id == tx.user_id
      and teammate.is_on_rota == (was?.is_on_rota else false)
      and teammate.has_left == (was?.has_left else false)
  })
}

pub fn leads_keep_the_calendar(before: State, after: State, tx: Tx) -> Bool {
  is_unchanged = after.zone == before.zone
    and after.absences.all_changes(before.absences, (_, _, _) => false)
    and after.absence_notes.all_changes(before.absence_notes, (_, _, _) => false)
  is_unchanged or roles.is_lead(tx.role)
}

// A change is entered in its author's own name, and is never edited or removed.
pub fn entries_are_fixed(before: State, after: State, tx: Tx) -> Bool {
  after.changes.all_changes(before.changes, (_, was, now) => {
    change = now else return false
    earlier = was else return change.author_id == tx.user_id
    change.author_id == earlier.author_id
      and change.title == earlier.title
      and change.link == earlier.link
      and change.size == earlier.size
  })
}

// Its reviewer may finish it, and its author or a lead may withdraw it.
pub fn closing_is_allowed(before: State, after: State, tx: Tx) -> Bool {
  after.changes.all_changes(before.changes, (_, was, now) => {
    change = now else return false
    earlier = was else return change.is_open()
    earlier.is_open() and match change.status {
      :finished => earlier.reviewer_id() == tx.user_id and change.turn == earlier.turn
      :withdrawn => earlier.author_id == tx.user_id or roles.is_lead(tx.role)
      :waiting | :in_review => true
    }
  })
}

pub fn handing_back_is_allowed(before: State, after: State, tx: Tx) -> Bool {
  after.changes.all_changes(before.changes, (_, was, now) => {
    change = now else return false
    earlier = was else return change.handed_back_by.is_empty()
    change.handed_back_by == earlier.handed_back_by
      or (earlier.author_id != tx.user_id
        and (earlier.reviewer_id() == tx.user_id or roles.is_lead(tx.role)))
  })
}

pub fn reviewers_are_eligible(before: State, after: State, tx: Tx) -> Bool {
  after.changes.all_changes(before.changes, (_, was, now) => {
    change = now else return true
    turn = change.turn else return true
    was?.turn == turn
      or dealing.can_take(after, turn.reviewer_id, change, calendar.day_at(after.zone, tx.now))
  })
}

pub fn sharers_are_eligible(before: State, after: State, tx: Tx) -> Bool {
  divides_fairly = after.divisions.all_changes(before.divisions, (change_id, _, now) => {
    division = now else return true
    change = after.changes.get(change_id) else return false
    division.day == calendar.day_at(after.zone, tx.now)
      and division.sharer_ids.all(id => dealing.can_take(after, id, change, division.day))
  })

  divides_fairly and after.shares.all_changes(before.shares, ((change_id, _), _, now) => {
    share = now else return true
    division = after.divisions.get(change_id) else return false
    share.day == division.day and division.sharer_ids.has(share.person_id)
  })
}

// This could be broken by a new share, or by an absence that's recorded late.
pub fn no_share_while_away(before: State, after: State) -> Bool {
  shares_fit = after.shares.all_changes(before.shares, (_, _, now) => {
    share = now else return true
    not calendar.is_away(after, share.person_id, share.day)
  })

  shares_fit and after.absences.all_changes(before.absences, ((person_id, _), _, now) => {
    period = now else return true
    ledger.divided_during(after, period).all(id => not after.shares.has((id, person_id)))
  })
}

// This doesn't go through `can_take`, so that one mistake there couldn't hide it.
pub fn nobody_reviews_their_own(before: State, after: State) -> Bool {
  after.changes.all_new_values(
    before.changes,
    it => it.reviewer_id() == it.author_id,
    is_own => not is_own,
  )
}

// A change has no shares, or else they make up its weight, and none of them is its author's.
pub fn weights_are_whole(before: State, after: State) -> Bool {
  after.shares.all_changes(before.shares, ((change_id, _), _, _) => {
    change = after.changes.get(change_id) else return false
    shares = after.shares.all().under(change_id).values()
    (shares.is_empty() or shares.sum(it => it.units) == fair.weight(change.size))
      and not after.shares.has((change_id, change.author_id))
  })
}

pub fn shares_add_up(before: State, after: State) -> Bool {
  after.shares.totals_match(
    before.shares,
    key: share => share.person_id,
    amount: share => share.units,
    totals: after.share_totals,
    totals_before: before.share_totals,
    total: total => total,
  )
}

pub fn work_adds_up(before: State, after: State) -> Bool {
  after.changes.totals_match(
    before.changes,
    key: change => change.reviewer_id() else "",
    amount: change => if change.turn is none { 0 } else { fair.weight(change.size) },
    totals: after.taken_totals,
    totals_before: before.taken_totals,
    total: total => total,
  )
}
