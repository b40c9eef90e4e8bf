// How the lead records who is away, and where the team's days begin.
import calls { Edit, Seen }
import time { Date }
import tzdata
import server/backend { Staff, Tx, User }
import server/private_rows { Private }
import ../share/period { Period }
import ./access
import ./calendar
import ./change { Division, DivisionKey }
import ./dealing
import ./ledger
import ./promises {
  Absences, sharers, is_shared_fairly, share_error, shares_are_fair, totals_are_right,
}
import ./state { State }
import ./teammate { Note }

pub data Details { first: Date, last: Date, note: Note = "" }
  where first <= last, "The last day can't be before the first."

fn Details.period(self) -> Period { Period { first: @first, last: @last } }

pub data Absence { key id: Text, person_id: Text, details: Details }

export mutation record(
  lead: Staff,
  edit db: State,
  edit tx: Tx,
  person_id: Text,
  details: Details,
) -> Absence {
  _ = access.teammate(db, lead, person_id)
  absence = Absence { id: tx.new_id(), person_id, details }
  add(edit db, absence)
  dealing.settle(edit db, tx.now)
  absence
}

export mutation update(
  lead: Staff,
  edit db: State,
  edit tx: Tx,
  person_id: Text,
  id: Text,
  edited: Edit<Details>,
) -> Details {
  saved = access.absence(db, User.of_staff(lead), person_id, id)
  details = edited.over(saved.details)
  erase(edit db, person_id, id)
  add(edit db, Absence { id, person_id, details })
  dealing.settle(edit db, tx.now)
  details
}

export mutation remove(lead: Staff, edit db: State, edit tx: Tx, seen: Seen<Absence>) {
  saved = access.absence(db, User.of_staff(lead), seen.value.person_id, seen.value.id)
  seen.check_unchanged(saved)
  erase(edit db, saved.person_id, saved.id)
  dealing.settle(edit db, tx.now)
}

fn add(edit db: State, absence: Absence) {
  claim if shares_are_fair(old db) { shares_are_fair(db) }
  claim if totals_are_right(old db) { totals_are_right(db) }

  period = absence.details.period()
  if calendar.absences_of(db, absence.person_id).any(other => other.overlaps(period)) {
    fail calls.invalid("They're already recorded as away on some of those days.")
  }

  db.absences.insert((absence.person_id, absence.id), period)
  db.absence_notes.put(absence.id, Private(absence.person_id, absence.details.note))
  proof other_days_keep_their_sharers(old db.absences, db.absences, period)
  correct_shares(edit db, period)
}

pub fn erase(edit db: State, person_id: Str, id: Str) {
  claim if shares_are_fair(old db) { shares_are_fair(db) }
  claim if totals_are_right(old db) { totals_are_right(db) }

  period = db.absences.get((person_id, id)) else return
  db.absences.remove((person_id, id))
  db.absence_notes.remove(id)
  proof other_days_keep_their_sharers(old db.absences, db.absences, period)
  correct_shares(edit db, period)
}

// Illness is often recorded afterward, and sometimes against the wrong person or days.
fn correct_shares(edit db: State, period: Period) {
  claim identical(db, State { ..old db, shares: db.shares, share_totals: db.share_totals })
  claim db.shares.has_same_origin(old db.shares)
  claim every id: Text { share_error(db, id) == share_error(old db, id) }
  claim every key: DivisionKey {
    if is_shared_fairly(old db, key)
        or (db.divisions.row(key) is some(it) and period.covers(it.day)) {
      is_shared_fairly(db, key)
    }
  }

  for key in ledger.divided_during(db, period) { ledger.reshare(edit db, key) }
}

proof fn other_days_keep_their_sharers(was: Absences, now: Absences, period: Period) {
  require every key: (Text, Text) {
    now.row(key) == was.row(key)
      or ((now.row(key) else period) == period and (was.row(key) else period) == period)
  }

  claim every division: Division {
    period.covers(division.day) or identical(sharers(now, division), sharers(was, division))
  }

  prove every day: Date {
    every id: Text {
      period.covers(day) or promises.is_away(now, id, day) == promises.is_away(was, id, day)
    }
  }
}

export query zones(_: Staff) -> List<Text> { tzdata.names() }

pub data ZoneChoice { zone: Text? }

export mutation set_zone(
  _: Staff,
  edit db: State,
  edit tx: Tx,
  edited: Edit<ZoneChoice>,
) -> ZoneChoice {
  zone = edited.over(ZoneChoice { zone: db.zone }).zone else ""
  if tzdata.load(zone) is none { fail calls.invalid("That isn't a time zone.") }
  db.zone = zone
  dealing.settle(edit db, tx.now)
  ZoneChoice { zone }
}
